# Reviews

## 2027-01-08, of 46845e7
I tried these through a caller that isn't committed:
- The ticket's first six cases, and some 90 more by hand.
- About 75,000 random problems with generics, single-use inputs, sharing and required components. I
  compared requiring with sifting, renamed, shuffled and removed components, cut the limits, and
  looked for padding, repeats and missing types that can be made.
- 141,000 problems built from a known wiring of size 30 or less. All were solved but 75, which said
  `:max_steps`. Where no type was listed, no answer was larger than the known one.
- 2.9 million random expressions through `check`, 50,000 components, variants of 5,000 cases, types 200
  levels deep, and the largest limits.
- 15,000 searches with nothing required, against the commit before the mark. The outcomes were the
  same, and no slower.

Nothing panicked. I found two bugs, and neither gives a wiring that's ill-typed or unsafe.

### Bug 1: independent pairs are unpacked in every order, which crowds out or hides other wirings
Components are reusable, and limits are the defaults.
- **Input:** `user: (Name, (Age, Email))`, `site: (Host, (Port, Path))` and
  `link: fn(Email, Path) -> Url`, wanting `Url`.
- **Right answer:** one wiring. NOTES.md says that the search "takes independent pairs in one order",
  and it does if the pairs aren't nested.
- **What it did:** it returned both of these.

  ```text
  let (x0, x1) = user in let (x2, x3) = x1 in let (x4, x5) = site in let (x6, x7) = x5 in link(x3, x7)
  let (x0, x1) = site in let (x2, x3) = x1 in let (x4, x5) = user in let (x6, x7) = x5 in link(x7, x3)
  ```

With n values `r0: (A0, (B0, C0))`, `r1: (A1, (B1, C1))` and so on, and `f: fn(C0, C1, …) -> R`,
wanting `R`, there are n! copies of the one wiring.
- With four, the copies take all ten places. Add `z: Z` and `g: fn(C0, C1, C2, C3, Z) -> R`, and the
  wiring that calls `g` isn't returned, though it should be the second.
- With six, it stalls at `:max_steps` with an empty list, even for `max_wirings: 1`. The wiring has
  size 32, and `check` accepts it. With a billion steps, it returns 720 copies.

It also happens with no nesting. With `s: Doc`, `t: Doc`, `parse: fn(Doc) -> (Head, Body)` and
`join: fn(Head, Body) -> Out`, wanting `Out`, it returns six wirings where there are four, as it unpacks
`parse(s)` and `parse(t)` in both orders.

### Bug 2 (small): a type error quotes an expression that isn't in the wiring
- **Input:** `check` of `fn(x0) => f(fn(x1) => x0)`, with `f: fn(Int) -> R`, wanting `fn(A) -> R`.
- **Right answer:** a message that quotes the part at fault, `fn(x1) => x0`, or one that means the same.
- **What it did:** "fn(x0) => x0 has the wrong type for its place", which is a different function. If
  the part is `fn(x1) => x1`, it quotes `fn(x0) => x1`.

### For the owner to decide
README.md or NOTES.md allows each of these, but they could hurt a user.
1. **A required function can be named and never called.** With `page: Html`, required
   `clean: fn(Html) -> Html`, `render: fn(Html) -> Pdf`, `log: fn(a) -> Note` and
   `stamp: fn(Pdf, Note) -> Out`, the best wiring for `Out` is `stamp(render(page), log(clean))`. That's
   the uncleaned page that the ticket complains of.
2. **A required input has no place if it goes through `get_or` or `fold` into a pair.** With required
   `saved: Store<(Host, Port)>`, `defaults: (Host, Port)`, `get_or: fn(Store<a>, a) -> a` and
   `connect: fn(Host, Port) -> Conn`, wanting `Conn`, it stalls as `:exhausted` and blames `saved`. But
   `check` accepts `let (x0, x1) = get_or(saved, defaults) in connect(x0, x1)`. NOTES.md skips such a
   component because its "own argument would do", which no longer holds once something is required. A
   stored variant or function is blamed too, and a mean by `fold` over a required list gives nonsense.
3. **A stall doesn't name the case that has no handler.** With
   `e: [click: Click | key: Key | scroll: Scroll]`, `on_click: fn(Click) -> Done` and
   `on_key: fn(Key) -> Done`, wanting `Done`, it lists `Click` and `Key`, and never mentions `scroll`.
4. **After a limit, an input can be blamed wrongly.** With single-use `k: Key`, `s: Seed`,
   `d: fn(Seed) -> Key` and `pay: fn(Key) -> A`, wanting `(A, A)` within size 8, it says "k would have to
   be reusable", though `(pay(k), pay(d(s)))` has size 9. Only the ending shows that it's a guess.
5. **Trust lets one value be used twice.** `dup: fn(a) -> (a, a)` makes two of a single-use coin. Listing
   `Reader` lets two calls read one single-use stream. Listing `Id` makes `link(new_id(), new_id())` into
   `let x0 = new_id() in link(x0, x0)`.
6. **A lower-case type is a variable, with no warning.** So `n: int` is returned as a wiring for `Text`.

## 2027-01-08, a second review, of 2ececf1
The code is the same as above, so those two bugs are still open. I tried these through a caller that
isn't committed:
- About 200 problems by hand: sharing through splits and unpackings, what stalls say of generics and of
  several single-use inputs, renamed cases, records of 20 fields, and 50,000 converters beside a
  variant, a pair or `map`.
- 50,000 random problems, most of them with sharing, against a scratch copy of the search with its size
  estimate loosened by 5 and three shortcuts off. None of the 120,000 wirings compared was passed over,
  and 11,000 of them were over size 20. No stall at `:exhausted` had an empty list.
- Odd notation, components named `x0` and `xx0`, and `check` on calls 100,000 deep.

Nothing panicked. I found four more bugs. None gives a wiring that's ill-typed or consumes an input
twice. Below, components are reusable and limits are the defaults, unless it says otherwise.

### Bug 3: the best wiring makes a shareable call twice, if its argument comes from a variant
- **Input:** `cfg: [file: Path | url: Url]`, `open: fn(Path) -> Db`, `connect: fn(Url) -> Db`,
  `users: fn(Db) -> Users`, `orders: fn(Db) -> Orders` and `app: fn(Users, Orders) -> App`, listing `Db`,
  and wanting `App`.
- **Right answer:** only this wiring, which opens the database once. Rule 8 of NOTES.md says that no
  wiring "repeats a shareable call on any path".

  ```text
  match cfg { :file(x0) => let x1 = open(x0) in app(users(x1), orders(x1));
              :url(x0) => let x1 = connect(x0) in app(users(x1), orders(x1)) }
  ```
- **What it did:** it returned that one last of five. The other four call `open` or `connect` twice with
  the same value on every run, so they open two connections. The best is the same as with nothing listed:

  ```text
  app(users(match cfg { :file(x0) => open(x0); :url(x0) => connect(x0) }),
      orders(match cfg { :file(x0) => open(x0); :url(x0) => connect(x0) }))
  ```

Listing `Path`, `Url` and the variant too gives the same best wiring.

### Bug 4: five `[ok | error]` values can't be combined, and six take minutes
- **Input:** `p0: [ok: A0 | error: E]` and so on to `p4`, and `f: fn(A0, A1, A2, A3, A4) -> R`, wanting
  `[ok: R | error: E]`, with `max_wirings: 1`. That's a form with five validated fields.
- **Right answer:** five nested splits around `:ok(f(x0, x1, x2, x3, x4))`, of size 28, which `check`
  accepts. README.md warns of generics, sharing and required components, and this has none of them.
- **What it did:** it stalled at `:max_steps`. With `max_steps` at 10^11 it took the times below. Just
  renaming the case `error` to `problem` lets it find all three within the default steps.

| Values | With `error` | With `problem` |
|-|-|-|
| 5 | 5.8 s | 0.01 s |
| 6 | I stopped it at 400 s | 0.09 s |
| 7 | I stopped it at 400 s | 0.7 s |

### Bug 5: a stall behind generic components names only the wanted type
- **Input:** `await: fn(Future<a>) -> a`, `run: fn(Pool, Query<a>) -> Future<a>` and `q: Query<User>`,
  wanting `User`.
- **Right answer:** "Pool, for run, for await", since adding `pool: Pool` gives `await(run(pool, q))`.
  SPEC.md asks for the types at which the search stalled. NOTES.md's exceptions don't apply, as this
  route takes no generic result apart and uses no component twice.
- **What it did:** it ended as `:exhausted` with just "User: nothing available makes it". It does list
  `Pool` if `run` isn't generic, or if you add `cached: fn(Cache) -> Future<User>`.

Likewise `enc: fn(a, Ser<a>) -> Bytes` and `u: User`, wanting `Bytes`, gives just "Bytes: nothing
available makes it". With the two components in the other order, it rightly lists `Ser<User>`.

### Bug 6 (small): a stall blames a single-use input that isn't in the way
- **Input:** single-use `a: Coin`, `b: Coin` and `k: Key`, and reusable `buy: fn(Coin, Key) -> Item`,
  wanting `(Item, Item)`.
- **Right answer:** only `k` is blamed. Making `k` reusable gives `(buy(a, k), buy(b, k))`, and making `a`
  reusable gives nothing.
- **What it did:** it ended as `:exhausted`, so the list isn't a guess, and said "Coin: a would have to be
  reusable" ahead of `k`. It says so even if `b` is reusable.

### For the owner to decide
README.md or NOTES.md allows each of these too.

7. **A handler can still connect on every request.** With `cfg: (Url, Port)`,
   `connect: fn(Url, Port) -> Db` and `h: fn(Db, Req) -> Resp`, listing `Db`, the best wiring for
   `fn(Req) -> Resp` is `fn(x0) => let (x1, x2) = cfg in h(connect(x1, x2), x0)`. The call only "needs a
   variable from inside" because `cfg` is unpacked there. The wiring that connects once comes second.
8. **A stall stops where it would use a generic component again.** With `unwrap: fn(Result<a>) -> a`,
   `read: fn(Path) -> Result<Text>` and `parse: fn(Text) -> Result<Json>`, wanting `Json`, it says that
   nothing makes `Text`, and never mentions `Path`.
9. **A stall can ask for a nonsense type.** With `render: fn(Html) -> Pdf`, and then `u` and `enc` as in
   bug 5, it lists only `Ser<fn(Html) -> Pdf>`, since `render` counts as the smallest value.
10. **`map` alone can use up the steps.** README.md's example has nine list functions, but with just
    `map`, a chain of 15 converters over a list stalls at `:max_steps`, with an empty list. Beside 5,000
    unrelated converters, a chain of 8 does.
