# Reviews

## 2027-01-08, of 46845e7
I tried these through a caller that isn't committed:
- The ticket's first six cases, and some 90 more by hand.
- About 75,000 random problems with generics, single-use inputs, sharing and required components. I
  compared requiring with sifting, renamed, shuffled and removed components, cut the limits, and
  looked for padding, repeats and missing types that can be made.
- 141,000 problems built from a known wiring of size 30 or less. All were solved but 75, which said
  `:max_steps`. Where no type was listed, no answer was larger than the known one.
- 2.9 million random expressions through `check`, 50,000 components, variants of 5,000 cases, types 200
  levels deep, and the largest limits.
- 15,000 searches with nothing required, against the commit before the mark. The outcomes were the
  same, and no slower.

Nothing panicked. I found two bugs, and neither gives a wiring that's ill-typed or unsafe.

### Bug 1: independent pairs are unpacked in every order, which crowds out or hides other wirings
Components are reusable, and limits are the defaults.
- **Input:** `user: (Name, (Age, Email))`, `site: (Host, (Port, Path))` and
  `link: fn(Email, Path) -> Url`, wanting `Url`.
- **Right answer:** one wiring. NOTES.md says that the search "takes independent pairs in one order",
  and it does if the pairs aren't nested.
- **What it did:** it returned both of these.

  ```text
  let (x0, x1) = user in let (x2, x3) = x1 in let (x4, x5) = site in let (x6, x7) = x5 in link(x3, x7)
  let (x0, x1) = site in let (x2, x3) = x1 in let (x4, x5) = user in let (x6, x7) = x5 in link(x7, x3)
  ```

With n values `r0: (A0, (B0, C0))`, `r1: (A1, (B1, C1))` and so on, and `f: fn(C0, C1, …) -> R`,
wanting `R`, there are n! copies of the one wiring.
- With four, the copies take all ten places. Add `z: Z` and `g: fn(C0, C1, C2, C3, Z) -> R`, and the
  wiring that calls `g` isn't returned, though it should be the second.
- With six, it stalls at `:max_steps` with an empty list, even for `max_wirings: 1`. The wiring has
  size 32, and `check` accepts it. With a billion steps, it returns 720 copies.

It also happens with no nesting. With `s: Doc`, `t: Doc`, `parse: fn(Doc) -> (Head, Body)` and
`join: fn(Head, Body) -> Out`, wanting `Out`, it returns six wirings where there are four, as it unpacks
`parse(s)` and `parse(t)` in both orders.

### Bug 2 (small): a type error quotes an expression that isn't in the wiring
- **Input:** `check` of `fn(x0) => f(fn(x1) => x0)`, with `f: fn(Int) -> R`, wanting `fn(A) -> R`.
- **Right answer:** a message that quotes the part at fault, `fn(x1) => x0`, or one that means the same.
- **What it did:** "fn(x0) => x0 has the wrong type for its place", which is a different function. If
  the part is `fn(x1) => x1`, it quotes `fn(x0) => x1`.

### For the owner to decide
README.md or NOTES.md allows each of these, but they could hurt a user.
1. **A required function can be named and never called.** With `page: Html`, required
   `clean: fn(Html) -> Html`, `render: fn(Html) -> Pdf`, `log: fn(a) -> Note` and
   `stamp: fn(Pdf, Note) -> Out`, the best wiring for `Out` is `stamp(render(page), log(clean))`. That's
   the uncleaned page that the ticket complains of.
2. **A required input has no place if it goes through `get_or` or `fold` into a pair.** With required
   `saved: Store<(Host, Port)>`, `defaults: (Host, Port)`, `get_or: fn(Store<a>, a) -> a` and
   `connect: fn(Host, Port) -> Conn`, wanting `Conn`, it stalls as `:exhausted` and blames `saved`. But
   `check` accepts `let (x0, x1) = get_or(saved, defaults) in connect(x0, x1)`. NOTES.md skips such a
   component because its "own argument would do", which no longer holds once something is required. A
   stored variant or function is blamed too, and a mean by `fold` over a required list gives nonsense.
3. **A stall doesn't name the case that has no handler.** With
   `e: [click: Click | key: Key | scroll: Scroll]`, `on_click: fn(Click) -> Done` and
   `on_key: fn(Key) -> Done`, wanting `Done`, it lists `Click` and `Key`, and never mentions `scroll`.
4. **After a limit, an input can be blamed wrongly.** With single-use `k: Key`, `s: Seed`,
   `d: fn(Seed) -> Key` and `pay: fn(Key) -> A`, wanting `(A, A)` within size 8, it says "k would have to
   be reusable", though `(pay(k), pay(d(s)))` has size 9. Only the ending shows that it's a guess.
5. **Trust lets one value be used twice.** `dup: fn(a) -> (a, a)` makes two of a single-use coin. Listing
   `Reader` lets two calls read one single-use stream. Listing `Id` makes `link(new_id(), new_id())` into
   `let x0 = new_id() in link(x0, x0)`.
6. **A lower-case type is a variable, with no warning.** So `n: int` is returned as a wiring for `Text`.
