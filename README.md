# wiring

This Stet package finds the glue between what you have and what you need. It's meant for editors,
plugin hosts and conversion tools. You describe your functions and values, called *components*, by their
types, and you name the type that you want. The package returns expressions of that type, called
*wirings*, from the smallest up. If there are none, the search *stalls*, and lists the missing types.

It handles generics, pairs, variants and functions as arguments. You can also say that an input may be
used only once, that a component has to be used, or that a result should be worked out once and shared.

## Finding a wiring
Make a program and add this package to it, with the path of this folder in place of `PATH`:

```sh
stet new hello tool empty
cd hello
stet add PATH local/wiring
```

Put this in src/main.stet. It asks how an upload could become Html, and how it could become a Pdf.

```stet
import local/wiring { reusable, single_use }

fn main() {
  components = [
    single_use("upload", "Stream"),
    reusable("sniff", "fn(Stream) -> [html: Html | text: Markdown]"),
    reusable("to_html", "fn(Markdown) -> Html"),
    reusable("render", "fn(Html, Font) -> Pdf"),
  ]

  for wanted in ["Html", "Pdf"] {
    match wiring.find(components, wiring.parse_type(wanted)) {
      :found(wirings, _) => Console.print("{wirings[0]}")
      :stalled(missing, ending) => {
        for item in missing { Console.print("missing {item}") }
        if ending is not :exhausted { Console.print("stopped at {ending}") }
      }
    }
  }
}
```

`stet run src/main.stet` then prints a wiring for the first, and what's missing for the second:

```text
match sniff(upload) { :html(x0) => x0; :text(x0) => to_html(x0) }
missing Font, for render: nothing available makes it
```

`wiring.check` tells you whether an expression of your own is a valid wiring. For a longer program to
start from, run `stet run demo/main.stet` in this folder.

## What's proved, and what's only tested
The proofs are about calls that return. The rules that they mention are set out further down.

**These things are proved.**
- Every wiring that `check` accepts has the wanted type, generics included.
- It keeps each of the rules for single-use inputs. No single-use input, part, name or parameter is
  evaluated twice, whichever arms are taken and however often its functions are called. No call is
  handed a single-use function. Only a type that you list as shareable is let off, and an input never
  is.
- It has the name of every required component in it, though that doesn't mean that the component runs.
  If `check` fails with `LeftOut`, the wiring has no other fault, and the component that's named is the
  first required one that it leaves out.
- The wirings that `find` returns are in order of size, no two are equal, and they keep to `max_wirings`
  and `max_size`. It ends at `:max_wirings` just when it has that many.

**These things are checked on every call.** Neither type inference nor the search is proved. Instead,
proved code checks these parts of their answers, and panics if one is wrong.
- Before `check` accepts a wiring, it confirms each type that it inferred, and that those it took to be
  shareable are.
- `find` checks each wiring as `check` does, so all that's proved of an accepted wiring holds for it.
- If a search stalls, `find` confirms that it didn't overlook a plain chain of calls, within the bounds
  that are given under "How it's checked".

**These things are only tested.**
- The search passes over no smaller wiring, and leaves none when it ends as `:exhausted`, apart from the
  kinds that NOTES.md lists. That goes for sharing and for required components too.
- The search always ends, and doesn't give up early. Tighter limits only cut its wirings short, and
  looser ones change nothing once it has ended as `:exhausted`.
- No two wirings differ only in the order of independent unpackings.
- Wirings keep the four rules for sharing, so no shareable call repeats. A type that's left open isn't
  shareable.
- The types that a stall lists are really missing, and supplying them leads to a wiring. After a limit,
  the list is only a best guess. Which required components it names, and what it says is missing on the
  way to them, are only tested too.
- `check` is right when it refuses a wiring as ill-typed, or for a single-use rule.
- The single-use rules are enough to prevent every reuse. What a component does with its arguments is
  taken on trust.
- Sizes are counted, bad descriptions are refused, and the notation is read and written as described.

## Known weak spots
- A single-use input may be blamed needlessly. With two coins and one key, all single-use, and two items
  to buy, a coin is blamed as well as the key.
- If a case of a variant has no handler, a stall names the payloads that are handled, and not that case.
- A type error that quotes part of a wiring can number its variables wrongly. The part `fn(x1) => x0`
  is quoted as `fn(x0) => x0`.
- Generics can use up the search's steps. With just `map` on offer, a chain of 14 converters over a list
  is found, but 15 run out of steps.
- Sharing through two variants can run out of steps merely because `await: fn(Future<a>) -> a` is on
  offer.

The section on limits says how large a problem the search can handle.

## A map of the source
| Where | What it holds |
|-|-|
| wiring.stet | `find`, `check` and their claims. It's all that a caller imports |
| src/ | What the rest builds on: types, expressions, the notation, descriptions, unification and the budget of steps |
| src/checker/ | Type inference, its proved audit and the single-use check. The files named `*_rules` say what the claims mean |
| src/search/ | The search, which fills the holes of drafts. Start at search.stet. pruning.stet says which drafts are dropped |
| src/estimate/ | Lower bounds on a draft's size, which let the search skip most drafts |
| src/sharing/ | Reusing and naming shareable calls. repeat_rule.stet decides that none repeats, and repeat_shortcuts.stet only saves time |
| src/stalls/ | Explaining a search that found nothing, and the proved check of that against chains |
| tests/ | Tests of the whole package, the slow models, and the random problems of worlds.tests |
| tests/helpers/ | What those tests share. src/helpers.tests reads components and wirings from text |

Run `stet test` after a change, and `stet prove` when it's finished. NOTES.md has the rules that must
always hold.

## Types
A `Type` is plain data (src/types.stet). Build one directly, or with `parse_type`:

| Notation | Meaning |
|-|-|
| `Page`, `List<Page>` | A named type, which only components can make or look into |
| `a` | A type variable. A component's is chosen at each use. The wanted type's can't be chosen |
| `(A, B)`, `()` | A pair, and the unit |
| `[none \| some: A]` | A variant. The order of its cases doesn't matter |
| `fn(A, B) -> C` | A function, which takes all of its arguments at once |

## Wirings
An `Expression` is plain data too (src/expression.stet), for you to print, translate or interpret.
Its size is its number of nodes, so `f(x)` has size 3. Variables are numbered by position and have no
names, so two expressions can't differ in those alone. Of the wirings that differ only in the order of
independent unpackings, you get just one. `check(components, wanted, expression)` is the checker, and
works on your own expressions as well.

A single-use input is consumed at most once on any path. It may go unused, and each arm of a `match`
may use it. So that it can't be consumed twice in a roundabout way:
- It never appears inside a function that the wiring builds, since that could be called many times.
- The parts of anything that was made from it are single-use too, and so is a name for such a value.
- In a wiring that uses one, the parameters of the functions that it builds are single-use too.

If such a value is safe to copy, list its type as shareable (below).

A description can't say how often a component calls what it's given, so there's one more rule:
- An argument of a call is refused if it mentions anything single-use (an input, or one of the parts,
  names or parameters above), and its type, as used there, is a function or has one anywhere inside it.
- Where the argument is a pair or a case that the wiring builds, each part is judged alone, at any
  depth.

So if `send` and `key` are single-use, `map(docs, send)` and `map(docs, signer(key))` are refused.
The wiring may still call such a function once itself, as in `send(doc)`, or return it in its result.
When only this rule stands in the way, the missing list says which input would have to be reusable.

The rule has a limit. A component that does call its callback just once has to take it under a named
type, as in `serve: fn(Request, Callback) -> Done` with a single-use `reply: Callback`. A component
is trusted not to copy any other value that it's handed.

## Required components
The smallest wiring may ignore something that you care about. Wrap any component in `required`, or set
its `is_required`, and `find` only returns and counts the wirings that use it.

```stet
components = [
  reusable("page", "Html"),
  wiring.required(single_use("clean", "fn(Html) -> Html")),
  reusable("render", "fn(Html) -> Pdf"),
]

outcome = wiring.find(components, wiring.parse_type("Pdf"))
```

```text
render(clean(page))
```

A wiring uses a component if its name appears anywhere in it, even in just one arm, in a named result
or in a function that it builds. So the mark doesn't promise that it runs, or that it affects the
result. It changes nothing else about the component, and the search adds no padding to get a name in.

`check` fails with `LeftOut`, which names the first required component that a wiring doesn't use. A
wiring that's ill-typed or breaks a single-use rule is refused for that instead.

If there are wirings but none uses all that's required, the stall lists the types that are missing on
the way to those components. Then it names the components, with the reason `:required`. Had `clean`
needed a Policy too, you'd get:

```text
Policy, for clean, for render: nothing available makes it
fn(Html, Policy) -> Html: clean is required, and no place was found for it
```

## Sharing
A result that's needed twice is worked out twice, unless you list its type as shareable. `find` and
`check` both take the list.

```stet
components = [
  single_use("s", "Stream"),
  reusable("read", "fn(Stream) -> Bytes"),
  reusable("hash", "fn(Bytes) -> Digest"),
  reusable("parse", "fn(Bytes) -> Doc"),
]

shareable = [wiring.parse_type("Bytes")]
outcome = wiring.find(components, wiring.parse_type("(Digest, Doc)"), shareable: shareable)
```

```text
let x0 = read(s) in (hash(x0), parse(x0))
```

**The list is taken on trust.** Nothing checks that a listed type is safe to use twice, or that two
equal calls would give results that can stand in for each other. If you list a type that hides a
single-use input, such as a reader that wraps the stream, a wiring may use that many times.

A type is shareable if it matches a listed one, each of whose variables stands for any shareable type.
So listing `List<a>` and `Row` makes `List<Row>` shareable. Nothing else is: not an unlisted pair, unit
or variant, a variable of the wanted type, or a type that the wiring leaves open. A description is
refused if:
- A listed type is a bare variable, has a function in it, or would be refused as a component's type.
- A single-use input's type is shareable, or is generic and unifies with a listed type.

`let x0 = VALUE in BODY` is the expression `:let(value, body)`, and its size is 1 plus theirs. The value
is worked out once, and has one type at all of its uses. `check` allows a value of any type.

A parameter, part or name of a shareable type is never single-use. In the rules above for parts, names
and arguments, an expression of a shareable type mentions nothing single-use, whatever it was made
from. An input is still consumed at most once on any path, and never inside a function that's built.

A call is shareable if its result's type is. `check` doesn't ask for these, but in what `find` returns:
- No shareable call is written twice on one path, with the same arguments and type. Separate arms are
  separate paths. Two splits or unpackings of the same value give the same payloads or parts, and values
  are the same if they have the same type and are written alike, once names are written out. So a value
  is split once, around all that shares a call on its payload.
- No shareable call stands inside a function that the wiring builds, unless it needs one of that
  function's parameters, directly or through parts, payloads or names that come from one. So you get
  `let x0 = derive(key) in fn(x1) => sign(x0, x1)`, and if the key is a part or a payload of an outside
  value, that's taken apart before the function. Of nested functions, only the innermost counts.
- Only shareable calls are named, and only where those two rules need it. A name goes at the start of
  the innermost arm or body that will do, or else of the wiring.
- No two wirings are the same once their names are written out. Their order and `max_size` go by the
  size with the names in.

## Limits
Pass `find` a `Limits` to change these. Each outcome says which one ended the search, or `:exhausted`.

| Limit | Default | |
|-|-|-|
| `max_wirings` | 10 | Use 1 if you only want the best, as looking for more can take all of the steps |
| `max_size` | 100 | |
| `max_steps` | 20,000,000 | Usually about a second in a built program. Explaining a stall may take as many again |

A chain of 30 calls is found among 50,000 plain converters in 0.1 s. Higher-order generics cost far
more. With nine list functions such as `map`, `fold` and `zip` on offer, a wiring of size 16 that
builds a function takes 0.5 s, and much larger ones are out of reach. Steps take longer where a type
has thousands of parts.

A form with up to eight `[ok | error]` values, and one function that takes all of their payloads, is
wired within the default steps, whatever the cases are called. Each value nearly triples the work, so
seven take up to 0.1 s. Ten are within reach if the failing case's name sorts the same way in all of
them. If the values are required it's six, and if they're the results of calls it's five.

Seven independent records can each be unpacked two levels deep, or six if any types are listed.

With sharing, a wiring of size 92 that would have size 32,836 written out takes 2 ms. But the smallest
shared wiring is hard to find where many shareable types can each be made from different things, and
the search may then stop at `max_steps`. Among 25 services that need each other, it took at most 0.3 s
where 10 had a second provider, and ran out of steps 3 times in 20 where 20 did. Two long chains among
many converters whose results are all listed can do that too, and so can a chain of eight steps whose
`[ok | error]` results are listed. It helps to list only the types that you need shared.

Only calls are named, so a shared call on a payload is written in each arm, along with all that uses it.
Each such variant therefore about doubles a wiring. Two variants whose results are each needed twice
give size 94, three give 270, which takes a higher `max_size`, and four are out of reach. That's where
each result has just one way to be made. If it has another, or the variants come out of a pair or a
generic call, the search may stop at `max_steps` with two, or even with one in a large wiring.

A required converter that adds 11 calls to that chain of 30 is found among the 50,000 in 0.1 s too. But
the search may stop at `max_steps` where very many smaller wirings leave a required component out, and
that component could hide in a pair, an arm, a shared call or a generic result:
- Among 200 random functions, with one, two or three required, it ran out of steps 0, 1 and 4 times
  in 40. Where a tenth of them could fail, it did so 4, 12 and 18 times.
- Six required filters are placed with `id: fn(a) -> a` on offer, but ten aren't. Without it, they are.
- Where `:none` would do, a required input is carried through five steps that can fail, but not six.

NOTES.md lists the kinds of expression that the search leaves out.

## How it's checked
src/checker/typing_rules.stet says what it means for a wiring to have a type. Beside it,
usage_rules.stet gives the single-use rules, and sharing_rules.stet says which types are shareable.

A stall is checked against *chains*. A chain only calls reusable functions, on reusable values and on
other such calls, with the types just as they're written. So it never chooses a type variable, passes a
component that's a function, or builds or takes apart a value.
- If nothing is required, `find` doesn't stall at `:exhausted` where a chain makes the wanted type, or
  at `:max_size` where such a chain fits that limit. If types are listed, the chain may have to leave
  up to a fifth of `max_size` spare, for names.
- At `:exhausted`, no chain makes a type that's listed as missing, unless the entry blames a single-use
  input or a required component.
- Nothing is checked of a stall at `:max_steps`, so the claims would let any search stop there. Tests
  hold it to a number of steps for each component on plain converters, and to a fixed number on forms.

One step of the checker's refusals is proved: where no type is listed, and given which variables are
single-use, it only finds a single-use name in an expression that has one. The proofs would let a type
that's left open stand for one that's shareable.

The tests go this far:
- On random problems, the search is compared with one slow model up to size 8, and with another that has
  generics up to size 7. Two narrow kinds of problem are compared up to sizes 11 and 12. Forms are
  compared with themselves under other names up to size 24, and other large wirings only have examples.
- `check` has to accept what those models build, and refuse just what their own single-use rules do.
- Every swap of two unpackings is tried on the wirings of random problems.
- For sharing, a slow model puts names into the wirings of those two models, and of searches that have
  nothing listed, up to size 20. Wirings are also run on symbols, to see that no shareable call repeats,
  in two splits of one value or on two calls of a function.
- With required components, the search is compared with the slow models, and with sifting the wirings of
  a search that has nothing required. The kinds that NOTES.md lists are left out, even where only one of
  those would use a required component.
- For the single-use rules, wirings are run with components that call what they're handed for each item,
  and searches try to get two coins out of one.
- The advice of a stall is followed on random problems, with generics and without. A random pipeline
  that lacks one tool gets the same list whether or not its stages are generic.
