# Notes

## Rules that must always hold
1. Every wiring that I get has the type that I asked for, and the included checker agrees.
2. No wiring consumes one of my single-use inputs twice, whichever way its cases go, or hands a
   single-use function to another function, whether bare, wrapped or made from a single-use input. A
   value of a shareable type counts as made from nothing single-use.
3. I get the smallest wirings that keep these rules and use every component that I require, in order
   of size, with none passed over. Size is counted with the names in, however large a wiring would be
   written out. If there's no such wiring, I'm told which types are missing, and they really are. No
   input is blamed where sharing gives one.
4. I never get two wirings that differ only in the names of their variables or the order of
   independent unpackings, or that are the same once their named results are written out.
5. A search always ends, and tells me if a limit cut it short.
6. Only the types that I list are shared, and no wiring that I get repeats a shareable call on any
   path. Nor does it have one inside a function that it builds, unless the call needs one of that
   function's parameters, directly or through parts, payloads or names that come from one. Of nested
   functions, only the innermost counts, so `fn(x0) => fn(x1) => connect(x1)` is allowed. Two splits
   or unpackings of the same value give the same payloads or parts.

## Other rules
The search leaves out these expressions, though the checker accepts them. Rule 3 and `:exhausted`
are about the rest, even where only one of these would use a required component.
- It only calls, unpacks or splits a name or a call's result, never what it has just built.
- It skips padding: an unpacking whose parts go unused, a split whose arms are all the same and ignore
  the payload, `fn(x) => f(x)`, a parameter or a part in place of `()`, and taking one value apart
  again inside its own unpacking or split. Padding is judged with the names in, so
  `let x0 = f() in fn() => x0` isn't padded.
- It unpacks only at the start of a wiring, a body or an arm. It's another wiring, and not just
  another order, if an unpacking moves into or out of a function or an arm.
- It doesn't invent types. An argument that could have any type is never a new pair, case, function or
  unit, so a single-use `sink: fn(a) -> Done` is blamed though the checker accepts `sink(())`. A value
  whose type is still a variable is only taken apart as a shape that the description supplies, with one
  such guess in a chain of calls. A function that's itself a component, or a parameter of the wanted
  type, isn't guessed. No guess is tried for a component like `fn(a, Log) -> a`, whose own argument
  would do.

Of the checker:
- A type that the wiring leaves open, or a variable of the wanted type, doesn't count as a function.
- An expression doesn't "mention" the variables that it binds itself.
- A wiring uses a single-use input even if that only goes into a shareable value, so its parameters are
  still single-use, apart from the shareable ones.
- A variant that's only known from the cases that the wiring builds has just those cases.

Of sharing:
- Listing a type can add wirings that aren't promised, even if no value has that type. They call or
  take apart a callback's parameter, whose type the search then happens to know without a guess.
  Listing a type that no value has loses no wiring, unless a limit cuts the search short.
- A name may settle a type that would otherwise be left open. With `rows: fn(Stream) -> List<a>`, the
  rules don't ask for the name in `let x0 = rows(s) in (count(x0), total(x0))`, but allow it. Where the
  wiring without it is allowed too, just the smaller is returned.
- A variable that a listed type repeats, as in `(a, a)`, stands for the same type each time.
- The body of an unpacking counts as a body, so a name that's only needed there goes inside it.
- A path may take any arm of each split, even where two splits are of the same value.

Of outcomes:
- Wirings of equal size come in no promised order, but the same call always gives the same outcome.
- A stall names a limit even if only the search for what's missing reached it. Its list is then a best
  guess, which may be empty or name a type that can be made.
- The missing types come from many routes, so not all of them need be supplied, and supplying them may
  reveal more. A route never takes a generic result apart, or uses one generic component twice. Types
  that only make each other are all listed, even if one is the wanted type.
- Each missing type is listed once, nearest first, with those that some cases give at the end. Where
  a generic argument could have several types, the list follows just the one with the smallest value.
  Where any type would do, that isn't a function, except on the way to a required component that was
  left out.
- A route only goes back through a generic result to a type that holds it, as from `User` to
  `Future<User>`, if something that isn't generic leads there, such as a `Query<User>` by way of `run`.
  If the stall would otherwise name just the wanted type, any generic maker of the holder will do,
  unless it needs that type again.
- A single-use input is only blamed when nothing else is missing.
- A required component is only blamed if there's a wiring without it, were every input reusable. Where
  several can't be used together, the later ones in the description are blamed. Each is listed with
  its own type.

Of descriptions:
- One is refused if it repeats a component's name or a variant's label, has a variant with no cases,
  or nests a type more than 200 levels deep.
- Names in the notation are ASCII letters, digits and `_`, and start with a letter. Names in terms that
  are built directly can be any text.
