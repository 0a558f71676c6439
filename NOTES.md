# Notes

## Open questions about the spec
- **Does an argument "mention" the variables that it binds itself?** We say that it doesn't. In a
  wiring that uses a single-use input, each parameter is single-use, so otherwise
  `map(docs, fn(x0) => render(x0, font))` would be refused whenever `docs` is single-use.
- **Does rule 3 cover calling a function that has only passed through a type variable?** We say that
  it doesn't, if the function is a component or a parameter of the wanted type. With
  `tag: fn(a) -> (a, Log)`, the search leaves out `let (x0, x1) = tag(f) in x0(doc)`, since `f(doc)` can
  be written directly.
- **Should one single-use input make every parameter single-use?** We say that it does, which is safe
  but refuses more than the spec asks. With a single-use `out` and reusable `docs`, it refuses
  `write(out, map(docs, fn(x0) => entry(title(x0), body(x0))))`, and blames `out`. The alternative is
  to work out which parameters a single-use value could reach.
- **May the search invent a value for an argument of any type?** We say that it may not. Given only a
  single-use `sink: fn(a) -> Done`, it says that `sink` would have to be reusable, though the checker
  accepts `sink(())`. The alternative is to try `()` there, which adds wirings to many searches.
- **How far should the missing list look?** With `await: fn(Future<a>) -> a` and
  `fetch: fn(Url) -> Future<(Font, Licence)>`, it names `Font`, and not the `Url` that would also do.
  With `map`, `ids: List<Id>` and `pages: List<Html>`, it can follow `ids`, and so name `Html`.
  Following those routes too would make longer lists.
- **Should a stall at a limit list anything?** We give a best guess, which may be empty or name a type
  that can be made. With `map` on offer, a hopeless search often ends that way. The alternative is to
  list only what's certain, which would often be nothing.

## Rules that must always hold
1. Every wiring that I get has the type that I asked for, and the included checker agrees.
2. No wiring consumes one of my single-use inputs twice, whichever way its cases go.
3. Smaller wirings come first, and no smaller one that keeps these rules is passed over.
4. I never get two wirings that differ only in the names of their variables.
5. If there's no wiring, I'm told which types are missing, and they really are.
6. A search always ends, and tells me if a limit cut it short.
7. No wiring hands a single-use function to another function, whether bare, wrapped or made from a
   single-use input.

## Other rules
The search leaves out these expressions, though the checker accepts them. Rule 3 and `:exhausted`
are about the rest.
- It only calls, unpacks or splits a name or a call's result, never what it has just built. It has no
  `let` for a plain value, so a result that's needed twice is worked out twice.
- It skips padding: an unpacking whose parts go unused, a split whose arms are all the same and ignore
  the payload, `fn(x) => f(x)`, a variable in place of `()`, and taking one value apart again inside
  its own unpacking or split.
- It unpacks only at the start of a wiring, a body or an arm, and takes independent pairs in one order.
- It doesn't invent types. An argument that could have any type is never a new pair, case, function or
  unit. A value whose type is still a variable is only taken apart as a shape that the description
  supplies, with one such guess in a chain of calls. A function that's itself a component, or a
  parameter of the wanted type, isn't guessed. No guess is tried for a component like
  `fn(a, Log) -> a`, whose own argument would do.

Of the checker:
- A type that the wiring leaves open, or a variable of the wanted type, doesn't count as a function.

Of outcomes:
- Wirings of equal size come in no promised order, but the same call always gives the same outcome.
- A stall names a limit even if only the search for what's missing reached it.
- The missing types come from many routes, so not all of them need be supplied, and supplying them may
  reveal more. A route never takes a generic result apart, or uses one generic component twice. Types
  that only make each other are all listed, even if one is the wanted type.
- Each missing type is listed once, nearest first, with those that some cases give at the end. Where
  a generic argument could have several types, the list follows just the one with the smallest value.
- A single-use input is only blamed when nothing else is missing.

Of descriptions:
- One is refused if it repeats a component's name or a variant's label, has a variant with no cases,
  or nests a type more than 200 levels deep.
- Names in the notation are ASCII letters, digits and `_`, and start with a letter. Names in terms that
  are built directly can be any text.
