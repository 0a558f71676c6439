import ../helpers { described, posed, wired }
import ../notation
import ./typing

const library = [
  "page: Page",
  "font: Font",
  "both: (Page, Font)",
  "maybe: [some: Page | none]",
  "other: [some: Page | none | many]",
  "id: fn(a) -> a",
  "same: fn(a, a) -> Bool",
  "differ: fn(a, b) -> Bool",
]

// Whether the types that are inferred for one wiring pass as those of another.
fn passes_for(inferred: Str, claimed: Str, wanted: Str, claimed_type: Str? = none) -> Bool {
  problem = posed(library, wanted)
  derivation = typing.check_type(problem, wired(inferred))
  signature = notation.parse(claimed_type else wanted)
  confirms(derivation, described(library), signature, wired(claimed), [], problem)
}

const split = `match maybe { :some(x0) => x0; :none(x0) => page }`

test "the types that are inferred for each form are confirmed" {
  (wiring, wanted) = each(
    ("same(id(page), page)", "Bool"),
    ("fn(x0) => let (x1, x2) = x0 in (x2, (x1, ()))", "fn((a, b)) -> (b, (a, ()))"),
    ("same(:left(:up), :right(id))", "Bool"),
    ("id(maybe)", "[none | some: Page]"),
    (split, "Page"),
    ("let x0 = id(page) in (x0, x0)", "(Page, Page)"),
  )

  expect passes_for(wiring, wiring, wanted)
}

test "types that belong to another wiring are refused" {
  (inferred, claimed, wanted) = each(
    ("page", "font", "Page"),
    ("differ(page, font)", "same(page, font)", "Bool"),
    ("fn(x0, x1) => x0", "fn(x0, x1) => x1", "fn(a, b) -> a"),
    ("fn(x0) => page", "fn() => page", "fn(a) -> Page"),
    (":left(page)", ":right(page)", "[left: Page | right: Font]"),
    ("let (x0, x1) = both in x0", "let (x0, x1) = both in x1", "Page"),
    ("let x0 = page in x0", "let x0 = font in x0", "Page"),
    ("let x0 = font in page", "let x0 = font in x0", "Page"),
    (split, `match maybe { :some(x0) => x0 }`, "Page"),
    (split, `match maybe { :some(x0) => x0; :some(x0) => page }`, "Page"),
    (split, `match other { :some(x0) => x0; :none(x0) => page }`, "Page"),
  )

  expect not passes_for(inferred, claimed, wanted)
}

test "the wanted type's variables can't be chosen" {
  expect not passes_for("page", "page", "Page", claimed_type: "a")
  expect not passes_for("id", "id", "fn(a) -> a", claimed_type: "fn(b) -> b")
}
