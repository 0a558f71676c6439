import ../helpers { posed, wired }

const library = [
  "page: Page",
  "font: Font",
  "pages: List<Page>",
  "maybe: [none | some: Page]",
  "render: fn(Page, Font) -> Pdf",
  "id: fn(a) -> a",
  "same: fn(a, a) -> Bool",
  "map: fn(fn(a) -> b, List<a>) -> List<b>",
]

fn checked(text: Str, wanted: Str) { _ = check_type(posed(library, wanted), wired(text)) }

test "well-typed expressions of each form pass" {
  checked("(render(page, font), ())", "(Pdf, ())")
  checked("render(id(page), id(font))", "Pdf")
  checked("map(fn(x0) => render(x0, font), pages)", "List<Pdf>")
  checked("fn(x0) => let (x1, x2) = x0 in (x2, x1)", "fn((a, b)) -> (b, a)")
  checked(`match maybe { :some(x0) => :ok(x0); :none(x0) => :gone }`, "[ok: Page | gone]")
  checked("(fn(x0) => x0)(page)", "Page")
}

test "the part that doesn't fit is named" {
  expect checked("render(page, page)", "Pdf") fails TypeError.mismatch(:component("page"))
  expect checked("render(page)", "Pdf") fails TypeError.mismatch(:component("render"))
  expect checked("same(page, font)", "Bool") fails TypeError.mismatch(:component("font"))
  expect checked("let (x0, x1) = page in x0", "Page") fails TypeError.mismatch(:component("page"))
  expect checked(each("()", "(page, page)", "fn() => page"), "Page") fails TypeError.mismatch(_)
  expect checked("ink", "Ink") fails TypeError.unknown_component("ink")
  expect checked("fn(x0) => x1", "fn(a) -> a") fails TypeError.unbound_variable(1)
}

test "a wiring can't choose the wanted type's variables" {
  expect checked("page", "a") fails TypeError.mismatch(_)
  expect checked("fn(x0) => x0", "fn(a) -> b") fails TypeError.mismatch(_)
}

test "a split handles each case exactly once" {
  expect checked(`match maybe { :some(x0) => x0 }`, "Page") fails TypeError.mismatch(_)
  expect checked(
    `match maybe { :some(x0) => x0; :none(x0) => x0 }`,
    "Page",
  ) fails TypeError.mismatch(:variable(0))
  expect checked(
    `match maybe { :none(x0) => page; :some(x0) => x0; :some(x0) => x0 }`,
    "Page",
  ) fails TypeError.repeated_arm("some")
}

test "a case is checked even if its variant is only learned later, or never" {
  checked("same(:some(page), maybe)", "Bool")
  checked("same(:left(:up), :left(:down))", "Bool")
  expect checked(":some(page)", each("Page", "[none]")) fails TypeError.wrong_case("some")
  expect checked("same(:some(font), maybe)", "Bool") fails TypeError.wrong_case("some")
  expect checked("same(:left(page), :left(font))", "Bool") fails TypeError.mismatch(_)
}

test "a type that would contain itself is refused" {
  expect checked("same(id, fn(x0) => x0(x0))", "Bool") fails TypeError.mismatch(_)
  expect checked("same(id, fn(x0) => :more(x0))", "Bool") fails TypeError.wrong_case("more")
}

fn nested(name: Str, times: Size, inner: Str) -> Text {
  "{"{name}(".repeat(times)}{inner}{")".repeat(times)}"
}

test "two types are compared even if each has 2^80 parts" {
  tools = library[..] + ["twin: fn(a) -> (a, a)", "quad: fn(a) -> ((a, a), (a, a))"]

  // In the second pair, the two types repeat their unknowns at different depths.
  (first, second) = each(
    (nested("twin", 80, "page"), nested("twin", 80, "page")),
    (nested("quad", 40, "page"), "twin({nested("quad", 39, "twin(page)")})"),
  )

  wiring = wired("let (x0, x1) = ({first}, {second}) in same(x0, x1)")
  _ = check_type(posed(tools, "Bool"), wiring)
}

test "each node gets its type where it's used, and equal types get the same id" {
  root = check_type(posed(library, "Bool"), wired("same(id(page), page)")).root
  [callee, first, second] = root.parts else panic("a call has a part for each subexpression")
  expect first.type_id == second.type_id and first.parts[1].type_id == second.type_id
  expect Set.of([root, callee, first].map(node => node.type_id)).size == 3
}

test "a type can be far deeper than the stack" {
  tools =
    library[..] + ["bury: fn(a) -> {"List<".repeat(190)}a{">".repeat(190)}", "drop: fn(a) -> ()"]
  _ = check_type(posed(tools, "()"), wired("drop({nested("bury", 1_000, "page")})"))
}

test "a name can be given to any value, and has one type at all of its uses" {
  checked("let x0 = render(page, font) in (x0, x0)", "(Pdf, Pdf)")
  checked("let x0 = id in (x0(page), x0(page))", "(Page, Page)")
  expect checked("let x0 = id in (x0(page), x0(font))", "(Page, Font)") fails TypeError.mismatch(_)
  expect checked("let x0 = x0 in page", "Page") fails TypeError.unbound_variable(0)
}
