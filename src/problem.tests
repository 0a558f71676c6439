import ./helpers { posed }

test "neither the order of cases nor the names of a component's variables matter" {
  problem = posed(["f: [ok: a | error: E]", "g: [error: E | ok: z]"], "a")
  expect problem.components["f"] == problem.components["g"]
  expect problem.components["f"].unknown_count == 1
  expect problem.wanted == Term(:fixed("a"))
}

test "a description with two meanings is refused" {
  expect posed(["x: A", "once x: B"], "A") fails BadDescription.repeated_name("x")
  expect posed(["x: List<[a | b | a: A]>"], "A") fails BadDescription.repeated_label("a")
  expect posed([], "[a | a]") fails BadDescription.repeated_label("a")
}

test "terms that the notation can't write are checked too" {
  expect Problem.of([], :variant([])) fails :no_cases

  var deep = Type.unit
  for _ in 1..max_nesting { deep = :pair(deep, :unit) }
  _ = Problem.of([], deep)
  expect Problem.of([], :pair(deep, :unit)) fails :too_deep
}

test "a listed type can't be a bare variable, hold a function or be a bad type" {
  expect posed([], "A", ["a"]) fails BadDescription.listed_variable(:variable("a"))
  with_function = each("fn() -> Row", "List<fn(Row) -> Row>", "(Row, [some: fn(a) -> a])")
  expect posed([], "A", ["Row", with_function]) fails BadDescription.listed_function(_)
  expect posed([], "A", ["[a | a]"]) fails BadDescription.repeated_label("a")
  expect Problem.of([], :unit, [:variant([])]) fails :no_cases

  var deep = Type.unit
  for _ in 0..max_nesting { deep = :pair(deep, :function([], :unit)) }
  expect Problem.of([], :unit, [deep]) fails :too_deep
}

test "a single-use input can't be shareable" {
  expect posed(["once s: Stream"], "A", ["Stream"]) fails BadDescription.shareable_input("s")
  rows = ["once rows: List<Row>"]
  expect posed(rows, "A", ["List<a>", "Row"]) fails BadDescription.shareable_input("rows")
  _ = posed(rows, "A", [each("List<a>", "Row")])
  _ = posed(["once open: fn() -> Row", "spare: List<a>"], "A", ["Row", "List<Row>"])
}

test "a generic single-use input can't unify with a listed type" {
  (input, listed) = each(("List<a>", "List<Row>"), ("a", "Row"), ("Map<a, Key>", "Map<Row, a>"))

  expect posed(["once spare: {input}"], "A", [
    listed,
  ]) fails BadDescription.input_unifies_with_listed("spare")
  _ = posed(["once spare: {input}"], "A")
  _ = posed(["once spare: Map<a, a>"], "A", [each("Map<Row, Key>", "Map<a, List<a>>", "List<a>")])
}
