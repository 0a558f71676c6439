import ./helpers { posed }

test "neither the order of cases nor the names of a component's variables matter" {
  problem = posed(["f: [ok: a | error: E]", "g: [error: E | ok: z]"], "a")
  expect problem.components["f"] == problem.components["g"]
  expect problem.components["f"].unknown_count == 1
  expect problem.wanted == Term(:fixed("a"))
}

test "a description with two meanings is refused" {
  expect posed(["x: A", "once x: B"], "A") fails BadDescription.repeated_name("x")
  expect posed(["x: List<[a | b | a: A]>"], "A") fails BadDescription.repeated_label("a")
  expect posed([], "[a | a]") fails BadDescription.repeated_label("a")
}

test "terms that the notation can't write are checked too" {
  expect Problem.of([], :variant([])) fails :no_cases

  var deep = Type.unit
  for _ in 1..max_nesting { deep = :pair(deep, :unit) }
  _ = Problem.of([], deep)
  expect Problem.of([], :pair(deep, :unit)) fails :too_deep
}
