test "a function is noticed at any depth" {
  table = TypeTable.of([
    :unit,
    :function([], 0),
    :named("List", [0]),
    :named("List", [1]),
    :variant([CaseEntry { label: "a", payload: 2 }, CaseEntry { label: "b", payload: 3 }]),
    :pair(2, 4),
  ])

  expect List.filled_by(6, id => table.holds_function(id)) == [false, true, false, true, true, true]
}
