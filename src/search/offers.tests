import ../helpers { posed }

test "a component offers its result and each part of it" {
  problem = posed(["load: fn(Path) -> [error: e | ok: (Head, fn(Key) -> Row)]"], "()")
  catalog = Catalog.of(problem.components)
  expect catalog.with_head(:named("Path")).is_empty()
  expect catalog.universal.map(offer => offer.paths) == [Paths { last: false }]

  // Take away the two needs from `match load(_) { … => _; … => let … = x0 in x2(_) }`.
  row = catalog.with_head(:named("Row"))[0]
  expect row.size == 8 and row.is_part and row.paths == Paths { first: false }
  expect row.needs == [Term(:named("Path")), Term(:named("Key"))]
}
