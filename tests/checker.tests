// Gives the checker expressions that the search never builds, such as a split of a new case. If
// inference passes one wrongly, the audit panics.

import random { Rng }
import /src/helpers { described }
import /wiring { Arm, Expression, Overused, TypeError, check, parse_type }

const tools = [
  "sink: fn(a) -> Done",
  "same: fn(a, a) -> a",
  "anything: a",
  "once page: Page",
  "either: [left: Page | right: a]",
]

const labels = ["left", "right", "third"]

fn any_expression(edit rng: Rng, levels: Int, depth: Size) -> Expression {
  match rng.below(if levels == 0 { 3 } else { 12 }) {
    0 | 1 if depth > 0 => :variable(rng.below(depth))
    0..=2 => [
      Expression.unit,
      :component("anything"),
      :component("page"),
      :component("either"),
    ][rng.below(4)]
    3 => :pair(
      any_expression(edit rng, levels - 1, depth),
      any_expression(edit rng, levels - 1, depth),
    )
    4 | 5 => :case(labels[rng.below(3)], any_expression(edit rng, levels - 1, depth))
    6 => :function(1, any_expression(edit rng, levels - 1, depth + 1))
    7 => :call(any_expression(edit rng, levels - 1, depth), [
      any_expression(edit rng, levels - 1, depth),
    ])
    8 => :call(
      :component("same"),
      List.filled_by(2, _ => any_expression(edit rng, levels - 1, depth)),
    )
    9 => :unpack(
      any_expression(edit rng, levels - 1, depth),
      any_expression(edit rng, levels - 1, depth + 2),
    )
    10 => :let(
      any_expression(edit rng, levels - 1, depth),
      any_expression(edit rng, levels - 1, depth + 1),
    )
    else => :split(
      any_expression(edit rng, levels - 1, depth),
      labels[..rng.below(4)].reversed()
        .map(label => Arm { label, body: any_expression(edit rng, levels - 1, depth + 1) }),
    )
  }
}

test "whatever inference passes, the audit confirms" (seed: u64) {
  (components, wanted) = (described(tools), parse_type("Done"))
  var rng = random.new(seed), passed = 0
  for _ in 0..200 {
    wiring = Expression.call(:component("sink"), [any_expression(edit rng, 2 + rng.below(3), 0)])
    check(components, wanted, wiring) catch TypeError(_) | Overused(_) { continue }
    passed += 1
  }

  expect 0 < passed < 200
}
