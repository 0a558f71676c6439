// A limit only cuts a search short, and the outcome says when one has.

import /src/helpers { described, wired }
import /wiring { Limits, find, parse_type }
import ./helpers/outcomes { ending_of, wirings_of }
import ./helpers/world_searches { outcome_in, wirings_in }
import ./worlds { callback_world, generic_world, wild_world }

test "tighter limits give the first of the same wirings, and the ending is true" (
  seed: u64,
  size: u8,
  steps: u16,
) {
  world = if seed % 2 == 0 { generic_world(seed) } else { wild_world(seed) }
  tight = Limits { max_wirings: 5, max_size: 1 + size % 10, max_steps: 1 + steps % 3_000 }
  outcome = outcome_in(world, tight)
  (few, ending) = (wirings_of(outcome), ending_of(outcome))
  many = wirings_in(world, Limits { max_wirings: 20, max_size: 12, max_steps: 30_000 })
  expect many.first_items(few.size) == few

  others = many[few.size..]
  if ending is :exhausted { expect others.is_empty() }
  if ending is :max_size { expect others.all(wiring => wiring.size() > tight.max_size) }
}

test "a limit that wasn't reached can be raised to any height, and nothing changes" (seed: u64) {
  world = each(callback_world(seed), wild_world(seed))
  outcome = outcome_in(world, Limits { max_wirings: 5, max_steps: 30_000 })
  ending = ending_of(outcome)
  if ending is :max_size | :max_steps { return }

  height = Int.max_value() >> each(0, 1, 8, 32)
  max_wirings = if ending is :max_wirings { 5 } else { height }
  raised = Limits { max_wirings, max_size: height, max_steps: height }
  expect outcome_in(world, raised) == outcome
}

test "there may be fewer steps than the wanted type has parts" {
  limits = Limits { max_steps: each(1..=4) }
  expect find([], parse_type("(A, (B, C))"), limits) == :stalled([], :max_steps)
}

test "the largest Int is as good as no limit on steps" {
  limits = Limits { max_steps: Int.max_value() }
  expect find(described(["f: fn(A) -> B"]), parse_type("B"), limits) is :stalled([_], :exhausted)
  expect find(described(["once coin: Coin"]), parse_type("(Coin, Coin)"), limits)
    is :stalled([_], :exhausted)

  tools = described(["once send: fn(A) -> B", "run: fn(fn(A) -> B) -> C", "cached: C"])
  expect find(tools, parse_type("C"), limits) == :found([wired("cached")], :exhausted)
}
