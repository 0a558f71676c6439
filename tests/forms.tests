// Many values that can each fail, and one function that takes all of their payloads.

import random { Rng }
import /src/helpers { described, parsed }
import /wiring { Component, Expression, Limits, Outcome, find, parse_type, reusable }
import ./helpers/outcomes { ending_of, wirings_of }
import ./helpers/world_searches { outcome_in }
import ./worlds { World, with_required }

fn joiner(count: Int) -> Text {
  "f: fn({List.filled_by(count, n => "A{n}").join(", ")}) -> R"
}

fn best_of(outcome: Outcome) -> Expression {
  :found([best], :max_wirings) = outcome else panic("no wiring was found")
  best
}

test "five, six or seven validated fields are wired" {
  (count, size) = each((5, 28), (6, 33), (7, 38))
  failure = each("error", "err", "problem")
  lines = List.filled_by(count, n => "p{n}: [ok: A{n} | {failure}: E]") + [joiner(count)]
  wanted = parse_type("[ok: R | {failure}: E]")
  best = best_of(find(described(lines.map(line => line[..])), wanted, Limits { max_wirings: 1 }))
  expect best.size() == size
  expect best.count(node => node is :split(_, _)) == count
  expect best.count(node => node is :case("ok", :call(:component("f"), _))) == 1
}

test "an arm that can't be filled doesn't keep a search from running dry" {
  tools = ["p: [a: A | b: B | c: A]", "on: [no | yes]", "up: [no | yes]", "f: fn(A) -> R"]
  expect find(described(tools), parse_type("R")) is :stalled(_, :exhausted)
}

// Either case may sort first, and each variant may differ from the others.
fn fallible(payload: Str, failure: Str, edit rng: Rng) -> Text {
  labels = [("ok", "error"), ("ok", "problem"), ("left", "right"), ("right", "left")][rng.below(4)]
  "[{labels.0}: {payload} | {labels.1}: {failure}]"
}

test "a form is wired in few steps, however its values are named, supplied and listed" (seed: u64) {
  var rng = random.new(seed)
  count = 2 + rng.below(4)
  fields = List.filled_by(count, n => fallible("A{n}", "E", edit rng))
  var components = described([joiner(count)]), wanted = fallible("R", "E", edit rng)
  are_parameters = rng.below(3) == 0
  if are_parameters {
    wanted = "fn({fields.join(", ")}) -> {wanted}"
  } else {
    for n, field in fields {
      is_single_use = rng.below(3) == 0
      components.push(Component { name: "p{n}", signature: parse_type(field), is_single_use })
    }
  }

  rng.shuffle(edit components)
  listed = parsed(["Db", "A0", "E", "R"].filter(_ => rng.below(4) == 0))
  limits = Limits { max_wirings: 1, max_steps: 2_000_000 }
  expect best_of(find(components, parse_type(wanted), limits, listed)).size()
    == 3 + 5 * count + Int(are_parameters)
}

// Each of these gives a form another way, or a detour.
const extras = [
  "fn(F) -> E",
  "fn(E) -> R",
  "fn(A0) -> A1",
  "fn(A1, A1) -> A2",
  "fn(F) -> A0",
  "fn() -> F",
  "fn(A0) -> (A2, F)",
  "fn(fn(F) -> E) -> E",
]

// `seed` chooses the components, and `naming` their order and the names of their cases.
fn form_world(seed: u64, naming: u64) -> World {
  var rng = random.new(seed), names = random.new(naming)
  var components = described([joiner(3)])
  for n in 0..3 {
    field = fallible("A{n}", ["E", "E", "F"][rng.below(3)], edit names)
    is_single_use = rng.below(4) == 0
    components.push(Component { name: "p{n}", signature: parse_type(field), is_single_use })
  }

  for n in 0..2 {
    components.push(reusable("extra{n}", extras[rng.below(extras.size)]))
  }

  var world = World { components, wanted: parse_type(fallible("R", "E", edit names)) }
  if rng.below(4) == 0 { world = with_required(world, seed) }
  if rng.below(2) == 0 {
    world.shareable = parsed(["A0", "A1", "E", "F", "R"].filter(_ => rng.below(2) == 0))
  }

  names.shuffle(edit world.components)
  world
}

// Returns the sizes of the first wirings, and whether the steps ran out.
fn sizes_in(world: World) -> (List<Int>, Bool) {
  outcome = outcome_in(world, Limits { max_wirings: 30, max_size: 24, max_steps: 200_000 })
  (wirings_of(outcome).map(wiring => wiring.size()), ending_of(outcome) is :max_steps)
}

// The search meets the arms in another order then.
test "renaming the cases and reordering the components loses no wiring" (seed: u64) {
  var results = [sizes_in(form_world(seed, seed)), sizes_in(form_world(seed, ~seed))]
  results.sort_by(result => result.0.size)
  ((fewer, was_cut_short), (more, _)) = (results[0], results[1])
  expect fewer == if was_cut_short { more.first_items(fewer.size) } else { more }
}
