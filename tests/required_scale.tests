// Required components that very many smaller wirings leave out. Steps stand in for time.

import random
import /wiring { Component, Limits, Outcome, find, parse_type, required, reusable }

fn searched(components: [Component], wanted: Str, max_steps: Int = 100_000) -> Outcome {
  find(components, parse_type(wanted), Limits { max_wirings: 1, max_steps })
}

fn first_size(outcome: Outcome) -> Int? {
  if outcome is :found(wirings, _) { wirings[0].size() } else { none }
}

fn all_required(count: Int, name: Str, signature: Str) -> List<Component> {
  List.filled_by(count, n => required(reusable("{name}{n}", signature)))
}

test "twenty required values each get a place among the arguments of one call" {
  wide = reusable("row", "fn({List.filled(20, "Int").join(", ")}) -> Row")
  expect first_size(searched(all_required(20, "n", "Int") + [wide], "Row")) == 22
}

test "twelve required values are added up" {
  tools = all_required(12, "n", "Int") + [reusable("add", "fn(Int, Int) -> Int")]
  expect first_size(searched(tools, "Int")) == 34
}

test "six required filters are applied at each of three stages" {
  var tools: List<Component> = [required(reusable("input", "T0"))]
  for stage in 0..3 {
    tools.append(all_required(6, "filter{stage}_", "fn(T{stage}) -> T{stage}"))
    tools.push(reusable("step{stage}", "fn(T{stage}) -> T{stage + 1}"))
  }

  expect first_size(searched(tools, "T3")) == 43
}

// It takes 30 calls to get from T0 to T300, and no converter goes more than 10 formats either way.
fn converters() -> List<Component> {
  var rng = random.new(1), tools: List<Component> = [reusable("input", "T0")]
  for hop in 0..30 {
    tools.push(reusable("hop{hop}", "fn(T{hop * 10}) -> T{hop * 10 + 10}"))
  }

  while tools.size <= 5_000 {
    from = 10 + rng.below(280)
    tools.push(reusable("convert{tools.size}", "fn(T{from}) -> T{from + rng.below(21) - 10}"))
  }

  tools
}

test "a required detour is found among 5,000 converters" {
  tools = converters() + [required(reusable("back", "fn(T200) -> T100"))]
  expect first_size(searched(tools, "T300", 1_000_000)) == 83
}

test "a step that can fail doesn't hide it, whichever case comes first" {
  fallible = reusable("try", "fn(T140) -> [ok: T150 | {each("error", "timeout")}: Why]")
  tools = converters() + [fallible, required(reusable("back", "fn(T200) -> T100"))]
  expect first_size(searched(tools, "T300", 1_000_000)) == 83
}

test "a required component that can't be used ends a search that has endless wirings" {
  unusable = required(reusable("extra", each("Key", "fn(T50) -> Key", "fn(T50, Key) -> T50")))
  outcome = searched(converters() + [unusable], "T300", Limits {}.max_steps)
  expect outcome is :stalled(missing, :exhausted) and missing.last()?.reason == :required("extra")
}

test "more required components than max_size has room for" {
  tools = all_required(2_000, "n", "Int") + [reusable("add", "fn(Int, Int) -> Int")]
  expect searched(tools, "Int") is :stalled(_, :max_size)
}
