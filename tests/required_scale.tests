// Required components that very many smaller wirings leave out. Steps stand in for time.

import /wiring { Component, Limits, find, parse_type, required, reusable }
import ./helpers/large { smallest_size, with_converters }

const quickly = Limits { max_wirings: 1, max_steps: 100_000 }

fn all_required(count: Int, name: Str, signature: Str) -> List<Component> {
  List.filled_by(count, n => required(reusable("{name}{n}", signature)))
}

test "twenty required values each get a place among the arguments of one call" {
  wide = reusable("row", "fn({List.filled(20, "Int").join(", ")}) -> Row")
  expect smallest_size(all_required(20, "n", "Int") + [wide], "Row", quickly) == 22
}

test "twelve required values are added up" {
  tools = all_required(12, "n", "Int") + [reusable("add", "fn(Int, Int) -> Int")]
  expect smallest_size(tools, "Int", quickly) == 34
}

test "six required filters are applied at each of three stages" {
  var tools: List<Component> = [required(reusable("input", "T0"))]
  for stage in 0..3 {
    tools.append(all_required(6, "filter{stage}_", "fn(T{stage}) -> T{stage}"))
    tools.push(reusable("step{stage}", "fn(T{stage}) -> T{stage + 1}"))
  }

  expect smallest_size(tools, "T3", quickly) == 43
}

fn converters() -> List<Component> { with_converters([reusable("input", "T0")]) }

test "a required detour is found among 5,000 converters" {
  tools = converters() + [required(reusable("back", "fn(T200) -> T100"))]
  expect smallest_size(tools, "T300", Limits { max_steps: 1_000_000 }) == 83
}

test "a step that can fail doesn't hide it, whichever case comes first" {
  fallible = reusable("try", "fn(T140) -> [ok: T150 | {each("error", "timeout")}: Why]")
  tools = converters() + [fallible, required(reusable("back", "fn(T200) -> T100"))]
  expect smallest_size(tools, "T300", Limits { max_steps: 1_000_000 }) == 83
}

test "a required component that can't be used ends a search that has endless wirings" {
  unusable = required(reusable("extra", each("Key", "fn(T50) -> Key", "fn(T50, Key) -> T50")))
  outcome = find(converters() + [unusable], parse_type("T300"), Limits { max_wirings: 1 })
  expect outcome is :stalled(missing, :exhausted) and missing.last()?.reason == :required("extra")
}

test "more required components than max_size has room for" {
  tools = all_required(2_000, "n", "Int") + [reusable("add", "fn(Int, Int) -> Int")]
  expect find(tools, parse_type("Int"), quickly) is :stalled(_, :max_size)
}
