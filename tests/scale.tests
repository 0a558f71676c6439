// Large and hostile problems. Steps stand in for time, so these don't depend on the machine.

import random
import /src/stalls/chains
import /wiring { Component, Ending, Limits, find, parse_type, reusable, single_use }
import ./helpers/large { smallest_size, with_converters }

test "the shortest chain is found among 5,000 converters" {
  tools = with_converters([reusable("input", "T0")])
  expect smallest_size(tools, "T300", Limits { max_steps: 1_000_000 }) == 61
}

test "one call is found among 3,000 versions that can each be upgraded or exported" {
  tools = List.filled_by(3_000, n => reusable("upgrade{n}", "fn(V{n}) -> V{n + 1}"))
    + List.filled_by(3_000, n => reusable("export{n}", "fn(V{n}) -> Pdf"))
    + [reusable("input", "V0")]

  expect smallest_size(tools, "Pdf") == 3
}

test "steps grow in line with the converters, however they're linked and listed" (seed: u64) {
  var rng = random.new(seed), tools: List<Component> = [reusable("input", "V{rng.below(301)}")]
  (has_upgrades, has_downgrades) = [(true, false), (false, true), (true, true)][rng.below(3)]
  for n in 0..300 {
    if has_upgrades { tools.push(reusable("upgrade{n}", "fn(V{n}) -> V{n + 1}")) }
    if has_downgrades { tools.push(reusable("downgrade{n}", "fn(V{n + 1}) -> V{n}")) }
  }

  stride = 1 + rng.below(3)
  for n in 0..=300 / stride {
    tools.push(reusable("export{n}", "fn(V{n * stride}) -> Pdf"))
  }

  match rng.below(3) {
    0 => tools.reverse()
    1 => rng.shuffle(edit tools)
    else => {}
  }

  expect smallest_size(tools, "Pdf", Limits { max_steps: 70 * tools.size })
    == chains.least_sizes(tools)[parse_type("Pdf")]
}

test "errors are passed along a chain of ten steps that can fail" {
  steps = List.filled_by(10, n => reusable("step{n}", "fn(T{n}) -> [ok: T{n + 1} | error: E]"))
  expect smallest_size(steps, "fn(T0) -> [ok: T10 | error: E]") == 58
}

test "a wiring can be 500 calls deep, and a stall can be too" {
  var links = List.filled_by(500, n => reusable("link{n}", "fn(T{n}) -> T{n + 1}"))
  expect find(links, parse_type("T500")) is :stalled([only], :exhausted)
    and only.needed_by.size == 500
  links.push(reusable("input", "T0"))
  expect smallest_size(links, "T500", Limits { max_size: Int.max_value() }) == 1_001
}

test "a wiring that would have 2^100 nodes is just too large" {
  var tools = List.filled_by(100, n => reusable("join{n}", "fn(T{n}, T{n}) -> T{n + 1}"))
  tools.push(reusable("input", "T0"))
  expect find(tools, parse_type("T100")) == :stalled([], :max_size)
}

test "a search ends even if its goal's type doubles at each call" {
  tools = [reusable("halve", "fn(Box<(a, a)>) -> Box<a>"), reusable("box", "Box<((A, B), (A, B))>")]
  expect find(tools, parse_type("Box<C>"), Limits { max_steps: 100_000 }) is :stalled(_, :max_steps)
}

test "a variant with very many cases is split in time that's in line with them" {
  cases = List.filled_by(300_000, n => "code{n}").join(" | ")
  tools = [reusable("status", "[{cases}]"), reusable("page", "Page")]
  expect find(tools, parse_type("Page")) == :found([:component("page")], :max_size)
}

test "fifty generic accessors don't get in the way of a plain chain" {
  var tools = List.filled_by(20, n => reusable("link{n}", "fn(T{n}) -> T{n + 1}"))
  for n in 0..50 { tools.push(reusable("open{n}", "fn(Box{n}<a>) -> a")) }
  tools.push(reusable("input", "Box3<Box7<T0>>"))
  expect smallest_size(tools, "T20") == 45
}

test "a single-use input costs no steps where it's never part of a function" {
  tools = [
    reusable("map", "fn(List<a>, fn(a) -> b) -> List<b>"),
    reusable("render", "fn(Doc, Font) -> Pdf"),
    reusable("font", "Font"),
  ]

  (wanted, limits) =
    (parse_type("List<Pdf>"), Limits { max_wirings: 2, max_steps: 100 * each(1..50) })
  expect find(tools + [single_use("docs", "List<Doc>")], wanted, limits)
    == find(tools + [reusable("docs", "List<Doc>")], wanted, limits)
}

// The search meets `Sink<b>` while `b` is still open, but the checker only once it has 2^45 parts.
test "a wiring is checked quickly even if its types double at each call" {
  links = List.filled_by(45, n => reusable("link{n}", "fn(T{n}<a>) -> T{n + 1}<(a, a)>"))
  tools = links + [
    reusable("run", "fn(fn(a) -> T45<b>, Sink<b>, Box<a>) -> Done"),
    reusable("sink", "Sink<a>"),
    reusable("input", "Box<T0<A>>"),
  ]

  expect smallest_size(tools, "Done") == 96
}
