// Wirings that are small once shared. Steps stand in for time.

import random
import /wiring {
  Component, Expression, Limits, Outcome, Type, find, parse_type, reusable, single_use,
}
import ./helpers/large { first_size, with_converters }

// Each step needs the two before it.
fn ladder(last: Int, name: Str = "f") -> List<Component> {
  List.filled_by(last - 1, n => reusable("{name}{n + 2}", "fn(S{n + 1}, S{n}) -> S{n + 2}"))
}

fn starts() -> List<Component> { [reusable("s0", "S0"), reusable("s1", "S1")] }

fn steps_to(last: Int) -> List<Type> { List.filled_by(last - 1, n => parse_type("S{n + 2}")) }

fn climbed(tools: [Component], last: Int, limits: Limits = Limits {}) -> Outcome {
  find(tools, parse_type("S{last}"), limits, steps_to(last))
}

const quickly = Limits { max_wirings: 1, max_steps: 1_000_000 }

test "a wiring of size 92 is found, though it would have size 32,836 written out" {
  :found([only], :exhausted) = climbed(starts() + ladder(20), 20) else panic("there's just one")
  names = ["f2(s1, s0)", "f3(x0, s1)"][..].map(call => Text(call))
    + List.filled_by(15, n => "f{n + 4}(x{n + 1}, x{n})")
  lets = List.filled_by(17, n => "let x{n} = {names[n]} in ").join("")
  expect only.text() == "{lets}f20(f19(x16, x15), x16)"
  expect only.size() == 92
  expect climbed(starts() + ladder(20), 20, Limits { max_size: 91 }) == :stalled([], :max_size)
}

test "a search doesn't try to build again what has just one way to be built" {
  limits = Limits { max_size: Int.max_value(), max_steps: 2_000_000 }
  expect climbed(starts() + ladder(60), 60, limits) is :found([_], :exhausted)
}

test "a wiring is found quickly even if each step can be taken in two ways" {
  tools = starts() + ladder(20) + ladder(20, "g") + [reusable("other", "S0")]
  expect first_size(climbed(tools, 20, quickly)) == 92
}

test "an input is blamed even if the wiring that needs it twice is only small once shared" {
  tools = [reusable("s0", "S0"), single_use("s1", "S1")][..] + ladder(20)
  expect climbed(tools, 20) is :stalled([only], :exhausted) and only.reason == :single_use("s1")
}

test "a wiring that would have 2^100 nodes is found once it's shared" {
  tools =
    List.filled_by(100, n => reusable("join{n}", "fn(S{n + 1}, S{n + 1}) -> S{n + 2}")) + starts()
  expect first_size(climbed(tools, 101, Limits { max_wirings: 1, max_size: 500 })) == 499
}

test "the shortest chain is found among 5,000 converters whose results are all shareable" {
  tools = with_converters(starts(), prefix: "S", lowest: 12)
  expect first_size(climbed(tools, 300, Limits { max_wirings: 1, max_steps: 3_000_000 })) == 61
}

test "arms that each need the same result don't slow the search" {
  labels = ["a", "b", "c", "d", "e"]
  job = "[{labels.map(label => "{label}: Job_{label}").join(" | ")}]"
  tools = ladder(5)
    + labels.map(label => reusable("run_{label}", "fn(S5, Job_{label}) -> S6"))
    + [reusable("tweak", "fn(S2) -> S2"), reusable("adjust", "fn(S3) -> S3")]

  // Each arm has its own calls, except where those can leave the function.
  (inputs, wanted, size) = each(
    (starts() + [reusable("job", job)], Text("S6"), 102),
    (starts() + [reusable("job", job)], Text("(S6, S0)"), 104),
    (starts(), "fn({job}) -> S6", 41),
    (List<Component>(), "fn(S0, S1, {job}) -> S6", 103),
  )

  limits = Limits { ..quickly, max_size: 200 }
  expect first_size(find(tools + inputs, parse_type(wanted), limits, steps_to(6))) == size
}

test "the smallest wiring is found where many types can be made in two ways" (seed: u64) {
  var rng = random.new(seed), tools = starts()
  for n in 2..=20 {
    for name in ["f", "g"][..if n % 4 == 0 { 2 } else { 1 }] {
      needs = List.filled_by(2 + rng.below(2), _ => "S{max(0, n - 1 - rng.below(5))}")
      tools.push(reusable("{name}{n}", "fn({needs.join(", ")}) -> S{n}"))
    }
  }

  expect climbed(tools, 20, Limits { ..quickly, max_size: 200 }) is :found(_, :max_wirings)
}

test "routes that go in a circle don't hide a wiring" {
  circles = each(
    List.filled_by(19, n => reusable("tweak{n}", "fn(S{n + 2}) -> S{n + 2}")),
    List.filled_by(19, n => reusable("back{n}", "fn(S{n + 2}) -> S{n + 1}")),
    List.filled(1, reusable("id", "fn(a) -> a")),
  )

  expect first_size(climbed(starts() + ladder(20) + circles, 20, quickly)) == 92
}

test "listing their types doesn't slow a chain of ten steps that can fail" {
  steps = List.filled_by(10, n => reusable("step{n}", "fn(T{n}) -> [ok: T{n + 1} | error: E]"))
  others = ["E", "(Key, Row)"]
  listed = List.filled_by(11, n => parse_type("T{n}")) + others.map(parse_type)
  wanted = parse_type("fn(T0) -> [ok: T10 | error: E]")
  expect first_size(find(steps, wanted, Limits { max_wirings: 1, max_steps: 5_000_000 }, listed))
    == 58
}

test "a variant that's of no use isn't split at every step" {
  tools = starts() + ladder(20) + [reusable("flag", "[on | off]")]
  expect climbed(tools, 20, Limits { max_steps: 1_000_000 }) is :found([_], :exhausted)
}

test "a wiring is found quickly even if its shareable types double at each call" {
  tools = List.filled_by(45, n => reusable("link{n}", "fn(T{n}<a>) -> T{n + 1}<(a, a)>")) + [
    reusable("run", "fn(fn(a) -> T45<b>, Sink<b>, Box<a>) -> Done"),
    reusable("sink", "Sink<a>"),
    reusable("input", "Box<T0<A>>"),
  ]

  listed =
    List.filled_by(46, n => parse_type("T{n}<a>")) + ["A", each("(a, a)", "(a, b)")].map(parse_type)
  expect first_size(find(tools, parse_type("Done"), Limits { max_wirings: 1 }, listed)) == 96
}

// Each variant gives the location of a store of its own.
fn stores(count: Int) -> List<Component> {
  List.filled_by(count, n => n).flat_map(n => [
    reusable("cfg{n}", "[file: Path{n} | url: Url{n}]"),
    reusable("open{n}", "fn(Path{n}) -> S{n + 2}"),
    reusable("connect{n}", "fn(Url{n}) -> S{n + 2}"),
  ])
}

test "a store whose location is a variant is shared by twelve services" {
  services = List.filled_by(12, n => reusable("service{n}", "fn(S2) -> T{n}"))
  app = reusable("app", "fn({List.filled_by(12, n => "T{n}").join(", ")}) -> App")
  expect find(
    stores(1) + services + [app],
    parse_type("App"),
    Limits { max_steps: 200_000 },
    steps_to(2),
  ) is :found([only], :exhausted) and only.size() == 86
}

test "two such stores are shared, and kept out of a handler" {
  tools = stores(2) + [
    reusable("a", "fn(S2) -> A"),
    reusable("b", "fn(S3) -> B"),
    reusable("app", "fn(A, A, B, B) -> App"),
    reusable("h", "fn(S2, S3, Req) -> Resp"),
  ]

  (wanted, size) = each(("App", 94), ("fn(Req) -> Resp", 62))
  expect first_size(find(tools, parse_type(wanted), quickly, steps_to(3))) == size
}
