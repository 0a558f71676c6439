// Runs wirings with working components, and counts the calls of each function that works only once.
// This knows nothing of the checker's rules.

import /src/helpers { described }
import /wiring { Expression, Limits, find, parse_type }
import ./helpers/outcomes { wirings_of }

// Each of these gives a wiring a function that works only once.
const sources: List<List<Str>> = [
  ["once send: fn(Doc) -> Receipt"],
  ["once key: Key", "signer: fn(Key) -> fn(Doc) -> Receipt"],
  ["once kit: (Stamp, fn(Doc) -> Receipt)"],
  ["once offer: [none | some: fn(Doc) -> Receipt]"],
  ["once senders: List<fn(Doc) -> Receipt>"],
]

// Each of these calls what it's handed once for each item.
const repeaters = [
  "map: fn(List<a>, fn(a) -> b) -> List<b>",
  "each: fn((List<a>, fn(a) -> b)) -> List<b>",
  "map_some: fn(List<a>, [none | some: fn(a) -> b]) -> List<b>",
  "apply_all: fn(List<fn(Doc) -> b>, List<Doc>) -> List<b>",
]

// Each of these could disguise a function on its way.
const couriers = [
  "id: fn(a) -> a",
  "single: fn(a) -> List<a>",
  "second: fn((a, b)) -> b",
  "apply: fn(a, fn(a) -> b) -> b",
]

type Value =
  | plain
  | pair(Value, Value)
  | case(Text, Value)
  | list(List<Value>)
  | one_shot
  | component(Text)
  | closure(Expression, List<Value>)

fn value_of(name: Str) -> Value {
  match name {
    "doc" | "key" => :plain
    "docs" => :list([:plain, :plain])
    "send" => :one_shot
    "kit" => :pair(:plain, :one_shot)
    "offer" => :case("some", :one_shot)
    "senders" => :list([:one_shot])
    else => :component(name)
  }
}

type Machine { shots: Int = 0 }

fn Machine.run(edit self, expression: Expression, scope: [Value]) -> Value {
  match expression {
    :component(name) => value_of(name)
    :variable(position) => scope[position]
    :unit => :plain
    :pair(first, second) => :pair(@run(first, scope), @run(second, scope))
    :case(label, payload) => :case(label, @run(payload, scope))
    :function(_, body) => :closure(body, scope)
    :call(callee, arguments) => {
      function = @run(callee, scope)
      values = arguments.map(argument => @run(argument, scope))
      @call(function, values)
    }
    :unpack(subject, body) => {
      :pair(first, second) = @run(subject, scope) else panic("only a pair is unpacked")
      @run(body, scope + [first, second])
    }
    :let(value, body) => @run(body, scope + [@run(value, scope)])
    :split(subject, arms) => {
      :case(label, payload) = @run(subject, scope) else panic("only a variant is split")
      arm = arms.first_where(arm => arm.label == label) else panic("each case has an arm")
      @run(arm.body, scope + [payload])
    }
  }
}

fn Machine.call(edit self, function: Value, arguments: [Value]) -> Value {
  match function {
    :one_shot => {
      @shots += 1
      :plain
    }
    :closure(body, scope) => @run(body, scope + arguments)
    :component(name) => @call_component(name, arguments)
    else => panic("only a function is called")
  }
}

fn Machine.call_component(edit self, name: Str, arguments: [Value]) -> Value {
  match (name, arguments) {
    ("print", _) => :plain
    ("signer", _) => :one_shot
    ("id", [value]) | ("second", [:pair(_, value)]) => value
    ("single", _) => :list(arguments)
    ("apply", [value, function]) => @call(function, [value])
    ("map", [:list(items), function])
      | ("each", [:pair(:list(items), function)])
      | ("map_some", [:list(items), :case("some", function)]) => :list(@map(items, function))
    ("map_some", _) => :list([])
    ("apply_all", [:list(functions), :list(items)]) =>
      :list(functions.flat_map(function => @map(items, function)))
    else => panic("a component was given the wrong arguments")
  }
}

fn Machine.map(edit self, items: [Value], function: Value) -> List<Value> {
  items.map(item => @call(function, [item]))
}

fn shots_in(wiring: Expression) -> Int {
  var machine = Machine {}
  _ = machine.run(wiring, [])
  machine.shots
}

test "no wiring calls a function twice that works only once" {
  common = ["doc: Doc", "docs: List<Doc>", "print: fn(Doc) -> Receipt"]
  components = described(each(sources) + common + [each(repeaters), each(couriers)])
  limits = Limits { max_wirings: 1_000, max_size: 9 }
  wirings = wirings_of(find(components, parse_type("List<Receipt>"), limits))
  expect wirings.filter(wiring => shots_in(wiring) > 1).map(wiring => wiring.text()) == []
}

// Each of these holds just one coin.
const purses = [
  "purse: (Coin, Line)",
  "purse: [heads: Coin | tails: Coin]",
  "purse: Box<Coin>",
  "purse: fn(Line) -> Coin",
  "purse: (Line, fn() -> Coin)",
  "purse: Box<fn(Line) -> Coin>",
]

// None of these has to copy a value, though some call a function twice.
const movers = [
  "log: fn(a) -> (a, Line)",
  "apply: fn(a, fn(a) -> b) -> b",
  "map: fn(Box<a>, fn(a) -> b) -> Box<b>",
  "twice: fn(fn() -> a) -> (a, a)",
  "both: fn((Line, fn(Line) -> a)) -> (a, a)",
  "defer: fn(a) -> fn() -> a",
]

test "no two generic components get two coins out of a purse that has one" {
  first = each(0..movers.size)
  tools = [
    "line: Line",
    "open: fn(Box<a>) -> a",
    movers[first],
    movers[(first + each(1..=3)) % movers.size],
  ]
  (purse, wanted) = (each(purses), parse_type("(Coin, Coin)"))
  limits = Limits { max_wirings: 1, max_size: 13, max_steps: 300_000 }
  expect find(described(tools[..] + ["once {purse}"]), wanted, limits) is :stalled(_, _)
  expect find(described(tools[..] + [purse]), wanted, Limits { max_wirings: 1 }) is :found(_, _)
}
