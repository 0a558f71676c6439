// Small random problems. They use few names, so that their types often fit together.

import random { Rng }
import /wiring { Case, Component, Type, parse_type }
import ./helpers/trees { parts_of }
import ./typed { is_shareable }

pub data World { components: List<Component>, wanted: Type, shareable: List<Type> = [] }

// Names the components c0, c1 and so on, and draws which of them are single-use.
fn drawn_from(signatures: [Str], single_use_one_in: Int, edit rng: Rng) -> List<Component> {
  List.filled_by(signatures.size, index => Component {
    name: "c{index}",
    signature: parse_type(signatures[index]),
    is_single_use: rng.below(single_use_one_in) == 0,
  })
}

// Returns a world with no type variables, whose variants have their cases in order.
pub fn concrete_world(seed: u64) -> World {
  var rng = random.new(seed)
  components = List.filled_by(3 + rng.below(4), index => Component {
    name: "c{index}",
    signature: if index < 2 { any_type(edit rng, 2) } else { any_function(edit rng, 1) },
    is_single_use: rng.below(4) == 0,
  })

  World { components, wanted: any_type(edit rng, 2) }
}

// Returns a world with no type variables, in which functions are often made, wrapped and passed.
pub fn callback_world(seed: u64) -> World {
  var rng = random.new(seed)
  (given, taken) = (any_parcel(edit rng, 2), any_parcel(edit rng, 2))
  signatures = [
    "A",
    "fn(A) -> B",
    given,
    "fn(A) -> {[given, taken][rng.below(2)]}",
    "fn({given}) -> C",
    "fn({taken}) -> C",
  ]

  components = drawn_from(signatures, single_use_one_in: 3, edit rng)

  wanted = ["C", "(C, {taken})", "fn({taken}) -> C", "fn(fn({given}) -> B) -> B"][rng.below(4)]
  World { components, wanted: parse_type(wanted) }
}

// Returns a world with a generic component that calls a function, and gives back its result.
pub fn runner_world(seed: u64) -> World {
  var rng = random.new(seed)
  parcel = any_parcel(edit rng, 1)
  signatures = ["A", "fn(D) -> {parcel}", "fn(fn({["D", parcel][rng.below(2)]}) -> a) -> a"]
  components = drawn_from(signatures, single_use_one_in: 3, edit rng)

  World { components, wanted: parse_type(["B", "C", "fn(A) -> B"][rng.below(3)]) }
}

// Writes a type that may have a function inside it.
fn any_parcel(edit rng: Rng, depth: Int) -> Text {
  match rng.below(if depth == 0 { 2 } else { 7 }) {
    0 => "A"
    1 | 2 => "fn(A) -> B"
    3 => "({any_parcel(edit rng, depth - 1)}, {any_parcel(edit rng, depth - 1)})"
    4 => "[left: {any_parcel(edit rng, depth - 1)} | right: {any_parcel(edit rng, depth - 1)}]"
    5 => "Box<{any_parcel(edit rng, depth - 1)}>"
    else => "fn({any_parcel(edit rng, depth - 1)}) -> C"
  }
}

// Returns a world whose one function takes a function, and gives something to take apart. It has
// few enough wirings for a model to reach those with two such calls.
pub fn bracket_world(seed: u64) -> World {
  var rng = random.new(seed)
  callback = ["fn(A) -> A", "fn(A, C) -> A", "fn(C) -> fn(A) -> A"][rng.below(3)]
  output = ["(A, B)", "(B, A)", "[only: (A, B)]", "[left: A | right: B]"][rng.below(4)]
  run = Component { name: "run", signature: parse_type("fn({callback}) -> {output}") }
  World { components: [run], wanted: parse_type(["A", "B", "[none | some: B]"][rng.below(3)]) }
}

const generics = [
  "fn(a) -> a",
  "fn(a) -> (a, a)",
  "fn((a, b)) -> b",
  "fn(a) -> Box<a>",
  "fn(Box<a>) -> a",
  "fn(Box<a>, B) -> [left: A | right: a]",
  "fn(Box<Box<a>>) -> Box<a>",
  "fn(fn(a) -> b, Box<a>) -> Box<b>",
  "fn(a, fn(a) -> b) -> b",
  "fn([left: a | right: a]) -> a",
]

pub fn generic_world(seed: u64) -> World { with_generics(concrete_world(seed), seed) }

// Adds generic functions, and a box for them to work on.
pub fn with_generics(take world: World, seed: u64) -> World {
  var rng = random.new(~seed)
  world.components.push(Component {
    name: "box",
    signature: :named("Box", [any_type(edit rng, 2)]),
  })

  for index in 0..2 {
    signature = parse_type(generics[rng.below(generics.size)])
    world.components.push(Component { name: "g{index}", signature })
  }

  world
}

fn any_type(edit rng: Rng, depth: Int) -> Type {
  match rng.below(if depth == 0 { 4 } else { 8 }) {
    0..=3 => :named(["A", "B", "C", "D"][rng.below(4)], [])
    4 => :pair(any_type(edit rng, depth - 1), any_type(edit rng, depth - 1))
    5 => any_function(edit rng, depth - 1)
    6 => :variant([
      Case { label: "none" },
      Case { label: "some", payload: any_type(edit rng, depth - 1) },
    ])
    else => {
      labels = ["left", "right", "third"][..[1, 2, 2, 3][rng.below(4)]]
      :variant(labels.map(label => Case { label, payload: any_type(edit rng, depth - 1) }))
    }
  }
}

fn any_function(edit rng: Rng, depth: Int) -> Type {
  count = [0, 1, 1, 1, 2][rng.below(5)]
  :function(List.filled_by(count, _ => any_type(edit rng, depth)), any_type(edit rng, depth))
}

// Returns a world whose generic components are random too, and so are often odd.
pub fn wild_world(seed: u64) -> World {
  var rng = random.new(seed)
  components = List.filled_by(5, index => Component {
    name: "c{index}",
    signature: if index < 2 {
      wild_type(edit rng, 2, ["A", "B"])
    } else {
      parameters =
        List.filled_by(1 + rng.below(2), _ => wild_type(edit rng, 1, ["A", "a", "a", "b"]))
      :function(parameters, wild_type(edit rng, 1, ["B", "C", "C", "a"]))
    },
    is_single_use: rng.below(5) == 0,
  })

  World { components, wanted: wild_type(edit rng, 1, ["B", "C", "C", "C", "a"]) }
}

fn wild_type(edit rng: Rng, depth: Int, leaves: [Str]) -> Type {
  choice = if depth == 0 { 0 } else { rng.below(8) }
  if choice < 4 { return parse_type(leaves[rng.below(leaves.size)]) }

  (first, second) = (wild_type(edit rng, depth - 1, leaves), wild_type(edit rng, depth - 1, leaves))
  match choice {
    4 => :named("Box", [first])
    5 => :pair(first, second)
    6 => :function([first], second)
    else =>
      :variant([Case { label: "left", payload: first }, Case { label: "right", payload: second }])
  }
}

// Lists some of the world's own types as shareable. Inputs that would be refused become reusable.
pub fn with_sharing(take world: World, seed: u64) -> World {
  var rng = random.new(seed ^ 0x5ace), pending = world.components.map(item => item.signature)
  var types = Set.of(["Box<a>", "(a, b)", "()"].map(parse_type))
  while pending.pop() is some(signature) {
    if signature is not :variable(_) and not signature.text().contains("fn(") {
      types.put(signature)
    }

    pending.append(parts_of(signature))
  }

  world.shareable =
    types.keys().filter(signature => rng.below(if signature is :named(_, _) { 3 } else { 9 }) < 2)
  for edit component in world.components {
    if is_shareable(component.signature, world.shareable) or may_unify(component.signature) {
      component.is_single_use = false
    }
  }

  world
}

fn may_unify(signature: Type) -> Bool {
  signature is :variable(_)
    or (signature is not :function(_, _) and parts_of(signature).any(may_unify))
}

// Marks from one to three of the world's components as required.
pub fn with_required(take world: World, seed: u64) -> World {
  var rng = random.new(seed ^ 0x4eed)
  for _ in 0..1 + rng.below(3) {
    at = rng.below(world.components.size)
    world.components[at].is_required = true
  }

  world
}

// Each of these needs a B or a C more than once, or in a place that it may have to leave.
const consumers = [
  "fn(B, B) -> D",
  "fn(B, C) -> D",
  "fn(C, C) -> D",
  "fn(fn(A) -> B) -> D",
  "fn(fn(E) -> C, B) -> D",
  "fn(fn() -> fn(A) -> C) -> D",
  "fn(E, B, B) -> D",
  "fn(B) -> (C, E)",
  "fn(B) -> [left: C | right: E]",
  "fn(E, B) -> C",
  "[left: A | right: E]",
  "[left: D | right: E]",
  "(A, E)",
]

// Returns a world with no type variables, in which results are often needed twice. It has few
// enough wirings for a model to reach those with several names.
pub fn sharing_world(seed: u64) -> World {
  var rng = random.new(seed)
  var signatures: List<Str> = [
    "A",
    ["fn(A) -> B", "fn() -> B"][rng.below(2)],
    ["fn(B) -> C", "fn(A, B) -> C"][rng.below(2)],
  ]
  for _ in 0..2 + rng.below(2) { signatures.push_unique(consumers[rng.below(consumers.size)]) }
  components = drawn_from(signatures, single_use_one_in: 4, edit rng)

  wanted = ["D", "D", "(B, D)", "(D, B)", "(C, C)", "(C, (B, C))", "fn(E) -> D", "fn(A) -> (C, B)"]
  with_sharing(World { components, wanted: parse_type(wanted[rng.below(wanted.size)]) }, seed)
}

// Each of these gives an application a choice, a part or a detour.
const extras = [
  "fn(T2) -> T2",
  "fn(T4) -> T1",
  "fn(T1) -> (T2, T3)",
  "fn(T0) -> [a: T1 | b: T2]",
  "fn(T2) -> (T2, T2)",
  "fn(fn(T0) -> T3) -> T4",
  "fn() -> T1",
]

// Returns a world of services that need each other, and a job whose cases each need some of them.
// It can always be wired, if its inputs are reusable.
pub fn application_world(seed: u64) -> World {
  var rng = random.new(seed), signatures: List<Text> = ["[a: A | b: B]"]
  for n in [1, 2, 3, 4, 1 + rng.below(4)] {
    needs = List.filled_by(1 + rng.below(2), _ => "T{max(0, n - 1 - rng.below(2))}")
    signatures.push("fn({needs.join(", ")}) -> T{n}")
  }

  for job in ["A", "B"] {
    signatures.push("fn({job}, T{2 + rng.below(3)}, T{1 + rng.below(4)}) -> Out")
  }

  for _ in 0..rng.below(3) { signatures.push(extras[rng.below(extras.size)]) }

  wanted = [
    "Out",
    "(Out, T3)",
    "(T4, T4)",
    "fn(A) -> Out",
    "fn(T1) -> Out",
    "fn(T0) -> Out",
    "fn(T0) -> fn(T2) -> Out",
  ][rng.below(7)]
  if not wanted.starts_with("fn(T0)") { signatures.push("T0") }
  components = drawn_from(signatures, single_use_one_in: 8, edit rng)

  with_sharing(World { components, wanted: parse_type(wanted) }, seed)
}

// Each of these makes or uses a box, and most leave its contents to be settled elsewhere.
const box_tools = [
  "fn(a) -> Box<a>",
  "fn(A) -> Box<a>",
  "fn(A) -> Box<B>",
  "fn(Box<a>) -> C",
  "fn(Box<B>) -> D",
  "fn(Box<a>, Box<a>) -> C",
  "fn(Box<a>, a) -> D",
  "fn(fn(A) -> Box<a>) -> D",
  "fn(Box<a>) -> a",
  "fn(Box<a>) -> (a, C)",
  "fn(A) -> Box<(B, C)>",
  "[left: A | right: B]",
]

// Returns a world in which a generic call's type, and so whether it's shareable, is settled late.
pub fn box_world(seed: u64) -> World {
  var rng = random.new(seed)
  var signatures: List<Str> = copy ["A", "fn() -> Box<a>"][..1 + rng.below(2)]
  for _ in 0..4 { signatures.push_unique(box_tools[rng.below(box_tools.size)]) }
  components = drawn_from(signatures, single_use_one_in: 4, edit rng)

  wanted = [
    "C", "D", "(C, D)", "(D, C)", "(C, C)", "(Box<B>, C)", "(B, Box<B>)", "fn(B) -> C", "fn() -> D",
  ]
  var world =
    with_sharing(World { components, wanted: parse_type(wanted[rng.below(wanted.size)]) }, seed)
  world.shareable.append([parse_type("Box<a>"), parse_type("B")])
  world
}

// Each of these gives a B, but only once a value has been taken apart.
const settings: List<List<Str>> = [
  ["[left: A | right: E]", "fn(A) -> B", "fn(E) -> B"],
  ["[left: A | right: B]", "fn(A) -> B"],
  ["[only: A]", "fn(A) -> B"],
  ["[only: (A, E)]", "fn(E) -> B"],
  ["(A, E)", "fn(A) -> B"],
  ["(A, [only: E])", "fn(E) -> B"],
  ["fn() -> [only: A]", "fn(A) -> B"],
  ["fn() -> (A, E)", "fn(E) -> B"],
  ["[only: fn() -> B]"],
  ["fn(fn(D) -> D) -> [only: A]", "fn(A) -> B"],
  ["[only: A]", "fn(A, fn(D) -> D) -> B"],
]

// Each of these wants a B twice, or in a function.
const clients = [
  "fn(B, B) -> C",
  "fn(B) -> C",
  "fn(fn() -> B) -> C",
  "fn(fn(A) -> B, B) -> C",
  "fn(fn(fn() -> B) -> B) -> C",
]

// Returns a world with no type variables, in which shareable calls need payloads and parts.
pub fn settings_world(seed: u64) -> World {
  var rng = random.new(seed)
  signatures = settings[rng.below(settings.size)] + [clients[rng.below(clients.size)]]
  components = drawn_from(signatures, single_use_one_in: 12, edit rng)

  wanted = [
    "C",
    "(B, B)",
    "(B, C)",
    "fn(D) -> B",
    "fn(D) -> C",
    "(fn() -> B, B)",
    "fn([only: A]) -> (B, B)",
    "fn((A, E)) -> fn() -> B",
    "fn([left: D | right: D]) -> B",
  ]
  var world =
    with_sharing(World { components, wanted: parse_type(wanted[rng.below(wanted.size)]) }, seed)
  world.shareable.push_unique(parse_type("B"))
  world
}

// Each of these gives a pair.
const records = [
  "(A, B)",
  "(E, (E, A))",
  "((B, E), E)",
  "(E, (B, A))",
  "fn(D) -> (A, B)",
  "fn(A) -> (B, E)",
  "fn() -> (E, A)",
  "fn(fn() -> A) -> (E, B)",
]

// Returns a world with no type variables, whose wirings unpack several pairs in a row.
pub fn record_world(seed: u64) -> World {
  var rng = random.new(seed), signatures: List<Str> = ["D", "D"]
  for _ in 0..2 + rng.below(2) { signatures.push(records[rng.below(records.size)]) }
  rng.shuffle(edit signatures)
  components = drawn_from(signatures, single_use_one_in: 8, edit rng)

  wanted = ["(A, B)", "(B, B)", "fn((D, A)) -> (A, B)"][rng.below(3)]
  World { components, wanted: parse_type(wanted) }
}
