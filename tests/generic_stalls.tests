// Making a pipeline's components generic doesn't change what its stall says is missing.

import random { Rng }
import /wiring { Component, Limits, find, parse_type, reusable }
import ./helpers/outcomes { missing_of }

// Each stage needs a tool of its own. `plain` has its signature at the types that it's used at.
data Stage { generic: Text, plain: Text }

fn wrapped(wrappers: [Text], core: Str) -> Text {
  "{wrappers.reversed().map(name => "{name}<").join("")}{core}{">".repeat(wrappers.size)}"
}

// Returns stages that take a W0<User> to a User. Each swaps the outermost wrapper for up to two.
fn stages(edit rng: Rng) -> List<Stage> {
  var found = List<Stage>(), wrappers: List<Text> = ["W0"]
  while wrappers.pop() is some(outer) {
    n = found.size
    count = if n == 0 { 1 + rng.below(2) } else if n < 3 { rng.below(3) } else { 0 }
    added = List.filled_by(count, at => "W{n + 1}_{at}")
    signatures = ["a", wrapped(wrappers, "User")].map(core => {
      "fn(Tool{n}, {outer}<{core}>) -> {wrapped(added, core)}"
    })

    found.push(Stage { generic: signatures[0], plain: signatures[1] })
    wrappers.append(added)
  }

  found
}

// With several generic accessors around, a hopeless search can use all of its steps.
fn missing_when_shuffled(
  take components: List<Component>,
  wanted: Str,
  edit rng: Rng,
) -> List<Text> {
  rng.shuffle(edit components)
  missing_of(find(components, parse_type(wanted), Limits { max_steps: 500_000 }))
}

fn components_of(pipeline: [Stage], is_generic: Bool) -> List<Component> {
  List.filled_by(pipeline.size, n => {
    reusable("stage{n}", if is_generic { pipeline[n].generic } else { pipeline[n].plain })
  })
}

fn tools_for(pipeline: [Stage]) -> List<Component> {
  List.filled_by(pipeline.size, n => reusable("tool{n}", "Tool{n}"))
}

test "a forgotten tool is named, however the stages wrap and unwrap their value" (seed: u64) {
  var rng = random.new(seed)
  pipeline = stages(edit rng)
  var others = tools_for(pipeline)
  forgotten = others.remove(rng.below(others.size))
  others.append([reusable("input", "W0<User>"), reusable("show", "fn(User) -> Page")])

  wanted = each("User", "Page")
  expected =
    missing_when_shuffled(others + components_of(pipeline, is_generic: false), wanted, edit rng)
  expect expected.size == 1 and expected[0].starts_with("{forgotten.signature}, for stage")
  expect missing_when_shuffled(others + components_of(pipeline, is_generic: true), wanted, edit rng)
    == expected
}

// Generic stages could start from many types, so nothing says which one the input should have.
test "a forgotten input is traced to a type that a stage takes" (seed: u64) {
  var rng = random.new(seed)
  pipeline = stages(edit rng)
  items = missing_when_shuffled(
    tools_for(pipeline) + components_of(pipeline, is_generic: true),
    "User",
    edit rng,
  )
  expect not items.is_empty()
    and items.all(item => item.contains("<User>") and item.contains(", for stage"))
}

const encoders = [
  "fn(a, Ser<a>) -> Bytes",
  "fn(Ser<a>, a) -> Bytes",
  "fn((a, a), Ser<a>) -> Bytes",
  "fn(fn() -> a, Ser<a>) -> Bytes",
]

const functions = ["fn(Html) -> Pdf", "fn(Url) -> Html", "fn(Bytes) -> Digest"]

test "an argument of any type is taken to be the value at hand, and not a function" (seed: u64) {
  var rng = random.new(seed)
  value = each("User", "List<User>", "Sink<Bytes>")
  var components: List<Component> = [reusable("enc", each(encoders)), reusable("value", value)]
  for n in 0..rng.below(4) { components.push(reusable("other{n}", functions[n])) }
  expect missing_when_shuffled(components, "Bytes", edit rng)
    == ["Ser<{value}>, for enc: nothing available makes it"]
}
