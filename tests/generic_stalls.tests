// Making a pipeline's components generic doesn't change what its stall says is missing.

import random { Rng }
import /wiring { Component, find, parse_type, reusable }

// Each stage needs a tool of its own. `plain` has its signature at the types that it's used at.
data Stage { generic: Text, plain: Text }

fn wrapped(wrappers: [Text], core: Str) -> Text {
  "{wrappers.reversed().map(name => "{name}<").join("")}{core}{">".repeat(wrappers.size)}"
}

// Returns stages that take a W0<User> to a User. Each swaps the outermost wrapper for up to two.
fn stages(edit rng: Rng) -> List<Stage> {
  var found = List<Stage>(), wrappers: List<Text> = ["W0"]
  while wrappers.pop() is some(outer) {
    n = found.size
    count = if n == 0 { 1 + rng.below(2) } else if n < 3 { rng.below(3) } else { 0 }
    added = List.filled_by(count, at => "W{n + 1}_{at}")
    signatures = ["a", wrapped(wrappers, "User")].map(core => {
      "fn(Tool{n}, {outer}<{core}>) -> {wrapped(added, core)}"
    })

    found.push(Stage { generic: signatures[0], plain: signatures[1] })
    wrappers.append(added)
  }

  found
}

fn missing(take components: List<Component>, wanted: Str, edit rng: Rng) -> List<Text> {
  rng.shuffle(edit components)
  :stalled(types, :exhausted) =
    find(components, parse_type(wanted)) else panic("the search has to stall")
  types.map(item => item.text())
}

test "a forgotten tool is named, however the stages wrap and unwrap their value" (seed: u64) {
  var rng = random.new(seed)
  pipeline = stages(edit rng)
  var values = List.filled_by(pipeline.size, n => reusable("tool{n}", "Tool{n}"))
  values.push(reusable("input", "W0<User>"))
  forgotten = values.remove(rng.below(values.size))

  // Behind another component, it's the User that's missing if nothing points to the pipeline.
  wanted = if forgotten.name == "input" { "User" } else { each("User", "Page") }
  values.push(reusable("show", "fn(User) -> Page"))
  generic = List.filled_by(pipeline.size, n => reusable("stage{n}", pipeline[n].generic))
  plain = List.filled_by(pipeline.size, n => reusable("stage{n}", pipeline[n].plain))
  expected = missing(values + plain, wanted, edit rng)
  expect expected.size == 1 and expected[0].starts_with("{forgotten.signature}, for stage")
  expect missing(values + generic, wanted, edit rng) == expected
}

const encoders = [
  "fn(a, Ser<a>) -> Bytes",
  "fn(Ser<a>, a) -> Bytes",
  "fn((a, a), Ser<a>) -> Bytes",
  "fn(fn() -> a, Ser<a>) -> Bytes",
]

const functions = ["fn(Html) -> Pdf", "fn(Url) -> Html", "fn(Bytes) -> Digest"]

test "an argument of any type is taken to be the value at hand, and not a function" (seed: u64) {
  var rng = random.new(seed)
  value = each("User", "List<User>", "Sink<Bytes>")
  var components: List<Component> = [reusable("enc", each(encoders)), reusable("value", value)]
  for n in 0..rng.below(4) { components.push(reusable("other{n}", functions[n])) }
  expect missing(components, "Bytes", edit rng)
    == ["Ser<{value}>, for enc: nothing available makes it"]
}
