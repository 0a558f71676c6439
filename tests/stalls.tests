import /src/helpers { described }
import /wiring { Component, Limits, find, parse_type }
import ./worlds { World, callback_world, concrete_world }

// Returns what's missing, as text. With `map` around, a hopeless search uses all of its steps.
fn missing(lines: [Str], wanted: Str) -> List<Text> {
  outcome = find(described(lines), parse_type(wanted), Limits { max_steps: 200_000 })
  :stalled(types, _) = outcome else panic("a wiring was found")
  types.map(item => item.text())
}

test "each missing argument is traced to its far end" {
  tools = [
    "render: fn(Html, Font, Size) -> Pdf",
    "to_html: fn(Markdown) -> Html",
    "a4: Size",
    "ask: fn(User) -> Size",
  ]
  expect missing(tools, "Pdf") == [
    "Font, for render: nothing available makes it",
    "Markdown, for to_html, for render: nothing available makes it",
  ]

  expect find(described(tools), parse_type("Pdf")) is :stalled(_, :exhausted)
  expect missing([], "fn(a) -> (a, b)") == ["b: nothing available makes it"]
}

test "types that only make each other are all listed" {
  tools = ["render: fn(Html) -> Pdf", "to_html: fn(Wiki) -> Html", "to_wiki: fn(Html) -> Wiki"]
  expect missing(tools, "Pdf") == [
    "Html, for render: nothing available makes it",
    "Wiki, for to_html, for render: nothing available makes it",
  ]
}

test "the trail goes through generics, functions and pairs" {
  tools = [
    "map: fn(fn(a) -> b, List<a>) -> List<b>",
    "flatten: fn(List<List<a>>) -> List<a>",
    "await: fn(Future<a>) -> a",
    "pages: List<Html>",
    "render: fn(Html, Font) -> (Pdf, Log)",
    "fetch: fn(Url) -> Future<Font>",
  ]

  expect missing(tools, "List<Pdf>")
    == ["Url, for fetch, for await, for render, for map: nothing available makes it"]
  expect missing(["count: fn(List<a>) -> Int"], "Int")
    == ["List<any1>, for count: nothing available makes it"]
}

test "a case that nothing handles is reported" {
  tools = [
    "text: Text",
    "parse: fn(Text) -> [ok: Json | error: Message]",
    "load: fn(Json) -> Config",
  ]
  expect missing(tools, "Config") == ["Json, for load: only some cases of a variant give it"]
}

test "only the single-use input that's needed twice is blamed" {
  tools = [
    "once coin: Coin",
    "once tray: (Cup, Bowl)",
    "tea: fn(Coin, Cup) -> Tea",
    "soup: fn(Coin, Bowl) -> Soup",
  ]
  expect missing(tools, "(Tea, Soup)") == ["Coin: coin would have to be reusable"]
}

test "nothing is called missing just because its wiring is too large" {
  tools = described(["a: A", "f: fn(A) -> B", "g: fn(B) -> C", "h: fn(D) -> C"])
  expect find(tools, parse_type("C"), Limits { max_size: 2 }) == :stalled([], :max_size)

  // This leaves out `h`. Its D is missing, and is a fair guess until `g` has been followed up.
  expect find(tools[..3], parse_type("C"), Limits { max_steps: each(1..30) })
    == :stalled([], :max_steps)
}

const limits = Limits { max_wirings: 1, max_steps: 100_000 }

// Supplies what's said to be missing, until a wiring is found or a limit is reached.
fn follow_advice(take world: World) {
  while find(world.components, world.wanted, limits) is :stalled(types, :exhausted) {
    expect not types.is_empty()
    for item in types {
      is_makeable = find(world.components, item.signature, limits) is :found(_, _)
      expect is_makeable == (item.reason is :single_use(_))
    }

    for item in types {
      world.components.push(Component {
        name: "added{world.components.size}",
        signature: item.signature,
      })
    }

    expect world.components.size < 20
  }
}

test "missing types really are missing, and supplying them leads to a wiring" (seed: u64) {
  follow_advice(concrete_world(seed))
}

test "the advice is as good where a single-use function can't be passed" (seed: u64) {
  follow_advice(callback_world(seed))
}
