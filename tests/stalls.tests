import /src/helpers { described }
import /wiring { Component, Limits, Missing, Type, find, parse_type }
import ./generic_model { instances_in }
import ./helpers/examples { missing }
import ./helpers/trees { parts_of, with_parts }
import ./helpers/world_searches { follow_advice }
import ./worlds { World, callback_world, concrete_world, generic_world, wild_world }

test "each missing argument is traced to its far end" {
  tools = [
    "render: fn(Html, Font, Size) -> Pdf",
    "to_html: fn(Markdown) -> Html",
    "a4: Size",
    "ask: fn(User) -> Size",
  ]
  expect missing(tools, "Pdf") == [
    "Font, for render: nothing available makes it",
    "Markdown, for to_html, for render: nothing available makes it",
  ]

  expect find(described(tools), parse_type("Pdf")) is :stalled(_, :exhausted)
  expect missing([], "fn(a) -> (a, b)") == ["b: nothing available makes it"]
}

test "types that only make each other are all listed" {
  tools = ["render: fn(Html) -> Pdf", "to_html: fn(Wiki) -> Html", "to_wiki: fn(Html) -> Wiki"]
  expect missing(tools, "Pdf") == [
    "Html, for render: nothing available makes it",
    "Wiki, for to_html, for render: nothing available makes it",
  ]
}

test "the trail goes through generics, functions and pairs" {
  tools = [
    "map: fn(fn(a) -> b, List<a>) -> List<b>",
    "flatten: fn(List<List<a>>) -> List<a>",
    "await: fn(Future<a>) -> a",
    "pages: List<Html>",
    "render: fn(Html, Font) -> (Pdf, Log)",
    "fetch: fn(Url) -> Future<Font>",
  ]

  expect missing(tools, "List<Pdf>")
    == ["Url, for fetch, for await, for render, for map: nothing available makes it"]
  expect missing(["count: fn(List<a>) -> Int"], "Int")
    == ["List<any1>, for count: nothing available makes it"]
}

const await = "await: fn(Future<a>) -> a"
const run = "run: fn(Pool, Query<a>) -> Future<a>"

// Returns the components in one of their orders, and a test tries each.
fn in_any_order(take lines: List<Str>) -> List<Str> {
  var shuffled = List<Str>()
  while not lines.is_empty() { shuffled.push(lines.remove(each(0..lines.size))) }
  shuffled
}

test "the trail goes through one generic component to another" {
  expect missing(in_any_order([await, run, "q: Query<User>"]), "User")
    == ["Pool, for run, for await: nothing available makes it"]
}

test "it may end at a type that has the wanted one in it" {
  expect missing(in_any_order([await, run, "pool: Pool"]), "User")
    == ["Query<User>, for run, for await: nothing available makes it"]
  expect missing([await], "User") == ["User: nothing available makes it"]
}

test "a type isn't traced through generics that nothing points to, unless it's all there is to say" {
  tools = [await, run, "pool: Pool", "q: Query<User>", "show: fn(User, Font) -> Page"]
  expect missing(tools, "Page") == ["Font, for show: nothing available makes it"]
  expect missing([await, "fetch: fn(Url) -> Future<a>"], "User")
    == ["Url, for fetch, for await: nothing available makes it"]
}

test "nor is it traced through generics that need it again" {
  again = each(
    "ready: fn(a) -> Future<a>",
    "retry: fn(Future<a>, Policy) -> Future<a>",
    "join: fn(Future<Future<a>>) -> Future<a>",
    "then: fn(Future<a>, fn(a) -> b) -> Future<b>",
  )

  expect missing([await, again, "page: Future<Page>"], "User")
    == ["User: nothing available makes it"]
}

test "a missing list isn't traced to a list of lists" {
  tools = ["first: fn(List<a>) -> a", "map: fn(List<a>, fn(a) -> b) -> List<b>"]
  chunks = ["flatten: fn(List<List<a>>) -> List<a>", "chunks: fn(List<a>, Int) -> List<List<a>>"]
  expect missing(tools[..] + chunks[..each(0, 2)], "List<Int>")
    == ["List<Int>: nothing available makes it"]
}

test "fifty generic accessors aren't tried in every order" {
  tools = List.filled_by(50, n => "open{n}: fn(Box{n}<a>) -> a") + ["input: Box3<Box7<A>>"]
  expect find(described(tools.map(line => line[..])), parse_type("B"))
      is :stalled([only], :exhausted)
    and only.needed_by.is_empty()
}

test "an encoder lacks the serializer for the value at hand" {
  expect missing(in_any_order(["enc: fn(a, Ser<a>) -> Bytes", "u: User"]), "Bytes")
    == ["Ser<User>, for enc: nothing available makes it"]
}

test "it doesn't lack one for a function, even if there's no other value" {
  expect missing(["enc: fn(a, Ser<a>) -> Bytes"], "Bytes")
    == ["Ser<any1>, for enc: nothing available makes it"]
}

test "a case that nothing handles is reported" {
  tools = [
    "text: Text",
    "parse: fn(Text) -> [ok: Json | error: Message]",
    "load: fn(Json) -> Config",
  ]
  expect missing(tools, "Config") == ["Json, for load: only some cases of a variant give it"]
}

test "only the single-use input that's needed twice is blamed" {
  tools = [
    "once coin: Coin",
    "once tray: (Cup, Bowl)",
    "tea: fn(Coin, Cup) -> Tea",
    "soup: fn(Coin, Bowl) -> Soup",
  ]
  expect missing(tools, "(Tea, Soup)") == ["Coin: coin would have to be reusable"]
}

test "nothing is called missing just because its wiring is too large" {
  tools = described(["a: A", "f: fn(A) -> B", "g: fn(B) -> C", "h: fn(D) -> C"])
  expect find(tools, parse_type("C"), Limits { max_size: 2 }) == :stalled([], :max_size)

  // This leaves out `h`. Its D is missing, and is a fair guess until `g` has been followed up.
  expect find(tools[..3], parse_type("C"), Limits { max_steps: each(1..30) })
    == :stalled([], :max_steps)
}

const limits = Limits { max_wirings: 1, max_steps: 100_000 }

test "missing types really are missing, and supplying them leads to a wiring" (seed: u64) {
  follow_advice(concrete_world(seed), limits, too_many: 20)
}

test "the advice is as good where a single-use function can't be passed" (seed: u64) {
  follow_advice(callback_world(seed), limits, too_many: 20)
}

// In a component, a variable of the wanted type would stand for any type, so this gives it a name.
fn without_variables(signature: Type) -> Type {
  if signature is :variable(name) { return :named("Some{name}", []) }
  with_parts(signature, parts_of(signature).map(without_variables))
}

// Asks the model and not the search. Where any type would do, the model may use any.
fn is_made_in(world: World, item: Missing) -> Bool {
  probe = Component { name: "probe", signature: :function([item.signature], :named("Goal", [])) }
  probed = World { components: world.components + [probe], wanted: :named("Goal", []) }
  instances_in(probed, 6).any(instance => instance.wiring is :call(:component("probe"), _))
}

test "with generics too, missing types are missing, and supplying them helps" (seed: u64) {
  var world = if seed % 2 == 0 { generic_world(seed) } else { wild_world(seed) }
  world.wanted = without_variables(world.wanted)
  if find(world.components, world.wanted, limits) is :stalled(types, :exhausted) {
    expect not types.any(item => item.reason is not :single_use(_) and is_made_in(world, item))
    follow_advice(world, limits, too_many: 20)
  }
}

// Whether supplying what's said to be missing leads to a wiring, even if a limit was reached.
fn is_mended(take world: World) -> Bool {
  for round in 0..5 {
    :stalled(types, _) = find(world.components, world.wanted, limits) else return true
    for index, item in types {
      world.components.push(Component { name: "added{round}_{index}", signature: item.signature })
    }
  }

  false
}

// Most hopeless searches with generics end at a limit. Nothing is promised then, so this only keeps
// the best guess from getting worse.
test "the best guess at what's missing leads to a wiring nine times in ten" {
  set_time_limit(120s)
  worlds = List.filled_by(300, seed => generic_world(u64(seed))).filter(world => {
    find(world.components, world.wanted, limits) is :stalled(_, :max_steps | :max_size)
  })

  expect worlds.size >= 50
  expect worlds.count(is_mended) * 10 >= worlds.size * 9
}
