// What a search says when it finds no wiring that uses all of the required components.

import /wiring { Limits }
import ./helpers/examples { first, missing, searched }
import ./helpers/world_searches { follow_advice, outcome_in }
import ./worlds {
  callback_world, concrete_world, generic_world, sharing_world, wild_world, with_required,
}

const no_place = "is required, and no place was found for it"

test "a required component that nothing can use is named" {
  expect missing(["page: Page", "required key: Key", "load: fn(Path) -> Page"], "Page")
    == ["Key: key {no_place}"]
}

test "what a required function lacks is listed" {
  tools = ["page: Html", "required once clean: fn(Html, Policy) -> Html", "render: fn(Html) -> Pdf"]
  expect missing(tools, "Pdf") == [
    "Policy, for clean, for render: nothing available makes it",
    "fn(Html, Policy) -> Html: clean {no_place}",
  ]
}

test "what a required function lacks is traced to its far end" {
  tools = [
    "page: Html",
    "required clean: fn(Html, Policy) -> Html",
    "read: fn(Path) -> Policy",
    "render: fn(Html) -> Pdf",
  ]

  expect missing(tools, "Pdf") == [
    "Path, for read, for clean, for render: nothing available makes it",
    "fn(Html, Policy) -> Html: clean {no_place}",
  ]
}

test "what's missing on the way to a required value is listed, and what's missing elsewhere isn't" {
  tools = [
    "docs: List<Doc>",
    "map: fn(List<a>, fn(a) -> b) -> List<b>",
    "required stamp: Stamp",
    "plain: fn(Doc) -> Page",
    "scan: fn(Paper) -> Page",
    "stamped: fn(Doc, Stamp, Font) -> Page",
  ]

  expect missing(tools, "List<Page>")
    == ["Font, for stamped, for map: nothing available makes it", "Stamp: stamp {no_place}"]
}

test "what's missing for a variant that would decide between wirings is listed" {
  tools = ["required doc: Doc", "validate: fn(Doc, Schema) -> [invalid | valid]"]
  expect missing(tools, "[no | yes]")
    == ["Schema, for validate: nothing available makes it", "Doc: doc {no_place}"]
  expect missing(["required {tools[1]}"], "fn(Doc) -> [no | yes]") == [
    "Schema, for validate: nothing available makes it",
    "fn(Doc, Schema) -> [invalid | valid]: validate {no_place}",
  ]
}

test "what a required generic function lacks is listed, behind another generic one" {
  tools = [
    "cached: User",
    "await: fn(Future<a>) -> a",
    "required run: fn(Pool, Query<a>) -> Future<a>",
    "q: Query<User>",
  ]

  expect searched(tools, "User") is :stalled(_, :exhausted)
  expect missing(tools, "User") == [
    "Pool, for run, for await: nothing available makes it",
    "fn(Pool, Query<any1>) -> Future<any1>: run {no_place}",
  ]

  expect first(tools[..] + ["pool: Pool"], "User") == "await(run(pool, q))"
}

test "a route to a required function may pass it for an argument of any type" {
  tools = ["required f: fn(A) -> B", "cached: fn() -> R", "same: fn(a, a, Key) -> R"]
  expect missing(tools, "R")
    == ["Key, for same: nothing available makes it", "fn(A) -> B: f {no_place}"]
  expect first(tools[..] + ["key: Key"], "R") == "same(f, f, key)"
}

test "of required components that can't go together, the later ones are named" {
  tools = [
    "required a: Int",
    "required b: Int",
    "required show: fn(Int) -> Text",
    "required c: Int",
  ]
  expect missing(tools, "Text") == ["Int: b {no_place}", "Int: c {no_place}"]
}

test "a required component isn't blamed if there's no wiring without it either" {
  expect missing(["required page: Html", "render: fn(Html, Font) -> Pdf"], "Pdf")
    == ["Font, for render: nothing available makes it"]
}

test "a single-use input is blamed if the required components would need it twice" {
  tools = [
    "once coin: Coin",
    "water: Cup",
    "required tea: fn(Coin) -> Cup",
    "required soup: fn(Coin) -> Cup",
  ]

  expect missing(tools, "(Cup, Cup)") == ["Coin: coin would have to be reusable"]
}

const limits = Limits { max_wirings: 1, max_steps: 100_000 }

test "missing types really are missing, and following the advice leads to a wiring" (seed: u64) {
  world = with_required(each(concrete_world(seed), callback_world(seed)), seed)
  follow_advice(world, limits, too_many: 30)
}

test "a search that has tried everything always says what stood in its way" (seed: u64) {
  world = with_required(each(generic_world(seed), wild_world(seed), sharing_world(seed)), seed)
  expect outcome_in(world, limits) is not :stalled([], :exhausted)
}
