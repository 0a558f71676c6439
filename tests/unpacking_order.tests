// Of the wirings that differ only in the order of independent unpackings, just one is returned.

import /src/helpers { described, wired }
import /wiring { Limits, Positive }
import ./helpers/examples { all, searched }
import ./helpers/outcomes { texts_of }
import ./helpers/world_searches { wirings_in }
import ./reordering { plain_form }
import ./worlds { record_world, with_sharing }

fn sizes_of(wirings: [Text]) -> List<Int> { wirings.map(text => wired(text).size()) }

test "nested pairs are unpacked in one order" {
  tools = [
    "user: (Name, (Age, Email))",
    "site: (Host, (Port, Path))",
    "link: fn(Email, Path) -> Url",
  ]
  expect sizes_of(all(tools, "Url")) == [12]
}

test "pairs that come from one function are unpacked in one order" {
  tools = ["s: Doc", "t: Doc", "parse: fn(Doc) -> (Head, Body)", "join: fn(Head, Body) -> Out"]
  both = "let (x0, x1) = parse(s) in let (x2, x3) = parse(t) in"
  wirings = all(tools, "Out")
  expect sizes_of(wirings) == [8, 8, 12, 12]
  expect wirings.sorted() == [
    "let (x0, x1) = parse(s) in join(x0, x1)",
    "{both} join(x0, x3)",
    "{both} join(x2, x1)",
    "let (x0, x1) = parse(t) in join(x0, x1)",
  ]
}

fn records(count: Int) -> List<Text> { List.filled_by(count, n => "r{n}: (A{n}, (B{n}, C{n}))") }

test "copies of one wiring don't hide the second" {
  tools = records(4) + ["f: fn(C0, C1, C2, C3) -> R", "z: Z", "g: fn(C0, C1, C2, C3, Z) -> R"]
  wirings = all(tools.map(line => line[..]), "R")
  expect sizes_of(wirings) == [22, 23]
  expect wired(wirings[0]).mentions(:component("f")) and wired(wirings[1]).mentions(:component("g"))
}

test "six records are wired" {
  tools = records(6) + ["f: fn(C0, C1, C2, C3, C4, C5) -> R"]
  expect sizes_of(all(tools.map(line => line[..]), "R")) == [32]
}

fn texts_up_to(max_size: Positive, lines: [Str], wanted: Str) -> List<Text> {
  texts_of(searched(lines, wanted, limits: Limits { max_wirings: 1_000, max_size }))
}

test "a generic pair that's unpacked at two types is unpacked in one order" {
  expect texts_up_to(12, ["pipe: fn() -> (In<a>, Out<a>)"], "(In<Key>, Out<Row>)").size == 1
}

test "an order isn't dropped in favor of one that's padded" {
  pair = each("both", "two")
  tools: List<Text> = ["{pair}: (A, B)", "run: fn(fn() -> A) -> (C, D)"]
  expect texts_up_to(12, tools.map(line => line[..]), "(C, B)").has(
    "let (x0, x1) = run(fn() => let (x0, x1) = {pair} in x0) in let (x2, x3) = {pair} in (x0, x3)"
  )
}

// Each of these can give a pair that's written alike at two types, or whose argument is chosen
// late.
const generics = ["pipe: fn() -> (Box<a>, A)", "tag: fn(a) -> (B, E)", "both: (Box<a>, B)"]

test "no two wirings differ only in the order of their unpackings, with generics and sharing too" (
  seed: u64,
) {
  var world = record_world(seed)
  world.components.append(described(generics[Int(seed % 4)..].first_items(1)))
  if each(false, true) { world = with_sharing(world, seed) }
  wirings = wirings_in(world, Limits { max_wirings: 60, max_steps: 200_000 })
  expect Set.of(wirings.map(plain_form)).size == wirings.size
}
