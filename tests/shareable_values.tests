// The checker lets a value of a shareable type be used freely, whatever it was made from.

import /src/helpers { described, parsed, wired }
import /wiring { BadDescription, Overused, TypeError, check, parse_type }

// Returns the name that the checker says is overused, or none if it accepts the wiring.
fn overused(lines: [Str], listed: [Str], wanted: Str, wiring: Str) -> Text? {
  check(described(lines), parse_type(wanted), wired(wiring), parsed(listed)) catch Overused(e) {
    return e.name.text()
  }

  none
}

const stream = [
  "once s: Stream",
  "read: fn(Stream) -> Bytes",
  "hash: fn(Bytes) -> Digest",
  "parse: fn(Bytes) -> Doc",
]

test "a shareable result can be used twice, but the input that it's made from can't" {
  (named, repeated) =
    ("let x0 = read(s) in (hash(x0), parse(x0))", "(hash(read(s)), parse(read(s)))")
  expect overused(stream, ["Bytes"], "(Digest, Doc)", named) is none
  expect overused(stream, ["Bytes"], "(Digest, Doc)", repeated) == "s"
  expect overused(stream, ["Digest", "Doc"], "(Digest, Doc)", named) == "x0"
  expect overused(stream, ["Digest", "Doc"], "(Digest, Doc)", repeated) == "s"
  expect overused(stream, ["Stream"], "(Digest, Doc)", named) fails BadDescription.shareable_input(
    "s"
  )
}

test "what's made from a shareable value isn't single-use" {
  expect overused(stream, ["Bytes"], "(Doc, Doc)", "let x0 = parse(read(s)) in (x0, x0)") is none
}

const index = [
  "once out: Sink",
  "docs: List<Doc>",
  "map: fn(List<a>, fn(a) -> b) -> List<b>",
  "title: fn(Doc) -> Title",
  "body: fn(Doc) -> Body",
  "entry: fn(Title, Body) -> Entry",
  "write: fn(Sink, List<Entry>) -> Done",
]

test "a shareable parameter isn't single-use, but the others are, even in a shareable wiring" {
  wiring = "write(out, map(docs, fn(x0) => entry(title(x0), body(x0))))"
  expect overused(index, ["Doc"], "Done", wiring) is none
  expect overused(index, [each("Title", "Done")], "Done", wiring) == "x0"

  (tools, wanted) = (["once coin: Coin"], "(Coin, fn(Doc, Key) -> (Doc, (Doc, (Key, Key))))")
  expect overused(tools, ["Doc"], wanted, "(coin, fn(x0, x1) => (x0, (x0, (x1, x1))))") == "x1"
  expect overused(tools, ["Key"], wanted, "(coin, fn(x0, x1) => (x0, (x0, (x1, x1))))") == "x0"
}

test "each part is judged by its own type, unless the whole is shareable" {
  tools = [
    "once mail: Mail",
    "open: fn(Mail) -> (Head, Body)",
    "sort: fn(Mail) -> [long: Body | short: Head]",
    "both: fn(a, a) -> Done",
  ]

  for part in ["x0", "x1"] {
    wiring = "let (x0, x1) = open(mail) in both({part}, {part})"
    expect (overused(tools, ["Head"], "Done", wiring) is none) == (part == "x0")
    expect (overused(tools, ["Body"], "Done", wiring) is none) == (part == "x1")
    expect overused(tools, ["(Head, Body)"], "Done", wiring) is none
  }

  split = `match sort(mail) { :short(x0) => both(x0, x0); :long(x0) => both((), ()) }`
  expect overused(tools, ["Head"], "Done", split) is none
  expect overused(tools, ["Body"], "Done", split) == "x0"
}

test "a function may hold a shareable value, but still no input" {
  tools = [
    "derive: fn(Key) -> Secret",
    "sign: fn(Secret, Doc) -> Signed",
    "signer: fn(Secret) -> fn(Doc) -> Signed",
    "docs: List<Doc>",
    "map: fn(List<a>, fn(a) -> b) -> List<b>",
  ]

  (once, wanted) = (tools[..] + ["once key: Key"], "fn(Doc) -> Signed")
  inside = "fn(x0) => sign(derive(key), x0)"
  expect overused(once, ["Secret"], wanted, "let x0 = derive(key) in fn(x1) => sign(x0, x1)")
    is none
  expect overused(once, ["Secret"], wanted, inside) == "key"
  expect overused(tools[..] + ["key: Key"], ["Secret"], wanted, inside) is none
  expect overused(once, ["Secret"], "List<Signed>", "map(docs, signer(derive(key)))") is none
  expect overused(once, ["Signed"], "List<Signed>", "map(docs, signer(derive(key)))") == "key"
}

test "neither an open type nor a variable of the wanted type is shareable" {
  tools = ["once s: Stream", "rows: fn(Stream) -> List<a>", "both: fn(b, b) -> Done"]
  listed = ["List<a>", "()", "Row"]
  twice = "let x0 = rows(s) in (x0, x0)"
  expect overused(tools, listed, each("(List<Row>, List<Row>)", "(List<()>, List<()>)"), twice)
    is none
  expect overused(tools, listed, "(List<a>, List<a>)", twice) == "x0"
  expect overused(tools, listed, "Done", "let x0 = rows(s) in both(x0, x0)") == "x0"
}

test "a name has one type, and the checker doesn't ask for one" {
  (tools, listed) = (["nil: fn() -> List<a>"], ["List<a>", "A", "B"])
  named = "let x0 = nil() in (x0, x0)"
  expect overused(tools, listed, "(List<A>, List<A>)", each(named, "(nil(), nil())")) is none
  expect overused(tools, listed, "(List<A>, List<B>)", named) fails TypeError.mismatch(_)
}

test "a type is judged even if it has 2^80 parts" {
  tools = [
    "once coin: Coin",
    "melt: fn(Coin) -> Ore",
    "twin: fn(a) -> (a, a)",
    "both: fn(a, a) -> Done",
  ]
  wiring = "let x0 = {"twin(".repeat(80)}melt(coin){")".repeat(80)} in both(x0, x0)"
  expect overused(tools, ["(a, a)", "Ore"], "Done", wiring) is none
  expect overused(tools, ["(a, a)"], "Done", wiring) == "x0"
}
