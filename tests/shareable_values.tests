// The checker lets a value of a shareable type be used freely, whatever it was made from.

import /wiring { BadDescription, TypeError }
import ./helpers/examples { overused }

const stream = [
  "once s: Stream",
  "read: fn(Stream) -> Bytes",
  "hash: fn(Bytes) -> Digest",
  "parse: fn(Bytes) -> Doc",
]

test "a shareable result can be used twice, but the input that it's made from can't" {
  (named, repeated) =
    ("let x0 = read(s) in (hash(x0), parse(x0))", "(hash(read(s)), parse(read(s)))")
  expect overused(stream, "(Digest, Doc)", named, ["Bytes"]) is none
  expect overused(stream, "(Digest, Doc)", repeated, ["Bytes"]) == "s"
  expect overused(stream, "(Digest, Doc)", named, ["Digest", "Doc"]) == "x0"
  expect overused(stream, "(Digest, Doc)", repeated, ["Digest", "Doc"]) == "s"
  expect overused(stream, "(Digest, Doc)", named, ["Stream"]) fails BadDescription.shareable_input(
    "s"
  )
}

test "what's made from a shareable value isn't single-use" {
  expect overused(stream, "(Doc, Doc)", "let x0 = parse(read(s)) in (x0, x0)", ["Bytes"]) is none
}

const index = [
  "once out: Sink",
  "docs: List<Doc>",
  "map: fn(List<a>, fn(a) -> b) -> List<b>",
  "title: fn(Doc) -> Title",
  "body: fn(Doc) -> Body",
  "entry: fn(Title, Body) -> Entry",
  "write: fn(Sink, List<Entry>) -> Done",
]

test "a shareable parameter isn't single-use, but the others are, even in a shareable wiring" {
  wiring = "write(out, map(docs, fn(x0) => entry(title(x0), body(x0))))"
  expect overused(index, "Done", wiring, ["Doc"]) is none
  expect overused(index, "Done", wiring, [each("Title", "Done")]) == "x0"

  (tools, wanted) = (["once coin: Coin"], "(Coin, fn(Doc, Key) -> (Doc, (Doc, (Key, Key))))")
  expect overused(tools, wanted, "(coin, fn(x0, x1) => (x0, (x0, (x1, x1))))", ["Doc"]) == "x1"
  expect overused(tools, wanted, "(coin, fn(x0, x1) => (x0, (x0, (x1, x1))))", ["Key"]) == "x0"
}

test "each part is judged by its own type, unless the whole is shareable" {
  tools = [
    "once mail: Mail",
    "open: fn(Mail) -> (Head, Body)",
    "sort: fn(Mail) -> [long: Body | short: Head]",
    "both: fn(a, a) -> Done",
  ]

  for part in ["x0", "x1"] {
    wiring = "let (x0, x1) = open(mail) in both({part}, {part})"
    expect (overused(tools, "Done", wiring, ["Head"]) is none) == (part == "x0")
    expect (overused(tools, "Done", wiring, ["Body"]) is none) == (part == "x1")
    expect overused(tools, "Done", wiring, ["(Head, Body)"]) is none
  }

  split = `match sort(mail) { :short(x0) => both(x0, x0); :long(x0) => both((), ()) }`
  expect overused(tools, "Done", split, ["Head"]) is none
  expect overused(tools, "Done", split, ["Body"]) == "x0"
}

test "a function may hold a shareable value, but still no input" {
  tools = [
    "derive: fn(Key) -> Secret",
    "sign: fn(Secret, Doc) -> Signed",
    "signer: fn(Secret) -> fn(Doc) -> Signed",
    "docs: List<Doc>",
    "map: fn(List<a>, fn(a) -> b) -> List<b>",
  ]

  (once, wanted) = (tools[..] + ["once key: Key"], "fn(Doc) -> Signed")
  inside = "fn(x0) => sign(derive(key), x0)"
  expect overused(once, wanted, "let x0 = derive(key) in fn(x1) => sign(x0, x1)", ["Secret"])
    is none
  expect overused(once, wanted, inside, ["Secret"]) == "key"
  expect overused(tools[..] + ["key: Key"], wanted, inside, ["Secret"]) is none
  expect overused(once, "List<Signed>", "map(docs, signer(derive(key)))", ["Secret"]) is none
  expect overused(once, "List<Signed>", "map(docs, signer(derive(key)))", ["Signed"]) == "key"
}

test "neither an open type nor a variable of the wanted type is shareable" {
  tools = ["once s: Stream", "rows: fn(Stream) -> List<a>", "both: fn(b, b) -> Done"]
  listed = ["List<a>", "()", "Row"]
  twice = "let x0 = rows(s) in (x0, x0)"
  expect overused(tools, each("(List<Row>, List<Row>)", "(List<()>, List<()>)"), twice, listed)
    is none
  expect overused(tools, "(List<a>, List<a>)", twice, listed) == "x0"
  expect overused(tools, "Done", "let x0 = rows(s) in both(x0, x0)", listed) == "x0"
}

test "a name has one type, and the checker doesn't ask for one" {
  (tools, listed) = (["nil: fn() -> List<a>"], ["List<a>", "A", "B"])
  named = "let x0 = nil() in (x0, x0)"
  expect overused(tools, "(List<A>, List<A>)", each(named, "(nil(), nil())"), listed) is none
  expect overused(tools, "(List<A>, List<B>)", named, listed) fails TypeError.mismatch(_)
}

test "a type is judged even if it has 2^80 parts" {
  tools = [
    "once coin: Coin",
    "melt: fn(Coin) -> Ore",
    "twin: fn(a) -> (a, a)",
    "both: fn(a, a) -> Done",
  ]
  wiring = "let x0 = {"twin(".repeat(80)}melt(coin){")".repeat(80)} in both(x0, x0)"
  expect overused(tools, "Done", wiring, ["(a, a)", "Ore"]) is none
  expect overused(tools, "Done", wiring, ["(a, a)"]) == "x0"
}
