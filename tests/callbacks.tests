// A single-use function is never handed to another function, which might call it many times.

import /src/helpers { described, wired }
import /wiring { Limits, find, parse_type }
import ./helpers/examples { overused }

const doc = "doc: Doc"
const docs = "docs: List<Doc>"
const map = "map: fn(List<a>, fn(a) -> b) -> List<b>"
const send = "send: fn(Doc) -> Receipt"
const send_once = "once send: fn(Doc) -> Receipt"
const sink = "sink: fn(a) -> Done"

// With `map` around, a hopeless search uses all of its steps.
const limits = Limits { max_wirings: 1, max_steps: 100_000 }

// Returns the first wiring, or else what's missing.
fn answer(lines: [Str], wanted: Str) -> Text {
  match find(described(lines), parse_type(wanted), limits) {
    :found(wirings, _) => wirings[0].text()
    :stalled(missing, _) => missing.map(item => "missing {item}").join("; ")
  }
}

test "a single-use function isn't mapped over a list" {
  expect answer([docs, map, send_once], "List<Receipt>")
    == "missing fn(Doc) -> Receipt: send would have to be reusable"
  expect overused([docs, map, send_once], "List<Receipt>", "map(docs, send)") == "send"
  expect answer([docs, map, send], "List<Receipt>") == "map(docs, send)"
}

test "a wiring may call a single-use function itself, or return it" {
  expect answer([doc, docs, map, send_once], "Receipt") == "send(doc)"
  expect answer([doc, docs, map, send_once], "fn(Doc) -> Receipt") == "send"
}

test "a larger wiring takes the place of one that's refused" {
  expect answer([doc, docs, map, send_once, "single: fn(a) -> List<a>"], "List<Receipt>")
    == "single(send(doc))"
}

test "a function that's made from a single-use input isn't handed on" {
  tools = [doc, docs, map, "once key: Key", "signer: fn(Key) -> fn(Doc) -> Signed"]
  expect answer(tools, "Signed") == "signer(key)(doc)"
  expect answer(tools, "List<Signed>") == "missing Key: key would have to be reusable"
}

test "each half of a pair that's built for an argument is judged alone" {
  for_each = "each: fn((List<a>, fn(a) -> b)) -> List<b>"
  expect overused([docs, send_once, for_each], "List<Receipt>", "each((docs, send))") == "send"
  expect answer([docs, send_once, for_each], "List<Receipt>")
    == "missing fn(Doc) -> Receipt: send would have to be reusable"
  expect answer(["once docs: List<Doc>", send, for_each], "List<Receipt>") == "each((docs, send))"
}

test "a function that's part of a single-use input isn't handed on" {
  tools = [doc, docs, map, "once kit: (Stamp, fn(Doc) -> Receipt)"]
  expect overused(tools, "List<Receipt>", "let (x0, x1) = kit in map(docs, x1)") == "x1"
  expect answer(tools, "Receipt") == "let (x0, x1) = kit in x1(doc)"
}

test "a single-use input with functions inside it isn't handed on" {
  tools = [
    docs,
    "once senders: List<fn(Doc) -> Receipt>",
    "apply_all: fn(List<fn(a) -> b>, List<a>) -> List<b>",
  ]

  expect overused(tools, "List<Receipt>", "apply_all(senders, docs)") == "senders"
}

test "a single-use callback can be handed on under a named type" {
  tools = ["request: Request", "once reply: Callback", "serve: fn(Request, Callback) -> Done"]
  expect find(described(tools), parse_type("Done"))
    == :found([wired("serve(request, reply)")], :exhausted)
}

test "pairs and cases are looked into at any depth, but a split is judged whole" {
  tools = ["once coin: Coin", "once toss: [a | b]", send, "once stamp: fn() -> Mark", sink]
  expect overused(tools, "Done", "sink((:some((coin, send)), toss))") is none
  expect overused(tools, "Done", "sink((coin, :some((send, stamp))))") == "stamp"
  expect overused(tools, "Done", `sink(match toss { :a(x0) => :none; :b(x0) => :some(send) })`)
    == "toss"
  expect overused(
    tools,
    "Done",
    `match toss { :a(x0) => sink(:none); :b(x0) => sink(:some(send)) }`,
  ) is none
}

test "an argument is judged by its type where it's used, even if a later one settles that" {
  tools = ["once empty: List<a>", doc, send, "push: fn(List<a>, a) -> Done"]
  expect overused(tools, "Done", "push(empty, doc)") is none
  expect overused(tools, "Done", "push(empty, send)") == "empty"
}

test "a function that the wiring builds may use its parameters, but not hand on a function" {
  tools = ["once docs: List<Doc>", map, "render: fn(Doc, Font) -> Pdf", "font: Font"]
  expect answer(tools, "List<Pdf>") == "map(docs, fn(x0) => render(x0, font))"

  mapper = "fn(fn(Doc) -> Receipt) -> List<Receipt>"
  with_coin = ["once coin: Coin", docs, map]
  expect answer(with_coin, mapper) == "fn(x0) => map(docs, x0)"
  expect overused(with_coin, "(Coin, {mapper})", "(coin, fn(x0) => map(docs, x0))") == "x0"
  expect answer(with_coin, "(Coin, {mapper})") == "missing Coin: coin would have to be reusable"
}

test "only the inputs that a refused argument comes from are blamed" {
  expect answer(["once docs: List<Doc>", map, send_once], "List<Receipt>")
    == "missing fn(Doc) -> Receipt: send would have to be reusable"
  expect answer([docs, map, "once kit: (Stamp, fn(Doc) -> Receipt)"], "List<Receipt>")
    == "missing (Stamp, fn(Doc) -> Receipt): kit would have to be reusable"
}

test "the search gives up on a refused argument before it tries the others" {
  tools = ["once job: fn() -> Row", "retry: fn(Job<Row>, N) -> Done", "zero: N", "next: fn(N) -> N"]
  expect find(described(tools + ["job_of: fn(fn() -> a) -> Job<a>"]), parse_type("Done"), limits)
    is :stalled([_], :exhausted)
}

// To unpack what `open` gives, the search guesses that it has the shape of `kit`.
test "a function that's only in the search's guess at a type doesn't count" {
  tools = ["once parcel: Box<a>", "open: fn(Box<a>) -> a", "kit: fn(Key) -> (Stamp, fn() -> Row)"]

  outcome = find(described(tools), parse_type("Stamp"), Limits { max_size: 5 })
  expect outcome is :found(wirings, _) and wirings.has(wired("let (x0, x1) = open(parcel) in x0"))
}

test "an argument is judged even if its type has 2^80 parts" {
  tools = ["once coin: Coin", "twin: fn(a) -> (a, a)", sink]
  expect overused(tools, "Done", "sink({"twin(".repeat(80)}coin{")".repeat(80)})") is none
}

test "a single-use function isn't handed on under a name of its own" {
  wiring = "let x0 = send in map(docs, x0)"
  expect overused([docs, map, send_once], "List<Receipt>", wiring) == "x0"
  expect overused([docs, map, send], "List<Receipt>", wiring) is none
}
