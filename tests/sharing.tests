// The search works a shareable call out once, and names it where it has to.

import /src/helpers { described, parsed }
import /wiring { Limits, Outcome, find, parse_type }

pub fn searched(lines: [Str], listed: [Str], wanted: Str, limits: Limits = Limits {}) -> Outcome {
  find(described(lines), parse_type(wanted), limits, parsed(listed))
}

// Returns all of the wirings, as text, of a type that has few.
fn all(lines: [Str], listed: [Str], wanted: Str) -> List<Text> {
  :found(wirings, :exhausted) =
    searched(lines, listed, wanted) else panic("the search has to end with some")
  wirings.map(wiring => wiring.text())
}

fn first(lines: [Str], listed: [Str], wanted: Str) -> Text {
  outcome = searched(lines, listed, wanted, Limits { max_wirings: 1 })
  :found(wirings, _) = outcome else panic("there's a wiring")
  wirings[0].text()
}

const docs = "docs: List<Doc>"
const map = "map: fn(List<a>, fn(a) -> b) -> List<b>"
const derive = "derive: fn(Key) -> Secret"
const sign = "sign: fn(Secret, Doc) -> Signed"

test "a callback may use a shareable parameter twice" {
  tools = [
    "once out: Sink",
    docs,
    map,
    "title: fn(Doc) -> Title",
    "body: fn(Doc) -> Body",
    "entry: fn(Title, Body) -> Entry",
    "write: fn(Sink, List<Entry>) -> Done",
  ]

  expect first(tools, ["Doc"], "Done")
    == "write(out, map(docs, fn(x0) => entry(title(x0), body(x0))))"
}

test "a shareable call is taken out of a function that it doesn't depend on" {
  expect all([each("key: Key", "once key: Key"), derive, sign], ["Secret"], "fn(Doc) -> Signed")
    == ["let x0 = derive(key) in fn(x1) => sign(x0, x1)"]

  tools = ["once key: Key", derive, docs, map, "signer: fn(Secret) -> fn(Doc) -> Signed"]
  expect first(tools, ["Secret"], "List<Signed>") == "map(docs, signer(derive(key)))"
}

test "it only leaves the functions that it can, and takes its own arguments along" {
  expect all([derive, sign], ["Secret"], "fn(Key) -> fn(Doc) -> Signed")
    == ["fn(x0) => let x1 = derive(x0) in fn(x2) => sign(x1, x2)"]
  expect all(["load: fn() -> Key", derive, sign], ["Key", "Secret"], "fn(Doc) -> Signed")
    == ["let x0 = derive(load()) in fn(x1) => sign(x0, x1)"]
  expect all(["keys: (Key, Id)", derive, sign], ["Secret"], "fn(Doc) -> Signed")
    .has("let (x0, x1) = keys in let x2 = derive(x0) in fn(x3) => sign(x2, x3)")
}

test "a function that returns a named result isn't padding" {
  expect all(["load: fn() -> Key"], ["Key"], "fn() -> Key")
    == ["load", "let x0 = load() in fn() => x0"]
  expect all(["once load: fn() -> Key", "retry: fn(fn() -> Key) -> Done"], ["Key"], "Done")
    == ["let x0 = load() in retry(fn() => x0)"]
}

test "a call whose type is left open stays where it is" {
  tools = ["nil: fn() -> List<a>", "retry: fn(fn() -> List<a>) -> Done"]
  expect all(tools, ["List<a>", "()"], "Done") == ["retry(nil)"]
}

// To unpack what `open` gives, the search guesses that it has the shape of `kit`.
test "a type that's only shareable in the search's guess doesn't count" {
  tools = ["parcel: Box<a>", "open: fn(Box<a>) -> a", "kit: fn(Key) -> (Stamp, Row)"]
  outcome =
    searched(tools, ["(Stamp, Row)"], "fn() -> Stamp", Limits { max_wirings: 100, max_size: 8 })
  :found(wirings, _) = outcome else panic("there are wirings")
  texts = wirings.map(wiring => wiring.text())
  expect texts.has("fn() => let (x0, x1) = open(parcel) in x0")
  expect not texts.any(text => text.starts_with("let x0 = open(parcel)"))
}
