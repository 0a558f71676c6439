// The search works a shareable call out once, and names it where it has to.

import /wiring { BadDescription, Limits }
import ./helpers/examples { all, first, searched }
import ./helpers/outcomes { ending_of, missing_of }

const docs = "docs: List<Doc>"
const map = "map: fn(List<a>, fn(a) -> b) -> List<b>"
const derive = "derive: fn(Key) -> Secret"
const sign = "sign: fn(Secret, Doc) -> Signed"

const shop = [
  "env: Env",
  "once request: Request",
  "config: fn(Env) -> Config",
  "db_url: fn(Config) -> Url",
  "connect: fn(Url) -> Db",
  "users: fn(Db) -> Users",
  "orders: fn(Db) -> Orders",
  "logger: fn(Config) -> Logger",
  "mailer: fn(Config, Logger) -> Mailer",
  "shop: fn(Users, Orders, Mailer, Logger) -> Shop",
  "handle: fn(Shop, Request, Logger) -> Response",
]

test "an application reads its configuration once, and connects once" {
  names = "let x0 = config(env) in let x1 = connect(db_url(x0)) in let x2 = logger(x0) in"
  expect all(shop, "Response", ["Config", "Db", "Logger"])
    == ["{names} handle(shop(users(x1), orders(x1), mailer(x0, x2), x2), request, x2)"]

  (listed, size, connections) = each((3, 31, 1), (1, 35, 2), (0, 43, 2))
  expect searched(shop, "Response", ["Config", "Db", "Logger"][..listed])
      is :found([only], :exhausted)
    and only.size() == size
    and only.count(node => node == :component("connect")) == connections
}

fn blamed(lines: [Str], wanted: Str, listed: [Str]) -> List<Text> {
  outcome = searched(lines, wanted, listed)
  expect ending_of(outcome) == :exhausted
  missing_of(outcome)
}

const s_is_blamed: List<Text> = ["Stream: s would have to be reusable"]

test "a stream that's read once feeds both a hash and a parser" {
  tools = [
    "once s: Stream",
    "read: fn(Stream) -> Bytes",
    "hash: fn(Bytes) -> Digest",
    "parse: fn(Bytes) -> Doc",
  ]
  expect all(tools, "(Digest, Doc)", ["Bytes"]) == ["let x0 = read(s) in (hash(x0), parse(x0))"]
  expect blamed(tools, "(Digest, Doc)", ["Digest", "Doc"]) == s_is_blamed
  expect searched(tools, "(Digest, Doc)", ["Stream"]) fails BadDescription.shareable_input("s")
}

test "only an input that sharing can't spare is blamed" {
  tools = ["once s: Stream", "once coin: Coin", "read: fn(Stream) -> Bytes"]
  expect blamed(tools, "((Bytes, Bytes), (Coin, Coin))", ["Bytes"])
    == ["Coin: coin would have to be reusable"]
  expect blamed(tools, "((Bytes, Bytes), Key)", ["Bytes"]) == ["Key: nothing available makes it"]
}

test "a name goes in the one arm that needs it" {
  tools = [
    each("s: Stream", "once s: Stream"),
    "job: [drop: Why | sum: Salt | view: Style]",
    "read: fn(Stream) -> Bytes",
    "close: fn(Stream, Why) -> Out",
    "hash: fn(Bytes, Salt) -> Out",
    "diff: fn(Bytes, Bytes, Style) -> Out",
  ]

  expect all(tools, "Out", ["Bytes"]) == [
    `match job { :drop(x0) => close(s, x0); :sum(x0) => hash(read(s), x0); :view(x0) => let x1 = read(s) in diff(x1, x1, x0) }`,
  ]
}

test "a result that's needed beside a split is named before it, and used in each arm" {
  tools = [
    "once s: Stream",
    "job: [a: A | b: B]",
    "read: fn(Stream) -> Bytes",
    "f: fn(Bytes, A) -> Out",
    "g: fn(Bytes, B) -> Out",
  ]
  expect first(tools, "(Out, Bytes)", ["Bytes"])
    == `let x0 = read(s) in (match job { :a(x1) => f(x0, x1); :b(x1) => g(x0, x1) }, x0)`
}

test "a generic listed type makes a list of shareable rows shareable" {
  tools = [
    "once s: Stream",
    "rows: fn(Stream) -> List<Row>",
    "count: fn(List<a>) -> Count",
    "total: fn(List<Row>) -> Sum",
  ]
  expect all(tools, "(Count, Sum)", ["List<a>", "Row"])
    == ["let x0 = rows(s) in (count(x0), total(x0))"]
  expect blamed(tools, "(Count, Sum)", [each("List<a>", "Row")]) == s_is_blamed
  expect searched(tools, "(Count, Sum)", [each("a", "List<fn(Row) -> Row>")]) fails BadDescription(
    _
  )
  expect searched(tools[..] + ["once spare: List<a>"], "(Count, Sum)", [
    "List<Row>",
  ]) fails BadDescription.input_unifies_with_listed("spare")
}

test "a generic call is only shared at one type" {
  (tools, listed) = (["nil: fn() -> List<a>"], ["List<a>", "A", "B"])
  expect all(tools, "(List<A>, List<A>)", listed) == ["let x0 = nil() in (x0, x0)"]
  expect all(tools, each("(List<A>, List<B>)", "(List<C>, List<C>)", "(List<a>, List<a>)"), listed)
    == ["(nil(), nil())"]
}

test "a name may settle an open type, but the wiring is only returned in its smaller form" {
  (users, listed) =
    (["count: fn(List<a>) -> Count", "total: fn(List<Row>) -> Sum"], ["List<a>", "Row"])
  expect all(users[..] + ["nil: fn() -> List<a>"], "(Count, Sum)", listed)
    == ["(count(nil()), total(nil()))"]
  expect all(users[..] + ["once s: Stream", "rows: fn(Stream) -> List<a>"], "(Count, Sum)", listed)
    == ["let x0 = rows(s) in (count(x0), total(x0))"]
  expect all(
    users[..] + ["s: Stream", "rows: fn(Stream, Stream) -> List<a>"],
    "(Count, Sum)",
    listed,
  ) == ["let x0 = rows(s, s) in (count(x0), total(x0))"]
}

test "the size limit counts the names, even where they make a wiring larger" {
  tools = ["new: fn() -> Id", "link: fn(Id, Id) -> Link"]
  expect searched(tools, "Link", limits: Limits { max_size: 6 }) is :found(_, _)
  expect searched(tools, "Link", ["Id"], Limits { max_size: 6 }) == :stalled([], :max_size)
  expect searched(tools, "Link", ["Id"], Limits { max_size: 7 }) is :found(_, _)
}

test "a callback may use a shareable parameter twice" {
  tools = [
    "once out: Sink",
    docs,
    map,
    "title: fn(Doc) -> Title",
    "body: fn(Doc) -> Body",
    "entry: fn(Title, Body) -> Entry",
    "write: fn(Sink, List<Entry>) -> Done",
  ]

  expect first(tools, "Done", ["Doc"])
    == "write(out, map(docs, fn(x0) => entry(title(x0), body(x0))))"
}

test "a shareable call is taken out of a function that it doesn't depend on" {
  expect all([each("key: Key", "once key: Key"), derive, sign], "fn(Doc) -> Signed", ["Secret"])
    == ["let x0 = derive(key) in fn(x1) => sign(x0, x1)"]

  tools = ["once key: Key", derive, docs, map, "signer: fn(Secret) -> fn(Doc) -> Signed"]
  expect first(tools, "List<Signed>", ["Secret"]) == "map(docs, signer(derive(key)))"
}

test "it only leaves the functions that it can, and takes its own arguments along" {
  expect all([derive, sign], "fn(Key) -> fn(Doc) -> Signed", ["Secret"])
    == ["fn(x0) => let x1 = derive(x0) in fn(x2) => sign(x1, x2)"]
  expect all(["load: fn() -> Key", derive, sign], "fn(Doc) -> Signed", ["Key", "Secret"])
    == ["let x0 = derive(load()) in fn(x1) => sign(x0, x1)"]
  expect all(["keys: (Key, Id)", derive, sign], "fn(Doc) -> Signed", ["Secret"])
    .has("let (x0, x1) = keys in let x2 = derive(x0) in fn(x3) => sign(x2, x3)")
}

test "a function that returns a named result isn't padding" {
  expect all(["load: fn() -> Key"], "fn() -> Key", ["Key"])
    == ["load", "let x0 = load() in fn() => x0"]
  expect all(["once load: fn() -> Key", "retry: fn(fn() -> Key) -> Done"], "Done", ["Key"])
    == ["let x0 = load() in retry(fn() => x0)"]
}

test "a call whose type is left open stays where it is" {
  tools = ["nil: fn() -> List<a>", "retry: fn(fn() -> List<a>) -> Done"]
  expect all(tools, "Done", ["List<a>", "()"]) == ["retry(nil)"]
}

// To unpack what `open` gives, the search guesses that it has the shape of `kit`.
test "a type that's only shareable in the search's guess doesn't count" {
  tools = ["parcel: Box<a>", "open: fn(Box<a>) -> a", "kit: fn(Key) -> (Stamp, Row)"]
  outcome =
    searched(tools, "fn() -> Stamp", ["(Stamp, Row)"], Limits { max_wirings: 100, max_size: 8 })
  :found(wirings, _) = outcome else panic("there are wirings")
  texts = wirings.map(wiring => wiring.text())
  expect texts.has("fn() => let (x0, x1) = open(parcel) in x0")
  expect not texts.any(text => text.starts_with("let x0 = open(parcel)"))
}

const modes = [
  "mode: [live: Host | mock: Path]",
  "remote: fn(Host) -> Url",
  "local: fn(Path) -> Url",
  "once connect: fn(Url) -> Db",
  "serve: fn(Host, Db) -> App",
  "replay: fn(Path, Db) -> App",
]

test "a named call may split a value that's also split around one of its uses" {
  db = `let x0 = connect(match mode { :live(x0) => remote(x0); :mock(x0) => local(x0) }) in`
  app = `match mode { :live(x1) => serve(x1, x0); :mock(x1) => replay(x1, x0) }`
  (wanted, expected) = each(("(App, Db)", "{db} ({app}, x0)"), ("(Db, App)", "{db} (x0, {app})"))
  outcome = searched(modes, wanted, ["Db"], Limits { max_wirings: 100, max_size: 23 })
  expect outcome is :found(wirings, _) and wirings.any(wiring => wiring.text() == expected)
}

test "but no wiring splits a value inside its own split" {
  expect all(modes, "App", ["Db"]) == [
    `match mode { :live(x0) => serve(x0, connect(remote(x0))); :mock(x0) => replay(x0, connect(local(x0))) }`,
  ]
  expect all(modes[..] + ["key: Key"], "(App, Key)", ["Db"]).all(text => text.count("match") == 1)
}

test "calls with different arguments are different calls, even of one function and type" {
  expect Set.of(all(["load: fn(Path) -> Doc"], "fn(Path, Path) -> (Doc, Doc)", ["Doc"])) == Set.of([
    Text("fn(x0, x1) => (load(x0), load(x1))"),
    "fn(x0, x1) => (load(x1), load(x0))",
    "fn(x0, x1) => let x2 = load(x0) in (x2, x2)",
    "fn(x0, x1) => let x2 = load(x1) in (x2, x2)",
  ])
}

test "a call that's only made for its effect is shared if the unit is listed" {
  expect all(["start: fn() -> ()"], "((), ())", ["()"])
    == ["((), ())", "(start(), ())", "((), start())", "let x0 = start() in (x0, x0)"]
}

test "a shareable variant is worked out once, and split wherever it's needed" {
  tools = [
    "once s: Stream",
    "peek: fn(Stream) -> [a: A | b: B]",
    "log: fn([a: A | b: B]) -> Line",
    "f: fn(A) -> Out",
    "g: fn(B) -> Out",
  ]
  expect first(tools, "(Line, Out)", ["[a: A | b: B]"])
    == `let x0 = peek(s) in (log(x0), match x0 { :a(x1) => f(x1); :b(x1) => g(x1) })`
}
