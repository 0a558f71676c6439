import ./src/helpers { described, wired }
import ./tests/helpers/examples { all, first, searched }
import ./tests/helpers/outcomes { ending_of, texts_of }

test "calls are chained, and the shorter chain comes first" {
  tools = [
    "render: fn(Html, Font) -> Pdf",
    "to_html: fn(Markdown) -> Html",
    "print: fn(Markdown) -> Pdf",
    "notes: Markdown",
    "serif: fn() -> Font",
  ]

  expect all(tools, "Pdf") == ["print(notes)", "render(to_html(notes), serif())"]
}

test "a function's result can be called in turn" {
  expect all(["open: fn(Path) -> fn(Key) -> Row", "path: Path", "key: Key"], "Row")
    == ["open(path)(key)"]
}

test "pairs, cases and functions are built" {
  expect all(["page: Page"], "(Page, ())") == ["(page, ())"]
  expect all(["page: Page"], "[some: Page | none]") == [":none", ":some(page)"]
  expect all([], "fn(a, b, a) -> a") == ["fn(x0, x1, x2) => x0", "fn(x0, x1, x2) => x2"]
  expect all([], "fn(fn(b) -> c, fn(a) -> b) -> fn(a) -> c")
    == ["fn(x0, x1) => fn(x2) => x0(x1(x2))"]
}

test "a generic component is used at two types in one wiring" {
  expect all(["wrap: fn(a) -> List<a>", "page: Page"], "List<List<Page>>") == ["wrap(wrap(page))"]
}

test "a later argument can settle the type of an earlier one" {
  tools = ["encode: fn(a, Codec<a>) -> Bytes", "codec: Codec<(Key, Row)>", "key: Key", "row: Row"]
  expect all(tools, "Bytes") == ["encode((key, row), codec)"]
}

test "a value is built for a type that's only settled by another value of that type" {
  tools = described([
    "both: (Key, Key)",
    "key: Key",
    "same: fn(a, a) -> Done",
    "or_else: fn(a, fn(Id) -> a) -> Done",
  ])
  outcome = find(tools, parse_type("Done"), Limits { max_wirings: 10_000, max_size: 7 })
  expected =
    each("same(both, (key, key))", "same((key, key), both)", "or_else(both, fn(x0) => (key, key))")
  expect outcome is :found(wirings, _) and wirings.has(wired(expected))
}

test "a function is built for a component that takes one" {
  tools = [
    "map: fn(fn(a) -> b, List<a>) -> List<b>",
    "render: fn(Html, Font) -> Pdf",
    "pages: List<Html>",
    "font: Font",
  ]

  expect first(tools, "List<Pdf>") == "map(fn(x0) => render(x0, font), pages)"
}

test "single-use inputs are shared out, and kept out of functions" {
  expect all(["once dime: Coin", "once cent: Coin"], "(Coin, Coin)")
    == ["(dime, cent)", "(cent, dime)"]
  expect searched(["once dime: Coin"], each("(Coin, Coin)", "fn() -> Coin"))
    is :stalled(_, :exhausted)
  expect all(["once sign: fn(Pdf) -> Pdf", "pdf: Pdf"], "Pdf") == ["pdf", "sign(pdf)"]
}

test "the limit that ended a search is named" {
  endless = ["zero: N", "next: fn(N) -> N"]
  expect texts_of(searched(endless, "N", limits: Limits { max_wirings: 3 }))
    == ["zero", "next(zero)", "next(next(zero))"]
  expect ending_of(searched(endless, "N")) == :max_wirings
  expect ending_of(searched(endless, "N", limits: Limits { max_size: 5 })) == :max_size
  expect ending_of(searched(endless, "N", limits: Limits { max_steps: 50 })) == :max_steps
}

test "the checker looks at both the type and the uses" {
  (purse, wanted) = (described(["once dime: Coin", "cent: Coin"]), parse_type("(Coin, Coin)"))
  check(purse, wanted, wired(each("(dime, cent)", "(cent, cent)")))
  expect check(purse, wanted, wired("dime")) fails TypeError.mismatch(_)
  expect check(purse, wanted, wired("(dime, dime)")) fails Overused { name: :component("dime") }
}

test "a pair is unpacked once, for both of its parts" {
  expect first([], "fn((a, b)) -> (b, a)") == "fn(x0) => let (x1, x2) = x0 in (x2, x1)"

  tools = ["once mail: Mail", "open: fn(Mail) -> (Head, Body)", "reply: fn(Body, Head) -> Reply"]
  expect first(tools, "Reply") == "let (x0, x1) = open(mail) in reply(x1, x0)"
}

test "one half of a pair can be called with the other" {
  expect first(["job: (Key, fn(Key) -> Row)"], "Row") == "let (x0, x1) = job in x1(x0)"
}

test "a variant is split where that gives the smallest wiring" {
  tools = [
    "upload: [text: Markdown | page: Html]",
    "to_html: fn(Markdown) -> Html",
    "render: fn(Html) -> Pdf",
  ]

  expect texts_of(searched(tools, "Pdf", limits: Limits { max_wirings: 2 })) == [
    `render(match upload { :page(x0) => x0; :text(x0) => to_html(x0) })`,
    `match upload { :page(x0) => render(x0); :text(x0) => render(to_html(x0)) }`,
  ]
}

test "each arm may consume the same single-use input" {
  tools = [
    "once coin: Coin",
    "order: [tea: Tea | soup: Soup]",
    "brew: fn(Tea, Coin) -> Cup",
    "ladle: fn(Soup, Coin) -> Cup",
  ]

  expect first(tools, "Cup")
    == `match order { :soup(x0) => ladle(x0, coin); :tea(x0) => brew(x0, coin) }`
}

test "a single-use input can't be doubled by unpacking it" {
  expect searched(["once purse: (Coin, Key)"], "(Coin, Coin)") is :stalled(_, :exhausted)
}

test "a wiring isn't returned again with padding" {
  expect all(["page: Page", "both: (Key, Row)", "flag: [on | off]"], "Page") == ["page"]
  expect all(["both: (Key, Row)"], "Row") == ["let (x0, x1) = both in x1"]
  expect all(["render: fn(Html) -> Pdf"], "fn(Html) -> Pdf") == ["render"]
}

test "what only looks like padding is kept" {
  expect all(["join: fn(A, A) -> B"], "fn(A, A) -> B").has("fn(x0, x1) => join(x1, x0)")
  expect all([], "fn([on | off]) -> [no | yes]") == [
    "fn(x0) => :no",
    "fn(x0) => :yes",
    `fn(x0) => match x0 { :off(x1) => :no; :on(x1) => :yes }`,
    `fn(x0) => match x0 { :off(x1) => :yes; :on(x1) => :no }`,
  ]

  expect first(["pipe: fn() -> (In<a>, Out<a>)"], "(In<Key>, Out<Row>)")
    == "let (x0, x1) = pipe() in let (x2, x3) = pipe() in (x0, x3)"
}

test "a generic component's result is called, unpacked or split" {
  waiter = "await: fn(Future<a>) -> a"
  expect first([waiter, "job: Future<fn() -> Row>"], "Row") == "await(job)()"
  expect first([waiter, "job: Future<(Key, Row)>"], "Row") == "let (x0, x1) = await(job) in x1"
  expect first([waiter], "fn(Future<[new: a | old: a]>) -> a")
    == `fn(x0) => match await(x0) { :new(x1) => x1; :old(x1) => x1 }`
}

test "a function that a generic component got from its callback is called" {
  tools = ["with_db: fn(fn(Db, Tx) -> a) -> a", "prepare: fn(Db, Tx) -> fn(Query) -> Rows"]
  expect first(tools[..] + [each("query: Query", "once query: Query")], "Rows")
    == "with_db(prepare)(query)"
}

test "independent pairs are unpacked in just one order" {
  expect all(["q: (C, D)", "p: (A, B)"], "(D, A)")
    == ["let (x0, x1) = p in let (x2, x3) = q in (x3, x0)"]
  expect all(["q: (C, D)", "p: fn(C) -> (A, B)"], "A")
    == ["let (x0, x1) = q in let (x2, x3) = p(x0) in x2"]
}

test "values that build functions are the same if they only differ in their parameters' names" {
  (tools, limits) =
    (described(["run: fn(fn(A) -> A) -> (A, B)"]), Limits { max_wirings: 1_000, max_size: 13 })

  :found(wirings, _) = find(tools, parse_type("(B, B)"), limits) else panic("there are wirings")
  opening = "let (x0, x1) = run(fn(x0) => x0) in let (x2, x3) ="
  expect wirings.has(wired("{opening} run(fn(x2) => x0) in (x1, x3)"))
  expect not wirings.has(wired("{opening} run(fn(x2) => x2) in (x1, x3)"))
}
