// A component can be marked as one that every wiring has to use.

import /src/helpers { described, wired }
import /wiring {
  Ending, LeftOut, Limits, Overused, TypeError, check, parse_type, required, reusable, single_use,
}
import ./helpers/examples { searched }
import ./helpers/outcomes { ending_of, texts_of }

fn checked(lines: [Str], wanted: Str, wiring: Str) {
  check(described(lines), parse_type(wanted), wired(wiring))
}

const area = "area: fn(Int, Int) -> Size"

test "the mark changes nothing else about a component" {
  expect [required(reusable("w", "Int")), required(single_use("h", "Int"))][..]
    == described(["required w: Int", "required once h: Int"])
  checked(["required w: Int", area], "Size", "area(w, w)")
}

test "the checker names the first required component that's left out" {
  tools = ["required w: Int", "required h: Int", area, "zero: Size"]
  checked(tools, "Size", "area(h, w)")
  expect checked(tools, "Size", "area(w, w)") fails LeftOut { name: "h" }
  expect checked(tools, "Size", "zero") fails LeftOut { name: "w" }
  expect checked(tools.reversed(), "Size", "zero") fails LeftOut { name: "h" }
  expect LeftOut { name: "h" }.text() == "h is required, and the wiring doesn't use it"
}

test "a wiring that's ill-typed or breaks a single-use rule is refused for that instead" {
  others = ["required h: Int", area, "zero: Size"]
  expect checked(["required w: Int"] + others[..], "Size", "area(w)") fails TypeError.mismatch(_)
  expect checked(["required once w: Int"] + others[..], "Size", "area(w, w)") fails Overused {
    name: :component("w"),
  }
}

test "a name counts wherever it appears" {
  tools = ["required w: Int", "h: Int", "flag: [off | on]", "first: fn(Int, a) -> Int"]
  checked(
    tools,
    "Int",
    each(
      `match flag { :off(x0) => h; :on(x0) => w }`,
      `match :only(w) { :only(x0) => h }`,
      "let x0 = w in h",
      "let (x0, x1) = (h, w) in x0",
      "first(h, fn() => w)",
    ),
  )
}

test "a case's label isn't a use of a component with that name" {
  expect checked(["required none: Int"], "[none]", ":none") fails LeftOut { name: "none" }
}

// Returns the wirings as text, and why the search ended.
fn found(
  lines: [Str],
  wanted: Str,
  listed: [Str] = [],
  limits: Limits = Limits {},
) -> (List<Text>, Ending) {
  outcome = searched(lines, wanted, listed, limits)
  (texts_of(outcome), ending_of(outcome))
}

const just_one = Limits { max_wirings: 1 }

test "the best wiring no longer ignores the input" {
  tools = ["parse: fn(Text) -> [none | some: Json]", "load: fn(Json) -> Config"]
  wanted = "[none | some: Config]"
  best = `match parse(doc) { :none(x0) => :none; :some(x0) => :some(load(x0)) }`
  expect found(["required doc: Text"] + tools[..], wanted, limits: just_one).0 == [best]
  expect wired(best).size() == 10
  expect found(["doc: Text"] + tools[..], wanted, limits: just_one).0 == [":none"]
}

test "each required value is used at least once" {
  (both, ending) = found(["required w: Int", "required h: Int", area], "Size")
  expect both.sorted() == ["area(h, w)", "area(w, h)"] and ending == :exhausted
  expect found(["required w: Int", "h: Int", area], "Size").0.sorted()
    == ["area(h, w)", "area(w, h)", "area(w, w)"]
}

test "wirings that leave a component out don't count toward the limit" {
  (page, render) = ("page: Html", "render: fn(Html) -> Pdf")
  expect found([page, "required clean: fn(Html) -> Html", render], "Pdf", limits: Limits {
    max_wirings: 2,
  }) == (["render(clean(page))", "render(clean(clean(page)))"], :max_wirings)

  expect found([page, "required once clean: fn(Html) -> Html", render], "Pdf")
    == (["render(clean(page))"], :exhausted)
}

test "a use in just one arm is enough" {
  tools = [
    "required once tx: Tx",
    "job: [save: Row | skip: Why]",
    "note: fn(Why) -> Done",
    "ignore: fn(Row) -> Done",
    "commit: fn(Tx, Row) -> Done",
  ]

  expect found(tools, "Done")
    == ([`match job { :save(x0) => commit(tx, x0); :skip(x0) => note(x0) }`], :exhausted)
}

test "a use in a function that the wiring builds is enough" {
  tools = [
    "docs: List<Doc>",
    "map: fn(List<a>, fn(a) -> b) -> List<b>",
    "required stamp: Stamp",
    "plain: fn(Doc) -> Page",
    "stamped: fn(Doc, Stamp) -> Page",
  ]

  best = "map(docs, fn(x0) => stamped(x0, stamp))"
  expect found(tools, "List<Page>").0[0] == best and wired(best).size() == 8
}

test "a use in a named result is enough" {
  tools = [
    "defaults: Config",
    "required env: Env",
    "config: fn(Env) -> Config",
    "db: fn(Config) -> Db",
    "log: fn(Config) -> Log",
    "app: fn(Db, Log) -> App",
  ]

  (wirings, ending) = found(tools, "App", listed: ["Config"])
  expect wirings[..2].sorted()
    == ["app(db(config(env)), log(defaults))", "app(db(defaults), log(config(env)))"]
  expect wirings[2..] == ["let x0 = config(env) in app(db(x0), log(x0))"] and ending == :exhausted
}

test "no padding is added to get a name in" {
  unused = each("required both: (Key, Row)", "required flag: [off | on]", "required key: Key")
  expect found(["page: Page", unused], "Page") == ([], :exhausted)
}

test "a required variant is split if its arms can differ" {
  expect found(["a: Page", "b: Page", "required flag: [off | on]"], "Page").0.sorted()
    == [`match flag { :off(x0) => a; :on(x0) => b }`, `match flag { :off(x0) => b; :on(x0) => a }`]
}

test "a wiring that fits max_size only by leaving a component out isn't returned" {
  tools = ["page: Html", "required clean: fn(Html) -> Html", "render: fn(Html) -> Pdf"]
  expect found(tools, "Pdf", limits: Limits { max_size: 4 }) == ([], :max_size)
}

const pages = ["required a: Page", "required b: Page", "required c: Page", "required d: Page"]

test "each arm of a wide split can use another required component" {
  tools = pages[..] + ["season: [autumn | spring | summer | winter]"]
  expect found(tools, "Page", limits: Limits { max_wirings: 100, max_size: 6 }).0.size == 24
}

test "a named result is split twice to make room for them" {
  tools = pages[..] + ["key: Key", "test: fn(Key, Key, Key, Key) -> [off | on]"]
  limits = Limits { max_wirings: 100, max_size: 16 }
  (wirings, _) = found(tools, "(Page, Page)", ["[off | on]"], limits)

  // The rest split it once, and have a pair in each arm.
  expect wirings.count(text => text.starts_with("let")) == 24 and wirings.size == 48
}

test "a required value can be the argument of a function that was a part" {
  expect found(["required key: Key", "kit: (Log, fn(Key) -> Row)"], "Row").0
    == ["let (x0, x1) = kit in x1(key)"]
}

test "a required value can be the argument of a parameter whose type is settled late" {
  tools = [
    "required key: Key",
    "apply: fn(fn(fn(Log) -> a) -> Done, Box<a>) -> Out",
    "box: Box<fn(Key) -> Done>",
    "log: Log",
  ]

  expect found(tools, "Out", limits: just_one).0 == ["apply(fn(x0) => x0(log)(key), box)"]
}
