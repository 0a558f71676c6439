// Shareable calls whose arguments are payloads or parts.

import /src/helpers { described, parsed, wired }
import /wiring { check, parse_type }
import ./helpers/examples { all, first, searched }

const location = "[file: Path | url: Url]"
const drivers = ["open: fn(Path) -> Db", "connect: fn(Url) -> Db"]

const services = [
  "users: fn(Db) -> Users",
  "orders: fn(Db) -> Orders",
  "app: fn(Users, Orders) -> App",
]

fn shop() -> List<Str> {
  ["cfg: [file: Path | url: Url]"] + drivers[..] + services[..]
}

const shared_arms = `{ :file(x0) => let x1 = open(x0) in app(users(x1), orders(x1)); :url(x0) => let x1 = connect(x0) in app(users(x1), orders(x1)) }`

const db_arms = `{ :file(x0) => open(x0); :url(x0) => connect(x0) }`

test "a database whose location is a variant is opened once" {
  expect all(shop(), "App", ["Db"]) == ["match cfg {shared_arms}"]
  expect wired("match cfg {shared_arms}").size() == 26
}

test "it's opened once if the variant is a call's result" {
  tools = ["env: Env", "load: fn(Env) -> [file: Path | url: Url]"] + shop()[1..]
  expect searched(tools, "App", ["Db"]) is :found([only], _)
    and only.text() == "match load(env) {shared_arms}"
    and only.size() == 28
}

test "a value may be split twice where no shareable call repeats" {
  wirings = all(shop(), "App", ["Users"][..each(0, 1)])
  best = "app(users(match cfg {db_arms}), orders(match cfg {db_arms}))"
  expect wirings.size == 5 and wirings[0] == best and wired(best).size() == 22
  check(described(shop()), parse_type("App"), wired(best), parsed(["Db"]))
}

test "the payloads of two values of one type aren't the same" {
  tools = drivers[..] + ["a: {location}", "b: {location}"]
  :found(wirings, _) = searched(tools, "(Db, Db)", ["Db"]) else panic("there are wirings")
  once =
    `{ :file(x0) => let x1 = open(x0) in (x1, x1); :url(x0) => let x1 = connect(x0) in (x1, x1) }`

  expect wirings[..4].map(wiring => wiring.size()) == [16, 16, 17, 17]
  expect wirings[..4].map(wiring => wiring.text()).sorted() == [
    "(match a {db_arms}, match b {db_arms})",
    "(match b {db_arms}, match a {db_arms})",
    "match a {once}",
    "match b {once}",
  ]
}

test "the variant needn't be split around all that uses the call, if another call holds the split" {
  expect first(shop() + ["tune: fn(Db) -> Db"], "App", ["Db"])
    == "let x0 = tune(match cfg {db_arms}) in app(users(x0), orders(x0))"

  tools = shop()[..3] + ["repo: fn(Db) -> Repo", "app: fn(Repo, Repo) -> App"]
  expect first(tools, "App", ["Db", "Repo"]) == "let x0 = repo(match cfg {db_arms}) in app(x0, x0)"
}

test "nor if the call can split it in its own argument" {
  expect all(["cfg: [file: Path]", drivers[0]], "(Db, Db)", ["Db"])
    .has(`let x0 = open(match cfg { :file(x0) => x0 }) in (x0, x0)`)
}

test "a generic value has other payloads at another type" {
  tools = [
    "cfg: [file: (Path, List<a>) | url: Url]",
    "open: fn(Path) -> Db",
    "users: fn(Db, List<User>) -> Users",
    "orders: fn(Db, List<Order>) -> Orders",
    "remote: fn(Url) -> Users",
    "shop: fn(Url) -> Orders",
  ]

  expect first(tools, "(Users, Orders)", ["Db"]).count("open(") == 2
}

const pair_tools = ["cfg: (Url, Port)", "connect: fn(Url, Port) -> Db"]
const handler = "h: fn(Db, Req) -> Resp"

test "a handler connects once, though its configuration is a pair" {
  only = "let (x0, x1) = cfg in let x2 = connect(x0, x1) in fn(x3) => h(x2, x3)"
  expect all(pair_tools[..] + [handler], "fn(Req) -> Resp", ["Db"]) == [only]
  expect wired(only).size() == 12
}

test "a handler connects once, though its configuration is a variant" {
  only = `match cfg { :file(x0) => let x1 = open(x0) in fn(x2) => h(x1, x2); :url(x0) => let x1 = connect(x0) in fn(x2) => h(x1, x2) }`
  expect all(shop()[..3] + [handler], "fn(Req) -> Resp", ["Db"]) == [only]
  expect wired(only).size() == 20
}

test "map doesn't connect for each document" {
  tools = pair_tools[..]
    + ["docs: List<Doc>", "map: fn(List<a>, fn(a) -> b) -> List<b>", "save: fn(Db, Doc) -> Id"]

  best = "let (x0, x1) = cfg in let x2 = connect(x0, x1) in map(docs, fn(x3) => save(x2, x3))"
  expect searched(tools, "List<Id>", ["Db"]) is :found(wirings, _) and wirings[0].text() == best
  expect wired(best).size() == 15
}

test "a call stays in a function if it needs the parts of a parameter" {
  expect all([pair_tools[1], "ping: fn(Db) -> Resp"], "fn((Url, Port)) -> Resp", ["Db"])
    == ["fn(x0) => let (x1, x2) = x0 in ping(connect(x1, x2))"]
}

test "it leaves an inner function, whose parameters it doesn't need" {
  expect all([pair_tools[1], handler], "fn((Url, Port)) -> fn(Req) -> Resp", ["Db"])
    == ["fn(x0) => let (x1, x2) = x0 in let x3 = connect(x1, x2) in fn(x4) => h(x3, x4)"]
}

test "it stays in an inner function whose parameter it needs, though it needs none of the outer's" {
  expect all(["connect: fn(Url) -> Db"], "fn(Req) -> fn(Url) -> (Req, Db)", ["Db"])
    == ["fn(x0) => fn(x1) => (x0, connect(x1))"]
}

test "an outside value may be taken apart in a function, for a call that isn't shareable" {
  expect all(pair_tools[..] + [handler], "fn(Req) -> Resp", ["Resp"])
    .has("fn(x0) => let (x1, x2) = cfg in h(connect(x1, x2), x0)")
}

test "the checker still accepts a handler that connects on every request" {
  wiring = wired("fn(x0) => let (x1, x2) = cfg in h(connect(x1, x2), x0)")
  check(described(pair_tools[..] + [handler]), parse_type("fn(Req) -> Resp"), wiring, parsed([
    "Db",
  ]))
}

test "two handlers share the one database that's opened" {
  tools = shop()[..3]
    + [handler, "g: fn(Db, Msg) -> Ack", "serve: fn(fn(Req) -> Resp, fn(Msg) -> Ack) -> Server"]

  only = `match cfg { :file(x0) => let x1 = open(x0) in serve(fn(x2) => h(x1, x2), fn(x2) => g(x1, x2)); :url(x0) => let x1 = connect(x0) in serve(fn(x2) => h(x1, x2), fn(x2) => g(x1, x2)) }`
  expect all(tools, "Server", ["Db"]) == [only]
  expect wired(only).size() == 34
}

test "a variant is split in an argument that's a handler, unless it's single-use" {
  tools = drivers[..] + [handler, "serve: fn(fn(Req) -> Resp) -> Server"]
  inside = `serve(match cfg { :file(x0) => let x1 = open(x0) in fn(x2) => h(x1, x2); :url(x0) => let x1 = connect(x0) in fn(x2) => h(x1, x2) })`
  around = `match cfg { :file(x0) => let x1 = open(x0) in serve(fn(x2) => h(x1, x2)); :url(x0) => let x1 = connect(x0) in serve(fn(x2) => h(x1, x2)) }`
  expect all(["cfg: [file: Path | url: Url]"] + tools, "Server", ["Db"]) == [inside, around]
  expect all(["once cfg: [file: Path | url: Url]"] + tools, "Server", ["Db"]) == [around]
  expect wired(inside).size() == 22 and wired(around).size() == 24
}

test "two calls on a payload are both named, in the arm that has it" {
  tools = [
    "env: Env",
    "load: fn(Env) -> [ok: Config | error: E]",
    "connect: fn(Config) -> Db",
    "log: fn(Config) -> Log",
    "users: fn(Db, Log) -> Users",
    "orders: fn(Db, Log) -> Orders",
    "app: fn(Users, Orders) -> App",
  ]

  only = `match load(env) { :error(x0) => :error(x0); :ok(x0) => let x1 = connect(x0) in let x2 = log(x0) in :ok(app(users(x1, x2), orders(x1, x2))) }`
  expect all(tools, "[ok: App | error: E]", ["Db", "Log"]) == [only]
  expect wired(only).size() == 25
}

test "a required single-use migration is run once, on whichever database is opened" {
  best = "let x0 = migrate(match cfg {db_arms}) in app(users(x0), orders(x0))"
  expect first(shop() + ["required once migrate: fn(Db) -> Db"], "App", ["Db"]) == best
  expect wired(best).size() == 19
}
