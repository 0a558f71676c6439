// Shareable calls whose arguments are payloads or parts.

import /src/helpers { described, parsed, wired }
import /wiring { check, parse_type }
import ./sharing { all, searched }

const location = "[file: Path | url: Url]"
const drivers = ["open: fn(Path) -> Db", "connect: fn(Url) -> Db"]

const services = [
  "users: fn(Db) -> Users",
  "orders: fn(Db) -> Orders",
  "app: fn(Users, Orders) -> App",
]

fn shop() -> List<Str> {
  ["cfg: [file: Path | url: Url]"] + drivers[..] + services[..]
}

const shared_arms = `{ :file(x0) => let x1 = open(x0) in app(users(x1), orders(x1)); :url(x0) => let x1 = connect(x0) in app(users(x1), orders(x1)) }`

const db_arms = `{ :file(x0) => open(x0); :url(x0) => connect(x0) }`

test "a database whose location is a variant is opened once" {
  expect all(shop(), ["Db"], "App") == ["match cfg {shared_arms}"]
  expect wired("match cfg {shared_arms}").size() == 26
}

test "it's opened once if the variant is a call's result" {
  tools = ["env: Env", "load: fn(Env) -> [file: Path | url: Url]"] + shop()[1..]
  expect searched(tools, ["Db"], "App") is :found([only], _)
    and only.text() == "match load(env) {shared_arms}"
    and only.size() == 28
}

test "a value may be split twice where no shareable call repeats" {
  wirings = all(shop(), ["Users"][..each(0, 1)], "App")
  best = "app(users(match cfg {db_arms}), orders(match cfg {db_arms}))"
  expect wirings.size == 5 and wirings[0] == best and wired(best).size() == 22
  check(described(shop()), parse_type("App"), wired(best), parsed(["Db"]))
}

test "the payloads of two values of one type aren't the same" {
  tools = drivers[..] + ["a: {location}", "b: {location}"]
  :found(wirings, _) = searched(tools, ["Db"], "(Db, Db)") else panic("there are wirings")
  once =
    `{ :file(x0) => let x1 = open(x0) in (x1, x1); :url(x0) => let x1 = connect(x0) in (x1, x1) }`

  expect wirings[..4].map(wiring => wiring.size()) == [16, 16, 17, 17]
  expect wirings[..4].map(wiring => wiring.text()).sorted() == [
    "(match a {db_arms}, match b {db_arms})",
    "(match b {db_arms}, match a {db_arms})",
    "match a {once}",
    "match b {once}",
  ]
}
