// A component can be marked as one that every wiring has to use.

import /src/helpers { described, wired }
import /wiring { LeftOut, Overused, TypeError, check, parse_type, required, reusable, single_use }

fn checked(lines: [Str], wanted: Str, wiring: Str) {
  check(described(lines), parse_type(wanted), wired(wiring))
}

const area = "area: fn(Int, Int) -> Size"

test "the mark changes nothing else about a component" {
  expect [required(reusable("w", "Int")), required(single_use("h", "Int"))][..]
    == described(["required w: Int", "required once h: Int"])
  checked(["required w: Int", area], "Size", "area(w, w)")
}

test "the checker names the first required component that's left out" {
  tools = ["required w: Int", "required h: Int", area, "zero: Size"]
  checked(tools, "Size", "area(h, w)")
  expect checked(tools, "Size", "area(w, w)") fails LeftOut { name: "h" }
  expect checked(tools, "Size", "zero") fails LeftOut { name: "w" }
  expect checked(tools.reversed(), "Size", "zero") fails LeftOut { name: "h" }
  expect LeftOut { name: "h" }.text() == "h is required, and the wiring doesn't use it"
}

test "a wiring that's ill-typed or breaks a single-use rule is refused for that instead" {
  others = ["required h: Int", area, "zero: Size"]
  expect checked(["required w: Int"] + others[..], "Size", "area(w)") fails TypeError.mismatch(_)
  expect checked(["required once w: Int"] + others[..], "Size", "area(w, w)") fails Overused {
    name: :component("w"),
  }
}

test "a name counts wherever it appears" {
  tools = ["required w: Int", "h: Int", "flag: [off | on]", "first: fn(Int, a) -> Int"]
  checked(
    tools,
    "Int",
    each(
      `match flag { :off(x0) => h; :on(x0) => w }`,
      `match :only(w) { :only(x0) => h }`,
      "let x0 = w in h",
      "let (x0, x1) = (h, w) in x0",
      "first(h, fn() => w)",
    ),
  )
}

test "a case's label isn't a use of a component with that name" {
  expect checked(["required none: Int"], "[none]", ":none") fails LeftOut { name: "none" }
}
