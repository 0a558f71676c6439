// The texts that a caller can show when a wiring or a description is refused.

import /src/helpers { described, parsed, wired }
import /wiring { check, find, parse_type }

fn refusal_of(lines: [Str], wanted: Str, wiring: Str) -> Text {
  check(described(lines), parse_type(wanted), wired(wiring)) catch error { return "{error}" }

  panic("the wiring was accepted")
}

test "the checker says why it refuses a wiring" {
  (purse, wanted) = (["once coin: Coin"], "(Coin, Coin)")
  expect refusal_of(purse, wanted, "(coin, coin)")
    == "coin is single-use, and could be consumed more than once"
  expect refusal_of(purse, wanted, "(coin, cent)") == "no component is named cent"
  expect refusal_of(purse, wanted, "(coin, ())") == "() has the wrong type for its place"
}

// README.md warns of this. The part at fault is `fn(x1) => x0`.
test "a part that's quoted numbers its own variables from zero" {
  expect refusal_of(["f: fn(Int) -> R"], "fn(A) -> R", "fn(x0) => f(fn(x1) => x0)")
    == "fn(x0) => x0 has the wrong type for its place"
}

fn fault_in(lines: [Str], listed: [Str] = []) -> Text {
  _ = find(described(lines), :unit, shareable: parsed(listed)) catch error { return "{error}" }
  panic("the description was accepted")
}

test "a description that's refused says what's wrong with it" {
  expect fault_in(["coin: Coin", "coin: Key"]) == "two components are named coin"
  expect fault_in(["once s: Stream"], ["Stream"]) == "s is single-use, but its type is shareable"
}
