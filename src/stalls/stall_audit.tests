import ../helpers { described }
import ../notation
import ./missing { Reason }

// The smallest chain to C is `g(f(a), a)`, of size 6. D would need the coin.
const tools = [
  "g: fn(B, A) -> C",
  "slow: fn(B, B) -> C",
  "f: fn(A) -> B",
  "a: A",
  "once coin: Coin",
  "buy: fn(Coin) -> D",
  "spin: fn(E) -> E",
]

fn is_confirmed(wanted: Str, ending: Ending, max_size: Int = 100, absent: [Missing] = []) -> Bool {
  confirms_stall(described(tools), notation.parse(wanted), Limits { max_size }, [], absent, ending)
}

fn listed(signature: Str, reason: Reason) -> List<Missing> {
  [Missing { signature: notation.parse(signature), reason }]
}

test "a stall is refused if there's a chain that the limits allow" {
  expect is_confirmed(each("D", "E", "F"), each(:exhausted, :max_size))
  expect not is_confirmed(each("A", "B", "C"), each(:exhausted, :max_size))
  expect is_confirmed("C", :max_size, max_size: 5) and not is_confirmed("C", :max_size, max_size: 6)
  expect is_confirmed("C", :max_steps)
}

test "a stall is refused if a chain makes a type that's said to be missing" {
  expect is_confirmed("F", :exhausted, absent: listed("E", :nothing_makes_it))
  expect is_confirmed("F", :exhausted, absent: listed("B", :single_use("coin")))
  expect not is_confirmed(
    "F",
    :exhausted,
    absent: listed("B", each(:nothing_makes_it, :only_in_some_cases)),
  )
}
