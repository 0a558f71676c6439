// Many values that can each fail, and one function that takes all of their payloads.

import /src/helpers { described }
import /wiring { Expression, Limits, Outcome, find, parse_type }

fn joiner(count: Int) -> Text {
  "f: fn({List.filled_by(count, n => "A{n}").join(", ")}) -> R"
}

fn best_of(outcome: Outcome) -> Expression {
  :found([best], :max_wirings) = outcome else panic("no wiring was found")
  best
}

test "five, six or seven validated fields are wired" {
  (count, size) = each((5, 28), (6, 33), (7, 38))
  failure = each("error", "err", "problem")
  lines = List.filled_by(count, n => "p{n}: [ok: A{n} | {failure}: E]") + [joiner(count)]
  wanted = parse_type("[ok: R | {failure}: E]")
  best = best_of(find(described(lines.map(line => line[..])), wanted, Limits { max_wirings: 1 }))
  expect best.size() == size
  expect best.count(node => node is :split(_, _)) == count
  expect best.count(node => node is :case("ok", :call(:component("f"), _))) == 1
}
