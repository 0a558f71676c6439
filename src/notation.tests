test "each form is read as its term" {
  page = Type.named("Page", [])
  expect parse("Page") == page
  expect parse(" Map < k,Page > ") == :named("Map", [:variable("k"), page])
  expect parse("(Page, ())") == :pair(page, :unit)
  expect parse("fn() -> fn(Page) -> fnord") == :function([], :function([page], :variable("fnord")))
  expect parse("[none | some: Page]")
    == :variant([Case { label: "none" }, Case { label: "some", payload: page }])
}

test "a type is shown as it was written" {
  text = each(
    "fn(List<a>, fn(a) -> b) -> List<b>",
    "(fn() -> (), Map<k, v>)",
    "[done | more: fn(A) -> [ok: B | error: E] | last: (A, B)]",
  )

  expect parse(text).text() == text
}

test "a mistake is refused, with its position" {
  expect parse("fn(A, ) -> B") fails scan.ParseError { message: "expected a type", column: 7, .. }
  mistake = each("", "A B", "(A)", "(A, B, C)", "[]", "[a |]", "List<>", "f<A>", "fn(A)", "9", "É")
  expect parse(mistake) fails scan.ParseError { .. }
}

test "very deep nesting is refused" {
  expect parse("List<".repeat(100_000)) fails scan.ParseError {
    message: "the type is nested too deeply",
    ..,
  }
}

const tokens = ["A", "a", "fn(", ") ->", "(", ")", "[", "]", "<", ">", ",", ":", "|"]

test "whatever is read can be shown and read again" (picks: List<u8>) {
  text = picks.map(pick => tokens[Int(pick) % tokens.size]).join(" ")
  parsed = parse(text) catch scan.ParseError(_) { return }
  expect parse(parsed.text()) == parsed
}
