import ../helpers { wired }

fn checked(text: Str) { check_usage(wired(text), ["coin", "ticket"], types: none) }

test "an input may be used once in each arm, or not at all" {
  checked(
    each(
      "(page, page)",
      "buy(coin, ticket)",
      `match choice { :tea(x0) => tea(coin); :soup(x0) => soup(coin, x0, x0) }`,
    )
  )
}

test "an input can't be used twice on one path, or inside a function" {
  text = each(
    "(coin, coin)",
    "buy(coin, page, :some(coin))",
    "coin(coin)",
    "let (x0, x1) = coin in coin",
    `match toss(coin) { :heads(x0) => page; :tails(x0) => coin }`,
    `(match choice { :tea(x0) => coin; :soup(x0) => page }, coin)`,
    "map(pages, fn(x0) => print(x0, coin))",
  )

  expect checked(text) fails Overused { name: :component("coin") }
}

test "the parts of what was made from an input are single-use" {
  checked("let (x0, x1) = tear(ticket) in (x1, x0)")
  checked("let (x0, x1) = both in buy(x0, x0, coin)")
  expect checked("let (x0, x1) = id(ticket) in (x1, x1)") fails Overused { name: :variable(1) }
  expect checked(`let (x0, x1) = ticket in match x0 { :stub(x2) => (x2, x2) }`) fails Overused {
    name: :variable(2),
  }
}

test "parameters are single-use only in a wiring that uses a single-use input" {
  checked("apply(page, fn(x0) => (x0, x0))")
  checked("apply(coin, fn(x0) => tea(x0))")
  text =
    each("apply(coin, fn(x0) => (x0, x0))", "let (x0, x1) = twin(fn(x0) => (x0, x0)) in x0(coin)")

  expect checked(text) fails Overused { name: :variable(0) }
}

test "a named result is single-use if its value mentions anything single-use" {
  checked(each("let x0 = tea(coin) in x0", "let x0 = tea(page) in buy(x0, x0, coin)"))
  text = each("let x0 = tea(coin) in (x0, x0)", "let x0 = coin in fn() => x0")
  expect checked(text) fails Overused { name: :variable(0) }
  expect checked("let x0 = coin in let x1 = x0 in (x1, x1)") fails Overused { name: :variable(1) }
  expect checked("let x0 = coin in coin") fails Overused { name: :component("coin") }
}
