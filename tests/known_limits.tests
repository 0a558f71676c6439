// The weak answers that README.md warns of. If one gets better, its warning can go.

import ./helpers/examples { missing }

test "a single-use input may be blamed needlessly" {
  tools = ["once a: Coin", "once b: Coin", "once k: Key", "buy: fn(Coin, Key) -> Item"]
  expect missing(tools, "(Item, Item)")
    == ["Coin: a would have to be reusable", "Key: k would have to be reusable"]
}

test "a stall names the payloads that are handled, and not the case that has no handler" {
  tools = [
    "e: [click: Click | key: Key | scroll: Scroll]",
    "on_click: fn(Click) -> Done",
    "on_key: fn(Key) -> Done",
  ]

  expect missing(tools, "Done") == [
    "Click, for on_click: only some cases of a variant give it",
    "Key, for on_key: only some cases of a variant give it",
  ]
}
