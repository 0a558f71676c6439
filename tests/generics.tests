// Rules that have to hold with generic components.

import /src/helpers { described }
import /wiring { Case, Component, Expression, Limits, Positive, Type, check, find, parse_type }
import ./generic_model { instances_in }
import ./helpers/world_searches { passes_check, up_to, wirings_in }
import ./reordering { unordered }
import ./single_use_model { instance_keeps_single_use_rules }
import ./worlds {
  World, callback_world, concrete_world, generic_world, runner_world, wild_world, with_generics,
}

test "each wiring passes the checker, and no two read the same" (seed: u64) {
  world = generic_world(seed)
  wirings = wirings_in(world, Limits { max_wirings: 50, max_steps: 30_000 })
  for wiring in wirings { check(world.components, world.wanted, wiring) }
  expect Set.of(wirings.map(wiring => wiring.text())).size == wirings.size
}

// Puts a type variable in place of each D.
fn loosened(signature: Type) -> Type {
  match signature {
    :named("D", _) => :variable("d")
    :named(_, _) | :variable(_) | :unit => signature
    :pair(first, second) => :pair(loosened(first), loosened(second))
    :variant(cases) => :variant(cases.map(case => Case { ..case, payload: loosened(case.payload) }))
    :function(parameters, output) => :function(parameters.map(loosened), loosened(output))
  }
}

test "making components more general loses no wiring" (seed: u64) {
  limits = up_to(6)
  world = concrete_world(seed)
  components =
    world.components.map(item => Component { ..item, signature: loosened(item.signature) })
  general = Set.of(wirings_in(World { components, wanted: world.wanted }, limits))
  expect wirings_in(world, limits).all(wiring => general.has(wiring))
}

// Returns the model's wirings. A TypeError isn't caught, so the checker has to accept their types.
fn modeled(world: World, max_size: Int) -> Set<Expression> {
  var wirings = Set<Expression>()
  for instance in instances_in(world, max_size) {
    is_allowed = instance_keeps_single_use_rules(world, instance)
    if is_allowed { wirings.add(unordered(instance.wiring)) }

    // A guess may have a function in it where any type would do, and then the refusal is no
    // verdict.
    if not is_allowed and instance.has_guess { continue }
    if is_allowed != passes_check(world, instance.wiring) {
      panic("the checker and the model disagree about {instance.wiring}")
    }
  }

  wirings
}

// The search may find more, since it can learn a type in time to take a value apart with no guess.
fn compare_with_model(world: World, max_size: Positive) {
  found = Set.of(wirings_in(world, up_to(max_size)).map(unordered))
  expect modeled(world, max_size).difference(found).map(wiring => wiring.text()) == []
}

test "no wiring that uses the usual generics is passed over" (seed: u64) {
  compare_with_model(generic_world(seed), 7)
}

test "no wiring is passed over where generics pass functions along" (seed: u64) {
  compare_with_model(with_generics(callback_world(seed), seed), 7)
}

test "no wiring is passed over where a generic gives back its callback's result" (seed: u64) {
  compare_with_model(runner_world(seed), 7)
}

test "no wiring that uses odd generics is passed over" (seed: u64) {
  compare_with_model(wild_world(seed), 7)
}

// This keeps the generic model from passing those tests by finding too little.
test "without generics, the generic model finds all that the search does" (seed: u64) {
  world = concrete_world(seed)
  expect modeled(world, 7) == Set.of(wirings_in(world, up_to(7)).map(unordered))
}

test "making inputs single-use loses just the wirings that the checker refuses" (seed: u64) {
  limits = up_to(7)
  world = with_generics(callback_world(seed), seed)
  components = world.components.map(item => Component { ..item, is_single_use: false })
  unrestricted = wirings_in(World { components, wanted: world.wanted }, limits)
  expect wirings_in(world, limits) == unrestricted.filter(wiring => passes_check(world, wiring))
}

// This doesn't rely on the checker's rules. None of these components has to copy a coin, so any
// wiring that got two cups out of one coin would have spent it twice.
test "no generic component helps a wiring to spend one coin twice" {
  helper = each(
    "pass: fn(a) -> a",
    "tag: fn(a) -> [left: a | right: a]",
    "log: fn(a) -> (a, Line)",
    "apply: fn(a, fn(a) -> b) -> b",
    "twice: fn(fn() -> a) -> (a, a)",
    "wrap: fn(fn(a) -> b) -> (fn(a) -> b, Line)",
  )

  (wanted, limits) = (parse_type("(Cup, Cup)"), Limits { max_wirings: 1, max_size: 14 })
  with_one_coin = described(["once coin: Coin", "buy: fn(Coin) -> Cup", helper])
  with_many = described(["coin: Coin", "buy: fn(Coin) -> Cup", helper])
  expect find(with_one_coin, wanted, limits) is :stalled(_, :max_size | :exhausted)
  expect find(with_many, wanted, limits) is :found(_, _)
}
