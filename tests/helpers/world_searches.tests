// Runs `find` and `check` on a random world, with the types that it lists.

import /tests/worlds { World }
import /wiring { Component, Expression, LeftOut, Limits, Outcome, Overused, Positive, check, find }
import ./outcomes { wirings_of }

pub fn outcome_in(world: World, limits: Limits) -> Outcome {
  find(world.components, world.wanted, limits, world.shareable)
}

pub fn wirings_in(world: World, limits: Limits) -> List<Expression> {
  wirings_of(outcome_in(world, limits))
}

// Limits that ask for every wiring up to a size.
pub fn up_to(max_size: Positive) -> Limits { Limits { max_wirings: 1_000_000, max_size } }

// A TypeError isn't caught, so this also tests that the checker accepts the wiring's types.
pub fn passes_check(world: World, wiring: Expression) -> Bool {
  check(world.components, world.wanted, wiring, world.shareable) catch Overused(_) | LeftOut(_) {
    return false
  }

  true
}

// Supplies each missing type, or else stops requiring what's blamed, until a wiring is found or a
// limit is reached. The world has to stay under `too_many` components.
pub fn follow_advice(take world: World, limits: Limits, too_many: Int) {
  while outcome_in(world, limits) is :stalled(types, :exhausted) {
    expect not types.is_empty()
    unmarked = world.components.map(item => Component { ..item, is_required: false })
    absent = types.filter(item => item.reason is not :required(_))
    for item in absent {
      is_makeable = find(unmarked, item.signature, limits, world.shareable) is :found(_, _)
      expect is_makeable == (item.reason is :single_use(_))
      name = "added{world.components.size}"
      world.components.push(Component { name, signature: item.signature })
    }

    for edit component in world.components {
      // Another value of its type wouldn't do, if the input is itself required.
      if component.is_required and types.any(item => item.reason == :single_use(component.name)) {
        component.is_single_use = false
      }

      if absent.is_empty() and types.any(item => item.reason == :required(component.name)) {
        expect component.is_required
        component.is_required = false
      }
    }

    expect world.components.size < too_many
  }
}
