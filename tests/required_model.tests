// Requiring components gives just what a user would get by sifting all of the wirings by hand.

import /wiring { Component, Positive }
import ./helpers/world_searches { up_to, wirings_in }
import ./model { uses_required }
import ./worlds {
  World, application_world, box_world, callback_world, concrete_world, generic_world, runner_world,
  sharing_world, wild_world, with_sharing,
}

// Requires each component alone, and then all that one of the wirings uses.
fn compare_with_sifting(world: World, max_size: Positive, seed: u64) {
  all = wirings_in(world, up_to(max_size))
  var choices = world.components.map(item => List.filled(1, item))
  if not all.is_empty() {
    chosen = all[Int(seed % u64(all.size))]
    choices.push(world.components.filter(item => chosen.mentions(:component(item.name))))
  }

  for choice in choices {
    components = world.components.map(item => Component { ..item, is_required: choice.has(item) })
    marked = World { ..world, components }
    expect wirings_in(marked, up_to(max_size))
      == all.filter(wiring => uses_required(marked, wiring))
  }
}

test "the mark only sifts the wirings" (seed: u64) {
  compare_with_sifting(each(concrete_world(seed), callback_world(seed)), 10, seed)
}

test "it only sifts them with generics" (seed: u64) {
  compare_with_sifting(each(generic_world(seed), wild_world(seed), runner_world(seed)), 7, seed)
}

test "it only sifts them where calls are shared" (seed: u64) {
  (world, max_size) = each(
    (sharing_world(seed), 13),
    (application_world(seed), 17),
    (box_world(seed), 9),
    (with_sharing(concrete_world(seed), seed), 9),
  )

  compare_with_sifting(world, max_size, seed)
}
