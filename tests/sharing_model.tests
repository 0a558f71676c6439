// A slow model of sharing. It takes the wirings that the other models build, and puts in the names
// that README.md's rules ask for, one at a time, by comparing calls as they're written. Then it
// drops the wirings that still repeat a call when they're run.

import /wiring { Component, Expression, Positive, Type }
import ./generic_model { Instance, instances_in, is_padded, untagged }
import ./helpers/trees { children_of, placeless, renumbered, with_children, written_out }
import ./helpers/world_searches { passes_check, up_to, wirings_in }
import ./model { is_allowed_in, wirings_up_to }
import ./reordering { plain_form, unordered }
import ./repeats { repeats_work }
import ./single_use_model { instance_keeps_single_use_rules }
import ./typed { Typed, is_shareable, typed }
import ./worlds {
  World, application_world, box_world, callback_world, concrete_world, generic_world, record_world,
  settings_world, sharing_world, wild_world, with_generics, with_required, with_sharing,
}

// What makes two calls the same.
data Call { written: Expression, signature: Type }

fn call_of(node: Typed) -> Call {
  Call { written: placeless(untagged(node.expression), node.scope.size), signature: node.signature }
}

fn Call.is_at(self, node: Typed) -> Bool {
  node.expression is :call(_, _) and node.signature == @signature and call_of(node) == self
}

fn Call.count_in(self, node: Typed) -> Int {
  Int(@is_at(node)) + node.parts.sum(part => @count_in(part))
}

// How often it's made on the worst path, if each function is called twice.
fn Call.times_in(self, node: Typed) -> Int {
  times = node.parts.map(part => @times_in(part))
  Int(@is_at(node)) + match node.expression {
    :function(_, _) => 2 * times[0]
    :split(_, _) => times[0] + (times[1..].max() else 0)
    else => times.sum()
  }
}

// Whether the arms of one split, or the body of one unpacking, have all `count` of its uses.
fn Call.fits_inner_block(self, node: Typed, count: Int) -> Bool {
  match node.expression {
    :function(_, _) => false
    :split(_, _) | :unpack(_, _) => node.parts[1..].sum(body => @count_in(body)) == count
      or @fits_inner_block(node.parts[0], count)
    else => node.parts.any(part => @fits_inner_block(part, count))
  }
}

fn nodes_in(node: Typed) -> List<Typed> { List.filled(1, node) + node.parts.flat_map(nodes_in) }

// Puts a new variable in place of the call.
fn Call.replaced_in(self, node: Typed, position: Size) -> Expression {
  if @is_at(node) { return :variable(position) }
  if node.parts.is_empty() { return renumbered(node.expression, position, 1) }
  with_children(node.expression, node.parts.map(part => @replaced_in(part, position)))
}

fn has_to_be_named(world: World, node: Typed, block: Typed) -> Bool {
  if node.expression is not :call(_, _) or not is_shareable(node.signature, world.shareable) {
    return false
  }

  for position in block.scope.size..node.scope.size {
    if node.expression.mentions(:variable(position)) { return false }
  }

  call = call_of(node)
  call.times_in(block) > 1 and not call.fits_inner_block(block, call.count_in(block))
}

// Names the largest call first, since that may leave just one copy of those inside it.
fn with_names(world: World, block: Typed) -> Expression {
  candidates = nodes_in(block).filter(node => has_to_be_named(world, node, block))
  node =
    candidates.max_by(node => node.expression.size()) else return with_inner_names(world, block)
  depth = block.scope.size
  value = renumbered(node.expression, node.scope.size, depth - node.scope.size)
  named = Expression.let(value, call_of(node).replaced_in(block, depth))
  with_names(world, typed(world, named, block.signature, block.scope))
}

fn with_inner_names(world: World, node: Typed) -> Expression {
  with_children(node.expression, List.filled_by(node.parts.size, index => {
    is_block = node.expression is :function(_, _)
      or (index > 0 and node.expression is :split(_, _) | :unpack(_, _))
    if is_block {
      with_names(world, node.parts[index])
    } else {
      with_inner_names(world, node.parts[index])
    }
  }))
}

fn shared(world: World, wiring: Expression) -> Expression {
  with_names(world, typed(world, wiring, world.wanted))
}

fn marked(wiring: Expression) -> Text { written_out(wiring, leaves_marks: true).text() }

// `unnamed` has all of the wirings up to `written_size`, before their names are put in.
fn compare_with_model(world: World, max_size: Positive, unnamed: [Expression], written_size: Int) {
  var expected = unnamed.map(wiring => shared(world, wiring))
  expected.retain(wiring => wiring.size() <= max_size)
  for wiring in expected {
    if passes_check(world, wiring) != is_allowed_in(world, wiring) {
      panic("the checker and the model disagree about {wiring}")
    }
  }

  expected.retain(wiring => is_allowed_in(world, wiring) and not repeats_work(world, wiring))

  found = wirings_in(world, up_to(max_size))
  expect Set.of(found.map(plain_form)).size == found.size
  for wiring in found {
    expect marked(shared(world, written_out(wiring))) == marked(wiring)
    expect is_allowed_in(world, wiring)
  }

  // A wiring can be padded written out, and yet not with its names in.
  in_reach = found.filter(wiring => {
    plain = written_out(wiring)
    plain == wiring or (plain.size() <= written_size and not is_padded(plain, 0, []))
  })

  (modeled, reached) = (
    Set.of(expected.map(wiring => plain_form(wiring).text())),
    Set.of(in_reach.map(wiring => plain_form(wiring).text())),
  )
  expect modeled.difference(reached).keys() == []
  expect reached.difference(modeled).keys() == []
}

test "the search finds just what the model does, where results are often needed twice" (seed: u64) {
  world = sharing_world(seed)
  compare_with_model(world, 9, wirings_up_to(world, 9), 9)
}

test "they agree where some components are required too" (seed: u64) {
  world = with_required(sharing_world(seed), seed)
  compare_with_model(world, 9, wirings_up_to(world, 9), 9)
}

// The model can't build wirings this large, so they come from a search that has nothing listed.
test "they agree on wirings that are large enough for several names and arms" (seed: u64) {
  (world, size) = each(
    (sharing_world(seed), 16),
    (application_world(seed), 20),
    (settings_world(seed), 18),
    (with_sharing(record_world(seed), seed), 14),
  )
  components = world.components.map(item => Component { ..item, is_single_use: false })
  compare_with_model(
    world,
    size,
    wirings_in(World { components, wanted: world.wanted }, up_to(size + 2)),
    size + 2,
  )
}

test "they agree on other problems, whichever types are listed" (seed: u64) {
  world =
    with_sharing(if seed % 2 == 0 { concrete_world(seed) } else { callback_world(seed) }, seed)
  compare_with_model(world, 8, wirings_up_to(world, 8), 8)
}

// The search may name more, where that settles an open type and gives a smaller wiring.
fn compare_with_generic_model(world: World, max_size: Positive) {
  found = wirings_in(world, up_to(max_size))
  by_plain = Map.of(found, wiring => (plain_form(wiring), wiring))
  expect by_plain.size == found.size
  for instance in instances_in(world, max_size) {
    // A guess may have a shareable type where any type would do.
    if instance.has_guess { continue }
    tagged = shared(World { ..world, components: instance.uses }, instance.tagged)
    wiring = untagged(tagged)
    is_allowed = instance_keeps_single_use_rules(world, Instance { ..instance, wiring, tagged })
    if is_allowed != passes_check(world, wiring) {
      panic("the checker and the model disagree about {wiring}")
    }

    if not is_allowed or wiring.size() > max_size or repeats_work(world, wiring) { continue }
    returned = by_plain.get(unordered(instance.wiring)) else panic("{wiring} was passed over")
    if written_out(returned) != instance.wiring { continue }
    expect marked(returned) == marked(wiring) or returned.size() < wiring.size()
  }
}

test "with generics, no wiring is passed over, and each has the names that it needs" (seed: u64) {
  world = each(generic_world(seed), wild_world(seed), with_generics(sharing_world(seed), seed))
  compare_with_generic_model(with_sharing(world, seed), 7)
}

test "nor is one passed over where a call's type is settled late" (seed: u64) {
  compare_with_generic_model(box_world(seed), 10)
}

// Lists a type that no value has, and returns the wirings that this adds. It mustn't lose any.
fn gained_by_listing(world: World) -> List<Expression> {
  listed = World { ..world, shareable: [:named("Unused", [])] }
  (before, after) = (Set.of(wirings_in(world, up_to(7))), Set.of(wirings_in(listed, up_to(7))))
  expect before.difference(after).map(wiring => wiring.text()) == []
  after.difference(before).keys()
}

// A list changes the order in which holes are filled. So a parameter's type may be known in time to
// call it, or take it apart, where NOTES.md says that it isn't guessed.
fn is_lucky_find(world: World, wiring: Expression) -> Bool {
  opened = wiring.count(
    node => node is :call(:variable(_), _) | :unpack(:variable(_), _) | :split(:variable(_), _)
  )
  opened > 0 and not instances_in(world, 7).any(instance => instance.wiring == wiring)
}

test "listing a type that no value has changes nothing" (seed: u64) {
  expect gained_by_listing(each(concrete_world(seed), generic_world(seed))) == []
}

test "with odd generics, it loses no wiring, and only adds some that aren't promised" (seed: u64) {
  world = wild_world(seed)
  expect gained_by_listing(world).all(wiring => is_lucky_find(world, wiring))
}

test "it may let a callback call its parameter, whose type another argument settles" {
  world = wild_world(10963356989171609667)
  gained = gained_by_listing(world)
  expect gained.size == 4 and gained.all(wiring => is_lucky_find(world, wiring))
}
