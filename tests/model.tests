// Compares the search with a slow model, which builds every wiring of each size from smaller ones.
// It has no unification, no holes and no estimates, and so it can't handle generics.

import /wiring { Arm, Expression, Positive, Type }
import ./helpers/trees { placeless }
import ./helpers/world_searches { passes_check, up_to, wirings_in }
import ./reordering { unordered }
import ./single_use_model { keeps_single_use_rules }
import ./worlds {
  World, bracket_world, callback_world, concrete_world, record_world, with_required,
}

data Context { world: World, variables: List<Type> = [], opened: List<Expression> = [] }

fn Context.inside(self, variables: [Type], opened: [Expression]) -> Context {
  Context { world: @world, variables: @variables + variables, opened: @opened + opened }
}

// The names and the calls of exactly this size, with their types.
fn Context.values(self, size: Int) -> List<(Expression, Type)> {
  var found = List<(Expression, Type)>()
  if size == 1 {
    for position, variable in @variables { found.push((:variable(position), variable)) }
    for component in @world.components {
      found.push((:component(component.name), component.signature))
    }
  }

  for callee_size in 1..size {
    for (callee, signature) in @values(callee_size) {
      :function(parameters, output) = signature else continue
      for arguments in @operands(parameters, size - 1 - callee_size) {
        found.push((:call(callee, arguments), output))
      }
    }
  }

  found
}

fn Context.operands(self, types: [Type], size: Int) -> List<List<Expression>> {
  fillings(types.map(wanted => Place { context: self, wanted, is_operand: true }), size)
}

data Place { context: Context, wanted: Type, is_operand: Bool = false }

// The ways to fill all of the places with expressions whose sizes add up to `size`.
fn fillings(places: [Place], size: Int) -> List<List<Expression>> {
  var found = List<List<Expression>>()
  if places.is_empty() {
    if size == 0 { found.push([]) }
    return found
  }

  for first_size in 1..=size {
    rests = fillings(places[1..], size - first_size)
    if rests.is_empty() { continue }
    for first in places[0].expressions(first_size) {
      for rest in rests { found.push(List.filled(1, first) + rest) }
    }
  }

  found
}

fn Place.expressions(self, size: Int) -> List<Expression> {
  direct = @context.values(size).filter(value => value.1 == @wanted).map(value => value.0)
  direct.filter(value => not (value is :variable(_) and @wanted is :unit))
    + @built(size)
    + @taken_apart(size)
}

fn Place.built(self, size: Int) -> List<Expression> {
  var found = List<Expression>()
  match @wanted {
    :named(_, _) | :variable(_) => {}
    :unit => if size == 1 { found.push(:unit) }
    :pair(first, second) => for parts in @context.operands([first, second], size - 1) {
      found.push(:pair(parts[0], parts[1]))
    }
    :variant(cases) => for case in cases {
      for parts in @context.operands([case.payload], size - 1) {
        found.push(:case(case.label, parts[0]))
      }
    }
    :function(parameters, output) => {
      names = List.filled_by(parameters.size, index => @new_variable(index))
      inner = Place { context: @context.inside(parameters, []), wanted: output }
      for parts in fillings([inner], size - 1) {
        only_forwards =
          parts[0] is :call(callee, arguments) and callee.size() == 1 and arguments == names
        if not only_forwards { found.push(:function(parameters.size, parts[0])) }
      }
    }
  }

  found
}

fn Place.taken_apart(self, size: Int) -> List<Expression> {
  var found = List<Expression>()
  for subject_size in 1..size - 1 {
    for (subject, signature) in @context.values(subject_size) {
      if not @context.opened.has(placeless(subject, @context.variables.size)) {
        found.append(@openings(subject, signature, size - 1 - subject_size))
      }
    }
  }

  found
}

fn Place.openings(self, subject: Expression, signature: Type, size: Int) -> List<Expression> {
  var found = List<Expression>()
  if signature is :pair(first, second) and not @is_operand {
    for bodies in fillings([@body(subject, [first, second])], size) {
      if @uses_either_half(bodies[0]) { found.push(:unpack(subject, bodies[0])) }
    }
  } else if signature is :variant(cases) {
    for bodies in fillings(cases.map(case => @body(subject, [case.payload])), size) {
      if Set.of(bodies).size > 1 or bodies[0].mentions(@new_variable(0)) {
        arms = List.filled_by(cases.size, at => Arm { label: cases[at].label, body: bodies[at] })
        found.push(:split(subject, arms))
      }
    }
  }

  found
}

fn Place.uses_either_half(self, expression: Expression) -> Bool {
  [0, 1].any(index => expression.mentions(@new_variable(index)))
}

fn Place.body(self, subject: Expression, variables: [Type]) -> Place {
  opened = placeless(subject, @context.variables.size)
  Place { context: @context.inside(variables, [opened]), wanted: @wanted }
}

fn Place.new_variable(self, index: Int) -> Expression { :variable(@context.variables.size + index) }

pub fn uses_required(world: World, wiring: Expression) -> Bool {
  world.components.all(item => not item.is_required or wiring.mentions(:component(item.name)))
}

pub fn is_allowed_in(world: World, wiring: Expression) -> Bool {
  keeps_single_use_rules(world, wiring) and uses_required(world, wiring)
}

// Returns the wirings that have no names, smallest first, whatever they do with single-use inputs.
// It has every order of their unpackings.
pub fn wirings_up_to(world: World, max_size: Int) -> List<Expression> {
  whole = Place { context: Context { world }, wanted: world.wanted }
  var wirings = List<Expression>()
  for size in 1..=max_size { wirings.append(whole.expressions(size)) }
  wirings
}

fn compare_with_model(world: World, max_size: Positive = 8) {
  var expected = wirings_up_to(world, max_size)
  for wiring in expected {
    if passes_check(world, wiring) != is_allowed_in(world, wiring) {
      panic("the checker and the model disagree about {wiring}")
    }
  }

  expected = Set.of(expected.filter(wiring => is_allowed_in(world, wiring)).map(unordered)).keys()

  found = wirings_in(world, up_to(max_size))
  expect Set.of(found.map(unordered)) == Set.of(expected)
  expect found.map(wiring => wiring.size()) == expected.map(wiring => wiring.size())
}

test "the search finds just what the model does, smallest first" (seed: u64) {
  for offset in 0..5 { compare_with_model(concrete_world(seed +% u64(offset))) }
}

test "they agree where some components are required" (seed: u64) {
  compare_with_model(with_required(each(concrete_world(seed), callback_world(seed)), seed))
}

test "the search and the checker agree with the model where functions are passed" (seed: u64) {
  compare_with_model(callback_world(seed))
}

test "they agree on larger wirings, where a call that builds a function is taken apart" (
  seed: u64,
) {
  compare_with_model(bracket_world(seed), 12)
}

test "they agree where several pairs are unpacked, and the search has one order of each" (
  seed: u64,
) {
  compare_with_model(record_world(seed), 11)
}
