// A slow model for generic problems. It tries every way to fill the holes of an expression, from
// left to right and with no estimates, and leaves out what NOTES.md says that the search does,
// except that it has every order of unpackings.

import /wiring { Arm, Component, Expression, Type }
import ./helpers/trees { children_of, parts_of, placeless, with_children }
import ./solver { Solver, is_unknown }
import ./worlds { World }

// A wiring, and a copy in which each use of a component has a name of its own, such as "map#2".
// `uses` has a component for each of those names, with its type at that use.
pub data Instance { wiring: Expression, tagged: Expression, uses: List<Component>, has_guess: Bool }

pub fn instances_in(world: World, max_size: Int) -> List<Instance> {
  var model = Model { world, max_size }, start = Partial {}, found = List<Instance>()
  for component in world.components { model.add_guesses(component.signature, is_supplied: true) }
  model.add_guesses(world.wanted, is_supplied: false)

  _ = start.add_hole(world.wanted, [])
  var pending: List<Partial> = [start]
  while pending.pop() is some(partial) {
    if not partial.holes.is_empty() {
      pending.append(model.steps_from(partial).filter(next => next.size <= max_size))
    } else if partial.finished() is some(instance) {
      found.push(instance)
    }
  }

  found
}

data Hole {
  number: Size,
  wanted: Type,
  variables: List<Type>,
  is_operand: Bool,
  // No type is invented, so a hole that's to be built has to wait until its type is known.
  is_waiting: Bool = false,
}

data Partial {
  // What's in each hole, where the component "_3" stands for hole 3.
  contents: List<Expression> = [],
  holes: List<Hole> = [],
  size: Int = 0,
  solver: Solver = Solver {},
  uses: List<Component> = [],
  // The types of the variables that are used as they are.
  bare_variables: List<Type> = [],
  has_guess: Bool = false,
}

fn Partial.add_hole(
  edit self,
  wanted: Type,
  variables: [Type],
  is_operand: Bool = false,
) -> Expression {
  number = @contents.size
  @contents.push(:unit)
  @holes.push(Hole { number, wanted, variables, is_operand })
  @size += 1
  :component("_{number}")
}

fn Partial.add_operand(edit self, wanted: Type, outer: Hole) -> Expression {
  @add_hole(wanted, outer.variables, is_operand: true)
}

fn Partial.filled(take self, hole: Hole, take contents: Expression) -> Partial {
  @contents[hole.number] = contents
  self
}

fn Partial.finished(self) -> Instance? {
  tagged = @assembled(@contents[0])
  wiring = untagged(tagged)
  if is_padded(wiring, 0, []) or @bare_variables.any(item => @solver.solved(item) is :unit) {
    return none
  }

  uses = @uses.map(use => Component { ..use, signature: @solver.solved(use.signature) })
  Instance { wiring, tagged, uses, has_guess: @has_guess }
}

fn Partial.assembled(self, part: Expression) -> Expression {
  if part is :component(name) and name.strip_prefix("_")?.to_int() is some(number) {
    return @assembled(@contents[number])
  }

  with_children(part, children_of(part).map(child => @assembled(child)))
}

// Returns the ways to build a value of this type in the hole.
fn Partial.built(take self, hole: Hole, wanted: Type) -> List<Partial> {
  if wanted is :variant(cases) {
    return cases.map(case => {
      var next = self
      payload = next.add_operand(case.payload, hole)
      next.filled(hole, :case(case.label, payload))
    })
  }

  contents: Expression = match wanted {
    :unit => :unit
    :pair(first, second) => :pair(@add_operand(first, hole), @add_operand(second, hole))
    :function(parameters, output) =>
      :function(parameters.size, @add_hole(output, hole.variables + parameters))
    else => return []
  }

  [@filled(hole, contents)]
}

data Model { world: World, max_size: Int, guesses: Set<Type> = Set() }

// Collects the shapes that the description supplies. It leaves out just the functions that a wiring
// has a name for already, which are the components and the wanted function's parameters.
fn Model.add_guesses(edit self, signature: Type, is_supplied: Bool, has_name: Bool = true) {
  parts_have_names = has_name and not is_supplied
  if signature is :function(parameters, output) {
    if is_supplied and not has_name { @guesses.add(signature) }
    for parameter in parameters { @add_guesses(parameter, not is_supplied, parts_have_names) }
    return @add_guesses(output, is_supplied, parts_have_names)
  }

  if is_supplied and signature is :pair(_, _) | :variant(_) { @guesses.add(signature) }
  is_named = signature is :named(_, _)
  for part in parts_of(signature) {
    @add_guesses(part, is_supplied or is_named, parts_have_names and not is_named)
  }
}

fn Model.steps_from(self, take partial: Partial) -> List<Partial> {
  ready = partial.holes.find_where(
    hole => not (hole.is_waiting and is_unknown(partial.solver.outer_form(hole.wanted)))
  )
  hole = partial.holes.remove(ready else return [])
  wanted = partial.solver.outer_form(hole.wanted)
  var found = partial.built(hole, wanted)
  if hole.is_waiting { return found }
  if is_unknown(wanted) {
    found.push(Partial { ..partial, holes: partial.holes + [Hole { ..hole, is_waiting: true }] })
  }

  for position, signature in hole.variables {
    found.append(@uses_of(partial, hole, :variable(position), signature, may_guess: true))
  }

  for component in @world.components {
    var next = copy partial
    (name, signature) =
      ("{component.name}#{hole.number}", next.solver.instance_of(component.signature))
    next.uses.push(Component { ..component, name, signature })
    is_given_its_result =
      signature is :function(parameters, output) and is_unknown(output) and parameters.has(output)
    found.append(@uses_of(next, hole, :component(name), signature, not is_given_its_result))
  }

  found
}

// Returns the ways to use a name or a call: as it is, or by calling, unpacking or splitting it. Its
// type is as the description gives it, so that what's left out doesn't depend on the holes' order.
fn Model.uses_of(
  self,
  partial: Partial,
  hole: Hole,
  value: Expression,
  signature: Type,
  may_guess: Bool,
) -> List<Partial> {
  if partial.size > @max_size { return [] }

  var found = List<Partial>(), as_it_is = partial
  if value is :variable(_) { as_it_is.bare_variables.push(signature) }
  if as_it_is.solver.equate(signature, hole.wanted) { found.push(as_it_is.filled(hole, value)) }
  if partial.size == @max_size { return found }

  if not is_unknown(signature) {
    return found + @taken_apart(partial, hole, value, signature, may_guess)
  }

  if not may_guess { return found }
  for guess in @guesses {
    var next = Partial { ..partial, has_guess: true }
    shape = next.solver.instance_of(guess)
    if next.solver.equate(signature, shape) {
      found.append(@taken_apart(next, hole, value, shape, may_guess: false))
    }
  }

  found
}

fn Model.taken_apart(
  self,
  take partial: Partial,
  hole: Hole,
  value: Expression,
  shape: Type,
  may_guess: Bool,
) -> List<Partial> {
  partial.size += 1
  contents: Expression = match shape {
    :function(parameters, output) => {
      arguments = parameters.map(parameter => partial.add_operand(parameter, hole))
      return @uses_of(partial, hole, :call(value, arguments), output, may_guess)
    }
    :pair(first, second) if not hole.is_operand =>
      :unpack(value, partial.add_hole(hole.wanted, hole.variables + [first, second]))
    :variant(cases) => :split(value, cases.map(case => Arm {
      label: case.label,
      body: partial.add_hole(hole.wanted, hole.variables + [case.payload]),
    }))
    else => return []
  }

  [partial.filled(hole, contents)]
}

pub fn untagged(expression: Expression) -> Expression {
  if expression is :component(name) { return :component(name.cut('#').0) }
  with_children(expression, children_of(expression).map(untagged))
}

// `depth` counts the variables in scope, and `opened` has the values that are taken apart around
// it.
pub fn is_padded(expression: Expression, depth: Size, opened: [Expression]) -> Bool {
  (first, second) = (Expression.variable(depth), Expression.variable(depth + 1))
  match expression {
    :function(count, body) => {
      forwards = body is :call(callee, arguments)
        and callee.size() == 1
        and arguments == List.filled_by(count, at => Expression.variable(depth + at))
      forwards or is_padded(body, depth + count, opened)
    }
    :unpack(subject, body) => {
      not (body.mentions(first) or body.mentions(second))
        or opened.has(placeless(subject, depth))
        or is_padded(subject, depth, opened)
        or is_padded(body, depth + 2, opened + [placeless(subject, depth)])
    }
    :let(value, body) => is_padded(value, depth, opened) or is_padded(body, depth + 1, opened)
    :split(subject, arms) => {
      arms.all(arm => arm.body == arms[0].body and not arm.body.mentions(first))
        or opened.has(placeless(subject, depth))
        or is_padded(subject, depth, opened)
        or arms.any(arm => is_padded(arm.body, depth + 1, opened + [placeless(subject, depth)]))
    }
    else => children_of(expression).any(child => is_padded(child, depth, opened))
  }
}
