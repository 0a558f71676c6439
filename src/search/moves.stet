// The steps of the backward search, which are all of the ways to begin filling a hole.

import ../budget { Budget }
import ../problem { Problem }
import ../terms { Bindings, Scheme, Shape, Term }
import ./draft { Draft, Form, Goal, Hole, Role, Subject }
import ./guesses { guesses_for, is_given_its_result }
import ./offers { Catalog }

// What the moves are made from.
pub data Toolbox { problem: read Problem, catalog: Frozen<Catalog>, guesses: List<Scheme> }

pub fn Toolbox.of(problem: Problem) -> Toolbox {
  catalog = Frozen.of(Catalog.of(problem.components))
  Toolbox { problem, catalog, guesses: guesses_for(problem) }
}

// How an expression begins: with a name or an earlier result, or by building the wanted type from
// its parts.
pub type Opening =
  | variable(Size)
  | component(Text)
  // The slot of a shareable call that the draft already has, and the type of its result.
  | reuse(Size, Term)
  | build(Frozen<Shape>)
  // The wanted type is this unknown, so it can only be built once another hole has settled that.
  | build_later(Size)

// With `has_values_first`, a hole of any type tries the components that are functions last.
pub fn Toolbox.openings(
  self,
  hole: Hole,
  bindings: Bindings,
  has_values_first: Bool = false,
) -> List<Opening> {
  goal = hole.goal
  wanted = bindings.follow(goal.wanted)
  if hole.is_put_off {
    return if wanted is :known(shape) { [:build(shape)] } else { [] }
  }

  var openings = List<Opening>()
  for position, variable in goal.scope.variables {
    // An empty case's payload would only be another way to write `()`.
    if wanted.is_unit() and bindings.follow(variable).is_unit() { continue }
    openings.push(:variable(position))
  }

  match wanted {
    :unknown(id) => {
      for name, _ in @problem.components { openings.push(:component(name)) }
      if has_values_first { openings.sort_by(opening => @is_function(opening)) }
      openings.push(:build_later(id))
    }
    :known(shape) => {
      for name in @catalog.candidates(shape.head) { openings.push(:component(name)) }
      openings.push(:build(shape))
    }
  }

  openings
}

fn Toolbox.is_function(self, opening: Opening) -> Bool {
  opening is :component(name)
    and @problem.components[name].term is :known(shape)
    and shape.head is :function
}

// Returns the drafts that use an opening in a hole, which has already been taken from `draft`.
pub fn Toolbox.moves(
  self,
  take draft: Draft,
  hole: Hole,
  opening: Opening,
  edit budget: Budget,
) -> List<Draft> {
  var mover = Mover { hole }
  match opening {
    :variable(position) => {
      draft.fill(hole.slot, :variable(position))
      mover.use_value(draft, hole.goal.scope.variables[position], @guesses, edit budget)
    }
    :component(name) => {
      scheme = @problem.components[name]
      guesses: [Scheme] = if is_given_its_result(scheme.term) { [] } else { @guesses }
      draft.fill(hole.slot, :component(name))
      value = draft.bindings.instantiate(scheme)
      mover.use_value(draft, value, guesses, edit budget)
    }
    :reuse(slot, result) => {
      draft.fill(hole.slot, :reuse(slot))
      mover.use_value(draft, result, @guesses, edit budget)
    }
    :build(shape) => mover.build(draft, shape.value)
    :build_later(unknown) => if draft.may_settle(unknown, edit budget) {
      draft.put_off(hole)
      mover.drafts.push(draft)
    }
  }

  mover.drafts
}

type Mover { hole: read Hole, drafts: List<Draft> = [] }

// Adds the ways to use the value that `draft` has in the hole's slot, whose type is `value`.
// allow(may-not-terminate): Each call spends from the budget.
fn Mover.use_value(
  edit self,
  take draft: Draft,
  value: Term,
  guesses: [Scheme],
  edit budget: Budget,
) {
  budget.spend(draft.size())
  if draft.bindings.have_different_heads(value, @hole.goal.wanted) {
    // This is what the unification would have spent. Skipping it saves a copy of the draft.
    budget.spend()
  } else {
    var as_it_is = draft
    if as_it_is.bindings.unify(value, @hole.goal.wanted, edit budget) { @drafts.push(as_it_is) }
  }

  match draft.bindings.follow(value) {
    :known(shape) => @take_apart(draft, shape, guesses, edit budget)
    :unknown(_) => for guess in guesses { @guess(draft, value, guess, edit budget) }
  }
}

// Takes a value of unknown type apart, on the guess that it has a certain shape.
fn Mover.guess(edit self, take draft: Draft, value: Term, guess: Scheme, edit budget: Budget) {
  budget.spend(draft.size())
  draft.has_guess = true
  guessed = draft.bindings.instantiate(guess)
  if draft.bindings.unify(value, guessed, edit budget) and guessed is :known(shape) {
    // There's no second guess, since a generic function's result would invite one without end.
    @take_apart(draft, shape, [], edit budget)
  }
}

// Adds the ways to call, unpack or split the value in the hole's slot.
fn Mover.take_apart(
  edit self,
  take draft: Draft,
  shape: Frozen<Shape>,
  guesses: [Scheme],
  edit budget: Budget,
) {
  match shape.head {
    :named(_) | :fixed(_) | :unit => {}
    :function => {
      draft.wrap(@hole.slot, :call(shape), @operands(shape.parameters()))
      @use_value(draft, shape.output(), guesses, edit budget)
    }
    :pair | :variant(_) if not @hole.may_open => {}
    // Unpacking inside an operand would only give a copy of the wiring that unpacks before it.
    :pair => if @hole.goal.role is not :operand { @open(draft, shape, :unpack, [shape.parts]) }
    :variant(labels) =>
      @open(draft, shape, :split(labels), shape.parts.map(payload => List.filled(1, payload)))
  }
}

// Takes the value apart, into a body for each group of variables. Each has the hole's own goal.
fn Mover.open(
  edit self,
  take draft: Draft,
  shape: Frozen<Shape>,
  take form: Form,
  groups: [List<Term>],
) {
  Goal { wanted, scope, .. } = @hole.goal
  role: Role = if form is :unpack { :unpack_body } else { :arm }
  subject = Subject {
    slot: draft.size(),
    term: :known(shape),
    depth: scope.variables.size,
    follows_unpacking: @hole.goal.role is :unpack_body,
  }

  bodies = groups.map(group => Goal { wanted, scope: scope.adding(group, [subject]), role })
  draft.wrap(@hole.slot, form, bodies)
  draft.reviews.push(:subject(subject, @hole.goal))
  @add_binder(draft)
}

fn Mover.add_binder(edit self, take draft: Draft) {
  draft.reviews.push(:binder(@hole.slot, @hole.goal.scope.variables.size))
  @drafts.push(draft)
}

// Adds the ways to build the wanted shape from its parts.
fn Mover.build(edit self, draft: Draft, shape: Shape) {
  match shape.head {
    :named(_) | :fixed(_) => {}
    :unit => @add_filled(draft, :unit, [])
    :pair => @add_filled(draft, :pair, @operands(shape.parts))
    :variant(labels) => for index, label in labels {
      @add_filled(draft, :case(label), @operands([shape.parts[index]]))
    }
    :function => {
      body = Goal { wanted: shape.output(), scope: @hole.goal.scope.adding(shape.parameters()) }
      var built = draft
      built.fill(@hole.slot, :function(shape.parameters().size), [body])
      @add_binder(built)
    }
  }
}

fn Mover.add_filled(edit self, take draft: Draft, take form: Form, children: [Goal]) {
  draft.fill(@hole.slot, form, children)
  @drafts.push(draft)
}

fn Mover.operands(self, terms: [Term]) -> List<Goal> {
  terms.map(wanted => Goal { wanted, scope: @hole.goal.scope, role: :operand })
}
