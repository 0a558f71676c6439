// Finds wirings from the smallest up, by a depth-first pass over the drafts for each size in turn.

import ./attempts { Attempts, Extent }
import ./budget { Budget, OutOfSteps }
import ./draft { Draft, Goal, Hole }
import ./estimate { Estimator }
import ./expression { Expression }
import ./finishing { finished }
import ./graph { Graph }
import ./layout { lay_out, sketch_of }
import ./moves { Opening, Toolbox }
import ./ordering { Token, unordered_key }
import ./padding { is_padded }
import ./problem { Problem }
import ./reuse { builds_a_call_twice, is_ready_for, reuses_for, take_hole_if_shared }
import ./spellings { Spellings }
import ./sure_repeats { is_sure_to_repeat }
import ./target { Target }
import ./terms { Bindings, Scheme }
import ./typing
import ./usage

pub type Positive = Int where it >= 1

// A type can have endless wirings, and with generics no search can always tell that it has none.
pub data Limits {
  max_wirings: Positive = 10,
  // As counted by `Expression.size`.
  max_size: Positive = 100,
  // Steps count work and not time, so the same call always has the same outcome.
  max_steps: Positive = 20_000_000,
}

// Why a search ended. Either it had nothing left to try, or it reached the limit of this name.
pub type Ending = exhausted | max_wirings | max_size | max_steps

pub data Found { wirings: List<Expression>, ending: Ending }

pub type Searcher { pub readonly toolbox: Toolbox, estimator: Estimator }

pub fn Searcher.new(problem: Problem) -> Searcher {
  toolbox = Toolbox.of(problem)
  Searcher { estimator: Estimator.new(toolbox.catalog, problem), toolbox }
}

pub spec fn is_smallest_first(wirings: [Expression]) -> Bool {
  every later in 0..wirings.size {
    every earlier in 0..later { wirings[earlier].size() <= wirings[later].size() }
  }
}

pub spec fn has_no_repeats(wirings: [Expression]) -> Bool {
  every later in 0..wirings.size {
    every earlier in 0..later { wirings[earlier] != wirings[later] }
  }
}

pub fn Searcher.smallest(edit self, limits: Limits) -> Found {
  claim is_smallest_first(result.wirings) and has_no_repeats(result.wirings)
  claim result.wirings.size <= limits.max_wirings
  claim (result.ending is :max_wirings) == (result.wirings.size == limits.max_wirings)
  claim every wiring in result.wirings { wiring.size() <= limits.max_size }

  start = Draft.new(Goal { wanted: @toolbox.problem.wanted }, Bindings.new())
  var budget = Budget.new(limits.max_steps), wirings = List<Expression>(), seen = Set<Expression>()
  var walk = Walk {
    start,
    target: :whole_wiring,
    single_use: @toolbox.problem.single_use,
    required: @toolbox.problem.required,
    max_size: limits.max_size,
  }

  while wirings.size < limits.max_wirings {
    invariant every earlier in wirings { seen.has(earlier) and earlier.size() <= walk.size }

    wiring =
      (@next(edit walk, edit budget) catch ending { return Found { wirings, ending } }).wiring

    // Two guesses at a generic result's type can lead to the same expression.
    if seen.add(wiring) { wirings.push(wiring) }
  }

  Found { wirings, ending: :max_wirings }
}

// A finished draft.
pub data Completion { wiring: Expression, bindings: Bindings }

// Returns the smallest way to meet a goal with all of the required components, as if every input
// were reusable.
pub fn Searcher.complete(
  edit self,
  goal: Goal,
  bindings: Bindings,
  required: Set<Text>,
  max_size: Positive,
  edit budget: Budget,
) -> Completion fails Ending {
  is_whole = goal.wanted == @toolbox.problem.wanted and goal.scope.variables.is_empty()
  var walk = Walk {
    start: Draft.new(goal, bindings),
    target: if is_whole { :whole_wiring } else { :need_of_stall },
    single_use: Set(),
    required,
    max_size,
  }

  @next(edit walk, edit budget)
}

// An opening's moves are only made when their turn comes, since one hole can have millions in all.
type Task = visit(Draft) | extend(Frozen<Draft>, Hole, Opening) | end_attempt

// A position among the ways to complete `start`.
type Walk {
  start: Draft,
  target: Target,
  single_use: Set<Text>,
  required: Set<Text>,
  max_size: Positive,
  // The size that the current pass is looking for, and what it has yet to do.
  size: Int = 0,
  stack: List<Task> = [],
  // The least size that a draft could have, among those that were too large for this pass.
  next_size: Int? = 1,
  attempts: Attempts = Attempts.new(),
  // The wirings so far, if any types are shareable.
  spellings: Spellings = Spellings.new(),
  // The keys of those that unpack several pairs.
  unordered: Set<List<Token>> = Set(),
}
  claim @size <= @max_size
  claim if @next_size is some(next) { next > @size }

// Finishes the next draft.
fn Searcher.next(edit self, edit walk: Walk, edit budget: Budget) -> Completion fails Ending {
  claim walk.size >= old walk.size and walk.max_size == old walk.max_size
  claim if succeeds { result.wiring.size() == walk.size }
  claim never fails :max_wirings

  loop {
    while walk.stack.pop() is some(task) {
      complete = @perform(task, edit walk, edit budget) catch OutOfSteps(_) { fail :max_steps }
      if complete is some(found) { return found }
    }

    size = walk.next_size.take() else fail :exhausted
    if size > walk.max_size { fail :max_size }
    walk.size = size
    walk.stack.push(:visit(walk.start))
  }
}

fn Searcher.perform(
  edit self,
  take task: Task,
  edit walk: Walk,
  edit budget: Budget,
) -> Completion? {
  match take task {
    :visit(draft) => @visit(draft, edit walk, edit budget)
    :extend(draft, hole, opening) => {
      var drafts = @toolbox.moves(draft.value, hole, opening, edit budget)
      while drafts.pop() is some(extended) { walk.stack.push(:visit(extended)) }
      none
    }
    :end_attempt => {
      if walk.attempts.end() is some(attempt) { @estimator.learn_from(attempt, edit budget) }
      none
    }
  }
}

// Finishes the draft if this pass is looking for it. Otherwise it's extended, put off or dropped.
fn Searcher.visit(
  edit self,
  take draft: Draft,
  edit walk: Walk,
  edit budget: Budget,
) -> Completion? {
  claim walk.size == old walk.size and walk.max_size == old walk.max_size
  claim if succeeds and result is some(found) { found.wiring.size() == walk.size }

  budget.spend(draft.size())
  walk.attempts.spoil_those_filled_in(draft)
  problem = @toolbox.problem
  graph: Graph? = if problem.shareable.is_empty() {
    none
  } else {
    try Graph.of(draft, problem.shareable, edit budget)
  }

  if is_padded(edit draft, graph, edit budget) { return none }
  if graph is none and overuses(draft, walk.single_use) { return walk.refuse() }

  least_size = try @estimator.least_size(draft, graph, walk.size, edit budget)

  // What an arm costs then depends on the calls that it shares with the rest of the draft.
  if graph is some(linked) and linked.has_shareable_call() { walk.attempts.spoil_all() }
  if walk.puts_off(least_size) {
    if graph is none {
      walk.attempts.note_put_off(Extent { whole: least_size, unshared: least_size })
    } else if not walk.attempts.are_all_spoiled() {
      walk.attempts.note_put_off(try @estimator.extent_of(draft, edit budget))
    }

    return none
  }

  // This also drops a finished draft that leaves a required component out.
  if not walk.required.is_empty() {
    least = @estimator.least_size_using(walk.required, draft, walk.size, edit budget)
    if walk.puts_off(least else return walk.refuse()) { return walk.refuse() }
  }

  // These cost more than the other tests, so they come after them.
  is_refused = if graph is some(linked) {
    builds_a_call_twice(draft, linked, edit budget)
      or (walk.target.foresees_repeats and is_sure_to_repeat(draft, linked, problem, edit budget))
      or (walk.target.foresees_repeats
        and @estimator.repeats_a_tied_call(draft, linked, edit budget))
      or overuses_if_shared(draft, linked, problem, walk.single_use, edit budget)
  } else {
    hands_on_function(draft, problem, walk.single_use, edit budget)
  }

  if is_refused { return walk.refuse() }

  if @next_choice(edit draft, graph, walk.target.has_values_first, edit budget)
      is some((hole, openings)) {
    budget.spend(openings.size)
    shared = Frozen.of(draft)
    walk.turn_to(hole, shared)
    for opening in reverse openings { walk.stack.push(:extend(shared, hole, opening)) }
    return none
  }

  wiring = if graph is some(linked) {
    try walk.wiring_of(draft, linked, problem, edit budget)
  } else {
    draft.sketch()
  }

  // Its names can make it larger than its estimate. A smaller one was returned by an earlier pass.
  size = wiring.size()
  if walk.puts_off(size) or size < walk.size { return none }

  if walk.target.drops_copies
      and not walk.add_if_new(wiring, has_sharing: graph is not none, edit budget) {
    return none
  }

  Completion { wiring, bindings: draft.bindings }
}

// Takes the next hole from the draft, and returns it with the ways to begin filling it.
fn Searcher.next_choice(
  edit self,
  edit draft: Draft,
  graph: read Graph?,
  has_values_first: Bool,
  edit budget: Budget,
) -> (Hole, List<Opening>)? {
  linked = graph else {
    hole = try draft.take_hole()
    return (hole, @toolbox.openings(hole, draft.bindings, has_values_first))
  }

  var hole = try take_hole_if_shared(edit draft, linked, edit budget)
  reuses = reuses_for(hole, linked, draft.bindings)

  // Anything else would be padded or build a call twice, and it can take very long to find that
  // out.
  if @estimator.has_one_way(hole.goal, draft.bindings, edit budget) {
    hole.may_open = false
    ready =
      reuses.filter(opening => is_ready_for(hole, opening, linked, draft.bindings, edit budget))
    if not ready.is_empty() { return (hole, ready) }
  }

  (hole, @toolbox.openings(hole, draft.bindings, has_values_first) + reuses)
}

// Leaves a size to a later pass, if it's too large for this one.
fn Walk.puts_off(edit self, size: Int) -> Bool {
  if size > @size { @next_size = min(@next_size else size, size) }
  size > @size
}

// Drops a draft for a reason that may not apply where one of its arms comes up again.
fn Walk.refuse(edit self) -> Completion? {
  @attempts.spoil_all()
  none
}

// Notes that the next tasks are the ways to fill a hole, which has been taken from `rest`.
fn Walk.turn_to(edit self, hole: Hole, rest: Frozen<Draft>) {
  @attempts.spoil_those_without(hole)

  // A hole that was put off has only some of its ways left.
  if hole.goal.role is :arm and not hole.is_put_off {
    @attempts.begin(rest, hole)
    @stack.push(:end_attempt)
  }
}

// Returns false if an earlier wiring was the same, apart from its names or the order of its
// unpackings.
fn Walk.add_if_new(edit self, wiring: Expression, has_sharing: Bool, edit budget: Budget) -> Bool {
  if wiring.count(node => node is :unpack(_, _)) > 1 and not @unordered.add(unordered_key(wiring)) {
    return false
  }

  // Where a name settles an open type, the wiring without it may keep the rules as well.
  not has_sharing or @spellings.add(wiring, edit budget)
}

fn Walk.wiring_of(
  self,
  draft: Draft,
  graph: Graph,
  problem: Problem,
  edit budget: Budget,
) -> Expression? {
  // A call whose type is left open isn't shareable. Another draft has a copy in place of each
  // reuse.
  if graph.reused.any(slot => graph.vertices[slot].verdict is not :yes) { return none }
  if @target.asks_checker {
    return finished(graph, problem, draft.components_among(@single_use), edit budget)
  }

  // The draft's own types have to do.
  lay_out(graph, 0, graph.calls_that_are(:yes), edit budget).expression
}

// Filling holes only adds uses, so a draft that overuses an input can't be mended.
fn overuses(draft: Draft, single_use: Set<Text>) -> Bool {
  inputs = draft.components_among(single_use)
  not inputs.is_empty() and not usage.allows(draft.sketch(), inputs, types: none)
}

// Tests all of the single-use rules, taking each type to be shareable that could turn out to be.
fn overuses_if_shared(
  draft: Draft,
  graph: Graph,
  problem: Problem,
  single_use: Set<Text>,
  edit budget: Budget,
) -> Bool {
  inputs = draft.components_among(single_use)
  if inputs.is_empty() { return false }

  sketch = sketch_of(draft, graph, 0, edit budget)
  not usage.allows(sketch, inputs, typing.types_in_sketch(problem, sketch, edit budget))
}

// Filling holes never takes a function out of a type, so this can't be mended either. It goes by
// the checker's types, since the draft's own may have a function that's only part of a guess.
fn hands_on_function(
  draft: Draft,
  problem: Problem,
  single_use: Set<Text>,
  edit budget: Budget,
) -> Bool {
  inputs = draft.components_among(single_use)
  if inputs.is_empty() { return false }

  // Inference costs steps, so it's skipped for the many drafts that plainly keep the rule.
  if not draft.function_arguments().any(argument => may_mention_single_use(argument, single_use)) {
    return false
  }

  sketch = draft.sketch()
  not usage.allows(sketch, inputs, typing.types_in_sketch(problem, sketch, edit budget))
}

// Any variable might be single-use. A function that the wiring builds can't mention a single-use
// name from outside it, since `overuses` has already refused that.
fn may_mention_single_use(argument: Expression, single_use: Set<Text>) -> Bool {
  argument is not :function(_, _)
    and argument.count(
      node => node is :variable(_) or (node is :component(name) and single_use.has(name))
    ) > 0
}
