// Finds wirings from the smallest up, by a depth-first pass over the drafts for each size in turn.

part walk

import ../budget { Budget, OutOfSteps }
import ../estimate/estimate { Estimator }
import ../expression { Expression }
import ../problem { Problem }
import ../sharing/draft_graph { DraftGraph }
import ../sharing/finishing { finished }
import ../sharing/layout { lay_out }
import ../sharing/reuse { is_ready_for, reuses_for, take_hole_if_shared }
import ../terms { Bindings }
import ./attempts { Attempts }
import ./copies { Copies }
import ./draft { Draft, Goal, Hole }
import ./moves { Opening, Toolbox }
import ./pruning { Pruner, Ruling }
import ./target { Target }

pub type Positive = Int where it >= 1

// A type can have endless wirings, and with generics no search can always tell that it has none.
pub data Limits {
  max_wirings: Positive = 10,
  // As counted by `Expression.size`.
  max_size: Positive = 100,
  // Steps count work and not time, so the same call always has the same outcome.
  max_steps: Positive = 20_000_000,
}

// Why a search ended. Either it had nothing left to try, or it reached the limit of this name.
pub type Ending = exhausted | max_wirings | max_size | max_steps

pub data Found { wirings: List<Expression>, ending: Ending }

pub type Searcher { pub readonly toolbox: Toolbox, estimator: Estimator }

pub fn Searcher.new(problem: Problem) -> Searcher {
  toolbox = Toolbox.of(problem)
  Searcher { estimator: Estimator.new(toolbox.catalog, problem), toolbox }
}

pub spec fn is_smallest_first(wirings: [Expression]) -> Bool {
  every later in 0..wirings.size {
    every earlier in 0..later { wirings[earlier].size() <= wirings[later].size() }
  }
}

pub spec fn are_distinct(wirings: [Expression]) -> Bool {
  every later in 0..wirings.size {
    every earlier in 0..later { wirings[earlier] != wirings[later] }
  }
}

pub fn Searcher.smallest(edit self, limits: Limits) -> Found {
  claim is_smallest_first(result.wirings) and are_distinct(result.wirings)
  claim result.wirings.size <= limits.max_wirings
  claim (result.ending is :max_wirings) == (result.wirings.size == limits.max_wirings)
  claim every wiring in result.wirings { wiring.size() <= limits.max_size }

  start = Draft.new(Goal { wanted: @toolbox.problem.wanted }, Bindings.new())
  var budget = Budget.new(limits.max_steps), wirings = List<Expression>(), seen = Set<Expression>()
  var walk = Walk {
    start,
    target: :whole_wiring,
    single_use: @toolbox.problem.single_use,
    required: @toolbox.problem.required,
    max_size: limits.max_size,
    copies: Copies.new(@toolbox.problem),
  }

  while wirings.size < limits.max_wirings {
    invariant every earlier in wirings { seen.has(earlier) and earlier.size() <= walk.size }

    wiring =
      (@next(edit walk, edit budget) catch ending { return Found { wirings, ending } }).wiring

    // Two guesses at a generic result's type can lead to the same expression.
    if seen.add(wiring) { wirings.push(wiring) }
  }

  Found { wirings, ending: :max_wirings }
}

// A finished draft.
pub data Completion { wiring: Expression, bindings: Bindings }

// Returns the smallest way to meet a goal with all of the required components, as if every input
// were reusable.
pub fn Searcher.complete(
  edit self,
  goal: Goal,
  bindings: Bindings,
  required: Set<Text>,
  max_size: Positive,
  edit budget: Budget,
) -> Completion fails Ending {
  is_whole = goal.wanted == @toolbox.problem.wanted and goal.scope.variables.is_empty()
  var walk = Walk {
    start: Draft.new(goal, bindings),
    target: if is_whole { :whole_wiring } else { :need_of_stall },
    single_use: Set(),
    required,
    max_size,
    copies: Copies.new(@toolbox.problem),
  }

  @next(edit walk, edit budget)
}

// Finishes the next draft.
fn Searcher.next(edit self, edit walk: Walk, edit budget: Budget) -> Completion fails Ending {
  claim walk.size >= old walk.size and walk.max_size == old walk.max_size
  claim if succeeds { result.wiring.size() == walk.size }
  claim never fails :max_wirings

  loop {
    while walk.stack.pop() is some(task) {
      complete = @perform(task, edit walk, edit budget) catch OutOfSteps(_) { fail :max_steps }
      if complete is some(found) { return found }
    }

    size = walk.next_size.take() else fail :exhausted
    if size > walk.max_size { fail :max_size }
    walk.size = size
    walk.stack.push(:visit(walk.start))
  }
}

fn Searcher.perform(
  edit self,
  take task: Task,
  edit walk: Walk,
  edit budget: Budget,
) -> Completion? {
  match take task {
    :visit(draft) => @visit(draft, edit walk, edit budget)
    :extend(draft, hole, opening) => {
      var drafts = @toolbox.moves(draft.value, hole, opening, edit budget)
      while drafts.pop() is some(extended) { walk.stack.push(:visit(extended)) }
      none
    }
    :end_attempt => {
      if walk.attempts.end() is some(attempt) { @estimator.learn_from(attempt, edit budget) }
      none
    }
  }
}

// Drops a draft, puts it off or plans the ways to extend it. One with no holes is returned, if this
// pass is looking for it.
fn Searcher.visit(
  edit self,
  take draft: Draft,
  edit walk: Walk,
  edit budget: Budget,
) -> Completion? {
  claim walk.size == old walk.size and walk.max_size == old walk.max_size
  claim if succeeds and result is some(found) { found.wiring.size() == walk.size }

  budget.spend(draft.size())
  walk.attempts.spoil_those_filled_in(draft)
  if @toolbox.problem.shareable.is_empty() {
    @visit_plain(draft, edit walk, edit budget)
  } else {
    @visit_shared(draft, edit walk, edit budget)
  }
}

fn Searcher.visit_plain(
  edit self,
  take draft: Draft,
  edit walk: Walk,
  edit budget: Budget,
) -> Completion? {
  claim walk.size == old walk.size and walk.max_size == old walk.max_size
  claim if succeeds and result is some(found) { found.wiring.size() == walk.size }

  ruling = walk.pruner(@toolbox.problem).rule_on_plain(edit draft, edit @estimator, edit budget)
  walk.attempts.note(ruling)
  if not walk.keeps(ruling) { return none }

  hole = draft.take_hole() else return walk.accept(draft.sketch(), draft.bindings, edit budget)
  openings = @toolbox.openings(hole, draft.bindings, walk.target.has_values_first)
  walk.plan(draft, hole, openings, edit budget)
  none
}

fn Searcher.visit_shared(
  edit self,
  take draft: Draft,
  edit walk: Walk,
  edit budget: Budget,
) -> Completion? {
  claim walk.size == old walk.size and walk.max_size == old walk.max_size
  claim if succeeds and result is some(found) { found.wiring.size() == walk.size }

  problem = @toolbox.problem
  graph = try DraftGraph.of(draft, problem.shareable, edit budget)
  ruling = walk.pruner(problem).rule_on_shared(edit draft, graph, edit @estimator, edit budget)
  walk.attempts.note_if_shared(ruling, draft, graph, edit @estimator, edit budget)
  if not walk.keeps(ruling) { return none }

  var hole = take_hole_if_shared(edit draft, graph, edit budget) else {
    wiring = try walk.wiring_of(draft, graph, problem, edit budget)
    return walk.accept(wiring, draft.bindings, edit budget)
  }

  openings = @openings_if_shared(edit hole, draft.bindings, graph, walk.target, edit budget)
  walk.plan(draft, hole, openings, edit budget)
  none
}

// Returns the ways to begin filling a hole, and notes in the hole if it needn't open a value.
fn Searcher.openings_if_shared(
  edit self,
  edit hole: Hole,
  bindings: Bindings,
  graph: DraftGraph,
  target: Target,
  edit budget: Budget,
) -> List<Opening> {
  reuses = reuses_for(hole, graph, bindings)

  // Anything else would be padded or build a call twice, and it can take very long to find that
  // out.
  if @estimator.has_one_way(hole.goal, bindings, edit budget) {
    hole.may_open = false
    ready = reuses.filter(opening => is_ready_for(hole, opening, graph, bindings, edit budget))
    if not ready.is_empty() { return ready }
  }

  @toolbox.openings(hole, bindings, target.has_values_first) + reuses
}
