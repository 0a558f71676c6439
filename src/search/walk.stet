// The state of one search, and the books that it keeps from pass to pass.

part of search

// An opening's moves are only made when their turn comes, since one hole can have millions in all.
type Task = visit(Draft) | extend(Frozen<Draft>, Hole, Opening) | end_attempt

// A position among the ways to complete `start`.
type Walk {
  start: Draft,
  target: Target,
  single_use: Set<Text>,
  required: Set<Text>,
  max_size: Positive,
  // The size that the current pass is looking for, and what it has yet to do.
  size: Int = 0,
  stack: List<Task> = [],
  // The least size that a draft could have, among those that were too large for this pass.
  next_size: Int? = 1,
  attempts: Attempts = Attempts.new(),
  copies: Copies,
}
  claim @size <= @max_size
  claim if @next_size is some(next) { next > @size }

fn Walk.pruner(self, problem: Problem) -> Pruner {
  Pruner { problem, target: @target, single_use: @single_use, required: @required, size: @size }
}

// Whether this pass carries on with a draft. One that's only too large is left to a later pass.
fn Walk.keeps(edit self, ruling: Ruling) -> Bool {
  if ruling is :too_large(size) | :too_large_with_required(size) { @put_off(size) }
  ruling is :kept
}

// Makes sure of a later pass for a size that's too large for this one.
fn Walk.put_off(edit self, size: Int) {
  require size > @size

  @next_size = min(@next_size else size, size)
}

// Makes the next tasks the ways to fill a hole, which has been taken from the draft.
fn Walk.plan(edit self, take draft: Draft, hole: Hole, openings: [Opening], edit budget: Budget) {
  budget.spend(openings.size)
  rest = Frozen.of(draft)
  @attempts.spoil_those_without(hole)

  // A hole that was put off has only some of its ways left.
  if hole.goal.role is :arm and not hole.is_put_off {
    @attempts.begin(rest, hole)
    @stack.push(:end_attempt)
  }

  for opening in reverse openings { @stack.push(:extend(rest, hole, opening)) }
}

// Writes out a draft that has no holes, or returns none if that can't be done within the rules.
fn Walk.wiring_of(
  self,
  draft: Draft,
  graph: DraftGraph,
  problem: Problem,
  edit budget: Budget,
) -> Expression? {
  // A call whose type is left open isn't shareable. Another draft has a copy in place of each
  // reuse.
  if graph.reused.any(slot => graph.vertices[slot].verdict is not :yes) { return none }
  if @target.asks_checker {
    return finished(graph, problem, draft.components_among(@single_use), edit budget)
  }

  // The draft's own types have to do.
  lay_out(graph, 0, graph.calls_that_are(:yes), edit budget).expression
}

// Returns a finished wiring if it has this pass's size, and isn't a copy of an earlier one.
fn Walk.accept(
  edit self,
  take wiring: Expression,
  bindings: Bindings,
  edit budget: Budget,
) -> Completion? {
  claim @size == old @size and @max_size == old @max_size
  claim if succeeds and result is some(found) { found.wiring.size() == @size }

  // Its names can make it larger than its estimate. A smaller one was returned by an earlier pass.
  size = wiring.size()
  if size > @size { @put_off(size) }
  if size != @size { return none }
  if @target.drops_copies and not @copies.add_if_new(wiring, edit budget) { return none }
  Completion { wiring, bindings }
}
