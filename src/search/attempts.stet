// A pass that fails to fill an arm shows how large that arm has to be. Splitting n values in
// another order leads to the same arms again, so remembering that leaves 2^n of them to try in
// place of n!.

import ../budget { Budget }
import ../estimate/estimate { Estimator }
import ../estimate/extent { Extent }
import ../sharing/draft_graph { DraftGraph }
import ./draft { Draft, Hole }
import ./pruning { Ruling }

// The search through the ways to fill one arm. `rest` is the draft that its hole was taken from.
pub data Attempt {
  rest: Frozen<Draft>,
  hole: Hole,
  // The least size that a draft could have, among those that were put off. It's none if none were.
  least: Extent? = none,
}

// The attempts that are under way, outermost first. One that's spoiled can't show anything, and is
// none.
pub type Attempts { open: List<Attempt?> = [] }

pub fn Attempts.new() -> Attempts { Attempts {} }

pub fn Attempts.begin(edit self, take rest: Frozen<Draft>, take hole: Hole) {
  @open.push(Attempt { rest, hole })
}

pub fn Attempts.end(edit self) -> Attempt? { @open.pop() else panic("each attempt ends once") }

// A lesson is used wherever its arm comes up again, so an attempt only stands while each draft is
// dropped for a reason that would apply there too. A useless draft never had the smallest arm. But
// a refused one may have, and only failed because of what the rest of the wiring uses.
pub fn Attempts.note(edit self, ruling: Ruling) {
  match ruling {
    :kept | :useless => {}
    :too_large(size) => @note_put_off(Extent.of(size))
    :too_large_with_required(_) | :refused => @spoil_all()
  }
}

// The same, for a draft whose holes may share calls.
pub fn Attempts.note_if_shared(
  edit self,
  ruling: Ruling,
  draft: Draft,
  graph: DraftGraph,
  edit estimator: Estimator,
  edit budget: Budget,
) {
  // What an arm costs then depends on the calls that it shares with the rest of the draft.
  if ruling is not :useless and graph.has_shareable_call() { return @spoil_all() }
  if ruling is not :too_large(_) { return @note(ruling) }

  // The ruling's size only holds for this draft. One that holds anywhere costs steps.
  if @open.all(attempt => attempt is none) { return }
  if estimator.extent_of(draft, edit budget) is some(extent) { @note_put_off(extent) }
}

fn Attempts.note_put_off(edit self, size: Extent) {
  for edit entry in @open {
    if edit entry is some(attempt) { attempt.least = (attempt.least else size).min(size) }
  }
}

fn Attempts.spoil_all(edit self) { @spoil_where(_ => true) }

pub fn Attempts.spoil_those_filled_in(edit self, draft: Draft) {
  @spoil_where(attempt => draft.holes.size <= attempt.rest.holes.size)
}

// Once the search turns to a hole outside an arm, a dead end may be that hole's fault.
pub fn Attempts.spoil_those_without(edit self, hole: Hole) {
  @spoil_where(attempt => hole.slot < attempt.rest.size())
}

fn Attempts.spoil_where(edit self, is_spoiled: fn(Attempt) -> Bool) {
  for edit entry in @open {
    if entry is some(attempt) and is_spoiled(attempt) { entry = none }
  }
}
