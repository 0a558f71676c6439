// A draft has each shareable call just once, even if several arms need it. Every other hole that
// wants that result points to it, and the layout decides where to write it.

import ../budget { Budget }
import ../estimate/outline { Outline }
import ../search/draft { Draft, Hole }
import ../search/moves { Opening }
import ../terms { Bindings, Term }
import ./draft_graph { DraftGraph }

// Whether the draft already has a shareable call of the type that a hole wants.
type Supply = absent | complete | unfinished

// Removes the hole that should be filled next. One that could reuse a call waits for the others in
// its block. By then the draft's size is nearly known, which rules out most ways to build a second
// call.
pub fn take_hole_if_shared(edit draft: Draft, graph: DraftGraph, edit budget: Budget) -> Hole? {
  vagueness = draft.holes.map(hole => hole.vagueness(draft.bindings))
  least = try vagueness.min()
  ready = List.filled_by(vagueness.size, at => Size(at)).filter(at => vagueness[at] == least)
  budget.spend(draft.size())
  supplies = supplies_for(draft, graph)
  scopes = draft.holes.map(hole => graph.vertices[hole.slot].scope)
  newest = scopes[ready[ready.size - 1]].value

  // The holes around a block go first, since until then a split's arms can't be estimated apart.
  outer = ready.filter(at => {
    scope = scopes[at].value
    scope.size < newest.size and scope == newest[..scope.size]
  })

  candidates = if outer.is_empty() { ready.filter(at => scopes[at].value == newest) } else { outer }
  draft.take_hole_at(try candidates.min_by(at => (Int(supplies[at]), -at)))
}

// Returns the supply for each hole.
fn supplies_for(draft: Draft, graph: DraftGraph) -> List<Supply> {
  var by_outline = Map<Outline, List<Size>>()
  for slot, vertex in graph.vertices {
    if vertex.verdict is :yes and vertex.shareable_result() is some(result) {
      by_outline.get_or_insert(Outline.of(result, draft.bindings), []).push(slot)
    }
  }

  draft.holes.map(hole => {
    calls = by_outline.get(Outline.of(hole.goal.wanted, draft.bindings)) else return Supply.absent
    if calls.any(call => graph.is_complete(call)) { return :complete }
    if calls.all(call => graph.encloses(call, hole.slot)) { :absent } else { :unfinished }
  })
}

// Returns the ways to fill a hole with a result that the draft already has, or to take one apart.
pub fn reuses_for(hole: Hole, graph: DraftGraph, bindings: Bindings) -> List<Opening> {
  var openings = List<Opening>()
  if hole.is_put_off { return openings }

  scope = graph.vertices[hole.slot].scope.value
  waits = graph.waiting_for(hole.slot)
  for slot, vertex in graph.vertices {
    result = vertex.shareable_result() else continue
    if not waits[slot]
        and vertex.needs.all(block => scope.has(block))
        and may_lead_to(bindings.follow(result), bindings.follow(hole.goal.wanted)) {
      openings.push(:reuse(slot, result))
    }
  }

  openings
}

// Whether an opening reuses a call that's complete, is shareable and has just the hole's type.
pub fn is_ready_for(
  hole: Hole,
  opening: Opening,
  graph: DraftGraph,
  bindings: Bindings,
  edit budget: Budget,
) -> Bool {
  opening is :reuse(slot, result)
    and graph.vertices[slot].verdict is :yes
    and graph.is_complete(slot)
    and bindings.are_same(result, hole.goal.wanted, edit budget)
}

fn may_lead_to(result: Term, wanted: Term) -> Bool {
  (:known(given), :known(needed)) = (result, wanted) else return true
  given.head == needed.head or given.head is :pair | :variant(_)
}
