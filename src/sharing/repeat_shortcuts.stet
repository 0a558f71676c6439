// Recognizes drafts that `repeats_a_call` in repeat_rule.stet is sure to refuse, however their
// holes are filled. Nothing here decides the rule. Missing such a draft only costs time, but
// dropping any other loses wirings.

import ../budget { Budget }
import ../estimate/estimate { Estimate, Estimator }
import ../problem { Problem }
import ../search/draft { Draft, Hole }
import ../terms { Bindings }
import ./draft_graph { DraftGraph, Vertex }

pub fn is_sure_to_repeat(
  draft: Draft,
  graph: DraftGraph,
  problem: Problem,
  edit estimator: Estimator,
  edit budget: Budget,
) -> Bool {
  // The checker's types can be more open than those that come from a guess.
  if draft.has_guess { return false }

  built_calls_repeat(draft, graph, problem, edit budget)
    or holes_would_repeat(draft, graph, edit estimator, edit budget)
}

// Whether the calls on payloads and parts that are already complete break the rule.
fn built_calls_repeat(
  draft: Draft,
  graph: DraftGraph,
  problem: Problem,
  edit budget: Budget,
) -> Bool {
  calls = graph.order.filter(slot => {
    vertex = graph.vertices[slot]
    vertex.verdict is :yes
      and vertex.is_complete
      and vertex.needs.any(block => graph.subject_of(block) is not none)
  })

  if calls.any(slot => is_stranded(graph, slot, edit budget)) { return true }

  twins = Twins { graph, bindings: draft.bindings, problem }
  for later, slot in calls {
    for earlier in calls[..later] {
      if twins.are_same(earlier, slot, edit budget) and graph.share_a_path(earlier, slot) {
        return true
      }
    }
  }

  false
}

// Whether a call is held inside a function by a payload or a part, and needs none of the
// parameters.
fn is_stranded(graph: DraftGraph, call: Size, edit budget: Budget) -> Bool {
  innermost = graph.vertices[call].needs.last() else return false
  function = graph.vertices[innermost].function else return false
  var blocks = Set.of(graph.vertices[call].needs), next = 0
  while next < blocks.size {
    budget.spend()
    block = blocks.key_at(next)
    next += 1
    if not graph.encloses(function, block) { continue }

    // A block with no subject binds the parameters, and a subject with holes may yet use them.
    subject = graph.subject_of(block) else return false
    if not graph.is_complete(subject) { return false }
    blocks.extend(graph.vertices[subject].needs)
  }

  not graph.may_leave(call, function)
}

data Twins { graph: read DraftGraph, bindings: read Bindings, problem: read Problem }

// Whether two complete nodes are sure to be the same value.
fn Twins.are_same(self, left: Size, right: Size, edit budget: Budget) -> Bool {
  if left == right { return true }
  if not @are_alike(left, right, edit budget) { return false }
  match (@graph.vertices[left].node?.form, @graph.vertices[right].node?.form) {
    (some(:call(a)), some(:call(b))) => @bindings.are_same(a.output(), b.output(), edit budget)
    (some(:component(name)), _) => @problem.components[name].unknown_count == 0
    else => true
  }
}

// Whether they're written alike, taking the payloads and parts of the same value to be alike.
// allow(may-not-terminate): Each call spends from the budget.
fn Twins.are_alike(self, left: Size, right: Size, edit budget: Budget) -> Bool {
  budget.spend()
  graph = @graph
  (a, b) = (graph.vertices[left], graph.vertices[right])
  (some(first), some(second)) = (a.node, b.node) else return false
  if left == right { return true }
  match (first.form, second.form) {
    (:variable(p), :variable(q)) => {
      ((block, offset), (other, other_offset)) = (a.binding_of(p), b.binding_of(q))
      if offset != other_offset { return false }
      if block == other { return true }
      (some(subject), some(twin)) =
        (graph.subject_of(block), graph.subject_of(other)) else return false
      graph.position_of(block) == graph.position_of(other) and @are_same(subject, twin, edit budget)
    }
    (:call(_), :call(_)) => @have_alike_children(a, b, edit budget)
    else => first.form == second.form and @have_alike_children(a, b, edit budget)
  }
}

fn Twins.have_alike_children(self, a: Vertex, b: Vertex, edit budget: Budget) -> Bool {
  if a.children.size != b.children.size { return false }
  for index, child in a.children {
    if not @are_alike(child, b.children[index], edit budget) { return false }
  }

  true
}

// Whether two holes of one scope would each have to make the same tied call, or one would make it
// inside a function. A tied call can only stand in a split or an unpacking that isn't open yet.
// Seeing this early matters, as the wiring that shares the call can be twice as large.
//
// Like `Core`, this follows the path on which each split takes its first case.
fn holes_would_repeat(
  draft: Draft,
  graph: DraftGraph,
  edit estimator: Estimator,
  edit budget: Budget,
) -> Bool {
  has_parts = estimator.costs.map.catalog.has_plain_parts
  holes = draft.holes.filter(
    hole => has_parts or hole.goal.scope.variables.any(term => {
      draft.bindings.follow(term) is :known(shape) and shape.head is :pair | :variant(_) | :function
    })
  )

  if holes.is_empty() { return false }

  calls = estimator.outlines_of_calls(graph, draft.bindings)
  if calls.any((_, call) => not call.is_exact) { return false }

  var needed = Map<List<Size>, Set<Size>>()
  for hole in holes {
    // What's inside a call that the hole could reuse may be shared already.
    scope = graph.vertices[hole.slot].scope.value
    var seen = Set.of(calls.filter_map((slot, call) => {
      if graph.vertices[slot].needs.all(block => scope.has(block)) { call.id } else { none }
    }))

    edit earlier = needed.get_or_insert(scope, Set())
    if hole_would_repeat(
      hole,
      draft.bindings,
      graph,
      earlier,
      edit seen,
      edit estimator,
      edit budget,
    ) {
      return true
    }

    earlier.add_all(seen)
  }

  false
}

// Goes through the outlines that a hole can't do without, and adds them to `seen`. `earlier` has
// those of the other holes in its scope.
fn hole_would_repeat(
  hole: Hole,
  bindings: Bindings,
  graph: DraftGraph,
  earlier: Set<Size>,
  edit seen: Set<Size>,
  edit estimator: Estimator,
  edit budget: Budget,
) -> Bool {
  variables = hole.goal.scope.variables
  Estimate { table, id, .. } =
    estimator.estimate(hole.goal, bindings, edit budget) else return false
  if not estimator.costs.counts_each_of(table, variables) { return false }

  // Each outline is beside the function that it can't leave, if any.
  var pending = List.filled(1, (id, graph.function_holding(hole.slot)))
  while pending.pop() is some((need, holder)) {
    budget.spend()
    if not estimator.costs.map.outline(need).is_exact() or not seen.add(need) { continue }
    core = estimator.core_of(table, need, edit budget)
    if core.has_circle { continue }
    if estimator.is_tied(table, core.value, edit budget) {
      if earlier.has(need) { return true }

      // If it could be made outside the function, it needs none of the parameters.
      function = holder else continue
      outside = estimator.costs.table_for(
        variables.first_items(graph.vertices[function].scope.value.size),
        bindings,
        edit budget,
      )
      if estimator.costs.costs_of(outside, need, edit budget).first is not none { return true }
    } else if core.verdict is :no {
      pending.extend(core.needs.map(inner => (inner, holder)))
    } else if not earlier.has(need) {
      pending.extend(core.needs.map(inner => (inner, none)))
    }
  }

  false
}
