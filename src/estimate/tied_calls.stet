// A shareable type is tied if there's just one call that makes it, and that call has to stand
// inside a split or an unpacking that isn't open yet. Two holes that both need it would each have
// to make that call. Seeing this early matters, as the wiring that shares the call can be twice as
// large.
//
// Like `Core`, this follows the path on which each split takes its first case.

part of estimate

// Whether two holes of one scope need the same tied call, or one would make it inside a function.
pub fn Estimator.repeats_a_tied_call(
  edit self,
  draft: Draft,
  graph: Graph,
  edit budget: Budget,
) -> Bool {
  has_parts = @costs.map.catalog.has_plain_parts
  holes = draft.holes.filter(
    hole => has_parts or hole.goal.scope.variables.any(term => {
      draft.bindings.follow(term) is :known(shape) and shape.head is :pair | :variant(_) | :function
    })
  )

  if holes.is_empty() or draft.has_guess { return false }

  calls = outlines_of_calls(graph, draft.bindings, edit @costs.map)
  if calls.any((_, call) => not call.is_exact) { return false }

  var needed = Map<List<Size>, Set<Size>>()
  for hole in holes {
    // What's inside a call that the hole could reuse may be shared already.
    scope = graph.vertices[hole.slot].scope.value
    var seen = Set.of(calls.filter_map((slot, call) => {
      if graph.vertices[slot].needs.all(block => scope.has(block)) { call.id } else { none }
    }))

    edit earlier = needed.get_or_insert(scope, Set())
    if @repeats_at(hole, draft.bindings, graph, earlier, edit seen, edit budget) { return true }
    earlier.add_all(seen)
  }

  false
}

// Goes through the outlines that a hole can't do without, and adds them to `seen`. `earlier` has
// those of the other holes in its scope.
fn Estimator.repeats_at(
  edit self,
  hole: Hole,
  bindings: Bindings,
  graph: Graph,
  earlier: Set<Size>,
  edit seen: Set<Size>,
  edit budget: Budget,
) -> Bool {
  variables = hole.goal.scope.variables
  Estimate { table, id, .. } = @estimate(hole.goal, bindings, edit budget) else return false
  if not @costs.counts_each_of(table, variables) { return false }

  // Each outline is beside the function that it can't leave, if any.
  var pending = List.filled(1, (id, graph.function_holding(hole.slot)))
  while pending.pop() is some((need, holder)) {
    budget.spend()
    if not @costs.map.outline(need).is_exact() or not seen.add(need) { continue }
    core = @cores.get(table, need, edit @costs, edit budget)
    if core.has_circle { continue }
    if @one_way.is_tied(table, core.value, edit @costs, edit budget) {
      if earlier.has(need) { return true }

      // If it could be made outside the function, it needs none of the parameters.
      function = holder else continue
      outside = @costs.table_for(
        variables.first_items(graph.vertices[function].scope.value.size),
        bindings,
        edit budget,
      )
      if @costs.costs_of(outside, need, edit budget).first is not none { return true }
    } else if core.verdict is :no {
      pending.extend(core.needs.map(inner => (inner, holder)))
    } else if not earlier.has(need) {
      pending.extend(core.needs.map(inner => (inner, none)))
    }
  }

  false
}
