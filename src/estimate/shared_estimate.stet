// The estimate for a draft whose holes may share calls. Finding the smallest shared wiring is hard
// in general, so what's inside shareable values gets the better of two rough bounds. One follows
// the longest chain of them, and the other adds up those that every route needs.

part of estimate

fn Estimator.least_size_if_shared(
  edit self,
  draft: Draft,
  graph: DraftGraph,
  edit budget: Budget,
) -> Int? {
  var needs = Map<Size, Need>()
  for hole in draft.holes {
    estimate = try @estimate(hole.goal, draft.bindings, edit budget)
    needs[hole.slot] = Need { hole, estimate }
  }

  tally = Tally.of(graph, edit budget)
  outlines = @outlines_of_calls(graph, draft.bindings)
  var hoisted = Ledger.of(tally.hoisted, outlines, edit budget)

  // The chains of the regions inside functions don't add up, as they may be hoisted and overlap.
  var total = tally.size, unavoidable_in_functions = 0, chain_in_functions = 0
  for region in tally.regions {
    var own = Ledger.of(region.calls, outlines, edit budget)
    var unavoidable = 0
    for slot in region.holes {
      need = needs[slot]
      outside = region.function.map(function => {
        variables =
          need.hole.goal.scope.variables.first_items(graph.vertices[function].scope.value.size)
        @costs.table_for(variables, draft.bindings, edit budget)
      })

      total += need.estimate.extent.unshared - 1
      unavoidable += @unavoidable_nodes(need, outside, graph, edit own, edit hoisted, edit budget)
    }

    chain = longest_chain(tally, region, needs, graph, over: unavoidable, edit budget)
    if region.function is none {
      total += chain
    } else {
      unavoidable_in_functions += unavoidable
      chain_in_functions = max(chain_in_functions, chain)
    }
  }

  total + max(unavoidable_in_functions, chain_in_functions)
}

data Need { hole: read Hole, estimate: Estimate }

// Returns the most nodes that one hole is sure to add inside shareable calls, or `over` if that's
// more.
fn longest_chain(
  tally: Tally,
  region: Region,
  needs: Map<Size, Need>,
  graph: DraftGraph,
  over: Int,
  edit budget: Budget,
) -> Int {
  var longest = over
  for slot in region.holes {
    length = needs[slot].estimate.extent.inside_calls()
    if length <= longest { continue }
    spared = tally.nodes_to_spare(region, slot, graph, edit budget) else continue
    longest = max(longest, length - spared)
  }

  longest
}

// The calls that some holes could reuse, and what those holes have been charged for so far.
data Ledger {
  // The slots of the calls with each exact outline, and whether their names are paid for.
  exact: Map<Size, List<(Size, Bool)>> = Map(),
  vague: Set<Size> = Set(),
  // The outlines that have been counted once, and those that have been counted again.
  made: Set<Size> = Set(),
  reused: Set<Size> = Set(),
}

// The id of the outline of a call's result.
pub data CallOutline { id: Size, is_exact: Bool }

// Returns one for each call that is shareable, or could turn out to be, by its slot.
pub fn Estimator.outlines_of_calls(
  edit self,
  graph: DraftGraph,
  bindings: Bindings,
) -> Map<Size, CallOutline> {
  var outlines = Map<Size, CallOutline>()
  for slot, vertex in graph.vertices {
    outline = Outline.of(vertex.shareable_result() else continue, bindings)
    outlines[slot] = CallOutline { id: @costs.map.id_of(outline), is_exact: outline.is_exact() }
  }

  outlines
}

fn Ledger.of(calls: Calls, outlines: Map<Size, CallOutline>, edit budget: Budget) -> Ledger {
  budget.spend(calls.size)
  var ledger = Ledger {}
  for slot, is_paid_for in calls {
    CallOutline { id, is_exact } = outlines[slot]
    if is_exact {
      ledger.exact.get_or_insert(id, []).push((slot, is_paid_for))
    } else {
      ledger.vague.put(id)
    }
  }

  ledger
}

// Says of each call that a hole might reuse for this outline whether its name may be paid for.
fn Ledger.offers(self, id: Size, hole: Size, graph: DraftGraph, map: RouteMap) -> List<Bool> {
  if @vague.any(call => map.outline(call).may_be(map.outline(id))) { return [true] }
  calls = @exact.get(id) else return []
  calls.filter(call => not graph.encloses(call.0, hole)).map(call => call.1)
}

// Adds up the shareable values that a hole can't do without, and the names of those that are needed
// again. If its region is inside a function, `outside` is the table for the scope around that.
fn Estimator.unavoidable_nodes(
  edit self,
  need: Need,
  outside: Size?,
  graph: DraftGraph,
  edit own: Ledger,
  edit hoisted: Ledger,
  edit budget: Budget,
) -> Int {
  var pending = List.filled(1, need.estimate.id), total = 0
  while pending.pop() is some(id) {
    budget.spend(1 + own.vague.size + hoisted.vague.size)
    core = @core_of(need.estimate.table, id, edit budget)
    if core.verdict is :no and (own.made.add(id) or own.reused.add(id)) {
      pending.extend(core.needs)
    }

    if core.verdict is not :yes { continue }

    is_hoisted = outside is some(table) and @costs.extent_of(table, id, edit budget) is not none
    var offers = own.offers(id, need.hole.slot, graph, @costs.map)
    if is_hoisted {
      offers.append(hoisted.offers(id, need.hole.slot, graph, @costs.map))
    }

    edit ledger = if is_hoisted { hoisted } else { own }
    if offers.is_empty() and ledger.made.add(id) {
      total += core.own - 1
      pending.extend(core.needs)
    } else if not offers.has(true) and ledger.reused.add(id) {
      total += cost_of_reuse(core.own - 1)
    }
  }

  total
}
