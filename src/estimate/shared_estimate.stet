// The estimate for a draft whose holes may share calls. Finding the smallest shared wiring is hard
// in general, so what's inside shareable values gets the better of two rough bounds. One follows
// the longest chain of them, and the other adds up those that every route needs.

part of estimate

// What every route to an outline has in common, if each split takes its first case.
data Core {
  verdict: Verdict,
  // The fewest nodes that a route takes, if each shareable value that it needs is just one.
  own: Int,
  needs: List<Size>,
  // How many routes that's about, and whether others were left out for going in a circle.
  route_count: Int,
  has_circle: Bool,
}

fn Estimator.least_size_if_shared(
  edit self,
  draft: Draft,
  graph: Graph,
  edit budget: Budget,
) -> Int? {
  var needs = Map<Size, Need>()
  for hole in draft.holes {
    estimate = try @estimate(hole.goal, draft.bindings, edit budget)
    needs[hole.slot] = Need { hole, estimate }
  }

  tally = Tally.of(graph, edit budget)
  outlines = outlines_of_calls(graph, draft.bindings, edit @map)
  var hoisted = Ledger.of(tally.hoisted, outlines, edit budget)

  // The chains of the regions inside functions don't add up, as they may be hoisted and overlap.
  var total = tally.size, unavoidable_in_functions = 0, chain_in_functions = 0
  for region in tally.regions {
    var own = Ledger.of(region.calls, outlines, edit budget)
    var unavoidable = 0
    for slot in region.holes {
      need = needs[slot]
      outside = region.function.map(function => {
        variables =
          need.hole.goal.scope.variables.first_items(graph.vertices[function].scope.value.size)
        @table_for(variables, draft.bindings, edit budget)
      })

      total += need.estimate.extent.unshared - 1
      unavoidable += @unavoidable_nodes(need, outside, graph, edit own, edit hoisted, edit budget)
    }

    chain = longest_chain(tally, region, needs, graph, over: unavoidable, edit budget)
    if region.function is none {
      total += chain
    } else {
      unavoidable_in_functions += unavoidable
      chain_in_functions = max(chain_in_functions, chain)
    }
  }

  total + max(unavoidable_in_functions, chain_in_functions)
}

data Need { hole: read Hole, estimate: Estimate }

// Returns the most nodes that one hole is sure to add inside shareable calls, or `over` if that's
// more.
fn longest_chain(
  tally: Tally,
  region: Region,
  needs: Map<Size, Need>,
  graph: Graph,
  over: Int,
  edit budget: Budget,
) -> Int {
  var longest = over
  for slot in region.holes {
    length = needs[slot].estimate.extent.inside_calls()
    if length <= longest { continue }
    spared = tally.nodes_to_spare(region, slot, graph, edit budget) else continue
    longest = max(longest, length - spared)
  }

  longest
}

// The calls that some holes could reuse, and what those holes have been charged for so far.
data Ledger {
  // The slots of the calls with each exact outline, and whether their names are paid for.
  exact: Map<Size, List<(Size, Bool)>> = Map(),
  vague: Set<Size> = Set(),
  // The outlines that have been counted once, and those that have been counted again.
  made: Set<Size> = Set(),
  repeated: Set<Size> = Set(),
}

// The id of the outline of a call's result.
data CallOutline { id: Size, is_exact: Bool }

fn outlines_of_calls(
  graph: Graph,
  bindings: Bindings,
  edit map: RouteMap,
) -> Map<Size, CallOutline> {
  var outlines = Map<Size, CallOutline>()
  for slot, vertex in graph.vertices {
    outline = Outline.of(vertex.shareable_result() else continue, bindings)
    outlines[slot] = CallOutline { id: map.id_of(outline), is_exact: outline.is_exact() }
  }

  outlines
}

fn Ledger.of(calls: Calls, outlines: Map<Size, CallOutline>, edit budget: Budget) -> Ledger {
  budget.spend(calls.size)
  var ledger = Ledger {}
  for slot, is_paid_for in calls {
    CallOutline { id, is_exact } = outlines[slot]
    if is_exact {
      ledger.exact.get_or_insert(id, []).push((slot, is_paid_for))
    } else {
      ledger.vague.put(id)
    }
  }

  ledger
}

// Says of each call that a hole might reuse for this outline whether its name may be paid for.
fn Ledger.offers(self, id: Size, hole: Size, graph: Graph, map: RouteMap) -> List<Bool> {
  if @vague.any(call => map.outline(call).may_be(map.outline(id))) { return [true] }
  calls = @exact.get(id) else return []
  calls.filter(call => not graph.encloses(call.0, hole)).map(call => call.1)
}

// Adds up the shareable values that a hole can't do without, and the names of those that are needed
// again. If its region is inside a function, `outside` is the table for the scope around that.
fn Estimator.unavoidable_nodes(
  edit self,
  need: Need,
  outside: Size?,
  graph: Graph,
  edit own: Ledger,
  edit hoisted: Ledger,
  edit budget: Budget,
) -> Int {
  var pending = List.filled(1, need.estimate.id), total = 0
  while pending.pop() is some(id) {
    budget.spend(1 + own.vague.size + hoisted.vague.size)
    core = @tables.value_at(need.estimate.table).core(id, edit @map, edit budget)
    if core.verdict is :no and (own.made.add(id) or own.repeated.add(id)) {
      pending.extend(core.needs)
    }

    if core.verdict is not :yes { continue }

    is_hoisted = outside is some(table) and @estimate_in(table, id, edit budget) is not none
    var offers = own.offers(id, need.hole.slot, graph, @map)
    if is_hoisted {
      offers.append(hoisted.offers(id, need.hole.slot, graph, @map))
    }

    edit ledger = if is_hoisted { hoisted } else { own }
    if offers.is_empty() and ledger.made.add(id) {
      total += core.own - 1
      pending.extend(core.needs)
    } else if not offers.has(true) and ledger.repeated.add(id) {
      total += cost_of_reuse(core.own - 1)
    }
  }

  total
}

// How many outlines deep to look for a route that goes in a circle. It only affects speed.
const longest_circle = 100

// The outline has to have a cost on the first path.
fn CostTable.core(
  edit self,
  id: Size,
  edit map: RouteMap,
  edit budget: Budget,
  levels: Int = longest_circle,
) -> Frozen<Core> {
  if @cores.get(id) is some(core) { return core }

  choices = Choices.of(id, @offers, edit map, edit budget)
  var own: Int = highest_cost, needs: List<Size>? = none, route_count = 0, has_circle = false
  for index in 0..choices.count() {
    route = choices.route(index)
    if not route.paths.first { continue }
    cost = cost_by(route, may_be_shareable: false, need => @costs[need].first) else continue

    // However often a route such as `fn(Font) -> Font` is taken, another one has to come first.
    if route.is_direct and @leads_back(route.needs, id, edit map, edit budget, levels) {
      has_circle = true
      continue
    }

    route_count += 1
    own = min(own, cost.own)
    needs = if route.is_part { [] } else { in_both(needs else route.needs, route.needs) }
  }

  core = Frozen.of(Core {
    verdict: choices.verdict,
    own,
    needs: needs else panic("it has a route"),
    route_count,
    has_circle,
  })

  @cores[id] = core
  core
}

// Whether one of the needs can only be made from this outline. If so, it costs more.
// allow(may-not-terminate): Each call has one level fewer.
fn CostTable.leads_back(
  edit self,
  needs: [Size],
  id: Size,
  edit map: RouteMap,
  edit budget: Budget,
  levels: Int,
) -> Bool {
  var pending = copy needs, seen = Set<Size>()
  while pending.pop() is some(need) {
    budget.spend()
    if need == id { return true }
    is_dearer = (@costs[need].first?.extent.whole else 0) > (@costs[id].first?.extent.whole else 0)
    if levels > 0 and is_dearer and seen.add(need) {
      pending.extend(@core(need, edit map, edit budget, levels - 1).needs)
    }
  }

  false
}

// An item is kept as many times as both lists have it.
fn in_both(left: [Size], take right: List<Size>) -> List<Size> {
  left.filter_map(item => right.swap_remove(try right.find(item)))
}

// Whether there's at most one expression that meets a goal, apart from padded ones.
pub fn Estimator.has_one_way(
  edit self,
  goal: Goal,
  bindings: Bindings,
  edit budget: Budget,
) -> Bool {
  estimate = @estimate(goal, bindings, edit budget) else return false
  @counts_each_of(estimate.table, goal.scope.variables)
    and @tables.value_at(estimate.table).has_one_way(estimate.id, edit @map, edit budget)
}

// A table is shared by the scopes that only differ in how many variables they have of each type.
fn Estimator.counts_each_of(self, table: Size, variables: [Term]) -> Bool {
  @tables.key_at(table).size == variables.size
}

// allow(may-not-terminate): Each call that recurses spends from the budget.
fn CostTable.has_one_way(edit self, id: Size, edit map: RouteMap, edit budget: Budget) -> Bool {
  if @one_way.get(id) is some(answer) { return answer }

  // The route for a function, or for any type at all, stands for many.
  if map.outline(id) is :anything | :shaped(:function, _) { return false }

  choices = Choices.of(id, @offers, edit map, edit budget)
  answer = choices.count() == 1
    and not choices.route(0).is_part
    and choices.route(0).needs.all(need => @has_one_way(need, edit map, edit budget))
  @one_way[id] = answer
  answer
}
