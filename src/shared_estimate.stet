// The estimate for a draft whose holes may share calls. Finding the smallest shared wiring is hard
// in general, so what's inside shareable values gets the better of two rough bounds. One follows
// the longest chain of them, and the other adds up those that every route needs.

part of estimate

// What every route to an outline has in common, if each split takes its first case.
data Core {
  verdict: Verdict,
  // The fewest nodes that a route takes, if each shareable value that it needs is just one.
  own: Int,
  needs: List<Size>,
}

fn Estimator.least_size_if_shared(
  edit self,
  draft: Draft,
  graph: Graph,
  edit budget: Budget,
) -> Int? {
  tally = Tally.of(graph, edit budget)
  goals = Map.of(draft.holes, hole => (hole.slot, hole.goal))
  var total = tally.size
  for region in tally.regions {
    var holes = List<(Size, Estimate)>()
    for slot in region.holes {
      estimate = try @estimate(goals[slot], draft.bindings, edit budget)
      total += estimate.unshared() - 1
      holes.push((slot, estimate))
    }

    stock = Stock.of(region, graph, draft.bindings, edit @map, edit budget)
    var inside = @unavoidable_nodes(holes, stock, graph, edit budget)
    for (slot, estimate) in holes {
      in_chain = estimate.whole() - estimate.unshared()
      if in_chain > inside and region.nodes_to_spare(slot, graph, edit budget) is some(spared) {
        inside = max(inside, in_chain - spared)
      }
    }

    total += inside
  }

  total
}

// The calls that a region has, by the ids of their outlines if those are exact.
data Stock {
  region: read Region,
  exact: Map<Size, List<Size>> = Map(),
  vague: Set<Outline> = Set(),
}

fn Stock.of(
  region: Region,
  graph: Graph,
  bindings: Bindings,
  edit map: RouteMap,
  edit budget: Budget,
) -> Stock {
  budget.spend(region.calls.size)
  var stock = Stock { region }
  for slot, _ in region.calls {
    result = graph.vertices[slot].shareable_result() else panic("a region only lists such calls")
    outline = Outline.of(result, bindings)
    if outline.is_exact() {
      stock.exact.get_or_insert(map.id_of(outline), []).push(slot)
    } else {
      stock.vague.put(outline)
    }
  }

  stock
}

// Returns the calls with this outline that a hole might reuse, which are those that it isn't
// inside.
fn Stock.calls_for(self, id: Size, hole: Size, graph: Graph) -> List<Size> {
  calls = @exact.get(id) else return []
  calls.filter(call => not graph.encloses(call, hole))
}

// Adds up the shareable values that the holes can't do without, and the names of those that they
// need again.
fn Estimator.unavoidable_nodes(
  edit self,
  holes: [(Size, Estimate)],
  stock: Stock,
  graph: Graph,
  edit budget: Budget,
) -> Int {
  // The outlines that have been counted once, and those that have been counted again.
  var made = Set<Size>(), repeated = Set<Size>(), total = 0
  for (hole, estimate) in holes {
    var pending = List.filled(1, estimate.id)
    while pending.pop() is some(id) {
      budget.spend(1 + stock.vague.size)
      core = @tables.value_at(estimate.table).core(id, edit @map, edit budget)
      if core.verdict is :no {
        if made.add(id) or repeated.add(id) { pending.extend(core.needs) }
      } else if core.verdict is :yes
          and not stock.vague.any(call => call.may_be(@map.outline(id))) {
        calls = stock.calls_for(id, hole, graph)
        if calls.is_empty() and made.add(id) {
          total += core.own - 1
          pending.extend(core.needs)
        } else if not calls.any(call => stock.region.calls[call]) and repeated.add(id) {
          total += cost_of_reuse(core.own - 1)
        }
      }
    }
  }

  total
}

// How many outlines deep to look for a route that goes in a circle. It only affects speed.
const longest_circle = 100

// The outline has to have a cost on the first path.
fn CostTable.core(
  edit self,
  id: Size,
  edit map: RouteMap,
  edit budget: Budget,
  levels: Int = longest_circle,
) -> Frozen<Core> {
  if @cores.get(id) is some(core) { return core }

  choices = Choices.of(id, @offers, edit map, edit budget)
  var own: Int = highest_cost, needs: List<Size>? = none
  for index in 0..choices.count() {
    route = choices.route(index)
    if not route.paths.first { continue }
    cost = cost_by(route, may_be_shareable: false, need => @costs[need].first) else continue

    // However often a route such as `fn(Font) -> Font` is taken, another one has to come first.
    if not route.is_part and @leads_back(route.needs, id, edit map, edit budget, levels) {
      continue
    }

    own = min(own, cost.own)
    needs = if route.is_part { [] } else { in_both(needs else route.needs, route.needs) }
  }

  core =
    Frozen.of(Core { verdict: choices.verdict, own, needs: needs else panic("it has a route") })
  @cores[id] = core
  core
}

// Whether one of the needs can only be made from this outline. If so, it costs more.
// allow(may-not-terminate): Each call has one level fewer.
fn CostTable.leads_back(
  edit self,
  needs: [Size],
  id: Size,
  edit map: RouteMap,
  edit budget: Budget,
  levels: Int,
) -> Bool {
  var pending = copy needs, seen = Set<Size>()
  while pending.pop() is some(need) {
    budget.spend()
    if need == id { return true }
    is_dearer = (@costs[need].first?.whole else 0) > (@costs[id].first?.whole else 0)
    if levels > 0 and is_dearer and seen.add(need) {
      pending.extend(@core(need, edit map, edit budget, levels - 1).needs)
    }
  }

  false
}

// An item is kept as many times as both lists have it.
fn in_both(left: [Size], take right: List<Size>) -> List<Size> {
  left.filter_map(item => right.swap_remove(try right.find(item)))
}

// Whether there's at most one expression that meets a goal, apart from padded ones.
pub fn Estimator.has_one_way(
  edit self,
  goal: Goal,
  bindings: Bindings,
  edit budget: Budget,
) -> Bool {
  estimate = @estimate(goal, bindings, edit budget) else return false

  // A table is shared by the scopes that only differ in how many variables they have of each type.
  @tables.key_at(estimate.table).size == goal.scope.variables.size
    and @tables.value_at(estimate.table).has_one_way(estimate.id, edit @map, edit budget)
}

// allow(may-not-terminate): Each call that recurses spends from the budget.
fn CostTable.has_one_way(edit self, id: Size, edit map: RouteMap, edit budget: Budget) -> Bool {
  if @one_way.get(id) is some(answer) { return answer }

  // The route for a function, or for any type at all, stands for many.
  if map.outline(id) is :anything | :shaped(:function, _) { return false }

  choices = Choices.of(id, @offers, edit map, edit budget)
  answer = choices.count() == 1
    and not choices.route(0).is_part
    and choices.route(0).needs.all(need => @has_one_way(need, edit map, edit budget))
  @one_way[id] = answer
  answer
}
