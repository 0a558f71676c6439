// The estimate for a draft whose holes may share calls. Finding the smallest shared wiring is hard
// in general, so what's inside shareable values gets the better of two rough bounds. One follows
// the longest chain of them, and the other adds up those that every route needs.

part of estimate

// What every route to an outline has in common, if each split takes its first case.
data Core {
  verdict: Verdict,
  // The fewest nodes that a route takes, if each shareable value that it needs is just one.
  own: Int,
  needs: List<Size>,
}

fn Estimator.least_size_if_shared(
  edit self,
  draft: Draft,
  graph: Graph,
  edit budget: Budget,
) -> Int? {
  tally = Tally.of(graph, edit budget)
  positions =
    Map.of(List.filled_by(draft.holes.size, at => Size(at)), at => (draft.holes[at].slot, at))
  var total = tally.size
  for region in tally.regions {
    holes = region.holes.sorted_by(slot => positions[slot])
    var estimates = List<Estimate>()
    for slot in holes {
      estimate = try @estimate(draft.holes[positions[slot]].goal, draft.bindings, edit budget)
      total += estimate.unshared() - 1
      estimates.push(estimate)
    }

    // Only the newest hole gets the first bound, as that takes a pass over the graph.
    var in_chain = estimates[holes.size - 1].whole() - estimates[holes.size - 1].unshared()
    if in_chain > 0 {
      in_chain -= region.nodes_to_spare(holes[holes.size - 1], graph, edit budget) else in_chain
    }

    at_hand = region.calls.filter_map((slot, is_paid_for) => {
      (Outline.of(try graph.vertices[slot].shareable_result(), draft.bindings), is_paid_for)
    })

    total += max(in_chain, @unavoidable_nodes(estimates, at_hand, edit budget))
  }

  total
}

// Adds up the shareable values that the holes can't do without, and the names of those that they
// need twice. `at_hand` has the calls that they could reuse, and whether each name is paid for.
fn Estimator.unavoidable_nodes(
  edit self,
  holes: [Estimate],
  at_hand: [(Outline, Bool)],
  edit budget: Budget,
) -> Int {
  budget.spend(at_hand.size)

  // How many times each outline has been needed, up to the two that make any difference.
  var uses = Map<Size, Int>(), vague = List<Outline>(), total = 0
  for (outline, is_paid_for) in at_hand {
    if outline.is_exact() {
      edit count = uses.get_or_insert(@map.id_of(outline), 1)
      if is_paid_for { count = 2 }
    } else {
      vague.push_unique(outline)
    }
  }

  for hole in holes {
    var pending = List.filled(1, hole.id)
    while pending.pop() is some(id) {
      budget.spend(1 + vague.size)
      earlier = uses.get(id) else 0
      if earlier >= 2 { continue }
      uses[id] = earlier + 1

      core = @tables.value_at(hole.table).core(id, edit @map, edit budget)
      match core.verdict {
        :no => pending.extend(core.needs)
        :maybe => {}
        :yes if vague.any(outline => outline.may_be(@map.outline(id))) => {}
        :yes if earlier == 1 => total += cost_of_reuse(core.own - 1)
        :yes => {
          total += core.own - 1
          pending.extend(core.needs)
        }
      }
    }
  }

  total
}

// The outline has to have a cost on the first path.
fn CostTable.core(edit self, id: Size, edit map: RouteMap, edit budget: Budget) -> Frozen<Core> {
  if @cores.get(id) is some(core) { return core }

  choices = Choices.of(id, @offers, edit map, edit budget)
  var own: Int = highest_cost, needs: List<Size>? = none
  for index in 0..choices.count() {
    route = choices.route(index)

    // However often a route such as `fn(Font) -> Font` is taken, another one has to come first.
    if not route.paths.first or route.needs.has(id) { continue }
    cost = cost_by(route, may_be_shareable: false, need => @costs[need].first) else continue
    own = min(own, cost.own)
    needs = if route.is_part { [] } else { in_both(needs else route.needs, route.needs) }
  }

  core =
    Frozen.of(Core { verdict: choices.verdict, own, needs: needs else panic("it has a route") })
  @cores[id] = core
  core
}

// An item is kept as many times as both lists have it.
fn in_both(left: [Size], take right: List<Size>) -> List<Size> {
  left.filter_map(item => right.swap_remove(try right.find(item)))
}

// Whether there's at most one expression that meets a goal, apart from padded ones. The caller has
// to know of one, as that's what limits the recursion.
pub fn Estimator.has_one_way(
  edit self,
  goal: Goal,
  bindings: Bindings,
  edit budget: Budget,
) -> Bool {
  estimate = @estimate(goal, bindings, edit budget) else return false

  // A table is shared by the scopes that only differ in how many variables they have of each type.
  @tables.key_at(estimate.table).size == goal.scope.variables.size
    and @tables.value_at(estimate.table).has_one_way(estimate.id, edit @map, edit budget)
}

// allow(may-not-terminate): Each call that recurses spends from the budget.
fn CostTable.has_one_way(edit self, id: Size, edit map: RouteMap, edit budget: Budget) -> Bool {
  if @one_way.get(id) is some(answer) { return answer }

  // The route for a function, or for any type at all, stands for many.
  if map.outline(id) is :anything | :shaped(:function, _) { return false }

  choices = Choices.of(id, @offers, edit map, edit budget)
  answer = choices.count() == 1
    and not choices.route(0).is_part
    and choices.route(0).needs.all(need => @has_one_way(need, edit map, edit budget))
  @one_way[id] = answer
  answer
}
