// Finds what an outline can't be made without. It's only asked where some types are shareable.

import ../budget { Budget }
import ../shareable { Verdict }
import ./costs { CostTables, cost_by, highest_cost }

// What every route to an outline has in common, if each split takes its first case.
pub data Core {
  verdict: Verdict,
  // The fewest nodes that a route takes, if each shareable value that it needs is just one.
  own: Int,
  needs: List<Size>,
  // How many routes that's about, and whether others were left out for going in a circle.
  route_count: Int,
  has_circle: Bool,
}

// The cores so far, by the position of a scope's table and the id of an outline.
pub type Cores { known: Map<(Size, Size), Frozen<Core>> = Map() }

pub fn Cores.new() -> Cores { Cores {} }

// How many outlines deep to look for a route that goes in a circle. It only affects speed.
const longest_circle = 100

// The outline has to have a cost on the first path.
pub fn Cores.get(
  edit self,
  table: Size,
  id: Size,
  edit costs: CostTables,
  edit budget: Budget,
  levels: Int = longest_circle,
) -> Frozen<Core> {
  if @known.get((table, id)) is some(core) { return core }

  choices = costs.choices(table, id, edit budget)
  var own: Int = highest_cost, needs: List<Size>? = none, route_count = 0, has_circle = false
  for index in 0..choices.count() {
    route = choices.route(index)
    if not route.paths.first { continue }
    cost =
      cost_by(route, may_be_shareable: false, need => costs.first_cost(table, need)) else continue

    // However often a route such as `fn(Font) -> Font` is taken, another one has to come first.
    if not route.is_part and @leads_back(table, route.needs, id, edit costs, edit budget, levels) {
      has_circle = true
      continue
    }

    route_count += 1
    own = min(own, cost.own)
    needs = if route.may_be_part { [] } else { in_both(needs else route.needs, route.needs) }
  }

  core = Frozen.of(Core {
    verdict: choices.verdict,
    own,
    needs: needs else panic("it has a route"),
    route_count,
    has_circle,
  })

  @known[(table, id)] = core
  core
}

// Whether one of the needs can only be made from this outline. If so, it costs more.
// allow(may-not-terminate): Each call has one level fewer.
fn Cores.leads_back(
  edit self,
  table: Size,
  needs: [Size],
  id: Size,
  edit costs: CostTables,
  edit budget: Budget,
  levels: Int,
) -> Bool {
  var pending = copy needs, seen = Set<Size>()
  while pending.pop() is some(need) {
    budget.spend()
    if need == id { return true }
    is_dearer = (costs.first_cost(table, need)?.extent.whole else 0)
      > (costs.first_cost(table, id)?.extent.whole else 0)
    if levels > 0 and is_dearer and seen.add(need) {
      pending.extend(@get(table, need, edit costs, edit budget, levels - 1).needs)
    }
  }

  false
}

// An item is kept as many times as both lists have it.
fn in_both(left: [Size], take right: List<Size>) -> List<Size> {
  left.filter_map(item => right.swap_remove(try right.find(item)))
}
