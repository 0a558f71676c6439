// Works out a lower bound on the size of whatever could complete a draft. That lets the search skip
// the drafts that are too large for its current pass, and drop those that can never be completed.
// A bound that's too low only costs time, but one that's too high loses wirings.

import ./budget { Budget }
import ./draft { Draft, Goal }
import ./offers { Catalog, Offer, offers_of }
import ./outline { Outline }
import ./routes { Route, RouteMap }
import ./terms { Bindings, Scheme }

// Two lower bounds on the nodes that it takes to make a value. Several values may be parts of one
// result, so `own` leaves out the nodes that they might share, and is the only one that adds up.
data Cost { whole: Int, own: Int }

// A wiring has to work on every path, so any one path gives a bound. We follow the two that `Paths`
// describes. A cost is none if nothing can make the value on that path.
data Costs { first: Cost? = none, last: Cost? = none }

// Costs can double at each link of a chain. Stopping them here keeps them valid as lower bounds.
const highest_cost = 1 << 32

// The offers of a scope's variables, and the costs in that scope by the ids of outlines.
data CostTable { offers: List<Offer>, costs: Map<Size, Costs> = Map() }

pub type Estimator {
  map: RouteMap,
  // Each distinct type of variable gets a number, and a scope's key is its numbers in order.
  numbers: Map<Scheme, Size>,
  tables: Map<List<Size>, CostTable>,
}

pub fn Estimator.new(take catalog: Frozen<Catalog>) -> Estimator {
  Estimator { map: RouteMap.new(catalog), numbers: Map(), tables: Map() }
}

// Returns none if the draft can't be completed. It may stop early once the bound is over `enough`.
pub fn Estimator.least_size(edit self, draft: Draft, enough: Int, edit budget: Budget) -> Int? {
  var total: Int = draft.size()
  for hole in reverse draft.holes {
    least = try @least_for(hole.goal, draft.bindings, edit budget)
    total += least - 1
    if total > enough { break }
  }

  total
}

fn Estimator.least_for(edit self, goal: Goal, bindings: Bindings, edit budget: Budget) -> Int? {
  budget.spend()
  variables = goal.scope.variables.map(variable => bindings.generalize(variable, edit budget))
  var key = variables.map(variable => @numbers.get_or_insert(variable, @numbers.size))
  key.sort()
  key.dedup()

  edit table = @tables.get_or_insert_by(key, () => CostTable {
    offers: variables.flat_map(variable => offers_of(variable)),
  })

  id = @map.id_of(Outline.of(goal.wanted, bindings))
  if not table.costs.has(id) { table.work_out(id, edit @map, edit budget) }

  Costs { first, last } = table.costs[id]
  max((try first).whole, (try last).whole)
}

// The routes to one outline: those of any scope, and those through this scope's variables.
data Choices { id: Size, common: Frozen<List<Route>>, local: List<Route> }

// Adds the costs of an outline, and of all that it could be made from.
fn CostTable.work_out(edit self, root: Size, edit map: RouteMap, edit budget: Budget) {
  pending = @uncosted_from(root, edit map, edit budget)

  // These start too high, so they're kept out of the table in case the steps run out.
  var trial = Map.of(pending, choices => (choices.id, Costs {})), has_changed = true
  while has_changed {
    has_changed = false
    for choices in reverse pending {
      budget.spend(1 + choices.common.value.size + choices.local.size)
      costs = choices.cheapest(need => trial.get(need) else @costs[need])
      if trial.put(choices.id, costs) != costs { has_changed = true }
    }
  }

  for id, costs in trial { @costs[id] = costs }
}

// Returns the outlines without a cost that the root could be made from, nearest first.
fn CostTable.uncosted_from(
  self,
  root: Size,
  edit map: RouteMap,
  edit budget: Budget,
) -> List<Choices> {
  var reached = Set.of([root]), pending = List<Choices>()
  while pending.size < reached.size {
    id = reached.key_at(pending.size)
    common = map.common_routes(id, edit budget)
    local = map.routes_through(@offers, id, edit budget)
    @add_uncosted_needs(common.value, edit reached)
    @add_uncosted_needs(local, edit reached)
    pending.push(Choices { id, common, local })
  }

  pending
}

fn CostTable.add_uncosted_needs(self, routes: [Route], edit reached: Set<Size>) {
  for route in routes {
    for need in route.needs {
      if not @costs.has(need) { reached.add(need) }
    }
  }
}

fn Choices.cheapest(self, costs_of: fn(Size) -> Costs) -> Costs {
  var best = Costs {}
  for route in @common.value { best.consider(route, costs_of) }
  for route in @local { best.consider(route, costs_of) }
  best
}

fn Costs.consider(edit self, route: Route, costs_of: fn(Size) -> Costs) {
  if route.paths.first {
    @first = lower(@first, cost_by(route, need => costs_of(need).first))
  }

  if route.paths.last {
    @last = lower(@last, cost_by(route, need => costs_of(need).last))
  }
}

fn cost_by(route: Route, cost_of: fn(Size) -> Cost?) -> Cost? {
  var own = route.size, shared = 0
  for index, need in route.needs {
    cost = try cost_of(need)
    own += cost.own

    // A late need may come from the very unpacking that `route.size` has already counted.
    is_late = index >= route.needs.size - route.late_needs
    if not is_late { shared = max(shared, cost.whole - cost.own) }
  }

  // A part's own node may be just the variable that names it.
  Cost {
    whole: min(own + shared, highest_cost),
    own: if route.is_part { 1 } else { min(own, highest_cost) },
  }
}

fn lower(left: Cost?, right: Cost?) -> Cost? {
  a = left else return right
  b = right else return left
  Cost { whole: min(a.whole, b.whole), own: min(a.own, b.own) }
}
