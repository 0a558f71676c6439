// Works out the least that each outline costs to make, in each scope. The other estimates all start
// from these costs.

import ../budget { Budget }
import ../search/offers { Offer, offers_of }
import ../shareable { Verdict }
import ../terms { Bindings, Scheme, Term }
import ./extent { Extent }
import ./routes { Route, RouteMap }

// Lower bounds on the nodes that it takes to make a value.
pub data Cost {
  extent: Extent,
  // This counts a shareable call as one node. Several values may be parts of one result, so it also
  // leaves out the nodes that they might have in common. Only this adds up over a call's arguments.
  own: Int,
}

// A wiring has to work on every path, so any one path gives a bound. We follow the two that `Paths`
// describes. A cost is none if nothing can make the value on that path.
pub data Costs { first: Cost? = none, last: Cost? = none }

// Costs can double at each link of a chain. Stopping them here keeps them valid as lower bounds.
pub const highest_cost = 1 << 32

// The offers of a scope's variables, and the costs in that scope by the ids of outlines.
pub data CostTable { offers: List<Offer>, costs: Map<Size, Costs> = Map() }

// A table for each scope so far. Other modules know a table by its position.
pub type CostTables {
  pub map: RouteMap,
  // Each distinct type of variable gets a number, and a scope's key is its numbers in order.
  numbers: Map<Scheme, Size> = Map(),
  pub readonly tables: Map<List<Size>, CostTable> = Map(),
}

pub fn CostTables.new(take map: RouteMap) -> CostTables { CostTables { map } }

// Returns the position of the table for a scope that has these variables.
pub fn CostTables.table_for(
  edit self,
  scope: [Term],
  bindings: Bindings,
  edit budget: Budget,
) -> Size {
  budget.spend()
  variables = scope.map(variable => bindings.generalize(variable, edit budget))
  var key = variables.map(variable => @numbers.get_or_insert(variable, @numbers.size))
  key.sort()
  key.dedup()

  at = @tables.position(key) else @tables.size
  if at == @tables.size {
    @tables[key] = CostTable { offers: variables.flat_map(variable => offers_of(variable)) }
  }

  at
}

// A table is shared by the scopes that only differ in how many variables they have of each type.
pub fn CostTables.counts_each_of(self, table: Size, variables: [Term]) -> Bool {
  @tables.key_at(table).size == variables.size
}

pub fn CostTables.costs_of(edit self, at: Size, id: Size, edit budget: Budget) -> Costs {
  edit table = @tables.value_at(at)
  if not table.costs.has(id) { table.work_out(id, edit @map, edit budget) }
  table.costs[id]
}

// Returns none if nothing can make the outline on one of the paths.
pub fn CostTables.extent_of(edit self, table: Size, id: Size, edit budget: Budget) -> Extent? {
  Costs { first, last } = @costs_of(table, id, edit budget)
  (try first).extent.max((try last).extent)
}

// This is for an outline whose costs are known, or one that such an outline could be made from.
pub fn CostTables.first_cost(self, table: Size, id: Size) -> Cost? {
  @tables.value_at(table).costs[id].first
}

pub fn CostTables.choices(edit self, table: Size, id: Size, edit budget: Budget) -> Choices {
  Choices.of(id, @tables.value_at(table).offers, edit @map, edit budget)
}

// The routes to one outline: those of any scope, and those through this scope's variables.
pub data Choices { common: Frozen<List<Route>>, local: List<Route>, verdict: Verdict }

fn Choices.of(id: Size, offers: [Offer], edit map: RouteMap, edit budget: Budget) -> Choices {
  common = map.common_routes(id, edit budget)
  local = map.routes_through(offers, id, edit budget)
  choices = Choices { common, local, verdict: map.verdict(id, edit budget) }
  budget.spend(1 + choices.count())
  choices
}

pub fn Choices.count(self) -> Int { @common.value.size + @local.size }

pub fn Choices.route(self, index: Size) -> read Route {
  if index < @common.value.size { @common.value[index] } else { @local[index - @common.value.size] }
}

// A route, as its outline's position in a worksheet, and an index in that outline's choices.
type RouteId = (Size, Size)

// An outline whose costs are being worked out. They start too high, and only go down.
data Trial { costs: Costs = Costs {}, needed_by: List<RouteId> = [], is_queued: Bool = false }

type Worksheet {
  settled: read Map<Size, Costs>,
  // These two are in step. The keys are the ids of outlines.
  trials: Map<Size, Trial> = Map(),
  choices: List<Choices> = [],
  // The positions of the trials that have got cheaper since the routes that need them were tried.
  queue: Deque<Size> = Deque(),
}

// Adds the costs of an outline, and of all that it could be made from. A route is only tried again
// when one of its needs gets cheaper, so the order of the components hardly matters.
fn CostTable.work_out(edit self, root: Size, edit map: RouteMap, edit budget: Budget) {
  // The trials are kept out of the table until the end, in case the steps run out.
  var sheet = Worksheet { settled: @costs }
  ready = sheet.add_trials(root, @offers, edit map, edit budget)
  sheet.try_routes(ready, edit budget)
  while sheet.queue.pop_front() is some(at) {
    sheet.trials.value_at(at).is_queued = false
    sheet.try_routes(sheet.trials.value_at(at).needed_by, edit budget)
  }

  trials = take sheet.trials
  for id, trial in trials { @costs[id] = trial.costs }
}

// Adds the root, and each outline without a cost that it could be made from. Returns the routes
// that need none of those.
fn Worksheet.add_trials(
  edit self,
  root: Size,
  offers: [Offer],
  edit map: RouteMap,
  edit budget: Budget,
) -> List<RouteId> {
  var ready = List<RouteId>()
  @trials[root] = Trial {}
  while @choices.size < @trials.size {
    at = @choices.size
    id = @trials.key_at(at)
    choices = Choices.of(id, offers, edit map, edit budget)
    for index in 0..choices.count() {
      var is_ready = true
      for need in choices.route(index).needs {
        if @settled.has(need) { continue }
        @trials.get_or_insert(need, Trial {}).needed_by.push((at, index))
        is_ready = false
      }

      if is_ready { ready.push((at, index)) }
    }

    @choices.push(choices)
  }

  ready
}

fn Worksheet.try_routes(edit self, routes: [RouteId], edit budget: Budget) {
  budget.spend(routes.size)
  for (at, index) in routes {
    var costs = @trials.value_at(at).costs
    choices = @choices[at]
    costs.consider(
      choices.route(index),
      choices.verdict is not :no,
      need => @trials.get(need)?.costs else @settled[need],
    )

    edit trial = @trials.value_at(at)
    if costs == trial.costs { continue }
    trial.costs = costs
    if not trial.is_queued { @queue.push_back(at) }
    trial.is_queued = true
  }
}

fn Costs.consider(edit self, route: Route, may_be_shareable: Bool, costs_of: fn(Size) -> Costs) {
  if route.paths.first {
    @first = lower(@first, cost_by(route, may_be_shareable, need => costs_of(need).first))
  }

  if route.paths.last {
    @last = lower(@last, cost_by(route, may_be_shareable, need => costs_of(need).last))
  }
}

pub fn cost_by(route: Route, may_be_shareable: Bool, cost_of: fn(Size) -> Cost?) -> Cost? {
  var own = route.size, beyond_own = 0, unshared_beyond_own = 0
  for index, need in route.needs {
    cost = try cost_of(need)
    own += cost.own

    // A late need may come from the very unpacking that `route.size` has already counted.
    is_late = index >= route.needs.size - route.late_needs
    if is_late { continue }
    beyond_own = max(beyond_own, cost.extent.whole - cost.own)
    unshared_beyond_own = max(unshared_beyond_own, cost.extent.unshared - cost.own)
  }

  // The node of a part or a shareable value may be just the variable that names it.
  is_named = route.opens_shareable or (may_be_shareable and not route.is_part)
  Cost {
    extent: Extent {
      whole: min(own + beyond_own, highest_cost),
      unshared: if is_named { 1 } else { min(own + unshared_beyond_own, highest_cost) },
    },
    own: if route.may_be_part or may_be_shareable { 1 } else { min(own, highest_cost) },
  }
}

fn lower(left: Cost?, right: Cost?) -> Cost? {
  a = left else return right
  b = right else return left
  Cost { extent: a.extent.min(b.extent), own: min(a.own, b.own) }
}
