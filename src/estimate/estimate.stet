// Works out a lower bound on the size of whatever could complete a draft. That lets the search skip
// the drafts that are too large for its current pass, and drop those that can never be completed.
// A bound that's too low only costs time, but one that's too high loses wirings.

part shared_estimate

import ../budget { Budget }
import ../problem { Problem }
import ../search/attempts { Attempt }
import ../search/draft { Draft, Goal, Hole }
import ../search/offers { Catalog }
import ../sharing/draft_graph { DraftGraph }
import ../terms { Bindings }
import ./cores { Core, Cores }
import ./costs { CostTables }
import ./extent { Extent }
import ./lessons { ArmKey, Lessons }
import ./one_way { OneWay }
import ./outline { Outline }
import ./regions { Calls, Region, Tally, cost_of_reuse }
import ./required_estimate { RequiredEstimator }
import ./routes { RouteMap }

// Each of these remembers its own answers for the whole search.
pub type Estimator {
  pub costs: CostTables,
  lessons: Lessons = Lessons.new(),
  cores: Cores = Cores.new(),
  one_way: OneWay = OneWay.new(),
  required: RequiredEstimator,
}

pub fn Estimator.new(take catalog: Frozen<Catalog>, problem: Problem) -> Estimator {
  Estimator {
    costs: CostTables.new(RouteMap.new(catalog, problem.shareable)),
    required: RequiredEstimator.new(problem),
  }
}

// Returns none if the draft can't be completed. It may stop early once the bound is over `enough`.
pub fn Estimator.least_size(
  edit self,
  draft: Draft,
  graph: read DraftGraph?,
  enough: Int,
  edit budget: Budget,
) -> Int? {
  if graph is some(linked) { return @least_size_if_shared(draft, linked, edit budget) }

  var total: Int = draft.size()
  for hole in reverse draft.holes {
    total += (try @estimate(hole.goal, draft.bindings, edit budget)).extent.whole - 1
    if total > enough { break }
  }

  total
}

// The same, for the completions that use all of the required components.
pub fn Estimator.least_size_using(
  edit self,
  required: Set<Text>,
  draft: Draft,
  enough: Int,
  edit budget: Budget,
) -> Int? {
  @required.least_size(required, draft, enough, edit @costs, edit budget)
}

// Bounds on a goal's size, with the position of its scope's table and the id of its outline.
pub data Estimate { table: Size, id: Size, extent: Extent }

pub fn Estimator.estimate(
  edit self,
  goal: Goal,
  bindings: Bindings,
  edit budget: Budget,
) -> Estimate? {
  table = @costs.table_for(goal.scope.variables, bindings, edit budget)
  id = @costs.map.id_of(Outline.of(goal.wanted, bindings))
  extent = try @costs.extent_of(table, id, edit budget)
  Estimate {
    table,
    id,
    extent: try @lessons.applied_to(extent, table, goal, bindings, edit budget),
  }
}

// Whether there's at most one expression that meets a goal, apart from padded ones.
pub fn Estimator.has_one_way(
  edit self,
  goal: Goal,
  bindings: Bindings,
  edit budget: Budget,
) -> Bool {
  Estimate { table, id, .. } = @estimate(goal, bindings, edit budget) else return false
  @costs.counts_each_of(table, goal.scope.variables)
    and @one_way.holds_for(table, id, edit @costs, edit budget)
}

pub fn Estimator.core_of(edit self, table: Size, id: Size, edit budget: Budget) -> Frozen<Core> {
  @cores.get(table, id, edit @costs, edit budget)
}

pub fn Estimator.is_tied(edit self, table: Size, core: Core, edit budget: Budget) -> Bool {
  @one_way.is_tied(table, core, edit @costs, edit budget)
}

// Returns bounds for a draft that has no shareable calls yet, which hold wherever it stands.
pub fn Estimator.extent_of(edit self, draft: Draft, edit budget: Budget) -> Extent? {
  var unshared: Int = draft.size(), longest = 0
  for hole in draft.holes {
    extent = (try @estimate(hole.goal, draft.bindings, edit budget)).extent
    unshared += extent.unshared - 1
    longest = max(longest, extent.inside_calls())
  }

  Extent { whole: unshared + longest, unshared }
}

pub fn Estimator.learn_from(edit self, attempt: Attempt, edit budget: Budget) {
  Attempt { rest, hole, least } = attempt
  key = ArmKey.of(hole.goal, rest.bindings, edit budget)
  table = @costs.table_for(hole.goal.scope.variables, rest.bindings, edit budget)

  // Filling an arm whose types aren't settled can change the other holes.
  has_unknowns = @costs.tables.value_at(table).offers.any(offer => offer.unknown_count > 0)
  if has_unknowns or key.wanted.unknown_count > 0 { return }

  // This counts the arm as one node. It can only have grown while the attempt was under way.
  around = @extent_of(rest.value, edit budget) else return
  @lessons.learn(table, key, least.map(size => size.left_by(around)))
}
