// Tells which outlines can be made in just one way. It's only asked where some types are shareable.

import ../budget { Budget }
import ./cores { Core }
import ./costs { CostTables }

// The answers so far, by the position of a scope's table and the id of an outline.
pub type OneWay {
  answers: Map<(Size, Size), Bool> = Map(),
  origins: Map<(Size, Size), Origin> = Map(),
}

pub fn OneWay.new() -> OneWay { OneWay {} }

// Whether an outline has just one way, in which nothing is taken apart.
// allow(may-not-terminate): Each call that recurses spends from the budget.
pub fn OneWay.holds_for(
  edit self,
  table: Size,
  id: Size,
  edit costs: CostTables,
  edit budget: Budget,
) -> Bool {
  if @answers.get((table, id)) is some(answer) { return answer }

  // The route for a function, or for any type at all, stands for many.
  if costs.map.outline(id) is :anything | :shaped(:function, _) { return false }

  choices = costs.choices(table, id, edit budget)
  answer = choices.count() == 1
    and not choices.route(0).may_be_part
    and choices.route(0).needs.all(need => @holds_for(table, need, edit costs, edit budget))
  @answers[(table, id)] = answer
  answer
}

// A shareable type is tied if there's just one call that makes it, and that call has to stand
// inside a split or an unpacking that isn't open yet.
pub fn OneWay.is_tied(
  edit self,
  table: Size,
  core: Core,
  edit costs: CostTables,
  edit budget: Budget,
) -> Bool {
  if core.verdict is not :yes or core.route_count != 1 { return false }
  origins = core.needs.map(need => @origin_of(table, need, edit costs, edit budget))
  origins.has(:part) and not origins.has(:several)
}

// Whether an outline has one value that's at hand, one that needs something taken apart, or
// neither.
type Origin = at_hand | part | several

// allow(may-not-terminate): Each call that recurses spends from the budget.
fn OneWay.origin_of(
  edit self,
  table: Size,
  id: Size,
  edit costs: CostTables,
  edit budget: Budget,
) -> Origin {
  if @origins.get((table, id)) is some(origin) { return origin }
  outline = costs.map.outline(id)
  if not outline.is_exact() or outline is :shaped(:function, _) { return :several }

  choices = costs.choices(table, id, edit budget)
  var origin = Origin.several
  if choices.count() == 1 and (choices.route(0).is_plain_part or not choices.route(0).may_be_part) {
    origins = choices.route(0).needs.map(need => @origin_of(table, need, edit costs, edit budget))
    origin = origins.max_by(inner => Int(inner)) else :at_hand
    if origin is :at_hand and choices.route(0).may_be_part { origin = :part }
  }

  @origins[(table, id)] = origin
  origin
}
