// What the search has learned of the arms that it failed to fill. The other estimates can't see
// that each of several variants needs a split of its own.
//
// A lesson holds wherever the same type is wanted from variables of the same types. It doesn't
// matter which values are already taken apart there, since doing that again never gives the
// smallest arm. It counts a shareable call as one node, so that it adds up over a draft's holes.

import ../budget { Budget }
import ../search/draft { Goal }
import ../terms { Bindings, Scheme }
import ./extent { Extent }

// `depth` is the number of variables in scope. It keeps an arm from drawing on its own lesson
// through a split inside it, which would raise the lesson at every pass, so that the search never
// ran dry.
pub data ArmKey { wanted: Scheme, depth: Size }

pub fn ArmKey.of(goal: Goal, bindings: Bindings, edit budget: Budget) -> ArmKey {
  ArmKey { wanted: bindings.generalize(goal.wanted, edit budget), depth: goal.scope.variables.size }
}

// The least size of each arm, or none for one that can't be filled. They're kept by the position of
// the table for the arm's scope.
pub type Lessons { by_table: Map<Size, Map<ArmKey, Extent?>> = Map() }

pub fn Lessons.new() -> Lessons { Lessons {} }

pub fn Lessons.learn(edit self, table: Size, key: ArmKey, least: Extent?) {
  edit lesson = @by_table.get_or_insert(table, Map()).get_or_insert(key, Extent.of(1))
  lesson = if (lesson, least) is (some(known), some(size)) { known.max(size) } else { none }
}

// Raises the bounds on a goal to what has been learned of it. Returns none if it can't be met.
pub fn Lessons.applied_to(
  self,
  extent: Extent,
  table: Size,
  goal: Goal,
  bindings: Bindings,
  edit budget: Budget,
) -> Extent? {
  if goal.role is not :arm { return extent }
  lessons = @by_table.get(table) else return extent
  lesson = lessons.get(ArmKey.of(goal, bindings, edit budget)) else return extent
  extent.max(try lesson)
}
