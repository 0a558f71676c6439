// What the search has learned of the arms that it failed to fill. The other estimates can't see
// that each of several variants needs a split of its own.
//
// A lesson holds wherever the same type is wanted from variables of the same types. It doesn't
// matter which values are already taken apart there, since doing that again never gives the
// smallest arm. It counts a shareable call as one node, so that it adds up over a draft's holes.

part of estimate

// `depth` is the number of variables in scope. It keeps an arm from drawing on its own lesson
// through a split inside it, which would raise the lesson at every pass, so that the search never
// ran dry.
data ArmKey { wanted: Scheme, depth: Size }

fn ArmKey.of(goal: Goal, bindings: Bindings, edit budget: Budget) -> ArmKey {
  ArmKey { wanted: bindings.generalize(goal.wanted, edit budget), depth: goal.scope.variables.size }
}

// Returns bounds for a draft that has no shareable calls yet, which hold wherever it stands.
pub fn Estimator.extent_of(edit self, draft: Draft, edit budget: Budget) -> Extent? {
  var unshared: Int = draft.size(), longest = 0
  for hole in draft.holes {
    extent = (try @estimate(hole.goal, draft.bindings, edit budget)).extent
    unshared += extent.unshared - 1
    longest = max(longest, extent.inside_calls())
  }

  Extent { whole: unshared + longest, unshared }
}

pub fn Estimator.learn_from(edit self, attempt: Attempt, edit budget: Budget) {
  Attempt { rest, hole, least } = attempt
  key = ArmKey.of(hole.goal, rest.bindings, edit budget)
  at = @table_for(hole.goal.scope.variables, rest.bindings, edit budget)

  // Filling an arm whose types aren't settled can change the other holes.
  has_unknowns = @tables.value_at(at).offers.any(offer => offer.unknown_count > 0)
  if has_unknowns or key.wanted.unknown_count > 0 { return }

  // This counts the arm as one node. It can only have grown while the attempt was under way.
  around = @extent_of(rest.value, edit budget) else return
  edit lesson = @tables.value_at(at).lessons.get_or_insert(key, Extent.of(1))
  lesson = if (lesson, least) is (some(known), some(size)) {
    known.max(size.left_by(around))
  } else {
    none
  }
}

// Returns none if the arm can't be filled.
fn CostTable.with_lesson(
  self,
  estimate: Estimate,
  goal: Goal,
  bindings: Bindings,
  edit budget: Budget,
) -> Estimate? {
  if @lessons.is_empty() or goal.role is not :arm { return estimate }
  lesson = @lessons.get(ArmKey.of(goal, bindings, edit budget)) else return estimate
  Estimate { ..estimate, extent: estimate.extent.max(try lesson) }
}
