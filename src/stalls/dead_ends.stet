// Decides where a search stalled, given a graph of the goals that it couldn't meet.

import graph { Graph }

// A goal that the search couldn't meet. Goals are numbered by position.
pub data Unmet {
  // For each way to meet this goal, the unmet goals that it needs.
  ways: List<List<Int>> = [],
  // Whether some cases of a variant would meet it.
  is_partly_met: Bool = false,
  // It's false if the steps ran out before this goal's ways were listed.
  is_explored: Bool = true,
}

// Returns the goals that hold up the first `start_count`, and can't be blamed on others that they
// need.
pub fn dead_ends(goals: [Unmet], start_count: Size = 1) -> List<Int> {
  // The steps can run out before even the wanted type has been noted.
  if goals.is_empty() { return [] }

  // A limit may have kept the search from a goal that can be met.
  can_be_met = spread(goals, goals.map(_ => false))

  // allow(slow-guard): It only checks the starts.
  matters = needs_except(goals, can_be_met).reached(List.filled_by(start_count, id => id))

  is_end = goals.map(goal => goal.ways.is_empty() or goal.is_partly_met)

  // What still couldn't be met if the ends were, is held up by goals that only make each other.
  cycles = needs_except(goals, spread(goals, is_end)).cycles()

  List.filled_by(goals.size, id => id).filter(id => {
    is_stuck = goals[id].is_explored and not can_be_met[id]
    is_stuck and matters[id] and (is_end[id] or cycles[id] is not none)
  })
}

data Way { goal: Size, needs_left: Int }

// Returns which goals could be met, if those that are marked were.
fn spread(goals: [Unmet], take is_met: List<Bool>) -> List<Bool> {
  var ways = List<Way>(), ways_needing = List.filled(goals.size, List<Size>())
  for id, goal in goals {
    for needs in goal.ways {
      if needs.is_empty() { is_met[id] = true }
      for need in needs { ways_needing[need].push(ways.size) }
      ways.push(Way { goal: id, needs_left: needs.size })
    }
  }

  var newly_met = List.filled_by(goals.size, id => id).filter(id => is_met[id])
  while newly_met.pop() is some(id) {
    for at in ways_needing[id] {
      edit way = ways[at]
      way.needs_left -= 1
      if way.needs_left == 0 and not is_met[way.goal] {
        is_met[way.goal] = true
        newly_met.push(way.goal)
      }
    }
  }

  is_met
}

// Links each goal that isn't marked as met to all that it needs.
fn needs_except(goals: [Unmet], is_met: [Bool]) -> Graph {
  Graph.filled_by(goals.size, (edit links, id) => {
    if is_met[id] { return }
    for way in goals[id].ways { links.add_all(way) }
  })
}
