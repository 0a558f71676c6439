// Counts the nodes that a graph is sure to take once it's laid out, and groups its holes by which
// of them could come to share a call.

import ../budget { Budget }
import ../sharing/draft_graph { DraftGraph }

// Calls by their slots. Each is true if the tally may already have the cost of its name.
pub type Calls = Map<Size, Bool>

pub data Tally {
  // This counts each hole as one node.
  size: Int = 0,
  regions: List<Region> = [],
  // The calls that could leave a function, and so be shared by the regions inside it.
  hoisted: Calls = Map(),
}

// Holes that could share calls with each other, but not with those of another region.
pub data Region {
  holes: List<Size> = [],
  // The calls that they could reuse, apart from those that only other regions have hoisted.
  calls: Calls = Map(),
  // If it's an arm inside a function, this is the slot of that function.
  function: Size? = none,
}

// What it costs at least to use a call again. It gets a `let` and one more use of its name, or else
// its nodes are written in another arm.
pub fn cost_of_reuse(nodes_inside: Int) -> Int { min(2, nodes_inside) }

pub fn Tally.of(graph: DraftGraph, edit budget: Budget) -> Tally {
  var tally = Tally {}
  tally.add_block(graph, 0, Region {}, edit budget)
  tally
}

// allow(may-not-terminate): Each call spends from the budget.
fn Tally.add_block(
  edit self,
  graph: DraftGraph,
  root: Size,
  take region: Region,
  edit budget: Budget,
) {
  budget.spend(1 + region.calls.size)
  fork = @add_nodes(graph, root, edit region) else {
    if not region.holes.is_empty() { @regions.push(region) }
    return
  }

  // One name outside the split would serve all of its arms, so no arm is charged for it.
  calls = Map.of(region.calls.keys(), slot => (slot, true))
  for arm in graph.vertices[fork].children[1..] {
    @add_block(graph, arm, Region { calls, function: graph.vertices[fork].function }, edit budget)
  }
}

// Counts each call once. It leaves out the arms of a fork, and returns that fork's slot.
// allow(may-not-terminate): The graph has no cycles.
fn Tally.add_nodes(edit self, graph: DraftGraph, slot: Size, edit region: Region) -> Size? {
  vertex = graph.vertices[slot]
  @size += 1
  if vertex.verdict is not :no {
    is_hoisted = @hoisted.has(slot)
      or (not region.calls.has(slot)
        and region.function is some(function)
        and graph.is_free_of(slot, function))
    was_paid_for = copy if is_hoisted { @hoisted.get(slot) } else { region.calls.get(slot) }
    if is_hoisted { @hoisted[slot] = was_paid_for is not none }
    region.calls[slot] = was_paid_for is not none
    if was_paid_for == false { @size += cost_of_reuse(vertex.children.size) }
    if was_paid_for is not none { return none }
  }

  if vertex.node is none { region.holes.push(slot) }
  if graph.is_fork(slot) {
    _ = @add_nodes(graph, vertex.children[0], edit region)
    return slot
  }

  var fork: Size? = none
  for child in vertex.children { fork = @add_nodes(graph, child, edit region) else fork }
  fork
}

// Returns the most nodes that one reuse could save a hole, or none if a call that it could reuse
// has holes too.
pub fn Tally.nodes_to_spare(
  self,
  region: Region,
  hole: Size,
  graph: DraftGraph,
  edit budget: Budget,
) -> Int? {
  budget.spend(graph.vertices.size)
  waits = graph.waiting_for(hole)
  var inside = List.filled(graph.vertices.size, 0), most = 0
  for slot in graph.order {
    inside[slot] =
      min(graph.vertices[slot].children.sum(child => 1 + inside[child]), graph.vertices.size)
    if waits[slot] or not (region.calls.has(slot) or @hoisted.has(slot)) { continue }
    if not graph.is_complete(slot) { return none }
    most = max(most, inside[slot])
  }

  most
}
