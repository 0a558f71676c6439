// A draft, with what sharing needs to know about each of its nodes. It's only made if some types
// are listed as shareable.

import ./budget { Budget }
import ./draft { Draft, Node }
import ./shareable { Shareable, Verdict }

// A block is a function's body, an unpacking's body or an arm, and is known by its slot. The root's
// slot stands for the variables that the whole draft is given.
pub data Vertex {
  // It's none for a hole.
  node: Frozen<Node>?,
  // The block that binds each variable in scope.
  scope: Frozen<List<Size>>,
  children: List<Size> = [],
  // The blocks around it whose variables it uses, in order.
  needs: List<Size> = [],
  // Whether it's a shareable call.
  verdict: Verdict = :no,
}

pub fn Vertex.is_call(self) -> Bool { @node?.form is some(:call(_)) }

pub fn Vertex.is_function(self) -> Bool { @node?.form is some(:function(_)) }

// Returns how many variables a child binds, or none if it isn't a block.
pub fn Vertex.bound_by(self, index: Size) -> Size? {
  match try @node?.form {
    :function(count) => count
    :unpack if index > 0 => 2
    :split(_) if index > 0 => 1
    else => none
  }
}

// It has a vertex for each slot.
pub type Graph { pub readonly vertices: List<Vertex> }

// Making a vertex takes about as long as this many of the search's other steps.
pub const steps_per_vertex = 3

pub fn Graph.of(draft: Draft, shareable: Shareable, edit budget: Budget) -> Graph {
  budget.spend(draft.size() * steps_per_vertex)
  scope = Frozen.of(List.filled(draft.given_count, Size(0)))
  var graph = Graph {
    vertices: List.filled_by(draft.size(), slot => Vertex { node: draft.node(slot), scope }),
  }

  graph.add_scopes(0)
  graph.link(0)
  for edit vertex in graph.vertices {
    if vertex.node?.form is some(:call(callee)) {
      vertex.verdict = shareable.verdict(callee.output(), draft.bindings, edit budget)
    }
  }

  graph
}

// allow(may-not-terminate): The slots form a tree.
fn Graph.add_scopes(edit self, slot: Size) {
  node = copy @vertices[slot].node else return
  for index in 0..node.child_count {
    child = node.first_child + index
    var scope = copy @vertices[slot].scope
    if @vertices[slot].bound_by(index) is some(count) {
      scope.edit_value(blocks => blocks.grow_by(count, child))
    }

    @vertices[child].scope = scope
    @add_scopes(child)
  }
}

// allow(may-not-terminate): The slots form a tree.
fn Graph.link(edit self, slot: Size) {
  node = copy @vertices[slot].node else return
  children = List.filled_by(node.child_count, index => Size(node.first_child + index))
  var needs = List<Size>()
  if node.form is :variable(position) { needs.push(@vertices[slot].scope.value[position]) }
  for index, child in children {
    @link(child)
    for block in @vertices[child].needs {
      if block != node.first_child + index { needs.push(block) }
    }
  }

  needs.sort()
  needs.dedup()
  @vertices[slot].children = children
  @vertices[slot].needs = needs
}

// Says of each slot whether it has a call whose verdict is at least this good.
pub fn Graph.calls_that_are(self, least: Verdict) -> List<Bool> {
  @vertices.map(vertex => Int(vertex.verdict) >= Int(least))
}
