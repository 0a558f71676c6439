// A draft, with what sharing needs to know about each of its nodes. It's only made if some types
// are listed as shareable.

import ../budget { Budget }
import ../search/draft { Draft, Node }
import ../shareable { Shareable, Verdict }
import ../terms { Term }

// A block is a function's body, an unpacking's body or an arm, and is known by its slot. The root's
// slot stands for the variables that the whole draft is given.
pub data Vertex {
  // It's none for a hole.
  node: Frozen<Node>?,
  // The block that binds each variable in scope.
  scope: Frozen<List<Size>>,
  // The slot of the node that it was built for, and not of any that reuse it.
  parent: Size = 0,
  // The slot of the innermost function that it was built in.
  function: Size? = none,
  // It and the nodes that were built inside it have these numbers, in the order that they're
  // written.
  first_number: Size = 0,
  last_number: Size = 0,
  // Where a child reuses a call, this has the call's own slot.
  children: List<Size> = [],
  is_complete: Bool = false,
  // The blocks around it whose variables it uses, in order.
  needs: List<Size> = [],
  // Whether it's a shareable call.
  verdict: Verdict = :no,
  // Whether it has holes, and has all of those on its paths. If so, a call that's yet to be built
  // inside it can only be named outside it in order to leave a function.
  is_alone: Bool = false,
}

pub fn Vertex.is_call(self) -> Bool { @node?.form is some(:call(_)) }

// Returns the type of a call that is shareable, or could turn out to be.
pub fn Vertex.shareable_result(self) -> Term? {
  if @verdict is not :no and @node?.form is some(:call(callee)) { callee.output() } else { none }
}

pub fn Vertex.is_function(self) -> Bool { @node?.form is some(:function(_)) }

// Returns how many variables a child binds, or none if it isn't a block.
pub fn Vertex.bound_by(self, index: Size) -> Size? {
  match try @node?.form {
    :function(count) => count
    :unpack if index > 0 => 2
    :split(_) if index > 0 => 1
    else => none
  }
}

// Returns the block that binds a variable, and the variable's position among that block's own.
pub fn Vertex.binding_of(self, position: Size) -> (Size, Size) {
  block = @scope.value[position]
  (block, position - (@scope.value.find(block) else panic("it's there")))
}

// It has a vertex for each slot.
pub type DraftGraph {
  pub readonly vertices: List<Vertex>,
  // The slots that the root leads to, each after its children.
  pub readonly order: List<Size> = [],
  // The slots of the calls that are reused.
  pub readonly reused: Set<Size> = Set(),
}

// Making a vertex takes about as long as this many of the search's other steps.
pub const steps_per_vertex = 3

// Returns none if a call is reused but isn't shareable, or is reused outside a block that it needs.
pub fn DraftGraph.of(draft: Draft, shareable: Shareable, edit budget: Budget) -> DraftGraph? {
  budget.spend(draft.size() * steps_per_vertex)
  scope = Frozen.of(List.filled(draft.given_count, Size(0)))
  var graph = DraftGraph {
    vertices: List.filled_by(draft.size(), slot => Vertex { node: draft.node(slot), scope }),
  }

  for edit vertex in graph.vertices {
    if vertex.node?.form is some(:call(callee)) {
      vertex.verdict = shareable.verdict(callee.output(), draft.bindings, edit budget)
    } else if vertex.node?.form is some(:reuse(call)) {
      graph.reused.put(call)
    }
  }

  if graph.reused.any(slot => graph.vertices[slot].verdict is :no) { return none }

  var is_linked = List.filled(draft.size(), false)
  graph.add_scopes(0, 0)
  graph.link(0, edit is_linked)
  if not graph.vertices[0].is_complete { graph.mark_alone(0) }
  if graph.vertices[0].needs.any(block => block != 0) { none } else { graph }
}

// allow(may-not-terminate): The slots form a tree.
fn DraftGraph.add_scopes(edit self, slot: Size, number: Size) {
  @vertices[slot].first_number = number
  @vertices[slot].last_number = number
  node = copy @vertices[slot].node else return
  for index in 0..node.child_count {
    child = node.first_child + index
    var scope = copy @vertices[slot].scope
    if @vertices[slot].bound_by(index) is some(count) {
      scope.edit_value(blocks => blocks.grow_by(count, child))
    }

    @vertices[child].scope = scope
    @vertices[child].parent = slot
    @vertices[child].function = if node.form is :function(_) {
      slot
    } else {
      @vertices[slot].function
    }

    @add_scopes(child, @vertices[slot].last_number + 1)
    @vertices[slot].last_number = @vertices[child].last_number
  }
}

// allow(may-not-terminate): Each slot is linked once.
fn DraftGraph.link(edit self, slot: Size, edit is_linked: List<Bool>) {
  if replace(edit is_linked[slot], true) { return }
  if copy @vertices[slot].node is some(node) {
    children = List.filled_by(node.child_count, index => @resolved(node.first_child + index))
    var needs = List<Size>()
    if node.form is :variable(position) { needs.push(@vertices[slot].scope.value[position]) }
    for index, child in children {
      @link(child, edit is_linked)
      for block in @vertices[child].needs {
        if block != node.first_child + index { needs.push(block) }
      }
    }

    needs.sort()
    needs.dedup()
    @vertices[slot].is_complete = children.all(child => @vertices[child].is_complete)
    @vertices[slot].children = children
    @vertices[slot].needs = needs
  }

  @order.push(slot)
}

// It stops at a call that's reused, since that may have other holes beside it in its other place.
// allow(may-not-terminate): The graph has no cycles.
fn DraftGraph.mark_alone(edit self, slot: Size) {
  if @reused.has(slot) { return }
  @vertices[slot].is_alone = true
  unfinished = @vertices[slot].children.filter(child => not @vertices[child].is_complete)
  if unfinished.size == 1 or @is_fork(slot) {
    for child in unfinished { @mark_alone(child) }
  }
}

// Whether it's a split whose arms can't come to share any more calls, except for those that leave a
// function.
pub fn DraftGraph.is_fork(self, slot: Size) -> Bool {
  vertex = @vertices[slot]
  vertex.is_alone and vertex.node?.form is some(:split(_)) and @is_complete(vertex.children[0])
}

pub fn DraftGraph.has_shareable_call(self) -> Bool {
  @vertices.any(vertex => vertex.verdict is not :no)
}

// Whether one node was built inside another.
pub fn DraftGraph.encloses(self, outer: Size, inner: Size) -> Bool {
  @vertices[outer].first_number < @vertices[inner].first_number <= @vertices[outer].last_number
}

// Whether neither of two nodes was built in another arm of a split than the other.
pub fn DraftGraph.share_a_path(self, left: Size, right: Size) -> Bool {
  var child = left
  while child != 0 and not @encloses(@vertices[child].parent, right) {
    child = @vertices[child].parent
  }

  outer = @vertices[@vertices[child].parent]
  if outer.node?.form is not some(:split(_)) { return true }
  subject = outer.children[0]
  [left, right].any(slot => slot == subject or @encloses(subject, slot))
}

// Returns the value whose payload or halves a block binds, if it's an arm or an unpacking's body.
pub fn DraftGraph.subject_of(self, block: Size) -> Size? {
  binder = @vertices[@vertices[block].parent]
  if block == 0 or binder.is_function() { none } else { binder.children[0] }
}

// Returns a node's position among the children of the one that it was built for.
pub fn DraftGraph.position_of(self, slot: Size) -> Size {
  slot - (@vertices[@vertices[slot].parent].node?.first_child else panic("it has children"))
}

// Whether a node uses no variable that's bound inside another, as far as it's built.
pub fn DraftGraph.is_free_of(self, slot: Size, outer: Size) -> Bool {
  not @vertices[slot].needs.any(block => @encloses(outer, block))
}

// Returns the innermost function around a node, unless a shareable call could take the node out of
// it.
pub fn DraftGraph.function_holding(self, inner: Size) -> Size? {
  function = try @vertices[inner].function
  var slot = inner
  while slot != function {
    if @vertices[slot].verdict is not :no { return none }
    slot = @vertices[slot].parent
  }

  function
}

// Whether a node could end up outside one that it was built in, as part of a call that's named.
pub fn DraftGraph.may_leave(self, inner: Size, outer: Size) -> Bool {
  // If nothing beside it could reuse the call, that only leaves along with a function around it.
  is_alone = @vertices[outer].is_alone and not @is_complete(inner)
  left = if is_alone { @vertices[outer].function else return false } else { outer }
  var slot = inner
  while slot != outer {
    if @vertices[slot].verdict is not :no and @is_free_of(slot, left) { return true }
    slot = @vertices[slot].parent
  }

  false
}

// Returns the slot of the call that a slot reuses, or else that slot itself.
pub fn DraftGraph.resolved(self, slot: Size) -> Size {
  if @vertices[slot].node?.form is some(:reuse(call)) { call } else { slot }
}

pub fn DraftGraph.is_complete(self, slot: Size) -> Bool { @vertices[@resolved(slot)].is_complete }

// Says of each slot whether it leads to this hole.
pub fn DraftGraph.waiting_for(self, hole: Size) -> List<Bool> {
  var waits = List.filled(@vertices.size, false)
  for slot in @order {
    waits[slot] = slot == hole or @vertices[slot].children.any(child => waits[child])
  }

  waits
}

// Says of each slot whether it has a call whose verdict is at least this good.
pub fn DraftGraph.calls_that_are(self, least: Verdict) -> List<Bool> {
  @vertices.map(vertex => Int(vertex.verdict) >= Int(least))
}
