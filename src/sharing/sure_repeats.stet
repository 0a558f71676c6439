// Recognizes drafts that `repeats_a_call` is sure to refuse, however their holes are filled.
// Missing one only costs time, but dropping any other draft loses wirings.

import ../budget { Budget }
import ../problem { Problem }
import ../search/draft { Draft }
import ../terms { Bindings }
import ./graph { Graph, Vertex }

pub fn is_sure_to_repeat(
  draft: Draft,
  graph: Graph,
  problem: Problem,
  edit budget: Budget,
) -> Bool {
  // The checker's types can be more open than those that come from a guess.
  if draft.has_guess { return false }

  calls = graph.order.filter(slot => {
    vertex = graph.vertices[slot]
    vertex.verdict is :yes
      and vertex.is_complete
      and vertex.needs.any(block => graph.subject_of(block) is not none)
  })

  if calls.any(slot => is_stranded(graph, slot, edit budget)) { return true }

  twins = Twins { graph, bindings: draft.bindings, problem }
  for later, slot in calls {
    for earlier in calls[..later] {
      if twins.are_same(earlier, slot, edit budget) and graph.share_a_path(earlier, slot) {
        return true
      }
    }
  }

  false
}

// Whether a call is held inside a function by a payload or a part, and needs none of the
// parameters.
fn is_stranded(graph: Graph, call: Size, edit budget: Budget) -> Bool {
  innermost = graph.vertices[call].needs.last() else return false
  function = graph.vertices[innermost].function else return false
  var blocks = Set.of(graph.vertices[call].needs), next = 0
  while next < blocks.size {
    budget.spend()
    block = blocks.key_at(next)
    next += 1
    if not graph.encloses(function, block) { continue }

    // A block with no subject binds the parameters, and a subject with holes may yet use them.
    subject = graph.subject_of(block) else return false
    if not graph.is_complete(subject) { return false }
    blocks.extend(graph.vertices[subject].needs)
  }

  not graph.may_leave(call, function)
}

data Twins { graph: read Graph, bindings: read Bindings, problem: read Problem }

// Whether two complete nodes are sure to be the same value.
fn Twins.are_same(self, left: Size, right: Size, edit budget: Budget) -> Bool {
  if left == right { return true }
  if not @are_alike(left, right, edit budget) { return false }
  match (@graph.vertices[left].node?.form, @graph.vertices[right].node?.form) {
    (some(:call(a)), some(:call(b))) => @bindings.are_same(a.output(), b.output(), edit budget)
    (some(:component(name)), _) => @problem.components[name].unknown_count == 0
    else => true
  }
}

// Whether they're written alike, taking the payloads and parts of the same value to be alike.
// allow(may-not-terminate): Each call spends from the budget.
fn Twins.are_alike(self, left: Size, right: Size, edit budget: Budget) -> Bool {
  budget.spend()
  graph = @graph
  (a, b) = (graph.vertices[left], graph.vertices[right])
  (some(first), some(second)) = (a.node, b.node) else return false
  if left == right { return true }
  match (first.form, second.form) {
    (:variable(p), :variable(q)) => {
      ((block, offset), (other, other_offset)) = (a.binding_of(p), b.binding_of(q))
      if offset != other_offset { return false }
      if block == other { return true }
      (some(subject), some(twin)) =
        (graph.subject_of(block), graph.subject_of(other)) else return false
      graph.position_of(block) == graph.position_of(other) and @are_same(subject, twin, edit budget)
    }
    (:call(_), :call(_)) => @have_alike_children(a, b, edit budget)
    else => first.form == second.form and @have_alike_children(a, b, edit budget)
  }
}

fn Twins.have_alike_children(self, a: Vertex, b: Vertex, edit budget: Budget) -> Bool {
  if a.children.size != b.children.size { return false }
  for index, child in a.children {
    if not @are_alike(child, b.children[index], edit budget) { return false }
  }

  true
}
