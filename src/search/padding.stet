// Recognizes drafts that are just another wiring, padded or reordered. They'd crowd out the
// real alternatives, and one pair among the components would give every type endless wirings.

import ../budget { Budget }
import ../checker/derivation { TypedNode }
import ../checker/type_table { TypeId }
import ../expression { Expression, parts_of }
import ../sharing/draft_graph { DraftGraph }
import ../sharing/layout { sketch_of }
import ./draft { Draft, Subject }
import ./ordering { is_out_of_order, uses_a_half }

// Carries out the draft's reviews whose parts are now complete, and removes them.
pub fn is_padded(edit draft: Draft, graph: read DraftGraph?, edit budget: Budget) -> Bool {
  draft.take_due_reviews(graph).any(review => match review {
    :binder(slot, depth) => binds_needlessly(sketch_of(draft, graph, slot, edit budget), depth)
    :subject(subject, goal) => {
      goal.scope.subjects.any(outer => reopens(draft, graph, subject, outer, edit budget))
        or is_out_of_order(draft, graph, subject, goal, edit budget)
    }
  })
}

// Whether a wiring has padding that depends on where its names went, so that a review let it pass.
pub fn is_padded_as_written(wiring: Expression, types: TypedNode) -> Bool {
  wiring.count(node => node is :function(0, :call(:component(_) | :variable(_), []))) > 0
    or opens_again(wiring, types, 0, [])
}

// A value that's unpacked or split, and the number of variables that it has in scope.
data Opened { value: read Expression, type_id: TypeId, depth: Size }

fn opens_again(expression: Expression, node: TypedNode, depth: Size, around: [Opened]) -> Bool {
  var inside = copy around
  if expression is :unpack(value, _) | :split(value, _) {
    type_id = node.parts[0].type_id
    is_open_already = around.any(
      outer => outer.type_id == type_id
        and outer.value.moved(outer.depth, depth - outer.depth) == value
    )
    if is_open_already { return true }
    inside.push(Opened { value, type_id, depth })
  }

  for index, part in parts_of(expression) {
    opened: [Opened] = if index == 0 { around } else { inside }
    if opens_again(part.expression, node.parts[index], depth + part.added, opened) { return true }
  }

  false
}

// `depth` is the position of the first variable that the expression binds.
fn binds_needlessly(expression: Expression, depth: Size) -> Bool {
  match expression {
    :let(_, body) => binds_needlessly(body, depth + 1)
    :unpack(_, body) => not uses_a_half(body, depth)
    :split(_, arms) =>
      arms.all(arm => arm.body == arms[0].body and not arm.body.mentions(:variable(depth)))
    // This is `fn(x) => f(x)`, where `f` would do.
    :function(count, :call(:component(_) | :variable(_), arguments)) => {
      arguments == List.filled_by(count, index => Expression.variable(depth + index))
    }
    else => false
  }
}

// Whether a subject is an outer one again. A generic value may be taken apart twice, as long as
// that's at two different types.
fn reopens(
  draft: Draft,
  graph: read DraftGraph?,
  subject: Subject,
  outer: Subject,
  edit budget: Budget,
) -> Bool {
  budget.spend()
  if not draft.is_complete(outer.slot, graph) { return false }
  if graph is some(linked)
      and linked.may_leave(
        linked.vertices[subject.slot].parent,
        linked.vertices[outer.slot].parent,
      ) {
    return false
  }

  opened =
    sketch_of(draft, graph, outer.slot, edit budget).moved(outer.depth, subject.depth - outer.depth)
  sketch_of(draft, graph, subject.slot, edit budget) == opened
    and draft.bindings.are_same(subject.term, outer.term, edit budget)
}
