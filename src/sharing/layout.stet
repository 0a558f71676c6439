// Writes a graph as an expression. A shareable call is named if it would otherwise stand twice on
// one path, or inside a function whose variables it doesn't need. Its name goes at the start of the
// innermost block that will do.

import ../budget { Budget }
import ../expression { Arm, Expression }
import ../search/draft { Draft }
import ./draft_graph { DraftGraph, steps_per_vertex }

// `sources` has the slot that each node came from, with a node before its parts. It has none for a
// `let` and for a use of its name.
pub data Layout { expression: Expression, sources: List<Size?> }

// `is_shared` says of each slot whether its call is to be treated as shareable.
pub fn lay_out(graph: DraftGraph, slot: Size, is_shared: [Bool], edit budget: Budget) -> Layout {
  scope = graph.vertices[slot].scope.value
  var writer = Writer { graph, is_shared }
  for position, block in reverse scope { writer.positions[block] = position }
  expression = writer.block(graph.resolved(slot), scope.size, edit budget)
  Layout { expression, sources: take writer.sources }
}

// Returns the expression in a slot, with `()` in place of each hole. It takes each call to be
// shareable that could turn out to be.
pub fn sketch_of(
  draft: Draft,
  graph: read DraftGraph?,
  slot: Size,
  edit budget: Budget,
) -> Expression {
  linked = graph else return draft.sketch(slot)
  lay_out(linked, slot, linked.calls_that_are(:maybe), edit budget).expression
}

// Where a node is used, as seen from the start of a block.
type Place =
  // Just once, and not in an inner block.
  | once
  // Only in the blocks of the function, unpacking or split that's in this slot.
  | within(Size)
  // More than once on some path, so that no inner block will do.
  | often

type Writer {
  graph: read DraftGraph,
  is_shared: [Bool],
  // The position of the first variable of each block that's being written.
  positions: Map<Size, Size> = Map(),
  // The position of each name that's in scope, by the slot of its call.
  names: Map<Size, Size> = Map(),
  sources: List<Size?> = [],
}

// `depth` is the number of variables in scope.
// allow(may-not-terminate): Each call spends from the budget.
fn Writer.block(edit self, root: Size, depth: Size, edit budget: Budget) -> Expression {
  named = @calls_to_name(root, edit budget)
  var values = List<Expression>()
  for index, slot in named {
    @sources.push(none)
    values.push(@operand(slot, depth + index, edit budget))
    @names[slot] = depth + index
  }

  var body = @operand(root, depth + named.size, edit budget)
  for slot in named { _ = @names.swap_remove(slot) }
  while values.pop() is some(value) { body = :let(value, body) }
  body
}

// Returns the calls to name at the start of a block, each after those that it uses.
fn Writer.calls_to_name(self, root: Size, edit budget: Budget) -> List<Size> {
  var order = Set<Size>(), places = Map<Size, Place>(), named = List<Size>()
  @add_in_order(root, edit order)
  budget.spend(order.size * steps_per_vertex)
  places[root] = :once
  for slot in reverse order.into_list() {
    vertex = @graph.vertices[slot]
    var place = places[slot]
    if @is_shared[slot]
        and @has_to_leave(place)
        and vertex.needs.all(block => @positions.has(block)) {
      named.push(slot)
      place = :once
    }

    for index, child in vertex.children {
      here: Place = if place is :once and vertex.bound_by(index) is not none {
        :within(slot)
      } else {
        place
      }

      is_alike = places.get(child) is none or (here is :within(_) and places[child] == here)
      places[child] = if is_alike { here } else { :often }
    }
  }

  named.reverse()
  named
}

fn Writer.has_to_leave(self, place: Place) -> Bool {
  match place {
    :once => false
    :within(slot) => @graph.vertices[slot].is_function()
    :often => true
  }
}

// Adds each node that's still to be written, after its parts.
// allow(may-not-terminate): The graph has no cycles.
fn Writer.add_in_order(self, slot: Size, edit order: Set<Size>) {
  if order.has(slot) or @names.has(slot) { return }
  for child in @graph.vertices[slot].children { @add_in_order(child, edit order) }
  order.put(slot)
}

fn Writer.operand(edit self, slot: Size, depth: Size, edit budget: Budget) -> Expression {
  budget.spend()
  if @names.get(slot) is some(position) {
    @sources.push(none)
    return :variable(position)
  }

  @sources.push(slot)
  graph = @graph
  vertex = graph.vertices[slot]
  node = vertex.node else return :unit
  if node.form is :variable(position) {
    (block, offset) = vertex.binding_of(position)
    return :variable(@positions[block] + offset)
  }

  var parts = List<Expression>()
  for index, child in vertex.children {
    if vertex.bound_by(index) is some(count) {
      @positions[node.first_child + index] = depth
      parts.push(@block(child, depth + count, edit budget))
      _ = @positions.swap_remove(node.first_child + index)
    } else {
      parts.push(@operand(child, depth, edit budget))
    }
  }

  node.form.with_parts(parts)
}
