// Finds the shareable calls that a wiring would make twice, because no name can hold them. A call
// on a payload or a part can't be named outside its split or unpacking. Another wiring takes that
// value apart further out, so these are refused.

import ./budget { Budget }
import ./derivation { Derivation, TypedNode }
import ./draft { Draft }
import ./expression { Expression, parts_of }
import ./graph { Graph, Vertex }
import ./problem { Problem }
import ./spellings { Meaning, Spellings }
import ./terms { Bindings }
import ./type_table { TypeId }

pub fn repeats_a_call(wiring: Expression, types: Derivation, edit budget: Budget) -> Bool {
  if wiring.count(node => node is :unpack(_, _) | :split(_, _)) == 0 { return false }
  var finder = Finder { types }
  finder.calls_in(wiring, types.root, edit budget) is none
}

// Two values are the same if they have the same type, and are spelled alike.
data Value { spelling: Size, type_id: TypeId }

// What a variable holds, unless it's a name.
type Symbol =
  // This has a number that no other parameter has.
  | parameter(Size)
  // The value that's taken apart, and the position of the payload or the half.
  | part(Value, Size)

type Finder {
  types: read Derivation,
  spellings: Spellings = Spellings.new(),
  symbols: Set<Symbol> = Set(),
  scope: List<Meaning> = [],
}

// Returns the shareable calls on all of an expression's paths, or none if one path has a call
// twice.
// allow(may-not-terminate): Each call spends from the budget.
fn Finder.calls_in(
  edit self,
  expression: Expression,
  node: TypedNode,
  edit budget: Budget,
) -> Set<Value>? {
  var calls = Set<Value>(), in_arms = Set<Value>()
  if expression is :call(_, _) and @types.is_shareable[node.type_id] {
    calls.put(@value_of(expression, node, edit budget))
  }

  outer = @scope.size
  for index, part in parts_of(expression) {
    added = List.filled_by(part.added, at => @meaning_of(expression, node, index + at, edit budget))
    @scope.append(added)
    inside = try @calls_in(part.expression, node.parts[index], edit budget)
    @scope.truncate(outer)

    budget.spend(1 + inside.size)
    if calls.has_any(inside) { return none }
    if expression is :split(_, _) and index > 0 {
      in_arms.add_all(inside)
    } else {
      calls.add_all(inside)
    }
  }

  calls.union(in_arms)
}

fn Finder.value_of(
  edit self,
  expression: Expression,
  node: TypedNode,
  edit budget: Budget,
) -> Value {
  Value {
    spelling: @spellings.number_of(expression, edit @scope, 0, edit budget),
    type_id: node.type_id,
  }
}

// `position` tells a variable from the others that the same node binds.
fn Finder.meaning_of(
  edit self,
  binder: Expression,
  node: TypedNode,
  position: Size,
  edit budget: Budget,
) -> Meaning {
  symbol: Symbol = match binder {
    :let(value, _) => return :value(value, Map())
    :unpack(subject, _) | :split(subject, _) =>
      :part(@value_of(subject, node.parts[0], edit budget), position)
    else => :parameter(@symbols.size)
  }

  @symbols.put(symbol)
  :symbol(@symbols.position(symbol) else panic("it's there"))
}

// Whether a draft is sure to make a call twice, however its holes are filled. This only saves time.
pub fn is_sure_to_repeat(
  draft: Draft,
  graph: Graph,
  problem: Problem,
  edit budget: Budget,
) -> Bool {
  // The checker's types can be more open than those that come from a guess.
  if draft.has_guess { return false }

  calls = graph.order.filter(slot => {
    vertex = graph.vertices[slot]
    vertex.verdict is :yes
      and vertex.is_complete
      and vertex.needs.any(block => graph.subject_of(block) is not none)
  })

  twins = Twins { graph, bindings: draft.bindings, problem }
  for later, slot in calls {
    for earlier in calls[..later] {
      if twins.are_same(earlier, slot, edit budget) and graph.share_a_path(earlier, slot) {
        return true
      }
    }
  }

  false
}

data Twins { graph: read Graph, bindings: read Bindings, problem: read Problem }

// Whether two complete nodes are sure to be the same value.
fn Twins.are_same(self, left: Size, right: Size, edit budget: Budget) -> Bool {
  if left == right { return true }
  if not @are_alike(left, right, edit budget) { return false }
  match (@graph.vertices[left].node?.form, @graph.vertices[right].node?.form) {
    (some(:call(a)), some(:call(b))) => @bindings.are_same(a.output(), b.output(), edit budget)
    (some(:component(name)), _) => @problem.components[name].unknown_count == 0
    else => true
  }
}

// Whether they're written alike, taking the payloads and parts of the same value to be alike.
// allow(may-not-terminate): Each call spends from the budget.
fn Twins.are_alike(self, left: Size, right: Size, edit budget: Budget) -> Bool {
  budget.spend()
  graph = @graph
  (a, b) = (graph.vertices[left], graph.vertices[right])
  (some(first), some(second)) = (a.node, b.node) else return false
  if left == right { return true }
  match (first.form, second.form) {
    (:variable(p), :variable(q)) => {
      ((block, offset), (other, other_offset)) = (a.binding_of(p), b.binding_of(q))
      if offset != other_offset { return false }
      if block == other { return true }
      (some(subject), some(twin)) =
        (graph.subject_of(block), graph.subject_of(other)) else return false
      graph.position_of(block) == graph.position_of(other) and @are_same(subject, twin, edit budget)
    }
    (:call(_), :call(_)) => @have_alike_children(a, b, edit budget)
    else => first.form == second.form and @have_alike_children(a, b, edit budget)
  }
}

fn Twins.have_alike_children(self, a: Vertex, b: Vertex, edit budget: Budget) -> Bool {
  if a.children.size != b.children.size { return false }
  for index, child in a.children {
    if not @are_alike(child, b.children[index], edit budget) { return false }
  }

  true
}
