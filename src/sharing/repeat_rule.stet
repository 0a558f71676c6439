// Decides the rule that no shareable call repeats. A wiring is only returned if it passes both of
// these checks, and neither covers the other:
// - `builds_a_call_twice` refuses a draft that builds a call again where it could have reused it.
//   The layout then gives each reused call a name.
// - `repeats_a_call` refuses a finished wiring whose calls no name can hold. A call on a payload or
//   a part can't be named outside its split or unpacking. Another wiring takes that value apart
//   further out.
//
// repeat_shortcuts.stet foresees some of the second check's refusals, only to save time.

import ../budget { Budget }
import ../checker/derivation { Derivation, TypedNode }
import ../checker/type_table { TypeId }
import ../estimate/outline { Outline }
import ../expression { Expression, parts_of }
import ../search/draft { Draft }
import ../terms { Term }
import ./draft_graph { DraftGraph }
import ./layout { sketch_of }
import ./spellings { Meaning, Spellings }

// Whether a shareable call has been built twice. Another draft reuses the first in place of the
// second.
pub fn builds_a_call_twice(draft: Draft, graph: DraftGraph, edit budget: Budget) -> Bool {
  var alike = Map<(Outline, List<Size>), List<Size>>()
  for slot, vertex in graph.vertices {
    if vertex.verdict is :yes and vertex.is_complete and vertex.shareable_result() is some(result) {
      key = (Outline.of(result, draft.bindings), copy vertex.needs)
      alike.get_or_insert(key, []).push(slot)
    }
  }

  alike.any((_, slots) => slots.size > 1 and have_a_repeat(draft, graph, slots, edit budget))
}

// The calls use the variables of the same blocks, but may have different numbers of others in
// scope.
fn have_a_repeat(draft: Draft, graph: DraftGraph, slots: [Size], edit budget: Budget) -> Bool {
  depths = slots.map(slot => graph.vertices[slot].scope.value.size)
  deepest = depths.max() else return false
  var types = Map<Expression, List<Term>>()
  for index, slot in slots {
    call = sketch_of(draft, graph, slot, edit budget)
    result = graph.vertices[slot].shareable_result() else panic("it's shareable")
    edit earlier = types.get_or_insert(call.moved(depths[index], deepest - depths[index]), [])
    if earlier.any(other => draft.bindings.are_same(other, result, edit budget)) { return true }
    earlier.push(result)
  }

  false
}

// Whether a wiring has a shareable call twice on one path, or one that's the same on every call of
// the function that it stands in.
pub fn repeats_a_call(wiring: Expression, types: Derivation, edit budget: Budget) -> Bool {
  if wiring.count(node => node is :unpack(_, _) | :split(_, _)) == 0 { return false }
  var finder = Finder { types }
  has_stranded_call(wiring, types.root, types, [], is_in_function: false, edit budget)
    or finder.calls_in(wiring, types.root, edit budget) is none
}

// Whether a shareable call needs none of the parameters of the innermost function around it. Inside
// a function, `varies` says of each variable whether it comes from one of those.
fn has_stranded_call(
  expression: Expression,
  node: TypedNode,
  types: Derivation,
  varies: [Bool],
  is_in_function: Bool,
  edit budget: Budget,
) -> Bool {
  if is_in_function
      and expression is :call(_, _)
      and types.is_shareable[node.type_id]
      and not mentions_any(expression, varies, edit budget) {
    return true
  }

  if expression is :function(count, body) {
    inside = List.filled(varies.size, false) + List.filled(count, true)
    return has_stranded_call(body, node.parts[0], types, inside, is_in_function: true, edit budget)
  }

  does_value_vary = expression is :let(value, _) | :unpack(value, _) | :split(value, _)
    and mentions_any(value, varies, edit budget)
  for index, part in parts_of(expression) {
    inside = varies + List.filled(part.added, does_value_vary)
    if has_stranded_call(
      part.expression,
      node.parts[index],
      types,
      inside,
      is_in_function,
      edit budget,
    ) {
      return true
    }
  }

  false
}

// `flags` has one for each variable in scope.
fn mentions_any(expression: Expression, flags: [Bool], edit budget: Budget) -> Bool {
  budget.spend(expression.size())
  expression.count(node => node is :variable(position) and flags.get(position) == true) > 0
}

// Two values are the same if they have the same type, and are spelled alike.
data Value { spelling: Size, type_id: TypeId }

// What a variable holds, unless it's a name.
type Symbol =
  // This has a number that no other parameter has.
  | parameter(Size)
  // The value that's taken apart, and the position of the payload or the half.
  | part(Value, Size)

type Finder {
  types: read Derivation,
  spellings: Spellings = Spellings.new(),
  symbols: Set<Symbol> = Set(),
  scope: List<Meaning> = [],
}

// Returns the shareable calls on all of an expression's paths, or none if one path has a call
// twice.
// allow(may-not-terminate): Each call spends from the budget.
fn Finder.calls_in(
  edit self,
  expression: Expression,
  node: TypedNode,
  edit budget: Budget,
) -> Set<Value>? {
  var calls = Set<Value>(), in_arms = Set<Value>()
  if expression is :call(_, _) and @types.is_shareable[node.type_id] {
    calls.put(@value_of(expression, node, edit budget))
  }

  outer = @scope.size
  for index, part in parts_of(expression) {
    added = List.filled_by(part.added, at => @meaning_of(expression, node, index + at, edit budget))
    @scope.append(added)
    inside = try @calls_in(part.expression, node.parts[index], edit budget)
    @scope.truncate(outer)

    budget.spend(1 + inside.size)
    if calls.has_any(inside) { return none }
    if expression is :split(_, _) and index > 0 {
      in_arms.add_all(inside)
    } else {
      calls.add_all(inside)
    }
  }

  calls.union(in_arms)
}

fn Finder.value_of(
  edit self,
  expression: Expression,
  node: TypedNode,
  edit budget: Budget,
) -> Value {
  Value {
    spelling: @spellings.number_of(expression, edit @scope, 0, edit budget),
    type_id: node.type_id,
  }
}

// `position` tells a variable from the others that the same node binds.
fn Finder.meaning_of(
  edit self,
  binder: Expression,
  node: TypedNode,
  position: Size,
  edit budget: Budget,
) -> Meaning {
  symbol: Symbol = match binder {
    :let(value, _) => return :value(value, Map())
    :unpack(subject, _) | :split(subject, _) =>
      :part(@value_of(subject, node.parts[0], edit budget), position)
    else => :parameter(@symbols.size)
  }

  @symbols.put(symbol)
  :symbol(@symbols.position(symbol) else panic("it's there"))
}
