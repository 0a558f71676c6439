// Pairs that are unpacked one after another, and don't depend on each other, could go in any order.
// Only one is kept, or n pairs would have n! orders.

import ../budget { Budget }
import ../expression { Expression, parts_of }
import ../sharing/draft_graph { DraftGraph }
import ../sharing/layout { lay_out, sketch_of }
import ../sharing/spellings { words_for }
import ./draft { Draft, Goal, Subject }

// Whether a pair could move ahead of one that sorts after it. What's left is the order in which
// each pair sorts first among those that could have been unpacked there.
pub fn is_out_of_order(
  draft: Draft,
  graph: read DraftGraph?,
  subject: Subject,
  goal: Goal,
  edit budget: Budget,
) -> Bool {
  is_pair = subject.term is :known(shape) and shape.head is :pair
  if not is_pair or not subject.follows_unpacking { return false }

  value = sketch_of(draft, graph, subject.slot, edit budget)
  key = sort_key(value)
  for earlier in reverse goal.scope.subjects {
    if uses_a_half(value, earlier.depth) { return false }
    other = sketch_of(draft, graph, earlier.slot, edit budget)

    // Moving it could put another unpacking of the same value inside its own, which is padding.
    if other.count(node => node is :unpack(inner, _) and sort_key(inner) == key) > 0 {
      return false
    }

    if key < sort_key(other) { return true }
    if key == sort_key(other)
        and draft.is_complete(earlier.slot, graph)
        and long_key(draft, graph, subject, subject.depth, edit budget)
          < long_key(draft, graph, earlier, subject.depth, edit budget) {
      return true
    }

    if not earlier.follows_unpacking { break }
  }

  false
}

// `position` is that of the variable that holds a pair's first half.
pub fn uses_a_half(expression: Expression, position: Size) -> Bool {
  expression.mentions(:variable(position)) or expression.mentions(:variable(position + 1))
}

fn sort_key(subject: Expression) -> (Text, Int) {
  match subject {
    :variable(position) => ("", position)
    :component(name) => (name, 0)
    :call(inner, _) | :let(_, inner) => sort_key(inner)
    else => panic("only names and calls are taken apart")
  }
}

// A node's words, and a variable's position or else the number of its parts.
pub type Token = (List<Text>, Int)

// Lists all of a subject's nodes, as they'd be with `depth` variables in scope.
fn long_key(
  draft: Draft,
  graph: read DraftGraph?,
  subject: Subject,
  depth: Size,
  edit budget: Budget,
) -> List<Token> {
  // Taking every call to be shareable keeps the key from changing as types are settled.
  value = if graph is some(linked) {
    lay_out(
      linked,
      subject.slot,
      linked.vertices.map(vertex => vertex.is_call()),
      edit budget,
    ).expression
  } else {
    draft.sketch(subject.slot)
  }

  var tokens = List<Token>()
  add_tokens(value.moved(subject.depth, depth - subject.depth), edit tokens)
  budget.spend(tokens.size)
  tokens
}

// allow(may-not-terminate): Each call's expression is a part of its caller's.
fn add_tokens(expression: Expression, edit tokens: List<Token>) {
  parts = parts_of(expression)
  tokens.push(match expression {
    :variable(position) => ([], position)
    else => (words_for(expression), parts.size)
  })

  for part in parts { add_tokens(part.expression, edit tokens) }
}

// Two pairs can sort alike, as when a generic one is unpacked at two types. So finished wirings are
// compared too. This lists a wiring's nodes, with each unpacking or name where it's first used.
pub fn unordered_key(wiring: Expression) -> List<Token> {
  var lister = Lister {}
  lister.add(wiring, [])
  take lister.tokens
}

// A variable, as the position of its binder in a list, and its own among that binder's variables.
type Variable = (Size, Size)

type Binder =
  // An unpacking or a name, the variables that its value sees, and the position of the token where
  // its row of unpackings and names would begin.
  | unused(Expression, List<Variable>, Size)
  // The position of the token for its first use, or else for its function or arm.
  | listed(Size)

type Lister { tokens: List<Token> = [], binders: List<Binder> = [] }

// allow(may-not-terminate): Each binder's value is listed once.
fn Lister.add(edit self, expression: Expression, scope: [Variable]) {
  here = @tokens.size
  parts = parts_of(expression)
  match expression {
    :let(value, body) | :unpack(value, body) =>
      @add_body(body, scope, parts[1].added, :unused(value, scope, here))
    :variable(position) => {
      (binder, offset) = scope[position]
      match copy @binders[binder] {
        :listed(at) => @tokens.push((["use", "{offset}"], at))
        :unused(value, seen, row) => {
          @binders[binder] = :listed(here)
          @tokens.push((["first use", "{offset}"], row))
          @add(value, seen)
        }
      }
    }
    else => {
      @tokens.push((words_for(expression), parts.size))
      for part in parts { @add_body(part.expression, scope, part.added, :listed(here)) }
    }
  }
}

fn Lister.add_body(
  edit self,
  body: Expression,
  scope: [Variable],
  count: Size,
  take binder: Binder,
) {
  added = List.filled_by(count, offset => (Size(@binders.size), Size(offset)))
  @binders.push(binder)
  @add(body, scope + added)
}
