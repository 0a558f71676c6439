// Takes types and expressions apart and puts them together again, without the package's own code.

import /wiring { Arm, Case, Expression, Type }

pub fn parts_of(signature: Type) -> List<Type> {
  match signature {
    :variable(_) | :unit => []
    :named(_, arguments) => arguments
    :pair(first, second) => [first, second]
    :variant(cases) => cases.map(case => case.payload)
    :function(parameters, output) => parameters + [output]
  }
}

pub fn with_parts(signature: Type, take parts: List<Type>) -> Type {
  match signature {
    :variable(_) | :unit => signature
    :named(name, _) => :named(name, parts)
    :pair(_, _) => :pair(parts[0], parts[1])
    :variant(cases) =>
      :variant(List.filled_by(cases.size, at => Case { ..cases[at], payload: parts[at] }))
    :function(_, _) => :function(parts[..parts.size - 1], parts[parts.size - 1])
  }
}

pub fn children_of(expression: Expression) -> List<Expression> {
  match expression {
    :component(_) | :variable(_) | :unit => []
    :case(_, inner) | :function(_, inner) => [inner]
    :pair(first, second) | :unpack(first, second) | :let(first, second) => [first, second]
    :call(callee, arguments) => List.filled(1, callee) + arguments
    :split(subject, arms) => List.filled(1, subject) + arms.map(arm => arm.body)
  }
}

pub fn with_children(expression: Expression, children: [Expression]) -> Expression {
  match expression {
    :component(_) | :variable(_) | :unit => expression
    :case(label, _) => :case(label, children[0])
    :function(count, _) => :function(count, children[0])
    :pair(_, _) => :pair(children[0], children[1])
    :unpack(_, _) => :unpack(children[0], children[1])
    :let(_, _) => :let(children[0], children[1])
    :call(_, _) => :call(children[0], children[1..])
    :split(_, arms) => :split(children[0], List.filled_by(arms.size, at => Arm {
      ..arms[at],
      body: children[1 + at],
    }))
  }
}

// Names the variables that an expression binds itself by counting from `depth`, where they start.
// Two expressions are the same, wherever they are, if they're equal after this.
pub fn placeless(expression: Expression, depth: Size) -> Expression {
  if expression is :variable(position) and position >= depth {
    return :component("own {position - depth}")
  }

  with_children(expression, children_of(expression).map(child => placeless(child, depth)))
}

pub fn renumbered(expression: Expression, from: Size, by: Int) -> Expression {
  if expression is :variable(position) and position >= from { return :variable(position + by) }
  with_children(expression, children_of(expression).map(child => renumbered(child, from, by)))
}

// With `leaves_marks`, each `let` leaves a mark. That shows where the names were, but not their
// order.
pub fn written_out(
  expression: Expression,
  leaves_marks: Bool = false,
  depth: Size = 0,
) -> Expression {
  if expression is :let(value, body) {
    rest = written_out(substituted(body, value, depth, depth + 1), leaves_marks, depth)
    return if leaves_marks { :case("let", rest) } else { rest }
  }

  children = children_of(expression)
  with_children(expression, List.filled_by(children.size, index => {
    written_out(children[index], leaves_marks, depth + bound_by(expression, index))
  }))
}

// Removes the variable at `position`, and puts its value in its place.
fn substituted(
  expression: Expression,
  value: Expression,
  position: Size,
  depth: Size,
) -> Expression {
  if expression == :variable(position) { return renumbered(value, position, depth - 1 - position) }
  if expression is :variable(_) { return renumbered(expression, position, -1) }
  children = children_of(expression)
  with_children(expression, List.filled_by(children.size, index => {
    substituted(children[index], value, position, depth + bound_by(expression, index))
  }))
}

fn bound_by(expression: Expression, index: Size) -> Size {
  match expression {
    :function(count, _) => count
    :unpack(_, _) if index > 0 => 2
    :split(_, _) | :let(_, _) if index > 0 => 1
    else => 0
  }
}
