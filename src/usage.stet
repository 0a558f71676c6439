// Checks that an expression consumes each single-use input at most once on any path.

import ./derivation { Derivation, TypedNode }
import ./expression { Expression }
import ./type_table { TypeTable }

// The component or the variable that could be consumed twice.
pub data Overused { name: Expression }

pub Overused is Shown {
  fn text(self) -> Text {
    "{@name} is single-use, and could be consumed more than once"
  }
}

// Without the types, this leaves out the rule about arguments that hold functions.
pub fn check_usage(expression: Expression, single_use: [Text], types: read Derivation?)
    fails Overused {
  claim if succeeds {
    every input in single_use { is_never_consumed_twice(expression, :component(input)) }
  }

  for input in single_use { check_name(expression, :component(input)) }

  inputs = single_use.map(input => Expression.component(input))
  tracker = Tracker { table: types?.table }
  if mentions_any(expression, inputs) { tracker.check(expression, types?.root, inputs, 0) }
}

pub fn allows(expression: Expression, single_use: [Text], types: read Derivation?) -> Bool {
  check_usage(expression, single_use, types) catch _ { return false }
  true
}

fn check_name(expression: Expression, name: Expression) fails Overused {
  claim if succeeds { is_never_consumed_twice(expression, name) }

  if most_uses(expression, name) is :many { fail Overused { name } }
}

type Uses = zero | one | many

table Uses.plus(self, other: Uses) -> Uses {
  :zero | _     => other
  _     | :zero => self
  _     | _     => :many
}

// How often the name is consumed on the path that consumes it most.
fn most_uses(expression: Expression, name: Expression) -> Uses {
  claim every run: Run {
    result is :many or times_consumed(expression, name, run) <= Int(result)
  }

  match expression {
    :component(_) | :variable(_) => if expression == name { :one } else { :zero }
    :unit => :zero
    :case(_, payload) => most_uses(payload, name)
    :pair(first, second) | :unpack(first, second) =>
      most_uses(first, name).plus(most_uses(second, name))
    :call(callee, arguments) => most_uses(callee, name).plus(total_uses(arguments, name))
    // Whoever gets the function may call it any number of times.
    :function(_, body) => if most_uses(body, name) is :zero { :zero } else { :many }
    :split(subject, arms) => {
      var worst = Uses.zero
      for index, arm in arms {
        invariant every done in 0..index {
          every run: Run {
            worst is :many or times_consumed(arms[done].body, name, run) <= Int(worst)
          }
        }

        uses = most_uses(arm.body, name)
        if Int(uses) > Int(worst) { worst = uses }
      }

      most_uses(subject, name).plus(worst)
    }
  }
}

fn total_uses(arguments: [Expression], name: Expression) -> Uses {
  claim every run: Run {
    result is :many or times_consumed_by_all(arguments, arguments.size, name, run) <= Int(result)
  }

  var total = Uses.zero
  for argument in arguments { total = total.plus(most_uses(argument, name)) }

  total
}

// Follows single-use inputs into variables and arguments.
type Tracker { table: read TypeTable? }

// A variable that might hold a single-use input is single-use too, or the input could be consumed
// twice under another name. `limited` has the single-use inputs and the variables in scope that
// might hold one, and `depth` counts all of the variables in scope.
fn Tracker.check(
  self,
  expression: Expression,
  node: read TypedNode?,
  limited: [Expression],
  depth: Size,
  is_argument: Bool = false,
) fails Overused {
  // Each part of a pair or a case is judged alone, as an argument of its own.
  if is_argument and expression is not :pair(_, _) | :case(_, _) {
    @check_argument(expression, node, limited)
  }

  match expression {
    :component(_) | :variable(_) | :unit => {}
    :case(_, payload) => @check(payload, part(node, 0), limited, depth, is_argument)
    :pair(first, second) => {
      @check(first, part(node, 0), limited, depth, is_argument)
      @check(second, part(node, 1), limited, depth, is_argument)
    }
    :call(callee, arguments) => {
      @check(callee, part(node, 0), limited, depth)
      for index, argument in arguments {
        @check(argument, part(node, 1 + index), limited, depth, is_argument: true)
      }
    }
    // A component such as `map` could pass the input to any function that the wiring builds.
    :function(count, body) =>
      @check_body(body, part(node, 0), limited, depth, count, are_limited: true)
    :unpack(subject, body) => {
      @check(subject, part(node, 0), limited, depth)
      @check_body(
        body,
        part(node, 1),
        limited,
        depth,
        2,
        are_limited: mentions_any(subject, limited),
      )
    }
    :split(subject, arms) => {
      @check(subject, part(node, 0), limited, depth)
      are_limited = mentions_any(subject, limited)
      for index, arm in arms {
        @check_body(arm.body, part(node, 1 + index), limited, depth, 1, are_limited)
      }
    }
  }
}

fn part(node: read TypedNode?, index: Size) -> read TypedNode? { (try node).parts[index] }

// Whoever is handed a function may call it any number of times.
fn Tracker.check_argument(self, argument: Expression, node: read TypedNode?, limited: [Expression])
    fails Overused {
  (some(table), some(typed)) = (@table, node) else return
  if not table.holds_function(typed.type_id) { return }
  if limited.first_where(name => argument.mentions(name)) is some(name) { fail Overused { name } }
}

// Checks a body that has `count` new variables.
fn Tracker.check_body(
  self,
  body: Expression,
  node: read TypedNode?,
  limited: [Expression],
  depth: Size,
  count: Size,
  are_limited: Bool,
) fails Overused {
  var inner = copy limited
  if are_limited {
    for position in depth..depth + count {
      check_name(body, :variable(position))
      inner.push(:variable(position))
    }
  }

  @check(body, node, inner, depth + count)
}

fn mentions_any(expression: Expression, names: [Expression]) -> Bool {
  names.any(name => expression.mentions(name))
}

// The rest of this file says what "consumed on a path" means, for the claims.

// The choices that are made as an expression is evaluated. For a split, `arm` picks the case. For a
// function, `parts` has a run for each time that it's called, and otherwise for each subexpression.
pub data Run { arm: Size, parts: List<Run> }

spec fn Run.part(self, index: Int) -> Run {
  if 0 <= index < @parts.size { @parts[index] } else { self }
}

pub spec fn is_never_consumed_twice(expression: Expression, name: Expression) -> Bool {
  every run: Run { times_consumed(expression, name, run) <= 1 }
}

spec fn times_consumed(expression: Expression, name: Expression, run: Run) -> Int {
  match expression {
    :component(_) | :variable(_) => Int(expression == name)
    :unit => 0
    :case(_, payload) => times_consumed(payload, name, run)
    :pair(first, second) | :unpack(first, second) => {
      times_consumed(first, name, run.part(0)) + times_consumed(second, name, run.part(1))
    }
    :call(callee, arguments) => {
      times_consumed(callee, name, run.part(0))
        + times_consumed_by_all(arguments, arguments.size, name, run.part(1))
    }
    :function(_, body) => run.parts.sum(call => times_consumed(body, name, call))
    :split(subject, arms) => {
      in_arm = if run.arm < arms.size {
        times_consumed(arms[run.arm].body, name, run.part(1))
      } else {
        0
      }

      times_consumed(subject, name, run.part(0)) + in_arm
    }
  }
}

// The total for the first `count` arguments.
spec fn times_consumed_by_all(
  arguments: [Expression],
  count: Int,
  name: Expression,
  run: Run,
) -> Int {
  if count <= 0 or count > arguments.size { return 0 }
  times_consumed_by_all(arguments, count - 1, name, run)
    + times_consumed(arguments[count - 1], name, run.part(count - 1))
}
