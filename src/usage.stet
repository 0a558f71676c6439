// Checks that an expression consumes each single-use input at most once on any path.

import ./derivation { Derivation, TypedNode }
import ./expression { Expression }
import ./type_table { TypeTable }
import ./usage_rules {
  Run, has_no_roundabout_reuse, is_never_consumed_twice, is_safe_body, is_single_use_function,
  keeps_single_use_rules, mentions_single_use, times_consumed, times_consumed_by_all,
}

// The component or the variable that could be consumed twice.
pub data Overused { name: Expression }

pub Overused is Shown {
  fn text(self) -> Text {
    "{@name} is single-use, and could be consumed more than once"
  }
}

// Without the types, this leaves out the rule about arguments that hold functions.
pub fn check_usage(expression: Expression, single_use: [Text], types: read Derivation?)
    fails Overused {
  claim if succeeds {
    every input in single_use { is_never_consumed_twice(expression, :component(input)) }
  }

  claim if succeeds and types is some(derivation) {
    keeps_single_use_rules(expression, derivation.typing(), single_use)
  }

  for input in single_use { check_name(expression, :component(input)) }

  tracker = Tracker { inputs: single_use, table: types?.table }
  if tracker.is_limited(expression, []) { tracker.check(expression, types?.root, []) }
}

pub fn allows(expression: Expression, single_use: [Text], types: read Derivation?) -> Bool {
  check_usage(expression, single_use, types) catch _ { return false }
  true
}

fn check_name(expression: Expression, name: Expression) fails Overused {
  claim if succeeds { is_never_consumed_twice(expression, name) }

  if most_uses(expression, name) is :many { fail Overused { name } }
}

type Uses = zero | one | many

table Uses.plus(self, other: Uses) -> Uses {
  :zero | _     => other
  _     | :zero => self
  _     | _     => :many
}

// How often the name is consumed on the path that consumes it most.
fn most_uses(expression: Expression, name: Expression) -> Uses {
  claim every run: Run {
    result is :many or times_consumed(expression, name, run) <= Int(result)
  }

  match expression {
    :component(_) | :variable(_) => if expression == name { :one } else { :zero }
    :unit => :zero
    :case(_, payload) => most_uses(payload, name)
    :pair(first, second) | :unpack(first, second) | :let(first, second) =>
      most_uses(first, name).plus(most_uses(second, name))
    :call(callee, arguments) => most_uses(callee, name).plus(total_uses(arguments, name))
    // Whoever gets the function may call it any number of times.
    :function(_, body) => if most_uses(body, name) is :zero { :zero } else { :many }
    :split(subject, arms) => {
      var worst = Uses.zero
      for index, arm in arms {
        invariant every done in 0..index {
          every run: Run {
            worst is :many or times_consumed(arms[done].body, name, run) <= Int(worst)
          }
        }

        uses = most_uses(arm.body, name)
        if Int(uses) > Int(worst) { worst = uses }
      }

      most_uses(subject, name).plus(worst)
    }
  }
}

fn total_uses(arguments: [Expression], name: Expression) -> Uses {
  claim every run: Run {
    result is :many or times_consumed_by_all(arguments, arguments.size, name, run) <= Int(result)
  }

  var total = Uses.zero
  for argument in arguments { total = total.plus(most_uses(argument, name)) }

  total
}

// Follows single-use inputs into variables and arguments. In its methods, `scope` says of each
// variable whether it might hold a single-use input. If so it's single-use too, or the input could
// be consumed twice under another name.
type Tracker { inputs: [Text], table: read TypeTable? }

fn Tracker.check(self, expression: Expression, node: read TypedNode?, scope: [Bool])
    fails Overused {
  claim if succeeds and @table is some(table) and node is some(typed) {
    has_no_roundabout_reuse(expression, typed.typing(table), @inputs, scope)
  }

  match expression {
    :component(_) | :variable(_) | :unit => {}
    :case(_, payload) => @check(payload, part(node, 0), scope)
    :pair(first, second) => {
      @check(first, part(node, 0), scope)
      @check(second, part(node, 1), scope)
    }
    :call(callee, arguments) => {
      @check(callee, part(node, 0), scope)
      for index, argument in arguments {
        if part(node, 1 + index) is some(typed) { @check_argument(argument, typed, scope) }
        @check(argument, part(node, 1 + index), scope)
      }
    }
    // A component such as `map` could pass the input to any function that the wiring builds.
    :function(count, body) => @check_body(body, part(node, 0), scope, count, are_limited: true)
    :unpack(subject, body) => {
      @check(subject, part(node, 0), scope)
      @check_body(body, part(node, 1), scope, 2, are_limited: @is_limited(subject, scope))
    }
    :let(value, body) => {
      @check(value, part(node, 0), scope)
      @check_body(body, part(node, 1), scope, 1, are_limited: @is_limited(value, scope))
    }
    :split(subject, arms) => {
      @check(subject, part(node, 0), scope)
      are_limited = @is_limited(subject, scope)
      for index, arm in arms {
        @check_body(arm.body, part(node, 1 + index), scope, 1, are_limited)
      }
    }
  }
}

fn part(node: read TypedNode?, index: Size) -> read TypedNode? { (try node).parts[index] }

// Whoever is handed a function may call it any number of times.
fn Tracker.check_argument(self, argument: Expression, node: TypedNode, scope: [Bool])
    fails Overused {
  claim if succeeds and @table is some(table) {
    not is_single_use_function(argument, node.typing(table), @inputs, scope)
  }

  match argument {
    :pair(first, second) => {
      @check_argument(first, node.parts[0], scope)
      @check_argument(second, node.parts[1], scope)
    }
    :case(_, payload) => @check_argument(payload, node.parts[0], scope)
    else => if @table is some(table) and table.holds_function(node.type_id) {
      if @limited_name_in(argument, scope) is some(name) { fail Overused { name } }
    }
  }
}

// Checks a body that has `count` new variables.
fn Tracker.check_body(
  self,
  body: Expression,
  node: read TypedNode?,
  scope: [Bool],
  count: Size,
  are_limited: Bool,
) fails Overused {
  claim if succeeds and @table is some(table) and node is some(typed) {
    is_safe_body(body, typed.typing(table), @inputs, scope, count, are_limited)
  }

  if are_limited {
    for position in scope.size..scope.size + count { check_name(body, :variable(position)) }
  }

  @check(body, node, scope + List.filled(count, are_limited))
}

fn Tracker.is_limited(self, expression: Expression, scope: [Bool]) -> Bool {
  @limited_name_in(expression, scope) is not none
}

// Returns the first single-use input or variable that's mentioned.
fn Tracker.limited_name_in(self, expression: Expression, scope: [Bool]) -> Expression? {
  claim (result is not none) == mentions_single_use(expression, @inputs, scope)

  match expression {
    :component(name) => if @inputs.has(name) { expression } else { none }
    :variable(position) => if scope.get(position) == true { expression } else { none }
    :unit => none
    :case(_, inner) | :function(_, inner) => @limited_name_in(inner, scope)
    :pair(first, second) | :unpack(first, second) | :let(first, second) =>
      @limited_name_in(first, scope) else @limited_name_in(second, scope)
    :call(callee, arguments) => {
      if @limited_name_in(callee, scope) is some(name) { return name }
      for argument in arguments {
        if @limited_name_in(argument, scope) is some(name) { return name }
      }

      none
    }
    :split(subject, arms) => {
      if @limited_name_in(subject, scope) is some(name) { return name }
      for arm in arms {
        if @limited_name_in(arm.body, scope) is some(name) { return name }
      }

      none
    }
  }
}
