// Checks that an expression consumes each single-use input at most once on any path.

import ../expression { Arm, Expression }
import ../types { Type }
import ./derivation { Derivation, TypedNode }
import ./instances { position_of }
import ./typing_rules { Typing }
import ./usage_rules {
  Run, has_no_roundabout_reuse, is_never_consumed_twice, is_safe_argument, is_safe_arm,
  is_safe_body, is_single_use_function, keeps_single_use_rules, mentions_single_use, times_consumed,
  times_consumed_by_all,
}

// The component or the variable that could be consumed twice.
pub data Overused { name: Expression }

pub Overused is Shown {
  fn text(self) -> Text {
    "{@name} is single-use, and could be consumed more than once"
  }
}

// Without the types, this leaves out the rule about arguments that hold functions, and takes
// nothing to be shareable.
pub fn check_usage(expression: Expression, single_use: [Text], types: read Derivation?)
    fails Overused {
  claim if succeeds {
    every input in single_use { is_never_consumed_twice(expression, :component(input)) }
  }

  claim if succeeds and types is some(derivation) {
    every listed: List<Type> {
      if derivation.marks_only(listed) {
        keeps_single_use_rules(expression, derivation.typing(), single_use, listed)
      }
    }
  }

  for input in single_use { check_name(expression, :component(input)) }

  tracker = Tracker { inputs: single_use, types }
  if tracker.is_limited(expression, none, []) { tracker.check(expression, types?.root, []) }
}

pub fn allows(expression: Expression, single_use: [Text], types: read Derivation?) -> Bool {
  check_usage(expression, single_use, types) catch _ { return false }
  true
}

fn check_name(expression: Expression, name: Expression) fails Overused {
  claim if succeeds { is_never_consumed_twice(expression, name) }

  if most_uses(expression, name) is :many { fail Overused { name } }
}

type Uses = zero | one | many

table Uses.plus(self, other: Uses) -> Uses {
  :zero | _     => other
  _     | :zero => self
  _     | _     => :many
}

// How often the name is consumed on the path that consumes it most.
fn most_uses(expression: Expression, name: Expression) -> Uses {
  claim every run: Run {
    result is :many or times_consumed(expression, name, run) <= Int(result)
  }

  match expression {
    :component(_) | :variable(_) => if expression == name { :one } else { :zero }
    :unit => :zero
    :case(_, payload) => most_uses(payload, name)
    :pair(first, second) | :unpack(first, second) | :let(first, second) =>
      most_uses(first, name).plus(most_uses(second, name))
    :call(callee, arguments) => most_uses(callee, name).plus(total_uses(arguments, name))
    // Whoever gets the function may call it any number of times.
    :function(_, body) => if most_uses(body, name) is :zero { :zero } else { :many }
    :split(subject, arms) => {
      var worst = Uses.zero
      for index, arm in arms {
        invariant every done in 0..index {
          every run: Run {
            worst is :many or times_consumed(arms[done].body, name, run) <= Int(worst)
          }
        }

        uses = most_uses(arm.body, name)
        if Int(uses) > Int(worst) { worst = uses }
      }

      most_uses(subject, name).plus(worst)
    }
  }
}

fn total_uses(arguments: [Expression], name: Expression) -> Uses {
  claim every run: Run {
    result is :many or times_consumed_by_all(arguments, arguments.size, name, run) <= Int(result)
  }

  var total = Uses.zero
  for argument in arguments { total = total.plus(most_uses(argument, name)) }

  total
}

// Follows single-use inputs into variables and arguments. In its methods, `scope` says of each
// variable whether it might hold a single-use input. If so it's single-use too, or the input could
// be consumed twice under another name.
type Tracker { inputs: [Text], types: read Derivation? }

// The marks are only proved to be on shareable types, and not on all of them. So the variables that
// the rules make single-use are among those that a tracker does.
spec fn is_among(actual: [Bool], tracked: [Bool]) -> Bool {
  actual.size == tracked.size and every index, flag in actual {
    if flag { tracked[index] }
  }
}

fn Tracker.check(self, expression: Expression, node: read TypedNode?, scope: [Bool])
    fails Overused {
  claim if succeeds and @types is some(types) and node is some(typed) {
    every listed: List<Type> {
      every actual: List<Bool> {
        if types.marks_only(listed) and is_among(actual, scope) {
          has_no_roundabout_reuse(expression, typed.typing(types.table), @inputs, listed, actual)
        }
      }
    }
  }

  match expression {
    :component(_) | :variable(_) | :unit => {}
    :case(_, payload) => @check(payload, part(node, 0), scope)
    :pair(first, second) => {
      @check(first, part(node, 0), scope)
      @check(second, part(node, 1), scope)
    }
    :call(callee, arguments) => {
      @check(callee, part(node, 0), scope)
      for index, argument in arguments {
        invariant if @types is some(types) and node is some(call) {
          every listed: List<Type> {
            every actual: List<Bool> {
              every done in 0..index {
                if types.marks_only(listed) and is_among(actual, scope) {
                  is_safe_argument(
                    arguments[done],
                    call.typing(types.table).part(1 + done),
                    @inputs,
                    listed,
                    actual,
                  )
                }
              }
            }
          }
        }

        if part(node, 1 + index) is some(typed) { @check_argument(argument, typed, scope) }
        @check(argument, part(node, 1 + index), scope)
      }
    }
    // A component such as `map` could pass the input to any function that the wiring builds.
    :function(count, body) => {
      parameters = List.filled_by(count, index => not @gives_shareable(node, index))
      @check_body(body, part(node, 0), scope, parameters)
    }
    :unpack(subject, body) => {
      @check(subject, part(node, 0), scope)
      is_limited = @is_limited(subject, part(node, 0), scope)
      halves = List.filled_by(2, index => is_limited and not @gives_shareable(part(node, 0), index))
      @check_body(body, part(node, 1), scope, halves)
    }
    :let(value, body) => {
      @check(value, part(node, 0), scope)
      @check_body(body, part(node, 1), scope, [@is_limited(value, part(node, 0), scope)])
    }
    :split(subject, arms) => {
      @check(subject, part(node, 0), scope)
      is_limited = @is_limited(subject, part(node, 0), scope)
      for index, arm in arms { @check_arm(arm, node, index, scope, is_limited) }
    }
  }
}

// `is_limited` says whether the subject of the split mentions anything single-use.
fn Tracker.check_arm(
  self,
  arm: Arm,
  split: read TypedNode?,
  index: Size,
  scope: [Bool],
  is_limited: Bool,
) fails Overused {
  claim if succeeds and @types is some(types) and split is some(typed) {
    every listed: List<Type> {
      every actual: List<Bool> {
        if types.marks_only(listed) and is_among(actual, scope) {
          is_safe_arm(arm, typed.typing(types.table), index, @inputs, listed, actual, false)
            and if is_limited {
              is_safe_arm(arm, typed.typing(types.table), index, @inputs, listed, actual, true)
            }
        }
      }
    }
  }

  payload = is_limited and not @has_shareable_payload(part(split, 0), arm.label)
  @check_body(arm.body, part(split, 1 + index), scope, [payload])
}

fn part(node: read TypedNode?, index: Size) -> read TypedNode? { (try node).parts[index] }

// Whether this parameter of a function, or this half of a pair, is marked as shareable.
fn Tracker.gives_shareable(self, node: read TypedNode?, index: Size) -> Bool {
  (some(types), some(typed)) = (@types, node) else return false
  match types.table.entry(typed.type_id) {
    :function(parameters, _) => types.is_shareable[parameters[index]]
    :pair(first, second) => types.is_shareable[if index == 0 { first } else { second }]
    else => false
  }
}

fn Tracker.has_shareable_payload(self, node: read TypedNode?, label: Str) -> Bool {
  @types is some(types)
    and node is some(typed)
    and types.table.entry(typed.type_id) is :variant(cases)
    and position_of(cases, label) is some(at)
    and types.is_shareable[cases[at].payload]
}

// Whoever is handed a function may call it any number of times.
fn Tracker.check_argument(self, argument: Expression, node: TypedNode, scope: [Bool])
    fails Overused {
  claim if succeeds and @types is some(types) {
    every listed: List<Type> {
      every actual: List<Bool> {
        if types.marks_only(listed) and is_among(actual, scope) {
          not is_single_use_function(argument, node.typing(types.table), @inputs, listed, actual)
        }
      }
    }
  }

  match argument {
    :pair(first, second) => {
      @check_argument(first, node.parts[0], scope)
      @check_argument(second, node.parts[1], scope)
    }
    :case(_, payload) => @check_argument(payload, node.parts[0], scope)
    else => if @types is some(types) and types.table.holds_function(node.type_id) {
      if @limited_name_in(argument, node, scope) is some(name) { fail Overused { name } }
    }
  }
}

// Checks a body that has new variables. `added` says of each whether it's single-use.
fn Tracker.check_body(self, body: Expression, node: read TypedNode?, scope: [Bool], added: [Bool])
    fails Overused {
  claim if succeeds and @types is some(types) and node is some(typed) {
    every listed: List<Type> {
      every actual: List<Bool> {
        every more: List<Bool> {
          if types.marks_only(listed) and is_among(actual, scope) and is_among(more, added) {
            is_safe_body(body, typed.typing(types.table), @inputs, listed, actual, more)
          }
        }
      }
    }
  }

  for index, is_limited in added {
    if is_limited { check_name(body, :variable(scope.size + index)) }
  }

  @check(body, node, scope + added)
}

fn Tracker.is_limited(self, expression: Expression, node: read TypedNode?, scope: [Bool]) -> Bool {
  @limited_name_in(expression, node, scope) is not none
}

// Returns the first single-use input or variable that's mentioned. Given the expression's types, it
// doesn't look inside what's shareable.
fn Tracker.limited_name_in(
  self,
  expression: Expression,
  node: read TypedNode?,
  scope: [Bool],
) -> Expression? {
  claim if node is none {
    every typing: Typing {
      (result is not none) == mentions_single_use(expression, typing, @inputs, [], scope)
    }
  }

  // With types too, what it finds is a mention, as the rules are where no type is listed.
  claim if result is not none {
    every typing: Typing { mentions_single_use(expression, typing, @inputs, [], scope) }
  }

  claim if result is none and @types is some(types) and node is some(typed) {
    every listed: List<Type> {
      every actual: List<Bool> {
        if types.marks_only(listed) and is_among(actual, scope) {
          not mentions_single_use(expression, typed.typing(types.table), @inputs, listed, actual)
        }
      }
    }
  }

  if @types is some(types) and node is some(typed) and types.is_shareable[typed.type_id] {
    return none
  }

  match expression {
    :component(name) => if @inputs.has(name) { expression } else { none }
    :variable(position) => if scope.get(position) == true { expression } else { none }
    :unit => none
    :case(_, inner) | :function(_, inner) => @limited_name_in(inner, part(node, 0), scope)
    :pair(first, second) | :unpack(first, second) | :let(first, second) => @limited_name_in(
      first,
      part(node, 0),
      scope,
    ) else @limited_name_in(second, part(node, 1), scope)
    :call(callee, arguments) => {
      if @limited_name_in(callee, part(node, 0), scope) is some(name) { return name }
      for index, argument in arguments {
        if @limited_name_in(argument, part(node, 1 + index), scope) is some(name) { return name }
      }

      none
    }
    :split(subject, arms) => {
      if @limited_name_in(subject, part(node, 0), scope) is some(name) { return name }
      for index, arm in arms {
        if @limited_name_in(arm.body, part(node, 1 + index), scope) is some(name) { return name }
      }

      none
    }
  }
}
