// Says what README.md's rules for single-use inputs mean, for the claims.

import ../expression { Arm, Expression }
import ../types { Type }
import ./sharing_rules { is_shareable }
import ./typing_rules { Typing }

// `inputs` has the names of the single-use components, and `listed` the types that the caller lists
// as shareable. A wiring uses an input even if that only goes into a shareable value.
pub spec fn keeps_single_use_rules(
  wiring: Expression,
  typing: Typing,
  inputs: [Text],
  listed: [Type],
) -> Bool {
  (every input in inputs { is_never_consumed_twice(wiring, :component(input)) })
    and if mentions_single_use(wiring, typing, inputs, [], []) {
      has_no_roundabout_reuse(wiring, typing, inputs, listed, [])
    }
}

// `scope` says of each variable whether it's single-use. An expression of a shareable type counts
// as mentioning nothing single-use.
pub spec fn mentions_single_use(
  expression: Expression,
  typing: Typing,
  inputs: [Text],
  listed: [Type],
  scope: [Bool],
) -> Bool {
  if is_shareable(typing.signature, listed) { return false }
  match expression {
    :component(name) => inputs.has(name)
    :variable(position) => position < scope.size and scope[position]
    :unit => false
    :case(_, inner) | :function(_, inner) =>
      mentions_single_use(inner, typing.part(0), inputs, listed, scope)
    :pair(first, second) | :unpack(first, second) | :let(first, second) => {
      mentions_single_use(first, typing.part(0), inputs, listed, scope)
        or mentions_single_use(second, typing.part(1), inputs, listed, scope)
    }
    :call(callee, arguments) => {
      mentions_single_use(callee, typing.part(0), inputs, listed, scope)
        or any index, argument in arguments {
          mentions_single_use(argument, typing.part(1 + index), inputs, listed, scope)
        }
    }
    :split(subject, arms) => {
      mentions_single_use(subject, typing.part(0), inputs, listed, scope)
        or any index, arm in arms {
          mentions_single_use(arm.body, typing.part(1 + index), inputs, listed, scope)
        }
    }
  }
}

// Unless its type is shareable, every parameter is single-use, and so is every part or name of a
// value that mentions anything single-use. None of those is consumed twice, and no call is handed a
// single-use function.
pub spec fn has_no_roundabout_reuse(
  expression: Expression,
  typing: Typing,
  inputs: [Text],
  listed: [Type],
  scope: [Bool],
) -> Bool {
  match expression {
    :component(_) | :variable(_) | :unit => true
    :case(_, payload) => has_no_roundabout_reuse(payload, typing.part(0), inputs, listed, scope)
    :pair(first, second) => {
      has_no_roundabout_reuse(first, typing.part(0), inputs, listed, scope)
        and has_no_roundabout_reuse(second, typing.part(1), inputs, listed, scope)
    }
    :call(callee, arguments) => {
      has_no_roundabout_reuse(callee, typing.part(0), inputs, listed, scope)
        and every index, argument in arguments {
          is_safe_argument(argument, typing.part(1 + index), inputs, listed, scope)
        }
    }
    :function(count, body) => {
      parameters =
        range_list(0, count).map(index => not gives_shareable(typing.signature, index, listed))
      is_safe_body(body, typing.part(0), inputs, listed, scope, parameters)
    }
    :unpack(subject, body) => {
      is_single_use = mentions_single_use(subject, typing.part(0), inputs, listed, scope)
      parts = range_list(0, 2).map(
        index => is_single_use and not gives_shareable(typing.part(0).signature, index, listed)
      )
      has_no_roundabout_reuse(subject, typing.part(0), inputs, listed, scope)
        and is_safe_body(body, typing.part(1), inputs, listed, scope, parts)
    }
    :let(value, body) => {
      is_single_use = mentions_single_use(value, typing.part(0), inputs, listed, scope)
      has_no_roundabout_reuse(value, typing.part(0), inputs, listed, scope)
        and is_safe_body(body, typing.part(1), inputs, listed, scope, [is_single_use])
    }
    :split(subject, arms) => {
      is_single_use = mentions_single_use(subject, typing.part(0), inputs, listed, scope)
      has_no_roundabout_reuse(subject, typing.part(0), inputs, listed, scope)
        and every index, arm in arms {
          is_safe_arm(arm, typing, index, inputs, listed, scope, is_single_use)
        }
    }
  }
}

pub spec fn is_safe_argument(
  argument: Expression,
  typing: Typing,
  inputs: [Text],
  listed: [Type],
  scope: [Bool],
) -> Bool {
  has_no_roundabout_reuse(argument, typing, inputs, listed, scope)
    and not is_single_use_function(argument, typing, inputs, listed, scope)
}

// `is_single_use` says whether the subject of the split mentions anything single-use.
pub spec fn is_safe_arm(
  arm: Arm,
  split: Typing,
  index: Int,
  inputs: [Text],
  listed: [Type],
  scope: [Bool],
  is_single_use: Bool,
) -> Bool {
  payload = is_single_use and not has_shareable_payload(split.part(0).signature, arm.label, listed)
  is_safe_body(arm.body, split.part(1 + index), inputs, listed, scope, [payload])
}

// Whether this parameter of a function, or this half of a pair, has a shareable type.
pub spec fn gives_shareable(signature: Type, index: Int, listed: [Type]) -> Bool {
  match signature {
    :function(parameters, _) =>
      0 <= index < parameters.size and is_shareable(parameters[index], listed)
    :pair(first, second) => is_shareable(if index == 0 { first } else { second }, listed)
    else => false
  }
}

pub spec fn has_shareable_payload(signature: Type, label: Text, listed: [Type]) -> Bool {
  signature is :variant(cases)
    and any case in cases { case.label == label and is_shareable(case.payload, listed) }
}

// The body sees more variables, and `added` says of each whether it's single-use.
pub spec fn is_safe_body(
  body: Expression,
  typing: Typing,
  inputs: [Text],
  listed: [Type],
  scope: [Bool],
  added: [Bool],
) -> Bool {
  has_no_roundabout_reuse(body, typing, inputs, listed, scope + added) and every position: Size {
    if scope.size <= position < scope.size + added.size and added[position - scope.size] {
      is_never_consumed_twice(body, :variable(position))
    }
  }
}

// Whether an argument is one, or has one inside it. The parts of a pair or a case that the wiring
// builds are judged alone.
pub spec fn is_single_use_function(
  argument: Expression,
  typing: Typing,
  inputs: [Text],
  listed: [Type],
  scope: [Bool],
) -> Bool {
  match argument {
    :pair(first, second) => {
      is_single_use_function(first, typing.part(0), inputs, listed, scope)
        or is_single_use_function(second, typing.part(1), inputs, listed, scope)
    }
    :case(_, payload) => is_single_use_function(payload, typing.part(0), inputs, listed, scope)
    else => mentions_single_use(argument, typing, inputs, listed, scope)
      and typing.signature.holds_function()
  }
}

// The choices that are made as an expression is evaluated. For a split, `arm` picks the case. For a
// function, `parts` has a run for each time that it's called, and otherwise for each subexpression.
pub data Run { arm: Size, parts: List<Run> }

spec fn Run.part(self, index: Int) -> Run {
  if 0 <= index < @parts.size { @parts[index] } else { self }
}

pub spec fn is_never_consumed_twice(expression: Expression, name: Expression) -> Bool {
  every run: Run { times_consumed(expression, name, run) <= 1 }
}

pub spec fn times_consumed(expression: Expression, name: Expression, run: Run) -> Int {
  match expression {
    :component(_) | :variable(_) => Int(expression == name)
    :unit => 0
    :case(_, payload) => times_consumed(payload, name, run)
    :pair(first, second) | :unpack(first, second) | :let(first, second) => {
      times_consumed(first, name, run.part(0)) + times_consumed(second, name, run.part(1))
    }
    :call(callee, arguments) => {
      times_consumed(callee, name, run.part(0))
        + times_consumed_by_all(arguments, arguments.size, name, run.part(1))
    }
    :function(_, body) => run.parts.sum(call => times_consumed(body, name, call))
    :split(subject, arms) => {
      in_arm = if run.arm < arms.size {
        times_consumed(arms[run.arm].body, name, run.part(1))
      } else {
        0
      }

      times_consumed(subject, name, run.part(0)) + in_arm
    }
  }
}

// The total for the first `count` arguments.
pub spec fn times_consumed_by_all(
  arguments: [Expression],
  count: Int,
  name: Expression,
  run: Run,
) -> Int {
  if count <= 0 or count > arguments.size { return 0 }
  times_consumed_by_all(arguments, count - 1, name, run)
    + times_consumed(arguments[count - 1], name, run.part(count - 1))
}
