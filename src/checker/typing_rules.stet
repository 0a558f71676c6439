// Says what it means for an expression to have a type, for the claims. It's written in the caller's
// own terms, and has no unknowns, no unification and no inference.

import ../expression { Arm, Expression }
import ../problem { Component }
import ../types { Case, Type }

// A type for an expression, and a typing for each of its subexpressions from left to right.
pub spec data Typing { signature: Type, parts: [Typing] }

pub spec fn Typing.part(self, index: Int) -> Typing {
  if 0 <= index < @parts.size { @parts[index] } else { self }
}

// Whether the typing shows that the wiring has the wanted type, whose variables can't be chosen.
pub spec fn shows_type(
  typing: Typing,
  components: [Component],
  wanted: Type,
  wiring: Expression,
) -> Bool {
  is_instance(typing.signature, wanted, []) and is_well_typed(wiring, typing, components, [])
}

// `scope` has the types of the variables.
pub spec fn is_well_typed(
  expression: Expression,
  typing: Typing,
  components: [Component],
  scope: [Type],
) -> Bool {
  own = typing.signature
  match expression {
    :component(name) => any component in components {
      component.name == name
        and any choices: List<Choice> { is_instance(own, component.signature, choices) }
    }
    :variable(position) => position < scope.size and own == scope[position]
    :unit => own is :unit
    :pair(first, second) => {
      own is :pair(first_type, second_type)
        and has_type(first, first_type, typing.part(0), components, scope)
        and has_type(second, second_type, typing.part(1), components, scope)
    }
    :case(label, payload) => {
      own is :variant(cases) and any case in cases {
        case.label == label and has_type(payload, case.payload, typing.part(0), components, scope)
      }
    }
    :call(callee, arguments) => {
      typing.part(0).signature is :function(parameters, output)
        and is_well_typed(callee, typing.part(0), components, scope)
        and own == output
        and arguments.size == parameters.size
        and every index, argument in arguments {
          has_type(argument, parameters[index], typing.part(1 + index), components, scope)
        }
    }
    :function(count, body) => {
      own is :function(parameters, output)
        and count == parameters.size
        and has_type(body, output, typing.part(0), components, scope + parameters)
    }
    :unpack(subject, body) => {
      typing.part(0).signature is :pair(first_type, second_type)
        and is_well_typed(subject, typing.part(0), components, scope)
        and has_type(body, own, typing.part(1), components, scope + [first_type, second_type])
    }
    :let(value, body) => {
      is_well_typed(value, typing.part(0), components, scope)
        and has_type(body, own, typing.part(1), components, scope + [typing.part(0).signature])
    }
    :split(subject, arms) => {
      typing.part(0).signature is :variant(cases)
        and is_well_typed(subject, typing.part(0), components, scope)
        and handle_each_case(arms, cases, typing, components, scope)
    }
  }
}

// There's just one arm for each case, and given its payload, it has the type of the whole split.
pub spec fn handle_each_case(
  arms: [Arm],
  cases: [Case],
  split: Typing,
  components: [Component],
  scope: [Type],
) -> Bool {
  arms.size == cases.size
    and (every case in cases {
      any arm in arms { arm.label == case.label }
    })
    and (every arm in arms {
      any case in cases { arm.label == case.label }
    })
    and every index, arm in arms {
      every case in cases {
        if case.label == arm.label {
          has_type(
            arm.body,
            split.signature,
            split.part(1 + index),
            components,
            scope + [case.payload],
          )
        }
      }
    }
}

pub spec fn has_type(
  expression: Expression,
  signature: Type,
  typing: Typing,
  components: [Component],
  scope: [Type],
) -> Bool {
  typing.signature == signature and is_well_typed(expression, typing, components, scope)
}

// The type that stands for a variable at one use of a component.
pub data Choice { variable: Text, chosen: Type }

// Whether `actual` is `described` with the choices in place of its variables, whatever the order of
// any cases. A variable with no choice stands for itself.
pub spec fn is_instance(actual: Type, described: Type, choices: [Choice]) -> Bool {
  match described {
    :variable(name) => if choices.find_where(choice => choice.variable == name) is some(at) {
      actual == choices[at].chosen
    } else {
      actual == described
    }
    :named(name, arguments) => {
      actual is :named(actual_name, actuals)
        and actual_name == name
        and are_instances(actuals, arguments, choices)
    }
    :unit => actual is :unit
    :pair(first, second) => {
      actual is :pair(a, b) and is_instance(a, first, choices) and is_instance(b, second, choices)
    }
    :variant(cases) => actual is :variant(actuals) and have_same_cases(actuals, cases, choices)
    :function(parameters, output) => {
      actual is :function(actuals, actual_output)
        and are_instances(actuals, parameters, choices)
        and is_instance(actual_output, output, choices)
    }
  }
}

pub spec fn are_instances(actuals: [Type], described: [Type], choices: [Choice]) -> Bool {
  actuals.size == described.size
    and every index, item in described { is_instance(actuals[index], item, choices) }
}

pub spec fn have_same_cases(actuals: [Case], described: [Case], choices: [Choice]) -> Bool {
  (every case in described {
    any actual in actuals { is_case_instance(actual, case, choices) }
  })
    and every actual in actuals {
      any case in described { is_case_instance(actual, case, choices) }
    }
}

pub spec fn is_case_instance(actual: Case, described: Case, choices: [Choice]) -> Bool {
  actual.label == described.label and is_instance(actual.payload, described.payload, choices)
}
