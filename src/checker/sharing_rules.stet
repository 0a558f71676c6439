// Says which types are shareable, for the claims.

import ../types { Case, Type }
import ./typing_rules { Choice, is_instance }

// Whether it matches a listed type, each of whose variables stands for a shareable type.
pub spec fn is_shareable(signature: Type, listed: [Type]) -> Bool {
  decreases (node_count(signature), 1)

  any pattern in listed {
    has_shareable_parts(signature, pattern, listed)
      and any choices: List<Choice> { is_instance(signature, pattern, choices) }
  }
}

// Whether it has a shareable type wherever the pattern has a variable inside it. No bare variable
// or function can be listed.
pub spec fn has_shareable_parts(actual: Type, pattern: Type, listed: [Type]) -> Bool {
  decreases (node_count(actual), 0)

  match pattern {
    :variable(_) | :function(_, _) => false
    :unit => true
    :named(_, patterns) => {
      actual is :named(_, arguments)
        and arguments.size == patterns.size
        and every index, argument in arguments { is_fit_part(argument, patterns[index], listed) }
    }
    :pair(a, b) => actual is :pair(first, second)
      and is_fit_part(first, a, listed)
      and is_fit_part(second, b, listed)
    :variant(patterns) => actual is :variant(cases)
      and every other in patterns { has_fit_case(cases, other, listed) }
  }
}

pub spec fn has_fit_case(cases: [Case], pattern: Case, listed: [Type]) -> Bool {
  decreases (cases.sum(case => node_count(case.payload)), 3)

  any case in cases {
    case.label == pattern.label and is_fit_part(case.payload, pattern.payload, listed)
  }
}

pub spec fn is_fit_part(actual: Type, pattern: Type, listed: [Type]) -> Bool {
  decreases (node_count(actual), 2)

  if pattern is :variable(_) {
    is_shareable(actual, listed)
  } else {
    has_shareable_parts(actual, pattern, listed)
  }
}

spec fn node_count(signature: Type) -> Int {
  claim result >= 1

  1 + match signature {
    :variable(_) | :unit | :function(_, _) => 0
    :named(_, arguments) => arguments.sum(argument => node_count(argument))
    :pair(first, second) => node_count(first) + node_count(second)
    :variant(cases) => cases.sum(case => node_count(case.payload))
  }
}
