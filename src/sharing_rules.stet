// Says which types are shareable, for the claims.

import ./types { Type }
import ./typing_rules { Choice, is_instance }

// Whether it matches a listed type, each of whose variables stands for a shareable type.
pub spec fn is_shareable(signature: Type, listed: [Type]) -> Bool {
  any levels: Size { is_shareable_within(signature, listed, levels) }
}

// `levels` limits how many listed types are nested, so that no type is shareable because it is.
pub spec fn is_shareable_within(signature: Type, listed: [Type], levels: Size) -> Bool {
  decreases levels

  any pattern in listed {
    any choices: List<Choice> {
      is_instance(signature, pattern, choices)
        and chooses_each_variable(choices, pattern)
        and every choice in choices {
          any fewer in 0..levels { is_shareable_within(choice.chosen, listed, fewer) }
        }
    }
  }
}

pub spec fn chooses_each_variable(choices: [Choice], pattern: Type) -> Bool {
  match pattern {
    :variable(name) => any choice in choices { choice.variable == name }
    :unit => true
    :named(_, arguments) => every argument in arguments { chooses_each_variable(choices, argument) }
    :pair(first, second) =>
      chooses_each_variable(choices, first) and chooses_each_variable(choices, second)
    :variant(cases) => every case in cases { chooses_each_variable(choices, case.payload) }
    :function(_, _) => false
  }
}
