// Confirms that a search had reason to stall, as far as chains of plain calls can show that.

import ./chains { has_no_chain, has_no_chain_within }
import ./missing { Missing }
import ./problem { Component }
import ./search { Ending, Limits }
import ./types { Type }

// Unless the steps ran out, no chain of plain calls was passed over, or makes a missing type.
pub spec fn is_fair_stall(
  components: [Component],
  wanted: Type,
  limits: Limits,
  absent: [Missing],
  ending: Ending,
) -> Bool {
  match ending {
    :exhausted => {
      has_no_chain(wanted, components) and every item in absent {
        item.reason is :single_use(_) or has_no_chain(item.signature, components)
      }
    }
    :max_size => has_no_chain_within(limits.max_size, wanted, components)
    :max_steps => true
    :max_wirings => false
  }
}

pub fn confirms_stall(
  components: [Component],
  wanted: Type,
  limits: Limits,
  absent: [Missing],
  ending: Ending,
) -> Bool {
  claim if result { is_fair_stall(components, wanted, limits, absent, ending) }

  match ending {
    :exhausted => {
      sizes = chains.least_sizes(components)
      not sizes.has(wanted)
        and absent.all(item => item.reason is :single_use(_) or not sizes.has(item.signature))
    }
    :max_size => if chains.least_sizes(components).get(wanted) is some(least) {
      least > limits.max_size
    } else {
      true
    }
    :max_steps => true
    :max_wirings => false
  }
}
