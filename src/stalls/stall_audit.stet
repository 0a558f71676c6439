// Confirms that a search had reason to stall, as far as chains of plain calls can show that.

import ../problem { Component }
import ../search/search { Ending, Limits }
import ../types { Type }
import ./chains { has_no_chain, has_no_chain_within }
import ./missing { Missing }

// Unless the steps ran out, no chain of plain calls was passed over, or makes a missing type. A
// chain to the wanted type only counts if nothing is required, as it may leave that out.
pub spec fn is_fair_stall(
  components: [Component],
  wanted: Type,
  limits: Limits,
  shareable: [Type],
  absent: [Missing],
  ending: Ending,
) -> Bool {
  has_required = any component in components { component.is_required }
  match ending {
    :exhausted => {
      (has_required or has_no_chain(wanted, components)) and every item in absent {
        item.reason is :single_use(_) | :required(_) or has_no_chain(item.signature, components)
      }
    }
    :max_size => has_required
      or has_no_chain_within(sure_to_fit(components, limits, shareable), wanted, components)
    :max_steps => true
    :max_wirings => false
  }
}

// The size of a chain that's sure to fit once its names are in. Naming a call only adds to a
// chain's size if the call has no arguments and is used twice, and then 4 nodes become 5.
pub spec fn sure_to_fit(components: [Component], limits: Limits, shareable: [Type]) -> Int {
  growable = if shareable.is_empty() {
    0
  } else {
    components.count(component => component.signature is :function([], _))
  }

  max(limits.max_size - growable, limits.max_size * 4 / 5)
}

fn room_for_chains(components: [Component], limits: Limits, shareable: [Type]) -> Int {
  claim result == sure_to_fit(components, limits, shareable)

  if shareable.is_empty() { return limits.max_size }
  growable = components.count(component => component.signature is :function([], _))
  limits.max_size - min(growable, limits.max_size.ceil_div(5))
}

pub fn confirms_stall(
  components: [Component],
  wanted: Type,
  limits: Limits,
  shareable: [Type],
  absent: [Missing],
  ending: Ending,
) -> Bool {
  claim if result {
    is_fair_stall(components, wanted, limits, shareable, absent, ending)
  }

  has_required = components.any(component => component.is_required)
  match ending {
    :exhausted => {
      sizes = chains.least_sizes(components)
      (has_required or not sizes.has(wanted))
        and absent.all(
          item => item.reason is :single_use(_) | :required(_) or not sizes.has(item.signature)
        )
    }
    :max_size => if chains.least_sizes(components).get(wanted) is some(least) {
      has_required or least > room_for_chains(components, limits, shareable)
    } else {
      true
    }
    :max_steps => true
    :max_wirings => false
  }
}
