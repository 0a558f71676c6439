// For the tests of large problems, which look at the size of a wiring and not its text.

import random
import /wiring { Component, Limits, Outcome, find, parse_type, reusable }
import ./outcomes { wirings_of }

pub fn first_size(outcome: Outcome) -> Int? { wirings_of(outcome).first()?.size() }

pub fn smallest_size(components: [Component], wanted: Str, limits: Limits = Limits {}) -> Int? {
  first_size(find(components, parse_type(wanted), Limits { ..limits, max_wirings: 1 }))
}

// Adds converters between the formats T0 to T300, or those with another prefix, until there are
// over 5,000 components. None goes more than 10 formats either way, so it takes 30 calls to get
// from the first to the last. `lowest` is the lowest format that a random one starts from.
pub fn with_converters(
  take tools: List<Component>,
  prefix: Str = "T",
  lowest: Int = 10,
) -> List<Component> {
  var rng = random.new(1)
  for hop in 0..30 {
    tools.push(reusable("hop{hop}", "fn({prefix}{hop * 10}) -> {prefix}{hop * 10 + 10}"))
  }

  while tools.size <= 5_000 {
    from = lowest + rng.below(290 - lowest)
    to = from + rng.below(21) - 10
    tools.push(reusable("convert{tools.size}", "fn({prefix}{from}) -> {prefix}{to}"))
  }

  tools
}
