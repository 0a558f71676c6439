// Reads the parts of an outcome that a test looks at.

import /wiring { Ending, Expression, Outcome }

// A stall has none.
pub fn wirings_of(outcome: Outcome) -> List<Expression> {
  if outcome is :found(wirings, _) { wirings } else { [] }
}

pub fn texts_of(outcome: Outcome) -> List<Text> { wirings_of(outcome).map(wiring => wiring.text()) }

pub fn ending_of(outcome: Outcome) -> Ending {
  (:found(_, ending) | :stalled(_, ending)) = outcome
  ending
}

// Returns what's missing, as text. The search has to have stalled.
pub fn missing_of(outcome: Outcome) -> List<Text> {
  :stalled(items, _) = outcome else panic("a wiring was found")
  items.map(item => item.text())
}
