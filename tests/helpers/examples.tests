// Runs `find` and `check` on a problem that's written as text. `lines` are the components, as
// `described` reads them, and `listed` are the shareable types.

import /src/helpers { described, parsed, wired }
import /wiring { Limits, Outcome, Overused, check, find, parse_type }
import ./outcomes { missing_of, texts_of }

pub fn searched(
  lines: [Str],
  wanted: Str,
  listed: [Str] = [],
  limits: Limits = Limits {},
) -> Outcome {
  find(described(lines), parse_type(wanted), limits, parsed(listed))
}

// Returns all of the wirings, as text, of a type that has a few.
pub fn all(lines: [Str], wanted: Str, listed: [Str] = []) -> List<Text> {
  outcome = searched(lines, wanted, listed)
  if outcome is not :found(_, :exhausted) { panic("the search has to end with some") }
  texts_of(outcome)
}

pub fn first(lines: [Str], wanted: Str, listed: [Str] = []) -> Text {
  outcome = searched(lines, wanted, listed, Limits { max_wirings: 1 })
  texts_of(outcome).first() else panic("there's a wiring")
}

// Returns what's missing, as text. With `map` around, a hopeless search uses all of its steps.
pub fn missing(lines: [Str], wanted: Str) -> List<Text> {
  missing_of(searched(lines, wanted, limits: Limits { max_steps: 200_000 }))
}

// Returns the name that the checker says is overused, or none if it accepts the wiring.
pub fn overused(lines: [Str], wanted: Str, wiring: Str, listed: [Str] = []) -> Text? {
  check(described(lines), parse_type(wanted), wired(wiring), parsed(listed)) catch Overused(e) {
    return e.name.text()
  }

  none
}
