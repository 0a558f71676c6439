// Short ways for tests to write components and problems.

import ./notation
import ./problem { Component, Problem }

// Reads lines such as "render: fn(Html) -> Pdf". One that starts with "once" is single-use.
pub fn described(lines: [Str]) -> List<Component> {
  lines.map(line => {
    (name, signature) = line.trim_prefix("once ").cut(':')
    Component {
      name,
      signature: notation.parse(signature else panic("a line needs a colon")),
      is_single_use: line.starts_with("once "),
    }
  })
}

pub fn posed(lines: [Str], wanted: Str) -> Problem {
  Problem.of(described(lines), notation.parse(wanted))
}
