// Recognizes a wiring that's an earlier one again, apart from its names or the order of its
// unpackings.

import ../budget { Budget }
import ../expression { Expression }
import ../problem { Problem }
import ../sharing/spellings { Spellings }
import ./ordering { Token, unordered_key }

pub type Copies {
  // The keys of the wirings so far that unpack several pairs.
  unordered: Set<List<Token>> = Set(),
  // The wirings so far, with their names written out. It's none if no wiring can have names.
  spellings: Spellings?,
}

pub fn Copies.new(problem: Problem) -> Copies {
  Copies { spellings: if problem.shareable.is_empty() { none } else { Spellings.new() } }
}

pub fn Copies.add_if_new(edit self, wiring: Expression, edit budget: Budget) -> Bool {
  if wiring.count(node => node is :unpack(_, _)) > 1 and not @unordered.add(unordered_key(wiring)) {
    return false
  }

  // Where a name settles an open type, the wiring without it may keep the rules as well.
  edit spellings = @spellings else return true
  spellings.add(wiring, edit budget)
}
