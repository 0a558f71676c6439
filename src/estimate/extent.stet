// Lower bounds on a size, in the two ways that the estimate counts one.

pub data Extent {
  whole: Int,
  // This counts a shareable call as one node, since other holes may use it too. So it adds up over
  // a draft's holes.
  unshared: Int,
}

// For a size that has no shareable call in it.
pub fn Extent.of(size: Int) -> Extent { Extent { whole: size, unshared: size } }

// Returns bounds that hold if either of the two does.
pub fn Extent.min(self, other: Extent) -> Extent {
  Extent { whole: min(@whole, other.whole), unshared: min(@unshared, other.unshared) }
}

// Returns bounds that hold if both of the two do.
pub fn Extent.max(self, other: Extent) -> Extent {
  Extent { whole: max(@whole, other.whole), unshared: max(@unshared, other.unshared) }
}

// Returns what's left for one part, given the rest, in which that part counts as one node.
pub fn Extent.left_by(self, rest: Extent) -> Extent {
  unshared = @unshared - rest.unshared + 1
  Extent { whole: max(@whole - rest.whole + 1, unshared), unshared }
}

// The nodes that `unshared` leaves out.
pub fn Extent.inside_calls(self) -> Int { @whole - @unshared }
