// Tells which wirings differ only in the order of independent unpackings, by trying every swap. It
// knows nothing of the order that the search prefers.

import /src/expression { parts_of }
import /wiring { Expression }
import ./helpers/trees { children_of, with_children, written_out }

// Returns the same one of a wiring's reorderings, whichever of them it's given.
pub fn unordered(wiring: Expression) -> Expression {
  var found = Set.of([wiring]), next = 0
  while next < found.size {
    found.extend(swaps_in(found.key_at(next), 0))
    next += 1
  }

  found.keys().min_by(other => other.text()) else panic("it has the wiring")
}

// The same, for a wiring that may have names. They're written out.
pub fn plain_form(wiring: Expression) -> Expression { unordered(written_out(wiring)) }

// Returns each way to swap two neighbouring unpackings. `depth` counts the variables in scope.
fn swaps_in(expression: Expression, depth: Size) -> List<Expression> {
  var found = List<Expression>()
  if expression is :unpack(first, :unpack(second, body))
      and not [0, 1].any(half => second.mentions(:variable(depth + half))) {
    inner = Expression.unpack(
      renamed(first, depth, offset => offset + 2),
      renamed(body, depth, offset => if offset < 4 { (offset + 2) % 4 } else { offset }),
    )

    found.push(:unpack(renamed(second, depth, offset => offset - 2), inner))
  }

  for index, part in parts_of(expression) {
    for swapped in swaps_in(part.expression, depth + part.added) {
      var children = children_of(expression)
      children[index] = swapped
      found.push(with_children(expression, children))
    }
  }

  found
}

// Moves each variable from `depth` on. `moved` takes and gives its distance from there.
fn renamed(expression: Expression, depth: Size, moved: fn(Int) -> Int) -> Expression {
  if expression is :variable(position) and position >= depth {
    return :variable(depth + moved(position - depth))
  }

  with_children(expression, children_of(expression).map(child => renamed(child, depth, moved)))
}
