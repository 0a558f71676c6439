// Turns a complete graph into a wiring. What's shareable goes by the checker's types, which can be
// more open than the draft's, where those come from a guess.

import ../budget { Budget }
import ../checker/derivation { Derivation, TypedNode }
import ../checker/typing
import ../checker/usage
import ../expression { Expression }
import ../problem { Problem }
import ../search/padding { is_padded_as_written }
import ./draft_graph { DraftGraph }
import ./layout { lay_out }
import ./repeat_rule { repeats_a_call }

// Returns none if the graph has no layout that keeps the rules.
pub fn finished(
  graph: DraftGraph,
  problem: Problem,
  inputs: [Text],
  edit budget: Budget,
) -> Expression? {
  var is_shared = graph.calls_that_are(:yes)
  loop {
    layout = lay_out(graph, 0, is_shared, edit budget)
    types = typing.types_in_wiring(problem, layout.expression, edit budget)
    var marks = List<Bool>()
    add_marks(types, types.root, edit marks)

    var is_settled = true, has_unshared = false
    for index, source in layout.sources {
      slot = source else continue
      if is_shared[slot] and not marks[index] {
        is_shared[slot] = false
        is_settled = false
      }

      if marks[index] and not is_shared[slot] and graph.vertices[slot].is_call() {
        has_unshared = true
      }
    }

    if not is_settled { continue }
    is_refused = has_unshared
      or is_padded_as_written(layout.expression, types.root)
      or not usage.allows(layout.expression, inputs, types)
      or repeats_a_call(layout.expression, types, edit budget)
    return if is_refused { none } else { layout.expression }
  }
}

// Says of each node whether its type is shareable, with a node before its parts.
fn add_marks(types: Derivation, node: TypedNode, edit marks: List<Bool>) {
  marks.push(types.is_shareable[node.type_id])
  for part in node.parts { add_marks(types, part, edit marks) }
}
