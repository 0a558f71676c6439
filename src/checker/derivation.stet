// The type that each node of an expression has where it's used.

import ../types { Type }
import ./marks { are_only_shareable }
import ./type_table { TypeId, TypeTable }
import ./typing_rules { Typing }

// `is_shareable` has a mark for each type in the table.
pub data Derivation { table: TypeTable, is_shareable: List<Bool>, root: TypedNode }

// This has the expression's own shape, with a part for each subexpression from left to right.
pub data TypedNode { type_id: TypeId, parts: List<TypedNode> }

pub spec fn Derivation.typing(self) -> Typing { @root.typing(@table) }

// Whether each type that's marked is shareable, given the types that the caller lists.
pub spec fn Derivation.marks_only(self, listed: [Type]) -> Bool {
  are_only_shareable(@is_shareable, @table, listed)
}

// The same tree, with its types written out in full.
pub spec fn TypedNode.typing(self, table: TypeTable) -> Typing {
  Typing { signature: table.type_of(@type_id), parts: @parts.map(part => part.typing(table)) }
}
