// The type that each node of an expression has where it's used.

import ./type_table { TypeId, TypeTable }
import ./typing_rules { Typing }

pub data Derivation { table: TypeTable, root: TypedNode }

// This has the expression's own shape, with a part for each subexpression from left to right.
pub data TypedNode { type_id: TypeId, parts: List<TypedNode> }

pub spec fn Derivation.typing(self) -> Typing { @root.typing(@table) }

// The same tree, with its types written out in full.
pub spec fn TypedNode.typing(self, table: TypeTable) -> Typing {
  Typing { signature: table.type_of(@type_id), parts: @parts.map(part => part.typing(table)) }
}
