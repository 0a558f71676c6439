// The type that each node of an expression has where it's used.

import ./type_table { TypeId, TypeTable }

pub data Derivation { table: TypeTable, root: TypedNode }

// This has the expression's own shape, with a part for each subexpression from left to right.
pub data TypedNode { type_id: TypeId, parts: List<TypedNode> }
