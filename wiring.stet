// Finds ways to combine the functions and values that you have into a type that you want.

pub module

import scan
import ./src/expression
import ./src/notation
import ./src/types

pub type Type = types.Type
pub type Case = types.Case
pub type Expression = expression.Expression
pub type Arm = expression.Arm

// Reads a type such as "fn(List<a>) -> [none | some: (a, List<a>)]". A name that starts with a
// lower-case letter is a type variable.
pub fn parse_type(text: Str) -> Type fails scan.ParseError { notation.parse(text) }
