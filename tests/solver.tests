// Solves equations between types, for the generic model. It shares nothing with the package's own
// unification, and it expects a variant's cases to be in order.

import /wiring { Type }
import ./helpers/trees { parts_of, with_parts }

// An unknown is a variable whose name starts with "?". Any other variable equals only itself.
pub data Solver { values: Map<Text, Type> = Map(), count: Int = 0 }

pub fn is_unknown(signature: Type) -> Bool {
  signature is :variable(name) and name.starts_with("?")
}

// Puts a new unknown in place of each variable.
pub fn Solver.instance_of(edit self, signature: Type) -> Type {
  @count += 1
  renamed(signature, "?{@count}")
}

fn renamed(signature: Type, prefix: Str) -> Type {
  if signature is :variable(name) { return :variable("{prefix}{name}") }
  with_parts(signature, parts_of(signature).map(part => renamed(part, prefix)))
}

// Fills in an unknown, but not the unknowns in its parts.
pub fn Solver.outer_form(self, signature: Type) -> Type {
  if signature is :variable(name) and @values.get(name) is some(value) { return @outer_form(value) }
  signature
}

// Fills in all that's known.
pub fn Solver.solved(self, signature: Type) -> Type {
  form = @outer_form(signature)
  with_parts(form, parts_of(form).map(part => @solved(part)))
}

pub fn Solver.equate(edit self, left: Type, right: Type) -> Bool {
  (a, b) = (@outer_form(left), @outer_form(right))
  if a == b { return true }
  if a is :variable(name) and is_unknown(a) {
    if contains(@solved(b), a) { return false }
    @values[name] = b
    return true
  }

  if is_unknown(b) { return @equate(b, a) }
  (parts, others) = (parts_of(a), parts_of(b))
  if parts.size != others.size or with_parts(a, others) != b { return false }
  for index, part in parts {
    if not @equate(part, others[index]) { return false }
  }

  true
}

fn contains(whole: Type, part: Type) -> Bool {
  whole == part or parts_of(whole).any(inner => contains(inner, part))
}
