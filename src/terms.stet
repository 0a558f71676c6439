// The form that types take inside the package, where they can hold unknowns and be unified.

import ./budget { Budget }

pub type Head =
  | named(Text)
  // A variable of the wanted type. It equals only itself, since the wiring can't choose it.
  | fixed(Text)
  | unit
  | pair
  // The labels are sorted, and the parts are the payloads in that order.
  | variant(List<Text>)
  // The parts are the parameters and then the result.
  | function

pub data Shape { head: Head, parts: List<Term> }
pub type Term = unknown(Size) | known(Frozen<Shape>)

pub fn Term.new(take head: Head, take parts: List<Term> = []) -> Term {
  :known(Frozen.of(Shape { head, parts }))
}

pub fn Term.variant(payloads: Map<Text, Term>) -> Term {
  labels = payloads.keys().sorted()
  Term(:variant(labels), labels.map(label => payloads[label]))
}

pub fn Term.is_unit(self) -> Bool { self is :known(shape) and shape.head is :unit }

pub fn Shape.parameters(self) -> [Term] {
  require @head is :function

  @parts[..@parts.size - 1]
}

pub fn Shape.output(self) -> Term {
  require @head is :function

  @parts[@parts.size - 1]
}

// A generic type. Its unknowns are numbered from 0, and each use gets new ones in their place.
pub data Scheme { term: Term, unknown_count: Size }

// What has been learned so far about each unknown.
pub type Bindings { values: List<Term?> }

pub fn Bindings.new() -> Bindings { Bindings { values: [] } }

pub fn Bindings.fresh(edit self) -> Term {
  @values.push(none)
  :unknown(@values.size - 1)
}

pub fn Bindings.instantiate(edit self, scheme: Scheme) -> Term {
  if scheme.unknown_count == 0 { return scheme.term }
  @instantiate_together([scheme.term], scheme.unknown_count)[0]
}

// Instantiates terms that are parts of one scheme, so that they still share their unknowns.
pub fn Bindings.instantiate_together(edit self, terms: [Term], unknown_count: Size) -> List<Term> {
  first = @values.size
  @values.grow_by(unknown_count, none)
  terms.map(term => shifted(term, first))
}

fn shifted(term: Term, offset: Size) -> Term {
  match term {
    :unknown(id) => :unknown(id + offset)
    :known(shape) => Term(shape.head, shape.parts.map(part => shifted(part, offset)))
  }
}

pub fn Bindings.count(self) -> Size { @values.size }

pub fn Bindings.value_of(self, id: Size) -> Term? { @values[id] }

// Follows bindings until it reaches a known head, or an unknown that's still free.
pub fn Bindings.follow(self, take term: Term) -> Term {
  while term is :unknown(id) and @values[id] is some(value) { term = value }
  term
}

pub fn Bindings.have_different_heads(self, left: Term, right: Term) -> Bool {
  @follow(left) is :known(a) and @follow(right) is :known(b) and a.head != b.head
}

// Binds unknowns so that the two terms are equal. If that can't be done, it returns false and may
// leave some of them bound, so the caller has to discard these bindings.
pub fn Bindings.unify(edit self, left: Term, right: Term, edit budget: Budget) -> Bool {
  var unified = Set<(Term, Term)>()
  @unify_once(left, right, edit unified, edit budget)
}

// A generic component can double a type's size by repeating an unknown. The checker has no limit on
// its steps, so neither this nor `occurs` may go through that unknown's value each time.
// allow(may-not-terminate): Each call spends from the budget.
fn Bindings.unify_once(
  edit self,
  left: Term,
  right: Term,
  edit unified: Set<(Term, Term)>,
  edit budget: Budget,
) -> Bool {
  budget.spend()
  match (@follow(left), @follow(right)) {
    (:unknown(id), other) | (other, :unknown(id)) => @bind(id, other, edit budget)
    (:known(a), :known(b)) => {
      if a.head != b.head or a.parts.size != b.parts.size { return false }
      may_recur = not a.parts.is_empty() and (left is :unknown(_) or right is :unknown(_))
      if may_recur and not unified.add((left, right)) { return true }
      for index, part in a.parts {
        if not @unify_once(part, b.parts[index], edit unified, edit budget) { return false }
      }

      true
    }
  }
}

fn Bindings.bind(edit self, id: Size, term: Term, edit budget: Budget) -> Bool {
  if term == :unknown(id) { return true }
  if @has_unknown(term, id, edit budget) { return false }
  @values[id] = term
  true
}

// Whether a free unknown is anywhere in a term.
pub fn Bindings.has_unknown(self, term: Term, id: Size, edit budget: Budget) -> Bool {
  var searched = Set<Size>()
  @occurs(id, term, edit searched, edit budget)
}

// allow(may-not-terminate): Each call spends from the budget.
fn Bindings.occurs(
  self,
  id: Size,
  term: Term,
  edit searched: Set<Size>,
  edit budget: Budget,
) -> Bool {
  budget.spend()
  match @follow(term) {
    :unknown(other) => other == id
    :known(shape) => {
      if not shape.parts.is_empty() and term is :unknown(name) and not searched.add(name) {
        return false
      }

      shape.parts.any(part => @occurs(id, part, edit searched, edit budget))
    }
  }
}

// Whether a term is a function, or has one anywhere inside it.
pub fn Bindings.holds_function(self, term: Term) -> Bool {
  // Each unknown is followed just once, since a generic component can double a type's size.
  var pending = List.filled(1, term), followed = Set<Size>()
  while pending.pop() is some(next) {
    match next {
      :unknown(id) => if @values[id] is some(value) and followed.add(id) { pending.push(value) }
      :known(shape) if shape.head is :function => return true
      :known(shape) => pending.extend(shape.parts)
    }
  }

  false
}

// Whether the terms are equal already, without binding anything.
pub fn Bindings.are_same(self, left: Term, right: Term, edit budget: Budget) -> Bool {
  var numbers = Map<Size, Size>()
  first = @renumber(left, edit numbers, edit budget)
  first == @renumber(right, edit numbers, edit budget)
}

// Returns all that's known of a term, in a form that doesn't depend on these bindings. Terms that
// differ only in the numbers of their unknowns get equal schemes.
pub fn Bindings.generalize(self, term: Term, edit budget: Budget) -> Scheme {
  var numbers = Map<Size, Size>()
  renumbered = @renumber(term, edit numbers, edit budget)
  Scheme { term: renumbered, unknown_count: numbers.size }
}

// allow(may-not-terminate): Each call spends from the budget.
fn Bindings.renumber(self, term: Term, edit numbers: Map<Size, Size>, edit budget: Budget) -> Term {
  budget.spend()
  match @follow(term) {
    :unknown(id) => :unknown(numbers.get_or_insert(id, numbers.size))
    :known(shape) if shape.parts.is_empty() => :known(shape)
    :known(shape) => {
      Term(shape.head, shape.parts.map(part => @renumber(part, edit numbers, edit budget)))
    }
  }
}
