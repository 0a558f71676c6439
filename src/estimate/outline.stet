// Rough versions of types, for estimates. Generics lead a backward search to endless types, but
// only to so many outlines. Matching may accept what unification wouldn't, but never the reverse.

import ../budget { Budget }
import ../search/offers { Offer }
import ../terms { Bindings, Head, Term }

pub type Outline =
  | anything
  | shaped(Head, List<Outline>)
  // Any type that has this one somewhere inside it, or is this one.
  | holding(Outline)

// This keeps all of a type like [ok: List<Row> | error: Message]. It only affects speed.
const kept_levels = 3

// allow(may-not-terminate): Each call has one level fewer.
pub fn Outline.of(term: Term, bindings: Bindings, levels: Int = kept_levels) -> Outline {
  :known(shape) = bindings.follow(term) else return :anything
  if levels <= 0 { return :anything }
  :shaped(shape.head, shape.parts.map(part => Outline.of(part, bindings, levels - 1)))
}

// Whether it's the outline of just one type.
pub fn Outline.is_exact(self) -> Bool {
  self is :shaped(_, parts) and parts.all(part => part.is_exact())
}

// Whether the type that it stands for could be one whose outline is exact.
pub fn Outline.may_be(self, exact: Outline) -> Bool {
  (:shaped(head, parts), :shaped(exact_head, exact_parts)) = (self, exact) else return true
  if head != exact_head or parts.size != exact_parts.size { return false }
  for index, part in parts {
    if not part.may_be(exact_parts[index]) { return false }
  }

  true
}

// Returns a term that has a new unknown wherever this is vague.
pub fn Outline.term(self, edit bindings: Bindings) -> Term {
  :shaped(head, parts) = self else return bindings.fresh()
  Term(head, parts.map(part => part.term(edit bindings)))
}

// Returns what an offer needs in order to give this, or none if it can't.
pub fn Outline.needs_from(self, offer: Offer, edit budget: Budget) -> List<Outline>? {
  budget.spend(1 + offer.needs.size)
  var choices = List.filled(offer.unknown_count, Outline.anything)

  // The search may go on to take a generic result apart, so that needn't be this very type.
  wanted: Outline = if offer.output is :unknown(_) { :holding(@held() else self) } else { self }
  if not wanted.matches(offer.output, edit choices) { return none }
  offer.needs.map(need => filled_in(need, choices).cut_to(kept_levels))
}

// Returns what some part of this holds. A holder of a holder is simplified to a holder of that, or
// there would be an outline for each way to nest the generic containers.
fn Outline.held(self) -> Outline? {
  match self {
    :anything => none
    :holding(held) => held
    :shaped(_, parts) => parts.filter_map(part => part.held()).first()
  }
}

// Notes in `choices` what the term's unknowns would have to be.
fn Outline.matches(self, term: Term, edit choices: List<Outline>) -> Bool {
  match (self, term) {
    (:anything, _) => true
    (_, :unknown(id)) => {
      choices[id] = self
      true
    }
    (:shaped(head, parts), :known(shape)) => {
      if head != shape.head or parts.size != shape.parts.size { return false }
      for index, part in parts {
        if not part.matches(shape.parts[index], edit choices) { return false }
      }

      true
    }
    (:holding(held), :known(_)) => held.may_be_in(term, choices.size)
  }
}

fn Outline.may_be_in(self, term: Term, unknown_count: Size) -> Bool {
  :known(shape) = term else return true

  // It may fit in several places, so no choice is forced.
  var ignored = List.filled(unknown_count, Outline.anything)
  @matches(term, edit ignored) or shape.parts.any(part => @may_be_in(part, unknown_count))
}

fn filled_in(term: Term, choices: [Outline]) -> Outline {
  match term {
    :unknown(id) => choices[id]
    :known(shape) => :shaped(shape.head, shape.parts.map(part => filled_in(part, choices)))
  }
}

fn Outline.cut_to(self, levels: Int) -> Outline {
  if levels <= 0 { return :anything }
  match self {
    :anything => :anything
    :shaped(head, parts) => :shaped(head, parts.map(part => part.cut_to(levels - 1)))
    :holding(held) => :holding(held.cut_to(levels))
  }
}
