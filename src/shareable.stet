// The types that the caller says are safe to share, and which terms are among them.

import ./budget { Budget }
import ./terms { Bindings, Head, Scheme, Term }
import ./types { Type }

// Whether a term is shareable. It's :maybe if that depends on what its unknowns turn out to be.
pub type Verdict = no | maybe | yes

fn worse(a: Verdict, b: Verdict) -> Verdict {
  if Int(a) < Int(b) { a } else { b }
}

fn better(a: Verdict, b: Verdict) -> Verdict {
  if Int(a) > Int(b) { a } else { b }
}

pub type Shareable {
  // These two are in step, and `by_head` has positions in them.
  pub readonly listed: List<Type> = [],
  schemes: List<Scheme> = [],
  by_head: Map<Head, List<Size>> = Map(),
  // Whether a value that's unpacked or split could be shareable.
  pub readonly has_pair_or_variant: Bool = false,
}

pub fn Shareable.new() -> Shareable { Shareable {} }

pub fn Shareable.add(edit self, take listed: Type, scheme: Scheme) {
  :known(shape) = scheme.term else panic("a bare variable is refused")
  @by_head.get_or_insert(shape.head, []).push(@listed.size)
  if shape.head is :pair | :variant(_) { @has_pair_or_variant = true }
  @listed.push(listed)
  @schemes.push(scheme)
}

pub fn Shareable.is_empty(self) -> Bool { @listed.is_empty() }

// Returns the positions of the listed types that have this head.
pub fn Shareable.with_head(self, head: Head) -> [Size] {
  if @by_head.get(head) is some(positions) { positions } else { [] }
}

// Whether some choice of types for both sides' variables makes it equal to a listed type.
pub fn Shareable.unifies_with(self, scheme: Scheme, edit budget: Budget) -> Bool {
  :known(shape) = scheme.term else return not @is_empty()
  @with_head(shape.head).any(at => {
    var bindings = Bindings.new()
    (own, listed) = (bindings.instantiate(scheme), bindings.instantiate(@schemes[at]))
    bindings.unify(own, listed, edit budget)
  })
}

pub fn Shareable.verdict(self, term: Term, bindings: Bindings, edit budget: Budget) -> Verdict {
  if @is_empty() { return :no }
  var matcher = Matcher { shareable: self, bindings }
  matcher.verdict(term, edit budget)
}

type Matcher {
  shareable: read Shareable,
  bindings: read Bindings,
  // Several listed types may lead to one part, and a generic component can repeat a part.
  known: Map<Term, Verdict> = Map(),
}

// allow(may-not-terminate): Each call spends from the budget.
fn Matcher.verdict(edit self, term: Term, edit budget: Budget) -> Verdict {
  budget.spend()
  :known(shape) = @bindings.follow(term) else return :maybe
  shareable = @shareable
  candidates = shareable.with_head(shape.head)
  if candidates.is_empty() { return :no }
  if @known.get(term) is some(verdict) { return verdict }

  var best = Verdict.no
  for at in candidates {
    scheme = shareable.schemes[at]
    var choices: List<Term?> = List.filled(scheme.unknown_count, none)
    best = better(best, @fit(scheme.term, term, edit choices, edit budget))
  }

  if not shape.parts.is_empty() { @known[term] = best }
  best
}

// `choices` has the term that each of the listed type's variables first stood for.
fn Matcher.fit(
  edit self,
  listed: Term,
  term: Term,
  edit choices: List<Term?>,
  edit budget: Budget,
) -> Verdict {
  budget.spend()
  match (listed, @bindings.follow(term)) {
    (:unknown(id), _) => {
      own = @verdict(term, edit budget)
      first = choices[id] else {
        choices[id] = term
        return own
      }

      if first == term or @bindings.are_same(first, term, edit budget) { return own }
      are_settled = own is :yes and @verdict(first, edit budget) is :yes
      if are_settled { :no } else { worse(own, :maybe) }
    }
    (_, :unknown(_)) => :maybe
    (:known(pattern), :known(shape)) => {
      if pattern.head != shape.head or pattern.parts.size != shape.parts.size { return :no }
      var worst = Verdict.yes
      for index, part in pattern.parts {
        worst = worse(worst, @fit(part, shape.parts[index], edit choices, edit budget))
      }

      worst
    }
  }
}
