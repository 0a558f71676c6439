// A component such as `await: fn(Future<a>) -> a` may return something to call, unpack or split,
// but the search reaches its result before its argument says what `a` is. So it guesses, from among
// the shapes that the description itself contains.

import ../budget { unlimited }
import ../problem { Problem }
import ../terms { Bindings, Scheme, Term }

pub fn guesses_for(problem: Problem) -> List<Scheme> {
  var collector = Collector {}
  for _, scheme in problem.components {
    term = collector.bindings.instantiate(scheme)
    collector.visit(term, is_supplied: true, is_at_hand: true)
  }

  collector.visit(problem.wanted, is_supplied: false, is_at_hand: true)
  collector.found.into_list()
}

// Whether a function is like `fn(a, Log) -> a`. There's no guessing for those, since it's slow, and
// taking the argument apart is always shorter than taking the result apart.
pub fn is_given_its_result(signature: Term) -> Bool {
  signature is :known(shape)
    and shape.head is :function
    and shape.output() is :unknown(_)
    and shape.parameters().has(shape.output())
}

type Collector { bindings: Bindings = Bindings.new(), found: Set<Scheme> = Set() }

// A term is supplied if the wiring receives such a value, as opposed to having to provide it. It's
// at hand if it's a component, or if building the wanted type leads to it. A function that's at
// hand can be called directly, so it isn't worth guessing.
fn Collector.visit(edit self, term: Term, is_supplied: Bool, is_at_hand: Bool) {
  :known(shape) = term else return
  are_parts_at_hand = is_at_hand and not is_supplied
  match shape.head {
    :fixed(_) | :unit => {}
    // Nothing says whether a named type gives out its arguments or takes them in.
    :named(_) => for part in shape.parts { @visit(part, is_supplied: true, is_at_hand: false) }
    :pair | :variant(_) => {
      if is_supplied { @add(term) }
      for part in shape.parts { @visit(part, is_supplied, are_parts_at_hand) }
    }
    :function => {
      if is_supplied and not is_at_hand { @add(term) }
      for parameter in shape.parameters() { @visit(parameter, not is_supplied, are_parts_at_hand) }
      @visit(shape.output(), is_supplied, are_parts_at_hand)
    }
  }
}

fn Collector.add(edit self, term: Term) {
  @found.put(unlimited((edit budget) => @bindings.generalize(term, edit budget)))
}
