// Lists all that can be got from a value, by calling it and taking the results apart.

import ../budget { Budget }
import ../terms { Head, Scheme, Shape, Term }

// For example, `load: fn(Path) -> (Head, Body)` offers itself, the pair and each half of it.
pub data Offer {
  // The component that it comes from, or none for a variable.
  source: Text?,
  // The unknowns in these are those of the source's scheme.
  output: Term,
  needs: List<Term> = [],
  unknown_count: Size,
  // The fewest nodes that it takes to reach the output, apart from those that meet the needs.
  size: Int = 1,
  // Whether a pair or a variant is taken apart on the way.
  is_part: Bool = false,
  // The types of those pairs and variants. The parts of one share a list.
  opened: Frozen<List<Term>>? = none,
  // How many of the needs come after that, as the arguments of a function that was a part.
  late_needs: Size = 0,
  paths: Paths = Paths {},
}

// Whether the output may be just one part of a result. A generic one may be taken apart in turn.
pub fn Offer.may_be_part(self) -> Bool { @is_part or @output is :unknown(_) }

// Whether it's a part that's neither generic nor the unit, and that an argument can't get by a
// split of its own, as it could from a variant with one case.
pub fn Offer.is_plain_part(self) -> Bool {
  @unknown_count == 0
    and not @output.is_unit()
    and @opened is some(terms)
    and not terms.value.any(term => term is :known(shape) and shape.head is :variant([_]))
}

// Whether the output is known to be a pair or a variant.
pub fn Offer.is_subject(self) -> Bool {
  @output is :known(shape) and shape.head is :pair | :variant(_)
}

// Whether something is reached if every split takes its first case, and if every one takes its
// last.
pub data Paths { first: Bool = true, last: Bool = true }

pub fn offers_of(scheme: Scheme, source: Text? = none) -> List<Offer> {
  var offers = List<Offer>()
  add_offers(edit offers, Offer {
    source,
    output: scheme.term,
    unknown_count: scheme.unknown_count,
  })

  offers
}

// allow(may-not-terminate): Each call's output is a part of its caller's.
fn add_offers(edit offers: List<Offer>, whole: Offer) {
  offers.push(whole)
  :known(shape) = whole.output else return
  match shape.head {
    :named(_) | :fixed(_) | :unit => {}
    :function => add_offers(edit offers, whole.called(shape.value))
    // The two nodes are the unpacking and its body.
    :pair => {
      pair = whole.opening()
      for output in shape.parts { add_offers(edit offers, pair.part(output, 2, whole.paths)) }
    }
    :variant(labels) => {
      variant = whole.opening()
      for index, output in shape.parts {
        paths = Paths {
          first: whole.paths.first and index == 0,
          last: whole.paths.last and index == labels.size - 1,
        }

        add_offers(edit offers, variant.part(output, 1 + labels.size, paths))
      }
    }
  }
}

fn Offer.called(self, function: Shape) -> Offer {
  needs = @needs + function.parameters()
  late_needs = if @is_part { @late_needs + function.parameters().size } else { 0 }
  Offer { ..self, output: function.output(), needs, size: @size + 1, late_needs }
}

fn Offer.opening(self) -> Offer {
  earlier: [Term] = if @opened is some(terms) { terms.value } else { [] }
  Offer { ..self, is_part: true, opened: Frozen.of(earlier + [@output]) }
}

fn Offer.part(self, output: Term, extra_nodes: Size, paths: Paths) -> Offer {
  Offer { ..self, output, size: @size + extra_nodes, paths }
}

// The offers of all of the components, by the heads of their outputs.
pub type Catalog {
  by_head: Map<Head, List<Offer>>,
  // The offers whose output is a bare type variable, and so can be anything.
  pub readonly universal: List<Offer>,
  // The components that could begin an expression of any type, being universal or having parts.
  versatile: Set<Text>,
  // The types that are somewhere inside a named output, as List<a> is in Future<List<a>>.
  wrapped: Map<Head, List<Scheme>>,
  pub readonly has_plain_parts: Bool = false,
}

pub fn Catalog.of(components: Map<Text, Scheme>) -> Catalog {
  var catalog = Catalog { by_head: Map(), universal: [], versatile: Set(), wrapped: Map() }
  for name, scheme in components {
    for offer in offers_of(scheme, name) {
      if offer.may_be_part() { catalog.versatile.add(name) }
      if offer.is_plain_part() { catalog.has_plain_parts = true }
      match offer.output {
        :unknown(_) => catalog.universal.push(offer)
        :known(shape) => {
          if shape.head is :named(_) { catalog.add_wrapped(shape.parts, offer.unknown_count) }
          catalog.by_head.get_or_insert(shape.head, []).push(offer)
        }
      }
    }
  }

  catalog
}

// allow(may-not-terminate): Each call's terms are parts of one of its caller's.
fn Catalog.add_wrapped(edit self, terms: [Term], unknown_count: Size) {
  for term in terms {
    :known(shape) = term else continue
    if shape.parts.is_empty() { continue }
    @wrapped.get_or_insert(shape.head, []).push(Scheme { term, unknown_count })
    @add_wrapped(shape.parts, unknown_count)
  }
}

// It leaves out the types that have no parts.
pub fn Catalog.wrapped_with_head(self, head: Head) -> [Scheme] {
  if @wrapped.get(head) is some(schemes) { schemes } else { [] }
}

pub fn Catalog.with_head(self, head: Head) -> [Offer] {
  if @by_head.get(head) is some(offers) { offers } else { [] }
}

// Returns the offers whose output is known to be a pair or a variant.
pub fn Catalog.subjects(self, edit budget: Budget) -> List<Offer> {
  budget.spend(@by_head.size)
  @by_head.keys().filter(head => head is :pair | :variant(_)).flat_map(head => @by_head[head])
}

// It's true of any catalog that has subjects, and is quicker than looking for them.
pub fn Catalog.may_have_subjects(self) -> Bool { not @versatile.is_empty() }

// Returns the components that could begin an expression whose type has this head.
pub fn Catalog.candidates(self, head: Head) -> Set<Text> {
  Set.of(@with_head(head).filter_map(offer => offer.source)).union(@versatile)
}
