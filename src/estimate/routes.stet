// A graph of outlines, which says for each one what it could be made from. It's built on demand.

import ../budget { Budget }
import ../search/offers { Catalog, Offer, Paths }
import ../shareable { Shareable, Verdict }
import ../terms { Bindings }
import ./outline { Outline }

// One way to make an outline.
pub data Route {
  // The ids of outlines.
  needs: List<Size> = [],
  // These have the values of the Offer's fields and methods of the same names.
  size: Int,
  late_needs: Size = 0,
  paths: Paths = Paths {},
  is_part: Bool = false,
  may_be_part: Bool = false,
  is_plain_part: Bool = false,
  // Whether it takes apart something that could be shareable.
  opens_shareable: Bool = false,
}

// An outline is kept for the whole search. Charging well for it lets the steps limit memory too.
const steps_per_outline = 50

pub type RouteMap {
  pub readonly catalog: Frozen<Catalog>,
  pub readonly shareable: Frozen<Shareable>,
  // An outline's id is its position here.
  outlines: Set<Outline>,
  found: Map<Size, Frozen<List<Route>>>,
}

pub fn RouteMap.new(take catalog: Frozen<Catalog>, take shareable: Frozen<Shareable>) -> RouteMap {
  RouteMap { catalog, shareable, outlines: Set(), found: Map() }
}

pub fn RouteMap.id_of(edit self, outline: Outline) -> Size {
  // To make a holder and then take a value out of it is one of the ways to make that value.
  if outline is :holding(held) { return @id_of(held) }
  if @outlines.position(outline) is some(id) { return id }
  @outlines.add(outline)
  @outlines.size - 1
}

pub fn RouteMap.outline(self, id: Size) -> read Outline { @outlines.key_at(id) }

pub fn RouteMap.verdict(self, id: Size, edit budget: Budget) -> Verdict {
  if @shareable.is_empty() { return :no }
  var bindings = Bindings.new()
  term = @outlines.key_at(id).term(edit bindings)
  @shareable.verdict(term, bindings, edit budget)
}

// Returns the routes that are open in any scope.
pub fn RouteMap.common_routes(edit self, id: Size, edit budget: Budget) -> Frozen<List<Route>> {
  if @found.get(id) is some(routes) { return routes }

  routes = Frozen.of(@find_common_routes(id, edit budget))
  @found[id] = routes
  routes
}

fn RouteMap.find_common_routes(edit self, id: Size, edit budget: Budget) -> List<Route> {
  outline = copy @outlines.key_at(id)
  :shaped(head, parts) = outline else return [Route { size: 1 }]
  built: List<Route> = match head {
    :named(_) | :fixed(_) => []
    :unit => [Route { size: 1 }]
    :pair => [Route { size: 1, needs: parts.map(part => @id_of(part)) }]
    :variant(_) => parts.map(part => Route { size: 1, needs: [@id_of(part)] })
    // The body has another scope, so it's only estimated once the search gets there.
    :function => [Route { size: 2 }]
  }

  catalog = copy @catalog
  built
    + @routes_through(catalog.with_head(head), id, edit budget)
    + @routes_through(catalog.universal, id, edit budget)
}

pub fn RouteMap.routes_through(
  edit self,
  offers: [Offer],
  id: Size,
  edit budget: Budget,
) -> List<Route> {
  var routes = List<Route>()
  for offer in offers {
    needs = @needs_of(offer, id, edit budget) else continue
    Offer { size, late_needs, paths, is_part, .. } = offer
    routes.push(Route {
      needs,
      size,
      late_needs,
      paths,
      is_part,
      may_be_part: offer.may_be_part(),
      is_plain_part: offer.is_plain_part(),
      opens_shareable: @may_open_shareable(offer, edit budget),
    })
  }

  routes
}

// Returns the ids of what an offer needs in order to give an outline, or none if it can't.
pub inline fn RouteMap.needs_of(
  edit self,
  offer: Offer,
  id: Size,
  edit budget: Budget,
) -> List<Size>? {
  needs = try @outlines.key_at(id).needs_from(offer, edit budget)
  known = @outlines.size
  ids = needs.map(need => @id_of(need))
  budget.spend((@outlines.size - known) * steps_per_outline)
  ids
}

fn RouteMap.may_open_shareable(self, offer: Offer, edit budget: Budget) -> Bool {
  if not @shareable.has_pair_or_variant { return false }

  // The search may go on to take a generic result apart.
  if offer.output is :unknown(_) { return true }
  terms = offer.opened else return false
  var bindings = Bindings.new()
  opened = bindings.instantiate_together(terms.value, offer.unknown_count)
  opened.any(term => @shareable.verdict(term, bindings, edit budget) is not :no)
}
