// Lists the ways that lead straight to a goal, for explaining why it wasn't met. Unlike the
// search's moves, these leave out any unpacking or split that doesn't give the goal's own type.

import ../budget { Budget }
import ../search/draft { Goal }
import ../search/offers { Catalog, Offer, offers_of }
import ../terms { Bindings, Scheme, Shape, Term }
import ./dead_ends { Unmet }

pub data Recipe {
  needs: List<Goal>,
  bindings: Bindings,
  // The component that it uses, if any.
  source: Text? = none,
  is_generic: Bool = false,
  has_generic_output: Bool = false,
  // Whether it only works in some cases of a variant.
  is_conditional: Bool = false,
}

pub fn recipes_for(
  goal: Goal,
  bindings: Bindings,
  catalog: Catalog,
  edit budget: Budget,
) -> List<Recipe> {
  :known(shape) = bindings.follow(goal.wanted) else return [Recipe { needs: [], bindings }]
  local = goal.scope.variables.flat_map(term => offers_of(bindings.generalize(term, edit budget)))
  offers = local + catalog.with_head(shape.head) + catalog.universal
  built = ways_to_build(shape.value, goal).map(needs => Recipe { needs, bindings })
  built + offers.filter_map(offer => recipe_from(offer, goal, bindings, edit budget))
}

// Lists the ways to get a variant that could be split for a goal, whatever the goal's type.
pub fn recipes_to_split(
  goal: Goal,
  take bindings: Bindings,
  catalog: Catalog,
  edit budget: Budget,
) -> List<Recipe> {
  any_type = Goal { ..goal, wanted: bindings.fresh() }
  catalog.subjects(edit budget)
    .filter(offer => offer.output is :known(shape) and shape.head is :variant(_))
    .filter_map(offer => recipe_from(offer, any_type, bindings, edit budget))
}

fn ways_to_build(shape: Shape, goal: Goal) -> List<List<Goal>> {
  parts = shape.parts.map(wanted => Goal { wanted, scope: goal.scope })
  match shape.head {
    :named(_) | :fixed(_) => []
    :unit | :pair => [parts]
    :variant(_) => parts.map(part => List.filled(1, part))
    :function => [[Goal { wanted: shape.output(), scope: goal.scope.adding(shape.parameters()) }]]
  }
}

fn recipe_from(offer: Offer, goal: Goal, take bindings: Bindings, edit budget: Budget) -> Recipe? {
  terms =
    bindings.instantiate_together(List.filled(1, offer.output) + offer.needs, offer.unknown_count)
  has_generic_output =
    offer.unknown_count > 0 and bindings.generalize(terms[0], edit budget).unknown_count > 0
  if not bindings.unify(terms[0], goal.wanted, edit budget) { return none }
  Recipe {
    needs: terms[1..].map(wanted => Goal { wanted, scope: goal.scope }),
    bindings,
    source: offer.source,
    is_generic: offer.unknown_count > 0,
    has_generic_output,
    is_conditional: not (offer.paths.first and offer.paths.last),
  }
}

// An unmet goal, as it was when the walk first reached it.
pub data Lead {
  goal: Goal,
  bindings: Bindings,
  needed_by: List<Text>,
  unmet: Unmet = Unmet { is_explored: false },
}

// A generic component could lead to new types forever, so a chain only goes through it once.
pub fn Lead.has_been_through(self, recipe: Recipe) -> Bool {
  recipe.is_generic and recipe.source is some(name) and @needed_by.has(name)
}

pub fn Lead.chain_through(self, recipe: Recipe) -> List<Text> {
  var chain = copy @needed_by
  if recipe.source is some(name) { chain.push(name) }
  chain
}

pub fn Lead.next(self, recipe: Recipe, need: Goal) -> Lead {
  Lead { goal: need, bindings: recipe.bindings, needed_by: @chain_through(recipe) }
}
