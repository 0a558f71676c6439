// Lists the ways that lead straight to a goal, for explaining why it wasn't met. Unlike the
// search's moves, these leave out any unpacking or split that doesn't give the goal's own type.

import ./budget { Budget }
import ./draft { Goal }
import ./offers { Catalog, Offer, offers_of }
import ./terms { Bindings, Scheme, Shape, Term }

pub data Recipe {
  needs: List<Goal>,
  bindings: Bindings,
  // The component that it uses, if any.
  source: Text? = none,
  is_generic: Bool = false,
  // Whether it only works in some cases of a variant.
  is_conditional: Bool = false,
}

pub fn recipes_for(
  goal: Goal,
  bindings: Bindings,
  catalog: Catalog,
  edit budget: Budget,
) -> List<Recipe> {
  :known(shape) = bindings.follow(goal.wanted) else return [Recipe { needs: [], bindings }]
  local = goal.scope.variables.flat_map(term => offers_of(bindings.generalize(term, edit budget)))
  offers = local + catalog.with_head(shape.head) + catalog.universal
  built = ways_to_build(shape.value, goal).map(needs => Recipe { needs, bindings })
  built + offers.filter_map(offer => recipe_from(offer, goal, bindings, edit budget))
}

// Lists the ways to get a variant that could be split for a goal, whatever the goal's type.
pub fn recipes_to_split(
  goal: Goal,
  take bindings: Bindings,
  catalog: Catalog,
  edit budget: Budget,
) -> List<Recipe> {
  any_type = Goal { ..goal, wanted: bindings.fresh() }
  catalog.subjects(edit budget)
    .filter(offer => offer.output is :known(shape) and shape.head is :variant(_))
    .filter_map(offer => recipe_from(offer, any_type, bindings, edit budget))
}

fn ways_to_build(shape: Shape, goal: Goal) -> List<List<Goal>> {
  parts = shape.parts.map(wanted => Goal { wanted, scope: goal.scope })
  match shape.head {
    :named(_) | :fixed(_) => []
    :unit | :pair => [parts]
    :variant(_) => parts.map(part => List.filled(1, part))
    :function => [[Goal { wanted: shape.output(), scope: goal.scope.adding(shape.parameters()) }]]
  }
}

fn recipe_from(offer: Offer, goal: Goal, take bindings: Bindings, edit budget: Budget) -> Recipe? {
  terms =
    bindings.instantiate_together(List.filled(1, offer.output) + offer.needs, offer.unknown_count)
  if not bindings.unify(terms[0], goal.wanted, edit budget) { return none }
  Recipe {
    needs: terms[1..].map(wanted => Goal { wanted, scope: goal.scope }),
    bindings,
    source: offer.source,
    is_generic: offer.unknown_count > 0,
    is_conditional: not (offer.paths.first and offer.paths.last),
  }
}

// Whether a recipe only puts the question off. To make a Font, `bold` needs a Font, and `first`
// needs a List<Font>. It's the Font that's missing, unless some component is there to make that
// very list.
pub fn is_regress(recipe: Recipe, goal: Goal, catalog: Catalog, edit budget: Budget) -> Bool {
  recipe.needs.any(need => {
    if recipe.bindings.are_same(need.wanted, goal.wanted, edit budget) { return true }
    recipe.is_generic
      and contains(need.wanted, goal.wanted, recipe.bindings, edit budget)
      and not has_own_maker(need, recipe.bindings, catalog, edit budget)
  })
}

// allow(may-not-terminate): Each call spends from the budget.
fn contains(whole: Term, part: Term, bindings: Bindings, edit budget: Budget) -> Bool {
  if bindings.are_same(whole, part, edit budget) { return true }
  :known(shape) = bindings.follow(whole) else return false
  shape.parts.any(inner => contains(inner, part, bindings, edit budget))
}

fn has_own_maker(goal: Goal, bindings: Bindings, catalog: Catalog, edit budget: Budget) -> Bool {
  recipes_for(goal, bindings, catalog, edit budget)
    .any(recipe => recipe.source is not none and not recipe.is_generic)
}
