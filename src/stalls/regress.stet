// Recognizes the recipes that only put a stall's question off. To make a Font, `bold` needs a Font,
// and `first` needs a List<Font>. It's the Font that's missing, unless the description shows a way
// to that very list.

import ../budget { Budget }
import ../search/draft { Goal }
import ../search/offers { Catalog }
import ../terms { Bindings, Head, Scheme, Term }
import ./recipes { Lead, Recipe, recipes_for }

// What it takes to show a way to a type that has the goal in it.
pub type Evidence =
  // Generic components lead to it from something that isn't generic, as `run` does from a
  // Query<User>.
  | source
  // A generic component makes it from something else. Any type would pass this, so it's a last
  // resort.
  | maker

pub fn is_regress(
  recipe: Recipe,
  lead: Lead,
  catalog: Catalog,
  evidence: Evidence,
  edit budget: Budget,
) -> Bool {
  (wanted, bindings) = (lead.goal.wanted, recipe.bindings)
  recipe.needs.any(need => {
    if bindings.are_same(need.wanted, wanted, edit budget) { return true }

    // It's only by chance that `size: fn(List<a>, Eq<a>) -> Int` can need an Eq<Int>.
    is_by_chance =
      not recipe.has_generic_output and head_of(need.wanted, bindings) is some(:named(_))
    recipe.is_generic
      and not is_by_chance
      and contains(need.wanted, wanted, bindings, edit budget)
      and not has_way_to(lead.next(recipe, need), wanted, catalog, evidence, edit budget)
  })
}

// Follows the needs that carry the goal's type along, and never comes back to a type.
fn has_way_to(
  start: Lead,
  goal: Term,
  catalog: Catalog,
  evidence: Evidence,
  edit budget: Budget,
) -> Bool {
  cargo = leaves_of(goal, start.bindings, edit budget)
  var seen =
    Set.of([goal, start.goal.wanted].map(term => start.bindings.generalize(term, edit budget)))
  var heads = Set.of([head_of(goal, start.bindings)]), pending = Deque<Lead>()
  pending.push_back(start)
  while pending.pop_front() is some(lead) {
    wanted = lead.goal.wanted
    head = head_of(wanted, lead.bindings)
    heads.put(head)
    is_wrapped = is_wrapped_somewhere(lead, catalog, edit budget)
    for recipe in recipes_for(lead.goal, lead.bindings, catalog, edit budget) {
      // A named type can't be built, so its recipes with no source are the variables in scope.
      if not recipe.is_generic and (recipe.source is not none or head is some(:named(_))) {
        return true
      }

      // A callback only leads to the ways to make its result, which are followed anyway.
      if head is some(:function) or lead.has_been_through(recipe) { continue }

      bindings = recipe.bindings
      carriers =
        recipe.needs.filter(need => leaves_of(need.wanted, bindings, edit budget).has_any(cargo))
      schemes = carriers.map(need => bindings.generalize(need.wanted, edit budget))
      if schemes.any(scheme => seen.has(scheme)) { continue }
      seen.extend(schemes)

      is_maker = evidence is :maker and recipe.source is not none
      if is_maker and carriers.is_empty() { return true }
      for need in carriers {
        inner = head_of(need.wanted, bindings)
        wraps = contains(need.wanted, wanted, bindings, edit budget)
        if is_maker and not wraps and inner is some(:named(_)) and not heads.has(inner) {
          return true
        }

        // Each generic accessor would otherwise be tried with all of the others, in every order.
        if inner is some(:function) or (wraps and not is_wrapped) { continue }
        pending.push_back(lead.next(recipe, need))
      }
    }
  }

  false
}

fn head_of(term: Term, bindings: Bindings) -> Head? {
  if bindings.follow(term) is :known(shape) { shape.head } else { none }
}

// Whether a component or a variable could give something that has a lead's type inside it.
fn is_wrapped_somewhere(lead: Lead, catalog: Catalog, edit budget: Budget) -> Bool {
  Goal { wanted, scope, .. } = lead.goal
  head = head_of(wanted, lead.bindings) else return false
  scope.variables.any(variable => contains(variable, wanted, lead.bindings, edit budget))
    or catalog.wrapped_with_head(head).any(scheme => {
      var bindings = lead.bindings
      inner = bindings.instantiate(scheme)
      bindings.unify(inner, wanted, edit budget)
    })
}

// allow(may-not-terminate): Each call spends from the budget.
fn contains(whole: Term, part: Term, bindings: Bindings, edit budget: Budget) -> Bool {
  if bindings.are_same(whole, part, edit budget) { return true }
  :known(shape) = bindings.follow(whole) else return false
  shape.parts.any(inner => contains(inner, part, bindings, edit budget))
}

// Returns the types in a term that have no parts.
pub fn leaves_of(term: Term, bindings: Bindings, edit budget: Budget) -> Set<Head> {
  var leaves = Set<Head>(), pending = List.filled(1, term)
  while pending.pop() is some(next) {
    budget.spend()
    :known(shape) = bindings.follow(next) else continue
    if shape.parts.is_empty() { leaves.put(shape.head) }
    pending.extend(shape.parts)
  }

  leaves
}
