// Explains a stall where there are wirings, but none that uses all of the required components.

part of stalls

// Returns the required components that can't be used along with the earlier ones that can. It
// returns none of them if there's no wiring even with nothing required.
fn Tracer.left_out(edit self, root: Goal, required: Set<Text>, edit budget: Budget) -> Set<Text> {
  var placed = Set<Text>(), left_out = Set<Text>()
  if required.is_empty() { return left_out }

  // This leaves steps for tracing what's missing.
  steps = @limits.max_steps / 4 / (1 + required.size)
  var latest = @attempt(root, Bindings.new(), steps, edit budget) else return left_out
  for name in required {
    placed.put(name)
    if latest.wiring.mentions(:component(name)) { continue }
    if @attempt(root, Bindings.new(), steps, edit budget, placed) is some(found) {
      latest = found
    } else {
      _ = placed.swap_remove(name)
      left_out.put(name)
    }
  }

  left_out
}

// One recipe's needs, by their numbers in a trail.
data Way { needs: List<Int>, needed_by: List<Text>, is_target: Bool }

// Returns each goal that a recipe needs, on any route from `whole` to one of the named components.
// Some of those goals can be met.
fn Tracer.needs_on_the_way(
  edit self,
  whole: Lead,
  names: Set<Text>,
  edit budget: Budget,
) -> List<Lead> {
  catalog = copy @searcher.toolbox.catalog
  var trail = Trail {}, ways_of = List<List<Way>>(), scopes = Set<List<Scheme>>()
  _ = trail.number_of(whole.goal, whole.bindings, [], edit budget)
  while ways_of.size < trail.leads.size {
    lead = copy trail.leads[ways_of.size]
    var recipes = recipes_for(lead.goal, lead.bindings, catalog.value, edit budget)

    // Splits are tried once in each scope. For a function, that's where its parameters can be used.
    is_function =
      lead.bindings.follow(lead.goal.wanted) is :known(shape) and shape.head is :function
    if not is_function and scopes.add(trail.keys.key_at(ways_of.size).variables) {
      recipes.append(recipes_to_split(lead.goal, lead.bindings, catalog.value, edit budget))
    }

    recipes.retain(recipe => not lead.has_been_through(recipe))
    ways_of.push(recipes.map(recipe => {
      needed_by = lead.chain_through(recipe)
      needs = @number_needs(recipe, needed_by, edit trail, edit budget)
      Way { needs, needed_by, is_target: recipe.source is some(name) and names.has(name) }
    }))
  }

  links = Graph.of_lists(ways_of.map(ways => ways.flat_map(way => way.needs)))
  leads_there = links.ancestors(ways_of.map(ways => ways.any(way => way.is_target)))
  var needs = List<Lead>(), seen = Set<Int>()
  for way in ways_of.flat_map(ways => ways) {
    if not way.is_target and not way.needs.any(need => leads_there[need]) { continue }
    for need in way.needs {
      if seen.add(need) {
        needs.push(Lead { ..trail.leads[need], needed_by: way.needed_by })
      }
    }
  }

  needs
}

// Each need of a generic recipe settles its unknowns for those that come after it.
fn Tracer.number_needs(
  edit self,
  recipe: Recipe,
  needed_by: [Text],
  edit trail: Trail,
  edit budget: Budget,
) -> List<Int> {
  var numbers = List<Int>(), bindings = copy recipe.bindings
  for goal in recipe.needs.sorted_by(need => need.vagueness(recipe.bindings)) {
    numbers.push(trail.number_of(goal, bindings, needed_by, edit budget))
    if not recipe.is_generic or numbers.size == recipe.needs.size { continue }
    if @meet(goal, bindings, :by_functions_too, edit budget) is some(settled) { bindings = settled }
  }

  numbers
}
