import ../budget { unlimited }
import ../helpers { posed }

// Returns the components whose recipes for the wanted type aren't a regress.
fn useful_sources(lines: [Str], wanted: Str) -> List<Text> {
  problem = posed(lines, wanted)
  (goal, catalog) = (Goal { wanted: problem.wanted }, Catalog.of(problem.components))
  lead = Lead { goal, bindings: Bindings.new(), needed_by: [] }
  unlimited((edit budget) => {
    recipes = recipes_for(goal, Bindings.new(), catalog, edit budget)
    recipes
      .filter(recipe => not is_regress(recipe, lead, catalog, :source, edit budget))
      .filter_map(recipe => recipe.source)
  })
}

test "a recipe has to give the goal's type, and not just ask for it again" {
  tools = [
    "load: fn(Path) -> (Font, Licence)",
    "open: fn(Path) -> (Head, Body)",
    "bold: fn(Font) -> Font",
    "first: fn(List<a>) -> a",
    "installed: fn(System) -> List<Font>",
  ]

  expect useful_sources(tools[..4], "Font") == ["load"]
  expect useful_sources(tools, "Font") == ["load", "first"]
}
