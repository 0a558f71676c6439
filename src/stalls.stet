// Explains a search that found nothing. That search gave up on a call at its first missing
// argument, so this walks back from the wanted type again, and tries each need with a small search
// of its own.

import ./budget { Budget, OutOfSteps, Steps }
import ./dead_ends { Unmet, dead_ends }
import ./draft { Goal }
import ./expression { Expression }
import ./missing { Missing, Reason, type_of }
import ./problem { Problem }
import ./recipes { Recipe, is_regress, recipes_for }
import ./search { Completion, Ending, Limits, Searcher }
import ./terms { Bindings, Scheme }
import ./typing
import ./usage

// `limit` is one that cut the explanation short, so that it may be incomplete or blame too much.
pub data Explanation { missing: List<Missing>, limit: Ending? }

pub fn explain(take searcher: Searcher, limits: Limits) -> Explanation {
  var tracer = Tracer { searcher, limits }, budget = Budget.new(limits.max_steps)
  root = Goal { wanted: tracer.searcher.toolbox.problem.wanted }
  has_single_use = not tracer.searcher.toolbox.problem.single_use.is_empty()
  if has_single_use
      and tracer.attempt(root, Bindings.new(), limits.max_steps / 2, edit budget) is some(found) {
    return Explanation {
      missing: overused_inputs(tracer.searcher.toolbox.problem, found.wiring),
      limit: none,
    }
  }

  tracer.trace_from(root, edit budget) catch OutOfSteps(_) { tracer.limit = :max_steps }
  Explanation { missing: tracer.missing(), limit: tracer.limit }
}

// Returns the single-use inputs that would have to be reusable for this wiring to pass.
fn overused_inputs(problem: Problem, wiring: Expression) -> List<Missing> {
  types = typing.check_type(problem, wiring) catch _ { panic("the search built a bad wiring") }
  problem.single_use.keys().filter(name => not usage.allows(wiring, [name], types)).map(name => {
    Missing { signature: type_of(problem.components[name].term), reason: :single_use(name) }
  })
}

// What makes two goals the same: the type that's wanted, and those of the variables in scope.
data GoalKey { wanted: Scheme, variables: List<Scheme> }

fn GoalKey.of(goal: Goal, bindings: Bindings, edit budget: Budget) -> GoalKey {
  variables = goal.scope.variables.map(variable => bindings.generalize(variable, edit budget))
  GoalKey {
    wanted: bindings.generalize(goal.wanted, edit budget),
    variables: Set.of(variables).into_list(),
  }
}

// An unmet goal, as it was when the walk first reached it.
data Lead {
  goal: Goal,
  bindings: Bindings,
  needed_by: List<Text>,
  unmet: Unmet = Unmet { is_explored: false },
}

type Tracer {
  searcher: Searcher,
  limits: Limits,
  limit: Ending? = none,
  // These two are in step, and a goal's number is its position in them.
  keys: Set<GoalKey> = Set(),
  leads: List<Lead> = [],
}

// Searches for one goal, for at most `steps`, as if every input were reusable.
fn Tracer.attempt(
  edit self,
  goal: Goal,
  bindings: Bindings,
  steps: Steps,
  edit budget: Budget,
) -> Completion? {
  var share = budget.lend(steps)
  found: Completion? = @searcher.complete(
    goal,
    bindings,
    @limits.max_size,
    edit share,
  ) catch ending {
    if ending is not :exhausted { @limit = ending }
    none
  }

  budget.take_back(share)
  found
}

fn Tracer.trace_from(edit self, root: Goal, edit budget: Budget) {
  _ = @number_of(Lead { goal: root, bindings: Bindings.new(), needed_by: [] }, edit budget)
  var next = 0
  while next < @leads.size {
    unmet = @explore(next, edit budget)
    @leads[next].unmet = unmet
    next += 1
  }
}

// Adds the lead if its goal is new.
fn Tracer.number_of(edit self, take lead: Lead, edit budget: Budget) -> Int {
  budget.spend(lead.needed_by.size)
  key = GoalKey.of(lead.goal, lead.bindings, edit budget)
  if @keys.position(key) is some(number) { return number }
  @keys.put(key)
  @leads.push(lead)
  @leads.size - 1
}

fn Tracer.explore(edit self, number: Size, edit budget: Budget) -> Unmet {
  lead = copy @leads[number]
  catalog = copy @searcher.toolbox.catalog
  var unmet = Unmet {}
  for candidate in take recipes_for(lead.goal, lead.bindings, catalog.value, edit budget) {
    // A generic component could lead to new types forever, so a chain only goes through it once.
    if candidate.is_generic and candidate.source is some(name) and lead.needed_by.has(name) {
      continue
    }

    recipe = @without_met_needs(candidate, edit budget)
    if is_regress(recipe, lead.goal, catalog.value, edit budget) { continue }
    if recipe.needs.is_empty() and recipe.is_conditional {
      unmet.is_partly_met = true
      continue
    }

    var needed_by = copy lead.needed_by
    if recipe.source is some(name) { needed_by.push(name) }
    unmet.ways.push(recipe.needs.map(goal => {
      @number_of(Lead { goal, bindings: recipe.bindings, needed_by }, edit budget)
    }))
  }

  unmet
}

// With generics, a hopeless attempt uses all the steps that it's given. This leaves room for many.
const attempts_per_budget = 100

// Each need that's met settles its unknowns for those that come after it.
fn Tracer.without_met_needs(edit self, take recipe: Recipe, edit budget: Budget) -> Recipe {
  steps = @limits.max_steps / attempts_per_budget
  needs = replace(edit recipe.needs, []).sorted_by(need => need.vagueness(recipe.bindings))
  for need in needs {
    has_failed = @keys.has(GoalKey.of(need, recipe.bindings, edit budget))
    if not has_failed and @attempt(need, recipe.bindings, steps, edit budget) is some(found) {
      recipe.bindings = found.bindings
    } else {
      recipe.needs.push(need)
    }
  }

  recipe
}

// Lists each type once, nearest first, but with those that some cases give at the end.
fn Tracer.missing(self) -> List<Missing> {
  var by_type = Map<Scheme, Missing>()
  for number in dead_ends(@leads.map(lead => lead.unmet)) {
    lead = @leads[number]
    wanted = @keys.key_at(number).wanted
    reason: Reason = if lead.unmet.is_partly_met { :only_in_some_cases } else { :nothing_makes_it }
    if not by_type.has(wanted) {
      by_type[wanted] = Missing {
        signature: type_of(wanted.term),
        reason,
        needed_by: lead.needed_by,
      }
    }
  }

  by_type.values().sorted_by(missing => missing.reason is :only_in_some_cases)
}
