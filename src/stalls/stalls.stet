// Explains a search that found nothing. That search gave up on a call at its first missing
// argument, so this walks back from the wanted type again, and tries each need with a small search
// of its own.

part left_out

import graph { Graph }
import ../budget { Budget, OutOfSteps, Steps }
import ../checker/typing
import ../checker/usage
import ../expression { Expression }
import ../problem { Problem }
import ../search/draft { Goal }
import ../search/moves { Toolbox }
import ../search/search { Completion, Ending, Limits, Searcher }
import ../terms { Bindings, Scheme }
import ./dead_ends { Unmet, dead_ends }
import ./missing { Missing, Reason, type_of }
import ./recipes { Lead, Recipe, recipes_for, recipes_to_split }
import ./regress { is_regress, leaves_of }

// `limit` is one that cut the explanation short, so that it may be incomplete or blame too much.
pub data Explanation { missing: List<Missing>, limit: Ending? }

pub fn explain(problem: Problem, take searcher: Searcher, limits: Limits) -> Explanation {
  var tracer = Tracer { searcher, limits }, budget = Budget.new(limits.max_steps)
  root = Goal { wanted: problem.wanted }
  if not problem.single_use.is_empty()
      and tracer.attempt(root, Bindings.new(), limits.max_steps / 2, edit budget, problem.required)
        is some(found) {
    return Explanation { missing: overused_inputs(problem, found.wiring), limit: none }
  }

  left_out = tracer.left_out(root, problem.required, edit budget)
  tracer.trace_from(root, left_out, edit budget) catch OutOfSteps(_) { tracer.limit = :max_steps }
  blamed = left_out.keys().map(name => {
    Missing { signature: type_of(problem.components[name].term), reason: :required(name) }
  })

  Explanation { missing: tracer.missing() + blamed, limit: tracer.limit }
}

// Returns the single-use inputs that would have to be reusable for this wiring to pass.
fn overused_inputs(problem: Problem, wiring: Expression) -> List<Missing> {
  types = typing.check_type(problem, wiring) catch _ { panic("the search built a bad wiring") }
  problem.single_use.keys().filter(name => not usage.allows(wiring, [name], types)).map(name => {
    Missing { signature: type_of(problem.components[name].term), reason: :single_use(name) }
  })
}

// What makes two goals the same: the type that's wanted, and those of the variables in scope.
data GoalKey { wanted: Scheme, variables: List<Scheme> }

fn GoalKey.of(goal: Goal, bindings: Bindings, edit budget: Budget) -> GoalKey {
  variables = goal.scope.variables.map(variable => bindings.generalize(variable, edit budget))
  GoalKey {
    wanted: bindings.generalize(goal.wanted, edit budget),
    variables: Set.of(variables).into_list(),
  }
}

// These two are in step, and a goal's number is its position in them.
type Trail { keys: Set<GoalKey> = Set(), leads: List<Lead> = [] }

// Adds a lead if the goal is new.
fn Trail.number_of(
  edit self,
  goal: Goal,
  bindings: Bindings,
  needed_by: [Text],
  edit budget: Budget,
) -> Int {
  budget.spend(needed_by.size)
  key = GoalKey.of(goal, bindings, edit budget)
  if @keys.position(key) is some(number) { return number }
  @keys.put(key)
  @leads.push(Lead { goal, bindings, needed_by })
  @leads.size - 1
}

fn Trail.numbers_of(edit self, recipe: Recipe, lead: Lead, edit budget: Budget) -> List<Int> {
  needed_by = lead.chain_through(recipe)
  recipe.needs.map(goal => @number_of(goal, recipe.bindings, needed_by, edit budget))
}

type Tracer {
  searcher: Searcher,
  limits: Limits,
  limit: Ending? = none,
  trail: Trail = Trail {},
  // How many of the first leads the others were traced from.
  start_count: Size = 0,
}

// Searches for one goal, for at most `steps`, as if every input were reusable.
fn Tracer.attempt(
  edit self,
  goal: Goal,
  bindings: Bindings,
  steps: Steps,
  edit budget: Budget,
  required: Set<Text> = Set(),
) -> Completion? {
  var share = budget.lend(steps)
  found: Completion? = @searcher.complete(
    goal,
    bindings,
    required,
    @limits.max_size,
    edit share,
  ) catch ending {
    if ending is not :exhausted { @limit = ending }
    none
  }

  budget.take_back(share)
  found
}

// Starts at the wanted type, unless that can be made by leaving some required components out.
fn Tracer.trace_from(edit self, root: Goal, left_out: Set<Text>, edit budget: Budget) {
  whole = Lead { goal: root, bindings: Bindings.new(), needed_by: [] }
  if left_out.is_empty() {
    @start_at(whole, edit budget)
  } else {
    steps = @steps_per_need()
    for lead in @needs_on_the_way(whole, left_out, edit budget) {
      if @attempt(lead.goal, lead.bindings, steps, edit budget) is none {
        @start_at(lead, edit budget)
      }
    }
  }

  var next = 0
  while next < @trail.leads.size {
    unmet = @explore(next, edit budget)
    @trail.leads[next].unmet = unmet
    next += 1
  }
}

fn Tracer.start_at(edit self, lead: Lead, edit budget: Budget) {
  @start_count = @trail.number_of(lead.goal, lead.bindings, lead.needed_by, edit budget) + 1
}

fn Tracer.explore(edit self, number: Size, edit budget: Budget) -> Unmet {
  lead = copy @trail.leads[number]
  catalog = copy @searcher.toolbox.catalog
  var unmet = Unmet {}, regresses = List<Recipe>()
  for candidate in take recipes_for(lead.goal, lead.bindings, catalog.value, edit budget) {
    if lead.has_been_through(candidate) { continue }
    recipe = @without_met_needs(candidate, edit budget)
    if is_regress(recipe, lead, catalog.value, :source, edit budget) {
      regresses.push(recipe)
    } else if recipe.needs.is_empty() and recipe.is_conditional {
      unmet.is_partly_met = true
    } else {
      unmet.ways.push(@trail.numbers_of(recipe, lead, edit budget))
    }
  }

  // To say that nothing makes the wanted type tells the caller nothing.
  is_dead_end = unmet.ways.is_empty() and not unmet.is_partly_met
  if is_dead_end and not regresses.is_empty() and @is_just_what_is_wanted(lead, edit budget) {
    for recipe in regresses {
      if not is_regress(recipe, lead, catalog.value, :maker, edit budget) {
        unmet.ways.push(@trail.numbers_of(recipe, lead, edit budget))
      }
    }
  }

  unmet
}

// Whether a lead is for the wanted type or a part of it, or holds that for generic accessors.
fn Tracer.is_just_what_is_wanted(self, lead: Lead, edit budget: Budget) -> Bool {
  Toolbox { problem, catalog, .. } = @searcher.toolbox
  lead.needed_by.all(name => catalog.universal.any(offer => offer.source == name))
    and leaves_of(lead.goal.wanted, lead.bindings, edit budget)
      .has_any(leaves_of(problem.wanted, lead.bindings, edit budget))
}

// With generics, a hopeless attempt uses all the steps that it's given. This leaves room for many.
const attempts_per_budget = 100

fn Tracer.steps_per_need(self) -> Steps { @limits.max_steps / attempts_per_budget }

// What may settle the type of a need that could have any. The two walks differ in this, and using
// either setting for both would change what stalls list.
type Settling =
  // This is for tracing what's missing, whose types the caller sees. A function will do for the
  // first argument of `fn(a, Ser<a>) -> Bytes`, but a serializer for one is unlikely to be wanted.
  | by_values_only
  // This is for finding the routes to required components. A route ends at a type that's left open,
  // so those that pass a function, as in `same(f, f, key)`, would be missed.
  | by_functions_too

// Searches for one need of a recipe. Returns the bindings for the needs after it, or none if it
// wasn't met.
fn Tracer.meet(
  edit self,
  need: Goal,
  bindings: Bindings,
  settling: Settling,
  edit budget: Budget,
) -> Bindings? {
  found = try @attempt(need, bindings, @steps_per_need(), edit budget)
  is_function = found.bindings.follow(need.wanted) is :known(shape) and shape.head is :function
  stays_open =
    settling is :by_values_only and is_function and bindings.follow(need.wanted) is :unknown(_)
  if stays_open { bindings } else { found.bindings }
}

// Each need that's met settles its unknowns for those that come after it.
fn Tracer.without_met_needs(edit self, take recipe: Recipe, edit budget: Budget) -> Recipe {
  needs = replace(edit recipe.needs, []).sorted_by(need => need.vagueness(recipe.bindings))
  for need in needs {
    has_failed = @trail.keys.has(GoalKey.of(need, recipe.bindings, edit budget))
    if not has_failed
        and @meet(need, recipe.bindings, :by_values_only, edit budget) is some(settled) {
      recipe.bindings = settled
    } else {
      recipe.needs.push(need)
    }
  }

  recipe
}

// Lists each type once, nearest first, but with those that some cases give at the end.
fn Tracer.missing(self) -> List<Missing> {
  var by_type = Map<Scheme, Missing>()
  for number in dead_ends(@trail.leads.map(lead => lead.unmet), @start_count) {
    lead = @trail.leads[number]
    wanted = @trail.keys.key_at(number).wanted
    reason: Reason = if lead.unmet.is_partly_met { :only_in_some_cases } else { :nothing_makes_it }
    if not by_type.has(wanted) {
      by_type[wanted] = Missing {
        signature: type_of(wanted.term),
        reason,
        needed_by: lead.needed_by,
      }
    }
  }

  by_type.values().sorted_by(missing => missing.reason is :only_in_some_cases)
}
