import random { Rng }
import /tests/worlds {
  application_world, concrete_world, generic_world, sharing_world, wild_world, with_sharing,
}
import ../budget { unlimited }
import ../helpers { described, posed }
import ../problem { Problem }
import ../search/moves { Toolbox }
import ../sharing/layout { lay_out }
import ../sharing/reuse { reuses_for, take_hole_if_shared }

fn empty_draft(problem: Problem) -> Draft {
  Draft.new(Goal { wanted: problem.wanted }, Bindings.new())
}

fn estimate(lines: [Str], wanted: Str) -> Int? {
  problem = posed(lines, wanted)
  toolbox = Toolbox.of(problem)
  var estimator = Estimator.new(toolbox.catalog, problem)
  unlimited((edit budget) => estimator.least_size(empty_draft(problem), none, 100, edit budget))
}

test "the bound is exact for plain calls" {
  expect estimate(["a: A", "f: fn(A) -> B", "g: fn(B, B) -> C"], "C") == 8
}

test "a result that's unpacked isn't counted once for each part" {
  // The smallest wiring is `let (x0, x1) = f(a) in (x1, x0)`, of size 7.
  expect estimate(["a: A", "f: fn(A) -> (B, C)"], "(C, B)") == 7
}

test "there's no bound for a cycle, an endless regress or a case that nothing handles" {
  expect estimate(["f: fn(A) -> B", "g: fn(B) -> A"], "A") is none
  expect estimate(["first: fn(List<a>) -> a", "bs: List<B>"], "A") is none
  expect estimate(["v: [left: A | right: B]"], each("A", "B")) is none
}

const max_size = 7

// Tries every move with no estimates, and returns the size of the smallest completion. Each draft's
// estimate is compared with that on the way.
fn smallest_completion(
  toolbox: Toolbox,
  take draft: Draft,
  edit estimator: Estimator,
  edit budget: Budget,
) -> Int? {
  if draft.size() > max_size { return none }
  least = estimator.least_size(draft, none, max_size, edit budget)
  hole = draft.take_hole() else return draft.size()
  smallest = try toolbox.openings(hole, draft.bindings)
    .flat_map(opening => toolbox.moves(draft, hole, opening, edit budget))
    .filter_map(next => smallest_completion(toolbox, next, edit estimator, edit budget))
    .min()

  expect least is some(bound) and bound <= smallest
  smallest
}

test "no estimate is higher than the truth, with generics too" (seed: u64) {
  world = generic_world(seed)
  problem = Problem.of(world.components, world.wanted)
  toolbox = Toolbox.of(problem)
  var estimator = Estimator.new(toolbox.catalog, problem)
  _ = unlimited(
    (edit budget) => smallest_completion(toolbox, empty_draft(problem), edit estimator, edit budget)
  )
}

fn shared_estimate(lines: [Str], listed: [Str], wanted: Str) -> Int? {
  problem = posed(lines, wanted, listed)
  var estimator = Estimator.new(Toolbox.of(problem).catalog, problem)
  draft = empty_draft(problem)
  unlimited((edit budget) => {
    estimator.least_size(
      draft,
      DraftGraph.of(draft, problem.shareable, edit budget),
      100,
      edit budget,
    )
  })
}

test "the bound counts a shareable call once, with its name" {
  tools = ["a: A", "f: fn(A, A, A) -> B", "g: fn(B) -> C", "h: fn(B, C) -> D", "i: fn(C, B) -> D"]

  // This is the size of `let x0 = f(a, a, a) in h(x0, g(x0))`.
  expect shared_estimate(tools, ["B", "C"][..each(1, 2)], "D") == 12
}

test "the bound follows a chain of shareable calls, even if no link is unavoidable" {
  tools = ["a: A", "f: fn(A) -> B", "g: fn(A) -> C", "h: fn(B) -> D", "i: fn(C) -> D"]
  expect shared_estimate(tools, ["B", "C", "D"], "D") == 5
}

// The same as `smallest_completion`, with the moves that reuse a call. A draft that builds a call
// twice is let through, so this tries more drafts than the search does.
fn smallest_if_shared(
  toolbox: Toolbox,
  take draft: Draft,
  most_nodes: Int,
  edit estimator: Estimator,
  edit budget: Budget,
) -> Int? {
  if draft.size() > most_nodes { return none }
  graph = try DraftGraph.of(draft, toolbox.problem.shareable, edit budget)
  least = estimator.least_size(draft, graph, Int.max_value(), edit budget)
  smallest = try if draft.take_hole() is some(hole) {
    (toolbox.openings(hole, draft.bindings) + reuses_for(hole, graph, draft.bindings))
      .flat_map(opening => toolbox.moves(draft, hole, opening, edit budget))
      .filter_map(
        next => smallest_if_shared(toolbox, next, most_nodes, edit estimator, edit budget)
      )
      .min()
  } else {
    lay_out(graph, 0, graph.calls_that_are(:maybe), edit budget).expression.size()
  }

  expect least is some(bound) and bound <= smallest
  smallest
}

test "no estimate is higher than the truth where calls are shared" (seed: u64) {
  (world, most_nodes) =
    each((sharing_world(seed), 13), (with_sharing(generic_world(seed), seed), 7))
  problem = Problem.of(world.components, world.wanted, world.shareable)
  toolbox = Toolbox.of(problem)
  var estimator = Estimator.new(toolbox.catalog, problem)
  _ = unlimited((edit budget) => {
    smallest_if_shared(toolbox, empty_draft(problem), most_nodes, edit estimator, edit budget)
  })
}

// Completes a draft by random moves, which reaches far larger wirings than trying them all does.
// Returns its size and the highest estimate on the way, or none if it comes to a dead end.
fn random_completion(
  toolbox: Toolbox,
  edit rng: Rng,
  edit estimator: Estimator,
  edit budget: Budget,
) -> (Int, Int)? {
  shareable = toolbox.problem.shareable
  var draft = empty_draft(toolbox.problem), highest = 0
  loop {
    graph = try DraftGraph.of(draft, shareable, edit budget)
    highest =
      max(highest, estimator.least_size(draft, graph, 0, edit budget) else panic("it's possible"))
    hole = take_hole_if_shared(edit draft, graph, edit budget)
      else return (
        lay_out(graph, 0, graph.calls_that_are(:maybe), edit budget).expression.size(),
        highest,
      )

    if draft.size() > 60 { return none }
    choices = (toolbox.openings(hole, draft.bindings) + reuses_for(hole, graph, draft.bindings))
      .flat_map(opening => toolbox.moves(draft, hole, opening, edit budget))
      .filter_map(next => {
        linked = try DraftGraph.of(next, shareable, edit budget)
        (next, try estimator.least_size(next, linked, 0, edit budget))
      })

    // A wiring has to be about as small as it can be, for an estimate that's too high to show.
    draft =
      (try choices.min_by(choice => choice.0.size() + rng.below(3) + 8 * Int(rng.below(12) == 0))).0
  }
}

test "no estimate is higher than the size of a large wiring that it leads to" (seed: u64) {
  world = application_world(seed)
  added = each(List<Str>(), ["id: fn(a) -> a"], ["wrap: fn(a) -> Box<a>", "open: fn(Box<a>) -> a"])
  problem = Problem.of(world.components + described(added), world.wanted, world.shareable)
  toolbox = Toolbox.of(problem)
  var estimator = Estimator.new(toolbox.catalog, problem), rng = random.new(seed)
  for _ in 0..3 {
    found =
      unlimited((edit budget) => random_completion(toolbox, edit rng, edit estimator, edit budget))
    if found is some((size, highest)) { expect highest <= size }
  }
}

// Completes a draft by random moves, and then holds the estimate of each draft on the way to its
// size, with all that it used as required. This reaches wide splits that have names in every arm.
fn check_random_wiring(problem: Problem, edit rng: Rng, edit budget: Budget) {
  toolbox = Toolbox.of(problem)
  var estimator = Estimator.new(toolbox.catalog, problem), drafts = List<Draft>()
  var draft = empty_draft(problem)
  while not draft.holes.is_empty() {
    if draft.size() > 40 { return }
    drafts.push(draft)
    graph = DraftGraph.of(draft, problem.shareable, edit budget) else return
    hole = draft.take_hole() else panic("it has one")
    choices = (toolbox.openings(hole, draft.bindings) + reuses_for(hole, graph, draft.bindings))
      .flat_map(opening => toolbox.moves(draft, hole, opening, edit budget))
      .filter(next => estimator.least_size(next, none, Int.max_value(), edit budget) is not none)
    draft = choices.min_by(next => next.size() + rng.below(6)) else return
  }

  if DraftGraph.of(draft, problem.shareable, edit budget) is none { return }
  required = Set.of(draft.components_among(Set.of(problem.components.keys())))
  estimator = Estimator.new(toolbox.catalog, Problem { ..problem, required })
  for earlier in drafts {
    least = estimator.least_size_using(required, earlier, Int.max_value(), edit budget)
    expect least is some(bound) and bound <= draft.size()
  }
}

test "no estimate for required components is higher than the size of a wiring that uses them" (
  seed: u64,
) {
  world = each(concrete_world(seed), wild_world(seed), sharing_world(seed), application_world(seed))
  problem = Problem.of(world.components, world.wanted, world.shareable)
  var rng = random.new(seed)
  for _ in 0..3 {
    unlimited((edit budget) => check_random_wiring(problem, edit rng, edit budget))
  }
}
