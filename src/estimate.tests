import /tests/worlds { generic_world }
import ./budget { unlimited }
import ./helpers { posed }
import ./moves { Toolbox }
import ./problem { Problem }

fn empty_draft(problem: Problem) -> Draft {
  Draft.new(Goal { wanted: problem.wanted }, Bindings.new())
}

fn estimate(lines: [Str], wanted: Str) -> Int? {
  problem = posed(lines, wanted)
  toolbox = Toolbox.of(problem)
  var estimator = Estimator.new(toolbox.catalog, problem.shareable)
  unlimited((edit budget) => estimator.least_size(empty_draft(problem), none, 100, edit budget))
}

test "the bound is exact for plain calls" {
  expect estimate(["a: A", "f: fn(A) -> B", "g: fn(B, B) -> C"], "C") == 8
}

test "a result that's unpacked isn't counted once for each part" {
  // The smallest wiring is `let (x0, x1) = f(a) in (x1, x0)`, of size 7.
  expect estimate(["a: A", "f: fn(A) -> (B, C)"], "(C, B)") == 7
}

test "there's no bound for a cycle, an endless regress or a case that nothing handles" {
  expect estimate(["f: fn(A) -> B", "g: fn(B) -> A"], "A") is none
  expect estimate(["first: fn(List<a>) -> a", "bs: List<B>"], "A") is none
  expect estimate(["v: [left: A | right: B]"], each("A", "B")) is none
}

const max_size = 7

// Tries every move with no estimates, and returns the size of the smallest completion. Each draft's
// estimate is compared with that on the way.
fn smallest_completion(
  toolbox: Toolbox,
  take draft: Draft,
  edit estimator: Estimator,
  edit budget: Budget,
) -> Int? {
  if draft.size() > max_size { return none }
  least = estimator.least_size(draft, none, max_size, edit budget)
  hole = draft.take_hole() else return draft.size()
  smallest = try toolbox.openings(hole, draft.bindings)
    .flat_map(opening => toolbox.moves(draft, hole, opening, edit budget))
    .filter_map(next => smallest_completion(toolbox, next, edit estimator, edit budget))
    .min()

  expect least is some(bound) and bound <= smallest
  smallest
}

test "no estimate is higher than the truth, with generics too" (seed: u64) {
  world = generic_world(seed)
  problem = Problem.of(world.components, world.wanted)
  toolbox = Toolbox.of(problem)
  var estimator = Estimator.new(toolbox.catalog, problem.shareable)
  _ = unlimited(
    (edit budget) => smallest_completion(toolbox, empty_draft(problem), edit estimator, edit budget)
  )
}
