import ../budget { unlimited }
import ../helpers { wired }

data Unbound {}

fn is_closed(expression: Expression, depth: Size = 0) -> Bool {
  if expression is :variable(position) { return position < depth }
  parts_of(expression).all(part => is_closed(part.expression, depth + part.added))
}

fn are_same(first: Str, second: Str) -> Bool {
  var spellings = Spellings.new()
  wirings = [wired(first), wired(second)]

  // The search only compares wirings whose types it has inferred, which refuses an unbound
  // variable.
  if not wirings.all(wiring => is_closed(wiring)) { fail Unbound {} }
  not unlimited((edit budget) => wirings.all(wiring => spellings.add(wiring, edit budget)))
}

test "wirings are the same if they are once their names are written out" {
  expect are_same("let x0 = f(a) in (x0, x0)", each("(f(a), f(a))", "let x0 = a in (f(x0), f(x0))"))
  expect not are_same("let x0 = f(a) in (x0, x0)", each("(f(a), f(b))", "(f(a), (f(a), ()))"))
}

test "variables are renumbered where a value is written out" {
  named = "fn(x0) => let x1 = run(fn(x1) => (x0, x1)) in (x1, fn(x2) => (x1, x2))"
  start = "fn(x0) => (run(fn(x1) => (x0, x1)), fn(x1) =>"
  expect are_same(named, "{start} (run(fn(x2) => (x0, x2)), x1))")
  expect not are_same(named, "{start} (run(fn(x2) => (x0, x1)), x1))")
}

test "a wiring is compared even if it would have 2^80 nodes" {
  names = List.filled_by(80, n => "let x{n + 1} = join(x{n}, x{n}) in ").join("")
  expect are_same("let x0 = a in {names}x80", "let x0 = a in {names}join(x79, x79)")
  expect not are_same("let x0 = a in {names}x80", "let x0 = b in {names}x80")
}
