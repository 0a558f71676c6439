import ./budget { OutOfSteps, unlimited }

fn pair(first: Term, second: Term) -> Term { Term(:pair, [first, second]) }
fn named(name: Str) -> Term { Term(:named(name)) }

fn Bindings.unifies(edit self, left: Term, right: Term) -> Bool {
  unlimited((edit steps) => @unify(left, right, edit steps))
}

fn Bindings.scheme(self, term: Term) -> Scheme {
  unlimited((edit steps) => @generalize(term, edit steps))
}

test "unknowns on both sides are bound" {
  var bindings = Bindings.new()
  (a, b) = (bindings.fresh(), bindings.fresh())
  expect bindings.unifies(pair(a, named("Page")), pair(b, b))
  expect bindings.follow(a) == named("Page")
  expect not bindings.unifies(a, named("Font"))
}

test "a type can't contain itself, even by way of another unknown" {
  var bindings = Bindings.new()
  (a, b) = (bindings.fresh(), bindings.fresh())
  expect bindings.unifies(a, a) and bindings.unifies(b, pair(a, a))
  expect not bindings.unifies(a, pair(b, b))
}

test "a name's kind and its number of arguments both matter" {
  var bindings = Bindings.new()
  expect not bindings.unifies(named("a"), Term(:fixed("a")))
  expect not bindings.unifies(named("List"), Term(:named("List"), [named("Page")]))
}

test "each use of a scheme has its own unknowns" {
  var bindings = Bindings.new()
  twins = Scheme { term: pair(:unknown(0), :unknown(0)), unknown_count: 1 }
  (first, second) = (bindings.instantiate(twins), bindings.instantiate(twins))
  expect bindings.unifies(first, pair(named("A"), named("A")))
  expect bindings.scheme(second) == twins
}

test "a type that keeps doubling runs out of steps" {
  var bindings = Bindings.new(), huge = named("A"), steps = Budget.new(10_000)
  for _ in 0..80 { huge = pair(huge, huge) }
  expect bindings.unify(huge, huge, edit steps) fails OutOfSteps {}
}
