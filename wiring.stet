// Finds ways to combine the functions and values that you have into a type that you want.

pub module

import scan
import ./src/expression
import ./src/notation
import ./src/problem { Problem }
import ./src/search
import ./src/types
import ./src/typing
import ./src/usage

pub type Positive = search.Positive

pub type Type = types.Type
pub type Case = types.Case
pub type Expression = expression.Expression
pub type Arm = expression.Arm
pub type Component = problem.Component
pub type BadDescription = problem.BadDescription
pub type TypeError = typing.TypeError
pub type Overused = usage.Overused
pub type Limits = search.Limits
pub type Ending = search.Ending

// Reads a type such as "fn(List<a>) -> [none | some: (a, List<a>)]". A name that starts with a
// lower-case letter is a type variable.
pub fn parse_type(text: Str) -> Type fails scan.ParseError { notation.parse(text) }

// Describes a function or a value that a wiring may use any number of times.
pub fn reusable(name: Str, signature: Str) -> Component fails scan.ParseError {
  Component { name, signature: parse_type(signature) }
}

// Describes a function or a value that a wiring may use at most once on any path.
pub fn single_use(name: Str, signature: Str) -> Component fails scan.ParseError {
  Component { name, signature: parse_type(signature), is_single_use: true }
}

// Searches for expressions of the wanted type, from the smallest up.
pub fn find(
  components: [Component],
  wanted: Type,
  limits: Limits = Limits {},
) -> (List<Expression>, Ending) fails BadDescription {
  problem = Problem.of(components, wanted)
  var searcher = search.Searcher.new(problem)
  found = searcher.smallest(limits)
  (found.wirings, found.ending)
}

// Fails unless the wiring has the wanted type, and consumes each single-use input at most once on
// any path.
pub fn check(components: [Component], wanted: Type, wiring: Expression)
    fails BadDescription | TypeError | Overused {
  claim if succeeds { spares_single_use_inputs(components, wiring) }

  typing.check_type(Problem.of(components, wanted), wiring)
  usage.check_usage(
    wiring,
    components.filter(component => component.is_single_use).map(component => component.name),
  )
}

// No single-use input is consumed twice, whichever case each split takes, and however often the
// functions that the wiring builds are called.
pub spec fn spares_single_use_inputs(components: [Component], wiring: Expression) -> Bool {
  every component in components {
    if component.is_single_use {
      usage.is_never_consumed_twice(wiring, :component(component.name))
    }
  }
}
