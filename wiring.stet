// Finds ways to combine the functions and values that you have into a type that you want.

pub module

import scan
import ./src/checker/audit
import ./src/checker/requirements { uses_all_required }
import ./src/checker/typing
import ./src/checker/typing_rules { Typing, shows_type }
import ./src/checker/usage
import ./src/checker/usage_rules
import ./src/expression
import ./src/notation
import ./src/problem { Problem }
import ./src/search/search
import ./src/stalls/missing
import ./src/stalls/stall_audit { confirms_stall, is_fair_stall }
import ./src/stalls/stalls
import ./src/types

pub type Type = types.Type
pub type Case = types.Case
pub type Expression = expression.Expression
pub type Arm = expression.Arm
pub type Component = problem.Component
pub type BadDescription = problem.BadDescription
pub type TypeError = typing.TypeError
pub type Overused = usage.Overused
pub type LeftOut = requirements.LeftOut
pub type Limits = search.Limits
pub type Positive = search.Positive
pub type Ending = search.Ending
pub type Missing = missing.Missing
pub type Reason = missing.Reason

// Reads a type such as "fn(List<a>) -> [none | some: (a, List<a>)]". A name that starts with a
// lower-case letter is a type variable.
pub fn parse_type(text: Str) -> Type fails scan.ParseError { notation.parse(text) }

// Describes a function or a value that a wiring may use any number of times.
pub fn reusable(name: Str, signature: Str) -> Component fails scan.ParseError {
  Component { name, signature: parse_type(signature) }
}

// Describes a function or a value that a wiring may use at most once on any path.
pub fn single_use(name: Str, signature: Str) -> Component fails scan.ParseError {
  Component { name, signature: parse_type(signature), is_single_use: true }
}

// Marks a component as one that every wiring has to use, if only in one arm.
pub fn required(take component: Component) -> Component {
  Component { ..component, is_required: true }
}

pub type Outcome =
  // One or more wirings, from the smallest up. There may be others unless it ended as :exhausted.
  | found(List<Expression>, Ending)
  // No wiring was found. Unless it ended as :exhausted, there may be one beyond the limit, and the
  // missing types are a best guess, or there may be none to list.
  | stalled(List<Missing>, Ending)

// Searches backward from the wanted type, for expressions that `check` accepts. A call whose result
// has one of the `shareable` types is worked out once, and named if it's needed again.
pub fn find(
  components: [Component],
  wanted: Type,
  limits: Limits = Limits {},
  shareable: [Type] = [],
) -> Outcome fails BadDescription {
  claim if succeeds and result is :found(wirings, _) {
    search.is_smallest_first(wirings)
      and search.are_distinct(wirings)
      and 1 <= wirings.size <= limits.max_wirings
  }

  claim if succeeds and result is :found(wirings, _) {
    every wiring in wirings {
      wiring.size() <= limits.max_size
        and is_valid_wiring(components, wanted, wiring, shareable)
        and spares_single_use_inputs(components, wiring)
        and uses_all_required(components, wiring)
    }
  }

  claim if succeeds and result is :found(wirings, ending) {
    (ending is :max_wirings) == (wirings.size == limits.max_wirings)
  }

  claim if succeeds and result is :stalled(absent, ending) {
    is_fair_stall(components, wanted, limits, shareable, absent, ending)
  }

  problem = Problem.of(components, wanted, shareable)
  var searcher = search.Searcher.new(problem)
  found = searcher.smallest(limits)
  if found.wirings.is_empty() {
    explanation = stalls.explain(problem, searcher, limits)
    ending = if found.ending is :exhausted {
      explanation.limit else :exhausted
    } else {
      found.ending
    }

    if not confirms_stall(components, wanted, limits, shareable, explanation.missing, ending) {
      panic("the search passed over a chain of calls")
    }

    return :stalled(explanation.missing, ending)
  }

  // The search is intricate, so the checker has the last word on what leaves the package.
  has_required = components.any(component => component.is_required)
  for wiring in found.wirings {
    {
      check_against(problem, components, wanted, wiring, shareable)
      if has_required { requirements.check_required(components, wiring) }
    } catch _ {
      panic("the search built a bad wiring")
    }
  }

  :found(found.wirings, found.ending)
}

// Fails unless the wiring has the wanted type, consumes each single-use input at most once on any
// path, and uses each required component. It's refused for the first of those that it breaks.
// `shareable` lists the types whose values are safe to use more than once.
pub fn check(components: [Component], wanted: Type, wiring: Expression, shareable: [Type] = [])
    fails BadDescription | TypeError | Overused | LeftOut {
  claim if succeeds { is_valid_wiring(components, wanted, wiring, shareable) }
  claim if succeeds { spares_single_use_inputs(components, wiring) }
  claim if succeeds { uses_all_required(components, wiring) }

  // A wiring is only refused for leaving a component out if it does, and has no other fault.
  claim if fails LeftOut(error) {
    requirements.is_first_left_out(error.name, components, wiring)
      and is_valid_wiring(components, wanted, wiring, shareable)
  }

  check_against(Problem.of(components, wanted, shareable), components, wanted, wiring, shareable)
  requirements.check_required(components, wiring)
}

fn check_against(
  problem: Problem,
  components: [Component],
  wanted: Type,
  wiring: Expression,
  shareable: [Type],
) {
  claim if succeeds { is_valid_wiring(components, wanted, wiring, shareable) }
  claim if succeeds { spares_single_use_inputs(components, wiring) }

  derivation = typing.check_type(problem, wiring)
  if not audit.confirms(derivation, components, wanted, wiring, shareable, problem) {
    panic("inference gave a wiring the wrong types")
  }

  inputs = components.filter(component => component.is_single_use)
  usage.check_usage(wiring, inputs.map(input => input.name), derivation)
}

// Each node can be given a type, so that the typing rules hold, the whole has the wanted type, and
// by those same types, the rules for single-use inputs are kept.
pub spec fn is_valid_wiring(
  components: [Component],
  wanted: Type,
  wiring: Expression,
  shareable: [Type],
) -> Bool {
  inputs = components.filter(component => component.is_single_use).map(input => input.name)
  any types: Typing {
    shows_type(types, components, wanted, wiring)
      and usage_rules.keeps_single_use_rules(wiring, types, inputs, shareable)
  }
}

// No single-use input is consumed twice, whichever case each split takes, and however often the
// functions that the wiring builds are called.
pub spec fn spares_single_use_inputs(components: [Component], wiring: Expression) -> Bool {
  every component in components {
    if component.is_single_use {
      usage_rules.is_never_consumed_twice(wiring, :component(component.name))
    }
  }
}
