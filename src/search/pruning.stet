// Decides which drafts a pass carries on with. Each test spends steps, so their order affects where
// a limit ends the search. The cheap ones come first.

import ../budget { Budget }
import ../checker/typing
import ../checker/usage
import ../estimate/estimate { Estimator }
import ../expression { Expression }
import ../problem { Problem }
import ../sharing/draft_graph { DraftGraph }
import ../sharing/layout { sketch_of }
import ../sharing/repeat_rule { builds_a_call_twice }
import ../sharing/repeat_shortcuts { is_sure_to_repeat }
import ./draft { Draft }
import ./padding { is_padded }
import ./target { Target }

// What becomes of a draft. The reasons are kept apart because `Attempts` can only learn from some.
pub type Ruling =
  | kept
  // It's padded, or has a hole that nothing can fill. The smallest way to fill an arm is neither,
  // wherever that arm stands.
  | useless
  // It's left to a later pass, and will have at least this size.
  | too_large(Int)
  // The same, but only because it has to find room for required components.
  | too_large_with_required(Int)
  // It breaks a rule of the whole wiring, such as using an input twice. Its arms might have been
  // allowed in another draft.
  | refused

// What one pass asks of its drafts.
pub data Pruner {
  problem: read Problem,
  target: Target,
  single_use: read Set<Text>,
  required: read Set<Text>,
  size: Int,
}

// This is for a problem that lists no type as shareable.
pub fn Pruner.rule_on_plain(
  self,
  edit draft: Draft,
  edit estimator: Estimator,
  edit budget: Budget,
) -> Ruling {
  if is_padded(edit draft, none, edit budget) { return :useless }
  if overuses(draft, @single_use) { return :refused }

  by_size = @rule_on_size(draft, none, edit estimator, edit budget)
  if by_size is not :kept { return by_size }
  if hands_on_function(draft, @problem, @single_use, edit budget) { :refused } else { :kept }
}

pub fn Pruner.rule_on_shared(
  self,
  edit draft: Draft,
  graph: DraftGraph,
  edit estimator: Estimator,
  edit budget: Budget,
) -> Ruling {
  if is_padded(edit draft, graph, edit budget) { return :useless }

  by_size = @rule_on_size(draft, graph, edit estimator, edit budget)
  if by_size is not :kept { return by_size }

  is_refused = builds_a_call_twice(draft, graph, edit budget)
    or (@target.foresees_repeats
      and is_sure_to_repeat(draft, graph, @problem, edit estimator, edit budget))
    or overuses_if_shared(draft, graph, @problem, @single_use, edit budget)
  if is_refused { :refused } else { :kept }
}

fn Pruner.rule_on_size(
  self,
  draft: Draft,
  graph: read DraftGraph?,
  edit estimator: Estimator,
  edit budget: Budget,
) -> Ruling {
  least = estimator.least_size(draft, graph, @size, edit budget) else return :useless
  if least > @size { return :too_large(least) }
  if @required.is_empty() { return :kept }

  // This also refuses a finished draft that leaves a required component out.
  with_required =
    estimator.least_size_using(@required, draft, @size, edit budget) else return :refused
  if with_required > @size { :too_large_with_required(with_required) } else { :kept }
}

// Filling holes only adds uses, so a draft that overuses an input can't be mended.
fn overuses(draft: Draft, single_use: Set<Text>) -> Bool {
  inputs = draft.components_among(single_use)
  not inputs.is_empty() and not usage.allows(draft.sketch(), inputs, types: none)
}

// Tests all of the single-use rules, taking each type to be shareable that could turn out to be.
fn overuses_if_shared(
  draft: Draft,
  graph: DraftGraph,
  problem: Problem,
  single_use: Set<Text>,
  edit budget: Budget,
) -> Bool {
  inputs = draft.components_among(single_use)
  if inputs.is_empty() { return false }

  sketch = sketch_of(draft, graph, 0, edit budget)
  not usage.allows(sketch, inputs, typing.types_in_sketch(problem, sketch, edit budget))
}

// Filling holes never takes a function out of a type, so this can't be mended either. It goes by
// the checker's types, since the draft's own may have a function that's only part of a guess.
fn hands_on_function(
  draft: Draft,
  problem: Problem,
  single_use: Set<Text>,
  edit budget: Budget,
) -> Bool {
  inputs = draft.components_among(single_use)
  if inputs.is_empty() { return false }

  // Inference costs steps, so it's skipped for the many drafts that plainly keep the rule.
  if not draft.function_arguments().any(argument => may_mention_single_use(argument, single_use)) {
    return false
  }

  sketch = draft.sketch()
  not usage.allows(sketch, inputs, typing.types_in_sketch(problem, sketch, edit budget))
}

// Any variable might be single-use. A function that the wiring builds can't mention a single-use
// name from outside it, since `overuses` has already refused that.
fn may_mention_single_use(argument: Expression, single_use: Set<Text>) -> Bool {
  argument is not :function(_, _)
    and argument.count(
      node => node is :variable(_) or (node is :component(name) and single_use.has(name))
    ) > 0
}
