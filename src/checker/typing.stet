// Checks that an expression has the wanted type. Expressions carry no types, so this infers them.

import ../budget { Budget, OutOfSteps }
import ../expression { Arm, Expression }
import ../problem { Problem }
import ../terms { Bindings, Term }
import ./derivation { Derivation, TypedNode }
import ./grounding { Grounder }
import ./marks { hopeful_marks_for, marks_for }

pub type TypeError =
  | unknown_component(Text)
  | unbound_variable(Size)
  | repeated_arm(Text)
  // This part of the expression doesn't have the type that its place needs.
  | mismatch(Expression)
  // No variant with a case of this label and this payload fits where one was built.
  | wrong_case(Text)

pub TypeError is Shown {
  fn text(self) -> Text {
    match self {
      :unknown_component(name) => "no component is named {name}"
      :unbound_variable(position) => "variable {position} isn't in scope"
      :repeated_arm(label) => "two arms handle :{label}"
      :mismatch(part) => "{part} has the wrong type for its place"
      :wrong_case(label) => "the case :{label} has the wrong type for its place"
    }
  }
}

pub fn check_type(problem: Problem, expression: Expression) -> Derivation fails TypeError {
  var inference = Inference { problem, budget: Budget.new(Int.max_value()) }
  inference.types_in(expression) catch OutOfSteps(_) { panic("no run lasts for 2^63 steps") }
}

// Returns as much as is settled of the types in a draft's sketch, however its holes are filled.
pub fn types_in_sketch(problem: Problem, sketch: Expression, edit budget: Budget) -> Derivation {
  types_of_built(problem, sketch, is_sketch: true, edit budget)
}

// Returns the types in a wiring that the search has finished.
pub fn types_in_wiring(problem: Problem, wiring: Expression, edit budget: Budget) -> Derivation {
  types_of_built(problem, wiring, is_sketch: false, edit budget)
}

fn types_of_built(
  problem: Problem,
  built: Expression,
  is_sketch: Bool,
  edit budget: Budget,
) -> Derivation {
  var inference = Inference { problem, budget: budget.lend(budget.steps_left), is_sketch }
  types = inference.types_in(built) catch TypeError(_) { panic("the search built a bad draft") }
  budget.take_back(take inference.budget)
  types
}

// A case doesn't say what its variant's other cases are, so it has to wait until that's known.
data BuiltCase { variant: Term, label: Text, payload: Term }

type Inference {
  problem: read Problem,
  budget: Budget,
  // A sketch has `()` in place of each hole, so there it fits any type.
  is_sketch: Bool = false,
  bindings: Bindings = Bindings.new(),
  waiting: List<BuiltCase> = [],
}

// A `TypedNode` whose type may not be settled yet.
data InferredNode { term: Term, parts: List<InferredNode> }

fn InferredNode.grounded(self, edit grounder: Grounder) -> TypedNode {
  parts = @parts.map(part => part.grounded(edit grounder))
  TypedNode { type_id: grounder.id_of(@term), parts }
}

fn Inference.types_in(edit self, expression: Expression) -> Derivation {
  inferred = @check(expression, @problem.wanted, [])
  @settle_cases()

  var grounder = Grounder.new(@bindings)
  root = inferred.grounded(edit grounder)
  (table, shareable) = (grounder.into_table(), @problem.shareable)
  is_shareable = if @is_sketch {
    hopeful_marks_for(table, shareable)
  } else {
    marks_for(table, shareable.listed, shareable)
  }

  Derivation { table, is_shareable, root }
}

fn Inference.check(edit self, expression: Expression, expected: Term, scope: [Term]) -> InferredNode
    fails TypeError | OutOfSteps {
  var parts = List<InferredNode>()
  match expression {
    :component(name) => {
      scheme = @problem.components.get(name) else fail :unknown_component(name)
      @fit(expression, @bindings.instantiate(scheme), expected)
    }
    :variable(position) => {
      @fit(expression, scope.get(position) else fail :unbound_variable(position), expected)
    }
    :unit => if not @is_sketch { @fit(expression, Term(:unit), expected) }
    :pair(first, second) => {
      halves = @fresh(2)
      @fit(expression, Term(:pair, halves), expected)
      parts.push(@check(first, halves[0], scope))
      parts.push(@check(second, halves[1], scope))
    }
    :case(label, payload) => {
      built = BuiltCase { variant: expected, label, payload: @bindings.fresh() }
      @settle(built)
      parts.push(@check(payload, built.payload, scope))
    }
    :call(callee, arguments) => {
      parameters = @fresh(arguments.size)
      parts.push(@check(callee, Term(:function, parameters + [expected]), scope))
      for index, argument in arguments { parts.push(@check(argument, parameters[index], scope)) }
    }
    :function(count, body) => {
      (parameters, output) = (@fresh(count), @bindings.fresh())
      @fit(expression, Term(:function, parameters + [output]), expected)
      parts.push(@check(body, output, scope + parameters))
    }
    :unpack(subject, body) => {
      halves = @fresh(2)
      parts.push(@check(subject, Term(:pair, halves), scope))
      parts.push(@check(body, expected, scope + halves))
    }
    :let(value, body) => {
      named = @bindings.fresh()
      parts.push(@check(value, named, scope))
      parts.push(@check(body, expected, scope + [named]))
    }
    :split(subject, arms) => {
      payloads = @fresh_payloads(arms)
      parts.push(@check(subject, Term.variant(payloads), scope))
      for arm in arms {
        parts.push(@check(arm.body, expected, scope + [payloads[arm.label]]))
      }
    }
  }

  InferredNode { term: expected, parts }
}

fn Inference.fresh(edit self, count: Size) -> List<Term> {
  List.filled_by(count, _ => @bindings.fresh())
}

fn Inference.fresh_payloads(edit self, arms: [Arm]) -> Map<Text, Term> fails TypeError {
  var payloads = Map<Text, Term>()
  for arm in arms {
    if payloads.has(arm.label) { fail :repeated_arm(arm.label) }
    payloads[arm.label] = @bindings.fresh()
  }

  payloads
}

fn Inference.unify(edit self, left: Term, right: Term) -> Bool {
  @bindings.unify(left, right, edit @budget)
}

fn Inference.fit(edit self, expression: Expression, actual: Term, expected: Term)
    fails TypeError | OutOfSteps {
  if not @unify(actual, expected) { fail :mismatch(expression) }
}

// Checks a case against its variant, or else against a like case that's waiting, or else waits.
fn Inference.settle(edit self, built: BuiltCase) fails TypeError | OutOfSteps {
  variant = @bindings.follow(built.variant)
  payload = match variant {
    :known(shape) => {
      :variant(labels) = shape.head else fail :wrong_case(built.label)
      shape.parts[labels.find(built.label) else fail :wrong_case(built.label)]
    }
    :unknown(_) => @cases_waiting_for(variant).get(built.label) else return @waiting.push(built)
  }

  if not @unify(built.payload, payload) { fail :wrong_case(built.label) }
}

fn Inference.cases_waiting_for(self, variant: Term) -> Map<Text, Term> {
  cases = @waiting.filter(built => @bindings.follow(built.variant) == variant)
  Map.of(cases, built => (built.label, built.payload))
}

fn Inference.settle_cases(edit self) fails TypeError | OutOfSteps {
  // Settling one case may reveal the variant of another.
  loop {
    round = replace(edit @waiting, [])
    for built in round { @settle(built) }
    if @waiting.size == round.size { break }
  }

  // Nothing else constrains the variants that are left, so each gets just the cases that were
  // built.
  for built in copy @waiting {
    variant = @bindings.follow(built.variant)
    if variant is :unknown(_) and not @unify(variant, Term.variant(@cases_waiting_for(variant))) {
      fail :wrong_case(built.label)
    }
  }
}
