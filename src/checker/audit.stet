// Confirms a derivation, node by node. Inference is intricate and isn't proved, but this is proved
// to pass only what the typing rules allow.

import ../expression { Arm, Expression }
import ../problem { Component, Problem }
import ../types { Type }
import ./derivation { Derivation, TypedNode }
import ./instances { is_exactly, is_use_of, position_of }
import ./marks { marks_for }
import ./type_table { CaseEntry, TypeId, TypeTable }
import ./typing_rules { handle_each_case, has_type, is_well_typed, shows_type }

// The problem only says where to look in the lists.
pub fn confirms(
  derivation: Derivation,
  components: [Component],
  wanted: Type,
  wiring: Expression,
  shareable: [Type],
  problem: Problem,
) -> Bool {
  claim if result { shows_type(derivation.typing(), components, wanted, wiring) }
  claim if result { derivation.marks_only(shareable) }

  auditor = Auditor { table: derivation.table, components, problem }
  is_exactly(derivation.table, derivation.root.type_id, wanted)
    and auditor.passes(wiring, derivation.root, [])
    and derivation.is_shareable == marks_for(derivation.table, shareable, problem.shareable)
}

type Auditor { table: read TypeTable, components: [Component], problem: read Problem }

fn Auditor.passes(self, expression: Expression, node: TypedNode, scope: [TypeId]) -> Bool {
  claim if result {
    is_well_typed(expression, node.typing(@table), @components, @table.types_of(scope))
  }

  own = @table.entry(node.type_id)
  match expression {
    :component(name) => {
      component = @components[@problem.components.position(name) else return false]
      component.name == name and is_use_of(@table, node.type_id, component.signature)
    }
    :variable(position) => position < scope.size and node.type_id == scope[position]
    :unit => own is :unit
    :pair(first, second) => {
      own is :pair(first_id, second_id)
        and @part_passes(first, first_id, node, 0, scope)
        and @part_passes(second, second_id, node, 1, scope)
    }
    :case(label, payload) => {
      own is :variant(cases)
        and position_of(cases, label) is some(at)
        and @part_passes(payload, cases[at].payload, node, 0, scope)
    }
    :call(callee, arguments) => {
      callee_id = node.parts[0].type_id
      @table.entry(callee_id) is :function(parameters, output)
        and output == node.type_id
        and @part_passes(callee, callee_id, node, 0, scope)
        and @arguments_pass(arguments, parameters, node, scope)
    }
    :function(count, body) => {
      own is :function(parameters, output)
        and count == parameters.size
        and @part_passes(body, output, node, 0, scope, parameters)
    }
    :unpack(subject, body) => {
      subject_id = node.parts[0].type_id
      @table.entry(subject_id) is :pair(first_id, second_id)
        and @part_passes(subject, subject_id, node, 0, scope)
        and @part_passes(body, node.type_id, node, 1, scope, [first_id, second_id])
    }
    :let(value, body) => {
      value_id = node.parts[0].type_id
      @part_passes(value, value_id, node, 0, scope)
        and @part_passes(body, node.type_id, node, 1, scope, [value_id])
    }
    :split(subject, arms) => {
      subject_id = node.parts[0].type_id
      @table.entry(subject_id) is :variant(cases)
        and @part_passes(subject, subject_id, node, 0, scope)
        and @arms_pass(arms, cases, node, scope)
    }
  }
}

// Whether a subexpression, which sees the `added` variables too, has the expected type.
fn Auditor.part_passes(
  self,
  part: Expression,
  expected: TypeId,
  parent: TypedNode,
  index: Size,
  scope: [TypeId],
  added: [TypeId] = [],
) -> Bool {
  claim if result {
    has_type(
      part,
      @table.type_of(expected),
      parent.typing(@table).part(index),
      @components,
      @table.types_of(scope) + @table.types_of(added),
    )
  }

  node = parent.parts[index]
  node.type_id == expected and @passes(part, node, scope + added)
}

fn Auditor.arguments_pass(
  self,
  arguments: [Expression],
  parameters: [TypeId],
  call: TypedNode,
  scope: [TypeId],
) -> Bool {
  claim if result {
    arguments.size == parameters.size and every index, argument in arguments {
      has_type(
        argument,
        @table.types_of(parameters)[index],
        call.typing(@table).part(1 + index),
        @components,
        @table.types_of(scope),
      )
    }
  }

  if arguments.size != parameters.size { return false }
  for index, argument in arguments {
    if not @part_passes(argument, parameters[index], call, 1 + index, scope) { return false }
  }

  true
}

fn Auditor.arms_pass(
  self,
  arms: [Arm],
  cases: [CaseEntry],
  split: TypedNode,
  scope: [TypeId],
) -> Bool {
  claim if result {
    handle_each_case(
      arms,
      @table.cases_of(cases),
      split.typing(@table),
      @components,
      @table.types_of(scope),
    )
  }

  if arms.size != cases.size { return false }
  if not cases.all(case => arms.any(arm => arm.label == case.label)) { return false }
  if not arms.all(arm => cases.any(case => arm.label == case.label)) { return false }
  for index, arm in arms {
    for case in cases {
      if case.label == arm.label
          and not @part_passes(arm.body, split.type_id, split, 1 + index, scope, [case.payload]) {
        return false
      }
    }
  }

  true
}
