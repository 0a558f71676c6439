// README.md's rules for single-use inputs, written out apart from the checker. It reads the types
// off the description, so it only handles the wirings that the search's models build.

import /wiring { Case, Expression, Type }
import ./generic_model { Instance }
import ./worlds { World }

pub fn keeps_single_use_rules(world: World, wiring: Expression) -> Bool {
  names = world.components.map(component => Name {
    written: :component(component.name),
    signature: component.signature,
    is_single_use: component.is_single_use,
  })

  scope = Scope { names }
  if not scope.mentions_single_use(wiring) { return true }
  names.all(name => name.is_spared_by(wiring)) and scope.allows(wiring, world.wanted)
}

// The rules go by each component's type where it's used, but an input's uses are counted together.
pub fn instance_keeps_single_use_rules(world: World, instance: Instance) -> Bool {
  inputs = world.components.filter(component => component.is_single_use)
  inputs.all(input => uses(instance.wiring, :component(input.name)) <= 1)
    and keeps_single_use_rules(
      World { components: instance.uses, wanted: world.wanted },
      instance.tagged,
    )
}

data Name { written: Expression, signature: Type, is_single_use: Bool }

fn Name.is_spared_by(self, expression: Expression) -> Bool {
  not @is_single_use or uses(expression, @written) <= 1
}

fn uses(expression: Expression, name: Expression) -> Int {
  match expression {
    :component(_) | :variable(_) | :unit => Int(expression == name)
    :case(_, payload) => uses(payload, name)
    :pair(first, second) | :unpack(first, second) | :let(first, second) =>
      uses(first, name) + uses(second, name)
    :call(callee, arguments) => uses(callee, name) + arguments.sum(item => uses(item, name))
    :function(_, body) => 2 * uses(body, name)
    :split(subject, arms) =>
      uses(subject, name) + (arms.map(arm => uses(arm.body, name)).max() else 0)
  }
}

data Scope { names: List<Name>, depth: Size = 0 }

fn Scope.mentions_single_use(self, expression: Expression) -> Bool {
  @names.any(name => name.is_single_use and expression.mentions(name.written))
}

fn Scope.allows(self, expression: Expression, signature: Type) -> Bool {
  match (expression, signature) {
    (:pair(first, second), :pair(a, b)) => @allows(first, a) and @allows(second, b)
    (:case(label, payload), :variant(cases)) => @allows(payload, payload_type(cases, label))
    (:function(_, body), :function(parameters, output)) =>
      @allows_body(body, output, parameters, are_single_use: true)
    (:call(callee, arguments), _) => {
      :function(parameters, _) = @type_of(callee) else panic("only a function is called")
      for index, argument in arguments {
        if not @allows_argument(argument, parameters[index]) { return false }
      }

      @allows(callee, @type_of(callee))
    }
    (:unpack(subject, body), _) => {
      :pair(a, b) = @type_of(subject) else panic("only a pair is unpacked")
      @allows(subject, @type_of(subject))
        and @allows_body(body, signature, [a, b], @mentions_single_use(subject))
    }
    (:split(subject, arms), _) => {
      :variant(cases) = @type_of(subject) else panic("only a variant is split")
      are_single_use = @mentions_single_use(subject)
      @allows(subject, @type_of(subject)) and arms.all(arm => {
        @allows_body(arm.body, signature, [payload_type(cases, arm.label)], are_single_use)
      })
    }
    else => true
  }
}

fn Scope.allows_argument(self, argument: Expression, signature: Type) -> Bool {
  match (argument, signature) {
    (:pair(first, second), :pair(a, b)) =>
      @allows_argument(first, a) and @allows_argument(second, b)
    (:case(label, payload), :variant(cases)) =>
      @allows_argument(payload, payload_type(cases, label))
    else => {
      is_refused = @mentions_single_use(argument) and signature.text().contains("fn(")
      not is_refused and @allows(argument, signature)
    }
  }
}

fn Scope.allows_body(
  self,
  body: Expression,
  signature: Type,
  variables: [Type],
  are_single_use: Bool,
) -> Bool {
  added = List.filled_by(variables.size, index => Name {
    written: :variable(@depth + index),
    signature: variables[index],
    is_single_use: are_single_use,
  })

  inner = Scope { names: @names + added, depth: @depth + added.size }
  added.all(name => name.is_spared_by(body)) and inner.allows(body, signature)
}

// Returns the type of a name or a call.
fn Scope.type_of(self, value: Expression) -> Type {
  if value is :call(callee, _) and @type_of(callee) is :function(_, output) { return output }
  (@names.first_where(name => name.written == value) else panic("it's in scope")).signature
}

fn payload_type(cases: [Case], label: Str) -> Type {
  (cases.first_where(case => case.label == label) else panic("it's well typed")).payload
}
