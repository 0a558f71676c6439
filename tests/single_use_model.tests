// README.md's rules for single-use inputs, written out apart from the checker. It reads the types
// off the description, so it only handles the wirings that the search's models build.

import /wiring { Expression, Type }
import ./generic_model { Instance }
import ./typed { Typed, is_shareable, typed }
import ./worlds { World }

pub fn keeps_single_use_rules(world: World, wiring: Expression) -> Bool {
  inputs = world.components.filter(component => component.is_single_use)
  names = inputs.map(input => Expression.component(input.name))
  if not names.any(name => wiring.mentions(name)) { return true }
  names.all(name => uses(wiring, name) <= 1)
    and Scope { names, listed: world.shareable }.allows(typed(world, wiring, world.wanted))
}

// The rules go by each component's type where it's used, but an input's uses are counted together.
pub fn instance_keeps_single_use_rules(world: World, instance: Instance) -> Bool {
  inputs = world.components.filter(component => component.is_single_use)
  inputs.all(input => uses(instance.wiring, :component(input.name)) <= 1)
    and keeps_single_use_rules(World { ..world, components: instance.uses }, instance.tagged)
}

fn uses(expression: Expression, name: Expression) -> Int {
  match expression {
    :component(_) | :variable(_) | :unit => Int(expression == name)
    :case(_, payload) => uses(payload, name)
    :pair(first, second) | :unpack(first, second) | :let(first, second) =>
      uses(first, name) + uses(second, name)
    :call(callee, arguments) => uses(callee, name) + arguments.sum(item => uses(item, name))
    :function(_, body) => 2 * uses(body, name)
    :split(subject, arms) =>
      uses(subject, name) + (arms.map(arm => uses(arm.body, name)).max() else 0)
  }
}

// `names` has the inputs and the variables that are single-use.
data Scope { names: List<Expression>, listed: List<Type> }

fn Scope.mentions_single_use(self, node: Typed) -> Bool {
  not is_shareable(node.signature, @listed)
    and (@names.has(node.expression) or node.parts.any(part => @mentions_single_use(part)))
}

fn Scope.allows(self, node: Typed) -> Bool {
  match node.expression {
    :function(_, _) => @allows_body(node.parts[0], node, are_single_use: true)
    :call(_, _) => @allows(node.parts[0]) and node.parts[1..].all(part => @allows_argument(part))
    :unpack(_, _) | :split(_, _) | :let(_, _) => {
      are_single_use = @mentions_single_use(node.parts[0])
      @allows(node.parts[0])
        and node.parts[1..].all(body => @allows_body(body, node, are_single_use))
    }
    else => node.parts.all(part => @allows(part))
  }
}

fn Scope.allows_argument(self, argument: Typed) -> Bool {
  if argument.expression is :pair(_, _) | :case(_, _) {
    return argument.parts.all(part => @allows_argument(part))
  }

  is_refused = @mentions_single_use(argument) and argument.signature.text().contains("fn(")
  not is_refused and @allows(argument)
}

fn Scope.allows_body(self, body: Typed, outer: Typed, are_single_use: Bool) -> Bool {
  var inner = copy self
  for position in outer.scope.size..body.scope.size {
    if not are_single_use or is_shareable(body.scope[position], @listed) { continue }
    if uses(body.expression, :variable(position)) > 1 { return false }
    inner.names.push(:variable(position))
  }

  inner.allows(body)
}
