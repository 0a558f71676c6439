// Reads the type of each node off the description, for the models. It only handles wirings that
// call and take apart names and calls, and whose components' types are as they're used.

import /wiring { Expression, Type }
import ./helpers/trees { parts_of, with_parts }
import ./worlds { World }

// `scope` has the types of the variables.
pub data Typed { expression: Expression, signature: Type, scope: List<Type>, parts: List<Typed> }

pub fn typed(world: World, expression: Expression, signature: Type, scope: [Type] = []) -> Typed {
  var parts = List<Typed>()
  if expression is :call(value, _) | :unpack(value, _) | :split(value, _) | :let(value, _) {
    parts.push(typed(world, value, type_of(world, value, scope), scope))
  }

  match (expression, signature) {
    (:pair(first, second), :pair(a, b)) =>
      parts = [typed(world, first, a, scope), typed(world, second, b, scope)]
    (:case(label, payload), _) =>
      parts.push(typed(world, payload, payload_type(signature, label), scope))
    (:function(_, body), :function(parameters, output)) =>
      parts.push(typed(world, body, output, scope + parameters))
    (:call(_, arguments), _) => for index, argument in arguments {
      parts.push(typed(world, argument, parts_of(parts[0].signature)[index], scope))
    }
    (:unpack(_, body), _) =>
      parts.push(typed(world, body, signature, scope + parts_of(parts[0].signature)))
    (:let(_, body), _) => parts.push(typed(world, body, signature, scope + [parts[0].signature]))
    (:split(_, arms), _) => for arm in arms {
      payload = payload_type(parts[0].signature, arm.label)
      parts.push(typed(world, arm.body, signature, scope + [payload]))
    }
    else => {}
  }

  Typed { expression, signature, scope, parts }
}

fn type_of(world: World, value: Expression, scope: [Type]) -> Type {
  match value {
    :variable(position) => scope[position]
    :component(name) =>
      (world.components.first_where(item => item.name == name) else panic("it's there")).signature
    :call(callee, _) if type_of(world, callee, scope) is :function(_, output) => output
    else => panic("only names and calls are used in this way")
  }
}

fn payload_type(signature: Type, label: Str) -> Type {
  :variant(cases) = signature else panic("it's well typed")
  (cases.first_where(case => case.label == label) else panic("it's well typed")).payload
}

// It expects a variant's cases to be in order.
pub fn is_shareable(signature: Type, listed: [Type]) -> Bool {
  listed.any(pattern => {
    var chosen = Map<Text, Type>()
    fits(pattern, signature, edit chosen) and chosen.all((_, part) => is_shareable(part, listed))
  })
}

fn fits(pattern: Type, signature: Type, edit chosen: Map<Text, Type>) -> Bool {
  if pattern is :variable(name) { return chosen.get_or_insert(name, signature) == signature }
  (patterns, parts) = (parts_of(pattern), parts_of(signature))
  if patterns.size != parts.size or with_parts(pattern, parts) != signature { return false }
  for index, part in parts {
    if not fits(patterns[index], part, edit chosen) { return false }
  }

  true
}
