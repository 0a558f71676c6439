// Checks that an expression uses each component that's marked as required.

import ../expression { Expression }
import ../problem { Component }

// The first required component, in the description's order, that a wiring doesn't use.
pub data LeftOut { name: Text }

pub LeftOut is Shown {
  fn text(self) -> Text { "{@name} is required, and the wiring doesn't use it" }
}

pub fn check_required(components: [Component], wiring: Expression) fails LeftOut {
  claim succeeds == uses_all_required(components, wiring)
  claim if fails LeftOut(error) { is_first_left_out(error.name, components, wiring) }

  for component in components {
    if component.is_required and not has_name(wiring, component.name) {
      fail LeftOut { name: component.name }
    }
  }
}

fn has_name(expression: Expression, name: Text) -> Bool {
  claim result == appears_in(expression, name)

  match expression {
    :component(own) => own == name
    :variable(_) | :unit => false
    :case(_, inner) | :function(_, inner) => has_name(inner, name)
    :pair(first, second) | :unpack(first, second) | :let(first, second) =>
      has_name(first, name) or has_name(second, name)
    :call(callee, arguments) => {
      for argument in arguments {
        if has_name(argument, name) { return true }
      }

      has_name(callee, name)
    }
    :split(subject, arms) => {
      for arm in arms {
        if has_name(arm.body, name) { return true }
      }

      has_name(subject, name)
    }
  }
}

pub spec fn uses_all_required(components: [Component], wiring: Expression) -> Bool {
  every component in components {
    if component.is_required { appears_in(wiring, component.name) }
  }
}

pub spec fn is_first_left_out(name: Text, components: [Component], wiring: Expression) -> Bool {
  any at, component in components {
    component.name == name
      and component.is_required
      and not appears_in(wiring, name)
      and uses_all_required(components[..at], wiring)
  }
}

// Anywhere counts, even just one arm, a named result or a function that the wiring builds.
pub spec fn appears_in(expression: Expression, name: Text) -> Bool {
  match expression {
    :component(own) => own == name
    :variable(_) | :unit => false
    :case(_, inner) | :function(_, inner) => appears_in(inner, name)
    :pair(first, second) | :unpack(first, second) | :let(first, second) =>
      appears_in(first, name) or appears_in(second, name)
    :call(callee, arguments) => appears_in(callee, name)
      or any argument in arguments { appears_in(argument, name) }
    :split(subject, arms) => appears_in(subject, name)
      or any arm in arms { appears_in(arm.body, name) }
  }
}
