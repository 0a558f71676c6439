// Finds the types that chains of plain calls can reach, by working forward from what's available.
// It shares nothing with the search.

import ../expression { Expression }
import ../problem { Component }
import ../types { Type }

// A chain is a reusable value, or a call of a reusable function on chains. Each type is just as the
// description writes it.
pub spec fn is_chain_to(wanted: Type, chain: Expression, components: [Component]) -> Bool {
  match chain {
    :component(name) => any component in components {
      is_reusable(component, name)
        and component.signature == wanted
        and wanted is not :function(_, _)
    }
    :call(:component(name), arguments) => any component in components {
      is_reusable(component, name)
        and component.signature is :function(parameters, output)
        and output == wanted
        and arguments.size == parameters.size
        and every index, argument in arguments {
          is_chain_to(parameters[index], argument, components)
        }
    }
    else => false
  }
}

spec fn is_reusable(component: Component, name: Text) -> Bool {
  component.name == name and not component.is_single_use
}

pub spec fn chain_size(chain: Expression) -> Int {
  if chain is :call(_, arguments) { 2 + arguments.sum(argument => chain_size(argument)) } else { 1 }
}

pub spec fn has_no_chain(wanted: Type, components: [Component]) -> Bool {
  every chain: Expression { not is_chain_to(wanted, chain, components) }
}

pub spec fn has_no_chain_within(max_size: Int, wanted: Type, components: [Component]) -> Bool {
  every chain: Expression {
    if is_chain_to(wanted, chain, components) { chain_size(chain) > max_size }
  }
}

// Returns the size of the smallest chain to each type that has one.
pub fn least_sizes(components: [Component]) -> Map<Type, Int> {
  claim every wanted: Type {
    every chain: Expression {
      if is_chain_to(wanted, chain, components) {
        result.get(wanted) is some(least) and least <= chain_size(chain)
      }
    }
  }

  sizes = proposed_sizes(components)
  if not components.all(component => is_accounted_for(component, sizes)) {
    panic("a chain was overlooked")
  }

  prove every wanted: Type {
    every chain: Expression {
      if is_chain_to(wanted, chain, components) {
        sizes.get(wanted) is some(least) and least <= chain_size(chain)
      }
    }
  } by {
    bounds_each_chain(sizes, components, wanted, chain)
  }

  sizes
}

// Whether using the component would neither reach a new type, nor reach one in fewer nodes.
fn is_accounted_for(component: Component, sizes: Map<Type, Int>) -> Bool {
  claim if result { adds_nothing(component, sizes) }

  if component.is_single_use { return true }
  size = size_by(component.signature, sizes) else return true
  sizes.get(product_of(component.signature)) is some(least) and least <= size
}

fn product_of(signature: Type) -> read Type {
  if signature is :function(_, output) { output } else { signature }
}

// Returns none if a parameter's type has no chain. Sizes can double at each call, and stopping them
// at the largest Int keeps them valid as lower bounds.
fn size_by(signature: Type, sizes: Map<Type, Int>) -> Int? {
  :function(parameters, _) = signature else return 1
  var total = i128(2)
  for at, parameter in parameters {
    invariant total == 2 + parameters[..at].sum(item => sizes.get(item) else 0)

    total += try sizes.get(parameter)
  }

  Int(min(total, i128(Int.max_value())))
}

spec fn adds_nothing(component: Component, sizes: Map<Type, Int>) -> Bool {
  if component.is_single_use { return true }
  :function(parameters, output) =
    component.signature else return sizes.get(component.signature) is some(least) and least <= 1
  if every parameter in parameters { sizes.has(parameter) } {
    sizes.get(output) is some(least) and least <= 2 + parameters.sum(item => sizes.get(item) else 0)
  } else {
    true
  }
}

proof fn bounds_each_chain(
  sizes: Map<Type, Int>,
  components: [Component],
  wanted: Type,
  chain: Expression,
) {
  require every component in components { adds_nothing(component, sizes) }
  claim if is_chain_to(wanted, chain, components) {
    sizes.get(wanted) is some(least) and least <= chain_size(chain)
  }

  if chain is :call(_, arguments) {
    prove every argument in arguments {
      every parameter: Type {
        if is_chain_to(parameter, argument, components) {
          sizes.get(parameter) is some(least) and least <= chain_size(argument)
        }
      }
    } by {
      bounds_each_chain(sizes, components, parameter, argument)
    }
  }
}

// A size, and the position of a component whose product has a chain of that size.
type Arrival = (Int, Size)

fn is_sooner(left: Arrival, right: Arrival) -> Bool { left.0 < right.0 }

// Settles the types from the smallest up, as in Dijkstra's algorithm. Nothing is proved about this.
fn proposed_sizes(components: [Component]) -> Map<Type, Int> {
  var sizes = Map<Type, Int>(), arrivals = Heap<Arrival>(), waiting = Map<Type, List<Size>>()
  var ready =
    List.filled_by(components.size, at => Size(at)).filter(at => not components[at].is_single_use)
  loop {
    for at in replace(edit ready, []) {
      signature = components[at].signature
      if size_by(signature, sizes) is some(size) {
        arrivals.push((size, at), is_sooner)
      } else if signature is :function(parameters, _)
          and parameters.first_where(item => not sizes.has(item)) is some(absent) {
        waiting.get_or_insert(absent, []).push(at)
      }
    }

    (size, at) = arrivals.pop(is_sooner) else return sizes
    product = product_of(components[at].signature)
    if not sizes.has(product) {
      sizes[product] = size
      ready = waiting.swap_remove(product) else []
    }
  }
}
