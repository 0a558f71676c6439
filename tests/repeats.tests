// Runs wirings on symbols, and counts how often each shareable result is worked out. This knows
// nothing of where names are meant to go.

import /src/checker/derivation { Derivation, TypedNode }
import /src/checker/typing
import /src/expression { parts_of }
import /src/problem { Problem }
import /wiring { Expression, Limits }
import ./helpers/trees { children_of, with_children }
import ./helpers/world_searches { wirings_in }
import ./worlds {
  World, application_world, box_world, settings_world, sharing_world, wild_world, with_generics,
  with_sharing,
}

// A call that has values in place of its variables, and the id of its type.
type Work = (Expression, Size)

// `values` has one for each variable in scope.
fn value_of(expression: Expression, values: [Expression], own_count: Size = 0) -> Expression {
  match expression {
    :variable(position) => values[position]
    :let(value, body) => value_of(body, values + [value_of(value, values, own_count)], own_count)
    else => with_children(expression, parts_of(expression).map(part => {
      own = List.filled_by(part.added, index => Expression.variable(own_count + index))
      value_of(part.expression, values + own, own_count + part.added)
    }))
  }
}

type Runner { types: read Derivation, symbols: Int = 0 }

fn Runner.new_symbol(edit self) -> Expression {
  @symbols += 1
  :component("symbol {@symbols}")
}

// Returns how often each is done on its worst path, if each function is called twice.
fn Runner.run(
  edit self,
  expression: Expression,
  node: TypedNode,
  values: [Expression],
) -> Map<Work, Int> {
  var done = Map<Work, Int>(), in_arms = Map<Work, Int>()
  if expression is :call(_, _) and @types.is_shareable[node.type_id] {
    done[(value_of(expression, values), node.type_id)] = 1
  }

  for index, part in parts_of(expression) {
    for _ in 0..if expression is :function(_, _) { 2 } else { 1 } {
      added = List.filled_by(part.added, at => match expression {
        :let(value, _) => value_of(value, values)
        :unpack(value, _) | :split(value, _) => {
          place = "variable {at} of body {index} of type {node.parts[0].type_id}"
          Expression.case(place, value_of(value, values))
        }
        else => @new_symbol()
      })

      for work, times in @run(part.expression, node.parts[index], values + added) {
        if expression is :split(_, _) and index > 0 {
          in_arms[work] = max(times, in_arms.get(work) else 0)
        } else {
          done.get_or_insert(work, 0) += times
        }
      }
    }
  }

  for work, times in in_arms { done.get_or_insert(work, 0) += times }
  done
}

fn types_in(world: World, wiring: Expression) -> Derivation {
  typing.check_type(Problem.of(world.components, world.wanted, world.shareable), wiring)
}

pub fn repeats_work(world: World, wiring: Expression) -> Bool {
  types = types_in(world, wiring)
  var runner = Runner { types }
  runner.run(wiring, types.root, []).any((_, times) => times > 1)
}

fn names_only_shareable_calls(expression: Expression, node: TypedNode, types: Derivation) -> Bool {
  if expression is :let(value, _)
      and not (value is :call(_, _) and types.is_shareable[node.parts[0].type_id]) {
    return false
  }

  children = children_of(expression)
  List
    .filled_by(children.size, at => names_only_shareable_calls(children[at], node.parts[at], types))
    .all(is_so => is_so)
}

test "no wiring works a shareable result out twice, or names any other" (seed: u64) {
  world = each(
    box_world(seed),
    application_world(seed),
    settings_world(seed),
    with_generics(settings_world(seed), seed),
    with_sharing(wild_world(seed), seed),
    with_sharing(with_generics(sharing_world(seed), seed), seed),
  )

  for wiring in wirings_in(world, Limits { max_wirings: 40, max_steps: 200_000 }) {
    if repeats_work(world, wiring) { panic("{wiring} repeats a call") }
    types = types_in(world, wiring)
    expect names_only_shareable_calls(wiring, types.root, types)
  }
}
