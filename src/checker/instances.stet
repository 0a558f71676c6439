// Decides whether a type in a table is an instance of one that the caller described.

import ../types { Case, Type }
import ./type_table { CaseEntry, TypeId, TypeTable }
import ./typing_rules { Choice, are_instances, have_same_cases, is_case_instance, is_instance }

// Whether it's the described type itself, apart from the order of any cases.
pub fn is_exactly(table: TypeTable, id: TypeId, described: Type) -> Bool {
  claim if result { is_instance(table.type_of(id), described, []) }

  matches(table, id, described, [])
}

// Whether it's the described type, with some type in place of each variable.
pub fn is_use_of(table: TypeTable, id: TypeId, described: Type) -> Bool {
  claim if result {
    any choices: List<Choice> { is_instance(table.type_of(id), described, choices) }
  }

  var picks = List<Pick>()
  add_picks(table, id, described, edit picks)
  matches(table, id, described, picks)
}

// A `Choice` that has an id in place of its type.
data Pick { variable: Text, chosen: TypeId }

spec fn choices_of(picks: [Pick], table: TypeTable) -> [Choice] {
  picks.map(pick => Choice { variable: pick.variable, chosen: table.type_of(pick.chosen) })
}

// Picks for each variable the type that's in its first place. `matches` doesn't trust these.
fn add_picks(table: TypeTable, id: TypeId, described: Type, edit picks: List<Pick>) {
  match (described, table.entry(id)) {
    (:variable(name), _) => if not picks.any(pick => pick.variable == name) {
      picks.push(Pick { variable: name, chosen: id })
    }
    (:named(_, arguments), :named(_, ids)) => for index, argument in arguments {
      add_picks(table, ids.get(index) else return, argument, edit picks)
    }
    (:pair(first, second), :pair(first_id, second_id)) => {
      add_picks(table, first_id, first, edit picks)
      add_picks(table, second_id, second, edit picks)
    }
    (:variant(cases), :variant(entries)) => for case in cases {
      at = position_of(entries, case.label) else return
      add_picks(table, entries[at].payload, case.payload, edit picks)
    }
    (:function(parameters, output), :function(ids, output_id)) => {
      for index, parameter in parameters {
        add_picks(table, ids.get(index) else return, parameter, edit picks)
      }

      add_picks(table, output_id, output, edit picks)
    }
    else => {}
  }
}

fn matches(table: TypeTable, id: TypeId, described: Type, picks: [Pick]) -> Bool {
  claim if result {
    is_instance(table.type_of(id), described, choices_of(picks, table))
  }

  entry = table.entry(id)
  match described {
    :variable(name) => if picks.find_where(pick => pick.variable == name) is some(at) {
      id == picks[at].chosen
    } else {
      entry is :variable(own) and own == name
    }
    :named(name, arguments) =>
      entry is :named(own, ids) and own == name and all_match(table, ids, arguments, picks)
    :unit => entry is :unit
    :pair(first, second) => {
      entry is :pair(first_id, second_id)
        and matches(table, first_id, first, picks)
        and matches(table, second_id, second, picks)
    }
    :variant(cases) => entry is :variant(entries) and cases_match(table, entries, cases, picks)
    :function(parameters, output) => {
      entry is :function(ids, output_id)
        and all_match(table, ids, parameters, picks)
        and matches(table, output_id, output, picks)
    }
  }
}

fn all_match(table: TypeTable, ids: [TypeId], described: [Type], picks: [Pick]) -> Bool {
  claim if result {
    are_instances(table.types_of(ids), described, choices_of(picks, table))
  }

  if ids.size != described.size { return false }
  for index, item in described {
    if not matches(table, ids[index], item, picks) { return false }
  }

  true
}

fn cases_match(table: TypeTable, entries: [CaseEntry], cases: [Case], picks: [Pick]) -> Bool {
  claim if result {
    have_same_cases(table.cases_of(entries), cases, choices_of(picks, table))
  }

  var is_matched = List.filled(entries.size, false)
  for index, case in cases {
    invariant every done in 0..index {
      any other in table.cases_of(entries) {
        is_case_instance(other, cases[done], choices_of(picks, table))
      }
    }

    invariant every at, flag in is_matched {
      if flag {
        any other in cases {
          is_case_instance(table.cases_of(entries)[at], other, choices_of(picks, table))
        }
      }
    }

    at = position_of(entries, case.label) else return false
    if not matches(table, entries[at].payload, case.payload, picks) { return false }
    is_matched[at] = true
  }

  is_matched.all(flag => flag)
}

// Inference keeps a variant's cases in order. If it didn't, this would only fail to find one.
pub fn position_of(cases: [CaseEntry], label: Str) -> Size? {
  claim if result is some(at) { at < cases.size and cases[at].label == label }

  at = cases.partition_point(case => case.label < label)
  if at < cases.size and cases[at].label == label { at } else { none }
}
