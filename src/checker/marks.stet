// Marks the shareable types in a table.

import ../shareable { Shareable }
import ../terms { Head }
import ../types { Case, Type }
import ./instances { is_use_of, position_of }
import ./sharing_rules { has_fit_case, has_shareable_parts, is_fit_part, is_shareable }
import ./type_table { CaseEntry, Entry, TypeId, TypeTable, open_type }

pub spec fn are_only_shareable(marks: [Bool], table: TypeTable, listed: [Type]) -> Bool {
  every id, is_marked in marks {
    if is_marked { is_shareable(table.type_of(id), listed) }
  }
}

// The index only says where to look in the list.
pub fn marks_for(table: TypeTable, listed: [Type], index: Shareable) -> List<Bool> {
  claim are_only_shareable(result, table, listed)

  if listed.is_empty() { return List.filled(table.size(), false) }
  var marks = List<Bool>()
  for id in 0..table.size() {
    candidates = index.with_head(head_of(table.entry(id)))
    marks.push(
      candidates.any(
        at => is_use_of(table, id, listed[at]) and has_marked_parts(table, id, listed[at], marks)
      )
    )
  }

  marks
}

// `marks` has one for each earlier type, and so for each part.
fn has_marked_parts(table: TypeTable, id: TypeId, pattern: Type, marks: [Bool]) -> Bool {
  claim every listed: List<Type> {
    if result and are_only_shareable(marks, table, listed) {
      has_shareable_parts(table.type_of(id), pattern, listed)
    }
  }

  match (pattern, table.entry(id)) {
    (:unit, _) => true
    (:named(_, patterns), :named(_, ids)) => {
      if ids.size != patterns.size { return false }
      for index, part in ids {
        if not is_marked_part(table, part, patterns[index], marks) { return false }
      }

      true
    }
    (:pair(a, b), :pair(first, second)) =>
      is_marked_part(table, first, a, marks) and is_marked_part(table, second, b, marks)
    (:variant(patterns), :variant(cases)) => {
      for other in patterns {
        if not has_marked_case(table, cases, other, marks) { return false }
      }

      true
    }
    else => false
  }
}

fn has_marked_case(table: TypeTable, cases: [CaseEntry], pattern: Case, marks: [Bool]) -> Bool {
  claim every listed: List<Type> {
    if result and are_only_shareable(marks, table, listed) {
      has_fit_case(table.cases_of(cases), pattern, listed)
    }
  }

  position_of(cases, pattern.label) is some(at)
    and is_marked_part(table, cases[at].payload, pattern.payload, marks)
}

fn is_marked_part(table: TypeTable, id: TypeId, pattern: Type, marks: [Bool]) -> Bool {
  claim every listed: List<Type> {
    if result and are_only_shareable(marks, table, listed) {
      is_fit_part(table.type_of(id), pattern, listed)
    }
  }

  if pattern is :variable(_) { marks[id] } else { has_marked_parts(table, id, pattern, marks) }
}

// Marks each type of a sketch that could turn out to be shareable, once its holes are filled.
pub fn hopeful_marks_for(table: TypeTable, shareable: Shareable) -> List<Bool> {
  var marks = marks_for(table, shareable.listed, shareable), is_open = List<Bool>()
  if shareable.is_empty() { return marks }
  for id in 0..table.size() {
    entry = table.entry(id)
    is_open.push(entry == open_type() or parts_of(entry).any(part => is_open[part]))
    may_match = entry == open_type() or not shareable.with_head(head_of(entry)).is_empty()
    if is_open[id] and may_match { marks[id] = true }
  }

  marks
}

fn head_of(entry: Entry) -> Head {
  match entry {
    :variable(name) => :fixed(name)
    :named(name, _) => :named(name)
    :unit => :unit
    :pair(_, _) => :pair
    :variant(cases) => :variant(cases.map(case => case.label))
    :function(_, _) => :function
  }
}

fn parts_of(entry: Entry) -> List<TypeId> {
  match entry {
    :variable(_) | :unit => []
    :named(_, arguments) => arguments
    :pair(first, second) => [first, second]
    :variant(cases) => cases.map(case => case.payload)
    :function(parameters, output) => parameters + [output]
  }
}
