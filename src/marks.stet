// Marks the shareable types in a table.

import ./instances { choices_in }
import ./shareable { Shareable }
import ./sharing_rules { is_shareable, is_shareable_within }
import ./terms { Head }
import ./type_table { Entry, TypeId, TypeTable, open_type }
import ./types { Type }

pub spec fn are_only_shareable(marks: [Bool], table: TypeTable, listed: [Type]) -> Bool {
  every id, is_marked in marks {
    if is_marked { is_shareable(table.type_of(id), listed) }
  }
}

// The index only says where to look in the list.
pub fn marks_for(table: TypeTable, listed: [Type], index: Shareable) -> List<Bool> {
  claim are_only_shareable(result, table, listed)

  if listed.is_empty() { return List.filled(table.size(), false) }
  var marks = List<Bool>()
  for id in 0..table.size() {
    invariant marks.size == id
    invariant every done, is_marked in marks {
      if is_marked { is_shareable_within(table.type_of(done), listed, done) }
    }

    candidates = index.with_head(head_of(table.entry(id)))
    marks.push(candidates.any(at => is_listed_by(listed[at], table, id, marks)))
  }

  marks
}

// `marks` has one for each earlier type.
fn is_listed_by(pattern: Type, table: TypeTable, id: TypeId, marks: [Bool]) -> Bool {
  choices_in(table, id, pattern) is some(chosen) and chosen.all(part => marks.get(part) == true)
}

// Marks each type of a sketch that could turn out to be shareable, once its holes are filled.
pub fn hopeful_marks_for(table: TypeTable, shareable: Shareable) -> List<Bool> {
  var marks = marks_for(table, shareable.listed, shareable), is_open = List<Bool>()
  if shareable.is_empty() { return marks }
  for id in 0..table.size() {
    entry = table.entry(id)
    is_open.push(entry == open_type() or parts_of(entry).any(part => is_open[part]))
    may_match = entry == open_type() or not shareable.with_head(head_of(entry)).is_empty()
    if is_open[id] and may_match { marks[id] = true }
  }

  marks
}

fn head_of(entry: Entry) -> Head {
  match entry {
    :variable(name) => :fixed(name)
    :named(name, _) => :named(name)
    :unit => :unit
    :pair(_, _) => :pair
    :variant(cases) => :variant(cases.map(case => case.label))
    :function(_, _) => :function
  }
}

fn parts_of(entry: Entry) -> List<TypeId> {
  match entry {
    :variable(_) | :unit => []
    :named(_, arguments) => arguments
    :pair(first, second) => [first, second]
    :variant(cases) => cases.map(case => case.payload)
    :function(parameters, output) => parameters + [output]
  }
}
