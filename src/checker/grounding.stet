// Moves the types that inference has settled into a table, where equal types have equal ids.

import ../terms { Bindings, Head, Shape, Term }
import ./type_table { CaseEntry, Entry, TypeId, TypeTable, open_type }

pub type Grounder {
  bindings: read Bindings,
  // A type's id is its position here.
  entries: Set<Entry>,
  ids_of_unknowns: List<TypeId?>,
  // These are only kept between calls to save allocating them.
  tasks: List<Task> = [],
  ids: List<TypeId> = [],
}

pub fn Grounder.new(bindings: Bindings) -> Grounder {
  Grounder { bindings, entries: Set(), ids_of_unknowns: List.filled(bindings.count(), none) }
}

pub fn Grounder.into_table(take self) -> TypeTable { TypeTable.of(@entries.into_list()) }

type Task = visit(Term) | assemble(Frozen<Shape>) | remember(Size)

// This doesn't recurse, since generic components can make a type far deeper than any in the
// description.
pub fn Grounder.id_of(edit self, term: Term) -> TypeId {
  @tasks.push(:visit(term))
  while @tasks.pop() is some(task) {
    match task {
      :visit(:unknown(unknown)) => if @ids_of_unknowns[unknown] is some(id) {
        @ids.push(id)
      } else if @bindings.value_of(unknown) is some(value) {
        @tasks.push(:remember(unknown))
        @tasks.push(:visit(value))
      } else {
        id = @add(open_type())
        @ids.push(id)
      }
      :visit(:known(shape)) => {
        @tasks.push(:assemble(shape))
        for part in reverse shape.parts { @tasks.push(:visit(part)) }
      }
      :assemble(shape) => {
        parts = @ids.split_off(@ids.size - shape.parts.size)
        id = @add(entry_of(shape.head, parts))
        @ids.push(id)
      }
      :remember(unknown) => @ids_of_unknowns[unknown] = @ids[@ids.size - 1]
    }
  }

  @ids.pop() else panic("a visit leaves one id")
}

fn Grounder.add(edit self, take entry: Entry) -> TypeId {
  if @entries.position(entry) is some(id) { return id }
  @entries.put(entry)
  @entries.size - 1
}

fn entry_of(head: Head, take parts: List<TypeId>) -> Entry {
  match head {
    :named(name) => :named(name, parts)
    :fixed(name) => :variable(name)
    :unit => :unit
    :pair => :pair(parts[0], parts[1])
    :variant(labels) => :variant(List.filled_by(parts.size, at => CaseEntry {
      label: labels[at],
      payload: parts[at],
    }))
    :function => :function(parts[..parts.size - 1], parts[parts.size - 1])
  }
}
