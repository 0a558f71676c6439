// Holds types that have no unknowns left in them. A part that's repeated is stored once, since a
// generic component can double a type's size each time it's used.

import ../types { Case, Type }

// A position in a table.
pub type TypeId = Size

// A `Type` that has ids in place of its parts.
pub type Entry =
  | variable(Text)
  | named(Text, List<TypeId>)
  | unit
  | pair(TypeId, TypeId)
  | variant(List<CaseEntry>)
  | function(List<TypeId>, TypeId)

pub data CaseEntry { label: Text, payload: TypeId }

// Stands in for a type that a wiring leaves open. Any type would do there, and a variable is one
// that's neither shareable nor a function.
pub fn open_type() -> Entry { :variable("") }

pub type TypeTable { entries: List<Entry>, has_function: List<Bool> }
  claim @has_function.size == @entries.size
  claim every id, entry in @entries { is_made_of_earlier(entry, id) }
  claim every id, flag in @has_function { flag == type_at(@entries, id).holds_function() }

// Each entry has to come after its parts.
pub fn TypeTable.of(take entries: List<Entry>) -> TypeTable {
  var has_function = List<Bool>()
  for id, entry in entries {
    invariant has_function.size == id

    if not is_made_of_earlier(entry, id) { panic("a type comes before one of its parts") }
    has_function.push(match entry {
      :variable(_) | :unit => false
      :named(_, arguments) => arguments.any(argument => has_function[argument])
      :pair(first, second) => has_function[first] or has_function[second]
      :variant(cases) => cases.any(case => has_function[case.payload])
      :function(_, _) => true
    })
  }

  TypeTable { entries, has_function }
}

fn is_made_of_earlier(entry: Entry, id: TypeId) -> Bool {
  match entry {
    :variable(_) | :unit => true
    :named(_, arguments) => arguments.all(argument => argument < id)
    :pair(first, second) => first < id and second < id
    :variant(cases) => cases.all(case => case.payload < id)
    :function(parameters, output) => parameters.all(parameter => parameter < id) and output < id
  }
}

pub fn TypeTable.size(self) -> Size { @entries.size }

pub fn TypeTable.entry(self, id: TypeId) -> read Entry {
  claim match result {
    :variable(name) => @type_of(id) is :variable(own) and own == name
    :named(name, ids) =>
      @type_of(id) is :named(own, arguments) and own == name and arguments == @types_of(ids)
    :unit => @type_of(id) is :unit
    :pair(a, b) =>
      @type_of(id) is :pair(first, second) and first == @type_of(a) and second == @type_of(b)
    :variant(entries) => @type_of(id) is :variant(cases) and cases == @cases_of(entries)
    :function(ids, last) => @type_of(id) is :function(parameters, output)
      and parameters == @types_of(ids)
      and output == @type_of(last)
  }

  @entries[id]
}

pub fn TypeTable.holds_function(self, id: TypeId) -> Bool {
  claim result == @type_of(id).holds_function()

  @has_function[id]
}

// The type that an id stands for, written out in full.
pub spec fn TypeTable.type_of(self, id: TypeId) -> Type { type_at(@entries, id) }

pub spec fn TypeTable.types_of(self, ids: [TypeId]) -> [Type] { ids.map(id => @type_of(id)) }

pub spec fn TypeTable.cases_of(self, entries: [CaseEntry]) -> [Case] {
  entries.map(entry => Case { label: entry.label, payload: @type_of(entry.payload) })
}

spec fn type_at(entries: [Entry], id: Int) -> Type {
  decreases (id, 1)

  if id < 0 or id >= entries.size { return :unit }
  match entries[id] {
    :variable(name) => :variable(name)
    :named(name, arguments) => :named(name, arguments.map(part => part_at(entries, id, part)))
    :unit => :unit
    :pair(first, second) => :pair(part_at(entries, id, first), part_at(entries, id, second))
    :variant(cases) => :variant(cases.map(case => Case {
      label: case.label,
      payload: part_at(entries, id, case.payload),
    }))
    :function(parameters, output) =>
      :function(parameters.map(part => part_at(entries, id, part)), part_at(entries, id, output))
  }
}

spec fn part_at(entries: [Entry], id: Int, part: Int) -> Type {
  decreases (id, 0)

  if 0 <= part < id { type_at(entries, part) } else { :unit }
}
