// What a search reports when it finds no wiring.

import ../terms { Term }
import ../types { Case, Type }

pub data Missing {
  // Where any type would do, this has a variable named any1, any2 and so on.
  signature: Type,
  reason: Reason,
  // One chain of components that leads here from the wanted type. The last one takes this type.
  needed_by: List<Text> = [],
}

pub type Reason =
  | nothing_makes_it
  // It can be got from some of a variant's cases, but not from the others.
  | only_in_some_cases
  // This single-use input has the type, but a wiring would need a reusable one.
  | single_use(Text)
  // This required component has the type. There are wirings, but none was found that uses it along
  // with the earlier required ones that have a place.
  | required(Text)

pub Missing is Shown {
  fn text(self) -> Text {
    why: Text = match @reason {
      :nothing_makes_it => "nothing available makes it"
      :only_in_some_cases => "only some cases of a variant give it"
      :single_use(name) => "{name} would have to be reusable"
      :required(name) => "{name} is required, and no place was found for it"
    }

    users = @needed_by.reversed().map(name => ", for {name}").join("")
    "{@signature}{users}: {why}"
  }
}

// Turns a term back into plain data.
pub fn type_of(term: Term) -> Type {
  match term {
    :unknown(id) => :variable("any{id + 1}")
    :known(shape) => {
      parts = shape.parts.map(type_of)
      match shape.head {
        :named(name) => :named(name, parts)
        :fixed(name) => :variable(name)
        :unit => :unit
        :pair => :pair(parts[0], parts[1])
        :variant(labels) =>
          :variant(List.filled_by(parts.size, at => Case { label: labels[at], payload: parts[at] }))
        :function => :function(parts[..parts.size - 1], parts[parts.size - 1])
      }
    }
  }
}
