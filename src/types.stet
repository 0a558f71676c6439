// Type terms, which are the plain data that callers describe their components with.

// This keeps a hostile description from overflowing the stack.
pub const max_nesting = 200

pub type Type =
  // In a component, this stands for any type, chosen afresh at each use. In the wanted type, it
  // stands for one that the wiring knows nothing about.
  | variable(Text)
  // A type that only components can make or look into, with its arguments, such as List<Page>.
  | named(Text, List<Type>)
  | unit
  | pair(Type, Type)
  // The order of the cases doesn't matter.
  | variant(List<Case>)
  // A function's parameters and its result. It takes all of its arguments at once.
  | function(List<Type>, Type)

pub data Case { label: Text, payload: Type = :unit }

// Whether it's a function, or has one anywhere inside it.
pub spec fn Type.holds_function(self) -> Bool {
  match self {
    :variable(_) | :unit => false
    :named(_, arguments) => any argument in arguments { argument.holds_function() }
    :pair(first, second) => first.holds_function() or second.holds_function()
    :variant(cases) => any case in cases { case.payload.holds_function() }
    :function(_, _) => true
  }
}

// Writes the notation that `parse_type` reads.
pub Type is Shown {
  fn text(self) -> Text {
    match self {
      :variable(name) | :named(name, []) => name
      :named(name, arguments) => "{name}<{listed(arguments)}>"
      :unit => "()"
      :pair(first, second) => "({first}, {second})"
      :variant(cases) => "[{cases.map(case_text).join(" | ")}]"
      :function(parameters, output) => "fn({listed(parameters)}) -> {output}"
    }
  }
}

fn listed(types: [Type]) -> Text { types.map(item => item.text()).join(", ") }

fn case_text(case: Case) -> Text {
  if case.payload is :unit { case.label } else { "{case.label}: {case.payload}" }
}
