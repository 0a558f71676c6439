// Checks a caller's description, and turns its types into terms.

import ./terms { Scheme, Term }
import ./types { Case, Type, max_nesting }

// A function or a value that a wiring may use.
pub data Component { name: Text, signature: Type, is_single_use: Bool = false }

pub type BadDescription = repeated_name(Text) | repeated_label(Text) | no_cases | too_deep

pub BadDescription is Shown {
  fn text(self) -> Text {
    match self {
      :repeated_name(name) => "two components are named {name}"
      :repeated_label(label) => "a variant has two cases labeled {label}"
      :no_cases => "a variant has no cases"
      :too_deep => "a type is nested more than {max_nesting} levels deep"
    }
  }
}

pub data Problem { components: Map<Text, Scheme>, single_use: Set<Text>, wanted: Term }

pub fn Problem.of(components: [Component], wanted: Type) -> Problem fails BadDescription {
  var schemes = Map<Text, Scheme>(), single_use = Set<Text>()
  for component in components {
    if schemes.has(component.name) { fail :repeated_name(component.name) }
    schemes[component.name] = scheme_of(component.signature, :generic)
    if component.is_single_use { single_use.add(component.name) }
  }

  Problem { components: schemes, single_use, wanted: scheme_of(wanted, :fixed).term }
}

type Variables = generic | fixed
type Converter { variables: Variables, numbers: Map<Text, Size> = Map() }

fn scheme_of(described: Type, variables: Variables) -> Scheme fails BadDescription {
  var converter = Converter { variables }
  term = converter.term(described) catch TooDeep(_) { fail :too_deep }
  Scheme { term, unknown_count: converter.numbers.size }
}

fn Converter.term(edit self, described: Type) -> Term {
  max_depth max_nesting

  match described {
    :variable(name) => match @variables {
      :generic => :unknown(@numbers.get_or_insert(name, @numbers.size))
      :fixed => Term(:fixed(name))
    }
    :named(name, arguments) => Term(:named(name), arguments.map(argument => @term(argument)))
    :unit => Term(:unit)
    :pair(first, second) => Term(:pair, [@term(first), @term(second)])
    :function(parameters, output) => {
      Term(:function, parameters.map(parameter => @term(parameter)) + [@term(output)])
    }
    :variant(cases) => @variant(cases)
  }
}

fn Converter.variant(edit self, cases: [Case]) -> Term {
  if cases.is_empty() { fail BadDescription.no_cases }

  var payloads = Map<Text, Term>()
  for case in cases {
    if payloads.has(case.label) { fail BadDescription.repeated_label(case.label) }
    payloads[case.label] = @term(case.payload)
  }

  Term.variant(payloads)
}
