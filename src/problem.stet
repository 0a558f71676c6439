// Checks a caller's description, and turns its types into terms.

import ./budget { unlimited }
import ./shareable { Shareable }
import ./terms { Bindings, Scheme, Term }
import ./types { Case, Type, max_nesting }

// A function or a value that a wiring may use.
pub data Component {
  name: Text,
  signature: Type,
  is_single_use: Bool = false,
  is_required: Bool = false,
}

pub type BadDescription =
  | repeated_name(Text)
  | repeated_label(Text)
  | no_cases
  | too_deep
  // These two hold a type that's listed as shareable.
  | listed_variable(Type)
  | listed_function(Type)
  // These two hold the name of a single-use input.
  | shareable_input(Text)
  | input_unifies_with_listed(Text)

pub BadDescription is Shown {
  fn text(self) -> Text {
    match self {
      :repeated_name(name) => "two components are named {name}"
      :repeated_label(label) => "a variant has two cases labeled {label}"
      :no_cases => "a variant has no cases"
      :too_deep => "a type is nested more than {max_nesting} levels deep"
      :listed_variable(listed) => "{listed} can't be listed as shareable, as it's a bare variable"
      :listed_function(listed) =>
        "{listed} can't be listed as shareable, as it has a function in it"
      :shareable_input(name) => "{name} is single-use, but its type is shareable"
      :input_unifies_with_listed(name) =>
        "{name} is single-use, but its generic type unifies with one that's listed as shareable"
    }
  }
}

pub data Problem {
  components: Map<Text, Scheme>,
  single_use: Set<Text>,
  required: Set<Text>,
  wanted: Term,
  shareable: Frozen<Shareable>,
}

pub fn Problem.of(components: [Component], wanted: Type, listed: [Type] = []) -> Problem
    fails BadDescription {
  var schemes = Map<Text, Scheme>(), single_use = Set<Text>(), required = Set<Text>()
  schemes.reserve(components.size)
  for component in components {
    if schemes.has(component.name) { fail :repeated_name(component.name) }
    schemes[component.name] = scheme_of(component.signature, :generic)
    if component.is_single_use { single_use.add(component.name) }
    if component.is_required { required.add(component.name) }
  }

  shareable = Frozen.of(shareable_of(listed))
  for name in single_use { check_input(name, schemes[name], shareable) }

  Problem {
    components: schemes,
    single_use,
    required,
    wanted: scheme_of(wanted, :fixed).term,
    shareable,
  }
}

fn shareable_of(listed: [Type]) -> Shareable fails BadDescription {
  var shareable = Shareable.new(), bindings = Bindings.new()
  for described in listed {
    scheme = scheme_of(described, :generic)
    term = bindings.instantiate(scheme)
    if term is :unknown(_) { fail :listed_variable(described) }
    if bindings.holds_function(term) { fail :listed_function(described) }
    shareable.add(described, scheme)
  }

  shareable
}

// A single-use input mustn't be shareable, whichever types are chosen for its variables.
fn check_input(name: Str, scheme: Scheme, shareable: Shareable) fails BadDescription {
  if scheme.unknown_count > 0 {
    if unlimited((edit budget) => shareable.unifies_with(scheme, edit budget)) {
      fail :input_unifies_with_listed(name)
    }
  } else if unlimited((edit budget) => shareable.verdict(scheme.term, Bindings.new(), edit budget))
      is :yes {
    fail :shareable_input(name)
  }
}

type Variables = generic | fixed
type Converter { variables: Variables, numbers: Map<Text, Size> = Map() }

fn scheme_of(described: Type, variables: Variables) -> Scheme fails BadDescription {
  var converter = Converter { variables }
  term = converter.term(described) catch TooDeep(_) { fail :too_deep }
  Scheme { term, unknown_count: converter.numbers.size }
}

fn Converter.term(edit self, described: Type) -> Term {
  max_depth max_nesting

  match described {
    :variable(name) => match @variables {
      :generic => :unknown(@numbers.get_or_insert(name, @numbers.size))
      :fixed => Term(:fixed(name))
    }
    :named(name, arguments) => Term(:named(name), arguments.map(argument => @term(argument)))
    :unit => Term(:unit)
    :pair(first, second) => Term(:pair, [@term(first), @term(second)])
    :function(parameters, output) => {
      Term(:function, parameters.map(parameter => @term(parameter)) + [@term(output)])
    }
    :variant(cases) => @variant(cases)
  }
}

fn Converter.variant(edit self, cases: [Case]) -> Term {
  if cases.is_empty() { fail BadDescription.no_cases }

  var payloads = Map<Text, Term>()
  for case in cases {
    if payloads.has(case.label) { fail BadDescription.repeated_label(case.label) }
    payloads[case.label] = @term(case.payload)
  }

  Term.variant(payloads)
}
