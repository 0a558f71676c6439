// Reads a type term from text, such as "fn(List<a>) -> [none | some: (a, List<a>)]".

import scan { Scanner }
import ./types { Case, Type, max_nesting }

const name_bytes = ascii_set_where(c => c is 'a'..='z' | 'A'..='Z' | '0'..='9' | '_')

pub fn parse(text: Str) -> Type {
  var input = scan.new(text)
  parsed = read_type(edit input) catch TooDeep(_) {
    fail input.error("the type is nested too deeply")
  }

  input.expect_end()
  parsed
}

fn read_type(edit input: Scanner) -> Type {
  max_depth max_nesting

  if input.eat_keyword("fn", name_bytes) {
    input.expect_token("(")
    parameters = if input.eat_token(")") { List<Type>() } else { read_list(edit input, ")") }
    input.expect_token("->")
    return :function(parameters, read_type(edit input))
  }

  if input.eat_token("(") { return read_pair_or_unit(edit input) }
  if input.eat_token("[") { return :variant(read_cases(edit input)) }

  name = read_name(edit input, "a type")
  if name[0] is 'a'..='z' { return :variable(name) }
  :named(name, if input.eat_token("<") { read_list(edit input, ">") } else { [] })
}

fn read_pair_or_unit(edit input: Scanner) -> Type {
  if input.eat_token(")") { return :unit }
  first = read_type(edit input)
  input.expect_token(",")
  second = read_type(edit input)
  input.expect_token(")")
  :pair(first, second)
}

fn read_list(edit input: Scanner, closing: Str) -> List<Type> {
  var items: List<Type> = [read_type(edit input)]
  while input.eat_token(",") { items.push(read_type(edit input)) }
  input.expect_token(closing)
  items
}

fn read_cases(edit input: Scanner) -> List<Case> {
  var cases: List<Case> = [read_case(edit input)]
  while input.eat_token("|") { cases.push(read_case(edit input)) }
  input.expect_token("]")
  cases
}

fn read_case(edit input: Scanner) -> Case {
  label = read_name(edit input, "a label")
  Case { label, payload: if input.eat_token(":") { read_type(edit input) } else { :unit } }
}

fn read_name(edit input: Scanner, expected: Str) -> Text {
  starts_with_letter = input.skip_to_token() is some(byte) and byte.is_letter()
  if not starts_with_letter { fail input.error("expected {expected}") }
  input.eat_word(name_bytes)
}
