// Short ways for tests to write components, problems and expressions.

import scan { Scanner }
import ./expression { Arm, Expression }
import ./notation
import ./problem { Component, Problem }
import ./types { Type }

// Reads lines such as "render: fn(Html) -> Pdf". It may start with "required", and then with "once"
// if it's single-use.
pub fn described(lines: [Str]) -> List<Component> {
  lines.map(line => {
    unmarked = line.trim_prefix("required ")
    (name, signature) = unmarked.trim_prefix("once ").cut(':')
    Component {
      name,
      signature: notation.parse(signature else panic("a line needs a colon")),
      is_single_use: unmarked.starts_with("once "),
      is_required: line.starts_with("required "),
    }
  })
}

pub fn parsed(signatures: [Str]) -> List<Type> { signatures.map(notation.parse) }

pub fn posed(lines: [Str], wanted: Str, shareable: [Str] = []) -> Problem {
  Problem.of(described(lines), notation.parse(wanted), parsed(shareable))
}

// Reads an expression from the text that it's shown as.
pub fn wired(text: Str) -> Expression {
  var input = scan.new(text)
  wiring = read_expression(edit input)
  if wiring.text() != text { panic("the expression isn't written as it would be shown") }
  wiring
}

const name_bytes = ascii_set_where(c => c is 'a'..='z' | '0'..='9' | '_')

fn read_expression(edit input: Scanner) -> Expression {
  if input.eat_token("fn(") {
    count = read_arguments(edit input).size
    input.expect_token("=>")
    return :function(count, read_expression(edit input))
  }

  if input.eat_token("let (") {
    _ = read_arguments(edit input)
    input.expect_token("=")
    subject = read_expression(edit input)
    input.expect_token("in")
    return :unpack(subject, read_expression(edit input))
  }

  if input.eat_token("let x") {
    _ = input.eat_word(name_bytes)
    input.expect_token("=")
    named = read_expression(edit input)
    input.expect_token("in")
    return :let(named, read_expression(edit input))
  }

  var value = read_operand(edit input)
  while input.eat("(") { value = :call(value, read_arguments(edit input)) }
  value
}

fn read_operand(edit input: Scanner) -> Expression {
  if input.eat_token("match ") {
    return :split(read_expression(edit input), read_arms(edit input))
  }

  if input.eat_token(":") {
    label = input.eat_word(name_bytes)
    return :case(label, if input.eat("(") { read_arguments(edit input)[0] } else { :unit })
  }

  if input.eat_token("(") {
    return match read_arguments(edit input) {
      [only] => only
      [first, second] => :pair(first, second)
      else => :unit
    }
  }

  name = input.eat_word(name_bytes)
  if name.trim_prefix("x").to_int() is some(position) {
    :variable(position)
  } else {
    :component(name)
  }
}

fn read_arguments(edit input: Scanner) -> List<Expression> {
  var arguments = List<Expression>()
  while not input.eat_token(")") {
    if not arguments.is_empty() { input.expect_token(",") }
    arguments.push(read_expression(edit input))
  }

  arguments
}

fn read_arms(edit input: Scanner) -> List<Arm> {
  var arms = List<Arm>()
  while input.eat_token(if arms.is_empty() { `{` } else { ";" }) {
    :case(label, _) = read_operand(edit input) else fail input.error("expected a case")
    input.expect_token("=>")
    arms.push(Arm { label, body: read_expression(edit input) })
  }

  input.expect_token("}")
  arms
}
