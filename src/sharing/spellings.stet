// Tells whether two wirings are the same once their names are written out. That can make a wiring
// huge, so each distinct part is only stored once, and is known by a number.

import ../budget { Budget }
import ../expression { Expression, parts_of }

pub type Spellings { parts: Set<Spelling>, wirings: Set<Size> }

// A node that's written out, with the numbers of its parts.
data Spelling { words: List<Text>, parts: List<Size> }

// What a variable stands for once names are written out.
pub type Meaning =
  | variable(Size)
  // A variable from outside the expression, by a number that the caller chooses.
  | symbol(Size)
  // A named value, and its number at each depth where it has been written out.
  | value(Expression, Map<Size, Size>)

pub fn Spellings.new() -> Spellings { Spellings { parts: Set(), wirings: Set() } }

// Returns false if an earlier wiring was the same. The wiring has to bind all of its variables.
pub fn Spellings.add(edit self, wiring: Expression, edit budget: Budget) -> Bool {
  var scope = List<Meaning>()
  number = @number_of(wiring, edit scope, 0, edit budget)
  @wirings.add(number)
}

// `depth` counts the variables in scope that aren't names or symbols.
// allow(may-not-terminate): Each call spends from the budget.
pub fn Spellings.number_of(
  edit self,
  expression: Expression,
  edit scope: List<Meaning>,
  depth: Size,
  edit budget: Budget,
) -> Size {
  budget.spend()
  if expression is :variable(position) {
    return @number_of_variable(position, edit scope, depth, edit budget)
  }

  outer = scope.size
  if expression is :let(value, body) {
    scope.push(:value(value, Map()))
    number = @number_of(body, edit scope, depth, edit budget)
    scope.truncate(outer)
    return number
  }

  var parts = List<Size>()
  for part in parts_of(expression) {
    for index in 0..part.added { scope.push(:variable(depth + index)) }
    parts.push(@number_of(part.expression, edit scope, depth + part.added, edit budget))
    scope.truncate(outer)
  }

  @intern(Spelling { words: words_for(expression), parts })
}

fn Spellings.number_of_variable(
  edit self,
  position: Size,
  edit scope: List<Meaning>,
  depth: Size,
  edit budget: Budget,
) -> Size {
  require position < scope.size

  if scope[position] is :variable(written) {
    return @intern(Spelling { words: words_for(:variable(written)), parts: [] })
  }

  if scope[position] is :symbol(symbol) {
    return @intern(Spelling { words: ["symbol", "{symbol}"], parts: [] })
  }

  if scope[position] is :value(_, numbers) and numbers.get(depth) is some(number) { return number }

  // A value only sees the variables that come before its name.
  var later = scope.split_off(position)
  if edit later[0] is :value(value, numbers) {
    number = @number_of(value, edit scope, depth, edit budget)
    numbers[depth] = number
  }

  scope.append(later)
  @number_of_variable(position, edit scope, depth, edit budget)
}

fn Spellings.intern(edit self, take spelling: Spelling) -> Size {
  if @parts.position(spelling) is some(number) { return number }
  @parts.put(spelling)
  @parts.size - 1
}

// Returns what tells a node from the others that have the same parts.
pub fn words_for(expression: Expression) -> List<Text> {
  match expression {
    :component(name) => ["component", name]
    :variable(position) => ["variable", "{position}"]
    :unit => ["unit"]
    :pair(_, _) => ["pair"]
    :case(label, _) => ["case", label]
    :call(_, _) => ["call"]
    :function(count, _) => ["function", "{count}"]
    :unpack(_, _) => ["unpack"]
    :split(_, arms) => List.filled(1, Text("split")) + arms.map(arm => arm.label)
    :let(_, _) => ["let"]
  }
}
