// Wiring expressions, which are what the search returns and the checker checks.

// Variables have no names. Each is a position in the stack of variables that are in scope, counted
// from the outermost. So two expressions that would differ only in variable names are equal.
pub type Expression =
  | component(Text)
  | variable(Size)
  | unit
  | pair(Expression, Expression)
  // Builds a variant from a label and a payload.
  | case(Text, Expression)
  | call(Expression, List<Expression>)
  // Builds a function. Its body sees this many more variables, which are its parameters.
  | function(Size, Expression)
  // Takes a pair apart. The second expression sees two more variables, which are the pair's parts.
  | unpack(Expression, Expression)
  // Splits a variant into its cases, of which just one runs.
  | split(Expression, List<Arm>)
  // Works a value out once. The second expression sees one more variable, which names the result.
  | let(Expression, Expression)

// The body sees one more variable, which is the case's payload, even if that's the unit.
pub data Arm { label: Text, body: Expression }

// Counts the nodes of the tree. So `f(x)` has size 3, for the call and the two names.
pub fn Expression.size(self) -> Int { @count(_ => true) }

// Counts the nodes that pass a test, among this one and all of those inside it.
pub fn Expression.count(self, matches: fn(Expression) -> Bool) -> Int {
  inside = match self {
    :component(_) | :variable(_) | :unit => 0
    :case(_, inner) | :function(_, inner) => inner.count(matches)
    :pair(first, second) | :unpack(first, second) | :let(first, second) =>
      first.count(matches) + second.count(matches)
    :call(callee, arguments) => callee.count(matches) + arguments.sum(item => item.count(matches))
    :split(subject, arms) => subject.count(matches) + arms.sum(arm => arm.body.count(matches))
  }

  inside + Int(matches(self))
}

// A subexpression, and how many more variables it sees than the expression around it.
pub data Part { expression: read Expression, added: Size = 0 }

// Returns the subexpressions from left to right.
pub fn parts_of(expression: Expression) -> List<Part> {
  match expression {
    :component(_) | :variable(_) | :unit => []
    :case(_, payload) => [Part { expression: payload }]
    :function(count, body) => [Part { expression: body, added: count }]
    :pair(first, second) => [Part { expression: first }, Part { expression: second }]
    :unpack(subject, body) => [Part { expression: subject }, Part { expression: body, added: 2 }]
    :let(value, body) => [Part { expression: value }, Part { expression: body, added: 1 }]
    :call(callee, arguments) => {
      var parts: List<Part> = [Part { expression: callee }]
      for argument in arguments { parts.push(Part { expression: argument }) }
      parts
    }
    :split(subject, arms) => {
      var parts: List<Part> = [Part { expression: subject }]
      for arm in arms { parts.push(Part { expression: arm.body, added: 1 }) }
      parts
    }
  }
}

pub fn Expression.mentions(self, name: Expression) -> Bool { @count(node => node == name) > 0 }

// Rewrites an expression that has `depth` variables in scope, for a place that has `added` more.
// The variables that it binds itself come after those, so their positions change.
pub fn Expression.moved(self, depth: Size, added: Size) -> Expression {
  match self {
    :component(_) | :unit => self
    :variable(position) => if position < depth { self } else { :variable(position + added) }
    :pair(first, second) => :pair(first.moved(depth, added), second.moved(depth, added))
    :case(label, payload) => :case(label, payload.moved(depth, added))
    :call(callee, arguments) =>
      :call(callee.moved(depth, added), arguments.map(argument => argument.moved(depth, added)))
    :function(count, body) => :function(count, body.moved(depth, added))
    :unpack(subject, body) => :unpack(subject.moved(depth, added), body.moved(depth, added))
    :let(value, body) => :let(value.moved(depth, added), body.moved(depth, added))
    :split(subject, arms) => :split(
      subject.moved(depth, added),
      arms.map(arm => Arm { label: arm.label, body: arm.body.moved(depth, added) }),
    )
  }
}

// Variables are written as x0, x1 and so on, with more x's if a component has a name like that.
pub Expression is Shown {
  fn text(self) -> Text {
    var prefix = "x"
    while @count(node => node is :component(name) and is_numbered(name, prefix)) > 0 {
      prefix.add("x")
    }

    written(self, prefix, 0)
  }
}

fn is_numbered(name: Str, prefix: Str) -> Bool {
  name.strip_prefix(prefix) is some(digits) and digits.to_u64() is not none
}

// `depth` is the number of variables in scope.
fn written(expression: Expression, prefix: Str, depth: Int) -> Text {
  match expression {
    :component(name) => name
    :variable(position) => "{prefix}{position}"
    :unit => "()"
    :pair(first, second) => "({written(first, prefix, depth)}, {written(second, prefix, depth)})"
    :case(label, :unit) => ":{label}"
    :case(label, payload) => ":{label}({written(payload, prefix, depth)})"
    :call(callee, arguments) => {
      listed = arguments.map(argument => written(argument, prefix, depth)).join(", ")
      "{enclosed(callee, prefix, depth)}({listed})"
    }
    :function(count, body) => {
      parameters = List.filled_by(count, index => "{prefix}{depth + index}").join(", ")
      "fn({parameters}) => {written(body, prefix, depth + count)}"
    }
    :unpack(subject, body) => {
      parts = "({prefix}{depth}, {prefix}{depth + 1})"
      "let {parts} = {enclosed(subject, prefix, depth)} in {written(body, prefix, depth + 2)}"
    }
    :let(value, body) => {
      name = "{prefix}{depth}"
      "let {name} = {enclosed(value, prefix, depth)} in {written(body, prefix, depth + 1)}"
    }
    :split(subject, arms) => {
      cases = arms.map(arm => {
        ":{arm.label}({prefix}{depth}) => {written(arm.body, prefix, depth + 1)}"
      })

      "match {enclosed(subject, prefix, depth)} \{ {cases.join("; ")} }"
    }
  }
}

// Puts parentheses around a form whose body would otherwise run on into what follows it.
fn enclosed(expression: Expression, prefix: Str, depth: Int) -> Text {
  text = written(expression, prefix, depth)
  if expression is :function(_, _) | :unpack(_, _) | :let(_, _) { "({text})" } else { text }
}
