fn swapped(subject: Expression) -> Expression {
  :unpack(subject, :pair(:variable(1), :variable(0)))
}

test "every node counts toward the size, and variables are named by their position" {
  arms: List<Arm> = [
    Arm { label: "none", body: :case("none", :unit) },
    Arm { label: "some", body: :case("some", :call(:variable(0), [:variable(2)])) },
  ]

  mapped = Expression.function(2, :split(:variable(1), arms))
  expect mapped.size() == 9
  expect mapped.text()
    == `fn(x0, x1) => match x1 { :none(x2) => :none; :some(x2) => :some(x0(x2)) }`
  expect swapped(:component("both")).size() == 5
}

test "a variable is never shown with a component's name" {
  expect swapped(:component("xs")).text() == "let (x0, x1) = xs in (x1, x0)"
  expect swapped(:component("x1")).text() == "let (xx0, xx1) = x1 in (xx1, xx0)"
}

test "a function that's called on the spot is put in parentheses" {
  expect Expression.call(:function(1, :variable(0)), [:unit]).text() == "(fn(x0) => x0)(())"
}

test "a name counts as one node, and is numbered like any other variable" {
  twice = Expression.let(:call(:component("load"), []), :pair(:variable(0), :variable(0)))
  expect twice.size() == 6
  expect twice.text() == "let x0 = load() in (x0, x0)"
  expect Expression.let(twice, :variable(0)).text()
    == "let x0 = (let x0 = load() in (x0, x0)) in x0"
  expect twice.moved(0, 1) == :let(:call(:component("load"), []), :pair(:variable(1), :variable(1)))
}
