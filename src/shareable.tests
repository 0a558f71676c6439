import ./budget { unlimited }
import ./helpers { posed }

// A variable in `signature` stands for an unknown.
fn verdict(listed: [Str], signature: Str) -> Verdict {
  problem = posed(["value: {signature}"], "()", listed)
  var bindings = Bindings.new()
  term = bindings.instantiate(problem.components["value"])
  unlimited((edit budget) => problem.shareable.verdict(term, bindings, edit budget))
}

test "a listed type's variables stand for any shareable type" {
  listed = ["List<a>", "Row", "Box<Key>"]
  expect verdict(listed, each("Row", "List<Row>", "List<List<Box<Key>>>")) == :yes
  expect verdict(listed, each("Key", "List<Key>", "Box<Row>", "List<Row, Row>")) == :no
  expect verdict(listed, each("(Row, Row)", "()", "[only: Row]", "fn() -> Row")) == :no
}

test "pairs, units and variants can be listed too" {
  listed = ["(a, b)", "()", "[none | some: a]", "Row"]
  expect verdict(listed, "[some: (Row, ()) | none]") == :yes
  expect verdict(listed, each("[some: Row]", "(Row, Key)")) == :no
}

test "a repeated variable stands for one type" {
  listed = ["(a, a)", "Row", "Key"]
  expect verdict(listed, "(Row, Row)") == :yes
  expect verdict(listed, "(Row, Key)") == :no
  expect verdict(listed, each("(Row, a)", "(a, b)", "(a, a)")) == :maybe
}

test "an unknown leaves the verdict open, unless the rest rules it out" {
  listed = ["Map<a, b>", "Row", "Box<Key>"]
  expect verdict(listed, each("a", "Map<Row, a>", "Box<a>")) == :maybe
  expect verdict(listed, each("Map<Key, a>", "List<a>")) == :no
  expect verdict([], "a") == :no
}

test "listed types that overlap don't make a deep type slow" {
  deep = "{"List<".repeat(190)}Key{">".repeat(190)}"
  expect verdict(["List<a>", "List<List<a>>"], deep) == :no
}
