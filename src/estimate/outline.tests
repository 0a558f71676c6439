import ../budget { unlimited }
import ../helpers { posed }
import ../search/offers { offers_of }

fn outline(text: Str) -> Outline { Outline.of(posed([], text).wanted, Bindings.new()) }

// What a call of the function needs, if it's to give the wanted outline.
fn needs(signature: Str, wanted: Outline) -> List<Outline>? {
  line = "f: {signature}"
  offers = offers_of(posed([line], "()").components["f"])
  unlimited((edit budget) => wanted.needs_from(offers[1], edit budget))
}

test "what's wanted of a generic result carries over to its arguments, down to three levels" {
  flatten = "fn(List<List<a>>) -> List<a>"
  expect needs(flatten, outline("List<Row>")) == [outline("List<List<Row>>")]
  expect needs(flatten, outline("List<List<Row>>")) == [outline("List<List<List<Other>>>")]
  expect needs(flatten, outline("Set<Row>")) is none
}

test "a bare generic result may be anything that holds what's wanted" {
  future = Outline.shaped(:named("Future"), [:holding(outline("Row"))])
  expect needs("fn(Future<a>) -> a", outline("Row")) == [future]
  expect needs("fn(Url) -> Future<[ok: (Key, Row) | error]>", future) == [outline("Url")]
  expect needs("fn() -> Future<List<Key>>", future) is none
  expect needs("fn(Future<a>) -> a", future) == [future]
}
