import system { FakeLog, FakeStdout }

test "the demo prints a wiring or a reason for each request" {
  var stdout = FakeStdout.new()
  code = with Console = edit stdout, Log = FakeLog.new() { main() }
  expect code == 0
  expect stdout.out.utf8_lossy().lines() == [
    "Html",
    `  match sniff(upload) { :html(x0) => x0; :markdown(x0) => to_html(x0) }`,
    "(Preview, Pdf)",
    `  let (x0, x1) = render(match sniff(upload) { :html(x0) => x0; :markdown(x0) => to_html(x0) }, serif) in (x1, x0)`,
    "fn(List<Markdown>) -> List<Html>",
    "  fn(x0) => map(x0, to_html)",
    "Signed",
    "  missing Key, for sign: nothing available makes it",
    "  missing Timestamp, for sign: nothing available makes it",
    "(Html, Digest)",
    "  missing Stream: upload would have to be reusable",
    "  (the search stopped at max_steps)",
    "Markdown",
    "  missing Markdown: only some cases of a variant give it",
  ]
}
