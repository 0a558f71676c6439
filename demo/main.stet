// A document converter asks how its plugins could turn an upload into each of several results.

import wiring { Component, Limits, reusable, single_use }

fn plugins() -> List<Component> {
  [
    single_use("upload", "Stream"),
    reusable("serif", "Font"),
    reusable("sniff", "fn(Stream) -> [html: Html | markdown: Markdown]"),
    reusable("to_html", "fn(Markdown) -> Html"),
    reusable("render", "fn(Html, Font) -> (Pdf, Preview)"),
    reusable("sign", "fn(Pdf, Key, Timestamp) -> Signed"),
    reusable("hash", "fn(Stream) -> Digest"),
    reusable("map", "fn(List<a>, fn(a) -> b) -> List<b>"),
  ]
}

fn ask_for(wanted: Str) {
  Console.print(wanted)

  // Some hopeless searches never run out of things to try, so this keeps them short.
  limits = Limits { max_wirings: 1, max_steps: 500_000 }
  match wiring.find(plugins(), wiring.parse_type(wanted), limits) {
    :found(wirings, _) => for found in wirings { Console.print("  {found}") }
    :stalled(missing, ending) => {
      for item in missing { Console.print("  missing {item}") }
      if ending is not :exhausted { Console.print("  (the search stopped at {ending})") }
    }
  }
}

fn main() {
  ask_for("Html")
  ask_for("(Preview, Pdf)")
  ask_for("fn(List<Markdown>) -> List<Html>")
  ask_for("Signed")
  ask_for("(Html, Digest)")
  ask_for("Markdown")
}
