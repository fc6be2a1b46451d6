// Writes proofs that have any layout, with or without an argument in it. Which is which is known
// from how they were built.
import ./findings { Label, trace_theory }
import ./notes { Source, read_notes }
import ./problems { Problems }

// What a writer leaves behind when the argument is taken out.
pub table Layout | text: Str {
  space          | " "
  new_line       | "\n"
  paragraph      | "\r\n\r\n"
  comment        | "<!-- By\n\ninduction. -->"
  full_stop      | "."
  colon          | ":"
  bold           | "**"
  italic         | "_"
  quote          | "\n> "
  bullet         | "\n- "
  rule           | "\n\n***\n\n"
  display        | "\n$$\n$$\n"
  fences         | "\n~~~\n\n~~~\n"
  brackets       | " ()"
  dots           | "…"
  query          | "?"
  tombstone      | "∎"
  no_break       | "\u{a0}"
  zero_width     | "\u{200b}"
}

table Argument | text: Str {
  word         | "Clear"
  number       | "1"
  greek        | "α"
  chinese      | "显然"
  escaped_mark | "@@qed"
}

pub fn text_of(layout: [Layout]) -> Text { layout.map(each => each.text).join("") }

fn label_with(opening: Str, proof: Str) -> Label {
  var problems = Problems()
  notes = Source { name: "notes.md", text: "@theorem\{t} T.\n{opening}{proof}@qed\n\nA remark." }
  theory = read_notes([notes], edit problems) else panic("the notes have an error")
  trace_theory(theory, includes_lemmas: false).results[0].label
}

test "no layout passes for an argument" (layout: List<Layout>) {
  expect label_with(each("@proof", `@proof{t}`), text_of(layout)) == :incomplete
}

test "no layout hides an argument" (before: List<Layout>, argument: Argument, after: List<Layout>) {
  proof = "{text_of(before)} {argument.text} {text_of(after)}"
  expect label_with(each("@proof", `@proof{t}`), proof) == :complete
}
