// Puts notes inside a Markdown quote. A reader sees the same words there, so the program has to
// find the same marks, on the same lines, with the same names and wording.
import server/scenarios { CommandResult }
import ./commands { expect_run, joined }
import ./marks { Mark, find_marks }
import ./problems { Problem, Problems }

// Every kind of mark, wrapped wherever it can be, and all that may come between marks.
table Piece   | text: Str {
  theorem     | "@theorem\{t}"
  lemma       | "@lemma\{\nl\n}"
  known       | "@known\{k:\nKnuth,\n1968}"
  assume      | "@assume\{a: n\n> 2, or\nelse}"
  shelved     | "@shelved\{t,\nl}"
  begin       | "@proof."
  begin_named | "@proof\{\nl\n}"
  qed         | "@qed"
  cite        | "@cite\{k,\nl}"
  see         | "@see\{t,\nl}"
  satisfies   | "@satisfies\{a\nfor l\nby k}"
  gap         | "@gap\{the\n\{last\n} step}"
  open_gap    | "@gap\{the"
  close       | "step}"
  reference   | "\\ref\{k,\nl}"
  word        | "x > é"
  todo        | "TODO"
  new_line    | "\n"
  blank       | "\n\n"
  greater     | "\n> 2"
  quote       | "\n> "
  comment     | "<!-- a\n\nb -->"
  remark      | "\n<!-- a -->\n"
  code        | "\n~~~\nx\n\ny\n~~~\n"
}

// What comes before the first line, and before each later one.
table Quoting | first: Str | later: Str {
  plain       | "> "       | "> "
  tight       | ">"        | ">"
  indented    | "> "       | "  >\t"
  double      | "> > "     | ">> "
  listed      | "1. > "    | "   > "
  quoted_item | "> - "     | ">   "
}

fn read(text: Str) -> (List<(Int, Mark)>, List<Problem>) {
  var problems = Problems()
  marks = find_marks(0, text, edit problems)
  (marks.map(each => (each.place.line, each.mark)), problems.list)
}

fn expect_same_marks(pieces: [Piece], quoting: Quoting) {
  text = pieces.map(piece => "{piece.text} ").join("")
  var quoted = ""
  for at, line in text.lines() {
    quoted.add("{if at == 0 { quoting.first } else { quoting.later }}{line}\n")
  }

  expect read(quoted) == read(text)
}

test "a quote changes no mark and no message" (pieces: List<Piece>, quoting: Quoting) {
  expect_same_marks(pieces, quoting)
}

test "a quote changes no two pieces, in a statement, in braces or at the start of a proof" {
  (first, quoting) = (each(Piece.theorem, :open_gap, :begin), each(Quoting.all))
  for one in Piece.all {
    for other in Piece.all {
      expect_same_marks([first, one, other, :close, :qed], quoting)
    }
  }
}

// The wording of the statement that a text begins with.
fn wording_in(text: Str) -> Text {
  :statement(_, _, wording) = read(text).0[0].1 else panic("it begins with a statement")
  wording
}

test wording_in {
  "> > @lemma\{l} a\n> b\nc\n>>> d"   => "a b c > d"
  "> > @lemma\{l} a\n>\n> > b"        => "a"
  "> @lemma\{l} a\n> >\n> b"          => "a > b"
  "> @lemma\{l} a\n> <!-- c -->\n> b" => "a b"
  "> @lemma\{l} a\n>= b"              => "a = b"
  "> @lemma\{l} a > b\n> > > @qed"    => "a > b"
  "> A remark.\n@lemma\{l} a\n>\n> b" => "a > > b"
  "@lemma\{l} a\n>"                   => "a >"
  "@lemma\{l} a > @qed"               => "a >"
  "@lemma\{l} a\n> b > @qed"          => "a > b >"
  "@lemma\{l} a >\n >\t> @assume\{x}" => "a >"
  "@lemma\{l} a\n> @see\{b}"          => `a > @see{b}`
}

test "a mark's braces have to close before a line of nothing but its margin" {
  (_, problems) = read("> @{each("gap", "cite", "proof", "lemma")}\{a\n>\n> }")
  expect problems.size == 1 and problems[0].message.ends_with("is never closed")
}

// The rest are examples, which run the whole program.

test "a quote's margin is no part of a statement or of a mark's braces" with scenarios {
  notes = [
    "# Queues",
    "> @assume\{fair: Every process\n> gets a turn.}",
    "",
    `@lemma{a} A.`,
    "@proof Clear. @qed",
    `@lemma{b} B.`,
    "@proof Clear. @qed",
    "# Results",
    `@assume{fair: Every process gets a turn.}`,
    "",
    "> @theorem\{t} Every queue holds\n> 2 items at most.",
    ">",
    "> A remark.",
    ">",
    "> @proof By @cite\{a,\n> b}. @gap\{the last\n>step} @qed",
  ]
  report = [
    "theorem t (notes.md:12): incomplete",
    "  > Every queue holds 2 items at most.",
    "  assumes fair: Every process gets a turn.",
    "    notes.md:10: t is in a section that assumes fair",
    "  gap in t (notes.md:18): the last step",
    "",
    "1 theorem: 0 complete, 0 conditional, 1 incomplete",
  ]
  expect_run("--check", notes, CommandResult { exit_code: 1, stdout: joined(report) })
}

test "a > past the margin is text, unless the mark that ends a statement is next" with scenarios {
  notes = [
    `@theorem{t} We have x`,
    "> 2 always.",
    "> @proof Clear. @qed",
    "",
    `> @theorem{u} We have y`,
    "> > 3 always.",
    "> @proof Clear. @qed",
  ]
  report = [
    "theorem t (notes.md:1): complete",
    "  > We have x > 2 always.",
    "",
    "theorem u (notes.md:5): complete",
    "  > We have y > 3 always.",
    "",
    "2 theorems: 2 complete, 0 conditional, 0 incomplete",
  ]
  expect_run("--check", notes, CommandResult { stdout: joined(report) })
}

test "a proof of nothing but dots is empty, in a quote in a list item" with scenarios {
  notes = [
    `1. > @theorem{t} Every queue holds`,
    "   > 2 items at most.",
    "   >",
    "   > @proof",
    "   >",
    "   > ...",
    "   >",
    "   > @qed",
  ]
  report = [
    "theorem t (notes.md:1): incomplete",
    "  > Every queue holds 2 items at most.",
    "  gap in t (notes.md:4): its proof is empty",
    "",
    "1 theorem: 0 complete, 0 conditional, 1 incomplete",
  ]
  expect_run("--check", notes, CommandResult { exit_code: 1, stdout: joined(report) })
}
