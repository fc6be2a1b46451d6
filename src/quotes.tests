// Puts notes inside a Markdown quote. A reader sees the same words there, so the program has to
// find the same marks, on the same lines, with the same names and wording.
import ./marks { Mark, find_marks }
import ./problems { Problem, Problems }

// Every kind of mark, wrapped wherever it can be, and all that may come between marks.
table Piece   | text: Str {
  theorem     | "@theorem\{t}"
  lemma       | "@lemma\{\nl\n}"
  known       | "@known\{k:\nKnuth,\n1968}"
  assume      | "@assume\{a: n\n> 2, or\nelse}"
  shelved     | "@shelved\{t,\nl}"
  begin       | "@proof."
  begin_named | "@proof\{\nl\n}"
  qed         | "@qed"
  cite        | "@cite\{k,\nl}"
  see         | "@see\{t,\nl}"
  satisfies   | "@satisfies\{a\nfor l\nby k}"
  gap         | "@gap\{the\n\{last\n} step}"
  open_gap    | "@gap\{the"
  close       | "step}"
  reference   | "\\ref\{k,\nl}"
  word        | "x > é"
  todo        | "TODO"
  new_line    | "\n"
  blank       | "\n\n"
  greater     | "\n> 2"
  quote       | "\n> "
  comment     | "<!-- a\n\nb -->"
  remark      | "\n<!-- a -->\n"
  code        | "\n~~~\nx\n\ny\n~~~\n"
}

// What comes before the first line, and before each later one.
table Quoting | first: Str | later: Str {
  plain       | "> "       | "> "
  tight       | ">"        | ">"
  indented    | "> "       | "  >\t"
  double      | "> > "     | ">> "
  listed      | "1. > "    | "   > "
  quoted_item | "> - "     | ">   "
}

fn read(text: Str) -> (List<(Int, Mark)>, List<Problem>) {
  var problems = Problems()
  marks = find_marks(0, text, edit problems)
  (marks.map(each => (each.place.line, each.mark)), problems.list)
}

fn expect_same_marks(pieces: [Piece], quoting: Quoting) {
  text = pieces.map(piece => "{piece.text} ").join("")
  var quoted = ""
  for at, line in text.lines() {
    quoted.add("{if at == 0 { quoting.first } else { quoting.later }}{line}\n")
  }

  expect read(quoted) == read(text)
}

test "a quote changes no mark and no message" (pieces: List<Piece>, quoting: Quoting) {
  expect_same_marks(pieces, quoting)
}

test "that holds for every two pieces, in a statement, in braces and at the start of a proof" {
  (first, quoting) = (each(Piece.theorem, :open_gap, :begin), each(Quoting.all))
  for one in Piece.all {
    for other in Piece.all {
      expect_same_marks([first, one, other, :close, :qed], quoting)
    }
  }
}

// The wording of the statement that a text begins with.
fn wording_in(text: Str) -> Text {
  :statement(_, _, wording) = read(text).0[0].1 else panic("it begins with a statement")
  wording
}

test wording_in {
  "> > @lemma\{l} a\n> b\nc\n>>> d"   => "a b c > d"
  "> > @lemma\{l} a\n>\n> > b"        => "a"
  "> @lemma\{l} a\n> >\n> b"          => "a > b"
  "> @lemma\{l} a\n> <!-- c -->\n> b" => "a b"
  "> @lemma\{l} a\n>= b"              => "a = b"
  "> @lemma\{l} a > b\n> > > @qed"    => "a > b"
  "> A remark.\n@lemma\{l} a\n>\n> b" => "a > > b"
  "@lemma\{l} a\n>"                   => "a >"
  "@lemma\{l} a > @qed"               => "a >"
  "@lemma\{l} a\n> b > @qed"          => "a > b >"
  "@lemma\{l} a >\n >\t> @assume\{x}" => "a >"
  "@lemma\{l} a\n> @see\{b}"          => `a > @see{b}`
}

test "a mark's braces have to close before a line of nothing but its margin" {
  (_, problems) = read("> @{each("gap", "cite", "proof", "lemma")}\{a\n>\n> }")
  expect problems.size == 1 and problems[0].message.ends_with("is never closed")
}
