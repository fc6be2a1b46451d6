// Writes notes with comments in any place, and with anything inside them. What each comment holds
// is known from how it was built, and not from the program's own reading.
import server/scenarios { CommandResult }
import ./commands { expect_run, joined, refused, report_of_gaps }
import ./marks { Placed, find_marks }
import ./problems { Problem, Problems }

// What a piece of text is taken for outside a comment. A mark needn't be well formed.
type Role = prose | mark | unknown_word

// No piece begins with a letter, so none can change the word before it.
table Piece | text: Str                 | role: Role {
  word      | "é"                       | :prose
  space     | " "                       | :prose
  new_line  | "\n"                      | :prose
  blank     | "\r\n\r\n"                | :prose
  hash      | "#"                       | :prose
  heading   | "\n# "                    | :prose
  underline | "\n\nTitle\n---\n"        | :prose
  braces    | `{a}`                     | :prose
  escaped   | `@@cite{a}`               | :prose
  address   | "(ann@example.org)"       | :prose
  quoted    | "`<!--`."                 | :prose
  theorem   | `@theorem{t}`             | :mark
  lemma     | "@lemma"                  | :mark
  known     | `@known{k: K.}`           | :mark
  assume    | `@assume{a: A.}`          | :mark
  shelved   | `@shelved{t}`             | :mark
  begin     | "@proof"                  | :mark
  qed       | "@qed"                    | :mark
  cite      | `@cite{`                  | :mark
  close     | "1}"                      | :prose
  see       | `@see{a}`                 | :mark
  satisfies | `@satisfies{a}`           | :mark
  gap       | "@gap"                    | :mark
  no_at     | `(cite{a})`               | :mark
  code      | "\n~~~\n<!-- @gap\n~~~\n" | :mark
  todo      | "(@todo)"                 | :unknown_word
}

// A comment can also hold things that would swallow the text after them if they were read.
type Hidden = piece(Piece) | fence | opener | backtick | arrow
type Part = visible(Piece) | comment(List<Hidden>)

fn Hidden.text(self) -> Str {
  match self {
    :piece(piece) => piece.text
    :fence => "\n```\n"
    :opener => "<!--"
    :backtick => "`"
    :arrow => " ->"
  }
}

fn Part.text(self) -> Text {
  match self {
    :visible(piece) => piece.text
    :comment(inside) => "<!--{inside.map(hidden => hidden.text()).join("")}-->"
  }
}

data Reading { marks: List<Placed>, errors: List<Problem>, warnings: List<Problem> }

fn read(parts: [Part]) -> Reading {
  var problems = Problems()
  marks = find_marks(0, parts.map(part => part.text()).join(""), edit problems)
  Reading {
    marks,
    errors: problems.list.filter(each => each.severity == :error),
    warnings: problems.list.filter(each => each.severity == :warning),
  }
}

fn expect_comments_to_be_spaces(parts: [Part]) {
  // A line of nothing but comments mustn't end a paragraph, as a line of spaces would.
  marked = parts.map(part => if part is :comment(_) { "\u{1}" } else { part.text() }).join("")
  kept = marked.lines().filter(line => line.is_blank() or not line.replace("\u{1}", "").is_blank())
  var problems = Problems()
  plain = find_marks(0, kept.join("\n").replace("\u{1}", " "), edit problems)

  reading = read(parts)
  expect reading.marks.map(each => each.mark) == plain.map(each => each.mark)
  expect reading.errors.map(each => each.message) == problems.list.map(each => each.message)
}

fn expect_every_mark_on_its_line(parts: [Part]) {
  var line = 1, counted = List<Int>(), warned = List<Int>()
  for part in parts {
    match part {
      :visible(piece) => if piece.role != :prose {
        counted.push(line + piece.text.cut('@').0.count("\n"))
      }
      :comment(inside) => if inside.any(hidden => hidden is :piece(piece) and piece.role == :mark) {
        warned.push(line)
      }
    }

    line += part.text().count("\n")
  }

  Reading { marks, errors, warnings } = read(parts)
  found = marks.filter(each => each.mark is not :heading(_) | :slip(_)).map(each => each.place.line)
  expect (found + errors.map(each => each.place.line)).sorted() == counted
  expect warnings.map(each => each.place.line) == warned
}

test "a comment reads as a space, wherever it is and whatever it holds" (parts: List<Part>) {
  expect_comments_to_be_spaces(parts)
}

test "each mark is read on its own line, or else its comment gets one warning" (parts: List<Part>) {
  expect_every_mark_on_its_line(parts)
}

// Drawn notes seldom put a comment at the one spot that matters, such as before a mark's brace.
test "a comment between any two pieces reads as a space, and every mark keeps its line" {
  insides: List<List<Hidden>> = [[], [:piece(:blank)], [:piece(:heading), :piece(:qed), :fence]]
  for before in Piece.all {
    for after in Piece.all {
      for inside in insides {
        parts: List<Part> = [:visible(before), :comment(inside), :visible(after), :visible(:gap)]
        expect_comments_to_be_spaces(parts)
        expect_every_mark_on_its_line(parts)
      }
    }
  }
}

// The lines of the marks and headings, and then the lines of the problems.
fn lines_in(text: Str) -> (List<Int>, List<Int>) {
  var problems = Problems()
  marks = find_marks(0, text, edit problems)
  (marks.map(each => each.place.line), problems.list.map(each => each.place.line))
}

test lines_in {
  "<!-->\n@gap -->"                => ([], [1])
  "<!--->\n@gap -->"               => ([], [1])
  "<!-- <!-- -->\n@gap -->"        => ([2], [])
  "<!-- `-->`\n@gap"               => ([2], [])
  "`n`<!-- @gap -->"               => ([1], [])
  "`a <!--\n@gap -->`"             => ([], [1])
  "<!-- a\n--> <!-- b\n@gap -->"   => ([], [2])
  "<!-- a\n--> <!-- b\n@gap\n<!--" => ([], [2])
  "<!-- a\n--> # Title"            => ([2], [])
  "Title\n<!-- a -->\n==="         => ([1], [])
  "<!-- a\n--> ```"                => ([], [2])
  "``` <!-- @gap -->\n@gap\n```"   => ([2], [1])
}

// The rest are examples, which run the whole program.

fn hidden_mark_warning(line: Int) -> Text {
  "notes.md:{line}: warning: the marks in this comment don't count\n"
}

test "a proof that's commented out is no proof" with scenarios {
  expect_run(
    "--check",
    [`@theorem{t} T.`, "", "<!--", "@proof A wrong argument. @qed", "-->"],
    CommandResult {
      exit_code: 1,
      stdout: report_of_gaps([(1, "it has no proof")]),
      stderr: hidden_mark_warning(3),
    },
  )
}

test "a proof that holds nothing but comments is empty" with scenarios {
  notes = [`@theorem{t} T.`, "@proof <!-- TODO -->", "", "<!-- try induction -->", "", "@qed"]
  expect_run("--check", notes, CommandResult {
    exit_code: 1,
    stdout: report_of_gaps([(2, "its proof is empty")]),
  })
}

test "punctuation or markup around comments doesn't make them a proof" with scenarios {
  proof = each(
    "@proof <!-- TODO -->. @qed",
    "**@proof** <!-- TODO --> @qed",
    "> @proof\n> <!-- A wrong argument. -->\n> @qed",
    "@proof\n\n$$\n<!-- x = y -->\n$$\n\n@qed",
  )
  expect_run("--check", [`@theorem{t} T.`, "", proof], CommandResult {
    exit_code: 1,
    stdout: report_of_gaps([(3, "its proof is empty")]),
  })
}

test "a @satisfies that's commented out removes no assumption" with scenarios {
  notes = [
    `# Finite`,
    `@assume{finite: Few states.}`,
    `@lemma{l} L.`,
    `@proof By counting. @qed`,
    `# Results`,
    `@theorem{t} T.`,
    `@proof By @cite{l}. <!-- @satisfies{finite} was wrong --> @qed`,
  ]
  expect_run("--check", notes, CommandResult {
    stdout: joined([
      "theorem t (notes.md:6): conditional",
      "  > T.",
      "  assumes finite: Few states.",
      "    notes.md:7: t cites l",
      "    notes.md:2: l is in a section that assumes finite",
      "",
      "1 theorem: 0 complete, 1 conditional, 0 incomplete",
    ]),
    stderr: hidden_mark_warning(7),
  })
}

test "a comment makes no dependency, and is no part of a statement's wording" with scenarios {
  notes = [
    `@lemma{l} L.`,
    `@proof @gap @qed`,
    "",
    `@theorem{t} Every <!-- nearly every? --> run ends.`,
    `@proof Directly. <!-- was by @cite{l} --> @qed`,
  ]
  expect_run("--check", notes, CommandResult {
    stdout: joined([
      "theorem t (notes.md:4): complete",
      "  > Every run ends.",
      "",
      "Unfinished lemmas, by how many results depend on them",
      "  theorems  lemmas  unfinished lemma  stated at   why",
      "         0       0  l                 notes.md:1  1 gap",
      "",
      "1 theorem: 1 complete, 0 conditional, 0 incomplete",
    ]),
    stderr: hidden_mark_warning(5),
  })
}

test "a comment that spans paragraphs gets one warning, and moves no line" with scenarios {
  notes = [
    `@theorem{t} T.`,
    `@proof By induction. <!-- the old draft: @qed`,
    "",
    `# Old`,
    `@assume{a: A.}`,
    `@theorem{t} Old wording. @cite{`,
    `--> @gap{the step} @qed`,
  ]
  expect_run("--check", notes, CommandResult {
    exit_code: 1,
    stdout: report_of_gaps([(7, "the step")]),
    stderr: hidden_mark_warning(2),
  })
}

test "no comment opens in a fenced block, or straight after a backtick" with scenarios {
  notes = [
    `@theorem{t} T.`,
    "@proof The lexer reads `<!--` @gap\{nesting} and then `-->`.",
    "```",
    `<!-- @gap{long input} -->`,
    "```",
    "@qed",
  ]
  expect_run("--check", notes, CommandResult {
    exit_code: 1,
    stdout: report_of_gaps([(2, "nesting"), (4, "long input")]),
  })
}

test "a comment that's never closed is an error" with scenarios {
  notes = [`@theorem{t} T.`, "@proof Directly. @qed <!-- check this", "", `@theorem{u} U.`]
  expect_run("--check", notes, refused(2, "this comment is never closed by -->"))
}

test "a misspelled mark in a comment gets the warning, and no error" with scenarios {
  notes = [`@theorem{t} T.`, "@proof Clear. @qed", "", "<!-- @proof-sketch By counting. -->"]
  report = [
    "theorem t (notes.md:1): complete",
    "  > T.",
    "",
    "1 theorem: 1 complete, 0 conditional, 0 incomplete",
  ]
  expect_run("--check", notes, CommandResult {
    stdout: joined(report),
    stderr: hidden_mark_warning(4),
  })
}
