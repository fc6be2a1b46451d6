// Writes every kind of underline under every kind of line. What each should do is known from how it
// was built: under text, none is passed over in silence.
import server/scenarios { CommandResult }
import ./commands { expect_run }
import ./marks { find_marks }
import ./outline { Outline }
import ./problems { Problems }

type Effect = section | warning | error | nothing

// Each has the effect of a full line of =, of a full line of -, and of any other underline.
table Setting   | above: Str                      | below: Str      | equals: Effect | dashes: Effect | other: Effect {
  title         | "Title"                         | ""              | :section       | :section       | :warning
  numbered      | "1. Title"                      | ""              | :section       | :error         | :warning
  marked        | `About @see{t}`                 | ""              | :warning       | :warning       | :warning
  stated        | `@theorem{t}`                   | "@proof x @qed" | :warning       | :warning       | :warning
  address       | "ann@example.org"               | ""              | :warning       | :warning       | :warning
  escaped       | "About @@qed"                   | ""              | :warning       | :warning       | :warning
  two_lines     | "Two\nlines"                    | "More."         | :warning       | :warning       | :warning
  commented     | "A\nB\n<!-- a\n\nb -->"         | ""              | :warning       | :warning       | :warning
  under_qed     | "@proof\{t} x\n@qed\nTitle"     | ""              | :warning       | :warning       | :warning
  item          | "- An item."                    | ""              | :warning       | :warning       | :warning
  quote         | "> A remark."                   | ""              | :warning       | :warning       | :warning
  tag           | "</details>"                    | ""              | :warning       | :warning       | :warning
  qed           | `@proof{t} x **@qed** So.`      | ""              | :nothing       | :nothing       | :nothing
  qed_comment   | "@proof\{t} x @qed\n<!-- a -->" | ""              | :nothing       | :nothing       | :nothing
  in_proof      | `@proof{t} x`                   | "@qed"          | :nothing       | :nothing       | :nothing
  deep_in_proof | "@proof\{t}\n\nx\ny"            | "\n@qed"        | :nothing       | :nothing       | :nothing
  in_block      | "~~~\nTitle"                    | "~~~"           | :nothing       | :nothing       | :nothing
  in_comment    | "<!--\nTitle"                   | "-->"           | :nothing       | :nothing       | :nothing
  blank         | "Title\n"                       | ""              | :nothing       | :nothing       | :nothing
  rule          | "* * *"                         | ""              | :nothing       | :nothing       | :nothing
  fence         | "~~~\n~~~"                      | ""              | :nothing       | :nothing       | :nothing
}

type Shape = equals | dashes | other | no_underline

table Underline | text: Str   | shape: Shape {
  equals        | "==="       | :equals
  dashes        | "-------- " | :dashes
  short_equals  | "=="        | :other
  short_dashes  | "--\t"      | :other
  indented      | " ==="      | :other
  deep          | "\t    ---" | :other
  single        | "="         | :no_underline
  mixed         | "==--"      | :no_underline
  spaced        | "- - -"     | :no_underline
  stars         | "***"       | :no_underline
  worded        | "-- Ann"    | :no_underline
}

// The line of each heading, warning and error, in order.
fn effects_in(text: Str) -> List<(Int, Effect)> {
  var problems = Problems()
  marks = find_marks(0, text, edit problems)
  _ = Outline.of(marks, edit problems)
  var effects = List<(Int, Effect)>()
  for each in marks {
    if each.mark is :heading(_) { effects.push((each.place.line, :section)) }
  }

  for each in problems.list {
    effects.push((each.place.line, if each.severity == :error { :error } else { :warning }))
  }

  effects.sorted_by(((line, _)) => line)
}

fn expect_effects(cases: [(Setting, Underline)]) {
  var text = "", expected = List<(Int, Effect)>()
  for (setting, underline) in cases {
    text.add("{setting.above}\n")
    line = text.count("\n") + 1
    effect: Effect = match underline.shape {
      :equals => setting.equals
      :dashes => setting.dashes
      :other => setting.other
      :no_underline => :nothing
    }

    if effect != :nothing {
      expected.push((if effect == :section { line - 1 } else { line }, effect))
    }

    text.add("{underline.text}\n{setting.below}\n\n")
  }

  expect effects_in(text) == expected
}

test "an underline starts a section, or else its writer is told" (
  cases: List<(Setting, Underline)>,
) {
  expect_effects(cases)
}

test "each underline in each setting starts a section, or else its writer is told" {
  expect_effects([(each(Setting.all), each(Underline.all))])
}

test effects_in {
  "---\ntitle: Notes\n--\n---\n--" => []
  "# Title\n---"                   => [(1, :section)]
  "Title\n===\n==="                => [(1, :section)]
  "Title\n-- <!-- a"               => [(2, :error)]
}

// The rest are examples, which run the whole program.

test "a title that starts no section gets a warning" with scenarios {
  title =
    each("\nAbout @see\{t}\n=============", "\nAbout t\n==", "@lemma\{l} @proof x @qed\nPart\n====")
  notes = [
    "## Start",
    title,
    `@assume{finite: Few states.}`,
    "## Results",
    `@theorem{t} T.`,
    "@proof By counting. @qed",
  ]
  expect_run("--check", notes, CommandResult {
    stdout: "theorem t (notes.md:7): complete\n  > T.\n\n1 theorem: 1 complete, 0 conditional, 0 incomplete\n",
    stderr: "notes.md:4: warning: this starts no section: write a title with #, or leave a blank line above a rule\n",
  })
}
