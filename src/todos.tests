// Writes TODO, TBD and FIXME in every setting, in proofs and out of them. Which are gaps is known
// from how the notes were built.
import server/scenarios { CommandResult, run_command }
import ./commands { expect_run, joined, report_of_gaps, with_tool }

table Word | text: Str | is_unfinished: Bool {
  todo     | "TODO"    | true
  tbd      | "TBD"     | true
  fixme    | "FIXME"   | true
  lower    | "todo"    | false
  title    | "Fixme"   | false
  other    | "XXX"     | false
}

// The word is an argument, a gap of its own, a @gap's description, or a gap after a bare @gap.
type Role = nothing | gap | description | after_gap

table Setting   | before: Str    | after: Str      | role: Role {
  alone         | ""             | ""              | :gap
  labeled       | "(**"          | ":** the step)" | :gap
  underscored   | "_"            | "_1"            | :gap
  dashed        | "é—"           | "…"             | :gap
  command       | `\`            | `{a}`           | :gap
  braced        | "\{"           | "}"             | :gap
  code          | "\n~~~\n// "   | "\n~~~\n"       | :gap
  later         | "\n\n> "       | "\r\n"          | :gap
  by_comments   | "a<!-- b\n-->" | "<!-- c -->d"   | :gap
  by_marks      | `@see{l}`      | `@see{l}`       | :gap
  second_braces | `@see{l}{`     | "}"             | :gap
  wrapped       | "@gap\n\{"     | "}"             | :after_gap
  after_gap     | "@gap "        | ` {a}`          | :after_gap
  described     | `@gap{`        | "}"             | :description
  spaced        | `@gap {`       | "}"             | :description
  plural        | ""             | "s"             | :nothing
  prefixed      | "X"            | ""              | :nothing
  numbered      | ""             | "2"             | :nothing
  counted       | "2"            | ""              | :nothing
  accented      | "é"            | ""              | :nothing
  greek         | ""             | "α"             | :nothing
  commented     | "<!-- "        | " -->"          | :nothing
  seen          | "@see\{l,\n"   | "}"             | :nothing
  cited         | `@cite{done:`  | "}"             | :nothing
}

data Use { setting: Setting, word: Word }

// Adds a proof's text, and returns the line and the description of each of its gaps.
fn add_uses(edit text: Text, uses: [Use]) -> List<(Int, Text)> {
  var gaps = List<(Int, Text)>()
  for Use { setting, word } in uses {
    if setting.role == :after_gap { gaps.push((text.count("\n") + 1, "")) }
    text.add(setting.before)
    line = text.count("\n") + 1
    if setting.role == :description { gaps.push((line, ": {word.text}")) }
    if setting.role is :gap | :after_gap and word.is_unfinished {
      gaps.push((line, ": it says {word.text}"))
    }

    text.add("{word.text}{setting.after} ")
  }

  gaps
}

// The theorem rests on the lemma's proof. Around that, the same words are only commentary.
fn expect_gaps(uses: [Use]) {
  remarks = uses.filter(each => not each.setting.before.starts_with("@gap"))
  var text = "@theorem\{t} @proof By @cite\{l}. @qed\n"
  for word in Word.all {
    text.add("@lemma\{done:{word.text}} @proof\{done:{word.text}} Clear. @qed\n")
  }

  text.add("@lemma\{l} ")
  _ = add_uses(edit text, remarks)
  text.add("@proof Thus ")
  gaps = add_uses(edit text, uses)
  text.add("@qed ")
  _ = add_uses(edit text, remarks)

  run = run_command("--check", input: text)
  expect run.stdout.lines().filter(line => line.starts_with("  gap")).map(line => copy line)
    == gaps.map(((line, why)) => "  gap in l (stdin:{line}){why}")
  expect run.exit_code == if gaps.is_empty() { 0 } else { 1 }
}

test "a theorem rests on each TODO in a proof's prose, in order, and on no other" (uses: List<Use>)
    with scenarios {
  with_tool(() => expect_gaps(uses))
}

test "just the TODOs in a proof's prose are gaps, for each word in each setting" with scenarios {
  with_tool(() => {
    for setting in Setting.all { expect_gaps(Word.all.map(word => Use { setting, word })) }
  })
}

test "a mark's braces hide a TODO after a mark inside them, but not one in a later proof"
    with scenarios {
  with_tool(() => {
    nested = `@theorem{t} @proof @gap{adapt @see{t}, TODO} @qed`
    expect not run_command("", input: nested).stdout.contains("it says")
    runaway = `@lemma{l} @proof @gap{a @qed @theorem{t} @proof TODO} @qed`
    expect run_command("", input: runaway).stdout.contains("gap in t (stdin:1): it says TODO")
  })
}

test "a proof that says TODO has a gap" with scenarios {
  word = each("TODO", "TBD", "FIXME")
  expect_run("--check", [`@theorem{t} T.`, "@proof {word} @qed"], CommandResult {
    exit_code: 1,
    stdout: report_of_gaps([(2, "it says {word}")]),
  })
}

test "a TODO is listed, counted and ranked like a @gap, in a proof's own prose" with scenarios {
  notes = [
    `@lemma{l} L.`,
    "@proof By induction. TODO: the step.",
    `@gap{the base, TBD} <!-- FIXME --> @qed`,
    "",
    `@theorem{t} T.`,
    `@proof By @cite{l}. @qed`,
    "",
    `@theorem{u} U. TODO: reword.`,
    "@proof The todo list holds no TODOs. @qed",
  ]
  expect_run("--check", notes, CommandResult {
    exit_code: 1,
    stdout: joined([
      "theorem t (notes.md:5): incomplete",
      "  > T.",
      "  gap in l (notes.md:2): it says TODO",
      "  gap in l (notes.md:3): the base, TBD",
      "",
      "theorem u (notes.md:8): complete",
      "  > U. TODO: reword.",
      "",
      "Unfinished lemmas, by how many results depend on them",
      "  theorems  lemmas  unfinished lemma  stated at   why",
      "         1       0  l                 notes.md:1  2 gaps",
      "",
      "2 theorems: 1 complete, 0 conditional, 1 incomplete",
    ]),
  })
}
