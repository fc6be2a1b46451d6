// These tests run the real main on a simulated machine.
import server/scenarios { CommandResult, run_command, write_file }
import ./commands { expect_run, joined, refused, report_of_gaps, with_tool }

const consensus: [u8] = embed "../examples/consensus.md"
const consensus_report: [u8] = embed "../examples/consensus.out"

test "the example's report" with scenarios {
  with_tool(() => {
    write_file("consensus.md", consensus)
    expect run_command("consensus.md") == CommandResult { stdout: consensus_report.utf8_lossy() }
  })
}

test "each kind of gap and premise, across two files" with scenarios {
  with_tool(() => {
    write_file("a.md", joined([`@theorem{t} @proof @cite{self, choice}`, `@cite{lost} @gap @qed`]))
    write_file("b.md", joined([
      `@lemma{self} @proof @cite{self, bare, empty} @gap{x} @gap{y} @qed`,
      `@lemma{bare} @lemma{empty} @proof @qed`,
      `# Axioms @assume{choice}`,
    ]))
    expect run_command("a.md b.md") == CommandResult {
      stdout: joined([
        "theorem t (a.md:1): incomplete",
        "  assumes choice",
        "    a.md:1: t cites the assumption choice",
        "  gap in t (a.md:2)",
        "  gap in t (a.md:2): it cites lost, which is stated nowhere",
        "  gap in self (b.md:1): x",
        "  gap in self (b.md:1): y",
        "  gap in bare (b.md:2), through self: it has no proof",
        "  gap in empty (b.md:2), through self: its proof is empty",
        "  circular argument around self",
        "",
        "Circular arguments",
        "  around self",
        "    b.md:1: self cites self",
        "",
        "Unfinished lemmas, by how many results depend on them",
        "  theorems  lemmas  unfinished lemma  stated at  why",
        "         1       1  bare              b.md:2     no proof",
        "         1       1  empty             b.md:2     no proof",
        "         1       0  self              b.md:1     2 gaps, circular",
        "",
        "1 theorem: 0 complete, 0 conditional, 1 incomplete",
      ]),
    }
  })
}

test "evidence can't rest on the assumption that it's meant to satisfy" with scenarios {
  notes = joined([
    `# Inside @assume{a}`,
    `@lemma{inside} @proof Clear. @qed`,
    `# Outside`,
    `@lemma{outside} @proof Clear. @qed`,
    `@theorem{fair} @proof @cite{inside} @satisfies{a by outside} @qed`,
    `@theorem{begs} @proof @cite{inside} @satisfies{a by inside} @qed`,
  ])
  with_tool(() => {
    expect run_command("", input: notes).stdout == joined([
      "theorem fair (stdin:5): complete",
      "",
      "theorem begs (stdin:6): conditional",
      "  assumes a",
      "    stdin:6: begs cites inside as evidence",
      "    stdin:1: inside is in a section that assumes a",
      "",
      "2 theorems: 1 complete, 1 conditional, 0 incomplete",
    ])
  })
}

test "--lemmas shows lemmas, and the summary still counts theorems" with scenarios {
  with_tool(() => {
    expect run_command("--lemmas", input: `@lemma{l} @proof Clear. @qed`).stdout
      == "lemma l (stdin:1): complete\n\n0 theorems: 0 complete, 0 conditional, 0 incomplete\n"
  })
}

test "--check fails only for an incomplete theorem" with scenarios {
  with_tool(() => {
    expect run_command("--check", input: `@theorem{t}`).exit_code == 1
    conditional = `@assume{a} @lemma{unused} @theorem{t} @proof Clear. @qed`
    expect run_command("--check --lemmas", input: conditional).exit_code == 0
  })
}

test "a misspelled --check doesn't pass" with scenarios {
  with_tool(() => {
    result = run_command("--chek", input: `@theorem{t}`)
    expect result.exit_code == 2 and result.stdout == "" and result.stderr.contains("--chek")
  })
}

test "errors are listed in order, and there's no report" with scenarios {
  with_tool(() => {
    expect run_command("", input: "@theorem\{t} @proof\n@cte\{l}") == CommandResult {
      exit_code: 2,
      stderr: joined([
        "stdin:1: error: this proof has no @qed",
        "stdin:2: error: @cte isn't a mark; write @@cte if it's prose",
      ]),
    }
  })
}

test "a warning doesn't stop the report" with scenarios {
  with_tool(() => {
    expect run_command("", input: `@see{l}`) == CommandResult {
      stdout: "0 theorems: 0 complete, 0 conditional, 0 incomplete\n",
      stderr: "stdin:1: warning: nothing is named l\n",
    }
  })
}

test "notes that can't be read" with scenarios {
  with_tool(() => {
    expect run_command("x")
      == CommandResult { exit_code: 2, stderr: "assumes: \"x\": no such file or folder\n" }
    expect run_command("", input: [0xff])
      == CommandResult { exit_code: 2, stderr: "assumes: \"stdin\": it isn't UTF-8 text\n" }
  })
}

test "the notes can't send control characters to the terminal" with scenarios {
  with_tool(() => {
    result = run_command("", input: "@theorem\{t} \u{1b}[1A @see\{\u{1b}[2K}")
    expect result.stdout.contains("> \u{fffd}[1A") and result.stderr.contains("\u{fffd}[2K")
  })
}

fn hidden_mark_warning(line: Int) -> Text {
  "notes.md:{line}: warning: the marks in this comment don't count\n"
}

test "a proof that's commented out is no proof" with scenarios {
  expect_run(
    "--check",
    [`@theorem{t} T.`, "", "<!--", "@proof A wrong argument. @qed", "-->"],
    CommandResult {
      exit_code: 1,
      stdout: report_of_gaps([(1, "it has no proof")]),
      stderr: hidden_mark_warning(3),
    },
  )
}

test "a proof that holds nothing but comments is empty" with scenarios {
  notes = [`@theorem{t} T.`, "@proof <!-- TODO -->", "", "<!-- try induction -->", "", "@qed"]
  expect_run("--check", notes, CommandResult {
    exit_code: 1,
    stdout: report_of_gaps([(2, "its proof is empty")]),
  })
}

test "punctuation or markup around the comments doesn't make them a proof" with scenarios {
  proof = each(
    "@proof <!-- TODO -->. @qed",
    "**@proof** <!-- TODO --> @qed",
    "> @proof\n> <!-- A wrong argument. -->\n> @qed",
    "@proof\n\n$$\n<!-- x = y -->\n$$\n\n@qed",
  )
  expect_run("--check", [`@theorem{t} T.`, "", proof], CommandResult {
    exit_code: 1,
    stdout: report_of_gaps([(3, "its proof is empty")]),
  })
}

test "a @satisfies that's commented out removes no assumption" with scenarios {
  notes = [
    `# Finite`,
    `@assume{finite: Few states.}`,
    `@lemma{l} L.`,
    `@proof By counting. @qed`,
    `# Results`,
    `@theorem{t} T.`,
    `@proof By @cite{l}. <!-- @satisfies{finite} was wrong --> @qed`,
  ]
  expect_run("--check", notes, CommandResult {
    stdout: joined([
      "theorem t (notes.md:6): conditional",
      "  > T.",
      "  assumes finite: Few states.",
      "    notes.md:7: t cites l",
      "    notes.md:2: l is in a section that assumes finite",
      "",
      "1 theorem: 0 complete, 1 conditional, 0 incomplete",
    ]),
    stderr: hidden_mark_warning(7),
  })
}

test "a comment makes no dependency, and is no part of a statement's wording" with scenarios {
  notes = [
    `@lemma{l} L.`,
    `@proof @gap @qed`,
    "",
    `@theorem{t} Every <!-- nearly every? --> run ends.`,
    `@proof Directly. <!-- was by @cite{l} --> @qed`,
  ]
  expect_run("--check", notes, CommandResult {
    stdout: joined([
      "theorem t (notes.md:4): complete",
      "  > Every run ends.",
      "",
      "Unfinished lemmas, by how many results depend on them",
      "  theorems  lemmas  unfinished lemma  stated at   why",
      "         0       0  l                 notes.md:1  1 gap",
      "",
      "1 theorem: 1 complete, 0 conditional, 0 incomplete",
    ]),
    stderr: hidden_mark_warning(5),
  })
}

test "a comment that spans paragraphs gets one warning, and moves no line" with scenarios {
  notes = [
    `@theorem{t} T.`,
    `@proof By induction. <!-- the old draft: @qed`,
    "",
    `# Old`,
    `@assume{a: A.}`,
    `@theorem{t} Old wording. @cite{`,
    `--> @gap{the step} @qed`,
  ]
  expect_run("--check", notes, CommandResult {
    exit_code: 1,
    stdout: report_of_gaps([(7, "the step")]),
    stderr: hidden_mark_warning(2),
  })
}

test "no comment opens in a fenced block, or straight after a backtick" with scenarios {
  notes = [
    `@theorem{t} T.`,
    "@proof The lexer reads `<!--` @gap\{nesting} and then `-->`.",
    "```",
    `<!-- @gap{long input} -->`,
    "```",
    "@qed",
  ]
  expect_run("--check", notes, CommandResult {
    exit_code: 1,
    stdout: report_of_gaps([(2, "nesting"), (4, "long input")]),
  })
}

test "a comment that's never closed is an error" with scenarios {
  notes = [`@theorem{t} T.`, "@proof Directly. @qed <!-- check this", "", `@theorem{u} U.`]
  expect_run("--check", notes, CommandResult {
    exit_code: 2,
    stderr: "notes.md:2: error: this comment is never closed by -->\n",
  })
}

test "a proof that seems to be of another result doesn't prove the last one" with scenarios {
  (proof, beginning) = each(
    ("@proof (l) By counting. @qed", "the name l"),
    ("**@proof**\{l} By counting. @qed", "the name l"),
    ("> @proof\n> \{l} By counting. @qed", "the name l"),
    ("@proof of @see\{l} By counting. @qed", `"of"`),
    ("**@proof** of Lemma @see\{l}.\nBy counting. @qed", `"of"`),
  )
  expect_run(
    "--check",
    [`@lemma{l} L.`, "", `@theorem{t} T.`, "", proof],
    refused(5, "write @proof\{name}: this would prove t, but it begins with {beginning}"),
  )
}

test "a citation in TeX's way, or in a second pair of braces, isn't lost" with scenarios {
  citation = each(`Lemma \ref{l}`, `\cite{l}`, `@cite{k}{l}`)
  notes = [
    `@lemma{k} K.`,
    "@proof Easy. @qed",
    `@lemma{l} L.`,
    "",
    `@theorem{t} T.`,
    "@proof Count the states,",
    "and use {citation}. @qed",
  ]
  expect_run(
    "--check",
    notes,
    refused(7, `no mark in this proof names l: write @cite{l} to use it, or else @see{l}`),
  )
}

test "a case, a book, a remark and a reference that's marked too are no slips" with scenarios {
  notes = [
    `@lemma{l} L.`,
    `@proof (a) Of course, by \cite{lamport}. @qed`,
    "",
    `@lemma{m} M, unlike \ref{l}.`,
    "",
    `@theorem{t} T.`,
    `@proof{t} (m) isn't needed. Lemma \ref{l} (@cite{l}) gives Theorem \ref{t}. @qed`,
  ]
  expect_run("--check", notes, CommandResult {
    stdout: joined([
      "theorem t (notes.md:6): complete",
      "  > T.",
      "",
      "Unfinished lemmas, by how many results depend on them",
      "  theorems  lemmas  unfinished lemma  stated at   why",
      "         0       0  m                 notes.md:4  no proof",
      "",
      "1 theorem: 1 complete, 0 conditional, 0 incomplete",
    ]),
  })
}

test "a proof that says TODO has a gap" with scenarios {
  word = each("TODO", "TBD", "FIXME")
  expect_run("--check", [`@theorem{t} T.`, "@proof {word} @qed"], CommandResult {
    exit_code: 1,
    stdout: report_of_gaps([(2, "it says {word}")]),
  })
}

test "a TODO is listed, counted and ranked like a @gap, in a proof's own prose" with scenarios {
  notes = [
    `@lemma{l} L.`,
    "@proof By induction. TODO: the step.",
    `@gap{the base, TBD} <!-- FIXME --> @qed`,
    "",
    `@theorem{t} T.`,
    `@proof By @cite{l}. @qed`,
    "",
    `@theorem{u} U. TODO: reword.`,
    "@proof The todo list holds no TODOs. @qed",
  ]
  expect_run("--check", notes, CommandResult {
    exit_code: 1,
    stdout: joined([
      "theorem t (notes.md:5): incomplete",
      "  > T.",
      "  gap in l (notes.md:2): it says TODO",
      "  gap in l (notes.md:3): the base, TBD",
      "",
      "theorem u (notes.md:8): complete",
      "  > U. TODO: reword.",
      "",
      "Unfinished lemmas, by how many results depend on them",
      "  theorems  lemmas  unfinished lemma  stated at   why",
      "         1       0  l                 notes.md:1  2 gaps",
      "",
      "2 theorems: 1 complete, 0 conditional, 1 incomplete",
    ]),
  })
}

test "a title that starts no section gets a warning" with scenarios {
  title =
    each("\nAbout @see\{t}\n=============", "\nAbout t\n==", "@lemma\{l} @proof x @qed\nPart\n====")
  notes = [
    "## Start",
    title,
    `@assume{finite: Few states.}`,
    "## Results",
    `@theorem{t} T.`,
    "@proof By counting. @qed",
  ]
  expect_run("--check", notes, CommandResult {
    stdout: "theorem t (notes.md:7): complete\n  > T.\n\n1 theorem: 1 complete, 0 conditional, 0 incomplete\n",
    stderr: "notes.md:4: warning: this starts no section: write a title with #, or leave a blank line above a rule\n",
  })
}

test "--check doesn't pass on notes that state no theorem" with scenarios {
  notes =
    each("", "Prose.", `@lemma{l} L.`, `@lemma{l} L. @proof Clear. @qed`, "<!-- A theorem. -->")
  with_tool(() => {
    write_file("notes.md", notes)
    expect run_command(
      each("--check notes.md", "--check --lemmas notes.md", "--check"),
      input: notes,
    ) == CommandResult { exit_code: 2, stderr: "assumes: the notes state no theorem to check\n" }
    expect run_command("notes.md").exit_code == 0
  })
}

test "a proof after a known result is an error at its own line" with scenarios {
  expect_run(
    "--check",
    [`@theorem{t} T.`, "", `@known{k: A book} K.`, "@proof Easy. @qed"],
    refused(4, "this would prove k, but a known result has no proof"),
  )
}

test "a known result has no entry, and isn't unfinished" with scenarios {
  with_tool(() => {
    expect run_command("--lemmas", input: `@known{k: A book} K.`)
      == CommandResult { stdout: "0 theorems: 0 complete, 0 conditional, 0 incomplete\n" }
  })
}

test "a misspelled @proof doesn't prove the last result" with scenarios {
  (word, rest) = each(
    ("proof-sketch", `{l} By counting.`),
    ("proof_for", `{l} By counting.`),
    ("proof2", `{l} By counting.`),
    ("proof-omitted", ""),
  )
  stderr = joined([
    "notes.md:3: error: @{word} isn't a mark; write @@{word} if it's prose",
    "notes.md:3: error: this @qed ends no proof",
  ])
  expect_run("--check", [`@lemma{l} L.`, `@theorem{t} T.`, "@{word}{rest} @qed"], CommandResult {
    exit_code: 2,
    stderr,
  })
}

test "a block that's left open in a list item doesn't hide the heading after the list"
    with scenarios {
  (marker, indent) = each(("-", "  "), ("1.", "   "))
  notes = [
    "## Setup",
    "{marker} Build it:",
    "{indent}```",
    "{indent}make",
    "",
    "# Finite systems",
    `@assume{finite}`,
    "```python",
    "step()",
    "```",
    "## Runs",
    `@theorem{t} T.`,
    "@proof By counting. @qed",
  ]
  expect_run(
    "--check",
    notes,
    refused(3, "this block needs a ``` before line 6, which is outside its quote or indent"),
  )
}

test "an @word that begins with a letter of another script is an error" with scenarios {
  word = each("\u{441}ite", "écart", "引用")
  expect_run(
    "--check",
    [`@lemma{l} L.`, `@theorem{t} T.`, "@proof By @{word}\{l}. @qed"],
    refused(3, "@{word} isn't a mark; write @@{word} if it's prose"),
  )
}

test "closed blocks, addresses, escapes and marks in emphasis get no error" with scenarios {
  notes = [
    "# Finite",
    `@assume{finite: Few states.}`,
    "1. Build it:\n   ```\n   # make\n\n   ```",
    "",
    "Or else:\n  ```\n# make all\n```",
    `@lemma{l} L.`,
    "",
    "_@proof_ Ask ann@école.fr about @@écart and @2. _@qed_",
    "",
    `@theorem{t} T.`,
    `@proof--by @cite{l}. @qed`,
  ]
  report = [
    "theorem t (notes.md:17): conditional",
    "  > T.",
    "  assumes finite: Few states.",
    "    notes.md:2: t is in a section that assumes finite",
    "",
    "1 theorem: 0 complete, 1 conditional, 0 incomplete",
  ]
  expect_run("--check", notes, CommandResult { stdout: joined(report) })
}

test "a quote's margin is no part of a statement or of a mark's braces" with scenarios {
  notes = [
    "# Queues",
    "> @assume\{fair: Every process\n> gets a turn.}",
    "",
    `@lemma{a} A.`,
    "@proof Clear. @qed",
    `@lemma{b} B.`,
    "@proof Clear. @qed",
    "# Results",
    `@assume{fair: Every process gets a turn.}`,
    "",
    "> @theorem\{t} Every queue holds\n> 2 items at most.",
    ">",
    "> A remark.",
    ">",
    "> @proof By @cite\{a,\n> b}. @gap\{the last\n>step} @qed",
  ]
  report = [
    "theorem t (notes.md:12): incomplete",
    "  > Every queue holds 2 items at most.",
    "  assumes fair: Every process gets a turn.",
    "    notes.md:10: t is in a section that assumes fair",
    "  gap in t (notes.md:18): the last step",
    "",
    "1 theorem: 0 complete, 0 conditional, 1 incomplete",
  ]
  expect_run("--check", notes, CommandResult { exit_code: 1, stdout: joined(report) })
}

test "any further > is text, except straight before the mark that ends a statement" with scenarios {
  notes = [
    `@theorem{t} We have x`,
    "> 2 always.",
    "> @proof Clear. @qed",
    "",
    `> @theorem{u} We have y`,
    "> > 3 always.",
    "> @proof Clear. @qed",
  ]
  report = [
    "theorem t (notes.md:1): complete",
    "  > We have x > 2 always.",
    "",
    "theorem u (notes.md:5): complete",
    "  > We have y > 3 always.",
    "",
    "2 theorems: 2 complete, 0 conditional, 0 incomplete",
  ]
  expect_run("--check", notes, CommandResult { stdout: joined(report) })
}
