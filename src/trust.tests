// Runs the real main on notes that take things on trust.
import server/scenarios { CommandResult, run_command, write_file }
import ./main as tool

fn joined(lines: [Str]) -> Text { lines.map(line => "{line}\n").join("") }

fn expect_run(options: Str, notes: [Str], expected: CommandResult) {
  scenarios.run(tool.main, autostart: false, () => {
    write_file("notes.md", joined(notes))
    expect run_command("{options} notes.md") == expected
  })
}

test "a known result is listed under all that depends on it, and lowers no label" with scenarios {
  notes = [
    `@known{konig: Konig 1927} An infinite binary tree has an infinite path.`,
    "",
    `@lemma{l} L.`,
    `@proof By @cite{konig}. @qed`,
    "",
    `@theorem{t} T.`,
    `@proof By @cite{l}. @qed`,
  ]
  report = [
    "lemma l (notes.md:3): complete",
    "  > L.",
    "  known konig (notes.md:1): Konig 1927",
    "",
    "theorem t (notes.md:6): complete",
    "  > T.",
    "  known konig (notes.md:1), through l: Konig 1927",
    "",
    "1 theorem: 1 complete, 0 conditional, 0 incomplete",
  ]
  expect_run("--check --lemmas", notes, CommandResult { stdout: joined(report) })
}

test "known results follow the gaps in the order of the notes, and pass on assumptions"
    with scenarios {
  notes = [
    "# Trees",
    `@assume{branching: Finitely many children.}`,
    `@known{konig: Konig 1927} K.`,
    "# Results",
    `@known{flp: Fischer, Lynch and Paterson 1985} F.`,
    `@lemma{l} L.`,
    `@theorem{t} T.`,
    `@proof By @cite{konig} and @cite{l}, unlike @see{flp}. @qed`,
    `@theorem{u} U.`,
    `@proof The tree is binary, which @satisfies{branching}. Use @cite{flp} and @cite{konig}. @qed`,
  ]
  report = [
    "theorem t (notes.md:7): incomplete",
    "  > T.",
    "  assumes branching: Finitely many children.",
    "    notes.md:8: t cites konig",
    "    notes.md:2: konig is in a section that assumes branching",
    "  gap in l (notes.md:6): it has no proof",
    "  known konig (notes.md:3): Konig 1927",
    "",
    "theorem u (notes.md:9): complete",
    "  > U.",
    "  known konig (notes.md:3): Konig 1927",
    "  known flp (notes.md:5): Fischer, Lynch and Paterson 1985",
    "",
    "Unfinished lemmas, by how many results depend on them",
    "  theorems  lemmas  unfinished lemma  stated at   why",
    "         1       0  l                 notes.md:6  no proof",
    "",
    "2 theorems: 1 complete, 0 conditional, 1 incomplete",
  ]
  expect_run("--check", notes, CommandResult { exit_code: 1, stdout: joined(report) })
}

test "a claim for a result that's only mentioned is an error" with scenarios {
  notes = [
    "# Finite",
    `@assume{finite: Few states.}`,
    `@lemma{repeats} R.`,
    "@proof Count. @qed",
    `@lemma{bound} B.`,
    "@proof Count. @qed",
    "# Results",
    `@theorem{t} T.`,
    `@proof Use @cite{bound}, as in @see{repeats}.`,
    `It @satisfies{finite for repeats}. @qed`,
  ]
  stderr =
    joined(["notes.md:10: error: this claim is for repeats, but no @cite in this proof names it"])
  expect_run("", notes, CommandResult { exit_code: 2, stderr })
}

test "a mark that has for on only some of its claims is an error" with scenarios {
  notes = [
    `@assume{fair: No starving.}`,
    "# Finite",
    `@assume{finite: Few states.}`,
    `@lemma{repeats} R.`,
    "@proof Count. @qed",
    `@lemma{bound} B.`,
    "@proof Count. @qed",
    "# Results",
    `@theorem{t} T.`,
    `@proof Use @cite{bound}.`,
    `It @satisfies{finite, fair for bound}. @qed`,
  ]
  stderr =
    joined([`notes.md:11: error: either every claim in a @satisfies has "for", or none does`])
  expect_run("", notes, CommandResult { exit_code: 2, stderr })
}

// The lines about claims under the results, for a theorem t with this proof.
fn expect_claims(proof: Str, expected: [Str]) {
  notes = [
    `# Base @assume{a} @assume{b} @lemma{x} @proof Clear. @qed @lemma{y} @proof Clear. @qed`,
    `# Rest @lemma{heir} @proof By @cite{x}. @qed @lemma{free} @proof Clear. @qed`,
    "@theorem\{t} @proof By {proof} @qed",
  ]
  scenarios.run(tool.main, autostart: false, () => {
    write_file("notes.md", joined(notes))
    run = run_command("--trust notes.md")
    expect run.exit_code == 0
    expect run.stdout.lines().filter(line => line.starts_with("  claim")).map(line => copy line)
      == expected.map(each => "  claim in t (notes.md:3): {each}")
  })
}

test "a claim lists what it covers that has the assumption, once each, as first cited"
    with scenarios {
  expect_claims(`@cite{y, free, heir} @satisfies{a} @cite{x, y}`, ["a is met for y, heir, x"])
}

test "a claim that covers nothing with its assumption isn't listed" with scenarios {
  expect_claims(
    each(
      `@satisfies{a}`,
      `@cite{free} @satisfies{a by x}`,
      `@cite{x, free} @satisfies{a for free}`,
      `@cite{a} @satisfies{a}`,
    ),
    [],
  )
}

test "each item is a claim, in the order written, even where another covers the same"
    with scenarios {
  expect_claims(`@cite{x, y} @satisfies{b for y, a for x by free} @satisfies{b, a by free, heir}`, [
    "b is met for y",
    "a is met for x (by free)",
    "b is met for x, y (by free, heir)",
    "a is met for x, y (by free, heir)",
  ])
}
