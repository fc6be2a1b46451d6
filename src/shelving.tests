// Runs the real main on notes that shelve results.
import server/scenarios { CommandResult, run_command, write_file }
import ./commands { expect_run, joined, with_tool }

test "shelved results have no entry and no row, and are named once each in order" with scenarios {
  notes = [
    "# First attempt",
    `@shelved{live-v1, naive}`,
    `@lemma{naive} Timers never drift.`,
    `@proof @gap{false for real clocks} @qed`,
    `@theorem{live-v1} Liveness, by timers.`,
    `@proof By @cite{naive}. @qed`,
    "# Results",
    `@theorem{live} Liveness. @shelved{naive}`,
    "@proof By counting turns. @qed",
  ]
  report = [
    "theorem live (notes.md:8): complete",
    "  > Liveness.",
    "",
    "Shelved: naive, live-v1",
    "1 theorem: 1 complete, 0 conditional, 0 incomplete",
  ]
  expect_run("--check --lemmas", notes, CommandResult { stdout: joined(report) })
}

test "a shelved result in another file isn't counted in the ranking" with scenarios {
  notes = [
    `@lemma{a} A.`,
    `@lemma{b} B.`,
    `@theorem{t} T.`,
    `@proof By @cite{a} and @cite{b}. @qed`,
    "",
    `@shelved{u, m}`,
  ]
  attempt = [
    `@lemma{m} M.`,
    `@proof By @cite{b}. TODO @qed`,
    `@theorem{u} U.`,
    `@proof By @cite{m}. @qed`,
  ]
  report = [
    "theorem t (notes.md:3): incomplete",
    "  > T.",
    "  gap in a (notes.md:1): it has no proof",
    "  gap in b (notes.md:2): it has no proof",
    "",
    "Unfinished lemmas, by how many results depend on them",
    "  theorems  lemmas  unfinished lemma  stated at   why",
    "         1       0  a                 notes.md:1  no proof",
    "         1       0  b                 notes.md:2  no proof",
    "",
    "Shelved: m, u",
    "1 theorem: 0 complete, 0 conditional, 1 incomplete",
  ]
  with_tool(() => {
    write_file("notes.md", joined(notes))
    write_file("old.md", joined(attempt))
    expect run_command("--check notes.md old.md")
      == CommandResult { exit_code: 1, stdout: joined(report) }
  })
}

test "a shelved result's circles and claims aren't shown" with scenarios {
  notes = [
    "# Finite",
    `@assume{finite: Finitely many states.}`,
    `@known{pigeon: Folklore} A long run repeats.`,
    "# Results",
    `@theorem{t} T.`,
    `@proof It @satisfies{finite}. Use @cite{pigeon}. @qed`,
    `@lemma{p} P.`,
    `@proof By @cite{q}. @qed`,
    `@lemma{q} Q.`,
    `@proof By @cite{p}. @qed`,
    `@theorem{u} U.`,
    `@proof It @satisfies{finite for pigeon}. Use @cite{pigeon} and @cite{p}. @qed`,
    `@shelved{u, q, p}`,
  ]
  report = [
    "theorem t (notes.md:5): complete",
    "  > T.",
    "  known pigeon (notes.md:3): Folklore",
    "  claim in t (notes.md:6): finite is met for pigeon",
    "",
    "Taken on trust, by how many theorems depend on it",
    "  1 theorem: known pigeon (notes.md:3): Folklore",
    "  1 theorem: claim in t (notes.md:6): finite is met for pigeon",
    "",
    "Shelved: p, q, u",
    "1 theorem: 1 complete, 0 conditional, 0 incomplete",
  ]
  expect_run("--trust --check", notes, CommandResult { stdout: joined(report) })
}

test "--check refuses notes whose theorems are all shelved" with scenarios {
  notes = [`@theorem{t} T.`, "@proof Clear. @qed", `@shelved{t}`]
  stderr = "assumes: the notes state no theorem to check\n"
  expect_run("--check", notes, CommandResult { exit_code: 2, stderr })
}

test "without --check, notes whose theorems are all shelved still get a report" with scenarios {
  notes = [`@theorem{t} T.`, `@shelved{t}`]
  report = ["Shelved: t", "0 theorems: 0 complete, 0 conditional, 0 incomplete"]
  expect_run("--lemmas", notes, CommandResult { stdout: joined(report) })
}

test "shelving a known result is an error at the mark's line" with scenarios {
  notes = [`@theorem{t} T.`, "@proof Clear. @qed", `@known{k: Folklore} K.`, "", `@shelved{k}`]
  stderr = "notes.md:5: error: k is a known result, so it can't be shelved\n"
  expect_run("", notes, CommandResult { exit_code: 2, stderr })
}

test "a @shelved in a proof is an error" with scenarios {
  notes = [`@lemma{l} L.`, `@theorem{t} T.`, "@proof Clear.", `@shelved{l}`, "@qed"]
  stderr = "notes.md:4: error: the proof that begins on line 3 needs a @qed before this\nnotes.md:5: error: this @qed ends no proof\n"
  expect_run("", notes, CommandResult { exit_code: 2, stderr })
}

test "a @shelved in a comment shelves nothing, and gets a warning" with scenarios {
  notes = [`@theorem{t} T.`, "", `<!-- @shelved{t} -->`]
  report = [
    "theorem t (notes.md:1): incomplete",
    "  > T.",
    "  gap in t (notes.md:1): it has no proof",
    "",
    "1 theorem: 0 complete, 0 conditional, 1 incomplete",
  ]
  stderr = "notes.md:3: warning: the marks in this comment don't count\n"
  expect_run("--check", notes, CommandResult { exit_code: 1, stdout: joined(report), stderr })
}

test "shelving hides nothing from a theorem that still rests on it" with scenarios {
  notes = [
    `@theorem{t} T.`,
    `@proof By @cite{m}. @qed`,
    `@lemma{m} M.`,
    `@proof By @cite{m} and @cite{l}, as it @satisfies{finite}. @gap{the step} @qed`,
    `@shelved{m}`,
    `# Finite @assume{finite}`,
    `@lemma{l} L.`,
  ]
  report = [
    "theorem t (notes.md:1): incomplete",
    "  > T.",
    "  gap in m (notes.md:4): the step",
    "  gap in l (notes.md:7), through m: it has no proof",
    "  circular argument around m",
    "  claim in m (notes.md:4): finite is met for l",
    "",
    "Unfinished lemmas, by how many results depend on them",
    "  theorems  lemmas  unfinished lemma  stated at   why",
    "         1       0  l                 notes.md:7  no proof",
    "",
    "Shelved: m",
    "1 theorem: 0 complete, 0 conditional, 1 incomplete",
  ]
  stderr = citing_warning(2, "t cites m")
  expect_run("--check --trust", notes, CommandResult {
    exit_code: 1,
    stdout: joined(report),
    stderr,
  })
}

test "a circle is listed whole while any of its members isn't shelved" with scenarios {
  notes = [
    `@lemma{p} @proof By @cite{q}. @qed`,
    `@lemma{q} @proof By @cite{p}. @qed`,
    `@shelved{p}`,
  ]
  report = [
    "Circular arguments",
    "  around p, with q",
    "    notes.md:1: p cites q",
    "    notes.md:2: q cites p",
    "",
    "Unfinished lemmas, by how many results depend on them",
    "  theorems  lemmas  unfinished lemma  stated at   why",
    "         0       0  q                 notes.md:2  circular",
    "",
    "Shelved: p",
    "0 theorems: 0 complete, 0 conditional, 0 incomplete",
  ]
  expect_run("", notes, CommandResult {
    stdout: joined(report),
    stderr: citing_warning(2, "q cites p"),
  })
}

test "a control character in a shelved name is replaced" with scenarios {
  report = ["Shelved: a\u{fffd}", "0 theorems: 0 complete, 0 conditional, 0 incomplete"]
  expect_run("", ["@lemma\{a\u{1b}} @shelved\{a\u{1b}}"], CommandResult { stdout: joined(report) })
}

fn citing_warning(line: Int, citation: Str) -> Text {
  "notes.md:{line}: warning: {citation}, which is shelved\n"
}

test "citing a shelved result gets a warning, and changes nothing else" with scenarios {
  notes = [
    `@lemma{naive} Timers never drift.`,
    "@proof Clear. @qed",
    `@shelved{naive}`,
    `@theorem{t} T.`,
    "@proof Count the ticks,",
    `and use @cite{naive}. @qed`,
  ]
  report = [
    "theorem t (notes.md:4): complete",
    "  > T.",
    "",
    "Shelved: naive",
    "1 theorem: 1 complete, 0 conditional, 0 incomplete",
  ]
  stderr = citing_warning(6, "t cites naive")
  expect_run("--check", notes, CommandResult { stdout: joined(report), stderr })
}

test "giving a shelved result as evidence gets a warning" with scenarios {
  notes = [
    "# Finite",
    `@assume{finite: Few states.}`,
    `@lemma{repeats} R.`,
    "@proof Count. @qed",
    "# Results",
    `@lemma{small} S.`,
    `@theorem{t} T.`,
    `@proof Use @cite{repeats}.`,
    `It @satisfies{finite by small}. @qed`,
    `@shelved{small}`,
  ]
  report = [
    "theorem t (notes.md:7): incomplete",
    "  > T.",
    "  gap in small (notes.md:6): it has no proof",
    "",
    "Shelved: small",
    "1 theorem: 0 complete, 0 conditional, 1 incomplete",
  ]
  stderr = citing_warning(9, "t cites small")
  expect_run("--check", notes, CommandResult { exit_code: 1, stdout: joined(report), stderr })
}
