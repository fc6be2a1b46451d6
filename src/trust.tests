// Runs the real main on notes that take things on trust.
import server/scenarios { CommandResult, run_command, write_file }
import ./commands { expect_run, joined, refused, with_tool, write_files }
import ./drafts { files_of, random_drafts }
import ./model { model_of }

test "a known result is listed under all that depends on it, and lowers no label" with scenarios {
  notes = [
    `@known{konig: Konig 1927} An infinite binary tree has an infinite path.`,
    "",
    `@lemma{l} L.`,
    `@proof By @cite{konig}. @qed`,
    "",
    `@theorem{t} T.`,
    `@proof By @cite{l}. @qed`,
  ]
  report = [
    "lemma l (notes.md:3): complete",
    "  > L.",
    "  known konig (notes.md:1): Konig 1927",
    "",
    "theorem t (notes.md:6): complete",
    "  > T.",
    "  known konig (notes.md:1), through l: Konig 1927",
    "",
    "1 theorem: 1 complete, 0 conditional, 0 incomplete",
  ]
  expect_run("--check --lemmas", notes, CommandResult { stdout: joined(report) })
}

test "known results follow the gaps in the order of the notes, and pass on assumptions"
    with scenarios {
  notes = [
    "# Trees",
    `@assume{branching: Finitely many children.}`,
    `@known{konig: Konig 1927} K.`,
    "# Results",
    `@known{flp: Fischer, Lynch and Paterson 1985} F.`,
    `@lemma{l} L.`,
    `@theorem{t} T.`,
    `@proof By @cite{konig} and @cite{l}, unlike @see{flp}. @qed`,
    `@theorem{u} U.`,
    `@proof The tree is binary, which @satisfies{branching}. Use @cite{flp} and @cite{konig}. @qed`,
  ]
  report = [
    "theorem t (notes.md:7): incomplete",
    "  > T.",
    "  assumes branching: Finitely many children.",
    "    notes.md:8: t cites konig",
    "    notes.md:2: konig is in a section that assumes branching",
    "  gap in l (notes.md:6): it has no proof",
    "  known konig (notes.md:3): Konig 1927",
    "",
    "theorem u (notes.md:9): complete",
    "  > U.",
    "  known konig (notes.md:3): Konig 1927",
    "  known flp (notes.md:5): Fischer, Lynch and Paterson 1985",
    "",
    "Unfinished lemmas, by how many results depend on them",
    "  theorems  lemmas  unfinished lemma  stated at   why",
    "         1       0  l                 notes.md:6  no proof",
    "",
    "2 theorems: 1 complete, 0 conditional, 1 incomplete",
  ]
  expect_run("--check", notes, CommandResult { exit_code: 1, stdout: joined(report) })
}

test "a proof after a known result is an error at its own line" with scenarios {
  expect_run(
    "--check",
    [`@theorem{t} T.`, "", `@known{k: A book} K.`, "@proof Easy. @qed"],
    refused(4, "this would prove k, but a known result has no proof"),
  )
}

test "a known result has no entry, and isn't unfinished" with scenarios {
  with_tool(() => {
    expect run_command("--lemmas", input: `@known{k: A book} K.`)
      == CommandResult { stdout: "0 theorems: 0 complete, 0 conditional, 0 incomplete\n" }
  })
}

test "a claim for a result that's only mentioned is an error" with scenarios {
  notes = [
    "# Finite",
    `@assume{finite: Few states.}`,
    `@lemma{repeats} R.`,
    "@proof Count. @qed",
    `@lemma{bound} B.`,
    "@proof Count. @qed",
    "# Results",
    `@theorem{t} T.`,
    `@proof Use @cite{bound}, as in @see{repeats}.`,
    `It @satisfies{finite for repeats}. @qed`,
  ]
  stderr =
    joined(["notes.md:10: error: this claim is for repeats, but no @cite in this proof names it"])
  expect_run("", notes, CommandResult { exit_code: 2, stderr })
}

test "a mark that has for on only some of its claims is an error" with scenarios {
  notes = [
    `@assume{fair: No starving.}`,
    "# Finite",
    `@assume{finite: Few states.}`,
    `@lemma{repeats} R.`,
    "@proof Count. @qed",
    `@lemma{bound} B.`,
    "@proof Count. @qed",
    "# Results",
    `@theorem{t} T.`,
    `@proof Use @cite{bound}.`,
    `It @satisfies{finite, fair for bound}. @qed`,
  ]
  stderr =
    joined([`notes.md:11: error: either every claim in a @satisfies has "for", or none does`])
  expect_run("", notes, CommandResult { exit_code: 2, stderr })
}

test "a claim for one citation leaves the others, and --trust shows each claim" with scenarios {
  notes = [
    "# Finite",
    `@assume{finite: Few states.}`,
    `@lemma{repeats} R.`,
    "@proof Count. @qed",
    `@lemma{bound} B.`,
    "@proof Count. @qed",
    "# Results",
    `@theorem{t} T.`,
    `@proof The clock @satisfies{finite for repeats}, so use @cite{repeats}.`,
    `For the queue, use @cite{bound}. @qed`,
    `@theorem{u} U.`,
    `@proof Both @cite{bound} and @cite{repeats} apply: it @satisfies{finite}. @qed`,
  ]
  report = [
    "theorem t (notes.md:8): conditional",
    "  > T.",
    "  assumes finite: Few states.",
    "    notes.md:10: t cites bound",
    "    notes.md:2: bound is in a section that assumes finite",
    "  claim in t (notes.md:9): finite is met for repeats",
    "",
    "theorem u (notes.md:11): complete",
    "  > U.",
    "  claim in u (notes.md:12): finite is met for bound, repeats",
    "",
    "Taken on trust, by how many theorems depend on it",
    "  1 theorem: claim in t (notes.md:9): finite is met for repeats",
    "  1 theorem: claim in u (notes.md:12): finite is met for bound, repeats",
    "",
    "2 theorems: 1 complete, 1 conditional, 0 incomplete",
  ]
  expect_run("--trust", notes, CommandResult { stdout: joined(report) })
}

test "all that's taken on trust is ranked, apart from a claim that isn't used" with scenarios {
  notes = [
    "# Finite",
    `@assume{finite: Few states.}`,
    `@lemma{repeats} R.`,
    "@proof Count. @qed",
    `@lemma{bound} B.`,
    "@proof Count. @qed",
    "# Results",
    `@lemma{l} L.`,
    `@proof By @cite{repeats}, as it @satisfies{finite for repeats by small}. @qed`,
    `@lemma{m} M.`,
    `@proof By @cite{l}. This @satisfies{finite} too. @qed`,
    `@theorem{t} T.`,
    `@proof By @cite{m}. @qed`,
    `@theorem{u} U.`,
    `@proof By @cite{m} and @cite{l}. @qed`,
    `@known{paxos: Lamport 1998} P.`,
    `@known{small: Folklore} S.`,
  ]
  report = [
    "theorem t (notes.md:12): complete",
    "  > T.",
    "  known small (notes.md:17), through m: Folklore",
    "  claim in l (notes.md:9), through m: finite is met for repeats (by small)",
    "",
    "theorem u (notes.md:14): complete",
    "  > U.",
    "  known small (notes.md:17), through l: Folklore",
    "  claim in l (notes.md:9): finite is met for repeats (by small)",
    "",
    "Taken on trust, by how many theorems depend on it",
    "  2 theorems: known small (notes.md:17): Folklore",
    "  2 theorems: claim in l (notes.md:9): finite is met for repeats (by small)",
    "  0 theorems: known paxos (notes.md:16): Lamport 1998",
    "",
    "2 theorems: 2 complete, 0 conditional, 0 incomplete",
  ]
  expect_run("--trust --check", notes, CommandResult { stdout: joined(report) })
}

test "evidence can't rest on the assumption that it's meant to satisfy" with scenarios {
  notes = joined([
    `# Inside @assume{a}`,
    `@lemma{inside} @proof Clear. @qed`,
    `# Outside`,
    `@lemma{outside} @proof Clear. @qed`,
    `@theorem{fair} @proof @cite{inside} @satisfies{a by outside} @qed`,
    `@theorem{begs} @proof @cite{inside} @satisfies{a by inside} @qed`,
  ])
  with_tool(() => {
    expect run_command("", input: notes).stdout == joined([
      "theorem fair (stdin:5): complete",
      "",
      "theorem begs (stdin:6): conditional",
      "  assumes a",
      "    stdin:6: begs cites inside as evidence",
      "    stdin:1: inside is in a section that assumes a",
      "",
      "2 theorems: 1 complete, 1 conditional, 0 incomplete",
    ])
  })
}

test "evidence gets around a claim, and the table follows the unfinished lemmas" with scenarios {
  notes = [
    "# Finite",
    `@assume{finite: Few states.}`,
    `@lemma{repeats} R.`,
    "@proof Count. @qed",
    `@lemma{bound} B.`,
    "@proof Count. @qed",
    "# Results",
    `@theorem{t} T.`,
    `@proof Use @cite{repeats}.`,
    `It @satisfies{finite for repeats by bound}. @gap{the last step} @qed`,
    `@lemma{l} L.`,
  ]
  report = [
    "theorem t (notes.md:8): incomplete",
    "  > T.",
    "  assumes finite: Few states.",
    "    notes.md:10: t cites bound as evidence",
    "    notes.md:2: bound is in a section that assumes finite",
    "  gap in t (notes.md:10): the last step",
    "  claim in t (notes.md:10): finite is met for repeats (by bound)",
    "",
    "Unfinished lemmas, by how many results depend on them",
    "  theorems  lemmas  unfinished lemma  stated at    why",
    "         0       0  l                 notes.md:11  no proof",
    "",
    "Taken on trust, by how many theorems depend on it",
    "  1 theorem: claim in t (notes.md:10): finite is met for repeats (by bound)",
    "",
    "1 theorem: 0 complete, 0 conditional, 1 incomplete",
  ]
  expect_run("--trust", notes, CommandResult { stdout: joined(report) })
}

// The lines about claims under the results, for a theorem t with this proof.
fn expect_claims(proof: Str, expected: [Str]) {
  notes = [
    `# Base @assume{a} @assume{b} @lemma{x} @proof Clear. @qed @lemma{y} @proof Clear. @qed`,
    `# Rest @lemma{heir} @proof By @cite{x}. @qed @lemma{free} @proof Clear. @qed`,
    "@theorem\{t} @proof By {proof} @qed",
  ]
  with_tool(() => {
    write_file("notes.md", joined(notes))
    run = run_command("--trust notes.md")
    expect run.exit_code == 0
    expect run.stdout.lines().filter(line => line.starts_with("  claim")).map(line => copy line)
      == expected.map(each => "  claim in t (notes.md:3): {each}")
  })
}

test "a claim lists what it covers that has the assumption, once each, as first cited"
    with scenarios {
  expect_claims(`@cite{y, free, heir} @satisfies{a} @cite{x, y}`, ["a is met for y, heir, x"])
}

test "a claim that covers nothing with its assumption isn't listed" with scenarios {
  expect_claims(
    each(
      `@satisfies{a}`,
      `@cite{free} @satisfies{a by x}`,
      `@cite{x, free} @satisfies{a for free}`,
      `@cite{a} @satisfies{a}`,
    ),
    [],
  )
}

test "each item of a @satisfies is a claim, in order, even where another covers the same"
    with scenarios {
  expect_claims(`@cite{x, y} @satisfies{b for y, a for x by free} @satisfies{b, a by free, heir}`, [
    "b is met for y",
    "a is met for x (by free)",
    "b is met for x, y (by free, heir)",
    "a is met for x, y (by free, heir)",
  ])
}

test "--trust only adds lines" (seed: u64) with scenarios {
  options = each("--check", "--lemmas")
  with_tool(() => {
    arguments = "{options} {write_files(files_of(random_drafts(seed)))}"
    plain = run_command(arguments)
    run = run_command("--trust {arguments}")
    expect run.exit_code == plain.exit_code and run.stderr == plain.stderr

    sections = run.stdout.split_text("\n\n").filter(each => not each.starts_with("Taken on trust"))
    lines = sections.join("\n\n")
    expect joined(lines.lines().filter(line => not line.starts_with("  claim in "))) == plain.stdout
  })
}

test "no assumption vanishes unexplained" (seed: u64) with scenarios {
  drafts = random_drafts(seed)
  model = model_of(drafts)
  with_tool(() => {
    run = run_command("--trust {write_files(files_of(drafts))}")
    for at, id in model.ids.filter(each => drafts[each].is_theorem) {
      entry = run.stdout.split_text("\n\n").get(at) else panic("each theorem has an entry")
      for other in model.ids.filter(each => model.needs[id][each]) {
        for (name, _) in model.assumed[other] {
          expect entry.contains("  assumes {name}\n") or entry.contains(": {name} is met for r")
        }
      }
    }
  })
}
