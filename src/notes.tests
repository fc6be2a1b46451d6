import server/scenarios { CommandResult, run_command, write_file }
import ./commands { joined, with_tool }
import ./findings { trace_theory }
import ./theory { Assumption, Citation }

// The files are named 0.md, 1.md and so on.
fn read(texts: [Str]) -> (Theory?, List<Text>) {
  var problems = Problems()
  sources = List.filled_by(texts.size, at => Source { name: "{at}.md", text: texts[at] })
  theory = read_notes(sources, edit problems)
  (theory, problems.list.map(each => "{each.severity.name}: {each.message}"))
}

fn theory_of(texts: [Str]) -> Theory { read(texts).0 else panic("the notes have an error") }

fn problems_in(text: Str) -> Text { read([text]).1.join("\n") }

// As in "lemma: first second", for each result.
fn premises_of(texts: [Str]) -> List<Text> {
  theory = theory_of(texts)
  theory.results.map(stated => {
    names = stated.premises.map(premise => " {theory.assumptions[premise.assumption].name}")
    "{stated.name}:{names.join("")}"
  })
}

test "an assumption covers its whole section with its subsections, and no more" {
  lines = [
    `@assume{file}`,
    `# One`,
    `@lemma{above} @assume{one}`,
    `## Inside`,
    `@assume{inner} @lemma{below}`,
    `## Beside`,
    `@lemma{beside}`,
    `# Two`,
    `@lemma{after}`,
  ]
  expect premises_of([lines.join("\n"), `@lemma{elsewhere}`])
    == ["above: one file", "below: inner one file", "beside: one file", "after: file", "elsewhere:"]
}

test "a rule under a fenced block doesn't end the section, and lose its assumption" {
  fence = each("```", "~~~~")
  expect premises_of(["## A @assume\{a}\n{fence}\ncode\n\n{fence}\n---\n@lemma\{l}"]) == ["l: a"]
}

test "a rule under a list item, a quote, a tag or another rule doesn't end the section" {
  above = each("- One point.", "> A remark.", "</details>", "***")
  expect premises_of(["## A @assume\{a}\n\n{above}\n---\n@lemma\{l}"]) == ["l: a"]
}

test "dashes that could be a rule or an underline are an error" {
  above = each("1. One point.", "    code", "- One point.\n\n  More of it.")
  expect problems_in("## A @assume\{a}\n\n{above}\n---\n@lemma\{l}")
    == "error: write a title with #, or leave a blank line above a rule: this could be either"
}

test "a # in a fenced block ends no section, wherever the block is" {
  code = each(
    "1. ```sh\n   # Build\n   ```\n2. ```sh\n   make\n   ```",
    "```\n    ```\n# Build\n    ```\n```",
    "~~~ `sh`\n# Build\n~~~\n~~~ `sh`\n~~~",
  )
  expect premises_of(["## A @assume\{a}\n{code}\n\n@lemma\{l}"]) == ["l: a"]
}

test "no comment opens in a fenced block that's quoted, and hides a gap" {
  theory = theory_of(["@theorem\{t} @proof Run\n> ```\n> <!-- @gap -->\n> ```\n@qed"])
  expect theory.results[0].gaps.size == 1
}

test "an assumption after front matter covers the whole file" {
  settings = each("# Settings\ntitle: Notes", "title: Notes\n\nauthor: Ann")
  expect premises_of(["---\n{settings}\n---\n@assume\{a}\n# Results\n@lemma\{l}"]) == ["l: a"]
}

test "an underlined title begins a section, even straight after a fenced block or a rule" {
  above = each("```\ncode\n```", "\n***")
  expect premises_of(["## A\n{above}\nPart\n====\n@assume\{a}\n## B\n@lemma\{l}"]) == ["l: a"]
}

test "a result has the assumptions of its statement's section and of its proof's" {
  expect premises_of([`@assume{a} @lemma{l}`, `@assume{b} @assume{a} @proof{l} x @qed`])
    == ["l: a b"]
}

test "a proof that cites an assumption takes it on" {
  expect premises_of([`@assume{a}`, `@lemma{l} @proof @cite{a} @qed`]) == ["l: a"]
}

test "a proof can cite a result that's stated later, in another file" {
  theory = theory_of([`@theorem{t} @proof @cite{l} @qed`, `@lemma{l}`])
  expect theory.citations == [Citation { from: 0, to: 1, place: Place { file: 0, line: 1 } }]
}

test "a proof that names its result after a tab or a line break doesn't prove the last one" {
  space = each("\t", "\n", " \n  ", "\u{a0}")
  theory = theory_of(["@lemma\{l} @theorem\{t} @proof{space}\{l} Clear. @qed"])
  expect theory.results.map(stated => stated.gaps.map(gap => gap.reason)) == [[], [:no_proof]]
}

test "a proof's second line may begin with braces that hold no name" {
  text = each(`{1, 2} is finite.`, `{\bf Step 1.}`, `{ is a symbol.`)
  expect theory_of(["@theorem\{t} @proof\n{text} @qed"]).results[0].gaps.is_empty()
}

test "a missing proof and a citation of nothing are gaps" {
  theory = theory_of(["@lemma\{a} @lemma\{b} @proof @cite\{c}\n@gap\{later} @qed"])
  expect theory.results.map(stated => stated.gaps.map(gap => gap.reason))
    == [[:no_proof], [:unknown_citation("c"), :marked("later")]]
}

test "an assumption that's made again keeps its one wording" {
  theory = theory_of([`@assume{a}`, `@assume{a: n > 0}`, `@assume{a} @assume{a: n  > 0}`])
  expect theory.assumptions == [Assumption { name: "a", wording: "n > 0" }]
}

test problems_in {
  `@lemma{a} @theorem{a}`                       => "error: the name a is also used at 0.md:1"
  `@lemma{a} @assume{a}`                        => "error: the name a is also used at 0.md:1"
  "@assume\{a}\n@assume\{a: x}\n@assume\{a: y}" => "error: a is worded differently at 0.md:2"
  `@assume{a} @proof{a} x @qed`                 => "error: no theorem or lemma is named a"
  `@lemma{a} @proof x @qed @proof y @qed`       => "error: a already has a proof, at 0.md:1"
  `@lemma{a} @proof @satisfies{a} @qed`         => "error: no assumption is named a"
  `@lemma{a} @cite{b} @see{a}`                  => "warning: nothing is named b"
}

test "a known result has its sections' assumptions, and no gap" {
  notes = "@assume\{a}\n# One\n@known\{k: TODO} @assume\{b}\n# Two @assume\{c}"
  expect premises_of([notes]) == ["k: b a"]
  expect theory_of([notes]).results[0].gaps.is_empty()
}

test "a known result can't be proved" {
  proof = each("@proof x @qed", "@proof @qed", `@lemma{l} @proof{k} x @qed`)
  expect problems_in("@known\{k: A book} {proof}")
    == "error: this would prove k, but a known result has no proof"
}

test "a known result's name is a result's, for the slips of the pen too" {
  rest = each(`@lemma{k}`, `@lemma{l} @proof (k) x @qed`, `@lemma{l} @proof By \cite{k}. @qed`)
  expect problems_in("@known\{k: A book} {rest}").starts_with("error: ")
}

fn shelved_in(texts: [Str]) -> List<Text> {
  theory_of(texts).results.filter(stated => stated.is_shelved).map(stated => stated.name)
}

test "a result can be shelved from anywhere in the notes, and more than once" {
  expect shelved_in([`@shelved{c, c} @lemma{a} @lemma{b}`, `@theorem{c} @shelved{a, c}`])
    == ["a", "c"]
}

test "a @shelved may stand between a statement and its proof" {
  expect theory_of([`@lemma{a} @lemma{b} @shelved{a} @proof x @qed`]).results
      .map(stated => stated.gaps.size)
    == [1, 0]
}

test "only a theorem or a lemma can be shelved" {
  expect problems_in(`@lemma{l} @shelved{l, m}`) == "error: no theorem or lemma is named m"
  expect problems_in(`@assume{a} @shelved{a}`) == "error: no theorem or lemma is named a"
  expect problems_in(`@known{k: A book} @shelved{k}`)
    == "error: k is a known result, so it can't be shelved"
}

test "a shelved result keeps its name, and its errors and warnings" {
  notes = each(
    `@lemma{l} @theorem{l}`,
    `@lemma{l} @proof x @qed @proof y @qed`,
    `@lemma{l} @lemma{m} @proof{l} By \ref{m}. @qed`,
    `@assume{a} @lemma{l} @proof @satisfies{a} @see{b} @qed`,
  )
  expect problems_in(notes) != "" and problems_in("{notes} @shelved\{l}") == problems_in(notes)
}

test "a proof is warned that it can't satisfy its own section's assumption" {
  expect problems_in(`@assume{a} @lemma{l} @proof @satisfies{a} @qed`)
    == "warning: l itself assumes a, so it still rests on it"
}

fn problems_in_proof(proof: Str) -> Text {
  problems_in("@lemma\{l} @lemma\{m} @proof So {proof} @qed\n# Rest @assume\{a} @assume\{b}")
}

test "a claim is for something that the same proof names in a @cite" {
  proof = each(`@satisfies{a for l}`, `@see{l} @satisfies{a for l}`, `@satisfies{a for l by l}`)
  other_proof = each("", `@qed @proof{l} @cite{l}`)
  expect problems_in_proof("{proof} {other_proof}")
    == "error: this claim is for l, but no @cite in this proof names it"
}

test "a claim may come before its @cite, and one for what isn't a result covers nothing" {
  target = each("l", "b", "lost")
  proof = "@satisfies\{a for {target}} @cite\{{target}}"
  expect problems_in_proof(proof) == ""
  theory = theory_of(["@lemma\{l} @lemma\{m} @proof {proof} @qed", `@assume{a} @assume{b}`])
  expect theory.claims.map(made => made.to) == if target == "l" { [0] } else { [] }
}

test "an assumption after a claim's evidence is a claim that lacks its for" {
  expect problems_in_proof(`@cite{l} @satisfies{a for l by l, b}`)
    == `error: b needs a "for", since another claim in this mark has one`
  expect problems_in_proof(each(`@cite{l} @satisfies{a for l by b, l}`, `@satisfies{a by l, b}`))
    == ""
}

// Dropping any one byte from a mark must give an error, a gap, or the same dependency.
test "a typo in the marks doesn't hide a citation" {
  notes = `@lemma{l} @theorem{t} @proof By @cite{l}. @qed`
  at = each(0..notes.size)
  if read(["{notes[..at]}{notes[at + 1..]}"]).0 is some(theory) {
    expect theory.results.all(stated => {
      stated.name != "t" or not stated.gaps.is_empty() or theory.citations.size == 1
    })
  }
}

test "a byte that's dropped, swapped or in capitals never makes a theorem look complete" {
  (before, mark, after) = each(
    (`@theorem{t} @proof Clear. `, `@gap{later}`, " @qed"),
    (`@lemma{l} @theorem{t} @proof By `, `@cite{l}`, " @qed"),
    ("# A\n", `@assume{a: A.}`, ` @theorem{t} @proof Clear. @qed`),
  )
  for at in 0..mark.size {
    next = min(at + 2, mark.size)
    typos = [
      "{mark[..at]}{mark[at + 1..]}",
      "{mark[..at]}{mark[at + 1..next]}{mark[at..at + 1]}{mark[next..]}",
      "{mark[..at]}{mark[at..at + 1].upper_ascii()}{mark[at + 1..]}",
    ]
    for typo in typos {
      theory = read(["{before}{typo}{after}"]).0 else continue
      expect trace_theory(theory, includes_lemmas: false).results[0].label != :complete
    }
  }
}

test "a comment doesn't close in the next file" {
  expect read(["<!-- a", "b -->"]).1 == ["error: this comment is never closed by -->"]
}

test "a proof doesn't end in the next file, or prove what the last one stated" {
  expect read([`@lemma{l} @proof x`, "@qed"]).1
    == ["error: this proof has no @qed", "error: this @qed ends no proof"]
  expect read([`@lemma{l}`, "@proof x @qed"]).1[0].starts_with("error: say what this proves")
}

// The rest are examples, which run the whole program.

test "a proof that's put off has the assumptions of its own section too" with scenarios {
  notes = [
    "# Finite",
    `@assume{finite: Few states.}`,
    "## Runs",
    `@theorem{t} T.`,
    "# Appendix",
    `@assume{fair: No starving.}`,
    `@proof{t} By @cite{choice}`,
    `and @cite{ghost}. @qed`,
    "# Axioms",
    `@assume{choice}`,
  ]
  report = [
    "theorem t (stdin:4): incomplete",
    "  > T.",
    "  assumes finite: Few states.",
    "    stdin:2: t is in a section that assumes finite",
    "  assumes fair: No starving.",
    "    stdin:6: t is in a section that assumes fair",
    "  assumes choice",
    "    stdin:7: t cites the assumption choice",
    "  gap in t (stdin:8): it cites ghost, which is stated nowhere",
    "",
    "1 theorem: 0 complete, 0 conditional, 1 incomplete",
  ]
  with_tool(() => {
    expect run_command("--check", input: joined(notes))
      == CommandResult { exit_code: 1, stdout: joined(report) }
  })
}

test "an assumption can't be worded differently in another file" with scenarios {
  with_tool(() => {
    write_file("a.md", joined([
      `@assume{fair: No starving.}`,
      `@theorem{t} T.`,
      "@proof Clear. @qed",
    ]))
    write_file("b.md", joined(["# Queues", `@assume{fair: All get a turn.}`]))
    expect run_command("a.md b.md") == CommandResult {
      exit_code: 2,
      stderr: "b.md:2: error: fair is worded differently at a.md:1\n",
    }
  })
}
