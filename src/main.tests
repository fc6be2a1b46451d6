// Tests the command itself: its files, options, streams and exit codes. Each subject in the notes,
// such as comments or shelving, has its examples in a file of its own.
import server/scenarios { CommandResult, run_command, write_file }
import ./commands { joined, with_tool }

const consensus: [u8] = embed "../examples/consensus.md"
const consensus_report: [u8] = embed "../examples/consensus.out"
const finite: [u8] = embed "../examples/finite.md"
const readme: [u8] = embed "../README.md"

// As a block of code in Markdown, with the blank lines around it.
fn as_code(text: Str) -> Text {
  "\n\n{text.lines().map(line => "    {line}".trim_end() + "\n").join("")}\n"
}

test "the example in README.md runs as shown" with scenarios {
  with_tool(() => {
    write_file("examples/finite.md", finite)
    run = run_command("examples/finite.md")
    expect run.exit_code == 0 and run.stderr == ""
    expect readme.contains(as_code(finite.utf8_lossy())) and readme.contains(as_code(run.stdout))
  })
}

test "the report on examples/consensus.md is as expected" with scenarios {
  with_tool(() => {
    write_file("consensus.md", consensus)
    expect run_command("consensus.md") == CommandResult { stdout: consensus_report.utf8_lossy() }
  })
}

test "each kind of gap and premise, across two files" with scenarios {
  with_tool(() => {
    write_file("a.md", joined([`@theorem{t} @proof @cite{self, choice}`, `@cite{lost} @gap @qed`]))
    write_file("b.md", joined([
      `@lemma{self} @proof @cite{self, bare, empty} @gap{x} @gap{y} @qed`,
      `@lemma{bare} @lemma{empty} @proof @qed`,
      `# Axioms @assume{choice}`,
    ]))
    expect run_command("a.md b.md") == CommandResult {
      stdout: joined([
        "theorem t (a.md:1): incomplete",
        "  assumes choice",
        "    a.md:1: t cites the assumption choice",
        "  gap in t (a.md:2)",
        "  gap in t (a.md:2): it cites lost, which is stated nowhere",
        "  gap in self (b.md:1): x",
        "  gap in self (b.md:1): y",
        "  gap in bare (b.md:2), through self: it has no proof",
        "  gap in empty (b.md:2), through self: its proof is empty",
        "  circular argument around self",
        "",
        "Circular arguments",
        "  around self",
        "    b.md:1: self cites self",
        "",
        "Unfinished lemmas, by how many results depend on them",
        "  theorems  lemmas  unfinished lemma  stated at  why",
        "         1       1  bare              b.md:2     no proof",
        "         1       1  empty             b.md:2     no proof",
        "         1       0  self              b.md:1     2 gaps, circular",
        "",
        "1 theorem: 0 complete, 0 conditional, 1 incomplete",
      ]),
    }
  })
}

test "--lemmas shows lemmas, and the summary still counts theorems" with scenarios {
  with_tool(() => {
    expect run_command("--lemmas", input: `@lemma{l} @proof Clear. @qed`).stdout
      == "lemma l (stdin:1): complete\n\n0 theorems: 0 complete, 0 conditional, 0 incomplete\n"
  })
}

test "--check fails only for an incomplete theorem" with scenarios {
  with_tool(() => {
    expect run_command("--check", input: `@theorem{t}`).exit_code == 1
    conditional = `@assume{a} @lemma{unused} @theorem{t} @proof Clear. @qed`
    expect run_command("--check --lemmas", input: conditional).exit_code == 0
  })
}

test "--check doesn't pass on notes that state no theorem" with scenarios {
  notes =
    each("", "Prose.", `@lemma{l} L.`, `@lemma{l} L. @proof Clear. @qed`, "<!-- A theorem. -->")
  with_tool(() => {
    write_file("notes.md", notes)
    expect run_command(
      each("--check notes.md", "--check --lemmas notes.md", "--check"),
      input: notes,
    ) == CommandResult { exit_code: 2, stderr: "assumes: the notes state no theorem to check\n" }
    expect run_command("notes.md").exit_code == 0
  })
}

test "a misspelled --check doesn't pass" with scenarios {
  with_tool(() => {
    result = run_command("--chek", input: `@theorem{t}`)
    expect result.exit_code == 2 and result.stdout == "" and result.stderr.contains("--chek")
  })
}

test "errors are listed in order, and there's no report" with scenarios {
  with_tool(() => {
    expect run_command("", input: "@theorem\{t} @proof\n@cte\{l}") == CommandResult {
      exit_code: 2,
      stderr: joined([
        "stdin:1: error: this proof has no @qed",
        "stdin:2: error: @cte isn't a mark; write @@cte if it's prose",
      ]),
    }
  })
}

test "a warning doesn't stop the report" with scenarios {
  with_tool(() => {
    expect run_command("", input: `@see{l}`) == CommandResult {
      stdout: "0 theorems: 0 complete, 0 conditional, 0 incomplete\n",
      stderr: "stdin:1: warning: nothing is named l\n",
    }
  })
}

test "notes that can't be read" with scenarios {
  with_tool(() => {
    expect run_command("x")
      == CommandResult { exit_code: 2, stderr: "assumes: \"x\": no such file or folder\n" }
    expect run_command("", input: [0xff])
      == CommandResult { exit_code: 2, stderr: "assumes: \"stdin\": it isn't UTF-8 text\n" }
  })
}

test "the notes can't send control characters to the terminal" with scenarios {
  with_tool(() => {
    result = run_command("", input: "@theorem\{t} \u{1b}[1A @see\{\u{1b}[2K}")
    expect result.stdout.contains("> \u{fffd}[1A") and result.stderr.contains("\u{fffd}[2K")
  })
}
