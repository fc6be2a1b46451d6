// Tests which words are read as marks, which are errors and which are prose.
import server/scenarios { CommandResult }
import ./commands { expect_run, joined, refused }
import ./marks { error_in, marks_of }

test "a misspelled mark is an error, whatever is around it" (keyword: Keyword) {
  word = keyword.word
  typos = [word[1..], word.upper_ascii(), "{word}s"]
  for before in ["", " ", "by", "2", "é", ".", "$", "}"] {
    for after in ["", ".", ". Then", ".\nThen", "...", ", so", "-free", `{a.b}`, ` {a}`, "\n\{a}"] {
      for typo in typos {
        expect error_in("{before}@{typo}{after}").contains("isn't a mark")
      }
    }
  }
}

test "a mark's word that goes on is another word, though a comment still gets its warning" {
  word =
    "{each(Keyword.all).word}{each("2", "é", "٣", "引", "-free", "_for", "-2", "_é", "-a_b-3")}"
  expect error_in("@{word}\{a}") == "@{word} isn't a mark; write @@{word} if it's prose"
  expect error_in("<!-- @{word} -->") == "the marks in this comment don't count"
  expect marks_of("ann@{word.replace("_", "-")}.example @@{word}").is_empty()
}

test "punctuation ends a mark's word, apart from a single - or _ inside it" {
  after = each("", "_", "-", "_ By", "- by", "--by", "__by", "-_by", "—by", "∎", "-\nby", "'s")
  expect marks_of("_@proof{after}") == [:begin_proof(none, false)]
}

test "a letter of any script starts a word, which is prose in an address or a comment" {
  word = each("\u{441}ite", "écart", "引用", "α", "𝑥-1")
  before = each("", "by", "é", "@@", "(")
  expect error_in("{before}@{word}\{a}") == "@{word} isn't a mark; write @@{word} if it's prose"
  expect marks_of("@@{word} ann@{word}.example <!-- @{word}\{a} -->").is_empty()
}

test "an @ starts no word unless a letter follows it" {
  expect marks_of("@{each("2", "2nd", "٣", "-gap", "_gap", "—", "∀x", "\u{a0}gap")}").is_empty()
}

test "a mail address is no mark" {
  domain = each("example.org", "cs.example.org.", "uni-x.example", "x2.example>", "münchen.example")
  expect marks_of("ann{each("", "2")}@{domain}").is_empty()
}

// The rest are examples, which run the whole program.

test "a misspelled @proof doesn't prove the last result" with scenarios {
  (word, rest) = each(
    ("proof-sketch", `{l} By counting.`),
    ("proof_for", `{l} By counting.`),
    ("proof2", `{l} By counting.`),
    ("proof-omitted", ""),
  )
  stderr = joined([
    "notes.md:3: error: @{word} isn't a mark; write @@{word} if it's prose",
    "notes.md:3: error: this @qed ends no proof",
  ])
  expect_run("--check", [`@lemma{l} L.`, `@theorem{t} T.`, "@{word}{rest} @qed"], CommandResult {
    exit_code: 2,
    stderr,
  })
}

test "an @word that begins with a letter of another script is an error" with scenarios {
  word = each("\u{441}ite", "écart", "引用")
  expect_run(
    "--check",
    [`@lemma{l} L.`, `@theorem{t} T.`, "@proof By @{word}\{l}. @qed"],
    refused(3, "@{word} isn't a mark; write @@{word} if it's prose"),
  )
}

test "closed blocks, addresses, escapes and marks in emphasis get no error" with scenarios {
  notes = [
    "# Finite",
    `@assume{finite: Few states.}`,
    "1. Build it:\n   ```\n   # make\n\n   ```",
    "",
    "Or else:\n  ```\n# make all\n```",
    `@lemma{l} L.`,
    "",
    "_@proof_ Ask ann@école.fr about @@écart and @2. _@qed_",
    "",
    `@theorem{t} T.`,
    `@proof--by @cite{l}. @qed`,
  ]
  report = [
    "theorem t (notes.md:17): conditional",
    "  > T.",
    "  assumes finite: Few states.",
    "    notes.md:2: t is in a section that assumes finite",
    "",
    "1 theorem: 0 complete, 1 conditional, 0 incomplete",
  ]
  expect_run("--check", notes, CommandResult { stdout: joined(report) })
}

test "a mail address needs an ASCII letter or digit before its @" with scenarios {
  notes = [`@theorem{t} T.`, "@proof Clear. @qed", "", "Ask josé@école.fr."]
  expect_run("--check", notes, refused(4, "@école isn't a mark; write @@école if it's prose"))
}
