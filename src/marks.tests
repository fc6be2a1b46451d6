import server/scenarios { CommandResult }
import ./commands { expect_run, joined, refused }

fn marks_of(text: Str) -> List<Mark> {
  var problems = Problems()
  marks = find_marks(0, text, edit problems)
  expect problems.list.is_empty()
  marks.map(placed => placed.mark)
}

fn error_in(text: Str) -> Text {
  var problems = Problems()
  _ = find_marks(0, text, edit problems)
  problems.list.map(each => each.message).join("\n")
}

test "a statement's wording runs to the end of its paragraph, or to the next part" {
  expect marks_of(
    "@lemma\{a} Like\n  @see\{b}, but @proof Easy. @qed\n\n@theorem\{t:1} Yes.\n\nNo."
  )
    == [
      :statement(:lemma, "a", "Like @see\{b}, but"),
      :see(["b"]),
      :begin_proof(none, false),
      :end_proof,
      :statement(:theorem, "t:1", "Yes."),
    ]
}

test "a known result has a source, and is worded like a lemma" {
  expect marks_of("@lemma\{l} L. @known\{k:1: Knuth,\n \{TAOCP}: 2} It\nholds. @lemma\{m}") == [
    :statement(:lemma, "l", "L."),
    :statement(:known(`Knuth, {TAOCP}: 2`), "k:1", "It holds."),
    :statement(:lemma, "m", ""),
  ]
}

test "a known result with no source is an error" {
  expect error_in(each(`@known{k} K.`, `@known{k:}`, `@known{k: }`, `@known{k:Knuth}`, `@known{}`))
    == `@known needs a source, as in @known{name: source}`
}

test "a @shelved ends a statement's wording" {
  expect marks_of(`@lemma{a} A. @shelved{a, b} We gave up.`)
    == [:statement(:lemma, "a", "A."), :shelved(["a", "b"])]
}

fn bare(name: Str) -> Claimed { Claimed { name } }

test marks_of {
  `\cite{knuth} excite{s} a gap`    => [:slip(:refers_to(["knuth"]))]
  `@cite{a, b}@satisfies {c}`       => [:cite(["a", "b"]), :satisfies([bare("c")], [])]
  `@assume{x:y: n is {1: 2}}`       => [:assume("x:y", `n is {1: 2}`)]
  `@assume{x} @proof{ x }`          => [:assume("x", ""), :begin_proof("x", false)]
  `@gap. @gap{a \{ b}`              => [:gap(""), :gap(`a \{ b`)]
  `@gap{adapt @cite{a}}`            => [:gap(`adapt @cite{a}`), :cite(["a"])]
  `## @theorem{t} Safety`           => [:heading(2), :statement(:theorem, "t", "Safety")]
  `@@cite{a} ann@example.org x @ y` => []
  `a gap, @ gap`                    => []
  "<pre>\n# a @gap\n</pre>"         => [:heading(1), :gap("")]
  `by@cite{a}, @@@qed`              => [:cite(["a"]), :end_proof]
  "@cite\{e\u{301}}"                => [:cite(["\u{e9}"])]
  "`so' by @cite\{a} and `so'"      => [:cite(["a"])]
}

// Each claim as "name/target/evidence", and then all of the mark's evidence.
fn claims_in(inside: Str) -> Text {
  [:satisfies(claims, evidence)] = marks_of("@satisfies\{{inside}}") else panic("it's one mark")
  shown = claims.map(each => "{each.name}/{each.target else ""}/{each.evidence.join("+")}")
  "{shown.join(" ")}; {evidence.join(" ")}"
}

test claims_in {
  "a, b"                          => "a// b//; "
  "a, b by\nc, d"                 => "a//c+d b//c+d; c d"
  "a by x, b by y"                => "a//x b//y; x y"
  "a\nfor  l"                     => "a/l/; "
  "a for l,a for m"               => "a/l/ a/m/; "
  "a for l, b for m by x"         => "a/l/ b/m/x; x"
  "a for l by x, y, b for m by z" => "a/l/x+y b/m/z; x y z"
  "for, by by for"                => "for//for by//for; for"
}

test "either every claim in a mark has a for, or none does" {
  inside = each("a, b for l", "a for l, b", "a by x, b for l", "a for l by x, b by y")
  expect error_in("@satisfies\{{inside}}")
    == `either every claim in a @satisfies has "for", or none does`
}

test "a claim's parts are one name each, and for comes before by" {
  inside = each("a for", "for l", "a for l m", "a for l for m", "a by x for l", "a for l by")
  expect error_in("@satisfies\{{inside}}").contains("isn't a name")
}

test "a proof with nothing in it is empty" {
  text = each("@proof @qed", "@proof.\n@qed", "@proof\{a}\n\n\n  @qed")
  expect marks_of(text)[0] is :begin_proof(_, true)
  expect marks_of("@proof\n\nClear.\n\n@qed")[0] is :begin_proof(_, false)
}

test error_in {
  `by cite{a}`    => `cite{ needs an @ before it, or @@ if it's prose`
  `@cte{a}`       => "@cte isn't a mark; write @@cte if it's prose"
  `by@cte{a}`     => "@cte isn't a mark; write @@cte if it's prose"
  `@Gap`          => "@Gap isn't a mark; write @@Gap if it's prose"
  `Step 2@Gap.`   => "@Gap isn't a mark; write @@Gap if it's prose"
  `by@cte {a}`    => "@cte isn't a mark; write @@cte if it's prose"
  `@cite a`       => `@cite needs {…} after it`
  `@proof(a)`     => `@proof needs {…} after it`
  "@gap\{a\n\nb}" => `the { after @gap is never closed`
  `@cite{a,}`     => "a name is missing"
  `@known{: A}`   => "a name is missing"
  `known{k: A}`   => `known{ needs an @ before it, or @@ if it's prose`
  `@shelved a`    => `@shelved needs {…} after it`
  `@shelved{}`    => "a name is missing"
  `shelved{a}`    => `shelved{ needs an @ before it, or @@ if it's prose`
  `@lemma{}`      => "a name is missing"
}

test "a name is one word" {
  expect error_in(each(`@cite{a b}`, `@lemma{a,b}`, `@assume{a:}`)).contains("isn't a name")
}

test "a mark has the line of its @, even after a mark that spans lines" {
  var problems = Problems()
  marks = find_marks(3, "\n@cite\{a,\nb} and\n@gap", edit problems)
  expect marks.map(each => each.place) == [Place { file: 3, line: 2 }, Place { file: 3, line: 4 }]
}

test "a misspelled mark is an error, whatever is around it" (keyword: Keyword) {
  word = keyword.word
  typos = [word[1..], word.upper_ascii(), "{word}s"]
  for before in ["", " ", "by", "2", "é", ".", "$", "}"] {
    for after in ["", ".", ". Then", ".\nThen", "...", ", so", "-free", `{a.b}`, ` {a}`, "\n\{a}"] {
      for typo in typos {
        expect error_in("{before}@{typo}{after}").contains("isn't a mark")
      }
    }
  }
}

test "a mark's word that goes on is another word, though a comment still gets its warning" {
  word =
    "{each(Keyword.all).word}{each("2", "é", "٣", "引", "-free", "_for", "-2", "_é", "-a_b-3")}"
  expect error_in("@{word}\{a}") == "@{word} isn't a mark; write @@{word} if it's prose"
  expect error_in("<!-- @{word} -->") == "the marks in this comment don't count"
  expect marks_of("ann@{word.replace("_", "-")}.example @@{word}").is_empty()
}

test "punctuation ends a mark's word, apart from a single - or _ inside it" {
  after = each("", "_", "-", "_ By", "- by", "--by", "__by", "-_by", "—by", "∎", "-\nby", "'s")
  expect marks_of("_@proof{after}") == [:begin_proof(none, false)]
}

test "a letter of any script starts a word, which is prose in an address or a comment" {
  word = each("\u{441}ite", "écart", "引用", "α", "𝑥-1")
  before = each("", "by", "é", "@@", "(")
  expect error_in("{before}@{word}\{a}") == "@{word} isn't a mark; write @@{word} if it's prose"
  expect marks_of("@@{word} ann@{word}.example <!-- @{word}\{a} -->").is_empty()
}

test "an @ starts no word unless a letter follows it" {
  expect marks_of("@{each("2", "2nd", "٣", "-gap", "_gap", "—", "∀x", "\u{a0}gap")}").is_empty()
}

test "a mail address is no mark" {
  domain = each("example.org", "cs.example.org.", "uni-x.example", "x2.example>", "münchen.example")
  expect marks_of("ann{each("", "2")}@{domain}").is_empty()
}

// The rest are examples, which run the whole program.

test "a misspelled @proof doesn't prove the last result" with scenarios {
  (word, rest) = each(
    ("proof-sketch", `{l} By counting.`),
    ("proof_for", `{l} By counting.`),
    ("proof2", `{l} By counting.`),
    ("proof-omitted", ""),
  )
  stderr = joined([
    "notes.md:3: error: @{word} isn't a mark; write @@{word} if it's prose",
    "notes.md:3: error: this @qed ends no proof",
  ])
  expect_run("--check", [`@lemma{l} L.`, `@theorem{t} T.`, "@{word}{rest} @qed"], CommandResult {
    exit_code: 2,
    stderr,
  })
}

test "an @word that begins with a letter of another script is an error" with scenarios {
  word = each("\u{441}ite", "écart", "引用")
  expect_run(
    "--check",
    [`@lemma{l} L.`, `@theorem{t} T.`, "@proof By @{word}\{l}. @qed"],
    refused(3, "@{word} isn't a mark; write @@{word} if it's prose"),
  )
}

test "closed blocks, addresses, escapes and marks in emphasis get no error" with scenarios {
  notes = [
    "# Finite",
    `@assume{finite: Few states.}`,
    "1. Build it:\n   ```\n   # make\n\n   ```",
    "",
    "Or else:\n  ```\n# make all\n```",
    `@lemma{l} L.`,
    "",
    "_@proof_ Ask ann@école.fr about @@écart and @2. _@qed_",
    "",
    `@theorem{t} T.`,
    `@proof--by @cite{l}. @qed`,
  ]
  report = [
    "theorem t (notes.md:17): conditional",
    "  > T.",
    "  assumes finite: Few states.",
    "    notes.md:2: t is in a section that assumes finite",
    "",
    "1 theorem: 0 complete, 1 conditional, 0 incomplete",
  ]
  expect_run("--check", notes, CommandResult { stdout: joined(report) })
}

test "a mail address needs an ASCII letter or digit before its @" with scenarios {
  notes = [`@theorem{t} T.`, "@proof Clear. @qed", "", "Ask josé@école.fr."]
  expect_run("--check", notes, refused(4, "@école isn't a mark; write @@école if it's prose"))
}
