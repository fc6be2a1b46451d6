// Writes proofs that begin in every way, after any layout. What the writer may have meant each one
// to prove is known from how it was built.
import server/scenarios
import ./commands { expect_run, refused }
import ./empty_proofs { Layout, text_of }
import ./notes { Source, read_notes }
import ./problems { Problems }

// What the proof's first words name. The theorem t is the last result that's stated before it.
table Named  | text: Str   | is_other_result: Bool {
  earlier    | "l"         | true
  later      | "lem:2.1"   | true
  elsewhere  | "far"       | true
  symbol     | "*"         | true
  bracketed  | "3(a)[i]"   | true
  accented   | "e\u{301}"  | true
  itself     | "t"         | false
  assumption | "finite"    | false
  nothing    | "a"         | false
  capital    | "L"         | false
  phrase     | "l is even" | false
}

type Meant = last_stated | named | unknown

table Opening | before: Str   | after: Str | meant: Meant {
  round       | "("           | ")"        | :named
  square      | "["           | "]"        | :named
  curly       | "\{"          | "}"        | :named
  spaced      | "( "          | "\t)"      | :named
  doubled     | "[(("         | "))]"      | :named
  before_case | "("           | ") (b)"    | :named
  wrapped     | "\n> \{\n> "  | "\n>}"     | :named
  seen        | "@see\{"      | "}"        | :named
  seen_second | "(@see \{t, " | "})"       | :named
  of          | "of "         | ""         | :unknown
  of_wrapped  | "_of_\n"      | ""         | :unknown
  capital_of  | "Of ("        | ")"        | :last_stated
  often       | "often ("     | ")"        | :last_stated
  accented_of | "ofé ("       | ")"        | :last_stated
  bare        | ""            | ""         | :last_stated
  unclosed    | "("           | ""         | :last_stated
  after_word  | "By ("        | ")"        | :last_stated
  cited       | "@cite\{"     | "}"        | :last_stated
  commented   | "<!-- of ("   | ") -->"    | :last_stated
}

// The results that have a proof, and the lines of the errors.
fn outcome(proof: Str) -> (List<Text>, List<Int>) {
  sources = [
    Source {
      name: "0.md",
      text: "@assume\{finite} @lemma\{l}\n@theorem\{t}\n{proof} Clear. @qed @lemma\{lem:2.1}",
    },
    Source { name: "1.md", text: "@lemma\{far} @lemma\{*} @lemma\{3(a)[i]} @lemma\{\u{e9}}" },
  ]
  var problems = Problems()
  results = read_notes(sources, edit problems)?.results else []
  proved = results.filter(stated => stated.gaps.all(gap => gap.reason != :no_proof))
  errors = problems.list.filter(each => each.severity == :error)
  (proved.map(stated => stated.name), errors.map(each => each.place.line))
}

fn expect_no_guess(layout: [Layout], opening: Opening, named: Named) {
  // A mark's braces can't hold a phrase.
  if named == :phrase and opening.before.has('@') { return }
  text = ".{text_of(layout)}{opening.before}{named.text}{opening.after}"
  is_in_doubt = opening.meant == :unknown or (opening.meant == :named and named.is_other_result)
  expect outcome("@proof{text}") == if is_in_doubt { ([], [3]) } else { (["t"], []) }
  expect outcome("@proof\{t}{text}") == (["t"], [])
  expect outcome("@proof\{l}{text}") == (["l"], [])
}

test "a proof goes to the result that its writer meant, or else is refused" (
  layout: List<Layout>,
  opening: Opening,
  named: Named,
) {
  expect_no_guess(layout, opening, named)
}

test "no opening or name sends a proof astray, in the same paragraph or a later one" {
  for opening in Opening.all {
    for named in Named.all {
      expect_no_guess([], opening, named)
      expect_no_guess([:paragraph], opening, named)
    }
  }
}

// The rest are examples, which run the whole program.

test "a proof that seems to be of another result doesn't prove the last one" with scenarios {
  (proof, beginning) = each(
    ("@proof (l) By counting. @qed", "the name l"),
    ("**@proof**\{l} By counting. @qed", "the name l"),
    ("> @proof\n> \{l} By counting. @qed", "the name l"),
    ("@proof of @see\{l} By counting. @qed", `"of"`),
    ("**@proof** of Lemma @see\{l}.\nBy counting. @qed", `"of"`),
  )
  expect_run(
    "--check",
    [`@lemma{l} L.`, "", `@theorem{t} T.`, "", proof],
    refused(5, "write @proof\{name}: this would prove t, but it begins with {beginning}"),
  )
}
