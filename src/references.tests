// Writes notes that refer to things in every way, in proofs and out of them. Which references would
// be lost is known from how they were built.
import server/scenarios { CommandResult }
import ./commands { expect_run, joined, refused }
import ./notes { Source, read_notes }
import ./problems { Problems }

// The proofs are of t and then of u.
table Named | text: Str  | name: Str {
  lemma     | "l"        | "l"
  elsewhere | "lem:2.1"  | "lem:2.1"
  accented  | "e\u{301}" | "\u{e9}"
  assumed   | "finite"   | "finite"
  first     | "t"        | "t"
  second    | "u"        | "u"
  book      | "lamport"  | ""
  capital   | "L"        | ""
}

type Role = loose | mark | prose

// The name goes between the two parts. `wraps` counts the line breaks before its braces.
table Form       | before: Str                    | after: Str | wraps: Int | role: Role {
  ref            | `\ref{`                        | "}"        | 0          | :loose
  cite           | `by\cite{`                     | "}"        | 0          | :loose
  eqref          | `$\eqref{ `                    | " }$"      | 0          | :loose
  textcite       | `\textcite{knuth,`             | ", p. 3}"  | 0          | :loose
  wrapped        | "\\Cref\{knuth,\n> "           | "}"        | 0          | :loose
  nested         | `{\em \cite{\emph{a, b}, \}, ` | "}}"       | 0          | :loose
  after_bom      | "\\ref\{\u{feff}"              | "}"        | 0          | :loose
  after_unclosed | `\ref{ \ref{`                  | "}"        | 0          | :loose
  in_code        | "\n~~~\n\\ref\{"               | "}\n~~~"   | 2          | :loose
  in_gap         | `@gap{adapt \ref{`             | "}}"       | 0          | :loose
  second         | `@cite{k}{`                    | "}"        | 0          | :loose
  second_list    | "@cite \{k,\nk}\{x, "          | "}"        | 1          | :loose
  cited          | `@cite{k, `                    | "}"        | 0          | :mark
  seen           | `@see{`                        | "}"        | 0          | :mark
  evidence       | `@satisfies{other by `         | "}"        | 0          | :mark
  described      | `@gap{`                        | "}"        | 0          | :prose
  other_command  | `\citep{`                      | "}"        | 0          | :prose
  no_command     | `href{`                        | "}"        | 0          | :prose
  spaced         | `\ref {`                       | "}"        | 0          | :prose
  phrase         | `\ref{not `                    | "}"        | 0          | :prose
  spaced_second  | `@cite{k} {`                   | "}"        | 0          | :prose
  after_see      | `@see{k}{`                     | "}"        | 0          | :prose
  escaped        | `@@cite{k}{`                   | "}"        | 0          | :prose
  commented      | "<!--\n\\ref\{"                | "} -->"    | 0          | :prose
}

data Use { form: Form, named: Named, ends_paragraph: Bool = false }

data Notes { text: Text, lost: List<(Int, Text)> = [] }

// The subject is none in commentary.
fn Notes.add(edit self, uses: [Use], subject: Str?) {
  for Use { form, named, ends_paragraph } in uses {
    if subject is none and (form.before.starts_with("@gap") or form == :evidence) { continue }
    is_marked = uses.any(each => each.named == named and each.form.role == :mark)
    if form.role == :loose and named.name != "" and subject is some(own) and own != named.name {
      if not is_marked { @lost.push((@text.count("\n") + 1 + form.wraps, named.name)) }
    }

    @text.add("{form.before}{named.text}{form.after}{if ends_paragraph { "\n\n" } else { "\n" }}")
  }
}

// The line and the message of each error.
fn errors_in(text: Str) -> List<(Int, Text)> {
  others = "@assume\{finite} @assume\{other} @lemma\{k} @lemma\{lem:2.1} @lemma\{\u{e9}}"
  var problems = Problems()
  _ = read_notes(
    [Source { name: "0.md", text }, Source { name: "1.md", text: others }],
    edit problems,
  )
  errors = problems.list.filter(each => each.severity == :error)
  errors.map(each => (each.place.line, each.message))
}

fn expect_none_lost(first: [Use], remark: [Use], second: [Use]) {
  var notes = Notes { text: "@lemma\{l} @theorem\{t} @proof Thus " }
  notes.add(first, "t")
  notes.text.add("@qed @theorem\{u} ")
  notes.add(remark, none)
  notes.text.add("@proof Thus ")
  notes.add(second, "u")
  notes.text.add("@qed ")
  notes.add(remark, none)
  expect errors_in(notes.text) == notes.lost.map(((line, name)) => (line, message_for(name)))
}

fn message_for(name: Str) -> Text {
  "no mark in this proof names {name}: write @cite\{{name}} to use it, or else @see\{{name}}"
}

test "a proof is refused just where it refers to something that none of its marks names" (
  first: List<Use>,
  remark: List<Use>,
  second: List<Use>,
) {
  expect_none_lost(first, remark, second)
}

test "no reference is lost, for every two forms of each name, in one proof or apart" {
  named = each(Named.all)
  for one in Form.all.map(form => Use { form, named }) {
    for other in Form.all.map(form => Use { form, named }) {
      expect_none_lost([one, other], [], [])
    }

    expect_none_lost([one], [Use { form: :seen, named }], [Use { form: :cited, named }])
    expect_none_lost([], [one], [])
  }
}

test "an assumption that a proof satisfies is named by a mark" {
  expect errors_in(`@theorem{t} @proof By \ref{finite}, which @satisfies{finite}. @qed`).is_empty()
}

// The rest are examples, which run the whole program.

test "a citation in TeX's way, or in a second pair of braces, isn't lost" with scenarios {
  citation = each(`Lemma \ref{l}`, `\cite{l}`, `@cite{k}{l}`)
  notes = [
    `@lemma{k} K.`,
    "@proof Easy. @qed",
    `@lemma{l} L.`,
    "",
    `@theorem{t} T.`,
    "@proof Count the states,",
    "and use {citation}. @qed",
  ]
  expect_run(
    "--check",
    notes,
    refused(7, `no mark in this proof names l: write @cite{l} to use it, or else @see{l}`),
  )
}

test "a case, a book, a remark and a reference that's marked too are no slips" with scenarios {
  notes = [
    `@lemma{l} L.`,
    `@proof (a) Of course, by \cite{lamport}. @qed`,
    "",
    `@lemma{m} M, unlike \ref{l}.`,
    "",
    `@theorem{t} T.`,
    `@proof{t} (m) isn't needed. Lemma \ref{l} (@cite{l}) gives Theorem \ref{t}. @qed`,
  ]
  expect_run("--check", notes, CommandResult {
    stdout: joined([
      "theorem t (notes.md:6): complete",
      "  > T.",
      "",
      "Unfinished lemmas, by how many results depend on them",
      "  theorems  lemmas  unfinished lemma  stated at   why",
      "         0       0  m                 notes.md:4  no proof",
      "",
      "1 theorem: 1 complete, 0 conditional, 0 incomplete",
    ]),
  })
}

test "a reference that wraps loses every > before its name, even outside a quote" with scenarios {
  notes = [`@lemma{l} L.`, `@theorem{t} T.`, `@proof By \cite{knuth,`, "> > l}. @qed"]
  expect_run("--check", notes, refused(3, message_for("l")))
}
