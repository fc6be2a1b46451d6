# assumes

`assumes` shows what each theorem in a set of mathematical notes really rests on. It's for people
who draft their proofs in prose before they formalize them. You mark the statements, citations,
assumptions and gaps in your notes, and it follows the citations. It prints each theorem with the
assumptions and unfinished arguments behind it, and ranks the unfinished lemmas by how much depends
on them. It doesn't check the mathematics.

## Running it
Notes are plain text or Markdown. These are in examples/finite.md:

    # Finite systems
    @assume{finite: There are finitely many states.}

    @lemma{repeats} Every run repeats a state.
    @proof By counting. @qed

    # Results
    @lemma{fair} Every process gets a turn.
    @proof @gap{the scheduler may starve one} @qed

    @theorem{live} Every request is answered.
    @proof Combine @cite{repeats} with @cite{fair}. @qed

    @theorem{clock} An 8-bit clock repeats a state.
    @proof It has 256 states, which @satisfies{finite}. Apply @cite{repeats}. @qed

From the top of the project, build the program and run it on them:

    stet build
    tmp/main examples/finite.md

It prints this report:

    theorem live (examples/finite.md:11): incomplete
      > Every request is answered.
      assumes finite: There are finitely many states.
        examples/finite.md:12: live cites repeats
        examples/finite.md:2: repeats is in a section that assumes finite
      gap in fair (examples/finite.md:9): the scheduler may starve one

    theorem clock (examples/finite.md:14): complete
      > An 8-bit clock repeats a state.

    Unfinished lemmas, by how many results depend on them
      theorems  lemmas  unfinished lemma  stated at             why
             1       0  fair              examples/finite.md:8  1 gap

    2 theorems: 1 complete, 0 conditional, 1 incomplete

The theorem `live` inherits an assumption from one lemma and a gap from the other. The proof of
`clock` makes a *claim* that the assumption is satisfied, so it doesn't inherit it. There's a longer
example in examples/consensus.md.

A result is **incomplete** if it rests on a gap or a circular argument, **conditional** if it rests
on an assumption but on neither of those, and otherwise **complete**. By itself, neither a claim nor
a *known result*, which is one from the literature, lowers a label.

The program reads any number of files as one set of notes, or standard input if there are none.
- `--lemmas` shows every lemma as well.
- `--trust` shows the claims that each result rests on.
- `--check` exits with 1 if a theorem is incomplete. It passes over any that you've *shelved*, which
  means left out of the report.

It gives no report and exits with 2 if a file can't be read, if there's an error in the marks, or if
`--check` finds no theorem. It exits with 3 if its output is lost, and a closed pipe ends it quietly
with 141.

## What's proved, and what's only tested
These are proved for any notes, given the marks that were read from them:
- A result is labeled incomplete exactly when it depends on a gap or a circular argument, and each
  of those is listed under it.
- No assumption is lost unless a claim stops it, and each one that's listed comes with a real chain
  of citations.
- A reference in commentary creates no dependency.
- A result lists exactly the known results that it depends on, and with `--trust` the claims too.
- The ranking has each unfinished lemma once, in the right order and with the right counts.
- Each result's entry is printed just as it was worked out, apart from control characters. Once the
  report is out, `--check` exits with 1 just when a theorem that isn't shelved is incomplete.

Reading the marks is mostly only tested. It's proved that the comments are taken out of a line of
prose, and that outside comments and mail addresses a word after a single @ is a mark or an error.
These are only tested:
- Each mark is read once and in order, with the right names, wording and line.
- Headings, code, lists and quotes are recognized, and so each section ends where it should.
- Empty proofs, TODOs and other slips of the pen are noticed.
- The chains are the shortest, and the tables, the summary and the messages are printed correctly.

No proof says that the program finishes, or that it never panics. A panic exits with 101, so it
can't pass for a verdict. `stet prove` checks the proofs, and `stet test --scripts` runs the tests.
"The proofs and tests in detail", at the end of this page, says just where each proof stops.

## The marks
| Mark | Meaning |
|-|-|
| `@theorem{name}`, `@lemma{name}` | States a result. The rest of the paragraph, up to a proof, an `@assume`, a `@shelved` or another statement, is its wording. |
| `@known{name: source}` | States a result from the literature. It's used like a lemma, but has no gap and no entry of its own, and a proof of it is an error. |
| `@proof` … `@qed` | Proves the last result that was stated. `@proof{name}` proves one from anywhere in the notes. |
| `@cite{a, b}` | In a proof, depends on those results. Anywhere else, even in a statement, it's commentary. |
| `@see{a, b}` | Is commentary, even in a proof. |
| `@gap`, `@gap{what's missing}` | In a proof, marks a missing argument. A missing or empty proof is a gap too, and so are a TODO and citing a name that's stated nowhere. |
| `@assume{name: wording}` | Holds for every result that's stated or proved in this section or its subsections. `@assume{name}` makes the same assumption in another section. |
| `@satisfies{a, b}` | In a proof, claims that the assumptions are met, so that they aren't inherited from what it cites. |
| `@satisfies{a by lemma}` | The same, with a result as evidence. All that the evidence assumes is inherited, so this catches a lemma that assumes what it's cited to show. |
| `@satisfies{a for l, b for m by lemma}` | Each claim covers only this proof's citations of one result, which a `@cite` in the proof has to name. Either every claim in a mark has `for`, or none does. |
| `@shelved{a, b}` | Outside a proof, leaves theorems or lemmas from anywhere in the notes out of the report. Any other name is an error. |

Markdown headings make the sections. Marks count everywhere outside comments, even in code, and
any other `@word` is an error, apart from a mail address. Write `@@` for an @ that starts no mark.
TeX's `\cite` is no citation. NOTES.md has the finer rules.

An @ and a letter of any script start a word. It runs through letters and digits of any script, and
through a single `-` or `_` between two of those. So `@écart`, `@proof-sketch`, `@proof2` and
`@gap-free` are errors, but `_@proof_` and `@proof--by counting` start a proof, and `@2` is prose.

## What's taken on trust
Each result lists the known results that it depends on, after its gaps and circles. With `--trust`
it then lists each claim that's used, in its own proof or in that of anything it depends on. A claim
is used if it covers a `@cite` of a result that has the assumption.

    theorem t (notes.md:12): complete
      known small (notes.md:17), through m: Folklore
      claim in l (notes.md:9), through m: finite is met for repeats (by small)

`--trust` also puts a table of the known results and used claims before the summary:

    Taken on trust, by how many theorems depend on it
      1 theorem: known small (notes.md:17): Folklore
      1 theorem: claim in l (notes.md:9): finite is met for repeats (by small)
      0 theorems: known paxos (notes.md:16): Lamport 1998

Like a gap, each of these takes a search through all that depends on it. So a chain of 20,000 lemmas
that has one in every proof takes some seconds.

## Shelving an attempt
A shelved result has no entry, even with `--lemmas`. It has no row in the ranking, its claims have
none in the trust table, and it isn't counted in either of those or in the summary. A circular
argument is left out of "Circular arguments" if all of its members are shelved. If every theorem is
shelved, `--check` treats the notes as stating none. One line names all that's shelved, in the order
that it's stated:

    Shelved: naive, live-v1
    1 theorem: 1 complete, 0 conditional, 0 incomplete

Its marks are still read, with the same errors and warnings, and its name stays taken. It can still
be cited, and **shelving never changes another result's entry**. So a theorem that rests on a
shelved gap or circle lists it, is incomplete, and fails `--check`.

Where a result that isn't shelved names a shelved one in its proof, by `@cite` or as evidence, that
mark's line gets a warning, such as `t cites naive, which is shelved`. A `@see`, commentary and a
shelved result's own proof get none. The warning changes neither the report nor the exit code.

## Slips of the pen
Where a writer's meaning would be a guess, a simple rule applies. Each has its limit.

**A proof of the wrong result.** A `@proof` that names no result is an error if, past spaces and
punctuation, it begins with the word `of`, in lower case, or with another result's name in round,
square or curly brackets or in a `@see`. Write `@proof{name}`, which may begin with anything.
`@proof (a)` is fine where no other result is called `a`. The limit: `@proof Of l`, `@proof for l`,
`@proof (Lemma l)`, `@proof (l, m)` and a name with markup inside its brackets, as in
`@proof (*l*)`, still prove the last result that was stated.

**A lost citation.** In a proof, the braces straight after a TeX command that ends in `cite` or
`ref`, and those straight after a `@cite{…}`, are looked at. If they hold the name of an assumption
or another result, alone or among commas, that's an error, unless a `@cite`, `@see` or `@satisfies`
in the same proof names it too. The limit: any other name is prose, as in `\cite{lamport}` or a
misspelled one. So are `\citep{l}`, `\cite[p. 3]{l}`, `\ref {l}`, a third pair of braces, and all of
this outside a proof.

**A proof that's left to do.** In a proof, each `TODO`, `TBD` or `FIXME`, in capitals and touching
no letter or digit, is a gap at its line, described as `it says TODO`. It's listed, counted and
ranked like a `@gap`. It doesn't count in a comment or in a mark's braces. The limit: any other word
is an argument, even `todo`, `TODOs` or `XXX`, and so is a lone `@see` or HTML tag.

**A title that isn't read.** A title with an @ in it, or straight under other text such as a `@qed`
line, or with a short or indented underline, starts no section. So outside proofs, fenced blocks and
front matter, a line of nothing but two or more `=`, or two or more `-`, gets a warning if it's
straight under text and starts no section. Write the title with #. There's no warning if the line
above holds `@qed`, or if the line already gets an error. The limit: it's only a warning, so the
`@assume` under such a title may still end early, and `--check` may pass.

## Code in a list
A fenced block that opens in a list item has to be closed before the item ends, or it's an error at
the line where it opens. An item begins with `-`, `+` or `*`, or with a number and `.` or `)`,
before a space, a tab or the end of the line. It may be in a quote or another item, and a rule such
as `* * *` is none. It ends at the first line that isn't blank and is indented less than its text.

The limit: that's so even where Markdown would carry the item on, as it does when a sentence wraps
to the left edge. A block after such a line is outside the list, and if it's left open it may still
hide a heading. `a.`, `(1)` and `•` begin no item, but a wrapped sentence whose next line begins
with `- ` or `1984. ` does.

## Quotes
The `>` signs that begin a mark's line are its margin, even after a list's bullet or number. On the
later lines of that mark's braces or wording, up to as many leading `>` are margin too, and aren't
text. A line of nothing but that margin ends the paragraph, as a blank one does. Any further `>` is
text, so an unquoted statement keeps a `>` that begins its second line. But a margin straight before
the mark that ends a wording is never part of it.

The limit: only the mark's own line is counted. If a quoted statement wraps before a "greater than"
and leaves out the margin, that sign is taken for the margin and is lost, so write `> > 2`. And a
quote that begins below a statement, with no blank line between, is read as text with its `>` signs.

## Comments
- A comment runs from `<!--` to the next `-->` in its file, so comments don't nest. It may begin or
  end in the middle of a line, and may span paragraphs.
- A `<!--` inside a fenced block, or straight after a backtick, opens none. Any other does, even
  one that's further into `inline code`, or in code that's only indented. TeX's `%` is only prose.
- A comment reads as a space, and never ends a paragraph. Nothing in it is a mark, a heading,
  wording or an argument. So a result whose only proof is commented out, or holds nothing but
  comments, is incomplete. Line numbers stay those of the file.
- A comment that holds any of the eleven marks, well formed or not, gets one warning, at the
  line where it opens. Other comments get none.
- A comment that's never closed is an error at the line where it opens, with exit code 2.

## Limits
The sections above give the limits of their own rules. These are the others, and they get no message
unless one is named.
- `@assume{a}{b}` and `@assume{a: x, b: y}` make only the assumption `a`, and
  `@satisfies{a by y}{x}` drops `x`.
- A Markdown link to a lemma is no citation. A proof that's struck out still counts, and so does one
  of only `1.` and `2.`.
- A heading is read as prose if it has a byte order mark before its `#` in the middle of a file, or
  a no-break space after its `#`. UTF-16 with no byte order mark is read as having no marks.
- A statement's wording takes in the next list item, and the `**` before a `**@proof**`. `@@` is
  printed with both signs. Two wordings of an assumption differ if an accent is stored differently,
  and that's an error.
- Very many assumptions are slow: 1,000 in one section over 5,000 lemmas took about 9 seconds.

## The proofs and tests in detail
The proofs hold for any notes. They cover five stages of the work, and each stage below says what's
left to the tests. A file such as src/linker_spec.stet holds the terms for what's proved of
src/linker.stet.

**Comments** (src/visible.stet). A line of prose is proved to keep all that's outside its comments,
with a space for each comment and nothing from inside it, however many lines it spans. These are
only tested: the error for a comment that's never closed, telling prose from code, finding where
list items end, joining lines into paragraphs, and finding the headings and their levels. So where a
section begins and ends isn't proved.

**Marks** (src/words.stet, src/marks.stet). Every mark has to be read, once and in order, but only a
part of that is proved. A line that has one of the eleven words after a single @ gives at least one
mark of that kind, or else there's an error. No line gives a mark whose whole word isn't written
there. Any other word after a single @, in any script, gives an error, unless it's in a mail
address.

These are only tested:
- that every mark is kept when a line has several of one kind, such as two `@cite` marks
- that the marks of all the paragraphs and files are gathered once each, and in order
- reading names, wording, sources, line numbers and the parts of a `@satisfies` (src/reader.stet,
  src/contents.stet)
- leaving out a quote's margin (src/quotes.stet), and the warning for a mark in a comment
- seeing that a proof is empty, and finding a TODO or another slip of the pen (src/openings.stet,
  src/slips.stet)
- that `@@`, `@2` and a mail address are prose, and that a word after `@@@` is read

**From marks to results** (src/facts.stet, src/faithful.stet). This is proved of the marks that were
read, unless there's an error:
- Every mark is in a place where it counts, every proof ends, and no two things share a name.
- A result cites just what its proof names by `@cite` or as evidence. A `@see`, or a `@cite`
  outside a proof, adds nothing.
- It has a gap for each `@gap`, for each TODO, TBD or FIXME that was found in its proof, for each
  name that it cites and that's stated nowhere, and for a proof that's missing or was seen to be
  empty. It has no others. A known result has no proof, and gets no gap for that.
- It makes just the assumptions of the sections around its statement and its proof, and those that
  it cites. It makes just the claims of its own `@satisfies` marks, each for the result that it
  names, if any. A claim for something that isn't a result is left out.
- It's shelved just when a `@shelved` names it, and those name only theorems and lemmas.
- If it isn't shelved, there's a warning at the line of each mark by which it cites a shelved result
  (src/notes.stet).

That well-formed notes get no error is only tested, and so are the errors for a second proof or a
second wording, those for a proof of the wrong result, a lost citation or a misused `for`
(src/doubts.stet), what that warning says and that nothing else gets it, the other warnings, and
that an assumption keeps its wording.

**Findings** (src/findings.stet).
- A shelved result has no entry, and every other theorem gets one with a label. It's incomplete
  exactly when it depends on a gap or a circular argument. Otherwise it's conditional if an
  assumption reaches it, and complete if none does. That holds with or without `--trust`. Here and
  below, what a result depends on includes what's shelved.
- Each assumption that's listed comes with a chain of real citations, which leads to a result that
  makes it, and along which no claim stops it. Every assumption that has such a chain is listed.
- Each result with gaps, and each circular argument, that a result depends on is listed under it
  once, and no other is. So an incomplete result always has one. The result that it's said to
  come through is really cited, and really leads there.
- A circular argument is just a set of results that all depend on each other, and each result that
  depends on itself is in exactly one.
- The ranking has each unfinished lemma once, in the right order, with the exact numbers of other
  theorems and lemmas that depend on it. Shelved results are neither ranked nor counted.
- A result lists exactly the known results that it depends on, once each and in order. With
  `--trust` it then lists, once each, exactly the used claims of its own proof and of all that it
  depends on. Each has just the results that it covers and that have the assumption, once each. What
  they're said to come through is really cited, and really leads there (src/trust_spec.stet).
- With `--trust`, each assumption of anything that a result depends on is listed under that result,
  as assumed or in a claim.
- The table of what's taken on trust has each known result and used claim once, with the exact
  number of theorems that depend on it. Higher numbers come first, and then known results. Shelved
  theorems aren't counted, and a shelved result's claims are left out.

These are only tested: that chains and routes are the shortest, the order of a result's assumptions,
gaps and circles, that results and claims are kept in the order of the notes, the order of the
results that a claim covers, that no assumption is listed twice, and the chain that's shown for a
circle.

**Output** (src/report_spec.stet, src/main.stet).
- The report is proved to begin with each result's entry, just as it was worked out: its label, its
  statement, each assumption with every link of its chain, and each gap, circular argument, known
  result and claim. Only control characters are changed on the way.
- If any result is shelved, the report ends with the `Shelved:` line and then the summary. That line
  names just the shelved results, once each and in order.
- Once a report is out, the exit code is 1 if `--check` was given and a theorem that isn't shelved
  depends on a gap or a circular argument, and otherwise 0. Notes that have an error get no report,
  and nor does `--check` on notes with no theorem, or only shelved ones. A run on notes that ends
  without a whole report exits with 2 or more.

These are only tested:
- how the list of circles, the two tables and the summary are printed, and which circles are left
  out as shelved
- reading the files and the options, and passing `--lemmas` and `--trust` on to the report
- that `--trust` does no more than add lines
- that shelving changes no other entry, and that notes which shelve nothing get no `Shelved:` line
- the messages, and whether a failed run exits with 2 or 3

**The tests** have examples for each stage. They also run the whole program on random notes, and
check every printed line and the exit code against a slow model and against the lines of the notes
(src/model.tests, src/report.tests), with and without results shelved. Other random notes test that
a comment reads as a space, changes no finding, moves no line number, and gets a warning just when
it holds a mark. Others test that the headings are found among lists, quotes, code and front matter,
that a block ends with any list item or quote around it, that putting notes in a quote changes no
mark, and that no punctuation passes for an argument. Each slip of the pen is written in many
settings, along with prose that only looks like it. A script runs chains and circles of 100,000
lemmas, and as many slips, known results, shelved results, list items and quotes, which take about a
second each at most.
