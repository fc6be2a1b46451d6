# Reviews

## 2027-01-09, of commit 4ae7551
Two bugs, both in reading the notes. None was found in shelving, tracing or ranking.

### Bugs, worst first
**1. A proof goes to the wrong result if the name in its brackets is set as code.**

    @lemma{l} L.
    @theorem{t} T.
    @proof (`l`) By counting. @qed

- Right answer: the error at line 3 that says to write `@proof{name}`, and exit code 2. The proof
  begins with nothing but punctuation and another result's name in round brackets, so by rule 10 in
  NOTES.md it never proves `t`. README.md's limits for that rule don't include this, and
  `` `(l)` `` and `[[l]]` do get the error.
- What it did: `theorem t (n.md:2): complete`, with no message, and `--check` exits with 0. Nobody
  proved `t`. `(*l*)` and `($l$)` do the same.

**2. Where a line wraps inside a Markdown quote, its `>` is read as text.**

    > @theorem{t} Every queue holds
    > 2 items at most.

    @proof By counting. @qed

- Right answer: the statement `Every queue holds 2 items at most.` The `>` is the quote's margin,
  which no reader sees, and in mathematics it reads as "greater than".
- What it did: it printed `Every queue holds > 2 items at most.`, with no message.

It happens inside a mark's braces too. Here `a` and `b` are proved lemmas, and `t` was just stated:

    >@proof By @cite{a,
    >b}. @qed

- Right answer: `t` is complete, as it is without the quote. A `\cite` that wraps in a quote is
  already read as naming `b`.
- What it did: `t` is incomplete, as `it cites >b, which is stated nowhere`, and `--check` exits
  with 1. With a space after each `>` there's no report, but the error `"> b" isn't a name`.
  Likewise an `@assume` that wraps in a quote is `worded differently` from the same words elsewhere.

### For the owner to decide
Each was seen. Most are limits that README.md or NOTES.md gives, but could still hurt.
- **Should a live theorem be allowed to cite a shelved result?** It gets no message. Its entry lists
  the shelved gap, circle or claim, but the tables leave them out. So the one lemma that blocks
  every theorem may be unranked, a circle may be named with its chain shown nowhere, and a complete
  theorem may rest on a claim that has no row under "Taken on trust".
- **Should an example in code shelve a theorem?** ``If it fails, write `@shelved{t}`.`` shelves `t`,
  so `--check` passes if the other theorems are sound. Only the `Shelved:` line shows it.
- **Is the error for `ann@shelved.example` wanted?** The ticket says that notes which shelve nothing
  keep their report. This one is already a question in NOTES.md.
- **These proofs make a theorem complete, with no message:** `\todo{x}`, `$\square$`, `&nbsp;`, an
  empty fenced block that names its language, and `这里TODO`, as Chinese is written without spaces.
  So does a proof that's withdrawn by TeX's `%`, or by a `<!--` straight after a closing backtick.
- **These references to an unproved `l` are lost, with no message:** `\citep{l}`, `\cite[p]{l}`,
  `\ref*{l}`, `cite {l}`, and a `\cite{x,%` with `l}` on the next line.
- **A `<!--` in the middle of inline code hides all up to the next `-->`,** such as the arrow in
  `A --> B`. A TODO between them vanishes with no warning, and the theorem is complete.
- **Text that looks like a heading ends an assumption,** and the theorems below it are complete,
  with no message. That goes for an inference rule (`P   Q` over `-----`) in a `##` section, and for
  a line that begins with `# ` inside `$$` or `<pre>`. A title with an @ in it can lose one too,
  with a warning, and `--check` passes.
- **A byte order mark hides a heading in joined files.** Say that a.md ends in a `##` section, and
  b.md is a byte order mark, `# Finite`, an `@assume`, `## Runs` and a proved theorem. Given both
  files, the theorem is conditional. Given `cat a.md b.md`, it's complete, with no message.
- **Should `@@` be printed as one @?** The statement `xs @@ ys` is printed with both.

### What was tried
- 5,000 random sets of notes against a model written for this review, with sections, deferred
  proofs, circles, claims, evidence, known results and shelving. Labels, assumptions, the ranking,
  the summary, the `Shelved:` line and `--check` all agreed. Shelving changed no other entry, and
  `--trust` only added lines.
- 40,000 random jumbles of marks, Markdown and odd characters. None panicked or hung.
- By hand: the edges of `@shelved`, prose that looks like marks or headings, line endings, one file
  twice through a link, a folder, bad UTF-8, closed and full streams, and a report piped back in.
- Size: each case in test/large.py took 1.2 s or less. A chain of 20,000 lemmas with a gap in each
  took 8 s, even with all of them shelved, and 20,000 sections with an assumption each took 4 s.
- What README.md calls proved, against the claims. In a scratch copy, `read_marks` still proved when
  it dropped a second `@cite` on a line, and `without_comments` when a comment that never closes
  was only a warning. The program has neither fault, but the claims would allow them.
