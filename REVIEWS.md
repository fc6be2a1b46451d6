# Reviews

## 2027-01-09, of commit 4ae7551
Two bugs, both in reading the notes. None was found in shelving, tracing or ranking.

### Bugs, worst first
**1. A proof goes to the wrong result if the name in its brackets is set as code.**

    @lemma{l} L.
    @theorem{t} T.
    @proof (`l`) By counting. @qed

- Right answer: the error at line 3 that says to write `@proof{name}`, and exit code 2. The proof
  begins with nothing but punctuation and another result's name in round brackets, so by rule 10 in
  NOTES.md it never proves `t`. README.md's limits for that rule don't include this, and
  `` `(l)` `` and `[[l]]` do get the error.
- What it did: `theorem t (n.md:2): complete`, with no message, and `--check` exits with 0. Nobody
  proved `t`. `(*l*)` and `($l$)` do the same.

**2. Where a line wraps inside a Markdown quote, its `>` is read as text.**

    > @theorem{t} Every queue holds
    > 2 items at most.

    @proof By counting. @qed

- Right answer: the statement `Every queue holds 2 items at most.` The `>` is the quote's margin,
  which no reader sees, and in mathematics it reads as "greater than".
- What it did: it printed `Every queue holds > 2 items at most.`, with no message.

It happens inside a mark's braces too. Here `a` and `b` are proved lemmas, and `t` was just stated:

    >@proof By @cite{a,
    >b}. @qed

- Right answer: `t` is complete, as it is without the quote. A `\cite` that wraps in a quote is
  already read as naming `b`.
- What it did: `t` is incomplete, as `it cites >b, which is stated nowhere`, and `--check` exits
  with 1. With a space after each `>` there's no report, but the error `"> b" isn't a name`.
  Likewise an `@assume` that wraps in a quote is `worded differently` from the same words elsewhere.

### For the owner to decide
Each was seen. Most are limits that README.md or NOTES.md gives, but could still hurt.
- **Should a live theorem be allowed to cite a shelved result?** It gets no message. Its entry lists
  the shelved gap, circle or claim, but the tables leave them out. So the one lemma that blocks
  every theorem may be unranked, a circle may be named with its chain shown nowhere, and a complete
  theorem may rest on a claim that has no row under "Taken on trust".
- **Should an example in code shelve a theorem?** ``If it fails, write `@shelved{t}`.`` shelves `t`,
  so `--check` passes if the other theorems are sound. Only the `Shelved:` line shows it.
- **Is the error for `ann@shelved.example` wanted?** The ticket says that notes which shelve nothing
  keep their report. This one is already a question in NOTES.md.
- **These proofs make a theorem complete, with no message:** `\todo{x}`, `$\square$`, `&nbsp;`, an
  empty fenced block that names its language, and `这里TODO`, as Chinese is written without spaces.
  So does a proof that's withdrawn by TeX's `%`, or by a `<!--` straight after a closing backtick.
- **These references to an unproved `l` are lost, with no message:** `\citep{l}`, `\cite[p]{l}`,
  `\ref*{l}`, `cite {l}`, and a `\cite{x,%` with `l}` on the next line.
- **A `<!--` in the middle of inline code hides all up to the next `-->`,** such as the arrow in
  `A --> B`. A TODO between them vanishes with no warning, and the theorem is complete.
- **Text that looks like a heading ends an assumption,** and the theorems below it are complete,
  with no message. That goes for an inference rule (`P   Q` over `-----`) in a `##` section, and for
  a line that begins with `# ` inside `$$` or `<pre>`. A title with an @ in it can lose one too,
  with a warning, and `--check` passes.
- **A byte order mark hides a heading in joined files.** Say that a.md ends in a `##` section, and
  b.md is a byte order mark, `# Finite`, an `@assume`, `## Runs` and a proved theorem. Given both
  files, the theorem is conditional. Given `cat a.md b.md`, it's complete, with no message.
- **Should `@@` be printed as one @?** The statement `xs @@ ys` is printed with both.

### What was tried
- 5,000 random sets of notes against a model written for this review, with sections, deferred
  proofs, circles, claims, evidence, known results and shelving. Labels, assumptions, the ranking,
  the summary, the `Shelved:` line and `--check` all agreed. Shelving changed no other entry, and
  `--trust` only added lines.
- 40,000 random jumbles of marks, Markdown and odd characters. None panicked or hung.
- By hand: the edges of `@shelved`, prose that looks like marks or headings, line endings, one file
  twice through a link, a folder, bad UTF-8, closed and full streams, and a report piped back in.
- Size: each case in test/large.py took 1.2 s or less. A chain of 20,000 lemmas with a gap in each
  took 8 s, even with all of them shelved, and 20,000 sections with an assumption each took 4 s.
- What README.md calls proved, against the claims. In a scratch copy, `read_marks` still proved when
  it dropped a second `@cite` on a line, and `without_comments` when a comment that never closes
  was only a warning. The program has neither fault, but the claims would allow them.

## 2027-01-09, second review, of commit d1185cd
The code is the same as in the review above, so its two bugs are still open. Here are four more, all
in reading the notes. In the first three a theorem is wrongly complete, there's no message, and
`--check` exits with 0.

### Bugs, worst first
**1. A fenced block that's left open in a list item hides the headings after the list.**

    ## Setup
    - Build it:
      ```
      make

    # Finite systems
    @assume{finite}
    ```python
    step()
    ```
    ## Runs
    @theorem{t} T.
    @proof By counting. @qed

- Right answer: an error at line 3, and exit code 2. NOTES.md says that a block in a list item "has
  to be closed before that ends". It does get that error if the fence is on the bullet's own line,
  or is indented by four. Markdown ends the block with the item, so a reader sees nothing wrong, and
  sees `t` under "Finite systems". With the block closed, `t` is conditional.
- What it did: `theorem t (n.md:12): complete`, so `finite` is lost. An item that begins with `1.`
  does the same. And a `<!-- @proof Wrong. @qed -->` between the two blocks proves its theorem.

**2. A misspelled `@proof` with a hyphen, an underscore or a digit proves the wrong result.**

    @lemma{l} L.
    @theorem{t} T.
    @proof-sketch{l} By counting. @qed

- Right answer: an error at line 3, and exit code 2, as `@proofsketch{l}` gets. By rule 6 in
  NOTES.md, a mark that's misspelled or malformed is reported. The writer named `l`, and not `t`.
- What it did: `t` is complete, and `l` has no proof. `@proof_sketch{l}`, `@proof_for{l}` and
  `@proof2{l}` do the same. `@proof-omitted @qed` makes its theorem complete too.

**3. An `@word` is quietly skipped if its first letter isn't ASCII.** The `с` here is the Cyrillic
one, U+0441, which looks like a `c` and is on the same key.

    @lemma{l} L.
    @theorem{t} T.
    @proof By @сite{l}. @qed

- Right answer: an error at line 3, and exit code 2, as `@cité{l}` and `@ctie{l}` get. README.md
  says that any other `@word` is an error, and rule 6 that a misspelled mark is never skipped.
- What it did: `t` is complete, though `l` has no proof. So it is with a mark that's written in
  another language, as in `@引用{l}` or `@écart`. An `@assume{finite}` that begins with a Cyrillic
  `а` loses its assumption.

**4. A statement in a list takes in the next item's number or bullet.**

    1. @theorem{a} The queue holds at most 1
    2. @theorem{b} B.

- Right answer: the statement `The queue holds at most 1`. The wording is the rest of the paragraph,
  which ends with its item. Like the `>` in the review above, the `2.` is only a margin.
- What it did: it printed `The queue holds at most 1 2.` With bullets, `x = y` is printed as
  `x = y -`. A next item that has no mark is taken in whole. No label changes.

### For the owner to decide
Each was seen, with no message unless one is named. None is in the list above.
- **Should two assumptions in one mark be an error?** `@assume{finite}{fair}` and
  `@assume{finite: few states, fair: all get a turn}` make only `finite`. So a theorem that
  satisfies `finite` is complete. Likewise `@satisfies{a by y}{x}` drops an unproved `x`, though
  `@cite{y}{x}` is an error.
- **Should a link to an unproved lemma count as a lost citation?** `By Lemma [l](#l)` and `[[l]]`
  leave the theorem complete. So do `@{l}`, `Cite{l}` and `@**cite**{l}`.
- **Should these withdraw a proof?** One that's struck out by `~~`, or hidden in `[//]: # (…)`,
  still makes its theorem complete.
- **Is a numbered outline with no words an empty proof?** One of nothing but `1.` and `2.` is
  complete, since a digit is an argument.
- **Should a comment be passed over between text and `---`?** NOTES.md says so, but Markdown shows a
  rule there. The text becomes a title, so the assumption of a `##` section ends, and the theorem
  below it is complete.
- **Should a heading that's nearly right get a warning?** One with a no-break space after its `#`,
  or a form feed before it, is prose. Its `@assume` then joins the `##` section above and ends at
  the next `##`, whose theorem is complete.
- **Should a file in UTF-16 with no byte order mark be refused?** If its text is ASCII, it's read as
  having no marks. So `--check` passes on the other files, whatever its theorems lack.
- **Should an accent be the same in wording however it's stored, as it is in names?** Two `@assume`
  marks that say `Gödel`, one with a combining accent, get the error `worded differently`.

### What was tried
- 4,000 random sets of notes in three files, against a new model of the lines that the review above
  doesn't list as checked: each link of each chain, `through`, known results, claims, the circles
  and the trust table. The notes had deferred proofs, comments of several lines, CR LF, byte order
  marks and shelving. Every place was right, and every chain, route and circle was a shortest one.
- By hand: fences and statements in lists, marks that are nearly right, and the command line, with
  `-`, `--`, misspelled options, pipes as files, a broken link and odd bytes in file names.
- Size: 100,000 separate circles, 100,000 errors, 10,000 files and a line of 40 MB each took under a
  second. Very many assumptions in one section are slow: with 5,000 lemmas, 300 took 1.4 s and 1,000
  took 13 s. One `@assume` repeated before each of 20,000 lemmas took 12 s.
- What README.md calls proved wasn't checked again, as the issue asked.
