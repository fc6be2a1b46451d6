# assumes

Follows marked statements and citations through mathematical notes. It prints each theorem with
the assumptions, gaps and circular arguments that it rests on, and ranks the unfinished lemmas by
how much depends on them. It doesn't check the mathematics.

    stet build
    tmp/main examples/consensus.md

It reads any number of files as one set of notes, or standard input if there are none.
`--lemmas` shows every lemma as well, and `--check` exits with 1 if a theorem is incomplete.
Unreadable files and errors in the marks exit with 2, and lost output with 3.

## An example
Notes are plain text or Markdown. With this in notes.md:

    # Finite systems
    @assume{finite: There are finitely many states.}

    @lemma{repeats} Every run repeats a state.
    @proof By counting. @qed

    # Results
    @lemma{fair} Every process gets a turn.
    @proof @gap{the scheduler may starve one} @qed

    @theorem{live} Every request is answered.
    @proof Combine @cite{repeats} with @cite{fair}. @qed

    @theorem{clock} An 8-bit clock repeats a state.
    @proof It has 256 states, which @satisfies{finite}. Apply @cite{repeats}. @qed

`tmp/main notes.md` prints:

    theorem live (notes.md:11): incomplete
      > Every request is answered.
      assumes finite: There are finitely many states.
        notes.md:12: live cites repeats
        notes.md:2: repeats is in a section that assumes finite
      gap in fair (notes.md:9): the scheduler may starve one

    theorem clock (notes.md:14): complete
      > An 8-bit clock repeats a state.

    Unfinished lemmas, by how many results depend on them
      theorems  lemmas  unfinished lemma  stated at   why
             1       0  fair              notes.md:8  1 gap

    2 theorems: 1 complete, 0 conditional, 1 incomplete

A result is **incomplete** if it rests on a gap or a circular argument, **conditional** if it rests
only on assumptions, and **complete** if it rests on neither.

## The marks
| Mark | Meaning |
|-|-|
| `@theorem{name}`, `@lemma{name}` | States a result. The rest of the paragraph, up to its proof, is its wording. |
| `@proof` … `@qed` | Proves the last result that was stated. `@proof{name}` proves one from anywhere in the notes. |
| `@cite{a, b}` | In a proof, depends on those results. Anywhere else, even in a statement, it's commentary. |
| `@see{a, b}` | Is commentary, even in a proof. |
| `@gap`, `@gap{what's missing}` | In a proof, marks a missing argument. A missing or empty proof is a gap too, and so is citing a name that's stated nowhere. |
| `@assume{name: wording}` | Holds for every result that's stated or proved in this section or its subsections. `@assume{name}` makes the same assumption in another section. |
| `@satisfies{a, b}` | In a proof, claims that the assumptions are met, so that they aren't inherited from what it cites. |
| `@satisfies{a by lemma}` | The same, with a result as evidence. All that the evidence assumes is inherited, so this catches a lemma that assumes what it's cited to show. |

Markdown headings make the sections. Marks count everywhere outside comments, even in code, and
any other `@word` is an error, apart from a mail address. Write `@@` for an @ that starts no mark.
TeX's `\cite` is only prose. NOTES.md has the finer rules.

## Comments
- A comment runs from `<!--` to the next `-->` in its file, so comments don't nest. It may begin or
  end in the middle of a line, and may span paragraphs.
- A `<!--` inside a fenced block, or straight after a backtick, opens none. Any other does, even
  one that's further into `inline code`, or in code that's only indented. TeX's `%` is only prose.
- A comment reads as a space, and never ends a paragraph. Nothing in it is a mark, a heading,
  wording or an argument. So a result whose only proof is commented out, or holds nothing but
  comments, is incomplete. Line numbers stay those of the file.
- A comment that holds any of the nine marks, well formed or not, gets one warning, at the line
  where it opens. Other comments get none.
- A comment that's never closed is an error at the line where it opens, with exit code 2.

## What's proved, and what's tested
These are proved, for any results and citations that have been read from the notes:
- A result that's found complete or conditional depends on no gap and no circular argument.
- Each assumption that's found comes with a chain of real citations, which leads to a result that
  makes it, and along which no proof stops it with `@satisfies`.
- Every theorem gets a finding, and every assumption that has such a chain is in it. A complete
  result has none.

It's also proved that, as marks are sorted into proofs, a `@see` or a `@cite` outside a proof adds
nothing to any proof. That later steps make no dependency of one is only tested.

These are only tested, by examples and against a slow model on random notes:
- Finding the marks in prose, the reach of a section, and looking up names.
- That what's inside a comment changes no finding. Random notes also test that a comment reads as
  a space, moves no line number, and gets a warning just when it holds a mark.
- That a result is labeled incomplete or conditional only when it has to be.
- The lists of gaps and circular arguments, the ranking, and that each chain is a shortest one.

The report's text, the error messages and the exit codes are tested by examples alone. A script
runs chains and circles of 100,000 lemmas, which take under a second each.
