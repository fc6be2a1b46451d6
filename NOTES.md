# Notes

There are no open questions about the spec.

## Rules that must always hold
README.md gives the limits of rules 8 to 11, under "Slips of the pen" and "Code in a list".

1. A result is never labeled complete, or conditional, while it depends on a gap or a circular
   argument. A TODO, TBD or FIXME in a proof is a gap, and so is a proof that's commented out or
   holds nothing but comments.
2. No label is worse than it has to be, and `--check` exits with 1 just when a theorem that isn't
   shelved is incomplete. It never passes on notes that state no theorem, or only shelved ones.
3. No assumption is lost. It's carried along every citation until a claim covers that citation, and
   a result that's labeled complete has none left. With `--trust`, each assumption of any result
   that a theorem depends on appears under the theorem, as assumed or in a claim.
4. Every assumption that's reported comes with a real chain of citations that explains it, and that
   no claim stops.
5. A theorem lists every gap and circular argument that it rests on, and exactly the known results
   that it depends on. The ranking counts each result that depends on a lemma exactly once, unless
   that result is shelved. A known result has no proof and no gap, and is never ranked as
   unfinished.
6. A reference in commentary creates no dependency and no gap. What's written inside a comment never
   changes a label, an assumption, a gap or the ranking.
7. No mark is quietly skipped. Outside comments and mail addresses, an `@word` in any script is
   exactly one of the eleven marks or is an error, and a mark that's malformed or out of place is
   reported. In a comment only the eleven marks are looked for, and none is skipped without a
   warning.
8. A proof that names no result, and begins with `of` or with another result's name in brackets or
   in a `@see`, never proves the last one that was stated.
9. No assumption or other result that a proof names by TeX's `\cite` or `\ref`, or in second braces
   after a `@cite`, is quietly left out. A mark in that proof names it too, or there's an error.
10. Outside proofs and code, an underline that's straight under text starts a section or is
    reported, unless the line above holds a `@qed`.
11. A code block in a list item never hides a heading that comes after the item.
12. `--trust` only adds lines. It never changes a label or the exit code.
13. Shelving is never silent. Each shelved result is named in the `Shelved:` line, and no result
    that isn't shelved cites one without a warning.

## Other rules

### Files and messages
- Files must be UTF-8, with lines that end in LF or CR LF. Control characters are printed as U+FFFD.
- An error stops the report, since it could change what a theorem rests on. A warning doesn't.
  Errors in names are reported only once the marks themselves are in order.

### Marks
- A mark's word and brace with no @, as in `cite{a}`, is an error. A bare `gap` and `@ gap` are
  prose.
- Any dash but the ASCII `-` ends a mark's word, and so does a combining accent.
- A mail address has an ASCII letter or digit before its @, and a dot in its domain, so `xs@ys` and
  `josé@école.fr` are errors. One of the eleven words is a mark even there, as in `ann@gap.example`,
  though `ann@gap-free.example` is only an address.
- A mark's braces close within its paragraph. Marks inside a gap's description still count.

### Names
- Results and assumptions share one set of names across all the files. A name is case-sensitive,
  can't end in a colon, and has no space, comma, brace or @.
- It's an error to use a name twice, to word one assumption in two ways, to prove a result twice,
  or to satisfy something that isn't an assumption.
- An unknown name in commentary gets a warning.

### Proofs
- A proof ends in its own file, and holds no heading, statement, `@assume`, `@shelved` or other
  proof.
- A proof has to name its result if a heading comes between them.
- `{l}` after a tab or a line break names the proof's result, as it does after a space. So a proof
  whose text begins with a set such as `{x}` needs `@proof.` or `@proof{name}` before it.
- A proof is empty if it has no letter, digit or @ outside its comments, in any script. So
  `@proof ... @qed` is a gap.

### Assumptions
- An assumption also covers the results that stand above it in its section.
- An `@assume` above the first heading covers its whole file, and never another file.
- A proof that cites an assumption takes it on, even from outside its section.

### Claims
- A proof can't satisfy an assumption of its own section. It was free to use the assumption, so
  the result keeps it, and the claim gets a warning. The claim is still listed if it's used.
- In a `@satisfies`, a bare name after evidence is more evidence, so `{a by x, b}` takes on the
  assumption `b`. In `{a for l by x, b}`, `b` is evidence too, unless it's an assumption. Then it's
  an item that lacks its `for`, which is an error.
- The name after `for` may be cited before or after the claim, but not just as evidence. If it's
  cited and is an assumption or is stated nowhere, the claim covers nothing.
- A claim that's written twice is two claims.
- Claims are listed in the order of their marks, wherever their results are stated. A claim's
  covered results are in the order of their first `@cite`.
- Evidence is shown as it's written, with commas between the names. In `{a, b by x}`, `--trust`
  shows `x` for both claims. In `{a for l, b for m by x}` it's shown only for `b`.

### Slips of the pen
- A known result is a result here too, so `\cite{k}` or `@proof (k)` can be an error.
- The brackets that a proof begins with may be in a later paragraph, and may have spaces around the
  name. They're passed over if another of the same kind opens inside them before the first word.
- A lost citation is reported at the line of its opening brace, even in code or in a gap's
  description. Braces that don't close in their paragraph hold no name.
- A TODO counts in code, in TeX's braces and next to an underscore. The letters and digits that it
  mustn't touch are those of any script.
- For the warning about an underline, a list item, a quote and an HTML tag are text, and a heading,
  a rule and a fence aren't. `@@qed`, or a `@qed` in a comment, doesn't stop the warning.

### Headings
- A heading is a line that begins with one to six #, or a one-line title with no @ in it that's
  underlined, from the first column, with three or more = or -. There are none inside a fenced
  block.
- A fence, a rule, a quote, a line with a bullet or a lone HTML tag is no title. Dashes under a
  line that's numbered, indented by two or more, or straight after a rule are an error, since they
  could be a rule or an underline.
- HTML is prose, even `<pre>`. So a `# comment` inside `<pre>` starts a section.
- YAML front matter has no headings, though its marks count. It runs from a `---` at the top of a
  file, with no blank line under it, to the next `---` or `...`, if all of it looks like YAML.

### Code, lists and quotes
- A fenced block has to be closed before its file or a quote around it ends, and before any line
  that isn't blank and is indented four or more columns less than its opening fence. A fence that's
  indented four columns further than the opening one is only code.
- A list item's text begins at the first thing after its marker, even a comment. If there's nothing,
  it begins one column past the marker. A line of nothing but comments ends no item outside a quote.
- A line with a comment after its quote's margin isn't "nothing but" that margin, so it ends no
  paragraph. A line that has fewer `>` than the mark's, and nothing else, does end it.
- A `{l}` that's after a margin on the line below a `@proof` doesn't name the proof's result. If `l`
  is another result, that's the error for a proof of the wrong result.
- Where a name wraps inside TeX's braces, or in the brackets that a proof begins with, every `>`
  that begins a later line is margin, even if the first line isn't quoted.

### Comments
- No comment opens straight after any backtick, even a closing one. One may open on a fence's
  opening line.
- A comment's `-->` can't share the dashes of its `<!--`, so `<!-->` only opens one.
- A line of nothing but comments is passed over, even between a title and its underline. The text
  on either side of a comment of several lines is read as one line.
- In a comment, `cite{a}` is a malformed mark and gets the warning. So does `@proof-sketch`, since a
  word there has only ASCII letters. `@todo`, `@cte{a}` and `@@cite` are none of the eleven marks,
  and get none.

### Shelving
- Only the results that a `@shelved` names are shelved. A lemma or a known result that only they
  cite keeps its row, with counts of 0. A result that depends on one by way of a shelved result
  still counts for it.
- A circular argument is listed whole, with its shelved members, if any member isn't shelved.
- A proof that names the same shelved result twice on one line gets one warning for it.

### The report
- Results are printed in the order of the notes, which also breaks ties in the ranking.
- Each assumption is explained by one shortest chain. A gap, a circle, a known result or a claim
  that isn't cited directly is shown with just the first citation that leads to it.
- Results that all depend on each other are reported as one circular argument, named after the
  first of them, with a shortest circle through it.
- A lemma is unfinished if it has work of its own to do: a gap, no proof, or a part in a circular
  argument. A lemma that only cites one of those isn't ranked.
- How much depends on a lemma is the number of theorems that rest on it, however indirectly, and
  then the number of other lemmas.
