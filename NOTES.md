# Notes

## Open questions about the spec
- **Does an assumption cover results that stand above it in its section?** It does here, and it
  covers subsections too. Reporting one assumption too many is safer than hiding one.
- **Can a proof satisfy an assumption of its own section?** Not here. The proof was free to use
  the assumption, so the result keeps it, and the claim gets a warning.
- **Is a result with assumptions but no gaps complete?** It's labeled `conditional`. `complete`
  is kept for a result that rests on nothing at all.
- **Which lemmas are unfinished?** Those with work of their own to do: a gap, no proof, or a part
  in a circular argument. A lemma that only cites one of those isn't ranked.
- **How much depends on a lemma?** The number of theorems that rest on it, however indirectly,
  and then the number of other lemmas.

## Rules that must always hold
1. A result is never labeled complete, or conditional, while it depends on a gap or a circular
   argument.
2. No assumption is lost. It's carried along every citation until a proof claims to satisfy it,
   and a result that's labeled complete has none left.
3. Every assumption that's reported comes with a real chain of citations that explains it.
4. A reference in commentary creates no dependency.
5. Every gap and circular argument that a theorem rests on is listed under it, and the ranking
   counts each result that depends on a lemma exactly once.
6. A mark that's misspelled, malformed or out of place is reported, and never quietly skipped.
