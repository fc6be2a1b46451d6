# assumes

Follows marked statements and citations through mathematical notes, and shows which assumptions
and unfinished arguments each theorem rests on. SPEC.md has the brief.
