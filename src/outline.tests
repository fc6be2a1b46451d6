import ./marks { find_marks }

fn read(text: Str) -> (Outline, List<Text>) {
  var problems = Problems()
  outline = Outline.of(find_marks(0, text, edit problems), edit problems)
  (outline, problems.list.map(each => "{each.place.line}: {each.message}"))
}

fn errors_in(text: Str) -> List<Text> { read(text).1 }

test "a section lasts until a heading of its own level or a higher one" {
  (outline, _) = read("# a\n### b\n## c\n### d\n# e")
  expect outline.sections.map(section => section.parent) == [none, 0, 1, 1, 3, 0]
  expect outline.enclosing(4) == [4, 3, 1, 0]
}

test "a proof is of the last statement, unless it names another" {
  (outline, errors) = read(`@lemma{a} @lemma{b} @proof x @qed @proof{a} x @qed`)
  expect errors.is_empty() and outline.proofs.map(proof => proof.subject) == ["b", "a"]
}

test "only a @cite inside a proof is a citation" {
  (outline, _) = read(`@cite{a} @lemma{l} @cite{b} @proof @cite{c} @see{d} @qed @cite{e}`)
  expect outline.proofs[0].cited.map(each => each.name) == ["c"]
  expect outline.mentions.map(each => each.name) == ["a", "b", "d", "e"]
}

test "an empty proof has a gap" {
  (outline, _) = read(`@lemma{a} @proof @qed`)
  expect outline.proofs[0].gaps.map(gap => gap.reason) == [:empty_proof]
}

test errors_in {
  `@proof{a} x`             => ["1: this proof has no @qed"]
  `@qed`                    => ["1: this @qed ends no proof"]
  `@lemma{a} @gap`          => ["1: @gap belongs in a proof"]
  `@lemma{a} @satisfies{b}` => ["1: @satisfies belongs in a proof"]
}

test "a proof can't hold another part of the notes" {
  part =
    each("# Next", `@lemma{b}`, `@known{b: B}`, `@assume{b}`, `@shelved{b}`, `@proof{b} x @qed`)
  expect errors_in("@proof\{a} x\n{part}")
    == ["2: the proof that begins on line 1 needs a @qed before this"]
}

test "a proof under a new heading has to name its result" {
  [error] =
    errors_in("@lemma\{a}\n# Proof of the main theorem\n@proof x @qed") else panic("one error")
  expect error.starts_with("3: say what this proves")
}
