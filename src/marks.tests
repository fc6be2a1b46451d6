pub fn marks_of(text: Str) -> List<Mark> {
  var problems = Problems()
  marks = find_marks(0, text, edit problems)
  expect problems.list.is_empty()
  marks.map(placed => placed.mark)
}

pub fn error_in(text: Str) -> Text {
  var problems = Problems()
  _ = find_marks(0, text, edit problems)
  problems.list.map(each => each.message).join("\n")
}

test "a statement's wording runs to the end of its paragraph, or to the next part" {
  expect marks_of(
    "@lemma\{a} Like\n  @see\{b}, but @proof Easy. @qed\n\n@theorem\{t:1} Yes.\n\nNo."
  )
    == [
      :statement(:lemma, "a", "Like @see\{b}, but"),
      :see(["b"]),
      :begin_proof(none, false),
      :end_proof,
      :statement(:theorem, "t:1", "Yes."),
    ]
}

test "a known result has a source, and is worded like a lemma" {
  expect marks_of("@lemma\{l} L. @known\{k:1: Knuth,\n \{TAOCP}: 2} It\nholds. @lemma\{m}") == [
    :statement(:lemma, "l", "L."),
    :statement(:known(`Knuth, {TAOCP}: 2`), "k:1", "It holds."),
    :statement(:lemma, "m", ""),
  ]
}

test "a @shelved ends a statement's wording" {
  expect marks_of(`@lemma{a} A. @shelved{a, b} We gave up.`)
    == [:statement(:lemma, "a", "A."), :shelved(["a", "b"])]
}

fn bare(name: Str) -> WrittenClaim { WrittenClaim { name } }

test marks_of {
  `\cite{knuth} excite{s} a gap`    => [:slip(:refers_to(["knuth"]))]
  `@cite{a, b}@satisfies {c}`       => [:cite(["a", "b"]), :satisfies([bare("c")], [])]
  `@assume{x:y: n is {1: 2}}`       => [:assume("x:y", `n is {1: 2}`)]
  `@assume{x} @proof{ x }`          => [:assume("x", ""), :begin_proof("x", false)]
  `@gap. @gap{a \{ b}`              => [:gap(""), :gap(`a \{ b`)]
  `@gap{adapt @cite{a}}`            => [:gap(`adapt @cite{a}`), :cite(["a"])]
  `## @theorem{t} Safety`           => [:heading(2), :statement(:theorem, "t", "Safety")]
  `@@cite{a} ann@example.org x @ y` => []
  `a gap, @ gap`                    => []
  "<pre>\n# a @gap\n</pre>"         => [:heading(1), :gap("")]
  `by@cite{a}, @@@qed`              => [:cite(["a"]), :end_proof]
  "@cite\{e\u{301}}"                => [:cite(["\u{e9}"])]
  "`so' by @cite\{a} and `so'"      => [:cite(["a"])]
}

test "a proof with nothing in it is empty" {
  text = each("@proof @qed", "@proof.\n@qed", "@proof\{a}\n\n\n  @qed")
  expect marks_of(text)[0] is :begin_proof(_, true)
  expect marks_of("@proof\n\nClear.\n\n@qed")[0] is :begin_proof(_, false)
}

test error_in {
  `by cite{a}`    => `cite{ needs an @ before it, or @@ if it's prose`
  `@cte{a}`       => "@cte isn't a mark; write @@cte if it's prose"
  `by@cte{a}`     => "@cte isn't a mark; write @@cte if it's prose"
  `@Gap`          => "@Gap isn't a mark; write @@Gap if it's prose"
  `Step 2@Gap.`   => "@Gap isn't a mark; write @@Gap if it's prose"
  `by@cte {a}`    => "@cte isn't a mark; write @@cte if it's prose"
  `@cite a`       => `@cite needs {…} after it`
  `@proof(a)`     => `@proof needs {…} after it`
  "@gap\{a\n\nb}" => `the { after @gap is never closed`
  `@cite{a,}`     => "a name is missing"
  `@known{: A}`   => "a name is missing"
  `known{k: A}`   => `known{ needs an @ before it, or @@ if it's prose`
  `@shelved a`    => `@shelved needs {…} after it`
  `@shelved{}`    => "a name is missing"
  `shelved{a}`    => `shelved{ needs an @ before it, or @@ if it's prose`
  `@lemma{}`      => "a name is missing"
}

test "a mark has the line of its @, even after a mark that spans lines" {
  var problems = Problems()
  marks = find_marks(3, "\n@cite\{a,\nb} and\n@gap", edit problems)
  expect marks.map(each => each.place) == [Place { file: 3, line: 2 }, Place { file: 3, line: 4 }]
}
