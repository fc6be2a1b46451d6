import ./findings { trace_theory }
import ./sketches { Sketch, theory_of }

// For each result, whether it rests on no gap and no circle.
fn soundness_of(theory: Theory) -> List<Bool> {
  trace_theory(theory, includes_lemmas: true).results.map(each => each.label != :incomplete)
}

test "a result is sound when all that it cites is, in whatever order they're stated" {
  diamond = [Sketch { cites: [1, 2] }, Sketch { cites: [3] }, Sketch { cites: [3, 3] }, Sketch {}]
  expect soundness_of(theory_of(diamond)) == [true, true, true, true]
  expect soundness_of(theory_of([])).is_empty()
}

test "a gap spoils what depends on it, and nothing else" {
  sketches = [
    Sketch { cites: [1] },
    Sketch { cites: [2, 3] },
    Sketch { has_gap: true, cites: [3] },
    Sketch {},
  ]
  expect soundness_of(theory_of(sketches)) == [false, false, false, true]
}

test "a circle spoils its members and what depends on them" {
  sketches = [Sketch { cites: [1] }, Sketch { cites: [2] }, Sketch { cites: [1, 3] }, Sketch {}]
  expect soundness_of(theory_of(sketches)) == [false, false, false, true]
  expect soundness_of(theory_of([Sketch { cites: [0] }])) == [false]
}
