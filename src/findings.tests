import ./sketches { Sketch, theory_of }

const drafts: List<Sketch> = [
  Sketch { assumes: [0] },
  Sketch { has_gap: true, assumes: [0] },
  Sketch { is_theorem: true, cites: [0] },
  Sketch { is_theorem: true, cites: [0], satisfies: [0] },
  Sketch { is_theorem: true, cites: [1], satisfies: [0] },
]

test "satisfying an assumption completes a theorem, unless it rests on a gap" {
  findings = trace_theory(theory_of(drafts), includes_lemmas: false)
  expect findings.results.map(each => (each.id, each.label))
    == [(2, :conditional), (3, :complete), (4, :incomplete)]
  expect findings.results.map(each => each.assumptions.size) == [1, 0, 0]
  expect findings.results.map(each => each.obstacles.size) == [0, 0, 1]
}

test "lemmas get findings on request" {
  findings = trace_theory(theory_of(drafts), includes_lemmas: true)
  expect findings.results.map(each => each.label)
    == [:conditional, :incomplete, :conditional, :complete, :incomplete]
}
