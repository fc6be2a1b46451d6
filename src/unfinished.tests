import ./circles { find_circles }
import ./sketches { Sketch, theory_of }

fn survey_of(sketches: [Sketch]) -> Survey {
  theory = theory_of(sketches)
  survey(theory, find_circles(theory), sketches.map(sketch => sketch.is_theorem))
}

fn ranking_of(sketches: [Sketch]) -> List<(Size, Int, Int)> {
  survey_of(sketches).ranking.map(each => (each.id, each.theorem_count, each.lemma_count))
}

test "a theorem gets each flaw below it once, with the citation that leads there" {
  sketches = [
    Sketch { is_theorem: true, has_gap: true, cites: [1, 2] },
    Sketch { cites: [3] },
    Sketch { cites: [3, 4] },
    Sketch { has_gap: true },
    Sketch { cites: [5] },
    Sketch { cites: [4] },
    Sketch { has_gap: true },
  ]
  expect survey_of(sketches).obstacles[0] == [
    Obstacle { flaw: :gaps_in(0), through: none },
    Obstacle { flaw: :gaps_in(3), through: 1 },
    Obstacle { flaw: :circle(0), through: 2 },
  ]
}

test "lemmas are ranked by theorems, then by lemmas, and then in the order of the notes" {
  sketches = [
    Sketch { has_gap: true },
    Sketch { has_gap: true, cites: [2] },
    Sketch { has_gap: true },
    Sketch { has_gap: true },
    Sketch { is_theorem: true, has_gap: true, cites: [3] },
  ]
  expect ranking_of(sketches) == [(3, 1, 0), (2, 0, 1), (0, 0, 0), (1, 0, 0)]
}

test "a result that depends on a lemma in two ways counts once" {
  sketches = [
    Sketch { is_theorem: true, cites: [1, 2, 2] },
    Sketch { cites: [2] },
    Sketch { has_gap: true },
  ]
  expect ranking_of(sketches) == [(2, 1, 1)]
}

test "each lemma in a circle is ranked once, and isn't its own dependent" {
  sketches = [
    Sketch { is_theorem: true, cites: [1] },
    Sketch { cites: [2], has_gap: true },
    Sketch { cites: [0] },
  ]
  expect ranking_of(sketches) == [(1, 1, 1), (2, 1, 1)]
  expect survey_of(sketches).ranking.all(each => each.is_circular)
}
