import ./sketches { Sketch, theory_of }

const line: List<Sketch> = [
  Sketch { cites: [1] },
  Sketch { cites: [2] },
  Sketch { cites: [3] },
  Sketch {},
]

test "a search goes either way, and only along the citations that it's told to follow" {
  theory = theory_of(line)
  expect find_dependents(theory, [2]).keys() == [2, 1, 0]
  expect find_routes(theory, [1], :forward, _ => true).keys() == [1, 2, 3]
  expect find_routes(theory, [0], :forward, each => each.to != 2).keys() == [0, 1]
}
