import ./sketches { Sketch, theory_of }

// For the first result, each assumption that it rests on and the results that its chain goes to.
fn first_rests_on(sketches: [Sketch]) -> List<(Size, List<Size>)> {
  lists = find_inherited(theory_of(sketches), sketches.map(_ => true))
  lists[0].map(each => (each.premise.assumption, each.chain.map(link => link.to)))
}

test "an assumption is carried onward, by a shortest chain" {
  sketches = [
    Sketch { cites: [1, 2], assumes: [1] },
    Sketch { cites: [2] },
    Sketch { cites: [3] },
    Sketch { assumes: [0, 1] },
  ]
  expect first_rests_on(sketches) == [(0, [2, 3]), (1, [])]
}

test "a proof that satisfies one assumption stops only that one" {
  sketches = [
    Sketch { cites: [1] },
    Sketch { cites: [2], satisfies: [0] },
    Sketch { assumes: [0, 1] },
  ]
  expect first_rests_on(sketches) == [(1, [1, 2])]
}

test "an assumption gets around the proof that satisfies it, if there's another way" {
  sketches = [
    Sketch { cites: [1, 2] },
    Sketch { cites: [4], satisfies: [0] },
    Sketch { cites: [3] },
    Sketch { cites: [4] },
    Sketch { assumes: [0] },
  ]
  expect first_rests_on(sketches) == [(0, [2, 3, 4])]
}

test "a claim for one citation stops no other, even one that leads to the same result" {
  rest = [Sketch { assumes: [0] }, Sketch { cites: [1] }]
  expect first_rests_on([Sketch { cites: [1], satisfies: [0], target: 1 }] + rest).is_empty()
  expect first_rests_on([Sketch { cites: [1, 2], satisfies: [0], target: 1 }] + rest)
    == [(0, [2, 1])]
}

test "a result can't satisfy its own premise" {
  expect first_rests_on([Sketch { assumes: [0], satisfies: [0] }]) == [(0, [])]
}

test "an assumption is carried around a circle" {
  sketches = [Sketch { cites: [0, 1] }, Sketch { cites: [0], assumes: [1] }]
  expect first_rests_on(sketches) == [(1, [1])]
}

test "a result that isn't wanted passes assumptions on, but gets no list" {
  theory = theory_of([Sketch { cites: [1] }, Sketch { cites: [2] }, Sketch { assumes: [0] }])
  expect find_inherited(theory, [true, false, false]).map(list => list.size) == [1, 0, 0]
}
