// Builds small theories for tests.
import ./place { Place }
import ./theory { Assumption, Citation, Gap, Premise, Result, Theory }

pub data Sketch {
  is_theorem: Bool = false,
  cites: List<Size> = [],
  assumes: List<Size> = [],
  satisfies: List<Size> = [],
  has_gap: Bool = false,
}

// The theory has a result for each sketch, and two assumptions.
pub fn theory_of(sketches: [Sketch]) -> Theory {
  var results = List<Result>(), citations = List<Citation>()
  for id, sketch in sketches {
    place = Place { file: 0, line: id + 1 }
    results.push(Result {
      name: "result{id}",
      kind: if sketch.is_theorem { :theorem } else { :lemma },
      statement: "",
      place,
      premises: sketch.assumes.map(assumption => Premise { assumption, source: :section, place }),
      satisfies: sketch.satisfies,
      gaps: if sketch.has_gap { [Gap { reason: :no_proof, place }] } else { [] },
    })

    for to in sketch.cites { citations.push(Citation { from: id, to, place }) }
  }

  Theory(results, ["first", "second"].map(name => Assumption { name, wording: "" }), citations)
}
