// Builds small theories for tests.
import ./place { Place }
import ./theory { Assumption, Citation, Claim, Gap, Premise, Result, Theory }

pub data Sketch {
  is_theorem: Bool = false,
  cites: List<Size> = [],
  assumes: List<Size> = [],
  satisfies: List<Size> = [],
  target: Size? = none,  // What its claims are for.
  has_gap: Bool = false,
}

// The theory has a result for each sketch, and two assumptions.
pub fn theory_of(sketches: [Sketch]) -> Theory {
  var results = List<Result>(), citations = List<Citation>(), claims = List<Claim>()
  for id, sketch in sketches {
    place = Place { file: 0, line: id + 1 }
    results.push(Result {
      name: "result{id}",
      kind: if sketch.is_theorem { :theorem } else { :lemma },
      statement: "",
      place,
      premises: sketch.assumes.map(assumption => Premise { assumption, source: :section, place }),
      gaps: if sketch.has_gap { [Gap { reason: :no_proof, place }] } else { [] },
    })

    for to in sketch.cites { citations.push(Citation { from: id, to, place }) }
    for assumption in sketch.satisfies {
      claims.push(Claim { from: id, assumption, to: sketch.target, shown_evidence: [], place })
    }
  }

  assumptions = ["first", "second"].map(name => Assumption { name, wording: "" })
  Theory(results, assumptions, citations, claims)
}
