// What it is for a theory to be true to the marks that it was read from. This speaks only of marks
// and names, and of none of the steps in between.
part proofs/faithful

import ./chains { cites_only_sound, sound_has_no_gap }
import ./facts { Fact, encloses, levels_in, says }
import ./linker { Linked, holds_in, is_about, is_offered, matches_outline, names_premise }
import ./marks { Placed, WrittenClaim }
import ./names { Names }
import ./outline { Assumed, Outline, PlacedClaim, Reference }
import ./theory { Citation, Claim, Gap, Premise, Result, Theory }

pub spec fn is_faithful(theory: Theory, marks: [Placed]) -> Bool {
  has_names(theory, marks)
    and has_citations(theory, marks)
    and has_claims(theory, marks)
    and has_shelved(theory, marks)
    and every stated in theory.results {
      has_gaps(theory, marks, stated) and has_premises(theory, marks, stated)
    }
}

// Nobody is told to trust what isn't there. A result that isn't labeled incomplete is marked as
// known or has a proof in the notes, with no gap or TODO, and all that it cites is an assumption or
// another such result.
pub proof fn sound_results_are_proved(theory: Theory, marks: [Placed], id: Size) {
  require is_faithful(theory, marks), theory.is_sound(id)
  claim theory.results[id].kind is :known(_) or says(marks, :proves(theory.results[id].name))
  claim every gap: Gap { not says(marks, :lacks(theory.results[id].name, gap)) }
  claim every cited: Reference {
    if is_cited(marks, theory.results[id].name, cited) {
      (any each in theory.assumptions { each.name == cited.name })
        or any other, stated in theory.results {
          stated.name == cited.name and other != id and theory.is_sound(other)
        }
    }
  } by {
    prove not theory.results[id].gaps.has(Gap {
      reason: :unknown_citation(cited.name),
      place: cited.place,
    })

    prove every other, stated in theory.results {
      if stated.name == cited.name { other != id and theory.is_sound(other) }
    } by {
      is_evidence = says(marks, :cites(theory.results[id].name, cited, true))
      cites_only_sound(theory, Citation { from: id, to: other, place: cited.place, is_evidence })
    }
  }

  sound_has_no_gap(theory, id)
  prove not theory.results[id].gaps.has(Gap { reason: :no_proof, place: theory.results[id].place })
}

// The results and assumptions are those that are marked, no two share a name, and only theorems and
// lemmas are proved or shelved.
pub spec fn has_names(theory: Theory, marks: [Placed]) -> Bool {
  (every fact: Fact {
    if says(marks, fact) {
      match fact {
        :states(_, _, _, _) => any stated in theory.results { fact == statement_of(stated) }
        :proves(subject) | :shelves(subject) => any stated in theory.results {
          stated.name == subject and stated.kind is not :known(_)
        }
        :assumes(_, assumed) => any each in theory.assumptions { each.name == assumed.name }
        else => true
      }
    }
  })
    and (every stated in theory.results {
      says(marks, statement_of(stated))
        and every each in theory.assumptions { each.name != stated.name }
    })
    and (every each in theory.assumptions {
      any fact: Fact {
        says(marks, fact) and fact is :assumes(_, assumed) and assumed.name == each.name
      }
    })
    and theory.results.all_distinct(stated => stated.name)
    and theory.assumptions.all_distinct(each => each.name)
}

pub spec fn statement_of(stated: Result) -> Fact {
  :states(stated.name, stated.kind, stated.statement, stated.place)
}

// A result is shelved just when a @shelved names it.
pub spec fn has_shelved(theory: Theory, marks: [Placed]) -> Bool {
  every stated in theory.results { stated.is_shelved == says(marks, :shelves(stated.name)) }
}

// There's a citation just where a mark in one result's proof names another.
pub spec fn has_citations(theory: Theory, marks: [Placed]) -> Bool {
  every each: Citation {
    theory.citations.has(each)
      == (each.from < theory.results.size
        and each.to < theory.results.size
        and says(
          marks,
          :cites(
            theory.results[each.from].name,
            Reference { name: theory.results[each.to].name, place: each.place },
            each.is_evidence,
          ),
        ))
  }
}

// A result has a gap for each @gap or TODO in its proof and each name there that's stated nowhere,
// and for a proof that's missing or empty, unless it's a known result. It has no others.
pub spec fn has_gaps(theory: Theory, marks: [Placed], stated: Result) -> Bool {
  every gap: Gap {
    stated.gaps.has(gap) == match gap.reason {
      :marked(_) | :todo(_) | :empty_proof => says(marks, :lacks(stated.name, gap))
      :no_proof => stated.kind is not :known(_)
        and gap.place == stated.place
        and not says(marks, :proves(stated.name))
      :unknown_citation(name) => is_cited(marks, stated.name, Reference { name, place: gap.place })
        and (every each in theory.results { each.name != name })
        and every each in theory.assumptions { each.name != name }
    }
  }
}

// A result has every assumption that's marked for it, and each of its premises names such a mark.
pub spec fn has_premises(theory: Theory, marks: [Placed], stated: Result) -> Bool {
  (every premise in stated.premises { is_marked(theory, marks, stated.name, premise) })
    and every premise: Premise {
      if is_marked(theory, marks, stated.name, premise) {
        any each in stated.premises { each.assumption == premise.assumption }
      }
    }
}

// The assumption is made in a section around the result's statement or proof, or its proof cites
// it.
pub spec fn is_marked(theory: Theory, marks: [Placed], subject: Text, premise: Premise) -> Bool {
  if premise.assumption >= theory.assumptions.size { return false }
  name = theory.assumptions[premise.assumption].name
  match premise.source {
    :citation => is_cited(marks, subject, Reference { name, place: premise.place })
    :section => any section: Size {
      says(marks, :is_in(subject, section))
        and is_assumed_around(marks, section, Reference { name, place: premise.place })
    }
  }
}

pub spec fn is_assumed_around(marks: [Placed], inner: Size, marked: Reference) -> Bool {
  any outer: Size, assumed: Assumed {
    assumed.name == marked.name
      and assumed.place == marked.place
      and says(marks, :assumes(outer, assumed))
      and encloses(levels_in(marks), outer, inner)
  }
}

// A result makes just the claims that a @satisfies in its own proof does, each for the result that
// it names, if any.
pub spec fn has_claims(theory: Theory, marks: [Placed]) -> Bool {
  every each: Claim {
    theory.claims.has(each) == (fact_of(theory, each) is some(fact) and says(marks, fact))
  }
}

pub spec fn fact_of(theory: Theory, made: Claim) -> Fact? {
  owner = try theory.results.get(made.from)
  assumption = try theory.assumptions.get(made.assumption)
  target: Text? = if made.to is some(to) { (try theory.results.get(to)).name } else { none }
  written = WrittenClaim { name: assumption.name, target, shown_evidence: made.shown_evidence }
  :satisfies(owner.name, PlacedClaim { written, place: made.place })
}

pub spec fn is_cited(marks: [Placed], subject: Text, cited: Reference) -> Bool {
  says(marks, :cites(subject, cited, false)) or says(marks, :cites(subject, cited, true))
}
