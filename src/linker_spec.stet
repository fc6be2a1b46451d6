// What the linker's claims say: what each part of an outline adds to a result.
part of linker

pub spec fn matches_outline(outline: Outline, names: Names, linked: Linked) -> Bool {
  linked.results.size == outline.statements.size
    and (every id, stated in linked.results {
      is_built(outline, names, outline.proofs, id, stated, true)
    })
    and lists_citations(names, outline.proofs, linked.citations)
    and lists_claims(names, outline.proofs, linked.claims)
    and are_placed(outline, names, outline.proofs)
    and every each in outline.shelved { is_provable(outline, names, each.name) }
}

// The result has all that its statement and these proofs give it, and nothing else. Only a finished
// one has the gap for a missing proof.
pub spec fn is_built(
  outline: Outline,
  names: Names,
  proofs: [Proof],
  id: Int,
  stated: Result,
  is_finished: Bool,
) -> Bool {
  opaque

  if not (0 <= id < outline.statements.size) { return false }
  statement = outline.statements[id]
  (stated.name, stated.kind, stated.statement, stated.place)
      == (statement.name, statement.kind, statement.wording, statement.place)
    and stated.is_shelved == outline.shelves(statement.name)
    and takes_on([], stated.premises, premise => is_offered(outline, names, proofs, id, premise))
    and every gap: Gap {
      stated.gaps.has(gap)
        == ((any proof in proofs { is_about(names, proof, id) and leaves(names, proof, gap) })
          or (is_finished
            and stated.kind is not :known(_)
            and gap.reason is :no_proof
            and gap.place == stated.place
            and not is_proved(names, proofs, id)))
    }
}

pub spec fn is_offered(
  outline: Outline,
  names: Names,
  proofs: [Proof],
  id: Int,
  premise: Premise,
) -> Bool {
  (0 <= id < outline.statements.size
      and holds_in(outline, names, outline.statements[id].section, premise))
    or any proof in proofs {
      is_about(names, proof, id) and brings(outline, names, proof, premise)
    }
}

pub spec fn lists_citations(names: Names, proofs: [Proof], citations: [Citation]) -> Bool {
  every each: Citation {
    citations.has(each) == any proof in proofs {
      is_about(names, proof, each.from) and cites(names, proof, each)
    }
  }
}

pub spec fn lists_claims(names: Names, proofs: [Proof], claims: [Claim]) -> Bool {
  every each: Claim {
    claims.has(each) == any proof in proofs {
      is_about(names, proof, each.from) and names_claim(names, proof.claims, each)
    }
  }
}

pub spec fn are_placed(outline: Outline, names: Names, proofs: [Proof]) -> Bool {
  every proof in proofs {
    proof.subject is some(subject) and is_provable(outline, names, subject)
  }
}

// It's the name of a theorem or a lemma.
pub spec fn is_provable(outline: Outline, names: Names, name: Text) -> Bool {
  names.meaning_of(name) is some(:result(id))
    and id < outline.statements.size
    and outline.statements[id].kind is not :known(_)
}

pub spec fn is_proved(names: Names, proofs: [Proof], id: Int) -> Bool {
  any proof in proofs { is_about(names, proof, id) }
}

pub spec fn is_about(names: Names, proof: Proof, id: Int) -> Bool {
  proof.subject is some(subject)
    and names.meaning_of(subject) is some(:result(named))
    and named == id
}

// A list keeps only one premise for each assumption. It gains none that isn't offered, and it ends
// up with every assumption that it had or that's offered.
pub spec fn takes_on(before: [Premise], after: [Premise], offers: fn(Premise) -> Bool) -> Bool {
  (every premise in after { before.has(premise) or offers(premise) }) and every premise: Premise {
    if before.has(premise) or offers(premise) {
      any each in after { each.assumption == premise.assumption }
    }
  }
}

pub spec fn holds_in(outline: Outline, names: Names, inner: Int, premise: Premise) -> Bool {
  any outer, section in outline.sections {
    encloses(outline.levels(), outer, inner) and is_assumed(names, section.assumed, premise)
  }
}

pub spec fn is_assumed(names: Names, assumed: [Assumed], premise: Premise) -> Bool {
  premise.source == :section and any each in assumed {
    each.place == premise.place and names.assumption_named(each.name) == premise.assumption
  }
}

pub spec fn brings(outline: Outline, names: Names, proof: Proof, premise: Premise) -> Bool {
  holds_in(outline, names, proof.section, premise)
    or names_premise(names, proof.cited, premise)
    or names_premise(names, proof.evidence, premise)
}

pub spec fn leaves(names: Names, proof: Proof, gap: Gap) -> Bool {
  proof.gaps.has(gap)
    or names_nothing(names, proof.cited, gap)
    or names_nothing(names, proof.evidence, gap)
}

pub spec fn cites(names: Names, proof: Proof, citation: Citation) -> Bool {
  if citation.is_evidence {
    names_result(names, proof.evidence, citation)
  } else {
    names_result(names, proof.cited, citation)
  }
}

pub spec fn names_result(names: Names, cited: [Reference], citation: Citation) -> Bool {
  any each in cited {
    each.place == citation.place and names.meaning_of(each.name) == :result(citation.to)
  }
}

pub spec fn names_premise(names: Names, cited: [Reference], premise: Premise) -> Bool {
  premise.source == :citation and any each in cited {
    each.place == premise.place and names.assumption_named(each.name) == premise.assumption
  }
}

pub spec fn names_nothing(names: Names, cited: [Reference], gap: Gap) -> Bool {
  gap.reason is :unknown_citation(name)
    and names.meaning_of(name) is none
    and cited.has(Reference { name, place: gap.place })
}

pub spec fn names_claim(names: Names, claims: [PlacedClaim], made: Claim) -> Bool {
  any each in claims { is_named(names, each, made) }
}

pub spec fn is_named(names: Names, placed: PlacedClaim, made: Claim) -> Bool {
  placed.place == made.place
    and placed.written.shown_evidence == made.shown_evidence
    and names.assumption_named(placed.written.name) == made.assumption
    and if made.to is some(to) {
      placed.written.target is some(target) and names.meaning_of(target) == :result(to)
    } else {
      placed.written.target is none
    }
}

spec fn gains_citations(names: Names, cited: [Reference], before: Result, after: Result) -> Bool {
  after == Result { ..before, premises: after.premises, gaps: after.gaps }
    and takes_on(before.premises, after.premises, premise => names_premise(names, cited, premise))
    and every gap: Gap {
      after.gaps.has(gap) == (before.gaps.has(gap) or names_nothing(names, cited, gap))
    }
}

spec fn gains_proof(
  outline: Outline,
  names: Names,
  proof: Proof,
  before: Result,
  after: Result,
) -> Bool {
  after == Result { ..before, premises: after.premises, gaps: after.gaps }
    and takes_on(before.premises, after.premises, premise => brings(outline, names, proof, premise))
    and every gap: Gap {
      after.gaps.has(gap) == (before.gaps.has(gap) or leaves(names, proof, gap))
    }
}

proof fn built_further(
  outline: Outline,
  names: Names,
  at: Int,
  subject: Size,
  id: Int,
  before: Result,
  after: Result,
) {
  require 0 <= at < outline.proofs.size, is_about(names, outline.proofs[at], subject)
  require is_built(outline, names, outline.proofs[..at], id, before, false)
  require if id == subject {
    gains_proof(outline, names, outline.proofs[at], before, after)
  } else {
    after == before
  }

  claim is_built(outline, names, outline.proofs[..at + 1], id, after, false)
}
