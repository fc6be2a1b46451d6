// Turns an outline's statements and proofs into results, citations and claims.
part linker_spec

import ./facts { encloses }
import ./names { Names }
import ./outline { Assumed, Outline, PlacedClaim, Proof, Reference, Statement, are_nested }
import ./place { Place }
import ./problems { Problems }
import ./theory { Citation, Claim, Gap, Premise, Result }

pub data Linked { results: List<Result>, citations: List<Citation>, claims: List<Claim> }

// There's a result for each statement, in order.
pub fn link(outline: Outline, names: Names, edit problems: Problems) -> Linked {
  proved require are_nested(outline.sections) and names.point_into(outline.statements)
  claim problems.has_errors() or not (old problems).has_errors()
  claim problems.has_errors() or matches_outline(outline, names, result)

  shelved = find_shelved(outline, names, edit problems)
  var results = outline.statements.map(statement => {
    state_result(outline, names, statement, is_shelved: shelved.has(statement.name))
  })

  var citations = List<Citation>(), claims = List<Claim>(), proof_places = Map<Size, Place>()
  for at, proof in outline.proofs {
    invariant if not problems.has_errors() {
      (every id, stated in results {
        is_built(outline, names, outline.proofs[..at], id, stated, false)
      })
        and lists_citations(names, outline.proofs[..at], citations)
        and lists_claims(names, outline.proofs[..at], claims)
        and are_placed(outline, names, outline.proofs[..at])
        and every id in 0..results.size {
          proof_places.has(id) == is_proved(names, outline.proofs[..at], id)
        }
    }

    subject = proof.subject else panic("an outline with no errors has a subject for each proof")
    some(:result(id)) = names.meaning_of(subject) else {
      problems.error(proof.place, "no theorem or lemma is named {subject}")
      continue
    }

    if results[id].kind is :known(_) {
      problems.error(proof.place, "this would prove {subject}, but a known result has no proof")
      continue
    }

    if proof_places.get(id) is some(first) {
      problems.error(
        proof.place,
        "{subject} already has a proof, at {first.text(names.file_names)}",
      )
      continue
    }

    proof_places[id] = proof.place
    spec before = results
    add_proof(outline, names, proof, id, edit results[id], edit citations)
    add_claims(names, proof, id, results[id], edit claims, edit problems)
    prove if not problems.has_errors() {
      every each, stated in results {
        is_built(outline, names, outline.proofs[..at + 1], each, stated, false)
      }
    } by {
      prove every each, stated in results {
        is_built(outline, names, outline.proofs[..at + 1], each, stated, false)
      } by {
        built_further(outline, names, at, id, each, before[each], stated)
      }
    }
  }

  for id in 0..results.size {
    invariant problems.has_errors() or every each in 0..id {
      is_built(outline, names, outline.proofs, each, results[each], true)
    }

    if not proof_places.has(id) and results[id].kind is not :known(_) {
      results[id].gaps.push(Gap { reason: :no_proof, place: results[id].place })
    }
  }

  Linked { results, citations, claims }
}

fn find_shelved(outline: Outline, names: Names, edit problems: Problems) -> Set<Text> {
  claim problems.has_errors() or not (old problems).has_errors()
  claim problems.has_errors()
    or every each in outline.shelved { is_provable(outline, names, each.name) }

  claim every name: Text { result.has(name) == outline.shelves(name) }

  for Reference { name, place } in outline.shelved {
    some(:result(id)) = names.meaning_of(name) else {
      problems.error(place, "no theorem or lemma is named {name}")
      continue
    }

    if outline.statements[id].kind is :known(_) {
      problems.error(place, "{name} is a known result, so it can't be shelved")
    }
  }

  Set.of(outline.shelved.map(each => each.name))
}

fn state_result(outline: Outline, names: Names, statement: Statement, is_shelved: Bool) -> Result {
  proved require are_nested(outline.sections)
  claim result == Result {
    name: statement.name,
    kind: statement.kind,
    statement: statement.wording,
    place: statement.place,
    is_shelved,
    premises: result.premises,
  }

  claim takes_on(
    [],
    result.premises,
    premise => holds_in(outline, names, statement.section, premise),
  )

  Statement { kind, name, wording, place, section } = statement
  var premises = List<Premise>()
  add_section_premises(outline, names, section, edit premises)
  Result { name, kind, statement: wording, place, is_shelved, premises }
}

fn add_proof(
  outline: Outline,
  names: Names,
  proof: Proof,
  id: Size,
  edit stated: Result,
  edit citations: List<Citation>,
) {
  proved require are_nested(outline.sections)
  claim gains_proof(outline, names, proof, old stated, stated)
  claim every each: Citation {
    citations.has(each)
      == ((old citations).has(each) or (each.from == id and cites(names, proof, each)))
  }

  // A proof that's put off until another section may use that section's assumptions too.
  add_section_premises(outline, names, proof.section, edit stated.premises)
  stated.gaps.extend(proof.gaps)
  add_citations(names, id, proof.cited, is_evidence: false, edit stated, edit citations)
  add_citations(names, id, proof.evidence, is_evidence: true, edit stated, edit citations)
  stated.gaps.sort_by(gap => gap.place.line)
}

fn add_section_premises(
  outline: Outline,
  names: Names,
  section: Size,
  edit premises: List<Premise>,
) {
  proved require are_nested(outline.sections)
  claim takes_on(old premises, premises, premise => holds_in(outline, names, section, premise))

  enclosing = outline.enclosing(section)
  for at, outer in enclosing {
    invariant takes_on(old premises, premises, premise => any each in enclosing[..at] {
      is_assumed(names, outline.sections[each].assumed, premise)
    })

    spec before = premises
    for done, assumed in outline.sections[outer].assumed {
      invariant takes_on(
        before,
        premises,
        premise => is_assumed(names, outline.sections[outer].assumed[..done], premise),
      )

      assumption = names.assumption_named(assumed.name) else panic("assumptions are named first")
      add_premise(edit premises, Premise { assumption, source: :section, place: assumed.place })
    }
  }
}

fn add_premise(edit premises: List<Premise>, premise: Premise) {
  claim takes_on(old premises, premises, each => each == premise)

  if not premises.any(each => each.assumption == premise.assumption) { premises.push(premise) }
}

fn add_citations(
  names: Names,
  id: Size,
  cited: [Reference],
  is_evidence: Bool,
  edit stated: Result,
  edit citations: List<Citation>,
) {
  claim gains_citations(names, cited, old stated, stated)
  claim every each: Citation {
    citations.has(each)
      == ((old citations).has(each)
        or (each.from == id
          and each.is_evidence == is_evidence
          and names_result(names, cited, each)))
  }

  for reference in cited {
    Reference { name, place } = reference
    match names.meaning_of(name) {
      some(:result(to)) => citations.push(Citation { from: id, to, place, is_evidence })
      some(:assumption(assumption)) =>
        add_premise(edit stated.premises, Premise { assumption, source: :citation, place })
      // Drafts cite lemmas that nobody has written yet.
      none => stated.gaps.push(Gap { reason: :unknown_citation(name), place })
    }
  }
}

fn add_claims(
  names: Names,
  proof: Proof,
  id: Size,
  stated: Result,
  edit claims: List<Claim>,
  edit problems: Problems,
) {
  claim problems.has_errors() or not (old problems).has_errors()
  claim every each: Claim {
    claims.has(each)
      == ((old claims).has(each) or (each.from == id and names_claim(names, proof.claims, each)))
  }

  for PlacedClaim { written, place } in proof.claims {
    name = written.name
    assumption = names.assumption_named(name) else {
      problems.error(place, "no assumption is named {name}")
      continue
    }

    if stated.has_premise(assumption) {
      problems.warn(place, "{stated.name} itself assumes {name}, so it still rests on it")
    }

    var to: Size? = none
    if written.target is some(target) {
      // Only a result has assumptions to pass on.
      some(:result(cited)) = names.meaning_of(target) else continue
      to = cited
    }

    claims.push(Claim { from: id, assumption, to, shown_evidence: written.shown_evidence, place })
  }
}
