// Refuses a proof whose prose may have been meant as a mark, or whose claims may not mean what they
// say, now that the names are known.
import ./names { Names }
import ./outline { PlacedClaim, Proof, Reference }
import ./problems { Problems }

pub fn refuse_doubts(proofs: [Proof], names: Names, edit problems: Problems) {
  claim problems.has_errors() or not (old problems).has_errors()

  for proof in proofs {
    subject = proof.subject else panic("an outline with no errors has a subject for each proof")
    if doubtful_opening(proof, subject, names) is some(opening) {
      problems.error(
        proof.place,
        "write @proof\{name}: this would prove {subject}, but it begins with {opening}",
      )
    }

    for Reference { name, place } in lost_references(proof, subject, names) {
      problems.error(
        place,
        "no mark in this proof names {name}: write @cite\{{name}} to use it, or else @see\{{name}}",
      )
    }

    refuse_doubtful_claims(proof, names, edit problems)
  }
}

fn refuse_doubtful_claims(proof: Proof, names: Names, edit problems: Problems) {
  claim problems.has_errors() or not (old problems).has_errors()

  if proof.claims.is_empty() { return }
  cited = Set.of(proof.cited.map(each => each.name))
  for PlacedClaim { written, place } in proof.claims {
    target = written.target else continue
    if not cited.has(target) {
      problems.error(place, "this claim is for {target}, but no @cite in this proof names it")
    }

    // In "a for l by x, b", b was read as more evidence. A claim with a "for" shows only its own.
    for at, name in written.shown_evidence {
      if at > 0 and names.assumption_named(name) is not none {
        problems.error(place, "{name} needs a \"for\", since another claim in this mark has one")
      }
    }
  }
}

// The references in a proof's prose to an assumption or another result, which none of its marks
// names.
fn lost_references(proof: Proof, subject: Str, names: Names) -> List<Reference> {
  if proof.loose_references.is_empty() { return [] }
  var marked = Set.of(proof.seen)
  for each in proof.cited + proof.evidence { marked.add(each.name) }
  for each in proof.claims { marked.add(each.written.name) }
  proof.loose_references.filter(each => {
    each.name != subject and names.meaning_of(each.name) is not none and not marked.has(each.name)
  })
}

// What a proof begins with, if that suggests a result other than the last one stated.
fn doubtful_opening(proof: Proof, subject: Str, names: Names) -> Text? {
  if proof.opens_with_of { return `"of"` }
  other = try proof.opening_names.first_where(
    name => name != subject and names.meaning_of(name) is some(:result(_))
  )
  "the name {other}"
}
