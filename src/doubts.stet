// Refuses a proof whose prose may have been meant as a mark, now that the names are known.
import ./names { Names }
import ./outline { Proof }
import ./problems { Problems }

pub fn refuse_doubts(proofs: [Proof], names: Names, edit problems: Problems) {
  claim problems.has_errors() or not (old problems).has_errors()

  for proof in proofs {
    subject = proof.subject else panic("an outline with no errors has a subject for each proof")
    if doubtful_opening(proof, subject, names) is some(opening) {
      problems.error(
        proof.place,
        "write @proof\{name}: this would prove {subject}, but it begins with {opening}",
      )
    }
  }
}

// What a proof begins with, if that suggests a result other than the last one stated.
fn doubtful_opening(proof: Proof, subject: Str, names: Names) -> Text? {
  if proof.opens_with_of { return `"of"` }
  other = try proof.opening_names.first_where(
    name => name != subject and names.meaning_of(name) is some(:result(_))
  )
  "the name {other}"
}
