// Reads a set of notes, and looks up their names to make a Theory.
import ./marks { Placed, find_marks }
import ./names { Names }
import ./outline { Outline, Proof, Reference, Statement, are_nested }
import ./place { Place }
import ./problems { Problems }
import ./theory { Citation, Gap, Premise, Result, Theory }

pub data Source { name: Text, text: Text }

data Linker {
  names: Names,
  results: List<Result> = [],
  citations: List<Citation> = [],
  proof_places: Map<Size, Place> = Map(),
}

// Returns none if there's an error among the problems.
pub fn read_notes(sources: [Source], edit problems: Problems) -> Theory? {
  claim (result is none) == problems.has_errors()

  var marks = List<Placed>()
  for file, source in sources {
    if file > 0 {
      marks.push(Placed { mark: :next_file, place: Place { file, line: 1 } })
    }

    marks.append(find_marks(file, source.text, edit problems))
  }

  outline = Outline.of(marks, edit problems)

  // A name whose mark was malformed would be reported again wherever it's used.
  if problems.has_errors() { return none }

  var linker = Linker {
    names: Names.of(outline, sources.map(source => source.name), edit problems),
  }

  linker.link(outline, edit problems)
  if problems.has_errors() { return none }
  Theory(linker.results, linker.names.assumptions, linker.citations)
}

fn Linker.link(edit self, outline: Outline, edit problems: Problems) {
  proved require are_nested(outline.sections)

  for id, statement in outline.statements {
    Statement { kind, name, wording, place, section } = statement
    @results.push(Result { name, kind, statement: wording, place })
    @add_section_premises(outline, id, section)
  }

  for proof in outline.proofs { @add_proof(outline, proof, edit problems) }
  for id, edit stated in @results {
    if not @proof_places.has(id) {
      stated.gaps.push(Gap { reason: :no_proof, place: stated.place })
    }
  }

  for mention in outline.mentions.filter(each => @names.meaning_of(each.name) is none) {
    problems.warn(mention.place, "nothing is named {mention.name}")
  }
}

fn Linker.add_proof(edit self, outline: Outline, proof: Proof, edit problems: Problems) {
  proved require are_nested(outline.sections)

  subject = proof.subject else panic("an outline with no errors has a subject for each proof")
  some(:result(id)) = @names.meaning_of(subject)
    else return problems.error(proof.place, "no theorem or lemma is named {subject}")
  if @proof_places.get(id) is some(first) {
    return problems.error(
      proof.place,
      "{subject} already has a proof, at {first.text(@names.file_names)}",
    )
  }

  @proof_places[id] = proof.place

  // A proof that's put off until another section may use that section's assumptions too.
  @add_section_premises(outline, id, proof.section)
  @results[id].gaps = proof.gaps
  for cited in proof.cited { @add_citation(id, cited, is_evidence: false) }
  for cited in proof.evidence { @add_citation(id, cited, is_evidence: true) }
  @results[id].gaps.sort_by(gap => gap.place.line)
  for satisfied in proof.satisfied { @add_satisfied(id, satisfied, edit problems) }
}

fn Linker.add_section_premises(edit self, outline: Outline, id: Size, section: Size) {
  proved require are_nested(outline.sections)

  for each in outline.enclosing(section) {
    for assumed in outline.sections[each].assumed {
      assumption = @names.assumption_named(assumed.name) else panic("assumptions are named first")
      @add_premise(id, Premise { assumption, source: :section, place: assumed.place })
    }
  }
}

fn Linker.add_premise(edit self, id: Size, premise: Premise) {
  if not @results[id].has_premise(premise.assumption) { @results[id].premises.push(premise) }
}

fn Linker.add_citation(edit self, id: Size, cited: Reference, is_evidence: Bool) {
  Reference { name, place } = cited
  match @names.meaning_of(name) {
    some(:result(to)) => @citations.push(Citation { from: id, to, place, is_evidence })
    some(:assumption(assumption)) =>
      @add_premise(id, Premise { assumption, source: :citation, place })
    // Drafts cite lemmas that nobody has written yet.
    none => @results[id].gaps.push(Gap { reason: :unknown_citation(name), place })
  }
}

fn Linker.add_satisfied(edit self, id: Size, satisfied: Reference, edit problems: Problems) {
  Reference { name, place } = satisfied
  assumption =
    @names.assumption_named(name) else return problems.error(place, "no assumption is named {name}")
  if @results[id].has_premise(assumption) {
    problems.warn(place, "{@results[id].name} itself assumes {name}, so it still rests on it")
  }

  @results[id].satisfies.push(assumption)
}
