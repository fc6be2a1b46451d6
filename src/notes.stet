// Reads a set of notes, and looks up their names to make a Theory.
import ./marks { Placed, find_marks }
import ./outline { Assumed, Outline, Proof, Reference, Statement, are_nested }
import ./place { Place }
import ./problems { Problems }
import ./theory { Assumption, Citation, Gap, Premise, Result, Theory }

pub data Source { name: Text, text: Text }

// Results and assumptions share one set of names, across all the files.
type Meaning = result(Size) | assumption(Size)
data Definition { meaning: Meaning, place: Place }

data Linker {
  file_names: List<Text>,
  names: Map<Text, Definition> = Map(),
  results: List<Result> = [],
  assumptions: List<Assumption> = [],
  citations: List<Citation> = [],
  proof_places: Map<Size, Place> = Map(),
}

// Returns none if there's an error among the problems.
pub fn read_notes(sources: [Source], edit problems: Problems) -> Theory? {
  claim (result is none) == problems.has_errors()

  var marks = List<Placed>()
  for file, source in sources {
    if file > 0 {
      marks.push(Placed { mark: :next_file, place: Place { file, line: 1 } })
    }

    marks.append(find_marks(file, source.text, edit problems))
  }

  outline = Outline.of(marks, edit problems)

  // A name whose mark was malformed would be reported again wherever it's used.
  if problems.has_errors() { return none }

  var linker = Linker { file_names: sources.map(source => source.name) }
  linker.link(outline, edit problems)
  if problems.has_errors() { return none }
  Theory(linker.results, linker.assumptions, linker.citations)
}

fn Linker.link(edit self, outline: Outline, edit problems: Problems) {
  proved require are_nested(outline.sections)

  for section in outline.sections {
    for assumed in section.assumed { @add_assumption(assumed, edit problems) }
  }

  for statement in outline.statements { @add_statement(outline, statement, edit problems) }
  for proof in outline.proofs { @add_proof(outline, proof, edit problems) }
  for id, edit stated in @results {
    if not @proof_places.has(id) {
      stated.gaps.push(Gap { reason: :no_proof, place: stated.place })
    }
  }

  for mention in outline.mentions.filter(each => not @names.has(each.name)) {
    problems.warn(mention.place, "nothing is named {mention.name}")
  }
}

// Several sections may make the same assumption, as long as they don't word it differently.
fn Linker.add_assumption(edit self, assumed: Assumed, edit problems: Problems) {
  Assumed { name, wording, place } = assumed
  id = @assumption_named(name) else {
    @names[name] = Definition { meaning: :assumption(@assumptions.size), place }
    return @assumptions.push(Assumption { name, wording })
  }

  if wording.is_empty() or wording == @assumptions[id].wording { return }
  if not @assumptions[id].wording.is_empty() {
    return problems.error(place, "{name} is worded differently at {@where_defined(name)}")
  }

  @assumptions[id].wording = wording
  @names[name].place = place
}

fn Linker.add_statement(
  edit self,
  outline: Outline,
  statement: Statement,
  edit problems: Problems,
) {
  proved require are_nested(outline.sections)

  Statement { kind, name, wording, place, section } = statement
  if @names.has(name) {
    return problems.error(place, "the name {name} is also used at {@where_defined(name)}")
  }

  @names[name] = Definition { meaning: :result(@results.size), place }
  @results.push(Result { name, kind, statement: wording, place })
  @add_section_premises(outline, @results.size - 1, section)
}

fn Linker.add_proof(edit self, outline: Outline, proof: Proof, edit problems: Problems) {
  proved require are_nested(outline.sections)

  subject = proof.subject else panic("an outline with no errors has a subject for each proof")
  some(:result(id)) = @meaning_of(subject)
    else return problems.error(proof.place, "no theorem or lemma is named {subject}")
  if @proof_places.get(id) is some(first) {
    return problems.error(
      proof.place,
      "{subject} already has a proof, at {first.text(@file_names)}",
    )
  }

  @proof_places[id] = proof.place

  // A proof that's put off until another section may use that section's assumptions too.
  @add_section_premises(outline, id, proof.section)
  @results[id].gaps = proof.gaps
  for cited in proof.cited { @add_citation(id, cited, is_evidence: false) }
  for cited in proof.evidence { @add_citation(id, cited, is_evidence: true) }
  @results[id].gaps.sort_by(gap => gap.place.line)
  for satisfied in proof.satisfied { @add_satisfied(id, satisfied, edit problems) }
}

fn Linker.add_section_premises(edit self, outline: Outline, id: Size, section: Size) {
  proved require are_nested(outline.sections)

  for each in outline.enclosing(section) {
    for assumed in outline.sections[each].assumed {
      assumption = @assumption_named(assumed.name) else panic("assumptions are named first")
      @add_premise(id, Premise { assumption, source: :section, place: assumed.place })
    }
  }
}

fn Linker.add_premise(edit self, id: Size, premise: Premise) {
  if not @results[id].has_premise(premise.assumption) { @results[id].premises.push(premise) }
}

fn Linker.add_citation(edit self, id: Size, cited: Reference, is_evidence: Bool) {
  Reference { name, place } = cited
  match @meaning_of(name) {
    some(:result(to)) => @citations.push(Citation { from: id, to, place, is_evidence })
    some(:assumption(assumption)) =>
      @add_premise(id, Premise { assumption, source: :citation, place })
    // Drafts cite lemmas that nobody has written yet.
    none => @results[id].gaps.push(Gap { reason: :unknown_citation(name), place })
  }
}

fn Linker.add_satisfied(edit self, id: Size, satisfied: Reference, edit problems: Problems) {
  Reference { name, place } = satisfied
  assumption =
    @assumption_named(name) else return problems.error(place, "no assumption is named {name}")
  if @results[id].has_premise(assumption) {
    problems.warn(place, "{@results[id].name} itself assumes {name}, so it still rests on it")
  }

  @results[id].satisfies.push(assumption)
}

fn Linker.meaning_of(self, name: Str) -> Meaning? { @names.get(name)?.meaning }

fn Linker.assumption_named(self, name: Str) -> Size? {
  if @meaning_of(name) is some(:assumption(id)) { id } else { none }
}

fn Linker.where_defined(self, name: Str) -> Text { @names[name].place.text(@file_names) }
