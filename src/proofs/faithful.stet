// Joins the claims of the outline, the names and the linker.
part of faithful

pub spec fn was_read(theory: Theory, marks: [Placed], outline: Outline, names: Names) -> Bool {
  outline.levels() == levels_in(marks)
    and (every fact: Fact { outline.says(fact) == says(marks, fact) })
    and names.list_assumptions(outline.sections)
    and names.point_into(outline.statements)
    and names.cover(outline.statements)
    and theory.assumptions == names.assumptions
    and matches_outline(outline, names, Linked {
      results: theory.results,
      citations: theory.citations,
      claims: theory.claims,
    })
}

pub proof fn reading_is_faithful(theory: Theory, marks: [Placed], outline: Outline, names: Names) {
  require was_read(theory, marks, outline, names)
  claim is_faithful(theory, marks)

  names_are_faithful(theory, marks, outline, names)
  citations_are_faithful(theory, marks, outline, names)
  claims_are_faithful(theory, marks, outline, names)
  prove every id, stated in theory.results {
    has_gaps(theory, marks, stated) and has_premises(theory, marks, stated)
  } by {
    gaps_are_faithful(theory, marks, outline, names, id)
    premises_are_faithful(theory, marks, outline, names, id)
  }
}

proof fn names_are_faithful(theory: Theory, marks: [Placed], outline: Outline, names: Names) {
  require was_read(theory, marks, outline, names)
  claim has_names(theory, marks)

  prove every at, section in outline.sections {
    every assumed in section.assumed {
      says(marks, :assumes(at, assumed)) and names.assumption_named(assumed.name) is not none
    }
  }

  prove every each in theory.assumptions { names.assumption_named(each.name) is not none }
}

proof fn citations_are_faithful(theory: Theory, marks: [Placed], outline: Outline, names: Names) {
  require was_read(theory, marks, outline, names)
  claim has_citations(theory, marks)
}

proof fn gaps_are_faithful(
  theory: Theory,
  marks: [Placed],
  outline: Outline,
  names: Names,
  id: Int,
) {
  require was_read(theory, marks, outline, names), 0 <= id < theory.results.size
  claim has_gaps(theory, marks, theory.results[id])
}

proof fn premises_are_faithful(
  theory: Theory,
  marks: [Placed],
  outline: Outline,
  names: Names,
  id: Int,
) {
  require was_read(theory, marks, outline, names), 0 <= id < theory.results.size
  claim has_premises(theory, marks, theory.results[id])

  statement = outline.statements[id]
  prove every premise: Premise {
    is_marked(theory, marks, statement.name, premise)
      == is_offered(outline, names, outline.proofs, id, premise)
  } by {
    marked_is_offered(theory, marks, outline, names, id, premise)
  }
}

proof fn claims_are_faithful(theory: Theory, marks: [Placed], outline: Outline, names: Names) {
  require was_read(theory, marks, outline, names)
  claim has_claims(theory, marks)
}

proof fn marked_is_offered(
  theory: Theory,
  marks: [Placed],
  outline: Outline,
  names: Names,
  id: Int,
  premise: Premise,
) {
  require was_read(theory, marks, outline, names), 0 <= id < outline.statements.size
  claim is_marked(theory, marks, outline.statements[id].name, premise)
    == is_offered(outline, names, outline.proofs, id, premise)

  subject = outline.statements[id].name
  if premise.assumption < theory.assumptions.size {
    marked = Reference { name: theory.assumptions[premise.assumption].name, place: premise.place }
    match premise.source {
      :section => {
        prove every inner: Size {
          is_assumed_around(marks, inner, marked) == holds_in(outline, names, inner, premise)
        } by {
          section_is_faithful(theory, marks, outline, names, inner, premise, marked)
        }

        prove every inner: Size {
          says(marks, :is_in(subject, inner))
            == (outline.statements[id].section == inner or any proof in outline.proofs {
              is_about(names, proof, id) and proof.section == inner
            })
        }

        prove says(marks, :is_in(subject, outline.statements[id].section))
      }
      :citation => {
        prove every proof in outline.proofs {
          names_premise(names, proof.cited, premise) == proof.cited.has(marked)
            and names_premise(names, proof.evidence, premise) == proof.evidence.has(marked)
            and is_about(names, proof, id) == (proof.subject == subject)
        }
      }
    }
  }
}

proof fn section_is_faithful(
  theory: Theory,
  marks: [Placed],
  outline: Outline,
  names: Names,
  inner: Size,
  premise: Premise,
  marked: Reference,
) {
  require was_read(theory, marks, outline, names), premise.source == :section
  require names.assumption_named(marked.name) == premise.assumption, marked.place == premise.place
  claim is_assumed_around(marks, inner, marked) == holds_in(outline, names, inner, premise)

  prove every at, section in outline.sections {
    every assumed in section.assumed { says(marks, :assumes(at, assumed)) }
  }
}
