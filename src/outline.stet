// Sorts marks into sections, statements and proofs. Names aren't looked up yet, so that a proof
// can cite a result that comes later, or in another file.
import ./marks { Mark, Placed }
import ./place { Place }
import ./problems { Problems }
import ./theory { Gap, Kind }

pub data Reference { name: Text, place: Place }

// A whole file is a section too, of level 0.
pub data Section { level: Int, parent: Size?, assumed: List<Assumed> = [] }
pub data Assumed { name: Text, wording: Text, place: Place }
pub data Statement { kind: Kind, name: Text, wording: Text, place: Place, section: Size }

pub data Proof {
  subject: Text?,  // None only after an error.
  place: Place,
  section: Size,
  cited: List<Reference> = [],
  satisfied: List<Reference> = [],
  evidence: List<Reference> = [],
  gaps: List<Gap> = [],
}

pub data Outline {
  sections: List<Section> = [],
  statements: List<Statement> = [],
  proofs: List<Proof> = [],
  mentions: List<Reference> = [],  // The references in commentary.
}

// Where the reading of one file has got to.
data Cursor { section: Size, last_stated: Text? = none, open_proof: Proof? = none }

pub fn Outline.add_file(edit self, marks: [Placed], edit problems: Problems) {
  var cursor = Cursor { section: @sections.size }
  @sections.push(Section { level: 0, parent: none })
  for placed in marks {
    @add_mark(edit cursor, placed.mark, placed.place, edit problems)
  }

  if cursor.open_proof is some(proof) { problems.error(proof.place, "this proof has no @qed") }
}

fn Outline.add_mark(
  edit self,
  edit cursor: Cursor,
  mark: Mark,
  place: Place,
  edit problems: Problems,
) {
  // A reference in commentary is noted as a mention, and changes nothing else.
  claim if mark is :see(_) or (mark is :cite(_) and old cursor.open_proof is none) {
    cursor == old cursor and self == Outline { ..old self, mentions: @mentions }
  }

  if is_refused_in_proof(mark) and cursor.open_proof is some(proof) {
    problems.error(
      place,
      "the proof that begins on line {proof.place.line} needs a @qed before this",
    )
    cursor.open_proof = none
  }

  match mark {
    :heading(level) => cursor = Cursor { section: @begin_section(cursor.section, level) }
    :statement(kind, name, wording) => {
      @statements.push(Statement { kind, name, wording, place, section: cursor.section })
      cursor.last_stated = name
    }
    :assume(name, wording) =>
      @sections[cursor.section].assumed.push(Assumed { name, wording, place })
    :begin_proof(name, is_empty) => {
      subject: Text? = name else cursor.last_stated
      if subject is none {
        problems.error(
          place,
          `say what this proves, as in @proof{name}: nothing is stated since the last heading`,
        )
      }

      gaps: List<Gap> = if is_empty { [Gap { reason: :empty_proof, place }] } else { [] }
      cursor.open_proof = Proof { subject, place, section: cursor.section, gaps }
    }
    :end_proof => {
      proof = cursor.open_proof.take() else return problems.error(place, "this @qed ends no proof")
      @proofs.push(proof)
    }
    :see(names) => @mentions.append(references(names, place))
    :cite(names) => if edit cursor.open_proof is some(proof) {
      proof.cited.append(references(names, place))
    } else {
      @mentions.append(references(names, place))
    }
    :satisfies(names, evidence) => {
      edit proof =
        cursor.open_proof else return problems.error(place, "@satisfies belongs in a proof")
      proof.satisfied.append(references(names, place))
      proof.evidence.append(references(evidence, place))
    }
    :gap(description) => {
      edit proof = cursor.open_proof else return problems.error(place, "@gap belongs in a proof")
      proof.gaps.push(Gap { reason: :marked(description), place })
    }
  }
}

fn is_refused_in_proof(mark: Mark) -> Bool {
  match mark {
    :heading(_) | :statement(_, _, _) | :assume(_, _) | :begin_proof(_, _) => true
    :end_proof | :cite(_) | :see(_) | :satisfies(_, _) | :gap(_) => false
  }
}

fn references(names: [Text], place: Place) -> List<Reference> {
  names.map(name => Reference { name, place })
}

// A heading ends every open section of its own level or a deeper one.
fn Outline.begin_section(edit self, current: Size, level: Int) -> Size {
  parent = @enclosing(current).first_where(section => @sections[section].level < level)
    else panic("a file's level is below any heading's")
  @sections.push(Section { level, parent })
  @sections.size - 1
}

// A section and those around it, from the inside out.
pub fn Outline.enclosing(self, section: Size) -> List<Size> {
  var sections: List<Size> = [section], inner = section
  while @sections[inner].parent is some(parent) {
    sections.push(parent)
    inner = parent
  }

  sections
}
