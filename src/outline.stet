// Sorts marks into sections, statements and proofs. Names aren't looked up yet, so that a proof
// can cite a result that comes later, or in another file.
import ./facts {
  Context, Fact, after, are_in_place, context_at, encloses, is_in_place, level_begun, levels_in,
  mark_says, says,
}
import ./marks { Mark, Placed, WrittenClaim }
import ./place { Place }
import ./problems { Problems }
import ./slips { Slip }
import ./theory { Gap, Kind }

pub data Reference { name: Text, place: Place }

// A claim in a proof, with the place of its mark. Its names haven't been looked up yet.
pub data PlacedClaim { written: WrittenClaim, place: Place }

// A whole file is a section too, of level 0.
pub data Section { level: Int, parent: Size?, assumed: List<Assumed> = [] }
pub data Assumed { name: Text, wording: Text, place: Place }
pub data Statement { kind: Kind, name: Text, wording: Text, place: Place, section: Size }

pub data Proof {
  subject: Text?,  // None only after an error.
  place: Place,
  section: Size,
  cited: List<Reference> = [],
  claims: List<PlacedClaim> = [],
  evidence: List<Reference> = [],
  gaps: List<Gap> = [],
  seen: List<Text> = [],
  loose_references: List<Reference> = [],  // Those in its prose, which may name anything.
  // How it begins, if it names no result.
  opens_with_of: Bool = false,
  opening_names: List<Text> = [],
}

pub data Outline {
  sections: List<Section> = [],
  statements: List<Statement> = [],
  proofs: List<Proof> = [],
  shelved: List<Reference> = [],
  mentions: List<Reference> = [],  // The references in commentary.
}

pub spec fn Outline.says(self, fact: Fact) -> Bool {
  (any proof in @proofs { proof.says(fact) })
    or (any statement in @statements { statement.says(fact) })
    or (fact is :assumes(section, assumed)
      and section < @sections.size
      and @sections[section].assumed.has(assumed))
    or (fact is :shelves(subject) and @shelves(subject))
}

pub spec fn Outline.shelves(self, name: Text) -> Bool {
  any each in @shelved { each.name == name }
}

pub spec fn Statement.says(self, fact: Fact) -> Bool {
  fact == :states(@name, @kind, @wording, @place) or fact == :is_in(@name, @section)
}

pub spec fn Proof.says(self, fact: Fact) -> Bool {
  match fact {
    :proves(subject) => @subject == subject
    :is_in(subject, section) => @subject == subject and @section == section
    :cites(subject, cited, is_evidence) => @subject == subject and @refers_to(cited, is_evidence)
    :satisfies(subject, placed) => @subject == subject and @claims.has(placed)
    :lacks(subject, gap) => @subject == subject and @gaps.has(gap)
    :states(_, _, _, _) | :assumes(_, _) | :shelves(_) => false
  }
}

pub spec fn Proof.refers_to(self, cited: Reference, is_evidence: Bool) -> Bool {
  if is_evidence { @evidence.has(cited) } else { @cited.has(cited) }
}

pub spec fn Outline.levels(self) -> [Int] { @sections.map(section => section.level) }

// Each section's parent is the last one before it that has a higher level.
pub spec fn are_nested(sections: [Section]) -> Bool {
  every id, section in sections {
    if section.parent is some(parent) {
      parent < id
        and 0 <= sections[parent].level < section.level
        and every between in parent + 1..id { sections[between].level >= section.level }
    } else {
      section.level == 0
    }
  }
}

// Where the reading has got to.
data Cursor { section: Size, last_stated: Text? = none, open_proof: Proof? = none }

spec fn Cursor.context(self) -> Context {
  Context {
    section: @section,
    last_stated: @last_stated,
    proving: if @open_proof is some(proof) { proof.subject } else { none },
  }
}

spec fn Cursor.fits(self, outline: Outline) -> Bool {
  @section == outline.sections.size - 1 and are_nested(outline.sections)
}

spec fn Cursor.has_subject(self) -> Bool {
  not (@open_proof is some(proof) and proof.subject is none)
}

spec fn Cursor.without_seen(self) -> Cursor {
  proof = @open_proof else return self
  Cursor { ..self, open_proof: Proof { ..proof, seen: [] } }
}

spec fn has_read(outline: Outline, cursor: Cursor, fact: Fact) -> Bool {
  outline.says(fact) or (cursor.open_proof is some(proof) and proof.says(fact))
}

pub fn Outline.of(marks: [Placed], edit problems: Problems) -> Outline {
  claim are_nested(result.sections) and result.levels() == levels_in(marks)
  claim if not problems.has_errors() {
    are_in_place(marks) and every fact: Fact { result.says(fact) == says(marks, fact) }
  }

  var outline = Outline { sections: [Section { level: 0, parent: none }] }
  var cursor = Cursor { section: 0 }
  for at, placed in marks {
    invariant if not problems.has_errors() {
      cursor.has_subject()
        and cursor.context() == context_at(marks, at)
        and (every each in 0..at { is_in_place(context_at(marks, each), marks[each].mark) })
        and every fact: Fact {
          has_read(outline, cursor, fact) == any each in 0..at {
            mark_says(context_at(marks, each), marks[each].mark, marks[each].place, fact)
          }
        }
    }

    outline.add_mark(edit cursor, placed.mark, placed.place, edit problems)
  }

  cursor.end_file(edit problems)
  outline
}

fn Cursor.end_file(edit self, edit problems: Problems) {
  if @open_proof.take() is some(proof) { problems.error(proof.place, "this proof has no @qed") }
}

fn Outline.add_mark(
  edit self,
  edit cursor: Cursor,
  mark: Mark,
  place: Place,
  edit problems: Problems,
) {
  proved require cursor.fits(self)
  claim cursor.fits(self) and @levels() == (old self).levels() + level_begun(mark)
  claim problems.has_errors() or not (old problems).has_errors()
  claim if (old cursor).has_subject() and not problems.has_errors() {
    cursor.has_subject()
      and is_in_place((old cursor).context(), mark)
      and cursor.context() == after((old cursor).context(), mark)
  }

  claim if (old cursor).has_subject() and not problems.has_errors() {
    every fact: Fact {
      has_read(self, cursor, fact)
        == (has_read(old self, old cursor, fact)
          or mark_says((old cursor).context(), mark, place, fact))
    }
  }

  // A reference in commentary is noted as a mention, and as seen by any proof that it's in. It
  // changes nothing else.
  claim if mark is :see(_) or (mark is :cite(_) and old cursor.open_proof is none) {
    cursor.without_seen() == (old cursor).without_seen()
      and self == Outline { ..old self, mentions: @mentions }
  }

  if is_refused_in_proof(mark) and cursor.open_proof is some(proof) {
    problems.error(
      place,
      "the proof that begins on line {proof.place.line} needs a @qed before this",
    )
    cursor.open_proof = none
  }

  match mark {
    :next_file => {
      cursor.end_file(edit problems)
      cursor = Cursor { section: @sections.size }
      @sections.push(Section { level: 0, parent: none })
    }
    :heading(level) => cursor = Cursor { section: @begin_section(cursor.section, level) }
    :statement(kind, name, wording) => {
      @statements.push(Statement { kind, name, wording, place, section: cursor.section })
      cursor.last_stated = name
    }
    :assume(name, wording) =>
      @sections[cursor.section].assumed.push(Assumed { name, wording, place })
    :shelved(names) => @shelved.append(references(names, place))
    :begin_proof(name, is_empty) => {
      subject: Text? = name else cursor.last_stated
      if subject is none {
        problems.error(
          place,
          `say what this proves, as in @proof{name}: nothing is stated since the last heading`,
        )
      }

      gaps: List<Gap> = if is_empty { [Gap { reason: :empty_proof, place }] } else { [] }
      cursor.open_proof = Proof { subject, place, section: cursor.section, gaps }
    }
    :end_proof => {
      proof = cursor.open_proof.take() else return problems.error(place, "this @qed ends no proof")
      @proofs.push(proof)
    }
    :see(names) => {
      @mentions.append(references(names, place))
      if edit cursor.open_proof is some(proof) { proof.seen.extend(names) }
    }
    :cite(names) => if edit cursor.open_proof is some(proof) {
      proof.cited.append(references(names, place))
    } else {
      @mentions.append(references(names, place))
    }
    :satisfies(claims, evidence) => {
      edit proof =
        cursor.open_proof else return problems.error(place, "@satisfies belongs in a proof")
      proof.claims.append(placed_claims(claims, place))
      proof.evidence.append(references(evidence, place))
    }
    :gap(description) => {
      edit proof = cursor.open_proof else return problems.error(place, "@gap belongs in a proof")
      proof.gaps.push(Gap { reason: :marked(description), place })
    }
    :slip(slip) => if edit cursor.open_proof is some(proof) {
      proof.add_slip(slip, place)
    } else if slip is :stray_underline {
      problems.warn(
        place,
        "this starts no section: write a title with #, or leave a blank line above a rule",
      )
    }
  }
}

fn Proof.add_slip(edit self, slip: Slip, place: Place) {
  match slip {
    :opens_with_of => @opens_with_of = true
    :opens_with(names) => @opening_names = names
    :refers_to(names) => @loose_references.append(references(names, place))
    :todo(word) => @gaps.push(Gap { reason: :todo(word), place })
    :stray_underline => {}
  }
}

fn is_refused_in_proof(mark: Mark) -> Bool {
  match mark {
    :heading(_) | :statement(_, _, _) | :assume(_, _) | :shelved(_) | :begin_proof(_, _) => true
    :next_file | :end_proof | :cite(_) | :see(_) | :satisfies(_, _) | :gap(_) | :slip(_) => false
  }
}

fn references(names: [Text], place: Place) -> List<Reference> {
  claim every each: Reference {
    result.has(each) == (each.place == place and names.has(each.name))
  }

  names.map(name => Reference { name, place })
}

fn placed_claims(claims: [WrittenClaim], place: Place) -> List<PlacedClaim> {
  claim every each: PlacedClaim {
    result.has(each) == (each.place == place and claims.has(each.written))
  }

  claims.map(written => PlacedClaim { written, place })
}

// A heading ends every open section of its own level or a deeper one.
fn Outline.begin_section(edit self, current: Size, level: Int) -> Size {
  proved require are_nested(@sections) and current == @sections.size - 1
  claim result == current + 1 and @sections.size == result + 1 and are_nested(@sections)
  claim self == Outline { ..old self, sections: @sections } and @sections[..result] == old @sections
  claim @sections[result].level == level and @sections[result].assumed.is_empty()

  var parent = current
  while @sections[parent].level >= level {
    parent = @sections[parent].parent else panic("a file's level is below any heading's")
  }

  @sections.push(Section { level, parent })
  @sections.size - 1
}

// A section and those around it, from the inside out.
pub fn Outline.enclosing(self, section: Size) -> List<Size> {
  require section < @sections.size
  proved require are_nested(@sections)
  claim every outer: Size { result.has(outer) == encloses(@levels(), outer, section) }

  var sections: List<Size> = [section], inner = section
  while @sections[inner].parent is some(parent) {
    invariant encloses(@levels(), inner, section)
    invariant every outer: Size {
      sections.has(outer) == (outer >= inner and encloses(@levels(), outer, section))
    }

    sections.push(parent)
    inner = parent
  }

  sections
}
