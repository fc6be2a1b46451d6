// What a list of marks says. This is for claims, and none of it runs.
import ./marks { Mark, Placed }
import ./outline { Assumed, PlacedClaim, Reference }
import ./place { Place }
import ./theory { Gap, Kind }

// A subject is the name of a result. Sections are numbered in the order that they begin.
pub type Fact =
  | states(subject: Text, kind: Kind, wording: Text, place: Place)
  | proves(subject: Text)
  | is_in(subject: Text, section: Size)  // It's stated or proved there.
  | assumes(section: Size, assumed: Assumed)
  | shelves(subject: Text)
  | cites(subject: Text, cited: Reference, is_evidence: Bool)
  | satisfies(subject: Text, placed: PlacedClaim)
  | lacks(subject: Text, gap: Gap)

pub spec fn says(marks: [Placed], fact: Fact) -> Bool {
  opaque

  any at in 0..marks.size {
    mark_says(context_at(marks, at), marks[at].mark, marks[at].place, fact)
  }
}

// A @see says nothing, and nor does a @cite outside a proof.
pub spec fn mark_says(context: Context, mark: Mark, place: Place, fact: Fact) -> Bool {
  match fact {
    :states(subject, kind, wording, at) =>
      mark == :statement(kind, subject, wording) and at == place
    :proves(subject) => begins_proof(context, mark, subject)
    :is_in(subject, section) => section == context.section
      and (begins_proof(context, mark, subject)
        or (mark is :statement(_, name, _) and name == subject))
    :assumes(section, assumed) => section == context.section
      and mark == :assume(assumed.name, assumed.wording)
      and assumed.place == place
    :shelves(subject) => mark is :shelved(names) and names.has(subject)
    :cites(subject, cited, is_evidence) => context.proving == subject
      and cited.place == place
      and if is_evidence {
        mark is :satisfies(_, evidence) and evidence.has(cited.name)
      } else {
        mark is :cite(names) and names.has(cited.name)
      }
    :satisfies(subject, placed) => context.proving == subject
      and placed.place == place
      and mark is :satisfies(claims, _)
      and claims.has(placed.written)
    :lacks(subject, gap) => gap.place == place and match gap.reason {
      :marked(description) => context.proving == subject and mark == :gap(description)
      :todo(word) => context.proving == subject and mark == :slip(:todo(word))
      :empty_proof => begins_proof(context, mark, subject) and mark is :begin_proof(_, true)
      :no_proof | :unknown_citation(_) => false
    }
  }
}

pub spec fn begins_proof(context: Context, mark: Mark, subject: Text) -> Bool {
  mark is :begin_proof(_, _) and after(context, mark).proving == subject
}

// Changing what commentary refers to changes nothing that the notes say.
pub proof fn commentary_says_nothing(marks: [Placed], edited: [Placed], fact: Fact) {
  require edited.size == marks.size
  require every at in 0..marks.size {
    edited[at] == marks[at]
      or (is_commentary(marks, at, marks[at].mark) and is_commentary(marks, at, edited[at].mark))
  }

  claim says(edited, fact) == says(marks, fact)

  // Commentary doesn't even change where the marks after it stand.
  prove every at in 0..=marks.size { context_at(edited, at) == context_at(marks, at) }
}

pub spec fn is_commentary(marks: [Placed], at: Int, mark: Mark) -> Bool {
  mark is :see(_) or (mark is :cite(_) and context_at(marks, at).proving is none)
}

// Where a mark stands: in which section, after which of its statements, and in whose proof.
pub spec data Context { section: Int, last_stated: Text?, proving: Text? }

pub spec fn context_at(marks: [Placed], at: Int) -> Context {
  if at <= 0 or at > marks.size {
    return Context { section: 0, last_stated: none, proving: none }
  }

  after(context_at(marks, at - 1), marks[at - 1].mark)
}

pub spec fn after(context: Context, mark: Mark) -> Context {
  match mark {
    :heading(_) | :next_file => Context {
      ..context,
      section: context.section + 1,
      last_stated: none,
    }
    :statement(_, name, _) => Context { ..context, last_stated: name }
    :begin_proof(name, _) => Context { ..context, proving: name else context.last_stated }
    :end_proof => Context { ..context, proving: none }
    :assume(_, _) | :shelved(_) | :cite(_) | :see(_) | :satisfies(_, _) | :gap(_) | :slip(_) =>
      context
  }
}

pub spec fn is_in_place(context: Context, mark: Mark) -> Bool {
  match mark {
    :heading(_) | :next_file | :statement(_, _, _) | :assume(_, _) | :shelved(_) =>
      context.proving is none
    :begin_proof(_, _) => context.proving is none and after(context, mark).proving is not none
    :end_proof | :satisfies(_, _) | :gap(_) => context.proving is not none
    :cite(_) | :see(_) | :slip(_) => true
  }
}

// Every mark is in a place where it counts, and every proof ends.
pub spec fn are_in_place(marks: [Placed]) -> Bool {
  (every at, placed in marks { is_in_place(context_at(marks, at), placed.mark) })
    and context_at(marks, marks.size).proving is none
}

// The level of each section. A whole file is a section of level 0.
pub spec fn levels_in(marks: [Placed]) -> [Int] {
  last = marks.last() else return [0]
  levels_in(marks[..marks.size - 1]) + level_begun(last.mark)
}

pub spec fn level_begun(mark: Mark) -> [Int] {
  if mark is :heading(level) { [level] } else if mark is :next_file { [0] } else { [] }
}

// A section lasts until one of its own level or a higher one begins.
pub spec fn encloses(levels: [Int], outer: Int, inner: Int) -> Bool {
  0 <= outer <= inner < levels.size
    and every later in outer + 1..=inner { levels[later] > levels[outer] }
}
