// Gives each name in an outline its meaning. Results and assumptions share one set of names, across
// all the files.
import ./outline { Assumed, Outline, Section, Statement }
import ./place { Place }
import ./problems { Problems }
import ./theory { Assumption }

// A position among the outline's statements, or among the assumptions.
pub type Meaning = result(Size) | assumption(Size)
data Definition { meaning: Meaning, place: Place }

pub type Names {
  pub readonly file_names: List<Text>,
  pub readonly assumptions: List<Assumption> = [],
  definitions: Map<Text, Definition> = Map(),
}
  claim every id, each in @assumptions { @definitions.get(each.name)?.meaning == :assumption(id) }
  claim every name, each in @definitions {
    if each.meaning is :assumption(id) { id < @assumptions.size and @assumptions[id].name == name }
  }

pub fn Names.of(outline: Outline, take file_names: List<Text>, edit problems: Problems) -> Names {
  claim problems.has_errors() or not (old problems).has_errors()
  claim result.list_assumptions(outline.sections) and result.point_into(outline.statements)
  claim problems.has_errors() or result.cover(outline.statements)

  var names = Names { file_names }
  for at, section in outline.sections {
    invariant problems.has_errors() or not (old problems).has_errors()
    invariant names.point_into([])
    invariant names.list_assumptions(outline.sections[..at])

    spec before = names
    for done, assumed in section.assumed {
      invariant problems.has_errors() or not (old problems).has_errors()
      invariant names.point_into([])
      invariant every name: Text {
        (names.assumption_named(name) is not none)
          == (before.assumption_named(name) is not none
            or any each in section.assumed[..done] { each.name == name })
      }

      names.add_assumption(assumed, edit problems)
    }
  }

  spec assumed_only = names
  for id, statement in outline.statements {
    invariant problems.has_errors() or not (old problems).has_errors()
    invariant every name: Text {
      names.assumption_named(name) == assumed_only.assumption_named(name)
    }

    invariant names.point_into(outline.statements)
    invariant problems.has_errors() or names.cover(outline.statements[..id])

    names.add_statement(id, statement, edit problems)
  }

  names
}

pub spec fn Names.list_assumptions(self, sections: [Section]) -> Bool {
  every name: Text {
    (@assumption_named(name) is not none) == any section in sections {
      any each in section.assumed { each.name == name }
    }
  }
}

// A result's name leads to a statement that has that name.
pub spec fn Names.point_into(self, statements: [Statement]) -> Bool {
  every name: Text {
    if @meaning_of(name) is some(:result(id)) {
      id < statements.size and statements[id].name == name
    }
  }
}

// Each statement's name leads back to it, so no other has that name.
pub spec fn Names.cover(self, statements: [Statement]) -> Bool {
  every id, statement in statements {
    @meaning_of(statement.name) is some(:result(named)) and named == id
  }
}

// Several sections may make the same assumption, as long as they don't word it differently.
fn Names.add_assumption(edit self, assumed: Assumed, edit problems: Problems) {
  Assumed { name, wording, place } = assumed
  id = @assumption_named(name) else {
    @definitions[name] = Definition { meaning: :assumption(@assumptions.size), place }
    return @assumptions.push(Assumption { name, wording })
  }

  if wording.is_empty() or wording == @assumptions[id].wording { return }
  if not @assumptions[id].wording.is_empty() {
    return problems.error(place, "{name} is worded differently at {@where_defined(name)}")
  }

  @assumptions[id].wording = wording
  @definitions[name].place = place
}

fn Names.add_statement(edit self, id: Size, statement: Statement, edit problems: Problems) {
  Statement { name, place, .. } = statement
  if @definitions.has(name) {
    return problems.error(place, "the name {name} is also used at {@where_defined(name)}")
  }

  @definitions[name] = Definition { meaning: :result(id), place }
}

pub fn Names.meaning_of(self, name: Str) -> Meaning? { @definitions.get(name)?.meaning }

pub fn Names.assumption_named(self, name: Str) -> Size? {
  if @meaning_of(name) is some(:assumption(id)) { id } else { none }
}

fn Names.where_defined(self, name: Str) -> Text { @definitions[name].place.text(@file_names) }
