// Reads a set of notes, and looks up their names to make a Theory.
import ./doubts { refuse_doubts }
import ./facts { are_in_place }
import ./faithful { is_faithful, reading_is_faithful }
import ./linker { Linked, link }
import ./marks { Placed, find_marks }
import ./names { Names }
import ./outline { Outline }
import ./place { Place }
import ./problems { Problems }
import ./theory { Citation, Result, Theory }

pub data Source { name: Text, text: Text }

// Returns none if there's an error among the problems.
pub fn read_notes(sources: [Source], edit problems: Problems) -> Theory? {
  claim (result is none) == problems.has_errors()
  claim if result is some(theory) { warns_of_shelved(theory.results, theory.citations, problems) }

  var marks = List<Placed>()
  for file, source in sources {
    if file > 0 {
      marks.push(Placed { mark: :next_file, place: Place { file, line: 1 } })
    }

    marks.append(find_marks(file, source.text, edit problems))
  }

  read_theory(marks, sources.map(source => source.name), edit problems)
}

fn read_theory(
  take marks: List<Placed>,
  take file_names: List<Text>,
  edit problems: Problems,
) -> Theory? {
  claim (result is none) == problems.has_errors()
  claim if result is some(theory) { are_in_place(old marks) and is_faithful(theory, old marks) }
  claim if result is some(theory) { warns_of_shelved(theory.results, theory.citations, problems) }

  outline = Outline.of(marks, edit problems)
  _ = take marks  // Free them now, since they take as much room as the outline.

  // A name whose mark was malformed would be reported again wherever it's used.
  if problems.has_errors() { return none }

  names = Names.of(outline, file_names, edit problems)
  Linked { results, citations, claims } = take link(outline, names, edit problems)
  refuse_doubts(outline.proofs, names, edit problems)
  for mention in outline.mentions.filter(each => names.meaning_of(each.name) is none) {
    problems.warn(mention.place, "nothing is named {mention.name}")
  }

  warn_of_shelved(results, citations, edit problems)
  if problems.has_errors() { return none }
  theory = Theory(results, copy names.assumptions, citations, claims)
  proof reading_is_faithful(theory, old marks, outline, names)
  theory
}

fn warn_of_shelved(results: [Result], citations: [Citation], edit problems: Problems) {
  claim problems.has_errors() == (old problems).has_errors()
  claim warns_of_shelved(results, citations, problems)

  var warned = Set<(Size, Size, Place)>()
  for citation in citations {
    invariant every key in warned { has_warning_at(problems, key.2) }

    Citation { from, to, place, .. } = citation
    if results[from].is_shelved or not results[to].is_shelved { continue }
    if warned.has((from, to, place)) { continue }
    warned.add((from, to, place))
    problems.warn(place, "{results[from].name} cites {results[to].name}, which is shelved")
  }
}

// No result that isn't shelved cites a shelved one without a warning at that mark's line.
spec fn warns_of_shelved(results: [Result], citations: [Citation], problems: Problems) -> Bool {
  every each in citations {
    if results.get(each.from)?.is_shelved == false and results.get(each.to)?.is_shelved == true {
      has_warning_at(problems, each.place)
    }
  }
}

spec fn has_warning_at(problems: Problems, place: Place) -> Bool {
  any problem in problems.list { problem.severity == :warning and problem.place == place }
}
