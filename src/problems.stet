// Mistakes in the notes.
import ./place { Place }

// An error could change what a theorem rests on, so there's no report until it's mended.
pub type Severity = error | warning

pub data Problem { severity: Severity, place: Place, message: Text }

// Reading a mark fails with this, and then it's an error at that mark's line.
pub data Malformed { message: Text }

pub type Problems { pub readonly list: List<Problem> = [] }

pub fn Problems.new() -> Problems { Problems {} }

pub fn Problems.error(edit self, place: Place, message: Str) {
  @list.push(Problem { severity: :error, place, message })
}

pub fn Problems.warn(edit self, place: Place, message: Str) {
  @list.push(Problem { severity: :warning, place, message })
}

pub fn Problems.has_errors(self) -> Bool { @list.any(problem => problem.severity == :error) }

pub fn Problems.error_places(self) -> Set<Place> {
  Set.of(@list.filter(problem => problem.severity == :error).map(problem => problem.place))
}
