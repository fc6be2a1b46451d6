// Works out what each result takes on trust.
import ./dependents { Routes, find_dependents }
import ./theory { Theory }

pub type Trusted = known(Size)

// The result that it belongs to.
pub fn Trusted.owner(self) -> Size {
  match self {
    :known(id) => id
  }
}

// Something that a result takes on trust, by its position in the list of all such things. `through`
// is as in an Obstacle.
pub data Reliance { at: Size, through: Size? }

// Lists the known results, in the order of the notes.
pub fn list_trusted(theory: Theory) -> List<Trusted> {
  var trusted = List<Trusted>()
  for id, stated in theory.results {
    if stated.kind is :known(_) { trusted.push(:known(id)) }
  }

  trusted
}

// Returns one list for each result, which is empty if it isn't wanted.
pub fn find_reliances(
  theory: Theory,
  trusted: [Trusted],
  is_wanted: [Bool],
) -> List<List<Reliance>> {
  require is_wanted.size == theory.results.size

  var lists = List.filled(theory.results.size, List<Reliance>())
  for at, each in trusted {
    add_reliances(at, find_dependents(theory, [each.owner()]), is_wanted, edit lists)
  }

  lists
}

fn add_reliances(at: Size, routes: Routes, is_wanted: [Bool], edit lists: [List<Reliance>]) {
  require is_wanted.size == lists.size

  for heir, route in routes {
    if is_wanted[heir] { lists[heir].push(Reliance { at, through: route?.to }) }
  }
}
