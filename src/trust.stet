// Works out what each result takes on trust.
import ./dependents { Routes, find_dependents }
import ./inheritance { find_heirs }
import ./theory { Claim, Theory }

// A known result, or a claim that's used, by its position in the theory. `covered` has the results
// that have the assumption, among those whose citations the claim covers.
pub type Trusted = known(Size) | used(at: Size, covered: List<Size>)

// The result that it belongs to.
pub fn Trusted.owner(self, theory: Theory) -> Size {
  match self {
    :known(id) => id
    :used(at, _) => theory.claims[at].from
  }
}

// Something that a result takes on trust, by its position in the list of all such things. `through`
// is as in an Obstacle.
pub data Reliance { at: Size, through: Size? }

// How many theorems depend on something that's taken on trust.
pub data Tally { at: Size, theorem_count: Int }

pub data Trust {
  reliances: List<List<Reliance>>,  // One list for each result, which is empty if it isn't wanted.
  ranking: List<Tally>,
}

// Lists the known results and then the used claims, each in the order of the notes.
pub fn list_trusted(theory: Theory, includes_claims: Bool) -> List<Trusted> {
  var trusted = List<Trusted>()
  for id, stated in theory.results {
    if stated.kind is :known(_) { trusted.push(:known(id)) }
  }

  if not includes_claims { return trusted }
  for at, covered in list_covered(theory) {
    if not covered.is_empty() { trusted.push(:used(at, covered)) }
  }

  trusted
}

// Returns one list for each claim.
fn list_covered(theory: Theory) -> List<List<Size>> {
  var lists = List.filled(theory.claims.size, List<Size>())
  for assumption in 0..theory.assumptions.size {
    heirs = find_heirs(theory, assumption)
    for at, made in theory.claims {
      if made.assumption == assumption { lists[at] = find_covered(theory, made, heirs) }
    }
  }

  lists
}

// The heirs whose citations a claim covers, in the order that they're first cited.
fn find_covered(theory: Theory, made: Claim, heirs: Routes) -> List<Size> {
  var covered = Set<Size>()
  for citation in theory.outgoing[made.from] {
    if made.covers(citation) and heirs.has(citation.to) { covered.add(citation.to) }
  }

  covered.keys()
}

pub fn trace_trust(theory: Theory, trusted: [Trusted], is_wanted: [Bool]) -> Trust {
  require is_wanted.size == theory.results.size

  var reliances = List.filled(theory.results.size, List<Reliance>()), tallies = List<Tally>()
  for at, each in trusted {
    routes = find_dependents(theory, [each.owner(theory)])
    add_reliances(at, routes, is_wanted, edit reliances)
    theorem_count = routes.count((id, _) => theory.results[id].kind == :theorem)
    tallies.push(Tally { at, theorem_count })
  }

  Trust { reliances, ranking: tallies.sorted_by(each => (-each.theorem_count, each.at)) }
}

fn add_reliances(at: Size, routes: Routes, is_wanted: [Bool], edit lists: [List<Reliance>]) {
  require is_wanted.size == lists.size

  for heir, route in routes {
    if is_wanted[heir] { lists[heir].push(Reliance { at, through: route?.to }) }
  }
}
