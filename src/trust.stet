// Works out what each result takes on trust.
part trust_spec

import ./counts { count_found, resting_count }
import ./dependents { Routes, add_to_dependents, find_dependents }
import ./inheritance { find_heirs, has_assumption }
import ./theory { Citation, Claim, Theory }

// A known result, or a claim that's used, by its position in the theory. `covered` has the results
// that have the assumption, among those whose citations the claim covers.
pub type Trusted = known(Size) | used(at: Size, covered: List<Size>)

// The result that it belongs to.
pub fn Trusted.owner(self, theory: Theory) -> Size {
  match self {
    :known(id) => id
    :used(at, _) => theory.claims[at].from
  }
}

// Something that a result takes on trust, by its position in the list of all such things. `through`
// is as in an Obstacle.
pub data Reliance { at: Size, through: Size? }

// How many theorems depend on something that's taken on trust.
pub data Tally { at: Size, theorem_count: Int }

pub data Trust {
  reliances: List<List<Reliance>>,  // One list for each result, which is empty if it isn't wanted.
  ranking: List<Tally>,
}

// Lists the known results and then the used claims, each in the order of the notes.
pub fn list_trusted(theory: Theory, includes_claims: Bool) -> List<Trusted> {
  claim lists_trusted(theory, result, includes_claims)

  var trusted = List<Trusted>()
  for id, stated in theory.results {
    if stated.kind is :known(_) { trusted.push(:known(id)) }
  }

  if not includes_claims { return trusted }
  for at, covered in list_covered(theory) {
    if not covered.is_empty() { trusted.push(:used(at, covered)) }
  }

  trusted
}

// Returns one list for each claim.
fn list_covered(theory: Theory) -> List<List<Size>> {
  claim result.size == theory.claims.size
  claim every at, made in theory.claims { lists_covered(theory, made, result[at]) }

  var lists = List.filled(theory.claims.size, List<Size>())
  for assumption in 0..theory.assumptions.size {
    heirs = find_heirs(theory, assumption)
    for at, made in theory.claims {
      invariant lists.size == theory.claims.size and every other, each in theory.claims {
        if each.assumption < assumption or (each.assumption == assumption and other < at) {
          lists_covered(theory, each, lists[other])
        }
      }

      if made.assumption == assumption { lists[at] = find_covered(theory, made, heirs) }
    }
  }

  lists
}

// The heirs whose citations a claim covers, in the order that they're first cited.
fn find_covered(theory: Theory, made: Claim, heirs: Routes) -> List<Size> {
  proved require every id: Size { heirs.has(id) == has_assumption(theory, id, made.assumption) }
  claim lists_covered(theory, made, result)

  var covered = Set<Size>()
  for at, citation in theory.outgoing[made.from] {
    invariant every id: Size {
      covered.has(id)
        == (heirs.has(id)
          and any each in theory.outgoing[made.from][..at] { each.to == id and made.covers(each) })
    }

    if made.covers(citation) and heirs.has(citation.to) { covered.add(citation.to) }
  }

  covered.keys()
}

pub fn trace_trust(theory: Theory, trusted: [Trusted], is_wanted: [Bool]) -> Trust {
  require is_wanted.size == theory.results.size
  claim result.reliances.size == theory.results.size
  claim every id, list in result.reliances {
    if is_wanted[id] { lists_reliances(theory, trusted, id, list) }
  }

  claim ranks_trusted(theory, trusted, result.ranking)

  var reliances = List.filled(theory.results.size, List<Reliance>()), tallies = List<Tally>()
  for at, each in trusted {
    invariant reliances.size == theory.results.size and every id, list in reliances {
      if is_wanted[id] { lists_reliances(theory, trusted[..at], id, list) }
    }

    invariant are_tallied(theory, trusted[..at], tallies)
      and tallies.all_distinct(tally => tally.at)

    owner = each.owner(theory)
    routes = find_dependents(theory, [owner])
    add_to_dependents(routes, is_wanted, edit reliances, through => Reliance { at, through })
    if theory.results[owner].is_shelved { continue }
    tallies.push(Tally { at, theorem_count: count_found(theory, routes, :theorem) })
  }

  Trust { reliances, ranking: tallies.sorted_by(each => (-each.theorem_count, each.at)) }
}
