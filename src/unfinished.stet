// Works out what depends on each gap and each circular argument, and ranks the unfinished lemmas.
import ./circles { Circle }
import ./dependents { Routes, find_dependents }
import ./theory { Theory }

// The gaps in one result's own proof, or one circle, by its position in the list of circles.
pub type Flaw = gaps_in(Size) | circle(Size)

// A flaw that a result rests on. `through` is the first result on a shortest chain of citations to
// the flaw, and is none if the flaw is the result's own.
pub data Obstacle { flaw: Flaw, through: Size? }

// A lemma that has a gap or is in a circle, and how many other results depend on it.
pub data Ranked { id: Size, is_circular: Bool, theorem_count: Int, lemma_count: Int }

pub data Survey {
  obstacles: List<List<Obstacle>>,  // One list for each result, which is empty if it isn't wanted.
  ranking: List<Ranked>,
}

pub fn survey(theory: Theory, circles: [Circle], is_wanted: [Bool]) -> Survey {
  var obstacles = List.filled(theory.results.size, List<Obstacle>())
  var ranked = Map<Size, Ranked>()
  for flaw in list_flaws(theory, circles) {
    owners: List<Size> = match flaw {
      :gaps_in(id) => [id]
      :circle(at) => circles[at].members
    }

    routes = find_dependents(theory, owners)
    for id, step in routes {
      if is_wanted[id] { obstacles[id].push(Obstacle { flaw, through: step?.to }) }
    }

    // The members of a circle have the same dependents, so one search serves them all.
    (theorem_count, lemma_count) = count_kinds(theory, routes)
    for id in owners.filter(owner => theory.results[owner].kind == :lemma) {
      is_circular = flaw is :circle(_)
      ranked[id] = Ranked { id, is_circular, theorem_count, lemma_count: lemma_count - 1 }
    }
  }

  ranking = ranked.values().sorted_by(each => (-each.theorem_count, -each.lemma_count, each.id))
  Survey { obstacles, ranking }
}

// Circles come last, so that a lemma with both kinds of flaw ends up ranked as circular.
fn list_flaws(theory: Theory, circles: [Circle]) -> List<Flaw> {
  var flaws = List<Flaw>()
  for id, stated in theory.results {
    if not stated.gaps.is_empty() { flaws.push(:gaps_in(id)) }
  }

  for at in 0..circles.size { flaws.push(:circle(at)) }

  flaws
}

// Returns how many theorems and how many lemmas have a route.
fn count_kinds(theory: Theory, routes: Routes) -> (Int, Int) {
  theorem_count = routes.count((id, _) => theory.results[id].kind == :theorem)
  (theorem_count, routes.size - theorem_count)
}
