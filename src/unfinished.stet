// Works out what depends on each gap and each circular argument, and ranks the unfinished lemmas.
import ./chains { leads_onward, mutual_onward }
import ./circles { Circle, lists_circles }
import ./counts { counts_as }
import ./dependents { Routes, add_to_dependents, find_dependents, follow_citations }
import ./ranking { Ranked, are_counted, count_lemmas, in_order, is_ranking, is_unfinished }
import ./theory { Theory }

// The gaps in one result's own proof, or one circle, by its position in the list of circles.
pub type Flaw = gaps_in(Size) | circle(Size)

// A flaw that a result rests on. `through` is the first result on a shortest chain of citations to
// the flaw, and is none if the flaw is the result's own.
pub data Obstacle { flaw: Flaw, through: Size? }

pub data Survey {
  obstacles: List<List<Obstacle>>,  // One list for each result, which is empty if it isn't wanted.
  ranking: List<Ranked>,
}

// The gaps or the circle are real, and this result is one of those that have them.
pub spec fn has_flaw(theory: Theory, circles: [Circle], id: Int, flaw: Flaw) -> Bool {
  0 <= id < theory.results.size and match flaw {
    :gaps_in(owner) => owner == id and not theory.results[id].gaps.is_empty()
    :circle(at) => at < circles.size and circles[at].members.has(id)
  }
}

pub spec fn rests_on(theory: Theory, circles: [Circle], id: Int, flaw: Flaw) -> Bool {
  any owner in 0..theory.results.size {
    has_flaw(theory, circles, owner, flaw) and theory.leads_to(id, owner)
  }
}

// The flaw is the result's own, or else it really cites `through`, which rests on the flaw.
pub spec fn is_real(theory: Theory, circles: [Circle], id: Int, obstacle: Obstacle) -> Bool {
  rests_on(theory, circles, id, obstacle.flaw)
    and if obstacle.through is some(next) {
      rests_on(theory, circles, next, obstacle.flaw)
        and any citation in theory.citations { citation.from == id and citation.to == next }
    } else {
      has_flaw(theory, circles, id, obstacle.flaw)
    }
}

// Each flaw that the result rests on is listed exactly once, and nothing else is.
pub spec fn lists_flaws(theory: Theory, circles: [Circle], id: Int, obstacles: [Obstacle]) -> Bool {
  (every each in obstacles { is_real(theory, circles, id, each) })
    and obstacles.all_distinct(each => each.flaw)
    and every flaw: Flaw {
      if rests_on(theory, circles, id, flaw) {
        any each in obstacles { each.flaw == flaw }
      }
    }
}

pub fn survey(theory: Theory, circles: [Circle], is_wanted: [Bool]) -> Survey {
  require is_wanted.size == theory.results.size
  proved require lists_circles(theory, circles)
  claim result.obstacles.size == theory.results.size
  claim every id, list in result.obstacles {
    if is_wanted[id] { lists_flaws(theory, circles, id, list) }
  }

  claim is_ranking(theory, result.ranking)

  var obstacles = List.filled(theory.results.size, List<Obstacle>())
  var ranked = Map<Size, Ranked>()
  circular = Set.of(circles.flat_map(circle => circle.members))
  prove every id in 0..theory.results.size { circular.has(id) == theory.is_circular(id) }
  flaws = list_flaws(theory, circles)
  for at, flaw in flaws {
    // The lists and the ranking are right for the flaws so far.
    invariant every id, list in obstacles {
      if is_wanted[id] { lists_among(theory, circles, id, list, flaws[..at]) }
    }

    invariant are_counted(theory, ranked)
    invariant every earlier in flaws[..at] {
      every id in 0..theory.results.size {
        if has_flaw(theory, circles, id, earlier) and counts_as(theory, id, :lemma) {
          ranked.has(id)
        }
      }
    }

    owners = owners_of(circles, flaw)
    routes = find_dependents(theory, owners)
    prove traces(theory, circles, flaw, routes)
    spec before = obstacles
    add_to_dependents(routes, is_wanted, edit obstacles, through => Obstacle { flaw, through })
    prove every id, list in obstacles {
      if is_wanted[id] { lists_among(theory, circles, id, list, flaws[..at + 1]) }
    } by {
      lists_one_more(theory, circles, id, before[id], list, flaws, at, routes)
    }

    // The members of a circle have the same dependents, so one search serves them all.
    prove every owner in owners {
      every id in 0..theory.results.size { routes.has(id) == theory.leads_to(id, owner) }
    } by {
      owners_share_dependents(theory, circles, flaw, owner, id)
    }

    count_lemmas(theory, owners, routes, circular, edit ranked)
  }

  prove every id in 0..theory.results.size {
    if is_unfinished(theory, id) { ranked.has(id) }
  } by {
    prove if not theory.results[id].gaps.is_empty() { flaws.has(:gaps_in(id)) }
    prove every at in 0..circles.size { flaws.has(:circle(at)) }
    prove if theory.is_circular(id) {
      any at in 0..circles.size { has_flaw(theory, circles, id, :circle(at)) }
    }

    prove any flaw in flaws { has_flaw(theory, circles, id, flaw) }
  }

  Survey { obstacles, ranking: in_order(theory, ranked) }
}

fn list_flaws(theory: Theory, circles: [Circle]) -> List<Flaw> {
  claim result.all_distinct(flaw => flaw)
  claim every flaw: Flaw {
    result.has(flaw) == match flaw {
      :gaps_in(id) => id < theory.results.size and not theory.results[id].gaps.is_empty()
      :circle(at) => at < circles.size
    }
  }

  var flaws = List<Flaw>()
  for id, stated in theory.results {
    invariant every flaw: Flaw {
      flaws.has(flaw)
        == (flaw is :gaps_in(each) and each < id and not theory.results[each].gaps.is_empty())
    }

    if not stated.gaps.is_empty() { flaws.push(:gaps_in(id)) }
  }

  for at in 0..circles.size { flaws.push(:circle(at)) }

  flaws
}

fn owners_of(circles: [Circle], flaw: Flaw) -> List<Size> {
  match flaw {
    :gaps_in(id) => [id]
    :circle(at) => circles[at].members
  }
}

spec fn traces(theory: Theory, circles: [Circle], flaw: Flaw, routes: Routes) -> Bool {
  follow_citations(theory, :backward, routes)
    and (every id in 0..theory.results.size {
      routes.has(id) == rests_on(theory, circles, id, flaw)
    })
    and every id, step in routes { step is not none or has_flaw(theory, circles, id, flaw) }
}

spec fn lists_among(
  theory: Theory,
  circles: [Circle],
  id: Int,
  obstacles: [Obstacle],
  flaws: [Flaw],
) -> Bool {
  (every each in obstacles { is_real(theory, circles, id, each) and flaws.has(each.flaw) })
    and obstacles.all_distinct(each => each.flaw)
    and every flaw in flaws {
      if rests_on(theory, circles, id, flaw) {
        any each in obstacles { each.flaw == flaw }
      }
    }
}

proof fn lists_one_more(
  theory: Theory,
  circles: [Circle],
  id: Size,
  before: [Obstacle],
  after: [Obstacle],
  flaws: [Flaw],
  at: Int,
  routes: Routes,
) {
  require id < theory.results.size, 0 <= at < flaws.size, flaws.all_distinct(flaw => flaw)
  require lists_among(theory, circles, id, before, flaws[..at]),
    traces(theory, circles, flaws[at], routes)
  require after
    == if routes.get(id) is some(step) {
      before + [Obstacle { flaw: flaws[at], through: step?.to }]
    } else {
      before
    }

  claim lists_among(theory, circles, id, after, flaws[..at + 1])
}

proof fn owners_share_dependents(
  theory: Theory,
  circles: [Circle],
  flaw: Flaw,
  owner: Size,
  id: Int,
) {
  require lists_circles(theory, circles), has_flaw(theory, circles, owner, flaw)
  claim rests_on(theory, circles, id, flaw) == theory.leads_to(id, owner)

  if flaw is :circle(at) {
    prove every other in circles[at].members {
      if theory.leads_to(id, other) { theory.leads_to(id, owner) }
    } by {
      mutual_onward(theory, circles[at].members[0], other, owner)
      leads_onward(theory, id, other, owner)
    }
  }
}
