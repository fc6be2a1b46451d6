// What the claims about trust say: what is listed under each result, and in the table.
part of trust

// Each known result is there once, and with `includes_claims` so is each claim that's used. Nothing
// else is, and they're in order.
pub spec fn lists_trusted(theory: Theory, trusted: [Trusted], includes_claims: Bool) -> Bool {
  (every each in trusted { is_trusted(theory, each, includes_claims) })
    and (every id, stated in theory.results {
      if stated.kind is :known(_) { trusted.has(:known(id)) }
    })
    and (every at, made in theory.claims {
      every id: Size {
        if includes_claims and is_covered(theory, made, id) {
          any each in trusted { each is :used(listed, _) and listed == at }
        }
      }
    })
    and every later in 0..trusted.size {
      every earlier in 0..later {
        turn_of(theory, trusted[earlier]) < turn_of(theory, trusted[later])
      }
    }
}

pub spec fn is_trusted(theory: Theory, trusted: Trusted, includes_claims: Bool) -> Bool {
  match trusted {
    :known(id) => id < theory.results.size and theory.results[id].kind is :known(_)
    :used(at, covered) => includes_claims
      and at < theory.claims.size
      and covered.size > 0
      and lists_covered(theory, theory.claims[at], covered)
  }
}

pub spec fn turn_of(theory: Theory, trusted: Trusted) -> Int {
  match trusted {
    :known(id) => id
    :used(at, _) => theory.results.size + at
  }
}

pub spec fn lists_covered(theory: Theory, made: Claim, covered: [Size]) -> Bool {
  covered.all_distinct(id => id)
    and every id: Size { covered.has(id) == is_covered(theory, made, id) }
}

// The claim covers a citation of a result that has its assumption.
pub spec fn is_covered(theory: Theory, made: Claim, id: Int) -> Bool {
  has_assumption(theory, id, made.assumption)
    and any citation in theory.citations { citation.to == id and made.covers(citation) }
}

pub spec fn owner_of(theory: Theory, trusted: Trusted) -> Int {
  match trusted {
    :known(id) => id
    :used(at, _) => if theory.claims.get(at) is some(made) { made.from } else { -1 }
  }
}

// The result lists just those of `trusted` that it depends on, once each and in order.
pub spec fn lists_reliances(
  theory: Theory,
  trusted: [Trusted],
  id: Int,
  reliances: [Reliance],
) -> Bool {
  (every each in reliances {
    each.at < trusted.size
      and is_route(theory, id, each.through, owner_of(theory, trusted[each.at]))
  })
    and (every at in 0..trusted.size {
      if theory.leads_to(id, owner_of(theory, trusted[at])) {
        any each in reliances { each.at == at }
      }
    })
    and every later in 0..reliances.size {
      every earlier in 0..later { reliances[earlier].at < reliances[later].at }
    }
}

// The result is the owner, or else it really cites `through`, which leads there.
pub spec fn is_route(theory: Theory, id: Int, through: Size?, owner: Int) -> Bool {
  theory.leads_to(id, owner)
    and if through is some(next) {
      theory.leads_to(next, owner)
        and any citation in theory.citations { citation.from == id and citation.to == next }
    } else {
      id == owner
    }
}

// No row is there twice, and each is in the right place.
pub spec fn ranks_trusted(theory: Theory, trusted: [Trusted], ranking: [Tally]) -> Bool {
  are_tallied(theory, trusted, ranking) and every later in 0..ranking.size {
    every earlier in 0..later { comes_before(ranking[earlier], ranking[later]) }
  }
}

// Each of `trusted` is there with the right count, unless it's the claim of a shelved result. A
// theorem counts for its own claims.
pub spec fn are_tallied(theory: Theory, trusted: [Trusted], tallies: [Tally]) -> Bool {
  (every each in tallies {
    each.at < trusted.size
      and not theory.is_shelved(owner_of(theory, trusted[each.at]))
      and each.theorem_count == resting_count(theory, owner_of(theory, trusted[each.at]), :theorem)
  })
    and every at in 0..trusted.size {
      theory.is_shelved(owner_of(theory, trusted[at])) or any each in tallies { each.at == at }
    }
}

pub spec fn comes_before(one: Tally, other: Tally) -> Bool {
  one.theorem_count > other.theorem_count
    or (one.theorem_count == other.theorem_count and one.at < other.at)
}

// One of the reliances is a claim that the assumption is met.
pub spec fn lists_claim(
  theory: Theory,
  trusted: [Trusted],
  reliances: [Reliance],
  assumption: Size,
) -> Bool {
  any each in reliances {
    trusted.get(each.at) is some(:used(at, _)) and theory.claims.get(at)?.assumption == assumption
  }
}

// Wherever a claim stops an assumption on its way to a result, that result lists it.
pub proof fn stop_is_listed(
  theory: Theory,
  trusted: [Trusted],
  id: Size,
  reliances: [Reliance],
  citation: Citation,
  assumption: Size,
) {
  require lists_trusted(theory, trusted, true), lists_reliances(theory, trusted, id, reliances)
  require theory.citations.has(citation), theory.leads_to(id, citation.from)
  require has_assumption(theory, citation.to, assumption)
  claim if theory.stops(citation, assumption) {
    lists_claim(theory, trusted, reliances, assumption)
  }
}
