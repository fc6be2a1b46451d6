// Carries assumptions along citations.
import ./dependents { Routes, find_routes, follow_citations, is_ordered }
import ./theory { Chain, Citation, Premise, Theory, end_of }

// An assumption that a result rests on. The chain leads from that result to the one that has the
// premise, and is empty if they're the same.
pub data Inherited { premise: Premise, chain: List<Citation> }

// The chain is real, the result at its end has the premise, and no claim stops its assumption at
// any link.
pub spec fn explains(theory: Theory, start: Int, premise: Premise, chain: [Citation]) -> Bool {
  0 <= start < theory.results.size
    and theory.is_chain(start, chain)
    and theory.results[end_of(start, chain)].premises.has(premise)
    and every link in chain { not theory.stops(link, premise.assumption) }
}

// The result makes the assumption or inherits it.
pub spec fn has_assumption(theory: Theory, id: Int, assumption: Int) -> Bool {
  opaque

  any premise: Premise, chain: Chain {
    premise.assumption == assumption and explains(theory, id, premise, chain.links)
  }
}

// Lists the assumptions that each result rests on, each with a shortest chain. Chains can be long,
// so a result that isn't wanted gets an empty list.
pub fn find_inherited(theory: Theory, is_wanted: [Bool]) -> List<List<Inherited>> {
  require is_wanted.size == theory.results.size
  claim result.size == theory.results.size
  claim every id, list in result {
    every each in list { explains(theory, id, each.premise, each.chain) }
  }

  claim every id in 0..result.size {
    every premise: Premise, chain: Chain {
      if is_wanted[id] and explains(theory, id, premise, chain.links) {
        any each in result[id] { each.premise.assumption == premise.assumption }
      }
    }
  }

  var lists = List.filled(theory.results.size, List<Inherited>())
  for assumption in 0..theory.assumptions.size {
    invariant every id in 0..lists.size {
      every premise: Premise, chain: Chain {
        if is_wanted[id]
            and premise.assumption < assumption
            and explains(theory, id, premise, chain.links) {
          any each in lists[id] { each.premise.assumption == premise.assumption }
        }
      }
    }

    pass_on(theory, assumption, is_wanted, edit lists)
  }

  lists
}

// Adds an assumption to the list of each wanted result that rests on it.
fn pass_on(theory: Theory, assumption: Size, is_wanted: [Bool], edit lists: [List<Inherited>]) {
  require is_wanted.size == theory.results.size, lists.size == theory.results.size
  claim every id, list in lists {
    every each in list {
      (old lists)[id].has(each) or explains(theory, id, each.premise, each.chain)
    }
  }

  claim every id, list in old lists {
    every each in list { lists[id].has(each) }
  }

  claim every id in 0..lists.size {
    every premise: Premise, chain: Chain {
      if is_wanted[id]
          and premise.assumption == assumption
          and explains(theory, id, premise, chain.links) {
        any each in lists[id] { each.premise.assumption == assumption }
      }
    }
  }

  routes = find_heirs(theory, assumption)
  for heir, _ in routes {
    invariant every id, _ in routes {
      if is_wanted[id] and not _rest.has(id) {
        any each in lists[id] { each.premise.assumption == assumption }
      }
    }

    if is_wanted[heir] {
      lists[heir].push(follow_route(theory, assumption, routes, heir))
    }
  }
}

// Finds the results that rest on an assumption.
pub fn find_heirs(theory: Theory, assumption: Size) -> Routes {
  claim leads_to_premises(theory, assumption, result)
  claim every id: Size, premise: Premise, chain: Chain {
    if premise.assumption == assumption and explains(theory, id, premise, chain.links) {
      result.has(id)
    }
  }

  claim every id: Size { result.has(id) == has_assumption(theory, id, assumption) }

  var sources = List<Size>()
  for id, stated in theory.results {
    invariant every source in sources { source < id and assumes(theory, source, assumption) }
    invariant every each in 0..id {
      if assumes(theory, each, assumption) { sources.has(each) }
    }

    if stated.has_premise(assumption) { sources.push(id) }
  }

  routes = find_routes(theory, sources, :backward, each => theory.carries(each, assumption))
  prove every id: Size, premise: Premise, chain: Chain {
    if premise.assumption == assumption and explains(theory, id, premise, chain.links) {
      routes.has(id)
    }
  } by {
    reaches_start(theory, routes, id, premise, chain.links, chain.links.size)
  }

  prove every id in routes.keys() { has_assumption(theory, id, assumption) } by {
    heir_has_assumption(theory, assumption, routes, routes.size)
  }

  routes
}

fn follow_route(theory: Theory, assumption: Size, routes: Routes, heir: Size) -> Inherited {
  proved require leads_to_premises(theory, assumption, routes) and routes.has(heir)
  claim result.premise.assumption == assumption
  claim explains(theory, heir, result.premise, result.chain)

  var chain = List<Citation>(), end = heir
  while routes[end] is some(citation) {
    invariant routes.has(end) and end == end_of(heir, chain) and theory.is_chain(heir, chain)
    invariant every link in chain { not theory.stops(link, assumption) }

    chain.push(citation)
    end = citation.to
  }

  // So the panic below can't happen.
  prove assumes(theory, end, assumption)
  premise = theory.results[end].premises.first_where(each => each.assumption == assumption)
    else panic("a route ends at a result that makes the assumption")
  Inherited { premise, chain }
}

spec fn assumes(theory: Theory, id: Int, assumption: Int) -> Bool {
  0 <= id < theory.results.size
    and any premise in theory.results[id].premises { premise.assumption == assumption }
}

spec fn leads_to_premises(theory: Theory, assumption: Size, routes: Routes) -> Bool {
  follow_citations(theory, :backward, routes) and every id, step in routes {
    if step is some(citation) {
      theory.carries(citation, assumption)
    } else {
      assumes(theory, id, assumption)
    }
  }
}

// Walks back along a chain, from the result that its first `count` links lead to.
proof fn reaches_start(
  theory: Theory,
  routes: Routes,
  start: Size,
  premise: Premise,
  chain: [Citation],
  count: Int,
) {
  require explains(theory, start, premise, chain), 0 <= count <= chain.size
  require routes.has(if count == 0 { start } else { chain[count - 1].to })
  require every citation in theory.citations {
    if routes.has(citation.to) and theory.carries(citation, premise.assumption) {
      routes.has(citation.from)
    }
  }

  claim routes.has(start)

  if count > 0 {
    reaches_start(theory, routes, start, premise, chain, count - 1)
  }
}

pub proof fn inherits(theory: Theory, citation: Citation, assumption: Int) {
  require theory.citations.has(citation)
  claim if has_assumption(theory, citation.to, assumption)
      and not theory.stops(citation, assumption) {
    has_assumption(theory, citation.from, assumption)
  }

  prove every premise: Premise, chain: Chain {
    if premise.assumption == assumption
        and explains(theory, citation.to, premise, chain.links)
        and not theory.stops(citation, assumption) {
      has_assumption(theory, citation.from, assumption)
    }
  } by {
    chain_has_assumption(theory, citation.from, premise, Chain { links: [citation] + chain.links })
  }
}

proof fn chain_has_assumption(theory: Theory, id: Int, premise: Premise, chain: Chain) {
  require explains(theory, id, premise, chain.links)
  claim has_assumption(theory, id, premise.assumption)
}

// Goes through the first `count` heirs, in the order that they were found.
proof fn heir_has_assumption(theory: Theory, assumption: Size, routes: Routes, count: Int) {
  require leads_to_premises(theory, assumption, routes), is_ordered(:backward, routes)
  require 0 <= count <= routes.size
  claim every id in routes.keys()[..count] { has_assumption(theory, id, assumption) }

  if count > 0 {
    heir_has_assumption(theory, assumption, routes, count - 1)
    heir = routes.keys()[count - 1]
    if routes[heir] is some(citation) {
      inherits(theory, citation, assumption)
    } else {
      prove every premise in theory.results[heir].premises {
        has_assumption(theory, heir, premise.assumption)
      } by {
        chain_has_assumption(theory, heir, premise, Chain { links: [] })
      }
    }
  }
}
