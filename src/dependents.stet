// Finds what depends on some results, or what they depend on, by following citations from them.
import ./chains { citation_leads, leads_onward, leads_to_itself, passes_along }
import ./theory { Citation, Theory }

// Maps each result that a search finds to the citation that it was found by, which is on a shortest
// way between it and a source, and each source to none. It's a Map so that a search costs only as
// much as it finds.
pub type Routes = Map<Size, Citation?>

// Backward goes from a result to those that cite it.
pub type Direction = backward | forward

pub fn Direction.start(self, citation: Citation) -> Size {
  match self {
    :backward => citation.to
    :forward => citation.from
  }
}

pub fn Direction.end(self, citation: Citation) -> Size {
  match self {
    :backward => citation.from
    :forward => citation.to
  }
}

pub spec fn Direction.reaches(self, theory: Theory, source: Int, id: Int) -> Bool {
  match self {
    :backward => theory.leads_to(id, source)
    :forward => theory.leads_to(source, id)
  }
}

// Finds the sources, and every result that depends on one of them.
pub fn find_dependents(theory: Theory, sources: [Size]) -> Routes {
  require sources.all(source => source < theory.results.size)
  claim every id in 0..theory.results.size {
    result.has(id) == any source in sources { theory.leads_to(id, source) }
  }

  claim follow_citations(theory, :backward, result)
  claim every id, step in result { (step is none) == sources.has(id) }

  routes = find_routes(theory, sources, :backward, _ => true)
  prove every id in 0..theory.results.size {
    every source in sources {
      if theory.leads_to(id, source) { routes.has(id) }
    }
  } by {
    passes_along(theory, id, source, each => not routes.has(each))
  }

  routes
}

// Adds an entry to the list of each wanted result that a search for dependents found. `entry` is
// given the result that it cites on its way to a source, or none if it's a source itself.
pub fn add_to_dependents<T: Equal + Copy>(
  routes: Routes,
  is_wanted: [Bool],
  edit lists: [List<T>],
  entry: fn(Size?) -> T,
) {
  require is_wanted.size == lists.size
  claim every id, list in lists {
    list
      == if is_wanted[id] and routes.get(id) is some(step) {
        (old lists)[id] + [entry(step?.to)]
      } else {
        (old lists)[id]
      }
  }

  for heir, route in routes {
    invariant every id, list in lists {
      list
        == if is_wanted[id] and not _rest.has(id) and routes.get(id) is some(step) {
          (old lists)[id] + [entry(step?.to)]
        } else {
          (old lists)[id]
        }
    }

    if is_wanted[heir] { lists[heir].push(entry(route?.to)) }
  }
}

pub fn find_routes(
  theory: Theory,
  sources: [Size],
  direction: Direction,
  is_followed: fn(Citation) -> Bool,
) -> Routes {
  require sources.all(source => source < theory.results.size)
  claim every source in sources { result.has(source) }
  claim every citation in theory.citations {
    if result.has(direction.start(citation)) and is_followed(citation) {
      result.has(direction.end(citation))
    }
  }

  claim follow_citations(theory, direction, result)
    and are_reached(theory, sources, direction, result)
  claim is_ordered(direction, result)
  claim every id, step in result {
    if step is some(citation) {
      is_followed(citation) and not sources.has(id)
    } else {
      sources.has(id)
    }
  }

  lists = match direction {
    :backward => theory.incoming[..]
    :forward => theory.outgoing[..]
  }

  var routes = Routes(), queue = copy sources, next = 0
  for at, source in sources {
    invariant every each in sources[..at] { routes.has(each) }
    invariant every id, step in routes { step is none and sources.has(id) }

    routes[source] = none
  }

  prove every source in sources { theory.leads_to(source, source) } by {
    leads_to_itself(theory, source)
  }

  while next < queue.size {
    invariant 0 <= next <= queue.size and follow_citations(theory, direction, routes)
    invariant are_reached(theory, sources, direction, routes) and is_ordered(direction, routes)
    invariant every id in queue { routes.has(id) }
    invariant every id, _ in routes { queue.has(id) }
    invariant every id in queue[..next] {
      every each in lists[id] {
        if is_followed(each) { routes.has(direction.end(each)) }
      }
    }

    current = queue[next]
    for at, citation in lists[current] {
      invariant next < queue.size
        and queue[next] == current
        and follow_citations(theory, direction, routes)
      invariant are_reached(theory, sources, direction, routes) and is_ordered(direction, routes)
      invariant every id in queue { routes.has(id) }
      invariant every id, _ in routes { queue.has(id) }
      invariant every id in queue[..next] {
        every each in lists[id] {
          if is_followed(each) { routes.has(direction.end(each)) }
        }
      }

      invariant every each in lists[current][..at] {
        if is_followed(each) { routes.has(direction.end(each)) }
      }

      found = direction.end(citation)
      if not routes.has(found) and is_followed(citation) {
        proof reaches_further(theory, sources, direction, citation)
        routes[found] = citation
        queue.push(found)
      }
    }

    next += 1
  }

  routes
}

// Each step is a citation in the notes, between its result and another that has a route.
pub spec fn follow_citations(theory: Theory, direction: Direction, routes: Routes) -> Bool {
  every id, step in routes {
    id < theory.results.size
      and if step is some(citation) {
        theory.citations.has(citation)
          and direction.end(citation) == id
          and routes.has(direction.start(citation))
      }
  }
}

// Each step is from a result that was found earlier, so no route goes round in a circle.
pub spec fn is_ordered(direction: Direction, routes: Routes) -> Bool {
  every at, id in routes.keys() {
    if routes.get(id) is some(some(citation)) { routes.keys()[..at].has(direction.start(citation)) }
  }
}

pub spec fn are_reached(
  theory: Theory,
  sources: [Size],
  direction: Direction,
  routes: Routes,
) -> Bool {
  every id, _ in routes {
    any source in sources { direction.reaches(theory, source, id) }
  }
}

proof fn reaches_further(
  theory: Theory,
  sources: [Size],
  direction: Direction,
  citation: Citation,
) {
  require theory.citations.has(citation)
  claim every source in sources {
    if direction.reaches(theory, source, direction.start(citation)) {
      direction.reaches(theory, source, direction.end(citation))
    }
  } by {
    citation_leads(theory, citation)
    leads_onward(theory, source, citation.from, citation.to)
  }
}
