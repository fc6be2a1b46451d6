// Finds what depends on some results, by following citations backward from them.
import ./theory { Citation, Theory }

// Maps each result that leads to a source to the first citation on a shortest way there, and each
// source to none. It's a Map so that a search costs only as much as it finds.
pub type Routes = Map<Size, Citation?>

// With an assumption, this follows only the citations that carry it. With none, it follows them
// all.
pub fn find_routes(theory: Theory, sources: [Size], assumption: Size?) -> Routes {
  require sources.all(source => source < theory.results.size)
  claim every source in sources { result.has(source) }
  claim every citation in theory.citations {
    if result.has(citation.to) and is_followed(theory, citation, assumption) {
      result.has(citation.from)
    }
  }

  claim is_linked(theory, result)
  claim every id, step in result {
    if step is some(citation) { is_followed(theory, citation, assumption) } else { sources.has(id) }
  }

  var routes = Routes(), queue = copy sources, next = 0
  for at, source in sources {
    invariant every each in sources[..at] { routes.has(each) }
    invariant every id, step in routes { step is none and sources.has(id) }

    routes[source] = none
  }

  while next < queue.size {
    invariant 0 <= next <= queue.size and is_linked(theory, routes)
    invariant every id in queue { routes.has(id) }
    invariant every id, _ in routes { queue.has(id) }
    invariant every id in queue[..next] {
      every each in theory.incoming[id] {
        if is_followed(theory, each, assumption) { routes.has(each.from) }
      }
    }

    cited = queue[next]
    for at, citation in theory.incoming[cited] {
      invariant next < queue.size and queue[next] == cited and is_linked(theory, routes)
      invariant every id in queue { routes.has(id) }
      invariant every id, _ in routes { queue.has(id) }
      invariant every id in queue[..next] {
        every each in theory.incoming[id] {
          if is_followed(theory, each, assumption) { routes.has(each.from) }
        }
      }

      invariant every each in theory.incoming[cited][..at] {
        if is_followed(theory, each, assumption) { routes.has(each.from) }
      }

      if not routes.has(citation.from) and is_followed(theory, citation, assumption) {
        routes[citation.from] = citation
        queue.push(citation.from)
      }
    }

    next += 1
  }

  routes
}

fn is_followed(theory: Theory, citation: Citation, assumption: Size?) -> Bool {
  if assumption is some(carried) { theory.carries(citation, carried) } else { true }
}

// Each step is a citation in the notes, and leads to a result that has a route too.
pub spec fn is_linked(theory: Theory, routes: Routes) -> Bool {
  every id, step in routes {
    id < theory.results.size
      and if step is some(citation) {
        theory.citations.has(citation) and citation.from == id and routes.has(citation.to)
      }
  }
}
