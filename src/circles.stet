// Finds circular arguments.
import graph
import ./chains { citation_leads, mutual_is_circular }
import ./groups { are_groups, find_groups }
import ./theory { Citation, Theory }

// Results that all depend on each other, in the order that they're stated. The chain is a shortest
// way from the first of them back to itself, and may not pass through them all.
pub data Circle { members: List<Size>, chain: List<Citation> }

// The circles are in the order of their first members.
pub fn find_circles(theory: Theory) -> List<Circle> {
  claim lists_circles(theory, result)

  links = theory.citation_graph()
  groups = find_groups(theory, links.strongly_connected_components().order)
  circular = group_circular(theory, groups)
  prove every _, members in circular { is_circle(theory, members) }
  circular.values()
    .map(members => Circle { members, chain: shortest_circle(theory, links, members[0]) })
}

// Every circular result is in exactly one of the circles, and they hold no others.
pub spec fn lists_circles(theory: Theory, circles: [Circle]) -> Bool {
  (every circle in circles { is_circle(theory, circle.members) })
    and (every id in 0..theory.results.size {
      if theory.is_circular(id) {
        any circle in circles { circle.members.has(id) }
      }
    })
    and every at, circle in circles {
      every earlier in 0..at { not circles[earlier].members.has(circle.members[0]) }
    }
}

pub spec fn is_circle(theory: Theory, members: [Size]) -> Bool {
  members.size > 0
    and (every id in members { id < theory.results.size and theory.is_circular(id) })
    and every id in 0..theory.results.size { members.has(id) == theory.are_mutual(members[0], id) }
}

// The members of each group that's a circle.
fn group_circular(theory: Theory, groups: [Size]) -> Map<Size, List<Size>> {
  proved require are_groups(theory, groups)
  claim every group, members in result {
    is_circle(theory, members) and every id in members { groups[id] == group }
  }

  claim every id, group in groups {
    if theory.is_circular(id) { result.has(group) and result[group].has(id) }
  }

  var circular = Map<Size, List<Size>>()
  for id, group in groups {
    invariant every key, members in circular {
      members.size > 0 and every each in members {
        each < id and groups[each] == key and theory.is_circular(each)
      }
    }

    invariant every each in 0..id {
      if theory.is_circular(each) {
        circular.has(groups[each]) and circular[groups[each]].has(each)
      }
    }

    if cites_own_group(theory, groups, id) { circular.get_or_insert(group, []).push(id) }
  }

  prove every one in 0..groups.size {
    every other in 0..groups.size {
      if theory.is_circular(one) and theory.are_mutual(one, other) { theory.is_circular(other) }
    }
  } by {
    mutual_is_circular(theory, other, one)
  }

  circular
}

fn cites_own_group(theory: Theory, groups: [Size], id: Size) -> Bool {
  proved require are_groups(theory, groups) and id < groups.size
  claim result == theory.is_circular(id)

  prove every each in theory.citations { theory.leads_to(each.from, each.to) } by {
    citation_leads(theory, each)
  }

  theory.outgoing[id].any(citation => groups[citation.to] == groups[id])
}

fn shortest_circle(theory: Theory, links: graph.Graph, first: Size) -> List<Citation> {
  path = links.shortest_path(first, id => id == first) else panic("a circle leads back to itself")
  citations_along(theory, path)
}

fn citations_along(theory: Theory, path: [Int]) -> List<Citation> {
  List.filled_by(path.size - 1, step => {
    theory.outgoing[path[step]].first_where(citation => citation.to == path[step + 1])
      else panic("each edge of the graph is a citation")
  })
}
