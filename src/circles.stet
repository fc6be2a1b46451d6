// Finds circular arguments.
import ./theory { Citation, Theory }

// Results that all depend on each other, in the order that they're stated. The chain is a shortest
// way from the first of them back to itself, and may not pass through them all.
pub data Circle { members: List<Size>, chain: List<Citation> }

// The circles are in the order of their first members, and no result is in two of them.
pub fn find_circles(theory: Theory) -> List<Circle> {
  links = theory.citation_graph()
  var groups = Map<Int, List<Size>>()
  for id, label in links.cycles() {
    if label is some(group) { groups.get_or_insert(group, []).push(id) }
  }

  groups.map((_, members) => {
    first = members[0]
    path = links.shortest_path(first, id => id == first) else panic("a circle leads back to itself")
    Circle { members, chain: citations_along(theory, path) }
  })
}

fn citations_along(theory: Theory, path: [Int]) -> List<Citation> {
  List.filled_by(path.size - 1, step => {
    theory.outgoing[path[step]].first_where(citation => citation.to == path[step + 1])
      else panic("each edge of the graph is a citation")
  })
}
