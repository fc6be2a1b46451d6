// Sorts results into groups, in which they all depend on each other.
import ./chains { citations_extend, leads_to_itself, mutual_onward, passes_along }
import ./dependents { Routes, find_routes }
import ./theory { Theory }

// Returns a number for each result. `order` should have each result after those that it depends on,
// as far as circles allow. A wrong order makes this slow, but doesn't change who shares a group.
pub fn find_groups(theory: Theory, order: [u32]) -> List<Size> {
  claim are_groups(theory, result)

  count = theory.results.size
  var groups = List<Size?>.filled(count, none)
  for node in order { settle(theory, Int(node), edit groups) }

  // Nothing is left by now, unless the order missed it.
  for id in 0..count { settle(theory, id, edit groups) }

  groups.map(group => group else panic("every result has been settled"))
}

// Two results have the same number just when each leads to the other.
pub spec fn are_groups(theory: Theory, groups: [Size]) -> Bool {
  groups.size == theory.results.size and every one in 0..groups.size {
    every other in 0..groups.size {
      (groups[one] == groups[other]) == theory.are_mutual(one, other)
    }
  }
}

// Each group that has been found has all of its members, and is numbered after one of them.
spec fn are_whole(theory: Theory, groups: [Size?]) -> Bool {
  groups.size == theory.results.size and every one in 0..groups.size {
    if groups[one] is some(leader) {
      leader < groups.size and groups[leader] == leader and every other in 0..groups.size {
        (groups[other] == leader) == theory.are_mutual(one, other)
      }
    }
  }
}

// Finds a result's group, unless it has one already.
fn settle(theory: Theory, id: Size, edit groups: [Size?]) {
  require id < groups.size
  proved require are_whole(theory, groups)
  claim are_whole(theory, groups) and groups[id] is not none
  claim every at, group in old groups { group is none or groups[at] is not none }

  if groups[id] is not none { return }
  spec before = groups
  if theory.outgoing[id].all(citation => groups[citation.to] is not none) {
    proof is_alone(theory, groups, id)
    groups[id] = id
  } else {
    members = find_members(theory, groups, id)
    for member, _ in members {
      invariant every at in 0..groups.size {
        groups[at] == if members.has(at) and not _rest.has(at) { some(id) } else { before[at] }
      }

      groups[member] = id
    }
  }

  proof stay_whole(theory, before, groups, id)
}

// No circle passes through another group, so the searches needn't enter those that are settled.
fn find_members(theory: Theory, groups: [Size?], id: Size) -> Routes {
  require id < groups.size
  proved require are_whole(theory, groups) and groups[id] is none
  claim every other in 0..groups.size { result.has(other) == theory.are_mutual(id, other) }

  ahead = find_routes(theory, [id], :forward, each => groups.get(each.to) is some(none))
  prove every other in 0..groups.size {
    if theory.are_mutual(id, other) { ahead.has(other) }
  } by {
    mutual_is_ahead(theory, id, other, each => 0 <= each and ahead.has(each))
  }

  members = find_routes(theory, [id], :backward, each => ahead.has(each.from))
  prove every other in 0..groups.size {
    if theory.are_mutual(id, other) { members.has(other) }
  } by {
    mutual_is_behind(theory, id, other, each => 0 <= each and members.has(each))
  }

  members
}

// A search finds all of a result's group if it follows every citation within that group.
proof fn mutual_is_ahead(theory: Theory, id: Int, other: Int, is_found: fn(Int) -> Bool) {
  require is_found(id), theory.are_mutual(id, other)
  require every citation in theory.citations {
    if is_found(citation.from) and theory.are_mutual(id, citation.to) { is_found(citation.to) }
  }

  claim is_found(other)

  citations_extend(theory, id)
  passes_along(
    theory,
    id,
    other,
    each => theory.leads_to(id, each) and (is_found(each) or not theory.leads_to(each, id)),
  )
}

proof fn mutual_is_behind(theory: Theory, id: Int, other: Int, is_found: fn(Int) -> Bool) {
  require is_found(id), theory.are_mutual(id, other)
  require every citation in theory.citations {
    if is_found(citation.to) and theory.are_mutual(id, citation.from) { is_found(citation.from) }
  }

  claim is_found(other)

  citations_extend(theory, id)
  passes_along(
    theory,
    other,
    id,
    each => theory.leads_to(id, each) and not (is_found(each) and theory.leads_to(each, id)),
  )
}

proof fn is_alone(theory: Theory, groups: [Size?], id: Size) {
  require are_whole(theory, groups), id < groups.size, groups[id] is none
  require every citation in theory.outgoing[id] { groups[citation.to] is not none }
  claim every other in 0..groups.size { theory.are_mutual(id, other) == (other == id) } by {
    leads_to_itself(theory, id)
    if theory.are_mutual(id, other) { mutual_is_ahead(theory, id, other, each => each == id) }
  }
}

proof fn stay_whole(theory: Theory, before: [Size?], after: [Size?], id: Size) {
  require are_whole(theory, before), id < before.size, before[id] is none, after.size == before.size
  require every at in 0..after.size {
    after[at] == if theory.are_mutual(id, at) { some(id) } else { before[at] }
  }

  claim are_whole(theory, after)

  prove every one in 0..after.size {
    every other in 0..after.size {
      if theory.are_mutual(id, one) {
        theory.are_mutual(id, other) == theory.are_mutual(one, other)
      }
    }
  } by {
    mutual_onward(theory, id, one, other)
  }
}
