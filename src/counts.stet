// Counts the theorems or lemmas that rest on a result, for the ranking and for the trust table.
import ./dependents { Routes }
import ./theory { Kind, Theory }

// Counts the results of one kind that a search for dependents found, with its sources.
pub fn count_found(theory: Theory, routes: Routes, kind: Kind) -> Int {
  proved require every id, _ in routes { id < theory.results.size }
  claim every owner in 0..theory.results.size {
    if finds_dependents(theory, routes, owner) { result == resting_count(theory, owner, kind) }
  } by {
    found_are_resting(theory, owner, kind, routes.keys())
  }

  count = routes.count((id, _) => theory.results[id].counts_as(kind))
  prove count == routes.keys().count(id => counts_as(theory, id, kind))
  count
}

// The search found just the results that lead to `owner`.
pub spec fn finds_dependents(theory: Theory, routes: Routes, owner: Int) -> Bool {
  every id in 0..theory.results.size { routes.has(id) == theory.leads_to(id, owner) }
}

// How many results of one kind lead to `owner`, which may be one of them.
pub spec fn resting_count(theory: Theory, owner: Int, kind: Kind) -> Int {
  opaque

  range_list(0, theory.results.size)
    .count(id => { counts_as(theory, id, kind) and theory.leads_to(id, owner) })
}

pub spec fn counts_as(theory: Theory, id: Int, kind: Kind) -> Bool {
  0 <= id < theory.results.size
    and theory.results[id].kind == kind
    and not theory.results[id].is_shelved
}

proof fn found_are_resting(theory: Theory, owner: Int, kind: Kind, found: [Size]) {
  require found.all_distinct(id => id), every id in found { id < theory.results.size }
  require every id in 0..theory.results.size { found.has(id) == theory.leads_to(id, owner) }
  claim resting_count(theory, owner, kind) == found.count(id => counts_as(theory, id, kind))

  counts_agree(found, theory.results.size, id => counts_as(theory, id, kind))
  count_same(
    range_list(0, theory.results.size),
    id => is_among(found, id) and counts_as(theory, id, kind),
    id => counts_as(theory, id, kind) and theory.leads_to(id, owner),
  )
}

spec fn is_among(found: [Size], id: Int) -> Bool {
  any each in found { each == id }
}

// Counting some of the results that were found is counting the results that are among them.
proof fn counts_agree(found: [Size], count: Int, test: fn(Int) -> Bool) {
  require count >= 0, found.all_distinct(id => id), every id in found { id < count }
  claim found.count(id => test(id))
    == range_list(0, count).count(id => is_among(found, id) and test(id))

  if found.last() is some(last) {
    rest = found[..found.size - 1]
    counts_agree(rest, count, test)
    count_differs_at(
      range_list(0, count),
      last,
      id => is_among(found, id) and test(id),
      id => is_among(rest, id) and test(id),
    )
  }
}
