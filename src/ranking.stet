// Ranks the unfinished lemmas, by how much depends on them.
import ./chains { leads_to_itself }
import ./dependents { Routes }
import ./theory { Kind, Theory }

// A lemma that has a gap or is in a circle, and how many other results depend on it. Shelved
// results are neither ranked nor counted.
pub data Ranked { id: Size, is_circular: Bool, theorem_count: Int, lemma_count: Int }

// Each unfinished lemma is there once, with the right counts, and in the right place.
pub spec fn is_ranking(theory: Theory, ranking: [Ranked]) -> Bool {
  (every each in ranking { is_counted(theory, each) })
    and (every id in 0..theory.results.size {
      if is_unfinished(theory, id) {
        any each in ranking { each.id == id }
      }
    })
    and every later in 0..ranking.size {
      every earlier in 0..later { outranks(ranking[earlier], ranking[later]) }
    }
}

pub spec fn is_unfinished(theory: Theory, id: Int) -> Bool {
  counts_as(theory, id, :lemma)
    and (not theory.results[id].gaps.is_empty() or theory.is_circular(id))
}

pub spec fn is_counted(theory: Theory, ranked: Ranked) -> Bool {
  is_unfinished(theory, ranked.id)
    and ranked.is_circular == theory.is_circular(ranked.id)
    and ranked.theorem_count == dependent_count(theory, ranked.id, :theorem)
    and ranked.lemma_count == dependent_count(theory, ranked.id, :lemma)
}

pub spec fn dependent_count(theory: Theory, id: Int, kind: Kind) -> Int {
  opaque

  range_list(0, theory.results.size).count(other => {
    other != id and counts_as(theory, other, kind) and theory.leads_to(other, id)
  })
}

pub spec fn counts_as(theory: Theory, id: Int, kind: Kind) -> Bool {
  0 <= id < theory.results.size
    and theory.results[id].kind == kind
    and not theory.results[id].is_shelved
}

pub spec fn outranks(one: Ranked, other: Ranked) -> Bool {
  if one.theorem_count != other.theorem_count {
    one.theorem_count > other.theorem_count
  } else if one.lemma_count != other.lemma_count {
    one.lemma_count > other.lemma_count
  } else {
    one.id < other.id
  }
}

pub spec fn are_counted(theory: Theory, ranked: Map<Size, Ranked>) -> Bool {
  every id, each in ranked { each.id == id and is_counted(theory, each) }
}

// Adds the lemmas among `owners`, which share a flaw. `routes` has all that depends on them.
pub fn count_lemmas(
  theory: Theory,
  owners: [Size],
  routes: Routes,
  circular: Set<Size>,
  edit ranked: Map<Size, Ranked>,
) {
  proved require are_counted(theory, ranked) and every id, _ in routes { id < theory.results.size }
  proved require every id in 0..theory.results.size { circular.has(id) == theory.is_circular(id) }
  proved require every owner in owners {
    owner < theory.results.size
      and (not theory.results[owner].gaps.is_empty() or theory.is_circular(owner))
      and every id in 0..theory.results.size { routes.has(id) == theory.leads_to(id, owner) }
  }

  claim are_counted(theory, ranked) and every id, _ in old ranked { ranked.has(id) }
  claim every id in owners { not counts_as(theory, id, :lemma) or ranked.has(id) }

  theorem_count = routes.count((id, _) => theory.results[id].counts_as(:theorem))

  // A lemma isn't its own dependent.
  lemma_count = routes.count((id, _) => theory.results[id].counts_as(:lemma)) - 1
  prove theorem_count == routes.keys().count(id => counts_as(theory, id, :theorem))
  prove lemma_count == routes.keys().count(id => counts_as(theory, id, :lemma)) - 1
  for id in owners {
    invariant are_counted(theory, ranked) and every each, _ in old ranked { ranked.has(each) }

    if not theory.results[id].counts_as(:lemma) { continue }
    proof counts_dependents(theory, id, routes.keys())
    ranked[id] = Ranked { id, is_circular: circular.has(id), theorem_count, lemma_count }
  }
}

pub fn in_order(theory: Theory, ranked: Map<Size, Ranked>) -> List<Ranked> {
  proved require are_counted(theory, ranked)
  proved require every id in 0..theory.results.size {
    not is_unfinished(theory, id) or ranked.has(id)
  }

  claim is_ranking(theory, result)

  ranked.values().sorted_by(each => (-each.theorem_count, -each.lemma_count, each.id))
}

proof fn counts_dependents(theory: Theory, lemma: Size, found: [Size]) {
  require counts_as(theory, lemma, :lemma), found.all_distinct(id => id)
  require every id in found { id < theory.results.size }
  require every id in 0..theory.results.size { found.has(id) == theory.leads_to(id, lemma) }
  claim dependent_count(theory, lemma, :theorem)
    == found.count(id => counts_as(theory, id, :theorem))
  claim dependent_count(theory, lemma, :lemma)
    == found.count(id => counts_as(theory, id, :lemma)) - 1

  count = theory.results.size
  ids = range_list(0, count)
  leads_to_itself(theory, lemma)
  counts_agree(found, count, id => counts_as(theory, id, :theorem))
  counts_agree(found, count, id => counts_as(theory, id, :lemma))
  count_same(
    ids,
    id => is_among(found, id) and counts_as(theory, id, :theorem),
    other => other != lemma
      and counts_as(theory, other, :theorem)
      and theory.leads_to(other, lemma),
  )
  count_differs_at(
    ids,
    lemma,
    id => is_among(found, id) and counts_as(theory, id, :lemma),
    other => other != lemma and counts_as(theory, other, :lemma) and theory.leads_to(other, lemma),
  )
}

pub spec fn is_among(found: [Size], id: Int) -> Bool {
  any each in found { each == id }
}

// Counting some of the results that were found is counting the results that are among them.
pub proof fn counts_agree(found: [Size], count: Int, test: fn(Int) -> Bool) {
  require count >= 0, found.all_distinct(id => id), every id in found { id < count }
  claim found.count(id => test(id))
    == range_list(0, count).count(id => is_among(found, id) and test(id))

  if found.last() is some(last) {
    rest = found[..found.size - 1]
    counts_agree(rest, count, test)
    count_differs_at(
      range_list(0, count),
      last,
      id => is_among(found, id) and test(id),
      id => is_among(rest, id) and test(id),
    )
  }
}
