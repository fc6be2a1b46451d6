// Ranks the unfinished lemmas, by how much depends on them.
import ./chains { leads_to_itself }
import ./counts { count_found, counts_as, finds_dependents, resting_count }
import ./dependents { Routes }
import ./theory { Kind, Theory }

// A lemma that has a gap or is in a circle, and how many other results depend on it. Shelved
// results are neither ranked nor counted.
pub data Ranked { id: Size, is_circular: Bool, theorem_count: Int, lemma_count: Int }

// Each unfinished lemma is there once, with the right counts, and in the right place.
pub spec fn is_ranking(theory: Theory, ranking: [Ranked]) -> Bool {
  (every each in ranking { is_counted(theory, each) })
    and (every id in 0..theory.results.size {
      if is_unfinished(theory, id) {
        any each in ranking { each.id == id }
      }
    })
    and every later in 0..ranking.size {
      every earlier in 0..later { outranks(ranking[earlier], ranking[later]) }
    }
}

pub spec fn is_unfinished(theory: Theory, id: Int) -> Bool {
  counts_as(theory, id, :lemma)
    and (not theory.results[id].gaps.is_empty() or theory.is_circular(id))
}

pub spec fn is_counted(theory: Theory, ranked: Ranked) -> Bool {
  is_unfinished(theory, ranked.id)
    and ranked.is_circular == theory.is_circular(ranked.id)
    and ranked.theorem_count == dependent_count(theory, ranked.id, :theorem)
    and ranked.lemma_count == dependent_count(theory, ranked.id, :lemma)
}

pub spec fn dependent_count(theory: Theory, id: Int, kind: Kind) -> Int {
  opaque

  range_list(0, theory.results.size).count(other => {
    other != id and counts_as(theory, other, kind) and theory.leads_to(other, id)
  })
}

pub spec fn outranks(one: Ranked, other: Ranked) -> Bool {
  if one.theorem_count != other.theorem_count {
    one.theorem_count > other.theorem_count
  } else if one.lemma_count != other.lemma_count {
    one.lemma_count > other.lemma_count
  } else {
    one.id < other.id
  }
}

pub spec fn are_counted(theory: Theory, ranked: Map<Size, Ranked>) -> Bool {
  every id, each in ranked { each.id == id and is_counted(theory, each) }
}

// Adds the lemmas among `owners`, which share a flaw. `routes` has all that depends on them.
pub fn count_lemmas(
  theory: Theory,
  owners: [Size],
  routes: Routes,
  circular: Set<Size>,
  edit ranked: Map<Size, Ranked>,
) {
  proved require are_counted(theory, ranked) and every id, _ in routes { id < theory.results.size }
  proved require every id in 0..theory.results.size { circular.has(id) == theory.is_circular(id) }
  proved require every owner in owners {
    owner < theory.results.size
      and (not theory.results[owner].gaps.is_empty() or theory.is_circular(owner))
      and finds_dependents(theory, routes, owner)
  }

  claim are_counted(theory, ranked) and every id, _ in old ranked { ranked.has(id) }
  claim every id in owners { not counts_as(theory, id, :lemma) or ranked.has(id) }

  theorem_count = count_found(theory, routes, :theorem)

  // A lemma isn't its own dependent.
  lemma_count = count_found(theory, routes, :lemma) - 1
  for id in owners {
    if not theory.results[id].counts_as(:lemma) { continue }
    proof counts_all_but_itself(theory, id)
    ranked[id] = Ranked { id, is_circular: circular.has(id), theorem_count, lemma_count }
  }
}

pub fn in_order(theory: Theory, ranked: Map<Size, Ranked>) -> List<Ranked> {
  proved require are_counted(theory, ranked)
  proved require every id in 0..theory.results.size {
    not is_unfinished(theory, id) or ranked.has(id)
  }

  claim is_ranking(theory, result)

  ranked.values().sorted_by(each => (-each.theorem_count, -each.lemma_count, each.id))
}

proof fn counts_all_but_itself(theory: Theory, lemma: Size) {
  require counts_as(theory, lemma, :lemma)
  claim dependent_count(theory, lemma, :theorem) == resting_count(theory, lemma, :theorem)
  claim dependent_count(theory, lemma, :lemma) == resting_count(theory, lemma, :lemma) - 1

  ids = range_list(0, theory.results.size)
  leads_to_itself(theory, lemma)
  count_differs_at(
    ids,
    lemma,
    id => counts_as(theory, id, :lemma) and theory.leads_to(id, lemma),
    other => other != lemma and counts_as(theory, other, :lemma) and theory.leads_to(other, lemma),
  )
}
