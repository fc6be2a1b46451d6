// A slow model of what random notes mean. It works from the drafts, and calls none of the program's
// code. findings.tests and report.tests compare the program with it.
import ./drafts { Draft, Met, assumption_count }
import ./findings { Label }

pub fn is_printed(draft: Draft, shows_lemmas: Bool) -> Bool {
  not draft.is_shelved and (draft.is_theorem or (shows_lemmas and not draft.is_known))
}

pub fn is_counted_theorem(draft: Draft) -> Bool { draft.is_theorem and not draft.is_shelved }

// The results that it cites, and that no claim keeps from passing on an assumption.
pub fn uncovered(draft: Draft, assumption: Int) -> List<Int> {
  draft.cites.filter(cited => {
    not draft.satisfies.has(Met { assumption, target: none })
      and not draft.satisfies.has(Met { assumption, target: cited })
  })
}

// Whether the innermost section around one draft holds another.
fn covers(drafts: [Draft], marked: Int, id: Int) -> Bool {
  start = drafts[..marked + 1].find_last_where(draft => draft.heading_level is not none) else 0
  level = drafts[start].heading_level else 0
  id >= start
    and drafts[start + 1..id + 1].all(
      draft => not (draft.heading_level is some(next) and next <= level)
    )
}

// Whether the @assume after the draft `marked` holds where a result is stated or proved.
pub fn holds_for(drafts: [Draft], marked: Int, id: Int) -> Bool {
  covers(drafts, marked, id) or covers(drafts, marked, drafts[id].proved_after)
}

fn makes(drafts: [Draft], id: Int, assumption: Int) -> Bool {
  drafts[id].takes_on.has(assumption) or any marked in 0..drafts.size {
    drafts[marked].assumes.has(assumption) and holds_for(drafts, marked, id)
  }
}

// The fewest citations that bring an assumption to each result, if any do.
fn distances(drafts: [Draft], assumption: Int) -> List<Int?> {
  var best = List<Int?>.filled(drafts.size, none)
  for _ in 0..drafts.size {
    for id, draft in drafts {
      carriers = uncovered(draft, assumption) + draft.evidence
      best[id] = if makes(drafts, id, assumption) {
        0
      } else {
        carriers.filter_map(cited => best[cited].map(steps => steps + 1)).min()
      }
    }
  }

  best
}

// Whether each result leads to each other, by one citation or more.
fn dependencies(drafts: [Draft]) -> List<List<Bool>> {
  count = drafts.size
  var needs =
    drafts.map(draft => List.filled_by(count, id => (draft.cites + draft.evidence).has(id)))
  for middle in 0..count {
    for from in 0..count {
      for to in 0..count {
        if needs[from][middle] and needs[middle][to] { needs[from][to] = true }
      }
    }
  }

  needs
}

// A claim that's used: the result that makes it, which of its claims it is, and what it covers.
pub data Used { id: Int, at: Int, covered: List<Int> }

fn used_claims(drafts: [Draft]) -> List<Used> {
  // A draft's own proof is written before those that were put off until after it.
  in_order = List
    .filled_by(drafts.size, id => id)
    .sorted_by(id => { (drafts[id].proved_after, drafts[id].proved_after != id) })

  var used = List<Used>()
  for id in in_order {
    for at, met in drafts[id].satisfies {
      steps = distances(drafts, met.assumption)
      var covered = List<Int>()
      for cited in drafts[id].cites {
        if (met.target else cited) == cited and steps[cited] is not none {
          covered.push_unique(cited)
        }
      }

      if not covered.is_empty() { used.push(Used { id, at, covered }) }
    }
  }

  used
}

pub data Model {
  ids: List<Int>,
  needs: List<List<Bool>>,
  gapped: List<Int>,
  circular: List<Int>,
  // For each result, the assumptions that it rests on, each with the length of a shortest chain.
  assumed: List<List<(Text, Int)>>,
  // Each unfinished lemma in turn, with the numbers of theorems and of lemmas that depend on it.
  ranking: List<(Int, Int, Int)>,
  used: List<Used>,
}

pub fn model_of(drafts: [Draft]) -> Model {
  ids = List.filled_by(drafts.size, id => id)
  needs = dependencies(drafts)
  gapped = ids.filter(id => {
    Draft { is_known, has_proof, has_gap, says_todo, cites_unknown, .. } = drafts[id]
    has_gap or says_todo or cites_unknown or not (has_proof or is_known)
  })

  circular = ids.filter(id => needs[id][id])
  var assumed = List.filled(drafts.size, List<(Text, Int)>())
  for assumption in 0..assumption_count {
    for id, steps in distances(drafts, assumption) {
      if steps is some(count) { assumed[id].push(("a{assumption}", count)) }
    }
  }

  kept = ids.filter(id => not drafts[id].is_shelved)
  unfinished = kept.filter(id => not drafts[id].is_theorem and (gapped + circular).has(id))
  counted = unfinished.map(id => {
    dependents = kept.filter(other => other != id and needs[other][id])
    theorems = dependents.count(other => drafts[other].is_theorem)
    (id, theorems, dependents.size - theorems)
  })

  ranking = counted.sorted_by(((id, theorems, lemmas)) => (-theorems, -lemmas, id))
  Model { ids, needs, gapped, circular, assumed, ranking, used: used_claims(drafts) }
}

pub fn Model.label(self, id: Int) -> Label {
  if (@gapped + @circular).any(other => other == id or @needs[id][other]) {
    :incomplete
  } else if @assumed[id].is_empty() {
    :complete
  } else {
    :conditional
  }
}
