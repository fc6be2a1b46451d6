// Writes random notes as prose, and compares what the program finds in them with a slow model.
// The model works from the drafts, and calls none of the program's code.
import random
import ./findings { Findings, Label, trace_theory }
import ./notes { Source, read_notes }
import ./problems { Problems }
import ./theory { Theory }

const assumption_count = 3

data Draft {
  heading_level: Int?,  // A heading to put before it.
  assumes: List<Int>,   // The assumptions to mark after it.
  is_theorem: Bool,
  has_proof: Bool,
  has_gap: Bool,
  cites: List<Int>,
  satisfies: List<Int>,
  evidence: List<Int>,
  mentions: List<Int>,
  comment: Text = "",  // To put in and around its statement and proof. The model never reads it.
}

fn pick(edit rng: random.Rng, most: Int, below: Int) -> List<Int> {
  var picked = List<Int>()
  for _ in 0..rng.below(most + 1) { picked.push(rng.below(below)) }
  picked
}

// Most citations point backward, or nearly every result would be in a circle.
fn random_drafts(seed: u64) -> List<Draft> {
  var rng = random.new(seed), drafts = List<Draft>()
  count = 1 + rng.below(10)
  for id in 0..count {
    has_proof = rng.below(12) > 0
    citable = if not has_proof { 0 } else if rng.below(6) == 0 { count } else { id }
    satisfies = pick(edit rng, if has_proof { 2 } else { 0 }, assumption_count)
    drafts.push(Draft {
      heading_level: if rng.below(3) > 0 { 1 + rng.below(3) } else { none },
      assumes: pick(edit rng, rng.below(2), assumption_count),
      is_theorem: rng.below(3) == 0,
      has_proof,
      has_gap: has_proof and rng.below(8) == 0,
      cites: pick(edit rng, min(citable, 3), citable),
      evidence: pick(edit rng, min(citable, min(satisfies.size, 1)), citable),
      satisfies,
      mentions: pick(edit rng, 2, count),
    })
  }

  drafts
}

fn marks(word: Str, prefix: Str, ids: [Int]) -> Text {
  ids.map(id => " @{word}\{{prefix}{id}}").join("")
}

fn prose_of(drafts: [Draft]) -> Text {
  var text = ""
  for id, draft in drafts {
    if draft.heading_level is some(level) { text.add("{"#".repeat(level)} Title\n") }
    remark = marks("cite", "r", draft.mentions)
    text.add("@{if draft.is_theorem { "theorem" } else { "lemma" }}\{r{id}} Like{remark}.\n")
    text.add(draft.comment)
    if draft.has_proof {
      text.add("@proof Compare{marks("see", "r", draft.mentions)}.\n")
      text.add("By{draft.comment}{marks("cite", "r", draft.cites)}.\n\n")
      evidence = draft.evidence.map(cited => " by r{cited}").join("")
      for each in draft.satisfies { text.add("@satisfies\{a{each}{evidence}}\n") }
      text.add(if draft.has_gap { "@gap\{later} @qed\n" } else { "@qed\n" })
    } else if id % 2 == 1 {  // An empty proof is as good as none.
      text.add("@proof{draft.comment}\n\n{draft.comment}\n\n@qed\n")
    }

    text.add("Recall{remark}.{marks("assume", "a", draft.assumes)}\n\n")
  }

  // So that every assumption has a name, in a section with no results.
  text + "# End{marks("assume", "a", List.filled_by(assumption_count, each => each))}"
}

// Whether the innermost section around one draft holds another.
fn covers(drafts: [Draft], marked: Int, id: Int) -> Bool {
  start =
    drafts[..marked + 1].find_last_where(draft => draft.heading_level is not none) else return true
  level = drafts[start].heading_level else panic("it was just found")
  id >= start
    and drafts[start + 1..id + 1].all(
      draft => not (draft.heading_level is some(next) and next <= level)
    )
}

fn makes(drafts: [Draft], id: Int, assumption: Int) -> Bool {
  any marked in 0..drafts.size {
    drafts[marked].assumes.has(assumption) and covers(drafts, marked, id)
  }
}

// The fewest citations that bring an assumption to each result, if any do.
fn distances(drafts: [Draft], assumption: Int) -> List<Int?> {
  var best = List<Int?>.filled(drafts.size, none)
  for _ in 0..drafts.size {
    for id, draft in drafts {
      carriers = if draft.satisfies.has(assumption) {
        draft.evidence
      } else {
        draft.cites + draft.evidence
      }

      best[id] = if makes(drafts, id, assumption) {
        0
      } else {
        carriers.filter_map(cited => best[cited].map(steps => steps + 1)).min()
      }
    }
  }

  best
}

// Whether each result leads to each other, by one citation or more.
fn dependencies(drafts: [Draft]) -> List<List<Bool>> {
  count = drafts.size
  var needs =
    drafts.map(draft => List.filled_by(count, id => (draft.cites + draft.evidence).has(id)))
  for middle in 0..count {
    for from in 0..count {
      for to in 0..count {
        if needs[from][middle] and needs[middle][to] { needs[from][to] = true }
      }
    }
  }

  needs
}

fn findings_in(drafts: [Draft], includes_lemmas: Bool) -> (Theory, Findings) {
  var problems = Problems()
  theory = read_notes([Source { name: "notes", text: prose_of(drafts) }], edit problems)
    else panic("the notes have an error")
  (theory, trace_theory(theory, includes_lemmas))
}

fn compare_with_model(drafts: [Draft], includes_lemmas: Bool) {
  (theory, findings) = findings_in(drafts, includes_lemmas)
  ids = List.filled_by(drafts.size, id => id)
  needs = dependencies(drafts)
  gapped = ids.filter(id => drafts[id].has_gap or not drafts[id].has_proof)
  circular = ids.filter(id => needs[id][id])
  reach = List.filled_by(assumption_count, assumption => distances(drafts, assumption))

  expect findings.results.map(each => Int(each.id))
    == ids.filter(id => includes_lemmas or drafts[id].is_theorem)
  for finding in findings.results {
    id = finding.id
    var assumed = List<(Text, Int)>()
    for assumption, steps in reach {
      if steps[id] is some(count) { assumed.push(("a{assumption}", count)) }
    }

    listed = finding.assumptions.map(each => {
      (copy theory.assumptions[each.premise.assumption].name, Int(each.chain.size))
    })

    expect listed.sorted() == assumed

    var gaps = List<Int>(), circled = List<Int>()
    for obstacle in finding.obstacles {
      owners: List<Size> = match obstacle.flaw {
        :gaps_in(owner) => [owner]
        :circle(at) => findings.circles[at].members
      }

      for owner in owners {
        if obstacle.flaw is :gaps_in(_) { gaps.push(owner) } else { circled.push(owner) }
      }

      expect if obstacle.through is some(next) {
        (drafts[id].cites + drafts[id].evidence).has(next)
          and (owners.has(next) or needs[next][owners[0]])
      } else {
        owners.has(id)
      }
    }

    expect gaps == gapped.filter(other => other == id or needs[id][other])
    expect circled.sorted() == circular.filter(other => needs[id][other])

    is_flawed = (gapped + circular).any(other => other == id or needs[id][other])
    label: Label = if is_flawed {
      :incomplete
    } else if assumed.is_empty() {
      :complete
    } else {
      :conditional
    }

    expect finding.label == label
  }

  unfinished = ids.filter(id => not drafts[id].is_theorem and (gapped + circular).has(id))
  ranking = unfinished.map(id => {
    dependents = ids.filter(other => other != id and needs[other][id])
    theorems = dependents.count(other => drafts[other].is_theorem)
    (-theorems, theorems - dependents.size, id, circular.has(id))
  })

  expect findings.ranking.map(
    each => (-each.theorem_count, -each.lemma_count, Int(each.id), each.is_circular)
  ) == ranking.sorted()
}

test "the findings agree with the model" (seed: u64, includes_lemmas: Bool) {
  compare_with_model(random_drafts(seed), includes_lemmas)
}

test "the findings agree with the model, whatever notes are commented out" (
  seed: u64,
  hidden: u64,
) {
  var drafts = random_drafts(seed)
  for id, edit draft in drafts {
    draft.comment = "<!--{prose_of(random_drafts(hidden +% u64(id)))}-->"
  }

  compare_with_model(drafts, includes_lemmas: true)
}

test "the random notes have every label, and long chains" {
  var labels = Set<Label>(), longest = 0
  for seed in 0..200 {
    drafts = random_drafts(u64(seed))
    compare_with_model(drafts, includes_lemmas: true)
    for finding in findings_in(drafts, includes_lemmas: true).1.results {
      labels.add(finding.label)
      for each in finding.assumptions { longest = max(longest, each.chain.size) }
    }
  }

  expect labels.size == 3 and longest >= 3
}

test "removing the references in commentary changes no finding" (seed: u64) {
  drafts = random_drafts(seed)
  expect findings_in(drafts, includes_lemmas: true).1
    == findings_in(drafts.map(draft => Draft { ..draft, mentions: [] }), includes_lemmas: true).1
}
