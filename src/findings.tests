// Tests the findings on a small theory, and compares those in random notes with the slow model.
import ./drafts { Draft, files_of, random_drafts, shelved_drafts }
import ./model { is_printed, model_of }
import ./notes { Source, read_notes }
import ./problems { Problems }
import ./sketches { Sketch, theory_of }

const small_theory: List<Sketch> = [
  Sketch { assumes: [0] },
  Sketch { has_gap: true, assumes: [0] },
  Sketch { is_theorem: true, cites: [0] },
  Sketch { is_theorem: true, cites: [0], satisfies: [0] },
  Sketch { is_theorem: true, cites: [1], satisfies: [0] },
]

test "satisfying an assumption completes a theorem, unless it rests on a gap" {
  findings = trace_theory(theory_of(small_theory), includes_lemmas: false)
  expect findings.results.map(each => (each.id, each.label))
    == [(2, :conditional), (3, :complete), (4, :incomplete)]
  expect findings.results.map(each => each.assumptions.size) == [1, 0, 0]
  expect findings.results.map(each => each.obstacles.size) == [0, 0, 1]
}

test "lemmas get findings on request" {
  findings = trace_theory(theory_of(small_theory), includes_lemmas: true)
  expect findings.results.map(each => each.label)
    == [:conditional, :incomplete, :conditional, :complete, :incomplete]
}

fn findings_in(
  files: [Source],
  includes_lemmas: Bool,
  shows_trust: Bool = false,
) -> (Theory, Findings) {
  var problems = Problems()
  theory = read_notes(files, edit problems) else panic("the notes have an error")
  (theory, trace_theory(theory, includes_lemmas, shows_trust))
}

fn compare_with_model(drafts: [Draft], includes_lemmas: Bool) {
  (theory, findings) = findings_in(files_of(drafts), includes_lemmas)
  model = model_of(drafts)
  needs = model.needs

  expect findings.results.map(each => Int(each.id))
    == model.ids.filter(id => is_printed(drafts[id], includes_lemmas))
  for finding in findings.results {
    id = finding.id
    listed = finding.assumptions.map(each => {
      (copy theory.assumptions[each.premise.assumption].name, Int(each.chain.size))
    })

    expect listed.sorted() == model.assumed[id]

    var gaps = List<Int>(), circled = List<Int>()
    for obstacle in finding.obstacles {
      owners: List<Size> = match obstacle.flaw {
        :gaps_in(owner) => [owner]
        :circle(at) => findings.circles[at].members
      }

      for owner in owners {
        if obstacle.flaw is :gaps_in(_) { gaps.push(owner) } else { circled.push(owner) }
      }

      expect if obstacle.through is some(next) {
        (drafts[id].cites + drafts[id].evidence).has(next)
          and (owners.has(next) or needs[next][owners[0]])
      } else {
        owners.has(id)
      }
    }

    expect gaps == model.gapped.filter(other => other == id or needs[id][other])
    expect circled.sorted() == model.circular.filter(other => needs[id][other])
    expect finding.reliances.map(each => Int(findings.trusted[each.at].owner(theory)))
      == model.ids.filter(other => drafts[other].is_known and needs[id][other])
    expect finding.label == model.label(id)
  }

  expect findings.ranking.map(each => (Int(each.id), each.theorem_count, each.lemma_count))
    == model.ranking
  expect findings.ranking.all(each => each.is_circular == model.circular.has(each.id))
}

test "the findings agree with the model" (seed: u64, includes_lemmas: Bool) {
  compare_with_model(random_drafts(seed), includes_lemmas)
}

test "the findings agree with the model, whatever notes are commented out" (
  seed: u64,
  hidden: u64,
) {
  var drafts = random_drafts(seed)
  for id, edit draft in drafts {
    files = files_of(random_drafts(hidden +% u64(id)))
    draft.comment = "<!--{files.map(file => file.text).join("")}-->"
  }

  compare_with_model(drafts, includes_lemmas: true)
}

test "the random notes have every label, and long chains" {
  var labels = Set<Label>(), longest = 0
  for seed in 0..200 {
    drafts = random_drafts(u64(seed))
    compare_with_model(drafts, includes_lemmas: true)
    for finding in findings_in(files_of(drafts), includes_lemmas: true).1.results {
      labels.add(finding.label)
      for each in finding.assumptions { longest = max(longest, each.chain.size) }
    }
  }

  expect labels.size == 3 and longest >= 3
}

test "removing the references in commentary changes no finding" (seed: u64) {
  drafts = random_drafts(seed)
  plain = drafts.map(draft => Draft { ..draft, mentions: [] })
  expect findings_in(files_of(drafts), includes_lemmas: true).1
    == findings_in(files_of(plain), includes_lemmas: true).1
}

test "shelving changes no other result's finding" (seed: u64) {
  drafts = shelved_drafts(seed)
  files = files_of(drafts)
  unshelved = files.map(file => Source { ..file, text: file.text.replace("@shelved", "@see") })
  (_, before) = findings_in(unshelved, includes_lemmas: true, shows_trust: true)
  (_, after) = findings_in(files, includes_lemmas: true, shows_trust: true)
  expect after.results == before.results.filter(each => not drafts[each.id].is_shelved)
}
