// Draws random drafts of results, and writes them out as notes. model.tests says what they mean.
import random
import ./notes { Source }

pub const assumption_count = 3

// A claim that an assumption is met, for one of the results that's cited or for them all.
pub data Met { assumption: Int, target: Int? }

// The result rN, where N is its position, and the prose around it.
pub data Draft {
  heading_level: Int?,  // A heading to put before it. Level 0 begins another file.
  assumes: List<Int>,   // The assumptions to mark after it.
  is_theorem: Bool,
  is_known: Bool,
  has_proof: Bool,
  proved_after: Int,  // The draft that its proof follows, which is usually itself.
  has_gap: Bool,
  says_todo: Bool,
  cites_unknown: Bool,
  cites: List<Int>,
  takes_on: List<Int>,  // The assumptions that its proof cites.
  satisfies: List<Met>,
  evidence: List<Int>,
  mentions: List<Int>,
  is_shelved: Bool = false,
  comment: Text = "",  // To put in and around its statement and proof. The model never reads it.
}

pub fn Draft.word(self) -> Str {
  if @is_known { "known" } else if @is_theorem { "theorem" } else { "lemma" }
}

fn pick(edit rng: random.Rng, most: Int, below: Int) -> List<Int> {
  var picked = List<Int>()
  for _ in 0..rng.below(most + 1) { picked.push(rng.below(below)) }
  picked
}

// Most citations point backward, or nearly every result would be in a circle.
pub fn random_drafts(seed: u64) -> List<Draft> {
  var rng = random.new(seed), drafts = List<Draft>()
  count = 1 + rng.below(12)
  for id in 0..count {
    is_known = rng.below(7) == 0
    has_proof = not is_known and rng.below(12) > 0
    citable = if not has_proof { 0 } else if rng.below(6) == 0 { count } else { id }
    cites = pick(edit rng, min(citable, 3), citable)
    satisfies = pick(edit rng, if has_proof { 3 } else { 0 }, assumption_count).map(assumption => {
      Met { assumption, target: if rng.below(2) == 0 { rng.choice(cites) } else { none } }
    })

    drafts.push(Draft {
      heading_level: if rng.below(3) > 0 { rng.below(4) } else { none },
      assumes: pick(edit rng, rng.below(2), assumption_count),
      is_theorem: not is_known and rng.below(3) == 0,
      is_known,
      has_proof,
      proved_after: if has_proof and rng.below(5) == 0 { rng.below(count) } else { id },
      has_gap: has_proof and rng.below(8) == 0,
      says_todo: has_proof and rng.below(20) == 0,
      cites_unknown: has_proof and rng.below(20) == 0,
      cites,
      takes_on: pick(edit rng, Int(has_proof and rng.below(4) == 0), assumption_count),
      evidence: pick(edit rng, min(citable, min(satisfies.size, 1)), citable),
      satisfies,
      mentions: pick(edit rng, 2, count),
    })
  }

  drafts
}

// The same drafts, with a few or most of them shelved, whatever cites them.
pub fn shelved_drafts(seed: u64) -> List<Draft> {
  var rng = random.new(~seed), drafts = random_drafts(seed)
  share = 1 + rng.below(3)
  for edit draft in drafts {
    draft.is_shelved = not draft.is_known and rng.below(4) < share
  }

  drafts
}

fn marks(word: Str, prefix: Str, ids: [Int]) -> Text {
  ids.map(id => " @{word}\{{prefix}{id}}").join("")
}

// All that comes after "@proof".
fn proof_of(draft: Draft) -> Text {
  var text = " Compare{marks("see", "r", draft.mentions)}.\n"
  text.add("By{draft.comment}{marks("cite", "r", draft.cites)}.\n\n")
  text.add("Given{marks("cite", "a", draft.takes_on)}.\n")
  if draft.cites_unknown { text.add("By @cite\{lost}.\n") }
  if draft.says_todo { text.add("TODO: the step.\n") }
  evidence = draft.evidence.map(cited => " by r{cited}").join("")
  for each in draft.satisfies {
    target = if each.target is some(cited) { " for r{cited}" } else { "" }
    text.add("@satisfies\{a{each.assumption}{target}{evidence}}\n")
  }

  text + if draft.has_gap { "@gap\{later} @qed\n" } else { "@qed\n" }
}

// The files are named 0.md, 1.md and so on.
pub fn files_of(drafts: [Draft]) -> List<Source> {
  // Some results are shelved before they're stated, some after, and some twice.
  shelved = List.filled_by(drafts.size, id => id).filter(id => drafts[id].is_shelved).reversed()
  early = shelved.filter(id => id % 3 != 0)
  late = shelved.filter(id => id % 3 != 1)
  var files = List<Source>(), text = early.map(id => "@shelved\{r{id}}\n\n").join("")
  for id, draft in drafts {
    if draft.heading_level == 0 {
      files.push(Source { name: "{files.size}.md", text: replace(edit text, "") })
    } else if draft.heading_level is some(level) {
      text.add("{"#".repeat(level)} Title\n")
    }

    remark = marks("cite", "r", draft.mentions)
    source = if draft.is_known { ": Book {id}" } else { "" }
    text.add("@{draft.word()}\{r{id}{source}} Like{remark}.\n")
    text.add(draft.comment)
    if draft.has_proof and draft.proved_after == id {
      text.add("@proof{proof_of(draft)}")
    } else if not draft.has_proof and not draft.is_known and id % 2 == 1 {
      // An empty proof is as good as none.
      text.add("@proof{draft.comment}\n\n{draft.comment}\n\n@qed\n")
    }

    for other, put_off in drafts {
      if other != id and put_off.proved_after == id {
        text.add("@proof\{r{other}}{proof_of(put_off)}")
      }
    }

    text.add("Recall{remark}.{marks("assume", "a", draft.assumes)}\n\n")
  }

  // So that every assumption has a name, in a section with no results.
  text.add("# End{marks("assume", "a", List.filled_by(assumption_count, each => each))}")
  text.add(marks("shelved", "r", late))
  files + [Source { name: "{files.size}.md", text }]
}
