// Runs the real main on random notes, and reads all that it prints as a user would: each line is
// checked against the slow model, and each place against the line of the notes that it names. Where
// several chains would do, any real one is accepted.
import server/scenarios { run_command }
import ./commands { with_tool, write_files }
import ./drafts { Draft, files_of, random_drafts, shelved_drafts }
import ./model { Model, Used, holds_for, is_counted_theorem, is_printed, model_of, uncovered }
import ./notes { Source }

// A line of the notes, with the draft that it follows and the one whose proof it's in.
data Line { place: Text, text: Text, draft: Int?, proof: Int? }

fn lines_of(files: [Source]) -> List<Line> {
  var lines = List<Line>(), draft: Int? = none, proof: Int? = none
  for file in files {
    for at, text in file.text.lines() {
      named = (text.cut_text("\{r").1 else "").cut('}').0.cut(':').0.to_int()
      if ["@theorem", "@lemma", "@known"].any(word => text.starts_with(word)) { draft = named }
      if text.starts_with("@proof") {
        proof = if text.starts_with("@proof\{") { named } else { draft }
      }

      if text.starts_with("# End") { draft = none }
      lines.push(Line { place: "{file.name}:{at + 1}", text, draft, proof })
      if text.ends_with("@qed") { proof = none }
    }
  }

  lines
}

data Reader { drafts: List<Draft>, model: Model, notes: List<Line>, unread: List<Text> }

fn Reader.next(edit self) -> Text { @unread.remove(0) }

fn Reader.read(edit self, line: Str) { expect @next() == line }

fn Reader.read_one_of(edit self, lines: [Text]) {
  line = @next()
  expect lines.has(line)
}

fn Reader.places_in_proof(self, id: Int, mark: Str) -> List<Text> {
  @notes.filter(line => line.proof == id and line.text.contains(mark)).map(line => line.place)
}

fn Reader.stated_at(self, id: Int) -> Text { @notes.filter(line => line.draft == id)[0].place }

// With no proof in between, the remark after a statement is in the same paragraph.
fn Reader.wording(self, id: Int) -> Text {
  lines = @notes.filter(line => line.draft == id).map(line => line.text)
  remark = if lines[1].starts_with("Recall") { " {lines[1].cut_text(" @assume").0}" } else { "" }
  "{lines[0].cut(' ').1 else ""}{remark}"
}

fn Reader.cited_by(self, id: Int) -> List<Int> { @drafts[id].cites + @drafts[id].evidence }

// Reads one link of a chain, and returns the result that it leads to. That's evidence, or else it's
// among `allowed`.
fn Reader.read_link(edit self, from: Int, allowed: [Int]) -> Int {
  var links = Map<Text, Int>()
  for to in @model.ids {
    for place in @places_in_proof(from, " by r{to}}") {
      links["    {place}: r{from} cites r{to} as evidence"] = to
    }

    if not allowed.has(to) { continue }
    for place in @places_in_proof(from, "@cite\{r{to}}") {
      links["    {place}: r{from} cites r{to}"] = to
    }
  }

  line = @next()
  expect links.keys().has(line)
  links[line]
}

fn Reader.read_assumption(edit self, id: Int, name: Str, chain_size: Int) {
  @read("  assumes {name}")
  assumption = name[1..].to_int() else panic("an assumption is named aN")
  var end = id
  for _ in 0..chain_size { end = @read_link(end, uncovered(@drafts[end], assumption)) }

  cited = @places_in_proof(end, "@cite\{{name}}")
  marked = @notes.filter(line => {
    line.text.contains("@assume\{{name}}")
      and line.draft is some(at)
      and holds_for(@drafts, at, end)
  })

  @read_one_of(
    cited.map(place => "    {place}: r{end} cites the assumption {name}")
      + marked.map(line => "    {line.place}: r{end} is in a section that assumes {name}")
  )
}

// The place and the description of each gap in a result's own proof.
fn Reader.gaps_in(self, id: Int) -> List<(Text, Text)> {
  if not @drafts[id].has_proof {
    place = @places_in_proof(id, "@proof").first() else return [(@stated_at(id), "it has no proof")]
    return [(place, "its proof is empty")]
  }

  @places_in_proof(id, "lost").map(place => (place, "it cites lost, which is stated nowhere"))
    + @places_in_proof(id, "TODO").map(place => (place, "it says TODO"))
    + @places_in_proof(id, "@gap").map(place => (place, "later"))
}

// The members of each circle, in order.
fn Reader.circles(self) -> List<List<Int>> {
  needs = @model.needs
  groups =
    @model.circular.map(id => @model.ids.filter(other => needs[id][other] and needs[other][id]))
  Set.of(groups).keys()
}

// The ways to say how a result comes to rest on a flaw that these results share.
fn Reader.routes(self, id: Int, owners: [Int]) -> List<Text> {
  if owners.has(id) or @cited_by(id).has(owners[0]) { return [""] }
  @cited_by(id).filter(next => @model.needs[next][owners[0]]).map(next => ", through r{next}")
}

fn Reader.claim_text(self, used: Used, route: Str) -> Text {
  draft = @drafts[used.id]
  place = copy @places_in_proof(used.id, "@satisfies")[used.at]
  covered = used.covered.map(id => "r{id}").join(", ")
  evidence = draft.evidence.map(id => " (by r{id})").join("")
  met = "a{draft.satisfies[used.at].assumption} is met for {covered}{evidence}"
  "claim in r{used.id} ({place}){route}: {met}"
}

fn Reader.read_result(edit self, id: Int, shows_trust: Bool) {
  @read("{@drafts[id].word()} r{id} ({@stated_at(id)}): {@model.label(id).name}")
  @read("  > {@wording(id)}")

  assumed = @notes.map(line => line.text).join("")
  in_order = @model.assumed[id].sorted_by(((name, _)) => assumed.cut_text("@assume\{{name}").0.size)
  for (name, chain_size) in in_order { @read_assumption(id, name, chain_size) }

  for flawed in @model.gapped.filter(other => other == id or @model.needs[id][other]) {
    for (place, why) in @gaps_in(flawed) {
      @read_one_of(@routes(id, [flawed]).map(route => "  gap in r{flawed} ({place}){route}: {why}"))
    }
  }

  for members in @circles().filter(each => @model.needs[id][each[0]]) {
    @read_one_of(
      @routes(id, members).map(route => "  circular argument around r{members[0]}{route}")
    )
  }

  for known in @model.ids.filter(other => @drafts[other].is_known and @model.needs[id][other]) {
    start = "  known r{known} ({@stated_at(known)})"
    @read_one_of(@routes(id, [known]).map(route => "{start}{route}: Book {known}"))
  }

  for used in @model.used.filter(each => each.id == id or @model.needs[id][each.id]) {
    if shows_trust {
      @read_one_of(@routes(id, [used.id]).map(route => "  {@claim_text(used, route)}"))
    }
  }

  @read("")
}

fn Reader.read_circles(edit self) {
  circles = @circles().filter(members => members.any(id => not @drafts[id].is_shelved))
  if circles.is_empty() { return }

  @read("Circular arguments")
  for members in circles {
    first = members[0]
    others = members[1..].map(id => ", r{id}").join("").trim_prefix(",")
    @read("  around r{first}{if others.is_empty() { "" } else { ", with{others}" }}")

    // The chain has to close as soon as any could.
    var end = first, reached: List<Int> = [first]
    loop {
      end = @read_link(end, copy @drafts[end].cites)
      reached = Set.of(reached.flat_map(id => @cited_by(id))).keys()
      if reached.has(first) { break }
    }

    expect end == first
  }

  @read("")
}

fn Reader.read_ranking(edit self) {
  @read("Unfinished lemmas, by how many results depend on them")
  expect @next().words().list().join(" ") == "theorems lemmas unfinished lemma stated at why"
  for (id, theorems, lemmas) in copy @model.ranking {
    var why = List<Text>()
    if not @drafts[id].has_proof {
      why.push("no proof")
    } else if @gaps_in(id).size > 0 {
      why.push(if @gaps_in(id).size == 1 { "1 gap" } else { "{@gaps_in(id).size} gaps" })
    }

    if @model.circular.has(id) { why.push("circular") }
    expect @next().words().list().join(" ")
      == "{theorems} {lemmas} r{id} {@stated_at(id)} {why.join(", ")}"
  }

  @read("")
}

fn Reader.read_trust(edit self) {
  knowns = @model.ids.filter(id => @drafts[id].is_known)
  claims = @model.used.filter(used => not @drafts[used.id].is_shelved)
  rows = knowns.map(id => (id, "known r{id} ({@stated_at(id)}): Book {id}"))
    + claims.map(used => (used.id, @claim_text(used, "")))
  if rows.is_empty() { return }

  @read("Taken on trust, by how many theorems depend on it")
  theorems = @model.ids.filter(id => is_counted_theorem(@drafts[id]))
  for count in reverse 0..=theorems.size {
    for (owner, text) in rows {
      if theorems.count(id => id == owner or @model.needs[id][owner]) == count {
        @read("  {count} theorem{if count == 1 { "" } else { "s" }}: {text}")
      }
    }
  }

  @read("")
}

// One for each line and shelved result, where the proof of a result that isn't shelved names it.
fn Reader.shelving_warnings(self) -> List<Text> {
  var warnings = List<Text>()
  for from in @model.ids.filter(id => not @drafts[id].is_shelved) {
    for to in @model.ids.filter(id => @drafts[id].is_shelved) {
      for place in @places_in_proof(from, "@cite\{r{to}}") + @places_in_proof(from, " by r{to}}") {
        warnings.push("{place}: warning: r{from} cites r{to}, which is shelved")
      }
    }
  }

  warnings
}

// Returns the report.
fn check_report(drafts: [Draft], shows_lemmas: Bool, shows_trust: Bool, is_check: Bool) -> Text {
  files = files_of(drafts)
  var arguments: List<Text> = [write_files(files)]
  if shows_lemmas { arguments.push("--lemmas") }
  if shows_trust { arguments.push("--trust") }
  if is_check { arguments.push("--check") }
  run = run_command(arguments.join(" "))

  if is_check and not drafts.any(draft => is_counted_theorem(draft)) {
    expect run.exit_code == 2 and run.stdout == "" and run.stderr.contains("no theorem")
    return ""
  }

  model = model_of(drafts)
  var reader = Reader {
    drafts,
    model,
    notes: lines_of(files),
    unread: run.stdout.lines().map(line => copy line),
  }

  for id in model.ids.filter(each => is_printed(drafts[each], shows_lemmas)) {
    reader.read_result(id, shows_trust)
  }

  reader.read_circles()
  if not model.ranking.is_empty() { reader.read_ranking() }
  if shows_trust { reader.read_trust() }

  shelved = model.ids.filter(id => drafts[id].is_shelved).map(id => "r{id}")
  if not shelved.is_empty() { reader.read("Shelved: {shelved.join(", ")}") }

  labels = model.ids.filter(id => is_counted_theorem(drafts[id])).map(id => model.label(id))
  counts = [Label.complete, :conditional, :incomplete].map(label => {
    "{labels.count(each => each == label)} {label.name}"
  })

  noun = if labels.size == 1 { "theorem" } else { "theorems" }
  expect reader.unread == ["{labels.size} {noun}: {counts.join(", ")}"]
  expect run.exit_code == if is_check and labels.has(:incomplete) { 1 } else { 0 }
  warnings = run.stderr.lines().filter(line => not line.ends_with("so it still rests on it"))
  expect warnings.map(line => copy line).sorted() == reader.shelving_warnings().sorted()
  run.stdout
}

test "every line of the report, and the exit code, agree with the notes and the model" (
  seed: u64,
  shows_lemmas: Bool,
  shows_trust: Bool,
  is_check: Bool,
) with scenarios {
  with_tool(() => {
    _ = check_report(random_drafts(seed), shows_lemmas, shows_trust, is_check)
  })
}

// A few seeds may miss the rarer kinds of line.
test "the first 100 reports agree with the model, and have every kind of line" with scenarios {
  with_tool(() => {
    var printed = ""
    for seed in 0..100 {
      drafts = random_drafts(u64(seed))
      printed.add(check_report(drafts, shows_lemmas: true, shows_trust: false, is_check: true))
      printed.add(check_report(drafts, shows_lemmas: true, shows_trust: true, is_check: false))
    }

    kinds = [
      "): complete",
      "): conditional",
      "): incomplete",
      "as evidence",
      "cites the assumption",
      "is in a section",
      "stated nowhere",
      "it has no proof",
      "its proof is empty",
      "it says TODO",
      ", through",
      ", with r",
      "  known r",
      "  claim in r",
      " (by r",
      "  0 theorems: claim",
      "  2 theorems: known",
      "2 gaps",
      "gap, circular",
    ]
    expect kinds.filter(kind => not printed.contains(kind)).is_empty()
  })
}

test "the report and the exit code agree with the model when results are shelved" (
  seed: u64,
  shows_lemmas: Bool,
  shows_trust: Bool,
  is_check: Bool,
) with scenarios {
  with_tool(() => {
    _ = check_report(shelved_drafts(seed), shows_lemmas, shows_trust, is_check)
  })
}

test "100 reports with shelved gaps, circles and claims agree with the model" with scenarios {
  with_tool(() => {
    var unseen: List<Text> = ["gap in", "circular argument around", "claim in"]
    for seed in 0..100 {
      drafts = shelved_drafts(u64(seed))
      _ = check_report(drafts, shows_lemmas: false, shows_trust: false, is_check: true)
      printed = check_report(drafts, shows_lemmas: true, shows_trust: true, is_check: false)
      for id, draft in drafts {
        if draft.is_shelved {
          unseen.retain(
            kind => [" ", ",", "\n"].all(end => not printed.contains("  {kind} r{id}{end}"))
          )
        }
      }
    }

    expect unseen.is_empty()
  })
}
