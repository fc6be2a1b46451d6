// Writes the findings as text.
part report_spec

import printf
import unicode
import ./circles { Circle }
import ./findings { Finding, Findings, Label, are_findings, trace_theory }
import ./inheritance { Inherited }
import ./place { Place }
import ./ranking { Ranked }
import ./theory { Citation, Claim, Gap, GapReason, Kind, Theory, end_of }
import ./trust { Reliance, Trusted }
import ./unfinished { Obstacle }

pub type Report { pub readonly theory: Theory, findings: Findings, file_names: List<Text> }
  claim are_findings(@theory, @findings)

pub fn Report.new(
  take theory: Theory,
  take file_names: List<Text>,
  includes_lemmas: Bool,
  shows_trust: Bool,
) -> Report {
  claim identical(result.theory, old theory)

  Report { findings: trace_theory(theory, includes_lemmas, shows_trust), theory, file_names }
}

pub fn Report.has_incomplete_theorem(self) -> Bool {
  claim result == not are_theorems_sound(@theory)

  @findings.results.any(
    each => each.label == :incomplete and @theory.results[each.id].kind == :theorem
  )
}

pub spec fn are_theorems_sound(theory: Theory) -> Bool {
  every id, stated in theory.results {
    stated.kind != :theorem or stated.is_shelved or theory.is_sound(id)
  }
}

// Passes on a section at a time, since a report can be far longer than its notes.
pub fn Report.write<E>(self, add: fn(Str) fails E) {
  for finding in @findings.results { add(section_text(@finding_lines(finding))) }
  add(section_text(@circle_lines()))
  add(section_text(@ranking_lines()))
  add(section_text(@trust_lines()))
  add(@shelved_line())
  add("{@summary()}\n")
}

fn section_text(lines: [Text]) -> Text {
  claim result == section_of(bytes_of(lines))

  var text = ""
  for line in lines {
    text.add(safe_line(line))
    text.add("\n")
  }

  if not lines.is_empty() { text.add("\n") }
  text
}

// Control characters are replaced, so that the notes can't make a terminal rewrite a label.
fn safe_line(line: Str) -> Text {
  claim result == shown(line.bytes)

  safe = printf.replace_control_chars(line)
  proof unicode.utf8_round_trips_text(safe.bytes)
  proof chars_have_codes(safe)
  prove utf8_chars(safe.bytes) == utf8_chars(line.bytes).map(code => shown_code(code))
  safe
}

fn Report.finding_lines(self, finding: Finding) -> List<Text> {
  claim bytes_of(result) == @lines_for(finding)

  stated = @theory.results[finding.id]
  var lines: List<Text> = [
    "{word_for(stated.kind)} {stated.name} ({@locate(stated.place)}): {finding.label.name}",
  ]
  if not stated.statement.is_empty() { lines.push("  > {stated.statement}") }
  prove bytes_of(lines) == @opening(finding)
  for inherited in finding.assumptions { lines.append(@assumption_lines(finding.id, inherited)) }
  for obstacle in finding.obstacles { lines.append(@obstacle_lines(obstacle)) }
  prove bytes_of(lines)
    == @opening(finding)
      + finding.assumptions.flat_map(each => @lines_for_assumption(finding.id, each))
      + finding.obstacles.flat_map(each => @lines_for_obstacle(each))
  lines.append(@reliance_lines(finding.reliances))
  lines
}

table word_for(kind: Kind) -> Str {
  :theorem  => "theorem"
  :lemma    => "lemma"
  :known(_) => "known"
}

fn Report.assumption_lines(self, id: Size, inherited: Inherited) -> List<Text> {
  claim bytes_of(result) == @lines_for_assumption(id, inherited)

  Inherited { premise, chain } = inherited
  assumption = @theory.assumptions[premise.assumption]
  owner = @name_of(chain.last()?.to else id)
  origin = match premise.source {
    :section => "{owner} is in a section that assumes {assumption.name}"
    :citation => "{owner} cites the assumption {assumption.name}"
  }

  var lines: List<Text> = ["  assumes {assumption.name}{after_colon(assumption.wording)}"]
  lines.append(@chain_lines(chain))
  lines.push("    {@locate(premise.place)}: {origin}")
  lines
}

fn Report.chain_lines(self, chain: [Citation]) -> List<Text> {
  claim bytes_of(result) == chain.map(link => @line_for_link(link))

  chain.map(link => {
    purpose = if link.is_evidence { " as evidence" } else { "" }
    "    {@locate(link.place)}: {@name_of(link.from)} cites {@name_of(link.to)}{purpose}"
  })
}

fn Report.obstacle_lines(self, obstacle: Obstacle) -> List<Text> {
  claim bytes_of(result) == @lines_for_obstacle(obstacle)

  match obstacle.flaw {
    :gaps_in(id) => @theory.results[id].gaps.map(gap => {
      route = @route(obstacle.through, id)
      "  gap in {@name_of(id)} ({@locate(gap.place)}){route}{after_colon(describe(gap.reason))}"
    })
    :circle(at) => {
      first = @findings.circles[at].members[0]
      ["  circular argument around {@name_of(first)}{@route(obstacle.through, first)}"]
    }
  }
}

fn Report.reliance_lines(self, reliances: [Reliance]) -> List<Text> {
  claim bytes_of(result) == reliances.map(each => @line_for_reliance(each))

  reliances.map(each => "  {@trusted_text(@findings.trusted[each.at], each.through)}")
}

fn Report.trusted_text(self, trusted: Trusted, through: Size?) -> Text {
  route = @route(through, trusted.owner(@theory))
  match trusted {
    :known(id) => {
      stated = @theory.results[id]
      :known(source) = stated.kind else panic("only a known result is listed as one")
      "known {stated.name} ({@locate(stated.place)}){route}: {source}"
    }
    :used(at, covered) => {
      Claim { from, assumption, shown_evidence, place, .. } = @theory.claims[at]
      cited = covered.map(id => copy @name_of(id)).join(", ")
      reason = if shown_evidence.is_empty() { "" } else { " (by {shown_evidence.join(", ")})" }
      met = "{@theory.assumptions[assumption].name} is met for {cited}{reason}"
      "claim in {@name_of(from)} ({@locate(place)}){route}: {met}"
    }
  }
}

// Says which of its citations leads a result to another, unless it cites that one itself.
fn Report.route(self, through: Size?, owner: Size) -> Text {
  if through is some(id) and id != owner { ", through {@name_of(id)}" } else { "" }
}

fn describe(reason: GapReason) -> Text {
  match reason {
    :marked(description) => description
    :todo(word) => "it says {word}"
    :no_proof => "it has no proof"
    :empty_proof => "its proof is empty"
    :unknown_citation(name) => "it cites {name}, which is stated nowhere"
  }
}

fn Report.circle_lines(self) -> List<Text> {
  var lines = List<Text>()
  for circle in @findings.circles {
    if circle.members.all(id => @theory.results[id].is_shelved) { continue }
    if lines.is_empty() { lines.push("Circular arguments") }
    lines.push("  {@circle_title(circle)}")
    lines.append(@chain_lines(circle.chain))
  }

  lines
}

fn Report.circle_title(self, circle: Circle) -> Text {
  others = circle.members[1..].map(id => copy @name_of(id)).join(", ")
  "around {@name_of(circle.members[0])}{if others.is_empty() { "" } else { ", with {others}" }}"
}

fn Report.ranking_lines(self) -> List<Text> {
  if @findings.ranking.is_empty() { return [] }
  var rows: List<List<Text>> = [["theorems", "lemmas", "unfinished lemma", "stated at", "why"]]
  for ranked in @findings.ranking {
    lemma = @theory.results[ranked.id]
    rows.push([
      "{ranked.theorem_count}",
      "{ranked.lemma_count}",
      lemma.name,
      @locate(lemma.place),
      @why_unfinished(ranked),
    ])
  }

  var lines: List<Text> = ["Unfinished lemmas, by how many results depend on them"]
  for line in unicode.format_table(rows, [:right, :right]).lines() { lines.push("  {line}") }
  lines
}

fn Report.why_unfinished(self, ranked: Ranked) -> Text {
  gaps = @theory.results[ranked.id].gaps
  var reasons = List<Text>()
  if gaps.any(gap => gap.reason is :no_proof | :empty_proof) {
    reasons.push("no proof")
  } else if not gaps.is_empty() {
    reasons.push(gaps.size.with_noun("gap", "gaps"))
  }

  if ranked.is_circular { reasons.push("circular") }
  reasons.join(", ")
}

fn Report.trust_lines(self) -> List<Text> {
  if not @findings.shows_trust or @findings.trust_ranking.is_empty() { return [] }
  var lines: List<Text> = ["Taken on trust, by how many theorems depend on it"]
  for tally in @findings.trust_ranking {
    count = tally.theorem_count.with_noun("theorem", "theorems")
    lines.push("  {count}: {@trusted_text(@findings.trusted[tally.at], through: none)}")
  }

  lines
}

// With its line break, or nothing if no result is shelved.
fn Report.shelved_line(self) -> Text {
  claim result == @shelved_text()

  names =
    @theory.results.filter_map(stated => if stated.is_shelved { some(stated.name) } else { none })
  if names.is_empty() { "" } else { "{safe_line("Shelved: {names.join(", ")}")}\n" }
}

fn Report.theorem_labels(self) -> List<Label> {
  @findings.results.filter_map(finding => {
    if @theory.results[finding.id].kind == :theorem { some(finding.label) } else { none }
  })
}

pub fn Report.summary(self) -> Text {
  theorems = @theorem_labels()
  counts =
    Label.all.map(label => "{theorems.count(each => each == label).with_commas()} {label.name}")
  "{theorems.size.with_noun("theorem", "theorems")}: {counts.join(", ")}"
}

fn Report.name_of(self, id: Size) -> Str { @theory.results[id].name }

fn Report.locate(self, place: Place) -> Text { place.text(@file_names) }

fn after_colon(text: Str) -> Text {
  if text.is_empty() { "" } else { ": {text}" }
}
