// What the claims about the report say: the lines that it has for each result, shelved or not.
part of report

spec fn Report.lines_for(self, finding: Finding) -> [[u8]] {
  @opening(finding)
    + finding.assumptions.flat_map(each => @lines_for_assumption(finding.id, each))
    + finding.obstacles.flat_map(each => @lines_for_obstacle(each))
    + finding.reliances.map(each => @line_for_reliance(each))
}

spec fn Report.opening(self, finding: Finding) -> [[u8]] {
  stated = @theory.results.get(finding.id) else return []
  kind = match stated.kind {
    :theorem => "theorem"
    :lemma => "lemma"
    :known(_) => "known"
  }

  label = match finding.label {
    :complete => "complete"
    :conditional => "conditional"
    :incomplete => "incomplete"
  }

  heading = kind.bytes + " " + stated.name + " (" + @cited_at(stated.place) + "): " + label
  if stated.statement.is_empty() { [heading] } else { [heading, "  > ".bytes + stated.statement] }
}

spec fn Report.lines_for_assumption(self, id: Size, inherited: Inherited) -> [[u8]] {
  assumption = @theory.assumptions.get(inherited.premise.assumption) else return []
  origin = match inherited.premise.source {
    :section => " is in a section that assumes "
    :citation => " cites the assumption "
  }

  ["  assumes ".bytes + assumption.name + detail(assumption.wording)]
    + inherited.chain.map(link => @line_for_link(link))
    + [
      "    ".bytes
        + @cited_at(inherited.premise.place)
        + ": "
        + @named(end_of(id, inherited.chain))
        + origin
        + assumption.name,
    ]
}

spec fn Report.line_for_link(self, link: Citation) -> [u8] {
  "    ".bytes
    + @cited_at(link.place)
    + ": "
    + @named(link.from)
    + " cites "
    + @named(link.to)
    + if link.is_evidence { " as evidence" } else { "" }
}

spec fn Report.lines_for_obstacle(self, obstacle: Obstacle) -> [[u8]] {
  match obstacle.flaw {
    :gaps_in(id) => {
      owner = @theory.results.get(id) else return []
      owner.gaps.map(gap => @line_for_gap(id, obstacle.through, gap))
    }
    :circle(at) => {
      circle = @findings.circles.get(at) else return []
      first = circle.members.first() else return []
      ["  circular argument around ".bytes + @named(first) + @by_way_of(obstacle.through, first)]
    }
  }
}

spec fn Report.line_for_gap(self, id: Size, through: Size?, gap: Gap) -> [u8] {
  "  gap in ".bytes
    + @named(id)
    + " ("
    + @cited_at(gap.place)
    + ")"
    + @by_way_of(through, id)
    + match gap.reason {
      :marked(description) => detail(description)
      :todo(word) => ": it says ".bytes + word
      :no_proof => ": it has no proof".bytes
      :empty_proof => ": its proof is empty".bytes
      :unknown_citation(name) => ": it cites ".bytes + name + ", which is stated nowhere"
    }
}

spec fn Report.line_for_reliance(self, reliance: Reliance) -> [u8] {
  trusted = @findings.trusted.get(reliance.at) else return []
  match trusted {
    :known(id) => {
      stated = @theory.results.get(id) else return []
      :known(source) = stated.kind else return []
      "  known ".bytes
        + stated.name
        + " ("
        + @cited_at(stated.place)
        + ")"
        + @by_way_of(reliance.through, id)
        + ": "
        + source
    }
    :used(at, covered) => {
      made = @theory.claims.get(at) else return []
      assumption = @theory.assumptions.get(made.assumption) else return []
      "  claim in ".bytes
        + @named(made.from)
        + " ("
        + @cited_at(made.place)
        + ")"
        + @by_way_of(reliance.through, made.from)
        + ": "
        + assumption.name
        + " is met for "
        + with_commas(covered.map(id => @named(id)))
        + if made.shown_evidence.is_empty() {
          []
        } else {
          " (by ".bytes + with_commas(bytes_of(made.shown_evidence)) + ")"
        }
    }
  }
}

spec fn Report.by_way_of(self, through: Size?, owner: Size) -> [u8] {
  if through is some(id) and id != owner { ", through ".bytes + @named(id) } else { [] }
}

spec fn Report.named(self, id: Int) -> [u8] {
  if @theory.results.get(id) is some(stated) { stated.name.bytes } else { [] }
}

spec fn Report.cited_at(self, place: Place) -> [u8] {
  if @file_names.get(place.file) is some(file) {
    file.bytes + ":" + signed_decimal(place.line)
  } else {
    []
  }
}

spec fn detail(text: [u8]) -> [u8] {
  if text.size == 0 { [] } else { ": ".bytes + text }
}

spec fn with_commas(names: [[u8]]) -> [u8] { names.join(", ".bytes) }

spec fn bytes_of(lines: [Text]) -> [[u8]] { lines.map(line => line.bytes) }

spec fn section_of(lines: [[u8]]) -> [u8] {
  if lines.size == 0 { [] } else { lines.flat_map(line => shown(line) + "\n") + "\n" }
}

pub spec fn Report.results_text(self) -> [u8] {
  @findings.results.flat_map(each => section_of(@lines_for(each)))
}

pub spec fn Report.shelved_text(self) -> [u8] {
  names = @theory.results.filter(stated => stated.is_shelved).map(stated => stated.name.bytes)
  if names.size == 0 { [] } else { shown("Shelved: ".bytes + with_commas(names)) + "\n" }
}

spec fn shown(line: [u8]) -> [u8] {
  opaque

  unicode.utf8_of_chars(utf8_chars(line).map(code => shown_code(code)))
}

spec fn shown_code(code: Int) -> Int {
  if u32.of(code) is some(number) and Char.of(number) is some(c) and c.is_unsafe_to_print() {
    0xfffd
  } else {
    code
  }
}

proof fn chars_have_codes(text: Str) {
  decreases text.size
  claim text.chars.remaining().map(c => Int(c)) == utf8_chars(text.bytes)

  if text.size > 0 { chars_have_codes(text[utf8_width(text[0])..]) }
}
