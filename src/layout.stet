// The lines that the report has for each result, for claims.
part of report

spec fn Report.lines_for(self, finding: Finding) -> [[u8]] {
  @opening(finding)
    + finding.assumptions.flat_map(each => @lines_for_assumption(finding.id, each))
    + finding.obstacles.flat_map(each => @lines_for_obstacle(each))
}

spec fn Report.opening(self, finding: Finding) -> [[u8]] {
  stated = @theory.results.get(finding.id) else return []
  kind = match stated.kind {
    :theorem => "theorem"
    :lemma => "lemma"
  }

  label = match finding.label {
    :complete => "complete"
    :conditional => "conditional"
    :incomplete => "incomplete"
  }

  heading = kind.bytes + " " + stated.name + " (" + @cited_at(stated.place) + "): " + label
  if stated.statement.is_empty() { [heading] } else { [heading, "  > ".bytes + stated.statement] }
}

spec fn Report.lines_for_assumption(self, id: Size, inherited: Inherited) -> [[u8]] {
  assumption = @theory.assumptions.get(inherited.premise.assumption) else return []
  origin = match inherited.premise.source {
    :section => " is in a section that assumes "
    :citation => " cites the assumption "
  }

  ["  assumes ".bytes + assumption.name + detail(assumption.wording)]
    + inherited.chain.map(link => @line_for_link(link))
    + [
      "    ".bytes
        + @cited_at(inherited.premise.place)
        + ": "
        + @named(end_of(id, inherited.chain))
        + origin
        + assumption.name,
    ]
}

spec fn Report.line_for_link(self, link: Citation) -> [u8] {
  "    ".bytes
    + @cited_at(link.place)
    + ": "
    + @named(link.from)
    + " cites "
    + @named(link.to)
    + if link.is_evidence { " as evidence" } else { "" }
}

spec fn Report.lines_for_obstacle(self, obstacle: Obstacle) -> [[u8]] {
  match obstacle.flaw {
    :gaps_in(id) => {
      owner = @theory.results.get(id) else return []
      owner.gaps.map(gap => @line_for_gap(id, obstacle.through, gap))
    }
    :circle(at) => {
      circle = @findings.circles.get(at) else return []
      first = circle.members.first() else return []
      ["  circular argument around ".bytes + @named(first) + @by_way_of(obstacle.through, first)]
    }
  }
}

spec fn Report.line_for_gap(self, id: Size, through: Size?, gap: Gap) -> [u8] {
  "  gap in ".bytes
    + @named(id)
    + " ("
    + @cited_at(gap.place)
    + ")"
    + @by_way_of(through, id)
    + match gap.reason {
      :marked(description) => detail(description)
      :no_proof => ": it has no proof".bytes
      :empty_proof => ": its proof is empty".bytes
      :unknown_citation(name) => ": it cites ".bytes + name + ", which is stated nowhere"
    }
}

spec fn Report.by_way_of(self, through: Size?, flawed: Size) -> [u8] {
  if through is some(id) and id != flawed { ", through ".bytes + @named(id) } else { [] }
}

spec fn Report.named(self, id: Int) -> [u8] {
  if @theory.results.get(id) is some(stated) { stated.name.bytes } else { [] }
}

spec fn Report.cited_at(self, place: Place) -> [u8] {
  if @file_names.get(place.file) is some(file) {
    file.bytes + ":" + signed_decimal(place.line)
  } else {
    []
  }
}

spec fn detail(text: [u8]) -> [u8] {
  if text.size == 0 { [] } else { ": ".bytes + text }
}

spec fn bytes_of(lines: [Text]) -> [[u8]] { lines.map(line => line.bytes) }
