// What the notes say, once every name has been looked up. Results and assumptions are known by
// their positions in a Theory's lists.
import graph
import ./place { Place }

// A known result is taken from the literature, and has no proof in the notes.
pub type Kind = theorem | lemma | known(source: Text)

pub data Result {
  name: Text,
  kind: Kind,
  statement: Text,
  place: Place,
  is_shelved: Bool = false,  // It's left out of the report, though it can still be cited.
  premises: List<Premise> = [],
  gaps: List<Gap> = [],
}

// A shelved result counts as nothing.
pub fn Result.counts_as(self, kind: Kind) -> Bool { not @is_shelved and @kind == kind }

pub fn Result.has_premise(self, assumption: Size) -> Bool {
  @premises.any(premise => premise.assumption == assumption)
}

pub data Assumption { name: Text, wording: Text }

// An assumption that a result makes itself, with the place of the mark that brought it in.
pub data Premise { assumption: Size, source: PremiseSource, place: Place }
pub type PremiseSource = section | citation

pub data Gap { reason: GapReason, place: Place }
pub type GapReason = marked(Text) | todo(Text) | no_proof | empty_proof | unknown_citation(Text)

// The proof of the result `from` cites the result `to`. Evidence is cited to show that an
// assumption is satisfied, so it mustn't lean on that claim, or on another that leans on it.
pub data Citation { from: Size, to: Size, place: Place, is_evidence: Bool = false }

// The proof of the result `from` claims that an assumption is met where it cites the result `to`,
// or else wherever it cites. It's a PlacedClaim whose names have been looked up. What its evidence
// passes on goes by a Citation.
pub data Claim { from: Size, assumption: Size, to: Size?, shown_evidence: List<Text>, place: Place }

// No claim covers evidence.
pub fn Claim.covers(self, citation: Citation) -> Bool {
  not citation.is_evidence and citation.from == @from and (@to is none or @to == citation.to)
}

pub type Theory {
  pub readonly results: List<Result>,
  pub readonly assumptions: List<Assumption>,
  pub readonly citations: List<Citation>,
  pub readonly claims: List<Claim>,  // In the order of the notes.
  // For each result, the citations in its proof, and those that name it.
  pub readonly outgoing: List<List<Citation>>,
  pub readonly incoming: List<List<Citation>>,
  met: Set<(Size, Size, Size?)>,  // The `from`, `assumption` and `to` of each claim.
}
  claim every stated in @results {
    every premise in stated.premises { premise.assumption < @assumptions.size }
  }
  claim @outgoing.size == @results.size and @incoming.size == @results.size
  claim every each in @citations { each.from < @results.size and each.to < @results.size }
  claim every each in @citations {
    @outgoing[each.from].has(each) and @incoming[each.to].has(each)
  }
  claim every to, list in @incoming {
    every each in list { each.to == to and @citations.has(each) }
  }
  claim every from, list in @outgoing {
    every each in list { each.from == from and @citations.has(each) }
  }
  claim every each in @claims {
    each.from < @results.size and each.assumption < @assumptions.size
  }
  claim every key: (Size, Size, Size?) {
    @met.has(key) == any each in @claims { key == (each.from, each.assumption, each.to) }
  }

pub fn Theory.new(
  take results: List<Result>,
  take assumptions: List<Assumption>,
  take citations: List<Citation>,
  take claims: List<Claim>,
) -> Theory {
  require results.all(each => each.premises.all(premise => premise.assumption < assumptions.size))
  require citations.all(each => each.from < results.size and each.to < results.size)
  require claims.all(each => each.from < results.size and each.assumption < assumptions.size)
  claim result.results == old results and result.citations == old citations
  claim result.assumptions == old assumptions and result.claims == old claims

  var outgoing = List.filled(results.size, List<Citation>())
  var incoming = List.filled(results.size, List<Citation>())
  for citation in citations {
    outgoing[citation.from].push(citation)
    incoming[citation.to].push(citation)
  }

  met = Set.of(claims.map(each => (each.from, each.assumption, each.to)))
  Theory { results, assumptions, citations, claims, outgoing, incoming, met }
}

pub spec fn Theory.is_shelved(self, id: Int) -> Bool {
  0 <= id < @results.size and @results[id].is_shelved
}

// Whether a citation passes on an assumption, if the cited result rests on it.
pub fn Theory.carries(self, citation: Citation, assumption: Size) -> Bool {
  claim result == not @stops(citation, assumption)

  Citation { from, to, is_evidence, .. } = citation
  is_evidence or not (@met.has((from, assumption, none)) or @met.has((from, assumption, to)))
}

pub spec fn Theory.stops(self, citation: Citation, assumption: Int) -> Bool {
  any each in @claims { each.assumption == assumption and each.covers(citation) }
}

// A graph with an edge from each result to each one that it cites.
pub fn Theory.citation_graph(self) -> graph.Graph {
  graph.Graph.of(@outgoing, (edges, list) => for citation in list { edges.add(citation.to) })
}

// Each link is a citation in the notes, made by the result that the link before it names.
pub spec fn Theory.is_chain(self, start: Int, chain: [Citation]) -> Bool {
  (every link in chain { @citations.has(link) })
    and (chain.size == 0 or chain[0].from == start)
    and every i in 1..chain.size { chain[i].from == chain[i - 1].to }
}

pub spec fn end_of(start: Int, chain: [Citation]) -> Int {
  if chain.size == 0 { start } else { chain[chain.size - 1].to }
}

// Unlike a list in the code, this can be of any length, so that two can always be joined.
pub spec data Chain { links: List<Citation> }

// Some chain of citations goes from one result to the other. Every result leads to itself.
pub spec fn Theory.leads_to(self, from: Int, to: Int) -> Bool {
  opaque

  any chain: Chain {
    @is_chain(from, chain.links) and end_of(from, chain.links) == to
  }
}

pub spec fn Theory.are_mutual(self, one: Int, other: Int) -> Bool {
  @leads_to(one, other) and @leads_to(other, one)
}

// Its proof cites itself, or a result that leads back to it.
pub spec fn Theory.is_circular(self, id: Int) -> Bool {
  any citation in @citations { citation.from == id and @leads_to(citation.to, id) }
}

// The chain comes back to a result that it has already left.
pub spec fn has_circle(chain: [Citation]) -> Bool {
  any last in 0..chain.size {
    any first in 0..=last { chain[first].from == chain[last].to }
  }
}

// No chain of citations from this result, not even the empty one, meets a gap or a circle.
pub spec fn Theory.is_sound(self, start: Int) -> Bool {
  0 <= start < @results.size and every chain: Chain {
    if @is_chain(start, chain.links) {
      @results[end_of(start, chain.links)].gaps.is_empty() and not has_circle(chain.links)
    }
  }
}
