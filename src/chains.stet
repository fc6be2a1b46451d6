// Lemmas about where chains of citations lead.
import ./theory { Chain, Citation, Theory, end_of, has_circle }

pub proof fn chain_leads(theory: Theory, start: Int, chain: Chain) {
  require theory.is_chain(start, chain.links)
  claim theory.leads_to(start, end_of(start, chain.links))
}

pub proof fn leads_to_itself(theory: Theory, id: Int) {
  claim theory.leads_to(id, id)

  chain_leads(theory, id, Chain { links: [] })
}

pub proof fn citation_leads(theory: Theory, citation: Citation) {
  require theory.citations.has(citation)
  claim theory.leads_to(citation.from, citation.to)

  chain_leads(theory, citation.from, Chain { links: [citation] })
}

pub proof fn leads_onward(theory: Theory, from: Int, middle: Int, to: Int) {
  claim if theory.leads_to(from, middle) and theory.leads_to(middle, to) {
    theory.leads_to(from, to)
  }

  prove every first: Chain, second: Chain {
    if theory.is_chain(from, first.links)
        and end_of(from, first.links) == middle
        and theory.is_chain(middle, second.links)
        and end_of(middle, second.links) == to {
      theory.leads_to(from, to)
    }
  } by {
    chain_leads(theory, from, Chain { links: first.links + second.links })
  }
}

// What's passed on by every citation is passed on by every chain.
pub proof fn passes_along(theory: Theory, from: Int, to: Int, holds: fn(Int) -> Bool) {
  require every citation in theory.citations {
    if holds(citation.from) { holds(citation.to) }
  }

  claim if holds(from) and theory.leads_to(from, to) { holds(to) }

  prove every chain: Chain {
    if holds(from) and theory.is_chain(from, chain.links) { holds(end_of(from, chain.links)) }
  } by {
    passes_along_links(theory, from, chain.links, chain.links.size, holds)
  }
}

proof fn passes_along_links(
  theory: Theory,
  start: Int,
  chain: [Citation],
  count: Int,
  holds: fn(Int) -> Bool,
) {
  require theory.is_chain(start, chain), 0 <= count <= chain.size, holds(start)
  require every citation in theory.citations {
    if holds(citation.from) { holds(citation.to) }
  }

  claim if count > 0 { holds(chain[count - 1].to) }

  if count > 0 { passes_along_links(theory, start, chain, count - 1, holds) }
}

// A chain can be given one more citation, at either end.
pub proof fn citations_extend(theory: Theory, id: Int) {
  claim every citation in theory.citations {
    (if theory.leads_to(id, citation.from) { theory.leads_to(id, citation.to) })
      and (if theory.leads_to(citation.to, id) { theory.leads_to(citation.from, id) })
  } by {
    citation_leads(theory, citation)
    leads_onward(theory, id, citation.from, citation.to)
  }
}

pub proof fn mutual_onward(theory: Theory, id: Int, one: Int, other: Int) {
  claim if theory.are_mutual(id, one) {
    theory.are_mutual(id, other) == theory.are_mutual(one, other)
  }

  leads_onward(theory, id, one, other)
}

pub proof fn mutual_is_circular(theory: Theory, id: Int, other: Int) {
  claim if id != other and theory.are_mutual(id, other) { theory.is_circular(id) }

  if not theory.is_circular(id) {
    citations_extend(theory, id)
    passes_along(theory, id, other, each => each == id or not theory.leads_to(each, id))
  }
}

pub proof fn sound_has_no_gap(theory: Theory, id: Int) {
  require theory.is_sound(id)
  claim theory.results[id].gaps.is_empty()

  sound_along(theory, id, Chain { links: [] })
}

pub proof fn cites_only_sound(theory: Theory, citation: Citation) {
  require theory.citations.has(citation), theory.is_sound(citation.from)
  claim citation.to != citation.from and theory.is_sound(citation.to)

  sound_along(theory, citation.from, Chain { links: [citation] })
  prove every chain: Chain {
    if theory.is_chain(citation.to, chain.links) {
      theory.results[end_of(citation.to, chain.links)].gaps.is_empty()
        and not has_circle(chain.links)
    }
  } by {
    longer = Chain { links: [citation] + chain.links }
    sound_along(theory, citation.from, longer)
    prove every at, link in chain.links { longer.links[at + 1] == link }
  }
}

proof fn sound_along(theory: Theory, start: Int, chain: Chain) {
  require theory.is_sound(start), theory.is_chain(start, chain.links)
  claim theory.results[end_of(start, chain.links)].gaps.is_empty() and not has_circle(chain.links)
}
