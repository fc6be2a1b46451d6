// Proves that a result is sound just when its list of gaps and circular arguments is empty.
import ./chains { chain_leads }
import ./circles { Circle, lists_circles }
import ./theory { Chain, Citation, Theory, end_of, has_circle }
import ./unfinished { Flaw, Obstacle, has_flaw, lists_flaws, rests_on }

pub proof fn sound_just_when_unflawed(
  theory: Theory,
  circles: [Circle],
  id: Size,
  obstacles: [Obstacle],
) {
  require id < theory.results.size, lists_circles(theory, circles)
  require lists_flaws(theory, circles, id, obstacles)
  claim theory.is_sound(id) == obstacles.is_empty()

  if obstacles.is_empty() {
    prove every other in 0..theory.results.size {
      if theory.leads_to(id, other) { is_clean(theory, other) }
    } by {
      prove not rests_on(theory, circles, id, :gaps_in(other))
      prove every at in 0..circles.size { not has_flaw(theory, circles, other, :circle(at)) }
    }

    clean_is_sound(theory, id)
  } else {
    prove every other in 0..theory.results.size {
      if theory.leads_to(id, other) and has_flaw(theory, circles, other, obstacles[0].flaw) {
        not theory.is_sound(id)
      }
    } by {
      flawed_is_unsound(theory, id, other)
    }
  }
}

spec fn is_clean(theory: Theory, id: Int) -> Bool {
  0 <= id < theory.results.size
    and theory.results[id].gaps.is_empty()
    and not theory.is_circular(id)
}

proof fn clean_is_sound(theory: Theory, start: Int) {
  require 0 <= start < theory.results.size
  require every other in 0..theory.results.size {
    if theory.leads_to(start, other) { is_clean(theory, other) }
  }

  claim theory.is_sound(start)

  prove every chain: Chain {
    if theory.is_chain(start, chain.links) {
      theory.results[end_of(start, chain.links)].gaps.is_empty() and not has_circle(chain.links)
    }
  } by {
    prove every last in 0..chain.links.size {
      every first in 0..=last { chain.links[first].from != chain.links[last].to }
    } by {
      chain_leads(theory, start, Chain { links: chain.links[..first] })
      chain_leads(theory, chain.links[first].to, Chain { links: chain.links[first + 1..last + 1] })
    }
  }
}

proof fn flawed_is_unsound(theory: Theory, start: Int, flawed: Int) {
  require 0 <= flawed < theory.results.size,
    theory.leads_to(start, flawed),
    not is_clean(theory, flawed)
  claim not theory.is_sound(start)

  // Go to the flawed result, and then once around its circle.
  prove every there: Chain, citation: Citation, back: Chain {
    if theory.is_chain(start, there.links)
        and end_of(start, there.links) == flawed
        and theory.citations.has(citation)
        and citation.from == flawed
        and theory.is_chain(citation.to, back.links)
        and end_of(citation.to, back.links) == flawed {
      not theory.is_sound(start)
    }
  } by {
    whole = Chain { links: there.links + [citation] + back.links }
    prove theory.is_chain(start, whole.links)
  }
}
