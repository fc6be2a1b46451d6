// Labels each result, and gathers all that the report says.
import ./chains { citations_extend, leads_to_itself, passes_along }
import ./circles { Circle, find_circles, lists_circles }
import ./counts { counts_as }
import ./inheritance { Inherited, explains, find_inherited, has_assumption, inherits }
import ./ranking { Ranked, is_ranking }
import ./soundness { sound_just_when_unflawed }
import ./theory { Chain, Premise, Theory }
import ./trust {
  Reliance, Tally, Trusted, list_trusted, lists_claim, lists_reliances, lists_trusted,
  ranks_trusted, stop_is_listed, trace_trust,
}
import ./unfinished { Obstacle, lists_flaws, survey }

pub type Label = complete | conditional | incomplete

pub data Finding {
  id: Size,
  label: Label,
  assumptions: List<Inherited>,
  obstacles: List<Obstacle>,
  reliances: List<Reliance>,
}

pub data Findings {
  results: List<Finding>,
  circles: List<Circle>,
  ranking: List<Ranked>,
  trusted: List<Trusted>,
  trust_ranking: List<Tally>,
  shows_trust: Bool,
}

// There's a finding for every theorem, and with `includes_lemmas` for every lemma too, unless it's
// shelved. A finding lists all that it rests on, shelved or not. Without `shows_trust`, no claim is
// listed.
pub fn trace_theory(theory: Theory, includes_lemmas: Bool, shows_trust: Bool = false) -> Findings {
  claim are_findings(theory, result) and result.shows_trust == shows_trust
  claim result.results.map(each => Int(each.id))
    == range_list(0, theory.results.size).filter(id => {
      (includes_lemmas and counts_as(theory, id, :lemma)) or counts_as(theory, id, :theorem)
    })

  is_wanted = theory.results.map(
    stated => (includes_lemmas and stated.counts_as(:lemma)) or stated.counts_as(:theorem)
  )
  circles = find_circles(theory)
  var inherited = find_inherited(theory, is_wanted), flaws = survey(theory, circles, is_wanted)
  trusted = list_trusted(theory, includes_claims: shows_trust)
  var trust = trace_trust(theory, trusted, is_wanted), results = List<Finding>()
  for id in 0..theory.results.size {
    invariant inherited.size == theory.results.size

    if not is_wanted[id] { continue }
    assumptions = replace(edit inherited[id], [])
    obstacles = replace(edit flaws.obstacles[id], [])
    reliances = replace(edit trust.reliances[id], [])
    proof sound_just_when_unflawed(theory, circles, id, obstacles)
    label = label_for(is_sound: obstacles.is_empty(), has_assumptions: not assumptions.is_empty())
    results.push(Finding { id, label, assumptions, obstacles, reliances })
  }

  Findings {
    results,
    circles,
    ranking: flaws.ranking,
    trusted,
    trust_ranking: trust.ranking,
    shows_trust,
  }
}

table label_for(is_sound: Bool, has_assumptions: Bool) -> Label {
  false | _     => :incomplete
  true  | true  => :conditional
  true  | false => :complete
}

pub spec fn are_findings(theory: Theory, findings: Findings) -> Bool {
  (every id, stated in theory.results {
    if stated.kind == :theorem and not stated.is_shelved {
      any each in findings.results { each.id == id }
    }
  })
    and (every each in findings.results {
      each.id < theory.results.size
        and not theory.is_shelved(each.id)
        and is_honest(theory, each)
        and is_fair(theory, each)
        and lists_flaws(theory, findings.circles, each.id, each.obstacles)
        and lists_reliances(theory, findings.trusted, each.id, each.reliances)
    })
    and lists_circles(theory, findings.circles)
    and is_ranking(theory, findings.ranking)
    and lists_trusted(theory, findings.trusted, findings.shows_trust)
    and ranks_trusted(theory, findings.trusted, findings.trust_ranking)
}

pub spec fn is_honest(theory: Theory, finding: Finding) -> Bool {
  // Only an incomplete result depends on a gap or a circular argument.
  (finding.label == :incomplete or theory.is_sound(finding.id))
    // Each assumption that's listed has a real chain.
    and (every each in finding.assumptions {
      explains(theory, finding.id, each.premise, each.chain)
    })
    // Each assumption that has a chain is listed, and then the result isn't complete.
    and every premise: Premise, chain: Chain {
      if explains(theory, finding.id, premise, chain.links) {
        finding.label != :complete
          and any each in finding.assumptions { each.premise.assumption == premise.assumption }
      }
    }
}

// No label is worse than it has to be, and each but `complete` comes with a reason.
pub spec fn is_fair(theory: Theory, finding: Finding) -> Bool {
  match finding.label {
    :complete => finding.assumptions.is_empty() and finding.obstacles.is_empty()
    :conditional => not finding.assumptions.is_empty() and finding.obstacles.is_empty()
    :incomplete => not theory.is_sound(finding.id) and not finding.obstacles.is_empty()
  }
}

// With --trust, no assumption of anything that a result depends on vanishes unexplained.
pub proof fn no_assumption_vanishes(
  theory: Theory,
  findings: Findings,
  finding: Finding,
  other: Int,
  assumption: Size,
) {
  require are_findings(theory, findings), findings.shows_trust, findings.results.has(finding)
  require theory.leads_to(finding.id, other), has_assumption(theory, other, assumption)
  claim (any each in finding.assumptions { each.premise.assumption == assumption })
    or lists_claim(theory, findings.trusted, finding.reliances, assumption)

  // If no claim is listed, then lacking the assumption is passed down every citation.
  if not lists_claim(theory, findings.trusted, finding.reliances, assumption) {
    prove every citation in theory.citations {
      if theory.leads_to(finding.id, citation.from)
          and has_assumption(theory, citation.to, assumption) {
        has_assumption(theory, citation.from, assumption)
      }
    } by {
      stop_is_listed(theory, findings.trusted, finding.id, finding.reliances, citation, assumption)
      inherits(theory, citation, assumption)
    }

    leads_to_itself(theory, finding.id)
    citations_extend(theory, finding.id)
    passes_along(theory, finding.id, other, each => {
      theory.leads_to(finding.id, each) and not has_assumption(theory, each, assumption)
    })

    prove has_assumption(theory, finding.id, assumption)
  }
}
