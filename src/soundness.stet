// Decides which results rest on no gap and no circular argument.
import ./theory { Citation, Theory, end_of }

// Returns a flag for each result.
pub fn find_sound(theory: Theory) -> List<Bool> {
  claim result.size == theory.results.size
  claim every id, is_sound in result {
    if is_sound { theory.is_sound(id) }
  }

  // A result is accepted only after all that it cites, so a wrong order could make this refuse a
  // result, but never accept one.
  order = theory.citation_graph().strongly_connected_components().order
  var turns = List<Int?>.filled(theory.results.size, none)
  for turn, node in order {
    // This is what rules out gaps and circles.
    invariant is_grounded(theory, turns)
    invariant every each in turns {
      if each is some(earlier) { earlier < turn }
    }

    id = Int(node)
    if turns[id] is none
        and theory.results[id].gaps.is_empty()
        and theory.outgoing[id].all(citation => turns[citation.to] is not none) {
      turns[id] = turn
    }
  }

  prove every id, turn in turns {
    if turn is not none { theory.is_sound(id) }
  } by {
    accepted_is_sound(theory, turns, id)
  }

  turns.map(turn => turn is not none)
}

// A result that has a turn has no gap, and cites only results with earlier turns.
spec fn is_grounded(theory: Theory, turns: [Int?]) -> Bool {
  turns.size == theory.results.size
    and (every id, turn in turns {
      if turn is not none { theory.results[id].gaps.is_empty() }
    })
    and every citation in theory.citations {
      if turns[citation.from] is not none { is_earlier(turns, citation.to, citation.from) }
    }
}

spec fn is_earlier(turns: [Int?], first: Int, second: Int) -> Bool {
  0 <= first < turns.size
    and 0 <= second < turns.size
    and turns[first] is some(early)
    and turns[second] is some(late)
    and early < late
}

proof fn accepted_is_sound(theory: Theory, turns: [Int?], start: Int) {
  require is_grounded(theory, turns), 0 <= start < turns.size, turns[start] is not none
  claim theory.is_sound(start)

  prove every chain: List<Citation> {
    if theory.is_chain(start, chain) {
      turns[end_of(start, chain)] is not none and every last in 0..chain.size {
        every first in 0..=last { is_earlier(turns, chain[last].to, chain[first].from) }
      }
    }
  } by {
    turns_fall(theory, turns, start, chain, chain.size)
  }
}

// Turns fall all the way along a chain, so it can't come back to a result.
proof fn turns_fall(theory: Theory, turns: [Int?], start: Int, chain: [Citation], count: Int) {
  require is_grounded(theory, turns), 0 <= start < turns.size, turns[start] is not none
  require theory.is_chain(start, chain), 0 <= count <= chain.size
  claim every last in 0..count {
    every first in 0..=last { is_earlier(turns, chain[last].to, chain[first].from) }
  }

  if count > 0 { turns_fall(theory, turns, start, chain, count - 1) }
}
