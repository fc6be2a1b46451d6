// What the claims about marks say: which word a mark was read from.
part of marks

spec fn is_from(placed: Placed, prose: Passage, at: Size, keyword: Keyword) -> Bool {
  keyword_of(placed.mark) == keyword and placed.place == prose.place_at(at)
}

spec fn keyword_of(mark: Mark) -> Keyword? {
  match mark {
    :next_file | :heading(_) | :slip(_) => none
    :statement(:theorem, _, _) => :theorem
    :statement(:lemma, _, _) => :lemma
    :statement(:known(_), _, _) => :known
    :assume(_, _) => :assume
    :shelved(_) => :shelved
    :begin_proof(_, _) => :begin_proof
    :end_proof => :end_proof
    :cite(_) => :cite
    :see(_) => :see
    :satisfies(_, _) => :satisfies
    :gap(_) => :gap
  }
}
