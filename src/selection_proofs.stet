// Why the cheapest cover is the least revealing set.
part of selection

// The price that the search gives a set.
spec fn weight(situation: Situation, details: [Detail], set: Items) -> Int {
  detail_weight(situation, details, set)
    + new_paper_price * new_paper_count(situation, set)
    + paper_count(situation.papers, set)
}

spec fn detail_weight(situation: Situation, details: [Detail], set: Items) -> Int {
  grave_price * count_at(situation, details, :grave, set)
    + serious_price * count_at(situation, details, :serious, set)
    + mild_price * count_at(situation, details, :mild, set)
}

spec fn is_lightest(situation: Situation, details: [Detail], set: Items) -> Bool {
  every other: Items {
    if is_acceptable(situation, other) {
      weight(situation, details, set) <= weight(situation, details, other)
    }
  }
}

// If a paper could be dropped, the set without it would be acceptable, and lighter.
proof fn lightest_has_none_to_spare(situation: Situation, details: [Detail], set: Items) {
  require is_acceptable(situation, set) and is_lightest(situation, details, set)
  claim has_none_to_spare(situation, set)

  prove every at in 0..max_papers {
    if has_bit(set, at) {
      any fact in situation.required { not proves(situation.papers, without(set, at), fact) }
    }
  } by {
    dropping_lightens(situation, details, set, at)

    // No acceptable set is lighter, so this one must have lost a proof.
    prove not is_acceptable(situation, without(set, at))
  }
}

proof fn dropping_lightens(situation: Situation, details: [Detail], set: Items, at: Int) {
  require 0 <= at < situation.papers.size and has_bit(set, at)
  claim weight(situation, details, without(set, at)) < weight(situation, details, set)

  spec rest = without(set, at)
  prove every level: Level {
    count_at(situation, details, level, rest) <= count_at(situation, details, level, set)
  }

  count_differs_at(
    range_list(0, situation.papers.size),
    at,
    i => has_bit(rest, i),
    i => has_bit(set, i),
  )
}
