// The lemmas that the proofs of picking and dropping use, and the terms that only they need.
part of cover

// Picking.

// Leaving out the sites to avoid, the chosen sites cover every target that any candidate does.
spec fn is_complete_unmarked(candidates: [Candidate], chosen: [Int]) -> Bool {
  every candidate in candidates {
    candidate.avoid or every target in candidate.targets {
      any site in chosen {
        covers(candidates, site, target) and not candidates[site].avoid
      }
    }
  }
}

spec fn new_weight(candidate: Candidate, weights: [Weight], covered: Set<Int>) -> Int {
  claim result >= 0

  candidate.targets.keys()
    .sum(target => if covered.has(target) { 0 } else { weight_of(weights, target) })
}

// The set has just the targets that the chosen sites cover.
spec fn is_covered_by(candidates: [Candidate], chosen: [Int], covered: Set<Int>) -> Bool {
  every target: Int {
    covered.has(target) == any site in chosen { covers(candidates, site, target) }
  }
}

spec fn ranks_first_of_all(
  candidates: [Candidate],
  weights: [Weight],
  covered: Set<Int>,
  site: Int,
) -> Bool {
  0 <= site < candidates.size and every other in 0..candidates.size {
    ranks_first(
      candidates,
      site,
      new_weight(candidates[site], weights, covered),
      other,
      new_weight(candidates[other], weights, covered),
    )
  }
}

// No site would gain more than its ceiling.
spec fn are_ceilings(
  candidates: [Candidate],
  weights: [Weight],
  covered: Set<Int>,
  ceilings: [Int],
) -> Bool {
  ceilings.size == candidates.size and every site, candidate in candidates {
    new_weight(candidate, weights, covered) <= ceilings[site]
  }
}

// Of the sites before `end`, the offer is that of the one that ranks first, if any gains something.
spec fn is_best_before(
  candidates: [Candidate],
  weights: [Weight],
  covered: Set<Int>,
  best: Offer?,
  end: Int,
) -> Bool {
  require 0 <= end <= candidates.size

  offer = best
    else return every other in candidates[..end] { new_weight(other, weights, covered) == 0 }
  0 <= offer.site < end
    and offer.gain > 0
    and offer.gain == new_weight(candidates[offer.site], weights, covered)
    and offer.cost == candidates[offer.site].cost
    and offer.avoid == candidates[offer.site].avoid
    and every other in 0..end {
      ranks_first(
        candidates,
        offer.site,
        offer.gain,
        other,
        new_weight(candidates[other], weights, covered),
      )
    }
}

proof fn best_buy_is_next_pick(
  candidates: [Candidate],
  weights: [Weight],
  chosen: [Int],
  covered: Set<Int>,
  site: Int,
) {
  require is_covered_by(candidates, chosen, covered),
    ranks_first_of_all(candidates, weights, covered, site)
  require new_weight(candidates[site], weights, covered) > 0
  claim is_next_pick(candidates, weights, chosen, site)
}

proof fn gains_only_fall(
  candidates: [Candidate],
  weights: [Weight],
  before: Set<Int>,
  after: Set<Int>,
) {
  require every target in before { after.has(target) }
  claim every candidate in candidates {
    new_weight(candidate, weights, after) <= new_weight(candidate, weights, before)
  }
}

proof fn most_gain_is_enough(
  candidates: [Candidate],
  weights: [Weight],
  covered: Set<Int>,
  best: Candidate,
) {
  require are_weighed(candidates, weights), candidates.has(best)
  require every other in candidates {
    new_weight(other, weights, covered) <= new_weight(best, weights, covered)
      and (other.avoid or every target in other.targets { covered.has(target) })
  }

  claim if is_one_enough(candidates) {
    every candidate in candidates {
      every target in candidate.targets { covered.has(target) or best.targets.has(target) }
    }
  }

  // A site that would add all that the best one does, and a target besides, would gain more.
  prove every one in candidates {
    every extra in one.targets {
      if every target in best.targets { covered.has(target) or one.targets.has(target) } {
        covered.has(extra) or best.targets.has(extra)
      }
    }
  } by {
    sum_of_part(
      best.targets.keys() + [extra],
      one.targets.keys(),
      target => if covered.has(target) { 0 } else { weight_of(weights, target) },
    )
  }
}

proof fn sum_of_part(part: [Int], whole: [Int], value: fn(Int) -> Int) {
  require every item in whole { value(item) >= 0 }
  claim if part.all_distinct(item => item)
      and every item in part { value(item) == 0 or whole.has(item) } {
    part.sum(value) <= whole.sum(value)
  }

  last = part.last() else return
  if whole.find(last) is some(at) {
    sum_of_part(part[..part.size - 1], whole.without(at), value)
  } else {
    sum_of_part(part[..part.size - 1], whole, value)
  }
}

// Dropping.

spec fn are_targets_below(candidates: [Candidate], target_count: Int) -> Bool {
  every candidate in candidates {
    every target in candidate.targets { 0 <= target < target_count }
  }
}

spec fn site_count(candidates: [Candidate], chosen: [Int], target: Int) -> Int {
  chosen.count(site => covers(candidates, site, target))
}

// Each target's count is the number of chosen sites that cover it.
spec fn are_counts(candidates: [Candidate], chosen: [Int], counts: [Int]) -> Bool {
  are_targets_below(candidates, counts.size)
    and every target, count in counts { count == site_count(candidates, chosen, target) }
}

proof fn counts_without(candidates: [Candidate], chosen: [Int], counts: [Int], dropped: Int) {
  require is_selection(candidates, chosen),
    chosen.has(dropped),
    are_counts(candidates, chosen, counts)
  claim every target in 0..counts.size {
    site_count(candidates, chosen.filter(other => other != dropped), target)
      == counts[target] - if covers(candidates, dropped, target) { 1 } else { 0 }
  }
}

proof fn complete_without(candidates: [Candidate], chosen: [Int], dropped: Int) {
  require is_complete(candidates, chosen), not is_needed(candidates, chosen, dropped)
  claim is_complete(candidates, chosen.filter(site => site != dropped))
}

proof fn needed_is_last_resort(candidates: [Candidate], chosen: [Int]) {
  require is_selection(candidates, chosen)
  require is_complete_unmarked(candidates, chosen) or are_last_resorts(candidates, chosen)
  require every site in chosen {
    if candidates[site].avoid { is_needed(candidates, chosen, site) }
  }

  claim are_last_resorts(candidates, chosen)
}

proof fn last_resorts_without(candidates: [Candidate], chosen: [Int], dropped: Int) {
  require is_next_to_drop(candidates, chosen, dropped)
  require is_complete_unmarked(candidates, chosen) or are_last_resorts(candidates, chosen)

  spec rest = chosen.filter(site => site != dropped)
  claim is_complete_unmarked(candidates, rest) or are_last_resorts(candidates, rest)

  if not candidates[dropped].avoid { needed_is_last_resort(candidates, chosen) }
}

proof fn drop_one_more(picks: [Int], drops: [Int], dropped: Int) {
  claim without(picks, drops + [dropped]) == without(picks, drops).filter(site => site != dropped)
}
