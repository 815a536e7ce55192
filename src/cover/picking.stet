// Picks sites one at a time, each the best buy after those before it.
part of cover

// What buying a site would add: the weight of the targets that aren't covered yet, and its cost.
data Offer { gain: Int, cost: Cost, avoid: Bool }

// Compares gain per cost by cross-multiplying, which is exact and ranks a free site first. Of two
// equal ratios the larger gain wins, since that takes fewer detectors. But at any price, a site to
// avoid loses to an unmarked one that gains something, and to a marked one that gains more.
fn Offer.beats(self, other: Offer) -> Bool {
  if @avoid and not other.avoid { return @gain > 0 and other.gain == 0 }
  if other.avoid and not @avoid { return @gain > 0 }
  if @avoid {
    return @gain > other.gain or (@gain == other.gain and @cost < other.cost)
  }

  mine = i128(@gain) * i128(other.cost.units)
  theirs = i128(other.gain) * i128(@cost.units)
  mine > theirs or (mine == theirs and @gain > other.gain)
}

fn choose_greedily(candidates: [Candidate], weights: [Weight]) -> List<Int> {
  proved require are_weighed(candidates, weights)
  claim is_selection(candidates, result)
  claim is_complete(candidates, result), is_complete_unmarked(candidates, result)
  claim are_greedy_picks(candidates, weights, result)
  claim if is_one_enough(candidates) { has_at_most_one_marked(candidates, result) }

  var chosen = List<Int>(), covered = Set<Int>()
  var ceilings = candidates.map(candidate => candidate.offer(weights, covered).gain)
  while best_buy(candidates, weights, covered, edit ceilings) is some(site) {
    // Gains only fall, so a ceiling stays true from one pick to the next.
    invariant are_ceilings(candidates, weights, covered, ceilings)
    invariant every target: Int {
      covered.has(target) == any each in chosen { covers(candidates, each, target) }
    }

    invariant every i, each in chosen { is_next_pick(candidates, weights, chosen[..i], each) }
    invariant is_complete_unmarked(candidates, chosen)
      or every each in chosen { 0 <= each < candidates.size and not candidates[each].avoid }

    // If one site to avoid is enough, the first to be picked leaves nothing to cover.
    invariant if is_one_enough(candidates) {
      has_at_most_one_marked(candidates, chosen)
        and (is_complete(candidates, chosen) or not chosen.any(each => is_marked(candidates, each)))
    }

    if candidates[site].avoid {
      proof most_gain_is_enough(candidates, weights, covered, candidates[site])
    }

    prove every other in 0..candidates.size {
      new_weight(candidates[other], weights, covered)
        == gain_after(candidates, weights, chosen, other)
    }

    prove is_next_pick(candidates, weights, chosen, site)
    chosen.push(site)
    spec before = covered
    covered.add_all(candidates[site].targets)
    prove every candidate in candidates {
      new_weight(candidate, weights, covered) <= new_weight(candidate, weights, before)
    }
  }

  chosen
}

// Returns the first site with the best offer, or none if no site would cover another target.
//
// A site's gain only falls as more is covered, so the last one that was worked out is a ceiling on
// it. Most sites can be passed over by that alone, without looking at their targets.
fn best_buy(
  candidates: [Candidate],
  weights: [Weight],
  covered: Set<Int>,
  edit ceilings: List<Int>,
) -> Int? {
  proved require are_weighed(candidates, weights),
    are_ceilings(candidates, weights, covered, ceilings)
  claim are_ceilings(candidates, weights, covered, ceilings)
  claim if result is some(site) {
    0 <= site < candidates.size
      and any target in candidates[site].targets { not covered.has(target) }
  } else {
    every candidate in candidates {
      every target in candidate.targets { covered.has(target) }
    }
  }

  // A site to avoid is only offered once the others have nothing left to cover.
  claim if result is some(site) and candidates[site].avoid {
    every candidate in candidates {
      candidate.avoid or every target in candidate.targets { covered.has(target) }
    }
  }

  // Between two sites to avoid, a lower cost never beats a larger gain.
  claim if result is some(site) and candidates[site].avoid {
    every other in candidates {
      new_weight(other, weights, covered) <= new_weight(candidates[site], weights, covered)
    }
  }

  // Between two unmarked sites, the one with more gain per cost wins.
  claim if result is some(site) and not candidates[site].avoid {
    every other in candidates {
      other.avoid
        or new_weight(other, weights, covered) * candidates[site].cost.units
          <= new_weight(candidates[site], weights, covered) * other.cost.units
    }
  }

  // That holds with the ties broken too.
  claim if result is some(site) {
    every other in 0..candidates.size {
      ranks_first(
        candidates,
        site,
        new_weight(candidates[site], weights, covered),
        other,
        new_weight(candidates[other], weights, covered),
      )
    }
  }

  // Any gain at all beats this first offer.
  var best: Int? = none, best_offer = Offer { gain: 0, cost: 0, avoid: false }
  for site, candidate in candidates {
    invariant are_ceilings(candidates, weights, covered, ceilings)
    invariant if best is some(index) {
      0 <= index < site
        and best_offer.gain > 0
        and best_offer.gain == new_weight(candidates[index], weights, covered)
        and best_offer.cost == candidates[index].cost
        and best_offer.avoid == candidates[index].avoid
    } else {
      best_offer == Offer { gain: 0, cost: 0, avoid: false }
        and every other in candidates[..site] { new_weight(other, weights, covered) == 0 }
    }

    invariant every other in candidates[..site] {
      gain = new_weight(other, weights, covered)
      if best_offer.avoid {
        gain <= if other.avoid { best_offer.gain } else { 0 }
      } else {
        other.avoid or gain * best_offer.cost.units <= best_offer.gain * other.cost.units
      }
    }

    invariant if best is some(index) {
      every other in 0..site {
        ranks_first(
          candidates,
          index,
          best_offer.gain,
          other,
          new_weight(candidates[other], weights, covered),
        )
      }
    }

    at_most = Offer { gain: ceilings[site], cost: candidate.cost, avoid: candidate.avoid }
    if not at_most.beats(best_offer) { continue }
    offer = candidate.offer(weights, covered)
    ceilings[site] = offer.gain
    if offer.beats(best_offer) {
      best = site
      best_offer = offer
    }
  }

  best
}

fn Candidate.offer(self, weights: [Weight], covered: Set<Int>) -> Offer {
  claim result.gain == new_weight(self, weights, covered), result.cost == @cost
  claim result.avoid == @avoid
  claim result.gain >= 0, (result.gain > 0) == any target in @targets { not covered.has(target) }

  var gain = 0
  for target in @targets {
    if not covered.has(target) { gain += weights[target] }
  }

  Offer { gain, cost: @cost, avoid: @avoid }
}
