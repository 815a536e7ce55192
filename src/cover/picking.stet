// Picks sites one at a time, each the best buy after those before it.
part of cover

// What buying a site would add: the weight of the targets that aren't covered yet, and its cost.
data Offer { site: Int, gain: Int, cost: Cost, avoid: Bool }

// The order of picking, among offers that gain something. Of equals, the first listed is picked.
fn Offer.beats(self, other: Offer) -> Bool {
  match (@avoid, other.avoid) {
    // More gain per cost, and then more gain, since that takes fewer detectors. Cross-multiplying
    // is exact, and ranks a free site first.
    (false, false) => {
      mine = i128(@gain) * i128(other.cost.units)
      theirs = i128(other.gain) * i128(@cost.units)
      mine > theirs or (mine == theirs and @gain > other.gain)
    }

    // An unmarked site comes before one to avoid, at any price.
    (false, true) => true
    (true, false) => false

    // More gain, and then a lower cost.
    (true, true) => @gain > other.gain or (@gain == other.gain and @cost < other.cost)
  }
}

fn Offer.improves_on(self, best: Offer?) -> Bool {
  @gain > 0 and if best is some(other) { @beats(other) } else { true }
}

fn choose_greedily(candidates: [Candidate], weights: [Weight]) -> List<Int> {
  proved require are_weighed(candidates, weights)
  claim is_selection(candidates, result)
  claim is_complete(candidates, result), is_complete_unmarked(candidates, result)
  claim are_greedy_picks(candidates, weights, result)
  claim if is_one_enough(candidates) { has_at_most_one_marked(candidates, result) }

  var chosen = List<Int>(), covered = Set<Int>()
  var ceilings = candidates.map(candidate => candidate.gain(weights, covered))
  while best_buy(candidates, weights, covered, edit ceilings) is some(site) {
    // Gains only fall, so a ceiling stays true from one pick to the next.
    invariant are_ceilings(candidates, weights, covered, ceilings)
    invariant is_covered_by(candidates, chosen, covered)
    invariant every i, each in chosen { is_next_pick(candidates, weights, chosen[..i], each) }
    invariant is_complete_unmarked(candidates, chosen)
      or every each in chosen { 0 <= each < candidates.size and not candidates[each].avoid }

    // If one site to avoid is enough, the first to be picked leaves nothing to cover.
    invariant if is_one_enough(candidates) {
      has_at_most_one_marked(candidates, chosen)
        and (is_complete(candidates, chosen) or not chosen.any(each => is_marked(candidates, each)))
    }

    if candidates[site].avoid {
      proof most_gain_is_enough(candidates, weights, covered, candidates[site])
    }

    proof best_buy_is_next_pick(candidates, weights, chosen, covered, site)
    spec before = covered

    chosen.push(site)
    covered.add_all(candidates[site].targets)

    proof gains_only_fall(candidates, weights, before, covered)
  }

  chosen
}

// Returns the first site with the best offer, or none if no site would cover another target.
//
// A site's gain only falls as more is covered, so the last one that was worked out is a ceiling on
// it. Most sites can be passed over by that alone, without looking at their targets.
fn best_buy(
  candidates: [Candidate],
  weights: [Weight],
  covered: Set<Int>,
  edit ceilings: List<Int>,
) -> Int? {
  proved require are_weighed(candidates, weights),
    are_ceilings(candidates, weights, covered, ceilings)
  claim are_ceilings(candidates, weights, covered, ceilings)
  claim if result is some(site) {
    0 <= site < candidates.size
      and any target in candidates[site].targets { not covered.has(target) }
  } else {
    every candidate in candidates {
      every target in candidate.targets { covered.has(target) }
    }
  }

  claim if result is some(site) { ranks_first_of_all(candidates, weights, covered, site) }

  var best: Offer? = none
  for site, candidate in candidates {
    invariant is_best_before(candidates, weights, covered, best, site)

    at_most = Offer { site, gain: ceilings[site], cost: candidate.cost, avoid: candidate.avoid }
    if not at_most.improves_on(best) { continue }
    offer = Offer { ..at_most, gain: candidate.gain(weights, covered) }
    ceilings[site] = offer.gain
    if offer.improves_on(best) { best = offer }
  }

  best?.site
}

fn Candidate.gain(self, weights: [Weight], covered: Set<Int>) -> Int {
  claim result == new_weight(self, weights, covered)
  claim result >= 0, (result > 0) == any target in @targets { not covered.has(target) }

  var gain = 0
  for target in @targets {
    if not covered.has(target) { gain += weights[target] }
  }

  gain
}
