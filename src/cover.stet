// Greedy weighted set cover. Sites are known by their positions in the list of candidates, and the
// targets that they cover by their positions in the list of weights.
import ./plant { Cost }

// How much covering a target is worth.
pub type Weight = Int where it >= 1

// A site's cost, the targets that it covers by itself, and whether it's only a last resort.
pub data Candidate { cost: Cost, targets: Set<Int>, avoid: Bool = false }

pub spec fn covers(candidates: [Candidate], site: Int, target: Int) -> Bool {
  0 <= site < candidates.size and candidates[site].targets.has(target)
}

// Each target has a weight.
pub spec fn are_weighed(candidates: [Candidate], weights: [Weight]) -> Bool {
  every candidate in candidates {
    every target in candidate.targets { 0 <= target < weights.size }
  }
}

// Each chosen site is a candidate, and is chosen once.
pub spec fn is_selection(candidates: [Candidate], chosen: [Int]) -> Bool {
  (every site in chosen { 0 <= site < candidates.size })
    and (every i, a in chosen {
      every j, b in chosen { i == j or a != b }
    })
}

// The chosen sites cover every target that any candidate does.
pub spec fn is_complete(candidates: [Candidate], chosen: [Int]) -> Bool {
  every candidate in candidates {
    every target in candidate.targets {
      any site in chosen { covers(candidates, site, target) }
    }
  }
}

// The site covers a target that no other chosen site does.
pub spec fn is_needed(candidates: [Candidate], chosen: [Int], site: Int) -> Bool {
  0 <= site < candidates.size and any target in candidates[site].targets {
    every other in chosen { other == site or not covers(candidates, other, target) }
  }
}

// The site covers a target that no other chosen site does, and that only sites to avoid can cover.
pub spec fn is_last_resort(candidates: [Candidate], chosen: [Int], site: Int) -> Bool {
  0 <= site < candidates.size and any target in candidates[site].targets {
    (every other in chosen { other == site or not covers(candidates, other, target) })
      and every candidate in candidates { candidate.avoid or not candidate.targets.has(target) }
  }
}

// Each chosen site that's to be avoided is a last resort.
pub spec fn are_last_resorts(candidates: [Candidate], chosen: [Int]) -> Bool {
  every site in chosen {
    0 <= site < candidates.size
      and if candidates[site].avoid { is_last_resort(candidates, chosen, site) }
  }
}

// Some one site covers every target that only sites to avoid can cover.
spec fn is_one_enough(candidates: [Candidate]) -> Bool {
  any one in candidates {
    every candidate in candidates {
      every target in candidate.targets {
        one.targets.has(target)
          or any other in candidates { not other.avoid and other.targets.has(target) }
      }
    }
  }
}

spec fn is_marked(candidates: [Candidate], site: Int) -> Bool {
  0 <= site < candidates.size and candidates[site].avoid
}

spec fn has_at_most_one_marked(candidates: [Candidate], chosen: [Int]) -> Bool {
  every a in chosen {
    every b in chosen {
      a == b or not is_marked(candidates, a) or not is_marked(candidates, b)
    }
  }
}

// Leaving out the sites to avoid, the chosen sites cover every target that any candidate does.
spec fn is_complete_unmarked(candidates: [Candidate], chosen: [Int]) -> Bool {
  every candidate in candidates {
    candidate.avoid or every target in candidate.targets {
      any site in chosen {
        covers(candidates, site, target) and not candidates[site].avoid
      }
    }
  }
}

spec fn weight_of(weights: [Weight], target: Int) -> Int { weights.get(target) else 0 }

// The weight of the targets that the site would add to those that the chosen sites cover.
spec fn gain_after(candidates: [Candidate], weights: [Weight], chosen: [Int], site: Int) -> Int {
  require 0 <= site < candidates.size

  candidates[site].targets.keys().sum(target => {
    is_covered = any each in chosen { covers(candidates, each, target) }
    if is_covered { 0 } else { weight_of(weights, target) }
  })
}

// A site ranks above another if it has more gain per cost, then if it has more gain, and then if
// it's listed first. But a site to avoid ranks below any unmarked one that gains something. Among
// those to avoid, more gain comes first, then the lower cost, and then the one that's listed first.
spec fn ranks_first(
  candidates: [Candidate],
  site: Int,
  gain: Int,
  other: Int,
  other_gain: Int,
) -> Bool {
  require 0 <= site < candidates.size, 0 <= other < candidates.size

  if candidates[site].avoid != candidates[other].avoid {
    return candidates[other].avoid or other_gain == 0
  }

  if candidates[site].avoid {
    return (-gain, candidates[site].cost, site) <= (-other_gain, candidates[other].cost, other)
  }

  mine = gain * candidates[other].cost.units
  theirs = other_gain * candidates[site].cost.units
  mine > theirs
    or (mine == theirs and (gain > other_gain or (gain == other_gain and site <= other)))
}

spec fn is_next_pick(candidates: [Candidate], weights: [Weight], chosen: [Int], site: Int) -> Bool {
  0 <= site < candidates.size
    and gain_after(candidates, weights, chosen, site) > 0
    and every other in 0..candidates.size {
      ranks_first(
        candidates,
        site,
        gain_after(candidates, weights, chosen, site),
        other,
        gain_after(candidates, weights, chosen, other),
      )
    }
}

// Each pick is the best buy after those before it, and they go on until nothing is left to cover.
spec fn are_greedy_picks(candidates: [Candidate], weights: [Weight], picks: [Int]) -> Bool {
  is_complete(candidates, picks)
    and every i, site in picks { is_next_pick(candidates, weights, picks[..i], site) }
}

// The site is the costliest that isn't needed, and of equal costs the one that was chosen first.
// But sites to avoid go before all others.
spec fn is_next_to_drop(candidates: [Candidate], chosen: [Int], site: Int) -> Bool {
  if not is_selection(candidates, chosen) or not chosen.has(site) { return false }
  redundant = chosen.filter(each => not is_needed(candidates, chosen, each))
  (cost, avoid) = (candidates[site].cost, candidates[site].avoid)
  (every other in redundant {
    if candidates[other].avoid == avoid { candidates[other].cost <= cost } else { avoid }
  })
    and redundant.first_where(other => {
      candidates[other].avoid == avoid and candidates[other].cost == cost
    }) == site
}

spec fn without(picks: [Int], drops: [Int]) -> [Int] { picks.filter(site => not drops.has(site)) }

spec fn are_drops_in_turn(candidates: [Candidate], picks: [Int], drops: [Int]) -> Bool {
  every i, site in drops {
    is_next_to_drop(candidates, without(picks, drops[..i]), site)
  }
}

// The sites are the greedy picks in their order, less those that were then dropped as redundant.
pub spec fn is_greedy_choice(candidates: [Candidate], weights: [Weight], sites: [Int]) -> Bool {
  opaque

  any picks: List<Int> {
    are_greedy_picks(candidates, weights, picks) and any drops: List<Int> {
      are_drops_in_turn(candidates, picks, drops) and sites == without(picks, drops)
    }
  }
}

// Returns sites that together cover every target that any candidate does, in the order of choosing.
// None of them can be left out, and one to avoid is only there for a target that needs such a site.
pub fn choose_sites(candidates: [Candidate], weights: [Weight]) -> List<Int> {
  proved require are_weighed(candidates, weights)
  claim is_selection(candidates, result)
  claim is_complete(candidates, result)
  claim every site in result { is_needed(candidates, result, site) }
  claim are_last_resorts(candidates, result)
  claim is_greedy_choice(candidates, weights, result)

  // No price makes it choose a second site to avoid where one would do.
  claim if is_one_enough(candidates) { has_at_most_one_marked(candidates, result) }

  var chosen = choose_greedily(candidates, weights)
  spec picks = chosen
  spec var drops = List<Int>()

  var counts = List.filled(weights.size, 0)
  for at, site in chosen {
    invariant are_counts(candidates, chosen[..at], counts)

    candidates[site].add_to_counts(edit counts, 1)
  }

  // Later choices can cover all that an earlier one did.
  while next_to_drop(candidates, chosen, counts) is some(redundant) {
    // Sites are dropped one at a time, so two that stand in for each other never both go.
    invariant is_selection(candidates, chosen), is_complete(candidates, chosen)
    invariant chosen == without(picks, drops), are_drops_in_turn(candidates, picks, drops)
    invariant drops.size + chosen.size <= picks.size,
      every site in drops { 0 <= site < candidates.size }

    invariant are_counts(candidates, chosen, counts)

    // The other sites all stay until each remaining site to avoid is a last resort.
    invariant is_complete_unmarked(candidates, chosen) or are_last_resorts(candidates, chosen)

    prove every target in 0..counts.size {
      site_count(candidates, chosen.filter(other => other != redundant), target)
        == counts[target] - if covers(candidates, redundant, target) { 1 } else { 0 }
    } by {
      count_without(candidates, chosen, redundant, target)
    }

    proof complete_without(candidates, chosen, redundant)
    proof last_resorts_without(candidates, chosen, redundant)
    chosen.retain(site => site != redundant)
    candidates[redundant].add_to_counts(edit counts, -1)
    proof drop_one_more(picks, drops, redundant)
    spec drops += [redundant]
  }

  proof needed_is_last_resort(candidates, chosen)

  chosen
}

proof fn complete_without(candidates: [Candidate], chosen: [Int], dropped: Int) {
  require is_complete(candidates, chosen), not is_needed(candidates, chosen, dropped)
  claim is_complete(candidates, chosen.filter(site => site != dropped))
}

proof fn needed_is_last_resort(candidates: [Candidate], chosen: [Int]) {
  require is_selection(candidates, chosen)
  require is_complete_unmarked(candidates, chosen) or are_last_resorts(candidates, chosen)
  require every site in chosen {
    if candidates[site].avoid { is_needed(candidates, chosen, site) }
  }

  claim are_last_resorts(candidates, chosen)
}

proof fn last_resorts_without(candidates: [Candidate], chosen: [Int], dropped: Int) {
  require is_next_to_drop(candidates, chosen, dropped)
  require is_complete_unmarked(candidates, chosen) or are_last_resorts(candidates, chosen)

  spec rest = chosen.filter(site => site != dropped)
  claim is_complete_unmarked(candidates, rest) or are_last_resorts(candidates, rest)

  if not candidates[dropped].avoid { needed_is_last_resort(candidates, chosen) }
}

proof fn drop_one_more(picks: [Int], drops: [Int], dropped: Int) {
  claim without(picks, drops + [dropped]) == without(picks, drops).filter(site => site != dropped)
}

fn choose_greedily(candidates: [Candidate], weights: [Weight]) -> List<Int> {
  proved require are_weighed(candidates, weights)
  claim is_selection(candidates, result)
  claim is_complete(candidates, result), is_complete_unmarked(candidates, result)
  claim are_greedy_picks(candidates, weights, result)
  claim if is_one_enough(candidates) { has_at_most_one_marked(candidates, result) }

  var chosen = List<Int>(), covered = Set<Int>()
  var ceilings = candidates.map(candidate => candidate.offer(weights, covered).gain)
  while best_buy(candidates, weights, covered, edit ceilings) is some(site) {
    // Gains only fall, so a ceiling stays true from one pick to the next.
    invariant are_ceilings(candidates, weights, covered, ceilings)
    invariant every target: Int {
      covered.has(target) == any each in chosen { covers(candidates, each, target) }
    }

    invariant every i, each in chosen { is_next_pick(candidates, weights, chosen[..i], each) }
    invariant is_complete_unmarked(candidates, chosen)
      or every each in chosen { 0 <= each < candidates.size and not candidates[each].avoid }

    // If one site to avoid is enough, the first to be picked leaves nothing to cover.
    invariant if is_one_enough(candidates) {
      has_at_most_one_marked(candidates, chosen)
        and (is_complete(candidates, chosen) or not chosen.any(each => is_marked(candidates, each)))
    }

    if candidates[site].avoid {
      proof most_gain_is_enough(candidates, weights, covered, candidates[site])
    }

    prove every other in 0..candidates.size {
      new_weight(candidates[other], weights, covered)
        == gain_after(candidates, weights, chosen, other)
    }

    prove is_next_pick(candidates, weights, chosen, site)
    chosen.push(site)
    spec before = covered
    covered.add_all(candidates[site].targets)
    prove every candidate in candidates {
      new_weight(candidate, weights, covered) <= new_weight(candidate, weights, before)
    }
  }

  chosen
}

proof fn most_gain_is_enough(
  candidates: [Candidate],
  weights: [Weight],
  covered: Set<Int>,
  best: Candidate,
) {
  require are_weighed(candidates, weights), candidates.has(best)
  require every other in candidates {
    new_weight(other, weights, covered) <= new_weight(best, weights, covered)
      and (other.avoid or every target in other.targets { covered.has(target) })
  }

  claim if is_one_enough(candidates) {
    every candidate in candidates {
      every target in candidate.targets { covered.has(target) or best.targets.has(target) }
    }
  }

  // A site that would add all that the best one does, and a target besides, would gain more.
  prove every one in candidates {
    every extra in one.targets {
      if every target in best.targets { covered.has(target) or one.targets.has(target) } {
        covered.has(extra) or best.targets.has(extra)
      }
    }
  } by {
    sum_of_part(
      best.targets.keys() + [extra],
      one.targets.keys(),
      target => if covered.has(target) { 0 } else { weight_of(weights, target) },
    )
  }
}

proof fn sum_of_part(part: [Int], whole: [Int], value: fn(Int) -> Int) {
  require every item in whole { value(item) >= 0 }
  claim if part.all_distinct(item => item)
      and every item in part { value(item) == 0 or whole.has(item) } {
    part.sum(value) <= whole.sum(value)
  }

  last = part.last() else return
  if whole.find(last) is some(at) {
    sum_of_part(part[..part.size - 1], whole.without(at), value)
  } else {
    sum_of_part(part[..part.size - 1], whole, value)
  }
}

// What buying a site would add: the weight of the targets that aren't covered yet, and its cost.
data Offer { gain: Int, cost: Cost, avoid: Bool }

// Compares gain per cost by cross-multiplying, which is exact and ranks a free site first. Of two
// equal ratios the larger gain wins, since that takes fewer detectors. But at any price, a site to
// avoid loses to an unmarked one that gains something, and to a marked one that gains more.
fn Offer.beats(self, other: Offer) -> Bool {
  if @avoid and not other.avoid { return @gain > 0 and other.gain == 0 }
  if other.avoid and not @avoid { return @gain > 0 }
  if @avoid {
    return @gain > other.gain or (@gain == other.gain and @cost < other.cost)
  }

  mine = i128(@gain) * i128(other.cost.units)
  theirs = i128(other.gain) * i128(@cost.units)
  mine > theirs or (mine == theirs and @gain > other.gain)
}

fn Candidate.offer(self, weights: [Weight], covered: Set<Int>) -> Offer {
  claim result.gain == new_weight(self, weights, covered), result.cost == @cost
  claim result.avoid == @avoid
  claim result.gain >= 0, (result.gain > 0) == any target in @targets { not covered.has(target) }

  var gain = 0
  for target in @targets {
    if not covered.has(target) { gain += weights[target] }
  }

  Offer { gain, cost: @cost, avoid: @avoid }
}

spec fn new_weight(candidate: Candidate, weights: [Weight], covered: Set<Int>) -> Int {
  claim result >= 0

  candidate.targets.keys()
    .sum(target => if covered.has(target) { 0 } else { weight_of(weights, target) })
}

// No site would gain more than its ceiling.
spec fn are_ceilings(
  candidates: [Candidate],
  weights: [Weight],
  covered: Set<Int>,
  ceilings: [Int],
) -> Bool {
  ceilings.size == candidates.size and every site, candidate in candidates {
    new_weight(candidate, weights, covered) <= ceilings[site]
  }
}

// Returns the first site with the best offer, or none if no site would cover another target.
//
// A site's gain only falls as more is covered, so the last one that was worked out is a ceiling on
// it. Most sites can be passed over by that alone, without looking at their targets.
fn best_buy(
  candidates: [Candidate],
  weights: [Weight],
  covered: Set<Int>,
  edit ceilings: List<Int>,
) -> Int? {
  proved require are_weighed(candidates, weights),
    are_ceilings(candidates, weights, covered, ceilings)
  claim are_ceilings(candidates, weights, covered, ceilings)
  claim if result is some(site) {
    0 <= site < candidates.size
      and any target in candidates[site].targets { not covered.has(target) }
  } else {
    every candidate in candidates {
      every target in candidate.targets { covered.has(target) }
    }
  }

  // A site to avoid is only offered once the others have nothing left to cover.
  claim if result is some(site) and candidates[site].avoid {
    every candidate in candidates {
      candidate.avoid or every target in candidate.targets { covered.has(target) }
    }
  }

  // Between two sites to avoid, a lower cost never beats a larger gain.
  claim if result is some(site) and candidates[site].avoid {
    every other in candidates {
      new_weight(other, weights, covered) <= new_weight(candidates[site], weights, covered)
    }
  }

  // Between two unmarked sites, the one with more gain per cost wins.
  claim if result is some(site) and not candidates[site].avoid {
    every other in candidates {
      other.avoid
        or new_weight(other, weights, covered) * candidates[site].cost.units
          <= new_weight(candidates[site], weights, covered) * other.cost.units
    }
  }

  // That holds with the ties broken too.
  claim if result is some(site) {
    every other in 0..candidates.size {
      ranks_first(
        candidates,
        site,
        new_weight(candidates[site], weights, covered),
        other,
        new_weight(candidates[other], weights, covered),
      )
    }
  }

  // Any gain at all beats this first offer.
  var best: Int? = none, best_offer = Offer { gain: 0, cost: 0, avoid: false }
  for site, candidate in candidates {
    invariant are_ceilings(candidates, weights, covered, ceilings)
    invariant if best is some(index) {
      0 <= index < site
        and best_offer.gain > 0
        and best_offer.gain == new_weight(candidates[index], weights, covered)
        and best_offer.cost == candidates[index].cost
        and best_offer.avoid == candidates[index].avoid
    } else {
      best_offer == Offer { gain: 0, cost: 0, avoid: false }
        and every other in candidates[..site] { new_weight(other, weights, covered) == 0 }
    }

    invariant every other in candidates[..site] {
      gain = new_weight(other, weights, covered)
      if best_offer.avoid {
        gain <= if other.avoid { best_offer.gain } else { 0 }
      } else {
        other.avoid or gain * best_offer.cost.units <= best_offer.gain * other.cost.units
      }
    }

    invariant if best is some(index) {
      every other in 0..site {
        ranks_first(
          candidates,
          index,
          best_offer.gain,
          other,
          new_weight(candidates[other], weights, covered),
        )
      }
    }

    at_most = Offer { gain: ceilings[site], cost: candidate.cost, avoid: candidate.avoid }
    if not at_most.beats(best_offer) { continue }
    offer = candidate.offer(weights, covered)
    ceilings[site] = offer.gain
    if offer.beats(best_offer) {
      best = site
      best_offer = offer
    }
  }

  best
}

// Returns the costliest redundant site, and of equal costs the one that was chosen first.
//
// Sites to avoid go before all others. If a dearer site went first, one of them could be left to do
// its job, and so would be in the plan only to save money.
fn next_to_drop(candidates: [Candidate], chosen: [Int], counts: [Int]) -> Int? {
  proved require is_selection(candidates, chosen), are_counts(candidates, chosen, counts)
  claim if result is some(site) {
    chosen.has(site) and not is_needed(candidates, chosen, site)
  } else {
    every site in chosen { is_needed(candidates, chosen, site) }
  }

  claim if result is some(site) { is_next_to_drop(candidates, chosen, site) }

  redundant = chosen.filter(site => is_redundant(candidates, chosen, counts, site))
  prove redundant == chosen.filter(each => not is_needed(candidates, chosen, each))
  redundant.max_by(site => (candidates[site].avoid, candidates[site].cost))
}

spec fn site_count(candidates: [Candidate], chosen: [Int], target: Int) -> Int {
  chosen.count(site => covers(candidates, site, target))
}

// Each target's count is the number of chosen sites that cover it.
spec fn are_counts(candidates: [Candidate], chosen: [Int], counts: [Int]) -> Bool {
  (every candidate in candidates {
    every target in candidate.targets { 0 <= target < counts.size }
  }) and every target, count in counts { count == site_count(candidates, chosen, target) }
}

fn Candidate.add_to_counts(self, edit counts: List<Int>, change: Int) {
  claim counts.size == old counts.size
  claim every target, count in counts {
    count == (old counts)[target] + if @targets.has(target) { change } else { 0 }
  }

  for target in @targets {
    invariant counts.size == old counts.size,
      every at, count in counts {
        count == (old counts)[at] + if @targets.has(at) and not _rest.has(at) { change } else { 0 }
      }

    counts[target] += change
  }
}

proof fn count_without(candidates: [Candidate], chosen: [Int], site: Int, target: Int) {
  require is_selection(candidates, chosen), chosen.has(site)
  claim site_count(candidates, chosen.filter(other => other != site), target)
    == site_count(candidates, chosen, target) - if covers(candidates, site, target) { 1 } else { 0 }
}

fn is_redundant(candidates: [Candidate], chosen: [Int], counts: [Int], site: Int) -> Bool {
  proved require is_selection(candidates, chosen),
    are_counts(candidates, chosen, counts),
    chosen.has(site)
  claim result == not is_needed(candidates, chosen, site)

  prove every target in candidates[site].targets {
    (counts[target] > 1)
      == any other in chosen { other != site and covers(candidates, other, target) }
  }

  candidates[site].targets.all(target => counts[target] > 1)
}
