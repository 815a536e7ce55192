// Greedy weighted set cover. Sites are known by their positions in the list of candidates.
import ./plant { Cost }

// A site's cost, and the leaks that it covers by itself.
pub data Candidate { cost: Cost, leaks: Set<Int> }

pub spec fn covers(candidates: [Candidate], site: Int, leak: Int) -> Bool {
  0 <= site < candidates.size and candidates[site].leaks.has(leak)
}

// Each chosen site is a candidate, and is chosen once.
pub spec fn is_selection(candidates: [Candidate], chosen: [Int]) -> Bool {
  (every site in chosen { 0 <= site < candidates.size })
    and (every i, a in chosen {
      every j, b in chosen { i == j or a != b }
    })
}

// The chosen sites cover every leak that any candidate does.
pub spec fn is_complete(candidates: [Candidate], chosen: [Int]) -> Bool {
  every candidate in candidates {
    every leak in candidate.leaks {
      any site in chosen { covers(candidates, site, leak) }
    }
  }
}

// The site covers a leak that no other chosen site does.
pub spec fn is_needed(candidates: [Candidate], chosen: [Int], site: Int) -> Bool {
  0 <= site < candidates.size and any leak in candidates[site].leaks {
    every other in chosen { other == site or not covers(candidates, other, leak) }
  }
}

// Returns sites that together cover every leak that any candidate does, in the order of choosing.
// None of them can be left out.
pub fn choose_sites(candidates: [Candidate]) -> List<Int> {
  claim is_selection(candidates, result)
  claim is_complete(candidates, result)
  claim every site in result { is_needed(candidates, result, site) }

  var chosen = choose_greedily(candidates)

  // Later choices can cover all that an earlier one did.
  while costliest_redundant(candidates, chosen) is some(redundant) {
    // Sites are dropped one at a time, so two that stand in for each other never both go.
    invariant is_selection(candidates, chosen), is_complete(candidates, chosen)

    chosen.retain(site => site != redundant)
  }

  chosen
}

fn choose_greedily(candidates: [Candidate]) -> List<Int> {
  claim is_selection(candidates, result)
  claim is_complete(candidates, result)

  var chosen = List<Int>(), covered = Set<Int>()
  while best_buy(candidates, covered) is some(site) {
    invariant every leak: Int {
      covered.has(leak) == any each in chosen { covers(candidates, each, leak) }
    }

    chosen.push(site)
    covered.add_all(candidates[site].leaks)
  }

  chosen
}

// What buying a site would add: the number of leaks that aren't covered yet, and its cost.
data Offer { gain: Size, cost: Cost }

// Compares leaks per cost by cross-multiplying, which is exact and ranks a free site first. Of two
// equal ratios the larger gain wins, since that takes fewer detectors.
fn Offer.beats(self, other: Offer) -> Bool {
  mine = i128(@gain) * i128(other.cost.units)
  theirs = i128(other.gain) * i128(@cost.units)
  mine > theirs or (mine == theirs and @gain > other.gain)
}

fn Candidate.offer(self, covered: Set<Int>) -> Offer {
  Offer { gain: @leaks.count(leak => not covered.has(leak)), cost: @cost }
}

spec fn new_leaks(candidate: Candidate, covered: Set<Int>) -> Int {
  candidate.leaks.count(leak => not covered.has(leak))
}

// Returns the first site with the best offer, or none if no site would cover another leak.
fn best_buy(candidates: [Candidate], covered: Set<Int>) -> Int? {
  claim if result is some(site) {
    0 <= site < candidates.size and any leak in candidates[site].leaks { not covered.has(leak) }
  } else {
    every candidate in candidates {
      every leak in candidate.leaks { covered.has(leak) }
    }
  }

  // No site offers more new leaks per cost.
  claim if result is some(site) {
    every other in candidates {
      new_leaks(other, covered) * candidates[site].cost.units
        <= new_leaks(candidates[site], covered) * other.cost.units
    }
  }

  var best: Int? = none, best_offer = Offer { gain: 0, cost: 0 }
  for site, candidate in candidates {
    invariant if best is some(index) {
      0 <= index < site
        and best_offer.gain > 0
        and best_offer.gain == new_leaks(candidates[index], covered)
        and best_offer.cost == candidates[index].cost
    } else {
      every other in candidates[..site] { new_leaks(other, covered) == 0 }
    }

    invariant every other in candidates[..site] {
      new_leaks(other, covered) * best_offer.cost.units <= best_offer.gain * other.cost.units
    }

    offer = candidate.offer(covered)
    if offer.gain > 0 and (best is none or offer.beats(best_offer)) {
      best = site
      best_offer = offer
    }
  }

  best
}

// Of two redundant sites that cost the same, this returns the one that was chosen first.
fn costliest_redundant(candidates: [Candidate], chosen: [Int]) -> Int? {
  proved require is_selection(candidates, chosen)
  claim if result is some(site) {
    chosen.has(site) and not is_needed(candidates, chosen, site)
  } else {
    every site in chosen { is_needed(candidates, chosen, site) }
  }

  redundant = chosen.filter(site => is_redundant(candidates, chosen, site))
  redundant.max_by(site => candidates[site].cost)
}

fn is_redundant(candidates: [Candidate], chosen: [Int], site: Int) -> Bool {
  proved require is_selection(candidates, chosen), chosen.has(site)
  claim result == not is_needed(candidates, chosen, site)

  candidates[site].leaks.all(leak => {
    chosen.any(other => other != site and candidates[other].leaks.has(leak))
  })
}
