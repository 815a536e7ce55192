// The terms that choose_sites's claims are written in. Some look like the code that they check,
// and are kept apart from it so that one slip can't change both.
part of cover

pub spec fn covers(candidates: [Candidate], site: Int, target: Int) -> Bool {
  0 <= site < candidates.size and candidates[site].targets.has(target)
}

// Each target has a weight.
pub spec fn are_weighed(candidates: [Candidate], weights: [Weight]) -> Bool {
  every candidate in candidates {
    every target in candidate.targets { 0 <= target < weights.size }
  }
}

// Each chosen site is a candidate, and is chosen once.
pub spec fn is_selection(candidates: [Candidate], chosen: [Int]) -> Bool {
  (every site in chosen { 0 <= site < candidates.size })
    and (every i, a in chosen {
      every j, b in chosen { i == j or a != b }
    })
}

// The chosen sites cover every target that any candidate does.
pub spec fn is_complete(candidates: [Candidate], chosen: [Int]) -> Bool {
  every candidate in candidates {
    every target in candidate.targets {
      any site in chosen { covers(candidates, site, target) }
    }
  }
}

// The site covers a target that no other chosen site does.
pub spec fn is_needed(candidates: [Candidate], chosen: [Int], site: Int) -> Bool {
  0 <= site < candidates.size and any target in candidates[site].targets {
    every other in chosen { other == site or not covers(candidates, other, target) }
  }
}

// The site covers a target that no other chosen site does, and that only sites to avoid can cover.
pub spec fn is_last_resort(candidates: [Candidate], chosen: [Int], site: Int) -> Bool {
  0 <= site < candidates.size and any target in candidates[site].targets {
    (every other in chosen { other == site or not covers(candidates, other, target) })
      and every candidate in candidates { candidate.avoid or not candidate.targets.has(target) }
  }
}

// Each chosen site that's to be avoided is a last resort.
pub spec fn are_last_resorts(candidates: [Candidate], chosen: [Int]) -> Bool {
  every site in chosen {
    0 <= site < candidates.size
      and if candidates[site].avoid { is_last_resort(candidates, chosen, site) }
  }
}

// Some one site covers every target that only sites to avoid can cover.
spec fn is_one_enough(candidates: [Candidate]) -> Bool {
  any one in candidates {
    every candidate in candidates {
      every target in candidate.targets {
        one.targets.has(target)
          or any other in candidates { not other.avoid and other.targets.has(target) }
      }
    }
  }
}

spec fn is_marked(candidates: [Candidate], site: Int) -> Bool {
  0 <= site < candidates.size and candidates[site].avoid
}

spec fn has_at_most_one_marked(candidates: [Candidate], chosen: [Int]) -> Bool {
  every a in chosen {
    every b in chosen {
      a == b or not is_marked(candidates, a) or not is_marked(candidates, b)
    }
  }
}

spec fn weight_of(weights: [Weight], target: Int) -> Int { weights.get(target) else 0 }

// The weight of the targets that the site would add to those that the chosen sites cover.
spec fn gain_after(candidates: [Candidate], weights: [Weight], chosen: [Int], site: Int) -> Int {
  require 0 <= site < candidates.size

  candidates[site].targets.keys().sum(target => {
    is_covered = any each in chosen { covers(candidates, each, target) }
    if is_covered { 0 } else { weight_of(weights, target) }
  })
}

// A site ranks above another if it has more gain per cost, then if it has more gain, and then if
// it's listed first. But a site to avoid ranks below any unmarked one that gains something. Among
// those to avoid, more gain comes first, then the lower cost, and then the one that's listed first.
spec fn ranks_first(
  candidates: [Candidate],
  site: Int,
  gain: Int,
  other: Int,
  other_gain: Int,
) -> Bool {
  require 0 <= site < candidates.size, 0 <= other < candidates.size

  if candidates[site].avoid != candidates[other].avoid {
    return candidates[other].avoid or other_gain == 0
  }

  if candidates[site].avoid {
    return (-gain, candidates[site].cost, site) <= (-other_gain, candidates[other].cost, other)
  }

  mine = gain * candidates[other].cost.units
  theirs = other_gain * candidates[site].cost.units
  mine > theirs
    or (mine == theirs and (gain > other_gain or (gain == other_gain and site <= other)))
}

spec fn is_next_pick(candidates: [Candidate], weights: [Weight], chosen: [Int], site: Int) -> Bool {
  0 <= site < candidates.size
    and gain_after(candidates, weights, chosen, site) > 0
    and every other in 0..candidates.size {
      ranks_first(
        candidates,
        site,
        gain_after(candidates, weights, chosen, site),
        other,
        gain_after(candidates, weights, chosen, other),
      )
    }
}

// Each pick is the best buy after those before it, and they go on until nothing is left to cover.
spec fn are_greedy_picks(candidates: [Candidate], weights: [Weight], picks: [Int]) -> Bool {
  is_complete(candidates, picks)
    and every i, site in picks { is_next_pick(candidates, weights, picks[..i], site) }
}

// The site is the costliest that isn't needed, and of equal costs the one that was chosen first.
// But sites to avoid go before all others.
spec fn is_next_to_drop(candidates: [Candidate], chosen: [Int], site: Int) -> Bool {
  if not is_selection(candidates, chosen) or not chosen.has(site) { return false }
  redundant = chosen.filter(each => not is_needed(candidates, chosen, each))
  (cost, avoid) = (candidates[site].cost, candidates[site].avoid)
  (every other in redundant {
    if candidates[other].avoid == avoid { candidates[other].cost <= cost } else { avoid }
  })
    and redundant.first_where(other => {
      candidates[other].avoid == avoid and candidates[other].cost == cost
    }) == site
}

spec fn without(picks: [Int], drops: [Int]) -> [Int] { picks.filter(site => not drops.has(site)) }

spec fn are_drops_in_turn(candidates: [Candidate], picks: [Int], drops: [Int]) -> Bool {
  every i, site in drops {
    is_next_to_drop(candidates, without(picks, drops[..i]), site)
  }
}

// The sites are the greedy picks in their order, less those that were then dropped as redundant.
pub spec fn is_greedy_choice(candidates: [Candidate], weights: [Weight], sites: [Int]) -> Bool {
  opaque

  any picks: List<Int> {
    are_greedy_picks(candidates, weights, picks) and any drops: List<Int> {
      are_drops_in_turn(candidates, picks, drops) and sites == without(picks, drops)
    }
  }
}
