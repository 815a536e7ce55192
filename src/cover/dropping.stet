// Drops the picks that later ones made redundant.
part of cover

// Returns the costliest redundant site, and of equal costs the one that was chosen first.
//
// Sites to avoid go before all others. If a dearer site went first, one of them could be left to do
// its job, and so would be in the plan only to save money.
fn next_to_drop(candidates: [Candidate], chosen: [Int], counts: [Int]) -> Int? {
  proved require is_selection(candidates, chosen), are_counts(candidates, chosen, counts)
  claim if result is some(site) {
    chosen.has(site) and not is_needed(candidates, chosen, site)
  } else {
    every site in chosen { is_needed(candidates, chosen, site) }
  }

  claim if result is some(site) { is_next_to_drop(candidates, chosen, site) }

  redundant = chosen.filter(site => is_redundant(candidates, chosen, counts, site))
  prove redundant == chosen.filter(each => not is_needed(candidates, chosen, each))
  redundant.max_by(site => (candidates[site].avoid, candidates[site].cost))
}

fn is_redundant(candidates: [Candidate], chosen: [Int], counts: [Int], site: Int) -> Bool {
  proved require is_selection(candidates, chosen),
    are_counts(candidates, chosen, counts),
    chosen.has(site)
  claim result == not is_needed(candidates, chosen, site)

  prove every target in candidates[site].targets {
    (counts[target] > 1)
      == any other in chosen { other != site and covers(candidates, other, target) }
  }

  candidates[site].targets.all(target => counts[target] > 1)
}

fn Candidate.add_to_counts(self, edit counts: List<Int>, change: Int) {
  claim counts.size == old counts.size
  claim every target, count in counts {
    count == (old counts)[target] + if @targets.has(target) { change } else { 0 }
  }

  for target in @targets {
    invariant counts.size == old counts.size,
      every at, count in counts {
        count == (old counts)[at] + if @targets.has(at) and not _rest.has(at) { change } else { 0 }
      }

    counts[target] += change
  }
}
