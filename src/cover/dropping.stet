// Drops the picks that later ones made redundant.
part of cover

// The order of dropping: sites to avoid before the others, then the costliest, and then the one
// that was picked first.
//
// If a dearer site went before one to avoid, that one could be left to do its job, and so would be
// in the plan only to save money.
fn first_to_drop(candidates: [Candidate], redundant: [Int]) -> Int? {
  redundant.max_by(site => (candidates[site].avoid, candidates[site].cost))
}

// Sites are dropped one at a time, so two that stand in for each other never both go.
fn drop_redundant(candidates: [Candidate], picks: [Int], target_count: Size) -> List<Int> {
  proved require are_targets_below(candidates, target_count), is_selection(candidates, picks)
  proved require is_complete(candidates, picks), is_complete_unmarked(candidates, picks)
  claim is_selection(candidates, result), is_complete(candidates, result)
  claim every site in result { picks.has(site) and is_needed(candidates, result, site) }
  claim are_last_resorts(candidates, result)
  claim any drops: List<Int> {
    are_drops_in_turn(candidates, picks, drops) and result == without(picks, drops)
  }

  var chosen = copy picks, counts = count_sites(candidates, picks, target_count)
  spec var drops = List<Int>()
  while next_to_drop(candidates, chosen, counts) is some(redundant) {
    invariant is_selection(candidates, chosen), is_complete(candidates, chosen)
    invariant chosen == without(picks, drops), are_drops_in_turn(candidates, picks, drops)
    invariant drops.size + chosen.size <= picks.size,
      every site in drops { 0 <= site < candidates.size }

    invariant are_counts(candidates, chosen, counts)

    // The other sites all stay until each remaining site to avoid is a last resort.
    invariant is_complete_unmarked(candidates, chosen) or are_last_resorts(candidates, chosen)

    proof counts_without(candidates, chosen, counts, redundant)
    proof complete_without(candidates, chosen, redundant)
    proof last_resorts_without(candidates, chosen, redundant)
    proof drop_one_more(picks, drops, redundant)

    chosen.retain(site => site != redundant)
    candidates[redundant].add_to_counts(edit counts, -1)
    spec drops += [redundant]
  }

  proof needed_is_last_resort(candidates, chosen)

  chosen
}

fn next_to_drop(candidates: [Candidate], chosen: [Int], counts: [Int]) -> Int? {
  proved require is_selection(candidates, chosen), are_counts(candidates, chosen, counts)
  claim if result is some(site) {
    chosen.has(site) and not is_needed(candidates, chosen, site)
  } else {
    every site in chosen { is_needed(candidates, chosen, site) }
  }

  claim if result is some(site) { is_next_to_drop(candidates, chosen, site) }

  redundant = chosen.filter(site => is_redundant(candidates, chosen, counts, site))
  prove redundant == chosen.filter(each => not is_needed(candidates, chosen, each))
  first_to_drop(candidates, redundant)
}

fn is_redundant(candidates: [Candidate], chosen: [Int], counts: [Int], site: Int) -> Bool {
  proved require is_selection(candidates, chosen),
    are_counts(candidates, chosen, counts),
    chosen.has(site)
  claim result == not is_needed(candidates, chosen, site)

  prove every target in candidates[site].targets {
    (counts[target] > 1)
      == any other in chosen { other != site and covers(candidates, other, target) }
  }

  candidates[site].targets.all(target => counts[target] > 1)
}

// Returns how many of the chosen sites cover each target.
fn count_sites(candidates: [Candidate], chosen: [Int], target_count: Size) -> List<Int> {
  proved require are_targets_below(candidates, target_count)
  claim are_counts(candidates, chosen, result)

  var counts = List.filled(target_count, 0)
  for site in chosen { candidates[site].add_to_counts(edit counts, 1) }

  counts
}

fn Candidate.add_to_counts(self, edit counts: List<Int>, change: Int) {
  claim counts.size == old counts.size
  claim every target, count in counts {
    count == (old counts)[target] + if @targets.has(target) { change } else { 0 }
  }

  for target in @targets {
    invariant counts.size == old counts.size,
      every at, count in counts {
        count == (old counts)[at] + if @targets.has(at) and not _rest.has(at) { change } else { 0 }
      }

    counts[target] += change
  }
}
