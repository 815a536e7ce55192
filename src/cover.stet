// Greedy weighted set cover. Sites are known by their positions in the list of candidates, and the
// targets that they cover by their positions in the list of weights.
import ./plant { Cost }

part cover/picking, cover/dropping, cover/rules, cover/proofs

// How much covering a target is worth.
pub type Weight = Int where it >= 1

// A site's cost, the targets that it covers by itself, and whether it's only a last resort.
pub data Candidate { cost: Cost, targets: Set<Int>, avoid: Bool = false }

// Returns sites that together cover every target that any candidate does, in the order of choosing.
// None of them can be left out, and one to avoid is only there for a target that needs such a site.
pub fn choose_sites(candidates: [Candidate], weights: [Weight]) -> List<Int> {
  proved require are_weighed(candidates, weights)
  claim is_selection(candidates, result)
  claim is_complete(candidates, result)
  claim every site in result { is_needed(candidates, result, site) }
  claim are_last_resorts(candidates, result)
  claim is_greedy_choice(candidates, weights, result)

  // No price makes it choose a second site to avoid where one would do.
  claim if is_one_enough(candidates) { has_at_most_one_marked(candidates, result) }

  var chosen = choose_greedily(candidates, weights)
  spec picks = chosen
  spec var drops = List<Int>()

  var counts = List.filled(weights.size, 0)
  for at, site in chosen {
    invariant are_counts(candidates, chosen[..at], counts)

    candidates[site].add_to_counts(edit counts, 1)
  }

  // Later choices can cover all that an earlier one did.
  while next_to_drop(candidates, chosen, counts) is some(redundant) {
    // Sites are dropped one at a time, so two that stand in for each other never both go.
    invariant is_selection(candidates, chosen), is_complete(candidates, chosen)
    invariant chosen == without(picks, drops), are_drops_in_turn(candidates, picks, drops)
    invariant drops.size + chosen.size <= picks.size,
      every site in drops { 0 <= site < candidates.size }

    invariant are_counts(candidates, chosen, counts)

    // The other sites all stay until each remaining site to avoid is a last resort.
    invariant is_complete_unmarked(candidates, chosen) or are_last_resorts(candidates, chosen)

    prove every target in 0..counts.size {
      site_count(candidates, chosen.filter(other => other != redundant), target)
        == counts[target] - if covers(candidates, redundant, target) { 1 } else { 0 }
    } by {
      count_without(candidates, chosen, redundant, target)
    }

    proof complete_without(candidates, chosen, redundant)
    proof last_resorts_without(candidates, chosen, redundant)
    chosen.retain(site => site != redundant)
    candidates[redundant].add_to_counts(edit counts, -1)
    proof drop_one_more(picks, drops, redundant)
    spec drops += [redundant]
  }

  proof needed_is_last_resort(candidates, chosen)

  chosen
}
