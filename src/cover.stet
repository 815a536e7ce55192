// Greedy weighted set cover. Sites are known by their positions in the list of candidates, and the
// targets that they cover by their positions in the list of weights.
//
// Sites are picked in the order that Offer.beats gives, at the top of cover/picking.stet. Those
// that turn out to be redundant are then dropped in the order that first_to_drop gives, at the top
// of cover/dropping.stet.
import ./plant { Cost }

part cover/picking, cover/dropping, cover/rules, cover/proofs

// How much covering a target is worth.
pub type Weight = Int where it >= 1

// A site's cost, the targets that it covers by itself, and whether it's only a last resort.
pub data Candidate { cost: Cost, targets: Set<Int>, avoid: Bool = false }

// Returns sites that together cover every target that any candidate does, in the order of choosing.
// None of them can be left out, and one to avoid is only there for a target that needs such a site.
pub fn choose_sites(candidates: [Candidate], weights: [Weight]) -> List<Int> {
  proved require are_weighed(candidates, weights)
  claim is_selection(candidates, result)
  claim is_complete(candidates, result)
  claim every site in result { is_needed(candidates, result, site) }
  claim are_last_resorts(candidates, result)
  claim is_greedy_choice(candidates, weights, result)

  // No price makes it choose a second site to avoid where one would do.
  claim if is_one_enough(candidates) { has_at_most_one_marked(candidates, result) }

  picks = choose_greedily(candidates, weights)
  drop_redundant(candidates, picks, weights.size)
}
