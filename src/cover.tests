fn site(cost: Cost, targets: [Int]) -> Candidate { Candidate { cost, targets: Set.of(targets) } }

fn avoided(cost: Cost, targets: [Int]) -> Candidate {
  Candidate { ..site(cost, targets), avoid: true }
}

const equal: List<Weight> = [1, 1, 1, 1, 1]

test "the most targets per cost comes first, and not the most targets or the lowest cost" {
  candidates = [site(100, [1, 2, 3, 4]), site(9, [4]), site(15, [1, 2]), site(30, [3])]
  expect choose_sites(candidates, equal) == [2, 1, 3]
}

test "targets that are already covered add nothing to an offer" {
  expect choose_sites([site(10, [1, 2, 3]), site(11, [2, 3, 4]), site(10, [4])], equal) == [0, 2]
}

test "a tie goes to the site that covers more, and then to the first" {
  expect choose_sites([site(5, [1]), site(5, [2]), site(10, [1, 2]), site(10, [1, 2])], equal)
    == [2]
}

test "a free site is taken first, but only if it covers something" {
  expect choose_sites([site(0, []), site(0.01, [2, 3, 4]), site(0, [1])], equal) == [2, 1]
}

test "a cent decides between two huge costs" {
  expect choose_sites(
    [site(40_000_000_000_000_000.01, [1, 2, 3]), site(40_000_000_000_000_000, [1, 2, 3])],
    equal,
  ) == [1]
}

test "nothing is chosen if there's nothing to cover" {
  expect choose_sites([], equal).is_empty()
  expect choose_sites([site(1, [])], equal).is_empty()
}

test "a bargain that later choices make redundant is dropped" {
  candidates = [site(1, [1, 2]), site(10, [1, 3]), site(10, [2, 4])]
  expect choose_greedily(candidates, equal) == [0, 1, 2]
  expect choose_sites(candidates, equal) == [1, 2]
}

test "of two sites that make each other redundant, only the costlier is dropped" {
  candidates = [site(1, [1, 2]), site(2, [1, 3]), site(50, [2, 3, 4])]
  expect choose_greedily(candidates, equal) == [0, 1, 2]
  expect choose_sites(candidates, equal) == [0, 2]
}

test "of two such sites that cost the same, the earlier choice is dropped" {
  expect choose_sites([site(1, [1, 2]), site(1, [1, 3]), site(50, [2, 3, 4])], equal) == [1, 2]
}

test "a heavy target outweighs several light ones" {
  candidates = [site(10, [0, 1, 2]), site(10, [3])]
  expect choose_sites(candidates, [1, 1, 1, 4]) == [1, 0]
  expect choose_sites(candidates, [1, 1, 1, 3]) == [0, 1]
}

test "a tie goes to the site that covers more weight, and not more targets" {
  expect choose_sites([site(2, [0, 1]), site(5, [2])], [1, 1, 5]) == [1, 0]
  expect choose_sites([site(0, [0, 1]), site(0, [2])], [1, 1, 5]) == [1, 0]
}

test "a site to avoid is passed over, though it's free and covers everything" {
  expect choose_sites([avoided(0, [1, 2, 3]), site(900, [1]), site(900, [2, 3])], equal) == [2, 1]
  expect choose_sites([site(900, [1]), site(900, [2, 3]), avoided(0, [1, 2, 3])], equal) == [1, 0]
}

test "a site to avoid is the last resort for a target that no other site covers" {
  expect choose_sites([avoided(0, [1]), site(900, [2]), site(0, [])], equal) == [1, 0]
  expect choose_sites([avoided(0, [])], equal).is_empty()
}

test "sites to avoid are ranked by just the targets that the others can't cover" {
  candidates = [avoided(10, [1, 2, 3, 4]), avoided(9, [4]), site(900, [0, 1, 2, 3])]
  expect choose_sites(candidates, equal) == [2, 1]
}

test "a site is dropped if one to avoid has to stay, and does its job" {
  expect choose_sites([site(1, [1]), avoided(900, [1, 2])], equal) == [1]
}

test "a site to avoid isn't kept so that a dearer one can be dropped" {
  candidates = [site(900, [1]), avoided(1, [1, 2, 3]), avoided(10, [2, 4]), avoided(10, [0, 3])]
  expect choose_greedily(candidates, equal) == [0, 1, 2, 3]
  expect choose_sites(candidates, equal) == [0, 2, 3]
}

// In the model, a site is a small price and one bit for each of eight targets.
type Price = Int where 0 <= it <= 12
type SmallWeight = Int where 1 <= it <= 4
data ModelSite { price: Price, targets: u8, avoid: Bool }

fn targets_in(bits: u8) -> List<Int> {
  List.filled_by(8, target => target).filter(target => ((bits >> target) & 1) == 1)
}

fn union_of(sites: [ModelSite], chosen: [Int]) -> u8 {
  var bits: u8 = 0
  for index in chosen { bits |= sites[index].targets }
  bits
}

fn model_choice(sites: [ModelSite], weights: [Weight]) -> List<Int> {
  var chosen = List<Int>()
  loop {
    var ranking = List<(Bool, F64, Int, Int)>()
    for index, candidate in sites {
      gain = targets_in(candidate.targets & ~union_of(sites, chosen)).sum(target => weights[target])
      if gain == 0 { continue }
      ranking.push(
        if candidate.avoid {
          (true, F64(-gain), candidate.price, index)
        } else {
          (false, F64(candidate.price) / F64(gain), -gain, index)
        }
      )
    }

    best = ranking.min_by(rank => rank) else break
    chosen.push(best.3)
  }

  for index in chosen.sorted_by(position => (not sites[position].avoid, -sites[position].price)) {
    others = chosen.filter(other => other != index)
    if union_of(sites, others) == union_of(sites, chosen) { chosen = others }
  }

  chosen
}

test "the choice matches a simple model" (drawn_sites: List<ModelSite>, drawn: [SmallWeight; 8]) {
  is_weighted = each(false, true)
  has_marks = each(false, true)
  sites = drawn_sites.map(model => ModelSite { ..model, avoid: has_marks and model.avoid })
  weights: List<Weight> = drawn.map(weight => if is_weighted { weight } else { 1 })
  candidates = sites.map(model => Candidate {
    ..site(plant.Money.units(model.price), targets_in(model.targets)),
    avoid: model.avoid,
  })

  expect choose_sites(candidates, weights) == model_choice(sites, weights)
}
