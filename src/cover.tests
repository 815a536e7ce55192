fn site(cost: Cost, leaks: [Int]) -> Candidate { Candidate { cost, leaks: Set.of(leaks) } }

test "the most leaks per cost comes first, and not the most leaks or the lowest cost" {
  candidates = [site(100, [1, 2, 3, 4]), site(9, [4]), site(15, [1, 2]), site(30, [3])]
  expect choose_sites(candidates) == [2, 1, 3]
}

test "leaks that are already covered add nothing to an offer" {
  expect choose_sites([site(10, [1, 2, 3]), site(11, [2, 3, 4]), site(10, [4])]) == [0, 2]
}

test "a tie goes to the site that covers more, and then to the first" {
  expect choose_sites([site(5, [1]), site(5, [2]), site(10, [1, 2]), site(10, [1, 2])]) == [2]
}

test "a free site is taken first, but only if it covers something" {
  expect choose_sites([site(0, []), site(0.01, [2, 3, 4]), site(0, [1])]) == [2, 1]
}

test "a cent decides between two huge costs" {
  expect choose_sites([
    site(40_000_000_000_000_000.01, [1, 2, 3]),
    site(40_000_000_000_000_000, [1, 2, 3]),
  ]) == [1]
}

test "nothing is chosen if there's nothing to cover" {
  expect choose_sites([]).is_empty()
  expect choose_sites([site(1, [])]).is_empty()
}
