import ./rose_model { Model }
import ./samples { run_with, wind_with, yard, yard_avoiding, year_with }

// In the yard, site 0 costs 100 and site 1 costs 1,250.50.
const by_cheap = run_with([(0, 0, 3)])
const by_dear = run_with([(1, 0, 3)])
const by_both = run_with([(0, 0, 3), (1, 0, 3)])
const by_none = run_with([])

test "two sites share a leak that neither detects in every run" {
  year = Year { run_count: 2, winds: [wind_with("a", 100, [by_dear, by_cheap])] }
  expect make_rose_plan(yard(), year)
    == RosePlan { sites: [0, 1], total_cost: 1350.50, uncatchable_in: [[]] }
}

test "nothing is bought for a wind with a missed run, and the leak is covered in the others" {
  winds = [wind_with("a", 99, [by_cheap, by_none]), wind_with("b", 0.01, [by_dear, by_dear])]
  expect make_rose_plan(yard(), Year { run_count: 2, winds: copy winds[..] })
    == RosePlan { sites: [1], total_cost: 1250.50, uncatchable_in: [[0]] }
}

test "a hundredth of a percent decides which site comes first" {
  // 2 to 25.01 is just 100 to 1,250.50, and that tie goes to the larger gain.
  (hundredths, sites) = each((2500, [0, 1]), (2501, [1, 0]), (2502, [1, 0]))
  percent = plant.Percent.units(hundredths)
  year = Year {
    run_count: 1,
    winds: [wind_with("a", 2, [by_cheap]), wind_with("b", percent, [by_dear])],
  }

  expect make_rose_plan(yard(), year).sites == sites
}

test "a plant with a rose may have no sites, or no leaks" {
  year = Year { run_count: 1, winds: [wind_with("a", 5, [by_none]), wind_with("b", 5, [by_none])] }
  expect make_rose_plan(Plant { ..yard(), sites: [] }, year)
    == RosePlan { sites: [], total_cost: 0, uncatchable_in: [[0, 1]] }
  expect make_rose_plan(Plant { ..yard(), leaks: [] }, year)
    == RosePlan { sites: [], total_cost: 0, uncatchable_in: [] }
}

fn plan_avoiding_cheap(runs: [simulation.Run]) -> RosePlan {
  make_rose_plan(yard_avoiding(0), year_with(runs))
}

test "a cheap site to avoid is chosen only for a run that no other site detects" {
  expect plan_avoiding_cheap([by_both, by_dear])
    == RosePlan { sites: [1], total_cost: 1250.50, uncatchable_in: [[]] }
  expect plan_avoiding_cheap([by_cheap, by_dear])
    == RosePlan { sites: [1, 0], total_cost: 1350.50, uncatchable_in: [[]] }
  expect plan_avoiding_cheap([by_cheap, by_both])
    == RosePlan { sites: [0], total_cost: 100, uncatchable_in: [[]] }
  expect plan_avoiding_cheap([by_cheap, by_none])
    == RosePlan { sites: [], total_cost: 0, uncatchable_in: [[0]] }
}

test "the plan for a rose matches a simple model" (seed: u64) {
  model = Model.drawn(seed, has_marks: each(false, true))
  plan = make_rose_plan(model.plant(), model.year())
  expect plan.sites == model.choice()
  expect plan.total_cost.units == 100 * plan.sites.sum(site => model.prices[site])
  expect plan.uncatchable_in == model.leaks().map(leak => model.uncatchable_winds(leak))
}
