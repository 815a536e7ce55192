import ./plant { Site }
import ./samples { SmallPlant, run_with, yard, yard_avoiding }

test "a cheap site that misses one run is passed over" {
  both = run_with([(0, 0, 3), (1, 0, 9)])
  expect make_plan(yard(), [both, both])
    == Plan { sites: [0], total_cost: 100, covered: [0], uncatchable: [] }
  expect make_plan(yard(), [both, run_with([(1, 0, 9)]), both])
    == Plan { sites: [1], total_cost: 1250.50, covered: [0], uncatchable: [] }
}

test "a leak that takes different sites in different runs is one that no site can catch" {
  expect make_plan(yard(), [run_with([(0, 0, 3)]), run_with([(1, 0, 3)])])
    == Plan { sites: [], total_cost: 0, covered: [], uncatchable: [0] }
}

test "a plant may have no sites, or no leaks" {
  expect make_plan(Plant { ..yard(), sites: [] }, [run_with([])])
    == Plan { sites: [], total_cost: 0, covered: [], uncatchable: [0] }
  expect make_plan(Plant { ..yard(), leaks: [] }, [run_with([])])
    == Plan { sites: [], total_cost: 0, covered: [], uncatchable: [] }
}

test "a cheap site to avoid is chosen only if no other catches the leak in every run" {
  both = run_with([(0, 0, 3), (1, 0, 9)])
  expect make_plan(yard_avoiding(0), [both, both])
    == Plan { sites: [1], total_cost: 1250.50, covered: [0], uncatchable: [] }
  expect make_plan(yard_avoiding(0), [both, run_with([(0, 0, 3)])])
    == Plan { sites: [0], total_cost: 100, covered: [0], uncatchable: [] }
}

test "a site to avoid is chosen though two unmarked ones together would detect the leak" {
  roof = Site { ..yard().sites[0], name: "roof", cost: 5000, avoid: true }
  runs = [run_with([(0, 0, 3), (2, 0, 3)]), run_with([(1, 0, 3), (2, 0, 3)])]
  expect make_plan(Plant { ..yard(), sites: yard().sites + [roof] }, runs)
    == Plan { sites: [2], total_cost: 5000, covered: [0], uncatchable: [] }
}

test "marks change no run, and if no leak needs them, the plan is that of the other sites" (
  small: SmallPlant,
  seed: u64,
) {
  plant = small.build()
  runs = simulation.simulate_runs(plant, small.wind(), 3, seed)
  unmarked = Plant { ..plant, sites: plant.sites.map(site => Site { ..site, avoid: false }) }
  expect runs == simulation.simulate_runs(unmarked, small.wind(), 3, seed)

  others = Plant { ..plant, sites: plant.sites.filter(site => not site.avoid) }
  by_others = make_plan(others, simulation.simulate_runs(others, small.wind(), 3, seed))
  plan = make_plan(plant, runs)
  chosen = plan.sites.map(site => plant.sites[site])
  if by_others.uncatchable == plan.uncatchable {
    expect chosen == by_others.sites.map(site => others.sites[site])
  } else {
    expect chosen.any(site => site.avoid)
  }
}

test "plans from simulated runs keep the spec's rules" (small: SmallPlant, seed: u64) {
  plant = small.build()
  runs = simulation.simulate_runs(plant, small.wind(), 3, seed)
  plan = make_plan(plant, runs)
  expect plan == make_plan(plant, simulation.simulate_runs(plant, small.wind(), 3, seed))

  // For each leak, the sites that alarm before its deadline in all three runs.
  all_sites = positions(small.sites)
  catchers = List.filled_by(small.leaks.size, leak => all_sites.filter(site => {
    deadline = small.leaks[leak].deadline else 8
    runs.all(run => run.alarm_second(site, leak) is some(second) and second < deadline)
  }))

  for leak, sites in catchers {
    expect plan.uncatchable.has(leak) == sites.is_empty()
    expect plan.covered.has(leak) == sites.any(site => plan.sites.has(site))
    expect plan.covered.has(leak) != plan.uncatchable.has(leak)
  }

  for site in plan.sites {
    expect catchers.any(sites => plan.sites.filter(chosen => sites.has(chosen)) == [site])
  }

  expect plan.total_cost.units == 100 * plan.sites.sum(site => small.sites[site].cost)
}
