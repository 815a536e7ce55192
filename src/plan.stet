// Decides, from the simulated runs, which sites to buy and which leaks they cover.
import ./cover { Candidate, Weight }
import ./plant { Money, Plant }
import ./positions { positions }
import ./simulation { Run, detects }

// Sites and leaks are known by their positions in the plant's lists.
pub data Plan {
  sites: List<Int>,  // in the order of choosing
  total_cost: Money,
  covered: List<Int>,      // the leaks that a chosen site catches
  uncatchable: List<Int>,  // the leaks that no site catches, chosen or not
}

spec fn detects_in_every_run(runs: [Run], site: Int, leak: Int) -> Bool {
  every run in runs { detects(run, site, leak) }
}

// Each item is one of the plant's leaks, and they're in the plant's order, so none is there twice.
spec fn is_list_of_leaks(plant: Plant, leaks: [Int]) -> Bool {
  every i, leak in leaks {
    0 <= leak < plant.leaks.size and every earlier in leaks[..i] { earlier < leak }
  }
}

// There's a candidate for each site, with its cost, its mark and just the leaks that it catches.
spec fn are_candidates(plant: Plant, runs: [Run], candidates: [Candidate]) -> Bool {
  candidates.size == plant.sites.size and every site, candidate in candidates {
    candidate.cost == plant.sites[site].cost
      and candidate.avoid == plant.sites[site].avoid
      and every leak: Int {
        candidate.targets.has(leak)
          == (0 <= leak < plant.leaks.size and detects_in_every_run(runs, site, leak))
      }
  }
}

// The site catches a leak that no other of these sites does.
spec fn is_needed(plant: Plant, runs: [Run], sites: [Int], site: Int) -> Bool {
  any leak in 0..plant.leaks.size {
    detects_in_every_run(runs, site, leak)
      and every other in sites { other == site or not detects_in_every_run(runs, other, leak) }
  }
}

// The site catches a leak that no other of these sites does, and that no unmarked site does.
spec fn is_last_resort(plant: Plant, runs: [Run], sites: [Int], site: Int) -> Bool {
  any leak in 0..plant.leaks.size {
    detects_in_every_run(runs, site, leak)
      and (every other in sites { other == site or not detects_in_every_run(runs, other, leak) })
      and every other in 0..plant.sites.size {
        plant.sites[other].avoid or not detects_in_every_run(runs, other, leak)
      }
  }
}

pub fn make_plan(plant: Plant, runs: [Run]) -> Plan uses nothing {
  require runs.size > 0

  // No leak goes undetected in any run, unless the engineer is told of it.
  claim every leak in 0..plant.leaks.size {
    result.uncatchable.has(leak) or every run in runs {
      any site in result.sites { detects(run, site, leak) }
    }
  }

  // A leak is only given up on if no site at all would catch it.
  claim every leak in 0..plant.leaks.size {
    result.uncatchable.has(leak)
      == not any site in 0..plant.sites.size { detects_in_every_run(runs, site, leak) }
  }

  // A leak is covered exactly when a chosen site detects it in every run.
  claim every leak in 0..plant.leaks.size {
    result.covered.has(leak) == any site in result.sites { detects_in_every_run(runs, site, leak) }
  }

  // Each leak is on exactly one of the two lists.
  claim every leak in 0..plant.leaks.size {
    result.covered.has(leak) != result.uncatchable.has(leak)
  }

  // The lists hold nothing else, so the sizes that the report prints are true counts.
  claim is_list_of_leaks(plant, result.covered), is_list_of_leaks(plant, result.uncatchable)
  claim result.covered.size + result.uncatchable.size == plant.leaks.size

  // Removing any chosen site would leave a leak uncovered.
  claim every site in result.sites { is_needed(plant, runs, result.sites, site) }

  // The total is the cost of the chosen sites, and none is paid for twice.
  claim every site in result.sites { 0 <= site < plant.sites.size }
  claim result.sites.all_distinct(site => site)
  claim result.total_cost == result.sites.sum(site => plant.sites[site].cost)

  // No site to avoid is there to save money. Without it, a leak that no unmarked site catches would
  // be uncovered.
  claim every site in result.sites {
    if plant.sites[site].avoid { is_last_resort(plant, runs, result.sites, site) }
  }

  // The sites are chosen greedily, by the leaks that they catch and their own costs and marks.
  claim any offered: List<Candidate> {
    are_candidates(plant, runs, offered)
      and cover.is_greedy_choice(offered, equal_weights(plant), result.sites)
  }

  candidates = List.filled_by(plant.sites.size, site => candidate_at(plant, runs, site))
  sites = cover.choose_sites(candidates, equal_weights(plant))
  prove every site in 0..plant.sites.size {
    every leak: Int {
      cover.covers(candidates, site, leak)
        == (0 <= leak < plant.leaks.size and detects_in_every_run(runs, site, leak))
    }
  }

  prove every site in sites { is_needed(plant, runs, sites, site) } by {
    needed_for_a_leak(plant, runs, candidates, sites, site)
  }

  prove every site in sites {
    if plant.sites[site].avoid { is_last_resort(plant, runs, sites, site) }
  } by {
    last_resort_for_a_leak(plant, runs, candidates, sites, site)
  }

  leaks = positions(plant.leaks)

  // The two lists are made by opposite tests, so their sizes add up.
  prove every leak in leaks {
    sites.any(site => candidates[site].targets.has(leak))
      == candidates.any(candidate => candidate.targets.has(leak))
  }

  Plan {
    sites,
    total_cost: sites.sum(site => plant.sites[site].cost),
    covered: leaks.filter(leak => sites.any(site => candidates[site].targets.has(leak))),
    uncatchable: leaks.filter(leak => not candidates.any(candidate => candidate.targets.has(leak))),
  }
}

proof fn needed_for_a_leak(
  plant: Plant,
  runs: [Run],
  candidates: [Candidate],
  sites: [Int],
  site: Int,
) {
  require are_candidates(plant, runs, candidates), cover.is_selection(candidates, sites)
  claim if cover.is_needed(candidates, sites, site) { is_needed(plant, runs, sites, site) }
}

proof fn last_resort_for_a_leak(
  plant: Plant,
  runs: [Run],
  candidates: [Candidate],
  sites: [Int],
  site: Int,
) {
  require are_candidates(plant, runs, candidates), cover.is_selection(candidates, sites)
  claim if cover.is_last_resort(candidates, sites, site) {
    is_last_resort(plant, runs, sites, site)
  }
}

// Each leak is a target, and they all count the same.
fn equal_weights(plant: Plant) -> List<Weight> {
  claim result.size == plant.leaks.size, every weight in result { weight == 1 }

  List.filled(plant.leaks.size, 1)
}

// A site catches a leak if it alarms before the leak's deadline in every run.
pub fn catches(runs: [Run], site: Int, leak: Int) -> Bool {
  claim result == detects_in_every_run(runs, site, leak)

  runs.all(run => run.detects(site, leak))
}

fn candidate_at(plant: Plant, runs: [Run], site: Int) -> Candidate {
  claim result.cost == plant.sites[site].cost, result.avoid == plant.sites[site].avoid
  claim every leak: Int {
    result.targets.has(leak)
      == (0 <= leak < plant.leaks.size and detects_in_every_run(runs, site, leak))
  }

  var leaks = Set<Int>()
  for leak in 0..plant.leaks.size {
    if catches(runs, site, leak) { leaks.add(leak) }
  }

  Candidate { cost: plant.sites[site].cost, targets: leaks, avoid: plant.sites[site].avoid }
}
