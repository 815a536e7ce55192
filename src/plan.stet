// Decides, from the simulated runs, which sites to buy and which leaks they cover.
import ./cover { Candidate }
import ./plant { Money, Plant }
import ./simulation { Run }

// Sites and leaks are known by their positions in the plant's lists.
pub data Plan {
  sites: List<Int>,  // in the order of choosing
  total_cost: Money,
  covered: List<Int>,      // the leaks that a chosen site catches
  uncatchable: List<Int>,  // the leaks that no site catches, chosen or not
}

pub fn make_plan(plant: Plant, runs: [Run]) -> Plan uses nothing {
  require runs.size > 0

  candidates = List.filled_by(plant.sites.size, site => candidate_at(plant, runs, site))
  sites = cover.choose_sites(candidates)
  leaks = List.filled_by(plant.leaks.size, leak => leak)
  Plan {
    sites,
    total_cost: sites.sum(site => plant.sites[site].cost),
    covered: leaks.filter(leak => sites.any(site => candidates[site].leaks.has(leak))),
    uncatchable: leaks.filter(leak => not candidates.any(candidate => candidate.leaks.has(leak))),
  }
}

// A site catches a leak if it alarms before the leak's deadline in every run.
pub fn catches(runs: [Run], site: Int, leak: Int) -> Bool {
  runs.all(run => run.alarm_second(leak, site) is not none)
}

fn candidate_at(plant: Plant, runs: [Run], site: Int) -> Candidate {
  var leaks = Set<Int>()
  for leak in 0..plant.leaks.size {
    if catches(runs, site, leak) { leaks.add(leak) }
  }

  Candidate { cost: plant.sites[site].cost, leaks }
}
