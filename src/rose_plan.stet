// Decides which sites to buy for a year of winds, where detectors may share a leak.
import parallel
import ./cover { Candidate, Weight }
import ./plant { Money, Plant }
import ./positions { positions }
import ./simulation { detects }
import ./year { Year }

// Sites, leaks and winds are known by their positions in the plant's lists.
pub data RosePlan {
  sites: List<Int>,  // in the order of choosing
  total_cost: Money,
  uncatchable_in: List<List<Int>>,  // for each leak, the winds in which it's uncatchable
}

// One leak in one run of one wind.
data Trial { wind: Int, run: Int, leak: Int }

// In each of the wind's runs, one or another of these sites detects the leak.
spec fn is_covered_in(year: Year, wind: Int, sites: [Int], leak: Int) -> Bool {
  0 <= wind < year.winds.size and every run in year.winds[wind].runs {
    any site in sites { detects(run, site, leak) }
  }
}

// The wind has a run in which no site at all detects the leak.
spec fn is_uncatchable_in(plant: Plant, year: Year, wind: Int, leak: Int) -> Bool {
  0 <= wind < year.winds.size and any run in year.winds[wind].runs {
    every site in 0..plant.sites.size { not detects(run, site, leak) }
  }
}

// Without this site, some leak would be uncovered in a wind where these sites cover it.
spec fn is_needed(plant: Plant, year: Year, sites: [Int], site: Int) -> Bool {
  any leak in 0..plant.leaks.size {
    any wind in 0..year.winds.size {
      is_covered_in(year, wind, sites, leak)
        and not is_covered_in(year, wind, sites.filter(other => other != site), leak)
    }
  }
}

spec fn is_in_year(year: Year, trial: Trial) -> Bool {
  0 <= trial.wind < year.winds.size and 0 <= trial.run < year.winds[trial.wind].runs.size
}

spec fn is_detected_by(year: Year, trial: Trial, site: Int) -> Bool {
  is_in_year(year, trial) and detects(year.winds[trial.wind].runs[trial.run], site, trial.leak)
}

// In a wind where the leak can be caught, the site detects a trial that no other of these sites
// does, and that no unmarked site does.
spec fn is_last_resort(plant: Plant, year: Year, sites: [Int], site: Int) -> Bool {
  any trial: Trial {
    0 <= trial.leak < plant.leaks.size
      and not is_uncatchable_in(plant, year, trial.wind, trial.leak)
      and is_detected_by(year, trial, site)
      and (every other in sites { other == site or not is_detected_by(year, trial, other) })
      and every other in 0..plant.sites.size {
        plant.sites[other].avoid or not is_detected_by(year, trial, other)
      }
  }
}

// The list has each trial once, but for those in a wind where the leak is uncatchable.
spec fn are_catchable_trials(plant: Plant, year: Year, trials: [Trial]) -> Bool {
  trials.all_distinct(trial => trial) and every trial: Trial {
    trials.has(trial)
      == (is_in_year(year, trial)
        and 0 <= trial.leak < plant.leaks.size
        and not is_uncatchable_in(plant, year, trial.wind, trial.leak))
  }
}

// A trial weighs its wind's percent. Dividing by the number of runs would change no comparison,
// since every wind has as many.
spec fn are_weights(year: Year, trials: [Trial], weights: [Weight]) -> Bool {
  weights.size == trials.size and every at, trial in trials {
    is_in_year(year, trial) and weights[at] == year.winds[trial.wind].percent.units
  }
}

// There's a candidate for each site, with its cost, its mark and just the trials that it detects.
spec fn are_candidates(plant: Plant, year: Year, trials: [Trial], candidates: [Candidate]) -> Bool {
  candidates.size == plant.sites.size and every site, candidate in candidates {
    candidate.cost == plant.sites[site].cost
      and candidate.avoid == plant.sites[site].avoid
      and every at: Int {
        candidate.targets.has(at)
          == (0 <= at < trials.size and is_detected_by(year, trials[at], site))
      }
  }
}

pub fn make_rose_plan(plant: Plant, year: Year) -> RosePlan uses nothing {
  claim result.uncatchable_in.size == plant.leaks.size

  // No leak goes undetected in any run, unless the engineer is told of that leak and that wind.
  claim every leak, listed in result.uncatchable_in {
    every wind in 0..year.winds.size {
      listed.has(wind) or is_covered_in(year, wind, result.sites, leak)
    }
  }

  // A wind is listed exactly when all the sites together miss one of its runs.
  claim every leak, listed in result.uncatchable_in {
    every wind: Int {
      listed.has(wind) == is_uncatchable_in(plant, year, wind, leak)
    }
  }

  // Removing any chosen site would leave a leak uncovered in a wind where it was covered.
  claim every site in result.sites { is_needed(plant, year, result.sites, site) }

  // The total is the cost of the chosen sites, and none is paid for twice.
  claim every site in result.sites { 0 <= site < plant.sites.size }
  claim result.sites.all_distinct(site => site)
  claim result.total_cost == result.sites.sum(site => plant.sites[site].cost)

  // No site to avoid is there to save money. Without it, a run that no unmarked site detects would
  // be missed.
  claim every site in result.sites {
    if plant.sites[site].avoid { is_last_resort(plant, year, result.sites, site) }
  }

  // The sites are chosen greedily, by the weight of the trials that they detect and their own
  // costs and marks.
  claim is_greedy_plan(plant, year, result.sites)

  uncatchable_in =
    parallel.filled_by(plant.leaks.size, leak => uncatchable_winds(plant, year, leak))
  trials = catchable_trials(year, uncatchable_in)
  weights: List<Weight> = trials.map(trial => year.winds[trial.wind].percent.units)
  candidates = parallel.filled_by(plant.sites.size, site => candidate_at(plant, year, trials, site))
  sites = cover.choose_sites(candidates, weights)
  prove every leak in 0..plant.leaks.size {
    every wind in 0..year.winds.size {
      is_uncatchable_in(plant, year, wind, leak) or is_covered_in(year, wind, sites, leak)
    }
  } by {
    catchable_is_covered(plant, year, trials, candidates, sites)
  }

  prove every site in sites { is_needed(plant, year, sites, site) } by {
    needed_for_a_wind(plant, year, trials, candidates, sites, site)
  }

  prove every site in sites {
    if plant.sites[site].avoid { is_last_resort(plant, year, sites, site) }
  } by {
    last_resort_for_a_trial(plant, year, trials, candidates, sites, site)
  }

  RosePlan { sites, total_cost: sites.sum(site => plant.sites[site].cost), uncatchable_in }
}

spec fn is_greedy_plan(plant: Plant, year: Year, sites: [Int]) -> Bool {
  any trials: List<Trial> {
    are_catchable_trials(plant, year, trials) and any weights: List<Weight> {
      are_weights(year, trials, weights) and any candidates: List<Candidate> {
        are_candidates(plant, year, trials, candidates)
          and cover.is_greedy_choice(candidates, weights, sites)
      }
    }
  }
}

// Returns true if the leak is covered in every wind.
pub fn RosePlan.covers(self, leak: Int) -> Bool { @uncatchable_in[leak].is_empty() }

fn uncatchable_winds(plant: Plant, year: Year, leak: Int) -> List<Int> {
  claim every wind: Int {
    result.has(wind) == is_uncatchable_in(plant, year, wind, leak)
  }

  all_sites = positions(plant.sites)
  positions(year.winds)
    .filter(wind => year.winds[wind].runs.any(run => not run.any_detects(all_sites, leak)))
}

spec fn is_unlisted(year: Year, uncatchable_in: [List<Int>], trial: Trial) -> Bool {
  is_in_year(year, trial)
    and 0 <= trial.leak < uncatchable_in.size
    and not uncatchable_in[trial.leak].has(trial.wind)
}

// The list has each unlisted trial that comes before this wind, run and leak, and no other.
spec fn are_trials_before(
  year: Year,
  uncatchable_in: [List<Int>],
  trials: [Trial],
  wind: Int,
  run: Int,
  leak: Int,
) -> Bool {
  trials.all_distinct(trial => trial) and every trial: Trial {
    trials.has(trial)
      == (is_unlisted(year, uncatchable_in, trial)
        and (trial.wind < wind
          or (trial.wind == wind
            and (trial.run < run or (trial.run == run and trial.leak < leak)))))
  }
}

// A run's trials are kept together, so that looking them up in turn stays in that run's alarms.
fn catchable_trials(year: Year, uncatchable_in: [List<Int>]) -> List<Trial> {
  claim result.all_distinct(trial => trial)
  claim every trial: Trial {
    result.has(trial) == is_unlisted(year, uncatchable_in, trial)
  }

  var trials = List<Trial>()
  for wind in 0..year.winds.size {
    for run in 0..year.run_count {
      for leak, listed in uncatchable_in {
        invariant are_trials_before(year, uncatchable_in, trials, wind, run, leak)

        if not listed.has(wind) { trials.push(Trial { wind, run, leak }) }
      }
    }
  }

  trials
}

fn candidate_at(plant: Plant, year: Year, trials: [Trial], site: Int) -> Candidate {
  claim result.cost == plant.sites[site].cost, result.avoid == plant.sites[site].avoid
  claim every at: Int {
    result.targets.has(at) == (0 <= at < trials.size and is_detected_by(year, trials[at], site))
  }

  var targets = Set<Int>()
  for at, trial in trials {
    run = year.winds[trial.wind].runs[trial.run]
    if run.detects(site, trial.leak) { targets.add(at) }
  }

  Candidate { cost: plant.sites[site].cost, targets, avoid: plant.sites[site].avoid }
}

proof fn catchable_is_covered(
  plant: Plant,
  year: Year,
  trials: [Trial],
  candidates: [Candidate],
  sites: [Int],
) {
  require are_catchable_trials(plant, year, trials), are_candidates(plant, year, trials, candidates)
  require cover.is_complete(candidates, sites)
  claim every leak in 0..plant.leaks.size {
    every wind in 0..year.winds.size {
      is_uncatchable_in(plant, year, wind, leak) or is_covered_in(year, wind, sites, leak)
    }
  }

  prove every leak in 0..plant.leaks.size {
    every wind in 0..year.winds.size {
      every run in 0..year.winds[wind].runs.size {
        if not is_uncatchable_in(plant, year, wind, leak) {
          any site in sites { detects(year.winds[wind].runs[run], site, leak) }
        }
      }
    }
  } by {
    trial_is_detected(plant, year, trials, candidates, sites, Trial { wind, run, leak })
  }
}

proof fn trial_is_detected(
  plant: Plant,
  year: Year,
  trials: [Trial],
  candidates: [Candidate],
  sites: [Int],
  trial: Trial,
) {
  require are_catchable_trials(plant, year, trials), are_candidates(plant, year, trials, candidates)
  require cover.is_complete(candidates, sites)
  require is_in_year(year, trial), 0 <= trial.leak < plant.leaks.size
  require not is_uncatchable_in(plant, year, trial.wind, trial.leak)
  claim any site in sites { is_detected_by(year, trial, site) }

  // Some site detects the trial, so it's a target, and the chosen sites cover every target.
  if trials.find(trial) is some(at) {
    prove any site in 0..plant.sites.size { is_detected_by(year, trial, site) }
  }
}

proof fn needed_for_a_wind(
  plant: Plant,
  year: Year,
  trials: [Trial],
  candidates: [Candidate],
  sites: [Int],
  site: Int,
) {
  require are_catchable_trials(plant, year, trials), are_candidates(plant, year, trials, candidates)
  require cover.is_selection(candidates, sites),
    cover.is_complete(candidates, sites),
    cover.is_needed(candidates, sites, site)
  claim is_needed(plant, year, sites, site)

  catchable_is_covered(plant, year, trials, candidates, sites)
  prove every at in candidates[site].targets {
    if every other in sites { other == site or not cover.covers(candidates, other, at) } {
      is_needed(plant, year, sites, site)
    }
  } by {
    trial = trials[at]
    prove every other in sites { other == site or not is_detected_by(year, trial, other) }
    prove not is_covered_in(year, trial.wind, sites.filter(other => other != site), trial.leak)
  }
}

proof fn last_resort_for_a_trial(
  plant: Plant,
  year: Year,
  trials: [Trial],
  candidates: [Candidate],
  sites: [Int],
  site: Int,
) {
  require are_catchable_trials(plant, year, trials), are_candidates(plant, year, trials, candidates)
  require cover.is_selection(candidates, sites), 0 <= site < candidates.size
  claim if cover.is_last_resort(candidates, sites, site) {
    is_last_resort(plant, year, sites, site)
  }
}
