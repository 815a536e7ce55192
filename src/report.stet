// The plan for one wind as the engineer reads it.
import ./plan { Plan, catches }
import ./plant { Plant }
import ./positions { positions }
import ./sections { avoided_lines, name_list, slowest_alarm }
import ./simulation { Run }

// `plan` has to be the one that was made from `plant` and `runs`.
pub fn render(plant: Plant, runs: [Run], seed: u64, plan: Plan) -> Text {
  [
    "Simulated {runs.size.with_noun("run", "runs")} with seed {seed}.\n"
      + avoided_lines(plant, plan.sites),
    plan_section(plant, runs, plan),
    covered_section(plant, runs, plan),
    uncatchable_section(plant, runs, plan),
  ].join("\n")
}

fn plan_section(plant: Plant, runs: [Run], plan: Plan) -> Text {
  rows: List<List<Text>> = plan.sites.map(site => {
    caught = plan.covered.filter(leak => catches(runs, site, leak))
    [name_list(caught.map(leak => plant.leaks[leak].name))]
  })

  sections.plan_section(plant, plan.sites, plan.total_cost, [("Catches", :left)], rows)
}

fn covered_section(plant: Plant, runs: [Run], plan: Plan) -> Text {
  rows = plan.covered.map(leak => {
    catchers = plan.sites.filter(site => catches(runs, site, leak))
    seconds = catchers.map(site => slowest_alarm(runs, [site], leak))
    quickest = seconds.find_min_by(second => second)
      else panic("a covered leak has a chosen site that catches it")
    (seconds[quickest], plant.sites[catchers[quickest]].name)
  })

  sections.covered_section(plant, plan.covered, "At site", rows)
}

// Says how near each leak came to being caught, which tells the engineer what to change.
fn uncatchable_section(plant: Plant, runs: [Run], plan: Plan) -> Text {
  all_sites = positions(plant.sites)
  sections.leak_section(
    "Leaks that no site can catch in every run: {plan.uncatchable.size}",
    plant,
    plan.uncatchable,
    [("By the plan", :right), ("By all sites", :right), ("By the best site", :left)],
    plan.uncatchable.map(leak => {
      best = all_sites.max_by(site => runs_detected(runs, [site], leak))
      [
        share(runs, plan.sites, leak),
        share(runs, all_sites, leak),
        if best is some(site) and runs_detected(runs, [site], leak) > 0 {
          "{share(runs, [site], leak)} at {plant.sites[site].name}"
        } else {
          "none"
        },
      ]
    }),
  )
}

// Counts the runs in which at least one of these sites detects the leak in time.
fn runs_detected(runs: [Run], sites: [Int], leak: Int) -> Int {
  runs.count(run => run.any_detects(sites, leak))
}

fn share(runs: [Run], sites: [Int], leak: Int) -> Text {
  "{runs_detected(runs, sites, leak)}/{runs.size} runs"
}
