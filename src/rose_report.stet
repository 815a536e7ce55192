// The plan for a wind rose as the engineer reads it.
import parallel
import ./plant { Money, Percent, Plant }
import ./positions { positions }
import ./rose_plan { RosePlan }
import ./sections { avoided_lines, money, name_list, slowest_alarm }
import ./year { Year }

// `plan` has to be the one that was made from `plant` and `year`.
pub fn render(plant: Plant, year: Year, seed: u64, plan: RosePlan) -> Text {
  listed = Percent.units(year.winds.sum(wind => wind.percent.units))
  leaks = positions(plant.leaks)
  [
    "Simulated {year.run_count.with_noun("run", "runs")} per wind with seed {seed}.\n"
      + "Winds: {year.winds.size}, making up {listed}% of the year.\n"
      + avoided_lines(plant, plan.sites),
    plan_section(plant, year, plan, leaks),
    covered_section(plant, year, plan, leaks.filter(leak => plan.covers(leak))),
    uncatchable_section(plant, year, plan, leaks.filter(leak => not plan.covers(leak))),
  ].join("\n")
}

fn plan_section(plant: Plant, year: Year, plan: RosePlan, leaks: [Int]) -> Text {
  means = year.means_so_far(plan.sites, plant.leaks.size)
  needs = parallel.filled_by(plant.leaks.size, leak => sites_needed(year, plan, leak))
  var rows = List<List<Text>>(), spent: Money = 0
  for at, site in plan.sites {
    spent += plant.sites[site].cost
    needing = leaks.filter(leak => needs[leak].has(site))
    rows.push([
      money(spent),
      "{means[at]}%",
      name_list(needing.map(leak => plant.leaks[leak].name)),
    ])
  }

  sections.plan_section(
    plant,
    plan.sites,
    plan.total_cost,
    [("Cost so far", :right), ("Detected so far", :right), ("Needed for", :left)],
    rows,
  )
}

fn covered_section(plant: Plant, year: Year, plan: RosePlan, covered: [Int]) -> Text {
  rows = parallel.filled_by(covered.size, at => {
    seconds = year.winds.map(wind => slowest_alarm(wind.runs, plan.sites, covered[at]))
    worst = seconds.find_max_by(second => second) else panic("a rose has a wind")
    (seconds[worst], year.winds[worst].name)
  })

  sections.covered_section(plant, covered, "In wind", rows)
}

fn uncatchable_section(plant: Plant, year: Year, plan: RosePlan, uncovered: [Int]) -> Text {
  all_sites = positions(plant.sites)
  sections.leak_section(
    "Leaks that can't be caught in every wind: {uncovered.size}",
    plant,
    uncovered,
    [("By the plan", :right), ("By all sites", :right), ("Uncatchable in", :left)],
    parallel.filled_by(uncovered.size, at => {
      leak = uncovered[at]
      [
        "{year.percent_detected(plan.sites, leak)}%",
        "{year.percent_detected(all_sites, leak)}%",
        name_list(plan.uncatchable_in[leak].map(wind => year.winds[wind].name)),
      ]
    }),
  )
}

// The leak needs each chosen site that's alone in detecting it in a run of a covered wind.
fn sites_needed(year: Year, plan: RosePlan, leak: Int) -> Set<Int> {
  var needed = Set<Int>()
  for index, wind in year.winds {
    if plan.uncatchable_in[leak].has(index) { continue }
    for run in wind.runs {
      detectors = plan.sites.filter(site => run.detects(site, leak))
      if detectors is [only] { needed.add(only) }
    }
  }

  needed
}
