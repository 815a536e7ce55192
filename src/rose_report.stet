// The plan for a wind rose as the engineer reads it.
import parallel
import ./plant { Money, Percent, Plant }
import ./positions { positions }
import ./report { avoided_lines, money, name_list, section }
import ./rose_plan { RosePlan }
import ./simulation { Run }
import ./year { Year }

// `plan` has to be the one that was made from `plant` and `year`.
pub fn render(plant: Plant, year: Year, seed: u64, plan: RosePlan) -> Text {
  listed = Percent.units(year.winds.sum(wind => wind.percent.units))
  leaks = positions(plant.leaks)
  [
    "Simulated {year.run_count.with_noun("run", "runs")} per wind with seed {seed}.\n"
      + "Winds: {year.winds.size}, making up {listed}% of the year.\n"
      + avoided_lines(plant, plan.sites),
    sites_section(plant, year, plan, leaks),
    covered_section(plant, year, plan, leaks.filter(leak => plan.covers(leak))),
    uncatchable_section(plant, year, plan, leaks.filter(leak => not plan.covers(leak))),
  ].join("\n")
}

fn sites_section(plant: Plant, year: Year, plan: RosePlan, leaks: [Int]) -> Text {
  means = year.means_so_far(plan.sites, plant.leaks.size)
  needs = parallel.filled_by(plant.leaks.size, leak => sites_needed(year, plan, leak))
  var rows = List<List<Text>>(), spent: Money = 0
  for at, index in plan.sites {
    site = plant.sites[index]
    spent += site.cost
    needing = leaks.filter(leak => needs[leak].has(index))
    rows.push([
      "{site.name}",
      "{site.cell.column}",
      "{site.cell.row}",
      money(site.cost),
      money(spent),
      "{means[at]}%",
      name_list(needing.map(leak => plant.leaks[leak].name)),
    ])
  }

  detectors = plan.sites.size.with_noun("detector", "detectors")
  section(
    "Plan: {detectors}, total cost {money(plan.total_cost)}",
    [
      ("Site", :left),
      ("Column", :right),
      ("Row", :right),
      ("Cost", :right),
      ("Cost so far", :right),
      ("Detected so far", :right),
      ("Needed for", :left),
    ],
    rows,
  )
}

fn covered_section(plant: Plant, year: Year, plan: RosePlan, covered: [Int]) -> Text {
  section(
    "Covered leaks: {covered.size} of {plant.leaks.size}",
    [("Leak", :left), ("Deadline", :right), ("Slowest alarm", :right), ("In wind", :left)],
    parallel.filled_by(covered.size, at => {
      index = covered[at]
      leak = plant.leaks[index]
      seconds = year.winds.map(wind => slowest_alarm(wind.runs, plan.sites, index))
      worst = seconds.find_max_by(second => second) else panic("a rose has a wind")
      [
        "{leak.name}",
        "{plant.deadline_of(leak)} s",
        "{seconds[worst]} s",
        "{year.winds[worst].name}",
      ]
    }),
  )
}

fn uncatchable_section(plant: Plant, year: Year, plan: RosePlan, uncovered: [Int]) -> Text {
  all_sites = positions(plant.sites)
  section(
    "Leaks that can't be caught in every wind: {uncovered.size}",
    [
      ("Leak", :left),
      ("Deadline", :right),
      ("By the plan", :right),
      ("By all sites", :right),
      ("Uncatchable in", :left),
    ],
    parallel.filled_by(uncovered.size, at => {
      index = uncovered[at]
      leak = plant.leaks[index]
      [
        "{leak.name}",
        "{plant.deadline_of(leak)} s",
        "{year.percent_detected(plan.sites, index)}%",
        "{year.percent_detected(all_sites, index)}%",
        name_list(plan.uncatchable_in[index].map(wind => year.winds[wind].name)),
      ]
    }),
  )
}

// The leak needs each chosen site that's alone in detecting it in a run of a covered wind.
fn sites_needed(year: Year, plan: RosePlan, leak: Int) -> Set<Int> {
  var needed = Set<Int>()
  for index, wind in year.winds {
    if plan.uncatchable_in[leak].has(index) { continue }
    for run in wind.runs {
      detectors = plan.sites.filter(site => run.detects(site, leak))
      if detectors is [only] { needed.add(only) }
    }
  }

  needed
}

// The latest, over these runs, of the first alarm at any of the sites.
fn slowest_alarm(runs: [Run], sites: [Int], leak: Int) -> Int {
  firsts = runs.map(run => {
    sites.filter_map(site => run.alarm_second(site, leak)).min()
      else panic("a covered leak is detected in every run")
  })

  firsts.max() else panic("a wind has a run")
}
