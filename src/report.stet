// The plan as the engineer reads it.
import unicode { Align }
import ./plan { Plan, catches }
import ./plant { Money, Name, Plant }
import ./positions { positions }
import ./simulation { Run }

// `plan` has to be the one that was made from `plant` and `runs`.
pub fn render(plant: Plant, runs: [Run], seed: u64, plan: Plan) -> Text {
  [
    "Simulated {runs.size.with_noun("run", "runs")} with seed {seed}.\n"
      + avoided_lines(plant, plan.sites),
    sites_section(plant, runs, plan),
    covered_section(plant, runs, plan),
    uncatchable_section(plant, runs, plan),
  ].join("\n")
}

// The last of the opening lines, which count the marked sites and name those that were chosen.
pub fn avoided_lines(plant: Plant, chosen: [Int]) -> Text {
  marked = plant.sites.count(site => site.avoid)
  if marked == 0 { return "" }

  var lines = "Sites to avoid: {marked} of {plant.sites.size}.\n"
  last_resorts = chosen.filter(site => plant.sites[site].avoid)
  if not last_resorts.is_empty() {
    names = name_list(last_resorts.map(site => plant.sites[site].name))
    lines.add("Chosen as a last resort: {names}.\n")
  }

  lines
}

fn sites_section(plant: Plant, runs: [Run], plan: Plan) -> Text {
  detectors = plan.sites.size.with_noun("detector", "detectors")
  section(
    "Plan: {detectors}, total cost {money(plan.total_cost)}",
    [("Site", :left), ("Column", :right), ("Row", :right), ("Cost", :right), ("Catches", :left)],
    plan.sites.map(index => {
      site = plant.sites[index]
      caught = plan.covered.filter(leak => catches(runs, index, leak))
      names = name_list(caught.map(leak => plant.leaks[leak].name))
      ["{site.name}", "{site.cell.column}", "{site.cell.row}", money(site.cost), names]
    }),
  )
}

fn covered_section(plant: Plant, runs: [Run], plan: Plan) -> Text {
  section(
    "Covered leaks: {plan.covered.size} of {plant.leaks.size}",
    [("Leak", :left), ("Deadline", :right), ("Slowest alarm", :right), ("At site", :left)],
    plan.covered.map(index => {
      leak = plant.leaks[index]
      catchers = plan.sites.filter(site => catches(runs, site, index))
      quickest = catchers.min_by(site => slowest_alarm(runs, site, index))
        else panic("a covered leak has a chosen site that catches it")
      [
        "{leak.name}",
        "{plant.deadline_of(leak)} s",
        "{slowest_alarm(runs, quickest, index)} s",
        "{plant.sites[quickest].name}",
      ]
    }),
  )
}

// Says how near each leak came to being caught, which tells the engineer what to change.
fn uncatchable_section(plant: Plant, runs: [Run], plan: Plan) -> Text {
  all_sites = positions(plant.sites)
  section(
    "Leaks that no site can catch in every run: {plan.uncatchable.size}",
    [
      ("Leak", :left),
      ("Deadline", :right),
      ("By the plan", :right),
      ("By all sites", :right),
      ("By the best site", :left),
    ],
    plan.uncatchable.map(index => {
      leak = plant.leaks[index]
      best = all_sites.max_by(site => runs_detected(runs, [site], index))
      [
        "{leak.name}",
        "{plant.deadline_of(leak)} s",
        share(runs, plan.sites, index),
        share(runs, all_sites, index),
        if best is some(site) and runs_detected(runs, [site], index) > 0 {
          "{share(runs, [site], index)} at {plant.sites[site].name}"
        } else {
          "none"
        },
      ]
    }),
  )
}

fn slowest_alarm(runs: [Run], site: Int, leak: Int) -> Int {
  runs.filter_map(run => run.alarm_second(site, leak)).max() else panic("the site catches the leak")
}

// Counts the runs in which at least one of these sites detects the leak in time.
fn runs_detected(runs: [Run], sites: [Int], leak: Int) -> Int {
  runs.count(run => run.any_detects(sites, leak))
}

fn share(runs: [Run], sites: [Int], leak: Int) -> Text {
  "{runs_detected(runs, sites, leak)}/{runs.size} runs"
}

pub fn money(amount: Money) -> Text { amount.text().with_commas() }

pub fn name_list(names: [Name]) -> Text { names.map(name => as_listed(name)).join(", ") }

// A name that could be read as two names, or as a quoted one, goes in quotes.
fn as_listed(name: Str) -> Text {
  if name.has(',') or name.starts_with(`"`) { `"` + name.replace(`"`, `""`) + `"` } else { name }
}

// A heading, and below it an indented table if there are any rows.
pub fn section(heading: Str, columns: [(Str, Align)], rows: [List<Text>]) -> Text {
  var text = "{heading}\n"
  if rows.is_empty() { return text }

  var cells: List<List<Text>> = [columns.map(((title, _)) => "{title}")]
  cells.extend(rows)
  for line in unicode.format_table(cells, columns.map(((_, align)) => align)).lines() {
    text.add("  {line}\n")
  }

  text
}
