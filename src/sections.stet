// What the reports for one wind and for a rose have in common.
//
// A section writes its heading and the first columns of its table. The caller gives the rest as
// `columns`, and as `rows`, which has those columns' cells for each of the sites or leaks in turn.
import unicode { Align }
import ./plant { Money, Name, Plant }
import ./simulation { Run }

// The last of the opening lines, which count the marked sites and name those that were chosen.
pub fn avoided_lines(plant: Plant, chosen: [Int]) -> Text {
  marked = plant.sites.count(site => site.avoid)
  if marked == 0 { return "" }

  var lines = "Sites to avoid: {marked} of {plant.sites.size}.\n"
  last_resorts = chosen.filter(site => plant.sites[site].avoid)
  if not last_resorts.is_empty() {
    names = name_list(last_resorts.map(site => plant.sites[site].name))
    lines.add("Chosen as a last resort: {names}.\n")
  }

  lines
}

pub fn plan_section(
  plant: Plant,
  chosen: [Int],
  total_cost: Money,
  columns: [(Str, Align)],
  rows: [List<Text>],
) -> Text {
  require rows.size == chosen.size

  section(
    "Plan: {chosen.size.with_noun("detector", "detectors")}, total cost {money(total_cost)}",
    [("Site", :left), ("Column", :right), ("Row", :right), ("Cost", :right)] + columns,
    List.filled_by(chosen.size, at => {
      site = plant.sites[chosen[at]]
      ["{site.name}", "{site.cell.column}", "{site.cell.row}", money(site.cost)] + rows[at]
    }),
  )
}

// Each row has the leak's slowest alarm, and the name of the site or the wind that it belongs to.
pub fn covered_section(plant: Plant, covered: [Int], last_title: Str, rows: [(Int, Name)]) -> Text {
  leak_section(
    "Covered leaks: {covered.size} of {plant.leaks.size}",
    plant,
    covered,
    [("Slowest alarm", :right), (last_title, :left)],
    rows.map(((second, name)) => ["{second} s", "{name}"]),
  )
}

pub fn leak_section(
  heading: Str,
  plant: Plant,
  leaks: [Int],
  columns: [(Str, Align)],
  rows: [List<Text>],
) -> Text {
  require rows.size == leaks.size

  section(
    heading,
    [("Leak", :left), ("Deadline", :right)] + columns,
    List.filled_by(leaks.size, at => {
      leak = plant.leaks[leaks[at]]
      ["{leak.name}", "{plant.deadline_of(leak)} s"] + rows[at]
    }),
  )
}

// The latest, over these runs, of the first alarm at any of the sites.
pub fn slowest_alarm(runs: [Run], sites: [Int], leak: Int) -> Int {
  runs.map(run => first_alarm(run, sites, leak)).max() else panic("a wind has a run")
}

// This is called for every run of every covered leak, so it builds no list.
fn first_alarm(run: Run, sites: [Int], leak: Int) -> Int {
  var first: Int? = none
  for site in sites {
    second = run.alarm_second(site, leak) else continue
    first = min(second, first else second)
  }

  first else panic("a covered leak is detected in every run")
}

pub fn money(amount: Money) -> Text { amount.text().with_commas() }

pub fn name_list(names: [Name]) -> Text { names.map(name => as_listed(name)).join(", ") }

// A name that could be read as two names, or as a quoted one, goes in quotes.
fn as_listed(name: Str) -> Text {
  if name.has(',') or name.starts_with(`"`) { `"` + name.replace(`"`, `""`) + `"` } else { name }
}

// A heading, and below it an indented table if there are any rows.
fn section(heading: Str, columns: [(Str, Align)], rows: [List<Text>]) -> Text {
  var text = "{heading}\n"
  if rows.is_empty() { return text }

  var cells: List<List<Text>> = [columns.map(((title, _)) => "{title}")]
  cells.extend(rows)
  for line in unicode.format_table(cells, columns.map(((_, align)) => align)).lines() {
    text.add("  {line}\n")
  }

  text
}
