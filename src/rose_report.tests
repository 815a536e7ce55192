import ./rose_model { Model }
import ./samples { run_with, wind_with, yard, yard_with_leaks }

pub fn report_for(plant: Plant, year: Year) -> Text {
  render(plant, year, 7, rose_plan.make_rose_plan(plant, year))
}

test "alarms in an uncatchable wind count in the percentages, but make no site needed" {
  plant = yard_with_leaks(["valve", "pump"])
  calm = [run_with([(0, 0, 9), (1, 1, 2)]), run_with([(0, 0, 20), (1, 0, 4), (1, 1, 2)])]
  gale = [run_with([(0, 0, 9), (0, 1, 1)]), run_with([(0, 0, 3)])]
  year = Year { run_count: 2, winds: [wind_with("calm", 60, calm), wind_with("gale", 10.01, gale)] }

  expect report_for(plant, year) == """
    Simulated 2 runs per wind with seed 7.
    Winds: 2, making up 70.01% of the year.

    Plan: 2 detectors, total cost 1,350.50
      Site  Column  Row      Cost  Cost so far  Detected so far  Needed for
      west       0    4    100.00       100.00           37.50%  valve
      east      15    4  1,250.50     1,350.50           67.50%  pump

    Covered leaks: 1 of 2
      Leak   Deadline  Slowest alarm  In wind
      valve      30 s            9 s  calm

    Leaks that can't be caught in every wind: 1
      Leak  Deadline  By the plan  By all sites  Uncatchable in
      pump      30 s       65.00%        65.00%  gale

    """
}

test "with no leaks, each table has only its heading" {
  year = Year { run_count: 1, winds: [wind_with("calm", 0.01, [run_with([])])] }
  expect report_for(Plant { ..yard(), leaks: [] }, year) == """
    Simulated 1 run per wind with seed 7.
    Winds: 1, making up 0.01% of the year.

    Plan: 0 detectors, total cost 0.00

    Covered leaks: 0 of 0

    Leaks that can't be caught in every wind: 0

    """
}

fn shown(hundredths: Int) -> Text { "{hundredths / 100}.{(hundredths % 100).zero_pad(2)}%" }

fn model_mark_lines(model: Model, chosen: [Int]) -> List<Text> {
  if model.avoided.is_empty() { return [] }
  counted = "Sites to avoid: {model.avoided.size} of {model.prices.size}."
  names = chosen.filter(site => model.avoided.has(site)).map(site => "S{site}")
  if names.is_empty() { return [counted] }
  [counted, "Chosen as a last resort: {names.join(", ")}."]
}

fn model_site_rows(model: Model, chosen: [Int]) -> List<Text> {
  List.filled_by(chosen.size, at => {
    site = chosen[at]
    spent = chosen[..at + 1].sum(each => model.prices[each])
    mean = shown(model.mean_hundredths(chosen[..at + 1], model.leaks()))
    names = model.needing(chosen, site).map(leak => "L{leak}").join(", ")
    "S{site} {10 + site} {site} {model.prices[site]}.00 {spent}.00 {mean} {names}"
  })
}

fn model_covered_row(model: Model, chosen: [Int], leak: Int) -> Text {
  var slowest = 0, worst = 0
  for wind in model.winds() {
    for run in model.runs() {
      first =
        chosen.filter_map(site => model.records[wind].seconds.get((run, site, leak))).sorted()[0]
      if first > slowest {
        slowest = first
        worst = wind
      }
    }
  }

  "L{leak} {40 + leak} s {slowest} s W{worst}"
}

fn model_uncatchable_row(model: Model, chosen: [Int], leak: Int) -> Text {
  by_plan = shown(model.mean_hundredths(chosen, [leak]))
  by_all = shown(model.mean_hundredths(model.sites(), [leak]))
  winds = model.uncatchable_winds(leak).map(wind => "W{wind}").join(", ")
  "L{leak} {40 + leak} s {by_plan} {by_all} {winds}"
}

test "the rows and counts of a rose's report match a simple model" (seed: u64) {
  model = Model.drawn(seed, has_marks: each(false, true))
  chosen = model.choice()
  covered = model.leaks().filter(leak => model.covered_winds(chosen, leak) == model.winds())
  others = model.leaks().filter(leak => not covered.has(leak))
  lines = report_for(model.plant(), model.year()).lines().map(line => line.words().list().join(" "))
  expect lines.filter(line => line.bytes is ['L' | 'S', '0'..='9', ..])
    == model_site_rows(model, chosen)
      + covered.map(leak => model_covered_row(model, chosen, leak))
      + others.map(leak => model_uncatchable_row(model, chosen, leak))

  listed = shown(model.hundredths.sum())
  detectors = chosen.size.with_noun("detector", "detectors")
  expect lines.has("Winds: {model.hundredths.size}, making up {listed} of the year.")
  marks = model_mark_lines(model, chosen)
  expect lines[2..=2 + marks.size] == marks + [""]
  expect lines.has("Plan: {detectors}, total cost {chosen.sum(site => model.prices[site])}.00")
  expect lines.has("Covered leaks: {covered.size} of {model.leak_count}")
  expect lines.has("Leaks that can't be caught in every wind: {others.size}")
}
