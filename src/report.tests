import random
import ./made_up { Record, numbered_plant, numbers }
import ./samples { run_with, yard, yard_avoiding, yard_with_leaks }

pub fn report_for(plant: Plant, runs: [Run]) -> Text {
  render(plant, runs, 7, plan.make_plan(plant, runs))
}

test "a covered leak shows the chosen site whose slowest alarm is soonest" {
  var site = yard_with_leaks(["valve", "pump", "tank"])
  site.leaks[2].deadline_s = 120
  runs = [
    run_with([(0, 0, 3), (0, 1, 2), (1, 1, 8), (1, 2, 100)]),
    run_with([(0, 0, 4), (0, 1, 20), (1, 1, 9), (1, 2, 60), (0, 2, 1)]),
  ]
  expect report_for(site, runs) == """
    Simulated 2 runs with seed 7.

    Plan: 2 detectors, total cost 1,350.50
      Site  Column  Row      Cost  Catches
      west       0    4    100.00  valve, pump
      east      15    4  1,250.50  pump, tank

    Covered leaks: 3 of 3
      Leak   Deadline  Slowest alarm  At site
      valve      30 s            4 s  west
      pump       30 s            9 s  east
      tank      120 s          100 s  east

    Leaks that no site can catch in every run: 0

    """
}

test "a leak that can't be caught shows how many runs it was detected in" {
  runs = [
    run_with([(0, 0, 3), (0, 1, 5)]),
    run_with([(0, 0, 3), (1, 1, 5)]),
    run_with([(0, 0, 3), (1, 1, 5)]),
  ]
  expect report_for(yard_with_leaks(["valve", "pump", "tank"]), runs) == """
    Simulated 3 runs with seed 7.

    Plan: 1 detector, total cost 100.00
      Site  Column  Row    Cost  Catches
      west       0    4  100.00  valve

    Covered leaks: 1 of 3
      Leak   Deadline  Slowest alarm  At site
      valve      30 s            3 s  west

    Leaks that no site can catch in every run: 2
      Leak  Deadline  By the plan  By all sites  By the best site
      pump      30 s     1/3 runs      3/3 runs  2/3 runs at east
      tank      30 s     0/3 runs      0/3 runs  none

    """
}

test "the opening lines count the sites to avoid, if there are any" {
  expect report_for(yard(), [run_with([])]).starts_with("Simulated 1 run with seed 7.\n\nPlan")
  expect report_for(yard_avoiding(each(0, 1)), [run_with([])])
    .starts_with("Simulated 1 run with seed 7.\nSites to avoid: 1 of 2.\n\nPlan")
}

test "with no sites, the plan is empty and every leak is listed" {
  expect report_for(Plant { ..yard(), sites: [] }, [run_with([])]) == """
    Simulated 1 run with seed 7.

    Plan: 0 detectors, total cost 0.00

    Covered leaks: 0 of 1

    Leaks that no site can catch in every run: 1
      Leak   Deadline  By the plan  By all sites  By the best site
      valve      30 s     0/1 runs      0/1 runs  none

    """
}

const model_leaks = 6
const model_sites = 4

// Three runs, with odds that make leaks of every kind common.
fn drawn_record(seed: u64) -> Record {
  var rng = random.new(seed)
  Record.drawn(edit rng, [0, 10, 50, 70, 85], 3, model_sites, model_leaks)
}

fn model_plant(avoided: [Int] = []) -> Plant {
  numbered_plant(numbers(model_sites).map(site => 9 - site), avoided, model_leaks)
}

// The rows of the three tables, with one space between their words.
fn model_rows(record: Record, chosen: [Int]) -> List<Text> {
  leaks = numbers(model_leaks)
  var site_rows = List<Text>(), covered_rows = List<Text>(), uncatchable_rows = List<Text>()
  for site in chosen {
    caught = leaks.filter(leak => record.hits([site], leak) == 3).map(leak => "L{leak}")
    site_rows.push("S{site} {10 + site} {site} {9 - site}.00 {caught.join(", ")}")
  }

  for leak in leaks {
    var soonest: (Int, Int)? = none
    for site in chosen {
      if record.hits([site], leak) < 3 { continue }
      slowest = numbers(3).filter_map(run => record.seconds.get((run, site, leak))).sorted()[2]
      if soonest is none or slowest < (soonest?.0 else 0) { soonest = (slowest, site) }
    }

    if soonest is some((second, site)) {
      covered_rows.push("L{leak} {40 + leak} s {second} s S{site}")
      continue
    }

    var most = 0, best = "none"
    for site in 0..model_sites {
      count = record.hits([site], leak)
      if count > most {
        most = count
        best = "{count}/3 runs at S{site}"
      }
    }

    shares = "{record.hits(chosen, leak)}/3 runs {record.hits([0, 1, 2, 3], leak)}/3 runs"
    uncatchable_rows.push("L{leak} {40 + leak} s {shares} {best}")
  }

  site_rows + covered_rows + uncatchable_rows
}

test "the report's rows and counts match a simple model" (seed: u64) {
  record = drawn_record(seed)
  chosen = plan.make_plan(model_plant(), record.runs()).sites
  lines =
    report_for(model_plant(), record.runs()).lines().map(line => line.words().list().join(" "))
  rows = lines.filter(line => line.bytes is ['L' | 'S', '0'..='9', ..])
  expect rows == model_rows(record, chosen)

  lost = numbers(model_leaks)
    .count(leak => numbers(model_sites).all(site => record.hits([site], leak) < 3))
  detectors = chosen.size.with_noun("detector", "detectors")
  expect lines.has("Plan: {detectors}, total cost {chosen.sum(site => 9 - site)}.00")
  expect lines.has("Covered leaks: {model_leaks - lost} of {model_leaks}")
  expect lines.has("Leaks that no site can catch in every run: {lost}")
}

test "the opening lines name just the marked sites that are in the plan, in its order" (
  seed: u64,
  marks: [Bool; model_sites],
) {
  marked = model_plant(avoided: numbers(model_sites).filter(site => marks[site]))
  runs = drawn_record(seed).runs()
  names = plan.make_plan(marked, runs).sites.filter(site => marks[site]).map(site => "S{site}")

  var opening = "Simulated 3 runs with seed 7.\n"
  if marks.has(true) {
    opening.add("Sites to avoid: {marks.count(avoid => avoid)} of 4.\n")
  }

  if not names.is_empty() {
    opening.add("Chosen as a last resort: {names.join(", ")}.\n")
  }

  expect report_for(marked, runs).cut_text("\nPlan: ").0 == opening
}
