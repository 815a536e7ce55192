import ./plant { Leak }
import ./samples { run_with, yard }

fn report_for(plant: Plant, runs: [Run]) -> Text {
  render(plant, runs, 7, plan.make_plan(plant, runs))
}

fn yard_with_leaks(names: [plant.Name]) -> Plant {
  Plant { ..yard(), leaks: names.map(name => Leak { ..yard().leaks[0], name }) }
}

test "a covered leak shows the chosen site whose slowest alarm is soonest" {
  var site = yard_with_leaks(["valve", "pump", "tank"])
  site.leaks[2].deadline_s = 120
  runs = [
    run_with([(0, 0, 3), (1, 0, 2), (1, 1, 8), (2, 1, 100)]),
    run_with([(0, 0, 4), (1, 0, 20), (1, 1, 9), (2, 1, 60), (2, 0, 1)]),
  ]
  expect report_for(site, runs) == """
    Simulated 2 runs with seed 7.

    Plan: 2 detectors, total cost 1,350.50
      Site  Column  Row      Cost  Catches
      west       0    4    100.00  valve, pump
      east      15    4  1,250.50  pump, tank

    Covered leaks: 3 of 3
      Leak   Deadline  Slowest alarm  At site
      valve      30 s            4 s  west
      pump       30 s            9 s  east
      tank      120 s          100 s  east

    Leaks that no site can catch in every run: 0

    """
}

test "a leak that can't be caught shows how many runs it was detected in" {
  runs = [
    run_with([(0, 0, 3), (1, 0, 5)]),
    run_with([(0, 0, 3), (1, 1, 5)]),
    run_with([(0, 0, 3), (1, 1, 5)]),
  ]
  expect report_for(yard_with_leaks(["valve", "pump", "tank"]), runs) == """
    Simulated 3 runs with seed 7.

    Plan: 1 detector, total cost 100.00
      Site  Column  Row    Cost  Catches
      west       0    4  100.00  valve

    Covered leaks: 1 of 3
      Leak   Deadline  Slowest alarm  At site
      valve      30 s            3 s  west

    Leaks that no site can catch in every run: 2
      Leak  Deadline  By the plan  By all sites  By the best site
      pump      30 s     1/3 runs      3/3 runs  2/3 runs at east
      tank      30 s     0/3 runs      0/3 runs  none

    """
}

test "with no sites, the plan is empty and every leak is listed" {
  expect report_for(Plant { ..yard(), sites: [] }, [run_with([])]) == """
    Simulated 1 run with seed 7.

    Plan: 0 detectors, total cost 0.00

    Covered leaks: 0 of 1

    Leaks that no site can catch in every run: 1
      Leak   Deadline  By the plan  By all sites  By the best site
      valve      30 s     0/1 runs      0/1 runs  none

    """
}
