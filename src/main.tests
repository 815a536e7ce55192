// These tests run the real main on a simulated machine.
import json
import server/scenarios { CommandResult, run_command, start_command }
import ./samples { rose_json, yard, yard_json }

pub const yard_report = """
  Simulated 100 runs with seed 1.

  Plan: 1 detector, total cost 1,250.50
    Site  Column  Row      Cost  Catches
    east      15    4  1,250.50  valve

  Covered leaks: 1 of 1
    Leak   Deadline  Slowest alarm  At site
    valve      30 s           10 s  east

  Leaks that no site can catch in every run: 0

  """

fn with_tool(scene: fn()) {
  scenarios.run(main, autostart: false, files: [("yard.json", yard_json)], scene)
}

pub fn expect_report(plant_json: Str, options: Str, exit_code: u8, report: Str) {
  scenarios.run(main, autostart: false, files: [("plant.json", plant_json)], () => {
    expect run_command("plant.json {options}") == CommandResult { exit_code, stdout: report }
  })
}

pub fn expect_refusal(plant_json: Str, message: Str) {
  with_tool(() => {
    expect run_command("", input: plant_json)
      == CommandResult { exit_code: 2, stderr: "leakplan: {message}\n" }
  })
}

test "a plant is read from a file or from standard input" with scenarios {
  with_tool(() => {
    expected = CommandResult { stdout: yard_report }
    expect run_command("yard.json") == expected
    expect run_command("", input: yard_json) == expected
  })
}

test "bad input exits with 2, and prints no plan" with scenarios {
  with_tool(() => {
    expect run_command("x")
      == CommandResult { exit_code: 2, stderr: "leakplan: \"x\": no such file or folder\n" }
    expect run_command("", input: yard_json.replace("west", "east"))
      == CommandResult { exit_code: 2, stderr: "leakplan: two sites are named \"east\"\n" }
  })
}

test "a leak that no site can catch is listed, and the exit code is 1" with scenarios {
  with_tool(() => {
    result = run_command("--runs 3", input: yard_json.replace("270", "0"))
    expect result.exit_code == 1 and result.stderr == ""
    expect result.stdout.ends_with("  valve      30 s     0/3 runs      0/3 runs  none\n")
  })
}

test "one leak that can't be caught makes the exit code 1, though another is covered"
    with scenarios {
  downwind = `{ "name": "drain", "cell": { "column": 19, "row": 0 }, "rate_g_per_s": 1 },`
  with_tool(() => {
    result =
      run_command("--runs 3", input: yard_json.replace(`"leaks": [`, `"leaks": [` + downwind))
    expect result.exit_code == 1 and result.stdout.contains("Covered leaks: 1 of 2\n")
  })
}

test "a plant with no leaks needs no detectors, and the exit code is 0" with scenarios {
  with_tool(() => {
    result = run_command("--runs 3", input: json.encode(plant.Plant { ..yard(), leaks: [] }))
    expect result.exit_code == 0 and result.stdout.contains("Plan: 0 detectors, total cost 0.00\n")
  })
}

test "the same seed prints the same plan, and another seed has other winds" with scenarios {
  gusty = yard_json.replace(`"wander_degrees": 0`, `"wander_degrees": 90`)
  with_tool(() => {
    first = run_command("--seed 5", input: gusty)
    expect first.stdout.starts_with("Simulated 100 runs with seed 5.\n")
    expect run_command("--seed 5", input: gusty) == first
    expect run_command("--seed 6", input: gusty).stdout.lines()[1..] != first.stdout.lines()[1..]
  })
}

test "a wrong option exits with 2" with scenarios {
  with_tool(() => {
    option = each("--runs 0", "--runs many", "--seed -1", "--budget 5")
    result = run_command("yard.json {option}")
    expect result.exit_code == 2 and result.stdout == ""
    expect result.stderr.contains(option.cut(' ').0)
  })
}

test "a report that can't be written exits with 3" with scenarios {
  with_tool(() => {
    process = start_command("yard.json")
    process.close_output()
    expect process.wait_for_exit(1m) == 3
  })
}

test "with a rose, the exit code says whether each leak is covered in every wind" with scenarios {
  with_tool(() => {
    covered = run_command("--runs 3", input: rose_json)
    expect covered.exit_code == 0 and covered.stdout.contains("Covered leaks: 1 of 1\n")

    northerly = rose_json.replace(`"from_degrees": 90`, `"from_degrees": 0`)
    partly = run_command("--runs 3", input: northerly)
    expect partly.exit_code == 1
    expect partly.stdout.ends_with("  valve      30 s       70.00%        70.00%  land\n")
  })
}

test "a leak's deadline of null exits with 2, and the message names the field" with scenarios {
  described = """
    \{
      "grid": \{ "columns": 40, "rows": 40, "cell_m": 2 },
      "wind": \{ "from_degrees": 270, "speed_m_per_s": 3, "wander_degrees": 0 },
      "alarm_mg_per_m3": 25,
      "deadline_s": 30,
      "leaks": [
        \{ "name": "pump", "cell": \{ "column": 10, "row": 20 }, "rate_g_per_s": 20 },
        \{ "name": "valve", "cell": \{ "column": 12, "row": 20 }, "rate_g_per_s": 20,
          "deadline_s": null }
      ],
      "sites": [
        \{ "name": "post", "cell": \{ "column": 16, "row": 20 }, "cost": 400 }
      ]
    }
    """
  with_tool(() => {
    expect run_command("", input: described)
      == CommandResult { exit_code: 2, stderr: "leakplan: \"leaks[1].deadline_s\": is null\n" }
  })
}

test "a name in a list is quoted if it holds a comma or starts with a quote" with scenarios {
  described = """
    \{
      "grid": \{ "columns": 40, "rows": 40, "cell_m": 2 },
      "wind": \{ "from_degrees": 270, "speed_m_per_s": 3, "wander_degrees": 0 },
      "alarm_mg_per_m3": 25,
      "deadline_s": 30,
      "leaks": [
        \{ "name": "tank A, inlet", "cell": \{ "column": 10, "row": 10 }, "rate_g_per_s": 20 },
        \{ "name": "outlet", "cell": \{ "column": 11, "row": 10 }, "rate_g_per_s": 20 },
        \{ "name": "2\\" flange", "cell": \{ "column": 12, "row": 10 }, "rate_g_per_s": 20 },
        \{ "name": "\\"old\\" pump", "cell": \{ "column": 13, "row": 10 }, "rate_g_per_s": 20 },
        \{ "name": "drain, 1\\" line", "cell": \{ "column": 10, "row": 30 }, "rate_g_per_s": 20 }
      ],
      "sites": [
        \{ "name": "post, east", "cell": \{ "column": 16, "row": 10 }, "cost": 400 },
        \{ "name": "rack, level 2", "cell": \{ "column": 14, "row": 30 }, "cost": 900,
          "avoid": true }
      ]
    }
    """
  expect_report(described, "--runs 5", 0, """
    Simulated 5 runs with seed 1.
    Sites to avoid: 1 of 2.
    Chosen as a last resort: "rack, level 2".

    Plan: 2 detectors, total cost 1,300.00
      Site           Column  Row    Cost  Catches
      post, east         16   10  400.00  "tank A, inlet", outlet, 2" flange, \"\"\"old"" pump"
      rack, level 2      14   30  900.00  "drain, 1"" line"

    Covered leaks: 5 of 5
      Leak            Deadline  Slowest alarm  At site
      tank A, inlet       30 s            4 s  post, east
      outlet              30 s            3 s  post, east
      2" flange           30 s            3 s  post, east
      "old" pump          30 s            2 s  post, east
      drain, 1" line      30 s            3 s  rack, level 2

    Leaks that no site can catch in every run: 0

    """)
}

test "names are quoted in a rose's lists too" with scenarios {
  described = """
    \{
      "grid": \{ "columns": 40, "rows": 40, "cell_m": 2 },
      "winds": [
        \{ "name": "west, day", "percent": 50,
          "from_degrees": 270, "speed_m_per_s": 3, "wander_degrees": 0 },
        \{ "name": "east, night", "percent": 30,
          "from_degrees": 90, "speed_m_per_s": 2, "wander_degrees": 0 },
        \{ "name": "north", "percent": 10,
          "from_degrees": 0, "speed_m_per_s": 3, "wander_degrees": 0 }
      ],
      "alarm_mg_per_m3": 25,
      "deadline_s": 30,
      "leaks": [
        \{ "name": "tank A, inlet", "cell": \{ "column": 20, "row": 20 }, "rate_g_per_s": 20 },
        \{ "name": "outlet", "cell": \{ "column": 22, "row": 20 }, "rate_g_per_s": 20 }
      ],
      "sites": [
        \{ "name": "post, east", "cell": \{ "column": 26, "row": 20 }, "cost": 400 }
      ]
    }
    """
  expect_report(described, "--runs 5", 1, """
    Simulated 5 runs per wind with seed 1.
    Winds: 3, making up 90.00% of the year.

    Plan: 1 detector, total cost 400.00
      Site        Column  Row    Cost  Cost so far  Detected so far  Needed for
      post, east      26   20  400.00       400.00           50.00%  "tank A, inlet", outlet

    Covered leaks: 0 of 2

    Leaks that can't be caught in every wind: 2
      Leak           Deadline  By the plan  By all sites  Uncatchable in
      tank A, inlet      30 s       50.00%        50.00%  "east, night", north
      outlet             30 s       50.00%        50.00%  "east, night", north

    """)
}

test "a site just upwind of a leak catches it, even in a strong wind" with scenarios {
  described = """
    \{
      "grid": \{ "columns": 40, "rows": 40, "cell_m": 1 },
      "wind": \{ "from_degrees": 270, "speed_m_per_s": 15, "wander_degrees": 0 },
      "alarm_mg_per_m3": 25,
      "deadline_s": 30,
      "leaks": [
        \{ "name": "pump", "cell": \{ "column": 10, "row": 10 }, "rate_g_per_s": 40 }
      ],
      "sites": [
        \{ "name": "upwind post", "cell": \{ "column": 9, "row": 10 }, "cost": 100 },
        \{ "name": "downwind post", "cell": \{ "column": 15, "row": 10 }, "cost": 500 }
      ]
    }
    """
  expect_report(described, "--runs 5", 0, """
    Simulated 5 runs with seed 1.

    Plan: 1 detector, total cost 100.00
      Site         Column  Row    Cost  Catches
      upwind post       9   10  100.00  pump

    Covered leaks: 1 of 1
      Leak  Deadline  Slowest alarm  At site
      pump      30 s            1 s  upwind post

    Leaks that no site can catch in every run: 0

    """)
}
