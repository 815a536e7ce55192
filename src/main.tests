// Tests of the command: its input, its options and its exit codes. They run the real main on a
// simulated machine, as do those in cases/, which have whole plants and their reports by subject.
import server/scenarios { CommandResult, run_command, start_command }
import ./cases/plant_file { PlantFile, leak, site, west }
import ./samples { rose_json, yard, yard_json, yard_wind }

pub const yard_report = """
  Simulated 100 runs with seed 1.

  Plan: 1 detector, total cost 1,250.50
    Site  Column  Row      Cost  Catches
    east      15    4  1,250.50  valve

  Covered leaks: 1 of 1
    Leak   Deadline  Slowest alarm  At site
    valve      30 s           10 s  east

  Leaks that no site can catch in every run: 0

  """

fn with_tool(scene: fn()) {
  scenarios.run(main, autostart: false, files: [("yard.json", yard_json)], scene)
}

pub fn expect_report(plant_json: Str, options: Str, exit_code: u8, report: Str) {
  scenarios.run(main, autostart: false, files: [("plant.json", plant_json)], () => {
    expect run_command("plant.json {options}") == CommandResult { exit_code, stdout: report }
  })
}

pub fn expect_refusal(plant_json: Str, message: Str) {
  with_tool(() => {
    expect run_command("", input: plant_json)
      == CommandResult { exit_code: 2, stderr: "leakplan: {message}\n" }
  })
}

test "a plant is read from a file or from standard input" with scenarios {
  with_tool(() => {
    expected = CommandResult { stdout: yard_report }
    expect run_command("yard.json") == expected
    expect run_command("", input: yard_json) == expected
  })
}

test "the same seed prints the same plan, and another seed has other winds" with scenarios {
  gusty = yard_json.replace(`"wander_degrees": 0`, `"wander_degrees": 90`)
  with_tool(() => {
    first = run_command("--seed 5", input: gusty)
    expect first.stdout.starts_with("Simulated 100 runs with seed 5.\n")
    expect run_command("--seed 5", input: gusty) == first
    expect run_command("--seed 6", input: gusty).stdout.lines()[1..] != first.stdout.lines()[1..]
  })
}

test "a plant with no leaks needs no detectors, and the exit code is 0" with scenarios {
  with_tool(() => {
    result = run_command("--runs 3", input: plant.to_json(Plant { ..yard(), leaks: [] }, yard_wind))
    expect result.exit_code == 0 and result.stdout.contains("Plan: 0 detectors, total cost 0.00\n")
  })
}

test "a leak that no site can catch is listed, and the exit code is 1" with scenarios {
  with_tool(() => {
    result = run_command("--runs 3", input: yard_json.replace("270", "0"))
    expect result.exit_code == 1 and result.stderr == ""
    expect result.stdout.ends_with("  valve      30 s     0/3 runs      0/3 runs  none\n")
  })
}

test "one leak that can't be caught makes the exit code 1, though another is covered"
    with scenarios {
  downwind = `{ "name": "drain", "cell": { "column": 19, "row": 0 }, "rate_g_per_s": 1 },`
  with_tool(() => {
    result =
      run_command("--runs 3", input: yard_json.replace(`"leaks": [`, `"leaks": [` + downwind))
    expect result.exit_code == 1 and result.stdout.contains("Covered leaks: 1 of 2\n")
  })
}

test "with a rose, the exit code says whether each leak is covered in every wind" with scenarios {
  with_tool(() => {
    covered = run_command("--runs 3", input: rose_json)
    expect covered.exit_code == 0 and covered.stdout.contains("Covered leaks: 1 of 1\n")

    northerly = rose_json.replace(`"from_degrees": 90`, `"from_degrees": 0`)
    partly = run_command("--runs 3", input: northerly)
    expect partly.exit_code == 1
    expect partly.stdout.ends_with("  valve      30 s       70.00%        70.00%  land\n")
  })
}

test "a wrong option exits with 2" with scenarios {
  with_tool(() => {
    option = each("--runs 0", "--runs many", "--seed -1", "--budget 5")
    result = run_command("yard.json {option}")
    expect result.exit_code == 2 and result.stdout == ""
    expect result.stderr.contains(option.cut(' ').0)
  })
}

test "bad input exits with 2, and prints no plan" with scenarios {
  with_tool(() => {
    expect run_command("x")
      == CommandResult { exit_code: 2, stderr: "leakplan: \"x\": no such file or folder\n" }
    expect run_command("", input: yard_json.replace("west", "east"))
      == CommandResult { exit_code: 2, stderr: "leakplan: two sites are named \"east\"\n" }
  })
}

test "a leak's deadline of null exits with 2, and the message names the field" with scenarios {
  plant = PlantFile {
    wind: west,
    leaks: [leak("pump", 10, 20), leak("valve", 12, 20, deadline_s: 99)],
    sites: [site("post", 16, 20, cost: 400)],
  }

  expect_refusal(plant.json().replace("99", "null"), `"leaks[1].deadline_s": is null`)
}

test "a plant with neither wind nor winds exits with 2" with scenarios {
  plant = PlantFile { leaks: [leak("pump", 20, 20)], sites: [site("east wall", 28, 20, cost: 900)] }
  expect_refusal(plant.json(), "exactly one of wind and winds is needed")
}

test "a report that can't be written exits with 3" with scenarios {
  with_tool(() => {
    process = start_command("yard.json")
    process.close_output()
    expect process.wait_for_exit(1m) == 3
  })
}
