// These tests run the real main on a simulated machine.
import server/scenarios { CommandResult, run_command }
import ../samples { random_garden }
import ./printed { json_of, read_back }

const example: [u8] = embed "../../examples/garden.json"
const example_plan: [u8] = embed "../../examples/plan.txt"

fn with_tool(scene: fn()) {
  scenarios.run(main, autostart: false, files: [("garden.json", example.utf8_lossy())], scene)
}

// Expects the example to be refused with this message, once `from` is replaced by `to` in it.
fn expect_refusal(from: Str, to: Str, message: Str) {
  expect run_command("", input: example.utf8_lossy().replace(from, to))
    == CommandResult { exit_code: 1, stderr: "sow: {message}\n" }
}

test "the example is read from a file or from standard input" with scenarios {
  expected = CommandResult { stdout: example_plan.utf8_lossy() }
  with_tool(() => {
    expect run_command("garden.json") == expected
    expect run_command("", input: example.utf8_lossy()) == expected
  })
}

test "what's printed reads back as the library's plan, whole" (seed: Int) with scenarios {
  garden = random_garden(seed)
  with_tool(() => {
    run = run_command("--effort 0", input: json_of(garden))
    expect run.exit_code == 0 and run.stderr == ""
    expect read_back(garden, run.stdout) == sowing.plan(garden, 0)
  })
}

test "the plan says so if the effort ran out" with scenarios {
  // These three corns can all be parted, but not by moving one at a time.
  crowded = example.utf8_lossy()
    .replace(`"Luffa",`, `"Hopi Blue", "relatives": ["Golden Bantam", "Painted Mountain"],`)
    .replace(
      `900, "last_flower": 1400, "ripe_seed": 1900`,
      `550, "last_flower": 690, "ripe_seed": 1150`,
    )
  with_tool(() => {
    hurried = run_command("--effort 0", input: crowded).stdout
    expect hurried.contains("crowded by other") and hurried.contains("The search stopped early")
    thorough = run_command("", input: crowded).stdout
    expect not thorough.contains("crowded by other") and not thorough.contains("stopped early")
  })
}

test "a missing file and a wrong option exit with 2" with scenarios {
  with_tool(() => {
    expect run_command("x")
      == CommandResult { exit_code: 2, stderr: "sow: \"x\": no such file or folder\n" }
    expect run_command("--wrong").exit_code == 2
  })
}

test "a value that's wrong by itself is refused, with its place" with scenarios {
  with_tool(() => {
    expect_refusal(`"gap_days": 7`, `"gap_days": 7.5`, `"gap_days": must be a whole number`)
    expect_refusal(`"gap_days": 7`, `"gap_days": -1`, `"gap_days": must not be negative`)
    expect_refusal(`"gap_days": 7,`, "", `"gap_days": is needed`)
    expect_refusal(`"away"`, `"holidays"`, "line 11: the name at column 3 isn't allowed here")
    expect_refusal("2027-06-13", "2027-05-13", `"away[0]": must not end before it begins`)
    expect_refusal("2027-06-30", "2027-06-31", `"warmth[1].to": must be a date, such as 2026-01-02`)
    expect_refusal("10.5", "-1", `"warmth[1].per_day": must not be negative`)
    expect_refusal("480", "0", `"varieties[1].first_flower": must be more than 0`)
    expect_refusal(
      "620",
      "470",
      `"varieties[1]": must not need less for last_flower or ripe_seed than for first_flower`,
    )
    expect_refusal("Luffa", " ", `"varieties[4].name": must not be blank`)
    expect_refusal("Luffa", "\u{ad}", `"varieties[4].name": must not be blank`)
  })
}

test "a relative or some warmth is never dropped in reading" with scenarios {
  listed = `"relatives": ["Delicata"]`
  with_tool(() => {
    expect_refusal(listed, `"relatives": null`, `"varieties[2].relatives": is null`)
    expect_refusal(listed, listed + `, "relatives": []`, `"varieties[2].relatives": appears twice`)
    expect_refusal(
      listed,
      `"relative": ["Delicata"]`,
      `"varieties[2]": line 17: relative isn't allowed here. Did you mean relatives?`,
    )
    expect_refusal(
      "10.5",
      "10.505",
      `"warmth[1].per_day": must have at most 2 digits after the point`,
    )
  })
}

test "values that don't fit together are refused" with scenarios {
  with_tool(() => {
    expect_refusal("2027-08-31", "2027-07-31", "no warmth is given for 2027-08-01")
    expect_refusal("2027-08-31", "2027-09-01", "warmth is given more than once for 2027-09-01")
    expect_refusal(
      "2027-04-30",
      "2026-04-30",
      "autumn_frost is more than a year after spring_frost",
    )
    expect_refusal(
      "2027-04-30",
      "2027-10-14",
      "there must be at least one day after spring_frost and before autumn_frost",
    )
    expect_refusal("Luffa", "Delicata", `more than one variety is named "Delicata"`)
    expect_refusal(
      `["Delicata"]`,
      `["Delicate"]`,
      `"Zucchini" has the relative "Delicate", but no variety has that name`,
    )
  })
}

test "a damaged file gets a report or a refusal, and never a panic" (position: u16, byte: u8?) {
  var source = copy example
  at = Int(position) % source.size
  if byte is some(changed) { source[at] = changed } else { source.truncate(at) }
  _ = report_for(source, 1) catch _ { return }
}
