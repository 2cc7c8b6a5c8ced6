// These tests run the real main on a simulated machine. Those here are about the command itself,
// and those in cases/ use the same helpers for the store's rules, with a file for each topic.
import json
import server/scenarios { CommandResult, run_command, start_command }
import ./events { Event }
import ./helpers {
  box, holding_policy, inspection, new_policy, order_of_hats, purchase, request, scan, store_policy,
}
import ./policy { Policy }

pub fn with_tool(scene: fn()) {
  scenarios.run(
    main,
    autostart: false,
    files: [
      ("policy", json.encode(store_policy())),
      ("holding", json.encode(holding_policy())),
      ("bad", "\{}"),
      ("empty", ""),
    ],
    scene,
  )
}

pub fn lines_of(entries: [Event]) -> Text {
  entries.map(event => "{json.encode(event)}\n").join("")
}

// A log that begins with `purchase`.
pub fn log_of(entries: [Event]) -> Text { lines_of([purchase()]) + lines_of(entries) }

// Runs a log under the policy that holds goods for 14 days.
pub fn run_holding(today: Str, entries: [Event]) -> CommandResult {
  run_command("holding --today {today}", input: lines_of(entries))
}

// The rows of one section of a report, with a bar between columns.
pub fn rows_of(ran: CommandResult, title: Str) -> List<Text> {
  expect ran.exit_code == 0
  (_, some(rest)) = ran.stdout.cut_text("\n{title}\n") else return []
  rest.cut_text("\n\n").0.lines().map(row => {
    row.split_text("  ").filter(cell => not cell.is_empty()).map(cell => cell.trim()).join(" | ")
  })
}

pub fn refusal(message: Str) -> CommandResult {
  CommandResult { exit_code: 1, stderr: "returns: {message}\n" }
}

test "the report has the instructions, each unit's standing and the notices" with scenarios {
  log = log_of([
    request(1, "R", "shirt", 3),
    scan(2, "R"),
    box(4, "B", "R", "shirt"),
    box(4, "C", none, "hat", 2),
    inspection(5, "B", "shirt", "worn"),
  ])
  expected = """
    As of 2026-01-10

    Instructions
    1  2026-01-05  box C  send back 2 x hat  no return label
    2  2026-01-06  A/1    refund 14.00       graded worn

    Units
    A/1  shirt  refunded  14.00 of 20.00
    A/2  shirt  missing   R for a refund, timely, not in box B
    A/3  radio  kept      window ends 2026-01-15

    Notices
    2026-01-02  R  declined 1 x shirt: there are no more to return

    """
  with_tool(() => {
    expect run_command("policy --today 2026-01-10", input: log)
      == CommandResult { stdout: expected }
    expect run_command("policy - --today 2026-01-10 --done 1", input: log).stdout
      .contains("Instructions\n2  2026-01-06  A/1  refund 14.00  graded worn\n\n")
  })
}

test "an empty log has nothing to report" with scenarios {
  expected = "As of 2026-01-10\n\nInstructions: none\n\nUnits: none\n\nNotices: none\n"
  with_tool(() => {
    expect run_command("policy empty --today 2026-01-10") == CommandResult { stdout: expected }
    expect run_command("policy empty").stdout.starts_with("As of {time.date(Clock.now())}\n")
  })
}

test "a name in the log can't forge a line of the report" with scenarios {
  log = log_of([box(1, "B\n2  refund", none, "hat")])
  with_tool(() => {
    expect run_command("policy --today 2026-01-10", input: log).stdout
      .contains("box B\u{FFFD}2  refund")
  })
}

test "a report for a future date is marked as a forecast, even in an unknown time zone"
    with scenarios {
  setting = each("", "TZ=Nowhere/Land ")
  log = lines_of([order_of_hats("A", [20.00]), request(4, "R1", "hat", early_refund: true)])
  expected = """
    Forecast for 2099-12-01: carry nothing out

    Instructions
    1  2026-01-05  A/1  refund 20.00        early, before the goods came
    2  2026-02-11  A/1  charge again 20.00  the goods never came

    Units
    A/1  hat  never came  R1 for a refund, not handed over, window ends 2026-01-31

    Notices: none

    """
  with_tool(() => {
    expect run_command("{setting}holding --today 2099-12-01", input: log)
      == CommandResult { stdout: expected }
  })
}

// Each with its hours ahead of UTC. An unknown zone counts as UTC.
const zones: List<(Text, Int)> = [("UTC", 0), ("AAA-14", 14), ("AAA+12", -12), ("Nowhere/Land", 0)]

test "only a date that has come gets a report to act on, at any hour and in any zone" (hours: u8)
    with scenarios {
  (zone_name, hours_ahead) = each(zones)
  with_tool(() => {
    scenarios.move_clock(1h * Int(hours))
    local = time.date(Clock.now() + 1h * hours_ahead)
    for days in [-400, -1, 0, 1, 400] {
      date = local.plus_days(days) else panic("that's a date")
      heading: Text = if days > 0 {
        "Forecast for {date}: carry nothing out"
      } else {
        "As of {date}"
      }

      expect run_command("TZ={zone_name} policy empty --today {date}") == CommandResult {
        stdout: "{heading}\n\nInstructions: none\n\nUnits: none\n\nNotices: none\n",
      }
    }

    if zone_name != "Nowhere/Land" {
      expect run_command("TZ={zone_name} policy empty").stdout.starts_with("As of {local}\n")
    }
  })
}

test "an unknown time zone still needs --today" with scenarios {
  with_tool(() => {
    ran = run_command("TZ=Nowhere/Land policy empty")
    expect ran.exit_code == 2 and ran.stdout == "" and ran.stderr.ends_with("; pass --today\n")
  })
}

test "a reader that goes away ends the tool with 141" with scenarios {
  with_tool(() => {
    process = start_command("policy empty")
    process.close_output()
    expect process.wait_for_exit(1m) == 141
  })
}

const example_policy: [u8] = embed "../example/policy.json"
const example_log: [u8] = embed "../example/log.jsonl"
const example_report: [u8] = embed "../example/report.txt"

test "the example gives its report" with scenarios {
  scenarios.run(main, autostart: false, files: [("policy", example_policy)], () => {
    expect run_command("policy --today 2026-02-22", input: example_log).stdout.bytes
      == example_report
  })
}

test "--done can leave out all of the example's instructions, and no more" with scenarios {
  rest = example_report.utf8_lossy().cut_text("\nUnits\n").1 else panic("it has units")
  scenarios.run(main, autostart: false, files: [("policy", example_policy)], () => {
    expect run_command("policy --today 2026-02-22 --done 5", input: example_log)
      == CommandResult { stdout: "As of 2026-02-22\n\nInstructions: none\n\nUnits\n{rest}" }
    expect run_command("policy --today 2026-02-22 --done 6", input: example_log)
      == refusal("--done is 6, but the instructions only go up to 5")
  })
}

test "a longer grace doesn't repeat or renumber the example's charge" with scenarios {
  var lines = example_log.utf8_lossy().lines().map(line => "{line}")
  lines.insert(2, json.encode(new_policy(5, Policy { ..store_policy(), grace_days: 40 })))
  with_tool(() => {
    expect run_command("policy --today 2026-02-22", input: lines.join("\n")).stdout.bytes
      == example_report
  })
}

const readme: [u8] = embed "../README.md"

test "the README's example runs as shown" with scenarios {
  page = readme.utf8_lossy()
  (_, some(rest)) = page.cut_text("tmp/main example/policy.json --today 2026-02-01 <<'END'\n")
    else panic("it has the command")
  expect page.contains("```json\n{example_policy.utf8_lossy()}```")
  scenarios.run(main, autostart: false, files: [("policy", example_policy)], () => {
    ran = run_command("policy --today 2026-02-01", input: rest.cut_text("END\n").0)
    expect ran.exit_code == 0 and page.contains("```text\n{ran.stdout}```")
  })
}
