// These tests run the real main on a simulated machine. Those here are about the command itself,
// and those in cases/ use the same helpers for the store's rules, with a file for each topic.
import json
import server/scenarios { CommandResult, run_command, start_command }
import ./events { Event, Order, OrderItem }
import ./helpers {
  box, change, day, holding_policy, inspection, match_box, new_policy, order_of_hats, purchase,
  request, scan, store_policy,
}
import ./policy { Policy }

pub fn with_tool(scene: fn()) {
  rules = json.encode(store_policy())
  scenarios.run(
    main,
    autostart: false,
    files: [
      ("policy", rules),
      ("holding", json.encode(holding_policy())),
      ("bad", "\{}"),
      ("empty", ""),
    ],
    scene,
  )
}

pub fn lines_of(entries: [Event]) -> Text {
  entries.map(event => "{json.encode(event)}\n").join("")
}

// A log that begins with `purchase`.
pub fn log_of(entries: [Event]) -> Text { lines_of([purchase()]) + lines_of(entries) }

// Runs a log under the policy that holds goods for 14 days.
pub fn run_holding(today: Str, entries: [Event]) -> CommandResult {
  run_command("holding --today {today}", input: lines_of(entries))
}

// The rows of one section of a report, with a bar between columns.
pub fn rows_of(ran: CommandResult, title: Str) -> List<Text> {
  expect ran.exit_code == 0
  (_, some(rest)) = ran.stdout.cut_text("\n{title}\n") else return []
  rest.cut_text("\n\n").0.lines().map(row => {
    row.split_text("  ").filter(cell => not cell.is_empty()).map(cell => cell.trim()).join(" | ")
  })
}

pub fn refusal(message: Str) -> CommandResult {
  CommandResult { exit_code: 1, stderr: "returns: {message}\n" }
}

test "the report has the instructions, each unit's standing and the notices" with scenarios {
  log = log_of([
    request(1, "R", "shirt", 3),
    scan(2, "R"),
    box(4, "B", "R", "shirt"),
    box(4, "C", none, "hat", 2),
    inspection(5, "B", "shirt", "worn"),
  ])
  expected = """
    As of 2026-01-10

    Instructions
    1  2026-01-05  box C  send back 2 x hat  no return label
    2  2026-01-06  A/1    refund 14.00       graded worn

    Units
    A/1  shirt  refunded  14.00 of 20.00
    A/2  shirt  missing   R for a refund, timely, not in box B
    A/3  radio  kept      window ends 2026-01-15

    Notices
    2026-01-02  R  declined 1 x shirt: there are no more to return

    """
  with_tool(() => {
    expect run_command("policy --today 2026-01-10", input: log)
      == CommandResult { stdout: expected }
    expect run_command("policy - --today 2026-01-10 --done 1", input: log).stdout
      .contains("Instructions\n2  2026-01-06  A/1  refund 14.00  graded worn\n\n")
  })
}

fn boots_on_their_way(rest: [Event]) -> List<Event> {
  boots = OrderItem { sku: "boots-8", price: 90.00 }
  first: List<Event> = [
    :order(Order { date: day(0), order: "A", items: [boots] }),
    request(4, "R1", "boots-8", exchange_for: "boots-9"),
    scan(5, "R1"),
  ]
  first + rest
}

test "an exchange can be changed while its parcel is on the way" with scenarios {
  entries = boots_on_their_way([
    change(6, "R1", "boots-8", "boots-10"),
    box(8, "X1", "R1", "boots-8"),
    inspection(8, "X1", "boots-8", "new"),
  ])
  expected = """
    As of 2026-01-07

    Instructions: none

    Units
    A/1  boots-8  in transit  R1 for boots-10, timely

    Notices: none

    """
  with_tool(() => {
    expect run_holding("2026-01-07", entries[..4]) == CommandResult { stdout: expected }
    graded = run_holding("2026-01-09", entries)
    expect rows_of(graded, "Instructions")
      == ["1 | 2026-01-09 | A/1 | replace with boots-10 | graded new"]
    expect rows_of(graded, "Units")
      == ["A/1 | boots-8 > boots-10 | replaced | window ends 2026-02-08"]
  })
}

test "a received unit can be changed to a refund after its window has closed" with scenarios {
  entries = boots_on_their_way([
    box(42, "X1", "R1", "boots-8"),
    change(43, "R1", "boots-8", none),
    inspection(44, "X1", "boots-8", "new"),
  ])
  with_tool(() => {
    expect rows_of(run_holding("2026-02-13", entries[..5]), "Units")
      == ["A/1 | boots-8 | received | R1 for a refund, timely, in box X1"]
    expect rows_of(run_holding("2026-02-14", entries), "Instructions")
      == ["1 | 2026-02-14 | A/1 | refund 90.00 | graded new"]
  })
}

test "a change is for all of a SKU or for one unit, and can be repeated" with scenarios {
  entries: List<Event> = [
    order_of_hats("A", [20.00, 20.00, 20.00]),
    request(4, "R1", "hat", 3),
    change(5, "R1", "hat", "cap"),
    change(5, "R1", "hat", none, unit: 2),
    change(5, "R1", "hat", none, unit: 2),
    box(8, "X1", "R1", "hat", 3),
    inspection(8, "X1", "hat", "new", 2),
    inspection(8, "X1", "hat", "worn"),
  ]
  with_tool(() => {
    ran = run_holding("2026-01-09", entries)
    expect rows_of(ran, "Instructions") == [
      "1 | 2026-01-09 | A/1 | replace with cap | graded new",
      "2 | 2026-01-09 | A/2 | refund 20.00 | graded new",
      "3 | 2026-01-09 | A/3 | refund 14.00 | graded worn",
    ]
    expect rows_of(ran, "Notices") == []
  })
}

test "a change leaves a settled unit alone, and gives a notice if there's no other" with scenarios {
  (asked, wish, declined): (Event, Text, List<Text>) = each(
    (change(9, "R1", "hat", none), "a refund", []),
    (change(9, "R1", "cap", none), "cap", ["cap"]),
    (change(9, "R1", "hat", none, unit: 1), "cap", ["hat"]),
  )
  entries: List<Event> = [
    order_of_hats("A", [20.00, 20.00]),
    request(4, "R1", "hat", 2, exchange_for: "cap"),
    box(8, "X1", "R1", "hat"),
    inspection(8, "X1", "hat", "new"),
    asked,
  ]
  with_tool(() => {
    ran = run_holding("2026-01-10", entries)
    expect rows_of(ran, "Instructions") == ["1 | 2026-01-09 | A/1 | replace with cap | graded new"]
    expect rows_of(ran, "Units") == [
      "A/1 | hat > cap | replaced | window ends 2026-02-08",
      "A/2 | hat | missing | R1 for {wish}, timely, not in box X1",
    ]
    expect rows_of(ran, "Notices")
      == declined.map(sku => "2026-01-10 | R1 | declined a change of {sku}: there's none to change")
  })
}

test "a unit that was sent back as late can be changed, in case it's reopened" with scenarios {
  entries: List<Event> = [
    order_of_hats("A", [20.00]),
    request(4, "R1", "hat", exchange_for: "cap"),
    box(32, "X1", "R1", "hat"),
    inspection(32, "X1", "hat", "new"),
    change(33, "R1", "hat", none),
    scan(34, "R1", scanned: 29),
    box(36, "X2", "R1", "hat"),
    inspection(36, "X2", "hat", "new"),
  ]
  with_tool(() => {
    expect rows_of(run_holding("2026-02-03", entries[..5]), "Units")
      == ["A/1 | hat | sent back | R1 for a refund, late"]
    expect rows_of(run_holding("2026-02-06", entries), "Instructions") == [
      "1 | 2026-02-02 | A/1 | send back hat | handed over late",
      "2 | 2026-02-06 | A/1 | refund 20.00 | graded new",
    ]
  })
}

test "a match gives what was asked for last, though the grade came first" with scenarios {
  entries: List<Event> = [
    order_of_hats("A", [20.00]),
    request(4, "R1", "hat"),
    box(8, "X1", none, "hat"),
    inspection(8, "X1", "hat", "new"),
    change(9, "R1", "hat", "cap"),
    match_box(10, "X1", "R1"),
  ]
  with_tool(() => {
    ran = run_holding("2026-01-11", entries)
    expect rows_of(ran, "Instructions")[1..]
      == ["2 | 2026-01-11 | A/1 | replace with cap | graded new"]
    expect rows_of(ran, "Units") == ["A/1 | hat > cap | replaced | window ends 2026-02-10"]
  })
}

test "a change after a match leaves the box with as much to grade" with scenarios {
  entries: List<Event> = [
    order_of_hats("A", [20.00]),
    request(4, "R1", "hat", exchange_for: "cap"),
    box(8, "X1", none, "hat", 2),
    match_box(9, "X1", "R1"),
    change(9, "R1", "hat", none),
    inspection(10, "X1", "hat", "new", 2),
  ]
  with_tool(() => {
    ran = run_holding("2026-01-11", entries)
    expect rows_of(ran, "Instructions")[1..] == ["2 | 2026-01-11 | A/1 | refund 20.00 | graded new"]
    expect rows_of(ran, "Held") == ["X1 | 1 x hat | until 2026-01-23 | no return expects it"]
    expect run_holding("2026-01-11", entries + [inspection(10, "X1", "hat", "new")])
      == refusal("line 7: box X1 has 0 of hat left to inspect")
  })
}

test "a unit that never came can be changed, by its return and with no empty SKU" with scenarios {
  command = "holding --today 2026-02-12"
  log = lines_of([
    order_of_hats("A", [20.00]),
    request(4, "R1", "hat"),
    change(42, "R1", "hat", "cap"),
  ])
  with_tool(() => {
    ran = run_command(command, input: log)
    expect rows_of(ran, "Instructions") == []
    expect rows_of(ran, "Units")
      == ["A/1 | hat | never came | R1 for cap, not handed over, window ends 2026-01-31"]
    expect run_command(command, input: log + lines_of([change(42, "R9", "hat", "cap")]))
      == refusal("line 4: return R9 hasn't been requested")
    expect run_command(command, input: log.replace(`"cap"`, `""`))
      == refusal(`line 3: "exchange_for": can't be empty`)
    expect run_command(
      command,
      input: log + `{"type":"change","date":"2026-02-12","return":"R1","sku":""}`,
    ) == refusal(`line 4: "sku": can't be empty`)
  })
}

test "an early refund that's changed to an exchange is charged again with the replacement"
    with scenarios {
  entries: List<Event> = [
    order_of_hats("A", [20.00]),
    request(4, "R1", "hat", early_refund: true),
    box(8, "X1", "R1", "hat"),
    change(9, "R1", "hat", "cap"),
    inspection(10, "X1", "hat", "new"),
  ]
  with_tool(() => {
    expect rows_of(run_holding("2026-01-10", entries[..4]), "Units")
      == ["A/1 | hat | received | R1 for cap, refunded early, timely, in box X1"]
    expect rows_of(run_holding("2026-03-01", entries), "Instructions") == [
      "1 | 2026-01-05 | A/1 | refund 20.00 | early, before the goods came",
      "2 | 2026-01-11 | A/1 | replace with cap | graded new",
      "3 | 2026-01-11 | A/1 | charge again 20.00 | graded new",
    ]
  })
}

test "a line that contradicts the log is refused, with the reason" with scenarios {
  (event, message): (Event, Text) = each(
    (scan(1, "R"), "dates can't go back, and the log has reached 2026-01-03"),
    (request(2, "R", "radio"), "return R is already in the log"),
    (box(2, "B", "R", "shirt"), "box B is already in the log"),
    (scan(2, "R", scanned: 3), "a scan can't be logged before it's made"),
    (inspection(2, "C", "shirt", "new"), "box C hasn't been received"),
    (inspection(2, "B", "shirt", "mint"), "the policy has no outcome for the grade mint"),
    (inspection(2, "B", "shirt", "new", 2), "box B has 1 of shirt left to inspect"),
  )
  log = log_of([request(1, "R", "shirt"), box(2, "B", "R", "shirt"), event])
  with_tool(() => {
    expect run_command("policy --today 2026-01-10", input: log) == refusal("line 4: {message}")
  })
}

test "an empty box's id can't be used again" with scenarios {
  log = """
    \{"date":"2026-01-01","type":"box","box":"X1","items":\{}}
    \{"date":"2026-01-01","type":"box","box":"X1","items":\{"hat":1}}
    """
  with_tool(() => {
    expect run_command("policy --today 2026-01-01", input: log)
      == refusal("line 2: box X1 is already in the log")
  })
}

test "an empty log has nothing to report" with scenarios {
  expected = "As of 2026-01-10\n\nInstructions: none\n\nUnits: none\n\nNotices: none\n"
  with_tool(() => {
    expect run_command("policy empty --today 2026-01-10") == CommandResult { stdout: expected }
    expect run_command("policy empty").stdout.starts_with("As of {time.date(Clock.now())}\n")
  })
}

test "a report for a future date is marked as a forecast, even in an unknown time zone"
    with scenarios {
  setting = each("", "TZ=Nowhere/Land ")
  log = lines_of([order_of_hats("A", [20.00]), request(4, "R1", "hat", early_refund: true)])
  expected = """
    Forecast for 2099-12-01: carry nothing out

    Instructions
    1  2026-01-05  A/1  refund 20.00        early, before the goods came
    2  2026-02-11  A/1  charge again 20.00  the goods never came

    Units
    A/1  hat  never came  R1 for a refund, not handed over, window ends 2026-01-31

    Notices: none

    """
  with_tool(() => {
    expect run_command("{setting}holding --today 2099-12-01", input: log)
      == CommandResult { stdout: expected }
  })
}

// Each with its hours ahead of UTC. An unknown zone counts as UTC.
const zones: List<(Text, Int)> = [("UTC", 0), ("AAA-14", 14), ("AAA+12", -12), ("Nowhere/Land", 0)]

test "only a date that has come gets a report to act on, at any hour and in any zone" (hours: u8)
    with scenarios {
  (zone_name, hours_ahead) = each(zones)
  with_tool(() => {
    scenarios.move_clock(1h * Int(hours))
    local = time.date(Clock.now() + 1h * hours_ahead)
    for days in [-400, -1, 0, 1, 400] {
      date = local.plus_days(days) else panic("that's a date")
      heading: Text = if days > 0 {
        "Forecast for {date}: carry nothing out"
      } else {
        "As of {date}"
      }

      expect run_command("TZ={zone_name} policy empty --today {date}") == CommandResult {
        stdout: "{heading}\n\nInstructions: none\n\nUnits: none\n\nNotices: none\n",
      }
    }

    if zone_name != "Nowhere/Land" {
      expect run_command("TZ={zone_name} policy empty").stdout.starts_with("As of {local}\n")
    }
  })
}

test "an unknown time zone still needs --today" with scenarios {
  with_tool(() => {
    ran = run_command("TZ=Nowhere/Land policy empty")
    expect ran.exit_code == 2 and ran.stdout == "" and ran.stderr.ends_with("; pass --today\n")
  })
}

test "bad input gives its line, and no report" with scenarios {
  with_tool(() => {
    command = "policy --today 2026-01-10"
    expect run_command(command, input: log_of([purchase()]))
      == refusal("line 2: order A is already in the log")
    expect run_command(command, input: log_of([scan(10, "R")]))
      == refusal("line 2: 2026-01-11 is after today, 2026-01-10")
    expect run_command(command, input: "\n" + `{"type":"scan","date":"2026-01-01"}`)
      == refusal(`line 2: "return": is needed`)
    expect run_command("bad empty") == refusal(`policy: "window_days": is needed`)
    expect run_command("policy empty --done 1")
      == refusal("--done is 1, but the instructions only go up to 0")
    expect run_command("policy x")
      == CommandResult { exit_code: 2, stderr: "returns: \"x\": no such file or folder\n" }
  })
}

test "a quantity above 100,000, or an empty SKU in a box, is refused with its line" with scenarios {
  (fields, message): (Text, Text) = each(
    (
      `"type":"order","order":"B","items":[{"sku":"hat","price":20,"quantity":4006381333931}]`,
      `"items[0].quantity": must be 1 to 100000`,
    ),
    (
      `"type":"request","return":"R","order":"A","items":[{"sku":"hat","quantity":100001}]`,
      `"items[0].quantity": must be 1 to 100000`,
    ),
    (`"type":"box","box":"B","items":{"hat":100001}`, `"items.*": must be 1 to 100000`),
    (
      `"type":"inspection","box":"B","sku":"hat","grade":"new","quantity":100001`,
      `"quantity": must be 1 to 100000`,
    ),
    (`"type":"box","box":"B","items":{"":1}`, `"items.*": its name can't be empty`),
  )
  log = log_of([]) + `{"date":"2026-01-01",` + fields + "}"
  with_tool(() => {
    expect run_command("policy --today 2026-01-10", input: log) == refusal("line 2: {message}")
  })
}

const padded =
  "can't begin or end with white space, a control character or an invisible format character"

test "a name with a stray character at either end is refused with its line" with scenarios {
  (fields, place): (Text, Text) = each(
    (`"type":"box","box":"X1","return":"R1","items":{"hat ":1}`, `"items.*": its name`),
    (`"type":"box","box":"X1","return":"R1","items":{"hat\u200e":1}`, `"items.*": its name`),
    (`"type":"scan","return":" R1"`, `"return":`),
    (`"type":"box","box":"X1\t","return":"R1","items":{"hat":1}`, `"box":`),
    (`"type":"change","return":"R1","sku":"hat","exchange_for":"cap\u00a0"`, `"exchange_for":`),
    (
      `"type":"order","order":"B","items":[{"sku":"hat","price":20,"category":"electronics "}]`,
      `"items[0].category":`,
    ),
    (
      `"type":"policy","terms":{"window_days":30,"grace_days":10,"outcomes":{"new ":"accept"}}`,
      `"terms.outcomes.*": its name`,
    ),
  )
  log = lines_of([order_of_hats("A", [20.00]), request(4, "R1", "hat")])
    + `{"date":"2026-01-09",`
    + fields
    + "}"
  with_tool(() => {
    expect run_command("holding --today 2026-01-10", input: log)
      == refusal("line 3: {place} {padded}")
  })
}

test "a policy file with a stray space in a grade is refused" with scenarios {
  with_tool(() => {
    scenarios.write_file("spaced", json.encode(holding_policy()).replace(`"new"`, `"new "`))
    expect run_command("spaced empty") == refusal(`policy: "outcomes.*": its name ` + padded)
  })
}

test "a name can have a space inside it, and a category can be empty" with scenarios {
  log = `{"date":"2026-01-01","type":"order","order":"A 1","items":[{"sku":"red hat","price":20,"category":""}]}`
  with_tool(() => {
    expect rows_of(run_command("holding --today 2026-01-10", input: log), "Units")
      == ["A 1/1 | red hat | kept | window ends 2026-01-31"]
  })
}

test "an unknown field is reported on the log's line alone" with scenarios {
  log = log_of([]) + `{"colour":"red","type":"order","date":"2026-01-01","order":"B","items":[]}`
  with_tool(() => {
    expect run_command("policy --today 2026-01-10", input: log)
      == refusal("line 2: the name at column 2 isn't allowed here")
  })
}

test "a name in the log can't forge a line of the report" with scenarios {
  log = log_of([box(1, "B\n2  refund", none, "hat")])
  with_tool(() => {
    expect run_command("policy --today 2026-01-10", input: log).stdout
      .contains("box B\u{FFFD}2  refund")
  })
}

test "a damaged log is reported on or refused, and never crashes" (position: u16, new_byte: u8?)
    with scenarios {
  var log = log_of([
    request(1, "R", "shirt", 2),
    scan(3, "R", 2),
    box(4, "B", "R", "shirt"),
    inspection(5, "B", "shirt", "new"),
  ]).into_bytes()
  index = Int(position) % log.size
  if new_byte is some(byte) { log[index] = byte } else { log.truncate(index) }
  with_tool(() => {
    ran = run_command("policy --today 2026-12-31", input: log)
    expect ran.exit_code == if ran.stdout.is_empty() { 1 } else { 0 }
  })
}

test "wherever a line is damaged, a refusal names that line and no other" (position: u16)
    with scenarios {
  good = each(purchase(), request(1, "R", "shirt"), scan(3, "R", 2), box(4, "B", "R", "shirt"))
  var line = json.encode(good)
  line.insert(Int(position) % line.size, each("x", `"`, `"x":1,`))
  with_tool(() => {
    ran = run_command("policy --today 2026-12-31", input: "\n{line}")
    if ran.exit_code != 0 {
      expect ran.stderr.starts_with("returns: line 2: ") and ran.stderr.count("line ") == 1
    }
  })
}

test "a reader that goes away ends the tool with 141" with scenarios {
  with_tool(() => {
    process = start_command("policy empty")
    process.close_output()
    expect process.wait_for_exit(1m) == 141
  })
}

const example_policy: [u8] = embed "../example/policy.json"
const example_log: [u8] = embed "../example/log.jsonl"
const example_report: [u8] = embed "../example/report.txt"

test "the example gives its report" with scenarios {
  scenarios.run(main, autostart: false, files: [("policy", example_policy)], () => {
    expect run_command("policy --today 2026-02-22", input: example_log).stdout.bytes
      == example_report
  })
}

test "a longer grace doesn't repeat or renumber the example's charge" with scenarios {
  var lines = example_log.utf8_lossy().lines().map(line => "{line}")
  lines.insert(2, json.encode(new_policy(5, Policy { ..store_policy(), grace_days: 40 })))
  with_tool(() => {
    expect run_command("policy --today 2026-02-22", input: lines.join("\n")).stdout.bytes
      == example_report
  })
}
