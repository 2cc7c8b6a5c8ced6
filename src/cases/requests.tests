// Worked cases of requests, early refunds and exchanges.
import server/scenarios { CommandResult, run_command }
import ../events { Event }
import ../helpers { box, inspection, order_of_hats, request, scan }
import ../main { lines_of, log_of, rows_of, run_holding, with_tool }

test "an early scan, an unknown order and an unknown item give one notice each" with scenarios {
  entries: List<Event> = [
    order_of_hats("A", [20.00]),
    scan(3, "R1", scanned: -1),
    request(4, "R1", "hat"),
    request(4, "R2", "hat", order: "Z"),
    request(4, "R3", "cap"),
  ]
  with_tool(() => {
    ran = run_holding("2026-01-05", entries)
    expect rows_of(ran, "Units")
      == ["A/1 | hat | authorized | R1 for a refund, not handed over, window ends 2026-01-31"]
    expect rows_of(ran, "Notices") == [
      "2026-01-04 | R1 | scanned before any request",
      "2026-01-05 | R2 | declined 1 x hat: there's no such order",
      "2026-01-05 | R3 | declined 1 x cap: the order has no such item, or it was exchanged",
    ]
  })
}

test "a request for a hat takes the paid one and not the free one, unless it names that"
    with scenarios {
  (unit, instructions, standings): (Int?, List<Text>, List<Text>) = each(
    (
      none,
      ["1 | 2026-01-09 | A/2 | refund 20.00 | graded new"],
      ["A/1 | hat | kept | window ends 2026-01-31", "A/2 | hat | refunded | 20.00 of 20.00"],
    ),
    (1, [], ["A/1 | hat | refunded | 0.00 of 0.00", "A/2 | hat | kept | window ends 2026-01-31"]),
  )
  entries: List<Event> = [
    order_of_hats("A", [0.00, 20.00]),
    request(4, "R1", "hat", unit: unit),
    box(8, "X1", "R1", "hat"),
    inspection(8, "X1", "hat", "new"),
  ]
  with_tool(() => {
    ran = run_holding("2026-01-09", entries)
    expect rows_of(ran, "Instructions") == instructions
    expect rows_of(ran, "Units") == standings
  })
}

test "an item takes the dearest units, and its instructions go by their numbers" with scenarios {
  entries: List<Event> = [
    order_of_hats("A", [5.00, 20.00, 50.00]),
    request(4, "R1", "hat", 2, early_refund: true),
  ]
  with_tool(() => {
    ran = run_holding("2026-01-05", entries)
    expect rows_of(ran, "Instructions") == [
      "1 | 2026-01-05 | A/2 | refund 20.00 | early, before the goods came",
      "2 | 2026-01-05 | A/3 | refund 50.00 | early, before the goods came",
    ]
    expect rows_of(ran, "Units")[0] == "A/1 | hat | kept | window ends 2026-01-31"
  })
}

test "an early refund is charged again by the date alone" with scenarios {
  log = log_of([request(1, "R", "radio", early_refund: true)])
  with_tool(() => {
    expect run_command("policy --today 2026-01-25", input: log).stdout
      .contains("authorized  R refunded early")
    printed = run_command("policy --today 2026-03-01", input: log).stdout
    expect printed.contains("2  2026-01-26  A/3  charge again 50.00  the goods never came")
    expect printed.contains("A/3  radio  never came")
  })
}

test "an early refund is charged again for the part that a share leaves, rounded down"
    with scenarios {
  entries: List<Event> = [
    order_of_hats("A", [19.95]),
    request(4, "R1", "hat", early_refund: true),
    box(8, "X1", "R1", "hat"),
    inspection(8, "X1", "hat", "worn"),
  ]
  with_tool(() => {
    ran = run_holding("2026-01-09", entries)
    expect rows_of(ran, "Instructions")[1..]
      == ["2 | 2026-01-09 | A/1 | charge again 5.98 | graded worn"]
    expect rows_of(ran, "Units") == ["A/1 | hat | refunded | 13.97 of 19.95"]
  })
}

test "a unit whose early refund was taken back for its grade can be returned again" with scenarios {
  entries: List<Event> = [
    order_of_hats("A", [20.00]),
    request(4, "R1", "hat", early_refund: true),
    box(8, "X1", "R1", "hat"),
    inspection(8, "X1", "hat", "broken"),
    request(19, "R2", "hat"),
    box(21, "X2", "R2", "hat"),
    inspection(21, "X2", "hat", "worn"),
  ]
  with_tool(() => {
    ran = run_holding("2026-01-22", entries)
    expect rows_of(ran, "Instructions") == [
      "1 | 2026-01-05 | A/1 | refund 20.00 | early, before the goods came",
      "2 | 2026-01-09 | A/1 | send back hat | graded broken",
      "3 | 2026-01-09 | A/1 | charge again 20.00 | graded broken",
      "4 | 2026-01-22 | A/1 | refund 14.00 | graded worn",
    ]
    expect rows_of(ran, "Units") == ["A/1 | hat | refunded | 14.00 of 20.00"]
  })
}

test "of two like items, the cheaper is charged again when only one comes" with scenarios {
  log = lines_of([
    order_of_hats("A", [5.00, 50.00]),
    request(4, "R1", "hat", 2, early_refund: true),
    box(8, "X1", "R1", "hat"),
    inspection(8, "X1", "hat", "new"),
  ])
  expected = """
    As of 2026-02-11

    Instructions
    1  2026-01-05  A/1  refund 5.00        early, before the goods came
    2  2026-01-05  A/2  refund 50.00       early, before the goods came
    3  2026-02-11  A/1  charge again 5.00  the goods never came

    Units
    A/1  hat  never came  R1 for a refund, timely
    A/2  hat  refunded    50.00 of 50.00

    Notices: none

    """
  with_tool(() => {
    expect run_command("policy --today 2026-02-11", input: log)
      == CommandResult { stdout: expected }
  })
}

test "the report shows what a unit was exchanged for" with scenarios {
  log = log_of([
    request(1, "R", "radio", exchange_for: "clock"),
    box(2, "B", "R", "radio"),
    inspection(3, "B", "radio", "new"),
    request(4, "S", "clock", exchange_for: "lamp"),
  ])
  with_tool(() => {
    printed = run_command("policy --today 2026-01-10", input: log).stdout
    expect printed.contains("A/3  replace with clock  graded new")
    expect printed.contains(
      "radio > clock  authorized  S for lamp, not handed over, window ends 2026-01-18"
    )
  })
}

test "the report shows a live replacement, and goods that are waiting to be inspected"
    with scenarios {
  log = log_of([
    request(1, "R", "radio", exchange_for: "clock"),
    request(1, "S", "shirt"),
    box(2, "B", "R", "radio"),
    box(2, "C", "S", "shirt"),
    inspection(3, "B", "radio", "new"),
  ])
  expected = """
    A/1  shirt          received  S for a refund, timely, in box C
    A/2  shirt          kept      window ends 2026-01-31
    A/3  radio > clock  replaced  window ends 2026-01-18
    """
  with_tool(() => {
    expect run_command("policy --today 2026-01-10", input: log).stdout.contains(expected)
  })
}
