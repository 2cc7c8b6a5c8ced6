// Worked cases of goods that are timely or late.
import server/scenarios { CommandResult, run_command }
import ../events { Event }
import ../helpers { box, inspection, order_of_hats, request, scan }
import ../main { lines_of, log_of, with_tool }

test "the report says what was sent back, and why" with scenarios {
  log = log_of([
    request(1, "R", "shirt"),
    request(1, "S", "shirt"),
    request(1, "T", "radio"),
    box(2, "B", "T", "radio"),
    inspection(2, "B", "radio", "broken"),
    box(31, "C", "R", "shirt"),
    box(31, "D", "S", "shirt"),
    inspection(31, "C", "shirt", "new"),
    inspection(31, "D", "shirt", "new"),
    scan(32, "S", scanned: 30),
  ])
  expected = """
    As of 2026-03-01

    Instructions
    1  2026-01-03  A/3  send back radio  graded broken
    2  2026-02-01  A/1  send back shirt  handed over late
    3  2026-02-01  A/2  send back shirt  handed over late

    Units
    A/1  shirt  sent back  R for a refund, late
    A/2  shirt  reopened   S for a refund, timely after all, but was sent back
    A/3  radio  sent back  graded broken

    Notices
    2026-02-02  S  shirt was sent back as late, but was timely: take it in as a new box

    """
  with_tool(() => {
    expect run_command("policy --today 2026-03-01", input: log)
      == CommandResult { stdout: expected }
  })
}

test "a scan with a mistyped year doesn't count, and gives a notice" with scenarios {
  log = lines_of([
    order_of_hats("A", [20.00]),
    request(4, "R1", "hat"),
    scan(29, "R1", scanned: 28 - 365),
    box(35, "X1", "R1", "hat"),
    inspection(35, "X1", "hat", "new"),
  ])
  expected = """
    As of 2026-02-05

    Instructions
    1  2026-02-05  A/1  send back hat  handed over late

    Units
    A/1  hat  sent back  R1 for a refund, late

    Notices
    2026-01-30  R1  scan of 2025-01-29 is before the window opened

    """
  with_tool(() => {
    expect run_command("policy --today 2026-02-05", input: log)
      == CommandResult { stdout: expected }
  })
}

// Two hats, of which A/1 is a replacement from Jan 10, and then the request for both.
fn original_and_replacement(both: Event) -> List<Event> {
  [
    order_of_hats("A", [20.00, 20.00]),
    request(4, "R1", "hat", exchange_for: "hat"),
    box(9, "X1", "R1", "hat"),
    inspection(9, "X1", "hat", "new"),
    both,
  ]
}

test "timely goods are refunded, whether their box or their scan is logged first" with scenarios {
  var entries = original_and_replacement(request(11, "R2", "hat", 2))
  entries.extend([box(45, "X2", "R2", "hat"), inspection(45, "X2", "hat", "new")])
  entries.insert(each(5, 6), scan(45, "R2", scanned: 7))
  expected = """
    As of 2026-02-15

    Instructions
    1  2026-01-10  A/1  replace with hat  graded new
    2  2026-02-15  A/2  refund 20.00      graded new

    Units
    A/1  hat > hat  missing   R2 for a refund, late, not in box X2
    A/2  hat        refunded  20.00 of 20.00

    Notices
    2026-02-15  R2  scan of 2026-01-08 is before the window opened

    """
  with_tool(() => {
    expect run_command("policy --today 2026-02-15", input: lines_of(entries))
      == CommandResult { stdout: expected }
  })
}

test "a unit that loses its goods after its grace is charged again that day" with scenarios {
  log = lines_of(original_and_replacement(request(11, "R2", "hat", 2, early_refund: true)))
    + lines_of([
      box(45, "X2", "R2", "hat"),
      scan(45, "R2", scanned: 7),
      inspection(51, "X2", "hat", "new"),
    ])
  expected = """
    Instructions
    1  2026-01-10  A/1  replace with hat    graded new
    2  2026-01-12  A/1  refund 20.00        early, before the goods came
    3  2026-01-12  A/2  refund 20.00        early, before the goods came
    4  2026-02-11  A/2  charge again 20.00  the goods never came
    5  2026-02-21  A/1  charge again 20.00  the goods never came
    6  2026-02-21  A/2  refund 20.00        graded new

    Units
    A/1  hat > hat  never came  R2 for a refund, late
    A/2  hat        refunded    20.00 of 20.00
    """
  with_tool(() => {
    expect run_command("policy --today 2026-02-21", input: log).stdout.contains(expected)
  })
}
