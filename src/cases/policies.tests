// Worked cases of the policy file, and of `policy` lines.
import json
import server/scenarios { run_command }
import ../events { Event }
import ../helpers {
  box, holding_policy, inspection, later_policy, match_box, new_policy, order_of_hats, request,
}
import ../main { lines_of, refusal, rows_of, run_holding, with_tool }
import ../policy { Policy }

// Orders A and B, of a hat each, with a new policy between them. Both are refunded early.
fn log_with_new_policy() -> Text {
  lines_of([
    order_of_hats("A", [20.00]),
    new_policy(0, later_policy()),
    order_of_hats("B", [20.00]),
    request(4, "R1", "hat", early_refund: true),
    request(4, "R2", "hat", order: "B", early_refund: true),
  ])
}

test "each order has the window and the grace of its own policy" with scenarios {
  log = log_with_new_policy()
  expected = """
    Instructions
    1  2026-01-05  A/1  refund 20.00        early, before the goods came
    2  2026-01-05  B/1  refund 20.00        early, before the goods came
    3  2026-02-11  A/1  charge again 20.00  the goods never came
    4  2026-03-03  B/1  charge again 20.00  the goods never came

    Units
    A/1  hat  never came  R1 for a refund, not handed over, window ends 2026-01-31
    B/1  hat  never came  R2 for a refund, not handed over, window ends 2026-03-02
    """
  with_tool(() => {
    expect run_command("policy --today 2026-03-03", input: log).stdout.contains(expected)
  })
}

fn log_with_grades(first: Str, second: Str) -> Text {
  log_with_new_policy() + lines_of([
    box(8, "X1", "R1", "hat"),
    box(8, "X2", "R2", "hat"),
    inspection(8, "X1", "hat", first),
    inspection(8, "X2", "hat", second),
  ])
}

test "each order has the grades and the outcomes of its own policy" with scenarios {
  expected = """
    3  2026-01-09  A/1  charge again 6.00   graded worn
    4  2026-01-09  B/1  charge again 10.00  graded worn

    Units
    """
  with_tool(() => {
    command = "policy --today 2026-01-09"
    expect run_command(command, input: log_with_grades("worn", "worn")).stdout.contains(expected)
    expect run_command(command, input: log_with_grades("stained", "worn"))
      == refusal("line 8: the terms of order A have no outcome for the grade stained")
    expect run_command(command, input: log_with_grades("worn", "broken"))
      == refusal("line 9: the terms of order B have no outcome for the grade broken")
  })
}

// Box X1 is logged before a policy that holds goods, and X2 after it.
fn log_that_starts_holding(rest: [Event]) -> Text {
  first: List<Event> = [
    order_of_hats("A", [20.00]),
    request(4, "R1", "hat"),
    box(7, "X1", none, "hat"),
    new_policy(7, Policy { ..later_policy(), hold_days: 5 }),
    box(7, "X2", none, "hat"),
    inspection(7, "X2", "hat", "stained"),
  ]
  lines_of(first + rest)
}

test "a new policy holds goods for an earlier order, whose own policy then grades them"
    with scenarios {
  command = "policy --today 2026-01-10"
  with_tool(() => {
    matched = run_command(command, input: log_that_starts_holding([match_box(8, "X2", "R1")]))
    expect rows_of(matched, "Instructions") == [
      "1 | 2026-01-08 | box X1 | send back 1 x hat | no return label",
      "2 | 2026-01-08 | box X2 | hold 1 x hat | no return label",
    ]
    expect rows_of(matched, "Units")
      == ["A/1 | hat | received | R1 for a refund, timely, in box X2"]

    log = log_that_starts_holding([match_box(8, "X2", "R1"), inspection(9, "X2", "hat", "worn")])
    expect rows_of(run_command(command, input: log), "Instructions")[2..]
      == ["3 | 2026-01-10 | A/1 | refund 14.00 | graded worn"]
    expect run_command(command, input: log_that_starts_holding([match_box(8, "X1", "R1")]))
      == refusal("line 7: nothing is held from box X1")
    for days in [0, 366] {
      expect run_command(command, input: log.replace(`"hold_days":5`, `"hold_days":` + "{days}"))
        == refusal(`line 4: "terms.hold_days": must be 1 to 365`)
    }
  })
}

test "a window that outlasts the calendar never ends" with scenarios {
  with_tool(() => {
    scenarios.write_file("holding", json.encode(Policy {
      ..holding_policy(),
      window_days: 3_000_000,
    }))

    expect rows_of(run_holding("2026-01-01", [order_of_hats("A", [20.00])]), "Units")
      == ["A/1 | hat | kept | window never ends"]
  })
}
