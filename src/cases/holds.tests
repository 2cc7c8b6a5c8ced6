// Worked cases of holding unmatched goods, and of the Held section.
import json
import server/scenarios { CommandResult, run_command }
import ../events { Event }
import ../helpers { box, inspection, mixed_box, order_of_hats, release, request }
import ../main { refusal, rows_of, run_holding, with_tool }

// A hat is refunded early, and comes back worn on Jan 30, with no label.
pub fn hat_with_no_label() -> List<Event> {
  [
    order_of_hats("A", [20.00]),
    request(4, "R1", "hat", early_refund: true),
    box(29, "X1", none, "hat"),
    inspection(29, "X1", "hat", "worn"),
  ]
}

test "unmatched goods are held to the hold's last day, and the grace runs on" with scenarios {
  expected: List<Text> = [
    "1 | 2026-01-05 | A/1 | refund 20.00 | early, before the goods came",
    "2 | 2026-01-30 | box X1 | hold 1 x hat | no return label",
    "3 | 2026-02-11 | A/1 | charge again 20.00 | the goods never came",
    "4 | 2026-02-14 | box X1 | send back 1 x hat | the hold ended",
  ]
  (today, count) = each(("2026-01-30", 2), ("2026-02-13", 3), ("2026-02-14", 4))
  with_tool(() => {
    expect rows_of(run_holding(today, hat_with_no_label()), "Instructions") == expected[..count]
  })
}

test "holds end after that day's charges, and before its log lines" with scenarios {
  entries = [
    order_of_hats("A", [20.00]),
    request(4, "R1", "hat", early_refund: true),
    box(25, "X1", none, "brick"),
    mixed_box(26, "X2", none, [("sock", 2), ("brick", 1)]),
    box(41, "X3", none, "sock"),
  ]
  with_tool(() => {
    ran = run_holding("2026-02-11", entries)
    expect rows_of(ran, "Instructions")[4..] == [
      "5 | 2026-02-10 | box X1 | send back 1 x brick | the hold ended",
      "6 | 2026-02-11 | A/1 | charge again 20.00 | the goods never came",
      "7 | 2026-02-11 | box X2 | send back 2 x sock | the hold ended",
      "8 | 2026-02-11 | box X2 | send back 1 x brick | the hold ended",
      "9 | 2026-02-11 | box X3 | hold 1 x sock | no return label",
    ]
    expect rows_of(ran, "Held") == ["X3 | 1 x sock | until 2026-02-25 | no return expects it"]
  })
}

test "a hold that outlasts the calendar never ends" with scenarios {
  (came, until) = each(("9999-12-17", "until 9999-12-31"), ("9999-12-18", "hold never ends"))
  log = `{"type":"box","box":"X1","items":{"hat":1},"date":` + json.quote(came) + "}"
  with_tool(() => {
    expect rows_of(run_command("holding --today 9999-12-31", input: log), "Held")
      == ["X1 | 1 x hat | {until} | no return expects it"]
  })
}

test "a release sends back all that's held from a box, once" with scenarios {
  entries = [mixed_box(0, "X1", "R1", [("sock", 2), ("brick", 1)]), box(0, "X2", none, "hat")]
  with_tool(() => {
    expect rows_of(run_holding("2026-01-16", entries + [release(14, "X1")]), "Instructions")[3..]
      == [
        "4 | 2026-01-15 | box X1 | send back 2 x sock | released",
        "5 | 2026-01-15 | box X1 | send back 1 x brick | released",
        "6 | 2026-01-16 | box X2 | send back 1 x hat | the hold ended",
      ]
    expect run_holding("2026-01-16", entries + [release(1, "X1"), release(1, "X1")])
      == refusal("line 4: nothing is held from box X1")
    expect run_holding("2026-01-16", entries + [release(15, "X1")])
      == refusal("line 3: nothing is held from box X1")
  })
}

test "released goods that had no grade can be given one, which earns nothing" with scenarios {
  entries: List<Event> = [
    order_of_hats("A", [20.00]),
    request(4, "R1", "hat"),
    box(8, "X1", none, "hat", 2),
    inspection(8, "X1", "hat", "new"),
    release(9, "X1"),
    inspection(10, "X1", "hat", "new"),
  ]
  with_tool(() => {
    expect rows_of(run_holding("2026-01-11", entries), "Instructions")[1..]
      == ["2 | 2026-01-10 | box X1 | send back 2 x hat | released"]
    expect run_holding("2026-01-11", entries + [inspection(10, "X1", "hat", "new")])
      == refusal("line 7: box X1 has 0 of hat left to inspect")
  })
}

test "held goods are listed between the units and the notices" with scenarios {
  expected = """
    As of 2026-01-30

    Instructions
    1  2026-01-05  A/1     refund 20.00  early, before the goods came
    2  2026-01-30  box X1  hold 1 x hat  no return label

    Units
    A/1  hat  authorized  R1 refunded early, not handed over, window ends 2026-01-31

    Held
    X1  1 x hat  until 2026-02-13  could be R1

    Notices: none

    """
  with_tool(() => {
    expect run_holding("2026-01-30", hat_with_no_label()) == CommandResult { stdout: expected }
  })
}

pub fn box_of_two_returns() -> List<Event> {
  [
    order_of_hats("A", [20.00]),
    order_of_hats("B", [50.00]),
    request(4, "R1", "hat"),
    request(4, "R2", "hat", order: "B"),
    mixed_box(8, "X1", "R1", [("hat", 2), ("brick", 1)]),
  ]
}

test "each SKU that's held names the returns that could take it" with scenarios {
  with_tool(() => {
    expect rows_of(run_holding("2026-01-09", box_of_two_returns()), "Held") == [
      "X1 | 1 x hat | until 2026-01-23 | could be R2",
      "X1 | 1 x brick | until 2026-01-23 | no return expects it",
    ]
  })
}

// A box for R1 comes before any request, and before order F.
pub fn box_before_six_requests() -> List<Event> {
  orders: List<Text> = ["A", "B", "C", "D", "E", "F"]
  var entries = orders[..5].map(order => order_of_hats(order, [20.00]))
  entries.extend([box(2, "X1", "R1", "hat"), order_of_hats("F", [20.00], on: 3)])
  for at, order in orders { entries.push(request(4, "R{at + 1}", "hat", order: order)) }
  entries
}

test "a row names three returns at most: the label's, and then the latest" with scenarios {
  (requests, owners) =
    each((6, "R1, R5, R4 and 2 more"), (4, "R1, R4, R3 and 1 more"), (3, "R1, R3, R2"))
  entries = box_before_six_requests()
  with_tool(() => {
    expect rows_of(run_holding("2026-01-05", entries[..7 + requests]), "Held")
      == ["X1 | 1 x hat | until 2026-01-17 | could be {owners}"]
  })
}
