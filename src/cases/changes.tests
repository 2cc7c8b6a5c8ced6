// Worked cases of `change` lines.
import server/scenarios { CommandResult, run_command }
import ../events { Event, Order, OrderItem }
import ../helpers { box, change, day, inspection, match_box, order_of_hats, request, scan }
import ../main { lines_of, refusal, rows_of, run_holding, with_tool }

fn boots_on_their_way(rest: [Event]) -> List<Event> {
  boots = OrderItem { sku: "boots-8", price: 90.00 }
  first: List<Event> = [
    :order(Order { date: day(0), order: "A", items: [boots] }),
    request(4, "R1", "boots-8", exchange_for: "boots-9"),
    scan(5, "R1"),
  ]
  first + rest
}

test "an exchange can be changed while its parcel is on the way" with scenarios {
  entries = boots_on_their_way([
    change(6, "R1", "boots-8", "boots-10"),
    box(8, "X1", "R1", "boots-8"),
    inspection(8, "X1", "boots-8", "new"),
  ])
  expected = """
    As of 2026-01-07

    Instructions: none

    Units
    A/1  boots-8  in transit  R1 for boots-10, timely

    Notices: none

    """
  with_tool(() => {
    expect run_holding("2026-01-07", entries[..4]) == CommandResult { stdout: expected }
    graded = run_holding("2026-01-09", entries)
    expect rows_of(graded, "Instructions")
      == ["1 | 2026-01-09 | A/1 | replace with boots-10 | graded new"]
    expect rows_of(graded, "Units")
      == ["A/1 | boots-8 > boots-10 | replaced | window ends 2026-02-08"]
  })
}

test "a received unit can be changed to a refund after its window has closed" with scenarios {
  entries = boots_on_their_way([
    box(42, "X1", "R1", "boots-8"),
    change(43, "R1", "boots-8", none),
    inspection(44, "X1", "boots-8", "new"),
  ])
  with_tool(() => {
    expect rows_of(run_holding("2026-02-13", entries[..5]), "Units")
      == ["A/1 | boots-8 | received | R1 for a refund, timely, in box X1"]
    expect rows_of(run_holding("2026-02-14", entries), "Instructions")
      == ["1 | 2026-02-14 | A/1 | refund 90.00 | graded new"]
  })
}

test "a change is for all of a SKU or for one unit, and can be repeated" with scenarios {
  entries: List<Event> = [
    order_of_hats("A", [20.00, 20.00, 20.00]),
    request(4, "R1", "hat", 3),
    change(5, "R1", "hat", "cap"),
    change(5, "R1", "hat", none, unit: 2),
    change(5, "R1", "hat", none, unit: 2),
    box(8, "X1", "R1", "hat", 3),
    inspection(8, "X1", "hat", "new", 2),
    inspection(8, "X1", "hat", "worn"),
  ]
  with_tool(() => {
    ran = run_holding("2026-01-09", entries)
    expect rows_of(ran, "Instructions") == [
      "1 | 2026-01-09 | A/1 | replace with cap | graded new",
      "2 | 2026-01-09 | A/2 | refund 20.00 | graded new",
      "3 | 2026-01-09 | A/3 | refund 14.00 | graded worn",
    ]
    expect rows_of(ran, "Notices") == []
  })
}

test "a change leaves a settled unit alone, and gives a notice if there's no other" with scenarios {
  (asked, wish, declined): (Event, Text, List<Text>) = each(
    (change(9, "R1", "hat", none), "a refund", []),
    (change(9, "R1", "cap", none), "cap", ["cap"]),
    (change(9, "R1", "hat", none, unit: 1), "cap", ["hat"]),
  )
  entries: List<Event> = [
    order_of_hats("A", [20.00, 20.00]),
    request(4, "R1", "hat", 2, exchange_for: "cap"),
    box(8, "X1", "R1", "hat"),
    inspection(8, "X1", "hat", "new"),
    asked,
  ]
  with_tool(() => {
    ran = run_holding("2026-01-10", entries)
    expect rows_of(ran, "Instructions") == ["1 | 2026-01-09 | A/1 | replace with cap | graded new"]
    expect rows_of(ran, "Units") == [
      "A/1 | hat > cap | replaced | window ends 2026-02-08",
      "A/2 | hat | missing | R1 for {wish}, timely, not in box X1",
    ]
    expect rows_of(ran, "Notices")
      == declined.map(sku => "2026-01-10 | R1 | declined a change of {sku}: there's none to change")
  })
}

test "a unit that never came can be changed, by its return and with no empty SKU" with scenarios {
  command = "holding --today 2026-02-12"
  log = lines_of([
    order_of_hats("A", [20.00]),
    request(4, "R1", "hat"),
    change(42, "R1", "hat", "cap"),
  ])
  with_tool(() => {
    ran = run_command(command, input: log)
    expect rows_of(ran, "Instructions") == []
    expect rows_of(ran, "Units")
      == ["A/1 | hat | never came | R1 for cap, not handed over, window ends 2026-01-31"]
    expect run_command(command, input: log + lines_of([change(42, "R9", "hat", "cap")]))
      == refusal("line 4: return R9 hasn't been requested")
    expect run_command(command, input: log.replace(`"cap"`, `""`))
      == refusal(`line 3: "exchange_for": can't be empty`)
    expect run_command(
      command,
      input: log + `{"type":"change","date":"2026-02-12","return":"R1","sku":""}`,
    ) == refusal(`line 4: "sku": can't be empty`)
  })
}

test "a unit that was sent back as late can be changed, in case it's reopened" with scenarios {
  entries: List<Event> = [
    order_of_hats("A", [20.00]),
    request(4, "R1", "hat", exchange_for: "cap"),
    box(32, "X1", "R1", "hat"),
    inspection(32, "X1", "hat", "new"),
    change(33, "R1", "hat", none),
    scan(34, "R1", scanned: 29),
    box(36, "X2", "R1", "hat"),
    inspection(36, "X2", "hat", "new"),
  ]
  with_tool(() => {
    expect rows_of(run_holding("2026-02-03", entries[..5]), "Units")
      == ["A/1 | hat | sent back | R1 for a refund, late"]
    expect rows_of(run_holding("2026-02-06", entries), "Instructions") == [
      "1 | 2026-02-02 | A/1 | send back hat | handed over late",
      "2 | 2026-02-06 | A/1 | refund 20.00 | graded new",
    ]
  })
}

test "an early refund that's changed to an exchange is charged again with the replacement"
    with scenarios {
  entries: List<Event> = [
    order_of_hats("A", [20.00]),
    request(4, "R1", "hat", early_refund: true),
    box(8, "X1", "R1", "hat"),
    change(9, "R1", "hat", "cap"),
    inspection(10, "X1", "hat", "new"),
  ]
  with_tool(() => {
    expect rows_of(run_holding("2026-01-10", entries[..4]), "Units")
      == ["A/1 | hat | received | R1 for cap, refunded early, timely, in box X1"]
    expect rows_of(run_holding("2026-03-01", entries), "Instructions") == [
      "1 | 2026-01-05 | A/1 | refund 20.00 | early, before the goods came",
      "2 | 2026-01-11 | A/1 | replace with cap | graded new",
      "3 | 2026-01-11 | A/1 | charge again 20.00 | graded new",
    ]
  })
}

test "an exchange that's changed to a refund isn't refunded early" with scenarios {
  entries: List<Event> = [
    order_of_hats("A", [20.00]),
    request(4, "R1", "hat", exchange_for: "cap", early_refund: true),
    change(5, "R1", "hat", none),
  ]
  with_tool(() => {
    expect rows_of(run_holding("2026-01-06", entries), "Instructions") == []
    ran = run_holding("2026-02-11", entries)
    expect rows_of(ran, "Instructions") == []
    expect rows_of(ran, "Units")
      == ["A/1 | hat | never came | R1 for a refund, not handed over, window ends 2026-01-31"]
  })
}

test "a match gives what was asked for last, though the grade came first" with scenarios {
  entries: List<Event> = [
    order_of_hats("A", [20.00]),
    request(4, "R1", "hat"),
    box(8, "X1", none, "hat"),
    inspection(8, "X1", "hat", "new"),
    change(9, "R1", "hat", "cap"),
    match_box(10, "X1", "R1"),
  ]
  with_tool(() => {
    ran = run_holding("2026-01-11", entries)
    expect rows_of(ran, "Instructions")[1..]
      == ["2 | 2026-01-11 | A/1 | replace with cap | graded new"]
    expect rows_of(ran, "Units") == ["A/1 | hat > cap | replaced | window ends 2026-02-10"]
  })
}

test "a change after a match leaves the box with as much to grade" with scenarios {
  entries: List<Event> = [
    order_of_hats("A", [20.00]),
    request(4, "R1", "hat", exchange_for: "cap"),
    box(8, "X1", none, "hat", 2),
    match_box(9, "X1", "R1"),
    change(9, "R1", "hat", none),
    inspection(10, "X1", "hat", "new", 2),
  ]
  with_tool(() => {
    ran = run_holding("2026-01-11", entries)
    expect rows_of(ran, "Instructions")[1..] == ["2 | 2026-01-11 | A/1 | refund 20.00 | graded new"]
    expect rows_of(ran, "Held") == ["X1 | 1 x hat | until 2026-01-23 | no return expects it"]
    expect run_holding("2026-01-11", entries + [inspection(10, "X1", "hat", "new")])
      == refusal("line 7: box X1 has 0 of hat left to inspect")
  })
}
