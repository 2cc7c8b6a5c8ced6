// Worked cases of `match` lines: which goods and grades they give out, and which handovers count.
import server/scenarios
import ../events { Event, Quantity }
import ../helpers { box, inspection, match_box, mixed_box, order_of_hats, release, request, scan }
import ../main { refusal, rows_of, run_holding, with_tool }
import ./holds { box_before_six_requests, box_of_two_returns, hat_with_no_label }

test "a match settles graded goods that day, up to the hold's last" with scenarios {
  with_tool(() => {
    early = run_holding("2026-02-03", hat_with_no_label() + [match_box(33, "X1", "R1")])
    expect rows_of(early, "Instructions")[2..]
      == ["3 | 2026-02-03 | A/1 | charge again 6.00 | graded worn"]
    expect rows_of(early, "Units") == ["A/1 | hat | refunded | 14.00 of 20.00"]
    expect not early.stdout.contains("Held")

    last = run_holding("2026-02-14", hat_with_no_label() + [match_box(43, "X1", "R1")])
    expect rows_of(last, "Instructions")[2..] == [
      "3 | 2026-02-11 | A/1 | charge again 20.00 | the goods never came",
      "4 | 2026-02-13 | A/1 | refund 14.00 | graded worn",
    ]
    expect run_holding("2026-02-14", hat_with_no_label() + [match_box(44, "X1", "R1")])
      == refusal("line 5: nothing is held from box X1")
  })
}

fn three_hats_matched_to_two() -> List<Event> {
  [
    order_of_hats("A", [5.00, 50.00]),
    request(4, "R1", "hat", 2),
    box(8, "X1", none, "hat", 3),
    inspection(8, "X1", "hat", "worn"),
    match_box(9, "X1", "R1"),
  ]
}

test "a match takes graded goods first, and the next grade goes to its other unit" with scenarios {
  with_tool(() => {
    matched = run_holding("2026-01-10", three_hats_matched_to_two())
    expect rows_of(matched, "Instructions")[1..]
      == ["2 | 2026-01-10 | A/2 | refund 35.00 | graded worn"]
    expect rows_of(matched, "Units")[0]
      == "A/1 | hat | received | R1 for a refund, timely, in box X1"

    graded =
      run_holding("2026-01-11", three_hats_matched_to_two() + [inspection(10, "X1", "hat", "new")])
    expect rows_of(graded, "Instructions")[2..]
      == ["3 | 2026-01-11 | A/1 | refund 5.00 | graded new"]
    for ran in [matched, graded] {
      expect rows_of(ran, "Held") == ["X1 | 1 x hat | until 2026-01-23 | no return expects it"]
    }
  })
}

test "each match takes the next grade, and what's left is held to the same last day"
    with scenarios {
  entries: List<Event> = [
    order_of_hats("A", [20.00]),
    order_of_hats("B", [20.00]),
    request(4, "R1", "hat"),
    request(4, "R2", "hat", order: "B"),
    box(8, "X1", none, "hat", 3),
    inspection(8, "X1", "hat", "worn"),
    inspection(8, "X1", "hat", "new"),
    match_box(9, "X1", "R2"),
    match_box(11, "X1", "R1"),
  ]
  with_tool(() => {
    expect rows_of(run_holding("2026-01-12", entries), "Held")
      == ["X1 | 1 x hat | until 2026-01-23 | no return expects it"]
    expect rows_of(run_holding("2026-01-24", entries), "Instructions")[1..] == [
      "2 | 2026-01-10 | B/1 | refund 14.00 | graded worn",
      "3 | 2026-01-12 | A/1 | refund 20.00 | graded new",
      "4 | 2026-01-24 | box X1 | send back 1 x hat | the hold ended",
    ]
  })
}

test "a box's grades go to its units in the usual order, whatever their return" with scenarios {
  entries = box_of_two_returns() + [
    match_box(9, "X1", "R2"),
    inspection(10, "X1", "hat", "new"),
    inspection(10, "X1", "hat", "worn"),
    release(11, "X1"),
  ]
  with_tool(() => {
    expect rows_of(run_holding("2026-01-12", entries), "Instructions") == [
      "1 | 2026-01-09 | box X1 | hold 1 x hat | not expected on R1",
      "2 | 2026-01-09 | box X1 | hold 1 x brick | not expected on R1",
      "3 | 2026-01-11 | B/1 | refund 50.00 | graded new",
      "4 | 2026-01-11 | A/1 | refund 14.00 | graded worn",
      "5 | 2026-01-12 | box X1 | send back 1 x brick | released",
    ]
    expect run_holding("2026-01-12", entries + [release(11, "X1")])
      == refusal("line 10: nothing is held from box X1")
    expect run_holding("2026-01-12", box_of_two_returns() + [match_box(9, "X1", "R1")])
      == refusal("line 6: return R1 expects nothing that's held from box X1")
  })
}

test "a later request takes no held goods, and a later order can't be matched" with scenarios {
  entries = box_before_six_requests()
  with_tool(() => {
    expect run_holding("2026-01-05", entries).stdout.count("authorized") == 6
    expect run_holding("2026-01-05", entries + [match_box(4, "X1", "R6")])
      == refusal("line 14: return R6 expects nothing that's held from box X1")
    expect run_holding("2026-01-05", entries + [match_box(4, "X1", "R9")])
      == refusal("line 14: return R9 hasn't been requested")
  })
}

test "a matched box is late by the day that it came, unless a scan says otherwise" with scenarios {
  (scans, instruction, timing): (List<Event>, Text, Text) = each(
    ([], "send back hat | handed over late", "late"),
    ([scan(29, "R1")], "refund 20.00 | graded new", "timely"),
  )
  var entries: List<Event> = [order_of_hats("A", [20.00, 20.00]), request(4, "R1", "hat", 2)]
  entries.extend(scans)
  entries.extend([
    box(32, "X1", none, "hat"),
    inspection(32, "X1", "hat", "new"),
    match_box(34, "X1", "R1"),
  ])
  with_tool(() => {
    ran = run_holding("2026-02-04", entries)
    expect rows_of(ran, "Instructions")[1..] == ["2 | 2026-02-04 | A/1 | {instruction}"]
    expect rows_of(ran, "Units")[1]
      == "A/2 | hat | missing | R1 for a refund, {timing}, not in box X1"
  })
}

// Two returns come in one box with R1's label, after their windows, and it's matched to R2.
fn late_box_of_two_returns(before_it_came: [Event]) -> List<Event> {
  var entries: List<Event> = [
    order_of_hats("A", [20.00]),
    order_of_hats("B", [20.00]),
    request(4, "R1", "hat"),
    request(4, "R2", "hat", order: "B"),
  ]
  entries.extend(before_it_came)
  entries.extend([
    box(33, "X1", "R1", "hat", 2),
    inspection(33, "X1", "hat", "new", 2),
    match_box(34, "X1", "R2"),
  ])
  entries
}

test "a scan of a box's label counts for the return that the box is matched to" with scenarios {
  with_tool(() => {
    ran = run_holding("2026-02-04", late_box_of_two_returns([scan(29, "R1")]))
    expect rows_of(ran, "Instructions")[2..] == ["3 | 2026-02-04 | B/1 | refund 20.00 | graded new"]
    expect rows_of(ran, "Notices") == []
  })
}

test "a label's scan doesn't carry over if it's logged after the match" with scenarios {
  with_tool(() => {
    ran = run_holding("2026-02-04", late_box_of_two_returns([]) + [scan(34, "R1", scanned: 29)])
    expect rows_of(ran, "Instructions")[2..]
      == ["3 | 2026-02-04 | B/1 | send back hat | handed over late"]
    expect rows_of(ran, "Units") == [
      "A/1 | hat | reopened | R1 for a refund, timely after all, but was sent back",
      "B/1 | hat | sent back | R2 for a refund, late",
    ]
    expect rows_of(ran, "Notices")
      == ["2026-02-04 | R1 | hat was sent back as late, but was timely: take it in as a new box"]
  })
}

test "the arrival of another box with the same label doesn't carry over" with scenarios {
  with_tool(() => {
    ran = run_holding("2026-02-04", late_box_of_two_returns([mixed_box(8, "X0", "R1", [])]))
    expect rows_of(ran, "Instructions")[2..]
      == ["3 | 2026-02-04 | B/1 | send back hat | handed over late"]
  })
}

test "a scan of a declined label reopens a unit for the goods in its box" with scenarios {
  entries: List<Event> = [
    order_of_hats("A", [20.00]),
    request(4, "R1", "hat"),
    request(9, "R2", "hat"),
    scan(29, "R2"),
    box(32, "X0", "R1", "hat"),
    inspection(32, "X0", "hat", "new"),
    box(33, "X1", "R2", "hat"),
    inspection(33, "X1", "hat", "new"),
  ]
  with_tool(() => {
    expect rows_of(run_holding("2026-02-03", entries), "Held")
      == ["X1 | 1 x hat | until 2026-02-17 | could be R1"]
    ran = run_holding("2026-02-04", entries + [match_box(34, "X1", "R1")])
    expect rows_of(ran, "Instructions") == [
      "1 | 2026-02-02 | A/1 | send back hat | handed over late",
      "2 | 2026-02-03 | box X1 | hold 1 x hat | not expected on R2",
      "3 | 2026-02-04 | A/1 | refund 20.00 | graded new",
    ]
    expect rows_of(ran, "Notices")
      == ["2026-01-10 | R2 | declined 1 x hat: there are no more to return"]
  })
}

// The hats on R1 are sent back as late, and then one that came in time is matched to it.
fn late_hats_and_a_timely_one(count: Quantity) -> List<Event> {
  [
    order_of_hats("A", List.filled(count, 20.00)),
    request(4, "R1", "hat", count),
    box(29, "X0", none, "hat"),
    box(32, "X1", "R1", "hat", count),
    inspection(32, "X0", "hat", "new"),
    inspection(32, "X1", "hat", "new", count),
    match_box(33, "X0", "R1"),
  ]
}

test "a match that reopens a unit and gives it goods asks for no new box" with scenarios {
  with_tool(() => {
    ran = run_holding("2026-02-03", late_hats_and_a_timely_one(1))
    expect rows_of(ran, "Instructions")[1..] == [
      "2 | 2026-02-02 | A/1 | send back hat | handed over late",
      "3 | 2026-02-03 | A/1 | refund 20.00 | graded new",
    ]
    expect rows_of(ran, "Notices") == []
  })
}

test "a match asks for a new box for the unit that it reopens and leaves without goods"
    with scenarios {
  with_tool(() => {
    ran = run_holding("2026-02-03", late_hats_and_a_timely_one(2))
    expect rows_of(ran, "Units") == [
      "A/1 | hat | refunded | 20.00 of 20.00",
      "A/2 | hat | reopened | R1 for a refund, timely after all, but was sent back",
    ]
    expect rows_of(ran, "Notices")
      == ["2026-02-03 | R1 | hat was sent back as late, but was timely: take it in as a new box"]
  })
}
