import ../helpers { box, holding_policy, inspection, order_of_hats, request, scan }

test "returns that a label's scan would reopen take their place among those that goods could be" {
  var tracker = Tracker.new(holding_policy())
  for number in 1..=5 { tracker.record(order_of_hats("A{number}", [20.00])) }
  for number in 1..=5 {
    tracker.record(request(4, "R{number}", "hat", order: "A{number}"))
  }

  tracker.record(scan(29, "unknown"))
  for number in [2, 4] {
    tracker.record(box(32, "X{number}", "R{number}", "hat"))
    tracker.record(inspection(32, "X{number}", "hat", "new"))
  }

  for event in [box(33, "Y", "unknown", "hat"), box(33, "Z", none, "hat")] { tracker.record(event) }
  expect tracker.held(3).map(row => (row.could_be.join(" "), row.more_returns))
    == [("R5 R4 R3", 2), ("R5 R3 R1", 0)]
}
