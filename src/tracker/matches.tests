import ../helpers {
  box, holding_policy, inspection, match_box, order_of_hats, request, request_for, scan,
  store_policy,
}

test "held goods never go to a replacement that was sent after they came, timely though it is" {
  var tracker = track_under(holding_policy(), [
    box(8, "X", none, "shirt", 2),
    inspection(8, "X", "shirt", "new", 2),
    request(8, "R", "shirt", exchange_for: "shirt"),
    box(9, "B", "R", "shirt"),
    inspection(9, "B", "shirt", "new"),  // Unit 1's window now opens on day 9.
    request(10, "S", "shirt", 2),
    scan(10, "S"),
    match_box(11, "X", "S"),
  ])
  expect tracker.tasks()[2..] == [:for_unit(1, :refund(20.00, :graded("new")))]
  expect tracker.unit(1).state is :returning(current) and current.stage == :missing("X")
  expect tracker.notices == []
  expect tracker.held().map(row => (row.quantity, row.could_be.size)) == [(1, 0)]
  expect tracker.record(match_box(11, "X", "S")) fails :nothing_to_match("X", "S")
}

test "a match that makes a unit timely in another box puts it first for that box's grades" {
  all = [RequestItem { sku: "shirt", quantity: 2 }, RequestItem { sku: "radio" }]
  tracker = track_under(Policy { ..store_policy(), hold_days: 60 }, [
    request(1, "R", "shirt", exchange_for: "shirt"),
    box(8, "X", none, "radio"),
    box(9, "B", "R", "shirt"),
    inspection(9, "B", "shirt", "new"),
    request_for(10, "S", all),
    box(40, "C", "S", "shirt", 2),
    match_box(40, "X", "S"),
    inspection(40, "C", "shirt", "new"),
    inspection(40, "C", "shirt", "broken"),
  ])
  expect tracker.tasks()[2..]
    == [:for_unit(1, :refund(20.00, :graded("new"))), :for_unit(0, :send_back("shirt", :late))]
}

test "a scan that a match carried over to a return doesn't carry on by that return's label" {
  var tracker = Tracker.new(holding_policy())
  for name in ["A", "B"] { tracker.record(order_of_hats(name, [20.00])) }
  for name in ["A", "B"] { tracker.record(request(4, name, "hat", order: name)) }
  log = [
    scan(29, "unknown"),
    box(33, "X", "unknown", "hat"),
    match_box(33, "X", "A"),
    box(34, "Y", "A", "hat"),
    match_box(34, "Y", "B"),
  ]
  for event in log { tracker.record(event) }
  expect tracker.ledger.units.map(unit => unit.is_timely()) == [true, false]
}
