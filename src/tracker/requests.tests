import ../helpers { box, inspection, order_of_hats, request, request_for, store_policy }

test "a request is authorized as far as the order and its windows allow" {
  wanted = [
    RequestItem { sku: "shirt", quantity: 3 },
    RequestItem { sku: "radio" },
    RequestItem { sku: "hat" },
  ]
  tracker = track([request_for(15, "R", wanted)])
  expect tracker.ledger.units.map(unit => unit.is_on("R")) == [true, true, false]
  expect tracker.oddities() == [
    :declined("shirt", 1, :none_left),
    :declined("radio", 1, :window_closed),
    :declined("hat", 1, :not_in_order),
  ]
}

test "a unit can't be on two returns" {
  tracker = track([request(14, "R", "radio"), request(14, "S", "radio")])
  expect tracker.unit(3).is_on("R")
  expect tracker.oddities() == [:declined("radio", 1, :none_left)]
}

test "a request for an unknown order is declined" {
  tracker = track([request(1, "R", "shirt", order: "Z")])
  expect tracker.oddities() == [:declined("shirt", 1, :unknown_order)]
}

test "a request can name its unit" {
  expect track([request(1, "R", "shirt", unit: 2)]).unit(2).is_on("R")
  both = [RequestItem { sku: "shirt" }, RequestItem { sku: "shirt", unit: 1 }]
  expect track([request_for(1, "R", both)]).notices == []
}

test "of an original and a replacement that are alike, the one with more time is returned" {
  tracker = track([
    request(1, "R", "shirt", unit: 2, exchange_for: "shirt"),
    box(9, "B", "R", "shirt"),
    inspection(10, "B", "shirt", "new"),
    request(29, "S", "shirt"),
  ])
  expect tracker.unit(1).state == :kept and tracker.unit(2).is_on("S")
}

test "an exchange takes the dearest too, but a cheaper unit with more time comes first" {
  var tracker = Tracker.new(store_policy())
  log = [
    order_of_hats("A", [5.00, 20.00, 20.00, 50.00]),
    request(1, "R", "hat", unit: 1, exchange_for: "hat"),
    box(9, "B", "R", "hat"),
    inspection(9, "B", "hat", "new"),
    request(10, "S", "hat", exchange_for: "cap"),
    request(10, "T", "hat", exchange_for: "cap"),
    request(10, "U", "hat", exchange_for: "cap"),
  ]
  for event in log { tracker.record(event) }
  expect tracker.ledger.units.map(unit => unit.return_id() else "kept") == ["S", "U", "kept", "T"]
}

test "a rejected unit can be returned again, but only under its new label" {
  tracker = track([
    request(1, "R", "radio"),
    box(2, "B", "R", "radio"),
    inspection(3, "B", "radio", "broken"),
    request(9, "S", "radio"),
    box(10, "C", "R", "radio"),
  ])
  expect tracker.tasks()[0] == :for_unit(2, :send_back("radio", :graded("broken")))
  expect tracker.tasks()[1] is :send_back_unmatched(_)
  expect tracker.unit(3).is_expected_on("S") and not tracker.unit(3).is_timely()
}
