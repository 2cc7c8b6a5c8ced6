import ./helpers { day, purchase, request, request_for, scan, store_policy }

// Follows a log that begins with `purchase`.
fn track(log: [Event]) -> Tracker {
  var tracker = Tracker.new(store_policy())
  tracker.record(purchase())
  for event in log { tracker.record(event) }
  tracker
}

fn Tracker.unit(self, number: Int) -> Unit { @ledger.units[number - 1] }
fn Tracker.oddities(self) -> List<Oddity> { @notices.map(notice => notice.about) }

test "a request is authorized as far as the order and its windows allow" {
  wanted = [
    RequestItem { sku: "shirt", quantity: 3 },
    RequestItem { sku: "radio" },
    RequestItem { sku: "hat" },
  ]
  tracker = track([request_for(15, "R", wanted)])
  expect tracker.ledger.units.map(unit => unit.is_on("R")) == [true, true, false]
  expect tracker.oddities() == [
    :declined("shirt", 1, :none_left),
    :declined("radio", 1, :window_closed),
    :declined("hat", 1, :not_in_order),
  ]
}

test "a unit can't be on two returns" {
  tracker = track([request(14, "R", "radio"), request(14, "S", "radio")])
  expect tracker.unit(3).is_on("R")
  expect tracker.oddities() == [:declined("radio", 1, :none_left)]
}

test "a request for an unknown order is declined" {
  items: List<RequestItem> = [RequestItem { sku: "shirt" }]
  tracker = track([:request(Request { date: day(1), return_id: "R", order: "Z", items })])
  expect tracker.oddities() == [:declined("shirt", 1, :unknown_order)]
}

test "a request can name its unit" {
  expect track([request_for(1, "R", [RequestItem { sku: "shirt", unit: 2 }])]).unit(2).is_on("R")
  both = [RequestItem { sku: "shirt" }, RequestItem { sku: "shirt", unit: 1 }]
  expect track([request_for(1, "R", both)]).notices == []
}

test "each unit of a return is timely by its own window" {
  both = [RequestItem { sku: "shirt" }, RequestItem { sku: "radio" }]
  tracker = track([request_for(10, "R", both), scan(40, "R", scanned: 20)])
  expect tracker.unit(1).is_timely() and not tracker.unit(3).is_timely()
}

test "a scan that's logged before its request still counts" {
  tracker = track([scan(30, "R"), scan(30, "R"), request(30, "R", "shirt")])
  expect tracker.unit(1).is_timely()
  expect tracker.oddities() == [:scan_without_request]
}

test "a mistake in the log is refused" {
  var tracker = track([])
  expect tracker.record(purchase()) fails :repeated_order("A")
  tracker.record(request(5, "R", "shirt"))
  expect tracker.record(request(6, "R", "radio")) fails :repeated_return("R")
  expect tracker.record(scan(4, "R")) fails :out_of_order(_)
  expect tracker.record(scan(6, "R", scanned: 7)) fails :scanned_in_future
  expect tracker.today == day(5)
}
