import random
import ../helpers { box, day, inspection, order_of_hats, request, request_for, scan, store_policy }
import ../policy { Amount, Money }

test "a short box holds the unit that was refunded early, and not a free one that's alike" {
  hats = [OrderItem { sku: "hat", price: 0.00 }, OrderItem { sku: "hat", price: 8.00 }]
  var tracker = Tracker.new(store_policy())
  tracker.record(:order(Order { date: day(0), order: "A", items: hats }))
  tracker.record(request(1, "R", "hat", 2, early_refund: true))
  tracker.record(box(2, "B", "R", "hat"))
  tracker.advance_to(day(90))
  expect tracker.tasks() == [:for_unit(1, :refund(8.00, :early))]
}

test "a short box isn't sent back as late because its scan was logged after it" {
  both = [RequestItem { sku: "shirt", unit: 1 }, RequestItem { sku: "shirt", unit: 2 }]
  tracker = track([
    request(1, "R", "shirt", unit: 2, exchange_for: "shirt"),
    box(9, "B", "R", "shirt"),
    inspection(9, "B", "shirt", "new"),  // Unit 2's window now ends on day 39.
    request_for(19, "S", both),
    box(40, "C", "S", "shirt"),
    scan(40, "S", scanned: 35),
    inspection(41, "C", "shirt", "new"),
  ])
  expect tracker.tasks()[1..] == [:for_unit(1, :refund(20.00, :graded("new")))]
}

test "of like items, the customer is refunded for the dearest that could have come" (seed: u64) {
  var rng = random.new(seed)
  prices: List<Money> = List.filled_by(2 + rng.below(4), _ => Amount.units(500 * rng.below(5)))
  in_box = 1 + rng.below(prices.size)
  as_new = 1 + rng.below(in_box)

  var tracker = Tracker.new(store_policy())
  tracker.record(order_of_hats("A", prices))
  tracker.record(
    each(
      request(1, "R", "hat", prices.size),
      request(1, "R", "hat", prices.size, early_refund: true),
    )
  )
  tracker.record(box(2, "B", "R", "hat", in_box))
  tracker.record(inspection(3, "B", "hat", "new", as_new))
  if as_new < in_box {
    tracker.record(inspection(3, "B", "hat", "broken", in_box - as_new))
  }

  tracker.advance_to(day(90))
  expect tracker.ledger.units.sum(unit => unit.refunded().units)
    == prices.sorted().last_items(as_new).sum(price => price.units)
}

test "the first grade goes to the timely unit in a box, though its scan was logged after the box" {
  tracker = track([
    request(1, "R", "shirt", exchange_for: "shirt"),
    box(9, "B", "R", "shirt"),
    inspection(9, "B", "shirt", "new"),
    request(10, "S", "shirt", 2),
    box(40, "C", "S", "shirt", 2),
    scan(40, "S", scanned: 8),
    inspection(40, "C", "shirt", "new"),
    inspection(40, "C", "shirt", "broken"),
  ])
  expect tracker.tasks()[1..]
    == [:for_unit(1, :refund(20.00, :graded("new"))), :for_unit(0, :send_back("shirt", :late))]
}

test "a full box is graded alike, whether it or its scan is logged first" (seed: u64) {
  var rng = random.new(seed)
  var box_first = like_hats_on_a_return(edit rng), scan_first = copy box_first
  arrived = 10 + rng.below(50)
  count = box_first.ledger.units.size
  parcel = box(arrived, "B", "R", "hat", count)
  handover = scan(arrived, "R", scanned: rng.below(arrived))
  for event in [parcel, handover] { box_first.record(event) }
  for event in [handover, parcel] { scan_first.record(event) }

  for _ in 0..count {
    graded = inspection(arrived, "B", "hat", ["new", "worn", "broken"][rng.below(3)])
    box_first.record(graded)
    scan_first.record(graded)
  }

  expect box_first.tasks() == scan_first.tasks()
}

// Units 1 and 2 are replacements from day 9, and a late box on day 40 is taken to hold them. The
// grace of the others ends that day. All are refunded early but unit 5, which is to be exchanged.
fn two_hats_taken_for_replacements() -> Tracker {
  var tracker = Tracker.new(store_policy())
  tracker.record(order_of_hats("A", [1.00, 1.00, 9.00, 5.00, 8.00]))
  tracker.record(request_for(1, "R", [
    RequestItem { sku: "hat", unit: 1, exchange_for: "hat" },
    RequestItem { sku: "hat", unit: 2, exchange_for: "hat" },
  ]))
  tracker.record(box(9, "B", "R", "hat", 2))
  tracker.record(inspection(9, "B", "hat", "new", 2))
  items: List<RequestItem> = [
    RequestItem { sku: "hat", quantity: 4 },
    RequestItem { sku: "hat", unit: 5, exchange_for: "cap" },
  ]
  tracker.record(request_for(10, "S", items, early_refund: true))
  tracker.record(box(40, "C", "S", "hat", 2))
  tracker
}

test "a scan between two grades saves the second item" {
  var tracker = two_hats_taken_for_replacements()
  tracker.record(inspection(40, "C", "hat", "new"))
  tracker.record(scan(40, "S", scanned: 8))
  tracker.record(inspection(40, "C", "hat", "new"))
  expect tracker.tasks().count(task => task is :for_unit(_, :send_back(_, :late))) == 1
  expect tracker.unit(3).state == :refunded(9.00)
}

test "an early refund only wins the goods while it stands" {
  (graded_on, settled, awaited) = each((40, 4, 5), (41, 5, 4))
  var tracker = two_hats_taken_for_replacements()
  tracker.record(scan(40, "S", scanned: 8))
  tracker.record(inspection(40, "C", "hat", "new"))
  tracker.record(inspection(graded_on, "C", "hat", "new"))
  expect not tracker.unit(settled).is_on("S") and tracker.unit(awaited).is_expected_on("S")
}
