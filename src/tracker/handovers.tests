import random
import ../helpers { box, day, inspection, request, request_for, scan }

test "each unit of a return is timely by its own window" {
  both = [RequestItem { sku: "shirt" }, RequestItem { sku: "radio" }]
  tracker = track([request_for(10, "R", both), scan(40, "R", scanned: 20)])
  expect tracker.unit(1).is_timely() and not tracker.unit(3).is_timely()
}

test "a box that arrives in the window needs no scan" {
  tracker = track([
    request(1, "R", "shirt"),
    box(30, "B", "R", "shirt"),
    inspection(60, "B", "shirt", "worn"),
  ])
  expect tracker.tasks() == [:for_unit(0, :refund(14.00, :graded("worn")))]
}

test "a scan that's logged before its request still counts" {
  tracker = track([scan(30, "R"), scan(30, "R"), request(30, "R", "shirt")])
  expect tracker.unit(1).is_timely()
  expect tracker.oddities() == [:scan_without_request]
}

test "a scan that's reported after a late box, but before its inspection, makes it timely" {
  tracker = track([
    request(1, "R", "shirt"),
    box(40, "B", "R", "shirt"),
    scan(41, "R", scanned: 29),
    inspection(42, "B", "shirt", "new"),
  ])
  expect tracker.unit(1).state == :refunded(20.00)
}

test "staff are told when goods that they sent back as late turn out to be timely" {
  tracker = track([
    request(1, "R", "shirt"),
    box(40, "B", "R", "shirt"),
    inspection(40, "B", "shirt", "new"),
    scan(41, "R", scanned: 31),
    scan(42, "R", scanned: 30),
    box(43, "B again", "R", "shirt"),
    inspection(43, "B again", "shirt", "new"),
  ])
  expect tracker.notices == [Notice { date: day(42), return_id: "R", about: :reopened("shirt") }]
  expect tracker.tasks()
    == [:for_unit(0, :send_back("shirt", :late)), :for_unit(0, :refund(20.00, :graded("new")))]
}

test "a scan from before the order doesn't make a late return timely" {
  tracker = track([
    request(1, "R", "shirt"),
    scan(2, "R", scanned: -1),
    box(200, "B", "R", "shirt"),
    inspection(201, "B", "shirt", "new"),
  ])
  expect tracker.tasks() == [:for_unit(0, :send_back("shirt", :late))]
}

test "a scan from before the order doesn't hide one in the window, whichever is logged first" {
  (first, second) = each((-1, 0), (0, -1))
  var log: List<Event> = [scan(1, "R", scanned: first), scan(1, "R", scanned: second)]
  log.insert(each(0..=2), request(1, "R", "shirt"))
  expect track(log).unit(1).is_timely()
}

test "a stray scan from before a replacement was sent isn't its handover" {
  tracker = track([
    request(1, "R", "radio", exchange_for: "clock"),
    scan(2, "S"),
    box(3, "B", "R", "radio"),
    inspection(3, "B", "radio", "new"),
    request(4, "S", "clock"),
  ])
  expect tracker.unit(3).state is :returning(current) and current.handed_over is none
}

test "a scan that's too early for any unit of its return gives one notice" (seed: u64) {
  var rng = random.new(seed)
  var tracker = like_hats_on_a_return(edit rng)
  for name in ["B", "C"][..rng.below(3)] {
    tracker.record(box(10, name, "R", "hat"))
    tracker.record(inspection(10, name, "hat", "new"))
  }

  scanned = each(-365, -1, 0, 8, 9, 10)
  is_too_early =
    tracker.ledger.units.any(unit => unit.is_on("R") and day(scanned) < unit.window.opened)
  known = tracker.notices.size
  tracker.record(scan(10, "R", scanned))
  expect tracker.notices.size - known == if is_too_early { 1 } else { 0 }
}

test "goods that were handed over in time aren't left as late, whenever the scan is logged" (
  seed: u64,
) {
  var rng = random.new(seed)
  var tracker = like_hats_on_a_return(edit rng)
  handed_over = 10 + rng.below(40)
  arrived = handed_over + rng.below(30)
  in_box = 1 + rng.below(tracker.ledger.units.size)
  in_time = tracker.ledger.units.count(unit => unit.window.covers(day(handed_over)))

  var log: List<Event> = [
    box(arrived, "B", "R", "hat", in_box),
    inspection(arrived, "B", "hat", "new", in_box),
  ]
  log.insert(each(0..=2), scan(arrived, "R", scanned: handed_over))
  for event in log { tracker.record(event) }

  left_as_late = tracker.ledger.units.count(
    unit => unit.state is :returning(current) and current.stage is :sent_back_late
  )
  expect left_as_late == max(in_box - in_time, 0)
}
