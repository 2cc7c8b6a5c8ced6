import random
import ./helpers {
  box, day, holding_policy, inspection, match_box, order_of_hats, purchase, request, request_for,
  scan, store_policy,
}
import ./ledger { Instruction, Task }
import ./policy { Amount, Money }

// Follows a log that begins with `purchase`.
fn track(log: [Event]) -> Tracker { track_under(store_policy(), log) }

fn track_under(rules: Policy, log: [Event]) -> Tracker {
  var tracker = Tracker.new(rules)
  tracker.record(purchase())
  for event in log { tracker.record(event) }
  tracker
}

fn Tracker.unit(self, number: Int) -> Unit { @ledger.units[number - 1] }
fn Tracker.tasks(self) -> List<Task> { @ledger.instructions.map(each => each.task) }
fn Tracker.oddities(self) -> List<Oddity> { @notices.map(notice => notice.about) }

test "each unit of a return is timely by its own window" {
  both = [RequestItem { sku: "shirt" }, RequestItem { sku: "radio" }]
  tracker = track([request_for(10, "R", both), scan(40, "R", scanned: 20)])
  expect tracker.unit(1).is_timely() and not tracker.unit(3).is_timely()
}

test "a scan that's logged before its request still counts" {
  tracker = track([scan(30, "R"), scan(30, "R"), request(30, "R", "shirt")])
  expect tracker.unit(1).is_timely()
  expect tracker.oddities() == [:scan_without_request]
}

test "a box that arrives in the window needs no scan" {
  tracker = track([
    request(1, "R", "shirt"),
    box(30, "B", "R", "shirt"),
    inspection(60, "B", "shirt", "worn"),
  ])
  expect tracker.tasks() == [:for_unit(0, :refund(14.00, :graded("worn")))]
}

test "a scan that's reported after a late box, but before its inspection, makes it timely" {
  tracker = track([
    request(1, "R", "shirt"),
    box(40, "B", "R", "shirt"),
    scan(41, "R", scanned: 29),
    inspection(42, "B", "shirt", "new"),
  ])
  expect tracker.unit(1).state == :refunded(20.00)
}

test "a short box settles what came, and the rest can follow" {
  var tracker = track([
    request(1, "R", "shirt", 2),
    box(5, "B", "R", "shirt"),
    inspection(6, "B", "shirt", "new"),
  ])
  expect tracker.tasks() == [:for_unit(0, :refund(20.00, :graded("new")))]
  expect tracker.unit(2).state is :returning(current) and current.stage == :missing("B")

  tracker.record(box(50, "C", "R", "shirt"))
  tracker.record(inspection(51, "C", "shirt", "new"))
  expect tracker.unit(2).state == :refunded(20.00)
}

test "the wrong item, or a wrong or missing label, earns nothing at any grade" {
  (return_id, sku): (Text?, Text) =
    each(("R", "brick"), ("R", "radio"), ("S", "shirt"), (none, "shirt"))
  tracker =
    track([request(1, "R", "shirt"), box(5, "B", return_id, sku), inspection(6, "B", sku, "new")])
  expect tracker.tasks()
    == [:send_back_unmatched(Unmatched { box: "B", return_id, sku, quantity: 1 })]
  expect tracker.unit(1).is_expected_on("R")
}

test "a box with more than was authorized earns one refund, and the label can't be used again" {
  tracker = track([
    request(1, "R", "shirt"),
    box(5, "B", "R", "shirt", 2),
    inspection(6, "B", "shirt", "new", 2),
    box(7, "C", "R", "shirt"),
    inspection(8, "C", "shirt", "new"),
  ])
  expect tracker.tasks() == [
    :send_back_unmatched(Unmatched { box: "B", return_id: "R", sku: "shirt", quantity: 1 }),
    :for_unit(0, :refund(20.00, :graded("new"))),
    :send_back_unmatched(Unmatched { box: "C", return_id: "R", sku: "shirt", quantity: 1 }),
  ]
}

test "exchanges are followed into further returns, and end in one refund of the first price" {
  tracker = track([
    request(10, "R", "radio", exchange_for: "clock"),
    box(12, "B", "R", "radio"),
    inspection(13, "B", "radio", "new"),
    request(14, "again", "radio"),
    request(27, "S", "clock", exchange_for: "lamp"),
    box(27, "C", "S", "clock"),
    inspection(28, "C", "clock", "new"),
    request(42, "T", "lamp"),
    box(42, "D", "T", "lamp"),
    inspection(43, "D", "lamp", "new"),
  ])
  expect tracker.tasks() == [
    :for_unit(2, :replace("clock", :graded("new"))),
    :for_unit(2, :replace("lamp", :graded("new"))),
    :for_unit(2, :refund(50.00, :graded("new"))),
  ]
  expect tracker.unit(3).earlier_skus == ["radio", "clock"]
  expect tracker.oddities() == [:declined("radio", 1, :not_in_order)]
}

test "an exchange whose grade earns a share is refunded that share, and not replaced" {
  tracker = track([
    request(1, "R", "radio", exchange_for: "clock"),
    box(2, "B", "R", "radio"),
    inspection(3, "B", "radio", "worn"),
  ])
  expect tracker.tasks() == [:for_unit(2, :refund(35.00, :graded("worn")))]
}

test "an inspection takes back what an early refund gave too much" {
  (arrival, grade, tasks): (Int, Text, List<Task>) = each(
    (5, "new", []),
    (5, "worn", [:for_unit(0, :charge_again(6.00, :graded("worn")))]),
    (
      5,
      "broken",
      [
        :for_unit(0, :send_back("shirt", :graded("broken"))),
        :for_unit(0, :charge_again(20.00, :graded("broken"))),
      ],
    ),
    (
      31,
      "new",
      [:for_unit(0, :send_back("shirt", :late)), :for_unit(0, :charge_again(20.00, :late))],
    ),
  )

  // The customer isn't charged for the warehouse's delay.
  tracker = track([
    request(1, "R", "shirt", early_refund: true),
    box(arrival, "B", "R", "shirt"),
    inspection(90, "B", "shirt", grade),
  ])
  expect tracker.tasks()[1..] == tasks
}

test "staff are told when goods that they sent back as late turn out to be timely" {
  tracker = track([
    request(1, "R", "shirt"),
    box(40, "B", "R", "shirt"),
    inspection(40, "B", "shirt", "new"),
    scan(41, "R", scanned: 31),
    scan(42, "R", scanned: 30),
    box(43, "B again", "R", "shirt"),
    inspection(43, "B again", "shirt", "new"),
  ])
  expect tracker.notices == [Notice { date: day(42), return_id: "R", about: :reopened("shirt") }]
  expect tracker.tasks()
    == [:for_unit(0, :send_back("shirt", :late)), :for_unit(0, :refund(20.00, :graded("new")))]
}

fn strict_policy() -> Policy {
  Policy { window_days: 0, grace_days: 0, outcomes: Map.of_pairs([("stained", :send_back)]) }
}

test "a short box holds the unit that was refunded early, and not a free one that's alike" {
  hats = [OrderItem { sku: "hat", price: 0.00 }, OrderItem { sku: "hat", price: 8.00 }]
  var tracker = Tracker.new(store_policy())
  tracker.record(:order(Order { date: day(0), order: "A", items: hats }))
  tracker.record(request(1, "R", "hat", 2, early_refund: true))
  tracker.record(box(2, "B", "R", "hat"))
  tracker.advance_to(day(90))
  expect tracker.tasks() == [:for_unit(1, :refund(8.00, :early))]
}

test "a scan from before the order doesn't make a late return timely" {
  tracker = track([
    request(1, "R", "shirt"),
    scan(2, "R", scanned: -1),
    box(200, "B", "R", "shirt"),
    inspection(201, "B", "shirt", "new"),
  ])
  expect tracker.tasks() == [:for_unit(0, :send_back("shirt", :late))]
}

test "a stray scan from before a replacement was sent isn't its handover" {
  tracker = track([
    request(1, "R", "radio", exchange_for: "clock"),
    scan(2, "S"),
    box(3, "B", "R", "radio"),
    inspection(3, "B", "radio", "new"),
    request(4, "S", "clock"),
  ])
  expect tracker.unit(3).state is :returning(current) and current.handed_over is none
}

test "a scan from before the order doesn't hide one in the window, whichever is logged first" {
  (first, second) = each((-1, 0), (0, -1))
  var log: List<Event> = [scan(1, "R", scanned: first), scan(1, "R", scanned: second)]
  log.insert(each(0..=2), request(1, "R", "shirt"))
  expect track(log).unit(1).is_timely()
}

test "a short box isn't sent back as late because its scan was logged after it" {
  both = [RequestItem { sku: "shirt", unit: 1 }, RequestItem { sku: "shirt", unit: 2 }]
  tracker = track([
    request(1, "R", "shirt", unit: 2, exchange_for: "shirt"),
    box(9, "B", "R", "shirt"),
    inspection(9, "B", "shirt", "new"),  // Unit 2's window now ends on day 39.
    request_for(19, "S", both),
    box(40, "C", "S", "shirt"),
    scan(40, "S", scanned: 35),
    inspection(41, "C", "shirt", "new"),
  ])
  expect tracker.tasks()[1..] == [:for_unit(1, :refund(20.00, :graded("new")))]
}

test "a unit that loses its goods within its grace is missing until the grace runs out" {
  var tracker = track([
    request(1, "R", "shirt", exchange_for: "shirt"),
    box(9, "B", "R", "shirt"),
    inspection(9, "B", "shirt", "new"),  // Unit 1's window now ends on day 39.
    request(10, "S", "shirt", 2, early_refund: true),
    box(40, "C", "S", "shirt"),
    scan(40, "S", scanned: 8),
    inspection(49, "C", "shirt", "new"),
  ])
  expect tracker.unit(1).state is :returning(current) and current.stage == :missing("C")
  expect tracker.tasks()[3..] == [
    :for_unit(1, :charge_again(20.00, :never_came)),
    :for_unit(1, :refund(20.00, :graded("new"))),
  ]

  tracker.advance_to(day(90))
  expect tracker.ledger.instructions[5..]
    == [Instruction { date: day(50), task: :for_unit(0, :charge_again(20.00, :never_came)) }]
}

test "the first grade goes to the timely unit in a box, though its scan was logged after the box" {
  tracker = track([
    request(1, "R", "shirt", exchange_for: "shirt"),
    box(9, "B", "R", "shirt"),
    inspection(9, "B", "shirt", "new"),
    request(10, "S", "shirt", 2),
    box(40, "C", "S", "shirt", 2),
    scan(40, "S", scanned: 8),
    inspection(40, "C", "shirt", "new"),
    inspection(40, "C", "shirt", "broken"),
  ])
  expect tracker.tasks()[1..]
    == [:for_unit(1, :refund(20.00, :graded("new"))), :for_unit(0, :send_back("shirt", :late))]
}

// Units 1 and 2 are replacements from day 9, and a late box on day 40 is taken to hold them. The
// grace of the others ends that day. All are refunded early but unit 5, which is to be exchanged.
fn two_hats_taken_for_replacements() -> Tracker {
  var tracker = Tracker.new(store_policy())
  tracker.record(order_of_hats("A", [1.00, 1.00, 9.00, 5.00, 8.00]))
  tracker.record(request_for(1, "R", [
    RequestItem { sku: "hat", unit: 1, exchange_for: "hat" },
    RequestItem { sku: "hat", unit: 2, exchange_for: "hat" },
  ]))
  tracker.record(box(9, "B", "R", "hat", 2))
  tracker.record(inspection(9, "B", "hat", "new", 2))
  items: List<RequestItem> = [
    RequestItem { sku: "hat", quantity: 4 },
    RequestItem { sku: "hat", unit: 5, exchange_for: "cap" },
  ]
  tracker.record(request_for(10, "S", items, early_refund: true))
  tracker.record(box(40, "C", "S", "hat", 2))
  tracker
}

test "a scan between two grades saves the second item" {
  var tracker = two_hats_taken_for_replacements()
  tracker.record(inspection(40, "C", "hat", "new"))
  tracker.record(scan(40, "S", scanned: 8))
  tracker.record(inspection(40, "C", "hat", "new"))
  expect tracker.tasks().count(task => task is :for_unit(_, :send_back(_, :late))) == 1
  expect tracker.unit(3).state == :refunded(9.00)
}

test "an early refund only wins the goods while it stands" {
  (graded_on, settled, awaited) = each((40, 4, 5), (41, 5, 4))
  var tracker = two_hats_taken_for_replacements()
  tracker.record(scan(40, "S", scanned: 8))
  tracker.record(inspection(40, "C", "hat", "new"))
  tracker.record(inspection(graded_on, "C", "hat", "new"))
  expect not tracker.unit(settled).is_on("S") and tracker.unit(awaited).is_expected_on("S")
}

// An order of like hats, each with its own window, which all go on return R on day 10. Some are
// free, some are replacements, and they're asked for in any order and on any terms.
fn like_hats_on_a_return(edit rng: random.Rng) -> Tracker {
  var rules = store_policy(), hats = List<OrderItem>(), wanted = List<RequestItem>()
  var exchanged = List<RequestItem>()
  for unit in 1..=2 + rng.below(3) {
    rules.category_window_days["{unit}"] = 10 + rng.below(30)
    price: Money = if rng.below(4) == 0 { 0.00 } else { 8.00 }
    hats.push(OrderItem { sku: "hat", price, category: "{unit}" })
    if rng.below(3) == 0 {
      exchanged.push(RequestItem { sku: "hat", unit, exchange_for: "hat" })
    }

    wanted.push(RequestItem {
      sku: "hat",
      unit: if rng.below(2) == 0 { unit } else { none },
      exchange_for: if rng.below(3) == 0 { "cap" } else { none },
    })
  }

  var tracker = Tracker.new(rules)
  tracker.record(:order(Order { date: day(0), order: "A", items: hats }))
  if not exchanged.is_empty() {
    tracker.record(request_for(5, "first", exchanged))
    tracker.record(box(9, "first", "first", "hat", exchanged.size))
    tracker.record(inspection(9, "first", "hat", "new", exchanged.size))
  }

  rng.shuffle(edit wanted)
  tracker.record(request_for(10, "R", wanted, early_refund: rng.below(2) == 0))
  tracker
}

test "goods that were handed over in time aren't left as late, whenever the scan is logged" (
  seed: u64,
) {
  var rng = random.new(seed)
  var tracker = like_hats_on_a_return(edit rng)
  handed_over = 10 + rng.below(40)
  arrived = handed_over + rng.below(30)
  in_box = 1 + rng.below(tracker.ledger.units.size)
  in_time = tracker.ledger.units.count(unit => unit.window.covers(day(handed_over)))

  var log: List<Event> = [
    box(arrived, "B", "R", "hat", in_box),
    inspection(arrived, "B", "hat", "new", in_box),
  ]
  log.insert(each(0..=2), scan(arrived, "R", scanned: handed_over))
  for event in log { tracker.record(event) }

  left_as_late = tracker.ledger.units.count(
    unit => unit.state is :returning(current) and current.stage is :sent_back_late
  )
  expect left_as_late == max(in_box - in_time, 0)
}

test "a scan that's too early for any unit of its return gives one notice" (seed: u64) {
  var rng = random.new(seed)
  var tracker = like_hats_on_a_return(edit rng)
  for name in ["B", "C"][..rng.below(3)] {
    tracker.record(box(10, name, "R", "hat"))
    tracker.record(inspection(10, name, "hat", "new"))
  }

  scanned = each(-365, -1, 0, 8, 9, 10)
  is_too_early =
    tracker.ledger.units.any(unit => unit.is_on("R") and day(scanned) < unit.window.opened)
  known = tracker.notices.size
  tracker.record(scan(10, "R", scanned))
  expect tracker.notices.size - known == if is_too_early { 1 } else { 0 }
}

test "of like items, the customer is refunded for the dearest that could have come" (seed: u64) {
  var rng = random.new(seed)
  prices: List<Money> = List.filled_by(2 + rng.below(4), _ => Amount.units(500 * rng.below(5)))
  in_box = 1 + rng.below(prices.size)
  as_new = 1 + rng.below(in_box)

  var tracker = Tracker.new(store_policy())
  tracker.record(order_of_hats("A", prices))
  tracker.record(
    each(
      request(1, "R", "hat", prices.size),
      request(1, "R", "hat", prices.size, early_refund: true),
    )
  )
  tracker.record(box(2, "B", "R", "hat", in_box))
  tracker.record(inspection(3, "B", "hat", "new", as_new))
  if as_new < in_box {
    tracker.record(inspection(3, "B", "hat", "broken", in_box - as_new))
  }

  tracker.advance_to(day(90))
  expect tracker.ledger.units.sum(unit => unit.refunded().units)
    == prices.sorted().last_items(as_new).sum(price => price.units)
}

test "no goods go back as late while a timely unit has yet to come, in any order of lines" (
  seed: u64,
) {
  var rng = random.new(seed)
  var tracker = like_hats_on_a_return(edit rng), today = 10 + rng.below(50)
  var uninspected = List<Text>(), inspected = 0
  known = tracker.ledger.instructions.size
  for step in 0..12 {
    today += rng.below(4)
    given = tracker.ledger.instructions.size
    match rng.below(3) {
      0 => tracker.record(
        scan(today, "R", scanned: rng.below(if rng.below(2) == 0 { 10 } else { today }))
      )
      1 if not uninspected.is_empty() => {
        tracker.record(
          inspection(today, uninspected.remove(rng.below(uninspected.size)), "hat", "new")
        )
        inspected += 1
      }
      else => {
        tracker.record(box(today, "B{step}", "R", "hat"))
        uninspected.push("B{step}")
      }
    }

    if tracker.tasks()[given..].any(task => task is :for_unit(_, :send_back(_, :late))) {
      expect not tracker.ledger.units.any(unit => unit.is_timely() and unit.is_expected_on("R"))
    }

    // Each hat that's inspected settles one unit at most.
    settled = tracker.ledger.units.count(unit => not unit.is_on("R"))
      + tracker.tasks()[known..].count(task => task is :for_unit(_, :send_back(_, :late)))
    expect settled <= inspected
  }
}

test "a full box is graded alike, whether it or its scan is logged first" (seed: u64) {
  var rng = random.new(seed)
  var box_first = like_hats_on_a_return(edit rng), scan_first = copy box_first
  arrived = 10 + rng.below(50)
  count = box_first.ledger.units.size
  parcel = box(arrived, "B", "R", "hat", count)
  handover = scan(arrived, "R", scanned: rng.below(arrived))
  for event in [parcel, handover] { box_first.record(event) }
  for event in [handover, parcel] { scan_first.record(event) }

  for _ in 0..count {
    graded = inspection(arrived, "B", "hat", ["new", "worn", "broken"][rng.below(3)])
    box_first.record(graded)
    scan_first.record(graded)
  }

  expect box_first.tasks() == scan_first.tasks()
}

test "held goods keep the grades that the box's units leave over, in the order graded" {
  var tracker = track_under(holding_policy(), [
    request(1, "R", "shirt"),
    box(2, "B", "R", "shirt", 4),
    inspection(3, "B", "shirt", "worn", 2),
    inspection(3, "B", "shirt", "new"),
  ])
  expect tracker.tasks()[1..] == [:for_unit(0, :refund(14.00, :graded("worn")))]
  expect tracker.record(inspection(3, "B", "shirt", "new", 2)) fails :not_in_box("B", "shirt", 1)

  expect tracker.holds.take_one("B", "shirt") == "worn"
  expect tracker.holds.take_one("B", "shirt") == "new"
  expect tracker.holds.take_one("B", "shirt") is none
  expect tracker.holds.count("B", "shirt") == 0
}

test "held goods never go to a replacement that was sent after they came, timely though it is" {
  var tracker = track_under(holding_policy(), [
    box(8, "X", none, "shirt", 2),
    inspection(8, "X", "shirt", "new", 2),
    request(8, "R", "shirt", exchange_for: "shirt"),
    box(9, "B", "R", "shirt"),
    inspection(9, "B", "shirt", "new"),  // Unit 1's window now opens on day 9.
    request(10, "S", "shirt", 2),
    scan(10, "S"),
    match_box(11, "X", "S"),
  ])
  expect tracker.tasks()[2..] == [:for_unit(1, :refund(20.00, :graded("new")))]
  expect tracker.unit(1).state is :returning(current) and current.stage == :missing("X")
  expect tracker.notices == []
  expect tracker.held().map(row => (row.quantity, row.could_be.size)) == [(1, 0)]
  expect tracker.record(match_box(11, "X", "S")) fails :nothing_to_match("X", "S")
}

test "a match that makes a unit timely in another box puts it first for that box's grades" {
  all = [RequestItem { sku: "shirt", quantity: 2 }, RequestItem { sku: "radio" }]
  tracker = track_under(Policy { ..store_policy(), hold_days: 60 }, [
    request(1, "R", "shirt", exchange_for: "shirt"),
    box(8, "X", none, "radio"),
    box(9, "B", "R", "shirt"),
    inspection(9, "B", "shirt", "new"),
    request_for(10, "S", all),
    box(40, "C", "S", "shirt", 2),
    match_box(40, "X", "S"),
    inspection(40, "C", "shirt", "new"),
    inspection(40, "C", "shirt", "broken"),
  ])
  expect tracker.tasks()[2..]
    == [:for_unit(1, :refund(20.00, :graded("new"))), :for_unit(0, :send_back("shirt", :late))]
}

test "a scan that a match carried over to a return doesn't carry on by that return's label" {
  var tracker = Tracker.new(holding_policy())
  for name in ["A", "B"] { tracker.record(order_of_hats(name, [20.00])) }
  for name in ["A", "B"] { tracker.record(request(4, name, "hat", order: name)) }
  log = [
    scan(29, "unknown"),
    box(33, "X", "unknown", "hat"),
    match_box(33, "X", "A"),
    box(34, "Y", "A", "hat"),
    match_box(34, "Y", "B"),
  ]
  for event in log { tracker.record(event) }
  expect tracker.ledger.units.map(unit => unit.is_timely()) == [true, false]
}
