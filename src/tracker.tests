import random
import ./helpers {
  box, day, holding_policy, inspection, match_box, order_of_hats, purchase, request, request_for,
  scan, store_policy,
}
import ./ledger { Instruction, Task }
import ./policy { Money }

// Follows a log that begins with `purchase`.
fn track(log: [Event]) -> Tracker { track_under(store_policy(), log) }

fn track_under(rules: Policy, log: [Event]) -> Tracker {
  var tracker = Tracker.new(rules)
  tracker.record(purchase())
  for event in log { tracker.record(event) }
  tracker
}

fn Tracker.unit(self, number: Int) -> Unit { @ledger.units[number - 1] }
fn Tracker.tasks(self) -> List<Task> { @ledger.instructions.map(each => each.task) }
fn Tracker.oddities(self) -> List<Oddity> { @notices.map(notice => notice.about) }

test "a short box settles what came, and the rest can follow" {
  var tracker = track([
    request(1, "R", "shirt", 2),
    box(5, "B", "R", "shirt"),
    inspection(6, "B", "shirt", "new"),
  ])
  expect tracker.tasks() == [:for_unit(0, :refund(20.00, :graded("new")))]
  expect tracker.unit(2).state is :returning(current) and current.stage == :missing("B")

  tracker.record(box(50, "C", "R", "shirt"))
  tracker.record(inspection(51, "C", "shirt", "new"))
  expect tracker.unit(2).state == :refunded(20.00)
}

test "the wrong item, or a wrong or missing label, earns nothing at any grade" {
  (return_id, sku): (Text?, Text) =
    each(("R", "brick"), ("R", "radio"), ("S", "shirt"), (none, "shirt"))
  tracker =
    track([request(1, "R", "shirt"), box(5, "B", return_id, sku), inspection(6, "B", sku, "new")])
  expect tracker.tasks()
    == [:send_back_unmatched(Unmatched { box: "B", return_id, sku, quantity: 1 })]
  expect tracker.unit(1).is_expected_on("R")
}

test "a box with more than was authorized earns one refund, and the label can't be used again" {
  tracker = track([
    request(1, "R", "shirt"),
    box(5, "B", "R", "shirt", 2),
    inspection(6, "B", "shirt", "new", 2),
    box(7, "C", "R", "shirt"),
    inspection(8, "C", "shirt", "new"),
  ])
  expect tracker.tasks() == [
    :send_back_unmatched(Unmatched { box: "B", return_id: "R", sku: "shirt", quantity: 1 }),
    :for_unit(0, :refund(20.00, :graded("new"))),
    :send_back_unmatched(Unmatched { box: "C", return_id: "R", sku: "shirt", quantity: 1 }),
  ]
}

test "exchanges are followed into further returns, and end in one refund of the first price" {
  tracker = track([
    request(10, "R", "radio", exchange_for: "clock"),
    box(12, "B", "R", "radio"),
    inspection(13, "B", "radio", "new"),
    request(14, "again", "radio"),
    request(27, "S", "clock", exchange_for: "lamp"),
    box(27, "C", "S", "clock"),
    inspection(28, "C", "clock", "new"),
    request(42, "T", "lamp"),
    box(42, "D", "T", "lamp"),
    inspection(43, "D", "lamp", "new"),
  ])
  expect tracker.tasks() == [
    :for_unit(2, :replace("clock", :graded("new"))),
    :for_unit(2, :replace("lamp", :graded("new"))),
    :for_unit(2, :refund(50.00, :graded("new"))),
  ]
  expect tracker.unit(3).earlier_skus == ["radio", "clock"]
  expect tracker.oddities() == [:declined("radio", 1, :not_in_order)]
}

test "an exchange whose grade earns a share is refunded that share, and not replaced" {
  tracker = track([
    request(1, "R", "radio", exchange_for: "clock"),
    box(2, "B", "R", "radio"),
    inspection(3, "B", "radio", "worn"),
  ])
  expect tracker.tasks() == [:for_unit(2, :refund(35.00, :graded("worn")))]
}

test "an inspection takes back what an early refund gave too much" {
  (arrival, grade, tasks): (Int, Text, List<Task>) = each(
    (5, "new", []),
    (5, "worn", [:for_unit(0, :charge_again(6.00, :graded("worn")))]),
    (
      5,
      "broken",
      [
        :for_unit(0, :send_back("shirt", :graded("broken"))),
        :for_unit(0, :charge_again(20.00, :graded("broken"))),
      ],
    ),
    (
      31,
      "new",
      [:for_unit(0, :send_back("shirt", :late)), :for_unit(0, :charge_again(20.00, :late))],
    ),
  )

  // The customer isn't charged for the warehouse's delay.
  tracker = track([
    request(1, "R", "shirt", early_refund: true),
    box(arrival, "B", "R", "shirt"),
    inspection(90, "B", "shirt", grade),
  ])
  expect tracker.tasks()[1..] == tasks
}

fn strict_policy() -> Policy {
  Policy { window_days: 0, grace_days: 0, outcomes: Map.of_pairs([("stained", :send_back)]) }
}

test "a unit that loses its goods within its grace is missing until the grace runs out" {
  var tracker = track([
    request(1, "R", "shirt", exchange_for: "shirt"),
    box(9, "B", "R", "shirt"),
    inspection(9, "B", "shirt", "new"),  // Unit 1's window now ends on day 39.
    request(10, "S", "shirt", 2, early_refund: true),
    box(40, "C", "S", "shirt"),
    scan(40, "S", scanned: 8),
    inspection(49, "C", "shirt", "new"),
  ])
  expect tracker.unit(1).state is :returning(current) and current.stage == :missing("C")
  expect tracker.tasks()[3..] == [
    :for_unit(1, :charge_again(20.00, :never_came)),
    :for_unit(1, :refund(20.00, :graded("new"))),
  ]

  tracker.advance_to(day(90))
  expect tracker.ledger.instructions[5..]
    == [Instruction { date: day(50), task: :for_unit(0, :charge_again(20.00, :never_came)) }]
}

// An order of like hats, each with its own window, which all go on return R on day 10. Some are
// free, some are replacements, and they're asked for in any order and on any terms.
fn like_hats_on_a_return(edit rng: random.Rng) -> Tracker {
  var rules = store_policy(), hats = List<OrderItem>(), wanted = List<RequestItem>()
  var exchanged = List<RequestItem>()
  for unit in 1..=2 + rng.below(3) {
    rules.category_window_days["{unit}"] = 10 + rng.below(30)
    price: Money = if rng.below(4) == 0 { 0.00 } else { 8.00 }
    hats.push(OrderItem { sku: "hat", price, category: "{unit}" })
    if rng.below(3) == 0 {
      exchanged.push(RequestItem { sku: "hat", unit, exchange_for: "hat" })
    }

    wanted.push(RequestItem {
      sku: "hat",
      unit: if rng.below(2) == 0 { unit } else { none },
      exchange_for: if rng.below(3) == 0 { "cap" } else { none },
    })
  }

  var tracker = Tracker.new(rules)
  tracker.record(:order(Order { date: day(0), order: "A", items: hats }))
  if not exchanged.is_empty() {
    tracker.record(request_for(5, "first", exchanged))
    tracker.record(box(9, "first", "first", "hat", exchanged.size))
    tracker.record(inspection(9, "first", "hat", "new", exchanged.size))
  }

  rng.shuffle(edit wanted)
  tracker.record(request_for(10, "R", wanted, early_refund: rng.below(2) == 0))
  tracker
}

test "no goods go back as late while a timely unit has yet to come, in any order of lines" (
  seed: u64,
) {
  var rng = random.new(seed)
  var tracker = like_hats_on_a_return(edit rng), today = 10 + rng.below(50)
  var uninspected = List<Text>(), inspected = 0
  known = tracker.ledger.instructions.size
  for step in 0..12 {
    today += rng.below(4)
    given = tracker.ledger.instructions.size
    match rng.below(3) {
      0 => tracker.record(
        scan(today, "R", scanned: rng.below(if rng.below(2) == 0 { 10 } else { today }))
      )
      1 if not uninspected.is_empty() => {
        tracker.record(
          inspection(today, uninspected.remove(rng.below(uninspected.size)), "hat", "new")
        )
        inspected += 1
      }
      else => {
        tracker.record(box(today, "B{step}", "R", "hat"))
        uninspected.push("B{step}")
      }
    }

    if tracker.tasks()[given..].any(task => task is :for_unit(_, :send_back(_, :late))) {
      expect not tracker.ledger.units.any(unit => unit.is_timely() and unit.is_expected_on("R"))
    }

    // Each hat that's inspected settles one unit at most.
    settled = tracker.ledger.units.count(unit => not unit.is_on("R"))
      + tracker.tasks()[known..].count(task => task is :for_unit(_, :send_back(_, :late)))
    expect settled <= inspected
  }
}

test "held goods keep the grades that the box's units leave over, in the order graded" {
  var tracker = track_under(holding_policy(), [
    request(1, "R", "shirt"),
    box(2, "B", "R", "shirt", 4),
    inspection(3, "B", "shirt", "worn", 2),
    inspection(3, "B", "shirt", "new"),
  ])
  expect tracker.tasks()[1..] == [:for_unit(0, :refund(14.00, :graded("worn")))]
  expect tracker.record(inspection(3, "B", "shirt", "new", 2)) fails :not_in_box("B", "shirt", 1)

  expect tracker.holds.take_one("B", "shirt") == "worn"
  expect tracker.holds.take_one("B", "shirt") == "new"
  expect tracker.holds.take_one("B", "shirt") is none
  expect tracker.holds.count("B", "shirt") == 0
}

test "held goods never go to a replacement that was sent after they came, timely though it is" {
  var tracker = track_under(holding_policy(), [
    box(8, "X", none, "shirt", 2),
    inspection(8, "X", "shirt", "new", 2),
    request(8, "R", "shirt", exchange_for: "shirt"),
    box(9, "B", "R", "shirt"),
    inspection(9, "B", "shirt", "new"),  // Unit 1's window now opens on day 9.
    request(10, "S", "shirt", 2),
    scan(10, "S"),
    match_box(11, "X", "S"),
  ])
  expect tracker.tasks()[2..] == [:for_unit(1, :refund(20.00, :graded("new")))]
  expect tracker.unit(1).state is :returning(current) and current.stage == :missing("X")
  expect tracker.notices == []
  expect tracker.held().map(row => (row.quantity, row.could_be.size)) == [(1, 0)]
  expect tracker.record(match_box(11, "X", "S")) fails :nothing_to_match("X", "S")
}

test "a match that makes a unit timely in another box puts it first for that box's grades" {
  all = [RequestItem { sku: "shirt", quantity: 2 }, RequestItem { sku: "radio" }]
  tracker = track_under(Policy { ..store_policy(), hold_days: 60 }, [
    request(1, "R", "shirt", exchange_for: "shirt"),
    box(8, "X", none, "radio"),
    box(9, "B", "R", "shirt"),
    inspection(9, "B", "shirt", "new"),
    request_for(10, "S", all),
    box(40, "C", "S", "shirt", 2),
    match_box(40, "X", "S"),
    inspection(40, "C", "shirt", "new"),
    inspection(40, "C", "shirt", "broken"),
  ])
  expect tracker.tasks()[2..]
    == [:for_unit(1, :refund(20.00, :graded("new"))), :for_unit(0, :send_back("shirt", :late))]
}

test "a scan that a match carried over to a return doesn't carry on by that return's label" {
  var tracker = Tracker.new(holding_policy())
  for name in ["A", "B"] { tracker.record(order_of_hats(name, [20.00])) }
  for name in ["A", "B"] { tracker.record(request(4, name, "hat", order: name)) }
  log = [
    scan(29, "unknown"),
    box(33, "X", "unknown", "hat"),
    match_box(33, "X", "A"),
    box(34, "Y", "A", "hat"),
    match_box(34, "Y", "B"),
  ]
  for event in log { tracker.record(event) }
  expect tracker.ledger.units.map(unit => unit.is_timely()) == [true, false]
}
