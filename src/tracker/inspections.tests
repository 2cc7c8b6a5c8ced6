import random
import ../helpers { box, day, holding_policy, inspection, request, scan }
import ../ledger { Instruction, Task }

test "an inspection takes back what an early refund gave too much" {
  (arrival, grade, tasks): (Int, Text, List<Task>) = each(
    (5, "new", []),
    (5, "worn", [:for_unit(0, :charge_again(6.00, :graded("worn")))]),
    (
      5,
      "broken",
      [
        :for_unit(0, :send_back("shirt", :graded("broken"))),
        :for_unit(0, :charge_again(20.00, :graded("broken"))),
      ],
    ),
    (
      31,
      "new",
      [:for_unit(0, :send_back("shirt", :late)), :for_unit(0, :charge_again(20.00, :late))],
    ),
  )

  // The customer isn't charged for the warehouse's delay.
  tracker = track([
    request(1, "R", "shirt", early_refund: true),
    box(arrival, "B", "R", "shirt"),
    inspection(90, "B", "shirt", grade),
  ])
  expect tracker.tasks()[1..] == tasks
}

test "an exchange whose grade earns a share is refunded that share, and not replaced" {
  tracker = track([
    request(1, "R", "radio", exchange_for: "clock"),
    box(2, "B", "R", "radio"),
    inspection(3, "B", "radio", "worn"),
  ])
  expect tracker.tasks() == [:for_unit(2, :refund(35.00, :graded("worn")))]
}

test "exchanges are followed into further returns, and end in one refund of the first price" {
  tracker = track([
    request(10, "R", "radio", exchange_for: "clock"),
    box(12, "B", "R", "radio"),
    inspection(13, "B", "radio", "new"),
    request(14, "again", "radio"),
    request(27, "S", "clock", exchange_for: "lamp"),
    box(27, "C", "S", "clock"),
    inspection(28, "C", "clock", "new"),
    request(42, "T", "lamp"),
    box(42, "D", "T", "lamp"),
    inspection(43, "D", "lamp", "new"),
  ])
  expect tracker.tasks() == [
    :for_unit(2, :replace("clock", :graded("new"))),
    :for_unit(2, :replace("lamp", :graded("new"))),
    :for_unit(2, :refund(50.00, :graded("new"))),
  ]
  expect tracker.unit(3).earlier_skus == ["radio", "clock"]
  expect tracker.oddities() == [:declined("radio", 1, :not_in_order)]
}

test "a unit that loses its goods within its grace is missing until the grace runs out" {
  var tracker = track([
    request(1, "R", "shirt", exchange_for: "shirt"),
    box(9, "B", "R", "shirt"),
    inspection(9, "B", "shirt", "new"),  // Unit 1's window now ends on day 39.
    request(10, "S", "shirt", 2, early_refund: true),
    box(40, "C", "S", "shirt"),
    scan(40, "S", scanned: 8),
    inspection(49, "C", "shirt", "new"),
  ])
  expect tracker.unit(1).state is :returning(current) and current.stage == :missing("C")
  expect tracker.tasks()[3..] == [
    :for_unit(1, :charge_again(20.00, :never_came)),
    :for_unit(1, :refund(20.00, :graded("new"))),
  ]

  tracker.advance_to(day(90))
  expect tracker.ledger.instructions[5..]
    == [Instruction { date: day(50), task: :for_unit(0, :charge_again(20.00, :never_came)) }]
}

test "no goods go back as late while a timely unit has yet to come, in any order of lines" (
  seed: u64,
) {
  var rng = random.new(seed)
  var tracker = like_hats_on_a_return(edit rng), today = 10 + rng.below(50)
  var uninspected = List<Text>(), inspected = 0
  known = tracker.ledger.instructions.size
  for step in 0..12 {
    today += rng.below(4)
    given = tracker.ledger.instructions.size
    match rng.below(3) {
      0 => tracker.record(
        scan(today, "R", scanned: rng.below(if rng.below(2) == 0 { 10 } else { today }))
      )
      1 if not uninspected.is_empty() => {
        tracker.record(
          inspection(today, uninspected.remove(rng.below(uninspected.size)), "hat", "new")
        )
        inspected += 1
      }
      else => {
        tracker.record(box(today, "B{step}", "R", "hat"))
        uninspected.push("B{step}")
      }
    }

    if tracker.tasks()[given..].any(task => task is :for_unit(_, :send_back(_, :late))) {
      expect not tracker.ledger.units.any(unit => unit.is_timely() and unit.is_expected_on("R"))
    }

    // Each hat that's inspected settles one unit at most.
    settled = tracker.ledger.units.count(unit => not unit.is_on("R"))
      + tracker.tasks()[known..].count(task => task is :for_unit(_, :send_back(_, :late)))
    expect settled <= inspected
  }
}

test "held goods keep the grades that the box's units leave over, in the order graded" {
  var tracker = track_under(holding_policy(), [
    request(1, "R", "shirt"),
    box(2, "B", "R", "shirt", 4),
    inspection(3, "B", "shirt", "worn", 2),
    inspection(3, "B", "shirt", "new"),
  ])
  expect tracker.tasks()[1..] == [:for_unit(0, :refund(14.00, :graded("worn")))]
  expect tracker.record(inspection(3, "B", "shirt", "new", 2)) fails :not_in_box("B", "shirt", 1)

  var pile = copy tracker.holds.by_box["B"].piles["shirt"]
  expect pile.take_one() == "worn"
  expect pile.take_one() == "new"
  expect pile.take_one() is none
  expect pile.quantity == 0
}
