import ../helpers { box, change, day, inspection, request, scan }
import ../ledger { Instruction }

test "a change doesn't reach a unit that its return settled, even once it's on another" {
  var tracker = track([
    request(1, "R", "radio", exchange_for: "radio"),
    box(2, "B", "R", "radio"),
    inspection(2, "B", "radio", each("new", "worn", "broken")),
  ])
  if each(false, true) and tracker.unit(3).is_free_to_return() {
    tracker.record(request(3, "S", "radio"))
  }

  before = copy tracker.ledger
  tracker.record(change(4, "R", "radio", "clock"))
  expect tracker.ledger == before and tracker.oddities() == [:nothing_to_change("radio")]
}

test "a return is known to a change once it's requested, even if that was declined" {
  var tracker = track([scan(1, "R")])
  expect tracker.record(change(1, "R", "hat", none)) fails :unknown_return("R")
  for event in [request(1, "R", "hat"), change(1, "R", "hat", none)] { tracker.record(event) }
  expect tracker.oddities()[2..] == [:nothing_to_change("hat")]
}

test "a change doesn't put off the charge for an early refund whose goods never came" {
  var tracker = track([
    request(1, "R", "radio", early_refund: true),
    change(each(2, 24, 25, 90), "R", "radio", "clock"),
  ])
  tracker.record(change(90, "R", "radio", none))
  expect tracker.ledger.instructions[1..]
    == [Instruction { date: day(25), task: :for_unit(2, :charge_again(50.00, :never_came)) }]
  expect tracker.unit(3).wish() == :refund
}
