import ../helpers { box, day, holding_policy, inspection, new_policy, request, scan, store_policy }

test "an early refund is charged again once, after the grace, and is due again if the goods come" {
  var tracker = track([request(1, "R", "shirt", early_refund: true), scan(30, "R")])
  tracker.advance_to(day(40))
  expect tracker.tasks() == [:for_unit(0, :refund(20.00, :early))]

  tracker.advance_to(day(41))
  expect tracker.tasks()[1..] == [:for_unit(0, :charge_again(20.00, :never_came))]

  tracker.record(box(400, "B", "R", "shirt"))
  tracker.record(inspection(401, "B", "shirt", "new"))
  expect tracker.tasks()[2..] == [:for_unit(0, :refund(20.00, :graded("new")))]
}

test "an early refund is charged again on the day after the policy's own grace" {
  grace_days = each(0, 3, 400)
  var tracker = track_under(Policy { ..store_policy(), grace_days }, [
    request(1, "R", "shirt", early_refund: true),
  ])
  tracker.advance_to(day(30 + grace_days))
  expect tracker.unit(1).has_early_refund()
  tracker.advance_to(day(31 + grace_days))
  expect tracker.tasks()[1..] == [:for_unit(0, :charge_again(20.00, :never_came))]
}

test "a box with the wrong thing doesn't cover an early refund" {
  var tracker = track([
    request(1, "R", "radio", early_refund: true),
    box(3, "B", "R", "brick"),
    inspection(4, "B", "brick", "new"),
  ])
  tracker.advance_to(day(25))
  expect tracker.tasks()[2..] == [:for_unit(2, :charge_again(50.00, :never_came))]
}

test "an earlier return's deadline doesn't cut short the replacement's" {
  var tracker = track([
    request(10, "R", "radio", exchange_for: "clock"),
    box(12, "B", "R", "radio"),
    inspection(13, "B", "radio", "new"),
    request(20, "S", "clock", early_refund: true),
  ])
  tracker.advance_to(day(37))
  expect tracker.unit(3).has_early_refund()
  tracker.advance_to(day(38))
  expect tracker.tasks()[2..] == [:for_unit(2, :charge_again(50.00, :never_came))]
}

test "a window or a grace that outlasts the calendar never runs out" {
  policy = each(
    Policy { ..store_policy(), window_days: Int.max_value() },
    Policy { ..store_policy(), grace_days: Int.max_value() },
  )
  var tracker = track_under(policy, [request(1, "R", "shirt", early_refund: true)])
  tracker.advance_to(Date { year: 9999, month: 12, day: 31 })
  expect tracker.tasks() == [:for_unit(0, :refund(20.00, :early))]
}

test "a box keeps the hold of its own day's policy, and holds that end together go in the order held" {
  var tracker = track_under(holding_policy(), [
    box(1, "Z", none, "hat"),
    new_policy(2, Policy { ..store_policy(), hold_days: 1 }),
    box(2, "Y", none, "hat"),
    box(14, "X", none, "hat"),
    new_policy(14, store_policy()),
  ])
  tracker.advance_to(day(90))
  ended = tracker.ledger.instructions.filter_map(each => if each.task is :send_back_held(goods, _) {
    (each.date, goods.box)
  } else {
    none
  })

  expect ended == [(day(4), "Y"), (day(16), "Z"), (day(16), "X")]
}
