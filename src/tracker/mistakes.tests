import ../helpers {
  box, day, holding_policy, inspection, match_box, new_policy, order_of_hats, purchase, request,
  scan,
}

test "a mistake in the log is refused" {
  var tracker = track([])
  expect tracker.record(purchase()) fails :repeated_order("A")
  tracker.record(request(5, "R", "shirt"))
  expect tracker.record(request(6, "R", "radio")) fails :repeated_return("R")
  expect tracker.record(scan(4, "R")) fails :out_of_order(_)
  expect tracker.record(scan(6, "R", scanned: 7)) fails :scanned_in_future
  expect tracker.today == day(5)
}

test "an inspection has to be of something that's waiting for one" {
  var tracker = track([request(1, "R", "shirt"), box(5, "B", "R", "shirt")])
  expect tracker.record(box(6, "B", "R", "shirt")) fails :repeated_box("B")
  expect tracker.record(inspection(6, "C", "shirt", "new")) fails :unknown_box("C")
  expect tracker.record(inspection(6, "B", "shirt", "mint")) fails :unknown_grade("mint")
  expect tracker.record(inspection(6, "B", "radio", "new")) fails :not_in_box("B", "radio", 0)
  expect tracker.record(inspection(6, "B", "shirt", "new", 2)) fails :not_in_box("B", "shirt", 1)
  tracker.record(inspection(6, "B", "shirt", "new"))
  expect tracker.record(inspection(6, "B", "shirt", "new")) fails :not_in_box("B", "shirt", 0)
}

test "unmatched goods may have any grade that's been named so far" {
  var tracker = track([request(1, "R", "shirt"), box(2, "B", "R", "shirt", 3)])
  expect tracker.record(inspection(2, "B", "shirt", "stained")) fails :unknown_grade("stained")
  tracker.record(new_policy(2, strict_policy()))
  expect tracker.record(inspection(2, "B", "shirt", "stained", 2)) fails :grade_not_in_terms(_, _)
  for grade in ["new", "stained", "worn"] { tracker.record(inspection(2, "B", "shirt", grade)) }
  expect tracker.tasks()[1..] == [:for_unit(0, :refund(20.00, :graded("new")))]
}

test "an inspection is refused if any unit that it reaches has a policy that lacks the grade" {
  var tracker = track_under(holding_policy(), [
    order_of_hats("B", [50.00]),
    new_policy(0, Policy { ..strict_policy(), hold_days: 1 }),
    order_of_hats("C", [20.00]),
    request(0, "R", "hat", order: "B"),
    request(0, "S", "hat", order: "C"),
    box(0, "X", "S", "hat", 2),
    match_box(0, "X", "R"),
  ])
  expect tracker.record(inspection(0, "X", "hat", "new", 2)) fails :grade_not_in_terms("C", "new")
  for grade in ["new", "stained"] { tracker.record(inspection(0, "X", "hat", grade)) }
  expect tracker.tasks()[1..] == [
    :for_unit(3, :refund(50.00, :graded("new"))),
    :for_unit(4, :send_back("hat", :graded("stained"))),
  ]
}
