import ../helpers { box, day, inspection, new_policy, request, scan, store_policy }

test "a category's window can be longer than the store's, and a replacement's is as long" {
  policy = Policy { ..store_policy(), category_window_days: Map.of_pairs([("electronics", 500)]) }
  tracker = track_under(policy, [
    request(500, "R", "radio", exchange_for: "clock"),
    box(500, "B", "R", "radio"),
    inspection(501, "B", "radio", "new"),
  ])
  expect tracker.tasks() == [:for_unit(2, :replace("clock", :graded("new")))]
  expect tracker.unit(3).window.last_day() == day(1001)
}

test "a replacement keeps its order's window, grace and outcomes" {
  var tracker = track([
    new_policy(0, strict_policy()),
    request(1, "R", "radio", exchange_for: "clock"),
    box(2, "B", "R", "radio"),
    inspection(3, "B", "radio", "new"),
    request(17, "S", "clock", early_refund: true),
    scan(17, "S"),
    box(27, "C", "S", "clock"),
  ])
  expect tracker.record(inspection(28, "C", "clock", "stained")) fails :grade_not_in_terms(
    "A",
    "stained",
  )
  tracker.record(inspection(28, "C", "clock", "worn"))
  expect tracker.tasks()[2..] == [:for_unit(2, :charge_again(15.00, :graded("worn")))]
}
