import ../helpers { box, inspection, request }

test "a short box settles what came, and the rest can follow" {
  var tracker = track([
    request(1, "R", "shirt", 2),
    box(5, "B", "R", "shirt"),
    inspection(6, "B", "shirt", "new"),
  ])
  expect tracker.tasks() == [:for_unit(0, :refund(20.00, :graded("new")))]
  expect tracker.unit(2).state is :returning(current) and current.stage == :missing("B")

  tracker.record(box(50, "C", "R", "shirt"))
  tracker.record(inspection(51, "C", "shirt", "new"))
  expect tracker.unit(2).state == :refunded(20.00)
}

test "the wrong item, or a wrong or missing label, earns nothing at any grade" {
  (return_id, sku): (Text?, Text) =
    each(("R", "brick"), ("R", "radio"), ("S", "shirt"), (none, "shirt"))
  tracker =
    track([request(1, "R", "shirt"), box(5, "B", return_id, sku), inspection(6, "B", sku, "new")])
  expect tracker.tasks()
    == [:send_back_unmatched(Unmatched { box: "B", return_id, sku, quantity: 1 })]
  expect tracker.unit(1).is_expected_on("R")
}

test "a box with more than was authorized earns one refund, and the label can't be used again" {
  tracker = track([
    request(1, "R", "shirt"),
    box(5, "B", "R", "shirt", 2),
    inspection(6, "B", "shirt", "new", 2),
    box(7, "C", "R", "shirt"),
    inspection(8, "C", "shirt", "new"),
  ])
  expect tracker.tasks() == [
    :send_back_unmatched(Unmatched { box: "B", return_id: "R", sku: "shirt", quantity: 1 }),
    :for_unit(0, :refund(20.00, :graded("new"))),
    :send_back_unmatched(Unmatched { box: "C", return_id: "R", sku: "shirt", quantity: 1 }),
  ]
}
