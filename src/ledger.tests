import ./helpers { day }
import ./policy { Window }

test "an instruction names its unit, and leaves the others alone" {
  var ledger = Ledger.new()
  window = Window { opened: day(0), days: 30 }
  shirt = ledger.add(Unit.new("A", 1, "shirt", 20.00, window))
  hat = ledger.add(Unit.new("A", 2, "hat", 8.00, window))
  ledger.apply(hat, day(1), :authorize("R", :refund))
  ledger.apply(hat, day(2), :hand_over("R", day(2)))
  ledger.apply(hat, day(3), :arrive("R", "B", "hat"))
  ledger.apply(hat, day(4), :inspect("B", "new", :accept))
  expect ledger.instructions
    == [Instruction { date: day(4), task: :for_unit(hat, :refund(8.00, :graded("new"))) }]
  expect ledger.units[shirt].state == :kept
}
