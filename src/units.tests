import ./helpers { day }

// A 20.00 shirt, whose window closes on day 30, and which is on return R.
fn shirt_on_return(wish: Wish = :refund) -> Unit {
  var unit = Unit.new("A", 1, "shirt", 20.00, Window { opened: day(0), days: 30 })
  _ = unit.apply(day(5), :authorize("R", wish))
  unit
}

fn Unit.arrive_and_inspect(edit self, date: Date, outcome: Outcome) -> List<Action> {
  expect @apply(date, :arrive("R", "B", @sku)) == []
  @apply(date, :inspect("B", "grade", outcome))
}

test "a handover on the window's last day is timely, years later" {
  var unit = shirt_on_return()
  _ = unit.apply(day(30), :hand_over("R", day(30)))
  _ = unit.apply(day(900), :hand_over("R", day(900)))
  expect unit.arrive_and_inspect(day(900), :accept) == [:refund(20.00, :graded("grade"))]
  expect unit.state == :refunded(20.00) and not unit.allows(day(6), :authorize("S", :refund))
}

test "a handover on the next day is late" {
  var unit = shirt_on_return()
  _ = unit.apply(day(31), :hand_over("R", day(31)))
  expect unit.arrive_and_inspect(day(32), :accept) == [:send_back("shirt", :late)]
  expect not unit.is_expected_on("R")
}

test "a scan that's reported after the goods were sent back reopens the return" {
  var unit = shirt_on_return()
  expect unit.arrive_and_inspect(day(35), :accept) == [:send_back("shirt", :late)]
  expect unit.apply(day(36), :hand_over("R", day(29))) == []
  expect unit.arrive_and_inspect(day(50), :accept) == [:refund(20.00, :graded("grade"))]
}

test "a grade can earn a share of the price, or nothing" {
  (outcome, actions): (Outcome, List<Action>) = each(
    (:refund_percent(70), [:refund(14.00, :graded("grade"))]),
    (:refund_percent(0), []),
    (:send_back, [:send_back("shirt", :graded("grade"))]),
  )
  var unit = shirt_on_return()
  _ = unit.apply(day(6), :hand_over("R", day(6)))
  expect unit.arrive_and_inspect(day(9), outcome) == actions
  expect unit.is_free_to_return() == (outcome is :send_back)
}

test "only the right item under the right label can arrive" {
  unit = shirt_on_return()
  expect not unit.allows(day(9), :arrive("R", "B", "brick"))
  expect not unit.allows(day(9), :arrive("S", "B", "shirt"))
  expect not unit.allows(day(9), :inspect("B", "new", :accept))
}

test "an accepted grade gives what was asked for last" {
  (last, actions): (Text?, List<Action>) =
    each((none, [:refund(20.00, :graded("grade"))]), ("hat", [:replace("hat", :graded("grade"))]))
  var unit = shirt_on_return(each(Wish.refund, :exchange("sock")))
  _ = unit.apply(day(6), :hand_over("R", day(6)))
  expect unit.apply(day(7), :ask_for("R", "cap")) == []
  expect unit.apply(day(90), :ask_for("R", last)) == []
  expect not unit.allows(day(90), :ask_for("S", last))
  expect unit.arrive_and_inspect(day(90), :accept) == actions
  expect not unit.allows(day(90), :ask_for("R", none))
}

test "an early refund stands through a change to an exchange, until a grade takes it back" {
  why = Reason.graded("grade")
  (outcome, actions): (Outcome, List<Action>) = each(
    (:accept, [:replace("cap", why), :charge_again(20.00, why)]),
    (:refund_percent(70), [:charge_again(6.00, why)]),
    (:send_back, [:send_back("shirt", why), :charge_again(20.00, why)]),
  )
  var unit = shirt_on_return(:early_refund)
  _ = unit.apply(day(6), :hand_over("R", day(6)))
  expect unit.apply(day(7), :ask_for("R", "cap")) == [] and unit.refunded() == 20.00
  expect unit.arrive_and_inspect(day(9), outcome) == actions
}

test "asking for a refund again leaves an early one as it was" {
  var unit = shirt_on_return(:early_refund)
  if each(false, true) { _ = unit.apply(day(6), :ask_for("R", "cap")) }
  expect unit.apply(day(7), :ask_for("R", none)) == []
  expect unit == shirt_on_return(:early_refund)
}

test "an exchange is still wanted once its early refund has been charged again" {
  var unit = shirt_on_return(:early_refund)
  _ = unit.apply(day(6), :ask_for("R", "cap"))
  if each(false, true) {
    expect unit.apply(day(41), :give_up(10)) == [:charge_again(20.00, :never_came)]
  } else {
    expect unit.arrive_and_inspect(day(35), :accept)
      == [:send_back("shirt", :late), :charge_again(20.00, :late)]
  }

  _ = unit.apply(day(42), :hand_over("R", day(29)))
  expect unit.arrive_and_inspect(day(50), :accept) == [:replace("cap", :graded("grade"))]
}

test "a return can't begin as an exchange that's been refunded" {
  unit = Unit.new("A", 1, "shirt", 20.00, Window { opened: day(0), days: 30 })
  expect not unit.allows(day(5), :authorize("R", :exchange_after_refund("cap")))
}
