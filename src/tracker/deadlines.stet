// The passing of time, in which graces run out and holds end.
part of tracker

// Lets time pass. Gives up on the goods that are overdue by then, and ends the holds that run out.
pub fn Tracker.advance_to(edit self, date: Date) fails Mistake {
  claim fails == (date < old @today)
  claim if fails { identical(self, old self) }

  // It gives up on all that's past its grace, and touches no other unit.
  claim identical(@policies, old @policies)
  claim identical((@orders, @returns, @boxes), old (@orders, @returns, @boxes))
  claim @ledger.units.size == old @ledger.units.size
  claim count_arrivals(@ledger.units) == count_arrivals(old @ledger.units)
  claim if succeeds {
    @today == date and only_time_has_passed(@policies, old @ledger.units, @ledger.units, date)
  }

  claim every sku: Text {
    count_received(@ledger.units, sku) == count_received(old @ledger.units, sku)
  }

  // It sends back what's left of each hold that has run out, and touches no other.
  claim are_still_unmatched(old @ledger, old @holds, @ledger, @holds)
  claim holds_no_more(old @holds, @holds) and has_no_new_grades(old @holds, @holds)
  claim keeps_those_running(old @holds, @holds, date)
  claim if succeeds { @holds.has_none_overdue(date) }

  // It gives up as of the day after the grace, however much later the report is asked for.
  claim before Ledger.apply(ledger, id, on, change) {
    change is :give_up(grace)
      and if ledger.units.get(id) is some(unit) {
        grace == grace_for(old @policies, unit) and on.day_number() == unit.window.deadline(grace)
      }
  }

  if date < @today { fail :out_of_order(@today) }
  while @holds.first_end_by(date) is some(due) {
    invariant only_time_has_passed(@policies, old @ledger.units, @ledger.units, @today)

    @give_up_through(due)  // A day's charges come before the holds that end on it.
    @holds.end_first(edit @ledger)
  }

  @give_up_through(date)
}

fn Tracker.give_up_through(edit self, date: Date) {
  require @today.day_number() <= date.day_number()

  claim @today == date and only_time_has_passed(@policies, old @ledger.units, @ledger.units, date)
  claim count_arrivals(@ledger.units) == count_arrivals(old @ledger.units)
  claim every sku: Text {
    count_received(@ledger.units, sku) == count_received(old @ledger.units, sku)
  }

  claim sends_back_no_more(old @ledger.instructions, @ledger.instructions)
  claim before Ledger.apply(ledger, id, on, change) {
    change is :give_up(grace)
      and if ledger.units.get(id) is some(unit) {
        grace == grace_for(old @policies, unit) and on.day_number() == unit.window.deadline(grace)
      }
  }

  while @deadlines.peek() is some((due, id)) and due <= date {
    invariant sends_back_no_more(old @ledger.instructions, @ledger.instructions)
    invariant is_heap(@deadlines.items(), is_earlier)
    invariant has_deadlines(@ledger.units, @policies, @deadlines.items(), date)
    invariant every at, unit in old @ledger.units {
      @ledger.units[at] == unit
        or unit.is_overdue(grace_for(@policies, unit), date)
          and @ledger.units[at] == unit.given_up()
    }

    proof first_deadline_is_earliest(@deadlines.items())
    proof time.epoch_day_is_monotonic(date, due)
    grace = @policies[@ledger.units[id].policy].grace_days
    change = Change.give_up(grace)
    if @ledger.units[id].allows(due, change) {
      @ledger.apply(id, due, change)
      @timely_queues.forget()
    }

    // The one deadline that's dropped has been dealt with.
    spec pending = @deadlines.items()
    prove has_deadlines(@ledger.units, @policies, pending, date)
    prove not @ledger.units[id].is_overdue(grace, due)
    @deadlines.pop(is_earlier)
    prove every deadline in pending { deadline == (due, id) or @deadlines.items().has(deadline) }
  }

  // The earliest deadline that's left is after `date`, so they all are, and nothing is overdue.
  proof first_deadline_is_earliest(@deadlines.items())
  prove every deadline in @deadlines.items() { deadline.0.day_number() > date.day_number() } by {
    if @deadlines.size > 0 { time.epoch_day_is_monotonic(date, @deadlines.items()[0].0) }
  }

  @today = date
}

// Ties go by unit, so that instructions get the same numbers in every run.
fn is_earlier(a: (Date, UnitId), b: (Date, UnitId)) -> Bool { a < b }
