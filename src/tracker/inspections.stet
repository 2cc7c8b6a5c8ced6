// An `inspection` line grades the goods in a box, and settles their units.
part of tracker

// What's left to inspect of one SKU in one box. `count` is all of the items that need a grade,
// whether a unit has them, or they're held, or they were sent back. So it stays the same when an
// item goes from one of those to another, and only a hold's Pile counts the unmatched ones.
type Uninspected {
  count: Size,
  // the units that have some of them, in the order that grades go in
  units: Deque<UnitId> = Deque(),
}

// Grades go to units first. A grade for unmatched goods earns nothing now, though held
// goods keep it.
fn Tracker.record_inspection(edit self, inspection: Inspection) {
  claim holds_no_more(old @holds, @holds)
    and are_still_unmatched(old @ledger, old @holds, @ledger, @holds)
  claim has_only_gained(old @holds, @holds, inspection.box, inspection.sku, inspection.grade)
  claim are_untouched_or_settled(old @ledger.units, @ledger.units)
  claim sends_back_no_more(old @ledger.instructions, @ledger.instructions)
  claim files_just(old @boxes, @boxes, none)
  claim none_came_in(old @ledger.units, @ledger.units)
  claim count_arrivals(@ledger.units) == count_arrivals(old @ledger.units)
  claim before Ledger.apply(ledger, id, on, change) {
    is_graded_fairly(old @policies, inspection, ledger.units, id, on, change)
  }

  @boxes[inspection.box][inspection.sku].count -= inspection.quantity
  var left: Int = inspection.quantity
  while left > 0 {
    id = @boxes[inspection.box][inspection.sku].units.pop_front() else break
    @settle(id, inspection)
    left -= 1
  }

  @holds.grade(inspection.box, inspection.sku, inspection.grade, left)
}

// Grades one item. If the unit that it was taken for is late, it settles a timely one instead, so
// long as one has yet to come.
fn Tracker.settle(edit self, taken_for: UnitId, inspection: Inspection) {
  proved require taken_for < @ledger.units.size
  proved require @ledger.units[taken_for].box() != inspection.box
    or @ledger.units[taken_for].sku == inspection.sku

  claim are_untouched_or_settled(old @ledger.units, @ledger.units)
  claim sends_back_no_more(old @ledger.instructions, @ledger.instructions)
  claim count_arrivals(@ledger.units) == count_arrivals(old @ledger.units)
  claim before Ledger.apply(ledger, id, on, change) {
    is_graded_fairly(old @policies, inspection, ledger.units, id, on, change)
  }

  // Any other unit that it touches is on the return of a late one that was in the box.
  claim before Ledger.apply(ledger, id, on, change) {
    first = (old @ledger.units)[taken_for]
    if ledger.units.get(id) is some(unit) and unit.allows(on, change) {
      first.box() == inspection.box
        and unit.return_id() == first.return_id()
        and (change is not :arrive(_, _, _)
          or not first.is_timely()
            and unit.window.opened.day_number()
              <= first.window.opened.day_number() + first.window.days)
    }
  }

  Inspection { box, sku, grade, .. } = inspection
  var id = taken_for
  if @ledger.units[id].allows(@today, :unmatch(box))
      and @ledger.units[id].return_id() is some(return_id)
      and @next_timely_unit(return_id, sku) is some(timely) {
    @ledger.apply(timely, @today, :arrive(return_id, box, sku))

    // The steps from here on keep the proof quick.
    prove count_arrivals(@ledger.units) == count_arrivals(old @ledger.units) + 1
    spec with_both = @ledger.units
    @ledger.apply(id, @today, :unmatch(box))
    prove @ledger.units == with_both.with_item_at(id, @ledger.units[id])
    prove count_arrivals(@ledger.units) == count_arrivals(old @ledger.units)
    give_up = Change.give_up(@policies[@ledger.units[id].policy].grace_days)
    if @ledger.units[id].allows(@today, give_up) { @ledger.apply(id, @today, give_up) }

    // Of the two units that have changed, one has come and the other is late.
    prove @ledger.units[timely].is_in_store() and not @ledger.units[id].is_timely()
    prove every other, unit in @ledger.units {
      other == id or other == timely or unit == (old @ledger.units)[other]
    }

    id = timely
  }

  // The tracker's claims still hold, and no item has been counted twice.
  prove are_on_same_returns(old @ledger.units, @ledger.units)
  prove count_arrivals(@ledger.units) == count_arrivals(old @ledger.units)
  prove lists_every_unit(@returns, @ledger.units)
  prove every unit in @ledger.units { not unit.is_overdue(grace_for(@policies, unit), @today) }
  prove every key, queue in @timely_queues.cached {
    has_every_timely_unit(queue.items(), key.0, key.1, @ledger.units)
  }

  outcome = @policies[@ledger.units[id].policy].outcomes[grade]
  @ledger.apply(id, @today, :inspect(box, grade, outcome))
}
