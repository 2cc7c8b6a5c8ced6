// A `match` line gives a box's held goods to a return.
part of tracker

// A held item that a match has given to a unit.
type Taken { id: UnitId, sku: Text, grade: Text? }

// Gives a box's held goods to a return, and settles those that have been graded.
fn Tracker.record_match(edit self, found: Match) {
  claim files_just(old @boxes, @boxes, none)
  claim holds_no_more(old @holds, @holds) and has_no_new_grades(old @holds, @holds)
  claim is_taken_from_hold(found.box, old @ledger, old @holds, @ledger, @holds)
  claim before Ledger.apply(ledger, id, on, change) {
    is_matched_fairly(old @policies, old @holds, found, ledger.units, id, on, change)
  }

  claim @ledger.units.size == old @ledger.units.size
  claim every id, was in old @ledger.units {
    @ledger.units[id].return_id() is none
      or @ledger.units[id].return_id() == was.return_id()
        and @ledger.units[id].is_timely()
          == (was.is_timely()
            or was.is_on(found.return_id)
              and (old @holds).by_box.get(found.box) is some(hold)
              and is_handed_over_in(hold, @scans, was.window))
  }

  Match { date, box, return_id } = found
  came = @holds.by_box[box].period.came
  reopened = @note_past_handovers(return_id, @handovers_of(@holds.by_box[box]))

  var waiting = @empty_queues(box)
  taken = @take_held_goods(found, came)
  spec received = @ledger
  for item in taken.sorted_by(
    each => @boxes[box].position(each.sku) else panic("it's in the box")
  ) {
    invariant are_untouched_or_settled(received.units, @ledger.units)

    if item.grade is none { @use_unmatched(box, item.sku, 1) }
    if item.grade is some(grade) and @policies[@ledger.units[item.id].policy].outcomes.has(grade) {
      @settle(item.id, Inspection { date, box, sku: item.sku, grade })
    } else {
      waiting.push(item.id)
    }
  }

  @queue_for_grades(box, waiting)
  @ask_for_new_boxes(return_id, reopened)
}

// Receives the units that the held goods are taken for. The return's others are missing.
fn Tracker.take_held_goods(edit self, found: Match, came: Date) -> List<Taken> {
  proved require has_empty_queues(@boxes, found.box)
  proved require @holds.period(found.box) is some(period) and period.came == came

  claim before Ledger.apply(ledger, id, on, change) {
    (change is :miss(_, _) or change is :arrive(_, its_box, _) and its_box == found.box)
      and draws_on_hold(old @holds, found, ledger.units, id, on, change)
  }

  claim @ledger.instructions == old @ledger.instructions
  claim are_on_same_returns(old @ledger.units, @ledger.units)
  claim every id, was in old @ledger.units { @ledger.units[id].is_timely() == was.is_timely() }
  claim holds_no_more(old @holds, @holds) and has_no_new_grades(old @holds, @holds)
  claim is_taken_from_hold(found.box, old @ledger, old @holds, @ledger, @holds)
  claim every item in result { item.was_held(old @holds, found, came, @ledger.units) }

  // Each unit that comes in takes one item of its own SKU.
  claim every sku: Text {
    count_received(@ledger.units, sku) + @holds.count(found.box, sku)
      == count_received(old @ledger.units, sku) + (old @holds).count(found.box, sku)
  }

  Match { box, return_id, .. } = found
  var taken = List<Taken>()
  for id in @expected_units(return_id) {
    invariant @ledger.instructions == old @ledger.instructions
    invariant are_on_same_returns(old @ledger.units, @ledger.units)
    invariant every other, was in old @ledger.units {
      @ledger.units[other].is_timely() == was.is_timely()
    }

    invariant holds_no_more(old @holds, @holds) and has_no_new_grades(old @holds, @holds)
    invariant is_taken_from_hold(box, old @ledger, old @holds, @ledger, @holds)
    invariant every item in taken { item.was_held(old @holds, found, came, @ledger.units) }
    invariant every each, contents in @boxes { is_filed_by_sku(each, contents, @ledger.units) }
    invariant every each: Text {
      count_received(@ledger.units, each) + @holds.count(box, each)
        == count_received(old @ledger.units, each) + (old @holds).count(box, each)
    }

    spec before = @ledger.units
    sku = copy @ledger.units[id].sku
    if @ledger.units[id].window.had_opened_by(came) and @holds.count(box, sku) > 0 {
      item = Taken { id, sku, grade: @holds.take_one(box, sku) }
      @ledger.apply(id, @today, :arrive(return_id, box, sku))

      // These two steps keep the proof quick.
      prove item.was_held(old @holds, found, came, @ledger.units)
      prove every earlier in taken { earlier.was_held(old @holds, found, came, @ledger.units) }
      taken.push(item)
      prove @ledger.units == before.with_item_at(id, @ledger.units[id])
      prove count_arrivals(@ledger.units) == count_arrivals(before) + 1
      prove before[id].box() is none
      prove every each: Text {
        count_received(@ledger.units, each)
          == count_received(before, each) + Int(each == before[id].sku)
      }
    } else if @ledger.units[id].allows(@today, :miss(return_id, box)) {
      @ledger.apply(id, @today, :miss(return_id, box))
      prove @ledger.units == before.with_item_at(id, @ledger.units[id])
      prove count_arrivals(@ledger.units) == count_arrivals(before)
      prove every each: Text {
        count_received(@ledger.units, each) == count_received(before, each)
      }
    }
  }

  taken
}
