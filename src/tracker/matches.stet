// A `match` line gives a box's held goods to a return.
part of tracker

// Gives a box's held goods to a return, and settles those that have been graded.
fn Tracker.record_match(edit self, found: Match) {
  claim files_just(old @boxes, @boxes, none)
  claim holds_no_more(old @holds, @holds) and has_no_new_grades(old @holds, @holds)
  claim is_taken_from_hold(found.box, old @ledger, old @holds, @ledger, @holds)
  claim before Ledger.apply(ledger, id, on, change) {
    is_matched_fairly(old @policies, old @holds, found, ledger.units, id, on, change)
  }

  claim @ledger.units.size == old @ledger.units.size
  claim every id, was in old @ledger.units {
    @ledger.units[id].return_id() is none
      or @ledger.units[id].return_id() == was.return_id()
        and @ledger.units[id].is_timely()
          == (was.is_timely()
            or was.is_on(found.return_id)
              and (old @holds).by_box.get(found.box) is some(hold)
              and is_handed_over_in(hold, @scans, was.window))
  }

  Match { date, box, return_id } = found
  came = @holds.by_box[box].period.came
  were_late = @units_sent_back_late(return_id)
  @hand_over(return_id, @handovers_of(@holds.by_box[box]))

  var waiting = @empty_queues(box)
  taken = @take_from_hold(found, came)
  spec received = @ledger
  for item in taken {
    invariant are_untouched_or_settled(received.units, @ledger.units)

    sku = copy @ledger.units[item.id].sku
    match item.grade {
      none => waiting.push(item.id)
      some(grade) if @policies[@ledger.units[item.id].policy].outcomes.has(grade) =>
        @settle(item.id, Inspection { date, box, sku, grade })
      some(_) => {
        @drop_grade(box, sku)
        waiting.push(item.id)
      }
    }
  }

  @queue_for_grades(box, waiting)
  @ask_for_new_boxes(return_id, were_late)
}

// Receives the units that the held goods are taken for, and lists them by SKU in the box's order.
fn Tracker.take_from_hold(edit self, found: Match, came: Date) -> List<Taken> {
  proved require has_empty_queues(@boxes, found.box)
  proved require @holds.period(found.box) is some(period) and period.came == came

  claim before Ledger.apply(ledger, id, on, change) {
    (change is :miss(_, _) or change is :arrive(_, its_box, _) and its_box == found.box)
      and draws_on_hold(old @holds, found, ledger.units, id, on, change)
  }

  claim @ledger.instructions == old @ledger.instructions
  claim are_on_same_returns(old @ledger.units, @ledger.units)
  claim every id, was in old @ledger.units { @ledger.units[id].is_timely() == was.is_timely() }
  claim holds_no_more(old @holds, @holds) and has_no_new_grades(old @holds, @holds)
  claim is_taken_from_hold(found.box, old @ledger, old @holds, @ledger, @holds)
  claim every item in result { was_held(item, old @holds, found, came, @ledger.units) }

  Match { box, return_id, .. } = found
  offer = Offer { box, return_id, held_since: came }
  var taken = @holds.give_to(edit @ledger, @expected_units(return_id), offer, @today)
  taken.sort_by(
    item => @boxes[box].position(@ledger.units[item.id].sku) else panic("it's in the box")
  )
  taken
}

// An item whose grade isn't in its unit's policy needs a new one.
fn Tracker.drop_grade(edit self, box: Text, sku: Text) {
  claim files_just(old @boxes, @boxes, none)

  @boxes[box][sku].count += 1
}
