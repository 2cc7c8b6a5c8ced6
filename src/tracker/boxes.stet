// A `box` line gives its goods to the return on its label, and sets the rest aside.
part of tracker

// What's left to inspect of one SKU in one box. The unmatched goods are held, or were sent back.
type Uninspected { matched: Deque<UnitId>, unmatched: Size }

// Matches a box's contents to the return on its label. Whatever is left over is held or sent back.
fn Tracker.record_box(edit self, parcel: Parcel) {
  proved require not @boxes.has(parcel.box) and parcel.date == @today

  claim files_just(old @boxes, @boxes, parcel.box)
  claim are_from(parcel, old @ledger.units, @ledger.units)
  claim is_accounted_for(parcel, old @ledger, old @holds, @ledger, @holds)
  claim is_held_by_policy(
    parcel,
    @policies[@policies.size - 1],
    old @ledger,
    old @holds,
    @ledger,
    @holds,
  )
  claim has_no_new_grades(old @holds, @holds)
  claim every id, was in old @ledger.units {
    @ledger.units[id].return_id() == was.return_id()
      and @ledger.units[id].is_timely()
        == (was.is_timely()
          or parcel.return_id is some(label) and was.is_on(label) and was.window.covers(@today))
  }

  var contents = unpack(parcel)
  if parcel.return_id is some(return_id) and @returns.has(return_id) {
    // A box that's here has been handed over, whether or not anyone scanned it.
    _ = @hand_over(return_id, [@today])
    @match_units(parcel, return_id, edit contents)
  }

  // This step keeps the proof quick.
  prove is_tallied(parcel, contents, old @ledger, @ledger)
  @boxes[parcel.box] = contents
  @set_aside_left_over(parcel)
}

fn unpack(parcel: Parcel) -> Map<Text, Uninspected> {
  claim every sku: Text { left_over(result, sku) == (parcel.items.get(sku) else 0) }
  claim every _, goods in result { goods.matched.size == 0 }

  var contents = Map<Text, Uninspected>()
  for sku, quantity in parcel.items {
    invariant every each: Text {
      left_over(contents, each) == if _rest.has(each) { 0 } else { parcel.items.get(each) else 0 }
    }

    contents[sku] = Uninspected { matched: Deque(), unmatched: quantity }
  }

  contents
}

fn Tracker.match_units(
  edit self,
  parcel: Parcel,
  return_id: Text,  // a Str would be copied for each unit
  edit contents: Map<Text, Uninspected>,
) {
  proved require parcel.return_id is some(label) and label == return_id
  proved require every sku: Text { left_over(contents, sku) == (parcel.items.get(sku) else 0) }
  proved require every _, goods in contents { goods.matched.size == 0 }
  proved require not @boxes.has(parcel.box)

  claim before Ledger.apply(_, _, _, change) { change is :arrive(_, _, _) | :miss(_, _) }
  claim is_filed_by_sku(parcel.box, contents, @ledger.units)
  claim are_from(parcel, old @ledger.units, @ledger.units)
  claim are_on_same_returns(old @ledger.units, @ledger.units)
  claim every id, was in old @ledger.units { @ledger.units[id].is_timely() == was.is_timely() }
  claim is_tallied(parcel, contents, old @ledger, @ledger)
  claim every unit in @ledger.units {
    if unit.is_expected_on(return_id) { left_over(contents, unit.sku) == 0 }
  }

  expected = @expected_units(return_id)
  for at, id in expected {
    invariant are_on_same_returns(old @ledger.units, @ledger.units)
    invariant every other, was in old @ledger.units {
      @ledger.units[other].is_timely() == was.is_timely()
    }

    invariant every each, filed in contents {
      every other in filed.matched.items() {
        other < old @ledger.units.size and (old @ledger.units)[other].sku == each
      }
    }

    invariant are_from(parcel, old @ledger.units, @ledger.units)
    invariant every each: Text { left_over(contents, each) <= (parcel.items.get(each) else 0) }
    invariant is_tallied(parcel, contents, old @ledger, @ledger)
    invariant every other, unit in @ledger.units {
      if unit.is_expected_on(return_id) {
        expected[at..].has(other) or left_over(contents, unit.sku) == 0
      }
    }

    spec before = @ledger.units
    sku = copy @ledger.units[id].sku
    if edit contents.get(sku) is some(goods) and goods.unmatched > 0 {
      goods.unmatched -= 1
      goods.matched.push_back(id)
      @ledger.apply(id, @today, :arrive(return_id, parcel.box, sku))
      prove before[id].box() is none
      prove @ledger.units == before.with_item_at(id, @ledger.units[id])
      prove every each: Text {
        count_received(@ledger.units, each)
          == count_received(before, each) + Int(each == before[id].sku)
      }
    } else if @ledger.units[id].allows(@today, :miss(return_id, parcel.box)) {
      @ledger.apply(id, @today, :miss(return_id, parcel.box))
      prove @ledger.units == before.with_item_at(id, @ledger.units[id])
      prove every each: Text {
        count_received(@ledger.units, each) == count_received(before, each)
      }
    }
  }
}

fn Tracker.set_aside_left_over(edit self, parcel: Parcel) {
  proved require @boxes.has(parcel.box) and not @holds.by_box.has(parcel.box)
  proved require parcel.date == @today

  spec policy = (old @policies)[old @policies.size - 1]
  claim @ledger.units == old @ledger.units
  claim is_held_by_policy(parcel, policy, old @ledger, old @holds, @ledger, @holds)
  claim has_no_new_grades(old @holds, @holds)
  claim every box: Text {
    every sku: Text {
      count_unmatched(@ledger, @holds, box, sku)
        == count_unmatched(old @ledger, old @holds, box, sku)
          + if box == parcel.box { left_over(@boxes[box], sku) } else { 0 }
    }
  }

  hold_days = @policies[@policies.size - 1].hold_days
  contents = @boxes[parcel.box]
  for sku, goods in contents {
    invariant is_held_by_policy(parcel, policy, old @ledger, old @holds, @ledger, @holds)
    invariant every box: Text {
      every each: Text {
        count_unmatched(@ledger, @holds, box, each)
          == count_unmatched(old @ledger, old @holds, box, each)
            + if box != parcel.box or _rest.has(each) { 0 } else { left_over(contents, each) }
      }
    }

    if goods.unmatched == 0 { continue }
    unmatched = Unmatched {
      box: parcel.box,
      return_id: parcel.return_id,
      sku,
      quantity: goods.unmatched,
    }

    match hold_days {
      some(days) => @holds.add(edit @ledger, Period { came: @today, days }, unmatched)
      none => @ledger.send_back_unmatched(@today, unmatched)
    }
  }
}
