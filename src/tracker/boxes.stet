// A `box` line gives its goods to the return on its label, and sets the rest aside.
part of tracker

fn Tracker.record_box(edit self, parcel: Parcel) {
  proved require not @boxes.has(parcel.box) and parcel.date == @today

  claim files_just(old @boxes, @boxes, parcel.box)
  claim are_from(parcel, old @ledger.units, @ledger.units)
  claim is_accounted_for(parcel, old @ledger, old @holds, @ledger, @holds)
  claim is_held_by_policy(
    parcel,
    @policies[@policies.size - 1],
    old @ledger,
    old @holds,
    @ledger,
    @holds,
  )
  claim has_no_new_grades(old @holds, @holds)
  claim every id, was in old @ledger.units {
    @ledger.units[id].return_id() == was.return_id()
      and @ledger.units[id].is_timely()
        == (was.is_timely()
          or parcel.return_id is some(label) and was.is_on(label) and was.window.covers(@today))
  }

  var taken = List<Taken>()
  if parcel.return_id is some(return_id) and @returns.has(return_id) {
    // A box that's here has been handed over, whether or not anyone scanned it.
    @hand_over(return_id, [@today])
    taken = @take_from_parcel(parcel, return_id)
  }

  prove is_tallied(parcel, taken, old @ledger.units, @ledger.units)
  @boxes[parcel.box] = list_uninspected(parcel, taken, @ledger.units)
  @set_aside_left_over(parcel)
}

// Receives the units that the box's goods are taken for.
fn Tracker.take_from_parcel(edit self, parcel: Parcel, return_id: Text) -> List<Taken> {
  proved require parcel.return_id is some(label) and label == return_id
  proved require not @boxes.has(parcel.box)

  claim before Ledger.apply(_, _, _, change) { change is :arrive(_, _, _) | :miss(_, _) }
  claim @ledger.instructions == old @ledger.instructions
  claim are_from(parcel, old @ledger.units, @ledger.units)
  claim are_on_same_returns(old @ledger.units, @ledger.units)
  claim every id, was in old @ledger.units { @ledger.units[id].is_timely() == was.is_timely() }
  claim is_tallied(parcel, result, old @ledger.units, @ledger.units)

  var piles = unpack(parcel)
  offer = Offer { box: parcel.box, return_id }
  give_out(edit piles, edit @ledger, @expected_units(return_id), offer, @today)
}

fn unpack(parcel: Parcel) -> Piles {
  claim every sku: Text { count_in(result, sku) == (parcel.items.get(sku) else 0) }

  var piles: Piles = Map()
  for sku, quantity in parcel.items {
    invariant every each: Text {
      count_in(piles, each) == if _rest.has(each) { 0 } else { parcel.items.get(each) else 0 }
    }

    piles[sku] = Pile { quantity }
  }

  piles
}

// Grades go to the units in the order that they were taken.
fn list_uninspected(parcel: Parcel, taken: [Taken], all_units: [Unit]) -> Map<Text, Uninspected> {
  claim is_filed_by_sku(parcel.box, result, all_units)
  claim every sku: Text {
    left_over(result, sku) == (parcel.items.get(sku) else 0) - count_taken(taken, all_units, sku)
  }

  var contents = Map<Text, Uninspected>()
  for sku, count in parcel.items { contents[sku] = Uninspected { count } }
  for item in taken { contents[all_units[item.id].sku].units.push_back(item.id) }
  contents
}

// Holds what no unit has taken if the latest policy says to, and otherwise sends it back.
fn Tracker.set_aside_left_over(edit self, parcel: Parcel) {
  proved require @boxes.has(parcel.box) and not @holds.by_box.has(parcel.box)
  proved require parcel.date == @today
  proved require every sku: Text { left_over(@boxes[parcel.box], sku) >= 0 }

  spec policy = (old @policies)[old @policies.size - 1]
  claim @ledger.units == old @ledger.units
  claim is_held_by_policy(parcel, policy, old @ledger, old @holds, @ledger, @holds)
  claim has_no_new_grades(old @holds, @holds)
  claim every box: Text {
    every sku: Text {
      count_unmatched(@ledger, @holds, box, sku)
        == count_unmatched(old @ledger, old @holds, box, sku)
          + if box == parcel.box { left_over(@boxes[box], sku) } else { 0 }
    }
  }

  hold_days = @policies[@policies.size - 1].hold_days
  contents = @boxes[parcel.box]
  for sku, goods in contents {
    invariant is_held_by_policy(parcel, policy, old @ledger, old @holds, @ledger, @holds)
    invariant every box: Text {
      every each: Text {
        count_unmatched(@ledger, @holds, box, each)
          == count_unmatched(old @ledger, old @holds, box, each)
            + if box != parcel.box or _rest.has(each) { 0 } else { left_over(contents, each) }
      }
    }

    quantity = goods.count - goods.units.size
    if quantity == 0 { continue }
    unmatched = Unmatched { box: parcel.box, return_id: parcel.return_id, sku, quantity }
    match hold_days {
      some(days) => @holds.add(edit @ledger, Period { came: @today, days }, unmatched)
      none => @ledger.send_back_unmatched(@today, unmatched)
    }
  }
}
