// The definitions and the lemma that the tracker's proofs use for its private indexes and its
// steps.
part of tracker

// --- Deadlines ---

// Each unit that's awaited, or may be again after `date`, has a deadline, unless its grace outlasts
// the calendar.
spec fn has_deadlines(
  all_units: [Unit],
  policies: [Policy],
  deadlines: [(Date, UnitId)],
  date: Date,
) -> Bool {
  every id, unit in all_units {
    due = unit.window.deadline(grace_for(policies, unit))
    is_pending = unit.is_awaited() or (unit.return_id() is not none and due > date.day_number())
    if is_pending and due <= last_day_number {
      any deadline in deadlines { deadline.0.day_number() == due and deadline.1 == id }
    }
  }
}

proof fn first_deadline_is_earliest(deadlines: [(Date, UnitId)]) {
  require is_heap(deadlines, is_earlier)

  claim every deadline in deadlines { deadlines[0].0.day_number() <= deadline.0.day_number() }
}

// --- Requests ---

spec fn lists_every_unit(returns: Map<Text, List<UnitId>>, all_units: [Unit]) -> Bool {
  every id, unit in all_units {
    if unit.return_id() is some(return_id) { returns.get(return_id) is some(ids) and ids.has(id) }
  }
}

// A return's units were all in their windows on the day of its request.
spec fn windows_overlap(all_units: [Unit]) -> Bool {
  every a in all_units {
    every b in all_units {
      if a.return_id() is not none and a.return_id() == b.return_id() {
        a.window.opened.day_number() <= b.window.opened.day_number() + b.window.days
      }
    }
  }
}

// Each unit is as it was, or has just been put on this return, in its window.
spec fn are_untouched_or_authorized(
  before: [Unit],
  after: [Unit],
  return_id: Text,
  today: Date,
) -> Bool {
  after.size == before.size and every id, was in before {
    after[id] == was
      or (was.is_free_to_return()
        and was.window.covers(today)
        and after[id].window == was.window
        and after[id].sku == was.sku
        and after[id].return_id() == return_id
        and after[id].box() is none
        and not after[id].is_timely())
  }
}

// These units are no longer free to return, and the others are as they were.
spec fn has_authorized_just(ids: [UnitId], before: [Unit], after: [Unit]) -> Bool {
  after.size == before.size and every id, was in before {
    if ids.has(id) {
      is_same_purchase(after[id], was)
        and after[id].sku == was.sku
        and after[id].window == was.window
        and not after[id].is_free_to_return()
    } else {
      after[id] == was
    }
  }
}

// --- Handovers ---

spec fn are_on_same_returns(before: [Unit], after: [Unit]) -> Bool {
  after.size == before.size and every id, was in before {
    after[id].sku == was.sku
      and after[id].window == was.window
      and after[id].return_id() == was.return_id()
  }
}

spec fn is_unmoved(before: [Unit], after: [Unit]) -> Bool {
  are_on_same_returns(before, after) and every id, was in before { after[id].box() == was.box() }
}

// --- Boxes ---

// The items that no unit has, of a box that has just come.
spec fn left_over(contents: Map<Text, Uninspected>, sku: Text) -> Int {
  if contents.get(sku) is some(goods) { goods.count - goods.units.size } else { 0 }
}

// Each unit that has come in took one of the box's items, and all of a SKU were taken if the
// label's return still expects one.
spec fn is_tallied(parcel: Parcel, taken: [Taken], before: [Unit], after: [Unit]) -> Bool {
  every sku: Text {
    count = count_taken(taken, after, sku)
    is_short = parcel.return_id is some(label)
      and after.any(unit => unit.sku == sku and unit.is_expected_on(label))
    count == count_received(after, sku) - count_received(before, sku)
      and count <= (parcel.items.get(sku) else 0)
      and if is_short { count == (parcel.items.get(sku) else 0) } else { true }
  }
}

// --- Queues ---

spec fn is_filed_by_sku(box: Text, contents: Map<Text, Uninspected>, all_units: [Unit]) -> Bool {
  every sku, goods in contents {
    every id in goods.units.items() {
      id < all_units.size and (all_units[id].box() != box or all_units[id].sku == sku)
    }
  }
}

spec fn has_empty_queues(boxes: Map<Text, Map<Text, Uninspected>>, box: Text) -> Bool {
  boxes.get(box) is some(contents) and every _, goods in contents { goods.units.size == 0 }
}

spec fn has_every_timely_unit(
  ids: [UnitId],
  return_id: Text,
  sku: Text,
  all_units: [Unit],
) -> Bool {
  every id, unit in all_units {
    if is_timely_to_come(unit, return_id, sku) { ids.has(id) }
  }
}

// --- Inspections and matches ---

spec fn are_untouched_or_settled(before: [Unit], after: [Unit]) -> Bool {
  after.size == before.size and every id, was in before {
    after[id] == was
      or ((was.box() is not none or was.is_timely())
        and after[id].box() is none
        and not after[id].is_timely()
        and after[id].return_id() == if was.is_timely() { none } else { was.return_id() })
  }
}

// All that `record` claims of a Change that an inspection makes.
spec fn is_graded_fairly(
  policies: [Policy],
  inspection: Inspection,
  all_units: [Unit],
  id: Int,
  today: Date,
  change: Change,
) -> Bool {
  is_rematched_fairly(all_units, id, today, change)
    and if all_units.get(id) is some(unit) and unit.allows(today, change) {
      is_called_for(policies, :inspection(inspection), unit, change)
    } else {
      true
    }
}

// All that `record` claims of a Change that a match makes.
spec fn is_matched_fairly(
  policies: [Policy],
  holds: Holds,
  found: Match,
  all_units: [Unit],
  id: Int,
  today: Date,
  change: Change,
) -> Bool {
  draws_on_hold(holds, found, all_units, id, today, change)
    and (change is not :inspect(_, _, _) or is_rematched_fairly(all_units, id, today, change))
    and if all_units.get(id) is some(unit) and unit.allows(today, change) {
      is_called_for(policies, :match(found), unit, change)
    } else {
      true
    }
}

spec fn was_held(item: Taken, holds: Holds, found: Match, came: Date, all_units: [Unit]) -> Bool {
  all_units.get(item.id) is some(unit)
    and unit.is_on(found.return_id)
    and unit.window.had_opened_by(came)
    and holds.count(found.box, unit.sku) > 0
    and if item.grade is some(grade) { holds.has_grade(found.box, unit.sku, grade) } else { true }
}
