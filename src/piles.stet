// The goods in a box that no unit has yet, and how they're given to a return's units. That's done
// in the same way when the box comes, and when its held goods are matched.
import time { Date }
import ./ledger { Ledger, UnitId, count_arrivals, count_received }
import ./units { Unit, is_same_purchase }

// Like items from one box. Some of them may have grades, in the order graded.
pub data Pile { quantity: Size = 0, grades: Deque<Text> = Deque() }

// By SKU, in the box's order.
pub type Piles = Map<Text, Pile>

// Says which return a box's goods are for. They have no `held_since` if the box has just come.
pub data Offer { box: Text, return_id: Text, held_since: Date? = none }

// The unit that an item was taken for, and the grade that the item already had.
pub data Taken { id: UnitId, grade: Text? }

// Receives each of the expected units in turn, if the piles have an item that it could be. The
// others are missing from the box.
pub fn give_out(
  edit piles: Piles,
  edit ledger: Ledger,
  expected: [UnitId],
  offer: Offer,
  today: Date,
) -> List<Taken> {
  claim before Ledger.apply(now, id, _, change) {
    match change {
      :miss(return_id, _) => return_id == offer.return_id
      :arrive(return_id, box, sku) => return_id == offer.return_id
        and box == offer.box
        and count_in(old piles, sku) > 0
        and if now.units.get(id) is some(unit) { offer.is_open_to(unit) }
      else => false
    }
  }

  claim ledger.instructions == old ledger.instructions
  claim are_received_or_missed(old piles, offer, old ledger.units, ledger.units)
  claim has_only_shrunk(old piles, piles)
  claim is_conserved(old piles, old ledger.units, piles, ledger.units)
  claim every sku: Text {
    count_taken(result, old ledger.units, sku) == count_in(old piles, sku) - count_in(piles, sku)
  }

  claim every sku: Text {
    count_taken(result, ledger.units, sku) == count_taken(result, old ledger.units, sku)
  }

  claim every item in result { item.is_from(old piles, offer, ledger.units) }

  // No unit goes without while there's an item that it could be.
  claim every id in expected { is_served(piles, offer, ledger.units, id) }

  var taken = List<Taken>()
  for at, id in expected {
    invariant ledger.instructions == old ledger.instructions
    invariant are_received_or_missed(old piles, offer, old ledger.units, ledger.units)
    invariant has_only_shrunk(old piles, piles)
    invariant is_conserved(old piles, old ledger.units, piles, ledger.units)
    invariant every each: Text {
      count_taken(taken, old ledger.units, each)
        == count_in(old piles, each) - count_in(piles, each)
    }

    invariant every item in taken { item.is_from(old piles, offer, ledger.units) }
    invariant every earlier in expected[..at] { is_served(piles, offer, ledger.units, earlier) }

    spec before = ledger.units
    if offer.is_open_to(ledger.units[id])
        and edit piles.get(ledger.units[id].sku) is some(pile)
        and pile.quantity > 0 {
      taken.push(Taken { id, grade: pile.take_one() })
      ledger.apply(id, today, :arrive(offer.return_id, offer.box, ledger.units[id].sku))
      prove before[id].box() is none
      prove ledger.units == before.with_item_at(id, ledger.units[id])
      prove count_arrivals(ledger.units) == count_arrivals(before) + 1
      prove every each: Text {
        count_received(ledger.units, each)
          == count_received(before, each) + Int(each == before[id].sku)
      }
    } else if ledger.units[id].allows(today, :miss(offer.return_id, offer.box)) {
      ledger.apply(id, today, :miss(offer.return_id, offer.box))
      prove ledger.units == before.with_item_at(id, ledger.units[id])
      prove count_arrivals(ledger.units) == count_arrivals(before)
      prove every each: Text {
        count_received(ledger.units, each) == count_received(before, each)
      }
    }
  }

  taken
}

// Held goods can't be a unit whose window opened after they came.
fn Offer.is_open_to(self, unit: Unit) -> Bool {
  if @held_since is some(came) { unit.window.had_opened_by(came) } else { true }
}

// Takes graded goods first. Returns the item's grade, if it has one.
pub fn Pile.take_one(edit self) -> Text? {
  @quantity -= 1
  @grades.pop_front()
}

pub spec fn count_in(piles: Piles, sku: Text) -> Int {
  if piles.get(sku) is some(pile) { pile.quantity } else { 0 }
}

pub spec fn total_in(piles: Piles) -> Int { piles.values().sum(pile => pile.quantity) }

pub spec fn has_grade_in(piles: Piles, sku: Text, grade: Text) -> Bool {
  piles.get(sku) is some(pile) and pile.grades.items().has(grade)
}

pub spec fn count_taken(taken: [Taken], all_units: [Unit], sku: Text) -> Int {
  taken.count(item => all_units.get(item.id) is some(unit) and unit.sku == sku)
}

pub spec fn has_only_shrunk(before: Piles, after: Piles) -> Bool {
  after.size == before.size and every sku: Text {
    count_in(after, sku) <= count_in(before, sku) and every grade: Text {
      if has_grade_in(after, sku, grade) { has_grade_in(before, sku, grade) }
    }
  }
}

// Each unit that has come in took one item of its own SKU, and no item has left in any other way.
pub spec fn is_conserved(
  piles_before: Piles,
  before: [Unit],
  piles_after: Piles,
  after: [Unit],
) -> Bool {
  count_arrivals(after) + total_in(piles_after) == count_arrivals(before) + total_in(piles_before)
    and every sku: Text {
      count_received(after, sku) + count_in(piles_after, sku)
        == count_received(before, sku) + count_in(piles_before, sku)
    }
}

// Units that the return expected may have come in, or gone missing. Nothing else about any unit has
// changed.
pub spec fn are_received_or_missed(
  piles: Piles,
  offer: Offer,
  before: [Unit],
  after: [Unit],
) -> Bool {
  after.size == before.size and every id, was in before {
    unit = after[id]
    unit == was
      or (was.is_expected_on(offer.return_id)
        and is_same_purchase(unit, was)
        and unit.sku == was.sku
        and unit.window == was.window
        and unit.return_id() == was.return_id()
        and unit.is_timely() == was.is_timely()
        and (was.is_awaited() or not unit.is_awaited())
        and (unit.box() is none or unit.box() == offer.box and count_in(piles, was.sku) > 0))
  }
}

pub spec fn Taken.is_from(self, piles: Piles, offer: Offer, all_units: [Unit]) -> Bool {
  all_units.get(@id) is some(unit)
    and unit.is_on(offer.return_id)
    and offer.is_open_to(unit)
    and count_in(piles, unit.sku) > 0
    and if @grade is some(grade) { has_grade_in(piles, unit.sku, grade) } else { true }
}

spec fn is_served(piles: Piles, offer: Offer, all_units: [Unit], id: UnitId) -> Bool {
  if all_units.get(id) is some(unit)
      and unit.is_expected_on(offer.return_id)
      and offer.is_open_to(unit) {
    count_in(piles, unit.sku) == 0
  } else {
    true
  }
}
