// The store's promises from end to end, which follow from the claims on each step.
import time { Date }
import ./ledger { Ledger, UnitId, cents_paid, items_shipped }
import ./policy { Days }
import ./units { Unit }

// Whatever has happened to a unit, and through any number of exchanges, carrying out its
// instructions never leaves the customer with more than they bought.
pub proof fn nobody_is_made_whole_twice(ledger: Ledger, id: UnitId) {
  require id < ledger.units.size

  spec unit = ledger.units[id]
  spec cents = cents_paid(ledger.instructions, id)
  spec items_held = 1 + items_shipped(ledger.instructions, id) - unit.times_received

  claim 0 <= cents <= unit.price.units
  claim 0 <= items_held <= 1

  // They have both money and goods only while the store is waiting on an early refund.
  claim if cents > 0 and items_held > 0 { unit.has_early_refund() and unit.is_awaited() }
}

// A unit that's handed over in its window can always be received, and is then refunded in full if
// its grade is accepted, even if the store has given up on it meanwhile. Returns whether that held.
pub fn slow_parcel_is_refunded(
  take unit: Unit,
  handed_over: Date,
  arrived: Date,
  grace: Days,
  is_early: Bool,
) -> Bool {
  require unit.is_free_to_return() and unit.window.covers(handed_over)

  claim result

  _ = unit.apply(handed_over, :authorize("R", if is_early { :early_refund } else { :refund }))
  _ = unit.apply(handed_over, :hand_over("R", handed_over))
  if unit.allows(arrived, :give_up(grace)) { _ = unit.apply(arrived, :give_up(grace)) }
  _ = unit.apply(arrived, :hand_over("R", arrived))
  if not unit.allows(arrived, :arrive("R", "B", unit.sku)) { return false }
  _ = unit.apply(arrived, :arrive("R", "B", unit.sku))
  if not unit.allows(arrived, :inspect("B", "new", :accept)) { return false }
  _ = unit.apply(arrived, :inspect("B", "new", :accept))
  unit.state == :refunded(unit.price)
}
