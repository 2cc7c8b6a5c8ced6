// A `change` line asks for something else for the units on a return.
part of tracker

// This leaves each unit's `rank` as it was, so no queue needs reordering.
fn Tracker.record_change(edit self, asked: NewWish) {
  claim before Ledger.apply(ledger, id, _, change) {
    if ledger.units.get(id) is some(unit) {
      is_called_for(old @policies, :change(asked), unit, change)
    }
  }

  claim @ledger.instructions == old @ledger.instructions
  claim @ledger.units.size == old @ledger.units.size
  claim every id, was in old @ledger.units {
    @ledger.units[id]
      == if is_named_by(asked, was) { was.asking_for(asked.exchange_for) } else { was }
  }

  named = @returns[asked.return_id].filter(id => {
    unit = @ledger.units[id]
    (asked.unit is none or asked.unit == unit.number)
      and unit.sku == asked.sku
      and unit.is_on(asked.return_id)
  })

  if named.is_empty() { @notify(asked.return_id, :nothing_to_change(asked.sku)) }
  change = Change.ask_for(asked.return_id, asked.exchange_for)
  for at, id in named {
    invariant @ledger.units.size == old @ledger.units.size
    invariant every other, was in old @ledger.units {
      @ledger.units[other]
        == if named[..at].has(other) { was.asking_for(asked.exchange_for) } else { was }
    }

    @ledger.apply(id, @today, change)
  }
}
