// Lists the goods that are being held, and whose they could be.
part of tracker

// What's held of one SKU from one box.
pub data HeldGoods {
  box: Text,
  sku: Text,
  quantity: Int,
  last_day: Date?,  // none if the hold outlasts the calendar
  // the returns that a match would give some to: the label's, then the latest
  could_be: List<Text>,
  more_returns: Size = 0,  // how many `max_returns` left out of that list
}

// A return's position among those requested.
type ReturnNumber = Size

// In the order held.
pub fn Tracker.held(self, max_returns: Size? = none) -> List<HeldGoods> {
  if not @holds.by_box.any((box, _) => @holds.has_goods(box, @today)) { return [] }
  open_units = @open_units_by_sku()

  // The boxes of one day have the same takers for a SKU, so many boxes don't mean many searches.
  var rows = List<HeldGoods>(), takers_by_sku = Map<Text, Set<ReturnNumber>>(), came = @today
  for box, hold in @holds.by_box {
    if hold.period.opened != came { takers_by_sku = Map() }
    came = hold.period.opened
    for sku, pile in hold.piles {
      if pile.quantity == 0 { continue }
      takers = takers_by_sku.get_or_insert_by(sku, () => @takers(open_units.get(sku) else [], came))
      could_be = @name_takers(takers, hold.label, max_returns else takers.size)
      rows.push(HeldGoods {
        box,
        sku,
        quantity: pile.quantity,
        last_day: hold.period.last_day(),
        could_be,
        more_returns: takers.size - could_be.size,
      })
    }
  }

  rows
}

// The units that are on a return and aren't in the store, with the latest return's first.
fn Tracker.open_units_by_sku(self) -> Map<Text, List<(ReturnNumber, UnitId)>> {
  var by_sku = Map<Text, List<(ReturnNumber, UnitId)>>()
  for number in reverse 0..@returns.size {
    for id in @returns.value_at(number) {
      unit = @ledger.units[id]
      if unit.is_on(@returns.key_at(number)) and not unit.is_in_store() {
        by_sku.get_or_insert(unit.sku, []).push((number, id))
      }
    }
  }

  by_sku
}

// The returns of those units that could have come on this day, in the units' order.
fn Tracker.takers(self, candidates: [(ReturnNumber, UnitId)], came: Date) -> Set<ReturnNumber> {
  var found = Set<ReturnNumber>()
  for (number, id) in candidates {
    if @ledger.units[id].could_have_come(@returns.key_at(number), came) { found.add(number) }
  }

  found
}

fn Tracker.name_takers(self, takers: Set<ReturnNumber>, label: Text?, limit: Size) -> List<Text> {
  var names = List<Text>()
  if limit > 0
      and label is some(id)
      and @returns.position(id) is some(number)
      and takers.has(number) {
    names.push(id)
  }

  for number in takers {
    if names.size == limit { break }
    if label != @returns.key_at(number) { names.push(@returns.key_at(number)) }
  }

  names
}
