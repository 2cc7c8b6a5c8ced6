// Lists the goods that are being held, and whose they could be.
part of tracker

// What's held of one SKU from one box.
pub data HeldGoods {
  box: Text,
  sku: Text,
  quantity: Int,
  last_day: Date?,  // none if the hold outlasts the calendar
  // the returns that a match would give some to: the label's, then the latest
  could_be: List<Text>,
  more_returns: Size = 0,  // how many `max_returns` left out of that list
}

// A return's position among those requested.
type ReturnNumber = Size

// The returns that could take one SKU from the boxes of one day. Each list has the latest first.
type Takers {
  of_any_box: Set<ReturnNumber> = Set(),
  // The rest that have units that were sent back as late, by those units' windows.
  if_scanned_in: Map<List<Window>, List<ReturnNumber>> = Map(),
}

// In the order held.
pub fn Tracker.held(self, max_returns: Size? = none) -> List<HeldGoods> {
  if not @holds.by_box.any((box, _) => @holds.has_goods(box, @today)) { return [] }
  open_units = @open_units_by_sku()

  // The boxes of one day have the same takers for a SKU, so many boxes don't mean many searches.
  var rows = List<HeldGoods>(), takers_by_sku = Map<Text, Takers>(), came = @today
  for box, hold in @holds.by_box {
    if hold.period.came != came { takers_by_sku = Map() }
    came = hold.period.came
    for sku, pile in hold.piles {
      if pile.quantity == 0 { continue }
      takers = takers_by_sku.get_or_insert_by(sku, () => @takers(open_units.get(sku) else [], came))
      (could_be, more_returns) = @name_takers(takers, hold, max_returns else @returns.size)
      rows.push(HeldGoods {
        box,
        sku,
        quantity: pile.quantity,
        last_day: hold.period.last_day(),
        could_be,
        more_returns,
      })
    }
  }

  rows
}

// The units that are on a return and aren't in the store, with the latest return's first.
fn Tracker.open_units_by_sku(self) -> Map<Text, List<(ReturnNumber, UnitId)>> {
  var by_sku = Map<Text, List<(ReturnNumber, UnitId)>>()
  for number in reverse 0..@returns.size {
    for id in @returns.value_at(number) {
      unit = @ledger.units[id]
      if unit.is_on(@returns.key_at(number)) and not unit.is_in_store() {
        by_sku.get_or_insert(unit.sku, []).push((number, id))
      }
    }
  }

  by_sku
}

// Sorts out the returns of these units, for goods that came on this day.
fn Tracker.takers(self, candidates: [(ReturnNumber, UnitId)], came: Date) -> Takers {
  var takers = Takers {}, late_windows = Map<ReturnNumber, List<Window>>()
  for (number, id) in candidates {
    unit = @ledger.units[id]
    if unit.could_have_come(@returns.key_at(number), came, [came]) {
      takers.of_any_box.add(number)
    } else if unit.is_sent_back_late() {
      late_windows.get_or_insert(number, []).push_unique(unit.window)
    }
  }

  for number, windows in late_windows {
    if not takers.of_any_box.has(number) {
      takers.if_scanned_in.get_or_insert(windows, []).push(number)
    }
  }

  takers
}

// Names up to `limit` of the returns that could take goods from this box, and counts the rest.
fn Tracker.name_takers(self, takers: Takers, hold: Hold, limit: Size) -> (List<Text>, Size) {
  var count = takers.of_any_box.size
  var latest = List.filled_by(min(limit, count), at => takers.of_any_box.key_at(at))
  handovers = @handovers_of(hold)
  for windows, numbers in takers.if_scanned_in {
    if windows.any(window => window.covers_any(handovers)) {
      count += numbers.size
      latest.extend(numbers.first_items(limit))
    }
  }

  // The label's own return has had its scans, so they can't reopen any of its units now.
  var names = List<Text>()
  if limit > 0
      and hold.label is some(id)
      and @returns.position(id) is some(number)
      and takers.of_any_box.has(number) {
    names.push(id)
  }

  for number in latest.sorted_by(each => -each) {
    if names.size == limit { break }
    if hold.label != @returns.key_at(number) { names.push(@returns.key_at(number)) }
  }

  more = count - names.size
  (names, more)
}
