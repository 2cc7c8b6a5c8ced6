// Lists the goods that are being held, and whose they could be.
part of tracker

// What's held of one SKU from one box.
pub data HeldGoods {
  box: Text,
  sku: Text,
  quantity: Int,
  last_day: Date?,  // none if the hold outlasts the calendar
  // the returns that a match would give some to: the label's, then the latest
  could_be: List<Text>,
  more_returns: Size = 0,  // how many `max_returns` left out of that list
}

// A return's position among those requested.
type ReturnNumber = Size

// A return could take goods from a box that has a handover on one of these days.
type Span { first: Date, last: Date }

fn Span.has(self, date: Date) -> Bool { @first <= date <= @last }

// The returns that could take one SKU, with the latest first.
type Takers = Map<ReturnNumber, Span>

// The same returns by span, so that a box tries each span once. Each list has the latest first.
type TakersBySpan = Map<Span, List<ReturnNumber>>

// In the order held.
pub fn Tracker.held(self, max_returns: Size? = none) -> List<HeldGoods> {
  if not @holds.by_box.any((box, _) => @holds.has_goods(box, @today)) { return [] }
  takers_by_sku = @takers_of_held_skus()

  // The boxes of one day share a SKU's groups, so many boxes don't mean many searches.
  var rows = List<HeldGoods>(), groups_by_sku = Map<Text, TakersBySpan>(), came = @today
  for box, hold in @holds.by_box {
    if hold.period.came != came { groups_by_sku = Map() }
    came = hold.period.came
    for sku, pile in hold.piles {
      if pile.quantity == 0 { continue }
      takers = takers_by_sku[sku]
      groups = groups_by_sku.get_or_insert_by(sku, () => group_by_span(takers, came))
      (could_be, more_returns) = @name_takers(takers, groups, hold, max_returns else @returns.size)
      rows.push(HeldGoods {
        box,
        sku,
        quantity: pile.quantity,
        last_day: hold.period.last_day(),
        could_be,
        more_returns,
      })
    }
  }

  rows
}

fn Tracker.takers_of_held_skus(self) -> Map<Text, Takers> {
  var by_sku = Map<Text, Takers>()
  for _, hold in @holds.by_box {
    for sku, pile in hold.piles {
      if pile.quantity > 0 { _ = by_sku.get_or_insert(sku, Map()) }
    }
  }

  for number in reverse 0..@returns.size {
    for id in @returns.value_at(number) {
      unit = @ledger.units[id]
      if not unit.is_on(@returns.key_at(number)) or unit.is_in_store() { continue }
      edit takers = by_sku.get(unit.sku) else continue

      // A return's windows all include the day of its request, so their spans join with no gap.
      own = @span_of(unit)
      edit span = takers.get_or_insert(number, own)
      span = Span { first: min(span.first, own.first), last: max(span.last, own.last) }
    }
  }

  by_sku
}

// This is `could_have_come` as a span. A unit that was sent back as late needs a handover in its
// window. Any other only needs the box to have come between its window's opening and today.
fn Tracker.span_of(self, unit: Unit) -> Span {
  last: Date? = if unit.is_sent_back_late() { unit.window.last_day() } else { none }
  Span { first: unit.window.opened, last: last else @today }
}

// The day that a box came is its last handover. So the spans that have that day can all be one
// group, and those that begin after it are of no use.
fn group_by_span(takers: Takers, came: Date) -> TakersBySpan {
  var groups: TakersBySpan = Map()
  for number, span in takers {
    if came < span.first { continue }
    key = if came <= span.last { Span { first: came, last: came } } else { span }
    groups.get_or_insert(key, []).push(number)
  }

  groups
}

// Names up to `limit` of the returns that could take goods from this box, and counts the rest.
fn Tracker.name_takers(
  self,
  takers: Takers,
  groups: TakersBySpan,
  hold: Hold,
  limit: Size,
) -> (List<Text>, Size) {
  handovers = @handovers_of(hold)
  var count = 0, latest = List<ReturnNumber>()
  for span, numbers in groups {
    if handovers.any(date => span.has(date)) {
      count += numbers.size
      latest.extend(numbers.first_items(limit))
    }
  }

  var names = List<Text>()
  if limit > 0
      and hold.label is some(label)
      and @returns.position(label) is some(number)
      and takers.get(number) is some(span)
      and handovers.any(date => span.has(date)) {
    names.push(label)
  }

  for number in latest.sorted_by(each => -each) {
    if names.size == limit { break }
    if hold.label != @returns.key_at(number) { names.push(@returns.key_at(number)) }
  }

  more = count - names.size
  (names, more)
}
