// What each line of the log should do to the ledger. This is the specification that the tracker's
// claims refer to, and none of it is ever run. The topics are in the order of the claims on
// `record`.
import time { Date }
import ./events { Event, Match, NewWish, Order, OrderItem, Parcel, Request, Scan }
import ./holds { Hold, Holds, Period, count_unmatched }
import ./ledger { Ledger, count_arrivals, count_received, count_sent_back }
import ./policy { Days, Policy, Window }
import ./units { Change, Unit }

// --- Mistakes ---

// The ids on file afterward are those that were, and the one that was logged, if there is one.
pub spec fn files_just<T>(before: Map<Text, T>, after: Map<Text, T>, logged: Text?) -> Bool {
  every id: Text { after.has(id) == (before.has(id) or logged == id) }
}

pub spec fn new_order(event: Event) -> Text? {
  if event is :order(order) { order.order } else { none }
}

pub spec fn new_return(event: Event) -> Text? {
  if event is :request(request) { request.return_id } else { none }
}

pub spec fn new_box(event: Event) -> Text? {
  if event is :box(parcel) { parcel.box } else { none }
}

// Whether the match's return has a unit that some of the box's held goods could be. One that was
// sent back as late only counts if the match would reopen it.
pub spec fn takes_something(all_units: [Unit], scans: [Scan], holds: Holds, found: Match) -> Bool {
  holds.by_box.get(found.box) is some(hold) and any unit in all_units {
    unit.is_on(found.return_id)
      and holds.count(found.box, unit.sku) > 0
      and if unit.is_sent_back_late() {
        is_handed_over_in(hold, scans, unit.window)
      } else {
        unit.is_expected_on(found.return_id) and unit.window.had_opened_by(hold.period.came)
      }
  }
}

// --- Every line ---

pub spec fn grace_for(policies: [Policy], unit: Unit) -> Days {
  if policies.get(unit.policy) is some(own) { own.grace_days } else { 0 }
}

// Each unit that's past its own grace has been given up on, and the others are as they were.
pub spec fn only_time_has_passed(
  policies: [Policy],
  before: [Unit],
  after: [Unit],
  date: Date,
) -> Bool {
  after.size == before.size and every id, was in before {
    after[id] == if was.is_overdue(grace_for(policies, was), date) { was.given_up() } else { was }
  }
}

// Whether the event and the unit's own policy are grounds for this Change to it.
pub spec fn is_called_for(policies: [Policy], event: Event, unit: Unit, change: Change) -> Bool {
  match change {
    :authorize(return_id, wish) => event is :request(request)
      and request.return_id == return_id
      and request.order == unit.order
      and any item in request.items {
        item.sku == unit.sku and (item.unit else unit.number) == unit.number and match wish {
          :exchange(sku) => item.exchange_for is some(wanted) and wanted == sku
          :early_refund => item.exchange_for is none and request.early_refund
          :refund => item.exchange_for is none and not request.early_refund
          :exchange_after_refund(_) => false
        }
      }
    :ask_for(_, wanted) =>
      event is :change(asked) and is_named_by(asked, unit) and wanted == asked.exchange_for
    :inspect(box, grade, outcome) => policies.get(unit.policy) is some(own)
      and own.outcomes.get(grade) == outcome
      and match event {
        :inspection(inspection) =>
          inspection.box == box and inspection.sku == unit.sku and inspection.grade == grade
        :match(found) => found.box == box
        else => false
      }
    :give_up(grace) => grace == grace_for(policies, unit)
    :arrive(_, box, _) => event is :box(_)
      or (event is :match(found) and found.box == box)
      or (event is :inspection(inspection)
        and inspection.box == box
        and inspection.sku == unit.sku
        and unit.is_timely())
    :miss(_, _) => event is :box(_) | :match(_)
    :unmatch(box) => (event is :match(found) and found.box == box)
      or (event is :inspection(inspection) and inspection.box == box and inspection.sku == unit.sku)
    :hand_over(_, _) => event is :scan(_) | :box(_) | :request(_) | :match(_)
  }
}

// --- Policies and orders ---

// The facts of one unit's sale.
pub spec data Sale { order: Text, sku: Text, cents: Int, opened: Date, days: Int, policy: Int }

pub spec fn sales_of(bought: [Unit]) -> [Sale] {
  bought.map(unit => Sale {
    order: unit.order,
    sku: unit.sku,
    cents: unit.price.units,
    opened: unit.window.opened,
    days: unit.window.days,
    policy: unit.policy,
  })
}

pub spec fn sales_in(policies: [Policy], order: Order, items: [OrderItem]) -> [Sale] {
  items.flat_map(item => copies(sale_of_item(policies, order, item), item.quantity))
}

// An order is sold under the latest policy.
pub spec fn sale_of_item(policies: [Policy], order: Order, item: OrderItem) -> Sale {
  Sale {
    order: order.order,
    sku: item.sku,
    cents: item.price.units,
    opened: order.date,
    days: if policies.last() is some(latest) { latest.promised_days(item.category) } else { 0 },
    policy: policies.size - 1,
  }
}

pub spec fn copies(sale: Sale, count: Int) -> [Sale] { range_list(0, count).map(_ => sale) }

// --- Requests and changes ---

// No unit that the request put on its return, without naming it, is cheaper than a like one that's
// still returnable until the same day.
pub spec fn passes_over_none_dearer(request: Request, all_units: [Unit]) -> Bool {
  every taken in all_units {
    is_named = any item in request.items { item.sku == taken.sku and item.unit == taken.number }
    if taken.is_on(request.return_id) and not is_named {
      every left in all_units { not is_better_choice(left, taken, request.date) }
    }
  }
}

pub spec fn is_better_choice(left: Unit, taken: Unit, today: Date) -> Bool {
  left.order == taken.order
    and left.sku == taken.sku
    and left.is_free_to_return()
    and left.window.covers(today)
    and left.window.closing_day() == taken.window.closing_day()
    and left.price > taken.price
}

pub spec fn is_named_by(asked: NewWish, unit: Unit) -> Bool {
  unit.state is :returning(current)
    and current.id == asked.return_id
    and unit.sku == asked.sku
    and (asked.unit else unit.number) == unit.number
}

// The day's charges come first. Then the units that a `change` line names want what it asks for.
pub spec fn has_changed_just_those_named(
  policies: [Policy],
  asked: NewWish,
  before: [Unit],
  after: [Unit],
) -> Bool {
  after.size == before.size and every id, was in before {
    aged = if was.is_overdue(grace_for(policies, was), asked.date) { was.given_up() } else { was }
    after[id] == if is_named_by(asked, was) { aged.asking_for(asked.exchange_for) } else { aged }
  }
}

// No settled unit is touched, no window moves, and no unit becomes timely or late.
pub spec fn spares_settled_units_and_timing(before: [Unit], after: [Unit]) -> Bool {
  after.size == before.size and every id, was in before {
    (was.state is :returning(_) or after[id] == was)
      and after[id].window == was.window
      and after[id].is_timely() == was.is_timely()
  }
}

// --- Being on time ---

pub spec fn made_on(scan: Scan) -> Date { scan.scanned else scan.date }

pub spec fn is_scanned_in(scan: Scan, return_id: Text, window: Window) -> Bool {
  scan.return_id == return_id and window.covers(made_on(scan))
}

// Whether a held box came in the window, or its label was scanned in it by the day that it came.
pub spec fn is_handed_over_in(hold: Hold, scans: [Scan], window: Window) -> Bool {
  came = hold.period.came
  window.covers(came)
    or hold.label is some(label) and any scan in scans {
      is_scanned_in(scan, label, window) and made_on(scan).day_number() <= came.day_number()
    }
}

// Whether the event shows that a return was handed over in the window. A request brings in the
// scans that were logged ahead of it, and a match the handovers of its box.
pub spec fn shows_handover(
  event: Event,
  earlier: [Scan],
  holds: Holds,
  return_id: Text,
  window: Window,
) -> Bool {
  match event {
    :scan(scan) => is_scanned_in(scan, return_id, window)
    :box(parcel) =>
      parcel.return_id is some(label) and label == return_id and window.covers(parcel.date)
    :request(request) => request.return_id == return_id
      and any scan in earlier { is_scanned_in(scan, return_id, window) }
    :match(found) => found.return_id == return_id
      and holds.by_box.get(found.box) is some(hold)
      and is_handed_over_in(hold, earlier, window)
    :order(_) | :change(_) | :inspection(_) | :policy(_) | :release(_) => false
  }
}

// A unit on a return is timely just if it already was, or the event shows a handover in its window.
pub spec fn are_timely_as_shown(
  event: Event,
  earlier: [Scan],
  holds: Holds,
  before: [Unit],
  after: [Unit],
) -> Bool {
  after.size >= before.size and every id, was in before {
    after[id].is_timely()
      == (after[id].return_id() is some(return_id)
        and (was.is_timely() or shows_handover(event, earlier, holds, return_id, was.window)))
  }
}

// No unit that a match could give goods to is left late if the box's label has a scan in its
// window, whenever that was made.
pub spec fn counts_label_scans(
  found: Match,
  scans: [Scan],
  holds: Holds,
  before: [Unit],
  after: [Unit],
) -> Bool {
  hold = holds.by_box.get(found.box) else return true
  after.size == before.size and every id, was in before {
    if after[id].is_on(found.return_id)
        and was.window.had_opened_by(hold.period.came)
        and hold.label is some(label)
        and any scan in scans { is_scanned_in(scan, label, was.window) } {
      after[id].is_timely()
    }
  }
}

pub spec fn stay_timely(before: [Unit], after: [Unit]) -> Bool {
  after.size >= before.size and every id, was in before {
    if was.is_timely() { after[id].is_timely() }
  }
}

// --- Grades ---

// At an inspection, a late unit is only settled if no timely one of its SKU and return has yet to
// come, and a unit only comes in where the box holds a late one of its SKU and return.
pub spec fn is_rematched_fairly(all_units: [Unit], id: Int, today: Date, change: Change) -> Bool {
  if all_units.get(id) is some(unit)
      and unit.allows(today, change)
      and unit.return_id() is some(label) {
    match change {
      :inspect(_, _, _) => unit.is_timely() or every other in all_units {
        not (other.sku == unit.sku and other.is_timely() and other.is_expected_on(label))
      }
      :arrive(_, box, _) => any other in all_units {
        other.sku == unit.sku
          and not other.is_timely()
          and other.is_on(label)
          and other.box() == box
      }
      else => true
    }
  } else {
    true
  }
}

// --- Boxes ---

pub spec fn none_came_in(before: [Unit], after: [Unit]) -> Bool {
  every id, unit in after {
    unit.box() is none or (id < before.size and before[id].box() == unit.box())
  }
}

// Each unit that has come in was expected on the box's label, and is of a SKU that the box held.
pub spec fn are_from(parcel: Parcel, before: [Unit], after: [Unit]) -> Bool {
  after.size == before.size and every id, was in before {
    after[id].box() == was.box()
      or (after[id].box() == parcel.box
        and parcel.items.has(was.sku)
        and parcel.return_id is some(label)
        and was.is_on(label)
        and was.box() is none)
  }
}

// For each SKU, those received, held and sent back add up to what the box had in it, and none is
// unmatched while its return still expects one. No other box's count changes.
pub spec fn is_accounted_for(
  parcel: Parcel,
  before: Ledger,
  holds_before: Holds,
  after: Ledger,
  holds_after: Holds,
) -> Bool {
  every box: Text {
    every sku: Text {
      received = count_received(after.units, sku) - count_received(before.units, sku)
      unmatched = count_unmatched(after, holds_after, box, sku)
        - count_unmatched(before, holds_before, box, sku)
      is_short = parcel.return_id is some(label)
        and after.units.any(unit => unit.sku == sku and unit.is_expected_on(label))
      if box == parcel.box {
        received + unmatched == (parcel.items.get(sku) else 0)
          and if is_short { unmatched == 0 } else { unmatched >= 0 }
      } else {
        unmatched == 0
      }
    }
  }
}

// --- Holds and matches ---

// A box's unmatched goods are all held if the policy gives a hold, which runs from the day that it
// came and keeps its label, and otherwise none are. No other box's hold grows, or has other dates
// or another label.
pub spec fn is_held_by_policy(
  parcel: Parcel,
  policy: Policy,
  before: Ledger,
  holds_before: Holds,
  after: Ledger,
  holds_after: Holds,
) -> Bool {
  every box: Text {
    if box == parcel.box and policy.hold_days is some(days) {
      (holds_after.period(box) is none
          or holds_after.period(box) == Period { came: parcel.date, days }
            and holds_after.label(box) == parcel.return_id)
        and every sku: Text {
          count_sent_back(after.instructions, box, sku)
            == count_sent_back(before.instructions, box, sku)
        }
    } else {
      holds_after.period(box) == holds_before.period(box)
        and holds_after.label(box) == holds_before.label(box)
        and every sku: Text { holds_after.count(box, sku) <= holds_before.count(box, sku) }
    }
  }
}

// Each item that a match gives to a unit has left its box's hold, and none of that box's is sent
// back. Other boxes' goods stay unmatched.
pub spec fn is_taken_from_hold(
  box: Text,
  before: Ledger,
  holds_before: Holds,
  after: Ledger,
  holds_after: Holds,
) -> Bool {
  count_arrivals(after.units) - count_arrivals(before.units)
      == holds_before.total(box) - holds_after.total(box)
    and every its_box: Text {
      every sku: Text {
        if its_box == box {
          count_sent_back(after.instructions, box, sku)
            == count_sent_back(before.instructions, box, sku)
        } else {
          count_unmatched(after, holds_after, its_box, sku)
            == count_unmatched(before, holds_before, its_box, sku)
        }
      }
    }
}

// A match only touches its own return. It gives a unit goods if they're of a SKU that was held from
// its box, and came after the unit's window opened. It settles one by a grade that those goods had.
pub spec fn draws_on_hold(
  holds: Holds,
  found: Match,
  all_units: [Unit],
  id: Int,
  today: Date,
  change: Change,
) -> Bool {
  if all_units.get(id) is some(unit) and unit.allows(today, change) and change is not :give_up(_) {
    unit.is_on(found.return_id) and match change {
      :arrive(_, _, _) => holds.count(found.box, unit.sku) > 0
        and holds.period(found.box) is some(period)
        and unit.window.opened.day_number() <= period.came.day_number()
      :inspect(_, grade, _) => holds.has_grade(found.box, unit.sku, grade)
      else => true
    }
  } else {
    true
  }
}
