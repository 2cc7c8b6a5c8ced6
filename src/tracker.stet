// Follows a store's log, and works out which units each event is about. This file has the tracker's
// state and what it promises of every line. Each job is a part in tracker/, beside its tests.
import time { Date }
import ./events {
  Event, Inspection, Match, NewWish, Order, OrderItem, Parcel, Release, Request, RequestItem, Scan,
}
import ./holds {
  Hold, Holds, Period, are_still_unmatched, count_unmatched, has_no_new_grades, has_only_gained,
  holds_no_more, keeps_those_running,
}
import ./ledger { Ledger, UnitId, Unmatched, count_arrivals, count_received, sends_back_no_more }
import ./piles { Offer, Pile, Piles, Taken, count_in, count_taken, give_out }
import ./policy { Policy, Window, last_day_number }
import ./rules {
  are_from, are_timely_as_shown, copies, counts_label_scans, draws_on_hold, files_just, grace_for,
  has_changed_just_those_named, is_accounted_for, is_better_choice, is_called_for,
  is_handed_over_in, is_held_by_policy, is_named_by, is_rematched_fairly, is_scanned_in,
  is_taken_from_hold, made_on, new_box, new_order, new_return, none_came_in, only_time_has_passed,
  passes_over_none_dearer, sale_of_item, sales_in, sales_of, spares_settled_units_and_timing,
  stay_timely, takes_something,
}
import ./units { Change, Unit, Wish, is_same_purchase }

part tracker/boxes, tracker/changes, tracker/deadlines, tracker/handovers, tracker/held
part tracker/inspections, tracker/matches, tracker/mistakes, tracker/notices, tracker/orders
part tracker/proofs, tracker/queues, tracker/requests

pub type Tracker {
  policies: List<Policy>,  // by PolicyId
  pub readonly today: Date = Date { year: 0, month: 1, day: 1 },
  pub readonly ledger: Ledger = Ledger.new(),
  pub readonly notices: List<Notice> = [],
  orders: Map<Text, List<UnitId>> = Map(),
  returns: Map<Text, List<UnitId>> = Map(),
  turns: List<Size> = [],  // by unit, and lower for one that was authorized earlier
  next_turn: Size = 0,
  scan_dates: Map<Text, Set<Date>> = Map(),          // by label, whether or not its return is known
  boxes: Map<Text, Map<Text, Uninspected>> = Map(),  // by box, and then by SKU
  holds: Holds = Holds.new(),
  deadlines: Heap<(Date, UnitId)> = Heap(),  // when to give up on each unit, if it's still awaited
  timely_queues: TimelyQueues = TimelyQueues {},
  scans: ProofOnly<List<Scan>> = proof_only([]),  // all that have been logged
}
  // No event, and no passing of time, drops a unit or changes an instruction.
  claim every method { @ledger.units.size >= old @ledger.units.size }
  claim every method { @ledger.instructions.starts_with(old @ledger.instructions) }

  // Nor does it change a unit's order, number, price, policy or length of window.
  claim every method {
    every id, unit in old @ledger.units {
      @ledger.units.get(id) is some(now) and is_same_purchase(now, unit)
    }
  }

  // Every unit's policy is on file.
  claim @policies.size > 0
  claim every unit in @ledger.units { unit.policy < @policies.size }

  // A request can reach every unit of its order, and no other order's.
  claim every id, unit in @ledger.units { @orders.get(unit.order) is some(ids) and ids.has(id) }
  claim every order, ids in @orders {
    every id in ids { id < @ledger.units.size and @ledger.units[id].order == order }
  }

  // No unit of a return can be overlooked by its scans or its boxes.
  claim lists_every_unit(@returns, @ledger.units)

  // Goods that were late for one unit of a return can't have come before another's window opened.
  claim windows_overlap(@ledger.units)

  // The dates that are on file for a label are just those of its scans.
  claim every label, dates in @scan_dates {
    every date in dates {
      any scan in @scans { scan.return_id == label and made_on(scan) == date }
    }
  }
  claim every scan in @scans {
    made_on(scan).day_number() <= @today.day_number()
      and @scan_dates.get(scan.return_id) is some(dates)
      and dates.has(made_on(scan))
  }

  // The store never waits for goods beyond their own grace.
  claim every unit in @ledger.units { not unit.is_overdue(grace_for(@policies, unit), @today) }
  claim has_deadlines(@ledger.units, @policies, @deadlines.items(), @today)
  claim is_heap(@deadlines.items(), is_earlier)

  // A grade can't reach a unit of another SKU, and goods are only held from a box that's on file.
  claim every box, contents in @boxes { is_filed_by_sku(box, contents, @ledger.units) }
  claim every box, _ in @holds.by_box { @boxes.has(box) }

  // The cache never hides a timely unit that has yet to come.
  claim every key, queue in @timely_queues.cached {
    has_every_timely_unit(queue.items(), key.0, key.1, @ledger.units)
  }

pub fn Tracker.new(take policy: Policy) -> Tracker {
  claim identical(result.policies, [policy])
  claim result.orders.is_empty() and result.returns.is_empty() and result.boxes.is_empty()
  claim result.holds.by_box.is_empty()

  Tracker { policies: [policy] }
}

// Takes the log's next event. Events have to come in order of date, since one that's slipped in
// earlier could change an instruction that staff have carried out.
pub fn Tracker.record(edit self, event: Event) fails Mistake {
  // --- Mistakes ---
  // A refused line changes nothing.
  claim if fails { identical(self, old self) }

  // Only these mistakes refuse a line other than an inspection. Being late isn't one.
  claim if event is not :inspection(_) {
    fails
      == (event.date() < old @today or match event {
        :order(order) => (old @orders).has(order.order)
        :request(request) => (old @returns).has(request.return_id)
        :change(asked) => not (old @returns).has(asked.return_id)
        :scan(scan) => made_on(scan) > scan.date
        :box(parcel) => (old @boxes).has(parcel.box)
        :match(found) => not (old @holds).has_goods(found.box, found.date)
          or not takes_something(old @ledger.units, old @scans, old @holds, found)
        :release(release) => not (old @holds).has_goods(release.box, release.date)
        :inspection(_) | :policy(_) => false
      })
  }

  // The ids on file are just those of the orders, returns and boxes that were logged.
  claim if succeeds { files_just(old @orders, @orders, new_order(event)) }
  claim if succeeds { files_just(old @returns, @returns, new_return(event)) }
  claim if succeeds { files_just(old @boxes, @boxes, new_box(event)) }

  // --- Every line ---
  // Time passes to its date, and nothing is held past its last day.
  claim if succeeds { @today == event.date() and @holds.has_none_overdue(@today) }

  // A unit is only authorized as a request asks, settled by its policy's outcome for a grade of its
  // own box and SKU, and given up on by its policy's grace. The ledger makes no Change that a unit
  // doesn't allow.
  claim before Ledger.apply(ledger, id, on, change) {
    if ledger.units.get(id) is some(unit) and unit.allows(on, change) {
      is_called_for(old @policies, event, unit, change)
    }
  }

  // --- Policies and orders ---
  // A new policy is filed after the earlier ones, which never change, and it touches no unit.
  claim identical(
    @policies,
    if succeeds and event is :policy(new) { old @policies + [new.terms] } else { old @policies },
  )
  claim if succeeds and event is :policy(_) {
    only_time_has_passed(old @policies, old @ledger.units, @ledger.units, @today)
  }

  // An order adds just the units that were bought, each with its price, the latest policy and that
  // policy's window. No other event adds any.
  claim if succeeds and event is :order(order) {
    sales_of(@ledger.units[old @ledger.units.size..]) == sales_in(@policies, order, order.items)
  } else {
    @ledger.units.size == old @ledger.units.size
  }

  // --- Requests and changes ---
  // Without `unit`, a request never passes over a dearer, like unit.
  claim if succeeds and event is :request(request) {
    passes_over_none_dearer(request, @ledger.units)
  }

  // A `change` line reaches every unit that it names, and no other.
  claim if succeeds and event is :change(asked) {
    has_changed_just_those_named(old @policies, asked, old @ledger.units, @ledger.units)
  }

  claim if event is :change(_) {
    spares_settled_units_and_timing(old @ledger.units, @ledger.units)
  }

  // --- Being on time ---
  // A unit is timely if the log shows a handover in its window, and only then.
  claim @scans == if succeeds and event is :scan(scan) { old @scans + [scan] } else { old @scans }
  claim if succeeds {
    are_timely_as_shown(event, old @scans, old @holds, old @ledger.units, @ledger.units)
  }

  claim if succeeds and event is :match(found) {
    counts_label_scans(found, old @scans, old @holds, old @ledger.units, @ledger.units)
  }

  // It stays timely until it's inspected, however much time passes.
  claim if event is not :inspection(_) | :match(_) { stay_timely(old @ledger.units, @ledger.units) }

  // --- Grades ---
  // No goods are sent back as late while a timely unit that they could be has yet to come.
  claim before Ledger.apply(ledger, id, on, change) {
    if event is :inspection(_) or change is :inspect(_, _, _) {
      is_rematched_fairly(ledger.units, id, on, change)
    }
  }

  // An inspection only moves an item from one unit to another, so none is counted twice.
  claim if event is :inspection(_) {
    count_arrivals(@ledger.units) == count_arrivals(old @ledger.units)
  }

  // Only an inspection gives held goods a grade.
  claim if event is :inspection(Inspection { box, sku, grade, .. }) {
    has_only_gained(old @holds, @holds, box, sku, grade)
  } else {
    has_no_new_grades(old @holds, @holds)
  }

  // --- Boxes ---
  // Only a box or a match brings a unit in, and all that a box holds is received, held or sent
  // back.
  claim if succeeds and event is :box(parcel) {
    are_from(parcel, old @ledger.units, @ledger.units)
      and is_accounted_for(parcel, old @ledger, old @holds, @ledger, @holds)
  } else if fails or event is not :match(_) {
    none_came_in(old @ledger.units, @ledger.units)
  }

  // --- Holds and matches ---
  // Only a box adds to what's held, by the latest policy.
  claim if succeeds and event is :box(parcel) {
    is_held_by_policy(
      parcel,
      @policies[@policies.size - 1],
      old @ledger,
      old @holds,
      @ledger,
      @holds,
    )
  } else {
    holds_no_more(old @holds, @holds)
  }

  // What leaves a hold goes to a unit by a match, or else is sent back. A release leaves nothing.
  claim if succeeds and event is :match(found) {
    is_taken_from_hold(found.box, old @ledger, old @holds, @ledger, @holds)
  } else if event is not :box(_) {
    are_still_unmatched(old @ledger, old @holds, @ledger, @holds)
  }

  claim if succeeds and event is :release(release) {
    every sku: Text { @holds.count(release.box, sku) == 0 }
  }

  // Goods that were sent back can't be matched, and a match makes up no grade.
  claim before Ledger.apply(ledger, id, on, change) {
    if event is :match(found) {
      draws_on_hold(old @holds, found, ledger.units, id, on, change)
    }
  }

  if @find_mistake(event) is some(mistake) { fail mistake }
  @advance_to(event.date())
  match event {
    :order(order) => @record_order(order)
    :request(request) => @record_request(request)
    :change(asked) => @record_change(asked)
    :scan(scan) => @record_scan(scan)
    :box(parcel) => @record_box(parcel)
    :inspection(inspection) => @record_inspection(inspection)
    :policy(new) => @policies.push(new.terms)
    :match(found) => @record_match(found)
    :release(release) => @holds.send_back(edit @ledger, release.box, @today, :released)
  }
}

fn Tracker.any_unit_on(self, return_id: Str, is_wanted: fn(Unit) -> Bool) -> Bool {
  @returns[return_id].any(id => is_wanted(@ledger.units[id]) and @ledger.units[id].is_on(return_id))
}
