// Follows a store's log, and works out which units each event is about.
import time { Date }
import ./events {
  Event, Inspection, Match, NewWish, Order, OrderItem, Parcel, Release, Request, RequestItem, Scan,
}
import ./holds {
  Hold, Holds, are_still_unmatched, count_unmatched, has_no_new_grades, has_only_gained,
  holds_no_more, keeps_those_running,
}
import ./ledger { Ledger, UnitId, Unmatched, sends_back_no_more }
import ./policy { Policy, Window, last_day_number }
import ./rules {
  are_from, copies, draws_on_hold, is_held_by_terms, is_taken_from_hold, count_arrivals,
  count_received, files_just, grace_for, is_accounted_for, is_called_for, is_rematched_fairly,
  is_scanned_in, line_terms, made_on, none_came_in, only_time_has_passed, shows_handover,
  has_changed_just_those_named, is_handed_over_in, is_better_choice, is_named_by,
  passes_over_none_dearer, takes_something, terms_of, terms_sold,
}
import ./units { Change, Unit, Wish, is_same_purchase }

part tracker/changes, tracker/deadlines, tracker/handovers, tracker/held, tracker/mistakes
part tracker/notices, tracker/orders, tracker/proofs, tracker/queues, tracker/requests

pub type Tracker {
  policies: List<Policy>,  // by PolicyId
  pub readonly today: Date = Date { year: 0, month: 1, day: 1 },
  pub readonly ledger: Ledger = Ledger.new(),
  pub readonly notices: List<Notice> = [],
  orders: Map<Text, List<UnitId>> = Map(),
  returns: Map<Text, List<UnitId>> = Map(),
  turns: List<Size> = [],  // by unit, and lower for one that was authorized earlier
  next_turn: Size = 0,
  scan_dates: Map<Text, Set<Date>> = Map(),          // by label, whether or not its return is known
  boxes: Map<Text, Map<Text, Uninspected>> = Map(),  // by box, and then by SKU
  holds: Holds = Holds.new(),
  deadlines: Heap<(Date, UnitId)> = Heap(),  // when to give up on each unit, if it's still awaited
  timely_to_come: Map<(Text, Text), Deque<UnitId>> = Map(),  // a cache, by return and SKU
  scans: ProofOnly<List<Scan>> = proof_only([]),  // all that have been logged
}
  // No event, and no passing of time, drops a unit or changes an instruction.
  claim every method { @ledger.units.size >= old @ledger.units.size }
  claim every method { @ledger.instructions.starts_with(old @ledger.instructions) }

  // Nor does it change a unit's order, number, price, policy or length of window.
  claim every method {
    every id, unit in old @ledger.units {
      @ledger.units.get(id) is some(now) and is_same_purchase(now, unit)
    }
  }

  claim @policies.size > 0
  claim every unit in @ledger.units { unit.policy < @policies.size }

  // The store never waits for goods beyond their own grace.
  claim every unit in @ledger.units { not unit.is_overdue(grace_for(@policies, unit), @today) }
  claim has_deadlines(@ledger.units, @policies, @deadlines.items(), @today)
  claim is_heap(@deadlines.items(), is_earlier)

  // No unit of a return can be overlooked by its scans or its boxes.
  claim lists_every_unit(@returns, @ledger.units)

  // So goods that were late for one unit can't have come before another's window opened.
  claim windows_overlap(@ledger.units)

  // No unit of an order can be overlooked by a request.
  claim every id, unit in @ledger.units { @orders.get(unit.order) is some(ids) and ids.has(id) }

  // A request can't reach another order's units, nor a grade a unit of another SKU.
  claim every order, ids in @orders {
    every id in ids { id < @ledger.units.size and @ledger.units[id].order == order }
  }
  claim every box, contents in @boxes { is_filed_by_sku(box, contents, @ledger.units) }

  claim every box, _ in @holds.by_box { @boxes.has(box) }

  // The cache never hides a timely unit that has yet to come.
  claim every key, queue in @timely_to_come {
    has_every_timely_unit(queue.items(), key.0, key.1, @ledger.units)
  }

  // The dates that are kept for a label are just those of its scans.
  claim every label, dates in @scan_dates {
    every date in dates {
      any scan in @scans { scan.return_id == label and made_on(scan) == date }
    }
  }
  claim every scan in @scans {
    made_on(scan).day_number() <= @today.day_number()
      and @scan_dates.get(scan.return_id) is some(dates)
      and dates.has(made_on(scan))
  }

// What's left to inspect of one SKU in one box. The unmatched goods are held, or were sent back.
type Uninspected { matched: Deque<UnitId>, unmatched: Size }

// A held item that a match has given to a unit.
type Taken { id: UnitId, sku: Text, grade: Text? }

pub fn Tracker.new(take policy: Policy) -> Tracker {
  claim identical(result.policies, [policy])
  claim result.orders.is_empty() and result.returns.is_empty() and result.boxes.is_empty()
  claim result.holds.by_box.is_empty()

  Tracker { policies: [policy] }
}

// Takes the log's next event. Events have to come in order of date, since one that's slipped in
// earlier could change an instruction that staff have carried out.
pub fn Tracker.record(edit self, event: Event) fails Mistake {
  claim if fails { identical(self, old self) }

  // Only these mistakes refuse an order, a request, a change, a scan, a box, new terms, a match or
  // a release. Being late isn't one.
  claim if event is not :inspection(_) {
    fails
      == (event.date() < old @today or match event {
        :order(order) => (old @orders).has(order.order)
        :request(request) => (old @returns).has(request.return_id)
        :change(asked) => not (old @returns).has(asked.return_id)
        :scan(scan) => made_on(scan) > scan.date
        :box(parcel) => (old @boxes).has(parcel.box)
        :match(found) => not (old @holds).has_goods(found.box, found.date)
          or not takes_something(old @ledger.units, old @scans, old @holds, found)
        :release(release) => not (old @holds).has_goods(release.box, release.date)
        :inspection(_) | :policy(_) => false
      })
  }

  // The ids on file are just those of the orders, returns and boxes that were logged.
  claim if succeeds {
    files_just(old @orders, @orders, if event is :order(order) { order.order } else { none })
  }

  claim if succeeds {
    files_just(
      old @returns,
      @returns,
      if event is :request(request) { request.return_id } else { none },
    )
  }

  claim if succeeds {
    files_just(old @boxes, @boxes, if event is :box(parcel) { parcel.box } else { none })
  }

  claim if succeeds { @today == event.date() and @holds.has_none_overdue(@today) }

  // New terms are filed after the earlier ones, which never change, and they touch no unit.
  claim identical(
    @policies,
    if succeeds and event is :policy(new) { old @policies + [new.terms] } else { old @policies },
  )
  claim if succeeds and event is :policy(_) {
    only_time_has_passed(old @policies, old @ledger.units, @ledger.units, @today)
  }

  // Without `unit`, a request never passes over a dearer, like unit with the same last day.
  claim if succeeds and event is :request(request) {
    passes_over_none_dearer(request, @ledger.units)
  }

  // A change reaches every unit that it names, and no other.
  claim if succeeds and event is :change(asked) {
    has_changed_just_those_named(old @policies, asked, old @ledger.units, @ledger.units)
  }

  // It never touches a settled unit, moves a window, or makes a unit timely or late.
  claim if event is :change(_) {
    every id, was in old @ledger.units {
      unit = @ledger.units[id]
      (was.state is :returning(_) or unit == was)
        and unit.window == was.window
        and unit.is_timely() == was.is_timely()
    }
  }

  // A unit is only authorized as a request asks, settled by its policy's outcome for a grade of its
  // own box and SKU, and given up on by its policy's grace. The ledger makes no change that a unit
  // doesn't allow.
  claim before Ledger.apply(books, id, on, change) {
    if books.units.get(id) is some(unit) and unit.allows(on, change) {
      is_called_for(old @policies, event, unit, change)
    }
  }

  // No goods are sent back as late while a timely unit that they could be has yet to come.
  claim before Ledger.apply(books, id, on, change) {
    if event is :inspection(_) or change is :inspect(_, _, _) {
      is_rematched_fairly(books.units, id, on, change)
    }
  }

  // Goods that were sent back can't be matched, and a match makes up no grade.
  claim before Ledger.apply(books, id, on, change) {
    if event is :match(found) {
      draws_on_hold(old @holds, found, books.units, id, on, change)
    }
  }

  // An inspection only moves an item from one unit to another, so none is counted twice.
  claim if event is :inspection(_) {
    count_arrivals(@ledger.units) == count_arrivals(old @ledger.units)
  }

  // An order adds just the units that were bought, each with its price, the latest policy and that
  // policy's window. No other event adds any.
  claim if succeeds and event is :order(order) {
    terms_of(@ledger.units[old @ledger.units.size..]) == terms_sold(@policies, order, order.items)
  } else {
    @ledger.units.size == old @ledger.units.size
  }

  // Only a box or a match brings a unit in, and all that a box holds is received, held or sent
  // back.
  claim if succeeds and event is :box(parcel) {
    are_from(parcel, old @ledger.units, @ledger.units)
      and is_accounted_for(parcel, old @ledger, old @holds, @ledger, @holds)
  } else if fails or event is not :match(_) {
    none_came_in(old @ledger.units, @ledger.units)
  }

  // Only a box adds to what's held, by the latest terms, and only an inspection grades it.
  claim if succeeds and event is :box(parcel) {
    is_held_by_terms(
      parcel,
      @policies[@policies.size - 1],
      old @ledger,
      old @holds,
      @ledger,
      @holds,
    )
  } else {
    holds_no_more(old @holds, @holds)
  }

  claim if event is :inspection(Inspection { box, sku, grade, .. }) {
    has_only_gained(old @holds, @holds, box, sku, grade)
  } else {
    has_no_new_grades(old @holds, @holds)
  }

  // What leaves a hold goes to a unit by a match, or else is sent back.
  claim if succeeds and event is :match(found) {
    is_taken_from_hold(found.box, old @ledger, old @holds, @ledger, @holds)
  } else if event is not :box(_) {
    are_still_unmatched(old @ledger, old @holds, @ledger, @holds)
  }

  claim if succeeds and event is :release(release) {
    every sku: Text { @holds.count(release.box, sku) == 0 }
  }

  // A unit on a return is timely if the log shows a handover in its window, and only then.
  claim if succeeds {
    every id, was in old @ledger.units {
      @ledger.units[id].is_timely()
        == (@ledger.units[id].return_id() is some(return_id)
          and (was.is_timely()
            or shows_handover(event, old @scans, old @holds, return_id, was.window)))
    }
  }

  // No unit that a match could give goods to is left late if the box's label has a scan in its
  // window, whenever that was made.
  claim if succeeds
      and event is :match(found)
      and (old @holds).by_box.get(found.box) is some(hold) {
    every id, was in old @ledger.units {
      if @ledger.units[id].is_on(found.return_id)
          and was.window.had_opened_by(hold.period.opened)
          and hold.label is some(label)
          and any scan in old @scans { is_scanned_in(scan, label, was.window) } {
        @ledger.units[id].is_timely()
      }
    }
  }

  claim @scans == if succeeds and event is :scan(scan) { old @scans + [scan] } else { old @scans }

  // It stays timely until it's inspected, however much time passes.
  claim if event is not :inspection(_) | :match(_) {
    every id, was in old @ledger.units {
      if was.is_timely() { @ledger.units[id].is_timely() }
    }
  }

  if @find_mistake(event) is some(mistake) { fail mistake }
  @advance_to(event.date())
  match event {
    :order(order) => @add_order(order)
    :request(request) => @authorize(request)
    :change(asked) => @change_wishes(asked)
    :scan(scan) => @note_scan(scan)
    :box(parcel) => @receive(parcel)
    :inspection(inspection) => @inspect(inspection)
    :policy(new) => @policies.push(new.terms)
    :match(found) => @match_box(found)
    :release(release) => @holds.send_back(edit @ledger, release.box, @today, :released)
  }
}

fn Tracker.any_unit_on(self, return_id: Str, is_wanted: fn(Unit) -> Bool) -> Bool {
  @returns[return_id].any(id => is_wanted(@ledger.units[id]) and @ledger.units[id].is_on(return_id))
}

// Matches a box's contents to the return on its label. Whatever is left over is held or sent back.
fn Tracker.receive(edit self, parcel: Parcel) {
  proved require not @boxes.has(parcel.box) and parcel.date == @today

  claim files_just(old @boxes, @boxes, parcel.box)
  claim are_from(parcel, old @ledger.units, @ledger.units)
  claim is_accounted_for(parcel, old @ledger, old @holds, @ledger, @holds)
  claim is_held_by_terms(
    parcel,
    @policies[@policies.size - 1],
    old @ledger,
    old @holds,
    @ledger,
    @holds,
  )
  claim has_no_new_grades(old @holds, @holds)
  claim every id, was in old @ledger.units {
    @ledger.units[id].return_id() == was.return_id()
      and @ledger.units[id].is_timely()
        == (was.is_timely()
          or parcel.return_id is some(label) and was.is_on(label) and was.window.covers(@today))
  }

  var contents = unpack(parcel)
  if parcel.return_id is some(return_id) and @returns.has(return_id) {
    // A box that's here has been handed over, whether or not anyone scanned it.
    _ = @hand_over(return_id, [@today])
    @match_units(parcel, return_id, edit contents)
  }

  // This step keeps the proof quick.
  prove is_tallied(parcel, contents, old @ledger, @ledger)
  @boxes[parcel.box] = contents
  @set_aside_left_over(parcel)
}

fn unpack(parcel: Parcel) -> Map<Text, Uninspected> {
  claim every sku: Text { left_over(result, sku) == (parcel.items.get(sku) else 0) }
  claim every _, goods in result { goods.matched.size == 0 }

  var contents = Map<Text, Uninspected>()
  for sku, quantity in parcel.items {
    invariant every each: Text {
      left_over(contents, each) == if _rest.has(each) { 0 } else { parcel.items.get(each) else 0 }
    }

    contents[sku] = Uninspected { matched: Deque(), unmatched: quantity }
  }

  contents
}

fn Tracker.match_units(
  edit self,
  parcel: Parcel,
  return_id: Text,  // a Str would be copied for each unit
  edit contents: Map<Text, Uninspected>,
) {
  proved require parcel.return_id is some(label) and label == return_id
  proved require every sku: Text { left_over(contents, sku) == (parcel.items.get(sku) else 0) }
  proved require every _, goods in contents { goods.matched.size == 0 }
  proved require not @boxes.has(parcel.box)

  claim before Ledger.apply(_, _, _, change) { change is :arrive(_, _, _) | :miss(_, _) }
  claim is_filed_by_sku(parcel.box, contents, @ledger.units)
  claim are_from(parcel, old @ledger.units, @ledger.units)
  claim are_on_same_returns(old @ledger.units, @ledger.units)
  claim every id, was in old @ledger.units { @ledger.units[id].is_timely() == was.is_timely() }
  claim is_tallied(parcel, contents, old @ledger, @ledger)
  claim every unit in @ledger.units {
    if unit.is_expected_on(return_id) { left_over(contents, unit.sku) == 0 }
  }

  expected = @expected_units(return_id)
  for at, id in expected {
    invariant are_on_same_returns(old @ledger.units, @ledger.units)
    invariant every other, was in old @ledger.units {
      @ledger.units[other].is_timely() == was.is_timely()
    }

    invariant every each, filed in contents {
      every other in filed.matched.items() {
        other < old @ledger.units.size and (old @ledger.units)[other].sku == each
      }
    }

    invariant are_from(parcel, old @ledger.units, @ledger.units)
    invariant every each: Text { left_over(contents, each) <= (parcel.items.get(each) else 0) }
    invariant is_tallied(parcel, contents, old @ledger, @ledger)
    invariant every other, unit in @ledger.units {
      if unit.is_expected_on(return_id) {
        expected[at..].has(other) or left_over(contents, unit.sku) == 0
      }
    }

    spec before = @ledger.units
    sku = copy @ledger.units[id].sku
    if edit contents.get(sku) is some(goods) and goods.unmatched > 0 {
      goods.unmatched -= 1
      goods.matched.push_back(id)
      @ledger.apply(id, @today, :arrive(return_id, parcel.box, sku))
      prove before[id].box() is none
      prove @ledger.units == before.with_item_at(id, @ledger.units[id])
      prove every each: Text {
        count_received(@ledger.units, each)
          == count_received(before, each) + Int(each == before[id].sku)
      }
    } else if @ledger.units[id].allows(@today, :miss(return_id, parcel.box)) {
      @ledger.apply(id, @today, :miss(return_id, parcel.box))
      prove @ledger.units == before.with_item_at(id, @ledger.units[id])
      prove every each: Text {
        count_received(@ledger.units, each) == count_received(before, each)
      }
    }
  }
}

fn Tracker.set_aside_left_over(edit self, parcel: Parcel) {
  proved require @boxes.has(parcel.box) and not @holds.by_box.has(parcel.box)
  proved require parcel.date == @today

  spec terms = (old @policies)[old @policies.size - 1]
  claim @ledger.units == old @ledger.units
  claim is_held_by_terms(parcel, terms, old @ledger, old @holds, @ledger, @holds)
  claim has_no_new_grades(old @holds, @holds)
  claim every box: Text {
    every sku: Text {
      count_unmatched(@ledger, @holds, box, sku)
        == count_unmatched(old @ledger, old @holds, box, sku)
          + if box == parcel.box { left_over(@boxes[box], sku) } else { 0 }
    }
  }

  hold_days = @policies[@policies.size - 1].hold_days
  contents = @boxes[parcel.box]
  for sku, goods in contents {
    invariant is_held_by_terms(parcel, terms, old @ledger, old @holds, @ledger, @holds)
    invariant every box: Text {
      every each: Text {
        count_unmatched(@ledger, @holds, box, each)
          == count_unmatched(old @ledger, old @holds, box, each)
            + if box != parcel.box or _rest.has(each) { 0 } else { left_over(contents, each) }
      }
    }

    if goods.unmatched == 0 { continue }
    unmatched = Unmatched {
      box: parcel.box,
      return_id: parcel.return_id,
      sku,
      quantity: goods.unmatched,
    }

    match hold_days {
      some(days) => @holds.add(edit @ledger, Window { opened: @today, days }, unmatched)
      none => @ledger.send_back_unmatched(@today, unmatched)
    }
  }
}

// Gives a box's held goods to a return, and settles those that have been graded.
fn Tracker.match_box(edit self, found: Match) {
  claim files_just(old @boxes, @boxes, none)
  claim holds_no_more(old @holds, @holds) and has_no_new_grades(old @holds, @holds)
  claim is_taken_from_hold(found.box, old @ledger, old @holds, @ledger, @holds)
  claim before Ledger.apply(books, id, on, change) {
    is_matched_fairly(old @policies, old @holds, found, books.units, id, on, change)
  }

  claim @ledger.units.size == old @ledger.units.size
  claim every id, was in old @ledger.units {
    @ledger.units[id].return_id() is none
      or @ledger.units[id].return_id() == was.return_id()
        and @ledger.units[id].is_timely()
          == (was.is_timely()
            or was.is_on(found.return_id)
              and (old @holds).by_box.get(found.box) is some(hold)
              and is_handed_over_in(hold, @scans, was.window))
  }

  Match { date, box, return_id } = found
  came = @holds.by_box[box].period.opened
  reopened = @note_past_handovers(return_id, @handovers_of(@holds.by_box[box]))

  var waiting = @empty_queues(box)
  taken = @take_held_goods(found, came)
  spec received = @ledger
  for item in taken.sorted_by(
    each => @boxes[box].position(each.sku) else panic("it's in the box")
  ) {
    invariant are_kept_or_settled(received.units, @ledger.units)

    if item.grade is none { @use_unmatched(box, item.sku, 1) }
    if item.grade is some(grade) and @policies[@ledger.units[item.id].policy].outcomes.has(grade) {
      @settle(item.id, Inspection { date, box, sku: item.sku, grade })
    } else {
      waiting.push(item.id)
    }
  }

  @queue_for_grades(box, waiting)
  @ask_for_new_boxes(return_id, reopened)
}

// Receives the units that the held goods are taken for. The return's others are missing.
fn Tracker.take_held_goods(edit self, found: Match, came: Date) -> List<Taken> {
  proved require has_empty_queues(@boxes, found.box)
  proved require @holds.period(found.box) is some(period) and period.opened == came

  claim before Ledger.apply(books, id, on, change) {
    (change is :miss(_, _) or change is :arrive(_, its_box, _) and its_box == found.box)
      and draws_on_hold(old @holds, found, books.units, id, on, change)
  }

  claim @ledger.instructions == old @ledger.instructions
  claim are_on_same_returns(old @ledger.units, @ledger.units)
  claim every id, was in old @ledger.units { @ledger.units[id].is_timely() == was.is_timely() }
  claim holds_no_more(old @holds, @holds) and has_no_new_grades(old @holds, @holds)
  claim is_taken_from_hold(found.box, old @ledger, old @holds, @ledger, @holds)
  claim every item in result { item.was_held(old @holds, found, came, @ledger.units) }

  // Each unit that comes in takes one item of its own SKU.
  claim every sku: Text {
    count_received(@ledger.units, sku) + @holds.count(found.box, sku)
      == count_received(old @ledger.units, sku) + (old @holds).count(found.box, sku)
  }

  Match { box, return_id, .. } = found
  var taken = List<Taken>()
  for id in @expected_units(return_id) {
    invariant @ledger.instructions == old @ledger.instructions
    invariant are_on_same_returns(old @ledger.units, @ledger.units)
    invariant every other, was in old @ledger.units {
      @ledger.units[other].is_timely() == was.is_timely()
    }

    invariant holds_no_more(old @holds, @holds) and has_no_new_grades(old @holds, @holds)
    invariant is_taken_from_hold(box, old @ledger, old @holds, @ledger, @holds)
    invariant every item in taken { item.was_held(old @holds, found, came, @ledger.units) }
    invariant every each, contents in @boxes { is_filed_by_sku(each, contents, @ledger.units) }
    invariant every each: Text {
      count_received(@ledger.units, each) + @holds.count(box, each)
        == count_received(old @ledger.units, each) + (old @holds).count(box, each)
    }

    spec before = @ledger.units
    sku = copy @ledger.units[id].sku
    if @ledger.units[id].window.had_opened_by(came) and @holds.count(box, sku) > 0 {
      item = Taken { id, sku, grade: @holds.take_one(box, sku) }
      @ledger.apply(id, @today, :arrive(return_id, box, sku))

      // These two steps keep the proof quick.
      prove item.was_held(old @holds, found, came, @ledger.units)
      prove every earlier in taken { earlier.was_held(old @holds, found, came, @ledger.units) }
      taken.push(item)
      prove @ledger.units == before.with_item_at(id, @ledger.units[id])
      prove count_arrivals(@ledger.units) == count_arrivals(before) + 1
      prove before[id].box() is none
      prove every each: Text {
        count_received(@ledger.units, each)
          == count_received(before, each) + Int(each == before[id].sku)
      }
    } else if @ledger.units[id].allows(@today, :miss(return_id, box)) {
      @ledger.apply(id, @today, :miss(return_id, box))
      prove @ledger.units == before.with_item_at(id, @ledger.units[id])
      prove count_arrivals(@ledger.units) == count_arrivals(before)
      prove every each: Text {
        count_received(@ledger.units, each) == count_received(before, each)
      }
    }
  }

  taken
}

// Grades go to the matched units first. A grade for unmatched goods earns nothing now, though held
// goods keep it.
fn Tracker.inspect(edit self, inspection: Inspection) {
  claim holds_no_more(old @holds, @holds)
    and are_still_unmatched(old @ledger, old @holds, @ledger, @holds)
  claim has_only_gained(old @holds, @holds, inspection.box, inspection.sku, inspection.grade)
  claim are_kept_or_settled(old @ledger.units, @ledger.units)
  claim sends_back_no_more(old @ledger.instructions, @ledger.instructions)
  claim files_just(old @boxes, @boxes, none)
  claim none_came_in(old @ledger.units, @ledger.units)
  claim count_arrivals(@ledger.units) == count_arrivals(old @ledger.units)
  claim before Ledger.apply(books, id, on, change) {
    is_graded_fairly(old @policies, inspection, books.units, id, on, change)
  }

  var left: Int = inspection.quantity
  while left > 0 {
    invariant are_kept_or_settled(old @ledger.units, @ledger.units)

    id = @boxes[inspection.box][inspection.sku].matched.pop_front() else break
    @settle(id, inspection)
    left -= 1
  }

  @use_unmatched(inspection.box, inspection.sku, left)
  @holds.grade(inspection.box, inspection.sku, inspection.grade, left)
}

// These items no longer wait for a grade as unmatched goods.
fn Tracker.use_unmatched(edit self, box: Text, sku: Text, count: Int) {
  claim files_just(old @boxes, @boxes, none)

  @boxes[box][sku].unmatched -= count
}

// Grades one item. If the unit that it was taken for is late, it settles a timely one instead, so
// long as one has yet to come.
fn Tracker.settle(edit self, taken_for: UnitId, inspection: Inspection) {
  proved require taken_for < @ledger.units.size
  proved require @ledger.units[taken_for].box() != inspection.box
    or @ledger.units[taken_for].sku == inspection.sku

  claim are_kept_or_settled(old @ledger.units, @ledger.units)
  claim sends_back_no_more(old @ledger.instructions, @ledger.instructions)
  claim count_arrivals(@ledger.units) == count_arrivals(old @ledger.units)
  claim before Ledger.apply(books, id, on, change) {
    is_graded_fairly(old @policies, inspection, books.units, id, on, change)
  }

  // Any other unit that it touches is on the return of a late one that was in the box.
  claim before Ledger.apply(books, id, on, change) {
    first = (old @ledger.units)[taken_for]
    if books.units.get(id) is some(unit) and unit.allows(on, change) {
      first.box() == inspection.box
        and unit.return_id() == first.return_id()
        and (change is not :arrive(_, _, _)
          or not first.is_timely()
            and unit.window.opened.day_number()
              <= first.window.opened.day_number() + first.window.days)
    }
  }

  Inspection { box, sku, grade, .. } = inspection
  var id = taken_for
  if @ledger.units[id].allows(@today, :unmatch(box))
      and @ledger.units[id].return_id() is some(return_id)
      and @next_timely_unit(return_id, sku) is some(timely) {
    @ledger.apply(timely, @today, :arrive(return_id, box, sku))

    // This step keeps the proof quick.
    prove count_arrivals(@ledger.units) == count_arrivals(old @ledger.units) + 1
    @ledger.apply(id, @today, :unmatch(box))
    give_up = Change.give_up(@policies[@ledger.units[id].policy].grace_days)
    if @ledger.units[id].allows(@today, give_up) { @ledger.apply(id, @today, give_up) }
    id = timely
  }

  outcome = @policies[@ledger.units[id].policy].outcomes[grade]
  @ledger.apply(id, @today, :inspect(box, grade, outcome))
}
