// A `scan` line, and the other handovers that make a return timely.
part of tracker

fn Tracker.record_scan(edit self, scan: Scan) {
  proved require made_on(scan).day_number() <= @today.day_number()

  claim @scans == old @scans + [scan]
  claim files_just(old @boxes, @boxes, none)
  claim is_unmoved(old @ledger.units, @ledger.units)
  claim @ledger.instructions == old @ledger.instructions
  claim every id, was in old @ledger.units {
    @ledger.units[id].is_timely()
      == (was.is_timely() or was.is_on(scan.return_id) and was.window.covers(made_on(scan)))
  }

  date = scan.scanned else scan.date
  @scans = proof_only(@scans + [scan])

  // The scan counts again at a later request for its return, or a match of a box with its label.
  is_first = not @scan_dates.has(scan.return_id)
  @scan_dates.get_or_insert(scan.return_id, Set()).add(date)
  if @returns.has(scan.return_id) { return @apply_scan(scan.return_id, date) }
  if is_first { @notify(scan.return_id, :scan_without_request) }
}

fn Tracker.apply_scan(edit self, return_id: Str, date: Date) {
  if @any_unit_on(return_id, unit => date < unit.window.opened) {
    @notify(return_id, :scan_before_window(date))
  }

  reopened = @note_past_handovers(return_id, [date])
  @ask_for_new_boxes(return_id, reopened)
}

// A handover from before today may make a unit timely that's already waiting in a box. Returns the
// units that were reopened.
fn Tracker.note_past_handovers(edit self, return_id: Str, dates: [Date]) -> List<UnitId> {
  claim before Ledger.apply(_, _, _, change) {
    change is :hand_over(its_return, _) and its_return == return_id
  }

  claim files_just(old @boxes, @boxes, none)
  claim @ledger.instructions == old @ledger.instructions
  claim is_unmoved(old @ledger.units, @ledger.units)
  claim count_arrivals(@ledger.units) == count_arrivals(old @ledger.units)
  claim every id, was in old @ledger.units {
    @ledger.units[id].is_timely()
      == (was.is_timely() or was.is_on(return_id) and was.window.covers_any(dates))
  }

  var affected = Set<Text>()
  for id in @returns[return_id] {
    unit = @ledger.units[id]
    if not unit.is_timely()
        and unit.window.covers_any(dates)
        and unit.is_on(return_id)
        and unit.box() is some(box) {
      affected.add(box)
    }
  }

  reopened = @hand_over(return_id, dates)
  for box in affected { @queue_for_grades(box, @empty_queues(box)) }
  reopened
}

// Returns the units that were reopened. A new request has none, and nor does a box's arrival.
fn Tracker.hand_over(edit self, return_id: Str, dates: [Date]) -> List<UnitId> {
  claim before Ledger.apply(_, _, _, change) {
    change is :hand_over(its_return, _) and its_return == return_id
  }

  claim @ledger.instructions == old @ledger.instructions
  claim is_unmoved(old @ledger.units, @ledger.units)
  claim count_arrivals(@ledger.units) == count_arrivals(old @ledger.units)
  claim every sku: Text {
    count_received(@ledger.units, sku) == count_received(old @ledger.units, sku)
  }

  claim every id, was in old @ledger.units {
    @ledger.units[id].is_timely()
      == (was.is_timely() or was.is_on(return_id) and was.window.covers_any(dates))
  }

  claim every id, was in old @ledger.units { was.is_on(return_id) or @ledger.units[id] == was }

  @timely_to_come = Map()
  var reopened = List<UnitId>()
  ids = copy @returns[return_id]
  for at, id in ids {
    invariant every other, was in old @ledger.units {
      @ledger.units.get(other) is some(unit)
        and unit.is_timely()
          == (was.is_timely()
            or ids[..at].has(other) and was.is_on(return_id) and was.window.covers_any(dates))
    }

    invariant @ledger.instructions == old @ledger.instructions
    invariant is_unmoved(old @ledger.units, @ledger.units)
    invariant every other, was in old @ledger.units {
      was.is_on(return_id) or @ledger.units[other] == was
    }

    if not @ledger.units[id].is_on(return_id) { continue }
    date = @ledger.units[id].window.first_since_opening(dates) else continue
    was_late = @ledger.units[id].is_sent_back_late()
    @ledger.apply(id, @today, :hand_over(return_id, date))
    if was_late and not @ledger.units[id].is_sent_back_late() { reopened.push(id) }
  }

  reopened
}

fn Tracker.latest_scan(self, label: Text) -> Date? {
  claim if result is some(date) {
    any scan in @scans { scan.return_id == label and made_on(scan) == date }
  }

  claim every scan in @scans {
    if scan.return_id == label {
      result is some(date) and made_on(scan).day_number() <= date.day_number()
    }
  }

  (try @scan_dates.get(label)).keys().max_by(date => date.day_number())
}

// The days on which a match counts a held box as handed over: the day that it came, and those on
// which its label had been scanned by then.
fn Tracker.handovers_of(self, hold: Hold) -> List<Date> {
  claim every date in result { date.day_number() <= hold.period.came.day_number() }
  claim every window: Window {
    window.covers_any(result) == is_handed_over_in(hold, @scans, window)
  }

  came = hold.period.came
  label = hold.label else return [came]
  scanned = @scan_dates.get(label) else return [came]
  scanned.keys().filter(date => date.day_number() <= came.day_number()) + [came]
}

// A reopened unit needs a box, unless the line that reopened it has also given it goods.
fn Tracker.ask_for_new_boxes(edit self, return_id: Str, reopened: [UnitId]) {
  for id in reopened {
    if @ledger.units[id].is_expected_on(return_id) {
      @notify(return_id, :reopened(@ledger.units[id].sku))
    }
  }
}
