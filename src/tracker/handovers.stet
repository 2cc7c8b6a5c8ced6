// A `scan` line, and the other handovers that make a return timely.
part of tracker

fn Tracker.record_scan(edit self, scan: Scan) {
  proved require made_on(scan).day_number() <= @today.day_number()

  claim @scans == old @scans + [scan]
  claim files_just(old @boxes, @boxes, none)
  claim is_unmoved(old @ledger.units, @ledger.units)
  claim @ledger.instructions == old @ledger.instructions
  claim every id, was in old @ledger.units {
    @ledger.units[id].is_timely()
      == (was.is_timely() or was.is_on(scan.return_id) and was.window.covers(made_on(scan)))
  }

  date = scan.scanned else scan.date
  @scans = proof_only(@scans + [scan])

  // The scan counts again at a later request for its return, or a match of a box with its label.
  is_first = not @scan_dates.has(scan.return_id)
  @scan_dates.get_or_insert(scan.return_id, Set()).add(date)
  if not @returns.has(scan.return_id) {
    if is_first { @notify(scan.return_id, :scan_without_request) }
    return
  }

  if @any_unit_on(scan.return_id, unit => date < unit.window.opened) {
    @notify(scan.return_id, :scan_before_window(date))
  }

  were_late = @units_sent_back_late(scan.return_id)
  @hand_over(scan.return_id, [date])
  @ask_for_new_boxes(scan.return_id, were_late)
}

// Counts the return as handed over on each of these dates. A scan, a request, a box and a match all
// do that here.
fn Tracker.hand_over(
  edit self,
  return_id: Text,  // a Str would be copied for each unit
  dates: [Date],
) {
  claim before Ledger.apply(_, _, _, change) {
    change is :hand_over(its_return, _) and its_return == return_id
  }

  claim files_just(old @boxes, @boxes, none)
  claim @ledger.instructions == old @ledger.instructions
  claim is_unmoved(old @ledger.units, @ledger.units)
  claim count_arrivals(@ledger.units) == count_arrivals(old @ledger.units)
  claim every sku: Text {
    count_received(@ledger.units, sku) == count_received(old @ledger.units, sku)
  }

  claim every id, was in old @ledger.units {
    @ledger.units[id].is_timely()
      == (was.is_timely() or was.is_on(return_id) and was.window.covers_any(dates))
  }

  claim every id, was in old @ledger.units { was.is_on(return_id) or @ledger.units[id] == was }

  @timely_queues.forget()
  var boxes_to_reorder = Set<Text>()
  ids = @returns[return_id]
  for at, id in ids {
    invariant every other, was in old @ledger.units {
      @ledger.units.get(other) is some(unit)
        and unit.is_timely()
          == (was.is_timely()
            or ids[..at].has(other) and was.is_on(return_id) and was.window.covers_any(dates))
    }

    invariant @ledger.instructions == old @ledger.instructions
    invariant is_unmoved(old @ledger.units, @ledger.units)
    invariant every other, was in old @ledger.units {
      was.is_on(return_id) or @ledger.units[other] == was
    }

    if not @ledger.units[id].is_on(return_id) { continue }
    date = @ledger.units[id].window.first_since_opening(dates) else continue
    was_in_as_late = @ledger.units[id].is_in_store() and not @ledger.units[id].is_timely()
    @ledger.apply(id, @today, :hand_over(return_id, date))
    if was_in_as_late and @ledger.units[id].is_timely() and @ledger.units[id].box() is some(box) {
      boxes_to_reorder.add(box)
    }
  }

  // A unit that has become timely while it waits in a box moves up for that box's grades.
  for box in boxes_to_reorder { @queue_for_grades(box, @empty_queues(box)) }
}

// A request counts the scans that were logged before it. The latest is enough: a request is only
// authorized in the window, so none is too late.
fn Tracker.latest_scan(self, label: Text) -> Date? {
  claim if result is some(date) {
    any scan in @scans { scan.return_id == label and made_on(scan) == date }
  }

  claim every scan in @scans {
    if scan.return_id == label {
      result is some(date) and made_on(scan).day_number() <= date.day_number()
    }
  }

  (try @scan_dates.get(label)).keys().max_by(date => date.day_number())
}

// The days on which a match counts a held box as handed over: the day that it came, and those on
// which its label had been scanned by then.
fn Tracker.handovers_of(self, hold: Hold) -> List<Date> {
  claim every date in result { date.day_number() <= hold.period.came.day_number() }
  claim every window: Window {
    window.covers_any(result) == is_handed_over_in(hold, @scans, window)
  }

  came = hold.period.came
  label = hold.label else return [came]
  scanned = @scan_dates.get(label) else return [came]
  scanned.keys().filter(date => date.day_number() <= came.day_number()) + [came]
}

// Only a scan or a match can reopen these, since only they bring news of an earlier day.
fn Tracker.units_sent_back_late(self, return_id: Str) -> List<UnitId> {
  @returns[return_id].filter(id => @ledger.units[id].is_sent_back_late())
}

// A unit that a line has reopened needs a box, unless that line has also given it goods.
fn Tracker.ask_for_new_boxes(edit self, return_id: Str, were_late: [UnitId]) {
  for id in were_late {
    if @ledger.units[id].is_expected_on(return_id) {
      @notify(return_id, :reopened(@ledger.units[id].sku))
    }
  }
}
