// The order in which like units get goods and grades, and the queues that are in that order.
part of tracker

// After the timely units come those whose windows closed last, since a scan that's still to be
// logged may fall in those windows alone. Ties go to a unit that was refunded early, which spares
// the customer a charge, and then to the dearest.
fn Tracker.rank(self, id: UnitId) -> (Int, Bool, Int) {
  unit = @ledger.units[id]
  days_late = if unit.is_timely() { 0 } else { unit.window.days_since_closing(@today) }
  (days_late, unit.refunded() == 0.00, -unit.price.units)
}

fn Tracker.give_turns(edit self, ids: [UnitId]) {
  @turns.grow_to(@ledger.units.size, 0)
  for id in ids {
    @turns[id] = @next_turn
    @next_turn += 1
  }
}

// Some of a return's units, in the order that a short box is taken to hold them. Ties go to the
// first authorized.
fn Tracker.line_up(self, return_id: Str, is_wanted: fn(Unit) -> Bool) -> List<UnitId> {
  var wanted = @returns[return_id].filter(id => is_wanted(@ledger.units[id]))
  wanted.sort_by(id => @rank(id))
  wanted
}

fn Tracker.expected_units(self, return_id: Str) -> List<UnitId> {
  claim every id, unit in @ledger.units {
    if unit.is_expected_on(return_id) { result.has(id) }
  }

  @line_up(return_id, unit => unit.is_expected_on(return_id))
}

// Lines up a box's units in the order that grades go in, whatever their return.
fn Tracker.queue_for_grades(edit self, box: Text, waiting: [UnitId]) {
  claim files_just(old @boxes, @boxes, none)

  for id in waiting.sorted_by(each => (@rank(each), @turns[each])) {
    @boxes[box][@ledger.units[id].sku].units.push_back(id)
  }
}

// Returns the units that were waiting for a grade in this box.
fn Tracker.empty_queues(edit self, box: Text) -> List<UnitId> {
  claim files_just(old @boxes, @boxes, none)
  claim has_empty_queues(@boxes, box)

  var waiting = List<UnitId>()
  for _, edit goods in @boxes[box] {
    waiting.append(replace(edit goods.units, Deque()).into_list())
  }

  waiting
}

// The timely units that have yet to come, by return and SKU. They're cached so that a large return
// isn't searched for each late item. A unit that has come since is skipped when it reaches the
// front.
type TimelyQueues { cached: Map<(Text, Text), Deque<UnitId>> = Map() }

// A handover can add a unit to a queue, and giving up on a timely unit can reorder one, so both
// call this.
fn TimelyQueues.forget(edit self) { @cached = Map() }

// The first timely unit that has yet to come.
fn Tracker.next_timely_unit(edit self, return_id: Text, sku: Text) -> UnitId? {
  claim match result {
    some(id) => id < @ledger.units.size and is_timely_to_come(@ledger.units[id], return_id, sku)
    none => every unit in @ledger.units { not is_timely_to_come(unit, return_id, sku) }
  }

  key = (return_id, sku)
  if not @timely_queues.cached.has(key) {
    ids = @line_up(return_id, unit => is_timely_to_come(unit, return_id, sku))
    @timely_queues.cached[key] = Deque.of(ids)
  }

  edit queue = @timely_queues.cached[key]
  while queue.first() is some(id) {
    invariant has_every_timely_unit(queue.items(), return_id, sku, @ledger.units)

    if is_timely_to_come(@ledger.units[id], return_id, sku) { return id }
    queue.pop_front()
  }

  none
}

fn is_timely_to_come(unit: Unit, return_id: Text, sku: Text) -> Bool {
  unit.is_timely() and unit.sku == sku and unit.is_expected_on(return_id)
}
