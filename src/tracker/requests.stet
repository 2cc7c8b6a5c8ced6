// A `request` line chooses units of an order, and puts them on a return.
part of tracker

// Authorizes as much of the request as it can, and declines the rest.
fn Tracker.record_request(edit self, request: Request) {
  proved require not @returns.has(request.return_id) and request.date == @today

  claim passes_over_none_dearer(request, @ledger.units)
  claim files_just(old @returns, @returns, request.return_id)
  claim files_just(old @boxes, @boxes, none)
  claim sends_back_no_more(old @ledger.instructions, @ledger.instructions)
  claim none_came_in(old @ledger.units, @ledger.units)
  claim @ledger.units.size == old @ledger.units.size
  claim every id, was in old @ledger.units {
    @ledger.units[id].is_timely()
      == (was.is_timely()
        or @ledger.units[id].is_on(request.return_id)
          and any scan in @scans { is_scanned_in(scan, request.return_id, was.window) })
  }

  @authorize_items(request)
  if @latest_scan(request.return_id) is some(date) { @hand_over(request.return_id, [date]) }
}

fn Tracker.authorize_items(edit self, request: Request) {
  proved require not @returns.has(request.return_id) and request.date == @today

  claim before Ledger.apply(ledger, id, _, change) {
    if ledger.units.get(id) is some(unit) {
      is_called_for(old @policies, :request(request), unit, change)
    }
  }

  claim files_just(old @returns, @returns, request.return_id)
  claim sends_back_no_more(old @ledger.instructions, @ledger.instructions)
  claim are_untouched_or_authorized(old @ledger.units, @ledger.units, request.return_id, @today)
  claim passes_over_none_dearer(request, @ledger.units)

  @returns[request.return_id] = []

  // Items that name a unit go first, so that the others can't take it.
  for item in request.items.sorted_by(item => item.unit is none) {
    invariant are_untouched_or_authorized(
      old @ledger.units,
      @ledger.units,
      request.return_id,
      @today,
    )
    invariant passes_over_none_dearer(request, @ledger.units)

    spec before = @ledger.units
    chosen = @choose_units(request.order, item)
    @returns[request.return_id].extend(chosen)
    @give_turns(chosen)
    for at, id in chosen {
      invariant has_authorized_just(chosen[..at], before, @ledger.units)
      invariant are_untouched_or_authorized(
        old @ledger.units,
        @ledger.units,
        request.return_id,
        @today,
      )
      invariant has_deadlines(@ledger.units, @policies, @deadlines.items(), @today)

      spec pending = @deadlines.items()
      @ledger.apply(id, @today, :authorize(request.return_id, wish_for(request, item)))
      unit = @ledger.units[id]
      if unit.window.first_day_past_grace(@policies[unit.policy].grace_days) is some(date) {
        @deadlines.push((date, id), is_earlier)
        prove @deadlines.items().has((date, id))
      }

      // No other unit has lost its deadline. This step keeps the proof quick.
      prove every deadline in pending { @deadlines.items().has(deadline) }
    }

    if chosen.size < item.quantity {
      why = @why_declined(request.order, item)
      @notify(request.return_id, :declined(item.sku, item.quantity - chosen.size, why))
    }
  }
}

fn wish_for(request: Request, item: RequestItem) -> Wish {
  if item.exchange_for is some(sku) { return :exchange(sku) }
  if request.early_refund { :early_refund } else { :refund }
}

fn is_meant(item: RequestItem, unit: Unit) -> Bool {
  unit.sku == item.sku and (item.unit is none or item.unit == unit.number)
}

// Of several alike, takes those whose windows close last, so that the customer has the most time,
// and then the dearest. They're listed by window and number, whatever their prices.
fn Tracker.choose_units(self, order: Str, item: RequestItem) -> List<UnitId> {
  claim every id in result {
    id < @ledger.units.size
      and @ledger.units[id].order == order
      and is_meant(item, @ledger.units[id])
  }

  claim if item.unit is none {
    every id in result {
      every other, left in @ledger.units {
        result.has(other) or not is_better_choice(left, @ledger.units[id], @today)
      }
    }
  }

  ids = @orders.get(order) else return []
  var chosen = ids.filter(id => {
    unit = @ledger.units[id]
    is_meant(item, unit) and unit.is_free_to_return() and unit.window.covers(@today)
  })

  chosen.sort_by(
    id => (@ledger.units[id].window.days_since_closing(@today), -@ledger.units[id].price.units)
  )

  // No unit is a better choice than one before it, so those that are cut off aren't.
  prove every i in 0..chosen.size {
    every j in i..chosen.size {
      not is_better_choice(@ledger.units[chosen[j]], @ledger.units[chosen[i]], @today)
    }
  }

  chosen.truncate(min(chosen.size, item.quantity))
  chosen.sort_by(id => (@ledger.units[id].window.days_since_closing(@today), id))
  chosen
}

// Says why there are no more units to choose.
fn Tracker.why_declined(self, order: Str, item: RequestItem) -> Decline {
  ids = @orders.get(order) else return :unknown_order
  meant = ids.filter(id => is_meant(item, @ledger.units[id]))
  if meant.is_empty() { return :not_in_order }
  if meant.any(id => @ledger.units[id].is_free_to_return()) { :window_closed } else { :none_left }
}
