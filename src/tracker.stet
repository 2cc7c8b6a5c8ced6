// Follows a store's log, and works out which units each event is about.
import time { Date }
import ./events { Event, Order, Request, RequestItem, Scan }
import ./ledger { Ledger, UnitId }
import ./policy { Policy, Window }
import ./units { Unit }

pub type Tracker {
  policy: Policy,
  pub readonly today: Date = Date { year: 0, month: 1, day: 1 },
  pub readonly ledger: Ledger = Ledger.new(),
  pub readonly notices: List<Notice> = [],
  orders: Map<Text, List<UnitId>> = Map(),
  returns: Map<Text, List<UnitId>> = Map(),
  scans_before_request: Map<Text, Date> = Map(),
}

// Something that staff should know about a return, though there's nothing to pay or ship.
pub data Notice { date: Date, return_id: Text, about: Oddity }

pub type Oddity = declined(sku: Text, quantity: Int, why: Decline) | scan_without_request

pub table Decline | message: Str {
  unknown_order   | "there's no such order"
  not_in_order    | "the order has no such item"
  window_closed   | "the window has closed"
  none_left       | "there are no more to return"
}

// A mistake in the log itself. What a customer or a carrier does is never one.
pub type Mistake =
  | out_of_order(latest: Date)
  | repeated_order(Text)
  | repeated_return(Text)
  | scanned_in_future

Mistake is Shown {
  fn text(self) -> Text {
    match self {
      :out_of_order(latest) => "dates can't go back, and the log has reached {latest}"
      :repeated_order(id) => "order {id} is already in the log"
      :repeated_return(id) => "return {id} is already in the log"
      :scanned_in_future => "a scan can't be logged before it's made"
    }
  }
}

pub fn Tracker.new(take policy: Policy) -> Tracker { Tracker { policy } }

// Takes the log's next event. Events have to come in order of date, since one that's slipped in
// earlier could change an instruction that staff have carried out.
pub fn Tracker.record(edit self, event: Event) fails Mistake {
  claim if fails { identical(self, old self) }

  if @find_mistake(event) is some(mistake) { fail mistake }
  @today = event.date()
  match event {
    :order(order) => @add_order(order)
    :request(request) => @authorize(request)
    :scan(scan) => @note_scan(scan)
    :box(_) | :inspection(_) => {}
  }
}

fn Tracker.find_mistake(self, event: Event) -> Mistake? {
  if event.date() < @today { return :out_of_order(@today) }
  match event {
    :order(order) => if @orders.has(order.order) { return :repeated_order(order.order) }
    :request(request) => if @returns.has(request.return_id) {
      return :repeated_return(request.return_id)
    }
    :scan(scan) => if scan.scanned is some(date) and date > scan.date { return :scanned_in_future }
    :box(_) | :inspection(_) => {}
  }

  none
}

fn Tracker.add_order(edit self, order: Order) {
  var ids = List<UnitId>()
  for item in order.items {
    window = Window { opened: order.date, days: @policy.window_days_for(item.category) }

    // With this, a quantity that can't fit in memory fails at once, and doesn't fill it first.
    ids.reserve(item.quantity)
    for _ in 0..item.quantity {
      ids.push(@ledger.add(Unit.new(order.order, ids.size + 1, item.sku, item.price, window)))
    }
  }

  @orders[order.order] = ids
}

// Authorizes as much of the request as it can, and declines the rest.
fn Tracker.authorize(edit self, request: Request) {
  var authorized = List<UnitId>()

  // Items that name a unit go first, so that the others can't take it.
  for item in request.items.sorted_by(item => item.unit is none) {
    chosen = @choose_units(request.order, item)
    for id in chosen { @ledger.apply(id, @today, :authorize(request.return_id)) }
    authorized.extend(chosen)
    if chosen.size < item.quantity {
      why = @why_declined(request.order, item)
      @notify(request.return_id, :declined(item.sku, item.quantity - chosen.size, why))
    }
  }

  @returns[request.return_id] = authorized
  if @scans_before_request.swap_remove(request.return_id) is some(date) {
    @hand_over(request.return_id, date)
  }
}

fn is_meant(item: RequestItem, unit: Unit) -> Bool {
  unit.sku == item.sku and (item.unit is none or item.unit == unit.number)
}

// Of several alike, takes those whose windows close last, so that the customer has the most time.
fn Tracker.choose_units(self, order: Str, item: RequestItem) -> List<UnitId> {
  ids = @orders.get(order) else return []
  var chosen = ids.filter(id => {
    unit = @ledger.units[id]
    is_meant(item, unit) and unit.is_free_to_return() and unit.window.covers(@today)
  })

  chosen.sort_by(id => {
    window = @ledger.units[id].window
    time.days_between(window.opened, @today) - window.days
  })

  chosen.truncate(min(chosen.size, item.quantity))
  chosen
}

// Says why there are no more units to choose.
fn Tracker.why_declined(self, order: Str, item: RequestItem) -> Decline {
  ids = @orders.get(order) else return :unknown_order
  meant = ids.filter(id => is_meant(item, @ledger.units[id]))
  if meant.is_empty() { return :not_in_order }
  if meant.any(id => @ledger.units[id].is_free_to_return()) { :window_closed } else { :none_left }
}

fn Tracker.note_scan(edit self, scan: Scan) {
  date = scan.scanned else scan.date
  if @returns.has(scan.return_id) { return @hand_over(scan.return_id, date) }

  // The request may be a few lines further on, and then this scan still has to count.
  if not @scans_before_request.has(scan.return_id) {
    @scans_before_request[scan.return_id] = date
    @notify(scan.return_id, :scan_without_request)
  }
}

fn Tracker.hand_over(edit self, return_id: Str, date: Date) {
  for id in @returns[return_id] {
    if @ledger.units[id].is_on(return_id) { @ledger.apply(id, @today, :hand_over(return_id, date)) }
  }
}

fn Tracker.notify(edit self, return_id: Str, take about: Oddity) {
  @notices.push(Notice { date: @today, return_id, about })
}
