import time { Date }
import ./events {
  Event, Inspection, Match, NewTerms, NewWish, Order, OrderItem, Parcel, Quantity, Release, Request,
  RequestItem, Scan,
}
import ./names { Name }
import ./policy { Money, Policy }

// Tests count days from the start of 2026.
pub fn day(number: Int) -> Date {
  first = Date.of(2026, 1, 1) else panic("that's a date")
  first.plus_days(number) else panic("tests stay inside the calendar")
}

pub fn store_policy() -> Policy {
  Policy {
    window_days: 30,
    category_window_days: Map.of_pairs([("electronics", 14)]),
    grace_days: 10,
    outcomes: Map.of_pairs([
      ("new", :accept),
      ("worn", :refund_percent(70)),
      ("broken", :send_back),
    ]),
  }
}

pub fn holding_policy() -> Policy { Policy { ..store_policy(), hold_days: 14 } }

// A policy with a longer window, no grace, and other grades.
pub fn later_policy() -> Policy {
  Policy {
    window_days: 60,
    grace_days: 0,
    outcomes: Map.of_pairs([
      ("new", :accept),
      ("worn", :refund_percent(50)),
      ("stained", :send_back),
    ]),
  }
}

// Order A, on day 0. Units 1 and 2 are shirts, and unit 3 is a radio, which has a shorter window.
pub fn purchase() -> Event {
  shirts = OrderItem { sku: "shirt", price: 20.00, quantity: 2 }
  radio = OrderItem { sku: "radio", price: 50.00, category: "electronics" }
  :order(Order { date: day(0), order: "A", items: [shirts, radio] })
}

// An order with a hat at each price.
pub fn order_of_hats(order: Str, prices: [Money], on: Int = 0) -> Event {
  :order(Order {
    date: day(on),
    order,
    items: prices.map(price => OrderItem { sku: "hat", price }),
  })
}

pub fn request_for(
  on: Int,
  return_id: Str,
  items: [RequestItem],
  order: Str = "A",
  early_refund: Bool = false,
) -> Event {
  :request(Request { date: day(on), return_id, order, items, early_refund })
}

// A request with one item.
pub fn request(
  on: Int,
  return_id: Str,
  sku: Str,
  quantity: Quantity = 1,
  unit: Int? = none,
  exchange_for: Name? = none,
  order: Str = "A",
  early_refund: Bool = false,
) -> Event {
  item = RequestItem { sku, quantity, unit, exchange_for }
  request_for(on, return_id, [item], order, early_refund)
}

// With nothing wanted, it asks for a refund.
pub fn change(on: Int, return_id: Str, sku: Str, wanted: Name?, unit: Int? = none) -> Event {
  :change(NewWish { date: day(on), return_id, sku, unit, exchange_for: wanted })
}

pub fn scan(on: Int, return_id: Str, scanned: Int? = none) -> Event {
  :scan(Scan { date: day(on), return_id, scanned: scanned.map(number => day(number)) })
}

pub fn box(on: Int, name: Str, return_id: Text?, sku: Str, quantity: Quantity = 1) -> Event {
  var items = Map<Name, Quantity>()
  items[sku] = quantity
  :box(Parcel { date: day(on), box: name, return_id, items })
}

pub fn mixed_box(on: Int, name: Str, return_id: Text?, items: List<(Name, Quantity)>) -> Event {
  :box(Parcel { date: day(on), box: name, return_id, items: Map.of_pairs(items) })
}

pub fn inspection(on: Int, box_name: Str, sku: Str, grade: Str, quantity: Quantity = 1) -> Event {
  :inspection(Inspection { date: day(on), box: box_name, sku, grade, quantity })
}

pub fn new_policy(on: Int, policy: Policy) -> Event {
  :policy(NewTerms { date: day(on), terms: policy })
}

pub fn match_box(on: Int, box_name: Str, return_id: Str) -> Event {
  :match(Match { date: day(on), box: box_name, return_id })
}

pub fn release(on: Int, box_name: Str) -> Event {
  :release(Release { date: day(on), box: box_name })
}
