// The entries of a store's log. In a file, each is one line of JSON.
import json { Json }
import time { Date }
import ./names { Name, Trimmed }
import ./policy { Money, Policy }

pub type Quantity = Int where 1 <= it <= 100_000

pub type Event =
  | order(Order)
  | request(Request)
  | change(NewWish)
  | scan(Scan)
  | box(Parcel)
  | inspection(Inspection)
  | policy(NewTerms)
  | match(Match)
  | release(Release)

pub Event is Json { tag = :member("type") }

pub data Order { date: Date, order: Name, items: List<OrderItem> }

// The price is what was paid for each one.
pub data OrderItem { sku: Name, price: Money, quantity: Quantity = 1, category: Trimmed? = none }

pub data Request {
  date: Date,
  return_id: Name,
  order: Name,
  items: List<RequestItem>,
  early_refund: Bool = false,  // refund now, without waiting for the goods
}

pub Request is Json { return_id as "return" }

pub data RequestItem {
  sku: Name,
  quantity: Quantity = 1,
  unit: Int? = none,           // which of the order's units is meant, if it has several of this SKU
  exchange_for: Name? = none,  // the SKU that the customer wants in place of a refund
}

// A `change` line, which isn't the same as a unit's Change. It asks for something else in place of
// what was asked for the units that are still on a return.
pub data NewWish {
  date: Date,
  return_id: Name,
  sku: Name,
  unit: Int? = none,           // the one unit that's meant, if it isn't all of this SKU
  exchange_for: Name? = none,  // none asks for a refund
}

pub NewWish is Json { return_id as "return" }

// Carriers may report a scan days afterward. Then `scanned` is the day that it was really made.
pub data Scan { date: Date, return_id: Name, scanned: Date? = none }

pub Scan is Json { return_id as "return" }

// A `box` line, for a box that was received. It has no return if it came without a label.
pub data Parcel { date: Date, box: Name, return_id: Name? = none, items: Map<Name, Quantity> }

pub Parcel is Json { return_id as "return" }

pub data Inspection { date: Date, box: Name, sku: Name, grade: Name, quantity: Quantity = 1 }

// A `policy` line. Its policy governs the orders that are logged after it. The log calls that the
// line's `terms`, and the word means a Policy wherever a caller or a user meets it.
pub data NewTerms { date: Date, terms: Policy }

// Says whose a box is, so that its held goods go to that return.
pub data Match { date: Date, box: Name, return_id: Name }

pub Match is Json { return_id as "return" }

// Sends back all that's held from a box.
pub data Release { date: Date, box: Name }

// Refuses an unknown field, since a misspelled one would silently change what a customer gets.
pub fn parse(line: [u8]) -> Event { json.decode_strict<Event>(line) }

// The day on which the event was written in the log.
pub fn Event.date(self) -> Date {
  match self {
    :order(order) => order.date
    :request(request) => request.date
    :change(asked) => asked.date
    :scan(scan) => scan.date
    :box(parcel) => parcel.date
    :inspection(inspection) => inspection.date
    :policy(new) => new.date
    :match(found) => found.date
    :release(release) => release.date
  }
}
