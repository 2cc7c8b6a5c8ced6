// What staff are told about a return.
part of tracker

// Something that staff should know about a return, though there's nothing to pay or ship.
pub data Notice { date: Date, return_id: Text, about: Oddity }

pub type Oddity =
  | declined(sku: Text, quantity: Int, why: Decline)
  | nothing_to_change(sku: Text)
  | scan_without_request
  | scan_before_window(scanned: Date)
  | reopened(sku: Text)

pub table Decline | message: Str {
  unknown_order   | "there's no such order"
  not_in_order    | "the order has no such item, or it was exchanged"
  window_closed   | "the window has closed"
  none_left       | "there are no more to return"
}

fn Tracker.notify(edit self, return_id: Str, take about: Oddity) {
  @notices.push(Notice { date: @today, return_id, about })
}
