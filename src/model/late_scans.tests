// Logs in which scans are reported after their boxes.
import random
import time
import ../events { Event, Order, OrderItem, RequestItem }
import ../helpers { box, change, day, inspection, request, request_for, scan, store_policy }
import ../names { Name }
import ../policy { Amount }
import ./comparison { Comparison }
import ./draws { any_quantity, pick }

// Like hats, of which some are replacements, go on one return and come late. Its scans are often
// older than the replacements, and are logged among its boxes and grades.
fn late_return_of_hats(edit rng: random.Rng) -> List<Event> {
  hats = List.filled_by(3 + rng.below(4), _ => OrderItem {
    sku: "hat",
    price: Amount.units(500 * rng.below(4)),
    category: if rng.below(3) == 0 { "electronics" } else { none },
  })

  exchanged = 1 + rng.below(hats.size - 1)
  wanted = List.filled_by(hats.size, _ => RequestItem {
    sku: "hat",
    exchange_for: if rng.below(4) == 0 { "cap" } else { none },
  })

  var log: List<Event> = [
    :order(Order { date: day(0), order: "A", items: hats }),
    request(1, "first", "hat", exchanged, exchange_for: "hat"),
    box(9, "first", "first", "hat", exchanged),
    inspection(9, "first", "hat", "new", exchanged),
    request_for(10, "R", wanted, early_refund: rng.below(3) > 0),
  ]

  var today = 15 + rng.below(35), waiting = List<Text>()
  for step in 0..12 {
    today += rng.below(4)
    if rng.below(4) == 0 {
      instead: Name? = if rng.below(2) == 0 { "cap" } else { none }
      log.push(change(today, "R", "hat", instead, unit: 1 + rng.below(hats.size)))
    }

    if waiting.is_empty() or rng.below(6) == 0 {
      quantity = any_quantity(edit rng)
      log.push(box(today, "B{step}", "R", "hat", quantity))
      waiting.grow_by(quantity, "B{step}")
    } else if rng.below(2) == 0 {
      log.push(scan(today, "R", scanned: rng.below(if rng.below(4) == 0 { today } else { 9 })))
    } else {
      name = waiting[rng.below(waiting.size)]
      quantity = 1 + rng.below(waiting.count(each => each == name))
      for _ in 0..quantity {
        _ = waiting.remove(waiting.find(name) else panic("it's there"))
      }

      log.push(inspection(today, name, "hat", pick(edit rng, ["new", "worn", "broken"]), quantity))
    }
  }

  log
}

test "the tracker agrees with the model when scans are logged after their boxes" (seed: u64) {
  var rng = random.new(seed), both = Comparison.new(store_policy())
  for event in late_return_of_hats(edit rng) {
    both.wait(time.days_between(day(both.model.today), event.date()))
    expect both.record(event)
  }
}
