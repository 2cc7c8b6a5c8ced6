// What the tests in tracker/ share.
import random
import ./helpers { box, day, inspection, purchase, request_for, store_policy }
import ./ledger { Task }
import ./policy { Money }

// Follows a log that begins with `purchase`.
fn track(log: [Event]) -> Tracker { track_under(store_policy(), log) }

fn track_under(policy: Policy, log: [Event]) -> Tracker {
  var tracker = Tracker.new(policy)
  tracker.record(purchase())
  for event in log { tracker.record(event) }
  tracker
}

fn Tracker.unit(self, number: Int) -> Unit { @ledger.units[number - 1] }
fn Tracker.tasks(self) -> List<Task> { @ledger.instructions.map(each => each.task) }
fn Tracker.oddities(self) -> List<Oddity> { @notices.map(notice => notice.about) }

fn strict_policy() -> Policy {
  Policy { window_days: 0, grace_days: 0, outcomes: Map.of_pairs([("stained", :send_back)]) }
}

// An order of like hats, each with its own window, which all go on return R on day 10. Some are
// free, some are replacements, and they're asked for in any order and with any wish.
fn like_hats_on_a_return(edit rng: random.Rng) -> Tracker {
  var policy = store_policy(), hats = List<OrderItem>(), wanted = List<RequestItem>()
  var exchanged = List<RequestItem>()
  for unit in 1..=2 + rng.below(3) {
    policy.category_window_days["{unit}"] = 10 + rng.below(30)
    price: Money = if rng.below(4) == 0 { 0.00 } else { 8.00 }
    hats.push(OrderItem { sku: "hat", price, category: "{unit}" })
    if rng.below(3) == 0 {
      exchanged.push(RequestItem { sku: "hat", unit, exchange_for: "hat" })
    }

    wanted.push(RequestItem {
      sku: "hat",
      unit: if rng.below(2) == 0 { unit } else { none },
      exchange_for: if rng.below(3) == 0 { "cap" } else { none },
    })
  }

  var tracker = Tracker.new(policy)
  tracker.record(:order(Order { date: day(0), order: "A", items: hats }))
  if not exchanged.is_empty() {
    tracker.record(request_for(5, "first", exchanged))
    tracker.record(box(9, "first", "first", "hat", exchanged.size))
    tracker.record(inspection(9, "first", "hat", "new", exchanged.size))
  }

  rng.shuffle(edit wanted)
  tracker.record(request_for(10, "R", wanted, early_refund: rng.below(2) == 0))
  tracker
}
