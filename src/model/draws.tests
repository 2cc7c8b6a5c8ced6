// The random choices that the generators share.
import random
import ../events { Event, OrderItem, Quantity, RequestItem }
import ../helpers { change }
import ../names { Name, Trimmed }
import ../policy { Amount, Days, Outcome, Policy }
import ./model { Model }

pub fn pick(edit rng: random.Rng, words: [Str]) -> Text { words[rng.below(words.size)] }

pub fn any_sku(edit rng: random.Rng) -> Text { pick(edit rng, ["shirt", "hat"]) }

pub fn any_quantity(edit rng: random.Rng) -> Quantity { 1 + rng.below(2) }

// Mostly short enough to run out during a log.
fn any_days(edit rng: random.Rng) -> Days {
  match rng.below(8) {
    0 => 0
    1 => rng.below(400)
    else => rng.below(50)
  }
}

pub fn any_quiet_days(edit rng: random.Rng) -> Int {
  if rng.below(8) == 0 { rng.below(25) } else { rng.below(2) }
}

fn any_outcome(edit rng: random.Rng) -> Outcome {
  match rng.below(8) {
    0 => :refund_percent(100 * rng.below(2))
    1..=2 => :refund_percent(rng.below(101))
    3..=4 => :send_back
    else => :accept
  }
}

pub const grades: List<Text> = ["new", "worn", "broken", "stained"]

pub fn any_policy(edit rng: random.Rng) -> Policy {
  var outcomes = Map<Trimmed, Outcome>(), category_window_days = Map<Trimmed, Days>()
  for grade in grades { outcomes[grade] = any_outcome(edit rng) }
  for category in ["electronics", "clothes"] {
    if rng.below(3) > 0 { category_window_days[category] = any_days(edit rng) }
  }

  Policy {
    window_days: any_days(edit rng),
    category_window_days,
    grace_days: any_days(edit rng),
    outcomes,
    hold_days: if rng.below(3) == 0 { none } else { 1 + rng.below(30) },
  }
}

// Mostly names something recent, so that returns get a long way, but sometimes one that's unknown.
pub fn recent(edit rng: random.Rng, prefix: Str, count: Int) -> Text {
  number = if rng.below(5) == 0 { rng.below(count + 1) } else { count - 1 - rng.below(2) }
  "{prefix}{number}"
}

pub fn any_order_item(edit rng: random.Rng) -> OrderItem {
  OrderItem {
    sku: any_sku(edit rng),
    price: Amount.units(if rng.below(5) == 0 { rng.below(2) } else { 1 + rng.below(3000) }),
    quantity: any_quantity(edit rng),
    category: if rng.below(5) == 0 { none } else { pick(edit rng, ["electronics", "clothes"]) },
  }
}

pub fn any_request_item(edit rng: random.Rng) -> RequestItem {
  RequestItem {
    sku: any_sku(edit rng),
    quantity: any_quantity(edit rng),
    unit: if rng.below(5) == 0 { 1 + rng.below(3) } else { none },
    exchange_for: if rng.below(2) == 0 { any_sku(edit rng) } else { none },
  }
}

// Sometimes names a box that has nothing held, or that never came.
pub fn any_held_box(model: Model, edit rng: random.Rng, step: Int) -> Text {
  if rng.below(6) == 0 {
    "B{step - rng.below(15)}"
  } else {
    model.held[rng.below(model.held.size)].box
  }
}

// Mostly names an item by the last return that it was on, though it may have been settled since.
pub fn any_change(model: Model, edit rng: random.Rng) -> Event {
  unit: Int? = if rng.below(3) == 0 { rng.below(4) } else { none }
  wanted: Name? = if rng.below(3) == 0 { none } else { any_sku(edit rng) }
  requested = model.items.filter(item => item.return_id != "")
  if requested.is_empty() or rng.below(4) == 0 {
    return_id = recent(edit rng, "R", model.known_returns.size)
    return change(model.today, return_id, any_sku(edit rng), wanted, unit)
  }

  item = requested[rng.below(requested.size)]
  change(model.today, item.return_id, item.sku, wanted, unit)
}
