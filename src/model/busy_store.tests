// Logs of a small, busy store, with every kind of line.
import random
import time
import ../events { Event, Order, Parcel, Quantity, RequestItem }
import ../helpers {
  box, day, holding_policy, inspection, match_box, new_policy, release, request_for, scan,
  store_policy,
}
import ../ledger { Instruction }
import ../names { Name }
import ../policy { Policy }
import ../tracker { Tracker }
import ./comparison { Comparison, place_of }
import ./draws {
  any_change, any_held_box, any_order_item, any_policy, any_quantity, any_quiet_days,
  any_request_item, any_sku, grades, pick, recent,
}
import ./model { Model }

pub fn any_event(model: Model, edit rng: random.Rng, step: Int) -> Event {
  date = day(model.today)
  orders = model.items.count(item => item.number == 1)
  returns = model.known_returns.size
  if rng.below(25) == 0 {
    var policy = any_policy(edit rng)
    policy.outcomes.swap_remove(grades[rng.below(grades.size)])
    return new_policy(model.today, policy)
  }

  if not model.held.is_empty() and rng.below(20) == 0 {
    return release(model.today, any_held_box(model, edit rng, step))
  }

  if not model.held.is_empty() and rng.below(6) == 0 {
    return match_box(
      model.today,
      any_held_box(model, edit rng, step),
      recent(edit rng, "R", returns),
    )
  }

  if rng.below(9) == 0 { return any_change(model, edit rng) }

  match rng.below(12) {
    0 => :order(Order {
      date,
      order: "A{orders}",
      items: List.filled_by(2, _ => any_order_item(edit rng)),
    })
    1..=2 if model.items.last_where(item => item.place is :customer(_)) is some(item) => {
      early_refund = rng.below(2) == 0
      wanted = RequestItem { ..any_request_item(edit rng), sku: item.sku }
      request_for(model.today, "R{returns}", [wanted], item.order, early_refund)
    }
    1..=3 => {
      order = recent(edit rng, "A", orders)
      early_refund = rng.below(2) == 0
      items = List.filled_by(1 + rng.below(2), _ => any_request_item(edit rng))
      request_for(model.today, "R{returns}", items, order, early_refund)
    }
    4 if model.items.last_where(item => item.place is :returned_late) is some(item) =>
      scan(model.today, item.return_id, scanned: item.last_day + rng.below(2))
    4..=5 => scan(model.today, recent(edit rng, "R", returns), scanned: model.today - rng.below(20))
    6..=9 if not model.uninspected.is_empty() => {
      thing = model.uninspected[rng.below(model.uninspected.size)]
      alike = model.uninspected.count(other => other.box == thing.box and other.sku == thing.sku)
      grade = pick(edit rng, ["new", "new", "new", "worn", "broken", "stained"])
      inspection(model.today, thing.box, thing.sku, grade, 1 + rng.below(alike))
    }
    6..=9 if model.items.last_where(item => item.place is :expected(_)) is some(item) =>
      box(model.today, "B{step}", item.return_id, item.sku)
    10
      if rng.below(3) == 0
        and model.items.last_where(item => item.place is :written_off) is some(item) =>
          box(model.today, "B{step}", item.return_id, item.sku)
    else => {
      var items = Map<Name, Quantity>()
      for _ in 0..rng.below(4) { items.put(any_sku(edit rng), any_quantity(edit rng)) }
      label: Text? = if rng.below(9) == 0 { none } else { recent(edit rng, "R", returns) }
      :box(Parcel { date, box: "B{step}", return_id: label, items })
    }
  }
}

// Returns the tracker, after checking it against the model at every step.
fn compare(policy: Policy, seed: u64) -> Tracker {
  var rng = random.new(seed), both = Comparison.new(policy), daily = Tracker.new(policy)
  for step in 0..90 {
    for _ in 0..any_quiet_days(edit rng) {
      both.wait(1)
      daily.advance_to(day(both.model.today))
    }

    event = any_event(both.model, edit rng, step)
    if both.record(event) { daily.record(event) }
  }

  // Asking for a report between events changes no instruction, and no instruction's number.
  both.tracker.advance_to(day(both.model.today))
  expect daily.ledger.instructions == both.tracker.ledger.instructions
  both.expect_same_held_goods()
  both.tracker
}

test "the tracker agrees with a plain model" (seed: u64) {
  _ = compare(each(store_policy(), holding_policy()), seed)
}

test "the tracker agrees with the model under any policy" (policy_seed: u64, seed: u64) {
  var rng = random.new(policy_seed)
  _ = compare(any_policy(edit rng), seed)
}

test "the generated logs reach the rare cases" {
  var reached = Set<Text>()
  for seed in 0..200 {
    tracker = compare(store_policy(), u64(seed))
    for unit in tracker.ledger.units {
      if unit.earlier_skus.size >= 2 { reached.add("exchanged twice") }
      if unit.policy > 0 and unit.state is :refunded(_) { reached.add("under a new policy") }
      if unit.price == 0.00 and unit.state is :refunded(_) { reached.add("free") }
      if place_of(unit) is :expected(some(_)) { reached.add("missing") }
    }

    for notice in tracker.notices {
      match notice.about {
        :declined(_, _, why) => reached.add(why.name)
        :nothing_to_change(_) => reached.add("nothing to change")
        :scan_without_request => reached.add("scanned first")
        :scan_before_window(_) => reached.add("scanned too early")
        :reopened(_) => reached.add("reopened")
      }
    }

    for instruction in tracker.ledger.instructions {
      if instruction.task is :for_unit(id, :charge_again(_, :never_came))
          and tracker.ledger.units[id].state is :refunded(_) {
        reached.add("refunded after a charge")
      }
    }
  }

  expect reached.keys().sorted() == [
    "exchanged twice",
    "free",
    "missing",
    "none_left",
    "not_in_order",
    "nothing to change",
    "refunded after a charge",
    "reopened",
    "scanned first",
    "scanned too early",
    "under a new policy",
    "unknown_order",
    "window_closed",
  ]
}

// Staff leave held goods alone in this log, so that it's free of mistakes under another policy too.
fn any_log(policy: Policy, seed: u64) -> List<Event> {
  var rng = random.new(seed), model = Model { policy }, log = List<Event>()
  for step in 0..90 {
    for _ in 0..any_quiet_days(edit rng) { model.next_day() }
    event = any_event(model, edit rng, step)
    if event is :match(_) | :release(_) or model.refuses(event) { continue }
    model.record(event)
    log.push(event)
  }

  log
}

fn instructions_for_first(count: Int, tracker: Tracker) -> List<Instruction> {
  tracker.ledger.instructions.filter(each => each.task is :for_unit(id, _) and id < count)
}

test "a new policy changes nothing for the orders that were logged before it" (seed: u64) {
  var rng = random.new(seed)
  opening = any_policy(edit rng)
  later = any_policy(edit rng)
  log = any_log(opening, seed)
  change_at = rng.below(log.size)

  var unchanged = Tracker.new(opening), changed = Tracker.new(opening), earlier = 0
  for at, event in log {
    if at == change_at {
      earlier = changed.ledger.units.size
      changed.record(new_policy(time.days_between(day(0), event.date()), later))
    }

    unchanged.record(event)
    changed.record(event)
    expect changed.ledger.units[..earlier] == unchanged.ledger.units[..earlier]
  }

  expect instructions_for_first(earlier, changed) == instructions_for_first(earlier, unchanged)
}
