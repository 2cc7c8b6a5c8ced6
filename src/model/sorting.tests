// Logs in which staff sort out held boxes.
import random
import ../events { Event, Order, OrderItem, Parcel, Quantity }
import ../helpers { day, holding_policy, inspection, match_box, new_policy, request_for, scan }
import ../names { Name }
import ../policy { Amount, Policy }
import ./comparison { Comparison }
import ./busy_store { any_event }
import ./draws {
  any_change, any_held_box, any_order_item, any_policy, any_request_item, any_sku, grades,
}
import ./model { Model }

// Several orders go on returns around the ends of their windows, while large boxes with no label
// are held, graded and matched. Some of the orders have another policy, or replacements.
fn any_sorting_event(model: Model, edit rng: random.Rng, step: Int) -> Event {
  date = day(model.today)
  returns = model.known_returns.size
  match rng.below(15) {
    _ if step == 2 =>
      new_policy(model.today, Policy { ..any_policy(edit rng), hold_days: model.policy.hold_days })
    _ if step < 5 => :order(Order {
      date,
      order: "A{model.items.count(item => item.number == 1)}",
      items: List.filled_by(3, _ => OrderItem {
        ..any_order_item(edit rng),
        price: Amount.units(500 * rng.below(3)),
      }),
    })
    _ if step < 10 => {
      order = "A{rng.below(4)}"
      early_refund = rng.below(2) == 0
      items = List.filled_by(3, _ => any_request_item(edit rng))
      request_for(model.today, "R{returns}", items, order, early_refund)
    }
    0..=1 => {
      var items = Map<Name, Quantity>()
      for _ in 0..2 { items.put(any_sku(edit rng), 1 + rng.below(5)) }
      label: Text? = if rng.below(3) == 0 { "R{rng.below(returns)}" } else { none }
      :box(Parcel { date, box: "B{step}", return_id: label, items })
    }
    2..=5 if not model.held.is_empty() =>
      match_box(model.today, any_held_box(model, edit rng, step), "R{rng.below(returns)}")
    6..=9 if not model.uninspected.is_empty() => {
      thing = model.uninspected[rng.below(model.uninspected.size)]
      inspection(model.today, thing.box, thing.sku, grades[rng.below(grades.size)])
    }
    10 => scan(model.today, "R{rng.below(returns)}", scanned: rng.below(model.today + 1))
    11 => any_change(model, edit rng)
    else => any_event(model, edit rng, step)
  }
}

// Returns the kinds of match that it came across.
fn compare_sorting(seed: u64) -> Set<Text> {
  var rng = random.new(seed), reached = Set<Text>()
  policy = Policy {
    ..holding_policy(),
    window_days: 10 + rng.below(20),
    hold_days: 1 + rng.below(40),
  }

  var both = Comparison.new(policy)
  for step in 0..65 {
    both.wait(rng.below(3))
    before = copy both.model
    event = any_sorting_event(before, edit rng, step)
    if not both.record(event) { continue }
    if step % 4 == 0 { both.expect_same_held_goods() }
    if event is :match(found) {
      reached.extend(kinds_of_match(both.model, before, found.box))
    }
  }

  reached
}

fn kinds_of_match(model: Model, before: Model, box: Str) -> List<Text> {
  var kinds = List<Text>()
  waiting = model.items.filter(item => item.place == :warehouse(box))
  if waiting.any(item => item.order != waiting[0].order) { kinds.push("two orders in a box") }
  if model.notices.size > before.notices.size { kinds.push("reopened") }
  if model.uninspected.size > before.uninspected.size { kinds.push("grade dropped") }
  for said in model.said[before.said.size..] {
    if said.ends_with("late") { kinds.push("late") }
    if said.contains("replace") { kinds.push("replaced") }
  }

  for at, was in before.items {
    if was.place is :returned_late and model.items[at].place is :warehouse(_) | :finished {
      kinds.push("reopened and given goods")
    }

    if was.paid > 0 and model.items[at].place == :customer("exchanged") {
      kinds.push("replaced after an early refund")
    }
  }

  kinds
}

test "the tracker agrees with the model when boxes are held and matched" (seed: u64) {
  _ = compare_sorting(seed)
}

test "the generated matches reach the rare cases" {
  var reached = Set<Text>()
  for seed in 0..150 { reached.add_all(compare_sorting(u64(seed))) }
  expect reached.keys().sorted() == [
    "grade dropped",
    "late",
    "reopened",
    "reopened and given goods",
    "replaced",
    "replaced after an early refund",
    "two orders in a box",
  ]
}
