// Logs in which boxes come with other returns' labels.
import random
import ../events { Event, Order, OrderItem }
import ../helpers { box, day, holding_policy, inspection, match_box, request, scan }
import ../policy { Policy }
import ./comparison { Comparison }
import ./draws { any_held_box, any_order_item, any_quantity }
import ./model { Model }

// Like hats with various windows go on three returns, and come around the ends of those windows.
// Their boxes' labels are often another return's, a declined one's (R3) or an unknown one's (R4).
fn any_mislabeled_event(model: Model, edit rng: random.Rng, step: Int) -> Event {
  date = day(model.today)
  label = "R{rng.below(5)}"
  match rng.below(8) {
    _ if step < 6 and step % 2 == 0 => :order(Order {
      date,
      order: "A{step / 2}",
      items: List.filled_by(3, _ => OrderItem { ..any_order_item(edit rng), sku: "hat" }),
    })
    _ if step < 7 => request(model.today, "R{step / 2}", "hat", 3, order: "A{step / 2}")
    0 => scan(model.today, label, scanned: rng.below(model.today + 1))
    1..=2 if not model.held.is_empty() =>
      match_box(model.today, any_held_box(model, edit rng, step), "R{rng.below(3)}")
    1..=5 if not model.uninspected.is_empty() => inspection(
      model.today,
      model.uninspected[rng.below(model.uninspected.size)].box,
      "hat",
      "new",
    )
    _ if model.today <= 20 => scan(model.today, label, scanned: rng.below(model.today + 1))
    else => box(model.today, "B{step}", label, "hat", any_quantity(edit rng))
  }
}

// Returns how many units were reopened by a match, though its box came after their windows.
fn compare_mislabeled(seed: u64) -> Int {
  policy = Policy { ..holding_policy(), window_days: 18 }
  var rng = random.new(seed), both = Comparison.new(policy), reopened = 0
  for step in 0..45 {
    both.wait(rng.below(4))
    before = copy both.model
    event = any_mislabeled_event(before, edit rng, step)
    if not both.record(event) { continue }
    both.expect_same_held_goods()
    if event is :match(found)
        and before.held.first_where(each => each.box == found.box) is some(stray) {
      for at, was in before.items {
        if was.place is :returned_late and both.model.is_timely(at) and was.last_day < stray.came {
          reopened += 1
        }
      }
    }
  }

  reopened
}

test "the tracker agrees with the model when boxes have other returns' labels" (seed: u64) {
  _ = compare_mislabeled(seed)
}

test "the generated labels' scans reopen some units" {
  expect List.filled_by(60, seed => compare_mislabeled(u64(seed))).sum() > 0
}
