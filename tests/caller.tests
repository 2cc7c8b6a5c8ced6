// Uses the library as another project does, through its one public module.
import ../returns { Tracker }

const example_policy: [u8] = embed "../example/policy.json"
const example_log: [u8] = embed "../example/log.jsonl"
const example_report: [u8] = embed "../example/report.txt"

test "a caller gets the example's report, and can read its data and its mistakes" {
  var tracker = Tracker.new(returns.parse_policy(example_policy))
  log = example_log.utf8() else panic("the example is text")
  for line in log.lines() { tracker.record(returns.parse_event(line)) }
  tracker.advance_to(tracker.today.plus_days(1) else panic("that's a date"))

  expect returns.format_report(tracker).bytes == example_report
  expect tracker.ledger.units[0].state == returns.State.refunded(14.00)
  expect tracker.record(returns.parse_event(log.lines()[0])) fails returns.Mistake.repeated_order(
    "A"
  )
}

test "a caller gets what's held as data, with every return that could take it" {
  var policy = returns.parse_policy(example_policy)
  policy.hold_days = 14
  var tracker = Tracker.new(policy)
  var log: List<Text> = [
    `"type":"order","order":"A","items":[{"sku":"hat","price":20,"quantity":5}]`,
    `"type":"box","box":"X1","return":"R2","items":{"hat":2}`,
  ]
  for number in 1..=5 {
    log.push(`"type":"request","order":"A","items":[{"sku":"hat"}],"return":` + "\"R{number}\"")
  }

  for fields in log {
    tracker.record(returns.parse_event(`{"date":"2026-01-01",` + fields + "}"))
  }

  expect tracker.held() == [
    returns.HeldGoods {
      box: "X1",
      sku: "hat",
      quantity: 2,
      last_day: tracker.today.plus_days(14),
      could_be: ["R2", "R5", "R4", "R3", "R1"],
    },
  ]
}

test "a caller records a change like any other event" {
  var tracker = Tracker.new(returns.parse_policy(example_policy))
  log = example_log.utf8() else panic("the example is text")
  for line in log.lines() { tracker.record(returns.parse_event(line)) }

  asked = returns.NewWish {
    date: tracker.today,
    return_id: "R5",
    sku: "boots-9",
    exchange_for: "boots-10",
  }

  tracker.record(:change(asked))
  expect tracker.ledger.units[4].wish() == returns.Wish.exchange("boots-10")
}
