#!/bin/sh
# Runs 50,000 orders through the built program. Each has two units that are refunded early, of
# which one comes back worn and the other never comes.
set -eu

echo '{"window_days": 30, "grace_days": 10, "outcomes": {"worn": {"refund_percent": 70}}}' > policy.json

# Prints a line for each order, with its number in place of every #.
for_each_order() {
  seq 50000 | sed "s|.*|$(printf '%s' "$1" | tr '#' '&')|"
}

{
  for_each_order '{"date":"2026-01-01","type":"order","order":"A#","items":[{"sku":"hat","price":5,"quantity":2}]}'
  for_each_order '{"date":"2026-01-02","type":"request","return":"R#","order":"A#","items":[{"sku":"hat","quantity":2}],"early_refund":true}'
  for_each_order '{"date":"2026-01-03","type":"scan","return":"R#"}'
  for_each_order '{"date":"2026-01-04","type":"box","box":"B#","return":"R#","items":{"hat":1}}'
  for_each_order '{"date":"2026-01-05","type":"inspection","box":"B#","sku":"hat","grade":"worn"}'
} | "$PROGRAM" policy.json --today 2026-03-01 > out

expect_count() {
  count=$(grep -cF -- "$2" out || true)
  [ "$count" = "$1" ] || { echo "expected $1 lines with '$2', but got $count"; exit 1; }
}

expect_count 100000 'refund 5.00'
expect_count 50000 'charge again 1.50'
expect_count 50000 'charge again 5.00'
expect_count 50000 '3.50 of 5.00'
