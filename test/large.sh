#!/bin/sh
# Runs 50,000 orders through the built program. Each has two units that are refunded early, of
# which one comes back worn and the other never comes.
set -eu
. "$(dirname "$0")/helpers.sh"

echo '{"window_days": 30, "grace_days": 10, "outcomes": {"worn": {"refund_percent": 70}}}' > policy.json

{
  repeat 50000 '{"date":"2026-01-01","type":"order","order":"A#","items":[{"sku":"hat","price":5,"quantity":2}]}'
  repeat 50000 '{"date":"2026-01-02","type":"request","return":"R#","order":"A#","items":[{"sku":"hat","quantity":2}],"early_refund":true}'
  repeat 50000 '{"date":"2026-01-03","type":"scan","return":"R#"}'
  repeat 50000 '{"date":"2026-01-04","type":"box","box":"B#","return":"R#","items":{"hat":1}}'
  repeat 50000 '{"date":"2026-01-05","type":"inspection","box":"B#","sku":"hat","grade":"worn"}'
} | "$PROGRAM" policy.json --today 2026-03-01 > out

expect_count 100000 'refund 5.00'
expect_count 50000 'charge again 1.50'
expect_count 50000 'charge again 5.00'
expect_count 50000 '3.50 of 5.00'
