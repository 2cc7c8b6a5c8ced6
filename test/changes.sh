#!/bin/sh
# Changes a return of the largest quantity that a line can have, as a whole and then by unit. Then
# changes each of 50,000 returns, which would take minutes if each change searched every unit.
set -eu
. "$(dirname "$0")/helpers.sh"

echo '{"window_days": 30, "grace_days": 10, "outcomes": {"new": "accept"}}' > policy.json

{
  cat <<'END'
{"date":"2026-01-01","type":"order","order":"A","items":[{"sku":"hat","price":5,"quantity":100000}]}
{"date":"2026-01-02","type":"request","return":"R","order":"A","items":[{"sku":"hat","quantity":100000}],"early_refund":true}
{"date":"2026-01-03","type":"box","box":"X","return":"R","items":{"hat":100000}}
{"date":"2026-01-04","type":"change","return":"R","sku":"hat","exchange_for":"cap"}
END
  repeat 1000 '{"date":"2026-01-04","type":"change","return":"R","sku":"hat","unit":#}'
  echo '{"date":"2026-01-05","type":"inspection","box":"X","sku":"hat","grade":"new","quantity":100000}'
} | "$PROGRAM" policy.json --today 2026-01-05 > out
expect_count 99000 'replace with cap'
expect_count 99000 'charge again 5.00'
expect_count 1000 '5.00 of 5.00'

{
  repeat 50000 '{"date":"2026-01-01","type":"order","order":"A#","items":[{"sku":"hat","price":5}]}'
  repeat 50000 '{"date":"2026-01-02","type":"request","return":"R#","order":"A#","items":[{"sku":"hat"}]}'
  repeat 50000 '{"date":"2026-01-03","type":"change","return":"R#","sku":"hat","exchange_for":"cap"}'
} | "$PROGRAM" policy.json --today 2026-01-03 > out
expect_count 50000 'for cap, not handed over'
