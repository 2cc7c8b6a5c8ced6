#!/bin/sh
# Returns the largest quantity that a line can have. Most of the hats are replacements, and a late
# box is taken to hold those, until a scan shows that the originals were timely. Each hat is graded
# on its own line, which would take minutes if every grade searched the whole return.
set -eu
. "$(dirname "$0")/helpers.sh"

echo '{"window_days": 30, "grace_days": 10, "outcomes": {"new": "accept"}}' > policy.json

{
  cat <<'END'
{"date":"2026-01-01","type":"order","order":"A","items":[{"sku":"hat","price":5,"quantity":100000}]}
{"date":"2026-01-05","type":"request","return":"R1","order":"A","items":[{"sku":"hat","quantity":60000,"exchange_for":"hat"}]}
{"date":"2026-01-10","type":"box","box":"X1","return":"R1","items":{"hat":60000}}
{"date":"2026-01-10","type":"inspection","box":"X1","sku":"hat","grade":"new","quantity":60000}
{"date":"2026-01-12","type":"request","return":"R2","order":"A","items":[{"sku":"hat","quantity":100000}]}
{"date":"2026-02-15","type":"box","box":"X2","return":"R2","items":{"hat":60000}}
{"date":"2026-02-15","type":"scan","return":"R2","scanned":"2026-01-08"}
END
  repeat 60000 '{"date":"2026-02-15","type":"inspection","box":"X2","sku":"hat","grade":"new"}'
} | "$PROGRAM" policy.json --today 2026-02-15 > out

expect_count 40000 'refund 5.00'
expect_count 40000 'not in box X2'
expect_count 20000 'handed over late'
