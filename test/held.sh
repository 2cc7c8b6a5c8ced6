#!/bin/sh
# Holds 50,000 boxes that any of 50,000 returns could take, which would take minutes to report if
# each row searched every return. Does so again with late returns that the boxes' own labels' scans
# would reopen. Then matches the largest quantity that a line can have.
set -eu
. "$(dirname "$0")/helpers.sh"

echo '{"window_days": 30, "grace_days": 10, "hold_days": 14, "outcomes": {"new": "accept"}}' > policy.json

{
  repeat 50000 '{"date":"2026-01-01","type":"order","order":"A#","items":[{"sku":"hat","price":5}]}'
  repeat 50000 '{"date":"2026-01-02","type":"request","return":"R#","order":"A#","items":[{"sku":"hat"}]}'
  repeat 50000 '{"date":"2026-01-03","type":"box","box":"X#","items":{"hat":1}}'
  repeat 50000 '{"date":"2026-01-03","type":"inspection","box":"X#","sku":"hat","grade":"new"}'
  repeat 10000 '{"date":"2026-01-04","type":"match","box":"X#","return":"R#"}'
} > log.jsonl

"$PROGRAM" policy.json log.jsonl --today 2026-01-17 > out
expect_count 10000 'refund 5.00'
expect_count 40000 'could be R50000, R49999, R49998 and 39997 more'

"$PROGRAM" policy.json log.jsonl --today 2026-01-18 > out
expect_count 40000 'the hold ended'

{
  repeat 50000 '{"date":"2026-01-01","type":"order","order":"A#","items":[{"sku":"hat","price":5}]}'
  repeat 50000 '{"date":"2026-01-02","type":"request","return":"R#","order":"A#","items":[{"sku":"hat"}]}'
  repeat 50000 '{"date":"2026-01-30","type":"scan","return":"S#"}'
  repeat 50000 '{"date":"2026-02-02","type":"box","box":"X#","return":"R#","items":{"hat":1}}'
  repeat 50000 '{"date":"2026-02-02","type":"inspection","box":"X#","sku":"hat","grade":"new"}'
  repeat 50000 '{"date":"2026-02-03","type":"box","box":"Y#","return":"S#","items":{"hat":1}}'
  repeat 10000 '{"date":"2026-02-04","type":"match","box":"Y#","return":"R#"}'
} | "$PROGRAM" policy.json --today 2026-02-04 > out
expect_count 10000 'timely, in box Y'
expect_count 40000 'could be R50000, R49999, R49998 and 39997 more'

"$PROGRAM" policy.json --today 2026-01-05 > out <<'END'
{"date":"2026-01-01","type":"order","order":"A","items":[{"sku":"hat","price":5,"quantity":100000}]}
{"date":"2026-01-02","type":"request","return":"R","order":"A","items":[{"sku":"hat","quantity":100000}]}
{"date":"2026-01-03","type":"box","box":"X","items":{"hat":100000}}
{"date":"2026-01-04","type":"inspection","box":"X","sku":"hat","grade":"new","quantity":60000}
{"date":"2026-01-05","type":"match","box":"X","return":"R"}
END
expect_count 60000 'refund 5.00'
expect_count 40000 'timely, in box X'
