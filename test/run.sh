#!/bin/sh
# Tests the output and exit codes of the built program, $PROGRAM. It runs in an empty folder.
set -eu
. "$(dirname "$0")/helpers.sh"

echo '{"window_days": 30, "grace_days": 10, "outcomes": {"new": "accept"}}' > policy.json
cat > log.jsonl <<'END'
{"date":"2026-01-01","type":"order","order":"A","items":[{"sku":"hat","price":8.50}]}
{"date":"2026-01-20","type":"request","return":"R","order":"A","items":[{"sku":"hat"}]}
{"date":"2026-01-31","type":"scan","return":"R"}
{"date":"2026-06-01","type":"box","box":"B","return":"R","items":{"hat":1}}
{"date":"2026-06-02","type":"inspection","box":"B","sku":"hat","grade":"new"}
END
expect_exit 0 "$PROGRAM" policy.json log.jsonl --today 2026-06-02
expect_text out '1  2026-06-02  A/1  refund 8.50  graded new'

expect_exit 1 "$PROGRAM" policy.json log.jsonl --today 2026-06-01
expect_text err 'line 5'

expect_exit 2 "$PROGRAM" missing
expect_text err 'no such file or folder'

example="$(dirname "$0")/../example"
report_to_full_disk() {
  "$PROGRAM" "$example/policy.json" "$example/log.jsonl" --today 2026-02-22 > /dev/full
}
expect_exit 3 report_to_full_disk
expect_text err 'the output is incomplete'

expect_exit 0 "$PROGRAM" --help
expect_text out usage
