import ./helpers { day, later_policy, new_policy }

test "each kind of line is read" {
  expect parse(
    `{"date":"2026-01-01","type":"order","order":"A","items":[{"sku":"hat","price":8.5}]}`
  ) == :order(Order { date: day(0), order: "A", items: [OrderItem { sku: "hat", price: 8.50 }] })
  expect parse(
    `{"date":"2026-01-02","type":"request","return":"R","order":"A","items":[{"sku":"hat"}]}`
  )
    == :request(Request {
      date: day(1),
      return_id: "R",
      order: "A",
      items: [RequestItem { sku: "hat" }],
    })

  expect parse(
    `{"type":"change","date":"2026-01-03","return":"R","sku":"hat","unit":2,"exchange_for":"cap"}`
  ) == :change(NewWish { date: day(2), return_id: "R", sku: "hat", unit: 2, exchange_for: "cap" })
  expect parse(`{"type":"change","date":"2026-01-03","return":"R","sku":"hat"}`)
    == :change(NewWish { date: day(2), return_id: "R", sku: "hat" })
  expect parse(`{"date":"2026-01-04","type":"scan","return":"R","scanned":"2026-01-03"}`)
    == :scan(Scan { date: day(3), return_id: "R", scanned: day(2) })
  expect parse(`{"date":"2026-01-05","type":"box","box":"B","items":{"hat":2}}`)
    == :box(Parcel { date: day(4), box: "B", items: Map.of_pairs([("hat", 2)]) })
  expect parse(`{"date":"2026-01-06","type":"inspection","box":"B","sku":"hat","grade":"new"}`)
    == :inspection(Inspection { date: day(5), box: "B", sku: "hat", grade: "new" })
  expect parse("""
    \{"type":"policy","date":"2026-01-06","terms":\{"window_days":60,"grace_days":0,"hold_days":5,
     "outcomes":\{"new":"accept","worn":\{"refund_percent":50},"stained":"send_back"}}}
    """)
    == new_policy(5, Policy { ..later_policy(), hold_days: 5 })
  expect parse(`{"date":"2026-01-07","type":"match","box":"B","return":"R"}`)
    == :match(Match { date: day(6), box: "B", return_id: "R" })
  expect parse(`{"date":"2026-01-07","type":"release","box":"B"}`)
    == :release(Release { date: day(6), box: "B" })
}

test "a malformed line is refused" {
  line = each(
    `{"date":"2026-02-30","type":"scan","return":"R"}`,
    `{"date":"2026-01-01","type":"scan","return":""}`,
    `{"date":"2026-01-01","type":"scan","return":"R","scaned":"2026-01-01"}`,
    `{"date":"2026-01-01","type":"gift"}`,
    `{"date":"2026-01-01","type":"change","return":"R","sku":"hat","quantity":1}`,
    `{"date":"2026-01-01","type":"box","box":"B","items":{"hat":0}}`,
    `{"date":"2026-01-01","type":"box","box":"B","items":{"hat":1,"hat":2}}`,
    `{"date":"2026-01-01","type":"order","order":"A","items":[{"sku":"hat","price":-1}]}`,
    `{"date":"2026-01-01","type":"order","order":"A","items":[{"sku":"hat","price":1.999}]}`,
    `{"date":"2026-01-01","type":"policy","terms":{"grace_days":40}}`,
    `{"date":"2026-01-01","type":"policy","terms":{"window_days":1,"grace_days":1,"outcomes":{},"x":1}}`,
  )
  expect parse(line) fails json.Error { .. }
}

fn is_read(fields: Str) -> Bool {
  _ = parse(`{"date":"2026-01-01",` + fields + "}") catch _ { return false }
  true
}

// Each kind of line that counts goods, with the words SKU and COUNT to be replaced.
const counting_lines: List<Text> = [
  `"type":"order","order":"A","items":[{"sku":SKU,"price":1,"quantity":COUNT}]`,
  `"type":"request","return":"R","order":"A","items":[{"sku":SKU,"quantity":COUNT}]`,
  `"type":"box","box":"B","items":{SKU:COUNT}`,
  `"type":"inspection","box":"B","sku":SKU,"grade":"new","quantity":COUNT`,
]

test "goods are read just if they have a SKU, and there are 1 to 100,000" (sku: Text, number: Int) {
  count = each(number, 1, 100_000, 100_001)
  fields = each(counting_lines).replace("COUNT", "{count}").replace("SKU", json.quote(sku))
  chars = sku.char_list()
  is_name =
    not chars.is_empty() and not is_unseen(chars[0]) and not is_unseen(chars[chars.size - 1])
  expect is_read(fields) == (is_name and 1 <= count <= 100_000)
}

test "an event reads back as it was written" (event: Event) {
  expect parse(json.encode(event)) == event
}

// The offsets just inside each quotation mark that opens or closes a string.
fn ends_of_strings(source: Str) -> List<Int> {
  var ends = List<Int>(), at = 0
  while at < source.size {
    if source[at] == '"' {
      ends.push(if ends.size % 2 == 0 { at + 1 } else { at })
    }

    at += if source[at] == '\\' { 2 } else { 1 }
  }

  ends
}

// This reaches every field of every line, and through a policy line, every field of a policy.
test "no text in a line can have a stray character at either end" (event: Event) {
  line = json.encode(event)
  stray = each(" ", `\t`, `\u200e`)
  for at in ends_of_strings(line) {
    expect parse("{line[..at]}{stray}{line[at..]}") fails json.Error { .. }
  }
}

// White space, control characters and format characters, from Unicode 17's tables.
const unseen_ranges: List<(Int, Int)> = [
  (0x0, 0x20),
  (0x7f, 0xa0),
  (0xad, 0xad),
  (0x600, 0x605),
  (0x61c, 0x61c),
  (0x6dd, 0x6dd),
  (0x70f, 0x70f),
  (0x890, 0x891),
  (0x8e2, 0x8e2),
  (0x1680, 0x1680),
  (0x180e, 0x180e),
  (0x2000, 0x200f),
  (0x2028, 0x202f),
  (0x205f, 0x2064),
  (0x2066, 0x206f),
  (0x3000, 0x3000),
  (0xfeff, 0xfeff),
  (0xfff9, 0xfffb),
  (0x110bd, 0x110bd),
  (0x110cd, 0x110cd),
  (0x13430, 0x1343f),
  (0x1bca0, 0x1bca3),
  (0x1d173, 0x1d17a),
  (0xe0001, 0xe0001),
  (0xe0020, 0xe007f),
]

fn is_unseen(c: Char) -> Bool { unseen_ranges.any(((low, high)) => low <= Int(c) <= high) }

fn is_read_as_id(id: Str) -> Bool { is_read(`"type":"scan","return":` + json.quote(id)) }

fn expect_read_unless_unseen_at_an_end(c: Char) {
  for id in ["{c}R", "R{c}", "{c}"] { expect is_read_as_id(id) == not is_unseen(c) }
  expect is_read_as_id("R{c}1")
}

test "a name can have any character inside it, and at its ends any that's seen" (c: Char) {
  expect_read_unless_unseen_at_an_end(c)
}

test "each unseen character is refused at the end of a name, and its neighbors aren't" {
  for (low, high) in unseen_ranges {
    for code in max(low - 1, 0)..=high + 1 {
      expect_read_unless_unseen_at_an_end(Char.of(u32(code)) else panic("that's a character"))
    }
  }
}
