import ./helpers { day }

test "each kind of line is read" {
  expect parse(
    `{"date":"2026-01-01","type":"order","order":"A","items":[{"sku":"hat","price":8.5}]}`
  ) == :order(Order { date: day(0), order: "A", items: [OrderItem { sku: "hat", price: 8.50 }] })
  expect parse(
    `{"date":"2026-01-02","type":"request","return":"R","order":"A","items":[{"sku":"hat"}]}`
  )
    == :request(Request {
      date: day(1),
      return_id: "R",
      order: "A",
      items: [RequestItem { sku: "hat" }],
    })

  expect parse(
    `{"type":"change","date":"2026-01-03","return":"R","sku":"hat","unit":2,"exchange_for":"cap"}`
  ) == :change(NewWish { date: day(2), return_id: "R", sku: "hat", unit: 2, exchange_for: "cap" })
  expect parse(`{"type":"change","date":"2026-01-03","return":"R","sku":"hat"}`)
    == :change(NewWish { date: day(2), return_id: "R", sku: "hat" })
  expect parse(`{"date":"2026-01-04","type":"scan","return":"R","scanned":"2026-01-03"}`)
    == :scan(Scan { date: day(3), return_id: "R", scanned: day(2) })
  expect parse(`{"date":"2026-01-05","type":"box","box":"B","items":{"hat":2}}`)
    == :box(Parcel { date: day(4), box: "B", items: Map.of_pairs([("hat", 2)]) })
  expect parse(`{"date":"2026-01-06","type":"inspection","box":"B","sku":"hat","grade":"new"}`)
    == :inspection(Inspection { date: day(5), box: "B", sku: "hat", grade: "new" })
  expect parse(`{"date":"2026-01-07","type":"match","box":"B","return":"R"}`)
    == :match(Match { date: day(6), box: "B", return_id: "R" })
  expect parse(`{"date":"2026-01-07","type":"release","box":"B"}`)
    == :release(Release { date: day(6), box: "B" })
}

test "a malformed line is refused" {
  line = each(
    `{"date":"2026-02-30","type":"scan","return":"R"}`,
    `{"date":"2026-01-01","type":"scan","return":""}`,
    `{"date":"2026-01-01","type":"scan","return":"R","scaned":"2026-01-01"}`,
    `{"date":"2026-01-01","type":"gift"}`,
    `{"date":"2026-01-01","type":"change","return":"R","sku":"hat","quantity":1}`,
    `{"date":"2026-01-01","type":"box","box":"B","items":{"hat":0}}`,
    `{"date":"2026-01-01","type":"box","box":"B","items":{"hat":1,"hat":2}}`,
    `{"date":"2026-01-01","type":"order","order":"A","items":[{"sku":"hat","price":-1}]}`,
    `{"date":"2026-01-01","type":"order","order":"A","items":[{"sku":"hat","price":1.999}]}`,
    `{"date":"2026-01-01","type":"policy","terms":{"grace_days":40}}`,
    `{"date":"2026-01-01","type":"policy","terms":{"window_days":1,"grace_days":1,"outcomes":{},"x":1}}`,
  )
  expect parse(line) fails json.Error { .. }
}

fn is_read(fields: Str) -> Bool {
  _ = parse(`{"date":"2026-01-01",` + fields + "}") catch _ { return false }
  true
}

// Each kind of line that counts goods, with the words SKU and COUNT to be replaced.
const counting_lines: List<Text> = [
  `"type":"order","order":"A","items":[{"sku":SKU,"price":1,"quantity":COUNT}]`,
  `"type":"request","return":"R","order":"A","items":[{"sku":SKU,"quantity":COUNT}]`,
  `"type":"box","box":"B","items":{SKU:COUNT}`,
  `"type":"inspection","box":"B","sku":SKU,"grade":"new","quantity":COUNT`,
]

test "goods are read just if they have a SKU, and there are 1 to 100,000" (sku: Text, number: Int) {
  count = each(number, 1, 100_000, 100_001)
  fields = each(counting_lines).replace("COUNT", "{count}").replace("SKU", json.quote(sku))
  expect is_read(fields) == (sku != "" and 1 <= count <= 100_000)
}

test "an event reads back as it was written" (event: Event) {
  expect parse(json.encode(event)) == event
}
