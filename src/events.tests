import ./helpers { day }

test "each kind of line is read" {
  expect parse(
    `{"date":"2026-01-01","type":"order","order":"A","items":[{"sku":"hat","price":8.5}]}`
  ) == :order(Order { date: day(0), order: "A", items: [OrderItem { sku: "hat", price: 8.50 }] })
  expect parse(
    `{"date":"2026-01-02","type":"request","return":"R","order":"A","items":[{"sku":"hat"}]}`
  )
    == :request(Request {
      date: day(1),
      return_id: "R",
      order: "A",
      items: [RequestItem { sku: "hat" }],
    })

  expect parse(`{"date":"2026-01-04","type":"scan","return":"R","scanned":"2026-01-03"}`)
    == :scan(Scan { date: day(3), return_id: "R", scanned: day(2) })
  expect parse(`{"date":"2026-01-05","type":"box","box":"B","items":{"hat":2}}`)
    == :box(Parcel { date: day(4), box: "B", items: Map.of_pairs([("hat", 2)]) })
  expect parse(`{"date":"2026-01-06","type":"inspection","box":"B","sku":"hat","grade":"new"}`)
    == :inspection(Inspection { date: day(5), box: "B", sku: "hat", grade: "new" })
}

test "a malformed line is refused" {
  line = each(
    `{"date":"2026-02-30","type":"scan","return":"R"}`,
    `{"date":"2026-01-01","type":"scan","return":""}`,
    `{"date":"2026-01-01","type":"scan","return":"R","scaned":"2026-01-01"}`,
    `{"date":"2026-01-01","type":"gift"}`,
    `{"date":"2026-01-01","type":"box","box":"B","items":{"hat":0}}`,
    `{"date":"2026-01-01","type":"box","box":"B","items":{"hat":1,"hat":2}}`,
    `{"date":"2026-01-01","type":"order","order":"A","items":[{"sku":"hat","price":-1}]}`,
    `{"date":"2026-01-01","type":"order","order":"A","items":[{"sku":"hat","price":1.999}]}`,
  )
  expect parse(line) fails json.Error { .. }
}

test "an event reads back as it was written" (event: Event) {
  expect parse(json.encode(event)) == event
}
