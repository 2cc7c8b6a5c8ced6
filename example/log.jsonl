{"date":"2026-01-05","type":"order","order":"A","items":[{"sku":"shirt-m","price":20.00,"quantity":2},{"sku":"hat","price":12.50}]}
{"date":"2026-01-06","type":"order","order":"B","items":[{"sku":"radio","price":80.00,"category":"electronics"},{"sku":"boots-8","price":95.00}]}
{"date":"2026-01-10","type":"request","return":"R1","order":"B","items":[{"sku":"radio"}],"early_refund":true}
{"date":"2026-01-10","type":"request","return":"R2","order":"B","items":[{"sku":"boots-8","exchange_for":"boots-9"}]}
{"date":"2026-01-14","type":"box","box":"X1","return":"R1","items":{"brick":1}}
{"date":"2026-01-15","type":"box","box":"X2","return":"R2","items":{"boots-8":1}}
{"date":"2026-01-16","type":"inspection","box":"X2","sku":"boots-8","grade":"new"}
{"date":"2026-02-01","type":"request","return":"R3","order":"A","items":[{"sku":"shirt-m","quantity":2}]}
{"date":"2026-02-06","type":"scan","return":"R3","scanned":"2026-02-04"}
{"date":"2026-02-09","type":"request","return":"R4","order":"A","items":[{"sku":"hat"}]}
{"date":"2026-02-12","type":"request","return":"R5","order":"B","items":[{"sku":"boots-9"}]}
{"date":"2026-02-13","type":"scan","return":"R5"}
{"date":"2026-02-20","type":"box","box":"X3","return":"R3","items":{"shirt-m":1}}
{"date":"2026-02-21","type":"inspection","box":"X3","sku":"shirt-m","grade":"worn"}
