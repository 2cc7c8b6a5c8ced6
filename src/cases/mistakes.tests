// Worked cases of input that the command refuses, and of odd input that it takes.
import json
import server/scenarios { CommandResult, run_command }
import ../events { Event }
import ../helpers { box, holding_policy, inspection, order_of_hats, purchase, request, scan }
import ../main { lines_of, log_of, refusal, rows_of, with_tool }

test "bad input gives its line, and no report" with scenarios {
  with_tool(() => {
    command = "policy --today 2026-01-10"
    expect run_command(command, input: log_of([purchase()]))
      == refusal("line 2: order A is already in the log")
    expect run_command(command, input: log_of([scan(10, "R")]))
      == refusal("line 2: 2026-01-11 is after today, 2026-01-10")
    expect run_command(command, input: "\n" + `{"type":"scan","date":"2026-01-01"}`)
      == refusal(`line 2: "return": is needed`)
    expect run_command("bad empty") == refusal(`policy: "window_days": is needed`)
    expect run_command("policy empty --done 1")
      == refusal("--done is 1, but the instructions only go up to 0")
    expect run_command("policy x")
      == CommandResult { exit_code: 2, stderr: "returns: \"x\": no such file or folder\n" }
  })
}

test "a line that contradicts the log is refused, with the reason" with scenarios {
  (event, message): (Event, Text) = each(
    (scan(1, "R"), "dates can't go back, and the log has reached 2026-01-03"),
    (request(2, "R", "radio"), "return R is already in the log"),
    (box(2, "B", "R", "shirt"), "box B is already in the log"),
    (scan(2, "R", scanned: 3), "a scan can't be logged before it's made"),
    (inspection(2, "C", "shirt", "new"), "box C hasn't been received"),
    (inspection(2, "B", "shirt", "mint"), "the policy has no outcome for the grade mint"),
    (inspection(2, "B", "shirt", "new", 2), "box B has 1 of shirt left to inspect"),
  )
  log = log_of([request(1, "R", "shirt"), box(2, "B", "R", "shirt"), event])
  with_tool(() => {
    expect run_command("policy --today 2026-01-10", input: log) == refusal("line 4: {message}")
  })
}

test "an empty box's id can't be used again" with scenarios {
  log = """
    \{"date":"2026-01-01","type":"box","box":"X1","items":\{}}
    \{"date":"2026-01-01","type":"box","box":"X1","items":\{"hat":1}}
    """
  with_tool(() => {
    expect run_command("policy --today 2026-01-01", input: log)
      == refusal("line 2: box X1 is already in the log")
  })
}

test "a quantity above 100,000, or an empty SKU in a box, is refused with its line" with scenarios {
  (fields, message): (Text, Text) = each(
    (
      `"type":"order","order":"B","items":[{"sku":"hat","price":20,"quantity":4006381333931}]`,
      `"items[0].quantity": must be 1 to 100000`,
    ),
    (
      `"type":"request","return":"R","order":"A","items":[{"sku":"hat","quantity":100001}]`,
      `"items[0].quantity": must be 1 to 100000`,
    ),
    (`"type":"box","box":"B","items":{"hat":100001}`, `"items.*": must be 1 to 100000`),
    (
      `"type":"inspection","box":"B","sku":"hat","grade":"new","quantity":100001`,
      `"quantity": must be 1 to 100000`,
    ),
    (`"type":"box","box":"B","items":{"":1}`, `"items.*": its name can't be empty`),
  )
  log = log_of([]) + `{"date":"2026-01-01",` + fields + "}"
  with_tool(() => {
    expect run_command("policy --today 2026-01-10", input: log) == refusal("line 2: {message}")
  })
}

test "an unknown field is reported on the log's line alone" with scenarios {
  log = log_of([]) + `{"colour":"red","type":"order","date":"2026-01-01","order":"B","items":[]}`
  with_tool(() => {
    expect run_command("policy --today 2026-01-10", input: log)
      == refusal("line 2: the name at column 2 isn't allowed here")
  })
}

const padded =
  "can't begin or end with white space, a control character or an invisible format character"

test "a name with a stray character at either end is refused with its line" with scenarios {
  (fields, place): (Text, Text) = each(
    (`"type":"box","box":"X1","return":"R1","items":{"hat ":1}`, `"items.*": its name`),
    (`"type":"box","box":"X1","return":"R1","items":{"hat\u200e":1}`, `"items.*": its name`),
    (`"type":"scan","return":" R1"`, `"return":`),
    (`"type":"box","box":"X1\t","return":"R1","items":{"hat":1}`, `"box":`),
    (`"type":"change","return":"R1","sku":"hat","exchange_for":"cap\u00a0"`, `"exchange_for":`),
    (
      `"type":"order","order":"B","items":[{"sku":"hat","price":20,"category":"electronics "}]`,
      `"items[0].category":`,
    ),
    (
      `"type":"policy","terms":{"window_days":30,"grace_days":10,"outcomes":{"new ":"accept"}}`,
      `"terms.outcomes.*": its name`,
    ),
  )
  log = lines_of([order_of_hats("A", [20.00]), request(4, "R1", "hat")])
    + `{"date":"2026-01-09",`
    + fields
    + "}"
  with_tool(() => {
    expect run_command("holding --today 2026-01-10", input: log)
      == refusal("line 3: {place} {padded}")
  })
}

test "a policy file with a stray space in a grade is refused" with scenarios {
  with_tool(() => {
    scenarios.write_file("spaced", json.encode(holding_policy()).replace(`"new"`, `"new "`))
    expect run_command("spaced empty") == refusal(`policy: "outcomes.*": its name ` + padded)
  })
}

test "a name can have a space inside it, and a category can be empty" with scenarios {
  log = `{"date":"2026-01-01","type":"order","order":"A 1","items":[{"sku":"red hat","price":20,"category":""}]}`
  with_tool(() => {
    expect rows_of(run_command("holding --today 2026-01-10", input: log), "Units")
      == ["A 1/1 | red hat | kept | window ends 2026-01-31"]
  })
}

test "a damaged log is reported on or refused, and never crashes" (position: u16, new_byte: u8?)
    with scenarios {
  var log = log_of([
    request(1, "R", "shirt", 2),
    scan(3, "R", 2),
    box(4, "B", "R", "shirt"),
    inspection(5, "B", "shirt", "new"),
  ]).into_bytes()
  index = Int(position) % log.size
  if new_byte is some(byte) { log[index] = byte } else { log.truncate(index) }
  with_tool(() => {
    ran = run_command("policy --today 2026-12-31", input: log)
    expect ran.exit_code == if ran.stdout.is_empty() { 1 } else { 0 }
  })
}

test "wherever a line is damaged, a refusal names that line and no other" (position: u16)
    with scenarios {
  good = each(purchase(), request(1, "R", "shirt"), scan(3, "R", 2), box(4, "B", "R", "shirt"))
  var line = json.encode(good)
  line.insert(Int(position) % line.size, each("x", `"`, `"x":1,`))
  with_tool(() => {
    ran = run_command("policy --today 2026-12-31", input: "\n{line}")
    if ran.exit_code != 0 {
      expect ran.stderr.starts_with("returns: line 2: ") and ran.stderr.count("line ") == 1
    }
  })
}
