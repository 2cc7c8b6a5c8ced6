import ./helpers { day }

test "a policy is read from JSON" {
  policy = parse("""
    \{"window_days": 30, "category_window_days": \{"electronics": 14}, "grace_days": 10,
     "outcomes": \{"new": "accept", "worn": \{"refund_percent": 70}, "broken": "send_back"}}
    """)
  expect policy.window_days_for("electronics") == 14
  expect policy.window_days_for("books") == 30 and policy.window_days_for(none) == 30
  expect policy.outcomes.values() == [:accept, :refund_percent(70), :send_back]
}

test "a mistake in a policy is refused" {
  source = each(
    `{"window_days": -1, "grace_days": 10, "outcomes": {}}`,
    `{"window_days": 30, "grace_days": 10, "outcomes": {"worn": {"refund_percent": 101}}}`,
    `{"window_days": 30, "grace_days": 10, "outcomes": {"worn": "burn"}}`,
    `{"window_days": 30, "grace_days": 10, "outcomes": {}, "category_days": {}}`,
  )
  expect parse(source) fails json.Error { .. }
}

test "a hold is from 1 to 365 days" (number: Int) {
  days = each(number, 0, 1, 365, 366)
  source = `{"window_days": 30, "grace_days": 10, "outcomes": {}, "hold_days": ` + "{days}}"
  if 1 <= days <= 365 {
    expect parse(source).hold_days == days
  } else {
    expect parse(source) fails json.Error { .. }
  }
}

test "a window includes its first day and its last" {
  window = Window { opened: day(0), days: 30 }
  expect window.covers(day(0)) and not window.covers(day(-1))
  expect window.covers(day(30)) and not window.covers(day(31))
  expect window.last_day() == day(30)
}

test "a window can outlast the calendar" {
  window = Window { opened: day(0), days: Int.max_value() }
  expect window.covers(day(2_000_000)) and window.last_day() is none
}

test "the grace includes its last day, and can outlast the calendar" {
  window = Window { opened: day(0), days: 30 }
  expect not window.is_past_grace(10, day(40)) and window.is_past_grace(10, day(41))
  expect window.first_day_past_grace(10) == day(41)
  expect window.first_day_past_grace(Int.max_value()) is none
}

expect share(19.99, 100) == 19.99
expect share(19.99, 50) == 10.00
expect share(0.01, 49) == 0.00
expect share(Amount.units(Int.max_value()), 100).units == Int.max_value()
