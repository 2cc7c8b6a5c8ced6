import time { Date }

// Tests count days from the start of 2026.
pub fn day(number: Int) -> Date {
  first = Date.of(2026, 1, 1) else panic("that's a date")
  first.plus_days(number) else panic("tests stay inside the calendar")
}
