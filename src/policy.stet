// The store's policy: how long a customer has to return something, and what each condition earns.
import json { Json }
import time { Date }
import ./names { Trimmed }

pub type Days = Int where it >= 0
pub type HoldDays = Int where 1 <= it <= 365
pub type Percent = Int where 0 <= it <= 100
pub type Amount = Decimal(2)
pub type Money = Amount where it >= 0

// What a timely return earns, once it has been inspected.
pub type Outcome =
  | accept                   // what the customer asked for
  | refund_percent(Percent)  // this share of the price, whatever they asked for
  | send_back                // nothing, and the goods go back to them

pub data Policy {
  window_days: Days,
  category_window_days: Map<Trimmed, Days> = Map(),
  grace_days: Days,  // how long after a window closes the store still waits for the goods
  outcomes: Map<Trimmed, Outcome>,  // by inspection grade
  hold_days: HoldDays? = none,  // how long a box's unmatched goods are kept, if they are
}

pub Policy is Json

// The opening policy is 0, and each policy line in the log takes the next number.
pub type PolicyId = Size

// Refuses an unknown field, since a misspelled one would silently change what customers get.
pub fn parse(source: [u8]) -> Policy { json.decode_strict<Policy>(source) }

pub fn Policy.window_days_for(self, category: Text?) -> Days {
  claim result == @promised_days(category)

  name = category else return @window_days
  @category_window_days.get(name) else @window_days
}

// A category's own window applies whether it's shorter than the store's or longer.
pub spec fn Policy.promised_days(self, category: Text?) -> Int {
  if category is some(name) and @category_window_days.has(name) {
    @category_window_days[name]
  } else {
    @window_days
  }
}

// The time in which a return has to be handed over. It includes its first day and its last.
pub data Window { opened: Date, days: Days }

pub fn Window.covers(self, date: Date) -> Bool {
  claim result == (@opened.day_number() <= date.day_number() <= @opened.day_number() + @days)

  0 <= time.days_between(@opened, date) <= @days
}

pub fn Window.covers_any(self, dates: [Date]) -> Bool { dates.any(date => @covers(date)) }

// The earliest of these dates that isn't before the window opened.
pub fn Window.first_since_opening(self, dates: [Date]) -> Date? {
  claim @covers_any(dates) == (result is some(date) and @covers(date))

  var first: Date? = none
  for date in dates {
    invariant if first is some(found) { @had_opened_by(found) }

    if first is some(earlier) and earlier.day_number() <= date.day_number() { continue }
    if @had_opened_by(date) { first = date }
  }

  first
}

pub fn Window.had_opened_by(self, date: Date) -> Bool { @opened.day_number() <= date.day_number() }

// Returns none if the window outlasts the calendar.
pub fn Window.last_day(self) -> Date? { @opened.plus_days(@days) }

// The number of the window's last day.
pub spec fn Window.closing_day(self) -> Int { @opened.day_number() + @days }

// This is 0 on the window's last day, and negative before it.
pub fn Window.days_since_closing(self, date: Date) -> Int {
  time.days_between(@opened, date) - @days
}

// Whether the grace after the window has run out too.
pub fn Window.is_past_grace(self, grace: Days, date: Date) -> Bool {
  claim result == (date.day_number() > @opened.day_number() + @days + grace)

  elapsed = time.days_between(@opened, date)
  elapsed > @days and elapsed - @days > grace
}

// The number of the first day past the grace.
pub spec fn Window.deadline(self, grace: Days) -> Int { @opened.day_number() + @days + grace + 1 }

pub const last_day_number = 2_932_896  // 9999-12-31, where the calendar ends

// Returns none if that's beyond the calendar.
pub fn Window.first_day_past_grace(self, grace: Days) -> Date? {
  claim match result {
    some(first) => first.day_number() == @deadline(grace)
    none => @deadline(grace) > last_day_number
  }

  (try (try @last_day()).plus_days(grace)).plus_days(1)
}

// Half a cent is rounded up, in the customer's favor.
pub fn share(price: Money, percent: Percent) -> Money {
  claim result.units == (price.units * percent + 50) / 100
  claim result <= price

  price.mul_div(percent, 100, :half_up) else panic("a share is no more than the price")
}
