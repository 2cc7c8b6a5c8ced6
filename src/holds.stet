// The unmatched goods that the store is keeping, in case staff can tell whose they are.
import time { Date }
import ./ledger {
  HoldEnd, Ledger, UnitId, Unmatched, count_received, count_sent_back, sends_back_no_more,
}
import ./piles { Offer, Pile, Piles, Taken, give_out, has_grade_in, total_in }
import ./policy { HoldDays, last_day_number }

// A box's goods are held on the day that it came, and for so many days after. There's no grace.
pub data Period { came: Date, days: HoldDays }

// Returns none if the hold outlasts the calendar.
pub fn Period.last_day(self) -> Date? { @came.plus_days(@days) }

// The number of the day on which the goods go back, which is the one after the last.
pub spec fn Period.end(self) -> Int { @came.day_number() + @days + 1 }

pub data Hold { label: Text?, period: Period, piles: Piles = Map() }

// The day on which a box's goods go back, and its place in the order held.
type Ending = (Date, Size, Text)

pub type Holds {
  pub readonly by_box: Map<Text, Hold> = Map(),  // in the order held, even once they're empty
  endings: Heap<Ending> = Heap(),
}
  claim is_heap(@endings.items(), is_earlier)

  // Each ending is on the day after its hold's last, and no goods are held without one.
  claim every ending in @endings.items() {
    @by_box.get(ending.2) is some(hold) and ending.0.day_number() == hold.period.end()
  }
  claim every box, hold in @by_box {
    hold.is_open_ended()
      or hold.piles.is_empty()
      or any ending in @endings.items() { ending.2 == box }
  }

spec fn Hold.is_open_ended(self) -> Bool { @period.end() > last_day_number }

pub spec fn Holds.period(self, box: Text) -> Period? {
  if @by_box.get(box) is some(hold) { hold.period } else { none }
}

pub spec fn Holds.label(self, box: Text) -> Text? {
  if @by_box.get(box) is some(hold) { hold.label } else { none }
}

pub spec fn Holds.total(self, box: Text) -> Int {
  if @by_box.get(box) is some(hold) { total_in(hold.piles) } else { 0 }
}

pub spec fn Holds.has_grade(self, box: Text, sku: Text, grade: Text) -> Bool {
  @by_box.get(box) is some(hold) and has_grade_in(hold.piles, sku, grade)
}

// A box's items of one SKU that no unit has, since they're held or were sent back.
pub spec fn count_unmatched(ledger: Ledger, holds: Holds, box: Text, sku: Text) -> Int {
  holds.count(box, sku) + count_sent_back(ledger.instructions, box, sku)
}

// Whatever has left a hold has been sent back, and nothing else has.
pub spec fn are_still_unmatched(
  before: Ledger,
  holds_before: Holds,
  after: Ledger,
  holds_after: Holds,
) -> Bool {
  every box: Text {
    every sku: Text {
      count_unmatched(after, holds_after, box, sku)
        == count_unmatched(before, holds_before, box, sku)
    }
  }
}

// No hold has begun, or has other dates or another label, and none has gained goods.
pub spec fn holds_no_more(before: Holds, after: Holds) -> Bool {
  every box: Text {
    after.period(box) == before.period(box)
      and after.label(box) == before.label(box)
      and every sku: Text { after.count(box, sku) <= before.count(box, sku) }
  }
}

pub spec fn has_no_new_grades(before: Holds, after: Holds) -> Bool {
  every box: Text {
    every sku: Text {
      every grade: Text {
        if after.has_grade(box, sku, grade) { before.has_grade(box, sku, grade) }
      }
    }
  }
}

// The only grade that held goods have gained is this one.
pub spec fn has_only_gained(
  before: Holds,
  after: Holds,
  box: Text,
  sku: Text,
  grade: Text,
) -> Bool {
  every its_box: Text {
    every its_sku: Text {
      every its_grade: Text {
        if after.has_grade(its_box, its_sku, its_grade) {
          before.has_grade(its_box, its_sku, its_grade)
            or (its_box == box and its_sku == sku and its_grade == grade)
        }
      }
    }
  }
}

// Each hold that lasts to this date is as it was.
pub spec fn keeps_those_running(before: Holds, after: Holds, date: Date) -> Bool {
  every box, hold in before.by_box {
    hold.period.end() <= date.day_number()
      or (after.by_box.get(box) is some(now) and identical(now, hold))
  }
}

pub spec fn Holds.has_none_overdue(self, date: Date) -> Bool {
  every box: Text {
    if @period(box) is some(period) and period.end() <= date.day_number() {
      every sku: Text { @count(box, sku) == 0 }
    }
  }
}

pub fn Holds.new() -> Holds { Holds {} }

pub fn Holds.count(self, box: Text, sku: Text) -> Size {
  hold = @by_box.get(box) else return 0
  hold.piles.get(sku)?.quantity else 0
}

// Whether anything from this box will still be held on this date.
pub fn Holds.has_goods(self, box: Text, date: Date) -> Bool {
  claim result
    == (@period(box) is some(period)
      and date.day_number() < period.end()
      and any sku: Text { @count(box, sku) > 0 })

  hold = @by_box.get(box) else return false
  time.days_between(hold.period.came, date) <= hold.period.days
    and hold.piles.any((_, pile) => pile.quantity > 0)
}

pub fn Holds.add(edit self, edit ledger: Ledger, period: Period, take goods: Unmatched) {
  proved require goods.quantity >= 0
  proved require not @by_box.has(goods.box) or not @by_box[goods.box].piles.is_empty()

  claim ledger.units == old ledger.units
  claim @by_box.get(goods.box) is some(hold) and not hold.piles.is_empty()
  claim sends_back_no_more(old ledger.instructions, ledger.instructions)
  claim has_no_new_grades(old self, self)
  claim every box: Text {
    @period(box)
      == if box == goods.box { (old self).period(box) else period } else { (old self).period(box) }
  }

  claim every box: Text {
    @label(box)
      == if box == goods.box and not (old @by_box).has(box) {
        goods.return_id
      } else {
        (old self).label(box)
      }
  }

  claim every box: Text {
    every sku: Text {
      @count(box, sku) == (old self).count(box, sku) + goods.count(box, sku)
    }
  }

  if not @by_box.has(goods.box) {
    if period.came.plus_days(period.days + 1) is some(due) {
      @endings.push((due, @by_box.size, goods.box), is_earlier)
    }

    @by_box[goods.box] = Hold { label: goods.return_id, period }
  }

  @by_box[goods.box].piles.get_or_insert(goods.sku, Pile {}).quantity += goods.quantity
  ledger.hold(period.came, goods)
}

// Has held items keep a grade. Goods that were sent back keep none.
pub fn Holds.grade(edit self, box: Text, sku: Text, grade: Text, count: Int) {
  claim every its_box: Text {
    @period(its_box) == (old self).period(its_box)
      and @label(its_box) == (old self).label(its_box)
      and every its_sku: Text {
        @count(its_box, its_sku) == (old self).count(its_box, its_sku)
      }
  }

  claim has_only_gained(old self, self, box, sku, grade)

  edit hold = @by_box.get(box) else return
  edit pile = hold.piles.get(sku) else return
  for _ in 0..count { pile.grades.push_back(grade) }
}

// Gives a box's held goods to the units that a return expects.
pub fn Holds.give_to(
  edit self,
  edit ledger: Ledger,
  expected: [UnitId],
  offer: Offer,
  today: Date,
) -> List<Taken> {
  claim holds_no_more(old self, self) and has_no_new_grades(old self, self)

  // Each unit that comes in takes one item of its own SKU.
  claim every sku: Text {
    count_received(ledger.units, sku) + @count(offer.box, sku)
      == count_received(old ledger.units, sku) + (old self).count(offer.box, sku)
  }

  give_out(edit @by_box[offer.box].piles, edit ledger, expected, offer, today)
}

// The day on which the first hold ends, unless that's after this date.
pub fn Holds.first_end_by(self, date: Date) -> Date? {
  claim match result {
    some(due) => due.day_number() <= date.day_number() and @ends_first_by(date)
    none => @has_none_overdue(date)
  }

  (due, _, _) = try @endings.peek()
  if due.day_number() <= date.day_number() { due } else { none }
}

pub spec fn Holds.ends_first_by(self, date: Date) -> Bool {
  @endings.items().first() is some(ending) and ending.0.day_number() <= date.day_number()
}

// Sends back what's left of the hold that ends first.
pub fn Holds.end_first(edit self, edit ledger: Ledger) {
  claim ledger.units == old ledger.units
  claim are_still_unmatched(old ledger, old self, ledger, self)
  claim holds_no_more(old self, self) and has_no_new_grades(old self, self)
  claim every date: Date {
    if (old self).ends_first_by(date) { keeps_those_running(old self, self, date) }
  }

  (due, _, box) = copy @endings.peek() else panic("a hold has ended")
  @send_back(edit ledger, box, due, :ran_out)
  @endings.pop(is_earlier)
}

pub fn Holds.send_back(edit self, edit ledger: Ledger, box: Text, today: Date, why: HoldEnd) {
  claim ledger.units == old ledger.units
  claim are_still_unmatched(old ledger, old self, ledger, self)
  claim holds_no_more(old self, self) and has_no_new_grades(old self, self)
  claim @by_box.get(box) is some(hold) and hold.piles.is_empty()
  claim every other, was in old @by_box {
    other == box or (@by_box.get(other) is some(now) and identical(now, was))
  }

  piles = replace(edit @by_box[box].piles, Map())
  for sku, pile in piles {
    invariant every its_box: Text {
      every its_sku: Text {
        count_sent_back(ledger.instructions, its_box, its_sku)
          == count_sent_back(old ledger.instructions, its_box, its_sku)
            + if its_box != box or _rest.has(its_sku) { 0 } else { (old self).count(box, its_sku) }
      }
    }

    if pile.quantity == 0 { continue }
    goods = Unmatched { box, return_id: @by_box[box].label, sku, quantity: pile.quantity }
    ledger.send_back_held(today, goods, why)
  }
}

fn is_earlier(a: Ending, b: Ending) -> Bool { (a.0.day_number(), a.1) < (b.0.day_number(), b.1) }
