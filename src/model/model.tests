// A slow, plain model of what the store does, which the tests in this folder compare with the
// tracker. It shares no logic with the tracker: it searches whole lists, a day at a time.
import time
import ../events { Event, Inspection, NewWish, Order, Parcel, Request }
import ../helpers { day }
import ../policy { Policy }
import ../tracker { Decline, HeldGoods, Notice, Oddity }

pub type Place =
  | customer(how: Text)
  | expected(not_in_box: Text?)
  | written_off
  | warehouse(box: Text)
  | returned_late
  | reopened
  | finished

pub data Item {
  order: Text,
  number: Int,
  sku: Text,
  cents: Int,
  policy: Policy,
  days: Int,
  last_day: Int,
  place: Place = :customer("bought"),
  return_id: Text = "",
  turn: Int = 0,  // an item that was authorized earlier has a lower one
  wants: Text? = none,
  paid: Int = 0,
}

fn Item.tie_break(self) -> (Bool, Int, Int) { (@paid == 0, -@cents, @turn) }

// One physical thing in a box, and the item that it was taken for.
pub data Thing { box: Text, sku: Text, item: Int? }

// One physical thing that's being held.
pub data Stray { box: Text, label: Text, sku: Text, came: Int, last_day: Int, grade: Text? = none }

pub data Model {
  policy: Policy,
  former_grades: List<Text> = [],
  today: Int = 0,
  items: List<Item> = [],
  turns: Int = 0,
  known_returns: List<Text> = [],
  scans: List<(Text, Int)> = [],
  handovers: List<(Text, Int)> = [],
  uninspected: List<Thing> = [],
  held: List<Stray> = [],
  said: List<Text> = [],
  notices: List<Notice> = [],
}

fn Model.say(edit self, what: Str) { @said.push("{day(@today)} {what}") }

fn Model.notify(edit self, return_id: Str, about: Oddity) {
  @notices.push(Notice { date: day(@today), return_id, about })
}

fn Model.set_paid(edit self, at: Int, cents: Int, why: Str) {
  if cents != @items[at].paid { @say("{at} pay {cents - @items[at].paid}, {why}") }
  @items[at].paid = cents
}

pub fn Model.is_timely(self, at: Int) -> Bool {
  item = @items[at]
  @handovers.any(((id, on)) => id == item.return_id and 0 <= item.last_day - on <= item.days)
}

pub fn Model.next_day(edit self) {
  @today += 1
  for at in 0..@items.size { @write_off_if_overdue(at) }
  today = @today
  @send_back_held(stray => stray.last_day < today, "ran_out")
}

fn Model.send_back_held(edit self, is_due: fn(Stray) -> Bool, why: Str) {
  while @held.first_where(is_due) is some(found) {
    (box, sku) = copy (found.box, found.sku)
    count = @held.count(stray => stray.box == box and stray.sku == sku)
    @say("{box} {why} {count} {sku}, {found.label}")
    @held.retain(stray => stray.box != box or stray.sku != sku)
  }
}

fn Model.write_off_if_overdue(edit self, at: Int) {
  if @items[at].place is :expected(_)
      and @today > @items[at].last_day + @items[at].policy.grace_days {
    @items[at].place = :written_off
    @set_paid(at, 0, "never came")
  }
}

fn Model.positions(self) -> List<Int> { List.filled_by(@items.size, at => at) }

fn Model.order(edit self, order: Order) {
  for line in order.items {
    var days = @policy.window_days
    for category, its_days in @policy.category_window_days {
      if line.category == category { days = its_days }
    }

    for _ in 0..line.quantity {
      number = @items.count(item => item.order == order.order) + 1
      cents = line.price.units
      @items.push(Item {
        order: order.order,
        number,
        sku: line.sku,
        cents,
        policy: @policy,
        days,
        last_day: @today + days,
      })
    }
  }
}

table why_none_is_free(has_order: Bool, has_item: Bool, is_with_customer: Bool) -> Decline {
  false | _     | _     => :unknown_order
  _     | false | _     => :not_in_order
  _     | _     | false => :none_left
  _     | _     | _     => :window_closed
}

fn Model.request(edit self, request: Request) {
  @known_returns.push(request.return_id)
  named = request.items.filter(line => line.unit is not none)
  for line in named + request.items.filter(line => line.unit is none) {
    var taken = List<Int>()
    for done in 0..line.quantity {
      meant = @positions().filter(at => {
        item = @items[at]
        item.order == request.order
          and item.sku == line.sku
          and (line.unit else item.number) == item.number
      })

      held = meant.filter(at => @items[at].place is :customer(_) and not taken.has(at))
      free = held.filter(at => @today <= @items[at].last_day)
      chosen = free.min_by(at => (-@items[at].last_day, -@items[at].cents, at)) else {
        why = why_none_is_free(
          @items.any(item => item.order == request.order),
          not meant.is_empty(),
          not held.is_empty(),
        )
        @notify(request.return_id, :declined(line.sku, line.quantity - done, why))
        break
      }

      taken.push(chosen)
    }

    for chosen in taken.sorted_by(at => (-@items[at].last_day, at)) {
      @turns += 1
      @items[chosen] = Item {
        ..@items[chosen],
        place: :expected(none),
        return_id: request.return_id,
        turn: @turns,
        wants: line.exchange_for,
      }

      if request.early_refund and line.exchange_for is none {
        @set_paid(chosen, @items[chosen].cents, "early")
      }
    }
  }
}

fn Model.change(edit self, asked: NewWish) {
  var count = 0
  for edit item in @items {
    if item.place is :customer(_) | :finished { continue }
    if (item.return_id, item.sku, item.number)
        == (asked.return_id, asked.sku, asked.unit else item.number) {
      item.wants = asked.exchange_for
      count += 1
    }
  }

  if count == 0 { @notify(asked.return_id, :nothing_to_change(asked.sku)) }
}

fn Model.scan(edit self, return_id: Str, on: Int) {
  if not @known_returns.has(return_id) and not @handovers.any(((id, _)) => id == return_id) {
    @notify(return_id, :scan_without_request)
  }

  still_on = @items.filter(
    item => item.return_id == return_id and item.place is not :customer(_) | :finished
  )
  if still_on.any(item => on < item.last_day - item.days) {
    @notify(return_id, :scan_before_window(day(on)))
  }

  @scans.push((return_id, on))
  @hand_over(return_id, [on])
}

fn Model.hand_over(edit self, return_id: Str, days: [Int]) {
  for on in days { @handovers.push((return_id, on)) }
  for at in 0..@items.size {
    if @items[at].place is :returned_late and @is_timely(at) { @items[at].place = :reopened }
  }
}

fn Model.yet_to_come(self, label: Str, sku: Str) -> List<Int> {
  @positions().filter(at => {
    item = @items[at]
    item.return_id == label
      and item.sku == sku
      and item.place is :expected(_) | :written_off | :reopened
  })
}

// Which of these items comes first, in a short box or for a grade.
fn Model.likeliest(self, fitting: [Int]) -> Int? {
  timely = fitting.filter(at => @is_timely(at))
  if timely.is_empty() {
    fitting.min_by(at => (-@items[at].last_day, @items[at].tie_break()))
  } else {
    timely.min_by(at => @items[at].tie_break())
  }
}

fn Model.box(edit self, parcel: Parcel) {
  label = parcel.return_id else "no label"
  if @known_returns.has(label) { @handovers.push((label, @today)) }
  for sku, quantity in parcel.items {
    var extra = 0
    for _ in 0..quantity {
      found = @likeliest(@yet_to_come(label, sku))
      if found is some(at) { @items[at].place = :warehouse(parcel.box) } else { extra += 1 }
      @uninspected.push(Thing { box: parcel.box, sku, item: found })
    }

    if extra == 0 { continue }
    if @policy.hold_days is some(days) {
      @held.grow_by(extra, Stray {
        box: parcel.box,
        label,
        sku,
        came: @today,
        last_day: @today + days,
      })

      @say("{parcel.box} hold {extra} {sku}, {label}")
    } else {
      @say("{parcel.box} unmatched {extra} {sku}, {label}")
    }
  }

  @miss_the_rest(label, parcel.box)
}

fn Model.miss_the_rest(edit self, return_id: Str, box: Str) {
  for edit item in @items {
    if item.return_id == return_id and item.place is :expected(none) { item.place = :expected(box) }
  }
}

// Takes the held things one at a time. Those with grades are first in their box, as they were
// graded.
fn Model.match_box(edit self, box: Str, return_id: Str) {
  strays = @held.filter(stray => stray.box == box)
  scanned = @scans.filter(((id, on)) => id == strays[0].label and on <= strays[0].came)
  @hand_over(return_id, scanned.map(((_, on)) => on) + [strays[0].came])
  var graded = List<(Int, Text)>()
  for stray in strays {
    fitting = @yet_to_come(return_id, stray.sku)
      .filter(at => @items[at].last_day - @items[at].days <= stray.came)
    at = @likeliest(fitting) else continue
    @items[at].place = :warehouse(box)
    _ = @held.remove(@held.find(stray) else panic("it's there"))
    if stray.grade is none {
      _ = @uninspected.remove(
        @uninspected.find(Thing { box, sku: stray.sku, item: none }) else panic("it's there")
      )
    }

    if stray.grade is some(grade) and @items[at].policy.outcomes.has(grade) {
      graded.push((at, grade))
    } else {
      @uninspected.push(Thing { box, sku: stray.sku, item: at })
    }
  }

  @miss_the_rest(return_id, box)
  for (at, grade) in graded { @settle(@owner_at_inspection(at, box), grade) }
}

// Finds out by trying it.
fn Model.left_after_match(self, box: Str, return_id: Str) -> List<Stray> {
  var trial = copy self
  trial.match_box(box, return_id)
  trial.held
}

pub fn Model.held_goods(self) -> List<HeldGoods> {
  var rows = List<HeldGoods>()
  for stray in @held {
    if rows.any(row => row.box == stray.box and row.sku == stray.sku) { continue }
    quantity = count_like(@held, stray)
    takers = @known_returns.reversed()
      .filter(id => count_like(@left_after_match(stray.box, id), stray) < quantity)
    could_be = takers.filter(id => id == stray.label) + takers.filter(id => id != stray.label)
    rows.push(HeldGoods {
      box: stray.box,
      sku: stray.sku,
      quantity,
      last_day: day(stray.last_day),
      could_be,
    })
  }

  rows
}

fn count_like(strays: [Stray], like: Stray) -> Int {
  strays.count(stray => stray.box == like.box and stray.sku == like.sku)
}

// Goods that were taken for a late item are a timely one's, if one has yet to come.
fn Model.owner_at_inspection(edit self, first: Int, box: Str) -> Int {
  if @is_timely(first) { return first }
  taken_for = @items[first]
  timely = @yet_to_come(taken_for.return_id, taken_for.sku).filter(at => @is_timely(at))
  owner = @likeliest(timely) else return first
  @items[first].place = :expected(box)
  @write_off_if_overdue(first)
  owner
}

// Removes the thing in a box that the next grade goes to. Returns the item that it was taken for.
fn Model.next_to_grade(edit self, box: Str, sku: Str) -> Int? {
  here = @uninspected.filter(thing => thing.box == box and thing.sku == sku)
  next = Thing { box, sku, item: @likeliest(here.filter_map(thing => thing.item)) }
  @uninspected.remove(@uninspected.find(next) else panic("it's there")).item
}

fn Model.inspect_one(edit self, box: Str, sku: Str, grade: Str) {
  if @next_to_grade(box, sku) is some(at) { return @settle(@owner_at_inspection(at, box), grade) }
  edit stray = @held.first_where(each => each.box == box and each.sku == sku and each.grade is none)
    else return
  stray.grade = grade
}

fn Model.settle(edit self, at: Int, grade: Str) {
  item = @items[at]
  outcome = item.policy.outcomes[grade]
  why: Text = if @is_timely(at) { "graded {grade}" } else { "late" }
  if not @is_timely(at) or outcome is :send_back {
    @items[at].place = if @is_timely(at) { :customer(why) } else { :returned_late }
    @say("{at} send back {item.sku}, {why}")
    @set_paid(at, 0, why)
  } else if outcome is :accept and item.wants is some(wanted) {
    @items[at] = Item {
      ..item,
      sku: wanted,
      place: :customer("exchanged"),
      last_day: @today + item.days,
    }

    @say("{at} replace {wanted}, {why}")
    @set_paid(at, 0, why)
  } else {
    @items[at].place = :finished
    percent = if outcome is :refund_percent(share) { share } else { 100 }
    @set_paid(at, (item.cents * percent + 50) / 100, why)
  }
}

pub fn Model.record(edit self, event: Event) {
  were_late = @positions().filter(at => @items[at].place is :returned_late)
  match event {
    :order(order) => @order(order)
    :request(request) => @request(request)
    :change(asked) => @change(asked)
    :scan(seen) => @scan(seen.return_id, time.days_between(day(0), seen.scanned else seen.date))
    :box(parcel) => @box(parcel)
    :inspection(graded) => for _ in 0..graded.quantity {
      @inspect_one(graded.box, graded.sku, graded.grade)
    }
    :policy(new) => {
      @former_grades.extend(@policy.outcomes.keys())
      @policy = new.terms
    }
    :release(freed) => @send_back_held(stray => stray.box == freed.box, "released")
    :match(found) => @match_box(found.box, found.return_id)
  }

  // Whatever the line was, a new box is asked for just if one is needed once it's been dealt with.
  for at in were_late.sorted_by(each => @items[each].turn) {
    item = @items[at]
    if item.place is :reopened { @notify(item.return_id, :reopened(item.sku)) }
  }
}

fn Model.holds(self, box: Str) -> Bool { @held.any(stray => stray.box == box) }

// The generated logs have no other mistakes than these.
pub fn Model.refuses(self, event: Event) -> Bool {
  match event {
    :inspection(graded) => @lacks_grade(graded)
    :change(asked) => not @known_returns.has(asked.return_id)
    :release(freed) => not @holds(freed.box)
    :match(found) => not @holds(found.box) or @left_after_match(found.box, found.return_id) == @held
    else => false
  }
}

fn Model.lacks_grade(self, graded: Inspection) -> Bool {
  var trial = copy self
  for _ in 0..graded.quantity {
    is_known = match trial.next_to_grade(graded.box, graded.sku) {
      some(at) => @items[at].policy.outcomes.has(graded.grade)
      none => @policy.outcomes.has(graded.grade) or @former_grades.has(graded.grade)
    }

    if not is_known { return true }
  }

  false
}
