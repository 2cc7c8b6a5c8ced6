// Compares the tracker with a slow, plain model of the store's rules, on logs of a small, busy
// store. The model shares no logic with the tracker: it searches whole lists, a day at a time.
import random
import time
import ./events {
  Event, Inspection, NewWish, Order, OrderItem, Parcel, Quantity, Request, RequestItem,
}
import ./helpers {
  box, change, day, inspection, match_box, new_policy, release, request, request_for, scan,
  holding_policy, store_policy,
}
import ./ledger { Instruction, Unmatched }
import ./names { Name, Trimmed }
import ./policy { Amount, Days, Outcome, Policy }
import ./tracker { Decline, HeldGoods, Notice, Oddity, Tracker }
import ./units { Reason, Unit }

type Place =
  | customer(how: Text)
  | expected(not_in_box: Text?)
  | written_off
  | warehouse(box: Text)
  | returned_late
  | reopened
  | finished

data Item {
  order: Text,
  number: Int,
  sku: Text,
  cents: Int,
  policy: Policy,
  days: Int,
  last_day: Int,
  place: Place = :customer("bought"),
  return_id: Text = "",
  turn: Int = 0,  // an item that was authorized earlier has a lower one
  wants: Text? = none,
  paid: Int = 0,
}

fn Item.tie_break(self) -> (Bool, Int, Int) { (@paid == 0, -@cents, @turn) }

// One physical thing in a box, and the item that it was taken for.
data Thing { box: Text, sku: Text, item: Int? }

// One physical thing that's being held.
data Stray { box: Text, label: Text, sku: Text, came: Int, last_day: Int, grade: Text? = none }

data Model {
  policy: Policy,
  former_grades: List<Text> = [],
  today: Int = 0,
  items: List<Item> = [],
  turns: Int = 0,
  known_returns: List<Text> = [],
  scans: List<(Text, Int)> = [],
  handovers: List<(Text, Int)> = [],
  uninspected: List<Thing> = [],
  held: List<Stray> = [],
  said: List<Text> = [],
  notices: List<Notice> = [],
}

fn Model.say(edit self, what: Str) { @said.push("{day(@today)} {what}") }

fn Model.notify(edit self, return_id: Str, about: Oddity) {
  @notices.push(Notice { date: day(@today), return_id, about })
}

fn Model.set_paid(edit self, at: Int, cents: Int, why: Str) {
  if cents != @items[at].paid { @say("{at} pay {cents - @items[at].paid}, {why}") }
  @items[at].paid = cents
}

fn Model.is_timely(self, at: Int) -> Bool {
  item = @items[at]
  @handovers.any(((id, on)) => id == item.return_id and 0 <= item.last_day - on <= item.days)
}

fn Model.next_day(edit self) {
  @today += 1
  for at in 0..@items.size { @write_off_if_overdue(at) }
  today = @today
  @send_back_held(stray => stray.last_day < today, "ran_out")
}

fn Model.send_back_held(edit self, is_due: fn(Stray) -> Bool, why: Str) {
  while @held.first_where(is_due) is some(found) {
    (box, sku) = copy (found.box, found.sku)
    count = @held.count(stray => stray.box == box and stray.sku == sku)
    @say("{box} {why} {count} {sku}, {found.label}")
    @held.retain(stray => stray.box != box or stray.sku != sku)
  }
}

fn Model.write_off_if_overdue(edit self, at: Int) {
  if @items[at].place is :expected(_)
      and @today > @items[at].last_day + @items[at].policy.grace_days {
    @items[at].place = :written_off
    @set_paid(at, 0, "never came")
  }
}

fn Model.positions(self) -> List<Int> { List.filled_by(@items.size, at => at) }

fn Model.order(edit self, order: Order) {
  for line in order.items {
    var days = @policy.window_days
    for category, its_days in @policy.category_window_days {
      if line.category == category { days = its_days }
    }

    for _ in 0..line.quantity {
      number = @items.count(item => item.order == order.order) + 1
      cents = line.price.units
      @items.push(Item {
        order: order.order,
        number,
        sku: line.sku,
        cents,
        policy: @policy,
        days,
        last_day: @today + days,
      })
    }
  }
}

table why_none_is_free(has_order: Bool, has_item: Bool, is_with_customer: Bool) -> Decline {
  false | _     | _     => :unknown_order
  _     | false | _     => :not_in_order
  _     | _     | false => :none_left
  _     | _     | _     => :window_closed
}

fn Model.request(edit self, request: Request) {
  @known_returns.push(request.return_id)
  named = request.items.filter(line => line.unit is not none)
  for line in named + request.items.filter(line => line.unit is none) {
    var taken = List<Int>()
    for done in 0..line.quantity {
      meant = @positions().filter(at => {
        item = @items[at]
        item.order == request.order
          and item.sku == line.sku
          and (line.unit else item.number) == item.number
      })

      held = meant.filter(at => @items[at].place is :customer(_) and not taken.has(at))
      free = held.filter(at => @today <= @items[at].last_day)
      chosen = free.min_by(at => (-@items[at].last_day, -@items[at].cents, at)) else {
        why = why_none_is_free(
          @items.any(item => item.order == request.order),
          not meant.is_empty(),
          not held.is_empty(),
        )
        @notify(request.return_id, :declined(line.sku, line.quantity - done, why))
        break
      }

      taken.push(chosen)
    }

    for chosen in taken.sorted_by(at => (-@items[at].last_day, at)) {
      @turns += 1
      @items[chosen] = Item {
        ..@items[chosen],
        place: :expected(none),
        return_id: request.return_id,
        turn: @turns,
        wants: line.exchange_for,
      }

      if request.early_refund and line.exchange_for is none {
        @set_paid(chosen, @items[chosen].cents, "early")
      }
    }
  }
}

fn Model.change(edit self, asked: NewWish) {
  var count = 0
  for edit item in @items {
    if item.place is :customer(_) | :finished { continue }
    if (item.return_id, item.sku, item.number)
        == (asked.return_id, asked.sku, asked.unit else item.number) {
      item.wants = asked.exchange_for
      count += 1
    }
  }

  if count == 0 { @notify(asked.return_id, :nothing_to_change(asked.sku)) }
}

fn Model.scan(edit self, return_id: Str, on: Int) {
  if not @known_returns.has(return_id) and not @handovers.any(((id, _)) => id == return_id) {
    @notify(return_id, :scan_without_request)
  }

  still_on = @items.filter(
    item => item.return_id == return_id and item.place is not :customer(_) | :finished
  )
  if still_on.any(item => on < item.last_day - item.days) {
    @notify(return_id, :scan_before_window(day(on)))
  }

  @scans.push((return_id, on))
  @hand_over(return_id, [on])
}

fn Model.hand_over(edit self, return_id: Str, days: [Int]) {
  for on in days { @handovers.push((return_id, on)) }
  for at in 0..@items.size {
    if @items[at].place is :returned_late and @is_timely(at) { @items[at].place = :reopened }
  }
}

fn Model.yet_to_come(self, label: Str, sku: Str) -> List<Int> {
  @positions().filter(at => {
    item = @items[at]
    item.return_id == label
      and item.sku == sku
      and item.place is :expected(_) | :written_off | :reopened
  })
}

// Which of these items comes first, in a short box or for a grade.
fn Model.likeliest(self, fitting: [Int]) -> Int? {
  timely = fitting.filter(at => @is_timely(at))
  if timely.is_empty() {
    fitting.min_by(at => (-@items[at].last_day, @items[at].tie_break()))
  } else {
    timely.min_by(at => @items[at].tie_break())
  }
}

fn Model.box(edit self, parcel: Parcel) {
  label = parcel.return_id else "no label"
  if @known_returns.has(label) { @handovers.push((label, @today)) }
  for sku, quantity in parcel.items {
    var extra = 0
    for _ in 0..quantity {
      found = @likeliest(@yet_to_come(label, sku))
      if found is some(at) { @items[at].place = :warehouse(parcel.box) } else { extra += 1 }
      @uninspected.push(Thing { box: parcel.box, sku, item: found })
    }

    if extra == 0 { continue }
    if @policy.hold_days is some(days) {
      @held.grow_by(extra, Stray {
        box: parcel.box,
        label,
        sku,
        came: @today,
        last_day: @today + days,
      })

      @say("{parcel.box} hold {extra} {sku}, {label}")
    } else {
      @say("{parcel.box} unmatched {extra} {sku}, {label}")
    }
  }

  @miss_the_rest(label, parcel.box)
}

fn Model.miss_the_rest(edit self, return_id: Str, box: Str) {
  for edit item in @items {
    if item.return_id == return_id and item.place is :expected(none) { item.place = :expected(box) }
  }
}

// Takes the held things one at a time. Those with grades are first in their box, as they were
// graded.
fn Model.match_box(edit self, box: Str, return_id: Str) {
  strays = @held.filter(stray => stray.box == box)
  scanned = @scans.filter(((id, on)) => id == strays[0].label and on <= strays[0].came)
  @hand_over(return_id, scanned.map(((_, on)) => on) + [strays[0].came])
  var graded = List<(Int, Text)>()
  for stray in strays {
    fitting = @yet_to_come(return_id, stray.sku)
      .filter(at => @items[at].last_day - @items[at].days <= stray.came)
    at = @likeliest(fitting) else continue
    @items[at].place = :warehouse(box)
    _ = @held.remove(@held.find(stray) else panic("it's there"))
    if stray.grade is none {
      _ = @uninspected.remove(
        @uninspected.find(Thing { box, sku: stray.sku, item: none }) else panic("it's there")
      )
    }

    if stray.grade is some(grade) and @items[at].policy.outcomes.has(grade) {
      graded.push((at, grade))
    } else {
      @uninspected.push(Thing { box, sku: stray.sku, item: at })
    }
  }

  @miss_the_rest(return_id, box)
  for (at, grade) in graded { @settle(@owner_at_inspection(at, box), grade) }
}

// Finds out by trying it.
fn Model.left_after_match(self, box: Str, return_id: Str) -> List<Stray> {
  var trial = copy self
  trial.match_box(box, return_id)
  trial.held
}

fn Model.held_goods(self) -> List<HeldGoods> {
  var rows = List<HeldGoods>()
  for stray in @held {
    if rows.any(row => row.box == stray.box and row.sku == stray.sku) { continue }
    quantity = count_like(@held, stray)
    takers = @known_returns.reversed()
      .filter(id => count_like(@left_after_match(stray.box, id), stray) < quantity)
    could_be = takers.filter(id => id == stray.label) + takers.filter(id => id != stray.label)
    rows.push(HeldGoods {
      box: stray.box,
      sku: stray.sku,
      quantity,
      last_day: day(stray.last_day),
      could_be,
    })
  }

  rows
}

fn count_like(strays: [Stray], like: Stray) -> Int {
  strays.count(stray => stray.box == like.box and stray.sku == like.sku)
}

// Goods that were taken for a late item are a timely one's, if one has yet to come.
fn Model.owner_at_inspection(edit self, first: Int, box: Str) -> Int {
  if @is_timely(first) { return first }
  taken_for = @items[first]
  timely = @yet_to_come(taken_for.return_id, taken_for.sku).filter(at => @is_timely(at))
  owner = @likeliest(timely) else return first
  @items[first].place = :expected(box)
  @write_off_if_overdue(first)
  owner
}

// Removes the thing in a box that the next grade goes to. Returns the item that it was taken for.
fn Model.next_to_grade(edit self, box: Str, sku: Str) -> Int? {
  here = @uninspected.filter(thing => thing.box == box and thing.sku == sku)
  next = Thing { box, sku, item: @likeliest(here.filter_map(thing => thing.item)) }
  @uninspected.remove(@uninspected.find(next) else panic("it's there")).item
}

fn Model.inspect_one(edit self, box: Str, sku: Str, grade: Str) {
  if @next_to_grade(box, sku) is some(at) { return @settle(@owner_at_inspection(at, box), grade) }
  edit stray = @held.first_where(each => each.box == box and each.sku == sku and each.grade is none)
    else return
  stray.grade = grade
}

fn Model.settle(edit self, at: Int, grade: Str) {
  item = @items[at]
  outcome = item.policy.outcomes[grade]
  why: Text = if @is_timely(at) { "graded {grade}" } else { "late" }
  if not @is_timely(at) or outcome is :send_back {
    @items[at].place = if @is_timely(at) { :customer(why) } else { :returned_late }
    @say("{at} send back {item.sku}, {why}")
    @set_paid(at, 0, why)
  } else if outcome is :accept and item.wants is some(wanted) {
    @items[at] = Item {
      ..item,
      sku: wanted,
      place: :customer("exchanged"),
      last_day: @today + item.days,
    }

    @say("{at} replace {wanted}, {why}")
    @set_paid(at, 0, why)
  } else {
    @items[at].place = :finished
    percent = if outcome is :refund_percent(share) { share } else { 100 }
    @set_paid(at, (item.cents * percent + 50) / 100, why)
  }
}

fn Model.record(edit self, event: Event) {
  were_late = @positions().filter(at => @items[at].place is :returned_late)
  match event {
    :order(order) => @order(order)
    :request(request) => @request(request)
    :change(asked) => @change(asked)
    :scan(seen) => @scan(seen.return_id, time.days_between(day(0), seen.scanned else seen.date))
    :box(parcel) => @box(parcel)
    :inspection(graded) => for _ in 0..graded.quantity {
      @inspect_one(graded.box, graded.sku, graded.grade)
    }
    :policy(new) => {
      @former_grades.extend(@policy.outcomes.keys())
      @policy = new.terms
    }
    :release(freed) => @send_back_held(stray => stray.box == freed.box, "released")
    :match(found) => @match_box(found.box, found.return_id)
  }

  // Whatever the line was, a new box is asked for just if one is needed once it's been dealt with.
  for at in were_late.sorted_by(each => @items[each].turn) {
    item = @items[at]
    if item.place is :reopened { @notify(item.return_id, :reopened(item.sku)) }
  }
}

fn Model.holds(self, box: Str) -> Bool { @held.any(stray => stray.box == box) }

// The generated logs have no other mistakes than these.
fn Model.refuses(self, event: Event) -> Bool {
  match event {
    :inspection(graded) => @lacks_grade(graded)
    :change(asked) => not @known_returns.has(asked.return_id)
    :release(freed) => not @holds(freed.box)
    :match(found) => not @holds(found.box) or @left_after_match(found.box, found.return_id) == @held
    else => false
  }
}

fn Model.lacks_grade(self, graded: Inspection) -> Bool {
  var trial = copy self
  for _ in 0..graded.quantity {
    is_known = match trial.next_to_grade(graded.box, graded.sku) {
      some(at) => @items[at].policy.outcomes.has(graded.grade)
      none => @policy.outcomes.has(graded.grade) or @former_grades.has(graded.grade)
    }

    if not is_known { return true }
  }

  false
}

fn pick(edit rng: random.Rng, words: [Str]) -> Text { words[rng.below(words.size)] }
fn any_sku(edit rng: random.Rng) -> Text { pick(edit rng, ["shirt", "hat"]) }
fn any_quantity(edit rng: random.Rng) -> Quantity { 1 + rng.below(2) }

// Mostly short enough to run out during a log.
fn any_days(edit rng: random.Rng) -> Days {
  match rng.below(8) {
    0 => 0
    1 => rng.below(400)
    else => rng.below(50)
  }
}

fn any_quiet_days(edit rng: random.Rng) -> Int {
  if rng.below(8) == 0 { rng.below(25) } else { rng.below(2) }
}

fn any_outcome(edit rng: random.Rng) -> Outcome {
  match rng.below(8) {
    0 => :refund_percent(100 * rng.below(2))
    1..=2 => :refund_percent(rng.below(101))
    3..=4 => :send_back
    else => :accept
  }
}

const grades: List<Text> = ["new", "worn", "broken", "stained"]

fn any_policy(edit rng: random.Rng) -> Policy {
  var outcomes = Map<Trimmed, Outcome>(), category_window_days = Map<Trimmed, Days>()
  for grade in grades { outcomes[grade] = any_outcome(edit rng) }
  for category in ["electronics", "clothes"] {
    if rng.below(3) > 0 { category_window_days[category] = any_days(edit rng) }
  }

  Policy {
    window_days: any_days(edit rng),
    category_window_days,
    grace_days: any_days(edit rng),
    outcomes,
    hold_days: if rng.below(3) == 0 { none } else { 1 + rng.below(30) },
  }
}

// Mostly names something recent, so that returns get a long way, but sometimes one that's unknown.
fn recent(edit rng: random.Rng, prefix: Str, count: Int) -> Text {
  number = if rng.below(5) == 0 { rng.below(count + 1) } else { count - 1 - rng.below(2) }
  "{prefix}{number}"
}

fn any_order_item(edit rng: random.Rng) -> OrderItem {
  OrderItem {
    sku: any_sku(edit rng),
    price: Amount.units(if rng.below(5) == 0 { rng.below(2) } else { 1 + rng.below(3000) }),
    quantity: any_quantity(edit rng),
    category: if rng.below(5) == 0 { none } else { pick(edit rng, ["electronics", "clothes"]) },
  }
}

fn any_request_item(edit rng: random.Rng) -> RequestItem {
  RequestItem {
    sku: any_sku(edit rng),
    quantity: any_quantity(edit rng),
    unit: if rng.below(5) == 0 { 1 + rng.below(3) } else { none },
    exchange_for: if rng.below(2) == 0 { any_sku(edit rng) } else { none },
  }
}

// Sometimes names a box that has nothing held, or that never came.
fn Model.any_held_box(self, edit rng: random.Rng, step: Int) -> Text {
  if rng.below(6) == 0 { "B{step - rng.below(15)}" } else { @held[rng.below(@held.size)].box }
}

// Mostly names an item by the last return that it was on, though it may have been settled since.
fn Model.any_change(self, edit rng: random.Rng) -> Event {
  unit: Int? = if rng.below(3) == 0 { rng.below(4) } else { none }
  wanted: Name? = if rng.below(3) == 0 { none } else { any_sku(edit rng) }
  requested = @items.filter(item => item.return_id != "")
  if requested.is_empty() or rng.below(4) == 0 {
    return_id = recent(edit rng, "R", @known_returns.size)
    return change(@today, return_id, any_sku(edit rng), wanted, unit)
  }

  item = requested[rng.below(requested.size)]
  change(@today, item.return_id, item.sku, wanted, unit)
}

fn Model.any_event(self, edit rng: random.Rng, step: Int) -> Event {
  date = day(@today)
  orders = @items.count(item => item.number == 1)
  returns = @known_returns.size
  if rng.below(25) == 0 {
    var policy = any_policy(edit rng)
    policy.outcomes.swap_remove(grades[rng.below(grades.size)])
    return new_policy(@today, policy)
  }

  if not @held.is_empty() and rng.below(20) == 0 {
    return release(@today, @any_held_box(edit rng, step))
  }

  if not @held.is_empty() and rng.below(6) == 0 {
    return match_box(@today, @any_held_box(edit rng, step), recent(edit rng, "R", returns))
  }

  if rng.below(9) == 0 { return @any_change(edit rng) }

  match rng.below(12) {
    0 => :order(Order {
      date,
      order: "A{orders}",
      items: List.filled_by(2, _ => any_order_item(edit rng)),
    })
    1..=2 if @items.last_where(item => item.place is :customer(_)) is some(item) => {
      early_refund = rng.below(2) == 0
      wanted = RequestItem { ..any_request_item(edit rng), sku: item.sku }
      request_for(@today, "R{returns}", [wanted], item.order, early_refund)
    }
    1..=3 => {
      order = recent(edit rng, "A", orders)
      early_refund = rng.below(2) == 0
      items = List.filled_by(1 + rng.below(2), _ => any_request_item(edit rng))
      request_for(@today, "R{returns}", items, order, early_refund)
    }
    4 if @items.last_where(item => item.place is :returned_late) is some(item) =>
      scan(@today, item.return_id, scanned: item.last_day + rng.below(2))
    4..=5 => scan(@today, recent(edit rng, "R", returns), scanned: @today - rng.below(20))
    6..=9 if not @uninspected.is_empty() => {
      thing = @uninspected[rng.below(@uninspected.size)]
      alike = @uninspected.count(other => other.box == thing.box and other.sku == thing.sku)
      grade = pick(edit rng, ["new", "new", "new", "worn", "broken", "stained"])
      inspection(@today, thing.box, thing.sku, grade, 1 + rng.below(alike))
    }
    6..=9 if @items.last_where(item => item.place is :expected(_)) is some(item) =>
      box(@today, "B{step}", item.return_id, item.sku)
    10
      if rng.below(3) == 0
        and @items.last_where(item => item.place is :written_off) is some(item) =>
          box(@today, "B{step}", item.return_id, item.sku)
    else => {
      var items = Map<Name, Quantity>()
      for _ in 0..rng.below(4) { items.put(any_sku(edit rng), any_quantity(edit rng)) }
      label: Text? = if rng.below(9) == 0 { none } else { recent(edit rng, "R", returns) }
      :box(Parcel { date, box: "B{step}", return_id: label, items })
    }
  }
}

fn reason_in_model_words(reason: Reason) -> Text {
  match reason {
    :early => "early"
    :graded(grade) => "graded {grade}"
    :late => "late"
    :never_came => "never came"
  }
}

fn in_model_words(instruction: Instruction) -> Text {
  what = match instruction.task {
    :for_unit(id, action) => {
      (deed, why) = match action {
        :refund(amount, reason) => ("pay {amount.units}", reason)
        :charge_again(amount, reason) => ("pay {-amount.units}", reason)
        :replace(sku, reason) => ("replace {sku}", reason)
        :send_back(sku, reason) => ("send back {sku}", reason)
      }

      "{id} {deed}, {reason_in_model_words(why)}"
    }
    :send_back_unmatched(goods) => goods_in_model_words("unmatched", goods)
    :hold(goods) => goods_in_model_words("hold", goods)
    :send_back_held(goods, why) => goods_in_model_words(why.name, goods)
  }

  "{instruction.date} {what}"
}

fn goods_in_model_words(verb: Str, goods: Unmatched) -> Text {
  label = goods.return_id else "no label"
  "{goods.box} {verb} {goods.quantity} {goods.sku}, {label}"
}

fn place_of(unit: Unit) -> Place {
  match unit.state {
    :kept => :customer("bought")
    :replaced => :customer("exchanged")
    :rejected(grade) => :customer("graded {grade}")
    :refunded(_) => :finished
    :returning(current) => match current.stage {
      :awaited => :expected(none)
      :missing(name) => :expected(name)
      :never_came => :written_off
      :received(name) => :warehouse(name)
      :sent_back_late => :returned_late
      :reopened => :reopened
    }
  }
}

fn Model.expect_same(self, at: Int, unit: Unit) {
  item = @items[at]
  expect (unit.order, unit.number, unit.sku, place_of(unit))
    == (item.order, item.number, item.sku, item.place)
  expect unit.price.units == item.cents and unit.refunded().units == item.paid
  expect unit.window.last_day() == day(item.last_day)
  if unit.state is :returning(current) {
    expect current.id == item.return_id and unit.is_timely() == @is_timely(at)
    expect unit.wanted_sku() == item.wants
  }
}

fn Model.expect_agreement(self, tracker: Tracker) {
  expect tracker.ledger.instructions.map(in_model_words) == @said
  expect tracker.notices == @notices
  expect tracker.ledger.units.size == @items.size
  for at, unit in tracker.ledger.units { @expect_same(at, unit) }
}

fn expect_refused(edit tracker: Tracker, event: Event) {
  match event {
    :change(_) => expect tracker.record(event) fails :unknown_return(_)
    :release(_) => expect tracker.record(event) fails :nothing_held(_)
    :match(_) => expect tracker.record(event) fails :nothing_held(_)
      | :unknown_return(_)
      | :nothing_to_match(_, _)
    else => expect tracker.record(event) fails :unknown_grade(_) | :grade_not_in_terms(_, _)
  }
}

// A tracker and the model, which are given the same lines. Only the model knows of quiet days, so
// the tracker has to catch up at the next line.
data Comparison { model: Model, tracker: Tracker }

fn Comparison.new(policy: Policy) -> Comparison {
  Comparison { model: Model { policy }, tracker: Tracker.new(policy) }
}

fn Comparison.wait(edit self, days: Int) {
  for _ in 0..days { @model.next_day() }
}

// Expects both to refuse the line, or else to agree once they've taken it. Returns whether they did
// take it.
fn Comparison.record(edit self, event: Event) -> Bool {
  if @model.refuses(event) {
    expect_refused(edit @tracker, event)
    return false
  }

  @model.record(event)
  @tracker.record(event)
  @model.expect_agreement(@tracker)
  true
}

// This is slow, since the model tries every match.
fn Comparison.expect_same_held_goods(self) { expect @tracker.held() == @model.held_goods() }

// Returns the tracker, after checking it against the model at every step.
fn compare(policy: Policy, seed: u64) -> Tracker {
  var rng = random.new(seed), both = Comparison.new(policy), daily = Tracker.new(policy)
  for step in 0..90 {
    for _ in 0..any_quiet_days(edit rng) {
      both.wait(1)
      daily.advance_to(day(both.model.today))
    }

    event = both.model.any_event(edit rng, step)
    if both.record(event) { daily.record(event) }
  }

  // Asking for a report between events changes no instruction, and no instruction's number.
  both.tracker.advance_to(day(both.model.today))
  expect daily.ledger.instructions == both.tracker.ledger.instructions
  both.expect_same_held_goods()
  both.tracker
}

test "the tracker agrees with a plain model" (seed: u64) {
  _ = compare(each(store_policy(), holding_policy()), seed)
}

test "the tracker agrees with the model under any policy" (policy_seed: u64, seed: u64) {
  var rng = random.new(policy_seed)
  _ = compare(any_policy(edit rng), seed)
}

// Like hats, of which some are replacements, go on one return and come late. Its scans are often
// older than the replacements, and are logged among its boxes and grades.
fn late_return_of_hats(edit rng: random.Rng) -> List<Event> {
  hats = List.filled_by(3 + rng.below(4), _ => OrderItem {
    sku: "hat",
    price: Amount.units(500 * rng.below(4)),
    category: if rng.below(3) == 0 { "electronics" } else { none },
  })

  exchanged = 1 + rng.below(hats.size - 1)
  wanted = List.filled_by(hats.size, _ => RequestItem {
    sku: "hat",
    exchange_for: if rng.below(4) == 0 { "cap" } else { none },
  })

  var log: List<Event> = [
    :order(Order { date: day(0), order: "A", items: hats }),
    request(1, "first", "hat", exchanged, exchange_for: "hat"),
    box(9, "first", "first", "hat", exchanged),
    inspection(9, "first", "hat", "new", exchanged),
    request_for(10, "R", wanted, early_refund: rng.below(3) > 0),
  ]

  var today = 15 + rng.below(35), waiting = List<Text>()
  for step in 0..12 {
    today += rng.below(4)
    if rng.below(4) == 0 {
      instead: Name? = if rng.below(2) == 0 { "cap" } else { none }
      log.push(change(today, "R", "hat", instead, unit: 1 + rng.below(hats.size)))
    }

    if waiting.is_empty() or rng.below(6) == 0 {
      quantity = any_quantity(edit rng)
      log.push(box(today, "B{step}", "R", "hat", quantity))
      waiting.grow_by(quantity, "B{step}")
    } else if rng.below(2) == 0 {
      log.push(scan(today, "R", scanned: rng.below(if rng.below(4) == 0 { today } else { 9 })))
    } else {
      name = waiting[rng.below(waiting.size)]
      quantity = 1 + rng.below(waiting.count(each => each == name))
      for _ in 0..quantity {
        _ = waiting.remove(waiting.find(name) else panic("it's there"))
      }

      log.push(inspection(today, name, "hat", pick(edit rng, ["new", "worn", "broken"]), quantity))
    }
  }

  log
}

test "the tracker agrees with the model when scans are logged after their boxes" (seed: u64) {
  var rng = random.new(seed), both = Comparison.new(store_policy())
  for event in late_return_of_hats(edit rng) {
    both.wait(time.days_between(day(both.model.today), event.date()))
    expect both.record(event)
  }
}

// Several orders go on returns around the ends of their windows, while large boxes with no label
// are held, graded and matched. Some of the orders have another policy, or replacements.
fn Model.any_sorting_event(self, edit rng: random.Rng, step: Int) -> Event {
  date = day(@today)
  returns = @known_returns.size
  match rng.below(15) {
    _ if step == 2 =>
      new_policy(@today, Policy { ..any_policy(edit rng), hold_days: @policy.hold_days })
    _ if step < 5 => :order(Order {
      date,
      order: "A{@items.count(item => item.number == 1)}",
      items: List.filled_by(3, _ => OrderItem {
        ..any_order_item(edit rng),
        price: Amount.units(500 * rng.below(3)),
      }),
    })
    _ if step < 10 => {
      order = "A{rng.below(4)}"
      early_refund = rng.below(2) == 0
      items = List.filled_by(3, _ => any_request_item(edit rng))
      request_for(@today, "R{returns}", items, order, early_refund)
    }
    0..=1 => {
      var items = Map<Name, Quantity>()
      for _ in 0..2 { items.put(any_sku(edit rng), 1 + rng.below(5)) }
      label: Text? = if rng.below(3) == 0 { "R{rng.below(returns)}" } else { none }
      :box(Parcel { date, box: "B{step}", return_id: label, items })
    }
    2..=5 if not @held.is_empty() =>
      match_box(@today, @any_held_box(edit rng, step), "R{rng.below(returns)}")
    6..=9 if not @uninspected.is_empty() => {
      thing = @uninspected[rng.below(@uninspected.size)]
      inspection(@today, thing.box, thing.sku, grades[rng.below(grades.size)])
    }
    10 => scan(@today, "R{rng.below(returns)}", scanned: rng.below(@today + 1))
    11 => @any_change(edit rng)
    else => @any_event(edit rng, step)
  }
}

// Returns the kinds of match that it came across.
fn compare_sorting(seed: u64) -> Set<Text> {
  var rng = random.new(seed), reached = Set<Text>()
  policy = Policy {
    ..holding_policy(),
    window_days: 10 + rng.below(20),
    hold_days: 1 + rng.below(40),
  }

  var both = Comparison.new(policy)
  for step in 0..65 {
    both.wait(rng.below(3))
    before = copy both.model
    event = before.any_sorting_event(edit rng, step)
    if not both.record(event) { continue }
    if step % 4 == 0 { both.expect_same_held_goods() }
    if event is :match(found) { reached.extend(both.model.kinds_of_match(before, found.box)) }
  }

  reached
}

fn Model.kinds_of_match(self, before: Model, box: Str) -> List<Text> {
  var kinds = List<Text>()
  waiting = @items.filter(item => item.place == :warehouse(box))
  if waiting.any(item => item.order != waiting[0].order) { kinds.push("two orders in a box") }
  if @notices.size > before.notices.size { kinds.push("reopened") }
  if @uninspected.size > before.uninspected.size { kinds.push("grade dropped") }
  for said in @said[before.said.size..] {
    if said.ends_with("late") { kinds.push("late") }
    if said.contains("replace") { kinds.push("replaced") }
  }

  for at, was in before.items {
    if was.place is :returned_late and @items[at].place is :warehouse(_) | :finished {
      kinds.push("reopened and given goods")
    }

    if was.paid > 0 and @items[at].place == :customer("exchanged") {
      kinds.push("replaced after an early refund")
    }
  }

  kinds
}

test "the tracker agrees with the model when boxes are held and matched" (seed: u64) {
  _ = compare_sorting(seed)
}

test "the generated matches reach the rare cases" {
  var reached = Set<Text>()
  for seed in 0..150 { reached.add_all(compare_sorting(u64(seed))) }
  expect reached.keys().sorted() == [
    "grade dropped",
    "late",
    "reopened",
    "reopened and given goods",
    "replaced",
    "replaced after an early refund",
    "two orders in a box",
  ]
}

// Like hats with various windows go on three returns, and come around the ends of those windows.
// Their boxes' labels are often another return's, a declined one's (R3) or an unknown one's (R4).
fn Model.any_mislabeled_event(self, edit rng: random.Rng, step: Int) -> Event {
  date = day(@today)
  label = "R{rng.below(5)}"
  match rng.below(8) {
    _ if step < 6 and step % 2 == 0 => :order(Order {
      date,
      order: "A{step / 2}",
      items: List.filled_by(3, _ => OrderItem { ..any_order_item(edit rng), sku: "hat" }),
    })
    _ if step < 7 => request(@today, "R{step / 2}", "hat", 3, order: "A{step / 2}")
    0 => scan(@today, label, scanned: rng.below(@today + 1))
    1..=2 if not @held.is_empty() =>
      match_box(@today, @any_held_box(edit rng, step), "R{rng.below(3)}")
    1..=5 if not @uninspected.is_empty() =>
      inspection(@today, @uninspected[rng.below(@uninspected.size)].box, "hat", "new")
    _ if @today <= 20 => scan(@today, label, scanned: rng.below(@today + 1))
    else => box(@today, "B{step}", label, "hat", any_quantity(edit rng))
  }
}

// Returns how many units were reopened by a match, though its box came after their windows.
fn compare_mislabeled(seed: u64) -> Int {
  policy = Policy { ..holding_policy(), window_days: 18 }
  var rng = random.new(seed), both = Comparison.new(policy), reopened = 0
  for step in 0..45 {
    both.wait(rng.below(4))
    before = copy both.model
    event = before.any_mislabeled_event(edit rng, step)
    if not both.record(event) { continue }
    both.expect_same_held_goods()
    if event is :match(found)
        and before.held.first_where(each => each.box == found.box) is some(stray) {
      for at, was in before.items {
        if was.place is :returned_late and both.model.is_timely(at) and was.last_day < stray.came {
          reopened += 1
        }
      }
    }
  }

  reopened
}

test "the tracker agrees with the model when boxes have other returns' labels" (seed: u64) {
  _ = compare_mislabeled(seed)
}

test "the generated labels' scans reopen some units" {
  expect List.filled_by(60, seed => compare_mislabeled(u64(seed))).sum() > 0
}

test "the generated logs reach the rare cases" {
  var reached = Set<Text>()
  for seed in 0..200 {
    tracker = compare(store_policy(), u64(seed))
    for unit in tracker.ledger.units {
      if unit.earlier_skus.size >= 2 { reached.add("exchanged twice") }
      if unit.policy > 0 and unit.state is :refunded(_) { reached.add("under a new policy") }
      if unit.price == 0.00 and unit.state is :refunded(_) { reached.add("free") }
      if place_of(unit) is :expected(some(_)) { reached.add("missing") }
    }

    for notice in tracker.notices {
      match notice.about {
        :declined(_, _, why) => reached.add(why.name)
        :nothing_to_change(_) => reached.add("nothing to change")
        :scan_without_request => reached.add("scanned first")
        :scan_before_window(_) => reached.add("scanned too early")
        :reopened(_) => reached.add("reopened")
      }
    }

    for instruction in tracker.ledger.instructions {
      if instruction.task is :for_unit(id, :charge_again(_, :never_came))
          and tracker.ledger.units[id].state is :refunded(_) {
        reached.add("refunded after a charge")
      }
    }
  }

  expect reached.keys().sorted() == [
    "exchanged twice",
    "free",
    "missing",
    "none_left",
    "not_in_order",
    "nothing to change",
    "refunded after a charge",
    "reopened",
    "scanned first",
    "scanned too early",
    "under a new policy",
    "unknown_order",
    "window_closed",
  ]
}

// Staff leave held goods alone in this log, so that it's free of mistakes under another policy too.
fn any_log(policy: Policy, seed: u64) -> List<Event> {
  var rng = random.new(seed), model = Model { policy }, log = List<Event>()
  for step in 0..90 {
    for _ in 0..any_quiet_days(edit rng) { model.next_day() }
    event = model.any_event(edit rng, step)
    if event is :match(_) | :release(_) or model.refuses(event) { continue }
    model.record(event)
    log.push(event)
  }

  log
}

fn instructions_for_first(count: Int, tracker: Tracker) -> List<Instruction> {
  tracker.ledger.instructions.filter(each => each.task is :for_unit(id, _) and id < count)
}

test "a new policy changes nothing for the orders that were logged before it" (seed: u64) {
  var rng = random.new(seed)
  opening = any_policy(edit rng)
  later = any_policy(edit rng)
  log = any_log(opening, seed)
  change_at = rng.below(log.size)

  var unchanged = Tracker.new(opening), changed = Tracker.new(opening), earlier = 0
  for at, event in log {
    if at == change_at {
      earlier = changed.ledger.units.size
      changed.record(new_policy(time.days_between(day(0), event.date()), later))
    }

    unchanged.record(event)
    changed.record(event)
    expect changed.ledger.units[..earlier] == unchanged.ledger.units[..earlier]
  }

  expect instructions_for_first(earlier, changed) == instructions_for_first(earlier, unchanged)
}
