// The life of one purchased unit. Every decision about a customer's money or goods is made here.
import time { Date }
import ./policy { Days, Money, Outcome, PolicyId, Window, share }

pub type State =
  | kept      // the customer has what they bought
  | replaced  // the customer has a live replacement
  | returning(Return)
  | refunded(Money)
  | rejected(grade: Text)  // sent back for its condition

// One unit's part in an authorized return.
pub data Return {
  id: Text,
  wish: Wish,
  handed_over: Date? = none,  // the earliest that's known, since the window opened
  stage: Stage = :awaited,
}

pub type Wish =
  | refund
  | early_refund
  | exchange(sku: Text)
  | exchange_after_refund(sku: Text)  // asked for after an early refund, which still stands

pub type Stage =
  | awaited
  | missing(box: Text)   // this box came without it
  | received(box: Text)  // and not yet inspected
  | never_came           // the store has stopped waiting, though it still takes the goods
  | sent_back_late
  | reopened  // sent back as late, before a scan showed that it wasn't

// Any one step in a unit's life. A `change` line in the log is a NewWish, and only leads to
// `ask_for`.
pub type Change =
  | authorize(return_id: Text, Wish)
  | ask_for(return_id: Text, exchange_for: Text?)  // or with none, a refund
  | hand_over(return_id: Text, date: Date)
  | arrive(return_id: Text, box: Text, sku: Text)
  | miss(return_id: Text, box: Text)
  | unmatch(box: Text)  // what was taken for it in this box is another unit
  | inspect(box: Text, grade: Text, outcome: Outcome)
  | give_up(grace: Days)

// Something that staff have to do about a unit.
pub type Action =
  | refund(Money, Reason)
  | replace(sku: Text, Reason)
  | send_back(sku: Text, Reason)
  | charge_again(Money, Reason)

pub type Reason = early | graded(Text) | late | never_came

pub type Unit {
  pub readonly order: Text,
  pub readonly number: Int,  // counts from 1 within its order
  pub readonly price: Money,
  pub readonly policy: PolicyId,               // names the one in force at its order
  pub readonly sku: Text,                      // of its latest replacement, if it has had one
  pub readonly earlier_skus: List<Text> = [],  // what it was before each exchange
  pub readonly window: Window,
  pub readonly state: State = :kept,
  pub readonly times_received: Size = 0,
}
  claim @refunded() <= @price

  // An early refund only stands while the goods are awaited, or are waiting to be inspected.
  claim if @has_early_refund() { @is_awaited() or @is_in_store() }

  // A timely unit is never left standing as late.
  claim if @is_timely() {
    @state is not :returning(Return { stage: :sent_back_late, .. })
  }

  // A scan from before the window opened is never kept, where it could hide one in the window.
  claim if @state is :returning(Return { handed_over: some(date), .. }) {
    date.day_number() >= @window.opened.day_number()
  }

pub fn Unit.new(
  order: Str,
  number: Int,
  sku: Str,
  price: Money,
  window: Window,
  policy: PolicyId = 0,
) -> Unit {
  Unit { order, number, price, policy, sku, window }
}

// What the customer has been given back for this unit.
pub fn Unit.refunded(self) -> Money {
  if @state is :refunded(amount) { amount } else if @has_early_refund() { @price } else { 0.00 }
}

pub fn Unit.has_early_refund(self) -> Bool {
  @state is :returning(Return { wish: :early_refund | :exchange_after_refund(_), .. })
}

pub fn Unit.is_awaited(self) -> Bool {
  @state is :returning(Return { stage: :awaited | :missing(_), .. })
}

pub fn Unit.is_sent_back_late(self) -> Bool {
  @state is :returning(Return { stage: :sent_back_late, .. })
}

// Whether the goods are in the store's hands, and not the customer's or the carrier's.
pub fn Unit.is_in_store(self) -> Bool {
  @state is :refunded(_) | :returning(Return { stage: :received(_), .. })
}

// Whether the unit is on a return that was handed over within its window.
pub fn Unit.is_timely(self) -> Bool {
  @state is :returning(Return { handed_over: some(date), .. }) and @window.covers(date)
}

// What the customer asked for, if the unit is on a return.
pub fn Unit.wish(self) -> Wish? {
  if @state is :returning(current) { current.wish } else { none }
}

// The SKU that an accepted grade would replace the unit with.
pub fn Unit.wanted_sku(self) -> Text? {
  if @wish() is some(:exchange(sku) | :exchange_after_refund(sku)) { sku } else { none }
}

pub fn Unit.return_id(self) -> Text? {
  if @state is :returning(current) { current.id } else { none }
}

// The box in which the unit is waiting to be inspected.
pub fn Unit.box(self) -> Text? {
  if @state is :returning(Return { stage: :received(box), .. }) { box } else { none }
}

pub fn Unit.is_on(self, return_id: Str) -> Bool {
  @state is :returning(current) and current.id == return_id
}

// Whether a box with this return's label may hold the unit.
pub fn Unit.is_expected_on(self, return_id: Str) -> Bool {
  // Whatever has happened meanwhile, the store takes a timely unit that it doesn't have.
  claim if @is_on(return_id) and @is_timely() { result == not @is_in_store() }

  @is_on(return_id)
    and @state is :returning(Return { stage: :awaited | :missing(_) | :never_came | :reopened, .. })
}

// Whether a match could give the unit goods that came on this day. The match counts their box's
// handovers, which may reopen the unit.
pub fn Unit.could_have_come(self, return_id: Str, came: Date, handovers: [Date]) -> Bool {
  if not @is_on(return_id) { return false }
  if @is_sent_back_late() { return @window.covers_any(handovers) }
  @is_expected_on(return_id) and @window.had_opened_by(came)
}

pub fn Unit.is_free_to_return(self) -> Bool { @state is :kept | :replaced | :rejected(_) }

pub fn Unit.allows(self, today: Date, change: Change) -> Bool {
  // Nothing more can happen to a refunded unit.
  claim if @state is :refunded(_) { not result }

  match change {
    :authorize(_, :exchange_after_refund(_)) => false  // A new return has had no refund.
    :authorize(_, _) => @is_free_to_return() and @window.covers(today)
    :ask_for(return_id, _) | :hand_over(return_id, _) => @is_on(return_id)
    :arrive(return_id, _, sku) => @is_expected_on(return_id) and sku == @sku
    :miss(return_id, _) =>
      @state is :returning(Return { stage: :awaited, .. }) and @is_on(return_id)
    :inspect(box, _, _) =>
      @state is :returning(Return { stage: :received(its_box), .. }) and its_box == box
    :unmatch(box) => @box() == box and not @is_timely()
    :give_up(grace) => @is_awaited() and @window.is_past_grace(grace, today)
  }
}

// Moves the unit to its next state, and returns what staff have to do about it.
pub fn Unit.apply(edit self, today: Date, change: Change) -> List<Action> {
  require @allows(today, change)

  spec before = old self

  // The actions account for every change in who has the money, and who has the goods.
  claim result.sum(cents_out) == @refunded().units - before.refunded().units
  claim result.sum(items_out) == items_sent(self) - items_sent(before)
  claim @times_received == before.times_received + change.arrivals()
  claim is_same_purchase(self, before)

  // Only an exchange changes the item or starts a new window.
  claim if not result.any(action => action is :replace(_, _)) {
    @sku == before.sku and @window == before.window
  }

  // A unit wants what was asked for last. Asking moves no money or goods, and alters nothing else.
  claim if change is :ask_for(_, sku) { result == [] and self == before.asking_for(sku) }
  claim if change is not :authorize(_, _) | :ask_for(_, _) and @state is :returning(_) {
    @wanted_sku() == before.wanted_sku()
  }

  // Asking for the same thing again does nothing.
  claim if change is :ask_for(_, sku) and sku == before.wanted_sku() { self == before }

  // Nobody who is sent a replacement keeps a refund too.
  claim if result.any(action => action is :replace(_, _)) { @refunded() == 0.00 }

  // Only the right item, under the right label, counts as received.
  claim if @state is :returning(Return { stage: :received(_), .. }) and not before.is_in_store() {
    change is :arrive(return_id, _, sku)
      and sku == before.sku
      and before.state is :returning(current)
      and current.id == return_id
  }

  // A refund is never added to another.
  claim result.count(action => action is :refund(_, _))
    <= if before.refunded() == 0.00 { 1 } else { 0 }

  // Apart from an early refund that staff have granted, only received goods earn anything.
  claim if result.any(action => action is :refund(_, _) | :replace(_, _))
      and change is not :authorize(_, :early_refund) {
    change is :inspect(box, _, _)
      and before.state is :returning(Return { stage: :received(its_box), .. })
      and its_box == box
  }

  // A handover in the window makes a return timely, and nothing undoes that.
  claim if change is :hand_over(_, date) and before.window.covers(date) { @is_timely() }
  claim if before.is_timely() and change is not :inspect(_, _, _) { @is_timely() }

  // Nothing else makes one timely.
  claim if @is_timely() and not before.is_timely() {
    change is :hand_over(_, date) and before.window.covers(date)
  }

  // A timely return gets its grade's outcome, whatever today's date is, and a late one gets
  // nothing.
  claim if change is :inspect(_, grade, outcome) {
    if not before.is_timely() {
      result.has(:send_back(before.sku, :late)) and @refunded() == 0.00
    } else {
      match outcome {
        :accept if before.wanted_sku() is some(sku) => result.has(:replace(sku, :graded(grade)))
          and @state is :replaced
          and @sku == sku
          and @window.opened == today
        :accept => @state == :refunded(@price)
        :refund_percent(percent) => @state == :refunded(share(@price, percent))
        :send_back => result.has(:send_back(before.sku, :graded(grade))) and @refunded() == 0.00
      }
    }
  }

  // An early refund stands until the goods are inspected, or the store gives up on them.
  claim if change is :authorize(_, :early_refund) { @refunded() == @price }
  claim if change is :give_up(_) { @refunded() == 0.00 }
  claim if result.any(action => action is :charge_again(_, _)) {
    before.has_early_refund() and not @has_early_refund() and match change {
      :give_up(grace) => not before.is_in_store() and before.window.is_past_grace(grace, today)
      else => change is :inspect(_, _, _)
    }
  }

  match change {
    :authorize(id, wish) => {
      @state = :returning(Return { id, wish })
      return @pay_difference(0.00, :early)
    }
    :ask_for(_, sku) => @ask_for(sku)
    :hand_over(_, date) => @hand_over(date)
    :arrive(_, box, _) => {
      @move_to(:received(box))
      @times_received += 1
    }
    :miss(_, box) => @move_to(:missing(box))
    :unmatch(box) => {
      @move_to(:missing(box))
      @times_received -= 1
    }
    :inspect(_, grade, outcome) => return @settle(today, grade, outcome)
    :give_up(_) => {
      advanced = @refunded()
      @leave_unpaid(:never_came)
      return @pay_difference(advanced, :never_came)
    }
  }

  []
}

// What never changes about a unit, through any number of exchanges.
pub spec fn is_same_purchase(a: Unit, b: Unit) -> Bool {
  a.order == b.order
    and a.number == b.number
    and a.price == b.price
    and a.policy == b.policy
    and a.window.days == b.window.days
}

pub spec fn Unit.is_overdue(self, grace: Days, date: Date) -> Bool {
  @is_awaited() and date.day_number() >= @window.deadline(grace)
}

// The unit once the store has stopped waiting for it, and has taken back any early refund.
pub spec fn Unit.given_up(self) -> Unit {
  :returning(current) = @state else return self
  wish: Wish = match current.wish {
    :refund | :early_refund => :refund
    :exchange(sku) | :exchange_after_refund(sku) => :exchange(sku)
  }

  Unit { ..self, state: :returning(Return { ..current, wish, stage: :never_came }) }
}

// The unit once something else has been asked for it. Any early refund still stands.
pub spec fn Unit.asking_for(self, exchange_for: Text?) -> Unit {
  claim result.refunded() == @refunded() and result.is_timely() == @is_timely()
  claim if @state is :returning(_) { result.wanted_sku() == exchange_for }

  :returning(current) = @state else return self
  wish: Wish = match exchange_for {
    some(sku) => if @has_early_refund() { :exchange_after_refund(sku) } else { :exchange(sku) }
    none => if @has_early_refund() { :early_refund } else { :refund }
  }

  Unit { ..self, state: :returning(Return { ..current, wish }) }
}

// What a change adds to the number of times that the unit has been received.
pub spec fn Change.arrivals(self) -> Int {
  if self is :arrive(_, _, _) { 1 } else if self is :unmatch(_) { -1 } else { 0 }
}

// The money that an action gives the customer.
pub spec fn cents_out(action: Action) -> Int {
  match action {
    :refund(amount, _) => amount.units
    :charge_again(amount, _) => -amount.units
    :replace(_, _) | :send_back(_, _) => 0
  }
}

// The goods that an action gives the customer.
pub spec fn items_out(action: Action) -> Int {
  if action is :replace(_, _) | :send_back(_, _) { 1 } else { 0 }
}

// How many items must have been sent out for this unit since it was bought: one for each that came
// in, except for one that's still in the store.
pub spec fn items_sent(unit: Unit) -> Int {
  unit.times_received - if unit.is_in_store() { 1 } else { 0 }
}

fn Unit.current_return(self) -> Return {
  :returning(current) = @state else panic("the unit is on a return")
  current
}

fn Unit.move_to(edit self, take stage: Stage) {
  require stage is :missing(_) | :received(_)

  @state = :returning(Return { ..@current_return(), stage })
}

table wish_of(exchange_for: Text?, has_early_refund: Bool) -> Wish {
  none      | false => :refund
  none      | true  => :early_refund
  some(sku) | false => :exchange(sku)
  some(sku) | true  => :exchange_after_refund(sku)
}

// An early refund stands, since the customer may change their mind again before the goods come.
fn Unit.ask_for(edit self, exchange_for: Text?) {
  wish = wish_of(exchange_for, @has_early_refund())
  @state = :returning(Return { ..@current_return(), wish })
}

fn Unit.hand_over(edit self, date: Date) {
  var current = @current_return()
  if current.handed_over is some(earlier) and earlier.day_number() <= date.day_number() { return }

  // The customer didn't have the goods yet, so that scan was of something else.
  if date.day_number() < @window.opened.day_number() { return }
  current.handed_over = date
  if current.stage is :sent_back_late and @window.covers(date) { current.stage = :reopened }
  @state = :returning(current)
}

// Lateness is judged here and not on arrival, so that a scan that's reported late has longer to
// come.
fn Unit.settle(edit self, today: Date, grade: Str, outcome: Outcome) -> List<Action> {
  advanced = @refunded()
  reason: Reason = if @is_timely() { :graded(grade) } else { :late }
  var actions = List<Action>()
  match outcome {
    _ if reason is :late => {
      @leave_unpaid(:sent_back_late)
      actions.push(:send_back(@sku, reason))
    }
    :accept if @wanted_sku() is some(sku) => {
      actions.push(:replace(sku, reason))
      @exchange_for(sku, today)
    }
    :accept => @state = :refunded(@price)
    :refund_percent(percent) => @state = :refunded(share(@price, percent))
    :send_back => {
      @state = :rejected(grade)
      actions.push(:send_back(@sku, reason))
    }
  }

  actions + @pay_difference(advanced, reason)
}

// The replacement takes the unit's place, with a new window, and can be returned in its turn.
fn Unit.exchange_for(edit self, sku: Str, today: Date) {
  @earlier_skus.push(@sku)
  @sku = sku
  @window.opened = today
  @state = :replaced
}

// Takes back any early refund. If the goods do come later, they still earn what was asked for.
fn Unit.leave_unpaid(edit self, take stage: Stage) {
  proved require if stage is :sent_back_late { not @is_timely() }

  var current = @current_return()
  current.wish = wish_of(@wanted_sku(), false)
  current.stage = stage
  @state = :returning(current)
}

// The refund or the charge that takes the customer from what they had to what they're due now.
fn Unit.pay_difference(self, had: Money, reason: Reason) -> List<Action> {
  due = @refunded()
  if due > had { return [:refund(due - had, reason)] }
  if due < had { return [:charge_again(had - due, reason)] }
  []
}
