// Checks a tracker against the model, a line at a time. The other files here generate the lines.
import ../events { Event }
import ../helpers { day }
import ../ledger { Instruction, Unmatched }
import ../policy { Policy }
import ../tracker { Tracker }
import ../units { Reason, Unit }
import ./model { Model, Place }

// A tracker and the model, which are given the same lines. Only the model knows of quiet days, so
// the tracker has to catch up at the next line.
pub data Comparison { model: Model, tracker: Tracker }

pub fn Comparison.new(policy: Policy) -> Comparison {
  Comparison { model: Model { policy }, tracker: Tracker.new(policy) }
}

pub fn Comparison.wait(edit self, days: Int) {
  for _ in 0..days { @model.next_day() }
}

// Expects both to refuse the line, or else to agree once they've taken it. Returns whether they did
// take it.
pub fn Comparison.record(edit self, event: Event) -> Bool {
  if @model.refuses(event) {
    expect_refused(edit @tracker, event)
    return false
  }

  @model.record(event)
  @tracker.record(event)
  @model.expect_agreement(@tracker)
  true
}

// This is slow, since the model tries every match.
pub fn Comparison.expect_same_held_goods(self) { expect @tracker.held() == @model.held_goods() }

fn expect_refused(edit tracker: Tracker, event: Event) {
  match event {
    :change(_) => expect tracker.record(event) fails :unknown_return(_)
    :release(_) => expect tracker.record(event) fails :nothing_held(_)
    :match(_) => expect tracker.record(event) fails :nothing_held(_)
      | :unknown_return(_)
      | :nothing_to_match(_, _)
    else => expect tracker.record(event) fails :unknown_grade(_) | :grade_not_in_terms(_, _)
  }
}

fn Model.expect_agreement(self, tracker: Tracker) {
  expect tracker.ledger.instructions.map(in_model_words) == @said
  expect tracker.notices == @notices
  expect tracker.ledger.units.size == @items.size
  for at, unit in tracker.ledger.units { @expect_same(at, unit) }
}

fn Model.expect_same(self, at: Int, unit: Unit) {
  item = @items[at]
  expect (unit.order, unit.number, unit.sku, place_of(unit))
    == (item.order, item.number, item.sku, item.place)
  expect unit.price.units == item.cents and unit.refunded().units == item.paid
  expect unit.window.last_day() == day(item.last_day)
  if unit.state is :returning(current) {
    expect current.id == item.return_id and unit.is_timely() == @is_timely(at)
    expect unit.wanted_sku() == item.wants
  }
}

pub fn place_of(unit: Unit) -> Place {
  match unit.state {
    :kept => :customer("bought")
    :replaced => :customer("exchanged")
    :rejected(grade) => :customer("graded {grade}")
    :refunded(_) => :finished
    :returning(current) => match current.stage {
      :awaited => :expected(none)
      :missing(name) => :expected(name)
      :never_came => :written_off
      :received(name) => :warehouse(name)
      :sent_back_late => :returned_late
      :reopened => :reopened
    }
  }
}

fn in_model_words(instruction: Instruction) -> Text {
  what = match instruction.task {
    :for_unit(id, action) => {
      (deed, why) = match action {
        :refund(amount, reason) => ("pay {amount.units}", reason)
        :charge_again(amount, reason) => ("pay {-amount.units}", reason)
        :replace(sku, reason) => ("replace {sku}", reason)
        :send_back(sku, reason) => ("send back {sku}", reason)
      }

      "{id} {deed}, {reason_in_model_words(why)}"
    }
    :send_back_unmatched(goods) => goods_in_model_words("unmatched", goods)
    :hold(goods) => goods_in_model_words("hold", goods)
    :send_back_held(goods, why) => goods_in_model_words(why.name, goods)
  }

  "{instruction.date} {what}"
}

fn reason_in_model_words(reason: Reason) -> Text {
  match reason {
    :early => "early"
    :graded(grade) => "graded {grade}"
    :late => "late"
    :never_came => "never came"
  }
}

fn goods_in_model_words(verb: Str, goods: Unmatched) -> Text {
  label = goods.return_id else "no label"
  "{goods.box} {verb} {goods.quantity} {goods.sku}, {label}"
}
