// Puts a tracker's findings into words.
import unicode
import ./ledger { Instruction, Unmatched }
import ./tracker { HeldGoods, Notice, Tracker }
import ./units { Reason, Return, Unit }

const max_returns_named = 3

// Leaves out the first `done` instructions, which staff have already carried out.
pub fn format(tracker: Tracker, done: Size = 0, is_forecast: Bool = false) -> Text {
  var to_do = List<List<Text>>()
  for index, instruction in tracker.ledger.instructions {
    if index >= done {
      to_do.push(instruction_row(index + 1, instruction, tracker.ledger.units))
    }
  }

  var sections: List<Text> = [
    if is_forecast {
      "Forecast for {tracker.today}: carry nothing out\n"
    } else {
      "As of {tracker.today}\n"
    },
    section("Instructions", to_do),
    section("Units", tracker.ledger.units.map(unit_row)),
  ]
  held = tracker.held(max_returns_named)
  if not held.is_empty() { sections.push(section("Held", held.map(held_row))) }
  sections.push(section("Notices", tracker.notices.map(notice_row)))
  sections.join("\n")
}

fn section(title: Str, rows: [List<Text>]) -> Text {
  if rows.is_empty() { "{title}: none\n" } else { "{title}\n{unicode.format_table(rows, [])}" }
}

fn unit_name(unit: Unit) -> Text { "{unit.order}/{unit.number}" }

fn instruction_row(number: Int, instruction: Instruction, all_units: [Unit]) -> List<Text> {
  (subject, deed, why) = match instruction.task {
    :for_unit(id, action) => {
      name = unit_name(all_units[id])
      match action {
        :refund(amount, reason) => (name, "refund {amount}", explain(reason))
        :replace(sku, reason) => (name, "replace with {sku}", explain(reason))
        :charge_again(amount, reason) => (name, "charge again {amount}", explain(reason))
        :send_back(sku, reason) => (name, "send back {sku}", explain(reason))
      }
    }
    :send_back_unmatched(goods) => about_box("send back", goods, explain_unmatched(goods))
    :hold(goods) => about_box("hold", goods, explain_unmatched(goods))
    :send_back_held(goods, :ran_out) => about_box("send back", goods, "the hold ended")
    :send_back_held(goods, :released) => about_box("send back", goods, "released")
  }

  ["{number}", "{instruction.date}", subject, deed, why]
}

fn about_box(verb: Str, goods: Unmatched, why: Str) -> (Text, Text, Text) {
  ("box {goods.box}", "{verb} {goods.quantity} x {goods.sku}", why)
}

fn explain(reason: Reason) -> Text {
  match reason {
    :early => "early, before the goods came"
    :graded(grade) => "graded {grade}"
    :late => "handed over late"
    :never_came => "the goods never came"
  }
}

fn explain_unmatched(goods: Unmatched) -> Text {
  if goods.return_id is some(id) { "not expected on {id}" } else { "no return label" }
}

fn unit_row(unit: Unit) -> List<Text> {
  (standing, detail): (Text, Text) = match unit.state {
    :kept => ("kept", window_end(unit))
    :replaced => ("replaced", window_end(unit))
    :returning(current) => return_standing(unit, current)
    :refunded(amount) => ("refunded", "{amount} of {unit.price}")
    :rejected(grade) => ("sent back", "graded {grade}")
  }

  var chain = ""
  for sku in unit.earlier_skus { chain.add("{sku} > ") }
  [unit_name(unit), chain + unit.sku, standing, detail]
}

fn window_end(unit: Unit) -> Text {
  if unit.window.last_day() is some(last) { "window ends {last}" } else { "window never ends" }
}

fn return_standing(unit: Unit, current: Return) -> (Text, Text) {
  timing = match current.handed_over {
    none => "not handed over, {window_end(unit)}"
    some(_) if unit.is_timely() => "timely"
    some(_) => "late"
  }

  wish: Text = match current.wish {
    :refund => "for a refund"
    :early_refund => "refunded early"
    :exchange(sku) => "for {sku}"
    :exchange_after_refund(sku) => "for {sku}, refunded early"
  }

  detail = "{current.id} {wish}, {timing}"
  match current.stage {
    :awaited => (if current.handed_over is none { "authorized" } else { "in transit" }, detail)
    :missing(box) => ("missing", "{detail}, not in box {box}")
    :received(box) => ("received", "{detail}, in box {box}")
    :never_came => ("never came", detail)
    :sent_back_late => ("sent back", detail)
    :reopened => ("reopened", "{detail} after all, but was sent back")
  }
}

fn held_row(goods: HeldGoods) -> List<Text> {
  until: Text = if goods.last_day is some(last) { "until {last}" } else { "hold never ends" }
  [goods.box, "{goods.quantity} x {goods.sku}", until, possible_owners(goods)]
}

fn possible_owners(goods: HeldGoods) -> Text {
  if goods.could_be.is_empty() { return "no return expects it" }
  named = goods.could_be.join(", ")
  if goods.more_returns == 0 {
    "could be {named}"
  } else {
    "could be {named} and {goods.more_returns} more"
  }
}

fn notice_row(notice: Notice) -> List<Text> {
  message = match notice.about {
    :declined(sku, quantity, why) => "declined {quantity} x {sku}: {why.message}"
    :nothing_to_change(sku) => "declined a change of {sku}: there's none to change"
    :scan_without_request => "scanned before any request"
    :scan_before_window(date) => "scan of {date} is before the window opened"
    :reopened(sku) => "{sku} was sent back as late, but was timely: take it in as a new box"
  }

  ["{notice.date}", notice.return_id, message]
}
