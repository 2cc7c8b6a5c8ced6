// Finds the lines that contradict the log. Each is found before anything has changed.
part of tracker

// A mistake in the log itself. What a customer or a carrier does is never one.
pub type Mistake =
  | out_of_order(latest: Date)
  | repeated_order(Text)
  | repeated_return(Text)
  | repeated_box(Text)
  | scanned_in_future
  | unknown_box(Text)
  | unknown_grade(Text)
  | grade_not_in_terms(order: Text, grade: Text)  // the order's own policy lacks the grade
  | not_in_box(box: Text, sku: Text, left: Int)
  | nothing_held(box: Text)
  | unknown_return(Text)
  | nothing_to_match(box: Text, return_id: Text)

Mistake is Shown {
  fn text(self) -> Text {
    match self {
      :out_of_order(latest) => "dates can't go back, and the log has reached {latest}"
      :repeated_order(id) => "order {id} is already in the log"
      :repeated_return(id) => "return {id} is already in the log"
      :repeated_box(id) => "box {id} is already in the log"
      :scanned_in_future => "a scan can't be logged before it's made"
      :unknown_box(id) => "box {id} hasn't been received"
      :unknown_grade(grade) => "the policy has no outcome for the grade {grade}"
      :grade_not_in_terms(order, grade) =>
        "the terms of order {order} have no outcome for the grade {grade}"
      :not_in_box(box, sku, left) => "box {box} has {left} of {sku} left to inspect"
      :nothing_held(box) => "nothing is held from box {box}"
      :unknown_return(id) => "return {id} hasn't been requested"
      :nothing_to_match(box, id) => "return {id} expects nothing that's held from box {box}"
    }
  }
}

fn Tracker.find_mistake(self, event: Event) -> Mistake? {
  match event {
    :order(order) => if @orders.has(order.order) { return :repeated_order(order.order) }
    :request(request) => if @returns.has(request.return_id) {
      return :repeated_return(request.return_id)
    }
    :change(asked) => if not @returns.has(asked.return_id) {
      return :unknown_return(asked.return_id)
    }
    :scan(scan) => if scan.scanned is some(date) and date > scan.date { return :scanned_in_future }
    :box(parcel) => if @boxes.has(parcel.box) { return :repeated_box(parcel.box) }
    :inspection(inspection) => return @find_inspection_mistake(inspection)
    :policy(_) => {}
    :match(found) => return @find_match_mistake(found)
    :release(Release { date, box }) => if not @holds.has_goods(box, date) {
      return :nothing_held(box)
    }
  }

  none
}

fn Tracker.find_inspection_mistake(self, inspection: Inspection) -> Mistake? {
  Inspection { box, sku, grade, quantity, .. } = inspection
  contents = @boxes.get(box) else return :unknown_box(box)
  if not @policies.any(each => each.outcomes.has(grade)) { return :unknown_grade(grade) }
  goods = contents.get(sku) else return :not_in_box(box, sku, 0)
  if quantity > goods.count { return :not_in_box(box, sku, goods.count) }

  for at in 0..min(quantity, goods.units.size) {
    unit = @ledger.units[goods.units[at]]
    if not @policies[unit.policy].outcomes.has(grade) {
      return :grade_not_in_terms(unit.order, grade)
    }
  }

  none
}

fn Tracker.find_match_mistake(self, found: Match) -> Mistake? {
  claim (result is none)
    == (@holds.has_goods(found.box, found.date)
      and takes_something(@ledger.units, @scans, @holds, found))

  Match { date, box, return_id } = found
  if not @holds.has_goods(box, date) { return :nothing_held(box) }
  if not @returns.has(return_id) { return :unknown_return(return_id) }
  came = @holds.by_box[box].period.came
  handovers = @handovers_of(@holds.by_box[box])
  is_of_use = @any_unit_on(
    return_id,
    unit => unit.could_have_come(return_id, came, handovers) and @holds.count(box, unit.sku) > 0,
  )
  if is_of_use { none } else { :nothing_to_match(box, return_id) }
}
