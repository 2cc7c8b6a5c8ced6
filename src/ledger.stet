// The units, and every instruction that has been given about them. A unit can only change here, so
// the two can't disagree, whatever the tracker asks for.
import time { Date }
import ./units { Action, Change, Unit, cents_out, is_same_purchase, items_out, items_sent }

// A unit's position in the ledger.
pub type UnitId = Size

pub data Instruction { date: Date, task: Task }

pub type Task =
  | for_unit(UnitId, Action)
  | send_back_unmatched(Unmatched)
  | hold(Unmatched)
  | send_back_held(Unmatched, HoldEnd)

pub type HoldEnd = ran_out | released

// Goods that came in a box, and that no authorization was waiting for.
pub data Unmatched { box: Text, return_id: Text?, sku: Text, quantity: Int }

pub type Ledger {
  pub readonly units: List<Unit> = [],
  pub readonly instructions: List<Instruction> = [],
}
  // The instructions for a unit add up to just the money and the goods that its state says.
  claim every id in 0..@units.size { cents_paid(@instructions, id) == @units[id].refunded().units }
  claim every id in 0..@units.size { items_shipped(@instructions, id) == items_sent(@units[id]) }
  claim every instruction in @instructions {
    instruction.task is not :for_unit(_, _)
      or (instruction.task is :for_unit(id, _) and id < @units.size)
  }

  // No unit is dropped, repriced, or given another policy or length of window, and no instruction
  // is changed or withdrawn.
  claim every method {
    @units.size >= old @units.size
      and (every id in 0..old @units.size { is_same_purchase(@units[id], (old @units)[id]) })
      and @instructions.size >= old @instructions.size
      and @instructions[..old @instructions.size] == old @instructions
  }

// What the instructions give the customer for one unit.
pub spec fn cents_paid(instructions: [Instruction], id: Int) -> Int {
  instructions.sum(each => if each.task is :for_unit(its_id, action) and its_id == id {
    cents_out(action)
  } else {
    0
  })
}

pub spec fn items_shipped(instructions: [Instruction], id: Int) -> Int {
  instructions.sum(each => if each.task is :for_unit(its_id, action) and its_id == id {
    items_out(action)
  } else {
    0
  })
}

// How many units of one SKU are waiting in boxes to be inspected.
pub spec fn count_received(all_units: [Unit], sku: Text) -> Int {
  all_units.count(unit => unit.sku == sku and unit.box() is not none)
}

// How many items have been received for these units, through all of their returns.
pub spec fn count_arrivals(all_units: [Unit]) -> Int { all_units.sum(unit => unit.times_received) }

// How many items of one SKU went back from one box as unmatched, at once or after a hold.
pub spec fn count_sent_back(instructions: [Instruction], box: Text, sku: Text) -> Int {
  instructions.sum(each => match each.task {
    :send_back_unmatched(goods) | :send_back_held(goods, _) => goods.count(box, sku)
    :for_unit(_, _) | :hold(_) => 0
  })
}

pub spec fn Unmatched.count(self, box: Text, sku: Text) -> Int {
  if @box == box and @sku == sku { @quantity } else { 0 }
}

pub spec fn sends_back_no_more(before: [Instruction], after: [Instruction]) -> Bool {
  every box: Text {
    every sku: Text {
      count_sent_back(after, box, sku) == count_sent_back(before, box, sku)
    }
  }
}

pub fn Ledger.new() -> Ledger { Ledger {} }

pub fn Ledger.add(edit self, take unit: Unit) -> UnitId {
  require unit.state is :kept and unit.times_received == 0

  @units.push(unit)
  @units.size - 1
}

pub fn Ledger.apply(edit self, id: UnitId, today: Date, change: Change) {
  require id < @units.size and @units[id].allows(today, change)

  spec before = (old @units)[id]
  claim @units.size == old @units.size
  claim every other, unit in @units { other == id or unit == (old @units)[other] }

  claim if change is :ask_for(_, _)
      | :hand_over(_, _)
      | :arrive(_, _, _)
      | :miss(_, _)
      | :unmatch(_) {
    @instructions == old @instructions
  }

  // Only a request or the loss of its goods starts a wait, and giving up ends it.
  claim if @units[id].is_awaited() {
    @units[id].window == before.window
      and (before.is_awaited()
        or change is :unmatch(_)
        or change is :authorize(_, _) and before.window.covers(today))
  }

  claim if change is :give_up(_) { @units[id] == before.given_up() }
  claim if change is :ask_for(_, sku) { @units[id] == before.asking_for(sku) }

  // Only a request puts a unit on a return, and only an inspection takes it off.
  claim match change {
    :authorize(return_id, _) => @units[id].return_id() == return_id
    :inspect(_, _, _) => @units[id].return_id()
      == if before.is_timely() { none } else { before.return_id() }
    else => @units[id].return_id() == before.return_id()
  }

  // A handover in the window, and nothing else, makes a unit timely until it leaves its return.
  claim @units[id].is_timely() == match change {
    :authorize(_, _) | :inspect(_, _, _) => false
    :hand_over(_, date) => before.is_timely() or before.window.covers(date)
    else => before.is_timely()
  }

  // Only its arrival puts a unit in a box, where it stays until it's inspected or unmatched.
  claim match change {
    :arrive(_, box, _) => @units[id].box() == box
    :inspect(_, _, _) | :unmatch(_) => @units[id].box() is none
    else => @units[id].box() == before.box()
  }

  claim if change is not :inspect(_, _, _) or not before.is_timely() {
    @units[id].sku == before.sku and @units[id].window == before.window
  }

  claim @units[id].times_received == before.times_received + change.arrivals()
  claim sends_back_no_more(old @instructions, @instructions)

  for action in @units[id].apply(today, change) {
    @instructions.push(Instruction { date: today, task: :for_unit(id, action) })
  }
}

pub fn Ledger.send_back_unmatched(edit self, today: Date, take goods: Unmatched) {
  claim @units == old @units

  @instructions.push(Instruction { date: today, task: :send_back_unmatched(goods) })
}

pub fn Ledger.hold(edit self, today: Date, take goods: Unmatched) {
  claim @units == old @units

  @instructions.push(Instruction { date: today, task: :hold(goods) })
}

pub fn Ledger.send_back_held(edit self, today: Date, take goods: Unmatched, why: HoldEnd) {
  claim @units == old @units

  @instructions.push(Instruction { date: today, task: :send_back_held(goods, why) })
}
