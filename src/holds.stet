// The unmatched goods that the store is keeping, in case staff can tell whose they are.
import time { Date }
import ./ledger { HoldEnd, Ledger, Unmatched }
import ./policy { Window }

// What's held of one SKU from one box. Some of the items may have grades, in the order graded.
pub data Pile { quantity: Size = 0, grades: Deque<Text> = Deque() }

// The period opens on the day that the box came. The piles are by SKU, in the box's order.
pub data Hold { label: Text?, period: Window, piles: Map<Text, Pile> = Map() }

// The day on which a box's goods go back, and its place in the order held.
type Ending = (Date, Size, Text)

pub type Holds {
  pub readonly by_box: Map<Text, Hold> = Map(),  // in the order held, even once they're empty
  endings: Heap<Ending> = Heap(),
}

pub fn Holds.new() -> Holds { Holds {} }

pub fn Holds.count(self, box: Text, sku: Text) -> Size {
  hold = @by_box.get(box) else return 0
  hold.piles.get(sku)?.quantity else 0
}

// Whether anything from this box will still be held on this date.
pub fn Holds.has_goods(self, box: Str, date: Date) -> Bool {
  hold = @by_box.get(box) else return false
  not hold.period.is_past_grace(0, date) and hold.piles.any((_, pile) => pile.quantity > 0)
}

pub fn Holds.add(edit self, edit books: Ledger, period: Window, goods: Unmatched) {
  if not @by_box.has(goods.box) {
    if period.first_day_past_grace(0) is some(due) {
      @endings.push((due, @by_box.size, goods.box), is_earlier)
    }

    @by_box[goods.box] = Hold { label: goods.return_id, period }
  }

  @by_box[goods.box].piles.get_or_insert(goods.sku, Pile {}).quantity += goods.quantity
  books.hold(period.opened, goods)
}

// Has held items keep a grade. Goods that were sent back keep none.
pub fn Holds.grade(edit self, box: Text, sku: Text, grade: Text, count: Int) {
  edit hold = @by_box.get(box) else return
  edit pile = hold.piles.get(sku) else return
  for _ in 0..count { pile.grades.push_back(grade) }
}

// Takes one item out of a hold, graded goods first. Returns its grade, if it has one.
pub fn Holds.take_one(edit self, box: Text, sku: Text) -> Text? {
  edit pile = @by_box[box].piles[sku]
  pile.quantity -= 1
  pile.grades.pop_front()
}

// The day on which the first hold ends, unless that's after this date.
pub fn Holds.first_end_by(self, date: Date) -> Date? {
  (due, _, _) = try @endings.peek()
  if due <= date { due } else { none }
}

// Sends back what's left of the hold that ends first.
pub fn Holds.end_first(edit self, edit books: Ledger) {
  (due, _, box) = @endings.pop(is_earlier) else panic("a hold has ended")
  @send_back(edit books, box, due, :ran_out)
}

pub fn Holds.send_back(edit self, edit books: Ledger, box: Text, today: Date, why: HoldEnd) {
  edit hold = @by_box[box]
  for sku, pile in hold.piles {
    if pile.quantity == 0 { continue }
    goods = Unmatched { box, return_id: hold.label, sku, quantity: pile.quantity }
    books.send_back_held(today, goods, why)
  }

  hold.piles = Map()
}

fn is_earlier(a: Ending, b: Ending) -> Bool { (a.0, a.1) < (b.0, b.1) }
