// An `order` line adds the units that were bought.
part of tracker

fn Tracker.record_order(edit self, order: Order) {
  proved require not @orders.has(order.order)

  claim files_just(old @orders, @orders, order.order)
  claim @ledger.instructions == old @ledger.instructions

  spec first = old @ledger.units.size
  claim sales_of(@ledger.units[first..]) == sales_in(@policies, order, order.items)
  claim every id, unit in @ledger.units {
    if id < first { unit == (old @ledger.units)[id] } else { unit.state is :kept }
  }

  latest = @policies.size - 1
  var ids = List<UnitId>()
  for line, item in order.items {
    invariant every id in ids {
      id < @ledger.units.size and @ledger.units[id].order == order.order
    }

    invariant every id in first..@ledger.units.size {
      ids.has(id) and @ledger.units[id].order == order.order
    }

    invariant sales_of(@ledger.units[first..]) == sales_in(@policies, order, order.items[..line])

    window = Window { opened: order.date, days: @policies[latest].window_days_for(item.category) }
    for added in 0..item.quantity {
      invariant every id in first..@ledger.units.size {
        ids.has(id) and @ledger.units[id].order == order.order
      }

      invariant sales_of(@ledger.units[first..])
        == sales_in(@policies, order, order.items[..line])
          + copies(sale_of_item(@policies, order, item), added)

      unit = Unit.new(order.order, ids.size + 1, item.sku, item.price, window, latest)
      ids.push(@ledger.add(unit))
    }
  }

  @orders[order.order] = ids
}
