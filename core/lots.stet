// What it means for lots to fill an order. These definitions are only used by claims.

import ./cover { accounts_for }
import ./limits { gives_only_named, keeps_unit_limits }
import ./order { Lot, Order, Outcome }
import ./plan { Line, Need, Plan, used }
import ./rulebook { Rulebook }
import ./shares { gives_shares }
import ./shelf { Shelf }
import ./ties { keeps_ties }

pub spec fn overflows(order: Order) -> Bool {
  any need in order.needs { need.quantity * order.units > Int.max_value() }
}

// Each order has an outcome, which answers it from the stock that the earlier orders leave.
pub spec fn answer_all(
  outcomes: [Outcome],
  orders: [Order],
  book: Rulebook,
  context: [Text],
  stock: Shelf,
) -> Bool {
  outcomes.size == orders.size and every at, order in orders {
    any shelf: Shelf {
      (every item: Text {
        shelf.left(item) == stock.left(item) - used_by_orders(outcomes[..at], item)
      })
        and outcomes[at].lots.sum(lot => lot.units) + outcomes[at].unbuilt == order.units
        and are_built(outcomes[at].lots, order, book, context, shelf)
    }
  }
}

// Each lot is built whole, from the stock that the earlier lots leave.
pub spec fn are_built(
  lots: [Lot],
  order: Order,
  book: Rulebook,
  context: [Text],
  stock: Shelf,
) -> Bool {
  every at, lot in lots {
    any shelf: Shelf {
      (every item: Text {
        shelf.left(item) == stock.left(item) - used_by_lots(lots[..at], item)
      }) and builds(lot.lines, lot.units, order, book, context, shelf)
    }
  }
}

// The lines are a plan for this many of the order's units, with nothing short, which meets the
// claims on a plain list's.
pub spec fn builds(
  lines: [Line],
  units: Int,
  order: Order,
  book: Rulebook,
  context: [Text],
  shelf: Shelf,
) -> Bool {
  (every line in lines { line.obeys(book, order.needs, context + order.context) })
    and keeps_unit_limits(lines, units, order.needs)
    and gives_only_named(lines, order.needs)
    and any needs: List<Need> {
      any plan: Plan {
        are_multiplied(needs, order, units)
          and identical(plan.lines[..], lines)
          and plan.shortages.size == 0
          and accounts_for(plan, book, needs)
          and gives_shares(plan, book, needs, shelf.items)
          and keeps_ties(plan, book, needs)
      }
    }
}

pub spec fn are_multiplied(needs: [Need], order: Order, units: Int) -> Bool {
  needs.size == order.needs.size and every at, need in order.needs {
    needs[at].item == need.item
      and needs[at].quantity == need.quantity * units
      and identical(needs[at].context, need.context)
  }
}

pub spec fn used_by_lots(lots: [Lot], item: Str) -> Int { lots.sum(lot => used(lot.lines, item)) }

pub spec fn used_by_orders(outcomes: [Outcome], item: Str) -> Int {
  outcomes.sum(outcome => used_by_lots(outcome.lots, item))
}

pub proof fn builds_from_same_stock(
  lines: [Line],
  units: Int,
  order: Order,
  book: Rulebook,
  context: [Text],
  shelf: Shelf,
  other: Shelf,
) {
  require builds(lines, units, order, book, context, shelf)
  require every item: Text { shelf.left(item) == other.left(item) }
  claim builds(lines, units, order, book, context, other)
}
