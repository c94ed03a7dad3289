// Fills orders one after another, and decides how many units go into each lot.

import ./job { Job }
import ./order { Lot, Order, OrderTooLarge, Outcome, Production }
import ./plan { Line, Plan, Shortage }
import ./planner { make_plan }
import ./rule { Positive, Quantity }
import ./rulebook { Rulebook }
import ./supply { Shelf }

// The plan for some of an order's units, as one plain list.
data Draft { units: Positive, lines: List<Line>, shortages: List<Shortage> }

pub fn fill_orders(
  book: Rulebook,
  orders: [Order],
  context: [Text],
  stock: Map<Text, Quantity>,
) -> Production fails OrderTooLarge {
  if orders.find_where(order => order.is_too_large()) is some(at) {
    fail OrderTooLarge { order: at }
  }

  var shelf = Shelf { items: stock }, outcomes = List<Outcome>()
  for order in orders { outcomes.push(fill(book, order, context, edit shelf)) }
  Production { outcomes, leftover: take shelf.items }
}

fn fill(book: Rulebook, order: Order, context: [Text], edit shelf: Shelf) -> Outcome {
  var lots = List<Lot>(), unbuilt = order.units
  while unbuilt > 0 {
    lot = next_lot(book, order, context, unbuilt, edit shelf) else break
    take_lines(edit shelf, lot.lines)
    unbuilt -= lot.units
    lots.push(lot)
  }

  Outcome { lots, unbuilt }
}

// Returns none if one unit would be short. The shelf is left as it was.
fn next_lot(
  book: Rulebook,
  order: Order,
  context: [Text],
  remaining: Positive,
  edit shelf: Shelf,
) -> Lot? {
  var best = draft(book, order, context, 1, edit shelf)
  if not best.shortages.is_empty() { return none }

  // This tries all the remaining units, and then bisects. One more than `most` never fits.
  var fitting = 0, most = remaining, units = remaining
  while fitting < most {
    trial = draft(book, order, context, units, edit shelf)
    if trial.shortages.is_empty() {
      best = trial
      fitting = units
    } else {
      most = units - 1
    }

    units = most - (most - fitting) / 2
  }

  Lot { units: best.units, lines: take best.lines }
}

// Plans this many units, and leaves the shelf as it was. A copy of a large stock would cost far
// more than the plan does, so the planner works on the shelf itself, and its lines are then put
// back.
fn draft(
  book: Rulebook,
  order: Order,
  context: [Text],
  units: Positive,
  edit shelf: Shelf,
) -> Draft {
  needs = order.needs_for(units)
  tags = context + order.context
  Plan { lines, shortages, leftover } =
    make_plan(Job(book, needs, tags), replace(edit shelf.items, Map()))
  shelf.items = leftover
  for line in lines {
    shelf.items[line.item] = shelf.left(line.item) + line.quantity
  }

  Draft { units, lines, shortages }
}

fn take_lines(edit shelf: Shelf, lines: [Line]) {
  for line in lines {
    shelf.items[line.item] = shelf.left(line.item) - line.quantity
  }
}
