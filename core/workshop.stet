// Fills orders one after another, and decides how many units go into each lot.

import ./job { Job }
import ./lots {
  answer_all, are_built, builds, builds_from_same_stock, overflows, used_by_lots, used_by_orders,
}
import ./order { Lot, Order, OrderTooLarge, Outcome, Production }
import ./plan { Line, Plan, Shortage, used }
import ./planner { make_plan }
import ./rule { Positive, Quantity }
import ./rulebook { Rulebook, Tie }
import ./shelf { Shelf }

// The plan for some of an order's units, as one plain list.
data Draft { units: Positive, ties: Set<Tie>, lines: List<Line>, shortages: List<Shortage> }

pub fn fill_orders(
  book: Rulebook,
  orders: [Order],
  context: [Text],
  stock: Map<Text, Quantity>,
) -> Production fails OrderTooLarge {
  claim fails == any order in orders { overflows(order) }
  claim if fails OrderTooLarge { order: at } {
    at < orders.size
      and overflows(orders[at])
      and every order in orders[..at] { not overflows(order) }
  }

  claim if succeeds {
    answer_all(result.outcomes, orders, book, context, Shelf { items: stock })
  }

  claim if succeeds {
    every item: Text {
      used_by_orders(result.outcomes, item) + (result.leftover.get(item) else 0)
        == (stock.get(item) else 0)
    }
  }

  if orders.find_where(order => order.is_too_large()) is some(at) {
    fail OrderTooLarge { order: at }
  }

  var shelf = Shelf { items: stock }, outcomes = List<Outcome>()
  for order in orders { outcomes.push(fill(book, order, context, edit shelf)) }

  // The unbuilt units share one copy of the leftover, so that no two orders count on the same
  // stock.
  var paper = copy shelf
  for at, order in orders {
    units = outcomes[at].unbuilt
    if units == 0 { continue }
    outcomes[at].shortages =
      draft(book, order, context, units, allowed_ties: none, edit paper).shortages
  }

  Production { outcomes, leftover: take shelf.items }
}

fn fill(book: Rulebook, order: Order, context: [Text], edit shelf: Shelf) -> Outcome {
  claim result.lots.sum(lot => lot.units) + result.unbuilt == order.units
  claim are_built(result.lots, order, book, context, old shelf)
  claim every item: Text {
    shelf.left(item) + used_by_lots(result.lots, item) == (old shelf).left(item)
  }

  var lots = List<Lot>(), unbuilt = order.units
  while unbuilt > 0 {
    lot = next_lot(book, order, context, unbuilt, edit shelf) else break
    shelf.take_lines(lot.lines)
    unbuilt -= lot.units
    lots.push(lot)
  }

  Outcome { lots, unbuilt }
}

// Returns none if one unit would be short. The shelf is left as it was.
fn next_lot(
  book: Rulebook,
  order: Order,
  context: [Text],
  remaining: Positive,
  edit shelf: Shelf,
) -> Lot? {
  claim if result is some(lot) {
    lot.units <= remaining and builds(lot.lines, lot.units, order, book, context, old shelf)
  }

  claim every item: Text { shelf.left(item) == (old shelf).left(item) }

  var best = draft(book, order, context, 1, allowed_ties: none, edit shelf)
  shelf.put_back_lines(best.lines)
  if not best.shortages.is_empty() { return none }
  ties = best.ties

  // This tries all the remaining units, and then bisects. One more than `most` never fits. If no
  // number does, not even one with the other ties forbidden, the lot is the unit above.
  var fitting = 0, most = remaining, units = remaining
  while fitting < most {
    spec before = shelf
    trial = draft(book, order, context, units, ties, edit shelf)
    shelf.put_back_lines(trial.lines)
    if trial.shortages.is_empty() and trial.ties == ties {
      proof builds_from_same_stock(trial.lines, units, order, book, context, before, old shelf)
      best = trial
      fitting = units
    } else {
      most = units - 1
    }

    units = most - (most - fitting) / 2
  }

  Lot { units: best.units, ties: names_of(best.ties), lines: take best.lines }
}

// Plans this many units, and takes their lines from the shelf. To only try a number, put the lines
// back afterward, since a copy of a large stock would cost far more than the plan does.
fn draft(
  book: Rulebook,
  order: Order,
  context: [Text],
  units: Positive,
  allowed_ties: Set<Tie>?,
  edit shelf: Shelf,
) -> Draft {
  claim result.units == units
  claim if result.shortages.size == 0 {
    builds(result.lines, units, order, book, context, old shelf)
  }

  claim every item: Text {
    shelf.left(item) + used(result.lines, item) == (old shelf).left(item)
  }

  needs = order.needs_for(units)
  tags = context + order.context
  Plan { lines, shortages, leftover } =
    make_plan(Job(book, needs, tags, allowed_ties), replace(edit shelf.items, Map()))
  shelf.items = leftover
  Draft { units, ties: ties_in(lines, book), lines, shortages }
}

// A tied rule is only ever the first step of a chain.
fn ties_in(lines: [Line], book: Rulebook) -> Set<Tie> {
  var ties = Set<Tie>()
  for line in lines {
    step = line.chain.first() else continue
    for id in book.links_from(step.from.item) {
      link = book.link(id)
      if link.rule.name == step.rule and link.tie() is some(tie) { ties.add(tie) }
    }
  }

  ties
}

// Both directions of a two-way tie have the same name.
fn names_of(ties: Set<Tie>) -> List<Text> {
  Set.of(ties.map(tie => tie.name)).keys().sorted_by(name => (name.lower_ascii(), name[..]))
}
