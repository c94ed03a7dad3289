// What it means for lots to fill an order. These definitions are only used by claims.

import ./cover { accounts_for }
import ./order { Lot, Order, Outcome }
import ./plan { Line, Need, Plan, used }
import ./rulebook { Rulebook }
import ./ties { keeps_ties }

pub spec fn overflows(order: Order) -> Bool {
  any need in order.needs { need.quantity * order.units > Int.max_value() }
}

// Each of the order's units is either in a lot or unbuilt, and each lot is built whole.
pub spec fn answers(outcome: Outcome, order: Order, book: Rulebook, context: [Text]) -> Bool {
  outcome.lots.sum(lot => lot.units) + outcome.unbuilt == order.units
    and every lot in outcome.lots { builds(lot.lines, lot.units, order, book, context) }
}

// The lines are a plan for this many of the order's units, with nothing short. It keeps to the
// rules and their ties, as the plan for a plain list does.
pub spec fn builds(
  lines: [Line],
  units: Int,
  order: Order,
  book: Rulebook,
  context: [Text],
) -> Bool {
  (every line in lines { line.obeys(book, order.needs, context + order.context) })
    and any needs: List<Need> {
      any plan: Plan {
        are_multiplied(needs, order, units)
          and identical(plan.lines[..], lines)
          and plan.shortages.size == 0
          and accounts_for(plan, book, needs)
          and keeps_ties(plan, book, needs)
      }
    }
}

pub spec fn are_multiplied(needs: [Need], order: Order, units: Int) -> Bool {
  needs.size == order.needs.size and every at, need in order.needs {
    needs[at].item == need.item
      and needs[at].quantity == need.quantity * units
      and identical(needs[at].context, need.context)
  }
}

pub spec fn used_by_lots(lots: [Lot], item: Str) -> Int { lots.sum(lot => used(lot.lines, item)) }

pub spec fn used_by_orders(outcomes: [Outcome], item: Str) -> Int {
  outcomes.sum(outcome => used_by_lots(outcome.lots, item))
}
