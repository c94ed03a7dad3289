// Chooses replacements for unavailable items, from ranked substitution rules.

pub module

import ./core/cover { accounts_for }
import ./core/job { Job }
import ./core/limits { gives_only_named, keeps_limits }
import ./core/lots { answer_all, overflows, used_by_orders }
import ./core/order as ordering
import ./core/plan as plans { used }
import ./core/planner
import ./core/rule
import ./core/rulebook
import ./core/shares { gives_shares }
import ./core/shelf { Shelf }
import ./core/ties { keeps_ties }
import ./core/workshop

pub type Quantity = rule.Quantity
pub type Positive = rule.Positive
pub type Amount = rule.Amount
pub type Chaining = rule.Chaining
pub type Rule = rule.Rule
pub type Rulebook = rulebook.Rulebook
pub type BadRule = rulebook.BadRule
pub type Fault = rulebook.Fault
pub type Need = plans.Need
pub type Plan = plans.Plan
pub type Line = plans.Line
pub type Step = plans.Step
pub type Shortage = plans.Shortage
pub type Order = ordering.Order
pub type OrderTooLarge = ordering.OrderTooLarge
pub type Production = ordering.Production
pub type Outcome = ordering.Outcome
pub type Lot = ordering.Lot

// Only claims use these. `Rulebook.new` claims that a book's links are just the directions that its
// rules allow, and the claims on `plan` are about those links.
pub type Link = rulebook.Link
pub type Tie = rulebook.Tie

// Revises a list of needs to fit the stock. Earlier needs are served first. The context is a list
// of tags, which rules test by `only_if` and `unless`.
pub fn plan(book: Rulebook, needs: [Need], context: [Text], stock: Map<Text, Quantity>) -> Plan {
  // No chain goes backward through a one-way rule, chains a final one, or ignores a context or a
  // ratio.
  claim every line in result.lines { line.obeys(book, needs, context) }

  // Every need is covered, at the full ratio and with whole kits, or else reported short.
  claim accounts_for(result, book, needs)

  // Each need gets as much of its own item as earlier needs for it leave, unless a tie replaces it.
  claim gives_shares(result, book, needs, stock)

  // Replacements tied together are made completely or left alone.
  claim keeps_ties(result, book, needs)

  // Stand-ins never cover more of a need than its limit.
  claim keeps_limits(result, needs)

  // Whoever accepts only the item that they named is never given another.
  claim gives_only_named(result.lines, needs)

  // The lines never use more than is in stock, and the leftover is exactly the rest.
  claim every item: Text { used(result.lines, item) <= (stock.get(item) else 0) }
  claim every item: Text {
    used(result.lines, item) + (result.leftover.get(item) else 0) == (stock.get(item) else 0)
  }

  planner.make_plan(Job(book, needs, context), stock)
}

// Builds whole units of each order in turn, from what the earlier orders leave, and says what the
// unbuilt ones are short of.
pub fn plan_orders(
  book: Rulebook,
  orders: [Order],
  context: [Text],
  stock: Map<Text, Quantity>,
) -> Production fails OrderTooLarge {
  // The call fails just when an order is too large to hold, and names the first that is.
  claim fails == any order in orders { overflows(order) }
  claim if fails OrderTooLarge { order: at } {
    at < orders.size
      and overflows(orders[at])
      and every order in orders[..at] { not overflows(order) }
  }

  // An order's lots and unbuilt units add up to what was ordered. Each lot is built whole, and
  // keeps to the rules and their ties as a plain list does, and to each limit times its units.
  claim if succeeds {
    answer_all(result.outcomes, orders, book, context, Shelf { items: stock })
  }

  // The lots together never use more than is in stock, and the leftover is exactly the rest.
  claim if succeeds {
    every item: Text {
      used_by_orders(result.outcomes, item) <= (stock.get(item) else 0)
    }
  }

  claim if succeeds {
    every item: Text {
      used_by_orders(result.outcomes, item) + (result.leftover.get(item) else 0)
        == (stock.get(item) else 0)
    }
  }

  workshop.fill_orders(book, orders, context, stock)
}
