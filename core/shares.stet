// What it means for each need to get its own item first. These definitions are only used by claims.

import ./cover { accounts_for, short_of }
import ./plan { Line, Need, Plan }
import ./rule { Quantity }
import ./rulebook { Rulebook }
import ./supply { Supply }
import ./ties { is_covered_by, is_written_from }

// Each need gets its share of its own item, unless a tie has replaced all of it. So nothing is used
// as a stand-in, or left over, while it's needed as itself.
pub spec fn gives_shares(
  plan: Plan,
  book: Rulebook,
  needs: [Need],
  stock: Map<Text, Quantity>,
) -> Bool {
  every at, need in needs {
    unreplaced(plan.lines, at) == share(needs, at, stock) or any link in book.links {
      link.rule.tie is not none and is_covered_by(plan, book, at, need, link)
    }
  }
}

// How much of a need the stock can meet, once the earlier needs for its item have been met.
pub spec fn share(needs: [Need], at: Int, stock: Map<Text, Quantity>) -> Int {
  need = needs.get(at) else return 0
  min(need.quantity, unclaimed(needs[..at], need.item, stock))
}

pub spec fn unclaimed(needs: [Need], item: Str, stock: Map<Text, Quantity>) -> Int {
  wanted = needs.sum(need => if need.item == item { need.quantity } else { 0 })
  max((stock.get(item) else 0) - wanted, 0)
}

// How much of its own item a need's lines give it.
pub spec fn unreplaced(lines: [Line], need: Int) -> Int {
  lines.sum(line => if line.need == need and line.chain.size == 0 { line.quantity } else { 0 })
}

// The rest say the same of the supplies that a plan is written from.

pub spec fn is_tied(supply: Supply, book: Rulebook, need: Need) -> Bool {
  supply.total() == need.quantity
    and any id, link in book.links { link.rule.tie is not none and supply.is_only_by(id) }
}

// Only a tie has changed what any need has of its own item, and nothing has undone one.
pub spec fn keeps_shares(before: [Supply], after: [Supply], book: Rulebook, needs: [Need]) -> Bool {
  before.size == needs.size and after.size == needs.size and every at, need in needs {
    is_tied(after[at], book, need)
      or (after[at].from_stock == before[at].from_stock and not is_tied(before[at], book, need))
  }
}

pub proof fn writing_gives_shares(
  plan: Plan,
  book: Rulebook,
  needs: [Need],
  stock: Map<Text, Quantity>,
  supplies: [Supply],
) {
  require is_written_from(plan, book, needs, supplies), accounts_for(plan, book, needs)
  require every at, supply in supplies {
    unreplaced(plan.lines, at) == supply.from_stock
      and (supply.from_stock == share(needs, at, stock) or is_tied(supply, book, needs[at]))
  }

  claim gives_shares(plan, book, needs, stock)

  prove every at, need in needs {
    if supplies[at].total() == need.quantity { short_of(plan.shortages, at) == 0 }
  }
}
