// What it means to keep a tie. These definitions are only used by claims.

import ./cover { accounts_for, cover, lines_of, short_of }
import ./plan { Line, Need, Plan }
import ./rulebook { Link, Rulebook, Tie }
import ./supply { Supply }

// If any line's chain starts with a tied rule, then the plan makes the whole of that tie.
pub spec fn keeps_ties(plan: Plan, book: Rulebook, needs: [Need]) -> Bool {
  every line in plan.lines {
    line.chain.size == 0 or any link in book.links {
      starts_with(line, link) and every tie: Tie {
        if link.is_in(tie) { makes(plan, tie, book, needs) }
      }
    }
  }
}

// Each of the tie's items is needed, and every need for it is wholly covered by the tie's rule.
pub spec fn makes(plan: Plan, tie: Tie, book: Rulebook, needs: [Need]) -> Bool {
  every link in book.links {
    if link.is_in(tie) {
      (any need in needs { need.asks_for(link.rule.from.item) }) and every at, need in needs {
        if need.asks_for(link.rule.from.item) { is_covered_by(plan, book, at, need, link) }
      }
    }
  }
}

// The need at this position has lines for its whole quantity, and they all start with the link.
pub spec fn is_covered_by(plan: Plan, book: Rulebook, at: Int, need: Need, link: Link) -> Bool {
  cover(lines_of(plan.lines, at), book, 0, need.item, need.quantity)
    and (every shortage in plan.shortages { shortage.need != at })
    and every line in plan.lines { line.need != at or starts_with(line, link) }
}

pub spec fn starts_with(line: Line, link: Link) -> Bool {
  line.chain.size > 0
    and line.chain[0].rule == link.rule.name
    and line.chain[0].is_backward == link.is_backward
}

// The rest say the same of the supplies that a plan is written from.

pub spec fn is_begun(tie: Tie, book: Rulebook, supplies: [Supply]) -> Bool {
  any supply in supplies {
    any swap in supply.swaps {
      swap.link < book.links.size and book.links[swap.link].is_in(tie)
    }
  }
}

pub spec fn is_made(tie: Tie, book: Rulebook, needs: [Need], supplies: [Supply]) -> Bool {
  supplies.size == needs.size and every id, link in book.links {
    if link.is_in(tie) {
      (any need in needs { need.asks_for(link.rule.from.item) }) and every at, need in needs {
        if need.asks_for(link.rule.from.item) {
          supplies[at].is_only_by(id) and supplies[at].total() == need.quantity
        }
      }
    }
  }
}

// The line is the supply's own stock, or comes from one of its swaps.
pub spec fn is_from(line: Line, supply: Supply, book: Rulebook) -> Bool {
  if line.chain.size == 0 { return supply.from_stock > 0 }
  any swap in supply.swaps {
    swap.link < book.links.size and starts_with(line, book.links[swap.link])
  }
}

pub spec fn is_written_from(plan: Plan, book: Rulebook, needs: [Need], supplies: [Supply]) -> Bool {
  supplies.size == needs.size
    and (every line in plan.lines {
      line.need < needs.size and is_from(line, supplies[line.need], book)
    })
    and every shortage in plan.shortages {
      shortage.need < needs.size and supplies[shortage.need].total() < needs[shortage.need].quantity
    }
}

pub proof fn writing_keeps_ties(plan: Plan, book: Rulebook, needs: [Need], supplies: [Supply]) {
  require is_written_from(plan, book, needs, supplies), accounts_for(plan, book, needs)
  require every tie: Tie {
    if is_begun(tie, book, supplies) { is_made(tie, book, needs, supplies) }
  }

  claim keeps_ties(plan, book, needs)

  prove every at, need in needs {
    if supplies[at].total() == need.quantity { short_of(plan.shortages, at) == 0 }
  }
}
