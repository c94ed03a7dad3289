// Finds stand-ins for one need.

import ./rule { Quantity }
import ./rulebook { LinkId, Rulebook }
import ./supply { Shelf, Supply, Swap }

pub type Search { book: read Rulebook, context: Set<Text> }

pub fn Search.new(book: Rulebook, take context: Set<Text>) -> Search { Search { book, context } }

// Adds stand-ins to a supply by one rule, until it covers `target` or they run out.
pub fn Search.apply(
  edit self,
  edit shelf: Shelf,
  edit supply: Supply,
  id: LinkId,
  target: Quantity,
) {
  rule = @book.link(id).rule
  missing = target - supply.covered()
  if missing <= 0 or not rule.suits(@context) { return }

  var swap = supply.remove_swap(id) else Swap(id, rule)
  var goal = swap.replaced + missing
  for part in rule.to { goal = rule.covers(part, Int.max_value(), goal) }
  for at, part in rule.to {
    shelf.draw(edit swap.parts[at], Int(rule.takes(part, goal)))
    goal = rule.covers(part, swap.parts[at].covered(), goal)
  }

  // The scarcest part decides how much is replaced, and the others give back their excess.
  swap.replaced = goal
  for at, part in rule.to {
    shelf.put_back(edit swap.parts[at], Int(rule.takes(part, goal)))
  }

  supply.add_swap(swap)
}
