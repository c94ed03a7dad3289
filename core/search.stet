// Finds stand-ins for one need, by a depth-first search of the rules.

import ./rule { Quantity }
import ./rulebook { LinkId, Rulebook }
import ./supply { Shelf, Supply, Swap }

// Whether a rule's parts have to be in stock, or may be replaced in turn. An item's rules are all
// tried the first way before any is tried the second.
pub type Reach = direct | chained

pub type Search {
  book: read Rulebook,
  context: List<Text>,
  // The items that the current chain is replacing, which it may not come back to.
  path: Set<Text> = Set(),
  // The links whose chains have run out. Skipping them keeps the search from walking every path
  // through a family of parts that all replace each other.
  spent: Set<LinkId> = Set(),
  // Whether an item that had run out has been given back, so that a spent link might work now.
  has_restocked: Bool = false,
}

pub fn Search.new(book: Rulebook, take context: List<Text>) -> Search { Search { book, context } }

// Adds stand-ins to a supply by one link, until it covers `target` or they run out.
pub fn Search.apply(
  edit self,
  edit shelf: Shelf,
  edit supply: Supply,
  id: LinkId,
  target: Quantity,
  reach: Reach,
) {
  @attempt(edit shelf, edit supply, id, target, reach)
  if not @has_restocked { return }

  // If a kit's parts share a stand-in, the first part may have taken all of it and starved the
  // rest, where asking for less would have worked. So see whether one more fits, and then bisect.
  var step = target - supply.covered()
  if @retry(edit shelf, edit supply, id, min(step, 1), reach) {
    while step > 1 {
      step = step.ceil_div(2)
      _ = @retry(edit shelf, edit supply, id, min(step, target - supply.covered()), reach)
    }
  }

  @forget_spent()
}

// Searches afresh for a stand-in for this much more, and returns whether any was found.
fn Search.retry(
  edit self,
  edit shelf: Shelf,
  edit supply: Supply,
  id: LinkId,
  more: Quantity,
  reach: Reach,
) -> Bool {
  before = supply.covered()
  @forget_spent()
  @attempt(edit shelf, edit supply, id, before + more, reach)
  supply.covered() > before
}

fn Search.forget_spent(edit self) {
  @spent = Set()
  @has_restocked = false
}

// Asks a link for all that's missing at once, and keeps as much as it gives.
fn Search.attempt(
  edit self,
  edit shelf: Shelf,
  edit supply: Supply,
  id: LinkId,
  target: Quantity,
  reach: Reach,
) {
  rule = @book.link(id).rule
  if reach is :chained and (@spent.has(id) or not rule.chaining.may_be_followed) { return }
  if not rule.suits(@context) or rule.to.any(part => @path.has(part.item)) { return }
  missing = target - supply.covered()
  if missing <= 0 { return }

  // An earlier use of the link is extended, so that its parts are only rounded up once.
  var swap = supply.remove_swap(id) else Swap(id, rule)
  wanted = swap.replaced + missing
  @path.add(supply.item)
  @grow(edit shelf, edit swap, wanted, reach)
  _ = @path.swap_remove(supply.item)
  if reach is :chained and swap.replaced < wanted { @spent.add(id) }
  supply.add_swap(swap)
}

fn Search.grow(edit self, edit shelf: Shelf, edit swap: Swap, wanted: Quantity, reach: Reach) {
  rule = @book.link(swap.link).rule
  var goal = wanted
  for part in rule.to { goal = rule.covers(part, Int.max_value(), goal) }

  // Every part is drawn first, so that one part's stand-in can't take another part's stock.
  for at, part in rule.to { shelf.draw(edit swap.parts[at], Int(rule.takes(part, goal))) }
  for at, part in rule.to {
    if reach is :chained {
      @follow(edit shelf, edit swap.parts[at], Int(rule.takes(part, goal)))
    }

    goal = rule.covers(part, swap.parts[at].covered(), goal)
  }

  // The scarcest part decides how much is replaced.
  @trim_swap(edit shelf, edit swap, goal)
}

// Continues a chain, by replacing what is missing of a stand-in.
fn Search.follow(edit self, edit shelf: Shelf, edit supply: Supply, target: Quantity) {
  for reach in Reach.all {
    for id in @book.links_from(supply.item) {
      if supply.covered() >= target { return }
      if @book.link(id).rule.can_continue_chain() {
        @attempt(edit shelf, edit supply, id, target, reach)
      }
    }
  }
}

// Makes a swap replace just this much, and gives back whatever its parts hold beyond that.
fn Search.trim_swap(edit self, edit shelf: Shelf, edit swap: Swap, replaced: Quantity) {
  rule = @book.link(swap.link).rule
  swap.replaced = replaced
  for at, part in rule.to {
    @trim(edit shelf, edit swap.parts[at], Int(rule.takes(part, replaced)))
  }
}

// Gives back what a supply covers beyond `target`, starting with what's least preferred.
fn Search.trim(edit self, edit shelf: Shelf, edit supply: Supply, target: Quantity) {
  var excess = supply.covered() - target
  if excess <= 0 { return }
  for reach in reverse Reach.all {
    for at in reverse 0..supply.swaps.size {
      edit swap = supply.swaps[at]
      kept = if reach is :chained { @replaced_directly(swap) } else { 0 }
      cut = min(excess, swap.replaced - kept)
      if cut == 0 { continue }
      @trim_swap(edit shelf, edit swap, swap.replaced - cut)
      _ = @spent.swap_remove(swap.link)
      excess -= cut
    }
  }

  supply.swaps.retain(swap => swap.replaced > 0)
  if excess > 0 and shelf.left(supply.item) == 0 { @has_restocked = true }
  shelf.put_back(edit supply, target)
}

// Returns how much a swap would replace if none of its parts had stand-ins.
fn Search.replaced_directly(self, swap: Swap) -> Quantity {
  rule = @book.link(swap.link).rule
  var replaced = swap.replaced
  for at, part in rule.to {
    replaced = rule.covers(part, swap.parts[at].from_stock, replaced)
  }

  replaced
}
