// Finds stand-ins for one need, by a depth-first search of the rules.

part turns

import ./length { Length, endless, one_longer }
import ./rule { Amount, Quantity, Rule, less_takes_less }
import ./rulebook { LinkId, Rulebook }
import ./spent { Spent }
import ./supply { Shelf, Supply, Swap, empty_swap_holds_nothing, only_moved }
import ./survey { Survey }

// Whether a rule's parts have to be in stock, or may be replaced in turn. An item's rules are all
// tried the first way before any is tried the second.
pub type Reach = direct | chained

pub type Search {
  pub readonly book: read Rulebook,
  pub readonly context: List<Text>,
  // The survey that was made before the first chain was tried.
  surveys: List<Survey> = [],
  // The items that the current chain is replacing, which it may not come back to.
  path: Set<Text> = Set(),
  spent: Spent = Spent(),
  // Whether stock has been given back, so that asking for less might work.
  has_restocked: Bool = false,
  // The links whose parts have been looked for in stock. They're only noted if this is set.
  pub asked: Set<LinkId>? = none,
}

pub fn Search.new(book: Rulebook, take context: List<Text>) -> Search { Search { book, context } }

// Adds stand-ins to a supply by one link, until it covers `target` or they run out.
pub fn Search.apply(
  edit self,
  edit shelf: Shelf,
  edit supply: Supply,
  id: LinkId,
  target: Quantity,
  reach: Reach,
) {
  proved require supply.is_sound(@book, @context) and @book.replaces(id, supply.item)
  claim @has_same_rules(old self)
  claim supply.is_sound(@book, @context) and only_moved(old shelf, old supply, shelf, supply)
  claim every swap in supply.swaps { swap.link == id or (old supply).swaps.has(swap) }
  claim supply.from_stock == old supply.from_stock
  claim supply.total() <= max(target, (old supply).total())

  if reach is :chained and @surveys.is_empty() {
    @add_survey(Survey(self, shelf, supply, @book.links_from(supply.item)))
  }

  @attempt(edit shelf, edit supply, id, target, reach)
  if not @has_restocked { return }

  // If a kit's parts share a stand-in, the first part may have taken all of it and starved the
  // rest, where asking for less would have worked. So see whether one more fits, and then bisect.
  var step = target - supply.covered()
  if @retry(edit shelf, edit supply, id, min(step, 1), reach) {
    while step > 1 {
      step = step.ceil_div(2)
      _ = @retry(edit shelf, edit supply, id, min(step, target - supply.covered()), reach)
    }
  }

  @forget_spent()
}

// Searches afresh for a stand-in for this much more, and returns whether any was found.
fn Search.retry(
  edit self,
  edit shelf: Shelf,
  edit supply: Supply,
  id: LinkId,
  more: Quantity,
  reach: Reach,
) -> Bool {
  proved require supply.is_sound(@book, @context) and @book.replaces(id, supply.item)
  claim @has_same_rules(old self)
  claim supply.is_sound(@book, @context) and only_moved(old shelf, old supply, shelf, supply)
  claim every swap in supply.swaps { swap.link == id or (old supply).swaps.has(swap) }
  claim supply.from_stock == old supply.from_stock
  claim supply.total() <= (old supply).total() + more

  before = supply.covered()
  @forget_spent()
  @attempt(edit shelf, edit supply, id, before + more, reach)
  supply.covered() > before
}

fn Search.forget_spent(edit self) {
  @spent = Spent()
  @has_restocked = false
}

// Asks a link for all that's missing at once, and keeps as much as it gives.
fn Search.attempt(
  edit self,
  edit shelf: Shelf,
  edit supply: Supply,
  id: LinkId,
  target: Quantity,
  reach: Reach,
) {
  proved require supply.is_sound(@book, @context) and @book.replaces(id, supply.item)
  claim @has_same_rules(old self)
  claim supply.is_sound(@book, @context) and only_moved(old shelf, old supply, shelf, supply)
  claim every swap in supply.swaps { swap.link == id or (old supply).swaps.has(swap) }
  claim supply.from_stock == old supply.from_stock
  claim supply.total() <= max(target, (old supply).total())

  rule = @book.link(id).rule
  if reach is :chained and (@spent.should_skip(id) or not rule.chaining.may_be_followed) { return }
  if not @may_use(rule) { return }
  missing = target - supply.covered()
  if missing <= 0 { return }
  if edit @asked is some(asked) { asked.add(id) }
  is_new = supply.swaps.all(swap => swap.link != id)
  if is_new and @fewest_steps(shelf, rule) == endless { return }

  // An earlier use of the link is extended, so that its parts are only rounded up once.
  var swap = supply.remove_swap(id) else Swap(id, rule)
  wanted = swap.replaced + missing
  began = @spent.changes
  @path.add(supply.item)

  // allow(may-not-terminate): each level adds an item to the path, which never has one twice.
  @grow(edit shelf, edit swap, wanted, reach)
  _ = @path.swap_remove(supply.item)
  if swap.replaced == wanted {
    // There may be more where that came from, for the chains that looped back to this item.
    @spent.note_change()
  } else if reach is :chained {
    @spent.add(id, began)
  }

  proof empty_swap_holds_nothing(swap, @book, @context)
  supply.add_swap(swap)
}

fn Search.grow(edit self, edit shelf: Shelf, edit swap: Swap, wanted: Quantity, reach: Reach) {
  proved require swap.link < @book.links.size
    and (reach is :direct or @book.links[swap.link].rule.chaining is :allowed)
  proved require swap.is_sound(@book, @context)
  claim @has_same_rules(old self)
  claim swap.is_sound(@book, @context)
    and swap.is_exact(@book)
    and swap.link == old swap.link
    and swap.settled == old swap.settled
  claim every item: Text {
    shelf.left(item) + swap.holds(item) == (old shelf).left(item) + (old swap).holds(item)
  }

  claim swap.replaced <= wanted

  rule = @book.link(swap.link).rule
  var goal = wanted
  for part in rule.to { goal = rule.covers(part, Int.max_value(), goal) }

  // Every part is drawn first, so that one part's stand-in can't take another part's stock.
  for at, part in rule.to {
    invariant @has_same_rules(old self)
      and swap.is_sound(@book, @context)
      and swap.link == old swap.link
      and swap.settled == old swap.settled
    invariant every item: Text {
      shelf.left(item) + swap.holds(item) == (old shelf).left(item) + (old swap).holds(item)
    }

    shelf.draw(edit swap.parts[at], Int(rule.takes(part, goal)))
  }

  for at, part in rule.to {
    invariant @has_same_rules(old self)
      and swap.is_sound(@book, @context)
      and swap.link == old swap.link
      and swap.settled == old swap.settled
    invariant every item: Text {
      shelf.left(item) + swap.holds(item) == (old shelf).left(item) + (old swap).holds(item)
    }

    invariant every done in 0..at { rule.due(rule.to[done], goal) <= swap.parts[done].total() }

    spec asked = goal
    if reach is :chained {
      @follow(edit shelf, edit swap.parts[at], Int(rule.takes(part, goal)))
    }

    goal = rule.covers(part, swap.parts[at].covered(), goal)
    prove every other in rule.to { rule.due(other, goal) <= rule.due(other, asked) } by {
      less_takes_less(rule, other, goal, asked)
    }
  }

  // The scarcest part decides how much is replaced.
  @trim_swap(edit shelf, edit swap, goal)
}

// Continues a chain, by replacing what is missing of a stand-in.
fn Search.follow(edit self, edit shelf: Shelf, edit supply: Supply, target: Quantity) {
  proved require supply.continues_chain(@book)
  proved require supply.is_sound(@book, @context)
  claim @has_same_rules(old self)
  claim supply.is_sound(@book, @context) and only_moved(old shelf, old supply, shelf, supply)
  claim supply.continues_chain(@book)

  for reach in Reach.all {
    for id in @book.links_from(supply.item) {
      if supply.covered() >= target { return }
      if @book.link(id).rule.can_continue_chain() {
        @attempt(edit shelf, edit supply, id, target, reach)
      }
    }
  }
}

// Makes a swap replace just this much, and gives back whatever its parts hold beyond that.
fn Search.trim_swap(edit self, edit shelf: Shelf, edit swap: Swap, replaced: Quantity) {
  proved require swap.is_sound(@book, @context)
  proved require every at, part in @book.links[swap.link].rule.to {
    @book.links[swap.link].rule.due(part, replaced) <= swap.parts[at].total()
  }

  claim @has_same_rules(old self)
  claim swap.is_sound(@book, @context)
    and swap.is_exact(@book)
    and swap.link == old swap.link
    and swap.settled == old swap.settled
  claim every item: Text {
    shelf.left(item) + swap.holds(item) == (old shelf).left(item) + (old swap).holds(item)
  }

  claim swap.replaced == replaced

  rule = @book.link(swap.link).rule
  swap.replaced = replaced
  for at, part in rule.to {
    proof less_takes_less(rule, part, swap.settled, replaced)

    // allow(may-not-terminate): each level is one step further down a finite tree of supplies.
    @trim(edit shelf, edit swap.parts[at], Int(rule.takes(part, replaced)))
  }
}

// Gives back what a supply covers beyond `target`, starting with what's least preferred.
fn Search.trim(edit self, edit shelf: Shelf, edit supply: Supply, target: Quantity) {
  proved require supply.continues_chain(@book) and supply.settled() <= target <= supply.total()
  proved require supply.is_sound(@book, @context)
  claim @has_same_rules(old self)
  claim supply.is_sound(@book, @context) and only_moved(old shelf, old supply, shelf, supply)
  claim supply.continues_chain(@book) and supply.swaps.size <= (old supply).swaps.size
  claim supply.total() == target

  if supply.covered() <= target { return }
  @spent.note_change()
  @trim_stand_ins(edit shelf, edit supply, target, :chained)
  @trim_stand_ins(edit shelf, edit supply, target, :direct)
  if supply.covered() > target { @has_restocked = true }
  shelf.put_back(edit supply, target)
}

// Gives back the excess of the stand-ins that take at least this reach, worst rank first. What's
// settled is kept.
fn Search.trim_stand_ins(
  edit self,
  edit shelf: Shelf,
  edit supply: Supply,
  target: Quantity,
  reach: Reach,
) {
  proved require supply.continues_chain(@book) and supply.settled() <= target <= supply.total()
  proved require supply.is_sound(@book, @context)
  claim @has_same_rules(old self)
  claim supply.is_sound(@book, @context) and only_moved(old shelf, old supply, shelf, supply)
  claim supply.continues_chain(@book) and supply.swaps.size <= (old supply).swaps.size
  claim supply.total() >= target
  claim reach is :chained
    or supply.total() == target
    or every swap in supply.swaps { swap.replaced == swap.settled }

  var excess = supply.covered() - target
  for at in reverse 0..supply.swaps.size {
    invariant at <= supply.swaps.size <= (old supply).swaps.size
      and excess == supply.total() - target
      and excess >= 0
    invariant reach is :chained
      or excess == 0
      or every done in supply.swaps[at..] { done.replaced == done.settled }

    edit swap = supply.swaps[at]
    kept = max(swap.settled, if reach is :chained { @replaced_directly(swap) } else { 0 })
    cut = min(excess, swap.replaced - kept)
    if cut == 0 { continue }
    spec rule = @book.links[swap.link].rule
    prove every part in rule.to {
      rule.due(part, swap.replaced - cut) <= rule.due(part, swap.replaced)
    } by {
      less_takes_less(rule, part, swap.replaced - cut, swap.replaced)
    }

    @trim_swap(edit shelf, edit swap, swap.replaced - cut)
    excess -= cut
    proof empty_swap_holds_nothing(swap, @book, @context)
    if swap.replaced == 0 { _ = supply.swaps.remove(at) }
  }
}

// Returns how much a swap would replace if none of its parts had stand-ins.
fn Search.replaced_directly(self, swap: Swap) -> Quantity {
  claim result <= swap.replaced

  rule = @book.link(swap.link).rule
  var replaced = swap.replaced
  for at, part in rule.to {
    replaced = rule.covers(part, swap.parts[at].from_stock, replaced)
  }

  replaced
}

pub spec fn Search.has_same_rules(self, other: Search) -> Bool {
  identical(@book, other.book) and @context == other.context
}
