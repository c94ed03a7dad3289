// What has been set aside for an item.

import ./gains { Gains }
import ./rule { Quantity, Rule }
import ./rulebook { LinkId, Rulebook }
import ./shelf { Shelf }

// Some of an item itself, and the swaps that stand in for more of it, best rule first.
pub data Supply { item: Text, from_stock: Quantity = 0, swaps: List<Swap> = [] }

// One use of a rule, with a supply for each of the rule's parts.
pub data Swap {
  link: LinkId,
  replaced: Quantity,
  parts: List<Supply>,
  // How much of `replaced` may no longer be traded for a better stand-in.
  settled: Quantity = 0,
  // How much of `replaced` was found at each length.
  gains: Gains = Gains(),
} where settled <= replaced

pub fn Swap.new(link: LinkId, rule: Rule) -> Swap {
  claim every item: Text { result.holds(item) == 0 }

  Swap { link, replaced: 0, parts: rule.to.map(part => Supply { item: part.item }) }
}

pub fn Supply.covered(self) -> Quantity {
  claim result == @total()

  @from_stock + @swaps.sum(swap => swap.replaced)
}

pub fn Supply.holds_any(self, items: Set<Text>) -> Bool {
  (@from_stock > 0 and items.has(@item))
    or @swaps.any(swap => swap.parts.any(part => part.holds_any(items)))
}

// Returns the stock that the supply's swaps hold.
pub fn Supply.stand_ins(self) -> Shelf {
  var shelf = Shelf { items: Map() }
  for swap in @swaps { shelf.release(swap.parts) }
  shelf
}

// Makes the supply keep all the stand-ins that it has, whatever is added to it later.
pub fn Supply.settle(edit self, book: ProofOnly<Rulebook>, context: ProofOnly<[Text]>) {
  proved require @is_sound(book, context)
  claim @is_sound(book, context) and @has_same_contents(old self)
  claim every swap in @swaps { swap.settled == swap.replaced }

  for at in 0..@swaps.size {
    // allow(may-not-terminate): each level is one step further down a finite tree of supplies.
    @swaps[at].settle(book, context)
  }
}

fn Swap.settle(edit self, book: ProofOnly<Rulebook>, context: ProofOnly<[Text]>) {
  proved require @is_sound(book, context) and @is_exact(book)
  claim @is_sound(book, context) and @is_exact(book)
  claim @link == old @link and @replaced == old @replaced and @settled == @replaced
  claim every item: Text { @holds(item) == (old self).holds(item) }

  @settled = @replaced
  for edit part in @parts { part.settle(book, context) }
}

pub fn Supply.swap_by(self, link: LinkId) -> read Swap? {
  @swaps.first_where(swap => swap.link == link)
}

pub fn Supply.remove_swap(edit self, link: LinkId) -> Swap? {
  at = try @swaps.find_where(swap => swap.link == link)
  @swaps.remove(at)
}

// A swap that replaces nothing is dropped.
pub fn Supply.add_swap(edit self, take swap: Swap) {
  if swap.replaced == 0 { return }
  at = @swaps.count(other => other.link < swap.link)
  @swaps.insert(at, swap)
}

// How much of an item has been drawn for a supply and all of its stand-ins.
pub spec fn Supply.holds(self, item: Str) -> Int {
  (if @item == item { @from_stock } else { 0 }) + @swaps.sum(swap => swap.holds(item))
}

pub spec fn Swap.holds(self, item: Str) -> Int { @parts.sum(part => part.holds(item)) }

pub spec fn Supply.total(self) -> Int { @from_stock + @swaps.sum(swap => swap.replaced) }

pub spec fn Supply.settled(self) -> Int { @swaps.sum(swap => swap.settled) }

// The supply holds and covers the same as before, by the same links.
pub spec fn Supply.has_same_contents(self, before: Supply) -> Bool {
  @item == before.item
    and @has_same_cover(before)
    and every item: Text { @holds(item) == before.holds(item) }
}

// The supply covers as much as before, with as much of its own item and by the same links.
pub spec fn Supply.has_same_cover(self, before: Supply) -> Bool {
  @from_stock == before.from_stock
    and @total() == before.total()
    and @swaps.size == before.swaps.size
    and every at, swap in @swaps { swap.link == before.swaps[at].link }
}

// Every swap in the supply, at any depth, keeps to its rule and has just what the rule calls for.
pub spec fn Supply.is_sound(self, book: Rulebook, context: [Text]) -> Bool {
  every swap in @swaps {
    swap.is_sound(book, context)
      and swap.is_exact(book)
      and swap.replaced > 0
      and swap.link < book.links.size
      and book.links[swap.link].rule.from.item == @item
  }
}

// This leaves out the swap's own quantities, which are uneven while it's being resized.
pub spec fn Swap.is_sound(self, book: Rulebook, context: [Text]) -> Bool {
  if @link >= book.links.size { return false }
  rule = book.links[@link].rule
  rule.is_allowed_in(context) and @parts.size == rule.to.size and every at, part in @parts {
    part.item == rule.to[at].item
      and part.is_sound(book, context)
      and part.continues_chain(book)
      and part.settled() <= rule.due(rule.to[at], @settled)
      and (part.swaps.size == 0 or rule.chaining is :allowed)
  }
}

pub spec fn Swap.is_exact(self, book: Rulebook) -> Bool {
  if @link >= book.links.size { return false }
  rule = book.links[@link].rule
  @parts.size == rule.to.size
    and every at, part in @parts { part.total() == rule.due(rule.to[at], @replaced) }
}

pub spec fn Supply.continues_chain(self, book: Rulebook) -> Bool {
  every swap in @swaps { book.may_continue(swap.link) }
}

pub proof fn empty_swap_holds_nothing(swap: Swap, book: Rulebook, context: [Text]) {
  require swap.is_sound(book, context), swap.is_exact(book)
  claim if swap.replaced == 0 {
    every item: Text { swap.holds(item) == 0 }
  }
}

// Stock has only moved between the shelf and the supply, so that none was made or lost, and what
// was settled still is.
pub spec fn only_moved(old_shelf: Shelf, old_supply: Supply, shelf: Shelf, supply: Supply) -> Bool {
  supply.item == old_supply.item and supply.settled() == old_supply.settled() and every item: Text {
    shelf.left(item) + supply.holds(item) == old_shelf.left(item) + old_supply.holds(item)
  }
}

// The same for one swap, which is still a use of the same link.
pub spec fn only_resized(old_shelf: Shelf, old_swap: Swap, shelf: Shelf, swap: Swap) -> Bool {
  swap.link == old_swap.link and swap.settled == old_swap.settled and every item: Text {
    shelf.left(item) + swap.holds(item) == old_shelf.left(item) + old_swap.holds(item)
  }
}

// Stock has only moved, any new stand-ins are by this link, and they don't go beyond `target`.
pub spec fn only_extended(
  old_shelf: Shelf,
  old_supply: Supply,
  shelf: Shelf,
  supply: Supply,
  link: Int,
  target: Int,
) -> Bool {
  only_moved(old_shelf, old_supply, shelf, supply)
    and supply.from_stock == old_supply.from_stock
    and supply.total() <= max(target, old_supply.total())
    and every swap in supply.swaps { swap.link == link or old_supply.swaps.has(swap) }
}

pub spec fn held(supplies: [Supply], item: Str) -> Int {
  supplies.sum(supply => supply.holds(item))
}

pub spec fn Supply.is_only_by(self, link: Int) -> Bool {
  @from_stock == 0 and every swap in @swaps { swap.link == link }
}
