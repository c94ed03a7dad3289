// What has been set aside for an item, and the stock that it was drawn from.

import ./rule { Quantity, Rule }
import ./rulebook { LinkId }

// Some of an item itself, and the swaps that stand in for more of it, best rule first.
pub data Supply { item: Text, from_stock: Quantity = 0, swaps: List<Swap> = [] }

// One use of a rule, with a supply for each of the rule's parts.
pub data Swap { link: LinkId, replaced: Quantity, parts: List<Supply> }

pub fn Swap.new(link: LinkId, rule: Rule) -> Swap {
  Swap { link, replaced: 0, parts: rule.to.map(part => Supply { item: part.item }) }
}

pub fn Supply.covered(self) -> Quantity { @from_stock + @swaps.sum(swap => swap.replaced) }

pub fn Supply.remove_swap(edit self, link: LinkId) -> Swap? {
  at = try @swaps.find_where(swap => swap.link == link)
  @swaps.remove(at)
}

// A swap that replaces nothing is dropped.
pub fn Supply.add_swap(edit self, take swap: Swap) {
  if swap.replaced == 0 { return }
  at = @swaps.count(other => other.link < swap.link)
  @swaps.insert(at, swap)
}

// The stock that no Supply holds. An item that isn't listed has none.
pub data Shelf { items: Map<Text, Quantity> }

pub fn Shelf.left(self, item: Str) -> Quantity { @items.get(item) else 0 }

// Adds the item itself to a supply, until that covers `target` or the item runs out.
pub fn Shelf.draw(edit self, edit supply: Supply, target: Quantity) {
  quantity = min(target - supply.covered(), @left(supply.item))
  if quantity <= 0 { return }
  @items[supply.item] = @left(supply.item) - quantity
  supply.from_stock += quantity
}

// Takes the item itself out of a supply, until that covers only `target` or has none left.
pub fn Shelf.put_back(edit self, edit supply: Supply, target: Quantity) {
  quantity = min(supply.covered() - target, supply.from_stock)
  if quantity <= 0 { return }
  @items[supply.item] = @left(supply.item) + quantity
  supply.from_stock -= quantity
}

// Puts back all that a supply and its stand-ins hold. The supply then no longer counts.
pub fn Shelf.release(edit self, supply: Supply) {
  if supply.from_stock > 0 { @items[supply.item] = @left(supply.item) + supply.from_stock }
  for swap in supply.swaps {
    for part in swap.parts { @release(part) }
  }
}

// Undoes `release`.
pub fn Shelf.reclaim(edit self, supply: Supply) {
  if supply.from_stock > 0 { @items[supply.item] = @left(supply.item) - supply.from_stock }
  for swap in supply.swaps {
    for part in swap.parts { @reclaim(part) }
  }
}
