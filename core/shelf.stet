// The stock that's still free, and the ways in which it's taken and put back.

import ./plan { Line, used }
import ./rule { Quantity }
import ./supply { Supply, held }

// The stock that no Supply holds. An item that isn't listed has none.
pub data Shelf { items: Map<Text, Quantity> }

pub fn Shelf.left(self, item: Str) -> Quantity { @items.get(item) else 0 }

// Adds the item itself to a supply, until that covers `target` or the item runs out.
pub fn Shelf.draw(edit self, edit supply: Supply, target: Quantity) {
  quantity = min(target - supply.covered(), @left(supply.item))
  if quantity <= 0 { return }
  @remove(supply.item, quantity)
  supply.from_stock += quantity
}

// Takes the item itself out of a supply, until that covers only `target` or has none left.
pub fn Shelf.put_back(edit self, edit supply: Supply, target: Quantity) {
  quantity = min(supply.covered() - target, supply.from_stock)
  if quantity <= 0 { return }
  @add(supply.item, quantity)
  supply.from_stock -= quantity
}

// Puts back all that the supplies and their stand-ins hold. The supplies then no longer count.
pub fn Shelf.release(edit self, supplies: [Supply]) {
  claim every item: Text { @left(item) == (old self).left(item) + held(supplies, item) }

  for supply in supplies {
    @add(supply.item, supply.from_stock)
    for swap in supply.swaps { @release(swap.parts) }
  }
}

// Undoes `release`.
pub fn Shelf.reclaim(edit self, supplies: [Supply]) {
  claim every item: Text { @left(item) == (old self).left(item) - held(supplies, item) }

  for supply in supplies {
    @remove(supply.item, supply.from_stock)
    for swap in supply.swaps { @reclaim(swap.parts) }
  }
}

// Takes the stock that a plan's lines list.
pub fn Shelf.take_lines(edit self, lines: [Line]) {
  claim every item: Text { @left(item) == (old self).left(item) - used(lines, item) }

  for line in lines { @remove(line.item, line.quantity) }
}

// Undoes `take_lines`.
pub fn Shelf.put_back_lines(edit self, lines: [Line]) {
  claim every item: Text { @left(item) == (old self).left(item) + used(lines, item) }

  for line in lines { @add(line.item, line.quantity) }
}

// Moving nothing leaves the map alone, so a leftover lists just the items that the stock did.
fn Shelf.add(edit self, item: Str, quantity: Quantity) {
  if quantity > 0 { @items[item] = @left(item) + quantity }
}

fn Shelf.remove(edit self, item: Str, quantity: Quantity) {
  if quantity > 0 { @items[item] -= quantity }
}
