// What has been set aside for an item, and the stock that it was drawn from.

import ./rule { Quantity }

pub data Supply { item: Text, from_stock: Quantity = 0 }

pub fn Supply.covered(self) -> Quantity { @from_stock }

// The stock that no Supply holds. An item that isn't listed has none.
pub data Shelf { items: Map<Text, Quantity> }

pub fn Shelf.left(self, item: Str) -> Quantity { @items.get(item) else 0 }

// Adds the item itself to a supply, until that covers `target` or the item runs out.
pub fn Shelf.draw(edit self, edit supply: Supply, target: Quantity) {
  quantity = min(target - supply.covered(), @left(supply.item))
  if quantity <= 0 { return }
  @items[supply.item] = @left(supply.item) - quantity
  supply.from_stock += quantity
}
