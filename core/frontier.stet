// The items that a breadth-first look through the rules has reached, and how far it has got.

// An `Item` is whatever the caller keeps about each one. Its place is its position in `items`.
pub type Frontier<Item: Owned> {
  // In the order that they were reached, so the nearest come first.
  pub items: List<Item>,
  places: Map<Text, Size>,
  // How many of the items have had their own links looked at. It's the place of the next one.
  pub readonly explored: Size,
}

pub fn Frontier.new() -> Frontier<Item> { Frontier { items: [], places: Map(), explored: 0 } }

// Returns an item's place. One that hasn't been reached before is added at the end.
pub fn Frontier.reach(edit self, name: Str, new_item: fn() -> Item) -> Size {
  place = @places.get_or_insert(name, @items.size)
  if place == @items.size { @items.push(new_item()) }
  place
}

pub fn Frontier.get(self, name: Str) -> read Item? {
  from self

  @items[try @places.get(name)]
}

// Returns the nearest item that hasn't been explored.
pub fn Frontier.next(self) -> read Item? { @items.get(@explored) }

pub fn Frontier.mark_explored(edit self) { @explored += 1 }
