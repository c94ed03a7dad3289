// Works out how much the stock can make of an item whose rules leave no choice.
//
// In such a plain bill, each item comes from its own stock and then from its one rule. So it makes
// no difference to the totals which part draws first, and they can be found without a search.

import ./rule { Quantity }
import ./rulebook { LinkId, Rulebook }
import ./supply { Shelf }

// An item's rules are only looked up once it runs out, so a need with stock nearby doesn't pay for
// the whole of a large bill.
type Bill {
  book: read Rulebook,
  context: [Text],
  shelf: read Shelf,
  // The needed item comes first.
  items: List<Item> = [],
  places: Map<Text, Size> = Map(),
}

// `parts` is none until it has been looked up, and empty if the item has no rule.
data Item { name: Text, stock: Quantity, parts: List<Part>? = none }
data Part { place: Size, quantity: Quantity }
data Visit { place: Size, depth: Size }

// Returns how much of an item, up to `wanted`, these links and those after them can make from the
// shelf. It's none if that depends on rules that aren't a plain bill.
pub fn most_made(
  book: Rulebook,
  context: [Text],
  shelf: Shelf,
  item: Str,
  links: [LinkId],
  wanted: Quantity,
) -> Quantity? {
  claim if result is some(most) { most <= wanted }

  var bill = Bill { book, context, shelf }
  _ = bill.place_of(item)
  bill.items[0].parts = try bill.parts_by(links)

  var made: Quantity = 0, most = wanted, units = wanted
  while made < most {
    if try bill.can_make(units) { made = units } else { most = units - 1 }
    units = most - (most - made) / 2
  }

  made
}

// Passes what each item lacks on to its parts, nearest first, so that an item which several kits
// share is visited at most once for each step. It goes on past an item that can't be had, to see
// whether the rest is a plain bill.
fn Bill.can_make(edit self, units: Quantity) -> Bool? {
  var left = @items.map(item => i128(item.stock)), lacking = Deque<Visit>(), is_enough = true
  left[0] = -units
  lacking.push_back(Visit { place: 0, depth: 0 })
  while lacking.pop_front() is some(Visit { place, depth }) {
    // Only a loop of rules could go this deep.
    if depth >= @items.size { return none }

    if @items[place].parts is none {
      @items[place].parts = @parts_by(@book.links_after(@items[place].name))
      for item in @items[left.size..] { left.push(item.stock) }
    }

    parts = try @items[place].parts
    if parts.is_empty() { is_enough = false }
    balance = replace(edit left[place], 0)
    for part in parts {
      // All the stock together is far less than an i128 holds.
      after = balance.checked_mul(part.quantity)?.checked_add(left[part.place]) else return false
      if after < 0 and left[part.place] >= 0 {
        lacking.push_back(Visit { place: part.place, depth: depth + 1 })
      }

      left[part.place] = after
    }
  }

  is_enough
}

// Returns none if the links offer a choice, or any rule that a plain bill can't have.
fn Bill.parts_by(edit self, links: [LinkId]) -> List<Part>? {
  var parts = List<Part>()
  for id in links {
    rule = @book.link(id).rule
    if not rule.suits(@context) { continue }
    if not parts.is_empty() or rule.from.quantity > 1 or rule.chaining is not :allowed {
      return none
    }

    for part in rule.to {
      parts.push(Part { place: @place_of(part.item), quantity: part.quantity })
    }
  }

  parts
}

fn Bill.place_of(edit self, item: Str) -> Size {
  place = @places.get_or_insert(item, @items.size)
  if place == @items.size { @items.push(Item { name: item, stock: @shelf.left(item) }) }
  place
}
