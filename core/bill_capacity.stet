// Works out how much the stock can make of an item whose rules leave no choice.
//
// In such a plain bill, each item comes from its own stock and then from its one rule. So it makes
// no difference to the totals which part draws first, and they can be found without a search.

import ./frontier { Frontier }
import ./rule { Positive, Quantity }
import ./rulebook { LinkId, Rulebook }
import ./shelf { Shelf }

type Bill {
  book: read Rulebook,
  context: [Text],
  shelf: read Shelf,
  // The needed item and those that it leads to.
  frontier: Frontier<Item> = Frontier(),
}

// `uses` is how many of the bill's rules have the item as a part.
data Item { name: Text, stock: Quantity, parts: List<Part> = [], uses: Size = 0 }
data Part { place: Size, quantity: Positive }

// Returns how much of its item, up to `wanted`, a link and those after it can make from the shelf.
// It's none if they turn out not to be a plain bill.
pub fn most_made(
  book: Rulebook,
  context: [Text],
  shelf: Shelf,
  first: LinkId,
  wanted: Quantity,
) -> Quantity? {
  claim if result is some(most) { most <= wanted }

  var bill = Bill { book, context, shelf }
  _ = bill.reach(book.link(first).rule.from.item)
  if not bill.explore_next([first]) { return none }

  // The part that's explored doubles, so a need with stock nearby doesn't pay for a large bill.
  loop {
    order = try bill.top_down()
    if bill.can_make(wanted, order) { return wanted }
    if bill.frontier.next() is none { return bill.most_up_to(wanted, order) }
    size = 2 * bill.frontier.explored
    while bill.frontier.explored < size and bill.frontier.next() is some(item) {
      if not bill.explore_next(book.links_after(item.name)) { return none }
    }
  }
}

// Bisects, starting with what could be made if no stock were shared, since that's often the answer.
fn Bill.most_up_to(self, wanted: Quantity, order: [Size]) -> Quantity {
  claim result <= wanted

  var unshared = @stocks()
  for place in reverse order {
    kits = @frontier.items[place].parts.map(part => unshared[part.place] / part.quantity)
    unshared[place] += (kits.min() else 0)
  }

  var made: Quantity = 0, most = Int(min(unshared[0], i128(wanted))), units = most
  while made < most {
    if @can_make(units, order) { made = units } else { most = units - 1 }
    units = most - (most - made) / 2
  }

  made
}

fn Bill.stocks(self) -> List<i128> { @frontier.items.map(item => i128(item.stock)) }

// Passes what each item lacks on to its parts.
fn Bill.can_make(self, units: Quantity, order: [Size]) -> Bool {
  var left = @stocks()
  left[0] = -units
  for place in order {
    if left[place] >= 0 { continue }
    if @frontier.items[place].parts.is_empty() { return false }
    for part in @frontier.items[place].parts {
      // All the stock together is far less than an i128 holds.
      left[part.place] =
        left[place].checked_mul(part.quantity)?.checked_add(left[part.place]) else return false
    }
  }

  true
}

// Returns the places of the items, with each after all that use it, or none if the rules loop.
fn Bill.top_down(self) -> List<Size>? {
  var uses = @frontier.items.map(item => item.uses), order: List<Size> = [0], done = 0
  if uses[0] > 0 { return none }
  while order.get(done) is some(place) {
    done += 1
    for part in @frontier.items[place].parts {
      uses[part.place] -= 1
      if uses[part.place] == 0 { order.push(part.place) }
    }
  }

  if order.size == @frontier.items.size { order } else { none }
}

// Adds the next item's rule. Returns false if its links offer a choice, or aren't plain.
fn Bill.explore_next(edit self, links: [LinkId]) -> Bool {
  var parts = List<Part>()
  for id in links {
    rule = @book.link(id).rule
    if not rule.suits(@context) { continue }
    if not parts.is_empty() or rule.from.quantity > 1 or rule.chaining is not :allowed {
      return false
    }

    for part in rule.to {
      place = @reach(part.item)
      @frontier.items[place].uses += 1
      parts.push(Part { place, quantity: part.quantity })
    }
  }

  @frontier.items[@frontier.explored].parts = parts
  @frontier.mark_explored()
  true
}

fn Bill.reach(edit self, name: Str) -> Size {
  @frontier.reach(name, () => Item { name, stock: @shelf.left(name) })
}
