// Sees that a need whose rules are a plain bill gets all that the stock can make.
//
// The search still chooses which part gets which stock, shortest chains first. But it's only asked
// for as much as can be made, since a kit that's asked for more may starve its own parts. Whatever
// it gives up on is drawn afterward.

part of search

// Returns how much of `target` a supply can come to by a link, if that starts a plain bill. One
// that would be left short first trades for any stock that has been freed since its last turn.
pub fn Search.begin_bill(
  edit self,
  edit shelf: Shelf,
  edit supply: Supply,
  id: LinkId,
  target: Quantity,
) -> Quantity? {
  proved require supply.is_sound(@walk.book, @walk.context)
  claim @walk.has_same_rules(old @walk)
  claim supply.is_sound(@walk.book, @walk.context)
    and only_moved(old shelf, old supply, shelf, supply)
  claim supply.has_same_cover(old supply)
  claim if result is some(most) { most <= target }

  covered = supply.covered()
  more = try most_made(@walk.book, @walk.context, shelf, id, target - covered)
  if covered + more == target or not @trade_parts(edit shelf, edit supply) { return covered + more }

  // What one part gives up may be another's own item. It's further down the bill, so this ends.
  while @trade_parts(edit shelf, edit supply) {}
  covered + (try most_made(@walk.book, @walk.context, shelf, id, target - covered))
}

// Brings a supply up to the goal that `begin_bill` gave, by the bill's first link. The search was
// never asked for more than that, so it has taken nothing that the rest can't do without.
pub fn Search.finish_bill(
  self,
  edit shelf: Shelf,
  edit supply: Supply,
  id: LinkId,
  goal: Quantity,
) {
  proved require supply.is_sound(@walk.book, @walk.context) and @walk.book.replaces(id, supply.item)
  claim supply.is_sound(@walk.book, @walk.context)
  claim only_extended(old shelf, old supply, shelf, supply, id, goal)

  var direct = Walk.direct(@walk.book, @walk.context)
  _ = direct.take_most(edit shelf, edit supply, id, goal, length: @walk.book.links.size)
}

// Has each part take its own item in place of its stand-ins, and returns whether any did.
fn Search.trade_parts(edit self, edit shelf: Shelf, edit supply: Supply) -> Bool {
  proved require supply.is_sound(@walk.book, @walk.context)
  claim @walk.has_same_rules(old @walk)
  claim supply.is_sound(@walk.book, @walk.context)
    and only_moved(old shelf, old supply, shelf, supply)
  claim supply.has_same_cover(old supply)

  var has_traded = false
  for edit swap in supply.swaps {
    for edit part in swap.parts {
      if @trade_part(edit shelf, edit part) { has_traded = true }
    }
  }

  has_traded
}

fn Search.trade_part(edit self, edit shelf: Shelf, edit part: Supply) -> Bool {
  proved require part.is_sound(@walk.book, @walk.context) and part.continues_chain(@walk.book)
  claim @walk.has_same_rules(old @walk)
  claim part.is_sound(@walk.book, @walk.context) and only_moved(old shelf, old part, shelf, part)
  claim part.continues_chain(@walk.book) and part.swaps.size <= (old part).swaps.size
  claim part.total() == (old part).total()

  traded = min(shelf.left(part.item), part.swaps.sum(swap => swap.replaced - swap.settled))
  if traded > 0 {
    // The stand-ins go first, since both together could come to more than an Int holds.
    covered = part.covered()
    _ = trim(@walk.book, proof_only(@walk.context[..]), edit shelf, edit part, covered - traded)
    shelf.draw(edit part, covered)
  }

  // allow(may-not-terminate): each level is one step further down a finite tree of supplies.
  @trade_parts(edit shelf, edit part) or traded > 0
}
