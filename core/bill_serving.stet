// Sees that a need whose rules are a plain bill gets all that the stock can make.
//
// `begin_bill` says how much that is. The need's search is only asked for that much, since a kit
// that's asked for more may starve its own parts. It still chooses which part gets which stock,
// shortest chains first, and `finish_bill` then draws whatever it gave up on.

import ./bill_capacity { most_made }
import ./rule { Quantity }
import ./rulebook { LinkId, Rulebook }
import ./shelf { Shelf }
import ./supply { Supply, only_extended, only_moved }
import ./trimming { trim }
import ./walk { Walk }

// The bill's first link, and how much the need's supply can come to by it.
pub data PlainBill { first: LinkId, most: Quantity }

// Returns none unless these links, which are all that the supply may use without a tie, start a
// plain bill. One that would be left short of `target` first trades for any stock that has been
// freed since its last turn.
pub fn begin_bill(
  book: Rulebook,
  context: [Text],
  edit shelf: Shelf,
  edit supply: Supply,
  untied: [LinkId],
  target: Quantity,
) -> PlainBill? {
  proved require supply.is_sound(book, context)
  claim supply.is_sound(book, context) and only_moved(old shelf, old supply, shelf, supply)
  claim supply.has_same_cover(old supply)
  claim if result is some(bill) { bill.most <= target and untied.has(bill.first) }

  [first] = untied else return none
  covered = supply.covered()
  var more = try most_made(book, context, shelf, first, target - covered)
  if covered + more < target and trade_parts(book, proof_only(context), edit shelf, edit supply) {
    // What one part gives up may be another's own item. It's further down the bill, so this ends.
    while trade_parts(book, proof_only(context), edit shelf, edit supply) {}
    more = try most_made(book, context, shelf, first, target - covered)
  }

  PlainBill { first, most: covered + more }
}

// Brings a supply up to the most that its bill can make. The search was never asked for more than
// that, so it has taken nothing that the rest can't do without, and one walk with no rounds is
// enough.
pub fn finish_bill(
  book: Rulebook,
  context: [Text],
  edit shelf: Shelf,
  edit supply: Supply,
  bill: PlainBill,
) {
  proved require supply.is_sound(book, context) and book.replaces(bill.first, supply.item)
  claim supply.is_sound(book, context)
  claim only_extended(old shelf, old supply, shelf, supply, bill.first, bill.most)

  if supply.covered() >= bill.most { return }
  var walk = Walk.direct(book, context)
  _ = walk.take_most(edit shelf, edit supply, bill.first, bill.most, book.longest_chain())
}

// Has each part take its own item in place of its stand-ins, and returns whether any did.
//
// A walk trades too, but only as a side effect of being asked for more than it can find: its parts
// draw their own items, and the longest chains are then trimmed. A bill is never asked for more
// than it can make, and how much that is depends on what the trades free. So it has to trade
// beforehand. Other rules can't trade this way, since nothing says beforehand whether they'll stay
// short.
fn trade_parts(
  book: Rulebook,
  context: ProofOnly<[Text]>,
  edit shelf: Shelf,
  edit supply: Supply,
) -> Bool {
  proved require supply.is_sound(book, context)
  claim supply.is_sound(book, context) and only_moved(old shelf, old supply, shelf, supply)
  claim supply.has_same_cover(old supply)

  var has_traded = false
  for edit swap in supply.swaps {
    for edit part in swap.parts {
      if trade_part(book, context, edit shelf, edit part) { has_traded = true }
    }
  }

  has_traded
}

fn trade_part(
  book: Rulebook,
  context: ProofOnly<[Text]>,
  edit shelf: Shelf,
  edit part: Supply,
) -> Bool {
  proved require part.is_sound(book, context) and part.continues_chain(book)
  claim part.is_sound(book, context) and only_moved(old shelf, old part, shelf, part)
  claim part.continues_chain(book) and part.swaps.size <= (old part).swaps.size
  claim part.total() == (old part).total()

  traded = min(shelf.left(part.item), part.swaps.sum(swap => swap.replaced - swap.settled))
  if traded > 0 {
    // The stand-ins go first, since both together could come to more than an Int holds.
    covered = part.covered()
    _ = trim(book, context, edit shelf, edit part, covered - traded)
    shelf.draw(edit part, covered)
  }

  // allow(may-not-terminate): each level is one step further down a finite tree of supplies.
  trade_parts(book, context, edit shelf, edit part) or traded > 0
}
