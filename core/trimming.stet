// Gives back what a supply has drawn and can't use, longest chains and worst ranks first.

import ./length { Length, endless }
import ./rule { Quantity, less_takes_less }
import ./rulebook { Rulebook }
import ./shelf { Shelf }
import ./supply { Supply, Swap, empty_swap_holds_nothing, only_moved, only_resized }

// What a trim gave up, from least to most. Where quantities were rounded up, a part may come to
// cover less and yet free no stock.
pub type Trimmed = nothing | cover | stock

fn Trimmed.add(edit self, other: Trimmed) {
  if Int(other) > Int(self) { self = other }
}

// Makes a swap replace just this much, and gives back whatever its parts hold beyond that.
pub fn trim_swap(
  book: Rulebook,
  context: ProofOnly<[Text]>,
  edit shelf: Shelf,
  edit swap: Swap,
  replaced: Quantity,
) -> Trimmed {
  proved require swap.is_sound(book, context)
  proved require every at, part in book.links[swap.link].rule.to {
    book.links[swap.link].rule.due(part, replaced) <= swap.parts[at].total()
  }

  claim swap.is_sound(book, context) and swap.is_exact(book)
  claim only_resized(old shelf, old swap, shelf, swap)
  claim swap.replaced == replaced
  claim every item: Text { shelf.left(item) >= (old shelf).left(item) }

  rule = book.link(swap.link).rule
  swap.gains.keep(replaced)
  swap.replaced = replaced
  var trimmed = Trimmed.nothing
  for at, part in rule.to {
    proof less_takes_less(rule, part, swap.settled, replaced)
    due = Int(rule.takes(part, replaced))

    // allow(may-not-terminate): each level is one step further down a finite tree of supplies.
    trimmed.add(trim(book, context, edit shelf, edit swap.parts[at], due))
  }

  trimmed
}

// Gives back what a supply covers beyond `target`, starting with what's least preferred.
pub fn trim(
  book: Rulebook,
  context: ProofOnly<[Text]>,
  edit shelf: Shelf,
  edit supply: Supply,
  target: Quantity,
) -> Trimmed {
  proved require supply.continues_chain(book) and supply.settled() <= target <= supply.total()
  proved require supply.is_sound(book, context)
  claim supply.is_sound(book, context) and only_moved(old shelf, old supply, shelf, supply)
  claim supply.continues_chain(book) and supply.swaps.size <= (old supply).swaps.size
  claim supply.total() == target
  claim every item: Text { shelf.left(item) >= (old shelf).left(item) }

  if supply.covered() <= target { return :nothing }
  var trimmed = Trimmed.cover, length = endless
  while length > 0 and supply.covered() > target {
    length = supply.swaps.map(swap => swap.gains.longest(below: length)).max() else 0
    trimmed.add(trim_stand_ins(book, context, edit shelf, edit supply, target, length))
  }

  if supply.covered() > target { trimmed = :stock }
  shelf.put_back(edit supply, target)
  trimmed
}

// Gives back the excess of the stand-ins whose chains are at least this long, worst rank first.
// What's settled is kept.
fn trim_stand_ins(
  book: Rulebook,
  context: ProofOnly<[Text]>,
  edit shelf: Shelf,
  edit supply: Supply,
  target: Quantity,
  length: Length,
) -> Trimmed {
  proved require supply.continues_chain(book) and supply.settled() <= target <= supply.total()
  proved require supply.is_sound(book, context)
  claim supply.is_sound(book, context) and only_moved(old shelf, old supply, shelf, supply)
  claim supply.continues_chain(book) and supply.swaps.size <= (old supply).swaps.size
  claim supply.total() >= target
  claim every item: Text { shelf.left(item) >= (old shelf).left(item) }
  claim length > 0
    or supply.total() == target
    or every swap in supply.swaps { swap.replaced == swap.settled }

  var trimmed = Trimmed.nothing, excess = supply.covered() - target
  for at in reverse 0..supply.swaps.size {
    invariant at <= supply.swaps.size <= (old supply).swaps.size
      and excess == supply.total() - target
      and excess >= 0
    invariant length > 0
      or excess == 0
      or every done in supply.swaps[at..] { done.replaced == done.settled }

    edit swap = supply.swaps[at]
    kept = max(swap.settled, swap.gains.shorter_than(length))
    cut: Quantity = min(excess, swap.replaced - kept)
    if cut == 0 { continue }
    spec rule = book.links[swap.link].rule
    prove every part in rule.to {
      rule.due(part, swap.replaced - cut) <= rule.due(part, swap.replaced)
    } by {
      less_takes_less(rule, part, swap.replaced - cut, swap.replaced)
    }

    trimmed.add(trim_swap(book, context, edit shelf, edit swap, swap.replaced - cut))
    excess -= cut
    proof empty_swap_holds_nothing(swap, book, context)
    if swap.replaced == 0 { _ = supply.swaps.remove(at) }
  }

  trimmed
}
