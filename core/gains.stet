// A quantity, split by the length of the chains that found it, so that the longest can be given
// back first.

import ./length { Length, endless }
import ./rule { Quantity }

pub type Gains { shortest_first: List<Gain> = [] }

// `total` includes the gains before it, so that giving some back only has to look at the last few.
data Gain { length: Length, total: Quantity }

pub fn Gains.new() -> Gains { Gains {} }

// A gain never counts as shorter than an earlier one. It may be what that one rounded up, which
// takes no further step but comes by the same chain.
pub fn Gains.add(edit self, length: Length, quantity: Quantity) {
  if quantity > 0 {
    @shortest_first.push(Gain { length: max(length, @longest()), total: @total() + quantity })
  }
}

// Takes away all but this much, starting with the longest chains.
pub fn Gains.keep(edit self, quantity: Quantity) {
  while @total() > quantity and @shortest_first.pop() is some(last) {
    if @total() < quantity { @shortest_first.push(Gain { ..last, total: quantity }) }
  }
}

pub fn Gains.shorter_than(self, length: Length) -> Quantity {
  @shortest_first.last_where(gain => gain.length < length)?.total else 0
}

// Returns 0 if there's no chain that short.
pub fn Gains.longest(self, below: Length = endless) -> Length {
  @shortest_first.last_where(gain => gain.length < below)?.length else 0
}

fn Gains.total(self) -> Quantity { @shortest_first.last()?.total else 0 }
