// A quantity, split by the length of the chains that found it, so that the longest can be given
// back first.

import ./length { Length, endless }
import ./rule { Quantity }

pub type Gains { shortest_first: List<Gain> = [] }

data Gain { length: Length, quantity: Quantity }

pub fn Gains.new() -> Gains { Gains {} }

// A gain never counts as shorter than an earlier one. It may be what that one rounded up, which
// takes no further step but comes by the same chain.
pub fn Gains.add(edit self, length: Length, quantity: Quantity) {
  if quantity > 0 {
    @shortest_first.push(Gain { length: max(length, @longest()), quantity })
  }
}

// Takes away all but this much, starting with the longest chains.
pub fn Gains.keep(edit self, quantity: Quantity) {
  var left = quantity
  for edit gain in @shortest_first {
    gain.quantity = min(gain.quantity, left)
    left -= gain.quantity
  }

  @shortest_first.retain(gain => gain.quantity > 0)
}

pub fn Gains.shorter_than(self, length: Length) -> Quantity {
  @shortest_first.sum(gain => if gain.length < length { gain.quantity } else { 0 })
}

// Returns 0 if there's no chain that short.
pub fn Gains.longest(self, below: Length = endless) -> Length {
  @shortest_first.last_where(gain => gain.length < below)?.length else 0
}
