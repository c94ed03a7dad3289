// What a workshop is asked to build, and the lots that answer it.

import ./plan { Line, Need, Shortage }
import ./rule { Positive, Quantity }

pub data Order {
  units: Quantity,
  // What one unit needs. A need's limit is for one unit too.
  needs: List<Need>,
  // These tags are added to the context, for this order's needs alone.
  context: List<Text> = [],
}

pub fn Order.new(units: Quantity, take needs: List<Need>, take context: List<Text> = []) -> Order {
  Order { units, needs, context }
}

internal fn Order.is_too_large(self) -> Bool {
  @needs.any(need => need.quantity.checked_mul(@units) is none)
}

// Returns the plain list for this many of the order's units.
internal fn Order.needs_for(self, units: Quantity) -> List<Need> {
  // A limit above the quantity allows no more than the quantity does, and its product may not fit.
  @needs.map(need => Need {
    ..need,
    quantity: need.quantity * units,
    limit: need.limit.map(limit => min(limit, need.quantity) * units),
  })
}

// The units of the order at this position, times one of its quantities, don't fit in an Int.
pub data OrderTooLarge { order: Size }

OrderTooLarge is Shown {
  fn text(self) -> Text {
    "the order at position {@order} needs more of an item than an Int holds"
  }
}

// Some of an order's units, which are planned together as one list and so make the same ties.
pub data Lot {
  units: Positive,
  // The names of those ties, in alphabetical order.
  ties: List<Text>,
  // What all of those units take. A line's `need` is a position among the order's needs.
  lines: List<Line>,
}

// What becomes of one order.
pub data Outcome {
  lots: List<Lot>,
  unbuilt: Quantity,
  // What the unbuilt units would still lack, if they had whatever is left once every order has had
  // its turn and the earlier orders' unbuilt units have had theirs.
  shortages: List<Shortage> = [],
}

pub data Production {
  // One for each order, in the same order.
  outcomes: List<Outcome>,
  // The stock that remains once every lot's lines are taken.
  leftover: Map<Text, Quantity>,
}
