// What the caller asks for, and the revised list that answers it.

import ./rule { Positive, Quantity }
import ./supply { Shelf, Supply }

pub data Need {
  item: Text,
  quantity: Quantity,
  // What the item is for. These tags are added to the list's context, for this need alone.
  context: List<Text> = [],
}

pub fn Need.new(take item: Text, quantity: Quantity, take context: List<Text> = []) -> Need {
  Need { item, quantity, context }
}

// Something to take from stock.
pub data Line {
  // The position of the need that this serves.
  need: Size,
  item: Text,
  quantity: Positive,
}

// The part of a need that nothing covers, in the needed item's own units.
pub data Shortage { need: Size, item: Text, quantity: Positive }

pub data Plan {
  // The revised list, in the order of the needs.
  lines: List<Line>,
  shortages: List<Shortage>,
  // The stock that remains once the lines are taken.
  leftover: Map<Text, Quantity>,
}

// Writes out the plan in which each need gets the supply at the same position.
pub fn write_up(needs: [Need], supplies: [Supply], take shelf: Shelf) -> Plan {
  var lines = List<Line>(), shortages = List<Shortage>()
  for need, supply in supplies {
    if supply.from_stock > 0 {
      lines.push(Line { need, item: supply.item, quantity: supply.from_stock })
    }

    missing = needs[need].quantity - supply.covered()
    if missing > 0 {
      shortages.push(Shortage { need, item: supply.item, quantity: missing })
    }
  }

  Plan { lines, shortages, leftover: take shelf.items }
}
