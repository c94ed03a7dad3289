// What the caller asks for, and the revised list that answers it.

import ./rule { Amount, Positive, Quantity }
import ./rulebook { Rulebook }
import ./supply { Shelf, Supply, held }

pub data Need {
  item: Text,
  quantity: Quantity,
  // What the item is for. These tags are added to the list's context, for this need alone.
  context: List<Text> = [],
}

pub fn Need.new(take item: Text, quantity: Quantity, take context: List<Text> = []) -> Need {
  Need { item, quantity, context }
}

// One substitution in a chain. With a kit, `to` is the part that the chain goes through.
pub data Step { rule: Text, from: Amount, to: Amount, is_backward: Bool = false }

// Something to take from stock.
pub data Line {
  // The position of the need that this serves.
  need: Size,
  item: Text,
  quantity: Positive,
  // The substitutions that lead from the needed item to this one. It's empty for the item itself.
  chain: List<Step> = [],
}

// Prints as "200 oil for 250 butter [rule]", with a "for" for each step.
Line is Shown {
  fn text(self) -> Text {
    var text = "{@quantity} {@item}"
    for step in reverse @chain {
      text.add(" for {step.from.quantity} {step.from.item} [{step.rule}]")
    }

    text
  }
}

// The part of a need that nothing covers, in the needed item's own units.
pub data Shortage { need: Size, item: Text, quantity: Positive }

pub data Plan {
  // The revised list, in the order of the needs.
  lines: List<Line>,
  shortages: List<Shortage>,
  // The stock that remains once the lines are taken.
  leftover: Map<Text, Quantity>,
}

// Writes out the plan in which each need gets the supply at the same position.
pub fn write_up(book: Rulebook, needs: [Need], supplies: [Supply], take shelf: Shelf) -> Plan {
  claim every item: Text { used(result.lines, item) == held(supplies, item) }
  claim identical(result.leftover, old shelf.items)

  var lines = List<Line>(), shortages = List<Shortage>(), chain = List<Step>()
  for need, supply in supplies {
    add_lines(edit lines, book, need, supply, edit chain)
    missing = needs[need].quantity - supply.covered()
    if missing > 0 {
      shortages.push(Shortage { need, item: supply.item, quantity: missing })
    }
  }

  Plan { lines, shortages, leftover: take shelf.items }
}

// `chain` is the steps that lead to this supply, and is left as it was found.
fn add_lines(
  edit lines: List<Line>,
  book: Rulebook,
  need: Size,
  supply: Supply,
  edit chain: List<Step>,
) {
  claim every item: Text {
    used(lines, item) == used(old lines, item) + supply.holds(item)
  }

  if supply.from_stock > 0 {
    lines.push(Line { need, item: supply.item, quantity: supply.from_stock, chain })
  }

  for swap in supply.swaps {
    link = book.link(swap.link)
    for part in swap.parts {
      chain.push(Step {
        rule: link.rule.name,
        from: Amount(supply.item, swap.replaced),
        to: Amount(part.item, part.covered()),
        is_backward: link.is_backward,
      })

      add_lines(edit lines, book, need, part, edit chain)
      _ = chain.pop()
    }
  }
}

pub spec fn used(lines: [Line], item: Str) -> Int {
  lines.sum(line => if line.item == item { line.quantity } else { 0 })
}

internal spec fn Need.asks_for(self, item: Str) -> Bool { @item == item and @quantity > 0 }
