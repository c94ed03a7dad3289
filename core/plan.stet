// What the caller asks for, and the revised list that answers it.

import ./cover { accounts_for, add_kit, add_part, are_parts, cover, lines_of, short_of }
import ./limits { gives_only_named, keeps_limits }
import ./rule { Amount, Positive, Quantity }
import ./rulebook { Link, Rulebook }
import ./shares { unreplaced }
import ./shelf { Shelf }
import ./supply { Supply, held }
import ./ties { is_from, is_written_from }

pub data Need {
  item: Text,
  quantity: Quantity,
  // What the item is for. These tags are added to the list's context, for this need alone.
  context: List<Text> = [],
  // The most of the quantity that stand-ins may cover, by all their chains together.
  limit: Quantity? = none,
}

pub fn Need.new(
  take item: Text,
  quantity: Quantity,
  take context: List<Text> = [],
  limit: Quantity? = none,
) -> Need {
  Need { item, quantity, context, limit }
}

// Returns how much of the need may be covered in all, if it has this much of its own item.
internal fn Need.target(self, own: Quantity) -> Quantity {
  limit = @limit else return @quantity
  own + min(limit, @quantity - own)
}

// One substitution in a chain. With a kit, `to` is the part that the chain goes through.
pub data Step { rule: Text, from: Amount, to: Amount, is_backward: Bool = false }

// Something to take from stock.
pub data Line {
  // The position of the need that this serves.
  need: Size,
  item: Text,
  quantity: Positive,
  // The substitutions that lead from the needed item to this one. It's empty for the item itself.
  chain: List<Step> = [],
}

// Prints as "200 oil for 250 butter [rule]", with a "for" for each step.
Line is Shown {
  fn text(self) -> Text {
    var text = "{@quantity} {@item}"
    for step in reverse @chain {
      text.add(" for {step.from.quantity} {step.from.item} [{step.rule}]")
    }

    text
  }
}

// The part of a need that nothing covers, in the needed item's own units.
pub data Shortage { need: Size, item: Text, quantity: Positive }

pub data Plan {
  // The revised list, in the order of the needs.
  lines: List<Line>,
  shortages: List<Shortage>,
  // The stock that remains once the lines are taken.
  leftover: Map<Text, Quantity>,
}

// Writes out the plan in which each need gets the supply at the same position.
pub fn write_up(
  book: Rulebook,
  needs: [Need],
  context: [Text],
  supplies: [Supply],
  take shelf: Shelf,
) -> Plan {
  proved require supplies.size == needs.size and every at, supply in supplies {
    supply.item == needs[at].item
      and supply.is_sound(book, context + needs[at].context)
      and supply.total() <= needs[at].quantity
      and needs[at].allows(supply.total() - supply.from_stock)
  }

  claim accounts_for(result, book, needs)
  claim keeps_limits(result, needs) and gives_only_named(result.lines, needs)
  claim every at, supply in supplies { unreplaced(result.lines, at) == supply.from_stock }
  claim every item: Text { used(result.lines, item) == held(supplies, item) }
  claim is_written_from(result, book, needs, supplies)
  claim identical(result.leftover, old shelf.items)
  claim every line in result.lines { line.obeys(book, needs, context) }

  var lines = List<Line>(), shortages = List<Shortage>(), chain = List<Step>()
  for need, supply in supplies {
    invariant every done in 0..need { unreplaced(lines, done) == supplies[done].from_stock }
    invariant every line in lines { line.need < need }
    invariant every shortage in shortages {
      shortage.need < need and shortage.item == needs[shortage.need].item
    }

    invariant every done in 0..need {
      cover(lines_of(lines, done), book, 0, needs[done].item, supplies[done].total())
    }

    invariant every done in 0..need {
      short_of(shortages, done) == needs[done].quantity - supplies[done].total()
    }

    lines.append(
      lines_for(book, proof_only(context + needs[need].context), need, supply, edit chain)
    )
    missing = needs[need].quantity - supply.covered()
    if missing > 0 {
      shortages.push(Shortage { need, item: supply.item, quantity: missing })
    }
  }

  Plan { lines, shortages, leftover: take shelf.items }
}

// `chain` is the steps that lead to this supply.
fn lines_for(
  book: Rulebook,
  context: ProofOnly<[Text]>,
  need: Size,
  supply: Supply,
  edit chain: List<Step>,
) -> List<Line> {
  spec start = if (old chain).size == 0 { supply.item } else { (old chain)[0].from.item }
  proved require supply.is_sound(book, context)
    and (chain.size == 0 or supply.continues_chain(book))
  proved require leads(chain, start, supply.item)
    and is_lawful(chain, book, context, supply.swaps.size > 0)
  claim chain == old chain
  claim unreplaced(result, need) == if chain.size == 0 { supply.from_stock } else { 0 }
  claim cover(result, book, chain.size, supply.item, supply.total())
  claim every line in result { chain.is_prefix_of(line.chain) }
  claim every line in result {
    if chain.size == 0 { is_from(line, supply, book) } else { line.chain.first() == chain[0] }
  }

  claim every item: Text { used(result, item) == supply.holds(item) }
  claim every line in result {
    line.need == need and line.is_reached_from(start, book, context)
  }

  var lines = List<Line>()
  if supply.from_stock > 0 {
    lines.push(Line { need, item: supply.item, quantity: supply.from_stock, chain })
  }

  for at, swap in supply.swaps {
    invariant cover(
      lines,
      book,
      chain.size,
      supply.item,
      supply.from_stock + supply.swaps[..at].sum(done => done.replaced),
    )
    invariant every line in lines { chain.is_prefix_of(line.chain) }
    invariant every line in lines {
      if chain.size == 0 { is_from(line, supply, book) } else { line.chain.first() == chain[0] }
    }

    invariant every line in lines {
      line.need == need and line.is_reached_from(start, book, context)
    }

    invariant every item: Text {
      used(lines, item) + supply.swaps[at..].sum(rest => rest.holds(item)) == supply.holds(item)
    }

    link = book.link(swap.link)
    spec before = lines
    for next, part in swap.parts {
      invariant unreplaced(lines, need) == unreplaced(before, need)
      invariant are_parts(lines[before.size..], book, chain.size, link, next, swap.replaced)
      invariant chain == old chain
      invariant every item: Text {
        used(lines, item) == used(before, item) + held(swap.parts[..next], item)
      }

      chain.push(Step {
        rule: link.rule.name,
        from: Amount(supply.item, swap.replaced),
        to: Amount(part.item, part.covered()),
        is_backward: link.is_backward,
      })

      prove chain[chain.size - 1].applies(link)
      spec kit = lines[before.size..]
      more = lines_for(book, context, need, part, edit chain)
      _ = chain.pop()
      proof add_part(kit, more, book, chain.size, link, next, swap.replaced)
      lines.append(more)
    }

    // The parts' lines now make a whole kit, so they cover what the swap replaces.
    spec covered = supply.from_stock + supply.swaps[..at].sum(done => done.replaced)
    proof add_kit(before, lines[before.size..], book, chain.size, link, covered, swap.replaced)
  }

  lines
}

// The package's claims are written in terms of these definitions.

pub spec fn used(lines: [Line], item: Str) -> Int {
  lines.sum(line => if line.item == item { line.quantity } else { 0 })
}

// The line's chain goes from its need's item to its own, by rules that apply to that need.
pub spec fn Line.obeys(self, book: Rulebook, needs: [Need], context: [Text]) -> Bool {
  @need < needs.size and @is_reached_from(needs[@need].item, book, context + needs[@need].context)
}

pub spec fn Line.is_reached_from(self, start: Str, book: Rulebook, context: [Text]) -> Bool {
  leads(@chain, start, @item) and is_lawful(@chain, book, context, goes_on: false)
}

// Each step replaces the item that the one before it gave.
pub spec fn leads(chain: [Step], start: Str, end: Str) -> Bool {
  if chain.size == 0 { return start == end }
  chain[0].from.item == start
    and chain[chain.size - 1].to.item == end
    and every at in 1..chain.size { chain[at].from.item == chain[at - 1].to.item }
}

// Each step applies one of the book's links, in a context and at a place in the chain that the link
// allows. `goes_on` says whether another step is to follow these.
pub spec fn is_lawful(chain: [Step], book: Rulebook, context: [Text], goes_on: Bool) -> Bool {
  every at, step in chain {
    any link in book.links {
      step.applies(link)
        and link.rule.is_allowed_in(context)
        and (at == 0 or (link.rule.chaining is not :final and link.rule.tie is none))
        and ((at == chain.size - 1 and not goes_on) or link.rule.chaining is :allowed)
    }
  }
}

// The step goes the link's way, and gives just as much of a part as the link's ratio calls for.
pub spec fn Step.applies(self, link: Link) -> Bool {
  @rule == link.rule.name
    and @is_backward == link.is_backward
    and @from.item == link.rule.from.item
    and any part in link.rule.to {
      @to.item == part.item and @to.quantity == link.rule.due(part, @from.quantity)
    }
}

internal spec fn Need.asks_for(self, item: Str) -> Bool { @item == item and @quantity > 0 }

// Whether stand-ins may cover this much of the need.
internal spec fn Need.allows(self, replaced: Int) -> Bool {
  limit = @limit else return true
  replaced <= limit
}
