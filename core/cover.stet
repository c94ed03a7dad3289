// What it means for a need to be covered or reported short. These definitions are only used by
// claims, and read just the plan that the caller gets.

import ./plan { Line, Need, Plan, Shortage }
import ./rule { Amount }
import ./rulebook { Link, Rulebook }

// Each need's lines cover all of it but its shortage, and nothing is short that isn't needed.
pub spec fn accounts_for(plan: Plan, book: Rulebook, needs: [Need]) -> Bool {
  (every at, need in needs {
    cover(
      lines_of(plan.lines, at),
      book,
      0,
      need.item,
      need.quantity - short_of(plan.shortages, at),
    )
  })
    and every shortage in plan.shortages {
      shortage.need < needs.size and shortage.item == needs[shortage.need].item
    }
}

pub spec fn lines_of(lines: [Line], need: Int) -> [Line] { lines.filter(line => line.need == need) }

pub spec fn short_of(shortages: [Shortage], need: Int) -> Int {
  shortages.sum(shortage => if shortage.need == need { shortage.quantity } else { 0 })
}

// The lines, whose chains reach `item` after `depth` steps, are worth exactly `quantity` of it.
// They are a line of the item itself, if any, and then whole kits. No line is counted twice or left
// out.
pub spec fn cover(lines: [Line], book: Rulebook, depth: Int, item: Str, quantity: Int) -> Bool {
  decreases (lines.size, steps_left(lines, depth), 1)

  last = lines.last() else return quantity == 0
  if not 0 <= depth < last.chain.size {
    return lines.size == 1 and last.item == item and last.quantity == quantity
  }

  replaced = last.chain[depth].from.quantity
  any start in 0..lines.size {
    cover(lines[..start], book, depth, item, quantity - replaced) and any link in book.links {
      link.rule.from.item == item
        and are_parts(lines[start..], book, depth, link, link.rule.to.size, replaced)
    }
  }
}

// The lines are the first `count` parts of a link's kit, each in the quantity that the ratio calls
// for to replace this much.
pub spec fn are_parts(
  lines: [Line],
  book: Rulebook,
  depth: Int,
  link: Link,
  count: Int,
  replaced: Int,
) -> Bool {
  decreases (lines.size, steps_left(lines, depth), 0)

  if not 0 < count <= link.rule.to.size { return count == 0 and lines.size == 0 }
  part = link.rule.to[count - 1]
  any start in 0..lines.size {
    are_parts(lines[..start], book, depth, link, count - 1, replaced)
      and (every line in lines[start..] { goes_through(line, depth, link, part, replaced) })
      and cover(lines[start..], book, depth + 1, part.item, link.rule.due(part, replaced))
  }
}

// The line's step at `depth` uses the link to replace this much, and leads to this part of its kit.
pub spec fn goes_through(line: Line, depth: Int, link: Link, part: Amount, replaced: Int) -> Bool {
  if not 0 <= depth < line.chain.size { return false }
  step = line.chain[depth]
  step.rule == link.rule.name
    and step.is_backward == link.is_backward
    and step.from.quantity == replaced
    and step.to.item == part.item
}

spec fn steps_left(lines: [Line], depth: Int) -> Int {
  last = lines.last() else return 0
  max(last.chain.size - depth, 0)
}

// Appending a whole kit to some lines covers that much more.
internal proof fn add_kit(
  lines: [Line],
  kit: [Line],
  book: Rulebook,
  depth: Int,
  link: Link,
  quantity: Int,
  replaced: Int,
) {
  require book.links.has(link), link.rule.to.size > 0
  require cover(lines, book, depth, link.rule.from.item, quantity)
  require are_parts(kit, book, depth, link, link.rule.to.size, replaced)
  claim cover(lines + kit, book, depth, link.rule.from.item, quantity + replaced)

  all = lines + kit
  prove identical(all[..lines.size], lines) and identical(all[lines.size..], kit)
}

internal proof fn add_part(
  kit: [Line],
  more: [Line],
  book: Rulebook,
  depth: Int,
  link: Link,
  count: Int,
  replaced: Int,
) {
  require 0 <= count < link.rule.to.size, replaced > 0
  require are_parts(kit, book, depth, link, count, replaced)
  require every line in more {
    goes_through(line, depth, link, link.rule.to[count], replaced)
  }

  require cover(
    more,
    book,
    depth + 1,
    link.rule.to[count].item,
    link.rule.due(link.rule.to[count], replaced),
  )
  claim are_parts(kit + more, book, depth, link, count + 1, replaced)

  all = kit + more
  prove identical(all[..kit.size], kit) and identical(all[kit.size..], more)
}
