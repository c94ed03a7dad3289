// Weighs the stock that a supply can reach, to skip the lengths at which there can't be enough.
//
// An item is worth as much of the supply's item as one of it could make by its best chain, with
// nothing lost to rounding. A kit's worth all goes to one of its parts, as if the rest were free.
// So the real chains may need more steps than this says, but they never need fewer.

import ./length { Length, endless }
import ./rule { Amount, Positive, Rule }
import ./rulebook { LinkId, Rulebook }
import ./shelf { Shelf }
import ./supply { Supply }
import ./walk { Walk }

// An appraisal stops once it has looked at this many links for each that the latest survey did, so
// that the two cost about the same.
const links_per_surveyed = 4

// Worths are floats, since they're products of any number of ratios. Two chains count as equal if
// they differ by less than the first factor, and the second is far more than that can add up to.
const noise = 1.0 + 1e-12
const margin = 1.0 + 1e-6

pub type Appraisal {
  // There isn't stock enough in fewer steps than this.
  pub readonly length: Length = 1,
  // The links that were looked at.
  pub readonly links: List<LinkId> = [],
  worths: Map<Text, F64> = Map(),
  // The items whose worth has risen in this step.
  risen: Set<Text> = Set(),
  // The worth of all the stock that has been reached.
  total: F64 = 0.0,
}

// Works outward from a supply, starting with these links, until there might be stock enough for
// this much more of it. It may stop early, at the length that it has got to.
// It's inline to save stack, as walk.stet explains.
pub inline fn Appraisal.new(
  walk: Walk,
  shelf: Shelf,
  supply: Supply,
  more: Positive,
  first: [LinkId],
) -> Appraisal {
  var appraisal = Appraisal {}
  appraisal.worths[supply.item] = F64.infinity()
  appraisal.add_links(walk, shelf, first, worth: 1.0)

  // Some link has to replace one more, and that may take a whole batch.
  least = appraisal.links.map(id => cost_of_next(walk.book, shelf, supply, id)).min() else 0.0
  needed = max(least, F64(more) - surplus(walk.book, shelf, supply) * margin)
  most_links = links_per_surveyed * walk.round.surveyed()
  while appraisal.total * margin < needed and appraisal.links.size < most_links {
    if appraisal.risen.is_empty() {
      appraisal.length = endless
      break
    }

    for item in replace(edit appraisal.risen, Set()) {
      appraisal.add_links(walk, shelf, walk.book.links_after(item), appraisal.worths[item])
    }

    appraisal.length += 1
  }

  appraisal
}

// Passes an item's worth on to the stand-ins that these links give it.
fn Appraisal.add_links(edit self, walk: Walk, shelf: Shelf, links: [LinkId], worth: F64) {
  for id in links {
    rule = walk.book.link(id).rule
    if not walk.may_use(rule) { continue }
    @links.push(id)
    part = rule.to[scarcest(rule, shelf)]
    offer = worth * rate(rule, part)
    before = @worths.get(part.item) else 0.0
    if offer <= before * noise { continue }
    @worths[part.item] = offer
    @risen.add(part.item)
    left = shelf.left(part.item)
    if left > 0 { @total += (offer - before) * F64(left) }
  }
}

// Returns the worth of stock that it takes for a link to replace one more of a supply.
fn cost_of_next(book: Rulebook, shelf: Shelf, supply: Supply, id: LinkId) -> F64 {
  rule = book.link(id).rule
  at = scarcest(rule, shelf)
  part = rule.to[at]
  swap = supply.swap_by(id) else return F64(rule.takes(part, 1)) * rate(rule, part)
  lacking = rule.takes(part, swap.replaced + 1) - swap.parts[at].covered()
  (F64(lacking) - surplus(book, shelf, swap.parts[at]) * margin) * rate(rule, part)
}

// Returns how much more of its item a supply's stand-ins are worth, for having been rounded up.
fn surplus(book: Rulebook, shelf: Shelf, supply: Supply) -> F64 {
  var total = 0.0
  for swap in supply.swaps {
    rule = book.link(swap.link).rule
    at = scarcest(rule, shelf)
    part = rule.to[at]
    over = i128(swap.parts[at].covered()) * rule.from.quantity - i128(swap.replaced) * part.quantity
    total += F64(over) / F64(part.quantity)

    // allow(may-not-terminate): each level is one step further down a finite tree of supplies.
    total += surplus(book, shelf, swap.parts[at]) * rate(rule, part)
  }

  total
}

fn rate(rule: Rule, part: Amount) -> F64 { F64(rule.from.quantity) / F64(part.quantity) }

// Returns the position of the part that gets a kit's worth. Any would be safe, but a plentiful one
// would rule nothing out.
fn scarcest(rule: Rule, shelf: Shelf) -> Size {
  if rule.to.size == 1 { return 0 }
  rule.to.find_min_by(part => (F64(shelf.left(part.item)) + 1.0) / F64(part.quantity))
    else panic("a rule has parts")
}
