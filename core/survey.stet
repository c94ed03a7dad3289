// Measures how far each item is from stock, so that the search only enters chains that can get
// there in time. It works breadth first and without recursion, so dead ends cost no stack.

import ./frontier { Frontier }
import ./length { Length, endless }
import ./rule { Quantity }
import ./rulebook { LinkId }
import ./shelf { Shelf }
import ./supply { Supply }
import ./walk { Walk }

// A survey doesn't know how much will be asked for, or what else will take the same stock. So the
// real chains may be longer than it says, or not exist, but they're never shorter.
pub type Survey {
  // The links that were looked at.
  pub readonly links: List<LinkId> = [],
  // The surveyed item, and those that the links lead to.
  frontier: Frontier<Item> = Frontier(),
  ways: List<Way> = [],
  // For each link with an uneven ratio, how much each of the supply's uses of it has replaced.
  // Rounding up may have left those with enough for more.
  rounded: Map<LinkId, List<Quantity>> = Map(),
}

data Item {
  name: Text,
  // How many steps it is from the item that the survey began with.
  depth: Length,
  // How many more it takes to find a stand-in for it.
  length: Length = endless,
  // The positions of the ways that lack this item.
  lacked_by: List<Size> = [],
}

// A way to replace the item at `place`, once this many of its parts have stand-ins of their own.
data Way { place: Size, lacking: Size }

// Surveys the chains that could add to a supply, starting with these links, to this depth or more.
// It's inline to save stack, as walk.stet explains.
pub inline fn Survey.new(
  walk: Walk,
  shelf: Shelf,
  supply: Supply,
  first: [LinkId],
  depth: Length,
) -> Survey {
  var survey = Survey {}
  if not walk.round.scraps.has_written_off { survey.note_rounded(walk, supply) }
  _ = survey.frontier.reach(supply.item, () => Item { name: supply.item, depth: 0 })
  for id in first { survey.add_link(walk, shelf, id) }
  survey.frontier.mark_explored()
  while survey.depth() < depth { survey.explore_next(walk, shelf) }
  survey.widen(walk, shelf)
  survey
}

// Goes on until it finds a chain to stock, or that there's none. Stock is usually near, so it
// leaves out most of a large web. But it doubles at least once, or a long chain could take a round
// for each step.
fn Survey.widen(edit self, walk: Walk, shelf: Shelf) {
  loop {
    size = @links.size
    while @depth() != endless and @links.size <= 2 * size { @explore_next(walk, shelf) }
    @measure()
    if @frontier.items[0].length <= @depth() { break }
  }
}

// Every chain that's no longer than this has been looked at.
fn Survey.depth(self) -> Length { @frontier.next()?.depth else endless }

// Returns the fewest steps in which a stand-in for the item could be found.
pub fn Survey.length_from(self, item: Str) -> Length { @frontier.get(item)?.length else 1 }

// A chain replaces a different item at each step.
pub fn Survey.longest_chain(self) -> Length {
  if @depth() == endless { @frontier.items.size } else { endless }
}

fn Survey.explore_next(edit self, walk: Walk, shelf: Shelf) {
  links = walk.book.links_after(@frontier.items[@frontier.explored].name)
  for id in links { @add_link(walk, shelf, id) }
  @frontier.mark_explored()
}

// Adds a link from the item that's being explored.
fn Survey.add_link(edit self, walk: Walk, shelf: Shelf, id: LinkId) {
  rule = walk.book.link(id).rule
  if not walk.may_use(rule) or rule.to.any(part => part.item == @frontier.items[0].name) { return }

  @links.push(id)
  var lacking = 0
  for part in rule.to {
    is_at_hand = walk.round.is_at_hand(shelf, rule, part, 0)
      or (@rounded.get(id) is some(uses)
        and uses.any(use => walk.round.is_at_hand(shelf, rule, part, use)))
    if not is_at_hand { lacking += 1 }

    // A part that's at hand can run out, so what's behind it is surveyed too.
    if rule.chaining.may_be_followed {
      depth = @depth() + 1
      at = @frontier.reach(part.item, () => Item { name: part.item, depth })
      if not is_at_hand { @frontier.items[at].lacked_by.push(@ways.size) }
    }
  }

  @ways.push(Way { place: @frontier.explored, lacking })
}

// Works outward from the stock, a step at a time. A kit is reached with the last of its parts.
fn Survey.measure(edit self) {
  var lacking = @ways.map(way => way.lacking), length = 1
  var reached = @ways.filter(way => way.lacking == 0).map(way => way.place)
  for place, edit item in @frontier.items {
    item.length = endless

    // An item that hasn't been explored may be only a step from stock.
    if place >= @frontier.explored { reached.push(place) }
  }

  while not reached.is_empty() {
    for place in replace(edit reached, []) {
      edit item = @frontier.items[place]
      if item.length != endless { continue }
      item.length = length
      for way in item.lacked_by {
        lacking[way] -= 1
        if lacking[way] == 0 { reached.push(@ways[way].place) }
      }
    }

    length += 1
  }
}

fn Survey.note_rounded(edit self, walk: Walk, supply: Supply) {
  for swap in supply.swaps {
    if walk.book.link(swap.link).rule.from.quantity > 1 {
      @rounded.get_or_insert(swap.link, []).push(swap.replaced)
    }

    // allow(may-not-terminate): each level is one step further down a finite tree of supplies.
    for part in swap.parts { @note_rounded(walk, part) }
  }
}
