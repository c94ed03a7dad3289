// Scraps that never add up to a stand-in can draw the search down more chains than it has time for.
// This finds them, so that it can stop looking for them and go on to stock that's plentiful.

import ./rule { Quantity }
import ./rulebook { LinkId, Rulebook }
import ./shelf { Shelf }

pub type Scraps {
  pub readonly has_written_off: Bool = false,
  written_off: Set<Text> = Set(),
  // The least that has been left of each item that this round has drawn on.
  lowest: Map<Text, Quantity> = Map(),
}

pub fn Scraps.new() -> Scraps { Scraps {} }

pub fn Scraps.is_written_off(self, item: Str) -> Bool { @written_off.has(item) }

pub fn Scraps.begin_round(edit self) { @lowest = Map() }

pub fn Scraps.note_left(edit self, item: Str, left: Quantity) {
  edit lowest = @lowest.get_or_insert(item, left)
  lowest = min(lowest, left)
}

// Writes off the smallest stocks that ran too low for one of these links, which a plentiful item
// never does. The larger ones may work once those are out of the way. Returns whether the next
// survey will have less to go after.
pub fn Scraps.write_off(edit self, book: Rulebook, links: [LinkId], shelf: Shelf) -> Bool {
  var scarce = List<Text>()
  for id in links {
    rule = book.link(id).rule
    for part in rule.to {
      if @lowest.get(part.item) is some(left)
          and left < rule.takes(part, 1)
          and not @is_written_off(part.item) {
        scarce.push(part.item)
      }
    }
  }

  is_first = not replace(edit @has_written_off, true)
  least = scarce.map(item => shelf.left(item)).min() else return is_first
  @written_off.extend(scarce.filter(item => shelf.left(item) / 2 <= least))
  true
}
