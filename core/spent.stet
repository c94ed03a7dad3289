// Remembers which links' chains have run out. Skipping those keeps the search from walking every
// path through a family of parts that all replace each other.

import ./rulebook { LinkId }

// A link that ran out may work later, but trying it every time can take exponential time. So the
// search allows one repeated failure for each link that has run out, and this many more, which is
// what lets a small problem be searched in full.
const spare_repeats = 200

pub type Spent {
  // Counts the events that could let a spent link work. Any of them puts every link in doubt.
  pub readonly changes: Size = 0,
  // For each link that has run out, what `changes` was when that attempt began.
  links: Map<LinkId, Size> = Map(),
  // How many times a link has run out that had done so before.
  repeats: Size = 0,
}

pub fn Spent.new() -> Spent { Spent {} }

pub fn Spent.should_skip(self, id: LinkId) -> Bool {
  began = @links.get(id) else return false
  began == @changes or @repeats >= spare_repeats + @links.size
}

// A change during the attempt counts too, since a link that gave stock back may work if it's asked
// for less.
pub fn Spent.add(edit self, id: LinkId, began: Size) {
  if @links.has(id) { @repeats += 1 }
  @links[id] = began
}

pub fn Spent.note_change(edit self) { @changes += 1 }
