// Remembers which links' chains have run out. Skipping those keeps the search from walking every
// path through a family of parts that all replace each other.

import ./rulebook { LinkId }

// A link that ran out may work later, but trying it every time can take exponential time. So the
// search allows one repeated failure for each link that has run out, and this many more, which is
// what lets a small problem be searched in full.
const spare_repeats = 200

pub type Spent {
  links: Set<LinkId> = Set(),
  // Those of the links that might work now.
  reopened: Set<LinkId> = Set(),
  // How many times a link has run out that had done so before.
  repeats: Size = 0,
}

pub fn Spent.new() -> Spent { Spent {} }

pub fn Spent.should_skip(self, id: LinkId) -> Bool {
  @links.has(id) and (not @reopened.has(id) or @repeats >= spare_repeats + @links.size)
}

pub fn Spent.add(edit self, id: LinkId) {
  if @links.has(id) { @repeats += 1 }
  @links.add(id)
  _ = @reopened.swap_remove(id)
}

pub fn Spent.reopen(edit self, id: LinkId) { @reopened.add(id) }
