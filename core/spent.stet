// Remembers which links' chains have run out. Skipping those keeps the search from walking every
// path through a family of parts that all replace each other.

import ./length { Length }
import ./rule { Quantity }
import ./rulebook { LinkId }
import ./trimming { Trimmed }

// A link that ran out may work later, but trying it every time can take exponential time. So the
// search allows one repeated failure for each link that has run out, and this many more, which is
// what lets a small problem be searched in full.
const spare_repeats = 200

// Each of a need's own links starts afresh, which in a large family means searching it again for
// every member. So while nothing is found, a round only forgets this many links, and twice as many
// as it has surveyed. After that, all its searches share the limit on repeats.
const spare_forgotten = 5_000

// It lasts for one round of a search. `forget` clears all but the last two fields.
pub type Spent {
  // Counts the events that could let a spent link work. Any of them puts every link in doubt.
  pub readonly changes: Size = 0,
  pub readonly failures: Size = 0,
  // The latest failure of each link that has run out.
  links: Map<LinkId, Failure> = Map(),
  // How many times a link has run out again after a change.
  repeats: Size = 0,
  // Whether stock has been given back, so that asking for less might work.
  pub readonly has_restocked: Bool = false,
  // Whether a link that might have worked has been skipped.
  pub readonly has_barred: Bool = false,
  // How many links have been forgotten since a fresh search last found something.
  forgotten: Size = 0,
}

data Failure {
  // What `changes` was when the attempt began.
  began: Size,
  length: Length,
  // How much that use of the link had replaced. Another may have been rounded up further.
  replaced: Quantity,
}

pub fn Spent.new() -> Spent { Spent {} }

// Returns the least length at which a use of the link, which has replaced this much, isn't known to
// run out.
pub fn Spent.turn_of(self, id: LinkId, replaced: Quantity) -> Length {
  failure = @links.get(id) else return 1
  applies = failure.began == @changes and (replaced == 0 or replaced == failure.replaced)
  if applies { failure.length + 1 } else { 1 }
}

// Returns whether the link has to be skipped even though it might work, and notes it if so.
pub fn Spent.bars(edit self, id: LinkId) -> Bool {
  is_barred = @repeats >= spare_repeats + @links.size and @links.has(id)
  if is_barred { @has_barred = true }
  is_barred
}

// A change during the attempt counts too, since a link that gave stock back may work if it's asked
// for less.
pub fn Spent.add(edit self, id: LinkId, began: Size, length: Length, replaced: Quantity) {
  @failures += 1
  if @links.get(id) is some(last) and last.began != @changes { @repeats += 1 }
  @links[id] = Failure { began, length, replaced }
}

pub fn Spent.note_trim(edit self, trimmed: Trimmed) {
  if trimmed is not :nothing { @changes += 1 }
  if trimmed is :stock { @has_restocked = true }
}

pub fn Spent.note_gain(edit self) { @forgotten = 0 }

// Prepares for a fresh search, in a round whose survey has this many links.
pub fn Spent.forget(edit self, surveyed: Size) {
  if @forgotten > spare_forgotten + 2 * surveyed {
    @changes += 1
    @has_restocked = false
  } else {
    self = Spent { has_barred: @has_barred, forgotten: @forgotten + @links.size }
  }
}
