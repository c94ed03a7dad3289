// Finds stand-ins for one need, shortest chains first. It works in rounds, one for each length that
// might find something, and decides in which of them each of the need's links has a turn. Its Walk
// then follows that link's chains.

import ./length { Length, endless }
import ./round { Round }
import ./rule { Quantity }
import ./rulebook { LinkId, Rulebook }
import ./shelf { Shelf }
import ./supply { Supply, only_extended }
import ./walk { Walk }

// After an appraisal, the next one waits until the length has grown by one part in this many.
const appraisal_gap_divisor = 4

// A search lasts for one turn of a need, or for one try of its tie.
pub type Search {
  pub readonly walk: Walk,
  // The length of the chains that this round is for, and the least one that it has put off.
  // `end_round` sets both for the next.
  length: Length = 1,
  put_off_until: Length = endless,
  // The need's own links that gave nothing, each with the length at which it has its next turn.
  resting: Map<LinkId, Length> = Map(),
  // A round of this length or more ends by weighing the stock.
  next_appraisal: Length = 1,
}

// All that one search needs to take over from another: the next round, and its length. Between
// rounds no chain is being followed and nothing has been put off. `resting` and `next_appraisal`
// only save a search from repeating its own work, so each keeps its own, as it does `asked`.
pub type Bookmark { pub readonly length: Length, round: Round }

pub fn Search.new(book: Rulebook, take context: List<Text>, notes_asked: Bool = false) -> Search {
  Search { walk: Walk(book, context, notes_asked) }
}

// Adds stand-ins to a supply by one link, until it covers `target` or the chains of this length run
// out. The first round is for a length of 1, and `end_round` gives each later one.
pub fn Search.give_turn(
  edit self,
  edit shelf: Shelf,
  edit supply: Supply,
  id: LinkId,
  target: Quantity,
  length: Length,
) {
  proved require supply.is_sound(@walk.book, @walk.context) and @walk.book.replaces(id, supply.item)
  claim @walk.has_same_rules(old @walk) and supply.is_sound(@walk.book, @walk.context)
  claim only_extended(old shelf, old supply, shelf, supply, id, target)

  if length < @length { return }
  var turn = @resting.get(id) else length
  if turn <= length {
    before = supply.covered()
    turn = @walk.take_most(edit shelf, edit supply, id, target, length)
    if supply.covered() == before and turn > length + 1 { @resting[id] = turn }
  }

  @put_off_until = min(@put_off_until, turn)
}

// Ends the round for chains of this length, which tried these links and left the supply short.
// Returns the length of the next one, and prepares for it unless that's more than `longest`.
pub fn Search.end_round(
  edit self,
  shelf: Shelf,
  supply: Supply,
  links: [LinkId],
  length: Length,
  longest: Length = endless,
) -> Length {
  claim @walk.has_same_rules(old @walk)

  if length < @length { return @length }

  // A swap from an earlier pass has a turn at its own length, to trade for stock that was freed.
  held = supply.swaps.map(swap => swap.gains.longest())
  trade = held.filter(one => one > length).min() else endless
  var next = @next_worth_trying(shelf, length)

  // Where every round finds something, weighing the stock after each would only slow them down.
  if next != endless and @walk.round.surveys.size > 0 and length >= @next_appraisal {
    @next_appraisal = length + length / appraisal_gap_divisor
    next = max(next, min(trade, @walk.appraise(shelf, supply, more: 1, links)))
  }

  @walk.round.clear()
  if next != endless and next <= longest {
    @walk.add_survey(shelf, supply, links, next)
    next = min(trade, max(next, @walk.round.length_from(supply.item)))
  }

  @length = next
  @put_off_until = endless
  next
}

// Returns the least length that might give more, going by what the round for this one has met.
fn Search.next_worth_trying(edit self, shelf: Shelf, length: Length) -> Length {
  claim @walk.has_same_rules(old @walk)

  survey = @walk.round.surveys.last() else return @put_off_until

  // The links that were barred may be the way to plentiful stock, so they need another round.
  if @walk.round.spent.has_barred {
    @resting = Map()
    if @walk.round.scraps.write_off(@walk.book, survey.links, shelf) { return length + 1 }
  }

  if length >= survey.longest_chain() { endless } else { @put_off_until }
}

// This is only for use between rounds, once `end_round` has returned.
pub fn Search.bookmark(self) -> Bookmark { Bookmark { length: @length, round: @walk.round } }

// Goes on from where a search for the same stand-ins has got to, between rounds.
pub fn Search.resume_from(edit self, bookmark: Bookmark) {
  @length = bookmark.length
  @walk.round = bookmark.round
}
