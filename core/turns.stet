// Decides at what length each link has its turn. The search works in rounds, one for each length
// that might find something, and skips the links that can't reach stock in that many steps.

part of search

// After an appraisal, the next one waits until the length has grown by one part in this many.
const appraisal_gap_divisor = 4

// Ends the round for chains of this length, which tried these links and left the supply short.
// Returns the length of the next one, and prepares for it unless that's more than `longest`.
pub fn Search.end_round(
  edit self,
  shelf: Shelf,
  supply: Supply,
  links: [LinkId],
  length: Length,
  longest: Length = endless,
) -> Length {
  claim @has_same_rules(old self)

  if length < @length { return @length }

  // A swap from an earlier pass has a turn at its own length, to trade for stock that was freed.
  held = supply.swaps.map(swap => swap.gains.longest())
  trade = held.filter(one => one > length).min() else endless
  var next = @next_worth_trying(shelf, length)

  // Where every round finds something, weighing the stock after each would only slow them down.
  if next != endless and @round.surveys.size > 0 and length >= @next_appraisal {
    @next_appraisal = length + length / appraisal_gap_divisor
    next = max(next, min(trade, @appraise(shelf, supply, more: 1, links)))
  }

  @round.clear()
  if next != endless and next <= longest {
    @add_survey(shelf, supply, links, next)
    next = min(trade, max(next, @round.length_from(supply.item)))
  }

  @length = next
  @put_off_until = endless
  next
}

// Returns the least length that might give more, going by what the round for this one has met.
fn Search.next_worth_trying(edit self, shelf: Shelf, length: Length) -> Length {
  claim @has_same_rules(old self)

  survey = @round.surveys.last() else return @put_off_until

  // The links that were barred may be the way to plentiful stock, so they need another round.
  if @round.spent.has_barred {
    @resting = Map()
    if @round.scraps.write_off(@book, survey.links, shelf) { return length + 1 }
  }

  if length >= survey.longest_chain() { endless } else { @put_off_until }
}

// Goes on from where a search for the same stand-ins ended its last round.
pub fn Search.resume_from(edit self, other: Search) {
  @length = other.length
  @round = other.round
}

// Returns the least length at which a link might add to a supply. The link is tried now unless
// that's more than `length`.
fn Search.turn_of(edit self, shelf: Shelf, supply: Supply, id: LinkId, length: Length) -> Length {
  claim @has_same_rules(old self)
  claim result == endless or @book.link(id).rule.is_allowed_in(@context)

  rule = @book.link(id).rule
  if not @may_use(rule) { return endless }
  if edit @asked is some(asked) { asked.add(id) }

  // What's left from rounding up is written off with the first scraps.
  held = if @round.scraps.has_written_off { none } else { supply.swap_by(id) }
  replaced = held?.replaced else 0
  var turn = @round.fewest_steps(shelf, rule, replaced)
  if @is_trading and held is some(swap) { turn = min(turn, swap.gains.longest()) }
  turn = max(turn, @round.spent.turn_of(id, replaced))
  if 1 < length and turn <= length and @round.spent.bars(id) { return endless }
  turn
}

pub fn Search.may_use(self, rule: Rule) -> Bool {
  rule.suits(@context) and not rule.to.any(part => @path.has(part.item))
}

// Returns the fewest steps in which there might be stock enough for this much more of a supply, by
// the links `first` or else by those that continue a chain.
fn Search.appraise(
  edit self,
  shelf: Shelf,
  supply: Supply,
  more: Positive,
  first: [LinkId]? = none,
) -> Length {
  claim @has_same_rules(old self)

  // Inlined into `grow`, an appraisal would take up stack at every step of a chain.
  hint.no_inline()
  appraisal = Appraisal(self, shelf, supply, more, first else @book.links_after(supply.item))
  if edit @asked is some(asked) { asked.extend(appraisal.links) }
  appraisal.length
}

fn Search.add_survey(edit self, shelf: Shelf, supply: Supply, links: [LinkId], depth: Length) {
  claim @has_same_rules(old self)

  // Inlined into `follow`, a survey would take up stack at every step of a chain.
  hint.no_inline()
  survey = Survey(self, shelf, supply, links, depth)
  if edit @asked is some(asked) { asked.extend(survey.links) }
  @round.surveys.push(survey)
}
