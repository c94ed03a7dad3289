// Decides at what length each link has its turn. The search works in rounds, one for each length
// that might find something, and skips the links that can't reach stock in that many steps.

part of search

import hint

// Ends the round for chains of this length, which tried these links and left the supply short.
// Returns the length of the next one, and prepares for it unless that's more than `longest`.
pub fn Search.end_round(
  edit self,
  shelf: Shelf,
  supply: Supply,
  links: [LinkId],
  length: Length,
  longest: Length = endless,
) -> Length {
  claim @has_same_rules(old self)

  if length < @round { return @round }
  @round = replace(edit @next_round, endless)

  // A swap from an earlier pass has a turn at its own length, to trade for stock that was freed.
  held = supply.swaps.map(swap => swap.gains.longest())
  trade = held.filter(one => one > length).min() else endless
  if @surveys.last() is some(survey) {
    if length >= survey.longest_chain() { @round = endless }

    // The links that were barred may be the way to plentiful stock, so they need another round.
    if @spent.has_barred {
      @turns = Map()
      if @scraps.write_off(@book, survey.links, shelf) { @round = length + 1 }
    }

    // Where every round finds something, weighing the stock after each would only slow them down.
    if @round != endless and length >= @next_appraisal {
      @next_appraisal = length + length / 4
      @round = max(@round, min(trade, @appraise(shelf, supply, more: 1, links)))
    }

    @surveys = []
  }

  if @round == endless or @round > longest { return @round }
  @spent = Spent()
  @scraps.begin_round()
  @add_survey(shelf, supply, links, @round)
  @round = min(trade, max(@round, @length_from(supply.item)))
  @round
}

// Goes on from where a search for the same stand-ins ended its last round.
pub fn Search.resume_from(edit self, other: Search) {
  @round = other.round
  @surveys = other.surveys
  @scraps = other.scraps
}

// Returns the least length at which a link might add to a supply. The link is tried now unless
// that's more than `length`.
fn Search.turn_of(edit self, shelf: Shelf, supply: Supply, id: LinkId, length: Length) -> Length {
  claim @has_same_rules(old self)
  claim result == endless or @book.link(id).rule.is_allowed_in(@context)

  rule = @book.link(id).rule
  if not @may_use(rule) { return endless }
  if edit @asked is some(asked) { asked.add(id) }

  // What's left from rounding up is written off with the first scraps.
  held = if @scraps.has_written_off { none } else { supply.swap_by(id) }
  replaced = held?.replaced else 0
  var turn = @fewest_steps(shelf, rule, replaced)
  if @is_trading and held is some(swap) { turn = min(turn, swap.gains.longest()) }
  turn = max(turn, @spent.turn_of(id, replaced))
  if 1 < length and turn <= length and @spent.bars(id) { return endless }
  turn
}

// Returns the fewest steps in which a use of the rule could replace one more than this.
fn Search.fewest_steps(self, shelf: Shelf, rule: Rule, replaced: Quantity) -> Length {
  var steps = 1
  for part in rule.to {
    if @is_at_hand(shelf, rule, part, replaced) { continue }
    if not rule.chaining.may_be_followed { return endless }
    steps = max(steps, one_longer(@length_from(part.item)))
  }

  steps
}

// Without a survey, any item may be only a step from stock.
fn Search.length_from(self, item: Str) -> Length { @surveys.last()?.length_from(item) else 1 }

pub fn Search.may_use(self, rule: Rule) -> Bool {
  rule.suits(@context) and not rule.to.any(part => @path.has(part.item))
}

// Whether a part's own stock is enough for a use of the rule to replace one more than this.
pub fn Search.is_at_hand(self, shelf: Shelf, rule: Rule, part: Amount, replaced: Quantity) -> Bool {
  left = if @scraps.is_written_off(part.item) { 0 } else { shelf.left(part.item) }
  more = replaced.checked_add(1) else return false
  rule.takes(part, more) - rule.takes(part, replaced) <= left
}

// A survey goes out of date as stock is drawn. So a part that has seen many failures gets a survey
// of its own, which leaves out what's held and where the chain has been. Waiting for those failures
// keeps surveys from taking most of the time.
fn Search.is_survey_stale(self, since_failures: Size) -> Bool {
  @surveys.last() is some(survey) and (@spent.failures - since_failures) * 4 > survey.links.size
}

fn Search.add_survey(edit self, shelf: Shelf, supply: Supply, links: [LinkId], depth: Length) {
  claim @has_same_rules(old self)

  // Inlined into `follow`, a survey would take up stack at every step of a chain.
  hint.no_inline()
  survey = Survey(self, shelf, supply, links, depth)
  if edit @asked is some(asked) { asked.extend(survey.links) }
  @surveys.push(survey)
}

// How many links the latest survey has.
fn Search.surveyed(self) -> Size { @surveys.last()?.links.size else 0 }
