// What a search knows during the round for one length of chain.

import ./length { Length, endless, one_longer }
import ./rule { Amount, Quantity, Rule }
import ./scraps { Scraps }
import ./shelf { Shelf }
import ./spent { Spent }
import ./survey { Survey }

// A survey is stale once there has been a failure for every so many of its links. Waiting for those
// failures keeps surveys from taking most of the time.
const links_per_failure = 4

pub data Round {
  // The round's survey, and then any that parts of the current chain have made. The first round
  // only looks at the shelf, so it has none.
  surveys: List<Survey> = [],
  spent: Spent = Spent(),
  scraps: Scraps = Scraps(),
}

// Forgets all that the round has learned, apart from which scraps are written off.
pub fn Round.clear(edit self) {
  @surveys = []
  @spent = Spent()
  @scraps.begin_round()
}

// Returns the fewest steps in which a use of the rule could replace one more than this.
pub fn Round.fewest_steps(self, shelf: Shelf, rule: Rule, replaced: Quantity) -> Length {
  var steps = 1
  for part in rule.to {
    if @is_at_hand(shelf, rule, part, replaced) { continue }
    if not rule.chaining.may_be_followed { return endless }
    steps = max(steps, one_longer(@length_from(part.item)))
  }

  steps
}

// Without a survey, any item may be only a step from stock.
pub fn Round.length_from(self, item: Str) -> Length { @surveys.last()?.length_from(item) else 1 }

// Whether a part's own stock is enough for a use of the rule to replace one more than this.
pub fn Round.is_at_hand(self, shelf: Shelf, rule: Rule, part: Amount, replaced: Quantity) -> Bool {
  left = if @scraps.is_written_off(part.item) { 0 } else { shelf.left(part.item) }

  // This is the commonest case, and needs no division.
  if left == 0 and replaced == 0 { return false }
  more = replaced.checked_add(1) else return false
  rule.takes(part, more) - rule.takes(part, replaced) <= left
}

// A survey goes out of date as stock is drawn. So a part that has seen many failures gets a survey
// of its own, which leaves out what's held and where the chain has been.
pub fn Round.is_survey_stale(self, since_failures: Size) -> Bool {
  failures = @spent.failures - since_failures
  @surveys.last() is some(survey) and failures * links_per_failure > survey.links.size
}

// How many links the latest survey has.
pub fn Round.surveyed(self) -> Size { @surveys.last()?.links.size else 0 }
