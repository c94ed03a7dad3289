// Decides which links are worth a turn, so that the search skips those that can't reach stock.

part of search

// Returns the fewest steps in which the rule could replace anything.
fn Search.fewest_steps(self, shelf: Shelf, rule: Rule) -> Length {
  var steps = 1
  for part in rule.to {
    if @is_at_hand(shelf, rule, part) { continue }
    if not rule.chaining.may_be_followed { return endless }
    steps = max(steps, one_longer(@surveys.last()?.length_from(part.item) else 1))
  }

  steps
}

pub fn Search.may_use(self, rule: Rule) -> Bool {
  rule.suits(@context) and not rule.to.any(part => @path.has(part.item))
}

// Whether a part's own stock is enough for the rule to replace anything.
pub fn Search.is_at_hand(self, shelf: Shelf, rule: Rule, part: Amount) -> Bool {
  rule.takes(part, 1) <= shelf.left(part.item)
}

fn Search.add_survey(edit self, take survey: Survey) {
  claim @has_same_rules(old self)

  if edit @asked is some(asked) { asked.extend(survey.links) }
  @surveys.push(survey)
}
