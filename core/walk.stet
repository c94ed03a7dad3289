// Follows a link's chains depth first, up to a given length, and draws the stock that they reach.
//
// Each step of a chain takes a call of `extend`, `grow` and `follow`, so their frames set the
// longest chain that fits on the stack. `grow` is inline so that they share one. `Survey.new` and
// `Appraisal.new` are inline for the opposite reason: that makes `add_survey` and `appraise` too
// large to be inlined themselves, which would put their locals in the frame of every step.
// test/optimized.sh checks that a long chain still fits.

import ./appraisal { Appraisal }
import ./length { Length, endless, one_longer }
import ./round { Round }
import ./rule { Positive, Quantity, Rule, less_takes_less }
import ./rulebook { LinkId, Rulebook }
import ./shelf { Shelf }
import ./supply { Supply, Swap, empty_swap_holds_nothing, only_extended, only_moved, only_resized }
import ./survey { Survey }
import ./trimming { trim_swap }

pub type Walk {
  // These three never change.
  pub readonly book: read Rulebook,
  pub readonly context: List<Text>,
  // Whether each part is given all the steps that are left at once, and not the fewest first.
  is_direct: Bool = false,

  // The links whose parts have been looked for in stock, if the walk notes them. It only grows.
  pub readonly asked: Set<LinkId>? = none,

  // This lasts for a round. The Search that owns the walk clears it between rounds.
  pub round: Round = Round {},

  // Whether swaps are tried again even if they can't grow, since they may find better stand-ins.
  // Each call of `take_most` sets it for itself. `trade_parts` says why a plain bill needs more.
  is_trading: Bool = false,

  // The items that the current chain is replacing, which it may not come back to. `extend` adds one
  // and removes it again, so it's empty between calls of `take_most`.
  path: Set<Text> = Set(),
}

pub fn Walk.new(book: Rulebook, take context: List<Text>, notes_asked: Bool) -> Walk {
  Walk { book, context, asked: if notes_asked { Set<LinkId>() } else { none } }
}

// A direct walk is only for rules that leave no choice, since it doesn't prefer shorter chains.
pub fn Walk.direct(book: Rulebook, take context: List<Text>) -> Walk {
  Walk { book, context, is_direct: true }
}

// Takes as much as a link gives in `length` steps, and returns when it might give more.
pub fn Walk.take_most(
  edit self,
  edit shelf: Shelf,
  edit supply: Supply,
  id: LinkId,
  target: Quantity,
  length: Length,
) -> Length {
  proved require supply.is_sound(@book, @context) and @book.replaces(id, supply.item)
  claim @has_same_rules(old self)
  claim supply.is_sound(@book, @context)
  claim only_extended(old shelf, old supply, shelf, supply, id, target)

  // Only a swap from an earlier pass can be this long already.
  @is_trading = supply.swap_by(id) is some(swap) and swap.gains.longest() >= length
  var next: Length = @extend(edit shelf, edit supply, id, target, length)
  if not @round.spent.has_restocked { return next }

  // If a kit's parts share a stand-in, the first part may have taken all of it and starved the
  // rest, where asking for less would have worked. So see whether one more fits, and then bisect.
  start = supply.covered()
  var step = target - start, more = min(step, 1)
  loop {
    invariant only_extended(old shelf, old supply, shelf, supply, id, target)
    invariant supply.total() + more <= max(target, (old supply).total())

    before = supply.covered()
    @round.spent.forget(@round.surveyed())
    next = min(next, @extend(edit shelf, edit supply, id, before + more, length))
    if supply.covered() != before { @round.spent.note_gain() }
    if supply.covered() == start or step <= 1 { break }
    step = step.ceil_div(2)
    more = min(step, target - supply.covered())
  }

  @round.spent.forget(@round.surveyed())
  next
}

// Asks a link for all that's missing at once, and keeps as much as it gives in `length` steps.
// If that isn't enough, the result is the next length at which it might give more.
fn Walk.extend(
  edit self,
  edit shelf: Shelf,
  edit supply: Supply,
  id: LinkId,
  target: Quantity,
  length: Length,
) -> Length {
  proved require supply.is_sound(@book, @context) and @book.replaces(id, supply.item)
  claim @has_same_rules(old self)
  claim supply.is_sound(@book, @context)
  claim only_extended(old shelf, old supply, shelf, supply, id, target)

  missing = target - supply.covered()
  if missing <= 0 { return endless }
  turn = @turn_of(shelf, supply, id, length)
  if turn > length or turn == endless { return turn }

  // An earlier use of the link is extended, so that its parts are only rounded up once.
  var swap = supply.remove_swap(id) else Swap(id, @book.link(id).rule)
  wanted = swap.replaced + missing
  began = @round.spent.changes
  @path.add(supply.item)

  next = @grow(edit shelf, edit swap, wanted, length)
  _ = @path.swap_remove(supply.item)
  swap.gains.add(length, missing - (wanted - swap.replaced))
  if swap.replaced < wanted { @round.spent.add(id, began, length, swap.replaced) }

  proof empty_swap_holds_nothing(swap, @book, @context)
  supply.add_swap(swap)
  next
}

inline fn Walk.grow(
  edit self,
  edit shelf: Shelf,
  edit swap: Swap,
  wanted: Quantity,
  length: Length,
) -> Length {
  proved require swap.is_sound(@book, @context)
  claim @has_same_rules(old self)
  claim swap.is_sound(@book, @context) and swap.is_exact(@book)
  claim only_resized(old shelf, old swap, shelf, swap)
  claim swap.replaced <= wanted

  rule = @book.link(swap.link).rule
  var goal = wanted, next = endless
  for part in rule.to { goal = rule.covers(part, Int.max_value(), goal) }

  // Every part is drawn first, so that one part's stand-in can't take another part's stock.
  for at, part in rule.to {
    invariant @has_same_rules(old self) and swap.is_sound(@book, @context)
    invariant only_resized(old shelf, old swap, shelf, swap)

    shelf.draw(edit swap.parts[at], Int(rule.takes(part, goal)))
    if swap.parts[at].from_stock > 0 { @round.scraps.note_left(part.item, shelf.left(part.item)) }
  }

  for at, part in rule.to {
    invariant @has_same_rules(old self) and swap.is_sound(@book, @context)
    invariant every done in 0..at { rule.due(rule.to[done], goal) <= swap.parts[done].total() }

    spec asked = goal
    due = Int(rule.takes(part, goal))
    failures = @round.spent.failures
    var onward = if rule.chaining.may_be_followed {
      // allow(may-not-terminate): each level has one step less to spend.
      @follow(edit shelf, edit swap.parts[at], due, length - 1)
    } else {
      endless
    }

    goal = rule.covers(part, swap.parts[at].covered(), goal)
    if swap.parts[at].covered() < due {
      // A part that needs several more, and has cost enough already, waits until they may be there.
      more = Int(rule.takes(part, goal + 1)) - swap.parts[at].covered()
      if more > 1 and onward != endless and not @is_trading and @round.is_survey_stale(failures) {
        onward = max(onward, @appraise(shelf, swap.parts[at], more))
      }

      next = one_longer(onward)
    }

    prove every other in rule.to { rule.due(other, goal) <= rule.due(other, asked) } by {
      less_takes_less(rule, other, goal, asked)
    }
  }

  // The scarcest part decides how much is replaced.
  @round.spent.note_trim(trim_swap(@book, proof_only(@context[..]), edit shelf, edit swap, goal))
  next
}

// Continues a chain, by replacing what is missing of a stand-in, shortest chains first. If they run
// out, the result is the next length after `longest` that might give more.
fn Walk.follow(
  edit self,
  edit shelf: Shelf,
  edit supply: Supply,
  target: Quantity,
  longest: Length,
) -> Length {
  proved require supply.continues_chain(@book)
  proved require supply.is_sound(@book, @context)
  claim @has_same_rules(old self)
  claim supply.is_sound(@book, @context) and only_moved(old shelf, old supply, shelf, supply)
  claim supply.continues_chain(@book)

  if supply.covered() >= target { return endless }
  links = @book.links_after(supply.item)
  outer_surveys = @round.surveys.size
  var turns = links.map(id => @turn_of(shelf, supply, id, length: 0))
  var failures = @round.spent.failures
  loop {
    length = turns.min() else endless
    if length > longest or supply.covered() >= target {
      @round.surveys.truncate(outer_surveys)
      return length
    }

    if @round.is_survey_stale(failures) {
      @round.surveys.truncate(outer_surveys)
      @add_survey(shelf, supply, links, longest)
      failures = @round.spent.failures
    }

    steps = if @is_direct { longest } else { length }
    for at, id in links {
      if turns[at] == length {
        turns[at] = @extend(edit shelf, edit supply, id, target, steps)
      }
    }
  }
}

// Returns the least length at which a link might add to a supply. The link is tried now unless
// that's more than `length`.
fn Walk.turn_of(edit self, shelf: Shelf, supply: Supply, id: LinkId, length: Length) -> Length {
  claim @has_same_rules(old self)
  claim result == endless or @book.link(id).rule.is_allowed_in(@context)

  rule = @book.link(id).rule
  if not @may_use(rule) { return endless }
  if edit @asked is some(asked) { asked.add(id) }

  // What's left from rounding up is written off with the first scraps.
  held = if @round.scraps.has_written_off { none } else { supply.swap_by(id) }
  replaced = held?.replaced else 0
  var turn = @round.fewest_steps(shelf, rule, replaced)
  if @is_trading and held is some(swap) { turn = min(turn, swap.gains.longest()) }
  turn = max(turn, @round.spent.turn_of(id, replaced))
  if 1 < length and turn <= length and @round.spent.bars(id) { return endless }
  turn
}

pub fn Walk.may_use(self, rule: Rule) -> Bool {
  rule.suits(@context) and not rule.to.any(part => @path.has(part.item))
}

// Returns the fewest steps in which there might be stock enough for this much more of a supply, by
// the links `first` or else by those that continue a chain.
pub fn Walk.appraise(
  edit self,
  shelf: Shelf,
  supply: Supply,
  more: Positive,
  first: [LinkId]? = none,
) -> Length {
  claim @has_same_rules(old self)

  appraisal = Appraisal(self, shelf, supply, more, first else @book.links_after(supply.item))
  if edit @asked is some(asked) { asked.extend(appraisal.links) }
  appraisal.length
}

pub fn Walk.add_survey(edit self, shelf: Shelf, supply: Supply, links: [LinkId], depth: Length) {
  claim @has_same_rules(old self)

  survey = Survey(self, shelf, supply, links, depth)
  if edit @asked is some(asked) { asked.extend(survey.links) }
  @round.surveys.push(survey)
}

pub spec fn Walk.has_same_rules(self, other: Walk) -> Bool {
  identical(@book, other.book) and @context == other.context
}
