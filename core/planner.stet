// Decides which need gets stock first, which of its rules is tried first, and when a tie is made.

import ./bill_serving { begin_bill, finish_bill }
import ./cover { accounts_for }
import ./job { Job, Member }
import ./length { Length, endless }
import ./limits { gives_only_named, keeps_limits }
import ./plan { Plan, used, write_up }
import ./rule { Quantity }
import ./rulebook { LinkId, Tie }
import ./search { Search }
import ./shares { gives_shares, is_tied, keeps_shares, share, unclaimed, writing_gives_shares }
import ./shelf { Shelf }
import ./supply { Supply, held }
import ./tie_search { draw_tie }
import ./ties { is_begun, is_made, keeps_ties, writing_keeps_ties }

type Planner {
  shelf: Shelf,
  // What each need has so far.
  supplies: List<Supply>,
  // The items that a tie has replaced. A second tie mustn't take one of them from the first.
  tied_items: Set<Text> = Set(),
  // The ties that have been tried in this pass, with the length at which each might yet work. Every
  // need in a tie would otherwise try it again.
  tried: Map<Tie, Length> = Map(),
  // The items that the failed ones looked for. They're worth another try once any of these is
  // freed.
  awaited: Set<Text> = Set(),
}

// The stock becomes the plan's leftover, so a caller that's done with it pays for no copy.
pub fn make_plan(job: Job, take items: Map<Text, Quantity>) -> Plan {
  spec stock = old items
  claim accounts_for(result, job.book, job.needs)
  claim gives_shares(result, job.book, job.needs, stock)
  claim keeps_ties(result, job.book, job.needs)
  claim keeps_limits(result, job.needs) and gives_only_named(result.lines, job.needs)
  claim every line in result.lines { line.obeys(job.book, job.needs, job.context) }
  claim every item: Text {
    used(result.lines, item) + (result.leftover.get(item) else 0) == (stock.get(item) else 0)
  }

  var shelf = Shelf { items }, supplies = job.needs.map(need => Supply { item: need.item })

  // This comes first, so that nothing is used as a stand-in while it's needed as itself.
  for at, need in job.needs {
    invariant every item: Text { shelf.left(item) == unclaimed(job.needs[..at], item, stock) }
    invariant every i, supply in supplies {
      supply.swaps.size == 0
        and supply.from_stock == if i < at { share(job.needs, i, stock) } else { 0 }
    }

    invariant every item: Text {
      shelf.left(item) + held(supplies, item) == (stock.get(item) else 0)
    }

    shelf.draw(edit supplies[at], need.quantity)
  }

  spec shares = supplies

  // A tie gives back the items that it replaces, so the needs that are still short get another try.
  var planner = Planner { shelf, supplies }, follows_tie = false
  loop {
    invariant keeps_shares(shares, planner.supplies, job.book, job.needs)
    invariant planner.is_sound(job)
      and every item: Text { planner.stock(item) == (stock.get(item) else 0) }

    tied_before = planner.tied_items.size
    gave_back = planner.run_pass(job)
    made_tie = planner.tied_items.size > tied_before

    // A need may also give back a stand-in, once a tie has freed a better one. Two needs could go
    // on trading a unit at a time, so after a second round they have to keep what they hold.
    if not made_tie and not gave_back { break }
    if not made_tie and not follows_tie { planner.settle(job) }
    follows_tie = made_tie
  }

  spec chosen = planner.supplies
  plan = write_up(job.book, job.needs, job.context, planner.supplies, take planner.shelf)
  proof writing_keeps_ties(plan, job.book, job.needs, chosen)
  proof writing_gives_shares(plan, job.book, job.needs, stock, chosen)
  plan
}

// Gives a turn to each need that may take more, and returns whether any of them gave up a stand-in.
fn Planner.run_pass(edit self, job: Job) -> Bool {
  proved require @is_sound(job)
  claim @is_sound(job) and every item: Text { @stock(item) == (old self).stock(item) }
  claim keeps_shares(old @supplies, @supplies, job.book, job.needs)

  @forget_tries()
  var gave_back = false
  for at, need in job.needs {
    if @supplies[at].covered() == need.target(@supplies[at].from_stock) { continue }
    before = @supplies[at].stand_ins()
    @serve(job, at)
    if before.items.is_empty() { continue }
    after = @supplies[at].stand_ins()
    if before.items.any((item, quantity) => after.left(item) < quantity) { gave_back = true }
  }

  gave_back
}

// Gives a need its turn. If its untied rules are a plain bill, it gets all that they can make.
fn Planner.serve(edit self, job: Job, need: Size) {
  proved require @is_sound(job)
  claim @is_sound(job) and every item: Text { @stock(item) == (old self).stock(item) }
  claim keeps_shares(old @supplies, @supplies, job.book, job.needs)

  target = job.needs[need].target(@supplies[need].from_stock)
  tags = job.tags_for(need)
  untied = job.book.links_from(job.needs[need].item).filter(id => {
    job.book.link(id).rule.tie is none and job.book.link(id).rule.suits(tags)
  })

  bill = begin_bill(job.book, tags, edit @shelf, edit @supplies[need], untied, target)
  @substitute(job, need, target, untied, goal: bill?.most else target)
  if bill is some(plain) {
    finish_bill(job.book, tags, edit @shelf, edit @supplies[need], plain)
  }
}

// Takes what is one step from the need, then what is two, and so on, until it covers `target`.
// The untied links are only asked to bring it up to `goal`.
fn Planner.substitute(
  edit self,
  job: Job,
  need: Size,
  target: Quantity,
  untied: [LinkId],
  goal: Quantity,
) {
  proved require @is_sound(job) and need < job.needs.size
  proved require goal <= target and target == job.needs[need].target(@supplies[need].from_stock)
  claim @is_sound(job) and every item: Text { @stock(item) == (old self).stock(item) }
  claim keeps_shares(old @supplies, @supplies, job.book, job.needs)

  links = job.book.links_from(job.needs[need].item)
  var search = Search(job.book, job.tags_for(need)), length = 1
  while length != endless {
    invariant @is_sound(job) and every item: Text { @stock(item) == (old self).stock(item) }

    var next_tie = endless
    for id in links {
      if @supplies[need].covered() == target { return }
      if job.book.link(id).tie() is some(tie) {
        next_tie = min(next_tie, @try_tie(job, tie, length))
      } else {
        spec earlier = self
        search.give_turn(edit @shelf, edit @supplies[need], id, goal, length)
        prove every other: Tie {
          if is_begun(other, job.book, @supplies) { is_begun(other, job.book, earlier.supplies) }
        }
      }
    }

    if @supplies[need].covered() == target { return }
    length = min(next_tie, search.end_round(@shelf, @supplies[need], untied, length))
  }
}

// Replaces the whole of every need for the tie's items, or else changes nothing and returns a
// greater length at which it might work.
fn Planner.try_tie(edit self, job: Job, tie: Tie, length: Length) -> Length {
  proved require @is_sound(job)
  claim @is_sound(job) and every item: Text { @stock(item) == (old self).stock(item) }
  claim keeps_shares(old @supplies, @supplies, job.book, job.needs)

  if @tried.get(tie) is some(turn) and turn > length { return turn }
  @tried[tie] = endless
  members = job.members(tie) else return endless
  if members.any(member => @tied_items.has(job.needs[member.need].item)) { return endless }

  // What the members hold is released first, since the tie may need it.
  before = members.map(member => @supplies[member.need])
  @shelf.release(before)

  // Each try starts afresh, so it looks about twice as far as it may go. That finds the tie's
  // length in a few tries, where it could otherwise take one for each step.
  trial = draw_tie(job, edit @shelf, members, longest: length.saturating_add(length - 1))
  if trial.turn <= length and job.covers_all(members, trial.supplies) {
    spec earlier = self
    @adopt(job, members, trial.supplies)
    proof adopting_keeps_ties(earlier, self, job, tie, members, trial.supplies)
    if before.any(supply => supply.holds_any(@awaited)) { @forget_tries() }
    endless
  } else {
    @shelf.release(trial.supplies)
    @shelf.reclaim(before)
    for id in trial.asked {
      @awaited.extend(job.book.link(id).rule.to.map(part => part.item))
    }

    @tried[tie] = trial.turn
    trial.turn
  }
}

fn Planner.settle(edit self, job: Job) {
  proved require @is_sound(job)
  claim @is_sound(job) and every item: Text { @stock(item) == (old self).stock(item) }
  claim keeps_shares(old @supplies, @supplies, job.book, job.needs)

  for at, need in job.needs {
    @supplies[at].settle(proof_only(job.book), proof_only(job.context + need.context))
  }
}

fn Planner.forget_tries(edit self) {
  @tried = Map()
  @awaited = Set()
}

fn Planner.adopt(edit self, job: Job, members: [Member], drawn: [Supply]) {
  proved require @fits(job) and job.are_members(members)
  proved require drawn.size == members.size
    and every at, supply in drawn { job.fits(members[at].need, supply) }
  spec before = members.map(member => (old @supplies)[member.need])
  claim @fits(job) and @has_adopted(old self, job, members, drawn)
  claim every item: Text {
    held(@supplies, item) == held(old @supplies, item) + held(drawn, item) - held(before, item)
  }

  for at, member in members {
    invariant @fits(job) and @has_adopted(old self, job, members[..at], drawn)

    invariant every item: Text {
      held(@supplies, item)
        == held(old @supplies, item) + held(drawn[..at], item) - held(before[..at], item)
    }

    @supplies[member.need] = drawn[at]
    @tied_items.add(job.needs[member.need].item)
  }
}

spec fn Planner.is_sound(self, job: Job) -> Bool {
  @fits(job) and every tie: Tie {
    if is_begun(tie, job.book, @supplies) { @protects(job, tie) }
  }
}

// The tie is complete, and no other tie can take its items.
spec fn Planner.protects(self, job: Job, tie: Tie) -> Bool {
  is_made(tie, job.book, job.needs, @supplies) and every link in job.book.links {
    if link.is_in(tie) { @tied_items.has(link.rule.from.item) }
  }
}

spec fn Planner.fits(self, job: Job) -> Bool {
  @supplies.size == job.needs.size and every need, supply in @supplies { job.fits(need, supply) }
}

// How much of an item there is, whether or not a need holds it.
spec fn Planner.stock(self, item: Str) -> Int { @shelf.left(item) + held(@supplies, item) }

// The members have the drawn supplies and their items are marked, and the rest is as it was.
spec fn Planner.has_adopted(
  self,
  before: Planner,
  job: Job,
  members: [Member],
  drawn: [Supply],
) -> Bool {
  @supplies.size == job.needs.size
    and before.supplies.size == job.needs.size
    and members.size <= drawn.size
    and (every item: Text {
      if before.tied_items.has(item) { @tied_items.has(item) }
    })
    and (every at, member in members {
      member.need < job.needs.size
        and identical(@supplies[member.need], drawn[at])
        and @tied_items.has(job.needs[member.need].item)
    })
    and every need, supply in @supplies {
      identical(supply, before.supplies[need]) or any member in members { member.need == need }
    }
}

proof fn adopting_keeps_ties(
  before: Planner,
  after: Planner,
  job: Job,
  tie: Tie,
  members: [Member],
  drawn: [Supply],
) {
  require before.is_sound(job), after.fits(job), after.has_adopted(before, job, members, drawn)
  require job.are_members(members), job.are_all_of(members, tie)
  require every at, member in members {
    not before.tied_items.has(job.needs[member.need].item)
      and drawn[at].is_only_by(member.link)
      and drawn[at].total() == job.needs[member.need].quantity
  }

  claim after.is_sound(job)
  claim keeps_shares(before.supplies, after.supplies, job.book, job.needs)

  prove after.protects(job, tie)
}
