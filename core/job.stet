// The list that is being revised, and how a tie would apply to it.

import ./plan { Need }
import ./rulebook { LinkId, Rulebook, Tie }
import ./supply { Supply }

pub type Job {
  pub readonly book: read Rulebook,
  pub readonly needs: [Need],
  pub readonly context: [Text],
  // The only ties that may be made. If it's none, any may.
  allowed_ties: Set<Tie>?,
  // Where each item is in the list. A need for none of an item is left out.
  positions: Map<Text, List<Size>>,
}
  claim every at, need in @needs {
    if need.quantity > 0 { @positions.get(need.item) is some(ats) and ats.has(at) }
  }
  claim every _, ats in @positions { ats.size > 0 }
  claim every item, ats in @positions {
    is_rising(ats) and every at in ats { at < @needs.size and @needs[at].asks_for(item) }
  }

// A need that a tie applies to, and the tie's link for it.
pub data Member { need: Size, link: LinkId }

pub fn Job.new(
  book: Rulebook,
  needs: [Need],
  context: [Text],
  take allowed_ties: Set<Tie>? = none,
) -> Job {
  var positions = Map<Text, List<Size>>()
  for at, need in needs {
    invariant every item, ats in positions {
      is_rising(ats) and every done in ats { done < at and needs[done].asks_for(item) }
    }

    if need.quantity > 0 { positions.get_or_insert(need.item, []).push(at) }
  }

  Job { book, needs, context, allowed_ties, positions }
}

// A need's context is the list's tags and its own.
pub fn Job.tags_for(self, need: Size) -> List<Text> { @context + @needs[need].context }

pub fn Job.has_several_needs_for(self, item: Str) -> Bool {
  @positions.get(item) is some(ats) and ats.size > 1
}

// Returns none if the tie isn't allowed, one of its rules has nothing to replace, or a limit keeps
// one of its needs from being wholly replaced.
pub fn Job.members(self, tie: Tie) -> List<Member>? {
  claim if result is some(found) { @are_members(found) and @are_all_of(found, tie) }

  if @allowed_ties is some(allowed) and not allowed.has(tie) { return none }
  var members = List<Member>()
  links = @book.links_in(tie)
  for at, link in links {
    needs = try @positions.get(@book.link(link).rule.from.item)
    for next, need in needs {
      invariant every done in links[..at] { @includes_link(members, done) }
      invariant every done in needs[..next] { members.has(Member { need: done, link }) }
      invariant @are_members(members)
      invariant every member in members {
        links[..at].has(member.link) or (member.link == link and needs[..next].has(member.need))
      }

      if @needs[need].target(own: 0) < @needs[need].quantity { return none }
      members.push(Member { need, link })
    }
  }

  members
}

pub fn Job.covers_all(self, members: [Member], supplies: [Supply]) -> Bool {
  claim if result {
    every at, member in members { supplies[at].total() == @needs[member.need].quantity }
  }

  for at, member in members {
    if supplies[at].covered() != @needs[member.need].quantity { return false }
  }

  true
}

// The supply is of the need's item, keeps to the rules and the need's limit, and covers no more
// than is needed.
pub spec fn Job.fits(self, need: Int, supply: Supply) -> Bool {
  0 <= need < @needs.size
    and supply.item == @needs[need].item
    and supply.total() <= @needs[need].quantity
    and @needs[need].allows(supply.total() - supply.from_stock)
    and supply.is_sound(@book, @context + @needs[need].context)
}

// Each link is for its need's item, each need may be wholly replaced, and none is listed twice.
pub spec fn Job.are_members(self, members: [Member]) -> Bool {
  (every member in members {
    member.need < @needs.size
      and @book.replaces(member.link, @needs[member.need].item)
      and @needs[member.need].allows(@needs[member.need].quantity)
  })
    and every i in 0..members.size {
      every j in 0..i { members[i].need != members[j].need }
    }
}

// The members are just those that the tie applies to.
pub spec fn Job.are_all_of(self, members: [Member], tie: Tie) -> Bool {
  (every member in members {
    member.link < @book.links.size and @book.links[member.link].is_in(tie)
  })
    and every id, link in @book.links {
      if link.is_in(tie) { @includes_link(members, id) }
    }
}

// The link's item is needed, and every need for it is a member.
pub spec fn Job.includes_link(self, members: [Member], id: Int) -> Bool {
  if not 0 <= id < @book.links.size { return false }
  item = @book.links[id].rule.from.item
  (any need in @needs { need.asks_for(item) }) and every at, need in @needs {
    if need.asks_for(item) {
      any member in members { member.need == at and member.link == id }
    }
  }
}

spec fn is_rising(positions: [Size]) -> Bool {
  every i in 0..positions.size {
    every j in 0..i { positions[j] < positions[i] }
  }
}
