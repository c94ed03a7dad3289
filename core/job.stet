// The list that is being revised, and how a tie would apply to it.

import ./plan { Need }
import ./rulebook { LinkId, Rulebook, Tie }
import ./search { Reach, Search }
import ./supply { Shelf, Supply }

pub type Job {
  pub readonly book: read Rulebook,
  pub readonly needs: [Need],
  pub readonly context: [Text],
  // Where each item is in the list. A need for none of an item is left out.
  positions: Map<Text, List<Size>>,
}

// A need that a tie applies to, and the tie's link for it.
pub data Member { need: Size, link: LinkId }

pub fn Job.new(book: Rulebook, needs: [Need], context: [Text]) -> Job {
  var positions = Map<Text, List<Size>>()
  for at, need in needs {
    if need.quantity > 0 { positions.get_or_insert(need.item, []).push(at) }
  }

  Job { book, needs, context, positions }
}

pub fn Job.search_for(self, need: Size) -> Search { Search(@book, @context + @needs[need].context) }

// Returns none if one of the tie's rules has nothing to replace.
pub fn Job.members(self, tie: Tie) -> List<Member>? {
  var members = List<Member>()
  for link in @book.links_in(tie) {
    for need in try @positions.get(@book.link(link).rule.from.item) {
      members.push(Member { need, link })
    }
  }

  members
}

// Draws a new supply for each member, by its link alone. Some may fall short.
pub fn Job.draw_for(self, edit shelf: Shelf, members: [Member], farthest: Reach) -> List<Supply> {
  var supplies = members.map(member => Supply { item: @needs[member.need].item })
  for reach in Reach.all {
    for at, member in members {
      var search = @search_for(member.need)
      search.apply(edit shelf, edit supplies[at], member.link, @needs[member.need].quantity, reach)
    }

    if reach == farthest { break }
  }

  supplies
}

pub fn Job.covers_all(self, members: [Member], supplies: [Supply]) -> Bool {
  for at, member in members {
    if supplies[at].covered() != @needs[member.need].quantity { return false }
  }

  true
}
