// Looks for the stand-ins of all of a tie's needs together. Each need has a search of its own, and
// they all have their round at one length before any goes on to the next.

import ./job { Job, Member }
import ./length { Length, endless }
import ./rulebook { LinkId }
import ./search { Bookmark, Search }
import ./shelf { Shelf }
import ./supply { Supply, held }

// What one try of a tie has found.
pub data Trial {
  // One for each member. They hold stock from the shelf, whether or not they cover their needs.
  supplies: List<Supply>,
  // The least length at which the tie might be made.
  turn: Length,
  // The links whose parts were looked for in stock.
  asked: Set<LinkId>,
}

// Members with the same link and tags are alike while they hold nothing.
type Kind = (LinkId, [Text])

type TieSearch {
  job: read Job,
  members: [Member],
  longest: Length,
  // One of each for each member.
  supplies: List<Supply>,
  searches: List<Search>,
  // How far a search has got without finding anything, for each kind of member. The others of that
  // kind would find nothing either, so they go on from there.
  fruitless: Map<Kind, Bookmark> = Map(),
}

// Draws a new supply for each member, by its link alone, in chains of up to `longest` steps.
pub fn draw_tie(job: Job, edit shelf: Shelf, members: [Member], longest: Length) -> Trial {
  proved require job.are_members(members)
  claim are_drawn_for(result.supplies, job, members)
  claim every item: Text {
    shelf.left(item) + held(result.supplies, item) == (old shelf).left(item)
  }

  var tie = TieSearch {
    job,
    members,
    longest,
    supplies: members.map(member => Supply { item: job.needs[member.need].item }),
    searches: members.map(member => Search(job.book, job.tags_for(member.need), notes_asked: true)),
  }

  // The next round is for whichever member is soonest, but the tie has to wait for the latest.
  var length = 1, turn = 1
  while length != endless and turn <= longest {
    var soonest = endless
    for at in 0..members.size {
      next = tie.run_round(edit shelf, at, length) else continue
      soonest = min(soonest, next)
      turn = max(turn, next)
    }

    length = soonest
  }

  asked = tie.asked()
  Trial { supplies: take tie.supplies, turn, asked }
}

// Gives a member its round at this length. Returns the length of its next, or none if it's covered.
fn TieSearch.run_round(edit self, edit shelf: Shelf, at: Size, length: Length) -> Length? {
  proved require @is_sound()
  claim @is_sound() and identical(@job, old @job) and identical(@members, old @members)
  claim every item: Text {
    shelf.left(item) + held(@supplies, item) == (old shelf).left(item) + held(old @supplies, item)
  }

  link = @members[at].link
  need = @job.needs[@members[at].need]
  edit supply = @supplies[at]
  edit search = @searches[at]
  if supply.covered() == need.quantity { return none }

  kind = (link, need.context[..])
  if supply.swaps.is_empty() and @fruitless.get(kind) is some(bookmark) {
    if length < bookmark.length { return bookmark.length }
    search.resume_from(bookmark)
  }

  search.give_turn(edit shelf, edit supply, link, need.quantity, length)
  if supply.covered() == need.quantity { return none }
  next = search.end_round(shelf, supply, [link], length, @longest)
  if supply.swaps.is_empty() and @job.has_several_needs_for(need.item) {
    @fruitless[kind] = search.bookmark()
  }

  next
}

fn TieSearch.asked(self) -> Set<LinkId> {
  var asked = Set<LinkId>()
  for search in @searches {
    if search.walk.asked is some(ids) { asked.add_all(ids) }
  }

  asked
}

// Each member has a supply that fits its need, by its link alone.
pub spec fn are_drawn_for(supplies: [Supply], job: Job, members: [Member]) -> Bool {
  supplies.size == members.size and every at, supply in supplies {
    job.fits(members[at].need, supply) and supply.is_only_by(members[at].link)
  }
}

// The supplies are the members', and each search goes by its own member's context.
spec fn TieSearch.is_sound(self) -> Bool {
  @job.are_members(@members)
    and are_drawn_for(@supplies, @job, @members)
    and @searches.size == @members.size
    and every at, search in @searches {
      identical(search.walk.book, @job.book)
        and search.walk.context == @job.context + @job.needs[@members[at].need].context
    }
}
