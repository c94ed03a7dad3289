// Decides which need gets stock first, which of its rules is tried first, and when a tie is made.

import ./plan { Need, Plan, write_up }
import ./rule { Quantity }
import ./rulebook { LinkId, Rulebook, Tie }
import ./search { Reach, Search }
import ./supply { Shelf, Supply }

type Planner {
  book: read Rulebook,
  needs: [Need],
  context: [Text],
  shelf: Shelf,
  // What each need has so far.
  supplies: List<Supply>,
  // The positions of the needs for each item. An item is removed once a tie has replaced it, so
  // that a second tie can't undo part of the first.
  untied: Map<Text, List<Size>> = Map(),
  // The ties that have been tried in this pass. Every need in a tie would otherwise try it again.
  tried: Set<(Tie, Reach)> = Set(),
}

// A need that a tie applies to, and the tie's link for it.
type Member { need: Size, link: LinkId }

pub fn make_plan(
  book: Rulebook,
  needs: [Need],
  context: [Text],
  stock: Map<Text, Quantity>,
) -> Plan {
  supplies = needs.map(need => Supply { item: need.item })
  var planner = Planner { book, needs, context, shelf: Shelf { items: stock }, supplies }

  // This comes first, so that nothing is used as a stand-in while it's needed as itself.
  for at, need in needs {
    planner.shelf.draw(edit planner.supplies[at], need.quantity)
    if need.quantity > 0 { planner.untied.get_or_insert(need.item, []).push(at) }
  }

  // A tie gives back the items that it replaces, which a need that was left short may be able to
  // use.
  loop {
    untied_before = planner.untied.size
    planner.tried = Set()
    for at in 0..needs.size { planner.substitute(at) }
    if planner.untied.size == untied_before { break }
  }

  write_up(book, needs, planner.supplies, take planner.shelf)
}

fn Planner.is_covered(self, need: Size) -> Bool {
  @supplies[need].covered() == @needs[need].quantity
}

fn Planner.context_of(self, need: Size) -> Set<Text> { Set.of(@context + @needs[need].context) }

fn Planner.substitute(edit self, need: Size) {
  var search = Search(@book, @context_of(need))
  for reach in Reach.all {
    for id in @book.links_from(@needs[need].item) {
      if @is_covered(need) { return }
      if @book.link(id).tie() is some(tie) {
        @try_tie(tie, reach)
      } else {
        search.apply(edit @shelf, edit @supplies[need], id, @needs[need].quantity, reach)
      }
    }
  }
}

// Replaces the whole of every need for the tie's items, or else changes nothing.
fn Planner.try_tie(edit self, tie: Tie, reach: Reach) {
  if @tried.has((tie, reach)) { return }
  @tried.add((tie, reach))
  members = @members(tie) else return

  // What the members hold is released first, since the tie may need it.
  var saved = List<Supply>()
  for member in members { saved.push(@release(member.need)) }

  if @fill(members, reach) {
    for member in members { _ = @untied.swap_remove(@needs[member.need].item) }
    return
  }

  for member in members { _ = @release(member.need) }
  for at, supply in take saved {
    @shelf.reclaim(supply)
    @supplies[members[at].need] = supply
  }
}

// Returns none if one of the tie's rules has nothing to replace.
fn Planner.members(self, tie: Tie) -> List<Member>? {
  var members = List<Member>()
  for link in @book.links_in(tie) {
    for need in try @untied.get(@book.link(link).rule.from.item) {
      members.push(Member { need, link })
    }
  }

  members
}

// Returns whether every member could be covered by its link alone.
fn Planner.fill(edit self, members: [Member], farthest: Reach) -> Bool {
  for reach in Reach.all {
    for Member { need, link } in members {
      var search = Search(@book, @context_of(need))
      search.apply(edit @shelf, edit @supplies[need], link, @needs[need].quantity, reach)
    }

    if reach == farthest { break }
  }

  members.all(member => @is_covered(member.need))
}

// Puts all that a need holds back on the shelf, and returns the supply that it had.
fn Planner.release(edit self, need: Size) -> Supply {
  @shelf.release(@supplies[need])
  replace(edit @supplies[need], Supply { item: @needs[need].item })
}
