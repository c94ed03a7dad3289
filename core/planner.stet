// Decides which need gets stock first, which of its rules is tried first, and when a tie is made.

import ./job { Job }
import ./plan { Plan, write_up }
import ./rule { Quantity }
import ./rulebook { Tie }
import ./search { Reach }
import ./supply { Shelf, Supply }

type Planner {
  shelf: Shelf,
  // What each need has so far.
  supplies: List<Supply>,
  // The items that a tie has replaced. A second tie mustn't take one of them from the first.
  tied_items: Set<Text> = Set(),
  // The ties that have been tried in this pass. Every need in a tie would otherwise try it again.
  tried: Set<(Tie, Reach)> = Set(),
}

pub fn make_plan(job: Job, stock: Map<Text, Quantity>) -> Plan {
  var shelf = Shelf { items: stock }, supplies = job.needs.map(need => Supply { item: need.item })

  // This comes first, so that nothing is used as a stand-in while it's needed as itself.
  for at, need in job.needs { shelf.draw(edit supplies[at], need.quantity) }

  // A tie gives back the items that it replaces, so the needs that are still short get another try.
  var planner = Planner { shelf, supplies }
  loop {
    tied_before = planner.tied_items.size
    planner.tried = Set()
    for need in 0..job.needs.size { planner.substitute(job, need) }
    if planner.tied_items.size == tied_before { break }
  }

  write_up(job.book, job.needs, planner.supplies, take planner.shelf)
}

fn Planner.substitute(edit self, job: Job, need: Size) {
  quantity = job.needs[need].quantity
  var search = job.search_for(need)
  for reach in Reach.all {
    for id in job.book.links_from(job.needs[need].item) {
      if @supplies[need].covered() == quantity { return }
      if job.book.link(id).tie() is some(tie) {
        @try_tie(job, tie, reach)
      } else {
        search.apply(edit @shelf, edit @supplies[need], id, quantity, reach)
      }
    }
  }
}

// Replaces the whole of every need for the tie's items, or else changes nothing.
fn Planner.try_tie(edit self, job: Job, tie: Tie, reach: Reach) {
  if @tried.has((tie, reach)) { return }
  @tried.add((tie, reach))
  members = job.members(tie) else return
  if members.any(member => @tied_items.has(job.needs[member.need].item)) { return }

  // What the members hold is released first, since the tie may need it.
  for member in members { @shelf.release(@supplies[member.need]) }
  drawn = job.draw_for(edit @shelf, members, reach)
  if not job.covers_all(members, drawn) {
    for supply in drawn { @shelf.release(supply) }
    for member in members { @shelf.reclaim(@supplies[member.need]) }
    return
  }

  for at, member in members {
    @supplies[member.need] = drawn[at]
    @tied_items.add(job.needs[member.need].item)
  }
}
