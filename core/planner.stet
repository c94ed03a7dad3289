// Decides which need gets stock first, and which of its rules is tried first.

import ./plan { Need, Plan, write_up }
import ./rule { Quantity }
import ./rulebook { Rulebook }
import ./search { Reach, Search }
import ./supply { Shelf, Supply }

pub fn make_plan(
  book: Rulebook,
  needs: [Need],
  context: [Text],
  stock: Map<Text, Quantity>,
) -> Plan {
  var shelf = Shelf { items: stock }, supplies = needs.map(need => Supply { item: need.item })

  // This comes first, so that nothing is used as a stand-in while it's needed as itself.
  for at, need in needs { shelf.draw(edit supplies[at], need.quantity) }

  for at, need in needs {
    var search = Search(book, Set.of(context + need.context))
    for reach in Reach.all {
      for id in book.links_from(need.item) {
        search.apply(edit shelf, edit supplies[at], id, need.quantity, reach)
      }
    }
  }

  write_up(book, needs, supplies, shelf)
}
