// Decides which need gets stock first.

import ./plan { Need, Plan, write_up }
import ./rule { Quantity }
import ./supply { Shelf, Supply }

pub fn make_plan(needs: [Need], stock: Map<Text, Quantity>) -> Plan {
  var shelf = Shelf { items: stock }, supplies = needs.map(need => Supply { item: need.item })
  for at, need in needs { shelf.draw(edit supplies[at], need.quantity) }

  write_up(needs, supplies, shelf)
}
