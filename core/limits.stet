// What it means for a need to keep to its limit. These definitions are only used by claims.

import ./cover { short_of }
import ./plan { Line, Need, Plan }
import ./shares { unreplaced }

// What stand-ins cover of a need is whatever is neither its own item nor short, since
// `accounts_for` says that those three add up to its quantity.
pub spec fn keeps_limits(plan: Plan, needs: [Need]) -> Bool {
  every at, need in needs {
    need.allows(need.quantity - unreplaced(plan.lines, at) - short_of(plan.shortages, at))
  }
}

// The lines are for this many units, each with these needs. A lot has no shortage, so stand-ins
// cover all that a need's own item doesn't.
pub spec fn keeps_unit_limits(lines: [Line], units: Int, needs: [Need]) -> Bool {
  every at, need in needs {
    if need.limit is some(limit) {
      need.quantity * units - unreplaced(lines, at) <= limit * units
    }
  }
}

// A need with a limit of 0 gets only the item that it names.
pub spec fn gives_only_named(lines: [Line], needs: [Need]) -> Bool {
  every line in lines {
    line.need < needs.size
      and if needs[line.need].limit == 0 {
        line.item == needs[line.need].item and line.chain.size == 0
      }
  }
}
