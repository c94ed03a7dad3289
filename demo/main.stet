// A bicycle shop revises the parts list for an e-bike, to fit what is on its shelves.

import standin { Amount, Need, Quantity, Rule, Rulebook }

const rules: List<Rule> = [
  // A shifter and a cassette have to have the same number of gears.
  Rule {
    name: "shifter up",
    from: Amount("shifter-10"),
    to: [Amount("shifter-11")],
    tie: "11-speed",
  },
  Rule {
    name: "cassette up",
    from: Amount("cassette-10"),
    to: [Amount("cassette-11")],
    tie: "11-speed",
  },

  // A wheel can be built from a kit. A long spoke can be cut down, but a short one can't grow.
  Rule {
    name: "build",
    from: Amount("wheel"),
    to: [Amount("rim"), Amount("hub"), Amount("spoke", 32)],
  },
  Rule { name: "cut down", from: Amount("spoke"), to: [Amount("long-spoke")] },

  // Resin pads would be the first choice, but they fade under a heavy bicycle.
  Rule { name: "resin", from: Amount("metal-pad"), to: [Amount("resin-pad")], unless: ["e-bike"] },
  Rule {
    name: "ceramic",
    from: Amount("metal-pad"),
    to: [Amount("ceramic-pad")],
    rank: 1,
    chaining: :final,
  },
]

const stock: Map<Text, Quantity> = Map.of_pairs([
  ("cassette-10", 1),
  ("cassette-11", 2),
  ("shifter-11", 1),
  ("wheel", 1),
  ("rim", 3),
  ("hub", 1),
  ("spoke", 20),
  ("long-spoke", 100),
  ("resin-pad", 8),
  ("ceramic-pad", 2),
])

fn main() {
  needs = [Need("shifter-10", 1), Need("cassette-10", 1), Need("wheel", 2), Need("metal-pad", 4)]
  plan = standin.plan(Rulebook(rules), needs, ["e-bike"], stock)
  for line in plan.lines { Console.print("take  {line}") }
  for shortage in plan.shortages { Console.print("short {shortage.quantity} {shortage.item}") }
}
