// Checks that no need enters a chain that ends in nothing that it may use. The chain is too deep
// for a program's stack, so a search that walks down it will panic.

import standin { Amount, Need, Quantity, Rule, Rulebook }

fn rule(from: Str, to: List<Text>) -> Rule {
  Rule { name: "{from}>{to.join("+")}", from: Amount(from), to: to.map(item => Amount(item)) }
}

fn main() {
  chain = List.filled_by(400_000, i => rule("p{i}", ["p{i + 1}"])) + [rule("p400000", ["end"])]
  endings: List<Rule> = [
    rule("end", ["p0"]),
    rule("backward", ["end"]),
    rule("end", ["half", "gone"]),
    rule("end", ["needed"]),
    Rule { ..rule("end", ["scrap"]), to: [Amount("scrap", 2)] },
    Rule { ..rule("end", ["final"]), chaining: :final },
    Rule { ..rule("end", ["last"]), chaining: :last },
    rule("last", ["s"]),
    Rule { ..rule("end", ["cold"]), unless: ["hot"] },
    Rule { ..rule("end", ["tied"]), tie: "far" },
    Rule { ..rule("other", ["tied"]), tie: "far" },
  ]
  entries: List<Rule> = [
    rule("a", ["p0"]),
    rule("b", ["p0", "q"]),
    rule("c", ["q", "p0"]),
    rule("d", ["q"]),
    rule("q", ["s"]),
    rule("q", ["p0"]),
    Rule { ..rule("e", ["p0"]), tie: "near" },
    Rule { ..rule("f", ["s"]), tie: "near" },
  ]

  stocked: List<Text> = ["backward", "half", "needed", "scrap", "final", "cold", "tied", "s"]
  stock: Map<Text, Quantity> = Map.of(stocked, item => (copy item, 1))
  needed: List<Text> = ["a", "b", "c", "e", "f", "d", "d", "needed"]
  needs = needed.map(item => Need(item, 1))
  plan = standin.plan(Rulebook(chain + endings + entries), needs, ["hot"], stock)
  if plan.lines.map(line => "{line}") != ["1 s for 1 q [q>s] for 1 d [d>q]", "1 needed"] {
    panic("only one d should have had a stand-in")
  }
}
