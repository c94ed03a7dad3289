// Runs the largest inputs that README.md promises through a built program, with its real stack.

import standin { Amount, Need, Order, Quantity, Rule, Rulebook }

fn one_for_one(from: Str, to: Str) -> Rule {
  Rule { name: "{from}>{to}", from: Amount(from), to: [Amount(to)] }
}

fn follow_long_chain() {
  book = Rulebook(List.filled_by(100_000, i => one_for_one("p{i}", "p{i + 1}")))
  stock: Map<Text, Quantity> = Map.of_pairs([("p100000", 3)])
  plan = standin.plan(book, [Need("p0", 5)], [], stock)
  if plan.lines.map(line => (line.quantity, line.chain.size)) != [(3, 100_000)] {
    panic("the chain wasn't followed to its end")
  }

  production = standin.plan_orders(book, [Order(5, [Need("p0", 1)])], [], stock)
  if production.outcomes[0].unbuilt != 2 { panic("an order didn't follow the chain to its end") }
}

fn pass_over_dead_end(steps: Size) {
  dead_end = List.filled_by(steps, i => one_for_one("p{i}", "p{i + 1}"))
  book = Rulebook(dead_end + [one_for_one("p0", "q"), one_for_one("q", "s")])
  plan = standin.plan(book, [Need("p0", 1)], [], Map.of_pairs([("s", 1)]))
  if plan.lines.map(line => "{line}") != ["1 s for 1 q [q>s] for 1 p0 [p0>q]"] {
    panic("the chain through q wasn't taken")
  }

  if standin.plan(book, [Need("p0", 1)], [], Map()).shortages.size != 1 {
    panic("with nothing in stock, the need should be short")
  }
}

// Each family of ten items has 20 in stock, all of one item, which its needs have to share.
fn serve_many_families() {
  var rules = List<Rule>(), stock = Map<Text, Quantity>()
  for family in 0..3_000 {
    stock["{family}.0"] = 20
    for i in 0..10 {
      for j in 0..10 {
        if i != j { rules.push(one_for_one("{family}.{i}", "{family}.{j}")) }
      }
    }
  }

  needs = List.filled_by(50_000, at => Need("{at % 3_000}.{at / 3_000 % 10}", 2))
  book = Rulebook(rules)
  plan = standin.plan(book, needs, [], stock)
  if plan.lines.size != 30_000 or plan.shortages.size != 20_000 {
    panic("each family should have served ten needs")
  }

  // Two needs in each family have their own item, and the other 44,000 stop at their limit.
  limited = standin.plan(book, needs.map(need => Need { ..need, limit: 1 }), [], stock)
  if limited.lines.size != 50_000 or limited.shortages.size != 44_000 {
    panic("with limits, the stock should have reached every need")
  }
}

// Each order has ten ties. Their items run out one after another, so it's built in eleven lots.
fn fill_many_orders(count: Size, units: Quantity) {
  var rules = List<Rule>(), stock = Map<Text, Quantity>()
  for at in 0..25_000 {
    rules.push(Rule { ..one_for_one("old{at}", "new{at}"), tie: "pair{at / 2}" })
    stock["old{at}"] = (1 + at % 20 / 2) * (units / 20)
    stock["new{at}"] = units
  }

  orders = List.filled_by(count, order => {
    Order(units, List.filled_by(20, at => Need("old{order * 20 + at}", 1)))
  })

  production = standin.plan_orders(Rulebook(rules), orders, [], stock)
  sizes = List.filled(10, units / 20) + [units / 2]
  if production.outcomes.any(outcome => outcome.lots.map(lot => lot.units) != sizes) {
    panic("each tie should have started a lot")
  }
}

// Half of each need may be replaced, and its own item is enough for the rest of 7 units in 10.
fn fill_limited_orders(count: Size, units: Quantity) {
  var rules = List<Rule>(), stock = Map<Text, Quantity>()
  for at in 0..25_000 {
    rules.push(one_for_one("old{at}", "new{at}"))
    stock["old{at}"] = units / 10 * 14
    stock["new{at}"] = units * 4
  }

  orders = List.filled_by(count, order => {
    Order(units, List.filled_by(20, at => Need("old{order * 20 + at}", 4, limit: 2)))
  })

  production = standin.plan_orders(Rulebook(rules), orders, [], stock)
  if production.outcomes.any(outcome => outcome.unbuilt != units / 10 * 3) {
    panic("the limits should have left 3 units in 10 unbuilt")
  }
}

// Every step of the bill is a kit with one shared part, which is enough for three units.
fn make_deep_bill() {
  rules = List.filled_by(2_000, i => {
    Rule { ..one_for_one("p{i}", "p{i + 1}"), to: [Amount("p{i + 1}"), Amount("screw")] }
  })

  stock: Map<Text, Quantity> = Map.of_pairs([("p2000", 5), ("screw", 7_999)])
  plan = standin.plan(Rulebook(rules), [Need("p0", Int.max_value())], [], stock)
  if plan.leftover.get("p2000") != 2 { panic("the screws should have made three units") }
}

fn main() {
  follow_long_chain()
  make_deep_bill()
  pass_over_dead_end(200_000)

  // A build that isn't optimized fits more steps on its stack.
  pass_over_dead_end(400_000)
  serve_many_families()
  fill_many_orders(1_000, units: 100)
  fill_many_orders(1, units: 1_000_000_000)
  fill_limited_orders(1_000, units: 100)
  fill_limited_orders(1, units: 1_000_000_000)
}
