// One product comes in many pack sizes, and any two can be exchanged for an equal content. A search
// that goes on through every length after the stock is too little fails these by their time limits.

import standin { Amount, Need, Order, Rule, Rulebook }
import ./shorthand { revised, stock_of }

fn pack_rules(smallest: Int, largest: Int, in_batches: Bool = true) -> List<Rule> {
  var rules = List<Rule>()
  for x in smallest..=largest {
    for y in x + 1..=largest {
      (from, to) = (Amount("p{x}", y / x.gcd(y)), Amount("p{y}", x / x.gcd(y)))
      rules.push(Rule { name: "{x}-{y}", from, to: [to], two_way: true, in_batches })
    }
  }

  rules
}

test "a need that takes the only pack is short of the rest" {
  expect revised(pack_rules(1, 80), "10 p3", "p20")
    == "1 p20 for 18 p1 [1-20] for 6 p3 [1-3]; short 4 p3"
}

test "an order builds what the only pack is enough for" {
  book = Rulebook(pack_rules(1, each(40, 80)))
  production = standin.plan_orders(book, [Order(1_000, [Need("p3", 1)])], [], stock_of("p20"))
  expect production.outcomes[0].unbuilt == 994
}

test "packs that don't add up to one of the needed size are no use" {
  expect revised(pack_rules(1, each(80, 160), in_batches: false), "100 p77", "10 p5")
    == "short 100 p77"
}
