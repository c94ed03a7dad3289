// Inputs on which a careless search would take exponential or quadratic time.

import standin { Need, Order, Quantity, Rule, Rulebook }
import ./shorthand { needs_of, pair, revised, rule, stock_of, summary, tied }

test "scraps in a family of parts don't make the search try every path" {
  var rules = List<Rule>(), scraps = List<Text>()
  for i in 0..16 {
    if i > 0 { scraps.push("p{i}") }
    for j in 0..16 {
      if i != j { rules.push(rule("p{i} > 2 p{j}")) }
    }
  }

  expect revised(rules, "9 p0", scraps.join(", ")) == "short 9 p0"
}

test "a kit with a scarce part at every step doesn't double the search at every step" {
  var rules = List<Rule>(), stock = List<Text>()
  for i in 0..40 {
    rules.append([
      Rule { ..rule("p{i} > p{i + 1}, z{i}"), name: "kit{i}" },
      rule("p{i} > p{i + 1}"),
    ])
    stock.push("{i + 1} z{i}")
  }

  plan =
    standin.plan(Rulebook(rules), needs_of("1000 p0"), [], stock_of("500 p40, {stock.join(", ")}"))
  expect plan.shortages.map(shortage => shortage.quantity) == [500]
}

test "the limit on repeated failures grows with the problem" {
  // For each part, two kits in turn hold s while the chain from c runs out. The third rule needs
  // it.
  var rules = List<Rule>(), parts = List<Text>(), stock = Map<Text, Quantity>()
  for i in 0..500 {
    texts = ["a# > b#, c#", "a# > d#, c#", "a# > c#", "b# > s#", "d# > s#", "c# > m#", "m# > s#"]
    rules.append(texts.map(text => rule(text.replace("#", "{i}"))))
    parts.push("a{i}")
    stock["s{i}"] = 1
  }

  rules.push(rule("top > {parts.join(", ")}"))
  expect standin.plan(Rulebook(rules), needs_of("top"), [], stock).shortages.is_empty()
}

test "a maze of scraps doesn't hide the plentiful stock beyond it" {
  // Countless paths end at a scrap, and they're all shorter than the way out.
  scrap = each(1, 3)
  var rules: List<Rule> = [rule("top > 99 p0")], stock = stock_of("{1 << 60} out20")
  for i in 0..16 {
    stock["p{i}"] = scrap
    rules.append([rule("p{i} > 2 q{i}"), rule("q{i} > p{(i + 1) % 16}, p{(i + 5) % 16}")])
    for j in 0..16 {
      if i != j {
        rules.push(Rule { ..rule("p{i} > q{j}, p{j}"), name: "{i}.{j}" })
      }
    }
  }

  for i in 1..16 { rules.push(rule("p{i} > out0")) }
  for i in 0..20 { rules.push(rule("out{i} > out{i + 1}")) }
  expect standin.plan(Rulebook(rules), needs_of("top"), [], stock).shortages.is_empty()
}

test "a chain may be thousands of steps long" {
  book = Rulebook(List.filled_by(5_000, i => rule("p{i} > p{i + 1}")))
  plan = standin.plan(book, [Need("p0", 5)], [], stock_of("3 p5000"))
  expect plan.lines.map(line => (line.quantity, line.chain.size)) == [(3, 5_000)]
}

test "needs with stock nearby don't each look at the whole of a long chain" {
  book = Rulebook(List.filled_by(50_000, i => rule("p{i} > p{i + 1}")))
  needs = List.filled_by(5_000, at => Need("p{at * 10}", 1))
  stock: Map<Text, Quantity> = Map.of_pairs(List.filled_by(5_000, at => ("p{at * 10 + 4}", 1)))
  plan = standin.plan(book, needs, [], stock)
  expect plan.lines.map(line => line.chain.size) == List.filled(5_000, 4)
}

test "a scrap that a part has used up doesn't cost a round for each step of a long chain" {
  chain = List.filled_by(20_000, i => Rule { ..rule("p{i} > p{i + 1}"), two_way: true })
  book = Rulebook(chain + [rule(each("top > 5 p0", "top > p0, p5"))])
  expect summary(standin.plan(book, needs_of("top"), [], stock_of("p3"))) == "short 1 top"
  plan = standin.plan(book, needs_of("top"), [], stock_of("p3, 999 p20000"))
  expect plan.lines.map(line => line.item) == ["p3", "p20000"]
}

test "a tie over thousands of needs turns on its last unit" {
  book = Rulebook(pair)
  needs = List.filled(10_000, Need("a", 1)) + List.filled(10_000, Need("b", 1))
  expect standin.plan(book, needs, [], stock_of("10000 x, 9999 y")).lines.is_empty()
  expect standin.plan(book, needs, [], stock_of("10000 x, 10000 y")).shortages.is_empty()
}

test "thousands of ties are made in one plan" {
  var rules = List<Rule>(), needs = List<Need>(), stock = Map<Text, Quantity>()
  for i in 0..10_000 {
    rules.push(tied("old{i} > new{i}", "pair{i / 2}"))
    needs.push(Need("old{i}", 1))
    stock["new{i}"] = 1
  }

  plan = standin.plan(Rulebook(rules), needs, [], stock)
  expect plan.lines.size == 10_000 and plan.shortages.is_empty()
}

test "a large tie that fails isn't tried again after each of thousands of others" {
  var rules: List<Rule> = [tied("a > x", "large"), tied("b > y", "large")]
  var needs = needs_of("b"), stock = stock_of("99999 x, 99999 new")
  for i in 0..20_000 {
    rules.push(tied("old{i} > new", "pair{i / 2}"))
    needs.append([Need("a", 1), Need("old{i}", 1)])
    stock["old{i}"] = i % 2
  }

  expect standin.plan(Rulebook(rules), needs, [], stock).lines.size == 20_000
}

test "trying a number of units doesn't cost a copy of the stock" {
  stock: Map<Text, Quantity> = Map.of_pairs(List.filled_by(50_000, at => ("p{at}", 60)))
  orders = List.filled_by(5_000, at => Order(100, [Need("p{at}", 1)]))
  production = standin.plan_orders(Rulebook([]), orders, [], stock)
  expect production.outcomes.all(outcome => outcome.unbuilt == 40)
}
