import standin { Need, Order, OrderTooLarge, Outcome, Production, Rule, Rulebook }
import ./shorthand { needs_of, rule, rules_of, stock_of }

fn order(units: Int, needs: Str, tags: List<Text> = []) -> Order {
  Order(units, needs_of(needs), tags)
}

fn produce(rules: [Rule], orders: [Order], stock: Str, context: List<Text> = []) -> Production {
  standin.plan_orders(Rulebook(rules), orders, context, stock_of(stock))
}

fn describe(outcome: Outcome) -> Text {
  var parts =
    outcome.lots.map(lot => "{lot.units} of ({lot.lines.map(line => "{line}").join(", ")})")
  if outcome.unbuilt > 0 { parts.push("{outcome.unbuilt} unbuilt") }
  parts.join("; ")
}

fn described(production: Production) -> List<Text> {
  production.outcomes.map(outcome => describe(outcome))
}

fn left(production: Production) -> Text {
  production.leftover.filter_map((item, n) => if n > 0 { "{n} {item}" } else { none }).join(", ")
}

test "a unit that can't be finished leaves its parts for the next order" {
  orders = [order(10, "frame, 2 wheel"), order(6, "frame, ski")]
  production = produce([], orders, "10 frame, 5 wheel, 6 ski")
  expect described(production) == ["2 of (2 frame, 4 wheel); 8 unbuilt", "6 of (6 frame, 6 ski)"]
  expect left(production) == "2 frame, 1 wheel"
  expect production.outcomes[1].lots[0].lines.map(line => line.need) == [0, 1]
}

test "a lot is rounded up once, and not for each unit" {
  boxes = Rule { ..rule("100 screw > box"), in_batches: true }
  expect described(produce([boxes], [order(60, "4 screw")], "10 screw, 2 box"))
    == ["52 of (10 screw, 2 box for 198 screw [screw>box]); 8 unbuilt"]
}

const pads: List<Rule> = [
  Rule { ..rule("pad > resin"), unless: ["e-bike"] },
  Rule { ..rule("pad > ceramic"), rank: 1 },
]

test "an order's tags are its own, and it may take what a later order lists" {
  orders = [order(2, "2 pad", ["e-bike"]), order(2, "2 pad"), order(3, "ceramic")]
  expect described(produce(pads, orders, "pad, 8 resin, 4 ceramic")) == [
    "2 of (1 pad, 3 ceramic for 3 pad [pad>ceramic])",
    "2 of (4 resin for 4 pad [pad>resin])",
    "1 of (1 ceramic); 2 unbuilt",
  ]
}

test "the call's tags, an order's and a need's all count" {
  rules = [Rule { ..rule("a > x"), only_if: ["call", "order", "need"] }]
  orders = [Order(2, [Need("a", 1, ["need"])], ["order"])]
  expect described(produce(rules, orders, "9 x", ["call"])) == ["2 of (2 x for 2 a [a>x])"]
  expect described(produce(rules, orders, "9 x")) == ["2 unbuilt"]
}

test "an order of no units has no lots, and one that needs nothing has one" {
  most = Int.max_value()
  orders = [order(0, "{most} a"), order(0, ""), order(most, ""), Order(3, [Need("a", 0)])]
  production = produce([], orders, "a")
  expect described(production) == ["", "", "{most} of ()", "3 of ()"]
  expect left(production) == "1 a"
  expect produce([], [], "a") == Production { outcomes: [], leftover: stock_of("a") }
}

test "a billion units are planned at once" {
  production =
    produce(rules_of("a > b; b > c"), [order(1_000_000_000, "3 a")], "1000000000 a, 1000000000 c")
  chain = "999999998 c for 999999998 b [b>c] for 999999998 a [a>b]"
  expect described(production) == ["666666666 of (1000000000 a, {chain}); 333333334 unbuilt"]
  expect left(production) == "2 c"
}

test "the first order that's too large to hold is refused by its position" {
  huge = order(4_611_686_018_427_387_904, each("2 a", "b, 2 a"))
  orders = [order(1_000_000_000, "3 a"), huge, huge]
  expect produce(
    rules_of("a > b; b > c"),
    orders,
    each("", "1000000000 a, 1000000000 c"),
  ) fails OrderTooLarge { order: 1 }
  expect "{OrderTooLarge { order: 1 }}"
    == "the order at position 1 needs more of an item than an Int holds"
}

test "an order isn't too large because its needs add up to more than an Int holds" {
  most = Int.max_value()
  half = most / 2
  expect described(produce([], [order(most, "a, a")], "{most} a"))
    == ["{half} of ({half} a, {half} a); {half + 1} unbuilt"]
}
