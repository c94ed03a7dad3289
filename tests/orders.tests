import standin { Lot, Need, Order, OrderTooLarge, Outcome, Production, Rule, Rulebook, Shortage }
import ./shorthand { in_stock, needs_of, pair, plan_for, rule, rules_of, stock_of, tied }

fn order(units: Int, needs: Str, tags: List<Text> = []) -> Order {
  Order(units, needs_of(needs), tags)
}

fn produce(rules: [Rule], orders: [Order], stock: Str, context: List<Text> = []) -> Production {
  standin.plan_orders(Rulebook(rules), orders, context, stock_of(stock))
}

fn describe_lot(lot: Lot) -> Text {
  ties = if lot.ties.is_empty() { "" } else { " with {lot.ties.join(" and ")}" }
  "{lot.units} of ({lot.lines.map(line => "{line}").join(", ")}){ties}"
}

fn describe(outcome: Outcome) -> Text {
  var parts = outcome.lots.map(lot => describe_lot(lot))
  if outcome.unbuilt > 0 { parts.push("{outcome.unbuilt} unbuilt") }
  shortages = outcome.shortages.map(shortage => "short {shortage.quantity} {shortage.item}")
  (parts + shortages).join("; ")
}

fn described(production: Production) -> List<Text> {
  production.outcomes.map(outcome => describe(outcome))
}

fn left(production: Production) -> Text { in_stock(production.leftover) }

test "a unit that can't be finished leaves its parts for the next order" {
  orders = [order(10, "frame, 2 wheel"), order(6, "frame, ski")]
  production = produce([], orders, "10 frame, 5 wheel, 6 ski")
  expect described(production) == [
    "2 of (2 frame, 4 wheel); 8 unbuilt; short 6 frame; short 15 wheel",
    "6 of (6 frame, 6 ski)",
  ]
  expect left(production) == "2 frame, 1 wheel"
  expect production.outcomes[1].lots[0].lines.map(line => line.need) == [0, 1]
}

test "a lot is rounded up once, and not for each unit" {
  boxes = Rule { ..rule("100 screw > box"), in_batches: true }
  expect described(produce([boxes], [order(60, "4 screw")], "10 screw, 2 box"))
    == ["52 of (10 screw, 2 box for 198 screw [screw>box]); 8 unbuilt; short 32 screw"]
}

const pads: List<Rule> = [
  Rule { ..rule("pad > resin"), unless: ["e-bike"] },
  Rule { ..rule("pad > ceramic"), rank: 1 },
]

test "an order's tags are its own, and it may take what a later order lists" {
  orders = [order(2, "2 pad", ["e-bike"]), order(2, "2 pad"), order(3, "ceramic")]
  expect described(produce(pads, orders, "pad, 8 resin, 4 ceramic")) == [
    "2 of (1 pad, 3 ceramic for 3 pad [pad>ceramic])",
    "2 of (4 resin for 4 pad [pad>resin])",
    "1 of (1 ceramic); 2 unbuilt; short 2 ceramic",
  ]
}

test "the call's tags, an order's and a need's all count" {
  rules = [Rule { ..rule("a > x"), only_if: ["call", "order", "need"] }]
  orders = [Order(2, [Need("a", 1, ["need"])], ["order"])]
  expect described(produce(rules, orders, "9 x", ["call"])) == ["2 of (2 x for 2 a [a>x])"]
  expect described(produce(rules, orders, "9 x")) == ["2 unbuilt; short 2 a"]
}

test "an order of no units has no lots, and one that needs nothing has one" {
  most = Int.max_value()
  orders = [order(0, "{most} a"), order(0, ""), order(most, ""), Order(3, [Need("a", 0)])]
  production = produce([], orders, "a")
  expect described(production) == ["", "", "{most} of ()", "3 of ()"]
  expect left(production) == "1 a"
  expect produce([], [], "a") == Production { outcomes: [], leftover: stock_of("a") }
}

test "a billion units are planned at once" {
  production =
    produce(rules_of("a > b; b > c"), [order(1_000_000_000, "3 a")], "1000000000 a, 1000000000 c")
  chain = "999999998 c for 999999998 b [b>c] for 999999998 a [a>b]"
  expect described(production)
    == ["666666666 of (1000000000 a, {chain}); 333333334 unbuilt; short 1000000000 a"]
  expect left(production) == "2 c"
}

test "the first order that's too large to hold is refused by its position" {
  huge = order(4_611_686_018_427_387_904, each("2 a", "b, 2 a"))
  orders = [order(1_000_000_000, "3 a"), huge, huge]
  expect produce(
    rules_of("a > b; b > c"),
    orders,
    each("", "1000000000 a, 1000000000 c"),
  ) fails OrderTooLarge { order: 1 }
  expect "{OrderTooLarge { order: 1 }}"
    == "the order at position 1 needs more of an item than an Int holds"
}

test "an order isn't too large because its needs add up to more than an Int holds" {
  most = Int.max_value()
  half = most / 2
  expect described(produce([], [order(most, "a, a")], "{most} a"))
    == ["{half} of ({half} a, {half} a); {half + 1} unbuilt; short {half} a; short {half + 1} a"]
}

const eleven_speed: List<Rule> = [
  tied("shifter10 > shifter11", "11-speed"),
  tied("cassette10 > cassette11", "11-speed"),
]

fn bicycles(new_parts: Int) -> Production {
  stock = "7 shifter10, 10 cassette10, {new_parts} shifter11, {new_parts} cassette11"
  produce(eleven_speed, [order(10, "shifter10, cassette10")], stock)
}

fn converted(units: Int) -> Text {
  shifters = "{units} shifter11 for {units} shifter10 [shifter10>shifter11]"
  cassettes = "{units} cassette11 for {units} cassette10 [cassette10>cassette11]"
  "{units} of ({shifters}, {cassettes}) with 11-speed"
}

test "a tie converts only the units that can't be built as listed" {
  as_listed = "7 of (7 shifter10, 7 cassette10)"
  expect described(bicycles(each(5, 10))) == ["{as_listed}; {converted(3)}"]
  expect left(bicycles(5)) == "3 cassette10, 2 shifter11, 2 cassette11"
  expect described(bicycles(2)) == ["{as_listed}; {converted(2)}; 1 unbuilt; short 1 shifter10"]
}

test "a lot goes on by an untied stand-in that ranks below a tie" {
  rules = pair + [Rule { ..rule("a > w"), rank: 1 }]
  with_tie = "4 of (4 x for 4 a [a>x], 4 y for 4 b [b>y]) with pair"
  expect described(produce(rules, [order(10, "a, b")], "2 a, 10 b, 3 w, 4 x, 4 y"))
    == ["5 of (2 a, 3 w for 3 a [a>w], 5 b); {with_tie}; 1 unbuilt; short 1 a"]
  expect described(produce(rules, [order(10, "a, b")], "10 b, 3 w, 4 x, 4 y"))
    == ["{with_tie}; 3 of (3 w for 3 a [a>w], 3 b); 3 unbuilt; short 3 a"]
}

test "units that could be covered without the lot's tie don't fit it" {
  rules = pair + [rule("a > w")]
  expect described(produce(rules, [order(10, "a, b")], "10 b, 10 w, 4 x, 4 y"))
    == ["4 of (4 x for 4 a [a>x], 4 y for 4 b [b>y]) with pair; 6 of (6 w for 6 a [a>w], 6 b)"]
}

fn ties_by_lot(production: Production) -> List<Text> {
  production.outcomes[0].lots.map(lot => "{lot.units}: {lot.ties.join(" ")}")
}

test "each tie starts a lot of its own, and doesn't reach into another order" {
  rules = [tied("a > x", "t"), tied("b > y", "t"), tied("c > p", "u"), tied("d > q", "u")]
  orders = [order(9, "a, b, c, d"), order(1, "a")]
  production = produce(rules, orders, "2 a, 5 c, 9 b, 9 d, 9 x, 9 y, 9 p, 9 q")
  expect ties_by_lot(production) == ["2: ", "3: t", "4: t u"]
  expect describe(production.outcomes[1]) == "1 unbuilt; short 1 a"
  expect left(production) == "7 b, 4 d, 2 x, 2 y, 5 p, 5 q"
}

test "a lot's ties are in alphabetical order, whatever their case" {
  names: List<Text> = ["carbon", "Zinc", "alloy", "Alloy", "Brass"]
  rules = names.flat_map(name => [tied("{name}1 > x", name), tied("{name}2 > x", name)])
  needs = rules.map(rule => Need(rule.from.item, 1))
  expect ties_by_lot(produce(rules, [Order(2, needs)], "99 x"))
    == ["2: Alloy alloy Brass carbon Zinc"]
}

test "a two-way tie's second direction starts a new lot, which gives the name once" {
  two_way = pair.map(one => Rule { ..one, two_way: true })
  forward = rules_of("x > p; y > p").map(one => Rule { ..one, only_if: ["old"] })
  backward = rules_of("a > p; b > p").map(one => Rule { ..one, unless: ["old"] })
  needs = [Need("a", 1, ["old"]), Need("b", 1, ["old"]), Need("x", 1), Need("y", 1)]
  expect ties_by_lot(produce(two_way + forward + backward, [Order(5, needs)], "2 x, 2 y, 99 p"))
    == ["2: pair", "3: pair"]
}

test "a unit is built as its plain list says, even if forbidding the other ties would change that" {
  // The tie "first" fails until w has taken the z, since a1 gets the s that a2 needs. Its second
  // turn comes from "failing", which was waiting for the b2 that "freeing" gives back.
  ties = [
    tied("a1 > x", "first"),
    tied("a2 > y", "first"),
    tied("c1 > b2", "failing"),
    tied("c2 > gone", "failing"),
    tied("b1 > new", "freeing"),
    tied("b2 > new", "freeing"),
  ]
  rules =
    ties + rules_of("x > s, z; x > new; y > s; w > z; a1 > far; a2 > far; far > new; c1 > new")
  needs = "a1, c1, c2, w, b1, b2, a2"
  stock = "b2, c2, s, z, 99 new"
  production = produce(rules, [order(1, needs)], stock)
  expect ties_by_lot(production) == ["1: first freeing"]
  expect production.outcomes[0].lots[0].lines == plan_for(rules, needs_of(needs), stock).lines

  allowed = rules.filter(rule => rule.tie != "failing")
  without = plan_for(allowed, needs_of(needs), stock)
  expect without.lines.all(line => line.chain.first()?.rule != "a1>x")
}

test "no two orders' shortages count on the same stock, and none of it is taken" {
  production = produce([rule("a > x")], [order(2, "a, m"), order(2, "a, n")], "a, 2 x")
  expect described(production) == ["2 unbuilt; short 2 m", "2 unbuilt; short 1 a; short 2 n"]
  expect production.outcomes[1].shortages
    == [Shortage { need: 0, item: "a", quantity: 1 }, Shortage { need: 1, item: "n", quantity: 2 }]
  expect production.leftover == stock_of("a, 2 x")
}

test "unbuilt units are planned with their order's tags, and may make any tie" {
  expect described(produce(pads, [order(2, "pad, frame", ["e-bike"])], "9 resin, ceramic"))
    == ["2 unbuilt; short 1 pad; short 2 frame"]
  expect described(produce(pair, [order(2, "a, b, m")], "2 x, 2 y")) == ["2 unbuilt; short 2 m"]
}

test "where needs compete, unbuilt units may show no shortage" {
  // The a takes the x that b needs, until a later order has taken the z.
  rules = rules_of("a > x, z; a > y; b > x")
  expect described(produce(rules, [order(1, "a, b"), order(1, "z")], "x, y, z"))
    == ["1 unbuilt", "1 of (1 z)"]
}

test "a unit that's short beside enough stock may show no shortage, though nothing competes" {
  // One a is covered from one z, but not from two.
  rules = rules_of("a > 2 b; b > 2 z; b > c; 2 c > z")
  expect described(produce(rules, [order(1, "a"), order(1, "z")], "2 z"))
    == ["1 unbuilt", "1 of (1 z)"]
}

test "a chain whose middle would pass the largest Int gives a lot for each unit" {
  many = 4_611_686_018_427_387_904
  production = produce(rules_of("a > {many} b; {many} b > z"), [order(3, "a")], "3 z")
  lot = "1 of (1 z for {many} b [b>z] for 1 a [a>b])"
  expect described(production) == ["{lot}; {lot}; {lot}"]
  expect left(production) == ""
}

test "a tie that only a single unit would make gives a lot for each unit" {
  // One a holds the s when b has its turn. More than one a make their tie first, which frees it.
  ties = [tied("a > x", "t"), tied("g > x", "t"), tied("b > x", "u"), tied("h > x", "u")]
  rules = rules_of("a > s; 9 b > s") + ties
  expect ties_by_lot(produce(rules, [order(3, "a, b, g, h")], "s, 9 h, 99 x"))
    == ["1: t u", "1: t u", "1: t u"]
}

test "a limit is for one unit, in a lot and on paper" {
  production = produce([rule("a > x")], [Order(10, [Need("a", 4, limit: 2)])], "14 a, 99 x")
  expect described(production) == ["7 of (14 a, 14 x for 14 a [a>x]); 3 unbuilt; short 6 a"]
  expect left(production) == "85 x"
}

test "where needs have limits, buying an order's shortages may not complete it" {
  orders = [Order(10, List.filled(2, Need("a", 4, limit: 2)))]
  first = produce([rule("a > x")], orders, "40 a, 99 x")
  expect described(first)
    == ["6 of (24 a, 16 a, 8 x for 8 a [a>x]); 4 unbuilt; short 8 a; short 8 a"]
  expect left(first) == "91 x"

  restocked = produce([rule("a > x")], orders, "56 a, 99 x")
  expect described(restocked)
    == ["9 of (36 a, 20 a, 16 x for 16 a [a>x]); 1 unbuilt; short 2 a; short 2 a"]
  expect left(restocked) == "83 x"
}

test "no limit is too large for an order" {
  billion = 1_000_000_000
  orders = [Order(billion, [Need("a", 1, limit: Int.max_value())])]
  expect described(produce([rule("a > x")], orders, "{billion} x"))
    == ["{billion} of ({billion} x for {billion} a [a>x])"]
  expect described(produce([rule("a > x")], orders, "x"))
    == ["1 of (1 x for 1 a [a>x]); {billion - 1} unbuilt; short {billion - 1} a"]
}

test "no lot makes a tie that would pass a limit, and nor do unbuilt units" {
  orders = [Order(5, [Need("a", 2), Need("b", 2, limit: 1)])]
  expect described(produce(pair, orders, "4 a, 10 b, 99 x, 99 y"))
    == ["2 of (4 a, 4 b); 3 unbuilt; short 6 a"]
}
