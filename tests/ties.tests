import standin { Need, Rule, Rulebook }
import ./shorthand {
  in_stock, needs_of, pair, plan_for, revised, rule, rules_of, stock_of, summary, taken_by, tied,
}

fn shortages(rules: [Rule], needs: Str, stock: Str) -> Text {
  plan = plan_for(rules, needs_of(needs), stock)
  plan.shortages.map(shortage => "{shortage.quantity} {shortage.item}").join(", ")
}

test "a tie replaces all of its items, even those in stock" {
  expect revised(pair, "2 a, 3 b", "a, 3 b, 9 x, 9 y") == "2 x for 2 a [a>x]; 3 y for 3 b [b>y]"
}

test "a tie isn't made if nothing is missing" {
  expect revised(pair, "a, b", "a, b, x, y") == "1 a; 1 b"
}

test "a tie that's one short is left alone" {
  expect revised(pair, "2 a, 3 b", "a, 3 b, 9 x, 2 y") == "1 a; 3 b; short 1 a"
  expect revised(pair, "a, b, b", "2 b, x, y") == "1 b; 1 b; short 1 a"
}

test "a tie is left alone if one of its items isn't needed" {
  expect revised(pair, "a", "x, y") == "short 1 a"
  plan = plan_for(pair, [Need("a", 1), Need("b", 0)], "x, y")
  expect summary(plan) == "short 1 a"
}

test "a tie is left alone if one need's context forbids it" {
  book = Rulebook([tied("a > x"), Rule { ..tied("b > y"), unless: ["wet"] }])
  needs = [Need("a", 1), Need("b", 1), Need("b", 1, ["wet"])]
  expect summary(standin.plan(book, needs, [], stock_of("2 b, x, 2 y"))) == "1 b; 1 b; short 1 a"
}

test "a tie's needs that differ only in their tags each take their own shortest chain" {
  rules = [tied("a > p"), tied("b > y"), rule("p > m"), Rule { ..rule("m > s"), unless: ["hot"] }]
    + rules_of("p > q; q > r; r > t")
  plan = plan_for(rules, [Need("a", 1, ["hot"]), Need("a", 1), Need("b", 1)], "2 s, 2 t, y")
  expect List.filled_by(3, need => taken_by(plan, need)) == ["1 t", "1 s", "1 y"]
  expect plan.shortages.is_empty() and in_stock(plan.leftover) == "1 s, 1 t"
}

test "a tie takes its turn by rank, and the next rule is tried if it fails" {
  expect revised([rule("a > z")] + pair, "a, b", "b, x, y, z") == "1 z for 1 a [a>z]; 1 b"
  rules = pair + [rule("a > z")]
  expect revised(rules, "a, b", "b, x, y, z") == "1 x for 1 a [a>x]; 1 y for 1 b [b>y]"
  expect revised(rules, "a, b", "b, x, z") == "1 z for 1 a [a>z]; 1 b"
}

test "a tie that needs a chain waits for the stand-ins that are in stock" {
  rules = pair + [rule("x > w"), rule("a > z")]
  expect revised(rules, "a, b", "b, w, y, z") == "1 z for 1 a [a>z]; 1 b"
  expect revised(rules, "a, b", "b, w, y") == "1 w for 1 x [x>w] for 1 a [a>x]; 1 y for 1 b [b>y]"
}

test "a tie can use its members' earlier stand-ins, and restores them if it fails" {
  rules = pair + [rule("b > x")]
  expect revised(rules, "b, a", "x, y") == "1 y for 1 b [b>y]; 1 x for 1 a [a>x]"
  preferred = [rule("b > x")] + pair
  expect revised(preferred, "b, a", "x, y") == "1 y for 1 b [b>y]; 1 x for 1 a [a>x]"
  expect revised(preferred, "b, a", "x") == "1 x for 1 b [b>x]; short 1 a"
}

test "a second tie can't break the first" {
  rules = pair + [tied("b > v", "other"), tied("c > w", "other")]
  expect revised(rules, "a, b, c", "b, v, w, x, y")
    == "1 x for 1 a [a>x]; 1 y for 1 b [b>y]; short 1 c"
}

test "what a tie frees can serve a need that was left short" {
  expect revised(pair + [rule("c > b")], "c, a, b", "b, x, y")
    == "1 b for 1 c [c>b]; 1 x for 1 a [a>x]; 1 y for 1 b [b>y]"
}

test "a tie is tried again once another has freed what it needs" {
  rules = pair + [tied("c > v", "other"), tied("x > w", "other")]
  expect revised(rules, "a, b, c, x", "b, v, w, x, y")
    == "1 x for 1 a [a>x]; 1 y for 1 b [b>y]; 1 v for 1 c [c>v]; 1 w for 1 x [x>w]"
}

test "a tie that failed has its turn again further down the list, if stock has been freed" {
  ties = pair + [tied("c > v", "other"), tied("x > w", "other")]
  made = "1 x for 1 a [a>x]; 1 v for 1 c [c>v]; 1 y for 1 b [b>y]; 1 w for 1 x [x>w]"

  // The need for b comes before the one for e, and its tie comes before its other rule.
  expect revised(ties + [rule("e > x")], "a, c, b, e, x", "v, w, x, y") == "{made}; short 1 e"
  expect revised(ties + [rule("a > z"), rule("b > z")], "a, c, b, x", "v, w, x, y, 2 z") == made
}

test "a tie that failed can use a stand-in that another tie's need no longer holds" {
  rules = [rule("c > x")] + pair + [tied("c > v", "other"), tied("d > w", "other"), rule("e > x")]
  expect shortages(rules, "c, a, d, b, e", "v, w, x, y") == "1 e"
}

test "freed stock is handed up the list through any number of ties" {
  // Each tie needs the item that the next one frees, so only the last can be made at first.
  count = each(1..=8)
  var rules: List<Rule> = [rule("first > kept0")], needs = needs_of("first")
  var stock = stock_of("{count} new, kept{count}")
  for at in 0..count {
    rules.push(tied("gone{at} > kept{at + 1}", "t{at}"))
    rules.push(tied("kept{at} > new", "t{at}"))
    needs.append([Need("gone{at}", 1), Need("kept{at}", 1)])
    stock["kept{at}"] = 1
  }

  expect standin.plan(Rulebook(rules), needs, [], stock).shortages.is_empty()
}

// The first tie frees d, which j takes in place of b. The second frees b, and j then gives up d.
const trade: List<Rule> = [
  tied("p > new", "first"),
  tied("d > new", "first"),
  tied("q > new", "second"),
  tied("b > new", "second"),
  rule("j > b, z"),
  rule("b > d"),
]

test "a stand-in that a kit gives up for freed stock can serve an earlier need, or its tie" {
  stock = "b, d, y, z, 9 new"
  expect shortages(trade + [rule("i > d")], "i, p, 2 j, q, b, d", stock) == "1 j"
  expect shortages(trade + [tied("i > d"), tied("k > y")], "i, k, p, 2 j, q, b, d", stock) == "1 j"
}

test "a kit that's deep in a chain can trade for freed stock too" {
  rules = trade + [rule("i > d"), rule("top > mid"), rule("mid > j")]
  expect shortages(rules, "i, p, 2 top, q, b, d", "b, d, z, 9 new") == "1 top"
}

test "a stand-in that's given up in a second round of trades isn't left unused" {
  // Once j has given up d, k takes it in place of e, which i could use.
  rules = trade
    + [tied("r > new", "third"), tied("e > new", "third")]
    + [rule("i > e"), rule("k > d, y"), Rule { ..rule("d > e"), chaining: :last }]
  expect shortages(rules, "i, r, 2 k, p, 2 j, q, b, d, e", "b, d, e, y, z, 9 new") == "1 k, 1 j"
}

test "two needs don't go on trading stand-ins a unit at a time" {
  // j is left with d and would rather have b, and k the other way round. One b is spare.
  many = 1 << 50
  rules = trade + [rule("k > d, y"), rule("d > b")]
  needs = "p, {many + 1} j, q, {many + 1} k, {many + 1} b, {many} d"
  stock = "{many + 1} b, {many} d, {many} y, {many} z, {many * 4} new"
  expect shortages(rules, needs, stock) == "1 j, 1 k"
}

test "a tied rule can start a chain, but not continue one" {
  expect revised(pair + [rule("x > z")], "a, b", "b, y, z")
    == "1 z for 1 x [x>z] for 1 a [a>x]; 1 y for 1 b [b>y]"
  expect revised(pair + [rule("c > a")], "c, b", "b, x, y") == "1 b; short 1 c"
}

test "a two-way tie goes backward as a whole, and never half each way" {
  rules = pair.map(one => Rule { ..one, two_way: true })
  expect revised(rules, "x, y", "a, b, y") == "1 a for 1 x [a>x]; 1 b for 1 y [b>y]"
  expect revised(rules, "a, y", "b, x") == "short 1 a; short 1 y"
}
