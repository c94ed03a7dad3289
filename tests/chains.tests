import standin { Chaining, Rule, Rulebook }
import ./shorthand { needs_of, revised, rule, rules_of, stock_of }

test "a missing stand-in is replaced in turn, and the ratios multiply" {
  expect revised([rule("a > 2 b"), rule("b > 3 c")], "2 a", "b, 99 c")
    == "1 b for 2 a [a>b]; 9 c for 3 b [b>c] for 2 a [a>b]"
}

test "one unit can be made up from several stand-ins" {
  expect revised([rule("a > 3 b"), rule("b > c"), rule("b > d")], "2 a", "b, c, 3 d")
    == "1 b for 1 a [a>b]; 1 c for 1 b [b>c] for 1 a [a>b]; 1 d for 1 b [b>d] for 1 a [a>b]; short 1 a"
}

test "nothing follows a final rule or a last one" {
  rules = [Rule { ..rule("a > b"), chaining: each(Chaining.final, Chaining.last) }, rule("b > c")]
  expect revised(rules, "2 a", "b, 9 c") == "1 b for 1 a [a>b]; short 1 a"
}

test "a last rule can end a chain, and a final one can't" {
  expect revised([rule("a > b"), Rule { ..rule("b > c"), chaining: :final }], "a", "c")
    == "short 1 a"
  expect revised([rule("a > b"), Rule { ..rule("b > c"), chaining: :last }], "a", "c")
    == "1 c for 1 b [b>c] for 1 a [a>b]"
}

test "every step has to go the right way, and suit the context" {
  expect revised([rule("a > b"), rule("c > b")], "a", "c") == "short 1 a"
  rules = [rule("a > b"), Rule { ..rule("b > c"), unless: ["wet"] }]
  expect revised(rules, "a", "c", ["wet"]) == "short 1 a"
}

test "a stand-in that's in stock beats a better one that needs a chain" {
  rules = [rule("a > b"), rule("a > c"), rule("b > d"), rule("kit > a, z")]
  expect revised(rules, "2 a", "c, 9 d") == "1 d for 1 b [b>d] for 1 a [a>b]; 1 c for 1 a [a>c]"
  expect revised(rules, "2 kit", "c, 9 d, z")
    == "1 c for 1 a [a>c] for 1 kit [kit>a]; 1 z for 1 kit [kit>a]; short 1 kit"
}

test "a stand-in's own stand-ins are used by rank" {
  rules = [rule("a > b"), Rule { ..rule("b > c"), rank: 1 }, rule("b > d")]
  expect revised(rules, "3 a", "9 c, 2 d")
    == "2 d for 2 b [b>d] for 3 a [a>b]; 1 c for 1 b [b>c] for 3 a [a>b]"
}

test "a kit with a scarce part keeps the best of what it found for the others" {
  rules = [rule("a > b, z"), rule("b > c"), rule("b > d"), rule("b > e"), rule("c > f")]
  expect revised(rules, "4 a", "b, d, e, f, 2 z")
    == "1 b for 2 a [a>b]; 1 d for 1 b [b>d] for 2 a [a>b]; 2 z for 2 a [a>b]; short 2 a"
}

test "a stand-in that's partly in stock is only rounded up once" {
  expect revised([rule("3 a > 2 b"), rule("b > c")], "3 a", "b, c")
    == "1 b for 3 a [a>b]; 1 c for 1 b [b>c] for 3 a [a>b]"
}

test "a loop of rules can't stretch an item into more of itself" {
  expect revised([rule("a > 4 b"), rule("2 b > c"), rule("2 c > b")], "a", "3 b") == "short 1 a"
}

test "a part's stand-in leaves the rest of its kit alone" {
  expect revised([rule("a > b, d"), rule("b > d"), rule("b > e")], "a", "d, e")
    == "1 e for 1 b [b>e] for 1 a [a>b]; 1 d for 1 a [a>b]"
}

test "a chain that an incomplete kit gave up serves the next rule" {
  rules = [rule("a > b, z"), rule("a > c"), rule("c > b"), rule("b > d"), rule("d > e")]
  expect revised(rules, "2 a", "e")
    == "1 e for 1 d [d>e] for 1 b [b>d] for 1 c [c>b] for 1 a [a>c]; short 1 a"
}

test "a chain that an incomplete kit gave up keeps its rank, deep in another chain" {
  rules = rules_of("top > 2 a; a > b, z; a > c; a > w; c > b; b > d; d > e; w > t; t > u; u > v")
  expect revised(rules, "top", each("e, v", "e, 9 v"))
    == "1 e for 1 d [d>e] for 1 b [b>d] for 1 c [c>b] for 1 a [a>c] for 1 top [top>a]; "
      + "1 v for 1 u [u>v] for 1 t [t>u] for 1 w [w>t] for 1 a [a>w] for 1 top [top>a]"
}

test "a chain that looped back for one part of a kit can serve another part" {
  texts = ["a > p, q", "p > x", "x > w", "w > p", "p > y", "y > s", "q > x"]
  expect revised(texts.map(text => rule(text)), "a", "999 s")
    == "1 s for 1 y [y>s] for 1 p [p>y] for 1 a [a>p]; "
      + "1 s for 1 y [y>s] for 1 p [p>y] for 1 w [w>p] for 1 x [x>w] for 1 q [q>x] for 1 a [a>p]"
}

test "a chain that ran out while an incomplete kit held its stock serves the next rule" {
  texts = ["top > a", "a > b, c", "a > c", "b > s", "c > m", "m > s"]
  expect revised(texts.map(text => rule(text)), "top", "s")
    == "1 s for 1 m [m>s] for 1 c [c>m] for 1 a [a>c] for 1 top [top>a]"
}

test "a chain that failed for a large quantity can serve a smaller one" {
  texts = ["a > 5 k", "a > j", "j > k", "k > m", "m > b, c", "b > d", "c > d", "top > a"]
  plan = standin.plan(Rulebook(texts.map(text => rule(text))), needs_of("top"), [], stock_of("2 d"))
  expect plan.lines.map(line => (line.quantity, line.item)) == [(1, "d"), (1, "d")]
}

test "plentiful stock is found behind kits that lead into each other" {
  web = "l > r, t; a > h, o; c > q; h > l, p, f; b > t, k; j > p, f, i; d > b, k; j > h, e; "
    + "h > o; q > r, p, h; q > b, h, m; q > m, d; i > f; f > r; d > t; o > d, g, e; k > g; "
    + "t > s, r, n; c > d; o > q; b > l, s; t > i; m > c; k > s, e; g > j; k > m, s; s > f, k; "
    + "m > f, n, h; j > m"
  plan = standin.plan(Rulebook(rules_of(web)), needs_of("a"), [], stock_of("999 r"))
  expect plan.shortages.is_empty()
  expect plan.lines.all(line => line.item == "r" and line.quantity == 1)
  lines = plan.lines.sorted_by(line => line.chain.size)
  expect lines.map(line => line.chain.size) == [7, 8, 9, 10]
  for line in lines[2..] {
    expect Set.of(line.chain.map(step => step.to.item)).has_all(Set.of(["m", "c"]))
  }
}

test "plentiful stock is found where many chains loop back before they reach it" {
  web = "p91 > p78; p18 > p66, p75, p13; p13 > p53; p34 > p25; p6 > p51; p83 > p44, p94, p87; "
    + "p22 > p78, p6, p75; p56 > p72; p99 > p40, p10, p94; p72 > p22; p0 > p71; p71 > p45; "
    + "p51 > p99; p45 > p98; p98 > p93; p28 > p18, p8; p39 > p99; p44 > p34, p63; p28 > p46; "
    + "p51 > p40, p57; p46 > p78; p25 > p87, p91, p93; p10 > p66; p87 > p35, p75, p41; "
    + "p92 > p75, p78; p41 > p49; p78 > p40; p94 > p28; p66 > p92; p49 > p35; p63 > p41, p17; "
    + "p17 > p56; p35 > p72, p39; p57 > p33, p28; p75 > p53; p93 > p91, p51; p53 > p0"
  stock = stock_of("99999 p8, 99999 p33, 99999 p40")
  expect standin.plan(Rulebook(rules_of(web)), needs_of("p83"), [], stock).shortages.is_empty()
}

test "a family of parts that all replace each other doesn't take forever" {
  var rules = List<Rule>()
  for i in 0..25 {
    for j in 0..i { rules.push(Rule { ..rule("p{i} > p{j}"), two_way: true }) }
  }

  expect revised(rules, "5 p0", "2 p24") == "2 p24 for 2 p0 [p24>p0]; short 3 p0"
}

test "two parts of a kit share a scarce stand-in" {
  rules = [rule("top > a"), rule("a > b, c"), rule("b > d"), rule("c > 2 d")]
  stock = each(1..32)
  plan = standin.plan(Rulebook(rules), needs_of(each("10 a", "10 top")), [], stock_of("{stock} d"))
  expect plan.shortages.sum(shortage => shortage.quantity) == 10 - stock / 3
  expect plan.leftover.get("d") == stock % 3
}

test "a shared stand-in goes as far as it can, even if one part takes nearly all of it" {
  rules = [rule("a > 99 b, c"), rule("b > d"), rule("c > d")]
  needed = each(2..20)
  plan = standin.plan(Rulebook(rules), needs_of("{needed} a"), [], stock_of("{needed - 1}00 d"))
  expect plan.shortages.map(shortage => shortage.quantity) == [1]
}

test "sharing a stand-in is quick for any quantity" {
  rules = [rule("a > b, c"), rule("b > c")]
  most = Int.max_value()
  plan = standin.plan(Rulebook(rules), needs_of("{most} a"), [], stock_of("{most} c"))
  expect plan.lines.map(line => line.quantity) == [most / 2, most / 2]
}
