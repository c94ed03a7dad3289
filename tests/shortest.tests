// A need takes its shortest chains first.

import standin { Rule }
import ./shorthand {
  in_stock, needs_of, pair, plan_for, revised, rule, rules_of, summary, taken_by,
}

fn ranked(text: Str, rank: Int) -> Rule { Rule { ..rule(text), rank } }

test "two steps beat four to the same stock" {
  expect revised(rules_of("a > b; b > c; c > d; d > z; a > e; e > z"), "3 a", "3 z")
    == "3 z for 3 e [e>z] for 3 a [a>e]"
}

test "a need mixes chains of several lengths, shortest first, whatever their ranks" {
  rules = rules_of("a > b; b > c; c > x; d > y") + [ranked("a > d", 1), ranked("a > w", 2)]
  expect revised(rules, "10 a", "9 x, 3 y, 2 w")
    == "5 x for 5 c [c>x] for 5 b [b>c] for 5 a [a>b]; "
      + "3 y for 3 d [d>y] for 3 a [a>d]; 2 w for 2 a [a>w]"
}

test "among chains of one length, the first step's rank decides" {
  rules = [rule("a > b"), ranked("b > x", 5), ranked("a > c", 1), rule("c > y")]
  expect revised(rules, "4 a", "3 x, 3 y")
    == "3 x for 3 b [b>x] for 3 a [a>b]; 1 y for 1 c [c>y] for 1 a [a>c]"
}

test "a kit is as long as the longest chain of its parts" {
  rules = rules_of("a > b, c; b > d; d > x; a > e, f; e > y; f > z")
  expect revised(rules, "3 a", "9 c, 9 x, 2 y, 5 z")
    == "1 x for 1 d [d>x] for 1 b [b>d] for 1 a [a>b]; 1 c for 1 a [a>b]; "
      + "2 y for 2 e [e>y] for 2 a [a>e]; 2 z for 2 f [f>z] for 2 a [a>e]"
}

test "a part of a long kit takes its own shortest chain, and gives back its longest" {
  rules = rules_of("a > b, z; b > c; c > d; d > x; b > e; e > y; z > s; s > t; t > u; u > v")
  expect revised(rules, "9 a", "9 x, 2 y, 3 v")
    == "1 x for 1 d [d>x] for 1 c [c>d] for 1 b [b>c] for 3 a [a>b]; "
      + "2 y for 2 e [e>y] for 2 b [b>e] for 3 a [a>b]; "
      + "3 v for 3 u [u>v] for 3 t [t>u] for 3 s [s>t] for 3 z [z>s] for 3 a [a>b]; short 6 a"
}

test "what a short chain rounded up can serve a longer one" {
  expect revised(rules_of("a > b, z; 2 b > c; z > y; y > w"), "2 a", "c, z, w")
    == "1 c for 2 b [b>c] for 2 a [a>b]; 1 z for 2 a [a>b]; "
      + "1 w for 1 y [y>w] for 1 z [z>y] for 2 a [a>b]"
}

test "a tie is as long as the longest chain of its needs" {
  rules = pair + rules_of("y > m; m > n; p > q") + [ranked("a > p", 1)]
  expect revised(rules, "a, b", "x, n, q, b") == "1 q for 1 p [p>q] for 1 a [a>p]; 1 b"
  expect revised(rules, "a, b", "x, n, b")
    == "1 x for 1 a [a>x]; 1 n for 1 m [m>n] for 1 y [y>m] for 1 b [b>y]"
}

test "a short chain that isn't allowed counts for nothing" {
  rules = rules_of("a > b; a > c; a > d; d > e; e > z")
    + [Rule { ..rule("b > z"), chaining: :final }, Rule { ..rule("c > z"), unless: ["hot"] }]
  expect revised(rules, "a", "z", ["hot"]) == "1 z for 1 e [e>z] for 1 d [d>e] for 1 a [a>d]"
  expect revised(rules, "a", "z") == "1 z for 1 c [c>z] for 1 a [a>c]"
}

// README.md gives this as a limit.
test "a shorter chain keeps its stock, even where a longer one would have made it go further" {
  rules = rules_of("a > 2 b; b > 2 z; b > c; 2 c > z")
  stock = each("1 z", "3 z")
  covered = plan_for(rules, needs_of("a"), stock)
  expect covered.shortages.is_empty() and taken_by(covered, 0) == stock
  expect in_stock(covered.leftover) == ""

  short = plan_for(rules, needs_of("a"), "2 z")
  expect summary(short) == "short 1 a" and in_stock(short.leftover) == "2 z"
}
