// How much of a need its stand-ins may cover.

import standin { Need, Rule }
import ./shorthand { needs_of, pair, plan_for, rule, rules_of, summary }

test "a limit is in the needed item's units, and its own stock doesn't count" {
  rules = [rule("5 butter > 4 oil")]
  needs = [Need("butter", 200, limit: 100)]
  expect summary(plan_for(rules, needs, "50 butter, 500 oil"))
    == "50 butter; 80 oil for 100 butter [butter>oil]; short 50 butter"
  expect summary(plan_for(rules, needs, "150 butter, 500 oil"))
    == "150 butter; 40 oil for 50 butter [butter>oil]"
}

test "a limit of 0 means no stand-ins" {
  plan = plan_for([rule("egg > flax")], [Need("egg", 3, limit: 0)], "egg, 9 flax")
  expect summary(plan) == "1 egg; short 2 egg"
  expect plan.leftover.get("flax") == 9
}

test "a limit of the need's quantity or more changes nothing" {
  needs = [Need("egg", 3, limit: each(3, 99, Int.max_value()))]
  expect summary(plan_for([rule("egg > flax")], needs, "egg, 9 flax"))
    == "1 egg; 2 flax for 2 egg [egg>flax]"
}

test "all of a need's chains count together, and the shortest come first" {
  plan = plan_for(rules_of("a > b; b > y; a > x"), [Need("a", 10, limit: 6)], "a, 4 x, 9 y")
  expect summary(plan) == "1 a; 2 y for 2 b [b>y] for 2 a [a>b]; 4 x for 4 a [a>x]; short 3 a"
}

test "a kit counts once, for what it replaces" {
  expect summary(plan_for([rule("a > 2 b, 3 c")], [Need("a", 5, limit: 2)], "99 b, 99 c"))
    == "4 b for 2 a [a>b]; 6 c for 2 a [a>b]; short 3 a"
}

test "a batch is opened for no more than the limit" {
  boxes = Rule { ..rule("100 screw > box"), in_batches: true }
  expect summary(plan_for([boxes], [Need("screw", 250, limit: 120)], "30 screw, 5 box"))
    == "30 screw; 2 box for 120 screw [screw>box]; short 100 screw"
}

test "a limit belongs to one need, and own items go out in the list's order" {
  limited = Need("a", 4, limit: 1)
  plan = plan_for([rule("a > x")], [limited, Need("a", 4)], "2 a, 5 x")
  expect summary(plan) == "2 a; 1 x for 1 a [a>x]; 4 x for 4 a [a>x]; short 1 a"
  expect plan.lines.map(line => line.need) == [0, 0, 1] and plan.shortages[0].need == 0

  other = plan_for([rule("a > x")], [Need("a", 4), limited], "2 a, 5 x")
  expect summary(other) == "2 a; 2 x for 2 a [a>x]; 1 x for 1 a [a>x]; short 3 a"
  expect other.lines.map(line => line.need) == [0, 0, 1] and other.shortages[0].need == 1
}

test "a limit doesn't bind another need's chain through the same item" {
  expect summary(plan_for(rules_of("a > x; b > a"), [Need("a", 1, limit: 0), Need("b", 2)], "9 x"))
    == "2 x for 2 a [a>x] for 2 b [b>a]; short 1 a"
}

test "a tie is left alone if it would pass any of its needs' limits" {
  stock = "a, 3 b, 9 x, 9 y"
  expect summary(plan_for(pair, [Need("a", 2, limit: 1), Need("b", 3)], stock))
    == "1 a; 3 b; short 1 a"
  expect summary(plan_for(pair, [Need("a", 2), Need("b", 3, limit: each(0, 2))], stock))
    == "1 a; 3 b; short 1 a"
  expect summary(plan_for(pair, [Need("a", 2), Need("b", 2), Need("b", 1, limit: 0)], stock))
    == "1 a; 2 b; 1 b; short 1 a"

  plan = plan_for(pair + [rule("a > w")], [Need("a", 2, limit: 1), Need("b", 3)], "{stock}, w")
  expect summary(plan) == "1 a; 1 w for 1 a [a>w]; 3 b"
}

test "a tie is made if each limit allows the whole of its need" {
  needs = [Need("a", 2, limit: 2), Need("b", 3, limit: 99), Need("b", 0, limit: 0)]
  expect summary(plan_for(pair, needs, "a, 3 b, 9 x, 9 y"))
    == "2 x for 2 a [a>x]; 3 y for 3 b [b>y]"
}

test "a need doesn't get its limit afresh once a tie has freed stock" {
  rules = pair + rules_of("c > b; c > w")
  needs = [Need("c", 9, limit: 3)] + needs_of("a, 5 b")
  made = "1 x for 1 a [a>x]; 5 y for 5 b [b>y]; short 6 c"
  expect summary(plan_for(rules, needs, "5 b, x, 5 y, 2 w"))
    == "1 b for 1 c [c>b]; 2 w for 2 c [c>w]; {made}"
  expect summary(plan_for(rules, needs, "5 b, x, 5 y, 9 w")) == "3 w for 3 c [c>w]; {made}"
}
