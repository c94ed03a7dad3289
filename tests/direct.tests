import standin { Amount, Need, Rule, Rulebook, Step }
import ./shorthand { revised, rule, stock_of, summary }

test "only what is missing is replaced, at the rule's ratio" {
  rules = [rule("3 a > 2 b")]
  expect revised(rules, "10 a", "10 a, 99 b") == "10 a"
  expect revised(rules, "10 a", "6 a, 99 b") == "6 a; 3 b for 4 a [a>b]"
  expect revised(rules, "10 a", "1 b") == "1 b for 1 a [a>b]; short 9 a"
}

test "batches are taken whole" {
  rules = [Rule { ..rule("3 a > 2 b"), in_batches: true }]
  expect revised(rules, "4 a", "99 b") == "4 b for 4 a [a>b]"
  expect revised(rules, "4 a", "3 b") == "2 b for 3 a [a>b]; short 1 a"
}

test "a better rank is used up before a worse one" {
  rules = [Rule { ..rule("a > b"), rank: 2 }, Rule { ..rule("a > c"), rank: -1 }]
  expect revised(rules, "5 a", "9 b, 2 c") == "2 c for 2 a [a>c]; 3 b for 3 a [a>b]"
}

test "a kit takes no part that it can't use" {
  rules = [rule("a > b, 2 c"), rule("d > b")]
  expect revised(rules, "3 a, 3 d", "3 b") == "3 b for 3 d [d>b]; short 3 a"
  expect revised(rules, "3 a, 2 d", "3 b, 3 c")
    == "1 b for 1 a [a>b]; 2 c for 1 a [a>b]; 2 b for 2 d [d>b]; short 2 a"
}

test "only a two-way rule is used backward" {
  expect revised([rule("2 a > 3 b")], "6 b", "9 a") == "short 6 b"
  book = Rulebook([Rule { ..rule("2 a > 3 b"), two_way: true }])
  plan = standin.plan(book, [Need("b", 6)], [], stock_of("9 a"))
  expect plan.lines[0].chain
    == [Step { rule: "a>b", from: Amount("b", 6), to: Amount("a", 4), is_backward: true }]
}

test "a stand-in never takes what a later need asks for by name" {
  expect revised([rule("a > b")], "2 a, 2 b", "3 b") == "1 b for 1 a [a>b]; 2 b; short 1 a"
}

test "an earlier need keeps its best stand-in, even if a later one goes short" {
  rules = [rule("a > x"), rule("a > y"), rule("b > x")]
  expect revised(rules, "a, b", "x, y") == "1 x for 1 a [a>x]; short 1 b"
  expect revised(rules, "b, a", "x, y") == "1 x for 1 b [b>x]; 1 y for 1 a [a>y]"
}

test "a need's context is the list's tags and its own" {
  book = Rulebook([Rule { ..rule("a > b"), only_if: ["cake"], unless: ["glaze"] }])
  needs = [Need("a", 1, ["glaze"]), Need("a", 2), Need("a", 4, ["cake"])]
  expect summary(standin.plan(book, needs, ["cake"], stock_of("9 b")))
    == "2 b for 2 a [a>b]; 4 b for 4 a [a>b]; short 1 a"
  expect summary(standin.plan(book, needs, [], stock_of("9 b")))
    == "4 b for 4 a [a>b]; short 1 a; short 2 a"
}

test "a ratio may call for more than any stock could hold" {
  most = Int.max_value()
  expect revised([rule("a > {most} b")], "{most} a", "{most} b")
    == "{most} b for 1 a [a>b]; short {most - 1} a"
}
