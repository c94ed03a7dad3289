// A need whose rules are a plain bill gets as much as the stock can make.

import standin { Need, Order, Plan, Rule, Rulebook }
import ./shorthand { needs_of, rules_of, stock_of }

fn plan_for(rules: [Rule], needs: [Need], stock: Str) -> Plan {
  standin.plan(Rulebook(rules), needs, [], stock_of(stock))
}

// Says what's short, and what's left.
fn outcome(plan: Plan) -> Text {
  short = plan.shortages.map(shortage => "short {shortage.quantity} {shortage.item}")
  left = plan.leftover.filter_map((item, n) => if n > 0 { "{n} {item} left" } else { none })
  (short + left).join("; ")
}

const starving: List<Rule> = rules_of("top > a, 8 c; a > 8 c, 2 b; b > x; c > 6 x")

test "asking for more never gets less" {
  needed = each(49, 50, 60, 10_000, Int.max_value())
  plan = plan_for(starving, [Need("top", needed)], "400 c, 50 x")
  expect outcome(plan) == "short {needed - 25} top"
  expect plan.lines == plan_for(starving, [Need("top", 25)], "400 c, 50 x").lines
}

test "a limit above what the stock can make costs nothing" {
  expect outcome(plan_for(starving, [Need("top", 100, limit: 60)], "400 c, 50 x")) == "short 75 top"
}

test "a bill is made from what the needs' own items leave" {
  plan = plan_for(starving, needs_of("50 top, 16 c"), "400 c, 50 x")
  expect outcome(plan) == "short 26 top; 2 x left"
  expect plan.lines.filter(line => line.need == 1).map(line => "{line}") == ["16 c"]
}

test "the last unit that the stock can make is made" {
  rules = rules_of("top > a, 4 c; a > c, b, x; b > 4 x; c > x")
  expect outcome(plan_for(rules, needs_of("50 top"), "50 c, 60 x")) == "short 39 top"
}

test "a bill with rows of spare parts is covered by stock that's just enough" {
  rules = rules_of(
    "top > 4 a; a > 4 b, 4 c; b > 4 d, 2 e, f, g; c > h, 2 d; d > 4 i, j, 4 k; "
      + "e > m, n, o, p, q; f > j; g > k; h > l, k; i > x; j > 4 y; k > 4 v, w; l > t; m > r; "
      + "n > z; o > v; p > u; q > s; r > D; v > F; x > E; y > A; A > B; B > C; F > G"
  )
  stock = "8 b, 2 e, 24 j, 4 l, 6 r, 14 s, 12 t, 14 u, 433 v, 280 w, 153 x, 54 y, 14 z, "
    + "9 A, 40 B, 89 C, 8 D, 103 E, 216 F, 485 G"
  expect outcome(plan_for(rules, needs_of("top"), stock)) == ""
  expect outcome(plan_for(rules, needs_of("2 top"), stock)) == "short 1 top"
  orders = [Order(1, needs_of("top"))]
  expect standin.plan_orders(Rulebook(rules), orders, [], stock_of(stock)).outcomes[0].unbuilt == 0
}
