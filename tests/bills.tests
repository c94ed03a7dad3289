// A need whose rules are a plain bill gets as much as the stock can make.

import random
import standin { Amount, Need, Order, Plan, Quantity, Rule, Rulebook }
import ./judge { judge }
import ./shorthand { needs_of, plan_for, rule, rules_of, short_of, stock_of, taken_by, tied }
import ./worlds { World }

// Says what's short, and what's left.
fn outcome(plan: Plan) -> Text {
  short = plan.shortages.map(shortage => "short {shortage.quantity} {shortage.item}")
  left = plan.leftover.filter_map((item, n) => if n > 0 { "{n} {item} left" } else { none })
  (short + left).join("; ")
}

const starving: List<Rule> = rules_of("top > a, 8 c; a > 8 c, 2 b; b > x; c > 6 x")

test "asking for more never gets less" {
  needed = each(49, 50, 60, 10_000, Int.max_value())
  plan = plan_for(starving, [Need("top", needed)], "400 c, 50 x")
  expect outcome(plan) == "short {needed - 25} top"
  expect plan.lines == plan_for(starving, [Need("top", 25)], "400 c, 50 x").lines
}

test "a limit above what the stock can make costs nothing" {
  expect outcome(plan_for(starving, [Need("top", 100, limit: 60)], "400 c, 50 x")) == "short 75 top"
}

test "a bill is made from what the needs' own items leave" {
  plan = plan_for(starving, needs_of("50 top, 16 c"), "400 c, 50 x")
  expect outcome(plan) == "short 26 top; 2 x left"
  expect plan.lines.filter(line => line.need == 1).map(line => "{line}") == ["16 c"]
}

test "the last unit that the stock can make is made" {
  rules = rules_of("top > a, 4 c; a > c, b, x; b > 4 x; c > x")
  expect outcome(plan_for(rules, needs_of("50 top"), "50 c, 60 x")) == "short 39 top"
}

test "a bill with rows of spare parts is covered by stock that's just enough" {
  rules = rules_of(
    "top > 4 a; a > 4 b, 4 c; b > 4 d, 2 e, f, g; c > h, 2 d; d > 4 i, j, 4 k; "
      + "e > m, n, o, p, q; f > j; g > k; h > l, k; i > x; j > 4 y; k > 4 v, w; l > t; m > r; "
      + "n > z; o > v; p > u; q > s; r > D; v > F; x > E; y > A; A > B; B > C; F > G"
  )
  stock = "8 b, 2 e, 24 j, 4 l, 6 r, 14 s, 12 t, 14 u, 433 v, 280 w, 153 x, 54 y, 14 z, "
    + "9 A, 40 B, 89 C, 8 D, 103 E, 216 F, 485 G"
  expect outcome(plan_for(rules, needs_of("top"), stock)) == ""
  expect outcome(plan_for(rules, needs_of("2 top"), stock)) == "short 1 top"
  orders = [Order(1, needs_of("top"))]
  expect standin.plan_orders(Rulebook(rules), orders, [], stock_of(stock)).outcomes[0].unbuilt == 0
}

test "two bills share their parts in the list's order" {
  rules = rules_of("bike > frame, 2 wheel; trike > frame, 3 wheel; wheel > rim, 32 spoke")
  stock = "5 frame, 3 wheel, 9 rim, 200 spoke"
  plan = plan_for(rules, needs_of("3 bike, 2 trike"), stock)
  expect taken_by(plan, 0) == "3 frame, 3 wheel, 3 rim, 96 spoke"
  expect taken_by(plan, 1) == "1 frame, 3 rim, 96 spoke"
  expect outcome(plan) == "short 1 trike; 1 frame left; 3 rim left; 8 spoke left"
  expect outcome(plan_for(rules, needs_of("2 trike, 3 bike"), stock))
    == "short 2 bike; 2 frame left; 4 rim left; 40 spoke left"
}

test "a tie that ranks below a bill has its turn, and leaves the bill whole if it fails" {
  rules = starving + [tied("top > new"), tied("d > y")].map(one => Rule { ..one, rank: 1 })
  made = plan_for(rules, needs_of("50 top, d"), "400 c, 50 x, d, y, 50 new")
  expect taken_by(made, 0) == "50 new" and taken_by(made, 1) == "1 y"
  expect outcome(made) == "400 c left; 50 x left; 1 d left"

  failed = plan_for(rules, needs_of("50 top, d"), "400 c, 50 x, d, y, 49 new")
  expect taken_by(failed, 0) == "400 c, 50 x" and taken_by(failed, 1) == "1 d"
  expect outcome(failed) == "short 25 top; 1 y left; 49 new left"
}

// The rest judge random bills by a slow model, which assembles one unit at a time.

data Assembler { parts: Map<Text, List<Amount>>, stock: Map<Text, Quantity> }

fn Assembler.new(bill: World) -> Assembler {
  Assembler {
    parts: Map.of(bill.rules, one => (copy one.from.item, copy one.to)),
    stock: bill.stock,
  }
}

// Takes as much of this as there is, and returns what's lacking.
fn Assembler.fetch(edit self, item: Str, quantity: Int) -> Int {
  fetched = min(quantity, @stock.get(item) else 0)
  if fetched > 0 { @stock[item] -= fetched }
  quantity - fetched
}

fn Assembler.make(edit self, item: Str, quantity: Int) -> Bool {
  if quantity == 0 { return true }
  parts = @parts.get(item) else return false
  for part in copy parts {
    if not @make(part.item, @fetch(part.item, part.quantity * quantity)) { return false }
  }

  true
}

// Returns what each need is short of.
fn Assembler.serve(edit self, needs: [Need]) -> List<Int> {
  var short = List<Int>()
  for need in needs { short.push(@fetch(need.item, need.quantity)) }
  for at, need in needs {
    for _ in 0..min(short[at], need.limit else short[at]) {
      before = copy @stock
      if not @make(need.item, 1) {
        @stock = before
        break
      }

      short[at] -= 1
    }
  }

  short
}

// Adds needs for the bill's own parts, and rules that no need may use or can reach.
fn World.with_others(take self, seed: Size) -> World {
  var rng = random.new(~u64(seed))
  items = @rules.map(one => one.from.item)
  for at in 0..rng.below(4) {
    item = items[rng.below(items.size)]
    @needs.insert(rng.below(@needs.size + 1), Need(item, 1 + rng.below(20)))
    @rules.append([
      Rule { ..rule("{item} > spare"), name: "hot{at}", only_if: ["hot"] },
      rule("outside{at} > {item}, spare"),
    ])
  }

  @stock["spare"] = 999
  self
}

test "each need gets all that the stock left at its turn can make" {
  set_time_limit(120s)
  (levels, width, count) = each((3, 2, 2_000), (4, 4, 400), (6, 30, 20), (7, 200, 6))
  var short = 0, covered = 0
  for seed in 0..count {
    bill = World.of_bill(seed, levels, width)
    for world in [bill, bill.with_others(seed).with_limits(seed)] {
      plan = world.plan()
      judge(world, plan)
      var assembler = Assembler { ..Assembler(bill), stock: world.stock }
      expect List.filled_by(world.needs.size, at => short_of(plan, at))
        == assembler.serve(world.needs)

      // So no part has a stand-in while its own item is left, which could cost a later need.
      expect plan.leftover == assembler.stock
      if plan.shortages.is_empty() { covered += 1 } else { short += 1 }
    }
  }

  expect short > count / 2 and covered > count / 20
}

test "an order builds all the units that the stock can make" {
  set_time_limit(120s)
  (levels, width, count) = each((3, 2, 500), (6, 30, 20))
  for seed in 0..count {
    bill = World.of_bill(seed, levels, width)
    orders = [Order(bill.needs[0].quantity, needs_of("top"))]
    production = standin.plan_orders(Rulebook(bill.rules), orders, [], bill.stock)
    var assembler = Assembler(bill)
    expect [production.outcomes[0].unbuilt] == assembler.serve(bill.needs)
    expect production.leftover == assembler.stock
  }
}

test "a bill makes the most of the stock that a tie frees after its first turn" {
  set_time_limit(120s)
  (levels, width, count) = each((3, 2, 2_000), (6, 30, 20))
  for seed in 0..count {
    bill = World.of_bill(seed, levels, width)
    raw = bill.stock.keys().filter(item => {
      bill.stock[item] > 0 and bill.rules.all(one => one.from.item != item)
    })

    if raw.is_empty() { continue }

    // Until the tie is made, another need holds some of a raw part.
    var world = copy bill
    item = raw[seed % raw.size]
    held = bill.stock[item].ceil_div(2)
    world.rules.append([tied("gone > new"), tied("{item} > new")])
    world.needs.append([Need("gone", 1), Need(item, held)])
    world.stock["new"] = held + 1

    plan = world.plan()
    judge(world, plan)
    var assembler = Assembler(bill)
    expect [short_of(plan, 0)] == assembler.serve(bill.needs)
  }
}

test "a part trades for its own item once a tie frees it, so that another part gets the stand-in" {
  rules = rules_of("top > a, b; a > x; b > x") + [tied("gone > new"), tied("a > new")]
  plan = plan_for(rules, needs_of("2 top, gone, 2 a"), "2 a, 2 x, 3 new")
  expect taken_by(plan, 0) == "2 a, 2 x" and outcome(plan) == ""
}

test "a part as large as an Int holds still trades for stock that a tie frees" {
  most = Int.max_value()
  rules = rules_of("top > {most} a; a > b") + [tied("gone > new"), tied("a > new")]
  plan = plan_for(rules, needs_of("2 top, gone, 5 a"), "5 a, {most} b, 6 new")
  expect taken_by(plan, 0) == "5 a, {most - 5} b"
  expect outcome(plan) == "short 1 top; 5 b left"
}

test "a bill that doubles at every level is settled at once, if the stock is one too few" {
  levels = List.filled_by(50, i => rules_of("k{i} > l{i}, m{i}; l{i} > k{i + 1}; m{i} > k{i + 1}"))
  plan = plan_for(levels.flat_map(level => level), needs_of("9 k0"), "5 k1, {(1 << 49) - 1} k50")
  expect plan.shortages.map(shortage => shortage.quantity) == [7]
}

test "a bill whose parts are needed at every depth is settled at once, if there's no stock" {
  parts = List.filled_by(50_000, i => "p{50_000 - i}")
  rules = [rule("top > {parts.join(", ")}")] + List.filled_by(50_000, i => rule("p{i} > p{i + 1}"))
  expect outcome(plan_for(rules, needs_of("1000000 top"), "")) == "short 1000000 top"
}
