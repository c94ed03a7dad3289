// One product comes in many pack sizes, and any two can be exchanged for an equal content. A search
// that goes on through every length after the stock is too little fails these by their time limits.

import random
import standin { Amount, Need, Order, Quantity, Rule, Rulebook }
import ./judge { judge }
import ./shorthand { revised, rule, stock_of }
import ./worlds { World, plenty }

fn pack_rules(smallest: Int, largest: Int, in_batches: Bool = true) -> List<Rule> {
  var rules = List<Rule>()
  for x in smallest..=largest {
    for y in x + 1..=largest {
      (from, to) = (Amount("p{x}", y / x.gcd(y)), Amount("p{y}", x / x.gcd(y)))
      rules.push(Rule { name: "{x}-{y}", from, to: [to], two_way: true, in_batches })
    }
  }

  rules
}

test "a need that takes the only pack is short of the rest" {
  expect revised(pack_rules(1, 80), "10 p3", "p20")
    == "1 p20 for 18 p1 [1-20] for 6 p3 [1-3]; short 4 p3"
}

test "an order builds what the only pack is enough for" {
  book = Rulebook(pack_rules(1, each(40, 80)))
  production = standin.plan_orders(book, [Order(1_000, [Need("p3", 1)])], [], stock_of("p20"))
  expect production.outcomes[0].unbuilt == 994
}

test "packs that don't add up to one of the needed size are no use" {
  expect revised(pack_rules(1, each(80, 160), in_batches: false), "100 p77", "10 p5")
    == "short 100 p77"
}

// A few packs of up to three sizes, and a need for far more of another size than they hold.
fn World.of_packs(seed: Size, smallest: Int, in_batches: Bool) -> World {
  var rng = random.new(u64(seed)), sizes = List.filled_by(70, at => smallest + 1 + at)
  rng.shuffle(edit sizes)
  var stock = Map<Text, Quantity>()
  for size in sizes[1..2 + rng.below(3)] { stock["p{size}"] = 1 + rng.below(20) }
  rules = pack_rules(smallest, smallest + 70, in_batches)
  World { rules, needs: [Need("p{sizes[0]}", 10_000)], context: [], stock }
}

fn size_of(item: Str) -> Int { item[1..].to_int() else panic("not a pack") }

test "where packs can be broken into singles, a short need gets all that their content comes to" {
  world = World.of_packs(each(0..20), smallest: 1, in_batches: true)
  plan = world.plan()
  judge(world, plan)
  content = world.stock.map((item, count) => size_of(item) * count).sum()
  expect plan.shortages[0].quantity == 10_000 - content / size_of(world.needs[0].item)
}

test "a short need in any family of packs is planned in good time" {
  (smallest, in_batches) = (each(1, 2, 10), each(false, true))
  world = World.of_packs(each(0..4), smallest, in_batches)
  judge(world, world.plan())
}

test "a family of packs doesn't hide plentiful stock that's far beyond it" {
  var world = World.of_packs(each(0..4), smallest: each(1, 10), in_batches: true)
  world.rules.append([rule("p70 > q0")] + List.filled_by(30, i => rule("q{i} > q{i + 1}")))
  world.stock["q30"] = plenty
  plan = world.plan()
  judge(world, plan)
  expect plan.shortages.is_empty()
}
