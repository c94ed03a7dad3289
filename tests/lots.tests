// Judges the lots for random orders by the steps under "Orders" in README.md. A lot may be any
// number that fits where one more wouldn't, so this replays the lots that were chosen, and asks the
// model about each.

import random
import standin { Need, Order, Outcome, Plan, Production, Quantity, Rulebook }
import ./judge { judge, rule_of }
import ./model { TieWay, model_plan }
import ./worlds { World, varied_worlds }

// The world's needs are what the orders choose from.
data Shop { world: World, orders: List<Order> }

// The stock and the orders' units grow with `scale`. Most tied items are needed, and some have a
// little stock of their own, so that an order often changes its ties partway through.
fn Shop.new(take world: World, seed: Size, scale: Int = 4) -> Shop {
  var rng = random.new(u64(seed) + 1), orders = List<Order>()
  for item in world.stock.keys() { world.stock[item] *= 1 + rng.below(scale) }
  for rule in world.rules.filter(rule => rule.tie is not none) {
    item = rule.from.item
    if not world.needs.any(need => need.item == item) { world.needs.push(Need(item, 1)) }
    if rng.below(3) > 0 { world.stock.get_or_insert(item, 0) += rng.below(2 * scale) }
    for part in rule.to {
      if rng.below(3) > 0 {
        world.stock.get_or_insert(part.item, 0) += rng.below(8 * scale)
      }
    }
  }

  for _ in 0..1 + rng.below(3) {
    needs = world.needs.filter(_ => rng.below(5) > 0)
    all: List<Text> = ["hot", "wet"]
    orders.push(Order(rng.below(2 * scale), needs, all.filter(_ => rng.below(4) == 0)))
  }

  Shop { world, orders }
}

fn Shop.produce(self) -> Production {
  standin.plan_orders(Rulebook(@world.rules), @orders, @world.context, @world.stock)
}

// The plain list for this many of an order's units.
fn Shop.list(self, order: Order, units: Int, stock: Map<Text, Quantity>) -> World {
  World {
    rules: @world.rules,
    needs: order.needs.map(need => {
      Need(need.item, need.quantity * units, need.context, need.limit.map(limit => limit * units))
    }),
    context: @world.context + order.context,
    stock,
  }
}

fn ties_made(world: World, plan: Plan) -> Set<TieWay> {
  var ties = Set<TieWay>()
  for step in plan.lines.flat_map(line => line.chain) {
    if rule_of(world, step).tie is some(name) { ties.add((name, step.is_backward)) }
  }

  ties
}

// Returns the list's plan if it makes just these ties and nothing is short.
fn fit(list: World, ties: Set<TieWay>) -> Plan? {
  plan = model_plan(list, ties)
  if plan.shortages.is_empty() and ties_made(list, plan) == ties { plan } else { none }
}

// Takes the order's lots from the stock.
fn Shop.replay(self, order: Order, outcome: Outcome, edit stock: Map<Text, Quantity>) {
  var remaining = order.units
  for lot in outcome.lots {
    one = model_plan(@list(order, 1, stock))
    expect one.shortages.is_empty()
    ties = ties_made(@world, one)
    expect lot.ties == Set.of(ties.map(tie => tie.0)).keys().sorted()
    plan = fit(@list(order, lot.units, stock), ties) else panic("the lot doesn't fit")
    expect lot.lines == plan.lines
    if lot.units < remaining {
      expect fit(@list(order, remaining, stock), ties) is none
      expect fit(@list(order, lot.units + 1, stock), ties) is none
    }

    remaining -= lot.units
    stock = plan.leftover
  }

  expect outcome.unbuilt == remaining
  expect remaining == 0 or not model_plan(@list(order, 1, stock)).shortages.is_empty()
}

fn Shop.compare_with_model(self, production: Production) {
  var stock = copy @world.stock
  for at, order in @orders { @replay(order, production.outcomes[at], edit stock) }
  expect production.leftover == stock
  for at, order in @orders {
    paper = model_plan(@list(order, production.outcomes[at].unbuilt, stock))
    expect production.outcomes[at].shortages == paper.shortages
    stock = paper.leftover
  }
}

test "lots, shortages and the leftover are as the model says" {
  set_time_limit(120s)
  (with_ties, with_limits) = (each(false, true), each(false, true))
  var changes = 0, tied = 0, partly_built = 0
  for seed in 0..4_000 {
    world = if with_ties {
      World.of_ties(seed).one_for_one()
    } else {
      World(seed).with_separate_parts(seed)
    }

    shop = Shop(if with_limits { world.with_limits(seed) } else { world }, seed)
    production = shop.produce()
    shop.compare_with_model(production)
    for outcome in production.outcomes {
      if outcome.lots.size > 1 { changes += 1 }
      if outcome.lots.size > 0 and outcome.unbuilt > 0 { partly_built += 1 }
      tied += outcome.lots.count(lot => not lot.ties.is_empty())
    }
  }

  // The shops have to reach the cases that the rules are about.
  expect changes > 100 and tied > 200 and partly_built > 200
}

// Each lot has to be a lawful plan with no shortage, from the stock that the earlier lots left.
fn Shop.judge_lots(self, production: Production) {
  var stock = copy @world.stock
  for at, order in @orders {
    outcome = production.outcomes[at]
    expect outcome.lots.sum(lot => lot.units) + outcome.unbuilt == order.units
    for lot in outcome.lots {
      list = @list(order, lot.units, stock)
      for line in lot.lines { stock[line.item] -= line.quantity }
      judge(list, Plan { lines: lot.lines, shortages: [], leftover: stock })
    }

    expect outcome.unbuilt == 0 or not @list(order, 1, stock).plan().shortages.is_empty()
  }

  expect production.leftover == stock
}

fn shops(seed: Size, scale: Int) -> List<Shop> {
  varied_worlds(seed).map(world => Shop(world, seed, scale))
}

test "with any kits and any number of units, each lot keeps the rules of a plain list" {
  set_time_limit(120s)
  (scale, count) = each((4, 2_000), (1_000_000_000, 200))
  for seed in 0..count {
    for shop in shops(seed, scale) { shop.judge_lots(shop.produce()) }
  }
}

test "with any kits and any number of units, no lot passes its limits" {
  set_time_limit(120s)
  (scale, count) = each((4, 1_000), (1_000_000_000, 100))
  for seed in 0..count {
    for shop in shops(seed, scale) {
      limited = shop.with_needs(world => world.with_limits(seed))
      limited.judge_lots(limited.produce())
    }
  }
}

test "limits that are no less than their quantities change no order's outcome" {
  set_time_limit(120s)
  for seed in 0..500 {
    for shop in shops(seed, scale: 4) {
      expect shop.with_needs(world => world.with_loose_limits(seed)).produce() == shop.produce()
    }
  }
}

// Gives each order the needs that `change` makes of its own.
fn Shop.with_needs(take self, change: fn(World) -> World) -> Shop {
  for edit order in @orders {
    order.needs = change(World { ..@world, needs: order.needs }).needs
  }

  self
}

test "what an order builds doesn't depend on the orders after it" {
  set_time_limit(120s)
  for seed in 0..1_000 {
    for shop in shops(seed, scale: 4) {
      all = shop.produce().outcomes
      for count in 1..shop.orders.size {
        first = Shop { ..shop, orders: shop.orders[..count] }.produce().outcomes
        expect first.map(outcome => outcome.lots) == all[..count].map(outcome => outcome.lots)
      }
    }
  }
}
