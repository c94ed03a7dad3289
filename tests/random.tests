// Plans for random problems keep the rules, as judge.tests reads them.

import random
import standin { Need, Plan }
import ./judge { is_allowed, judge, rule_of }
import ./worlds { World, varied_worlds }

const world_count = 20_000

test "every plan keeps the rules" {
  var chained = 0, backward = 0, tied = 0
  for seed in 0..world_count {
    world = World(seed)
    plan = world.plan()
    judge(world, plan)
    for line in plan.lines {
      if line.chain.size > 1 { chained += 1 }
      for step in line.chain {
        if step.is_backward { backward += 1 }
        if rule_of(world, step).tie is not none { tied += 1 }
      }
    }
  }

  // The worlds have to reach the cases that the rules are about.
  expect chained > 200 and backward > 200 and tied > 200
}

test "plans keep the rules where ties free stock for each other" {
  set_time_limit(120s)
  with_kits = each(false, true)
  for seed in 0..world_count {
    world = if with_kits {
      World.of_ties(seed).with_separate_parts(seed)
    } else {
      World.of_ties(seed)
    }

    judge(world, world.plan())
  }
}

test "plans keep the rules where one trade of stand-ins leads to another" {
  set_time_limit(120s)
  for seed in 0..5_000 {
    world = World.of_trades(seed)
    judge(world, world.plan())
  }
}

// There are far too many paths to try them all, so a search that does will run out of time.
test "planning through many layers of kits ends, and reaches all of the stock" {
  for seed in 0..10 {
    world = World.of_layers(seed, depth: 60)
    plan = world.plan()
    judge(world, plan)
    expect plan.leftover.get("p60") == 0
  }
}

// `stet test --for 5m` gives this one new seeds, to look beyond the fixed ones.
test "the plans for any seed keep the rules" (seed: Size) {
  for world in varied_worlds(seed) {
    for one in [world, world.with_limits(seed)] { judge(one, one.plan()) }
  }
}

test "plans keep the rules where needs have limits" {
  set_time_limit(120s)
  for seed in 0..3_000 {
    for world in varied_worlds(seed) {
      limited = world.with_limits(seed)
      judge(limited, limited.plan())
    }
  }
}

test "limits that are no less than their quantities change no plan" {
  set_time_limit(120s)
  for seed in 0..2_000 {
    for world in varied_worlds(seed) { expect world.with_loose_limits(seed).plan() == world.plan() }
  }
}

test "with one-for-one rules, a need is only short if nothing that it could use is left" {
  for seed in 0..world_count {
    world = World(seed).one_for_one()
    plan = world.plan()
    for shortage in plan.shortages {
      expect not reaches_leftover(world, plan, world.needs[shortage.need], [shortage.item])
    }
  }
}

// Tries every chain of untied rules that continues this one.
fn reaches_leftover(world: World, plan: Plan, need: Need, path: List<Text>) -> Bool {
  item = path[path.size - 1]
  if (plan.leftover.get(item) else 0) > 0 { return true }
  for rule in world.rules {
    if rule.tie is not none or not is_allowed(world, need, rule) { continue }
    if rule.chaining is :final and path.size > 1 { continue }
    if rule.from.item != item and not (rule.two_way and rule.to[0].item == item) { continue }
    next = if rule.from.item == item { rule.to[0].item } else { rule.from.item }
    if (plan.leftover.get(next) else 0) > 0 { return true }
    if rule.chaining is not :allowed or path.has(next) { continue }
    if reaches_leftover(world, plan, need, path + [next]) { return true }
  }

  false
}

test "huge quantities and ratios keep the rules too" {
  most = Int.max_value()
  sizes = [1, 2, 3, 1 << 32, most / 2, most - 1, most]
  var kits = 0, shortages = 0
  for seed in 0..5_000 {
    var world = World(seed), rng = random.new(u64(seed))
    for edit rule in world.rules {
      rule.from.quantity = sizes[rng.below(7)]
      for edit part in rule.to { part.quantity = sizes[rng.below(7)] }
    }

    for edit need in world.needs { need.quantity = sizes[rng.below(7)] }
    for item in world.stock.keys() { world.stock[item] = sizes[rng.below(7)] }
    plan = world.plan()
    judge(world, plan)
    var limited = copy world
    for edit need in limited.needs { need.limit = sizes[rng.below(7)] }
    judge(limited, limited.plan())
    shortages += plan.shortages.count(shortage => shortage.quantity > 1 << 32)
    for line in plan.lines {
      kits += line.chain.count(
        step => step.to.quantity > 1 << 32 and rule_of(world, step).to.size > 1
      )
    }
  }

  expect kits > 200 and shortages > 200
}
