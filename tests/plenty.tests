// Judges plans for large webs of rules by what the plentiful items alone could cover.

import standin { Amount, Need, Rule }
import ./judge { own_item_for }
import ./shorthand { short_of }
import ./worlds { World, plenty }

test "no need is short of what plentiful items could cover, whatever scraps there are" {
  set_time_limit(120s)
  most = each(1, 3)
  var covered = 0
  for seed in 0..150 {
    web = World.of_web(seed, most)
    for world in [web, web.with_scraps(seed)] {
      plan = world.plan()
      for at, need in world.needs {
        if fewest_steps(world, need) is none { continue }
        expect plan.shortages.all(shortage => shortage.need != at)
        covered += 1
      }
    }
  }

  expect covered > 500
}

test "where items are plentiful or out of stock, no chain is longer than it has to be" {
  set_time_limit(120s)
  most = each(1, 3)
  for seed in 0..150 {
    world = World.of_web(seed, most)
    plan = world.plan()
    for at, need in world.needs {
      lengths = plan.lines.filter(line => line.need == at).map(line => line.chain.size)
      expect lengths.max() == fewest_steps(world, need)
    }
  }
}

test "plentiful items cover as much as a limit allows, by the shortest chains if there's no scrap" {
  set_time_limit(120s)
  (most, has_scraps) = (each(1, 3), each(false, true))
  var stopped = 0
  for seed in 0..100 {
    web = World.of_web(seed, most).with_limits(seed)
    world = if has_scraps { web.with_scraps(seed) } else { web }
    plan = world.plan()
    for at, need in world.needs {
      steps = fewest_steps(world, need) else continue
      missing = need.quantity - own_item_for(plan, at)
      allowed = min(missing, need.limit else missing)
      short = short_of(plan, at)
      expect short == missing - allowed
      if allowed == 0 { continue }
      if short > 0 { stopped += 1 }
      lengths = plan.lines.filter(line => line.need == at).map(line => line.chain.size)
      expect has_scraps or lengths.max() == steps
    }
  }

  expect stopped > 30
}

// Returns the least length at which plentiful items alone cover a need, if they ever do. The world
// has no ties.
fn fewest_steps(world: World, need: Need) -> Int? {
  tags = world.context + need.context
  rules = world.rules.flat_map(rule => both_ways(rule)).filter(rule => {
    rule.only_if.all(tag => tags.has(tag)) and not rule.unless.any(tag => tags.has(tag))
  })

  plentiful = Set.of(world.stock.keys().filter(item => world.stock[item] == plenty))
  if plentiful.has(need.item) { return 0 }
  var covered = copy plentiful, steps = 0
  loop {
    steps += 1
    usable = rules.filter(rule => {
      rule.to.all(
        part => plentiful.has(part.item) or (rule.chaining is :allowed and covered.has(part.item))
      )
    })

    if usable.any(rule => rule.from.item == need.item) { return steps }
    size = covered.size
    covered.extend(usable.filter(rule => rule.chaining is not :final).map(rule => rule.from.item))
    if covered.size == size { return none }
  }
}

fn both_ways(rule: Rule) -> List<Rule> {
  if rule.two_way { [rule, Rule { ..rule, from: rule.to[0], to: [rule.from] }] } else { [rule] }
}
