// Which stand-in is chosen, and which need gets it.

import standin { Need }
import ./model { model_plan }
import ./worlds { World }

const world_count = 20_000

test "with one-for-one rules, the plan is the model's" {
  set_time_limit(120s)
  for seed in 0..world_count {
    world = World(seed).one_for_one()
    expect world.plan() == model_plan(world)
  }
}

test "with ratios, batches and kits whose parts don't compete, the plan is the model's" {
  set_time_limit(120s)
  for seed in 0..world_count {
    world = World(seed).with_separate_parts(seed)
    expect world.plan() == model_plan(world)
  }
}

test "where ties free stock for each other, the plan is the model's" {
  set_time_limit(120s)
  for seed in 0..world_count {
    world = World.of_ties(seed).one_for_one()
    expect world.plan() == model_plan(world)
  }
}

test "through long chains, loops and kits, the plan for single units is the model's" {
  set_time_limit(120s)
  for seed in 0..world_count {
    world = World.of_chains(seed, most: 1)
    expect world.plan() == model_plan(world)
  }
}

test "through long chains, loops and kits whose parts don't compete, the plan is the model's" {
  set_time_limit(120s)
  for seed in 0..world_count {
    world = World.of_chains(seed, most: 3).with_separate_parts(seed)
    expect world.plan() == model_plan(world)
  }
}

test "through long chains, loops and kits, the plan is the model's if stock can't run out" {
  set_time_limit(120s)
  for seed in 0..world_count {
    world = World.of_chains(seed, most: 2).with_plenty()
    expect world.plan() == model_plan(world)
  }
}

test "with limits, the plan is the model's" {
  set_time_limit(120s)
  kind = each(0..3)
  var changed = 0
  for seed in 0..5_000 {
    unlimited = match kind {
      0 => World(seed).with_separate_parts(seed)
      1 => World.of_ties(seed).one_for_one()
      else => World.of_chains(seed, most: 3).with_separate_parts(seed)
    }

    world = unlimited.with_limits(seed)
    plan = world.plan()
    expect plan == model_plan(world)
    if plan != unlimited.plan() { changed += 1 }
  }

  // The limits have to make a difference.
  expect changed > 200
}

test "through long chains, loops and kits, the model finds nothing in what a short need left" {
  set_time_limit(120s)
  for seed in 0..world_count {
    world = World.of_chains(seed, most: 2)
    plan = world.plan()
    for shortage in plan.shortages {
      rest = World { ..world, needs: [Need(shortage.item, 1)], stock: plan.leftover }
      expect model_plan(rest).lines.is_empty()
    }
  }
}

// The search asks for all that's missing and gives back the excess, where the model asks for just
// what it keeps. So where a kit's parts compete, they can share out the stock differently, as
// README.md says. These are all the worlds in which they do.
test "with any kits, the plan is the model's in all but the known worlds" {
  set_time_limit(120s)
  var different = List<Size>()
  for seed in 0..world_count {
    world = World(seed)
    if world.plan() != model_plan(world) { different.push(seed) }
  }

  expect different == [6188, 7937, 10575, 14194, 18844]
}
