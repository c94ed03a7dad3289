// Makes random planning problems, with so few items that their rules overlap and loop.

import random
import standin { Amount, Chaining, Need, Plan, Positive, Quantity, Rule, Rulebook }

pub data World {
  rules: List<Rule>,
  needs: List<Need>,
  context: List<Text>,
  stock: Map<Text, Quantity>,
}

pub fn World.plan(self) -> Plan { standin.plan(Rulebook(@rules), @needs, @context, @stock) }

pub fn World.new(seed: Size) -> World {
  var rng = random.new(u64(seed)), rules = List<Rule>()
  for at in 0..rng.below(12) {
    items = shuffled_items(edit rng)
    rules.push(random_rule(edit rng, "r{at}", items, two_way: rng.below(4) == 0))
  }

  for tie in 0..rng.below(4) {
    items = shuffled_items(edit rng)
    two_way = rng.below(3) == 0
    for at in 0..2 + rng.below(2) {
      rules.push(Rule {
        ..random_rule(edit rng, "t{tie}.{at}", items[at..], two_way),
        tie: "t{tie}",
      })
    }
  }

  var needs = List<Need>(), stock = Map<Text, Quantity>()
  for _ in 0..rng.below(7) {
    needs.push(Need(shuffled_items(edit rng)[0], rng.below(7), tags(edit rng, one_in: 4)))
  }

  for item in shuffled_items(edit rng) {
    most = if rng.below(2) == 0 { 5 } else { 30 }
    if rng.below(3) > 0 { stock[item] = rng.below(most) }
  }

  World { rules, needs, context: tags(edit rng, one_in: 3), stock }
}

// Each tie has a missing item and one that's in stock, which the other rules can use as a stand-in
// once the tie has freed it.
pub fn World.of_ties(seed: Size) -> World {
  var rng = random.new(u64(seed)), rules = List<Rule>(), needs = List<Need>()
  var stock: Map<Text, Quantity> = Map.of_pairs([("plenty", 99)])
  for tie in 0..3 {
    for item in ["gone{tie}", "kept{tie}"] {
      rules.push(Rule { ..small_rule(edit rng, "t-{item}", item), tie: "t{tie}" })
      needs.push(Need(item, 1 + rng.below(2)))
    }

    stock["kept{tie}"] = 1 + rng.below(2)
  }

  for at in 0..6 {
    from = "{["gone", "kept", "a"][rng.below(3)]}{rng.below(3)}"
    rules.push(small_rule(edit rng, "r{at}", from))
  }

  for at in 0..3 { needs.push(Need("a{at}", rng.below(4))) }
  rng.shuffle(edit needs)
  World { rules, needs, context: [], stock }
}

// Ties free a row of items in turn. Between them are kits that can't be filled, and that have to
// make do with one item until the next is freed. So one kit's trade often leads to another's.
pub fn World.of_trades(seed: Size) -> World {
  var rng = random.new(u64(seed)), rules = List<Rule>(), needs = List<Need>()
  var stock: Map<Text, Quantity> = Map.of_pairs([("plenty", 99)])
  count = 2 + rng.below(6)
  for at in 0..count {
    kept = "kept{at}"
    for item in ["gone{at}", kept] {
      rules.push(Rule { name: "t-{item}", from: Amount(item), to: [Amount("plenty")], tie: kept })
    }

    // The last kit would rather have the first item, so trades can also go round in a circle.
    better = Amount("kept{(at + 1) % count}")
    rules.push(Rule { name: "kit{at}", from: Amount("kit{at}"), to: [better, Amount("z{at}")] })
    rules.push(Rule { name: "down{at}", from: better, to: [Amount(kept)], chaining: :last })

    quantity = [1, 1, 1, 2][rng.below(4)]
    stock[kept] = quantity
    stock["z{at}"] = if at == count - 1 { rng.below(2) } else { [1, 1, 1, 2][rng.below(4)] }
    needs.append([Need("gone{at}", 1), Need("kit{at}", 2 + rng.below(2)), Need(kept, quantity)])
  }

  for at in 0..1 + rng.below(2) {
    to = Amount("kept{rng.below(count)}")
    rules.push(Rule { name: "other{at}", from: Amount("other{at}"), to: [to] })
    needs.insert(rng.below(3), Need("other{at}", 1 + rng.below(2)))
  }

  World { rules, needs, context: [], stock }
}

// Every rule may be chained, and only two items are in stock, so the one need has to go through
// long chains, loops and kits. No quantity in a rule or the need is more than `most`.
pub fn World.of_chains(seed: Size, most: Positive) -> World {
  var rng = random.new(u64(seed)), rules = List<Rule>(), stock = Map<Text, Quantity>()
  var items: List<Text> = ["a", "b", "c", "d", "e", "f", "g", "h"]
  for at in 0..16 {
    rng.shuffle(edit items)
    amounts = items.map(item => Amount(item, 1 + rng.below(most)))
    rules.push(Rule { name: "r{at}", from: amounts[0], to: amounts[1..=[1, 1, 2][rng.below(3)]] })
  }

  for item in ["g", "h"] { stock[item] = rng.below(3 * most) }
  World { rules, needs: [Need("a", 1 + rng.below(most))], context: [], stock }
}

// One small world of each kind.
pub fn varied_worlds(seed: Size) -> List<World> {
  [
    World(seed),
    World.of_ties(seed).with_separate_parts(seed),
    World.of_trades(seed),
    World.of_chains(seed, most: 3),
  ]
}

// Rules lead down from one need through many layers of items, some by kits with a scarce part.
// Each layer also has a plain rule, so all of the stock in the last one can be reached.
pub fn World.of_layers(seed: Size, depth: Size) -> World {
  var rng = random.new(u64(seed)), rules = List<Rule>()
  var stock: Map<Text, Quantity> = Map.of_pairs([("p{depth}", 500)])
  for layer in 0..depth {
    from = Amount("p{layer}")
    for at in 0..1 + rng.below(2) {
      name = "kit{layer}.{at}"
      var to: List<Amount> = [Amount("p{min(layer + 1 + rng.below(2), depth)}")]
      to.insert(min(rng.below(4), 1), Amount("for-{name}"))
      stock["for-{name}"] = layer + rng.below(3)
      rules.push(Rule { name, from, to, rank: rng.below(2) })
    }

    rules.push(Rule {
      name: "plain{layer}",
      from,
      to: [Amount("p{layer + 1}")],
      rank: rng.below(3),
    })
  }

  World { rules, needs: [Need("p0", 1_000)], context: [], stock }
}

// A plain bill for "top", in levels of `width` items, with shared parts and rows of spares at the
// bottom. The stock is spread over the levels, and is about enough for some number of tops.
pub fn World.of_bill(seed: Size, levels: Positive, width: Positive) -> World {
  var rng = random.new(u64(seed)), rules = List<Rule>(), stock = Map<Text, Quantity>()
  (units, tenths) = (1 + rng.below(30), [9, 10, 10, 10, 12][rng.below(5)])
  var due: Map<Text, Int> = Map.of_pairs([("top", units)])
  for level in 0..=levels + 3 {
    for place in 0..width {
      item = if level == 0 { "top" } else { "p{level}.{place}" }
      lacking = due.swap_remove(item) else continue
      is_raw = level >= levels + rng.below(4)
      if is_raw {
        stock[item] = lacking * tenths / 10
        continue
      }

      if level >= levels or (level > 0 and rng.below(3) == 0) {
        stock[item] = rng.below(lacking + 2)
      }

      parts = if level >= levels {
        [Amount("p{level + 1}.{place}")]
      } else {
        random_parts(edit rng, level + 1, width)
      }

      for part in parts {
        due.get_or_insert(part.item, 0) += part.quantity
          * max(lacking - (stock.get(item) else 0), 0)
      }

      rules.push(Rule { name: item, from: Amount(item), to: parts, in_batches: rng.below(4) == 0 })
    }
  }

  needed = [units, units, units + 1, 2 * units, 10_000][rng.below(5)]
  World { rules, needs: [Need("top", needed)], context: [], stock }
}

// Most of the parts are on this level, and some are further down.
fn random_parts(edit rng: random.Rng, level: Size, width: Positive) -> List<Amount> {
  var items = List<Text>()
  for _ in 0..2 + rng.below(3) {
    items.push_unique("p{level + [0, 0, 0, 1, 2][rng.below(5)]}.{rng.below(width)}")
  }

  items.map(item => Amount(item, 1 + rng.below(6)))
}

// More of an item than the rules of any of these worlds could call for.
pub const plenty = 1 << 60

// A large web of rules, half of them kits, with a few plentiful items and nothing else in stock. No
// quantity in a rule is more than `most`.
pub fn World.of_web(seed: Size, most: Positive) -> World {
  var rng = random.new(u64(seed)), rules = List<Rule>(), stock = Map<Text, Quantity>()
  var items = List.filled_by(100, at => "p{at}")
  for at in 0..300 {
    rng.shuffle(edit items)
    amounts = items[..4].map(item => Amount(item, 1 + rng.below(most)))
    parts = [1, 1, 2, 3][rng.below(4)]
    rules.push(Rule {
      name: "r{at}",
      from: amounts[0],
      to: amounts[1..=parts],
      rank: rng.below(2),
      in_batches: rng.below(4) == 0,
      two_way: parts == 1 and rng.below(10) == 0,
      chaining: if rng.below(10) > 0 { :allowed } else { Chaining.all[rng.below(3)] },
      unless: tags(edit rng, one_in: 20),
    })
  }

  for item in items[4..6 + rng.below(3)] { stock[item] = plenty }
  needs = items[10..15].map(item => Need(item, 1 + rng.below(9), tags(edit rng, one_in: 3)))
  World { rules, needs, context: [], stock }
}

// Adds a few each of some of the items that the rules lead to.
pub fn World.with_scraps(take self, seed: Size) -> World {
  var rng = random.new(~u64(seed))
  one_in = [3, 10, 30][rng.below(3)]
  for item in Set.of(@rules.map(rule => rule.to[0].item)) {
    if not @stock.has(item) and rng.below(one_in) == 0 { @stock[item] = 1 + rng.below(3) }
  }

  self
}

// No item that's in stock can run out, so nothing competes for it.
pub fn World.with_plenty(take self) -> World {
  for item in @stock.keys() {
    if @stock[item] > 0 { @stock[item] = 1_000_000 }
  }

  self
}

// Gives half of the needs a limit, from 0 to a little more than their quantity.
pub fn World.with_limits(take self, seed: Size) -> World {
  var rng = random.new(u64(seed) + (1 << 60))
  for edit need in @needs {
    if rng.below(2) == 0 { need.limit = rng.below(need.quantity + 3) }
  }

  self
}

// Gives every need a limit of its quantity or more.
pub fn World.with_loose_limits(take self, seed: Size) -> World {
  var rng = random.new(u64(seed) + (1 << 60))
  for edit need in @needs {
    need.limit = [need.quantity, need.quantity + 1, Int.max_value()][rng.below(3)]
  }

  self
}

pub fn World.one_for_one(take self) -> World {
  for edit rule in @rules {
    rule.from.quantity = 1
    rule.to = [Amount(rule.to[0].item)]
  }

  self
}

// Keeps only the first part of each kit. Half of the one-way rules then get a scarce part that no
// other rule names, so that they have to give stock back, but their parts never compete for it.
pub fn World.with_separate_parts(take self, seed: Size) -> World {
  var rng = random.new(~u64(seed))
  for edit rule in @rules {
    rule.to.truncate(1)
    if rule.two_way or rng.below(2) == 0 { continue }
    rule.to.insert(rng.below(2), Amount("for-{rule.name}"))
    @stock["for-{rule.name}"] = rng.below(5)
  }

  self
}

// The rule replaces the first of the items with some of the next ones.
fn random_rule(edit rng: random.Rng, name: Str, items: [Text], two_way: Bool) -> Rule {
  amounts = items.map(item => Amount(item, 1 + rng.below(3)))
  parts = if two_way { 1 } else { [1, 1, 2, 3][rng.below(4)] }
  Rule {
    name,
    from: amounts[0],
    to: amounts[1..=parts],
    rank: rng.below(3),
    in_batches: rng.below(4) == 0,
    two_way,
    chaining: if rng.below(2) == 0 { :allowed } else { Chaining.all[rng.below(3)] },
    only_if: tags(edit rng, one_in: 10),
    unless: tags(edit rng, one_in: 10),
  }
}

fn small_rule(edit rng: random.Rng, name: Str, from: Str) -> Rule {
  all: List<Text> = ["kept0", "kept1", "kept2", "plenty", "plenty", "a0"]
  stand_ins = all.filter(item => item != from)
  to = Amount(stand_ins[rng.below(stand_ins.size)], [1, 1, 2][rng.below(3)])
  Rule { name, from: Amount(from), to: [to], rank: rng.below(3) }
}

fn shuffled_items(edit rng: random.Rng) -> List<Text> {
  var items: List<Text> = ["a", "b", "c", "d", "e", "f"]
  rng.shuffle(edit items)
  items
}

fn tags(edit rng: random.Rng, one_in: Int) -> List<Text> {
  all: List<Text> = ["hot", "wet"]
  all.filter(_ => rng.below(one_in) == 0)
}
