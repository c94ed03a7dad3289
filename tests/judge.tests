// Judges any plan by the spec's words, using none of the package's own logic.

import standin { Amount, Line, Need, Plan, Rule, Step }
import ./worlds { World }

pub fn rule_of(world: World, step: Step) -> Rule {
  world.rules.first_where(rule => rule.name == step.rule) else panic("no such rule")
}

pub fn is_allowed(world: World, need: Need, rule: Rule) -> Bool {
  tags = world.context + need.context
  rule.only_if.all(tag => tags.has(tag)) and tags.all(tag => not rule.unless.has(tag))
}

pub fn judge(world: World, plan: Plan) {
  judge_stock(world, plan)
  for at, need in world.needs {
    short = plan.shortages.filter(shortage => shortage.need == at)
    expect short.size <= 1 and short.all(shortage => shortage.item == need.item)
    covered = judge_cover(world, plan.lines.filter(line => line.need == at), need.item, depth: 0)
    expect covered + short.sum(shortage => shortage.quantity) == need.quantity
    replaced = covered - own_item_for(plan, at)
    if need.limit is some(limit) { expect replaced <= limit }
    if not short.is_empty() { judge_shortage(world, plan, need, replaced) }
  }

  for line in plan.lines {
    judge_chain(world, line)
    for step in line.chain { judge_tie(world, plan, step) }
  }
}

pub fn own_item_for(plan: Plan, need: Size) -> Int {
  plan.lines.filter(line => line.need == need and line.chain.is_empty()).sum(line => line.quantity)
}

// The item itself isn't left over. Unless the need has reached its limit, nor is a whole kit that
// an untied rule could use for it.
fn judge_shortage(world: World, plan: Plan, need: Need, replaced: Int) {
  expect (plan.leftover.get(need.item) else 0) == 0
  if need.limit == replaced { return }
  for rule in world.rules.filter(rule => rule.tie is none and is_allowed(world, need, rule)) {
    if rule.from.item == need.item {
      expect not rule.to.all(part => is_left(plan, rule, rule.from, part))
    } else if rule.two_way and rule.to[0].item == need.item {
      expect not is_left(plan, rule, rule.to[0], rule.from)
    }
  }
}

// Whether enough of a part is left to replace one more of `from`.
fn is_left(plan: Plan, rule: Rule, from: Amount, part: Amount) -> Bool {
  due_for(rule, from, part, 1) is some(due) and due <= (plan.leftover.get(part.item) else 0)
}

fn judge_stock(world: World, plan: Plan) {
  var accounted = copy plan.leftover
  for line in plan.lines { accounted.get_or_insert(line.item, 0) += line.quantity }
  expect accounted == world.stock
}

fn judge_chain(world: World, line: Line) {
  for at, step in line.chain {
    rule = rule_of(world, step)
    expect rule.two_way or not step.is_backward
    expect rule.chaining is not :final or line.chain.size == 1
    expect rule.chaining is not :last or at == line.chain.size - 1
    expect rule.tie is none or at == 0
    expect is_allowed(world, world.needs[line.need], rule)
    expect line.chain[..=at].all(earlier => earlier.from.item != step.to.item)
  }
}

fn judge_tie(world: World, plan: Plan, step: Step) {
  tie = rule_of(world, step).tie else return
  for partner in world.rules.filter(rule => rule.tie == tie) {
    item = if step.is_backward { partner.to[0].item } else { partner.from.item }
    lines = plan.lines.filter(line => world.needs[line.need].item == item)
    expect not lines.is_empty() and plan.shortages.all(shortage => shortage.item != item)
    expect lines.all(line => line.chain.first()?.rule == partner.name)
  }
}

// Returns how much of an item some lines cover, given that their chains reach it after `depth`
// steps. It expects each kit to be whole, with exactly the quantities that its ratio calls for.
fn judge_cover(world: World, lines: [Line], item: Str, depth: Size) -> Int {
  own = lines.filter(line => line.chain.size == depth)
  expect own.size <= 1 and own.all(line => line.item == item)
  var covered = own.sum(line => line.quantity)
  for _, kit in lines
      .filter(line => line.chain.size > depth)
      .group_by(line => line.chain[depth].rule) {
    step = kit[0].chain[depth]
    rule = rule_of(world, step)
    from = if step.is_backward { rule.to[0] } else { rule.from }
    parts: List<Amount> = if step.is_backward { [rule.from] } else { rule.to }
    expect from.item == item and step.from.item == item
    expect kit.all(line => parts.any(part => part.item == line.chain[depth].to.item))
    for part in parts {
      due = due_for(rule, from, part, step.from.quantity) else panic("more than any stock holds")
      through = kit.filter(line => line.chain[depth].to.item == part.item)
      expect through.all(line => line.chain[depth] == Step { ..step, to: Amount(part.item, due) })
      expect judge_cover(world, through, part.item, depth + 1) == due
    }

    covered += step.from.quantity
  }

  covered
}

// Returns none if it's more than an Int holds.
fn due_for(rule: Rule, from: Amount, part: Amount, replaced: Int) -> Int? {
  if rule.in_batches {
    return replaced.ceil_div(from.quantity).checked_mul(part.quantity)
  }

  replaced.mul_div(part.quantity, from.quantity, :ceiling)
}
