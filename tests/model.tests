// A slow, plain planner, written from the order of preference in README.md and NOTES.md. It shares
// no logic with the package. It remembers no failures and never asks for more than it keeps: it
// tries each quantity in turn on a copy of the stock.

import standin { Amount, Line, Plan, Quantity, Rule, Shortage, Step }
import ./worlds { World }

// A rule in one direction.
data Way { rule: Rule, from: Amount, to: List<Amount>, is_backward: Bool }

// What has been found for an item. The uses are kept under their ways' positions.
data Found { item: Text, own: Int = 0, uses: Map<Int, Use> = Map() }
data Use { replaced: Int, parts: List<Found> }

// What a search for one need goes by. `steps` is how many more the chain may take, and `path` is
// the items that it has replaced so far.
data Query { tags: List<Text>, steps: Int, path: List<Text> = [] }

data Model { world: World, ways: List<Way>, stock: Map<Text, Quantity>, tied: Set<Text> = Set() }

// A tie's name, and whether it goes backward.
pub type TieWay = (Text, Bool)

// If `only_ties` is given, the other ties' rules are left out.
pub fn model_plan(world: World, only_ties: Set<TieWay>? = none) -> Plan {
  var ways = ways_of(world.rules)
  if only_ties is some(allowed) {
    ways.retain(
      way => way.rule.tie.map(name => allowed.has((copy name, way.is_backward))) else true
    )
  }

  var model = Model { world, ways, stock: world.stock }
  var found = world.needs.map(need => Found { item: need.item })
  for at, need in world.needs { model.take_own(edit found[at], need.quantity) }

  loop {
    tied_before = model.tied.size
    for at in 0..found.size { model.serve(edit found, at) }
    if model.tied.size == tied_before { break }
  }

  var lines = List<Line>(), shortages = List<Shortage>()
  for at, need in world.needs {
    lines.append(model.lines_of(at, found[at], []))
    short = need.quantity - found[at].total()
    if short > 0 {
      shortages.push(Shortage { need: at, item: need.item, quantity: short })
    }
  }

  Plan { lines, shortages, leftover: model.stock }
}

fn ways_of(rules: [Rule]) -> List<Way> {
  var ways = List<Way>()
  for rank in Set.of(rules.map(rule => rule.rank)).keys().sorted() {
    for rule in rules.filter(rule => rule.rank == rank) {
      ways.push(Way { rule, from: rule.from, to: rule.to, is_backward: false })
      if rule.two_way {
        ways.push(Way { rule, from: rule.to[0], to: [rule.from], is_backward: true })
      }
    }
  }

  ways
}

fn Way.calls_for(self, part: Amount, replaced: Int) -> Int {
  if @rule.in_batches { return replaced.ceil_div(@from.quantity) * part.quantity }
  (replaced * part.quantity).ceil_div(@from.quantity)
}

fn Found.replaced(self) -> Int { @uses.values().sum(use => use.replaced) }

fn Found.total(self) -> Int { @own + @replaced() }

fn Model.query_for(self, need: Size, steps: Int) -> Query {
  Query { tags: @world.context + @world.needs[need].context, steps }
}

// A chain replaces a different item at each step.
fn Model.longest_chain(self) -> Size { Set.of(@ways.map(way => way.from.item)).size }

fn Model.take_own(edit self, edit found: Found, quantity: Int) {
  while found.total() < quantity and (@stock.get(found.item) else 0) > 0 {
    @stock[found.item] -= 1
    found.own += 1
  }
}

fn Model.give_back(edit self, found: Found) {
  if found.own > 0 { @stock[found.item] += found.own }
  for _, use in found.uses {
    for part in use.parts { @give_back(part) }
  }
}

fn Model.serve(edit self, edit found: List<Found>, need: Size) {
  quantity = @world.needs[need].quantity
  for steps in 1..=@longest_chain() {
    for at, way in copy @ways {
      if way.from.item != found[need].item or found[need].total() == quantity { continue }
      if way.rule.tie is none {
        @serve_by(edit found[need], need, at, steps)
      } else {
        @try_tie(edit found, way, steps)
      }
    }
  }
}

// Gives a need stand-ins by one way, until it's covered or they reach its limit.
fn Model.serve_by(edit self, edit found: Found, need: Size, way: Size, steps: Int) {
  var more = @world.needs[need].quantity - found.total()
  if @world.needs[need].limit is some(limit) { more = min(more, limit - found.replaced()) }

  @use_most(edit found, way, found.total() + more, @query_for(need, steps))
}

fn Model.try_tie(edit self, edit found: List<Found>, first: Way, longest: Int) {
  var members = List<(Size, Size)>()
  for at, way in @ways {
    if way.rule.tie != first.rule.tie or way.is_backward != first.is_backward { continue }
    size_before = members.size
    for position, need in @world.needs {
      if need.item == way.from.item and need.quantity > 0 { members.push((position, at)) }
    }

    if members.size == size_before or @tied.has(way.from.item) { return }
  }

  var trial = copy self, redone = copy found
  for (need, _) in members {
    trial.give_back(found[need])
    trial.tied.add(found[need].item)
    redone[need] = Found { item: found[need].item }
  }

  for steps in 1..=longest {
    for (need, way) in members { trial.serve_by(edit redone[need], need, way, steps) }
  }

  if members.all(((need, _)) => redone[need].total() == @world.needs[need].quantity) {
    @stock = trial.stock
    @tied = trial.tied
    found = redone
  }
}

// Replaces as much as it can of what's missing, by one way.
fn Model.use_most(edit self, edit found: Found, at: Size, quantity: Int, query: Query) {
  way = copy @ways[at]
  if not way.rule.only_if.all(tag => query.tags.has(tag)) { return }
  if way.rule.unless.any(tag => query.tags.has(tag)) { return }
  if way.to.any(part => query.path.has(part.item)) { return }

  stock_before = copy @stock
  before = found.uses.get(at)
    else Use { replaced: 0, parts: way.to.map(part => Found { item: part.item }) }
  onward = Query { ..query, path: query.path + [found.item] }
  for more in 1..=quantity - found.total() {
    best_stock = replace(edit @stock, stock_before)
    var use = Use { replaced: before.replaced + more, parts: before.parts }
    if not @complete(edit use, way, onward) {
      @stock = best_stock
      return
    }

    found.uses[at] = use
  }
}

// Returns whether every part of the kit could be found in full.
fn Model.complete(edit self, edit use: Use, way: Way, query: Query) -> Bool {
  quantities = way.to.map(part => way.calls_for(part, use.replaced))
  for at, quantity in quantities { @take_own(edit use.parts[at], quantity) }
  for at, quantity in quantities {
    if way.rule.chaining is :allowed { @replace_part(edit use.parts[at], quantity, query) }

    if use.parts[at].total() < quantity { return false }
  }

  true
}

fn Model.replace_part(edit self, edit part: Found, quantity: Int, query: Query) {
  for steps in 1..query.steps {
    for at in 0..@ways.size {
      way = @ways[at]
      if way.from.item == part.item and way.rule.tie is none and way.rule.chaining is not :final {
        @use_most(edit part, at, quantity, Query { ..query, steps })
      }
    }
  }
}

fn Model.lines_of(self, need: Size, found: Found, chain: List<Step>) -> List<Line> {
  var lines = List<Line>()
  if found.own > 0 {
    lines.push(Line { need, item: found.item, quantity: found.own, chain })
  }

  for at, way in @ways {
    use = found.uses.get(at) else continue
    for part in use.parts {
      step = Step {
        rule: way.rule.name,
        from: Amount(found.item, use.replaced),
        to: Amount(part.item, part.total()),
        is_backward: way.is_backward,
      }

      lines.append(@lines_of(need, part, chain + [step]))
    }
  }

  lines
}
