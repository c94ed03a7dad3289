// A part has a long row of revisions, each replaced by the next, with a little stock of each. A
// search that starts again for every length fails these by their time limits.

import random
import standin { Need, Plan, Quantity, Rule, Rulebook }
import ./shorthand { rule, rules_of, tied }

fn row(size: Size) -> List<Rule> { List.filled_by(size - 1, i => rule("p{i + 1} > p{i + 2}")) }

// This many of each revision, and plenty of y.
fn row_stock(size: Size, quantity: Quantity) -> Map<Text, Quantity> {
  Map.of_pairs(List.filled_by(size, i => ("p{i + 1}", quantity)) + [("y", 999)])
}

fn taken(plan: Plan) -> List<Text> { plan.lines.map(line => "{line.quantity} {line.item}") }

fn one_of_each(size: Size) -> List<Text> { List.filled_by(size, i => "1 p{i + 1}") }

const row_tie: List<Rule> = [tied("a > p1"), tied("b > y")]

test "a thousand tied needs share a hundred revisions" {
  needs = List.filled(1_000, Need("a", 1)) + [Need("b", 1)]
  plan = standin.plan(Rulebook(row_tie + row(100)), needs, [], row_stock(100, 10))
  expect taken(plan) == List.filled_by(1_000, at => "1 p{at / 10 + 1}") + ["1 y"]
  expect plan.shortages.is_empty()
}

test "one tied need takes a thousand revisions" {
  needs = [Need("a", 1_000), Need("b", 1)]
  plan = standin.plan(Rulebook(row_tie + row(1_000)), needs, [], row_stock(1_000, 1))
  expect taken(plan) == one_of_each(1_000) + ["1 y"]
  expect plan.shortages.is_empty()
}

test "any tie over a row is settled in good time, and takes the stock that untied rules would" {
  seed = each(0..12)
  var rng = random.new(u64(seed))
  (size, most) = [(100, 5), (150, 2), (400, 500)][seed % 3]
  two_way = rng.below(2) == 0
  revisions = row(size).map(one => Rule { ..one, two_way })

  // The needs are for two items, in two contexts, and come to all of the stock or to one more.
  var needs = needs_of_row(edit rng, total: size * 10, most)
  is_short = seed % 4 == 3
  if is_short { needs.push(Need("a", 1)) }

  stock = row_stock(size, 10)
  book = Rulebook([tied("a > p1"), tied("b > p1")] + revisions)
  plan = standin.plan(book, needs, [], stock)
  if is_short {
    expect plan.lines.is_empty()
  } else {
    untied = standin.plan(Rulebook(rules_of("a > p1; b > p1") + revisions), needs, [], stock)
    expect plan.shortages.is_empty() and plan.leftover == untied.leftover
  }
}

fn needs_of_row(edit rng: random.Rng, total: Quantity, most: Int) -> List<Need> {
  var needs: List<Need> = [Need("a", 1), Need("b", 1)], left = total - 2
  while left > 0 {
    quantity = 1 + rng.below(min(most, left))
    needs.push(Need(["a", "b"][rng.below(2)], quantity, [["hot", "wet"][rng.below(2)]]))
    left -= quantity
  }

  needs
}

test "a tie over a row still waits its turn beside an untied row" {
  rival = List.filled_by(299, i => rule("q{i + 1} > q{i + 2}")) + [rule("a > q1")]
  var stock = row_stock(400, 1)
  for i in 1..=300 { stock["q{i}"] = 1 }

  // The need for b would make the tie in any case, if it were short.
  stock["b"] = 1
  needed = each(300, 400)
  needs = [Need("a", needed), Need("b", 1)]
  expect taken(standin.plan(Rulebook(row_tie + row(400) + rival), needs, [], stock))[0] == "1 p1"

  // One step further away, the tie comes too late for a need that the other row covers.
  later = [tied("a > p0"), tied("b > y"), rule("p0 > p1")]
  plan = standin.plan(Rulebook(later + row(400) + rival), needs, [], stock)
  expect taken(plan)[0] == if needed <= 300 { "1 q1" } else { "1 p1" }
}

test "one unit is gathered from every step of a row" {
  size = each(300, 1_000)
  book = Rulebook([rule("a > {size} p1")] + row(size))
  plan = standin.plan(book, [Need("a", 1)], [], row_stock(size, 1))
  expect taken(plan) == one_of_each(size) and plan.shortages.is_empty()
}

test "a row is gathered in good time whatever leads to it, and only if there's enough" {
  top = each(
    "a > 600 p1",
    "a > m; m > n; n > 600 p1",
    "2 a > 1200 p1",
    "a > y, 600 p1",
    "a > 900 w, 600 p1; w > y",
    "a > 300 m, 300 n; m > p1; n > p1",
  )
  (two_way, size) = (each(false, true), each(599, 600))

  // The second rule for a keeps these from being plain bills.
  rules = rules_of("{top}; a > gone") + row(size).map(one => Rule { ..one, two_way })
  plan = standin.plan(Rulebook(rules), [Need("a", 1)], [], row_stock(size, 1))
  gathered = taken(plan).filter(line => not line.ends_with("y"))
  expect gathered == if size == 600 { one_of_each(600) } else { [] }
}
