// A part has a long row of revisions, each replaced by the next, with a little stock of each. A
// search that starts again for every length fails these by their time limits.

import standin { Need, Plan, Quantity, Rule, Rulebook }
import ./shorthand { rule, tied }

fn row(size: Size) -> List<Rule> { List.filled_by(size - 1, i => rule("p{i + 1} > p{i + 2}")) }

// This many of each revision, and plenty of y.
fn row_stock(size: Size, quantity: Quantity) -> Map<Text, Quantity> {
  Map.of_pairs(List.filled_by(size, i => ("p{i + 1}", quantity)) + [("y", 999)])
}

fn taken(plan: Plan) -> List<Text> { plan.lines.map(line => "{line.quantity} {line.item}") }

fn one_of_each(size: Size) -> List<Text> { List.filled_by(size, i => "1 p{i + 1}") }

const pair: List<Rule> = [tied("a > p1"), tied("b > y")]

test "a thousand tied needs share a hundred revisions" {
  needs = List.filled(1_000, Need("a", 1)) + [Need("b", 1)]
  plan = standin.plan(Rulebook(pair + row(100)), needs, [], row_stock(100, 10))
  expect taken(plan) == List.filled_by(1_000, at => "1 p{at / 10 + 1}") + ["1 y"]
  expect plan.shortages.is_empty()
}

test "one tied need takes a thousand revisions" {
  needs = [Need("a", 1_000), Need("b", 1)]
  plan = standin.plan(Rulebook(pair + row(1_000)), needs, [], row_stock(1_000, 1))
  expect taken(plan) == one_of_each(1_000) + ["1 y"]
  expect plan.shortages.is_empty()
}
