import standin { Line, Need, Rulebook, Shortage }

test "earlier needs get the stock, and the rest is short" {
  needs = [Need("a", 3), Need("b", 1), Need("a", 4), Need("c", 0)]
  plan = standin.plan(Rulebook([]), needs, [], Map.of_pairs([("a", 5), ("c", 2)]))
  expect plan.lines
    == [Line { need: 0, item: "a", quantity: 3 }, Line { need: 2, item: "a", quantity: 2 }]
  expect plan.shortages
    == [Shortage { need: 1, item: "b", quantity: 1 }, Shortage { need: 2, item: "a", quantity: 2 }]
  expect plan.leftover == Map.of_pairs([("a", 0), ("c", 2)])
}

test "an empty list takes nothing" {
  plan = standin.plan(Rulebook([]), [], [], Map.of_pairs([("a", 5)]))
  expect plan.lines.is_empty() and plan.shortages.is_empty() and plan.leftover.get("a") == 5
}
