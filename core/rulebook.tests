import ./rule { Amount }

const a_b = Rule { name: "a-b", from: Amount("a", 2), to: [Amount("b", 3)] }
const a_c = Rule { name: "a-c", from: Amount("a"), to: [Amount("c")] }
const d_c = Rule { name: "d-c", from: Amount("d"), to: [Amount("c")] }

test "an item's rules are in order of rank, and then as given" {
  book = Rulebook([Rule { ..a_b, rank: 2 }, Rule { ..a_b, name: "z" }, d_c, a_c])
  expect book.links_from("a").map(id => book.link(id).rule.name) == ["z", "a-c", "a-b"]
}

test "only a two-way rule has a backward link" {
  book = Rulebook([Rule { ..a_b, two_way: true }, a_c])
  expect book.links_from("c").is_empty()
  back = book.link(book.links_from("b")[0])
  expect back.is_backward and back.rule.from == Amount("b", 3) and back.rule.to == [Amount("a", 2)]
}

test "a rule that makes no sense is refused" {
  expect Rulebook([a_b, a_b]) fails BadRule { rule: "a-b", fault: :repeated_name }
  expect Rulebook([Rule { ..a_b, to: [] }]) fails BadRule { fault: :no_stand_in, .. }
  expect Rulebook([Rule { ..a_b, to: [Amount("b"), Amount(each("a", "b"))] }]) fails BadRule {
    fault: :repeated_item,
    ..,
  }

  expect Rulebook([Rule { ..a_b, to: [Amount("b"), Amount("c")], two_way: true }]) fails BadRule {
    fault: :two_way_kit,
    ..,
  }
}

fn tied(rule: Rule, two_way: Bool = false) -> Rule { Rule { ..rule, tie: "pair", two_way } }

test "a tie that makes no sense is refused" {
  expect Rulebook([tied(a_b), Rule { ..d_c, tie: "piar" }]) fails BadRule {
    rule: "a-b",
    fault: :alone_in_tie,
  }

  expect Rulebook([tied(a_b), tied(a_c)]) fails BadRule { rule: "a-c", fault: :same_item_in_tie }
  first = each(true, false)
  expect Rulebook([tied(a_b, first), tied(d_c, not first)]) fails BadRule { fault: :mixed_tie, .. }
}

test "tied rules may share a stand-in, unless they're two-way" {
  expect Rulebook([tied(a_c), tied(d_c)]).links_in(Tie { name: "pair", is_backward: false })
    == [0, 1]
  expect Rulebook([tied(a_c, true), tied(d_c, true)]) fails BadRule { fault: :same_item_in_tie, .. }
}

test "a refusal names the rule" {
  refusal = BadRule { rule: "a-b", fault: :alone_in_tie }
  expect "{refusal}" == `the rule "a-b" is the only rule in its tie`
}
