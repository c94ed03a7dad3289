// Lets a test write rules, needs and stock as short texts, and read a plan the same way.

import standin { Amount, Need, Plan, Quantity, Rule, Rulebook }

// Reads "2 a, b" as two of a and one of b.
fn amounts(text: Str) -> List<Amount> {
  text.split(',').filter(piece => not piece.is_blank()).map(piece => {
    (first, rest) = piece.trim().cut(' ')
    item = rest else return Amount(first)
    Amount(item, first.to_int() else panic("not a quantity"))
  })
}

// Reads "2 a > 3 b, c" as a rule that's named "a>b".
pub fn rule(text: Str) -> Rule {
  (left, right) = text.cut('>')
  from = amounts(left)[0]
  to = amounts(right else panic("a rule has a >"))
  Rule { name: "{from.item}>{to[0].item}", from, to }
}

pub fn tied(text: Str, tie: Str = "pair") -> Rule { Rule { ..rule(text), tie } }

pub const pair: List<Rule> = [tied("a > x"), tied("b > y")]

// Reads "a > b; b > c, d" as two rules.
pub fn rules_of(text: Str) -> List<Rule> { text.split(';').map(piece => rule(piece)) }

pub fn needs_of(text: Str) -> List<Need> {
  amounts(text).map(amount => Need(amount.item, amount.quantity))
}

pub fn stock_of(text: Str) -> Map<Text, Quantity> {
  var stock = Map<Text, Quantity>()
  for amount in amounts(text) { stock[amount.item] = amount.quantity }
  stock
}

pub fn plan_for(rules: [Rule], needs: [Need], stock: Str) -> Plan {
  standin.plan(Rulebook(rules), needs, [], stock_of(stock))
}

pub fn short_of(plan: Plan, need: Size) -> Int {
  plan.shortages.first_where(shortage => shortage.need == need)?.quantity else 0
}

// Lists what's in stock, in the form that `stock_of` reads.
pub fn in_stock(stock: Map<Text, Quantity>) -> Text {
  stock.filter_map((item, n) => if n > 0 { "{n} {item}" } else { none }).join(", ")
}

// Lists how much of each item a need's lines take in all.
pub fn taken_by(plan: Plan, need: Size) -> Text {
  var taken = Map<Text, Quantity>()
  for line in plan.lines.filter(line => line.need == need) {
    taken.get_or_insert(line.item, 0) += line.quantity
  }

  in_stock(taken)
}

pub fn summary(plan: Plan) -> Text {
  shortages = plan.shortages.map(shortage => "short {shortage.quantity} {shortage.item}")
  (plan.lines.map(line => "{line}") + shortages).join("; ")
}

pub fn revised(rules: [Rule], needs: Str, stock: Str, context: List<Text> = []) -> Text {
  summary(standin.plan(Rulebook(rules), needs_of(needs), context, stock_of(stock)))
}
