// One substitution rule: where it applies, and how much it takes.

// Quantities are whole numbers, in a unit that the caller chooses for each item.
pub type Quantity = Int where it >= 0
pub type Positive = Int where it >= 1

pub data Amount { item: Text, quantity: Positive }

pub fn Amount.new(take item: Text, quantity: Positive = 1) -> Amount { Amount { item, quantity } }

// Whether a rule may replace another rule's stand-in, and whether its own may be replaced in turn.
pub table Chaining | may_follow: Bool | may_be_followed: Bool {
  allowed          | true             | true
  last             | true             | false
  final            | false            | false
}

// Says that all of `to`, together, can stand in for `from`.
pub data Rule {
  // Identifies the rule in a chain.
  name: Text,
  from: Amount,
  to: List<Amount>,
  // Lower ranks are tried first.
  rank: Int = 0,
  // If true, `to` is only used in whole multiples. Otherwise it's scaled, and rounded up.
  in_batches: Bool = false,
  // If true, `from` can also stand in for `to`, at the same ratio.
  two_way: Bool = false,
  chaining: Chaining = :allowed,
  // The context must have all of these tags.
  only_if: List<Text> = [],
  // The context must have none of these tags.
  unless: List<Text> = [],
  // Rules that name the same tie are applied together or not at all.
  tie: Text? = none,
}

pub fn Rule.suits(self, context: [Text]) -> Bool {
  claim result == @is_allowed_in(context)

  @only_if.all(tag => context.has(tag)) and not @unless.any(tag => context.has(tag))
}

// A tie is made for the list as a whole, so its rules only replace items that are on the list.
internal fn Rule.can_continue_chain(self) -> Bool { @chaining.may_follow and @tie is none }

// Returns how much of `part` it takes to replace this much of the rule's item.
pub fn Rule.takes(self, part: Amount, replaced: Quantity) -> i128 {
  claim result == @due(part, replaced)
  claim @is_enough(part, result, replaced) and not @is_enough(part, result - 1, replaced)

  per = i128(@from.quantity)
  if @in_batches {
    (replaced + per - 1) / per * part.quantity
  } else {
    (i128(replaced) * part.quantity + per - 1) / per
  }
}

// Returns how much of the rule's item, up to `wanted`, this much of `part` is enough for.
pub fn Rule.covers(self, part: Amount, available: Quantity, wanted: Quantity) -> Quantity {
  claim @due(part, result) <= available
  claim result <= wanted and @is_enough(part, available, result)
  claim result == wanted or not @is_enough(part, available, result + 1)

  per = i128(@from.quantity)
  most = if @in_batches {
    per * (available / part.quantity)
  } else {
    per * available / part.quantity
  }

  Int(min(most, i128(wanted)))
}

// Whether `available` of a part meets the rule's ratio for `replaced` of its item.
pub spec fn Rule.is_enough(self, part: Amount, available: Int, replaced: Int) -> Bool {
  usable = if @in_batches { available - available % part.quantity } else { available }
  available >= 0 and usable * @from.quantity >= replaced * part.quantity
}

// The least of a part that is enough, as `takes` claims.
pub spec fn Rule.due(self, part: Amount, replaced: Int) -> Int {
  opaque

  claim if replaced == 0 { result == 0 }
  claim if replaced > 0 { result > 0 }

  if @in_batches {
    replaced.ceil_div(@from.quantity) * part.quantity
  } else {
    (replaced * part.quantity).ceil_div(@from.quantity)
  }
}

internal proof fn less_takes_less(rule: Rule, part: Amount, less: Int, more: Int) {
  require 0 <= less <= more
  claim rule.due(part, less) <= rule.due(part, more)
}

pub spec fn Rule.is_allowed_in(self, context: [Text]) -> Bool {
  (every tag in @only_if { context.has(tag) }) and every tag in @unless { not context.has(tag) }
}
