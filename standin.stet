// Chooses replacements for unavailable items, from ranked substitution rules.

pub module

import ./core/rule
import ./core/rulebook

pub type Quantity = rule.Quantity
pub type Positive = rule.Positive
pub type Amount = rule.Amount
pub type Chaining = rule.Chaining
pub type Rule = rule.Rule
pub type Rulebook = rulebook.Rulebook
pub type BadRule = rulebook.BadRule
pub type Fault = rulebook.Fault
