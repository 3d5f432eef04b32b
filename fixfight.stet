// Examines an import's correction rules for loops, and for results that depend on their order.

pub module

import ./rules/fields
import ./rules/records
import ./rules/rule_set
import ./rules/rules
import ./rules/validation

pub type Value = records.Value
pub type Record = records.Record

pub type Field = fields.Field
pub type Kind = fields.Kind

pub type Rule = rules.Rule
pub type Test = rules.Test
pub type Condition = rules.Condition
pub type Range = rules.Range
pub type Assignment = rules.Assignment
pub type Source = rules.Source

pub type RuleSet = rule_set.RuleSet
pub type Priority = rule_set.Priority

pub type CannotFire = rule_set.CannotFire
pub type InvalidRuleSet = rule_set.InvalidRuleSet
pub type InvalidRule = validation.InvalidRule
pub type Mistake = validation.Mistake
