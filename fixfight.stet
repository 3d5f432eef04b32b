// Examines an import's correction rules for loops, and for results that depend on their order.
// Settles them, by finding the priorities that a preferred order takes.

pub module

import ./rules/blame { blames_only_linked, settles_only_linked }
import ./rules/fields
import ./rules/justification { is_justified }
import ./rules/order { Order }
import ./rules/records
import ./rules/report
import ./rules/reproduction { reproduces }
import ./rules/rule_set
import ./rules/rules
import ./rules/search/examination
import ./rules/search/settling
import ./rules/settlement
import ./rules/validation

pub type Value = records.Value
pub type Record = records.Record

pub type Field = fields.Field
pub type Kind = fields.Kind

pub type Rule = rules.Rule
pub type Test = rules.Test
pub type Condition = rules.Condition
pub type Range = rules.Range
pub type Comparison = rules.Comparison
pub type Relation = rules.Relation
pub type Assignment = rules.Assignment
pub type Source = rules.Source

pub type RuleSet = rule_set.RuleSet
pub type Priority = rule_set.Priority

pub type Report = report.Report
pub type Verdict = report.Verdict
pub type Group = report.Group
pub type GroupVerdict = report.GroupVerdict
pub type Loop = report.Loop
pub type Conflict = report.Conflict
pub type Outcome = report.Outcome

pub type Settlement = settlement.Settlement
pub type SettlementVerdict = settlement.SettlementVerdict
pub type Reason = settlement.Reason
pub type Run = settlement.Run

pub type CannotFire = rule_set.CannotFire
pub type InvalidPreference = order.InvalidPreference
pub type InvalidRuleSet = rule_set.InvalidRuleSet
pub type InvalidRule = validation.InvalidRule
pub type Mistake = validation.Mistake

// A number of steps. It takes one to look at a record, and one for each rule that's fired on it.
pub type Budget = Int where it >= 0

pub const default_budget = 2_000_000

// Explores every order in which the rules can fire, on every kind of record that the fields allow,
// or as many as the budget covers.
pub fn examine(rule_set: RuleSet, budget: Budget = default_budget) -> Report {
  claim reproduces(rule_set, result)
  claim blames_only_linked(rule_set.rules, result)
  claim result.groups.sum(group => group.steps) <= budget
  claim if result.groups.any(group => not group.is_finished) {
    budget - result.groups.sum(group => group.steps) <= rule_set.rules.size
  }

  claim every group in result.groups {
    if group.verdict == :order_independent { group.is_finished }
  }

  // Rules are never called independent while they feed a group that's faulty or unfinished.
  claim every group in result.groups {
    every fed in result.groups {
      if group.verdict == :order_independent and group.rules.any(rule => fed.fed_by.has(rule)) {
        fed.is_finished and fed.verdict != :faulty
      }
    }
  }

  found = examination.examine(rule_set, budget)
  if not reproduces(rule_set, found) { panic("the search gave an example that doesn't reproduce") }
  if not blames_only_linked(rule_set.rules, found) { panic("the search blamed unlinked rules") }
  found
}

// Finds priorities that make every record end as it would if the earliest rule that can fire always
// did. The rules in `first` are earliest, then the others as they're listed, and then those in
// `last`, except that the set's own priorities always stand.
pub fn settle(
  rule_set: RuleSet,
  first: [Text] = [],
  last: [Text] = [],
  budget: Budget = default_budget,
) -> Settlement fails InvalidPreference {
  claim if succeeds {
    is_justified(rule_set, result) and settles_only_linked(rule_set.rules, result)
  }

  claim if succeeds { 0 <= result.steps <= budget }
  claim if succeeds and not result.unfinished.is_empty() {
    budget - result.steps <= rule_set.rules.size
  }

  found = settling.settle(rule_set, Order(rule_set, first, last), budget)
  if not is_justified(rule_set, found) { panic("settling gave an example that doesn't reproduce") }
  if not settles_only_linked(rule_set.rules, found) { panic("settling blamed unlinked rules") }
  found
}
