// Examines a rule set. Each group has an inquiry, the inquiries take turns, and their findings and
// verdicts make the report.
part completions, examining_turns, findings, inquiries, verdicts

import ../ranking { Precedence, Ranking, bits_of }
import ../records { Record }
import ../report { Conflict, Group, GroupVerdict, Loop, Outcome, Report }
import ../reproduction { is_uninterrupted }
import ../rule_set { Priority, RuleSet }
import ../rules { RuleId }
import ./budget { Extent, reserve_of, smallest_first, steps_taken }
import ./conflicts { Dispute, Disputes, Fork, News, find_forks }
import ./exploration { Exploration, Firing, StateId, rules_of }
import ./fates { Fates, lists_every_state, no_fault_is_missed }
import ./groups { RuleGroup, groups_of, with_interrupters }
import ./loops { LoopingRules, find_loops }
import ./machine { Machine, State }
import ./searches { Search, Soundness }
import ./suggestions { priorities_for }
import ./walks { Walk }

pub fn examine(rule_set: RuleSet, budget: Int) -> Report {
  require budget >= 0

  // The report counts every search and walk, and nothing else looks at a state or fires a rule.
  claim result.groups.sum(group => group.steps) == steps_taken()
  claim never uses Machine.able_rules except [Search.resume, Walk.resume]
  claim never uses Machine.fire except [Search.resume, Walk.resume]
  claim result.groups.sum(group => group.steps) <= budget
  claim if result.groups.any(group => not group.is_finished) {
    budget - result.groups.sum(group => group.steps) <= rule_set.rules.size
  }

  claim every group in result.groups {
    if group.verdict == :order_independent { group.is_finished }
  }

  var findings = Findings { rule_set }
  summaries = take_turns(groups_of(rule_set), budget, edit findings)
  Findings { loops, conflicts, .. } = take findings
  Report { groups: with_verdicts(summaries.sorted_by(each => each.number)), loops, conflicts }
}
