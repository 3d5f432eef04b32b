// Shares the budget among the groups, explores each, and gives its verdict.
part completions, findings, inquiries, turns, verdicts

import bitset { BitSet }
import ../ranking { Ranking }
import ../records { Record }
import ../report { Conflict, Group, GroupVerdict, Loop, Outcome, Report }
import ../reproduction { is_uninterrupted }
import ../rule_set { Priority, RuleSet }
import ./conflicts { Disputes, Fork, News, find_forks }
import ./exploration { Exploration, Firing, StateId }
import ./fates { Fates, lists_every_state, no_fault_is_missed }
import ./groups { RuleGroup, groups_of, with_interrupters }
import ./loops { find_loops }
import ./machine { Machine, State }
import ./searches { Search, Soundness }
import ./shares { Extent, is_spent, reserve_of, smallest_first, steps_taken }
import ./suggestions { priorities_for }
import ./walks { Walk }

pub fn examine(rule_set: RuleSet, budget: Int) -> Report {
  require budget >= 0

  // The report counts every search and walk, and nothing else looks at a state or fires a rule.
  claim result.groups.sum(group => group.steps) == steps_taken()
  claim never uses Machine.able_rules except [Search.resume, Walk.resume]
  claim never uses Machine.fire except [Search.resume, Walk.resume]
  claim result.groups.sum(group => group.steps) <= budget
  claim if result.groups.any(group => not group.is_finished) {
    budget - result.groups.sum(group => group.steps) <= rule_set.rules.size
  }

  claim every group in result.groups {
    if group.verdict == :order_independent { group.is_finished }
  }

  groups = groups_of(rule_set)
  var findings = Findings { rule_set }
  Schedule { awake, asleep, left: unspent } = take_rounds(groups, budget, edit findings)
  findings.pursued = Pursued()
  var summaries = summaries_of(awake, edit findings)
  var left = unspent
  spec are_finished = summaries.all(each => each.is_finished)
  reserve = reserve_of(budget, groups.size)
  for done, number in asleep {
    invariant left >= 0 and budget - left == steps_taken()
    invariant left + summaries.sum(each => each.steps) == budget
    invariant summaries.all(each => each.is_finished_if_sound())
    invariant done == 0 or done < asleep.size or is_spent(left, rule_set)
    invariant done > 0
      or left == unspent and summaries.all(each => each.is_finished) == are_finished

    inquiry = Inquiry(number, groups[number], rule_set)
    waiting = asleep.size - done
    summary = visit_sleeper(inquiry, left, waiting, reserve, edit findings)
    left -= summary.steps
    summaries.push(summary)
  }

  Findings { loops, conflicts, .. } = take findings
  Report { groups: with_verdicts(summaries.sorted_by(each => each.number)), loops, conflicts }
}

fn summaries_of(take inquiries: List<Inquiry>, edit findings: Findings) -> List<Summary> {
  claim result.sum(each => each.steps) == total_steps(old inquiries)
  claim result.all(each => each.is_finished_if_sound())
  claim if (old inquiries).all(each => each.is_finished()) { result.all(each => each.is_finished) }

  for at in 0..inquiries.size {
    invariant if (old inquiries).all(each => each.is_finished()) {
      inquiries.all(each => each.is_finished())
    }

    inquiries[at].wind_up(edit findings)
  }

  inquiries.map(inquiry => inquiry.summary(findings))
}

spec fn total_steps(inquiries: [Inquiry]) -> Int { inquiries.sum(each => each.steps) }
