// Shares the budget among the groups, explores each, and gives its verdict.
part completions, findings, inquiries, searches

import bitset { BitSet }
import ../ranking { Ranking }
import ../records { Record }
import ../report { Conflict, Loop, Outcome, Report, Verdict }
import ../reproduction { is_uninterrupted }
import ../rule_set { Priority, RuleSet }
import ./classes { classes_of }
import ./conflicts { Disputes, Fork, News, find_forks }
import ./exploration { Exploration, Firing, StateId }
import ./fates { Fates, lists_every_state, no_fault_is_missed }
import ./groups { Group, groups_of, with_interrupters }
import ./loops { find_loops }
import ./machine { Machine, State }
import ./settlement { priorities_for }
import ./walks { Walk }

pub fn examine(rule_set: RuleSet, budget: Int) -> Report {
  require budget >= 0

  claim result.groups.sum(group => group.steps) <= budget
  claim every group in result.groups {
    if group.verdict == :order_independent { group.is_finished }
  }

  groups = groups_of(rule_set)
  sizes = groups.map(group => classes_of(rule_set, group).most_states())

  // The smallest go first. That puts a group after those that feed it, so that a fault is reported
  // with the fewest fields.
  order = List
    .filled_by(groups.size, number => Size(number))
    .sorted_by(number => (sizes[number], groups[number].rules.size))

  // Each group has a first turn, and is kept for another unless it finishes.
  var summaries = List<(Size, report.Group)>(), unfinished = List<(Size, Inquiry)>()
  var left = budget, findings = Findings {}
  for done, number in order {
    invariant left >= 0 and left + summaries.sum(each => each.1.steps) == budget
    invariant every each in summaries {
      if each.1.verdict == :order_independent { each.1.is_finished }
    }

    (waiting, reserve) = (groups.size - done, budget / 2 / groups.size)
    var inquiry = Inquiry(groups[number], rule_set)
    left -= inquiry.explore(
      allowance(left, waiting, reserve, sizes[number]),
      edit findings,
      rule_set,
    )
    left -= inquiry.complete(second_allowance(left, waiting, reserve), edit findings, rule_set)
    if inquiry.is_finished() {
      summaries.push((number, inquiry.summary(rule_set)))
    } else {
      unfinished.push((number, inquiry))
    }
  }

  // The steps that were left go to one group after another. Once any group is out of steps, just a
  // few remain, and it isn't worth going over the others' states again for those.
  var is_spent = unfinished.any(each => each.1.is_out_of_steps(left))
  for edit (_, inquiry) in unfinished {
    if is_spent { break }
    left -= inquiry.explore(left, edit findings, rule_set)
    left -= inquiry.complete(left, edit findings, rule_set)
    is_spent = not inquiry.is_finished()
  }

  for (number, inquiry) in unfinished {
    if not inquiry.is_finished() { findings.add_drafts(inquiry.drafts) }
    summaries.push((number, inquiry.summary(rule_set)))
  }

  Findings { loops, conflicts, .. } = take findings
  Report { groups: summaries.sorted_by(each => each.0).map(each => each.1), loops, conflicts }
}

// How many of the steps that are left the next of the `waiting` groups may take. If it has a chance
// of finishing, that's all but a reserve for each later group, and otherwise an equal share. So a
// group that's too large can't starve the others.
fn allowance(left: Int, waiting: Int, reserve: Int, most_states: F64) -> Int {
  require left >= 0, waiting >= 1, reserve >= 0

  claim 0 <= result <= left

  share = left / waiting
  unreserved = left - reserve * (waiting - 1)
  if F64(unreserved) >= most_states { max(unreserved, share) } else { share }
}

// The same for completing a group's examples. That gets an equal share at most, and none of the
// later groups' reserve.
fn second_allowance(left: Int, waiting: Int, reserve: Int) -> Int {
  require left >= 0, waiting >= 1, reserve >= 0

  claim 0 <= result <= left

  (left - reserve * (waiting - 1)).clamp(0, left / waiting)
}
