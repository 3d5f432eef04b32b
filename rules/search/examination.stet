// Shares the budget among the groups, explores each, and gives its verdict.
part completions, findings, inquiries

import bitset { BitSet }
import ../ranking { Ranking }
import ../records { Record }
import ../report { Conflict, GroupVerdict, Loop, Outcome, Report }
import ../reproduction { is_uninterrupted }
import ../rule_set { Priority, RuleSet }
import ./conflicts { Disputes, Fork, News, find_forks }
import ./exploration { Exploration, Firing, StateId }
import ./fates { Fates, lists_every_state, no_fault_is_missed }
import ./groups { Group, groups_of, with_interrupters }
import ./loops { find_loops }
import ./machine { Machine, State }
import ./searches { Search }
import ./shares { Extent, allowance, is_spent, reserve_of, smallest_first, steps_taken }
import ./suggestions { priorities_for }
import ./walks { Walk }

pub fn examine(rule_set: RuleSet, budget: Int) -> Report {
  require budget >= 0

  // The report counts every search and walk, and nothing else looks at a state or fires a rule.
  claim result.groups.sum(group => group.steps) == steps_taken()
  claim never uses Machine.able_rules except [Search.resume, Walk.resume]
  claim never uses Machine.fire except [Search.resume, Walk.resume]
  claim result.groups.sum(group => group.steps) <= budget
  claim if result.groups.any(group => not group.is_finished) {
    budget - result.groups.sum(group => group.steps) <= rule_set.rules.size
  }

  claim every group in result.groups {
    if group.verdict == :order_independent { group.is_finished }
  }

  groups = groups_of(rule_set)
  sizes = groups.map(group => Extent(rule_set, group, budget))
  order = smallest_first(groups, sizes)

  // Each group has a first turn, and is kept for more unless it finishes. One that's too large will
  // use any steps that are left, so the others like it needn't be kept in memory.
  last_too_large = order.last_where(number => sizes[number].is_too_large)
  var summaries = List<(Size, report.Group)>(), unfinished = List<Inquiry>(), left = budget
  var findings = Findings {}, pursued = Pursued(), is_example_waiting = false
  reserve = reserve_of(budget, groups.size)
  for done, number in order {
    invariant left >= 0 and budget - left == steps_taken()
    invariant left + summaries.sum(each => each.1.steps) + total_steps(unfinished) == budget
    invariant are_within(unfinished, rule_set)
    invariant last_too_large is not none or summaries.all(each => each.1.is_finished)
    invariant summaries.all(each => is_finished_if_independent(each.1))

    var inquiry = Inquiry(number, groups[number], rule_set)
    waiting = groups.size - done
    share = allowance(left, waiting, reserve, sizes[number].most_starts)
    to_explore = if is_example_waiting { min(share, reserve) } else { share }
    left -= inquiry.take_turn(to_explore, edit pursued, edit findings, rule_set)
    inquiry.gather_latest(edit findings, rule_set)

    to_complete = second_allowance(left, waiting, reserve)
    left -= inquiry.complete(to_complete, edit pursued, edit findings, rule_set)
    if inquiry.has_incomplete_example() { is_example_waiting = true }

    is_hopeless = sizes[number].is_too_large and number != last_too_large
    if inquiry.is_finished() or (is_hopeless and not inquiry.has_incomplete_example()) {
      inquiry.wind_up(edit pursued, edit findings, rule_set)
      summaries.push((number, inquiry.summary(findings, rule_set)))
    } else {
      unfinished.push(inquiry)
    }
  }

  _ = finish_all(edit unfinished, left, reserve, edit findings, rule_set)
  for edit inquiry in unfinished { inquiry.wind_up(edit pursued, edit findings, rule_set) }
  if last_too_large is not none and unfinished.all(inquiry => inquiry.is_finished()) {
    panic("a group that's too large can't finish")
  }

  report_of(summaries, unfinished, findings, rule_set).with_feeders_marked()
}

// Reports on the groups that were summarized after their first turn, and on those that had more.
fn report_of(
  take summaries: List<(Size, report.Group)>,
  inquiries: [Inquiry],
  take findings: Findings,
  rule_set: RuleSet,
) -> Report {
  claim result.groups.sum(group => group.steps)
    == (old summaries).sum(each => each.1.steps) + total_steps(inquiries)
  claim if (old summaries).all(each => each.1.is_finished)
      and inquiries.all(each => each.is_finished()) {
    result.groups.all(group => group.is_finished)
  }

  claim if (old summaries).all(each => is_finished_if_independent(each.1)) {
    result.groups.all(group => is_finished_if_independent(group))
  }

  for done, inquiry in inquiries {
    invariant summaries.sum(each => each.1.steps)
      == (old summaries).sum(each => each.1.steps) + total_steps(inquiries[..done])

    summaries.push((inquiry.number, inquiry.summary(findings, rule_set)))
  }

  Findings { loops, conflicts, .. } = take findings
  Report { groups: summaries.sorted_by(each => each.0).map(each => each.1), loops, conflicts }
}

spec fn is_finished_if_independent(group: report.Group) -> Bool {
  group.is_finished or group.verdict != :order_independent
}

// Hands out the steps that the first turns left, and returns how many were taken. Examples come
// first, and then one exploration after another.
fn finish_all(
  edit inquiries: [Inquiry],
  allowance: Int,
  reserve: Int,
  edit findings: Findings,
  rule_set: RuleSet,
) -> Int {
  require allowance >= 0
  proved require are_within(inquiries, rule_set)

  claim 0 <= result <= allowance and total_steps(inquiries) == total_steps(old inquiries) + result
  claim result == steps_taken()
  claim inquiries.all(each => each.is_finished()) or is_spent(allowance - result, rule_set)

  var left = allowance - complete_all(edit inquiries, allowance, reserve, edit findings, rule_set)

  // If any group is out of steps then just a few remain, and it isn't worth going over the others'
  // states again for those.
  if inquiries.any(inquiry => inquiry.is_out_of_steps(left)) { return allowance - left }

  for at in 0..inquiries.size {
    invariant 0 <= left <= allowance and are_within(inquiries, rule_set)
    invariant total_steps(inquiries) + left == total_steps(old inquiries) + allowance
    invariant allowance - left == steps_taken()
    invariant every earlier in 0..at { inquiries[earlier].is_finished() }

    var pursued = Pursued()
    left -= inquiries[at].take_turn(left, edit pursued, edit findings, rule_set)
    inquiries[at].gather_latest(edit findings, rule_set)
    left -= complete_all(edit inquiries[at..at + 1], left, reserve, edit findings, rule_set)
    if not inquiries[at].is_finished() { break }
  }

  allowance - left
}

// Completes the inquiries' examples, as far as the allowance goes, and returns the steps that it
// took. They take turns that double in length, so one that can't be completed doesn't starve the
// others, and one that can doesn't search for long after that.
fn complete_all(
  edit inquiries: [Inquiry],
  allowance: Int,
  reserve: Int,
  edit findings: Findings,
  rule_set: RuleSet,
) -> Int {
  require allowance >= 0
  proved require are_within(inquiries, rule_set)

  claim 0 <= result <= allowance and total_steps(inquiries) == total_steps(old inquiries) + result
  claim result == steps_taken()
  claim are_within(inquiries, rule_set)
  claim every at, each in inquiries { identical(each.search, (old inquiries)[at].search) }
  claim inquiries.all(each => not each.has_incomplete_example())
    or is_spent(allowance - result, rule_set)

  // A turn is long enough for any one record, which costs a step and one more for each rule.
  var left = allowance, turn = max(reserve, rule_set.rules.size + 2)
  loop {
    invariant 0 <= left <= allowance and are_within(inquiries, rule_set)
    invariant total_steps(inquiries) + left == total_steps(old inquiries) + allowance
    invariant allowance - left == steps_taken()
    invariant every at, each in inquiries { identical(each.search, (old inquiries)[at].search) }
    invariant turn >= min(left, max(rule_set.rules.size, 1) + 1)

    before = left
    var pursued = Pursued()
    for at in 0..inquiries.size {
      invariant 0 <= left <= before and are_within(inquiries, rule_set)
      invariant total_steps(inquiries) + left == total_steps(old inquiries) + allowance
      invariant allowance - left == steps_taken()
      invariant every other, each in inquiries {
        identical(each.search, (old inquiries)[other].search)
      }

      invariant left < before
        or is_spent(left, rule_set)
        or (pursued.is_empty()
          and every earlier in 0..at { not inquiries[earlier].has_incomplete_example() })

      left -= inquiries[at].complete(min(turn, left), edit pursued, edit findings, rule_set)
    }

    if left == before { return allowance - left }
    turn = if turn > left / 2 { left } else { turn * 2 }
  }
}

spec fn total_steps(inquiries: [Inquiry]) -> Int { inquiries.sum(each => each.steps) }

spec fn are_within(inquiries: [Inquiry], rule_set: RuleSet) -> Bool {
  every each in inquiries { each.is_within(rule_set.rules.size) }
}

// How many steps a first turn at completing a group's examples may take. That's an equal share at
// most, and none of the later groups' reserve.
fn second_allowance(left: Int, waiting: Int, reserve: Int) -> Int {
  require left >= 0, waiting >= 1, reserve >= 0

  claim 0 <= result <= left

  (left - reserve * (waiting - 1)).clamp(0, left / waiting)
}
