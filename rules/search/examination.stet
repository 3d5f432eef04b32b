// Shares the budget among the groups, explores each, and gives its verdict.
part findings

import bitset { BitSet }
import ../ranking { Ranking }
import ../records { Record }
import ../report { Conflict, Loop, Outcome, Report, Verdict }
import ../reproduction { is_uninterrupted }
import ../rule_set { Priority, RuleSet }
import ./classes { classes_of }
import ./conflicts { Disputes, Fork, find_forks }
import ./exploration { Exploration, Firing, StateId }
import ./fates { Fates, lists_every_state, no_fault_is_missed }
import ./groups { Group, groups_of, with_interrupters }
import ./loops { find_loops }
import ./machine { Machine, State }
import ./settlement { priorities_for }
import ./walks { Walk }

// One group's exploration, and what can become of each of its states.
type Search { machine: Machine, found: Exploration, fates: Fates }
  claim if @found.is_finished { @found.is_complete() and @found.has_every_start(@machine) }
  claim if lists_every_state(@fates.components) { @fates.are_right(@found) }

pub fn examine(rule_set: RuleSet, budget: Int) -> Report {
  require budget >= 0

  claim result.groups.sum(group => group.steps) <= budget
  claim every group in result.groups {
    if group.verdict == :order_independent { group.is_finished }
  }

  groups = groups_of(rule_set)
  sizes = groups.map(group => classes_of(rule_set, group).most_states())

  // The smallest go first. That puts a group after those that feed it, so that a fault is reported
  // with the fewest fields.
  order = List
    .filled_by(groups.size, number => Size(number))
    .sorted_by(number => (sizes[number], groups[number].rules.size))

  var summaries = List<(Size, report.Group)>(), left = budget, findings = Findings {}
  for done, number in order {
    invariant left >= 0 and left + summaries.sum(each => each.1.steps) == budget
    invariant every each in summaries {
      if each.1.verdict == :order_independent { each.1.is_finished }
    }

    (group, waiting, reserve) = (groups[number], groups.size - done, budget / 2 / groups.size)
    first_budget = allowance(left, waiting, reserve, sizes[number])
    var search = Search(Machine(rule_set, group), rule_set.ranking, first_budget)
    var steps = search.found.steps
    known = findings.count()
    leads = findings.add_from(search, rule_set)

    // An example that a rule outside the group would interrupt is completed with that rule. What a
    // walk can't complete is left to a second search.
    if not leads.is_empty() {
      wider = Machine(rule_set, with_interrupters(rule_set, group), leads.map(lead => lead.record))
      var walks = walks_for(leads, group, wider, rule_set.ranking)
      var unspent = second_allowance(left - steps, waiting, reserve)
      for edit walk in walks {
        walk.resume(wider, rule_set.ranking, unspent)
        unspent -= walk.steps
        steps += walk.steps
      }

      starts = findings.add_walked(walks, wider, rule_set)
      if not starts.is_empty() {
        search = Search(wider, rule_set.ranking, unspent, starts)
        steps += search.found.steps
        if not findings.add_from(search, rule_set).is_empty() {
          panic("no rule outside the wider group can interrupt it")
        }
      }
    }

    left -= steps
    summaries.push((number, summarize(rule_set, group, search, findings.count() > known, steps)))
  }

  Findings { loops, conflicts, .. } = take findings
  Report { groups: summaries.sorted_by(each => each.0).map(each => each.1), loops, conflicts }
}

// How many of the steps that are left the next of the `waiting` groups may take. If it has a chance
// of finishing, that's all but a reserve for each later group, and otherwise an equal share. So a
// group that's too large can't starve the others.
fn allowance(left: Int, waiting: Int, reserve: Int, most_states: F64) -> Int {
  require left >= 0, waiting >= 1, reserve >= 0

  claim 0 <= result <= left

  share = left / waiting
  unreserved = left - reserve * (waiting - 1)
  if F64(unreserved) >= most_states { max(unreserved, share) } else { share }
}

// The same for completing a group's examples. That gets an equal share at most, and none of the
// later groups' reserve.
fn second_allowance(left: Int, waiting: Int, reserve: Int) -> Int {
  require left >= 0, waiting >= 1, reserve >= 0

  claim 0 <= result <= left

  (left - reserve * (waiting - 1)).clamp(0, left / waiting)
}

fn Search.new(
  take machine: Machine,
  ranking: Ranking,
  budget: Int,
  starts: [State] = [],
) -> Search {
  require budget >= 0

  var found = Exploration()
  found.resume(machine, ranking, budget, starts)
  Search { machine, fates: Fates(found), found }
}

fn Search.is_faulty(self) -> Bool { @fates.by_component.any(fate => fate.is_faulty()) }

fn Search.record(self, state: StateId) -> Record { @machine.record(@found.states.key_at(state)) }

fn summarize(
  rule_set: RuleSet,
  group: Group,
  search: Search,
  has_example: Bool,
  steps: Int,
) -> report.Group {
  own = Set.of(group.own)
  report.Group {
    rules: rule_set.names_of(group.own),
    fed_by: rule_set.names_of(group.rules.filter(rule => not own.has(rule))),
    verdict: if has_example { :faulty } else { search.verdict() },
    is_finished: search.found.is_finished,
    steps,
  }
}

fn Search.verdict(self) -> Verdict {
  // Every start was visited and every firing followed, and none led to a loop or to two outcomes.
  claim if result == :order_independent {
    @found.has_every_start(@machine)
      and @found.is_complete()
      and if lists_every_state(@fates.components) {
        @found.has_no_loop() and @found.has_no_conflict()
      }
  }

  if @is_faulty() { return :faulty }
  proof if lists_every_state(@fates.components) { no_fault_is_missed(@fates, @found) }
  if @found.is_finished { :order_independent } else { :undecided }
}
