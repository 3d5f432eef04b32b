// Shares the budget among the groups, explores each, and puts what was found in the caller's terms.
import ../report { Conflict, Loop, Outcome, Report, Verdict }
import ../rule_set { Priority, RuleSet }
import ./classes { classes_of }
import ./conflicts { Disputes, find_forks }
import ./exploration { Exploration, Firing, explore }
import ./fates { Fates }
import ./groups { Group, groups_of }
import ./loops { find_loops }
import ./machine { Machine }
import ./settlement { priorities_for }

// A rule is in the group of each rule that it feeds, so the same fault turns up many times. The
// last two fields say which have been reported.
type Findings {
  loops: List<Loop> = [],
  conflicts: List<Conflict> = [],
  looping_rules: Set<u32> = Set(),
  disputes: Disputes = Disputes(),
}

pub fn examine(rule_set: RuleSet, budget: Int) -> Report {
  require budget >= 0

  claim result.groups.sum(group => group.steps) <= budget
  claim every group in result.groups {
    if group.verdict == :order_independent { group.is_finished }
  }

  groups = groups_of(rule_set)
  sizes = groups.map(group => classes_of(rule_set, group).most_states())

  // The smallest go first. That puts a group after those that feed it, so that a fault is reported
  // with the fewest fields.
  order = List
    .filled_by(groups.size, number => Size(number))
    .sorted_by(number => (sizes[number], groups[number].rules.size))

  var summaries = List<(Size, report.Group)>(), findings = Findings {}, left = budget
  for done, number in order {
    invariant left >= 0 and left + summaries.sum(each => each.1.steps) == budget
    invariant every each in summaries {
      if each.1.verdict == :order_independent { each.1.is_finished }
    }

    machine = Machine(rule_set, groups[number])
    steps = allowance(left, groups.size - done, budget / 2 / groups.size, sizes[number])
    found = explore(machine, rule_set.ranking, steps)
    left -= found.steps

    fates = Fates(found)
    summaries.push((number, summarize(rule_set, groups[number], found, fates)))
    findings.add_loops(rule_set, machine, found)
    findings.add_conflicts(rule_set, machine, found, fates)
  }

  Report {
    groups: summaries.sorted_by(each => each.0).map(each => each.1),
    loops: findings.loops,
    conflicts: findings.conflicts,
  }
}

// How many of the steps that are left the next of the `waiting` groups may take. If it has a chance
// of finishing, that's all but a reserve for each later group, and otherwise an equal share. So a
// group that's too large can't starve the others.
fn allowance(left: Int, waiting: Int, reserve: Int, most_states: F64) -> Int {
  require left >= 0, waiting >= 1, reserve >= 0

  claim 0 <= result <= left

  share = left / waiting
  unreserved = left - reserve * (waiting - 1)
  if F64(unreserved) >= most_states { max(unreserved, share) } else { share }
}

fn Findings.add_loops(edit self, rule_set: RuleSet, machine: Machine, found: Exploration) {
  for cycle in find_loops(found, edit @looping_rules) {
    record = machine.record(found.states.key_at(cycle.start))
    @loops.push(Loop { record, firings: names_of(cycle.firings, rule_set) })
  }
}

fn Findings.add_conflicts(
  edit self,
  rule_set: RuleSet,
  machine: Machine,
  found: Exploration,
  fates: Fates,
) {
  for fork in find_forks(found, fates, edit @disputes) {
    outcomes = fork.branches.map(branch => Outcome {
      firings: names_of(branch.firings, rule_set),
      record: machine.record(found.states.key_at(branch.outcome)),
      priorities: priorities_for(fork.state, branch, found, fates, rule_set.ranking)
        .map(pairs => priorities_of(pairs, rule_set)),
    })

    record = machine.record(found.states.key_at(fork.state))
    @conflicts.push(Conflict { rules: rule_set.names_of(fork.rules), record, outcomes })
  }
}

fn priorities_of(pairs: [(Int, Int)], rule_set: RuleSet) -> List<Priority> {
  pairs.map(((higher, lower)) => {
    Priority { higher: rule_set.rules[higher].name, lower: rule_set.rules[lower].name }
  })
}

fn names_of(firings: [Firing], rule_set: RuleSet) -> List<Text> {
  firings.map(firing => rule_set.rules[firing.rule].name)
}

fn summarize(rule_set: RuleSet, group: Group, found: Exploration, fates: Fates) -> report.Group {
  own = Set.of(group.own)
  report.Group {
    rules: rule_set.names_of(group.own),
    fed_by: rule_set.names_of(group.rules.filter(rule => not own.has(rule))),
    verdict: verdict_of(found, fates),
    is_finished: found.is_finished,
    steps: found.steps,
  }
}

fn verdict_of(found: Exploration, fates: Fates) -> Verdict {
  if fates.by_component.any(fate => fate.is_faulty()) { return :faulty }
  if found.is_finished { :order_independent } else { :undecided }
}
