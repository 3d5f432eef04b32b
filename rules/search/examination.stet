// Shares the budget among the groups, explores each, and puts what was found in the caller's terms.
import ../records { Record }
import ../report { Conflict, Loop, Outcome, Report, Verdict }
import ../reproduction { is_uninterrupted }
import ../rule_set { Priority, RuleSet }
import ./classes { classes_of }
import ./conflicts { Disputes, Fork, find_forks }
import ./exploration { Exploration, Firing, StateId, explore }
import ./fates { Fates, lists_every_state, no_fault_is_missed }
import ./groups { Group, groups_of, with_interrupters }
import ./loops { Cycle, find_loops }
import ./machine { Machine }
import ./settlement { priorities_for }

// One group's exploration, and what can become of each of its states.
type Search { machine: Machine, found: Exploration, fates: Fates }
  claim if @found.is_finished { @found.is_complete() and @found.has_every_start(@machine) }
  claim if lists_every_state(@fates.components) { @fates.are_right(@found) }

// The examples for the report. A rule is in the group of each rule that it feeds, so the same fault
// turns up many times, and the last two fields say which have been shown.
type Findings {
  loops: List<Loop> = [],
  conflicts: List<Conflict> = [],
  looping_rules: Set<u32> = Set(),
  disputes: Disputes = Disputes(),
}

pub fn examine(rule_set: RuleSet, budget: Int) -> Report {
  require budget >= 0

  claim result.groups.sum(group => group.steps) <= budget
  claim every group in result.groups {
    if group.verdict == :order_independent { group.is_finished }
  }

  groups = groups_of(rule_set)
  sizes = groups.map(group => classes_of(rule_set, group).most_states())

  // The smallest go first. That puts a group after those that feed it, so that a fault is reported
  // with the fewest fields.
  order = List
    .filled_by(groups.size, number => Size(number))
    .sorted_by(number => (sizes[number], groups[number].rules.size))

  var summaries = List<(Size, report.Group)>(), left = budget, findings = Findings {}
  for done, number in order {
    invariant left >= 0 and left + summaries.sum(each => each.1.steps) == budget
    invariant every each in summaries {
      if each.1.verdict == :order_independent { each.1.is_finished }
    }

    (group, waiting, reserve) = (groups[number], groups.size - done, budget / 2 / groups.size)
    var search = Search(rule_set, group, allowance(left, waiting, reserve, sizes[number]))
    var steps = search.found.steps

    // An example that a rule outside the group would interrupt is looked for again, with that rule.
    known = findings.count()
    examples = findings.add_from(search, rule_set)
    if not examples.is_empty() {
      wider = with_interrupters(rule_set, group)
      search = Search(rule_set, wider, second_allowance(left - steps, waiting, reserve), examples)
      steps += search.found.steps
      if not findings.add_from(search, rule_set).is_empty() { panic("nothing interrupts `wider`") }
    }

    left -= steps
    summaries.push((number, summarize(rule_set, group, search, findings.count() > known, steps)))
  }

  Findings { loops, conflicts, .. } = take findings
  Report { groups: summaries.sorted_by(each => each.0).map(each => each.1), loops, conflicts }
}

// How many of the steps that are left the next of the `waiting` groups may take. If it has a chance
// of finishing, that's all but a reserve for each later group, and otherwise an equal share. So a
// group that's too large can't starve the others.
fn allowance(left: Int, waiting: Int, reserve: Int, most_states: F64) -> Int {
  require left >= 0, waiting >= 1, reserve >= 0

  claim 0 <= result <= left

  share = left / waiting
  unreserved = left - reserve * (waiting - 1)
  if F64(unreserved) >= most_states { max(unreserved, share) } else { share }
}

// The same for a group's second search. That only has examples to find, so it gets an equal share
// at most, and none of the later groups' reserve.
fn second_allowance(left: Int, waiting: Int, reserve: Int) -> Int {
  require left >= 0, waiting >= 1, reserve >= 0

  claim 0 <= result <= left

  (left - reserve * (waiting - 1)).clamp(0, left / waiting)
}

fn Search.new(rule_set: RuleSet, group: Group, budget: Int, examples: [Record] = []) -> Search {
  require budget >= 0

  machine = Machine(rule_set, group, examples)
  found = explore(machine, rule_set.ranking, budget, examples)
  Search { machine, fates: Fates(found), found }
}

fn Search.is_faulty(self) -> Bool { @fates.by_component.any(fate => fate.is_faulty()) }

fn Search.record(self, state: StateId) -> Record { @machine.record(@found.states.key_at(state)) }

fn Search.loop_of(self, cycle: Cycle, rule_set: RuleSet) -> Loop {
  Loop { record: @record(cycle.start), firings: names_of(cycle.firings, rule_set) }
}

fn Search.conflict_of(self, fork: Fork, rule_set: RuleSet) -> Conflict {
  outcomes = fork.branches.map(branch => Outcome {
    firings: names_of(branch.firings, rule_set),
    record: @record(branch.outcome),
    priorities: priorities_for(fork.state, branch, @found, @fates, rule_set.ranking)
      .map(pairs => priorities_of(pairs, rule_set)),
  })

  Conflict { rules: rule_set.names_of(fork.rules), record: @record(fork.state), outcomes }
}

fn Findings.count(self) -> Int { @loops.size + @conflicts.size }

// Adds each of the search's new examples that can be replayed as it is on a record that has every
// field. It returns the records of the others.
fn Findings.add_from(edit self, search: Search, rule_set: RuleSet) -> List<Record> {
  var interrupted = List<Record>()
  for cycle in find_loops(search.found, @looping_rules) {
    example = search.loop_of(cycle, rule_set)
    if is_uninterrupted(rule_set, example.record, example.firings) {
      for firing in cycle.firings { @looping_rules.add(firing.rule) }
      @loops.push(example)
    } else {
      interrupted.push(example.record)
    }
  }

  for fork in find_forks(search.found, search.fates, @disputes) {
    example = search.conflict_of(fork, rule_set)
    if example.outcomes.all(each => is_uninterrupted(rule_set, example.record, each.firings)) {
      @disputes.add(fork.news)
      @conflicts.push(example)
    } else {
      interrupted.push(example.record)
    }
  }

  interrupted
}

fn priorities_of(pairs: [(Int, Int)], rule_set: RuleSet) -> List<Priority> {
  pairs.map(((higher, lower)) => {
    Priority { higher: rule_set.rules[higher].name, lower: rule_set.rules[lower].name }
  })
}

fn names_of(firings: [Firing], rule_set: RuleSet) -> List<Text> {
  firings.map(firing => rule_set.rules[firing.rule].name)
}

fn summarize(
  rule_set: RuleSet,
  group: Group,
  search: Search,
  has_example: Bool,
  steps: Int,
) -> report.Group {
  own = Set.of(group.own)
  report.Group {
    rules: rule_set.names_of(group.own),
    fed_by: rule_set.names_of(group.rules.filter(rule => not own.has(rule))),
    verdict: if has_example { :faulty } else { search.verdict() },
    is_finished: search.found.is_finished,
    steps,
  }
}

fn Search.verdict(self) -> Verdict {
  // Every start was visited and every firing followed, and none led to a loop or to two outcomes.
  claim if result == :order_independent {
    @found.has_every_start(@machine)
      and @found.is_complete()
      and if lists_every_state(@fates.components) {
        @found.has_no_loop() and @found.has_no_conflict()
      }
  }

  if @is_faulty() { return :faulty }
  proof if lists_every_state(@fates.components) { no_fault_is_missed(@fates, @found) }
  if @found.is_finished { :order_independent } else { :undecided }
}
