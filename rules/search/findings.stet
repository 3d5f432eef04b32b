// Puts the faults that a search found in the caller's terms, with the rules that they wait for.
part of examination

// The examples for the report. A rule is in the group of each rule that it feeds, so the same fault
// turns up many times, and the last two fields say which have been shown.
type Findings {
  loops: List<Loop> = [],
  conflicts: List<Conflict> = [],
  looping_rules: Set<u32> = Set(),
  disputes: Disputes = Disputes(),
}

// An example that lacks the rules which it has to wait for.
type Lead { record: Record, route: Route }

// The firings of a loop, or those that lead to each outcome of a conflict.
type Route = round(List<Size>) | branches(List<List<Size>>)

// A conflict whose record leads beyond what has been explored. More steps could give it other
// outcomes, rules or priorities, so it's kept out of the report while its search may go on.
type Draft { conflict: Conflict, news: News }

fn Findings.count(self) -> Int { @loops.size + @conflicts.size }

// Adds each of the search's new examples that can be replayed as it is on a record that has every
// field, unless it's a draft. Returns the leads to the others, and the drafts.
fn Findings.add_from(edit self, search: Search, rule_set: RuleSet) -> (List<Lead>, List<Draft>) {
  var leads = List<Lead>(), drafts = List<Draft>()
  for cycle in find_loops(search.found, @looping_rules) {
    (record, rules) = (search.record(cycle.start), rules_of(cycle.firings))
    if is_uninterrupted(rule_set, record, rule_set.names_of(rules)) {
      @add_loop(record, rules, rule_set)
    } else {
      leads.push(Lead { record, route: :round(rules) })
    }
  }

  for fork in find_forks(search.found, search.fates, @disputes) {
    example = search.conflict_of(fork, rule_set)
    if example.outcomes.any(each => not is_uninterrupted(rule_set, example.record, each.firings)) {
      branches = fork.branches.map(branch => rules_of(branch.firings))
      leads.push(Lead { record: example.record, route: :branches(branches) })
    } else if search.fates.of(fork.state).may_leave_explored {
      drafts.push(Draft { conflict: example, news: fork.news })
    } else {
      @add_conflict(example, fork.news)
    }
  }

  (leads, drafts)
}

fn Findings.add_drafts(edit self, drafts: [Draft]) {
  for draft in drafts { @add_conflict(draft.conflict, draft.news) }
}

// Adds the conflict, unless earlier ones have set the same rules against each other.
fn Findings.add_conflict(edit self, take conflict: Conflict, news: News) {
  if news.pairs.all(pair => @disputes.has(pair)) { return }
  @disputes.add(news)
  @conflicts.push(conflict)
}

// Adds the loops that the walks completed, and returns the states to search first for the rest. A
// conflict always needs a search, to find its priorities, but a walk shows the way to its outcomes.
fn Findings.add_walked(
  edit self,
  walks: [Walk],
  machine: Machine,
  rule_set: RuleSet,
) -> List<State> {
  for walk in walks {
    if walk.progress is :came_back(at) {
      @add_loop(machine.record(walk.states[at]), walk.fired[at..], rule_set)
    }
  }

  walks.flat_map(walk => walk.states_to_search())
}

// Adds the loop, unless each of its rules is in an earlier one.
fn Findings.add_loop(edit self, take record: Record, rules: [Size], rule_set: RuleSet) {
  if rules.all(rule => @looping_rules.has(u32(rule))) { return }
  for rule in rules { @looping_rules.add(u32(rule)) }
  @loops.push(Loop { record, firings: rule_set.names_of(rules) })
}

fn Search.conflict_of(self, fork: Fork, rule_set: RuleSet) -> Conflict {
  outcomes = fork.branches.map(branch => Outcome {
    firings: rule_set.names_of(rules_of(branch.firings)),
    record: @record(branch.outcome),
    priorities: priorities_for(fork.state, branch, @found, @fates, rule_set.ranking)
      .map(pairs => priorities_of(pairs, rule_set)),
  })

  Conflict { rules: rule_set.names_of(fork.rules), record: @record(fork.state), outcomes }
}

fn priorities_of(pairs: [(Int, Int)], rule_set: RuleSet) -> List<Priority> {
  pairs.map(((higher, lower)) => {
    Priority { higher: rule_set.rules[higher].name, lower: rule_set.rules[lower].name }
  })
}

fn rules_of(firings: [Firing]) -> List<Size> { firings.map(firing => Size(firing.rule)) }
