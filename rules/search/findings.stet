// Puts the faults that a search found in the caller's terms, with the rules that they wait for.
part of examination

// What has been found in a rule set so far, which all of the groups' inquiries share.
//
// A rule is in the group of each rule that it feeds, so the same fault turns up many times.
// `looping_rules` and `disputes` say which have been shown, and `pursued` says which are being
// completed in this round of turns.
type Findings {
  rule_set: read RuleSet,
  loops: List<Loop> = [],
  conflicts: List<Conflict> = [],
  looping_rules: LoopingRules = LoopingRules(),
  disputes: Disputes = Disputes(),
  pursued: Pursued = Pursued(),
}

// What the unfinished completions are working to show, each with one of its group's own rules.
type Pursued = Map<Topic, RuleId>

// An example that lacks the rules which it has to wait for, or some of its priorities.
type Lead { record: Record, route: Route, topics: List<Topic> }

// What an example shows: a rule that loops, or two that are in conflict.
type Topic = looping(RuleId) | disputed(Dispute)

// The firings of a loop, or those that lead to each outcome of a conflict.
type Route = cycle(List<RuleId>) | branches(List<List<RuleId>>)

// A conflict whose record leads beyond what has been explored. More steps could give it other
// outcomes, rules or priorities, so it's kept out of the report while its search may go on.
type Draft { conflict: Conflict, news: News, lead: Lead, may_loop: Bool }

fn Draft.is_complete(self) -> Bool {
  @may_loop or @conflict.outcomes.all(outcome => outcome.priorities is not none)
}

// What came of looking over a search: whether it added an example to the report, and the faults
// that can't be shown yet.
type Harvest { has_added: Bool = false, leads: List<Lead> = [], drafts: List<Draft> = [] }

// Examples are only ever added, so this changes whenever the report does.
fn Findings.version(self) -> Int { @loops.size + @conflicts.size }

fn Findings.shows(self, topic: Topic) -> Bool {
  match topic {
    :looping(rule) => @looping_rules.has(rule)
    :disputed(pair) => @disputes.has(pair)
  }
}

fn Findings.looping_among(self, rules: [RuleId]) -> Set<RuleId> {
  Set.of(rules.filter(rule => @looping_rules.has(rule)))
}

fn Findings.shows_all_of(self, lead: Lead) -> Bool { lead.topics.all(topic => @shows(topic)) }

fn Findings.shows_some_of(self, lead: Lead) -> Bool { lead.topics.any(topic => @shows(topic)) }

// Adds each of the search's new examples that can be replayed as it is on a record that has every
// field, unless it's a draft. It doesn't look for loops that need one of the `ignored` rules.
fn Findings.add_from(edit self, search: Search, ignored: Set<RuleId>) -> Harvest {
  var harvest = Harvest {}
  for cycle in find_loops(search.found, ignored) {
    (record, rules) = (search.record(cycle.start), rules_of(cycle.firings))
    if not @looping_rules.admits(rules) { continue }
    if is_uninterrupted(@rule_set, record, @rule_set.names_of(rules)) {
      @add_loop(record, rules)
      harvest.has_added = true
    } else {
      topics = rules.map(rule => Topic.looping(rule))
      harvest.leads.push(Lead { record, route: :cycle(rules), topics })
    }
  }

  for fork in find_forks(search.found, search.fates, @disputes) {
    (example, fate) = (conflict_of(fork, search, @rule_set), search.fates.of(fork.state))
    if example.outcomes.any(each => not is_uninterrupted(@rule_set, example.record, each.firings)) {
      harvest.leads.push(lead_to(fork, search))
    } else if fate.may_leave_explored {
      (lead, may_loop) = (lead_to(fork, search), fate.may_loop)
      harvest.drafts.push(Draft { conflict: example, news: fork.news, lead, may_loop })
    } else {
      @add_conflict(example, fork.news)
      harvest.has_added = true
    }
  }

  harvest
}

fn Findings.add_drafts(edit self, drafts: [Draft]) {
  for draft in drafts { @add_conflict(draft.conflict, draft.news) }
}

// Adds the conflict, unless earlier ones have set the same rules against each other.
fn Findings.add_conflict(edit self, take conflict: Conflict, news: News) {
  if news.pairs.all(pair => @disputes.has(pair)) { return }
  @disputes.add(news)
  @conflicts.push(conflict)
}

fn Findings.add_loop(edit self, take record: Record, rules: [RuleId]) {
  if not @looping_rules.admit(rules) { return }
  @loops.push(Loop { record, firings: @rule_set.names_of(rules) })
}

fn lead_to(fork: Fork, search: Search) -> Lead {
  Lead {
    record: search.record(fork.state),
    route: :branches(fork.branches.map(branch => rules_of(branch.firings))),
    topics: fork.news.pairs.map(pair => Topic.disputed(pair)),
  }
}

fn conflict_of(fork: Fork, search: Search, rule_set: RuleSet) -> Conflict {
  // Each outcome gets all of the priorities that were found to force it, the right way round.
  claim result.outcomes.size == fork.branches.size and every at, branch in fork.branches {
    match priorities_for(fork.state, branch, search.found, search.fates, rule_set.ranking) {
      some(pairs) =>
        result.outcomes[at].priorities is some(named) and are_named(named, pairs, rule_set)
      none => result.outcomes[at].priorities is none
    }
  }

  outcomes = fork.branches.map(branch => Outcome {
    firings: rule_set.names_of(rules_of(branch.firings)),
    record: search.record(branch.outcome),
    priorities: priorities_for(fork.state, branch, search.found, search.fates, rule_set.ranking)
      .map(pairs => pairs.map(pair => rule_set.priority_of(pair))),
  })

  Conflict { rules: rule_set.names_of(fork.rules), record: search.record(fork.state), outcomes }
}

spec fn are_named(priorities: [Priority], pairs: [Precedence], rule_set: RuleSet) -> Bool {
  priorities.size == pairs.size and every at, pair in pairs {
    rule_set.rules.get(pair.higher)?.name == priorities[at].higher
      and rule_set.rules.get(pair.lower)?.name == priorities[at].lower
  }
}
