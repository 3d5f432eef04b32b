// Completes examples with the rules outside their group that they have to wait for. It walks
// through the wider group first, and leaves what a walk can't complete to a second search.
part of examination

type Completion { walks: List<Walk>, search: Search, is_done: Bool = false }

fn Completion.new(leads: [Lead], group: Group, rule_set: RuleSet) -> Completion {
  wider = Machine(rule_set, with_interrupters(rule_set, group), leads.map(lead => lead.record))
  Completion { walks: walks_for(leads, group, wider, rule_set.ranking), search: Search(wider) }
}

// A walk round each loop, and one to each outcome of a conflict.
fn walks_for(leads: [Lead], group: Group, machine: Machine, ranking: Ranking) -> List<Walk> {
  quiet = machine.quiet_state()
  var walks = List<Walk>()
  for lead in leads {
    start = machine.state_of(lead.record, quiet)
    match lead.route {
      :round(rules) => walks.push(Walk.round(start, rules))
      :branches(branches) => {
        // They all take the same waits, or they'd seem to part over a rule that just one waits for.
        var waits = ranking.above_any(branches.flat_map(rules => rules))
        waits.remove_all(BitSet.of(group.rules))
        for rules in branches { walks.push(Walk.to_outcome(start, rules, waits)) }
      }
    }
  }

  walks
}

// Walks and searches further, adds what that completes, and returns the steps that it took.
fn Completion.resume(edit self, allowance: Int, edit findings: Findings, rule_set: RuleSet) -> Int {
  var left = allowance
  for edit walk in @walks { left -= walk.resume(@search.machine, rule_set.ranking, left) }

  starts = findings.add_walked(@walks, @search.machine, rule_set)
  if not starts.is_empty() {
    left -= @search.resume(rule_set.ranking, left, starts)
    (leads, drafts) = findings.add_from(@search, rule_set)
    if not leads.is_empty() { panic("no rule outside the wider group can interrupt it") }
    findings.add_drafts(drafts)
  }

  @is_done = starts.is_empty() or @search.found.is_finished
  allowance - left
}
