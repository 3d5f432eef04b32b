// Completes examples with the rules outside their group that they have to wait for. It walks
// through the wider group first, and leaves what a walk can't complete to a second search.
part of examination

// `blamed_before` has the rules that were in a reported loop when its search began.
type Completion {
  leads: List<Lead>,
  walks: List<Walk>,
  search: Search,
  blamed_before: Set<RuleId> = Set(),
  drafts: List<Draft> = [],
  has_followed_walks: Bool = false,
  is_done: Bool = false,
}

spec fn Completion.work(self) -> Int { @walks.sum(walk => walk.steps) + @search.found.steps }

fn Completion.new(take leads: List<Lead>, group: RuleGroup, rule_set: RuleSet) -> Completion {
  claim result.work() == 0 and result.search.machine.rule_count() <= rule_set.rules.size

  wider = Machine(rule_set, with_interrupters(rule_set, group), leads.map(lead => lead.record))
  walks = walks_for(leads, group, wider, rule_set.ranking)
  Completion { leads, walks, search: Search(wider) }
}

// A walk around each loop, and one to each outcome of a conflict. The machine's examples are the
// leads' records.
fn walks_for(leads: [Lead], group: RuleGroup, machine: Machine, ranking: Ranking) -> List<Walk> {
  claim every walk in result { walk.steps == 0 }

  var walks = List<Walk>()
  for at, lead in leads {
    start = machine.examples[at]
    match lead.route {
      :cycle(rules) => walks.push(Walk.around_loop(start, rules))
      :branches(branches) => {
        // They all take the same waits, or they'd seem to part over a rule that just one waits for.
        var waits = ranking.above_any(branches.flat_map(rules => rules))
        waits.remove_all(bits_of(group.rules))
        for rules in branches { walks.push(Walk.to_outcome(start, rules, waits)) }
      }
    }
  }

  walks
}

// Walks and searches further, adds what that completes, and returns the steps that it took.
fn Completion.resume(edit self, allowance: Int, edit findings: Findings) -> Int {
  require allowance >= 0

  claim 0 <= result <= allowance and @work() == (old self).work() + result
  claim result == steps_taken()
  claim @is_done or allowance - result <= max(@search.machine.rule_count(), 1)
  claim @search.machine.rule_count() == old @search.machine.rule_count()

  var left = allowance
  for at in 0..@walks.size {
    invariant left < 2 or every earlier in 0..at { @walks[earlier].is_over() }

    edit walk = @walks[at]
    if walk.is_over() { continue }
    left -= walk.resume(@search.machine, findings.rule_set.ranking, left)
    if walk.status is :came_back(lap) {
      findings.add_loop(@search.machine.record(walk.states[lap]), walk.fired[lap..])
    }
  }

  // A conflict always needs a search, to find its priorities, but a walk shows the way to its
  // outcomes.
  if @walks.all(walk => walk.is_over()) {
    starts = @starts()
    if starts.is_empty() {
      @is_done = true
    } else {
      left -= @search_from(starts, left, edit findings)
    }
  }

  allowance - left
}

fn Completion.search_from(
  edit self,
  starts: [State],
  allowance: Int,
  edit findings: Findings,
) -> Int {
  require allowance >= 0

  claim 0 <= result <= allowance and @work() == (old self).work() + result
  claim result == steps_taken()
  claim @is_done or allowance - result <= @search.machine.rule_count()
  claim @search.machine.rule_count() == old @search.machine.rule_count()

  if @search.found.is_finished { @is_done = true }
  if @search.found.steps == 0 {
    @blamed_before = findings.looping_among(@search.machine.rule_numbers())
  }

  var left = allowance
  while not @is_done and left >= @search.found.next_cost {
    left -= @search.resume(findings.rule_set.ranking, min(@search.rest_of_stage(), left), starts)
    if @search.found.is_finished or @search.has_ended_stage() {
      @gather(edit findings)
      if @search.found.steps >= patience { @accept_drafts(edit findings) }
    }
  }

  allowance - left
}

// The steps that a second search has to improve on its drafts. It may never finish, but one that
// covers all that follows from a conflict can do with fewer priorities.
const patience = 10_000

fn Completion.starts(self) -> List<State> { @walks.flat_map(walk => walk.states_to_search()) }

fn Completion.gather(edit self, edit findings: Findings) {
  @search.assess()
  Harvest { leads, drafts, .. } = findings.add_from(@search, @blamed_before)
  if not leads.is_empty() { panic("no rule outside the wider group can interrupt it") }

  @drafts = drafts
  @has_followed_walks = @starts().all(start => @search.found.has_visited(start))
  @is_done = @search.found.is_finished or @leads.all(lead => findings.shows_all_of(lead))
}

// Until it has followed every walk, a conflict may lack some of its outcomes. After that, one
// that's complete needn't wait for the search to finish.
fn Completion.accept_drafts(edit self, edit findings: Findings) {
  if not @has_followed_walks { return }

  findings.add_drafts(@drafts.filter(draft => draft.is_complete()))
  if @leads.all(lead => findings.shows_some_of(lead)) { @is_done = true }
}

// Shows what it can once there will be no more steps.
fn Completion.wind_up(edit self, edit findings: Findings) {
  if not @search.is_assessed() { @gather(edit findings) }
  @accept_drafts(edit findings)
}

// Whether it met a fault that the report shows, either in its own search or as one of its leads.
fn Completion.has_fault_shown(self, findings: Findings) -> Bool {
  @search.is_faulty() or @leads.any(lead => findings.shows_some_of(lead))
}

// Whether accepting its drafts would leave it nothing to do.
fn Completion.has_drafts_for_all(self, findings: Findings) -> Bool {
  drafted =
    Set.of(@drafts.filter(draft => draft.is_complete()).flat_map(draft => draft.lead.topics))
  @has_followed_walks
    and @leads.all(lead => lead.topics.any(topic => drafted.has(topic) or findings.shows(topic)))
}
