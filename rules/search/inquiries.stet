// The work on one group: its own search, and the completing of the examples which that finds.
part of examination

// A fault that has to wait for rules outside the group starts as one of its `leads`. A completion
// then takes up all of those, and shows them with their waits. There's one completion at a time.
type Inquiry {
  number: Size,
  group: RuleGroup,
  search: Search,
  may_wait: Bool,                      // An outside rule can come between two of its firings.
  leads: List<Lead> = [],              // Those that no completion has taken up yet.
  drafts: List<Draft> = [],            // They're shown at the end, if nothing better has been.
  completions: List<Completion> = [],  // Only the last can be under way.
  has_example: Bool = false,           // Its own search has given the report an example.
  caught_up_to: Int = 0,               // The version of the findings that its leads allow for.
  steps: Int = 0,
}
  // Each step of each search and walk is counted once.
  claim @steps == @search.found.steps + @completions.sum(each => each.work())

// None of its machines has more rules than this, so no record costs more than one step more.
spec fn Inquiry.is_within(self, rule_count: Int) -> Bool {
  @search.machine.rule_count() <= rule_count
    and every each in @completions { each.search.machine.rule_count() <= rule_count }
}

spec fn Inquiry.has_taken(self, steps: Int, earlier: Inquiry, rule_count: Int) -> Bool {
  @steps == earlier.steps + steps and if earlier.is_within(rule_count) { @is_within(rule_count) }
}

fn Inquiry.new(number: Size, group: RuleGroup, rule_set: RuleSet) -> Inquiry {
  claim result.steps == 0 and result.is_within(rule_set.rules.size)

  may_wait = not Set.of(group.rules).has_all(rule_set.interrupters(group.rules, group.rules))
  Inquiry { number, group, search: Search(Machine(rule_set, group)), may_wait }
}

fn Inquiry.completion_under_way(self) -> edit Completion? {
  edit last = try @completions.last()
  if last.is_done { none } else { last }
}

// Explores and completes examples, and returns the steps that it took. An incomplete example has
// as many steps as the group's own search, so neither has to wait for the other to finish.
fn Inquiry.take_turn(edit self, allowance: Int, edit findings: Findings) -> Int {
  require allowance >= 0

  claim 0 <= result <= allowance and @has_taken(result, old self, findings.rule_set.rules.size)
  claim result == steps_taken()
  claim @search.found.is_finished or allowance - result <= @search.machine.rule_count()

  var left = allowance
  loop {
    invariant 0 <= left <= allowance and allowance - left == steps_taken()

    before = left
    explored = @search.found.steps
    owed = if @search.found.is_finished { left } else { explored - (@steps - explored) }
    left -= @complete(owed.clamp(0, left), edit findings)

    stage = if @may_wait { min(@search.rest_of_stage(), left) } else { left }
    left -= @explore(stage, edit findings)
    if left == before and not @search.can_go_on(left) { return allowance - left }
  }
}

// Goes on with the group's own search, and returns the steps that it took.
fn Inquiry.explore(edit self, allowance: Int, edit findings: Findings) -> Int {
  require allowance >= 0

  claim 0 <= result <= allowance and @has_taken(result, old self, findings.rule_set.rules.size)
  claim result == steps_taken()
  claim @search.found.is_finished or allowance - result <= @search.machine.rule_count()

  taken = @search.resume(findings.rule_set.ranking, allowance)
  @steps += taken
  if @search.found.is_finished or (@may_wait and @search.has_ended_stage()) {
    @gather_latest(edit findings)
  }

  taken
}

fn Inquiry.gather_latest(edit self, edit findings: Findings) {
  if not @search.is_assessed() { @gather(edit findings) }
}

// A loop that an earlier stage found mustn't hide others that share its rules, so only the feeders'
// loops are ignored.
fn Inquiry.gather(edit self, edit findings: Findings) {
  @search.assess()
  ignored = findings.looping_among(@group.feeders())
  Harvest { has_added, leads, drafts } = findings.add_from(@search, ignored)
  if has_added { @has_example = true }
  @leads = leads + drafts.filter(draft => not draft.is_complete()).map(draft => draft.lead)

  // Each stage finds the earlier ones' leads again.
  var taken_up = Pursued()
  @add_topics(edit taken_up)
  @leads.retain(lead => not lead.topics.all(topic => taken_up.has(topic)))

  // A draft may have turned into a lead, and is still worth showing if that isn't completed.
  @drafts = if leads.is_empty() { drafts } else { drafts + @drafts }
  @caught_up_to = findings.version()
}

// Works on the examples that aren't complete, and returns the steps that it took.
fn Inquiry.complete(edit self, allowance: Int, edit findings: Findings) -> Int {
  require allowance >= 0

  claim 0 <= result <= allowance and @has_taken(result, old self, findings.rule_set.rules.size)
  claim result == steps_taken()
  claim identical(@search.found, old @search.found)
    and identical(@search.machine, old @search.machine)

  // New leads don't wait while the last ones' drafts are improved.
  if not @leads.is_empty() and edit @completion_under_way() is some(last) {
    last.accept_drafts(edit findings)
  }

  @catch_up(edit findings)
  if not @leads.is_empty()
      and not @is_completing()
      and not @can_leave_to_feeders(findings.pursued) {
    @completions.push(Completion(replace(edit @leads, []), @group, findings.rule_set))
  }

  edit completion = @completion_under_way() else return 0
  taken = completion.resume(allowance, edit findings)
  @steps += taken
  @add_topics(edit findings.pursued)
  taken
}

// Adds what it's working to show.
fn Inquiry.add_topics(self, edit pursued: Pursued) {
  completion = @completion_under_way() else return
  for topic in completion.leads.flat_map(lead => lead.topics) { pursued[topic] = @group.own[0] }
}

// Each group that a fault feeds finds it too. They leave it to the feeder, or hundreds of them
// could split the budget so that none completes it.
fn Inquiry.can_leave_to_feeders(self, pursued: Pursued) -> Bool {
  not pursued.is_empty() and @leads.all(lead => {
    lead.topics.all(topic => pursued.get(topic) is some(rule) and @group.rules.has(rule))
  })
}

// Drops the leads to examples that have been shown since they were found.
fn Inquiry.catch_up(edit self, edit findings: Findings) {
  if findings.version() == @caught_up_to { return }

  if not @leads.is_empty() { @gather(edit findings) }
  if edit @completion_under_way() is some(completion)
      and completion.leads.all(lead => findings.shows_all_of(lead)) {
    completion.is_done = true
  }

  @caught_up_to = findings.version()
}

// Whether its own search could finish in that many steps, going by how many starts it has.
fn Inquiry.has_chance_within(self, steps: Int) -> Bool {
  @search.machine.classes.most_starts() <= F64(steps)
}

fn Inquiry.is_completing(self) -> Bool { @completion_under_way() is not none }

fn Inquiry.has_incomplete_example(self) -> Bool { not @leads.is_empty() or @is_completing() }

// Whether it could show all that it has met, and is just improving on that.
fn Inquiry.has_drafts_for_all(self, findings: Findings) -> Bool {
  @leads.is_empty() and @completion_under_way()?.has_drafts_for_all(findings) == true
}

fn Inquiry.is_finished(self) -> Bool { @search.found.is_finished and not @has_incomplete_example() }

// Shows what it can once there will be no more steps, when a draft is better than no example.
fn Inquiry.wind_up(edit self, edit findings: Findings) {
  claim @steps == old @steps and if (old self).is_finished() { @is_finished() }

  if @is_finished() { return }

  if edit @completion_under_way() is some(completion) { completion.wind_up(edit findings) }
  @gather_latest(edit findings)
  @catch_up(edit findings)
  @add_topics(edit findings.pursued)

  findings.add_drafts(@drafts)
  if not @drafts.is_empty() { @has_example = true }
  if @completion_under_way() is some(completion) { findings.add_drafts(completion.drafts) }
}

// Whether the report shows a fault that it met. The example of a lead may come from any group.
fn Inquiry.has_fault_shown(self, findings: Findings) -> Bool {
  @has_example
    or @leads.any(lead => findings.shows_some_of(lead))
    or @completions.any(each => each.has_fault_shown(findings))
}

// A group is only called faulty if the report has an example to show for it.
fn Inquiry.soundness(self, findings: Findings) -> Soundness {
  if not @has_incomplete_example() { return @search.soundness() }
  if @has_fault_shown(findings) { :faulty } else { :undecided }
}

fn Inquiry.summary(self, findings: Findings) -> Summary {
  claim result.steps == @steps and result.is_finished == @is_finished()
  claim result.is_finished_if_sound()

  Summary {
    number: @number,
    rules: findings.rule_set.names_of(@group.own),
    fed_by: findings.rule_set.names_of(@group.feeders()),
    soundness: @soundness(findings),
    is_finished: @is_finished(),
    steps: @steps,
  }
}
