// The work on one group: its own search, and the completing of the examples which that finds.
part of examination

// `may_wait` says whether a rule outside the group can come between two of its firings. `leads` are
// the ones that no completion has taken up yet. Only the last completion can be unfinished. `known`
// is how many examples the report had when the leads were last brought up to date.
type Inquiry {
  number: Size,
  group: Group,
  search: Search,
  may_wait: Bool,
  leads: List<Lead> = [],
  drafts: List<Draft> = [],
  completions: List<Completion> = [],
  has_example: Bool = false,
  known: Int = 0,
  steps: Int = 0,
}
  // Each step of each search and walk is counted once.
  claim @steps == @search.found.steps + @completions.sum(each => each.work())

// None of its machines has more rules than this, so no record costs more than one step more.
spec fn Inquiry.is_within(self, rule_count: Int) -> Bool {
  @search.machine.rule_count() <= rule_count
    and every each in @completions { each.search.machine.rule_count() <= rule_count }
}

spec fn Inquiry.has_taken(self, steps: Int, earlier: Inquiry, rule_count: Int) -> Bool {
  @steps == earlier.steps + steps and if earlier.is_within(rule_count) { @is_within(rule_count) }
}

fn Inquiry.new(number: Size, group: Group, rule_set: RuleSet) -> Inquiry {
  claim result.steps == 0 and result.is_within(rule_set.rules.size)

  may_wait = not Set.of(group.rules).has_all(rule_set.interrupters(group.rules, group.rules))
  Inquiry { number, group, search: Search(Machine(rule_set, group)), may_wait }
}

// Explores and completes examples, and returns the steps that it took. An incomplete example has
// as many steps as the group's own search, so neither has to wait for the other to finish.
fn Inquiry.take_turn(edit self, allowance: Int, edit findings: Findings) -> Int {
  require allowance >= 0

  claim 0 <= result <= allowance and @has_taken(result, old self, findings.rule_set.rules.size)
  claim result == steps_taken()
  claim @search.found.is_finished or allowance - result <= @search.machine.rule_count()

  var left = allowance
  loop {
    invariant 0 <= left <= allowance and allowance - left == steps_taken()

    before = left
    explored = @search.found.steps
    owed = if @search.found.is_finished { left } else { explored - (@steps - explored) }
    left -= @complete(owed.clamp(0, left), edit findings)

    stage = if @may_wait { min(@search.rest_of_stage(), left) } else { left }
    left -= @explore(stage, edit findings)
    if left == before and not @search.can_go_on(left) { return allowance - left }
  }
}

// Goes on with the group's own search, and returns the steps that it took.
fn Inquiry.explore(edit self, allowance: Int, edit findings: Findings) -> Int {
  require allowance >= 0

  claim 0 <= result <= allowance and @has_taken(result, old self, findings.rule_set.rules.size)
  claim result == steps_taken()
  claim @search.found.is_finished or allowance - result <= @search.machine.rule_count()

  taken = @search.resume(findings.rule_set.ranking, allowance)
  @steps += taken
  if @search.found.is_finished or (@may_wait and @search.has_ended_stage()) {
    @gather_latest(edit findings)
  }

  taken
}

fn Inquiry.gather_latest(edit self, edit findings: Findings) {
  if not @search.is_assessed() { @gather(edit findings) }
}

// A loop that an earlier stage found mustn't hide others that share its rules, so only the feeders'
// loops are ignored.
fn Inquiry.gather(edit self, edit findings: Findings) {
  before = findings.count()
  @search.assess()
  (leads, drafts) = findings.add_from(@search, findings.looping_among(@group.feeders()))
  @leads = leads + drafts.filter(draft => not draft.is_complete()).map(draft => draft.lead)

  // Each stage finds the earlier ones' leads again.
  var taken_up = Pursued()
  @add_topics(edit taken_up)
  @leads.retain(lead => not lead.topics.all(topic => taken_up.has(topic)))

  // A draft may have turned into a lead, and is still worth showing if that isn't completed.
  @drafts = if leads.is_empty() { drafts } else { drafts + @drafts }
  @known = findings.count()
  @take_credit(before, findings)
}

// Works on the examples that aren't complete, and returns the steps that it took.
fn Inquiry.complete(edit self, allowance: Int, edit findings: Findings) -> Int {
  require allowance >= 0

  claim 0 <= result <= allowance and @has_taken(result, old self, findings.rule_set.rules.size)
  claim result == steps_taken()
  claim identical(@search.found, old @search.found)
    and identical(@search.machine, old @search.machine)

  // New leads don't wait while the last ones' drafts are improved.
  if not @leads.is_empty() { @accept_drafts(edit findings) }
  @catch_up(edit findings)
  if not @leads.is_empty()
      and not @is_completing()
      and not @can_leave_to_feeders(findings.pursued) {
    @completions.push(Completion(replace(edit @leads, []), @group, findings.rule_set))
  }

  edit completion = @completions.last() else return 0
  if completion.is_done { return 0 }

  before = findings.count()
  taken = completion.resume(allowance, edit findings)
  @steps += taken
  @take_credit(before, findings)
  @add_topics(edit findings.pursued)
  taken
}

fn Inquiry.accept_drafts(edit self, edit findings: Findings) {
  before = findings.count()
  if edit @completions.last() is some(last) and not last.is_done {
    last.accept_drafts(edit findings)
  }

  @take_credit(before, findings)
}

// Adds what it's working to show.
fn Inquiry.add_topics(self, edit pursued: Pursued) {
  if @completions.last() is some(completion) and not completion.is_done {
    for topic in completion.leads.flat_map(lead => lead.topics) { pursued[topic] = @group.own[0] }
  }
}

// Each group that a fault feeds finds it too. They leave it to the feeder, or hundreds of them
// could split the budget so that none completes it.
fn Inquiry.can_leave_to_feeders(self, pursued: Pursued) -> Bool {
  not pursued.is_empty() and @leads.all(lead => {
    lead.topics.all(topic => pursued.get(topic) is some(rule) and @group.rules.has(rule))
  })
}

// Drops the leads to examples that have been shown since they were found.
fn Inquiry.catch_up(edit self, edit findings: Findings) {
  if findings.count() == @known { return }

  if not @leads.is_empty() { @gather(edit findings) }
  if edit @completions.last() is some(completion)
      and completion.leads.all(lead => findings.shows_all_of(lead)) {
    completion.is_done = true
  }

  @known = findings.count()
}

// The examples that were added since there were `before` of them are this group's.
fn Inquiry.take_credit(edit self, before: Int, findings: Findings) {
  if findings.count() > before { @has_example = true }
}

// Whether its own search could finish in that many steps, going by how many starts it has.
fn Inquiry.has_chance_within(self, steps: Int) -> Bool {
  @search.machine.classes.most_starts() <= F64(steps)
}

fn Inquiry.is_completing(self) -> Bool { @completions.last()?.is_done == false }

fn Inquiry.has_incomplete_example(self) -> Bool { not @leads.is_empty() or @is_completing() }

// Whether it could show all that it has met, and is just improving on that.
fn Inquiry.has_drafts_for_all(self, findings: Findings) -> Bool {
  @leads.is_empty() and @completions.last()?.has_drafts_for_all(findings) == true
}

fn Inquiry.is_finished(self) -> Bool { @search.found.is_finished and not @has_incomplete_example() }

// Shows what it can once there will be no more steps, when a draft is better than no example.
fn Inquiry.wind_up(edit self, edit findings: Findings) {
  claim @steps == old @steps and if (old self).is_finished() { @is_finished() }

  if @is_finished() { return }

  before = findings.count()
  if edit @completions.last() is some(completion) and not completion.is_done {
    if not completion.search.is_assessed() { completion.gather(edit findings) }
    completion.accept_drafts(edit findings)
  }

  @take_credit(before, findings)
  @gather_latest(edit findings)
  @catch_up(edit findings)
  @add_topics(edit findings.pursued)

  findings.add_drafts(@drafts)
  if @completions.last() is some(completion) and not completion.is_done {
    findings.add_drafts(completion.drafts)
  }
}

// A group is only called faulty if the report has an example to show for it.
fn Inquiry.verdict(self, findings: Findings) -> GroupVerdict {
  if not @has_incomplete_example() { return @search.verdict() }

  is_shown = @has_example
    or not @drafts.is_empty()
    or @leads.any(lead => findings.shows_some_of(lead))
    or @completions.any(
      each => each.search.is_faulty() or each.leads.any(lead => findings.shows_some_of(lead))
    )
  if is_shown { :faulty } else { :undecided }
}

fn Inquiry.summary(self, findings: Findings) -> report.Group {
  claim result.steps == @steps and result.is_finished == @is_finished()
  claim if result.verdict == :order_independent { result.is_finished }

  report.Group {
    rules: findings.rule_set.names_of(@group.own),
    fed_by: findings.rule_set.names_of(@group.feeders()),
    verdict: @verdict(findings),
    is_finished: @is_finished(),
    steps: @steps,
  }
}
