// The work on one group: its own search, and the completing of the examples which that finds.
part of examination

// `leads` are the ones that no completion has taken up yet. Only the last completion can be
// unfinished. `known` is how many examples the report had at the end of the group's last turn.
type Inquiry {
  number: Size,
  group: Group,
  search: Search,
  leads: List<Lead> = [],
  drafts: List<Draft> = [],
  completions: List<Completion> = [],
  has_example: Bool = false,
  known: Int = 0,
  steps: Int = 0,
}
  // Each step of each search and walk is counted once.
  claim @steps == @search.found.steps + @completions.sum(each => each.work())

// None of its machines has more rules than this, so no record costs more than one step more.
spec fn Inquiry.is_within(self, rule_count: Int) -> Bool {
  @search.machine.rule_count() <= rule_count
    and every each in @completions { each.search.machine.rule_count() <= rule_count }
}

spec fn Inquiry.has_taken(self, steps: Int, earlier: Inquiry, rule_count: Int) -> Bool {
  @steps == earlier.steps + steps and if earlier.is_within(rule_count) { @is_within(rule_count) }
}

// What the unfinished completions are working to show, each with one of its group's own rules.
type Pursued = Map<Topic, Size>

fn Inquiry.new(number: Size, group: Group, rule_set: RuleSet) -> Inquiry {
  claim result.steps == 0 and result.is_within(rule_set.rules.size)

  Inquiry { number, group, search: Search(Machine(rule_set, group)) }
}

// Goes on with the group's own search, and returns the steps that it took.
fn Inquiry.explore(edit self, allowance: Int, edit findings: Findings, rule_set: RuleSet) -> Int {
  require allowance >= 0

  claim 0 <= result <= allowance and @has_taken(result, old self, rule_set.rules.size)
  claim result == steps_taken()
  claim @search.found.is_finished or allowance - result <= @search.machine.rule_count()

  taken = @search.resume(rule_set.ranking, allowance)
  @steps += taken
  if taken > 0 { @gather(edit findings, rule_set) }
  taken
}

fn Inquiry.gather(edit self, edit findings: Findings, rule_set: RuleSet) {
  before = findings.count()
  (leads, drafts) = findings.add_from(@search, rule_set)
  @leads = leads + drafts.filter(draft => not draft.is_complete()).map(draft => draft.lead)

  // A draft may have turned into a lead, and is still worth showing if that isn't completed.
  @drafts = if leads.is_empty() { drafts } else { drafts + @drafts }
  @take_credit(before, findings)
}

// Works on the examples that aren't complete, and returns the steps that it took.
fn Inquiry.complete(
  edit self,
  allowance: Int,
  edit pursued: Pursued,
  edit findings: Findings,
  rule_set: RuleSet,
) -> Int {
  require allowance >= 0

  claim 0 <= result <= allowance and @has_taken(result, old self, rule_set.rules.size)
  claim result == steps_taken()
  claim identical(@search, old @search)
  claim if not (old self).has_incomplete_example() { not @has_incomplete_example() }
  claim pursued.size == old pursued.size or @has_incomplete_example()

  // An example is only left incomplete if a feeder is at work on it, or the allowance is spent.
  claim if (old self).is_within(rule_set.rules.size) and @has_incomplete_example() {
    old pursued.size > 0 or allowance - result <= max(rule_set.rules.size, 1)
  }

  if findings.count() > @known { @catch_up(edit findings, rule_set) }
  if not @leads.is_empty() and not @can_leave_to_feeders(pursued) {
    @completions.push(Completion(replace(edit @leads, []), @group, rule_set))
  }

  edit completion = @completions.last() else return 0
  if completion.is_done { return 0 }

  before = findings.count()
  taken = completion.resume(allowance, edit findings, rule_set)
  if not completion.is_done {
    for topic in completion.leads.flat_map(lead => lead.topics) { pursued[topic] = @group.own[0] }
  }

  @steps += taken
  @take_credit(before, findings)
  taken
}

// Each group that a fault feeds finds it too. They leave it to the feeder, or hundreds of them
// could split the budget so that none completes it.
fn Inquiry.can_leave_to_feeders(self, pursued: Pursued) -> Bool {
  not pursued.is_empty() and @leads.all(lead => {
    lead.topics.all(topic => pursued.get(topic) is some(rule) and @group.rules.has(rule))
  })
}

// Drops the leads to examples that other groups have shown since this one's last turn.
fn Inquiry.catch_up(edit self, edit findings: Findings, rule_set: RuleSet) {
  if not @leads.is_empty() { @gather(edit findings, rule_set) }
  if edit @completions.last() is some(completion)
      and completion.leads.all(lead => findings.shows_all_of(lead)) {
    completion.is_done = true
  }

  @known = findings.count()
}

// The examples that were added since there were `before` of them are this group's.
fn Inquiry.take_credit(edit self, before: Int, findings: Findings) {
  @known = findings.count()
  if @known > before { @has_example = true }
}

fn Inquiry.has_incomplete_example(self) -> Bool {
  not @leads.is_empty() or @completions.last()?.is_done == false
}

fn Inquiry.is_finished(self) -> Bool { @search.found.is_finished and not @has_incomplete_example() }

fn Inquiry.is_out_of_steps(self, left: Int) -> Bool {
  @has_incomplete_example() or (not @search.found.is_finished and @search.found.next_cost > left)
}

// Once there will be no more steps, a draft is better than no example.
fn Inquiry.show_drafts(self, edit findings: Findings) {
  if @is_finished() { return }

  findings.add_drafts(@drafts)
  if @completions.last() is some(completion) and not completion.is_done {
    findings.add_drafts(completion.drafts)
  }
}

// A group is only called faulty if the report has an example to show for it.
fn Inquiry.verdict(self, findings: Findings) -> GroupVerdict {
  if not @has_incomplete_example() { return @search.verdict() }

  is_shown = @has_example
    or not @drafts.is_empty()
    or @leads.any(lead => findings.shows_some_of(lead))
    or @completions.any(
      each => each.search.is_faulty() or each.leads.any(lead => findings.shows_some_of(lead))
    )
  if is_shown { :faulty } else { :undecided }
}

fn Inquiry.summary(self, findings: Findings, rule_set: RuleSet) -> report.Group {
  claim result.steps == @steps and result.is_finished == @is_finished()
  claim if result.verdict == :order_independent { result.is_finished }

  own = Set.of(@group.own)
  report.Group {
    rules: rule_set.names_of(@group.own),
    fed_by: rule_set.names_of(@group.rules.filter(rule => not own.has(rule))),
    verdict: @verdict(findings),
    is_finished: @is_finished(),
    steps: @steps,
  }
}
