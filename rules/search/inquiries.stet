// The work on one group: its own search, and the completing of the examples which that finds.
part of examination

// `leads` are the ones that no completion has taken up yet.
type Inquiry {
  group: Group,
  search: Search,
  leads: List<Lead> = [],
  drafts: List<Draft> = [],
  completions: List<Completion> = [],
  has_example: Bool = false,
  steps: Int = 0,
}

fn Inquiry.new(group: Group, rule_set: RuleSet) -> Inquiry {
  Inquiry { group, search: Search(Machine(rule_set, group)) }
}

// Goes on with the group's own search, and returns the steps that it took.
fn Inquiry.explore(edit self, allowance: Int, edit findings: Findings, rule_set: RuleSet) -> Int {
  taken = @search.resume(rule_set.ranking, allowance)
  @steps += taken
  if taken > 0 { @gather(edit findings, rule_set) }
  taken
}

fn Inquiry.gather(edit self, edit findings: Findings, rule_set: RuleSet) {
  known = findings.count()
  (leads, drafts) = findings.add_from(@search, rule_set)

  // A draft may have turned into a lead, and is still worth showing if that isn't completed.
  @drafts = if leads.is_empty() { drafts } else { drafts + @drafts }
  @leads = leads
  if findings.count() > known { @has_example = true }
}

// Works on the examples that aren't complete, and returns the steps that it took.
fn Inquiry.complete(edit self, allowance: Int, edit findings: Findings, rule_set: RuleSet) -> Int {
  if @leads.is_empty() { return 0 }

  var completion = Completion(replace(edit @leads, []), @group, rule_set)
  known = findings.count()
  taken = completion.resume(allowance, edit findings, rule_set)
  if findings.count() > known { @has_example = true }
  @completions.push(completion)
  @steps += taken
  taken
}

fn Inquiry.has_incomplete_example(self) -> Bool { @completions.any(each => not each.is_done) }

fn Inquiry.is_finished(self) -> Bool { @search.found.is_finished and not @has_incomplete_example() }

fn Inquiry.is_out_of_steps(self, left: Int) -> Bool {
  @has_incomplete_example() or (not @search.found.is_finished and @search.found.next_cost > left)
}

// A group is only called faulty if the report has an example to show for it.
fn Inquiry.verdict(self) -> Verdict {
  is_shown =
    @has_example or not @drafts.is_empty() or @completions.any(each => each.search.is_faulty())
  if @has_incomplete_example() and not is_shown { :undecided } else { @search.verdict() }
}

fn Inquiry.summary(self, rule_set: RuleSet) -> report.Group {
  own = Set.of(@group.own)
  report.Group {
    rules: rule_set.names_of(@group.own),
    fed_by: rule_set.names_of(@group.rules.filter(rule => not own.has(rule))),
    verdict: @verdict(),
    is_finished: @is_finished(),
    steps: @steps,
  }
}
