// How `examine` shares its budget: the groups take turns, in rounds that each reach an eighth
// further than the last. budget.stet says why settling does it another way.
//
// No turn depends on the budget, which only says where they stop. So a larger budget does all that
// a smaller one did, and can't leave a sound group unfinished that the smaller one finished.
//
// A group that's sure to need more steps than the rounds have reached is asleep. Its reserve is
// held for it, and if it never wakes, it can be explored at the end and needn't be kept in memory.
part of examination

// `awake` has each group after those that feed it, and `asleep` has the others' numbers.
type Schedule { awake: List<Inquiry>, asleep: List<Size>, left: Int }

// The steps that are left, of which some are `held` for the groups that are asleep.
type Purse { left: Int, held: Int = 0, is_closed: Bool = false } where 0 <= held <= left

spec fn total_steps(inquiries: [Inquiry]) -> Int { inquiries.sum(each => each.steps) }

fn is_spent(left: Int, rule_set: RuleSet) -> Bool { left <= max(rule_set.rules.size, 1) }

fn next_horizon(horizon: Int) -> Int { horizon + horizon / 8 + 1 }

// Takes the rounds, and then gives what's left to the groups that never woke.
fn take_turns(groups: [RuleGroup], budget: Int, edit findings: Findings) -> List<Summary> {
  require budget >= 0

  spec steps = result.sum(each => each.steps)

  claim steps == steps_taken() and steps <= budget
  claim result.all(each => each.is_finished) or is_spent(budget - steps, findings.rule_set)
  claim result.all(each => each.is_finished_if_sound())
  claim if groups.is_empty() { result.is_empty() }

  Schedule { awake, asleep, left } = take_rounds(groups, budget, edit findings)
  findings.pursued = Pursued()
  var summaries = summaries_of(awake, edit findings)
  reserve = reserve_of(budget, groups.size)
  summaries.append(visit_sleepers(asleep, groups, left, reserve, edit findings))
  summaries
}

// Takes rounds until every group is finished, or the budget doesn't cover the next turn.
fn take_rounds(groups: [RuleGroup], budget: Int, edit findings: Findings) -> Schedule {
  require budget >= 0

  claim result.left >= 0 and result.left + total_steps(result.awake) == budget
  claim budget - result.left == steps_taken()
  claim if groups.is_empty() { result.awake.is_empty() and result.asleep.is_empty() }
  claim not result.asleep.is_empty()
    or result.awake.all(each => each.is_finished())
    or is_spent(result.left, findings.rule_set)

  sizes = groups.map(group => Extent(findings.rule_set, group))
  var awake = List<Inquiry>(), asleep = smallest_first(groups, sizes)
  var purse = Purse { left: budget }, horizon = 0
  while not purse.is_closed and not (asleep.is_empty() and awake.all(each => each.is_finished())) {
    invariant purse.left + total_steps(awake) == budget and budget - purse.left == steps_taken()

    // The reserve is a round ahead, so that each group has had its own wherever the budget ends.
    horizon = next_horizon(horizon)
    reserve = reserve_of(next_horizon(horizon), groups.size)
    if reserve * asleep.size > purse.left { break }

    purse.held = reserve * asleep.size
    findings.pursued = Pursued()
    top_up(edit awake, reserve, edit purse, edit findings)
    if purse.is_closed { break }

    // One that stays asleep can't finish with all that's held and the odd steps of a spent budget.
    reach = F64(horizon + findings.rule_set.rules.size)
    var woken = wake(edit asleep, reach, groups, sizes, findings.rule_set)
    purse.held = reserve * asleep.size
    top_up(edit woken, reserve, edit purse, edit findings)
    awake.append(woken)
    prove purse.left + total_steps(awake) == budget and budget - purse.left == steps_taken()

    // The rest of the round goes to examples first, and then to one exploration after another.
    floor = budget - horizon + purse.held
    complete_all(edit awake, floor, edit purse, edit findings)
    explore_smallest(edit awake, horizon, floor, edit purse, edit findings)
  }

  prove if asleep.is_empty() and purse.is_closed { is_spent(purse.left, findings.rule_set) }
  Schedule { awake, asleep, left: purse.left }
}

// Begins on the groups that may have no more states than `reach`.
fn wake(
  edit asleep: List<Size>,
  reach: F64,
  groups: [RuleGroup],
  sizes: [Extent],
  rule_set: RuleSet,
) -> List<Inquiry> {
  claim total_steps(result) == 0 and asleep.size <= old asleep.size
  claim if (old asleep).is_empty() { result.is_empty() }

  waking = asleep.filter(number => sizes[number].fewest_states <= reach)
  asleep.retain(number => sizes[number].fewest_states > reach)
  waking.map(number => Inquiry(number, groups[number], rule_set))
}

// Gives each group what it hasn't yet had of the reserve.
fn top_up(edit inquiries: [Inquiry], reserve: Int, edit purse: Purse, edit findings: Findings) {
  claim purse.follows(old purse, findings.rule_set) and old purse.left - purse.left == steps_taken()
  claim total_steps(inquiries) + purse.left == total_steps(old inquiries) + old purse.left

  for edit inquiry in inquiries {
    purse.pay_for(edit inquiry, reserve - inquiry.steps, edit findings)
  }
}

// Gives turns to the groups with an example that can't be shown yet, until `floor` steps are left.
// The turns double in length, so one that can't be completed doesn't starve the others.
fn complete_all(edit inquiries: [Inquiry], floor: Int, edit purse: Purse, edit findings: Findings) {
  claim purse.follows(old purse, findings.rule_set) and old purse.left - purse.left == steps_taken()
  claim total_steps(inquiries) + purse.left == total_steps(old inquiries) + old purse.left

  // A turn is long enough for any one record, which costs a step and one more for each rule.
  var turn = findings.rule_set.rules.size + 2
  loop {
    before = purse.left
    findings.pursued.clear()
    for edit inquiry in inquiries {
      if not inquiry.has_incomplete_example() { continue }

      // One that needs no steps still has a turn, to tell its followers what it's working on.
      wanted = if inquiry.has_drafts_for_all(findings) { 0 } else { min(turn, purse.left - floor) }
      purse.pay_for(edit inquiry, wanted, edit findings)
    }

    if purse.left == before { return }
    turn = min(turn * 2, purse.left - floor)
  }
}

// Goes on with each exploration that has a chance to finish by the horizon, until one doesn't or
// `floor` steps are left.
fn explore_smallest(
  edit inquiries: [Inquiry],
  horizon: Int,
  floor: Int,
  edit purse: Purse,
  edit findings: Findings,
) {
  claim purse.follows(old purse, findings.rule_set) and old purse.left - purse.left == steps_taken()
  claim total_steps(inquiries) + purse.left == total_steps(old inquiries) + old purse.left

  for edit inquiry in inquiries {
    if inquiry.search.found.is_finished or not inquiry.has_chance_within(horizon) { continue }

    purse.pay_for(edit inquiry, purse.left - floor, edit findings)
    if not inquiry.search.found.is_finished { return }
  }
}

spec fn Purse.is_in_order(self, rule_set: RuleSet) -> Bool {
  if @is_closed { is_spent(@left - @held, rule_set) }
}

spec fn Purse.follows(self, earlier: Purse, rule_set: RuleSet) -> Bool {
  @held == earlier.held and if earlier.is_in_order(rule_set) { @is_in_order(rule_set) }
}

// Gives a group a turn of at most `wanted` steps. If the budget may have cut it short, there are no
// more turns, since the odd steps could finish a group that a larger budget wouldn't get to. A turn
// that finishes a sound group wasn't cut short.
fn Purse.pay_for(edit self, edit inquiry: Inquiry, wanted: Int, edit findings: Findings) {
  claim @follows(old self, findings.rule_set) and old @left - @left == steps_taken()
  claim inquiry.steps + @left == old inquiry.steps + old @left

  if @is_closed or inquiry.is_finished() { return }

  free = @left - @held
  @left -= inquiry.take_turn(wanted.clamp(0, free), edit findings)
  if wanted > free and is_spent(@left - @held, findings.rule_set) {
    @is_closed = inquiry.search.soundness() != :sound
  }
}

// Every inquiry is wound up before any is summed up, since one may show another's lead.
fn summaries_of(take inquiries: List<Inquiry>, edit findings: Findings) -> List<Summary> {
  claim result.sum(each => each.steps) == total_steps(old inquiries)
  claim result.size == old inquiries.size
  claim result.all(each => each.is_finished_if_sound())
  claim if (old inquiries).all(each => each.is_finished()) { result.all(each => each.is_finished) }

  for at in 0..inquiries.size {
    invariant if (old inquiries).all(each => each.is_finished()) {
      inquiries.all(each => each.is_finished())
    }

    inquiries[at].wind_up(edit findings)
  }

  inquiries.map(inquiry => inquiry.summary(findings))
}

// Explores the groups that never woke one at a time, so that just one is in memory.
fn visit_sleepers(
  asleep: [Size],
  groups: [RuleGroup],
  allowance: Int,
  reserve: Int,
  edit findings: Findings,
) -> List<Summary> {
  require allowance >= 0, reserve >= 0

  spec steps = result.sum(each => each.steps)

  claim 0 <= steps <= allowance and steps == steps_taken() and result.size == asleep.size
  claim asleep.is_empty() or is_spent(allowance - steps, findings.rule_set)
  claim result.all(each => each.is_finished_if_sound())

  var summaries = List<Summary>(), left = allowance
  for done, number in asleep {
    invariant 0 <= left <= allowance and allowance - left == steps_taken()
    invariant left + summaries.sum(each => each.steps) == allowance

    inquiry = Inquiry(number, groups[number], findings.rule_set)
    summary = visit_sleeper(inquiry, left, asleep.size - done, reserve, edit findings)
    left -= summary.steps
    summaries.push(summary)
  }

  summaries
}

// Gives one turn to a group that never woke, and sums it up. The last of the
// `waiting` ones spends all that's left.
fn visit_sleeper(
  take inquiry: Inquiry,
  left: Int,
  waiting: Int,
  reserve: Int,
  edit findings: Findings,
) -> Summary {
  require left >= 0, waiting >= 1, reserve >= 0
  proved require inquiry.steps == 0 and inquiry.is_within(findings.rule_set.rules.size)

  claim 0 <= result.steps <= left and result.steps == steps_taken()
  claim waiting > 1 or is_spent(left - result.steps, findings.rule_set)
  claim result.is_finished_if_sound()

  _ = inquiry.take_turn(left / waiting, edit findings)
  if inquiry.search.found.is_finished { panic("a group that's too large can't finish") }

  // Completing what it has met may take more than an equal share, but not the others' reserve.
  inquiry.gather_latest(edit findings)
  unreserved = max(left - inquiry.steps - reserve * (waiting - 1), 0)
  _ = inquiry.complete(unreserved, edit findings)
  inquiry.wind_up(edit findings)
  inquiry.summary(findings)
}
