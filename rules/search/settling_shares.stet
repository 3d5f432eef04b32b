// How `settle` shares its budget: each group has a first turn, and what's left goes to completing
// the loops and then to one exploration after another. budget.stet says why examining differs.
part of settling

// What the explorations have found. `surveys` has the finished ones that need priorities or loop.
// The others are `waiting` for another turn, smallest first, or have been `passed_over`.
type Explorations {
  groups: List<RuleGroup>,
  surveys: List<Survey> = [],
  loops: IntendedLoops = IntendedLoops(),
  waiting: Deque<Task> = Deque(),
  passed_over: List<Size> = [],
}

// The search of the group with that number.
type Task { number: Size, search: Search }

// Each waiting search is unfinished, and no record costs it more than a step more than the rules.
spec fn Explorations.is_within(self, rule_set: RuleSet) -> Bool {
  every task in @waiting.items() { task.is_within(rule_set) }
}

spec fn Task.is_within(self, rule_set: RuleSet) -> Bool {
  not @search.found.is_finished and @search.machine.rule_count() <= rule_set.rules.size
}

spec fn Explorations.unfinished_count(self) -> Int { @passed_over.size + @waiting.size }

// How many searches have been put away as finished in this call.
spec fn searches_finished() -> Int {
  Explorations.learn_from.calls.sum(call => if call.result is some(none) { 1 } else { 0 })
}

// How things stand once the turns are over.
type Tally { explored: Explorations, proposal: Proposal, steps: Int }

// Explores as far as the budget goes, and revises the proposal after each pass over the groups.
fn take_turns(rule_set: RuleSet, order: Order, budget: Int) -> Tally {
  require budget >= 0

  claim 0 <= result.steps <= budget and result.steps == steps_taken()
  claim identical(result.explored.groups, groups_of(rule_set))
  claim searches_finished() + result.explored.unfinished_count() == result.explored.groups.size
  claim result.proposal.covers(result.explored) or not result.proposal.examples.loops.is_empty()
  claim (result.proposal.unexplored.is_empty() and result.proposal.examples.incomplete.is_empty())
    or budget - result.steps <= max(rule_set.rules.size, 1)

  var explored = Explorations { groups: groups_of(rule_set) }, proposal = Proposal {}
  var left = budget - explored.take_first_turns(budget, rule_set, order)
  left -= proposal.revise(explored, left, rule_set, order)
  while explored.waiting.first() is some(task) and task.search.found.next_cost <= left {
    invariant left >= 0 and budget - left == steps_taken()
    invariant explored.is_within(rule_set)
    invariant proposal.is_current(explored) or left < 2
    invariant proposal.covers(explored) or not proposal.examples.loops.is_empty()
    invariant searches_finished() + explored.unfinished_count() == explored.groups.size

    left -= explored.explore_further(left, rule_set, order)
    left -= proposal.revise(explored, left, rule_set, order)
  }

  if explored.waiting.is_empty() and not explored.passed_over.is_empty() {
    panic("a group that's too large can't finish")
  }

  Tally { explored, proposal, steps: budget - left }
}

// Gives each group its share, and returns the steps that they took. An eighth of the budget is kept
// back, so that there are steps to complete the loops that they meet.
fn Explorations.take_first_turns(edit self, budget: Int, rule_set: RuleSet, order: Order) -> Int {
  require budget >= 0

  claim 0 <= result <= budget and result == steps_taken()
  claim if (old self).is_within(rule_set) { @is_within(rule_set) }
  claim searches_finished() + @unfinished_count() == (old self).unfinished_count() + @groups.size

  sizes = @groups.map(group => Extent(rule_set, group))
  turns = smallest_first(@groups, sizes)
  last_too_large = turns.last_where(number => is_too_large(sizes[number], budget))
  reserve = reserve_of(budget, turns.size)
  offered = budget - budget / 8
  var left = offered
  for done, number in turns {
    invariant searches_finished() + @unfinished_count() == (old self).unfinished_count() + done

    share = allowance(left, turns.size - done, reserve, sizes[number].most_starts)
    to_explore = if @loops.is_empty() { share } else { min(share, reserve) }
    var search = Search(Machine(rule_set, @groups[number]))
    left -= search.resume(rule_set.ranking, to_explore)
    task = @learn_from(Task { number, search }, order) else continue

    // One that's too large will use any steps that are left, so the others like it aren't kept.
    if is_too_large(sizes[number], budget) and number != last_too_large {
      @passed_over.push(number)
    } else {
      @waiting.push_back(task)
    }
  }

  offered - left
}

// Goes on with one exploration after another, until one doesn't finish, and returns the steps that
// they took. One that finishes may give the loops more to wait for, so the later ones leave half.
fn Explorations.explore_further(edit self, allowance: Int, rule_set: RuleSet, order: Order) -> Int {
  require allowance >= 0

  claim 0 <= result <= allowance and result == steps_taken()
  claim if (old self).is_within(rule_set) { @is_within(rule_set) }
  claim searches_finished() + @unfinished_count() == (old self).unfinished_count()

  var left = allowance, turn = allowance
  while @waiting.pop_front() is some(next) {
    invariant 0 <= turn <= left <= allowance and allowance - left == steps_taken()
    invariant if (old self).is_within(rule_set) { @is_within(rule_set) }
    invariant searches_finished() + @unfinished_count() == (old self).unfinished_count()

    var task = next
    left -= task.search.resume(rule_set.ranking, turn)
    if @learn_from(task, order) is some(unfinished) {
      @waiting.push_front(unfinished)
      break
    }

    turn = if @loops.is_empty() { left } else { left / 2 }
  }

  allowance - left
}

// Keeps what's needed of a search that has had a turn, and gives it back if it isn't finished.
fn Explorations.learn_from(edit self, take task: Task, order: Order) -> Task? {
  claim identical(result, if (old task).search.found.is_finished { none } else { old task })
  claim identical(@waiting, old @waiting)

  if task.search.soundness() == :sound { return none }

  intentions = Intentions(task.search.found, order)
  @loops.add_from(task.number, @groups[task.number], task.search, intentions)
  if not task.search.found.is_finished { return task }

  @surveys.push(Survey { search: task.search, intentions })
  none
}

// A group is too large if it's sure to have more states than the budget has steps.
fn is_too_large(extent: Extent, budget: Int) -> Bool { extent.fewest_states > F64(budget) }

// How many of the steps that are left the next of the `waiting` groups may take. If it has a chance
// of finishing, that's all but a reserve for each later group, and otherwise an equal share. So a
// group that's too large can't starve the others.
fn allowance(left: Int, waiting: Int, reserve: Int, most_starts: F64) -> Int {
  require left >= 0, waiting >= 1, reserve >= 0

  claim 0 <= result <= left

  share = left / waiting
  unreserved = left - reserve * (waiting - 1)
  if F64(unreserved) >= most_starts { max(unreserved, share) } else { share }
}
