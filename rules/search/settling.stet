// Shares the budget among the groups, explores each, and proposes priorities for those that finish.
//
// A loop has to wait for rules that the added priorities put over it, so it can't be completed
// until those are chosen. They in turn depend on which groups finish. So the proposal is revised
// after the first turns, and again whenever more steps have gone to the explorations.
import ../order { Order }
import ../rule_set { Priority, RuleSet }
import ../settlement { Reason, Run, Settlement }
import ./assurance { has_one_end_each, is_assured, keeps_intentions }
import ./budget { Extent, allowance, reserve_of, smallest_first, steps_taken }
import ./exploration { Firing }
import ./groups { RuleGroup, groups_of }
import ./intended_loops { Examples, IntendedLoops }
import ./intentions { Intentions }
import ./machine { Machine }
import ./remedies { Remedy, Survey, remedies_for }
import ./searches { Search }
import ./walks { Walk }

// What the explorations have found. `surveys` has the finished ones that need priorities or loop.
// The others are `waiting` for another turn, smallest first, or have been `passed_over`.
type Explorations {
  groups: List<RuleGroup>,
  surveys: List<Survey> = [],
  loops: IntendedLoops = IntendedLoops(),
  waiting: Deque<Task> = Deque(),
  passed_over: List<Size> = [],
}

// The search of the group with that number.
type Task { number: Size, search: Search }

// The priorities for the first few surveys, which were all that had finished, and the loops as they
// are with those added.
type Proposal {
  survey_count: Size = 0,
  remedies: List<Remedy> = [],
  examples: Examples = Examples {},
  unexplored: List<Size> = [],
}

// Each waiting search is unfinished, and no record costs it more than a step more than the rules.
spec fn Explorations.is_within(self, rule_set: RuleSet) -> Bool {
  every task in @waiting.items() { task.is_within(rule_set) }
}

spec fn Task.is_within(self, rule_set: RuleSet) -> Bool {
  not @search.found.is_finished and @search.machine.rule_count() <= rule_set.rules.size
}

spec fn Explorations.unfinished_count(self) -> Int { @passed_over.size + @waiting.size }

// How many searches have been put away as finished in this call.
spec fn searches_finished() -> Int {
  Explorations.learn_from.calls.sum(call => if call.result is some(none) { 1 } else { 0 })
}

// It was made after the last search that has finished.
spec fn Proposal.covers(self, explored: Explorations) -> Bool {
  @survey_count == explored.surveys.size and @unexplored.size == explored.unfinished_count()
}

spec fn Proposal.is_current(self, explored: Explorations) -> Bool {
  @covers(explored) and @examples.incomplete.is_empty()
}

pub fn settle(rule_set: RuleSet, order: Order, budget: Int) -> Settlement {
  require budget >= 0

  // It counts every search and walk, and nothing else looks at a state or fires a rule.
  claim 0 <= result.steps <= budget and result.steps == steps_taken()
  claim never uses Machine.able_rules except [Search.resume, Walk.resume]
  claim never uses Machine.fire except [Search.resume, Walk.resume]
  claim result.unfinished.is_empty() or budget - result.steps <= rule_set.rules.size

  // It's only settled if as many searches finished as there are groups.
  claim if result.verdict() == :settled { searches_finished() == groups_of(rule_set).size }

  var explored = Explorations { groups: groups_of(rule_set) }, proposal = Proposal {}
  var left = budget - explored.take_first_turns(budget, rule_set, order)
  left -= proposal.revise(explored, left, rule_set, order)
  while explored.waiting.first() is some(task) and task.search.found.next_cost <= left {
    invariant left >= 0 and budget - left == steps_taken()
    invariant explored.is_within(rule_set)
    invariant proposal.is_current(explored) or left < 2
    invariant proposal.covers(explored) or not proposal.examples.loops.is_empty()
    invariant searches_finished() + explored.unfinished_count() == explored.groups.size

    left -= explored.explore_further(left, rule_set, order)
    left -= proposal.revise(explored, left, rule_set, order)
  }

  if explored.waiting.is_empty() and not explored.passed_over.is_empty() {
    panic("a group that's too large can't finish")
  }

  found = proposal.settlement(explored, budget - left, rule_set, order)
  if not is_enough(found, explored.surveys[..proposal.survey_count], rule_set, order) {
    panic("the priorities leave a record free to miss its intended result")
  }

  found
}

fn Proposal.settlement(
  self,
  explored: Explorations,
  steps: Int,
  rule_set: RuleSet,
  order: Order,
) -> Settlement {
  proved require explored.groups.all(group => not group.own.is_empty())

  claim result.steps == steps and (@examples.loops.is_empty() or not result.loops.is_empty())
  claim result.unfinished.is_empty() == (@unexplored.is_empty() and @examples.incomplete.is_empty())

  Settlement {
    order: rule_set.names_of(order.rules),
    reasons: @remedies.map(remedy => reason_for(remedy, explored.surveys, rule_set)),
    loops: @examples.shown(),
    unfinished: rule_set.names_of(own_rules(@unexplored + @examples.incomplete, explored.groups)),
    steps,
  }
}

// The own rules of the groups with these numbers, as they're listed.
fn own_rules(numbers: [Size], groups: [RuleGroup]) -> List<Size> {
  claim if groups.all(group => not group.own.is_empty()) { result.is_empty() == numbers.is_empty() }

  var rules = Set<Size>()
  for number in numbers { rules.extend(groups[number].own) }
  rules.keys().sorted()
}

// Whether the priorities keep each state to its intended result, and each has one if it's settled.
fn is_enough(settlement: Settlement, surveys: [Survey], rule_set: RuleSet, order: Order) -> Bool {
  claim if result {
    rule_set.with_more(settlement.priorities()) is some(mended) and every survey in surveys {
      keeps_intentions(survey.search.found, mended.ranking, order)
        and if settlement.verdict() == :settled {
          has_one_end_each(survey.search.found, mended.ranking)
        }
    }
  }

  ranked = rule_set.with_more(settlement.priorities()) else return false
  surveys.all(survey => {
    results = survey.intentions.results
    is_assured(survey.search.found, results, ranked.ranking, order)
      and (settlement.verdict() != :settled or results.all(result => result is not none))
  })
}

// Gives each group its share, and returns the steps that they took. An eighth of the budget is kept
// back, so that there are steps to complete the loops that they meet.
fn Explorations.take_first_turns(edit self, budget: Int, rule_set: RuleSet, order: Order) -> Int {
  require budget >= 0

  claim 0 <= result <= budget and result == steps_taken()
  claim if (old self).is_within(rule_set) { @is_within(rule_set) }
  claim searches_finished() + @unfinished_count() == (old self).unfinished_count() + @groups.size

  sizes = @groups.map(group => Extent(rule_set, group))
  turns = smallest_first(@groups, sizes)
  last_too_large = turns.last_where(number => sizes[number].is_too_large(budget))
  reserve = reserve_of(budget, turns.size)
  offered = budget - budget / 8
  var left = offered
  for done, number in turns {
    invariant searches_finished() + @unfinished_count() == (old self).unfinished_count() + done

    share = allowance(left, turns.size - done, reserve, sizes[number].most_starts)
    to_explore = if @loops.is_empty() { share } else { min(share, reserve) }
    var search = Search(Machine(rule_set, @groups[number]))
    left -= search.resume(rule_set.ranking, to_explore)
    task = @learn_from(Task { number, search }, order) else continue

    // One that's too large will use any steps that are left, so the others like it aren't kept.
    if sizes[number].is_too_large(budget) and number != last_too_large {
      @passed_over.push(number)
    } else {
      @waiting.push_back(task)
    }
  }

  offered - left
}

// Goes on with one exploration after another, until one doesn't finish, and returns the steps that
// they took. One that finishes may give the loops more to wait for, so the later ones leave half.
fn Explorations.explore_further(edit self, allowance: Int, rule_set: RuleSet, order: Order) -> Int {
  require allowance >= 0

  claim 0 <= result <= allowance and result == steps_taken()
  claim if (old self).is_within(rule_set) { @is_within(rule_set) }
  claim searches_finished() + @unfinished_count() == (old self).unfinished_count()

  var left = allowance, turn = allowance
  while @waiting.pop_front() is some(next) {
    invariant 0 <= turn <= left <= allowance and allowance - left == steps_taken()
    invariant if (old self).is_within(rule_set) { @is_within(rule_set) }
    invariant searches_finished() + @unfinished_count() == (old self).unfinished_count()

    var task = next
    left -= task.search.resume(rule_set.ranking, turn)
    if @learn_from(task, order) is some(unfinished) {
      @waiting.push_front(unfinished)
      break
    }

    turn = if @loops.is_empty() { left } else { left / 2 }
  }

  allowance - left
}

// Keeps what's needed of a search that has had a turn, and gives it back if it isn't finished.
fn Explorations.learn_from(edit self, take task: Task, order: Order) -> Task? {
  claim identical(result, if (old task).search.found.is_finished { none } else { old task })
  claim identical(@waiting, old @waiting)

  if task.search.soundness() == :sound { return none }

  intentions = Intentions(task.search.found, order)
  @loops.add_from(task.number, @groups[task.number], task.search, intentions)
  if not task.search.found.is_finished { return task }

  @surveys.push(Survey { search: task.search, intentions })
  none
}

// Chooses the priorities afresh, completes the loops, and returns the steps that that took.
fn Proposal.revise(
  edit self,
  explored: Explorations,
  allowance: Int,
  rule_set: RuleSet,
  order: Order,
) -> Int {
  require allowance >= 0

  claim 0 <= result <= allowance and result == steps_taken()
  claim @is_current(explored) or allowance - result < 2
  claim @covers(explored) or not @examples.loops.is_empty()

  remedies = remedies_for(explored.surveys, rule_set.ranking, order)
  ranked = rule_set.with_more(remedies.map(remedy => priority_of(remedy, rule_set)))
    else panic("every priority follows the order")
  (examples, taken) = explored.loops.complete(@examples, allowance, explored.groups, ranked, order)

  // A group that finishes with the last of the steps mustn't cost a smaller one its loop.
  if not examples.incomplete.is_empty()
      and @examples.loops.any((at, _) => not examples.loops.has(at)) {
    return taken
  }

  unexplored = explored.passed_over + explored.waiting.map(task => task.number)
  self = Proposal { survey_count: explored.surveys.size, remedies, examples, unexplored }
  taken
}

fn priority_of(remedy: Remedy, rule_set: RuleSet) -> Priority {
  Priority { higher: rule_set.rules[remedy.higher].name, lower: rule_set.rules[remedy.lower].name }
}

fn reason_for(remedy: Remedy, surveys: [Survey], rule_set: RuleSet) -> Reason {
  spot = remedy.harm.spot
  survey = surveys[spot.survey]
  Reason {
    priority: priority_of(remedy, rule_set),
    record: survey.search.record(spot.state),
    intended: run_of(survey.intentions.run_from(spot.state), survey.search, rule_set),
    other: run_of(remedy.harm.firings, survey.search, rule_set),
  }
}

fn run_of(firings: [Firing], search: Search, rule_set: RuleSet) -> Run {
  end = firings[firings.size - 1].target
  Run {
    firings: firings.map(firing => rule_set.rules[firing.rule].name),
    record: search.record(end),
    comes_back: not search.found.is_settled(end),
  }
}
