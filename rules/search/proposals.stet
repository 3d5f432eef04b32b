// Proposes priorities for the groups that have finished, and completes the loops under them.
//
// A loop has to wait for rules that the added priorities put over it, so it can't be completed
// until those are chosen. They in turn depend on which groups finish. So the proposal is revised
// after the first turns, and again whenever more steps have gone to the explorations.
part of settling

// The priorities for the first few surveys, which were all that had finished, and the loops as they
// are with those added.
type Proposal {
  survey_count: Size = 0,
  remedies: List<Remedy> = [],
  examples: Examples = Examples {},
  unexplored: List<Size> = [],
}

// It was made after the last search that has finished.
spec fn Proposal.covers(self, explored: Explorations) -> Bool {
  @survey_count == explored.surveys.size and @unexplored.size == explored.unfinished_count()
}

spec fn Proposal.is_current(self, explored: Explorations) -> Bool {
  @covers(explored) and @examples.incomplete.is_empty()
}

// Chooses the priorities afresh, completes the loops, and returns the steps that that took.
fn Proposal.revise(
  edit self,
  explored: Explorations,
  allowance: Int,
  rule_set: RuleSet,
  order: Order,
) -> Int {
  require allowance >= 0

  claim 0 <= result <= allowance and result == steps_taken()
  claim @is_current(explored) or allowance - result < 2
  claim @covers(explored) or not @examples.loops.is_empty()

  remedies = remedies_for(explored.surveys, rule_set.ranking, order)
  ranked = rule_set.with_more(remedies.map(remedy => rule_set.priority_of(remedy.pair)))
    else panic("every priority follows the order")
  (examples, taken) = explored.loops.complete(@examples, allowance, explored.groups, ranked, order)

  // A group that finishes with the last of the steps mustn't cost a smaller one its loop.
  if not examples.incomplete.is_empty()
      and @examples.loops.any((at, _) => not examples.loops.has(at)) {
    return taken
  }

  unexplored = explored.passed_over + explored.waiting.map(task => task.number)
  self = Proposal { survey_count: explored.surveys.size, remedies, examples, unexplored }
  taken
}
