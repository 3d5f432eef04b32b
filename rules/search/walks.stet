// Takes an example's firings through a wider group, and fires the rules that they have to wait for
// on the way. It tries just one order of those, where a search would have to try them all.
import bitset { BitSet }
import ../ranking { Ranking }
import ../rules { RuleId }
import ./machine { Machine, State }

// `states` are the ones that it has passed through, and `fired` has the rule that led from each to
// the next. It takes a step to look at a state, and one to fire a rule on it.
internal type Walk {
  internal readonly states: List<State>,
  internal readonly fired: List<RuleId> = [],
  internal readonly steps: Int = 0,
  internal readonly status: WalkStatus = :under_way,
  goal: Goal,
  route: List<RuleId>,
  done: Size = 0,                  // How many of the route's rules it has fired, in this lap.
  seen: Set<State>,                // The states since the last of those.
  laps: Map<State, Size> = Map(),  // Where each lap began, and its position in `states`.
}
  claim @steps == 2 * @fired.size + if @status is :stuck { 1 } else { 0 }

type Goal = cycle | outcome(BitSet)

internal type WalkStatus =
  | under_way
  | stuck            // It looked, and had nothing to fire.
  | strayed          // Some other rules looped.
  | came_back(Size)  // The walk repeats from this position in `states`.

// Fires a loop's rules again and again, each after those with priority over it, until the whole
// state comes back.
internal fn Walk.around_loop(start: State, route: [RuleId]) -> Walk {
  laps = Map.of_pairs([(start, Size(0))])
  Walk { states: [start], goal: :cycle, route, seen: Set.of([start]), laps }
}

// Fires each rule after the `waits`, and then any others until the state is settled.
internal fn Walk.to_outcome(start: State, route: [RuleId], waits: BitSet) -> Walk {
  Walk { states: [start], goal: :outcome(waits), route, seen: Set.of([start]) }
}

internal fn Walk.is_over(self) -> Bool { @status is not :under_way }

// Where a search should begin, to complete what the walk couldn't.
internal fn Walk.states_to_search(self) -> [State] {
  if @goal is not :cycle { return @states }
  if @status is :came_back(_) { [] } else { @states[..1] }
}

// If it has come back to a state that it passed, that one's position in `states`.
internal fn Walk.start_of_cycle(self) -> Size? {
  match @status {
    :came_back(at) => at
    :strayed => @states[..@fired.size].find_last_where(state => state == @end())
    :under_way | :stuck => none
  }
}

fn Walk.end(self) -> read State { @states.last() else panic("a walk has a start") }

// Goes on from where it stopped, and returns the steps that it took.
internal fn Walk.resume(edit self, machine: Machine, ranking: Ranking, allowance: Int) -> Int {
  require allowance >= 0

  claim 0 <= result <= allowance and @steps == old @steps + result
  claim @is_over() or allowance - result < 2

  before = @steps
  while not @is_over() and allowance - (@steps - before) >= 2 { @advance(machine, ranking) }
  @steps - before
}

fn Walk.advance(edit self, machine: Machine, ranking: Ranking) {
  require not @is_over()

  rule = @pick(ranking.foremost(machine.able_rules(@end())), ranking) else {
    @steps += 1
    @status = :stuck
    return
  }

  state = machine.fire(rule, @end())
  @steps += 2
  @states.push(state)
  @fired.push(rule)
  if @route.get(@done) == rule {
    @done += 1
    @seen.clear()
  }

  if not @seen.add(state) { @status = :strayed }
  if @goal is :cycle and @done == @route.size {
    if @laps.get(state) is some(at) { @status = :came_back(at) }
    @laps[state] = @fired.size
    @done = 0
  }
}

// Which of the rules that are ready to fire next.
fn Walk.pick(self, ready: [RuleId], ranking: Ranking) -> RuleId? {
  next = @route.get(@done) else return ready.first()
  waits = match @goal {
    :cycle => ranking.above_any([next])
    :outcome(waits) => waits
  }

  ready.first_where(rule => waits.has(rule)) else ready.first_where(rule => rule == next)
}
