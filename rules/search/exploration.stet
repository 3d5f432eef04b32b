// Finds the states of a group and the firings between them, until the budget runs out. It can be
// resumed from there when it's given more.
import graph { Graph }
import ../ranking { Ranking }
import ../rules { RuleId }
import ./machine { Machine, State }

// A state's position in `Exploration.states`.
internal type StateId = u32

// A rule, and the state that it leads to.
internal data Firing { rule: RuleId, target: StateId }

internal fn rules_of(firings: [Firing]) -> List<RuleId> { firings.map(firing => firing.rule) }

// `firings` has each state's firings, or none if the budget ran out before they were followed.
internal type Exploration {
  internal readonly states: Set<State> = Set(),
  internal readonly firings: List<List<Firing>?> = [],
  internal readonly steps: Int = 0,
  internal readonly is_finished: Bool = false,
  internal readonly next_cost: Int = 1,  // It can't go on with fewer steps than this.
  budget: Int = 0,
  pending: List<StateId> = [],               // The states to follow, the last first.
  starts: Deque<(StateId, Size)> = Deque(),  // The starts to vary, each with its next slot.
}
  claim 0 <= @steps <= @budget
  claim @firings.size == @states.size
  // Each state that was looked at has been paid for, and so has each of its firings.
  claim @steps == @firings.sum(each => if each is some(firings) { 1 + firings.size } else { 0 })

// No state that was found has a firing left to follow.
internal spec fn Exploration.is_complete(self) -> Bool {
  every firings in @firings { firings is not none }
}

internal spec fn Exploration.has_every_start(self, machine: Machine) -> Bool {
  every start: State {
    if machine.is_start(start) { @states.has(start) }
  }
}

// One or more states, each reached by a firing from the one before.
internal spec fn Exploration.is_run(self, run: [StateId]) -> Bool {
  run.size > 0 and run.all(state => state < @firings.size) and every at in 1..run.size {
    @firings[run[at - 1]] is some(firings) and firings.any(firing => firing.target == run[at])
  }
}

internal spec fn Exploration.has_no_loop(self) -> Bool {
  every run: List<StateId> {
    if @is_run(run) and run.size > 1 { run[0] != run[run.size - 1] }
  }
}

// Two runs that start together, and go on until no rule can fire, end together.
internal spec fn Exploration.has_no_conflict(self) -> Bool {
  every a: List<StateId> {
    every b: List<StateId> {
      if @is_run(a)
          and @is_run(b)
          and a[0] == b[0]
          and @is_settled(a[a.size - 1])
          and @is_settled(b[b.size - 1]) {
        a[a.size - 1] == b[b.size - 1]
      }
    }
  }
}

// Each state that had been found still has its id.
spec fn Exploration.extends(self, earlier: Exploration) -> Bool {
  earlier.states.size <= @states.size
    and every id in 0..earlier.states.size { @states.key_at(id) == earlier.states.key_at(id) }
}

type OutOfBudget {}

internal fn Exploration.new() -> Exploration { Exploration {} }

internal spec fn Exploration.is_on_course(self, machine: Machine) -> Bool {
  if @is_finished { @is_complete() and @has_every_start(machine) } else { @is_under_way(machine) }
}

// All that's left to do is pending or queued. Nothing is queued until the quiet state is visited.
spec fn Exploration.is_under_way(self, machine: Machine) -> Bool {
  @is_complete_but_for(@pending)
    and (@starts.is_empty() or @awaits_every_start(machine, machine.quiet_state()))
}

// Goes on from where it stopped, for at most `allowance` more steps. It takes a step to visit a
// state, and one for each firing from it. The `examples` are visited first.
internal fn Exploration.resume(
  edit self,
  machine: Machine,
  ranking: Ranking,
  allowance: Int,
  examples: [State] = [],
) {
  require allowance >= 0, not @is_finished

  claim old @steps <= @steps <= old @steps + allowance
  claim if (old self).is_on_course(machine) { @is_on_course(machine) }

  // It only stops short if it can't pay for the next state.
  claim @is_finished or old @steps + allowance - @steps < @next_cost <= 1 + machine.rule_count()

  @budget = @steps + allowance
  @visit_every_start(machine, ranking, examples) catch OutOfBudget(_) { return }
  @is_finished = true
}

// Gives a finished exploration more starts, and so more to do.
internal fn Exploration.reopen(edit self, starts: [State], machine: Machine) {
  require @is_finished

  claim not @is_finished and @steps == old @steps and @next_cost == 1
  claim if (old self).is_on_course(machine) { @is_on_course(machine) }

  (@is_finished, @next_cost) = (false, 1)
  @starts.clear()
  for start in reverse starts {
    invariant if (old self).is_on_course(machine) { @is_complete_but_for(@pending) }

    @pending.push(@id_of(start))
  }
}

// After the examples, it starts from the quiet state, then from those that differ from it in one
// field, then in two, and so on. The plainest records come first that way, and a small budget still
// tries every field.
fn Exploration.visit_every_start(edit self, machine: Machine, ranking: Ranking, examples: [State])
    fails OutOfBudget {
  claim @has_paid_since(old self, machine, fails)
  claim if (old self).is_under_way(machine) { @is_under_way(machine) }
  claim if succeeds and (old self).is_under_way(machine) {
    @is_complete() and @has_every_start(machine)
  }

  quiet = machine.quiet_state()
  @visit_together(examples, machine, ranking)
  if @starts.is_empty() { @starts.push_back((@visit(quiet, machine, ranking), 0)) }

  // Each start is only varied after its last changed slot, so none is made twice.
  while @starts.first() is some((parent, first_slot)) {
    invariant @has_paid_since(old self, machine, false)
    invariant if (old self).is_under_way(machine) {
      @is_complete() and @awaits_every_start(machine, quiet)
    }

    state = copy @states.key_at(parent)
    for slot in first_slot..state.size {
      invariant @has_paid_since(old self, machine, false)
      invariant parent < @states.size and @states.key_at(parent) == state
      invariant @starts.size > 0 and @starts[0].0 == parent and @starts[0].1 == slot
      invariant if (old self).is_under_way(machine) {
        @is_complete() and @awaits_every_start(machine, quiet)
      }

      @vary(state, slot, quiet, machine, ranking)
    }

    @starts.pop_front()
  }
}

// Visits each start that differs from the first in the queue just in the slot, and queues it to be
// varied in turn. The queue only changes if they were all visited, so it can be tried again.
fn Exploration.vary(
  edit self,
  state: State,
  slot: Size,
  quiet: State,
  machine: Machine,
  ranking: Ranking,
) fails OutOfBudget {
  proved require @starts.size > 0 and @starts[0].1 == slot and slot < state.size
  proved require @starts[0].0 < @states.size and @states.key_at(@starts[0].0) == state

  claim @has_paid_since(old self, machine, fails) and @extends(old self)
  claim if (old self).is_complete() {
    if succeeds { @is_complete() } else { @is_complete_but_for(@pending) }
  }

  claim @starts.size > 0 and @starts[0].0 == (old self).starts[0].0
  claim if succeeds { @starts[0].1 == slot + 1 }
  claim if (old self).awaits_every_start(machine, quiet) { @awaits_every_start(machine, quiet) }

  var varied = copy state, visited = List<(StateId, Size)>()
  codes = machine.choices_after(state[..slot], slot)
  for done, code in codes {
    invariant @has_paid_since(old self, machine, false) and @extends(old self)
    invariant if (old self).is_complete() { @is_complete() }
    invariant identical(@starts, old @starts)
    invariant varied.size == state.size
      and every other in 0..state.size { other == slot or varied[other] == state[other] }
    invariant every start: State {
      if grows_into(state, slot, quiet, start)
          and start[slot] != quiet[slot]
          and codes[..done].has(start[slot]) {
        @is_coming(start, visited, quiet)
      }
    }

    if code == quiet[slot] { continue }
    varied[slot] = code
    visited.push((@visit(varied, machine, ranking), slot + 1))
  }

  spec before = self
  pass_slot(edit @starts, visited)
  prove every start: State {
    if before.is_coming(start, visited, quiet) { @is_coming(start, @starts.items(), quiet) }
  }

  prove every start: State {
    if before.is_coming(start, before.starts.items(), quiet)
        and not grows_into(state, slot, quiet, start) {
      @is_coming(start, @starts.items(), quiet)
    }
  }

  prove every start: State {
    if grows_into(state, slot, quiet, start) and start[slot] == quiet[slot] {
      grows_into(state, slot + 1, quiet, start) and @is_coming(start, @starts.items(), quiet)
    }
  }
}

// Moves the first start in the queue on to its next slot, and queues those that it gave rise to.
fn pass_slot(edit starts: Deque<(StateId, Size)>, varied: [(StateId, Size)]) {
  require starts.size > 0

  claim starts.size == old starts.size + varied.size
  claim starts[0].0 == (old starts)[0].0 and starts[0].1 == (old starts)[0].1 + 1
  claim every at in 1..old starts.size { starts.items()[at] == (old starts).items()[at] }
  claim every entry in varied { starts.items().has(entry) }

  starts[0].1 += 1
  for entry in varied { starts.push_back(entry) }
}

spec fn Exploration.awaits_every_start(self, machine: Machine, quiet: State) -> Bool {
  every start: State {
    if machine.is_start(start) { @is_coming(start, @starts.items(), quiet) }
  }
}

// The start has been found, or will be by varying one of the queued states.
spec fn Exploration.is_coming(self, start: State, queue: [(StateId, Size)], quiet: State) -> Bool {
  @states.has(start) or any entry in queue {
    entry.0 < @states.size and grows_into(@states.key_at(entry.0), entry.1, quiet, start)
  }
}

// The state is like the start before the slot, and quiet from there on.
spec fn grows_into(state: State, slot: Int, quiet: State, start: State) -> Bool {
  state.size == start.size
    and quiet.size == start.size
    and slot <= start.size
    and every at in 0..start.size {
      state[at] == if at < slot { start[at] } else { quiet[at] }
    }
}

// Follows every firing from a state.
fn Exploration.visit(edit self, start: State, machine: Machine, ranking: Ranking) -> StateId
    fails OutOfBudget {
  claim @has_paid_since(old self, machine, fails) and @extends(old self)
  claim @keeps_track(old self, succeeds)
  claim if succeeds { result < @states.size and @states.key_at(result) == start }

  start_id = @id_of(start)
  @pending.push(start_id)
  @follow(machine, ranking)
  start_id
}

// Records the firings of all these states before it follows any, so that one with too many orders
// can't keep the others from being reached.
fn Exploration.visit_together(edit self, states: [State], machine: Machine, ranking: Ranking)
    fails OutOfBudget {
  claim @has_paid_since(old self, machine, fails) and @extends(old self)
  claim @keeps_track(old self, succeeds)

  for state in states {
    invariant @keeps_track(old self, false)

    id = @id_of(state)
    if @firings[id] is not none { continue }
    @pending.push(id)
    @pending.append(@expand(id, machine, ranking).reversed())
  }

  @follow(machine, ranking)
}

// Follows every firing from the pending states. It goes depth first, so that it gets to some
// outcomes even if there are too many orders to try them all.
fn Exploration.follow(edit self, machine: Machine, ranking: Ranking) fails OutOfBudget {
  claim @has_paid_since(old self, machine, fails) and @extends(old self)
  claim @keeps_track(old self, succeeds)

  while @pending.last() is some(id) {
    targets = if @firings[id] is none { @expand(id, machine, ranking) } else { [] }
    @pending.pop()
    @pending.append(targets.reversed())
  }
}

// The queue is as it was, and no state that's left to follow has been forgotten.
spec fn Exploration.keeps_track(self, earlier: Exploration, has_followed_all: Bool) -> Bool {
  identical(@starts, earlier.starts)
    and if earlier.is_complete_but_for(earlier.pending) {
      @is_complete_but_for(if has_followed_all { [] } else { @pending })
    }
}

// It has the same budget, and if it has run out, the next state really does cost too much.
spec fn Exploration.has_paid_since(
  self,
  earlier: Exploration,
  machine: Machine,
  has_run_out: Bool,
) -> Bool {
  @budget == earlier.budget
    and @steps >= earlier.steps
    and @is_finished == earlier.is_finished
    and if has_run_out { @budget - @steps < @next_cost <= 1 + machine.rule_count() }
}

spec fn Exploration.is_complete_but_for(self, pending: [StateId]) -> Bool {
  every state in 0..@firings.size { @firings[state] is not none or is_among(state, pending) }
}

spec fn is_among(state: Int, states: [StateId]) -> Bool { states.any(each => each == state) }

// Records a state's firings, and returns the states that they lead to.
fn Exploration.expand(edit self, id: StateId, machine: Machine, ranking: Ranking) -> List<StateId>
    fails OutOfBudget {
  require id < @firings.size, @firings[id] is none

  claim @has_paid_since(old self, machine, fails) and @extends(old self)
  claim identical(@starts, old @starts) and @pending == old @pending
  claim if fails { identical(@firings, old @firings) }
  claim if succeeds {
    every other in 0..@firings.size {
      @firings[other] is not none
        or is_among(other, result)
        or (other != id and other < old @firings.size and (old self).firings[other] is none)
    }
  }

  state = copy @states.key_at(id)
  ready = ranking.foremost(machine.able_rules(state))
  if ready.size >= @budget - @steps {
    @next_cost = 1 + ready.size
    fail OutOfBudget {}
  }

  var firings = List<Firing>(), targets = List<StateId>()
  for rule in ready {
    target = @id_of(machine.fire(rule, state))
    firings.push(Firing { rule, target })
    targets.push(target)
  }

  @steps += 1 + ready.size
  @firings[id] = firings
  targets
}

fn Exploration.id_of(edit self, take state: State) -> StateId {
  claim @extends(old self)
  claim result < @states.size and @states.key_at(result) == old state

  if @states.position(state) is some(id) { return StateId(id) }
  @states.put(state)
  @firings.push(none)
  StateId(@states.size - 1)
}

// The firings that were followed from a state.
internal fn Exploration.firings_from(self, state: StateId) -> [Firing] {
  if @firings[state] is some(firings) { firings } else { [] }
}

internal fn Exploration.has_visited(self, state: State) -> Bool {
  @states.position(state) is some(id) and @firings[id] is not none
}

internal fn Exploration.is_settled(self, state: StateId) -> Bool {
  @firings[state] is some(firings) and firings.is_empty()
}

// A graph of the states, with an edge for each firing that's kept.
internal fn Exploration.graph_of(self, keeps: fn(Firing) -> Bool) -> Graph {
  Graph.filled_by(@states.size, (edges, state) => {
    for firing in @firings_from(StateId(state)) {
      if keeps(firing) { edges.add(firing.target) }
    }
  })
}

// The fewest firings that lead from one state to another. There has to be a way by those that pass
// `may_follow`.
internal fn Exploration.shortest_route(
  self,
  from: StateId,
  to: StateId,
  may_follow: fn(Firing) -> Bool,
) -> List<Firing> {
  var arrivals = Map<StateId, (StateId, Firing)>(), queue = Deque<StateId>()
  queue.push_back(from)
  while from != to and not arrivals.has(to) {
    state = queue.pop_front() else panic("the caller knows that there's a route")
    for firing in @firings_from(state) {
      if arrivals.has(firing.target) or not may_follow(firing) { continue }
      arrivals[firing.target] = (state, firing)
      queue.push_back(firing.target)
    }
  }

  var backward = List<Firing>(), at = to
  while at != from {
    (previous, firing) = arrivals[at]
    backward.push(firing)
    at = previous
  }

  backward.reversed()
}
