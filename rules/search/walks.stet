// Takes an example's firings through a wider group, and fires the rules that they have to wait for
// on the way. It tries just one order of those, where a search would have to try them all.
import bitset { BitSet }
import ../ranking { Ranking }
import ./machine { Machine, State }

// The states that it has passed through, and the rule that led from each to the next.
internal data Walk { states: List<State>, rules: List<Size> = [] }

fn Walk.end(self) -> read State { @states.last() else panic("a walk has a start") }

// It takes a step to look at a state, and one to fire a rule on it.
internal type Walker { internal readonly steps: Int = 0, budget: Int }
  claim 0 <= @steps <= @budget

internal fn Walker.new(budget: Int) -> Walker {
  require budget >= 0

  Walker { budget }
}

internal fn Walker.steps_left(self) -> Int { @budget - @steps }

// Fires a loop's rules again and again, until the whole state comes back, and returns the part of
// the walk that repeats. It's none if a wait doesn't end, or the budget runs out.
internal fn Walker.go_round(
  edit self,
  start: State,
  rules: [Size],
  machine: Machine,
  ranking: Ranking,
) -> Walk? {
  var walk = Walk { states: [start] }, laps = Map<State, Size>()
  loop {
    if laps.get(walk.end()) is some(at) {
      return Walk { states: walk.states[at..], rules: walk.rules[at..] }
    }

    laps[walk.end()] = walk.rules.size
    for rule in rules {
      waits = ranking.above_any([rule])
      if not @fire_after(edit walk, rule, waits, machine, ranking) { return none }
    }
  }
}

// Fires each rule after the `waits`, and then any others until the state is settled. It stops short
// if some go round, or the budget runs out.
internal fn Walker.go_to_outcome(
  edit self,
  start: State,
  rules: [Size],
  waits: BitSet,
  machine: Machine,
  ranking: Ranking,
) -> Walk {
  var walk = Walk { states: [start] }, seen = Set<State>()
  for rule in rules {
    if not @fire_after(edit walk, rule, waits, machine, ranking) { return walk }
  }

  while seen.add(walk.end()) {
    if @advance(edit walk, machine, ranking, ready => ready.first()) is none { break }
  }

  walk
}

// Fires the `waits` until none is ready, and then the rule. Returns whether it got that far.
fn Walker.fire_after(
  edit self,
  edit walk: Walk,
  rule: Size,
  waits: BitSet,
  machine: Machine,
  ranking: Ranking,
) -> Bool {
  var seen = Set<State>()
  while seen.add(walk.end()) {
    fired = @advance(edit walk, machine, ranking, ready => {
      ready.first_where(each => waits.has(each)) else ready.first_where(each => each == rule)
    })

    if fired is none or fired == rule { return fired == rule }
  }

  false
}

// Fires the rule that's picked from those that are ready, if there is one and the budget allows.
fn Walker.advance(
  edit self,
  edit walk: Walk,
  machine: Machine,
  ranking: Ranking,
  pick: fn([Size]) -> Size?,
) -> Size? {
  if @steps_left() < 2 { return none }

  @steps += 1
  rule = try pick(ranking.foremost(machine.able_rules(walk.end())))
  @steps += 1
  walk.states.push(machine.fire(rule, walk.end()))
  walk.rules.push(rule)
  rule
}
