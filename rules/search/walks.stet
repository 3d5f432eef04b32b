// Takes an example's firings through a wider group, and fires the rules that they have to wait for
// on the way. It tries just one order of those, where a search would have to try them all.
import ../ranking { Ranking }
import ./machine { Machine, State }

// The states that it has passed through, and the rule that led from each to the next.
internal data Walk { states: List<State>, rules: List<Size> = [] }

fn Walk.end(self) -> read State { @states.last() else panic("a walk has a start") }

// It takes a step to look at a state, and one to fire a rule on it.
internal type Walker { internal readonly steps: Int = 0, budget: Int }
  claim 0 <= @steps <= @budget

internal fn Walker.new(budget: Int) -> Walker {
  require budget >= 0

  Walker { budget }
}

internal fn Walker.steps_left(self) -> Int { @budget - @steps }

// Fires a loop's rules again and again, until the whole state comes back, and returns the part of
// the walk that repeats. It's none if a wait doesn't end, or the budget runs out.
internal fn Walker.go_round(
  edit self,
  start: State,
  rules: [Size],
  machine: Machine,
  ranking: Ranking,
) -> Walk? {
  var walk = Walk { states: [start] }, laps = Map<State, Size>()
  loop {
    if laps.get(walk.end()) is some(at) {
      return Walk { states: walk.states[at..], rules: walk.rules[at..] }
    }

    laps[walk.end()] = walk.rules.size
    if not @fire_in_turn(edit walk, rules, machine, ranking) { return none }
  }
}

// Fires each rule as soon as it needn't wait. Returns whether it got to the end of them.
fn Walker.fire_in_turn(
  edit self,
  edit walk: Walk,
  rules: [Size],
  machine: Machine,
  ranking: Ranking,
) -> Bool {
  for rule in rules {
    var seen = Set<State>()
    loop {
      if not seen.add(walk.end()) { return false }
      fired = @advance(edit walk, machine, ranking, each => {
        each == rule or ranking.is_over(each, rule)
      }) else return false

      if fired == rule { break }
    }
  }

  true
}

// Fires the first rule that's ready and wanted, if there is one and the budget allows. A rule
// that's over a wanted one has to be wanted too.
fn Walker.advance(
  edit self,
  edit walk: Walk,
  machine: Machine,
  ranking: Ranking,
  is_wanted: fn(Size) -> Bool,
) -> Size? {
  if @steps_left() < 2 { return none }

  @steps += 1
  rule = try ranking.foremost(machine.able_rules(walk.end()).filter(is_wanted)).first()
  @steps += 1
  walk.states.push(machine.fire(rule, walk.end()))
  walk.rules.push(rule)
  rule
}
