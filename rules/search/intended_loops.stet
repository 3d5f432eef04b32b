// The loops of intended runs, which no priority can end, and the rules that they have to wait for.
import ../order { Order }
import ../records { Record }
import ../report { Loop }
import ../reproduction { is_uninterrupted, reproduces_loop }
import ../rule_set { RuleSet }
import ../rules { RuleId }
import ./exploration { rules_of }
import ./groups { RuleGroup, with_interrupters }
import ./intentions { Intentions }
import ./loops { LoopingRules }
import ./machine { Machine }
import ./searches { Search }
import ./budget { steps_taken }
import ./walks { Walk }

// A loop on just the fields of the group with that number.
type IntendedLoop { group: Size, record: Record, rules: List<RuleId> }

// The loops that are worth showing, and all the rules in them.
internal type IntendedLoops { found: List<IntendedLoop>, blamed: LoopingRules }

internal fn IntendedLoops.new() -> IntendedLoops {
  IntendedLoops { found: [], blamed: LoopingRules() }
}

internal fn IntendedLoops.is_empty(self) -> Bool { @found.is_empty() }

// Adds each of the group's loops that has a new rule, unless it just follows a feeder's loop.
internal fn IntendedLoops.add_from(
  edit self,
  number: Size,
  group: RuleGroup,
  search: Search,
  intentions: Intentions,
) {
  own = Set.of(group.own)
  for start in intentions.loops {
    rules = rules_of(intentions.run_from(start))
    if rules.any(rule => @blamed.has(rule) and not own.has(rule)) { continue }
    if not @blamed.admit(rules) { continue }
    @found.push(IntendedLoop { group: number, record: search.record(start), rules })
  }
}

// A loop with all the rules that it waits for.
internal data Example { record: Record, rules: List<RuleId> }

fn Example.named(self, rule_set: RuleSet) -> Loop {
  Loop { record: @record, firings: rule_set.names_of(@rules) }
}

// `loops` has each loop that's complete, by its position. `incomplete` has the others' groups.
internal data Examples { loops: Map<Size, Example> = Map(), incomplete: List<Size> = [] }

// A loop's waits may bring in all the rules of a later one, so each has to be admitted again.
internal fn Examples.shown(self, rule_set: RuleSet) -> List<Loop> {
  claim @loops.is_empty() or not result.is_empty()

  var shown = List<Loop>(), blamed = LoopingRules()
  for position in @loops.keys().sorted() {
    example = @loops[position]
    if blamed.admit(example.rules) { shown.push(example.named(rule_set)) }
  }

  shown
}

// Completes each loop with the rules that it waits for, as far as the allowance goes, and returns
// the steps that it took. `ranked` has the added priorities, and `earlier` was made for other ones.
internal fn IntendedLoops.complete(
  self,
  earlier: Examples,
  allowance: Int,
  groups: [RuleGroup],
  ranked: RuleSet,
  order: Order,
) -> (Examples, Int) {
  require allowance >= 0

  claim 0 <= result.1 <= allowance and result.1 == steps_taken()
  claim result.0.incomplete.is_empty() or allowance - result.1 < 2

  var loops = Map<Size, Example>(), waiting = Map<Size, List<(Size, IntendedLoop)>>()
  for position, intended in @found {
    if is_uninterrupted(ranked, intended.record, ranked.names_of(intended.rules)) {
      loops[position] = Example { record: intended.record, rules: intended.rules }
    } else if earlier.loops.get(position) is some(example)
        and reproduces_loop(ranked, example.named(ranked)) {
      loops[position] = example
    } else {
      waiting.get_or_insert(intended.group, []).push((position, intended))
    }
  }

  // The groups take turns that double in length, so a long walk can't starve a short one.
  var detours = waiting.map((number, found) => Detour(number, groups[number], found, ranked))
  var left = allowance, turn = 2
  while left >= 2 and not detours.is_empty() {
    invariant 0 <= left <= allowance and allowance - left == steps_taken() and turn >= 0

    for edit detour in detours {
      left -= detour.resume(min(turn, left), edit loops, ranked, order)
    }

    detours.retain(detour => not detour.laps.is_empty())
    turn = if turn > left / 2 { left } else { turn * 2 }
  }

  (Examples { loops, incomplete: detours.map(detour => detour.group) }, allowance - left)
}

// The walks that are left for one group's loops, the next one last. `machine` has the wider group.
type Detour { group: Size, machine: Machine, laps: List<Lap> }

// A walk for the loop at that position. At first it fires just the rules that it has to wait for.
// If those loop by themselves, it starts again as an intended run, so what's shown is never a
// loop that more priorities would end.
type Lap { position: Size, route: List<RuleId>, walk: Walk, is_intended: Bool = false }

fn Detour.new(
  number: Size,
  group: RuleGroup,
  found: [(Size, IntendedLoop)],
  ranked: RuleSet,
) -> Detour {
  machine = Machine(ranked, with_interrupters(ranked, group), found.map(each => each.1.record))
  laps = List.filled_by(found.size, at => {
    (position, intended) = found[at]
    walk = Walk.around_loop(machine.examples[at], intended.rules)
    Lap { position, route: intended.rules, walk }
  })

  Detour { group: number, machine, laps: laps.reversed() }
}

// Walks further, adds the loops that it completes, and returns the steps that it took.
fn Detour.resume(
  edit self,
  allowance: Int,
  edit loops: Map<Size, Example>,
  ranked: RuleSet,
  order: Order,
) -> Int {
  require allowance >= 0

  claim 0 <= result <= allowance and result == steps_taken()

  var left = allowance
  while edit @laps.last() is some(lap) {
    ranking = if lap.is_intended { order.ranking } else { ranked.ranking }
    left -= lap.walk.resume(@machine, ranking, left)
    if not lap.walk.is_over() { break }

    if lap.walk.status is :strayed and not lap.is_intended {
      lap.walk = Walk.around_loop(lap.walk.states[0], lap.route)
      lap.is_intended = true
    } else {
      start = lap.walk.start_of_cycle() else panic("a loop always has a rule that can fire")
      record = @machine.record(lap.walk.states[start])
      loops[lap.position] = Example { record, rules: lap.walk.fired[start..] }
      @laps.pop()
    }
  }

  allowance - left
}
