// Compares settling with the model, on random worlds and preferences.
import fixfight { Loop, Reason, Record, Settlement, default_budget, examine, settle }
import ./model { Row }
import ./worlds { Shape, World, names_of, numbers_of, world_count }

// A world with a preference, and the order that the model makes of it.
type Trial { world: World, first: List<Int>, last: List<Int>, order: List<Int> }

type WorldKind = shaped(Shape) | tangled

const kinds = Shape.all.map(shape => WorldKind.shaped(shape)) + [WorldKind.tangled]

fn Trial.new(kind: WorldKind, seed: u32) -> Trial {
  world = if kind is :shaped(shape) { World(shape, seed) } else { World.tangled(seed) }
  (first, last) = world.preference(seed)
  Trial { order: world.model.order(first, last), world, first, last }
}

fn Trial.settled(self, budget: Int = default_budget) -> Settlement {
  settle(@world.rule_set(), names_of(@first), names_of(@last), budget)
}

// The groups of these rules, each with its feeders and in order.
fn Trial.groups(self, rules: [Int]) -> Set<List<Int>> {
  Set.of(rules.map(rule => {
    group = @world.model.with_feeders(rule)
    @order.filter(each => group.has(each))
  }))
}

fn Trial.expect_right(self, found: Settlement, budget: Int) {
  expect numbers_of(found.order) == @order
  expect found.steps <= budget
  expect found.unfinished.is_empty() or budget - found.steps <= @order.size

  mended = @world.with_priorities(found.priorities())
  expect mended.rule_set() succeeds
  finished = @order.filter(rule => not found.unfinished.has("{rule}"))
  for group in @groups(finished) { expect mended.model.keeps_intentions(group) }

  places = found.reasons.map(reason => {
    numbers_of([reason.priority.higher, reason.priority.lower])
      .filter_map(rule => @order.find(rule))
  })

  expect places.is_sorted() and places.all(pair => pair[0] < pair[1])
  for at, reason in found.reasons {
    var others = found.priorities()
    _ = others.remove(at)
    @expect_reason(reason, @world.with_priorities(others))
  }

  var named = Set<Text>()
  for example in found.loops {
    expect not named.has_all(Set.of(example.firings))
    named.extend(example.firings)
    expect_loop(example, mended)
  }
}

fn Trial.expect_reason(self, reason: Reason, without: World) {
  (model, start) = (@world.model, @world.row_of(reason.record))
  group = @order.filter(rule => @world.rules_for(reason.record).has(rule))
  expect @groups(@order).has(group)
  expect Set.of(group.flat_map(rule => model.fields_of(rule))).size == reason.record.values.size

  pair = numbers_of([reason.priority.higher, reason.priority.lower])
  expect pair.all(rule => group.has(rule) and model.after(rule, start) != start)
  expect model.are_linked(pair)

  result = @world.row_of(reason.intended.record)
  expect model.intended(group, start) == (numbers_of(reason.intended.firings), some(result))
  expect not reason.intended.comes_back

  (firings, end) = (numbers_of(reason.other.firings), @world.row_of(reason.other.record))
  expect without.model.replay(group, start, firings) == end
  if reason.other.comes_back {
    expect any count in 0..firings.size { model.replay(group, start, firings[..count]) == end }
  } else {
    expect end != result and model.ready(group, end).is_empty()
  }
}

// It replays on each whole record on which no other rule with priority over it can fire.
fn expect_loop(example: Loop, world: World) {
  (model, firings) = (world.model, numbers_of(example.firings))
  (all, inside) = (model.all_rules(), world.rules_for(example.record))
  start = world.row_of(example.record)
  expect firings.size >= 2 and model.are_linked(firings)
  expect model.replay(inside, start, firings) == start

  outranking =
    all.filter(rule => not inside.has(rule) and firings.any(fired => model.is_over(rule, fired)))
  for row in model.rows() {
    if not world.agrees(row, example.record) or not model.ready(outranking, row).is_empty() {
      continue
    }

    expect model.replay(all, row, firings) == row
  }
}

test "the priorities are enough and all needed, and the verdict is the model's" {
  set_time_limit(120s)
  kind = each(kinds)
  var mended = 0, looping = 0
  for seed in 0..world_count {
    trial = Trial(kind, u32(seed))
    found = trial.settled()
    trial.expect_right(found, default_budget)
    expect found.unfinished.is_empty()

    model = trial.world.model
    if model.rows().any(row => model.intended(trial.order, row).1 is none) {
      expect found.verdict() == :loops_remain
      looping += 1
    } else {
      world = trial.world.with_priorities(found.priorities())
      expect found.verdict() == :settled and world.model.keeps_intentions(trial.order)
      expect examine(world.rule_set()).verdict() == :order_independent
      if not found.reasons.is_empty() { mended += 1 }
    }
  }

  expect mended > world_count / 50 and looping > world_count / 50
}

// Those that are just short of the steps, and a spread of smaller ones.
fn budgets_up_to(steps: Int) -> List<Int> {
  nearly = List.filled_by(min(steps, 8), short => steps - short)
  Set.of(nearly + List.filled_by(16, part => steps * part / 16)).keys().sorted()
}

test "what's given is right wherever the budget runs out" {
  set_time_limit(120s)
  kind = each(kinds)
  var cut_short = 0
  for seed in 0..world_count {
    trial = Trial(kind, u32(seed))
    whole = trial.settled()

    // Most budgets give what the one before did, and the model is slow.
    var known = Settlement { ..whole, steps: 0 }
    for budget in budgets_up_to(whole.steps) {
      found = trial.settled(budget)
      expect found.steps <= budget
      expect found.unfinished.is_empty() or budget - found.steps <= trial.order.size
      expect found.verdict() == :undecided or found.verdict() == whole.verdict()
      if Settlement { ..found, steps: 0 } == known { continue }

      trial.expect_right(found, budget)
      known = Settlement { ..found, steps: 0 }
      if not found.reasons.is_empty() and not found.unfinished.is_empty() { cut_short += 1 }
    }
  }

  expect cut_short > 10
}

test "a budget of just the steps that settling takes is enough" {
  set_time_limit(120s)
  kind = each(kinds)
  for seed in 0..world_count {
    trial = Trial(kind, u32(seed))
    found = trial.settled()
    if found.verdict() != :settled { continue }
    expect trial.settled(found.steps) == found
    expect trial.settled(found.steps - 1).verdict() == :undecided
  }
}

test "any world is settled rightly, and in the same way each time" (
  kind: WorldKind,
  seed: u32,
  budget: u16,
) {
  trial = Trial(kind, seed)
  found = trial.settled(budget)
  trial.expect_right(found, budget)
  expect trial.settled(budget) == found
}
