import fixfight { Report, examine }
import ./model { Model, Row }
import ./worlds { Shape, World, names_of, numbers_of, world_count }
import ./samples { independent_rules }

fn expect_real_findings(world: World, found: Report) {
  var named = Set<Int>()
  for each in found.loops {
    (row, firings) = (world.row_of(each.record), numbers_of(each.firings))
    expect not named.has_all(Set.of(firings))
    named.extend(firings)
    expect firings.size >= 2 and world.model.are_linked(firings)
    expect world.model.replay(world.rules_for(each.record), row, firings) == row
  }

  for conflict in found.conflicts {
    (row, rules) = (world.row_of(conflict.record), world.rules_for(conflict.record))
    expect Set.of(conflict.outcomes.map(each => world.row_of(each.record))).size >= 2
    for outcome in conflict.outcomes {
      (end, firings) = (world.row_of(outcome.record), numbers_of(outcome.firings))
      expect world.model.replay(rules, row, firings) == end
        and world.model.ready(rules, end).is_empty()
      expect world.model.are_linked(numbers_of(conflict.rules) + firings)

      if outcome.priorities is some(priorities) {
        settled = world.with_priorities(priorities)
        expect settled.rule_set() succeeds
        expect settled.model.outcomes(rules, row) == [end]
          and not settled.model.may_loop(rules, row)
      } else {
        expect world.model.may_loop(rules, row) or found.groups.any(group => not group.is_finished)
      }
    }
  }

  expect (found.verdict() == :faulty) == (found.loops.size + found.conflicts.size > 0)
}

test "each verdict is the one that trying every record gives" {
  set_time_limit(120s)
  shape = each(Shape.all)
  var independent = 0
  for seed in 0..world_count {
    world = World(shape, u32(seed))
    found = examine(world.rule_set())
    expect found.groups.flat_map(group => numbers_of(group.rules)).sorted()
      == world.model.all_rules()
    expect_real_findings(world, found)
    safe = safe_rules(world.model)
    for group in found.groups {
      is_independent = world.model.is_order_independent(numbers_of(group.rules + group.fed_by))
      is_safe = safe.has_all(Set.of(group.rules))
      expect group.is_finished
      expect group.verdict == match (is_independent, is_safe) {
        (true, true) => :order_independent
        (true, false) => :feeds_faulty_or_unfinished
        (false, _) => :faulty
      }
    }

    is_independent = world.model.is_order_independent(world.model.all_rules())
    expect found.verdict() == if is_independent { :order_independent } else { :faulty }
    if is_independent { independent += 1 }
  }

  expect world_count / 4 < independent < world_count * 3 / 4
}

test "a small budget can leave a verdict open, but never makes it wrong" (
  shape: Shape,
  seed: u32,
  budget: u8,
) {
  world = World(shape, seed)
  found = examine(world.rule_set(), budget)
  expect found.groups.sum(group => group.steps) <= budget
  expect_real_findings(world, found)
  for group in found.groups {
    is_independent = world.model.is_order_independent(numbers_of(group.rules + group.fed_by))
    match group.verdict {
      :order_independent | :feeds_faulty_or_unfinished =>
        expect is_independent and group.is_finished
      :faulty => expect not is_independent
      :undecided => expect not group.is_finished
    }
  }
}

// The rules that are in no fault and feed none, directly or through others.
fn safe_rules(model: Model) -> Set<Text> {
  var safe = Set.of(model.all_rules())
  for group in Set.of(model.all_rules().map(rule => model.with_feeders(rule).keys().sorted())) {
    if not model.is_order_independent(group) { safe.retain(rule => not group.has(rule)) }
  }

  Set.of(names_of(safe.keys()))
}

test "a rule that's called independent feeds no fault, whatever the budget" {
  set_time_limit(120s)
  shape = each(Shape.all)
  for seed in 0..world_count {
    world = World(shape, u32(seed))
    (rule_set, safe) = (world.rule_set(), safe_rules(world.model))
    found = examine(rule_set)
    expect independent_rules(found) == safe
    expect found.conflicts.all(each => not each.rules.any(rule => safe.has(rule)))
    for budget in [5, 10, 20, 40, 80, 160] {
      expect safe.has_all(independent_rules(examine(rule_set, budget)))
    }
  }
}

test "whatever can loop has a rule in a reported loop" {
  set_time_limit(120s)
  shape = each(Shape.all)
  for seed in 0..world_count {
    world = World(shape, u32(seed))
    blamed = examine(world.rule_set()).loops.flat_map(each => numbers_of(each.firings))
    (model, all) = (world.model, world.model.all_rules())
    for row in model.rows() {
      if not model.comes_back(all, row) { continue }
      circuit = model.later_rows(all, row).filter(later => model.later_rows(all, later).has(row))
      expect circuit.any(at => {
        model.ready(all, at).any(rule => blamed.has(rule) and circuit.has(model.after(rule, at)))
      })
    }
  }
}

test "if any record has two outcomes, a conflict is reported" {
  set_time_limit(120s)
  shape = each(Shape.all)
  for seed in 0..world_count {
    world = World(shape, u32(seed))
    (model, all) = (world.model, world.model.all_rules())
    if examine(world.rule_set()).conflicts.is_empty() {
      expect model.rows().all(row => model.outcomes(all, row).size <= 1)
    }
  }
}

// The pairs of rules that are ready together, and whose choice is the last that decides the result.
fn disputes_on(row: Row, group: [Int], model: Model) -> List<(Int, Int)> {
  ready = model.ready(group, row)
  if ready.size < 2 { return [] }
  ends = ready.map(rule => model.outcomes(group, model.after(rule, row)))
  if ends.any(outcomes => outcomes.size != 1) { return [] }

  var pairs = List<(Int, Int)>()
  for at, rule in ready {
    for earlier in 0..at {
      if ends[earlier] != ends[at] { pairs.push((ready[earlier], rule)) }
    }
  }

  pairs
}

// Priorities are left out, since a rule that a conflict waits for may bring in one that hides it.
test "every two rules whose order decides a record's result are in a reported conflict" {
  set_time_limit(120s)
  shape = each(Shape.all)
  var disputes = 0
  for seed in 0..world_count {
    var world = World(shape, u32(seed))
    world.model.priorities.clear()
    found = examine(world.rule_set())
    for group in found.groups.filter(each => each.verdict == :faulty) {
      rules = numbers_of(group.rules + group.fed_by)
      for (a, b) in Set.of(
        world.model.rows().flat_map(row => disputes_on(row, rules, world.model))
      ) {
        expect found.conflicts.any(each => each.rules.has("{a}") and each.rules.has("{b}"))
        disputes += 1
      }
    }
  }

  expect disputes > world_count / 10
}

test "without loops, taking one suggestion after another ends every conflict" {
  set_time_limit(120s)
  shape = each(Shape.all)
  var taken = 0
  for seed in 0..world_count {
    var world = World(shape, u32(seed))
    if not examine(world.rule_set()).loops.is_empty() { continue }
    while examine(world.rule_set()).conflicts.first() is some(conflict) {
      outcome = conflict.outcomes[taken % conflict.outcomes.size]
      priorities = outcome.priorities else panic("there are no loops")
      expect not priorities.is_empty()
      world = world.with_priorities(priorities)
      taken += 1
    }

    expect world.model.is_order_independent(world.model.all_rules())
  }

  expect taken > world_count / 10
}

// A budget that cuts an exploration off at just the wrong state is rare, so this tries them all.
test "findings and their priorities are right wherever the budget runs out" {
  set_time_limit(120s)
  shape = each(Shape.all)
  var cut_short = 0
  for seed in 0..world_count {
    world = World(shape, u32(seed))
    rule_set = world.rule_set()
    if examine(rule_set).conflicts.is_empty() { continue }
    for budget in 0..60 {
      found = examine(rule_set, budget)
      expect_real_findings(world, found)
      if not found.conflicts.is_empty() and found.groups.any(group => not group.is_finished) {
        cut_short += 1
      }
    }
  }

  expect cut_short > world_count
}
