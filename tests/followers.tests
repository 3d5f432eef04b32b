// Adds rules to a world that only copy one of its fields. They can keep the world's own rules
// waiting, but can't change what those do, so they shouldn't hide a problem.
import fixfight { Assignment, Conflict, Field, Priority, Report, Rule, RuleSet, examine }
import ./worlds { Column, Shape, World, numbers_of, world_count }

// Each follower has priority over the `waiting` rules.
fn with_followers(world: World, count: Size, waiting: [Int]) -> RuleSet {
  source = world.columns[0].field.name
  copies = List.filled_by(count, i => Field.category("copy {i}"))
  followers = copies.map(field => Rule(field.name).set_from(field.name, source))
  var priorities = world.model.priorities.map(((a, b)) => Priority { higher: "{a}", lower: "{b}" })
  for follower in followers {
    priorities.extend(waiting.map(rule => Priority { higher: follower.name, lower: "{rule}" }))
  }

  RuleSet(world.columns.map(column => column.field) + copies, world.rules + followers, priorities)
}

// The priority changes what the follower's records cost, so the world's one group may not get as
// far with it. Such a budget shows nothing either way.
test "an example that waits for nothing is shown, whatever the budget" {
  set_time_limit(120s)
  shape = each(Shape.all)
  var compared = 0
  for seed in 0..world_count {
    world = World(shape, u32(seed))
    alone = examine(world.rule_set())
    if alone.groups.size > 1 or alone.loops.size + alone.conflicts.size < 2 { continue }

    waits = world.model.all_rules().filter(rule => rule == 0 or world.model.is_over(0, rule))
    (unranked, ranked) = (with_followers(world, 1, []), with_followers(world, 1, [0]))
    for budget in 0..200 by 5 {
      (before, after) = (examine(unranked, budget), examine(ranked, budget))
      if after.groups[0].steps < before.groups[0].steps { continue }

      for each in before.loops {
        if each.record.values.has("copy 0") or any_among(each.firings, waits) { continue }
        expect looping_rules(after).has_all(Set.of(each.firings))
        compared += 1
      }

      for each in before.conflicts {
        if each.record.values.has("copy 0") { continue }
        if each.outcomes.any(outcome => any_among(outcome.firings, waits)) { continue }
        expect after.conflicts.any(other => other.rules == each.rules)
        compared += 1
      }
    }
  }

  expect compared > 100
}

// In this world, a rule that a conflict waits for brings in another conflict, further on.
const hiding_world = (Shape.watched, 243)

// Whether the budget ran out on the conflict's group, and a first firing leads to one that's shown.
fn is_hidden(conflict: Conflict, found: Report, world: World) -> Bool {
  rule_set = world.rule_set()
  next_records = conflict.rules.map(rule => rule_set.replay(conflict.record, [rule]))
  found.groups.any(group => group.rules.has(conflict.rules[0]) and not group.is_finished)
    and found.conflicts.any(other => next_records.any(next => {
      next.values.all((field, value) => other.record.values.get(field) == value)
    }))
}

// The followers can fire in more orders than the budget covers. On about one seed in a thousand
// beyond these, a loop hides a conflict, or a loop's example does without one of its waits.
test "however many followers a loop or a conflict waits for, it's shown" {
  set_time_limit(120s)
  shape = each(Shape.all)
  var compared = 0
  for seed in 0..world_count / 4 {
    world = World(shape, u32(seed))
    alone = examine(world.rule_set())
    if alone.verdict() != :faulty { continue }

    found = examine(with_followers(world, 14, world.model.all_rules()), 200_000)
    expect looping_rules(found).has_all(looping_rules(alone))
    for each in alone.conflicts {
      is_shown = found.conflicts.any(other => {
        each.rules.count(rule => other.rules.has(rule)) >= min(2, each.rules.size)
      })

      if (shape, seed) == hiding_world and each.rules == ["1", "4"] {
        expect is_shown or is_hidden(each, found, world)
      } else {
        expect is_shown
      }
    }

    compared += 1
  }

  expect compared > 20
}

type Ballast = many_fields | many_patterns

// Adds a rule that never fires, but makes one group of all that assign any field but the first, and
// too large to finish. With many fields that's clear from the start, and with patterns it isn't.
fn with_ballast(take world: World, ballast: Ballast) -> World {
  var rule = Rule("ballast").if_blank("ballast 0")
  for at in 1..world.columns.size {
    value = world.columns[at].values[world.model.allowed[at][0]]
    rule.assignments.push(Assignment {
      field: world.columns[at].field.name,
      source: :constant(value),
    })
  }

  for i in 0..if ballast == :many_fields { 30 } else { 9 } {
    field = Field.category("ballast {i}").never_blank()
    world.columns.push(Column { field, values: [], nameable: [] })
    rule = match ballast {
      :many_fields => rule.if_is(field.name, "x")
      :many_patterns => if i == 0 { rule } else { rule.if_same_as(field.name, "ballast {i - 1}") }
    }
  }

  world.rules.push(rule)
  world
}

test "a problem that's met early is shown, though it has to wait and its group can't finish" {
  set_time_limit(120s)
  (shape, ballast) = (each(Shape.all), each(Ballast.all))
  var compared = 0
  for seed in 0..world_count / 4 {
    world = with_ballast(World(shape, u32(seed)), ballast)
    if examine(with_followers(world, 1, []), 200).verdict() != :faulty { continue }

    rule_set = with_followers(world, 1, world.model.all_rules())
    for budget in [2_000, 3_000, 5_000] { expect examine(rule_set, budget).verdict() == :faulty }
    compared += 1
  }

  expect compared > 10
}

test "a group is unfinished only if the budget is spent, and else its examples are complete" {
  set_time_limit(120s)
  shape = each(Shape.all)
  var spent = 0, finished = 0
  for seed in 0..world_count / 4 {
    world = World(shape, u32(seed))
    rule_set = with_followers(world, seed % 4, world.model.all_rules())
    whole = examine(world.rule_set())
    for budget in [0, 10, 30, 60, 100, 200, 400, 800, 1_600] {
      found = examine(rule_set, budget)
      unspent = budget - found.groups.sum(group => group.steps)
      expect unspent >= 0
      expect (found.verdict() == :faulty) == (found.loops.size + found.conflicts.size > 0)
      if found.groups.any(group => not group.is_finished) {
        expect unspent <= rule_set.rules.size
        spent += 1
        continue
      }

      expect found.verdict() == whole.verdict()
      if found.loops.is_empty() {
        expect found.conflicts.is_empty() == whole.conflicts.is_empty()
        for each in found.conflicts {
          expect each.outcomes.all(outcome => outcome.priorities is not none)
        }
      }

      finished += 1
    }
  }

  expect spent > 200 and finished > 200
}

fn sound_groups(found: Report) -> Set<List<Text>> {
  groups =
    found.groups.filter(each => each.verdict is :order_independent | :feeds_faulty_or_unfinished)
  Set.of(groups.map(group => group.rules))
}

// A rule is independent just if its group and those that it feeds are sound, so that's kept too.
test "a group that's shown to be sound still is with each larger budget" {
  set_time_limit(120s)
  shape = each(Shape.all)
  var compared = 0
  for seed in 0..world_count / 10 {
    world = World(shape, u32(seed))
    rule_set = with_followers(world, seed % 3, world.model.all_rules())
    whole = examine(rule_set)
    if whole.groups.size < 2 or sound_groups(whole).is_empty() { continue }

    var before = Set<List<Text>>(), budget = 0
    while before != sound_groups(whole) {
      now = sound_groups(examine(rule_set, budget))
      expect now.has_all(before)
      (before, budget) = (now, budget + 1 + budget / 100)
    }

    for more in 0..40 {
      expect sound_groups(examine(rule_set, budget + more * more)) == before
    }

    compared += 1
  }

  expect compared > 10
}

// The second search doesn't promise this. About one world in 60,000 needs it and breaks the rule.
test "a loop names a rule that it only feeds just if that rule has priority over one of its own" {
  set_time_limit(120s)
  shape = each(Shape.all)
  for seed in 0..world_count {
    world = World(shape, u32(seed))
    found = examine(world.rule_set())
    for each in found.loops {
      firings = numbers_of(each.firings)
      fed = found.groups.filter(group => any_among(group.fed_by, firings))
      for rule in fed.flat_map(group => numbers_of(group.rules)) {
        if firings.has(rule) {
          expect firings.any(other => world.model.is_over(rule, other))
        }
      }
    }
  }
}

fn any_among(names: [Text], rules: [Int]) -> Bool { numbers_of(names).any(rule => rules.has(rule)) }

fn looping_rules(found: Report) -> Set<Text> { Set.of(found.loops.flat_map(each => each.firings)) }
