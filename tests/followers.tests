// Adds rules to a world that only copy one of its fields. They can keep the world's own rules
// waiting, but can't change what those do, so they shouldn't hide a problem.
import fixfight { Conflict, Report, examine }
import ./samples { looping_rules }
import ./worlds { Shape, World, any_among, numbers_of, world_count }

fn is_shown(conflict: Conflict, found: Report) -> Bool {
  found.conflicts.any(other => {
    conflict.rules.count(rule => other.rules.has(rule)) >= min(2, conflict.rules.size)
  })
}

// One conflict can hide another. A rule that a conflict waits for may bring in a second one, which
// is a firing further on. If the budget then runs out on the first one's group, only that is shown.
fn is_hidden(conflict: Conflict, found: Report, world: World) -> Bool {
  rule_set = world.rule_set()
  next_records = conflict.rules.map(rule => rule_set.replay(conflict.record, [rule]))
  found.groups.any(group => group.rules.has(conflict.rules[0]) and not group.is_finished)
    and found.conflicts.any(other => next_records.any(next => {
      next.values.all((field, value) => other.record.values.get(field) == value)
    }))
}

// The followers can fire in more orders than the budget covers. On about one seed in a thousand
// beyond these, a loop hides a conflict, or a loop's example does without one of its waits.
test "however many followers a loop or a conflict waits for, it's shown unless another hides it" {
  set_time_limit(120s)
  var hidden = 0
  for shape in Shape.all {
    var compared = 0
    for seed in 0..world_count / 4 {
      world = World(shape, u32(seed))
      alone = examine(world.rule_set())
      if alone.verdict() != :faulty { continue }

      found = examine(world.with_followers(14, world.model.all_rules()), 200_000)
      expect looping_rules(found).has_all(looping_rules(alone))
      for each in alone.conflicts {
        if is_shown(each, found) { continue }
        expect is_hidden(each, found, world)
        hidden += 1
      }

      compared += 1
    }

    expect compared > 20
  }

  // That's rare, and mustn't become an excuse for losing conflicts.
  expect hidden <= 1
}

// The second search doesn't promise this. About one world in 60,000 needs it and breaks the rule.
test "a loop names a rule that it only feeds just if that rule has priority over one of its own" {
  set_time_limit(120s)
  shape = each(Shape.all)
  for seed in 0..world_count {
    world = World(shape, u32(seed))
    found = examine(world.rule_set())
    for each in found.loops {
      firings = numbers_of(each.firings)
      fed = found.groups.filter(group => any_among(group.fed_by, firings))
      for rule in fed.flat_map(group => numbers_of(group.rules)) {
        if firings.has(rule) {
          expect firings.any(other => world.model.is_over(rule, other))
        }
      }
    }
  }
}
