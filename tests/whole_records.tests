// A report speaks of one group's fields at a time. These tests hold it to records that have every
// field, with every rule running.
import fixfight { Record, examine }
import ./worlds { Shape, World, numbers_of, world_count }

// Some firings, and the record that they should lead to.
type Way { firings: List<Int>, end: Record }

fn expect_on_whole_records(world: World, start: Record, ways: [Way]) {
  (model, all, inside) = (world.model, world.model.all_rules(), world.rules_for(start))
  outranking = all.filter(rule => {
    not inside.has(rule) and ways.any(way => way.firings.any(fired => model.is_over(rule, fired)))
  })

  rows = model.rows().filter(row => world.agrees(row, start))
  calm_rows = rows.filter(row => model.ready(outranking, row).is_empty())
  for row in calm_rows {
    for way in ways {
      expect model.replay(all, row, way.firings) is some(end) and world.agrees(end, way.end)
    }
  }

  // There's such a record, unless the rules that go first never stop.
  if calm_rows.is_empty() { expect rows.all(row => model.may_loop(outranking, row)) }
}

test "each example can be replayed on a record that has every field" {
  set_time_limit(120s)
  shape = each(Shape.all)
  for seed in 0..world_count {
    world = World(shape, u32(seed))
    found = examine(world.rule_set())
    for each in found.loops {
      way = Way { firings: numbers_of(each.firings), end: each.record }
      expect_on_whole_records(world, each.record, [way])
    }

    for conflict in found.conflicts {
      ways =
        conflict.outcomes.map(each => Way { firings: numbers_of(each.firings), end: each.record })
      expect_on_whole_records(world, conflict.record, ways)
    }
  }
}

test "suggested priorities choose their outcome whatever the other fields hold" {
  set_time_limit(120s)
  shape = each(Shape.all)
  for seed in 0..world_count {
    world = World(shape, u32(seed))
    for conflict in examine(world.rule_set()).conflicts {
      rows = world.model.rows().filter(row => world.agrees(row, conflict.record))
      for outcome in conflict.outcomes {
        model = world.with_priorities(outcome.priorities else continue).model
        ends = rows.flat_map(row => model.outcomes(model.all_rules(), row))
        expect ends.all(end => world.agrees(end, outcome.record))
      }
    }
  }
}

test "whatever other rules do, a sound group's fields end in one way" {
  set_time_limit(120s)
  shape = each(Shape.all)
  for seed in 0..world_count / 4 {
    world = World(shape, u32(seed))
    model = world.model
    groups = examine(world.rule_set()).groups.filter(group => {
      group.verdict is :order_independent | :feeds_faulty_or_unfinished
    })

    fields =
      groups.flat_map(group => numbers_of(group.rules)).flat_map(rule => model.fields_of(rule))
    for row in model.rows() {
      ends = model.outcomes(model.all_rules(), row)
      expect ends.all(end => fields.all(field => end[field] == ends[0][field]))
    }
  }
}
