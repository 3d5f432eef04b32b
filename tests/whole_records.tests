// A report speaks of one group's fields at a time. These tests hold it to records that have every
// field, with every rule running.
import fixfight { examine }
import ./worlds { Shape, World }

const world_count = 1_000

test "suggested priorities choose their outcome whatever the other fields hold" {
  set_time_limit(120s)
  shape = each(Shape.all)
  for seed in 0..world_count {
    world = World(shape, u32(seed))
    for conflict in examine(world.rule_set()).conflicts {
      rows = world.model.rows().filter(row => world.agrees(row, conflict.record))
      for outcome in conflict.outcomes {
        model = world.with_priorities(outcome.priorities else continue).model
        ends = rows.flat_map(row => model.outcomes(model.all_rules(), row))
        expect ends.all(end => world.agrees(end, outcome.record))
      }
    }
  }
}
