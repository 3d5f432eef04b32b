import fixfight { examine }
import ./worlds { World, numbers_of }

// Fixed seeds, so that every run tries the same wide spread of worlds.
const world_count = 300

test "each verdict is the one that trying every record gives" {
  set_time_limit(120s)
  var independent = 0
  for seed in 0..world_count {
    world = World(u32(seed))
    found = examine(world.rule_set())
    expect found.groups.flat_map(group => numbers_of(group.rules)).sorted()
      == world.model.all_rules()
    for group in found.groups {
      is_independent = world.model.is_order_independent(numbers_of(group.rules + group.fed_by))
      expect group.is_finished
      expect group.verdict == if is_independent { :order_independent } else { :faulty }
    }

    is_independent = world.model.is_order_independent(world.model.all_rules())
    expect found.verdict() == if is_independent { :order_independent } else { :faulty }
    if is_independent { independent += 1 }
  }

  expect world_count / 4 < independent < world_count * 3 / 4
}

test "a small budget can leave a verdict open, but never makes it wrong" (seed: u32, budget: u8) {
  world = World(seed)
  found = examine(world.rule_set(), budget)
  expect found.groups.sum(group => group.steps) <= budget
  for group in found.groups {
    is_independent = world.model.is_order_independent(numbers_of(group.rules + group.fed_by))
    match group.verdict {
      :order_independent => expect is_independent and group.is_finished
      :faulty => expect not is_independent
      :undecided => expect not group.is_finished
    }
  }
}
