// How `examine` counts its budget, and who gets it. The tests on rule sets that are written out
// come first, and then those on random worlds. Settling's are in settling_budget.tests.
import fixfight { Assignment, Field, Report, Rule, RuleSet, default_budget, examine, settle }
import ./samples {
  Part, categories, chain, fill, flips, independent_rules, joined, looping_rules, over, part_of,
  race_and_bystander, rename, rivals, rule_set_of, shipping_rules, summary_of, waiting_conflict,
  widened,
}
import ./worlds { Column, Shape, World, any_among, world_count }

fn steps_of(found: Report) -> Int { found.groups.sum(group => group.steps) }

test "a group's steps cover its first search, its walks and its second search" {
  found = examine(joined([waiting_conflict(1)]))
  expect found.groups[0].rules.has("a to b") and found.groups[0].steps == 80
}

test "sound rules are shown to be so by any budget that covers their steps" {
  set_time_limit(120s)
  rule_set = joined([chain("f", 8), chain("g", 8, only_fills: true)])
  found = examine(rule_set, each(default_budget, 1_415_732))
  expect found.verdict() == :order_independent and steps_of(found) == 1_415_732
}

test "one step short, they're undecided and the budget is spent" {
  set_time_limit(120s)
  found = examine(joined([chain("f", 8), chain("g", 8, only_fills: true)]), 1_415_731)
  expect found.verdict() == :undecided and 1_415_715 <= steps_of(found) <= 1_415_731
}

test "one step short of finishing, rules are undecided" {
  rule_set = rule_set_of([fill("x", "a", "x")])
  needed = examine(rule_set).groups[0].steps
  expect examine(rule_set, needed).verdict() == :order_independent
  expect examine(rule_set, needed - 1).verdict() == :undecided
}

test "groups that are too large don't starve a small one" {
  found = examine(joined([chain("f", 12), part_of([fill("x", "a", "x")])]), 1_000)
  expect found.groups[11].verdict == :undecided and found.groups[12].verdict == :order_independent
  expect found.verdict() == :undecided
  expect 980 < steps_of(found) <= 1_000
}

test "rules that follow from one field don't multiply each other's states" {
  followers = List.filled_by(40, i => Rule("follow {i}").if_is("a", "x").set("f{i}", "y"))
  rule_set = rule_set_of(followers + [fill("x", "a", "x")])
  expect examine(rule_set, 1_000).verdict() == :order_independent
}

test "a group that can finish gets more than an equal share" {
  table_rows =
    List.filled_by(20, i => Rule("row {i}").if_is("a", "{i}").if_blank("b").set("b", "{i}"))
  followers = List.filled_by(40, i => Rule("follow {i}").if_is("b", "0").set("f{i}", "y"))
  found = examine(rule_set_of(table_rows + followers), 2_000)
  expect found.groups[0].verdict == :feeds_faulty_or_unfinished
  expect found.groups[0].is_finished and found.groups[0].steps > 2_000 / 41
  expect found.groups.all(group => group.steps > 20)
}

test "a loop is found although its group is too large to finish" {
  names = List.filled_by(30, i => "f{i}")
  var rules = List<Rule>(), reset = Rule("reset").if_is("f0", "reset")
  for name in names {
    rules.push(Rule("fill {name}").if_blank(name).set(name, "x"))
    reset = reset.set(name, "x")
  }

  rules.extend([reset, rename("f29", "p", "q"), rename("f29", "q", "p")])
  found = examine(rule_set_of(rules), 1_000)
  expect not found.groups[0].is_finished and found.verdict() == :faulty
  expect found.loops.map(each => each.firings) == [["p to q", "q to p"]]
}

test "a conflict is shown beside groups that use up the budget" {
  found = examine(joined([chain("f", 12), part_of(rivals("a", ["x", "y"]))]), 1_000)
  expect found.verdict() == :faulty and found.conflicts.map(each => each.rules) == [["x", "y"]]
  expect 986 <= steps_of(found) <= 1_000
}

fn expect_waiting_conflict(found: Report) {
  [only] = found.conflicts else panic("there's one conflict")
  expect found.verdict() == :faulty and only.rules == ["a to b", "a to c"]
  expect only.outcomes.map(each => each.record.values["f"]) == [:category("d"), :category("c")]
  expect only.outcomes.all(each => each.priorities is not none)
}

test "completing a conflict may take more than an equal share" {
  set_time_limit(120s)
  found = examine(joined([waiting_conflict(200)]))
  expect_waiting_conflict(found)
  expect found.groups.all(group => group.is_finished and group.verdict == :faulty)
}

test "a group whose example is complete is finished, although its second search isn't" {
  found = examine(joined([waiting_conflict(each(8, 9))]))
  expect_waiting_conflict(found)
  expect found.conflicts[0].outcomes.map(each => each.priorities)
    == [some([over("a to b", "a to c")]), some([over("a to c", "a to b")])]

  expect found.groups.all(group => group.is_finished) and steps_of(found) <= 250_000
}

// The conflict takes more than half of this budget, and the chain would take all of it.
test "completing a conflict comes before exploring further" {
  found = examine(joined([chain("g", 12), waiting_conflict(100)]), 30_000)
  expect_waiting_conflict(found)
  expect found.groups[12].is_finished and found.groups[12].steps > 15_000
  expect 30_000 - 115 <= steps_of(found) <= 30_000
}

// The loop waits for one rule, and its group is explored after the conflict's.
test "a conflict that can't be completed leaves each later group its reserve" {
  small = Part {
    fields: categories(["s", "t", "u"]),
    rules: flips("s").map(rule => rule.if_is_not("u", "p")) + [Rule("follow").set_from("t", "s")],
    priorities: [over("follow", "s to x")],
  }

  found = examine(joined([waiting_conflict(200), small]), 40_000)
  expect found.conflicts.is_empty() and found.groups[0].verdict == :undecided
  expect found.loops.size == 1 and found.groups.last_items(2).all(group => group.is_finished)
  expect 40_000 - 206 <= steps_of(found) <= 40_000
}

test "a conflict that's completed over several turns has all of its outcomes" {
  var part = waiting_conflict(12)
  part.rules.extend([rename("f", "a", "e"), rename("f", "a", "g")])
  found = examine(joined([part]), 1_500 + 50 * each(0..30))
  expect found.conflicts.map(each => each.outcomes.size) == [4] and found.groups[0].is_finished
}

// The conflict keeps each of the chain's groups to its reserve, and the fifth needs more than that.
test "groups that can finish get what's left before those that are too large" {
  rule_set = joined([chain("g", 24), waiting_conflict(30)])
  found = examine(rule_set, 30_000)
  expect_waiting_conflict(found)
  expect found.groups.first_items(5).all(group => group.is_finished)
  expect 30_000 - rule_set.rules.size <= steps_of(found) <= 30_000
}

test "more steps for a conflict don't cost sound rules their verdict" {
  rule_set = joined([chain("g", 2, only_fills: true), waiting_conflict(1)])
  var before = Set<Text>()
  for budget in 0..400 {
    now = independent_rules(examine(rule_set, budget))
    expect (budget, before.difference(now).keys()) == (budget, [])
    before = now
  }

  expect before.size == 2
}

test "the largest budget gives the same answers as the default, and a budget of 0 gives none" {
  rule_set = race_and_bystander()
  expect examine(rule_set, Int.max_value()) == examine(rule_set)
  expect settle(rule_set, budget: Int.max_value()) == settle(rule_set)
  expect "{settle(rule_set, budget: 0)}" == """
    Not fully explored within the budget: "a", "b", "c", "d"
    Verdict: undecided
    """
}

// The conflict has to wait for "label", and "empty" makes its group far too large to finish.
test "a conflict is shown although it has to wait, and its group can't finish" {
  set_time_limit(120s)
  empty = widened(fill("empty", "zone", "none").if_is("ship", "none"), 30)
  rules = shipping_rules() + [fill("home", "zone", "home").if_is("ship", "US"), empty]
  found = examine(rule_set_of(rules, [over("label", "home")]), each(2_000, default_budget))
  expect found.verdict() == :faulty

  conflict =
    found.conflicts.first_where(each => each.rules == ["fill", "unknown"]) else panic("it's shown")
  expect conflict.outcomes.all(outcome => outcome.priorities is not none)
  expect summary_of(found)[0] == `Independent of order: "label"`
}

test "a group can be both faulty and not fully explored" {
  rules = [fill("x", "a", "x"), fill("y", "a", "y"), widened(fill("wide", "a", "z"), 30)]
  expect summary_of(examine(rule_set_of(rules), 1_000)) == [
    `In a fault or fed by one: "x", "y", "wide"`,
    `Not fully explored within the budget: "x", "y", "wide"`,
  ]
}

test "a budget of just the steps that independent rules take is enough" {
  set_time_limit(120s)
  shape = each(Shape.all)
  for seed in 0..world_count {
    rule_set = World(shape, u32(seed)).rule_set()
    found = examine(rule_set)
    if found.verdict() != :order_independent { continue }
    steps = steps_of(found)
    expect examine(rule_set, steps) == found
    expect examine(rule_set, steps - 1).verdict() == :undecided
  }
}

// The report on the least budget, from this one up, that lets the first group take these steps.
fn once_group_takes(steps: Int, rule_set: RuleSet, budget: Int) -> Report {
  for enough in budget..=budget * 2 {
    found = examine(rule_set, enough)
    if found.groups[0].steps >= steps { return found }
  }

  panic("the group never gets that far")
}

// The priority changes what the follower's records cost, so the world's one group may need a larger
// budget to get as far with it.
test "an example that waits for nothing is shown, whatever the budget" {
  set_time_limit(120s)
  shape = each(Shape.all)
  var compared = 0
  for seed in 0..world_count {
    world = World(shape, u32(seed))
    alone = examine(world.rule_set())
    if alone.groups.size > 1 or alone.loops.size + alone.conflicts.size < 2 { continue }

    waits = world.model.all_rules().filter(rule => rule == 0 or world.model.is_over(0, rule))
    (unranked, ranked) = (world.with_followers(1, []), world.with_followers(1, [0]))
    for budget in 0..200 by 5 {
      before = examine(unranked, budget)
      after = once_group_takes(before.groups[0].steps, ranked, budget)
      for each in before.loops {
        if each.record.values.has("copy 0") or any_among(each.firings, waits) { continue }
        expect looping_rules(after).has_all(Set.of(each.firings))
        compared += 1
      }

      for each in before.conflicts {
        if each.record.values.has("copy 0") { continue }
        if each.outcomes.any(outcome => any_among(outcome.firings, waits)) { continue }
        expect after.conflicts.any(other => other.rules == each.rules)
        compared += 1
      }
    }
  }

  expect compared > 100
}

type Ballast = many_fields | many_patterns

// Adds a rule that never fires, but makes one group of all that assign any field but the first, and
// too large to finish. With many fields that's clear from the start, and with patterns it isn't.
fn with_ballast(take world: World, ballast: Ballast) -> World {
  var rule = Rule("ballast").if_blank("ballast 0")
  for at in 1..world.columns.size {
    value = world.columns[at].values[world.model.allowed[at][0]]
    rule.assignments.push(Assignment {
      field: world.columns[at].field.name,
      source: :constant(value),
    })
  }

  for i in 0..if ballast == :many_fields { 30 } else { 9 } {
    field = Field.category("ballast {i}").never_blank()
    world.columns.push(Column { field, values: [], nameable: [] })
    rule = match ballast {
      :many_fields => rule.if_is(field.name, "x")
      :many_patterns => if i == 0 { rule } else { rule.if_same_as(field.name, "ballast {i - 1}") }
    }
  }

  world.rules.push(rule)
  world
}

test "a problem that's met early is shown, though it has to wait and its group can't finish" {
  set_time_limit(120s)
  (shape, ballast) = (each(Shape.all), each(Ballast.all))
  var compared = 0
  for seed in 0..world_count / 4 {
    world = with_ballast(World(shape, u32(seed)), ballast)
    if examine(world.with_followers(1, []), 200).verdict() != :faulty { continue }

    rule_set = world.with_followers(1, world.model.all_rules())
    for budget in [2_000, 3_000, 5_000] { expect examine(rule_set, budget).verdict() == :faulty }
    compared += 1
  }

  expect compared > 10
}

test "a group is unfinished only if the budget is spent, and else its examples are complete" {
  set_time_limit(120s)
  shape = each(Shape.all)
  var spent = 0, finished = 0
  for seed in 0..world_count / 4 {
    world = World(shape, u32(seed))
    rule_set = world.with_followers(seed % 4, world.model.all_rules())
    whole = examine(world.rule_set())
    for budget in [0, 10, 30, 60, 100, 200, 400, 800, 1_600] {
      found = examine(rule_set, budget)
      unspent = budget - steps_of(found)
      expect unspent >= 0
      expect (found.verdict() == :faulty) == (found.loops.size + found.conflicts.size > 0)
      if found.groups.any(group => not group.is_finished) {
        expect unspent <= rule_set.rules.size
        spent += 1
        continue
      }

      expect found.verdict() == whole.verdict()
      if found.loops.is_empty() {
        expect found.conflicts.is_empty() == whole.conflicts.is_empty()
        for each in found.conflicts {
          expect each.outcomes.all(outcome => outcome.priorities is not none)
        }
      }

      finished += 1
    }
  }

  expect spent > 200 and finished > 200
}

fn sound_groups(found: Report) -> Set<List<Text>> {
  groups =
    found.groups.filter(each => each.verdict is :order_independent | :feeds_faulty_or_unfinished)
  Set.of(groups.map(group => group.rules))
}

// A rule is independent just if its group and those that it feeds are sound, so that's kept too.
test "a group that's shown to be sound still is with each larger budget" {
  set_time_limit(120s)
  shape = each(Shape.all)
  var compared = 0
  for seed in 0..world_count / 10 {
    world = World(shape, u32(seed))
    rule_set = world.with_followers(seed % 3, world.model.all_rules())
    whole = examine(rule_set)
    if whole.groups.size < 2 or sound_groups(whole).is_empty() { continue }

    var before = Set<List<Text>>(), budget = 0
    while before != sound_groups(whole) {
      now = sound_groups(examine(rule_set, budget))
      expect now.has_all(before)
      (before, budget) = (now, budget + 1 + budget / 100)
    }

    for more in 0..40 {
      expect sound_groups(examine(rule_set, budget + more * more)) == before
    }

    compared += 1
  }

  expect compared > 10
}
