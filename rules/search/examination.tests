import ../../tests/samples { fill, over }
import ../../tests/worlds { Shape, World, world_count }
import ../fields { Field }
import ../rules { Rule }

// Explores, and gathers what that found as if it had ended a stage.
fn Inquiry.explore_stage(edit self, allowance: Int, edit findings: Findings) {
  _ = @explore(allowance, edit findings)
  @gather_latest(edit findings)
}

test "a conflict that one turn sees only part of is shown once, and whole" {
  rules = List.filled_by(10, i => fill("v{i}", "a", "v{i}"))
  rule_set = RuleSet([Field.category("a")], rules)
  var inquiry = Inquiry(0, groups_of(rule_set)[0], rule_set), findings = Findings { rule_set }
  inquiry.explore_stage(each(0..=22), edit findings)
  inquiry.explore_stage(22, edit findings)
  expect inquiry.is_finished() and inquiry.steps == 22 and inquiry.drafts.is_empty()
  expect findings.conflicts == examine(rule_set, 22).conflicts
  expect findings.conflicts.map(each => each.outcomes.size) == [10]
}

fn Inquiry.complete_in_short_turns(edit self, edit findings: Findings) {
  while @has_incomplete_example() {
    findings.pursued.clear()
    _ = @complete(findings.rule_set.rules.size + 1, edit findings)
  }
}

// Few conflicts lack priorities just because a search was cut short, so it takes many to meet some.
test "wherever a search is cut short, completing its conflicts gives them priorities" {
  set_time_limit(120s)
  var lacking = 0
  for seed in 0..world_count {
    for shape in [Shape.wide, :followed] {
      world = World(shape, u32(seed))
      rule_set = world.rule_set()
      for group in groups_of(rule_set) {
        var explored = Inquiry(0, group, rule_set), seen = Findings { rule_set }
        while explored.steps < 60 and not explored.search.found.is_finished {
          explored.explore_stage(explored.search.found.next_cost, edit seen)
          if explored.drafts.is_empty() and explored.leads.is_empty() { continue }

          var inquiry = copy explored, findings = copy seen
          inquiry.complete_in_short_turns(edit findings)
          if inquiry.drafts.any(draft => not draft.is_complete()) {
            expect not findings.conflicts.is_empty()
            lacking += 1
          }

          for conflict in findings.conflicts {
            (rules, row) = (world.rules_for(conflict.record), world.row_of(conflict.record))
            expect conflict.outcomes.all(outcome => outcome.priorities is not none)
              or world.model.may_loop(rules, row)
          }
        }
      }
    }
  }

  expect lacking > 0
}

// Only the way to "d" has to wait, and it's the last that the search tries.
fn conflict_whose_last_outcome_waits() -> RuleSet {
  rules = [("", "x"), ("", "y"), ("", "b"), ("b", "d")].map(((from, to)) => {
    Rule(to).if_is("f", from).set("f", to)
  })

  fields = [Field.one_of("f", ["x", "y", "b", "d"]), Field.category("g")]
  follow = Rule("follow").if_is("f", "b").set("g", "b")
  RuleSet(fields, rules + [follow], [over("follow", "d")])
}

test "a conflict that could be shown isn't lost when more of it turns out to wait" {
  rule_set = conflict_whose_last_outcome_waits()
  var inquiry = Inquiry(0, groups_of(rule_set)[0], rule_set), findings = Findings { rule_set }
  while inquiry.drafts.is_empty() {
    inquiry.explore_stage(inquiry.search.found.next_cost, edit findings)
    expect not inquiry.search.found.is_finished
  }

  inquiry.explore_stage(100, edit findings)
  expect inquiry.has_incomplete_example() and findings.conflicts.is_empty()
  inquiry.wind_up(edit findings)
  expect findings.conflicts.map(each => each.rules) == [["x", "y"]]
}

test "a group stops completing an example once another has shown it" {
  rule_set = conflict_whose_last_outcome_waits()
  [feeder, follower] = groups_of(rule_set) else panic("there are two groups")
  var first = Inquiry(0, feeder, rule_set), second = Inquiry(1, follower, rule_set)
  var findings = Findings { rule_set }
  _ = first.explore(100, edit findings)
  expect first.complete(2, edit findings) == 2 and not first.is_finished()

  _ = second.explore(100, edit findings)
  expect first.complete(100, edit findings) == 0
  expect first.is_finished() and first.soundness(findings) == :faulty
}
