import ../../tests/samples { flips, over }
import ../fields { Field }
import ../records { Record }
import ../rule_set { RuleSet }
import ../rules { Rule }
import ./groups { groups_of }

// Rules 0 and 1 flip f, and each has to wait while rule 2 copies it.
fn flips_that_wait() -> RuleSet {
  rules = flips("f") + [Rule("follow").set_from("g", "f")]
  fields = ["f", "g"].map(name => Field.one_of(name, ["x", "y"]))
  RuleSet(fields, rules, [over("follow", "f to y"), over("follow", "f to x")])
}

test "a walk goes the same way, in the same steps, however often it's resumed" {
  (portion, rule_set) = (each(2..=13), flips_that_wait())
  start = Record([("f", :category("x")), ("g", :blank)])
  machine = Machine(rule_set, groups_of(rule_set)[1], [start])
  var walk = Walk.around_loop(machine.examples[0], [0, 1])
  while not walk.is_over() { _ = walk.resume(machine, rule_set.ranking, portion) }
  expect walk.fired == [2, 0, 2, 1, 2, 0, 2, 1] and walk.status == :came_back(4)
  expect walk.steps == 16
}
