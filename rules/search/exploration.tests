import ../fields { Field }
import ../rule_set { Priority, RuleSet }
import ../rules { Rule }
import ./groups { groups_of }

fn machine_of(rule_set: RuleSet) -> Machine { Machine(rule_set, groups_of(rule_set)[0]) }

fn two_defaults(priorities: [Priority] = []) -> RuleSet {
  rules = ["x", "y"].map(name => Rule(name).if_blank("a").set("a", name))
  RuleSet([Field.one_of("a", ["x", "y"])], rules, priorities)
}

// Each state, with the states that it leads to.
fn described(rule_set: RuleSet) -> List<Text> {
  machine = machine_of(rule_set)
  found = explore(machine, rule_set.ranking, 1_000)
  expect found.is_finished
  records = found.states.map(state => "{machine.record(state)}")
  List.filled_by(records.size, id => {
    ([records[id]] + found.firings_from(u32(id)).map(firing => records[firing.target])).join(" > ")
  })
}

test "each ready rule is followed, and the quietest state comes first" {
  expect described(two_defaults()) == [`a = "x"`, `a = blank > a = "x" > a = "y"`, `a = "y"`]
  expect described(two_defaults([Priority { higher: "y", lower: "x" }]))
    == [`a = "x"`, `a = blank > a = "y"`, `a = "y"`]
}

test "of the starts that differ only by renaming, one is tried" {
  fields = ["a", "b"].map(name => Field.category(name).never_blank())
  expect described(RuleSet(fields, [Rule("r").set_from("b", "a")])) == [
    `a = "other 1", b = "other 1"`,
    `a = "other 1", b = "other 2" > a = "other 1", b = "other 1"`,
  ]
}

test "three states and two firings take five steps" {
  rule_set = two_defaults()
  budget = each(0..=6)
  found = explore(machine_of(rule_set), rule_set.ranking, budget)
  expect found.is_finished == (budget >= 5)
  expect found.steps == [0, 1, 1, 1, 4, 5, 5][budget]
}

// The rule tells each field's three values apart and never fires, so each state has to be a start.
test "every combination of classes is a start" {
  width = each(1..=9)
  var fields = List<Field>(), rule = Rule("r")
  for i in 0..width {
    fields.push(Field.one_of("f{i}", ["x", "y"]))
    rule = rule.if_is("f{i}", "x").if_is("f{i}", "y")
  }

  rule_set = RuleSet(fields, [rule])
  found = explore(machine_of(rule_set), rule_set.ranking, 100_000)
  expect found.is_finished and found.states.size == 3.pow(width)
}
