import ../../tests/samples { categories, fill, over, rivals }
import ../fields { Field }
import ../rule_set { Priority, RuleSet }
import ../rules { Rule }
import ./classes { classes_of }
import ./groups { groups_of }

fn machine_of(rule_set: RuleSet) -> Machine { Machine(rule_set, groups_of(rule_set)[0]) }

fn explore(machine: Machine, ranking: Ranking, budget: Int, examples: [State] = []) -> Exploration {
  var found = Exploration()
  found.resume(machine, ranking, budget, examples)
  found
}

fn two_defaults(priorities: [Priority] = []) -> RuleSet {
  RuleSet([Field.one_of("a", ["x", "y"])], rivals("a", ["x", "y"]), priorities)
}

// Each state, with the states that it leads to.
fn described(rule_set: RuleSet) -> List<Text> {
  machine = machine_of(rule_set)
  found = explore(machine, rule_set.ranking, 1_000)
  expect found.is_finished
  records = found.states.map(state => "{machine.record(state)}")
  List.filled_by(records.size, id => {
    ([records[id]] + found.firings_from(u32(id)).map(firing => records[firing.target])).join(" > ")
  })
}

test "each ready rule is followed, and the quietest state comes first" {
  expect described(two_defaults()) == [`a = "x"`, `a = blank > a = "x" > a = "y"`, `a = "y"`]
  expect described(two_defaults([over("y", "x")])) == [`a = "x"`, `a = blank > a = "y"`, `a = "y"`]
}

test "of the starts that differ only by renaming, one is tried" {
  fields = ["a", "b"].map(name => Field.category(name).never_blank())
  expect described(RuleSet(fields, [Rule("r").set_from("b", "a")])) == [
    `a = "other 1", b = "other 1"`,
    `a = "other 1", b = "other 2" > a = "other 1", b = "other 1"`,
  ]
}

test "three states and two firings take five steps" {
  rule_set = two_defaults()
  budget = each(0..=6)
  found = explore(machine_of(rule_set), rule_set.ranking, budget)
  expect found.is_finished == (budget >= 5)
  expect found.steps == [0, 1, 1, 1, 4, 5, 5][budget]
}

test "an exploration that's resumed gets just where it would have in one go" {
  (portion, example_count) = (each(1..=9), each(0, 5))
  rules = [
    fill("a", "a", "x"),
    Rule("b").set_from("b", "a"),
    Rule("c").if_blank("c").set_from("c", "b"),
    Rule("back").if_is("c", "x").set_from("a", "b"),
  ]

  rule_set = RuleSet(categories(["a", "b", "c"]), rules)
  (machine, ranking) = (machine_of(rule_set), rule_set.ranking)
  states = explore(machine, ranking, 1_000).states.keys()
  examples = states.last_items(example_count)
  var found = Exploration(), budget = 0
  while not found.is_finished {
    budget += portion
    if budget - found.steps < found.next_cost { continue }
    found.resume(machine, ranking, budget - found.steps, examples)
    at_once = explore(machine, ranking, budget, examples)
    expect found.states.keys() == at_once.states.keys() and found.firings == at_once.firings
    expect found.steps == at_once.steps and found.is_finished == at_once.is_finished
    expect found.starts == at_once.starts
  }

  expect found.states.size == states.size and states.size > 30
}

// The rule tells each field's three values apart and never fires, so each state has to be a start.
test "every combination of classes is a start" {
  width = each(1..=9)
  var fields = List<Field>(), rule = Rule("r")
  for i in 0..width {
    fields.push(Field.one_of("f{i}", ["x", "y"]))
    rule = rule.if_is("f{i}", "x").if_is("f{i}", "y")
  }

  rule_set = RuleSet(fields, [rule])
  found = explore(machine_of(rule_set), rule_set.ranking, 100_000)
  expect found.is_finished and found.states.size == 3.pow(width)
  expect classes_of(rule_set, groups_of(rule_set)[0]).fewest_states() == F64(3.pow(width))
}

// For each start of one pool, which of its fields are equal. Each field is given the position of
// the first that holds the same value. The rule joins the fields, and never fires.
fn equalities(fields: [Field]) -> List<List<Int?>> {
  var rule = Rule("r").if_blank(fields[0].name)
  for field in fields[1..] { rule = rule.set_from(field.name, fields[0].name) }
  rule_set = RuleSet(fields.map(field => field.never_blank()), [rule])
  machine = machine_of(rule_set)
  found = explore(machine, rule_set.ranking, 100_000)
  expect found.is_finished
  found.states.map(state => {
    values = machine.record(state).values.values()
    values.map(value => values.find(value))
  })
}

// The expected counts are the Bell numbers, which count the ways to divide things into sets.
test "there's one start for each way in which a pool's fields can be equal or differ" {
  (width, ways) = each((1, 1), (2, 2), (3, 5), (4, 15), (5, 52), (6, 203), (7, 877), (8, 4_140))
  patterns = equalities(List.filled_by(width, i => Field.category("f{i}")))
  expect patterns.size == ways and Set.of(patterns).size == ways
}

// Four fields can be divided into one set in 1 way, into two in 7, and into three in 6.
test "a class with fewer values than its pool has fields uses them all" {
  patterns = equalities(List.filled_by(4, i => Field.one_of("f{i}", ["x", "y", "z"])))
  expect patterns.size == 14 and Set.of(patterns).size == 14
}
