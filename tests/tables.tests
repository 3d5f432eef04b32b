// A table should cost steps for its rows, and not for how many results they have.
import fixfight { Field, Rule, RuleSet, examine, settle }
import ./samples { categories, fields_of, over, rule_set_of }

type Rows = Int where 8 <= it <= 60
type Style = filling | overwriting | by_range | two_results
type Neighbor = reader | overwriting_reader | key_default | key_rename | default | retire | repeat

fn row(style: Style, number: Int, result: Str) -> Rule {
  rule = Rule("row {number}").set("name", result)
  match style {
    :filling => rule.if_is("sku", "S{number}").if_blank("name")
    :overwriting => rule.if_is("sku", "S{number}")
    :by_range => rule.if_between("price", number * 10, number * 10 + 9).if_blank("name")
    :two_results => rule.if_is("sku", "S{number}").set("short name", "short {result}")
  }
}

fn rule_for(neighbor: Neighbor) -> Rule {
  rule = Rule(neighbor.name)
  match neighbor {
    :reader => rule.if_is("name", "N0").if_blank("mark").set("mark", "yes")
    :overwriting_reader => rule.if_is_not("name", "N1").set("note", "yes")
    :key_default => rule.if_blank("sku").set("sku", "S2")
    :key_rename => rule.if_is("sku", "S3").set("sku", "unknown")
    :default => rule.if_blank("name").set("name", "unknown")
    :retire => rule.if_is("name", "N0").set_blank("name")
    :repeat => rule.if_is("sku", "S5").if_blank("name").set("name", "oops")
  }
}

// The first rows have a result each, which their neighbors may name, and the rest share the last.
fn table_of(style: Style, rows: Size, results: Size, neighbors: [Neighbor]) -> List<Rule> {
  List.filled_by(rows, i => row(style, i, "N{min(i, results - 1)}"))
    + Set.of(neighbors).map(neighbor => rule_for(neighbor))
}

fn steps_for(rules: [Rule], is_reversed: Bool) -> (Int, Int) {
  fields =
    fields_of(rules).map(each => if each.name == "price" { Field.number("price") } else { each })
  rule_set = RuleSet(if is_reversed { fields.reversed() } else { fields }, rules)
  (examine(rule_set).groups.sum(group => group.steps), settle(rule_set).steps)
}

test "a result for each row takes about as many steps as a few do" (
  style: Style,
  rows: Rows,
  neighbors: [Neighbor],
  is_reversed: Bool,
) {
  few = steps_for(table_of(style, rows, 4, neighbors), is_reversed)
  many = steps_for(table_of(style, rows, rows, neighbors), is_reversed)
  expect many.0 <= few.0 * 5 / 4 and many.1 <= few.1 * 5 / 4
}

// On any other name, "lock" and "rename" race too, and that hides the first race. "clear" puts all
// of the rules in one group.
test "a conflict is shown although it's only decided where a field already holds its result" {
  starts = ["x", "y"].map(to => Rule(to).if_blank("kind").set("kind", to).set_blank("lock"))
  rename = Rule("rename").if_not_blank("kind").if_blank("lock").set("name", "N")
  lock = Rule("lock").if_not_blank("kind").if_blank("lock").set("lock", "on")
  fields = categories(["kind", "lock", "name"])
  clear = Rule("clear").if_is("name", "void").if_is("kind", "void").set("kind", "none")
  found = examine(RuleSet(fields, starts + [rename, lock, clear]))
  expect found.conflicts.any(each => each.rules == ["x", "y"])
}

test "a repeated key in a table that overwrites is a loop, which no priority ends" {
  rows = List.filled_by(20, i => row(:overwriting, i, "N{i}"))
  rules = rows + [Rule("repeat").if_is("sku", "S5").set("name", "oops")]
  for rule_set in [rule_set_of(rules), rule_set_of(rules, [over("row 5", "repeat")])] {
    found = examine(rule_set)
    expect found.loops.map(each => each.firings.sorted()) == [["repeat", "row 5"]]
    expect found.conflicts.is_empty()

    settlement = settle(rule_set)
    expect settlement.priorities().is_empty() and settlement.verdict() == :loops_remain
  }
}
