// Short ways to write rules and read reports, for the tests and for the scripts in test/.
import fixfight { Field, Priority, Report, Rule, RuleSet }

pub fn categories(names: [Str]) -> List<Field> { names.map(name => Field.category(name)) }

// A field that holds any text for each that the rules use, in the order that they use them.
pub fn fields_of(rules: [Rule]) -> List<Field> {
  Set.of(rules.flat_map(rule => rule.fields().keys())).map(name => Field.category(name))
}

pub fn rule_set_of(rules: [Rule], priorities: [Priority] = []) -> RuleSet {
  RuleSet(fields_of(rules), rules, priorities)
}

pub fn over(higher: Str, lower: Str) -> Priority { Priority { higher, lower } }

pub fn fill(name: Str, field: Str, category: Str) -> Rule {
  Rule(name).if_blank(field).set(field, category)
}

// Tests that the fields "other 0", "other 1" and so on are blank. Each one doubles the group.
pub fn widened(take rule: Rule, count: Size) -> Rule {
  for i in 0..count { rule = rule.if_blank("other {i}") }
  rule
}

// "b" races with "c", and "a" feeds all of the others.
pub fn race_and_bystander() -> RuleSet {
  rule_set_of([
    fill("a", "x", "1"),
    fill("b", "y", "1").if_not_blank("x"),
    fill("c", "z", "1").if_blank("y"),
    fill("d", "w", "1").if_not_blank("x"),
  ])
}

// The lines that come after the examples.
pub fn summary_of(found: Report) -> List<Text> {
  "{found}".split_text("\n\n").last().map(part => part.lines().map(line => copy line)) else []
}
