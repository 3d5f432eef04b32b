// Short ways to write rules and read reports, for the tests and for the scripts in test/.
import fixfight { Field, Priority, Report, Rule, RuleSet }

pub fn categories(names: [Str]) -> List<Field> { names.map(name => Field.category(name)) }

// A field that holds any text for each that the rules use, in the order that they use them.
pub fn fields_of(rules: [Rule]) -> List<Field> {
  Set.of(rules.flat_map(rule => rule.fields().keys())).map(name => Field.category(name))
}

pub fn rule_set_of(rules: [Rule], priorities: [Priority] = []) -> RuleSet {
  RuleSet(fields_of(rules), rules, priorities)
}

pub fn over(higher: Str, lower: Str) -> Priority { Priority { higher, lower } }

// Each pair is a higher rule and a lower one.
pub fn ranks(pairs: [(Str, Str)]) -> List<Priority> {
  pairs.map(((higher, lower)) => over(higher, lower))
}

pub fn fill(name: Str, field: Str, category: Str) -> Rule {
  Rule(name).if_blank(field).set(field, category)
}

// Each rule fills the field with its own name.
pub fn rivals(field: Str, names: [Str]) -> List<Rule> { names.map(name => fill(name, field, name)) }

pub fn rename(field: Str, from: Str, to: Str) -> Rule {
  Rule("{from} to {to}").if_is(field, from).set(field, to)
}

// The rule "ab" changes f from a to b.
pub fn moves(names: [Str]) -> List<Rule> {
  names.map(name => Rule { ..rename("f", name[..1], name[1..]), name })
}

// Two rules that undo each other, such as "f to y" and "f to x".
pub fn flips(field: Str, a: Str = "x", b: Str = "y") -> List<Rule> {
  [(a, b), (b, a)].map(((from, to)) => Rule { ..rename(field, from, to), name: "{field} to {to}" })
}

// Tests that the fields "other 0", "other 1" and so on are blank. Each one doubles the group.
pub fn widened(take rule: Rule, count: Size) -> Rule {
  for i in 0..count { rule = rule.if_blank("other {i}") }
  rule
}

// "b" races with "c", and "a" feeds all of the others.
pub fn race_and_bystander() -> RuleSet {
  rule_set_of([
    fill("a", "x", "1"),
    fill("b", "y", "1").if_not_blank("x"),
    fill("c", "z", "1").if_blank("y"),
    fill("d", "w", "1").if_not_blank("x"),
  ])
}

// The lines that come after the examples.
pub fn summary_of(found: Report) -> List<Text> {
  "{found}".split_text("\n\n").last().map(part => part.lines().map(line => copy line)) else []
}
