// Short ways to write rules and read reports, for the tests and for the scripts in test/.
import fixfight { Field, Priority, Report, Rule, RuleSet }

pub fn categories(names: [Str]) -> List<Field> { names.map(name => Field.category(name)) }

// A field that holds any text for each that the rules use, in the order that they use them.
pub fn fields_of(rules: [Rule]) -> List<Field> {
  Set.of(rules.flat_map(rule => rule.fields().keys())).map(name => Field.category(name))
}

pub fn rule_set_of(rules: [Rule], priorities: [Priority] = []) -> RuleSet {
  RuleSet(fields_of(rules), rules, priorities)
}

pub fn over(higher: Str, lower: Str) -> Priority { Priority { higher, lower } }

// Each pair is a higher rule and a lower one.
pub fn ranks(pairs: [(Str, Str)]) -> List<Priority> {
  pairs.map(((higher, lower)) => over(higher, lower))
}

pub fn fill(name: Str, field: Str, category: Str) -> Rule {
  Rule(name).if_blank(field).set(field, category)
}

// Each rule fills the field with its own name.
pub fn rivals(field: Str, names: [Str]) -> List<Rule> { names.map(name => fill(name, field, name)) }

pub fn rename(field: Str, from: Str, to: Str) -> Rule {
  Rule("{from} to {to}").if_is(field, from).set(field, to)
}

// The rule "ab" changes f from a to b.
pub fn moves(names: [Str]) -> List<Rule> {
  names.map(name => Rule { ..rename("f", name[..1], name[1..]), name })
}

// Two rules that undo each other, such as "f to y" and "f to x".
pub fn flips(field: Str, a: Str = "x", b: Str = "y") -> List<Rule> {
  [(a, b), (b, a)].map(((from, to)) => Rule { ..rename(field, from, to), name: "{field} to {to}" })
}

// Tests that the fields "other 0", "other 1" and so on are blank. Each one doubles the group.
pub fn widened(take rule: Rule, count: Size) -> Rule {
  for i in 0..count { rule = rule.if_blank("other {i}") }
  rule
}

// "fill" races with "unknown", and feeds "label" too.
pub fn shipping_rules() -> List<Rule> {
  [
    fill("fill", "ship", "US"),
    fill("unknown", "zone", "?").if_blank("ship"),
    fill("label", "label", "domestic").if_is("ship", "US"),
  ]
}

// "b" races with "c", and "a" feeds all of the others.
pub fn race_and_bystander() -> RuleSet {
  rule_set_of([
    fill("a", "x", "1"),
    fill("b", "y", "1").if_not_blank("x"),
    fill("c", "z", "1").if_blank("y"),
    fill("d", "w", "1").if_not_blank("x"),
  ])
}

// A rule set, in a form that can be joined to another.
pub data Part { fields: List<Field>, rules: List<Rule>, priorities: List<Priority> = [] }

pub fn part_of(rules: [Rule]) -> Part { Part { fields: fields_of(rules), rules } }

pub fn joined(parts: [Part]) -> RuleSet {
  RuleSet(
    parts.flat_map(part => part.fields),
    parts.flat_map(part => part.rules),
    parts.flat_map(part => part.priorities),
  )
}

// Each rule copies a field to the next, so a long chain has far too many states to explore.
pub fn chain(prefix: Str, length: Size, only_fills: Bool = false) -> Part {
  rules = List.filled_by(length, i => {
    target = "{prefix}{i + 1}"
    link = Rule("link {target}").set_from(target, "{prefix}{i}")
    if only_fills { link.if_blank(target) } else { link }
  })

  Part { fields: List.filled_by(length + 1, i => Field.category("{prefix}{i}")), rules }
}

// "a to b" is in conflict with "a to c", and then "b to d" has to wait for the followers, which can
// fire in any order.
pub fn waiting_conflict(followers: Size) -> Part {
  copies = List.filled_by(followers, i => Rule("copy {i}").set_from("copy {i}", "f"))
  renames = [rename("f", "a", "b"), rename("f", "a", "c"), rename("f", "b", "d")]
  Part { ..part_of(renames + copies), priorities: copies.map(rule => over(rule.name, "b to d")) }
}

// The lines that come after the examples.
pub fn summary_of(found: Report) -> List<Text> {
  "{found}".split_text("\n\n").last().map(part => part.lines().map(line => copy line)) else []
}

pub fn independent_rules(found: Report) -> Set<Text> {
  groups = found.groups.filter(group => group.verdict == :order_independent)
  Set.of(groups.flat_map(group => group.rules))
}

pub fn looping_rules(found: Report) -> Set<Text> {
  Set.of(found.loops.flat_map(each => each.firings))
}
