// How the budget is counted, and who gets it.
import fixfight { Field, Priority, Report, Rule, RuleSet, examine }

// A rule set, in a form that can be joined to another.
type Part { fields: List<Field>, rules: List<Rule>, priorities: List<Priority> = [] }

fn rule_set_of(parts: [Part]) -> RuleSet {
  RuleSet(
    parts.flat_map(part => part.fields),
    parts.flat_map(part => part.rules),
    parts.flat_map(part => part.priorities),
  )
}

fn rename(from: Str, to: Str) -> Rule { Rule("{from} to {to}").if_is("f", from).set("f", to) }

// "a to b" is in conflict with "a to c", and then "b to d" has to wait for the followers.
fn waiting_conflict(count: Size) -> Part {
  copies = List.filled_by(count, i => Field.category("copy {i}"))
  Part {
    fields: [Field.category("f")] + copies,
    rules: [rename("a", "b"), rename("a", "c"), rename("b", "d")]
      + copies.map(field => Rule(field.name).set_from(field.name, "f")),
    priorities: copies.map(field => Priority { higher: field.name, lower: "b to d" }),
  }
}

test "a group's steps cover its first search, its walks and its second search" {
  found = examine(rule_set_of([waiting_conflict(1)]))
  expect found.groups[0].rules.has("a to b") and found.groups[0].steps == 80
}
