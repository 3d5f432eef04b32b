// Checks a report's examples by running the rules as they were written, on the records as they're
// shown. It shares none of the search's classes, codes or graphs.
import ./records { Record }
import ./report { Conflict, Loop, Report }
import ./rule_set { RuleSet }

pub fn reproduces(rule_set: RuleSet, report: Report) -> Bool {
  report.loops.all(each => reproduces_loop(rule_set, each))
    and report.conflicts.all(each => reproduces_conflict(rule_set, each))
    and Set.of(report.conflicts.map(each => each.record.values.keys()))
      .all(fields => has_every_writer(rule_set, Set.of(fields)))
}

internal fn reproduces_loop(rule_set: RuleSet, example: Loop) -> Bool {
  is_possible(rule_set, example.record)
    and not example.firings.is_empty()
    and leads_to(rule_set, example.record, example.firings, example.record)
    and is_uninterrupted(rule_set, example.record, example.firings)
}

fn reproduces_conflict(rule_set: RuleSet, example: Conflict) -> Bool {
  is_possible(rule_set, example.record)
    and example.outcomes.any(outcome => outcome.record != example.outcomes[0].record)
    and example.outcomes.all(outcome => {
      leads_to(rule_set, example.record, outcome.firings, outcome.record)
        and is_uninterrupted(rule_set, example.record, outcome.firings)
        and rule_set.ready(outcome.record).is_empty()
    })
}

internal fn is_possible(rule_set: RuleSet, record: Record) -> Bool {
  record.values.all(
    (name, value) => rule_set.fields.get(name) is some(field) and field.allows(value)
  )
}

// Whether each rule that assigns one of these fields uses only these. Otherwise an outcome could
// look settled just because the rule that would change it doesn't apply.
internal fn has_every_writer(rule_set: RuleSet, fields: Set<Text>) -> Bool {
  fields.all(field => {
    rule_set.writers_of(field).all(writer => fields.has_all(rule_set.rules[writer].fields()))
  })
}

// Whether the firings can follow each other on a record that has more fields too. They can't be
// relied on to if one of them sets off a rule that uses such a field, and that rule has priority.
// What the last one sets off doesn't matter.
pub fn is_uninterrupted(rule_set: RuleSet, record: Record, firings: [Text]) -> Bool {
  fired = rule_set.numbers_of(firings) catch _ { return false }
  rule_set.interrupters(fired.first_items(max(fired.size - 1, 0)), fired).all(number => {
    rule_set.rules[number].fields().all(field => record.values.has(field))
  })
}

fn leads_to(rule_set: RuleSet, start: Record, firings: [Text], end: Record) -> Bool {
  reached = rule_set.replay(start, firings) catch _ { return false }
  reached == end
}
