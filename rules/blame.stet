// Checks that a report blames only linked rules together. It works the links out afresh from the
// rules as they were written, and shares none of the search's groups.
import graph { UnionFind }
import ./report { Conflict, Report }
import ./rules { Rule }
import ./settlement { Settlement }

// Whether shared fields link all the rules that each loop or conflict names, directly or through
// other rules.
pub fn blames_only_linked(rules: [Rule], report: Report) -> Bool {
  families = families_of(rules)
  report.loops.all(each => are_one_family(each.firings, families))
    and report.conflicts.all(each => are_one_family(named_in(each), families))
}

// The same for each of a settlement's loops, and each priority with the firings of its reason.
pub fn settles_only_linked(rules: [Rule], settlement: Settlement) -> Bool {
  families = families_of(rules)
  settlement.loops.all(each => are_one_family(each.firings, families))
    and settlement.reasons.all(each => {
      firings = each.intended.firings + each.other.firings
      are_one_family(firings + [each.priority.higher, each.priority.lower], families)
    })
}

// A label for each rule's name. Two rules have the same one if shared fields link them.
fn families_of(rules: [Rule]) -> Map<Text, Size> {
  var links = UnionFind(), first_users = Map<Text, Size>()
  for number, rule in rules {
    for field in rule.fields() {
      _ = links.union(first_users.get_or_insert(field, number), number)
    }
  }

  var families = Map<Text, Size>()
  for number, rule in rules { families[rule.name] = links.find(number) }
  families
}

fn are_one_family(names: [Text], families: Map<Text, Size>) -> Bool {
  first = names.first() else return true
  family = families.get(first) else return false
  names.all(name => families.get(name) == family)
}

fn named_in(conflict: Conflict) -> List<Text> {
  var names = conflict.rules
  for outcome in conflict.outcomes {
    names.extend(outcome.firings)
    if outcome.priorities is some(priorities) {
      for priority in priorities { names.extend([priority.higher, priority.lower]) }
    }
  }

  names
}
