// Two lookup tables that fill the same blank have a conflict for each pair of rows that disagree.
// Checking all those examples shouldn't take much longer than the search that found them.
import fixfight { Field, Rule, RuleSet }

// With just one country, the tables agree, and the search is the same but finds nothing.
fn two_tables(countries: Int) -> RuleSet {
  var rules = List<Rule>()
  for (key, rows) in [("postcode", 1_500), ("currency", 15)] {
    for i in 0..rows {
      row = Rule("{key} {i}").if_is(key, "{i}").if_blank("country")
      rules.push(row.set("country", "country {i % countries}"))
    }
  }

  RuleSet(["postcode", "currency", "country"].map(name => Field.category(name)), rules)
}

fn time_to_examine(rule_set: RuleSet, conflicts: Int) -> Duration {
  start = Clock.monotonic()
  found = fixfight.examine(rule_set).conflicts.size
  if found != conflicts { panic("expected {conflicts} conflicts, but got {found}") }
  Clock.monotonic() - start
}

// It has three tries, since a busy machine can slow any one of them.
fn check() {
  for _ in 0..3 {
    searching = time_to_examine(two_tables(1), 0)
    in_all = time_to_examine(two_tables(2), 11_250)
    Console.print("{searching} to search, and {in_all} with conflicts")
    if in_all < searching * 3 { return }
  }

  panic("checking the examples takes far longer than finding them")
}

fn main() { check() }
