// Two lookup tables that fill the same blank have a conflict for each pair of rows that disagree.
// Checking all those examples shouldn't take much longer than the search that found them.
import fixfight { Field, Rule, RuleSet }

// Ways to write a table's row. In the last, every row begins with a test that they all pass.
type Style = key_first | blank_first | key_list | shared_test

fn row(style: Style, key: Str, value: Str) -> Rule {
  rule = Rule("{key} {value}")
  match style {
    :key_first => rule.if_is(key, value).if_blank("country")
    :blank_first => rule.if_blank("country").if_is(key, value)
    :key_list => rule.if_in(key, [value, "old {value}"]).if_blank("country")
    :shared_test => rule.if_is("source", "web").if_is(key, value).if_blank("country")
  }
}

// With just one country, the tables agree, and the search is the same but finds nothing.
fn two_tables(style: Style, countries: Int) -> RuleSet {
  var rules = List<Rule>()
  for (key, rows) in [("postcode", 1_500), ("currency", 15)] {
    for i in 0..rows {
      rules.push(row(style, key, "{i}").set("country", "country {i % countries}"))
    }
  }

  fields = ["source", "postcode", "currency", "country"].map(name => Field.category(name))
  RuleSet(fields, rules)
}

fn time_to_examine(rule_set: RuleSet, conflicts: Int) -> Duration {
  start = Clock.monotonic()
  found = fixfight.examine(rule_set).conflicts.size
  if found != conflicts { panic("expected {conflicts} conflicts, but got {found}") }
  Clock.monotonic() - start
}

// It has three tries, since a busy machine can slow any one of them.
fn check(style: Style) {
  for _ in 0..3 {
    searching = time_to_examine(two_tables(style, 1), 0)
    in_all = time_to_examine(two_tables(style, 2), 11_250)
    Console.print("{style}: {searching} to search, and {in_all} with conflicts")
    if in_all < searching * 3 { return }
  }

  panic("{style}: checking the examples takes far longer than finding them")
}

fn main() {
  for style in Style.all { check(style) }
}
