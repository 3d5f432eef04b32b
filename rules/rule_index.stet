// Finds the few rules that might fire on a record, so that a large table needn't be tried row by
// row. Rules are known here by their numbers.
import ./records { Record, Value }
import ./rules { Rule }

// A field that a record has, and perhaps the value in it.
type Entry = (Text, Value?)

internal type RuleIndex { rules: Map<Entry, List<Size>> }

// Each rule is listed under the set of entries that the fewest others could be listed under.
internal fn RuleIndex.new(rules: [Rule]) -> RuleIndex {
  needs = rules.map(rule => needs_of(rule))
  var demand = Map<Entry, Int>()
  for sets in needs {
    for entries in sets {
      for entry in entries { demand.increment(entry) }
    }
  }

  var listed = Map<Entry, List<Size>>()
  for number, sets in needs {
    rarest = sets.min_by(entries => entries.map(entry => demand[entry]).max() else 0) else continue
    for entry in rarest { listed.get_or_insert(entry, []).push(number) }
  }

  RuleIndex { rules: listed }
}

// The rule can only fire on a record that has an entry from each of these sets.
fn needs_of(rule: Rule) -> List<List<Entry>> {
  var sets = List<List<Entry>>()
  for check in rule.tests {
    if check.condition is :one_of(values) { sets.push(values.map(value => (check.field, value))) }
  }

  for assignment in rule.assignments { sets.push([(assignment.field, none)]) }
  sets
}

// Every rule that can fire on the record is among these, which are in order.
internal fn RuleIndex.candidates(self, record: Record) -> List<Size> {
  var found = List<Size>()
  for field, _ in record.values {
    if @rules.get((field, none)) is some(numbers) { found.extend(numbers) }
    if @rules.get((field, record.get(field))) is some(numbers) { found.extend(numbers) }
  }

  // A test may name a value twice.
  found.sort()
  found.dedup()
  found
}
