// Finds the few rules that might fire on a record, so that a large table needn't be tried row by
// row. Rules are known here by their numbers.
import ./records { Record, Value }
import ./rules { Rule, RuleId }

// A field that a record has, and perhaps the value in it.
type Entry = (Text, Value?)

spec fn has_entry(record: Record, entry: Entry) -> Bool {
  record.get(entry.0) is some(value) and (entry.1 is none or entry.1 == value)
}

// Each record that the rule applies to has one of these entries.
spec fn needs_one_of(rule: Rule, entries: [Entry]) -> Bool {
  every record: Record {
    if rule.applies_to(record) { entries.any(entry => has_entry(record, entry)) }
  }
}

internal type RuleIndex { listed: Map<Entry, List<RuleId>> }

spec fn is_listed(listed: Map<Entry, List<RuleId>>, entry: Entry, number: Int) -> Bool {
  listed.get(entry) is some(numbers) and numbers.any(each => each == number)
}

// The rule with this number is listed under one of the record's entries.
internal spec fn RuleIndex.leads_to(self, record: Record, number: Int) -> Bool {
  any entry: Entry {
    has_entry(record, entry) and is_listed(@listed, entry, number)
  }
}

internal spec fn RuleIndex.covers(self, rules: [Rule]) -> Bool {
  every number, rule in rules {
    every record: Record {
      if rule.applies_to(record) { @leads_to(record, number) }
    }
  }
}

internal fn RuleIndex.new(rules: [Rule]) -> RuleIndex {
  claim result.covers(rules)

  var demand = Map<Entry, Int>()
  for rule in rules {
    for entries in needs_of(rule) {
      for entry in entries { demand.increment(entry) }
    }
  }

  RuleIndex { listed: by_entry(rules.map(rule => rarest_need(rule, demand))) }
}

// Lists of entries. The rule can only fire on a record that has one from each.
fn needs_of(rule: Rule) -> List<List<Entry>> {
  claim every entries in result { needs_one_of(rule, entries) }
  claim rule.assignments.is_empty() or not result.is_empty()

  var needs = List<List<Entry>>()
  for check in rule.tests {
    if check.condition is :one_of(values) { needs.push(values.map(value => (check.field, value))) }
  }

  for assignment in rule.assignments { needs.push([(assignment.field, none)]) }
  needs
}

// The need that the rule shares with the fewest others. One that assigns nothing never fires.
fn rarest_need(rule: Rule, demand: Map<Entry, Int>) -> List<Entry> {
  claim needs_one_of(rule, result)

  needs = needs_of(rule)
  needs.min_by(entries => entries.map(entry => demand[entry]).max() else 0) else []
}

fn by_entry(needs: [List<Entry>]) -> Map<Entry, List<RuleId>> {
  claim every number, entries in needs {
    every entry in entries { is_listed(result, entry, number) }
  }

  var listed = Map<Entry, List<RuleId>>()
  for number, entries in needs {
    for entry in entries { listed.get_or_insert(entry, []).push(RuleId(number)) }
  }

  listed
}

// The rules that are listed under the record's entries, in order.
internal fn RuleIndex.candidates(self, record: Record) -> List<RuleId> {
  claim every number: Int {
    if @leads_to(record, number) { result.any(each => each == number) }
  }

  var found = Set<RuleId>()
  entries = entries_of(record)
  for done, entry in entries {
    invariant every earlier in entries[..done] {
      every number: RuleId {
        if is_listed(@listed, earlier, number) { found.has(number) }
      }
    }

    if @listed.get(entry) is some(numbers) { found.extend(numbers) }
  }

  found.keys().sorted()
}

fn entries_of(record: Record) -> List<Entry> {
  claim every entry: Entry {
    if has_entry(record, entry) { result.has(entry) }
  }

  fields = record.values.keys()
  present = fields.map<Entry>(field => (field, none))
  present + fields.map<Entry>(field => (field, record.get(field)))
}
