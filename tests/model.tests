// A slow model of how rules run, which tries every record of a small world. It has no groups and no
// classes, and calls nothing in the package.

// Three categories and a number. 0 is a blank.
pub type Row = [Int; 4]

pub data Check { field: Int, passing: List<Int> }
pub type Change = put(Int, Int) | copy_to(Int, Int)  // The field, and then a value or a source.
pub data ModelRule { checks: List<Check>, changes: List<Change> }

// `allowed` has each field's values, and each priority is a higher rule and a lower one.
pub data Model {
  allowed: List<List<Int>>,
  rules: List<ModelRule> = [],
  priorities: List<(Int, Int)> = [],
}

pub fn Model.rows(self) -> List<Row> {
  var rows: List<Row> = [[0; 4]]
  for field, values in @allowed {
    rows = rows.flat_map(row => values.map(value => {
      var next = row
      next[field] = value
      next
    }))
  }

  rows
}

pub fn Model.all_rules(self) -> List<Int> { List.filled_by(@rules.size, rule => rule) }

// What the rule makes of a row, which is the same row if it can't fire.
pub fn Model.after(self, rule: Int, row: Row) -> Row {
  if @rules[rule].checks.any(check => not check.passing.has(row[check.field])) { return row }
  var next = row
  for change in @rules[rule].changes {
    match change {
      :put(field, value) => next[field] = value
      :copy_to(field, source) => next[field] = row[source]
    }
  }

  next
}

fn Model.is_over(self, higher: Int, lower: Int) -> Bool {
  @priorities.any(((a, b)) => a == higher and (b == lower or @is_over(b, lower)))
}

// Which of these rules may fire next, if they're the only ones that run.
pub fn Model.ready(self, rules: [Int], row: Row) -> List<Int> {
  able = rules.filter(rule => @after(rule, row) != row)
  able.filter(rule => not able.any(other => @is_over(other, rule)))
}

// The rows that one firing or more can lead to.
pub fn Model.later_rows(self, rules: [Int], start: Row) -> Set<Row> {
  var seen = Set<Row>(), pending: List<Row> = [start]
  while pending.pop() is some(row) {
    for rule in @ready(rules, row) {
      if seen.add(@after(rule, row)) { pending.push(@after(rule, row)) }
    }
  }

  seen
}

pub fn Model.outcomes(self, rules: [Int], start: Row) -> List<Row> {
  ([start] + @later_rows(rules, start).keys()).filter(row => @ready(rules, row).is_empty())
}

pub fn Model.comes_back(self, rules: [Int], row: Row) -> Bool { @later_rows(rules, row).has(row) }

pub fn Model.is_order_independent(self, rules: [Int]) -> Bool {
  @rows().all(row => not @comes_back(rules, row) and @outcomes(rules, row).size == 1)
}
