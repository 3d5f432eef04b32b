// A slow model of how rules run, which tries every record of a small world. It has no classes,
// and calls nothing in the package.

// A code for each field's value. 0 is a blank, and fills the places that a world doesn't use.
pub type Row = [Int; 7]

pub data Check { field: Int, passing: List<Int> }
pub type Change = put(Int, Int) | copy_to(Int, Int)  // The field, and then a value or a source.
pub data ModelRule { checks: List<Check>, pairings: List<Pairing> = [], changes: List<Change> }

// Two fields that have to be the same, or to differ. Their codes stand for the same values.
pub data Pairing { fields: (Int, Int), are_same: Bool }

// `allowed` has each field's values, and each priority is a higher rule and a lower one.
pub data Model {
  allowed: List<List<Int>>,
  rules: List<ModelRule> = [],
  priorities: List<(Int, Int)> = [],
}

pub fn Model.rows(self) -> List<Row> {
  var rows: List<Row> = [[0; 7]]
  for field, values in @allowed {
    rows = rows.flat_map(row => values.map(value => {
      var next = row
      next[field] = value
      next
    }))
  }

  rows
}

pub fn Model.all_rules(self) -> List<Int> { List.filled_by(@rules.size, rule => rule) }

// What the rule makes of a row, which is the same row if it can't fire.
pub fn Model.after(self, rule: Int, row: Row) -> Row {
  if @rules[rule].checks.any(check => not check.passing.has(row[check.field])) { return row }
  for pairing in @rules[rule].pairings {
    (a, b) = pairing.fields
    if pairing.are_same and row[a] != row[b] { return row }
    if not pairing.are_same and row[a] == row[b] { return row }
  }

  var next = row
  for change in @rules[rule].changes {
    match change {
      :put(field, value) => next[field] = value
      :copy_to(field, source) => next[field] = row[source]
    }
  }

  next
}

pub fn Model.is_over(self, higher: Int, lower: Int) -> Bool {
  @priorities.any(((a, b)) => a == higher and (b == lower or @is_over(b, lower)))
}

// Keeps taking the most preferred rule that has none of the remaining rules over it.
pub fn Model.order(self, first: [Int], last: [Int]) -> List<Int> {
  unnamed = @all_rules().filter(rule => not first.has(rule) and not last.has(rule))
  var remaining = first + unnamed + last, order = List<Int>()
  while remaining.find_where(rule => not remaining.any(other => @is_over(other, rule)))
      is some(at) {
    order.push(remaining.remove(at))
  }

  order
}

// Which of these rules may fire next, if they're the only ones that run.
pub fn Model.ready(self, rules: [Int], row: Row) -> List<Int> {
  able = rules.filter(rule => @after(rule, row) != row)
  able.filter(rule => not able.any(other => @is_over(other, rule)))
}

// The rows that one firing or more can lead to.
pub fn Model.later_rows(self, rules: [Int], start: Row) -> Set<Row> {
  var seen = Set<Row>(), pending: List<Row> = [start]
  while pending.pop() is some(row) {
    for rule in @ready(rules, row) {
      if seen.add(@after(rule, row)) { pending.push(@after(rule, row)) }
    }
  }

  seen
}

pub fn Model.outcomes(self, rules: [Int], start: Row) -> List<Row> {
  ([start] + @later_rows(rules, start).keys()).filter(row => @ready(rules, row).is_empty())
}

pub fn Model.comes_back(self, rules: [Int], row: Row) -> Bool { @later_rows(rules, row).has(row) }

pub fn Model.may_loop(self, rules: [Int], row: Row) -> Bool {
  @later_rows(rules, row).any(later => @comes_back(rules, later))
}

pub fn Model.is_order_independent(self, rules: [Int]) -> Bool {
  @rows().all(row => not @comes_back(rules, row) and @outcomes(rules, row).size == 1)
}

// Where the firings lead, or none if one of them isn't ready in its turn.
pub fn Model.replay(self, rules: [Int], start: Row, firings: [Int]) -> Row? {
  var row = start
  for rule in firings {
    if not @ready(rules, row).has(rule) { return none }
    row = @after(rule, row)
  }

  row
}

// The firings of a row's intended run, where `order` has just the rules that run, the earliest
// first. Then comes its result, or none if it loops.
pub fn Model.intended(self, order: [Int], start: Row) -> (List<Int>, Row?) {
  var row = start, passed = Set<Row>(), firings = List<Int>()
  while passed.add(row) {
    rule = order.first_where(each => @after(each, row) != row) else return (firings, row)
    firings.push(rule)
    row = @after(rule, row)
  }

  (firings, none)
}

// Whether every row that has an intended result is sure to end in it.
pub fn Model.keeps_intentions(self, order: [Int]) -> Bool {
  @rows().all(row => {
    result = @intended(order, row).1 else return true
    @outcomes(order, row) == [result] and not @may_loop(order, row)
  })
}

// The rule, and all that assign a field which one of those uses.
pub fn Model.with_feeders(self, rule: Int) -> Set<Int> {
  var group = Set.of([rule])
  for _ in @rules {
    used = group.keys().flat_map(member => @fields_of(member))
    group.extend(@all_rules().filter(other => @rules[other].changes.any(change => {
      match change {
        :put(field, _) | :copy_to(field, _) => used.has(field)
      }
    })))
  }

  group
}

pub fn Model.fields_of(self, rule: Int) -> List<Int> {
  var tested = @rules[rule].checks.map(check => check.field)
  for pairing in @rules[rule].pairings { tested.extend([pairing.fields.0, pairing.fields.1]) }
  tested + @rules[rule].changes.flat_map(change => {
    match change {
      :put(field, _) => List.filled(1, field)
      :copy_to(field, source) => [field, source]
    }
  })
}

// Whether shared fields link each of these rules to the first, through any of the model's rules.
pub fn Model.are_linked(self, rules: [Int]) -> Bool {
  var reached = Set.of(@fields_of(rules[0]))
  for _ in @rules {
    for rule in @all_rules() {
      if @fields_of(rule).any(field => reached.has(field)) { reached.extend(@fields_of(rule)) }
    }
  }

  rules.all(rule => @fields_of(rule).any(field => reached.has(field)))
}
