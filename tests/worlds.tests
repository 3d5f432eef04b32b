// Random rule sets, each written once for the package and once for the model.
import fixfight { Field, Priority, Record, Rule, RuleSet, Value }
import random { Rng }
import ./model { Change, Check, Model, ModelRule, Pairing, Row }
import ./samples { over }

// Fixed seeds, so that every run tries the same wide spread of worlds of each shape.
pub const world_count = 1_000

pub type Shape =
  | small     // Three categories, and a number from 1 to 4.
  | numeric   // A category, and two numbers that may be anywhere up to the ends of Int.
  | wide      // Seven fields of few categories, and rules that test many of them.
  | ranked    // Four fields of two categories, and many rules with many priorities.
  | followed  // Three such fields, and two more that rules with priority keep copying from those.
  | compared  // The fields of a small world, and rules that compare its categories.
  | amounts   // A category, and three numbers that rules compare, all from a run of six.
  | watched   // Three compared fields, and up to two that rules with priority set by comparing.

fn Shape.has_comparisons(self) -> Bool { self is :compared | :amounts | :watched }

// Rules only name x, y and z. With three others, every field can hold a different one.
const category_names: List<Text> = ["", "x", "y", "z", "other 1", "other 2", "other 3"]

// The numbers that a numeric world's rules may name. Some are next to each other, or one apart.
const landmarks: List<Int> = [
  Int.min_value(),
  Int.min_value() + 1,
  -1_000,
  -3,
  -2,
  -1,
  0,
  1,
  3,
  1_000,
  Int.max_value() - 1,
  Int.max_value(),
]

// A field, with the value that each of the model's codes stands for. `nameable` has the codes that
// a rule may name, and `marks` has the numbers at which a range may end, or none for a category.
pub data Column { field: Field, values: List<Value>, nameable: List<Int>, marks: List<Int> = [] }

fn Column.is_numeric(self) -> Bool { not @marks.is_empty() }

// A rule is named after its position.
pub data World { model: Model, columns: List<Column>, rules: List<Rule> }

pub fn World.rule_set(self) -> RuleSet {
  priorities = @model.priorities.map(((a, b)) => over("{a}", "{b}"))
  RuleSet(@columns.map(column => column.field), @rules, priorities)
}

// Adds rules that only copy the first field. Each has priority over the `waiting` rules.
pub fn World.with_followers(self, count: Size, waiting: [Int]) -> RuleSet {
  source = @columns[0].field.name
  copies = List.filled_by(count, i => Field.category("copy {i}"))
  followers = copies.map(field => Rule(field.name).set_from(field.name, source))
  var priorities = @model.priorities.map(((a, b)) => over("{a}", "{b}"))
  for follower in followers {
    priorities.extend(waiting.map(rule => over(follower.name, "{rule}")))
  }

  RuleSet(@columns.map(column => column.field) + copies, @rules + followers, priorities)
}

pub fn World.with_priorities(take self, priorities: [Priority]) -> World {
  for priority in priorities {
    pair = numbers_of([priority.higher, priority.lower])
    @model.priorities.push((pair[0], pair[1]))
  }

  self
}

pub fn numbers_of(names: [Text]) -> List<Int> {
  names.map(name => name.to_int() else panic("a rule's name is a number"))
}

pub fn names_of(rules: [Int]) -> List<Text> { rules.map(rule => "{rule}") }

pub fn any_among(names: [Text], rules: [Int]) -> Bool {
  numbers_of(names).any(rule => rules.has(rule))
}

// Some rules to go first, and some others to go last.
pub fn World.preference(self, seed: u32) -> (List<Int>, List<Int>) {
  var rng = random.new(~seed), rules = @model.all_rules()
  rng.shuffle(edit rules)
  rules.truncate(rng.below(rules.size + 1))
  last = rules.split_off(rng.below(rules.size + 1))
  (rules, last)
}

// The record as a row. A field that it leaves out gets any value that's allowed.
pub fn World.row_of(self, record: Record) -> Row {
  var row = [0; 7]
  for field, column in @columns {
    row[field] = match record.values.get(column.field.name) {
      none => @model.allowed[field][0]
      some(value) => column.values.find(value) else panic("unknown: {value}")
    }

    if not @model.allowed[field].has(row[field]) { panic("{record} isn't allowed") }
  }

  row
}

// Whether the row has the record's values, whatever else it has.
pub fn World.agrees(self, row: Row, record: Record) -> Bool {
  every field, column in @columns {
    if record.values.get(column.field.name) is some(value) { column.values[row[field]] == value }
  }
}

// The rules whose fields are all in the record.
pub fn World.rules_for(self, record: Record) -> List<Int> {
  @model.all_rules().filter(rule => {
    @model.fields_of(rule).all(field => record.values.has(@columns[field].field.name))
  })
}

pub fn World.new(shape: Shape, seed: u32) -> World {
  var rng = random.new(seed), world = World { model: Model { allowed: [] }, columns: [], rules: [] }
  match shape {
    :small | :compared => {
      for name in ["a", "b", "c"] { world.add_category(name, edit rng) }
      world.add_number("n", 1, 4, [0, 1, 2, 3, 4, 5], edit rng)
    }
    :numeric => {
      world.add_category("a", edit rng)
      for name in ["m", "n"] { world.add_any_number(name, edit rng) }
    }
    :ranked => for field in 0..4 { world.add_listed("f{field}", [1, 2], edit rng) }
    :followed | :watched => for field in 0..3 { world.add_listed("f{field}", [1, 2], edit rng) }
    :amounts => {
      world.add_listed("a", [1, 2], edit rng)
      lowest = [Int.min_value(), -1_000, -2, 0, Int.max_value() - 5][rng.below(5)]
      for name in ["l", "m", "n"] { world.add_amount(name, lowest, edit rng) }
    }
    :wide => for field in 0..7 {
      world.add_listed("f{field}", some_of([1, 2], edit rng), edit rng)
    }
  }

  // Rules that just fill in blanks seldom loop, and others usually do, so worlds vary in the mix.
  filling_percent = [0, 60, 100][rng.below(3)]
  for _ in 0..(if shape == :ranked { 4 } else { 1 }) + rng.below(7) {
    world.add_rule(shape, rng.below(100) < filling_percent, edit rng)
  }

  var order = world.model.all_rules()
  rng.shuffle(edit order)
  for _ in 0..rng.below(if shape == :ranked { 6 } else { 3 }) * order.size {
    (a, b) = (rng.below(order.size), rng.below(order.size))
    if a < b { world.model.priorities.push((order[a], order[b])) }
  }

  if shape == :followed {
    for _ in 0..2 { world.add_follower(edit rng) }
  }

  if shape == :watched {
    for _ in 0..rng.below(3) { world.add_watcher(edit rng) }
  }

  world
}

// Many rules that each move a field on from one value, and few priorities. Most move it toward "z",
// where it stays, so runs often part and some come back, though the intended ones often settle.
pub fn World.tangled(seed: u32) -> World {
  var rng = random.new(seed), world = World { model: Model { allowed: [] }, columns: [], rules: [] }
  for field in 0..3 { world.add_listed("f{field}", [1, 2, 3], edit rng) }
  for rule in 0..6 + rng.below(10) {
    (field, from) = (rng.below(3), 1 + rng.below(2))
    to = if rule < 4 or rng.below(2) == 0 { 3 } else { 3 - from }
    var draft = RuleDraft {
      rule: Rule("{rule}")
        .if_is("f{field}", category_names[from])
        .set("f{field}", category_names[to]),
      checks: [Check { field, passing: [from] }],
      changes: [:put(field, to)],
    }

    if rng.below(2) == 0 { world.add_test(edit draft, rng.below(field + 1), edit rng) }
    if rng.below(8) == 0 { world.add_change(edit draft, (field + 1) % 3, edit rng) }
    world.add_draft(draft)
    if rule > 0 and rng.below(4) == 0 { world.model.priorities.push((rng.below(rule), rule)) }
  }

  world
}

// Adds a field, a rule with priority that copies another to it, and sometimes a rule of any kind.
fn World.add_follower(edit self, edit rng: Rng) {
  (field, source, rule) = (@columns.size, rng.below(@columns.size), @rules.size)
  @add_listed("f{field}", [1, 2], edit rng)
  if not @can_copy([], source, field) { return }

  @rules.push(Rule("{rule}").set_from("f{field}", "f{source}"))
  @model.rules.push(ModelRule { checks: [], changes: [:copy_to(field, source)] })
  for lower in some_of(List.filled_by(rule, each => each), edit rng) {
    @model.priorities.push((rule, lower))
  }

  if rng.below(3) == 0 { @add_rule(:followed, false, edit rng) }
}

// Adds a field, a rule with priority that assigns it if a comparison passes, and sometimes another.
fn World.add_watcher(edit self, edit rng: Rng) {
  (field, rule) = (@columns.size, @rules.size)
  @add_listed("f{field}", [1, 2], edit rng)
  var draft = RuleDraft { rule: Rule("{rule}") }
  @add_comparison(edit draft, edit rng)
  @add_change(edit draft, field, edit rng)
  @add_draft(draft)
  for lower in some_of(List.filled_by(rule, each => each), edit rng) {
    @model.priorities.push((rule, lower))
  }

  if rng.below(3) == 0 { @add_rule(:watched, false, edit rng) }
}

fn World.add_category(edit self, name: Str, edit rng: Rng) {
  if rng.below(2) == 0 {
    return @add_listed(name, some_of([1, 2, 3], edit rng), edit rng)
  }

  column = Column { field: Field.category(name), values: category_values(), nameable: [1, 2, 3] }
  @add_column(column, [1, 2, 3, 4, 5, 6], edit rng)
}

fn World.add_listed(edit self, name: Str, codes: [Int], edit rng: Rng) {
  field = Field.one_of(name, codes.map(code => category_names[code][..]))
  @add_column(Column { field, values: category_values(), nameable: codes }, codes, edit rng)
}

fn category_values() -> List<Value> {
  [Value.blank] + category_names[1..].map(category => Value.category(category))
}

// Adds a number whose limits are each either open or a landmark.
fn World.add_any_number(edit self, name: Str, edit rng: Rng) {
  marks = List.filled_by(3, _ => landmarks[rng.below(landmarks.size)]).sorted()
  low = if rng.below(3) == 0 { marks[rng.below(2)] } else { Int.min_value() }
  high = if rng.below(3) == 0 { marks[1 + rng.below(2)] } else { Int.max_value() }
  @add_number(name, low, high, marks, edit rng)
}

// The model can't try every Int, so it tries the limits, zero, and each mark with its neighbors.
fn World.add_number(edit self, name: Str, low: Int, high: Int, marks: [Int], edit rng: Rng) {
  var tried = Set.of([low, 0, high])
  for mark in marks {
    tried.extend([-1, 0, 1].filter_map(offset => mark.checked_add(offset)))
  }

  numbers = tried.keys().filter(number => low <= number <= high).sorted()

  allowed = List.filled_by(numbers.size, position => position + 1)
  column = Column {
    field: Field.number(name, low, high),
    values: [Value.blank] + numbers.map(number => Value.number(number)),
    nameable: allowed.filter(code => marks.has(numbers[code - 1])),
    marks,
  }

  @add_column(column, allowed, edit rng)
}

// Adds a number that allows some of the six from `lowest` up. The model tries every one.
fn World.add_amount(edit self, name: Str, lowest: Int, edit rng: Rng) {
  numbers = List.filled_by(6, offset => lowest + offset)
  ends = if rng.below(2) == 0 { [0, 5] } else { [rng.below(6), rng.below(6)] }
  (first, last) = (min(ends[0], ends[1]), max(ends[0], ends[1]))
  allowed = List.filled_by(last - first + 1, offset => first + offset + 1)
  column = Column {
    field: Field.number(name, numbers[first], numbers[last]),
    values: [Value.blank] + numbers.map(number => Value.number(number)),
    nameable: allowed,
    marks: numbers,
  }

  @add_column(column, allowed, edit rng)
}

// Adds a column that allows these codes, and usually a blank too.
fn World.add_column(edit self, take column: Column, take allowed: List<Int>, edit rng: Rng) {
  if rng.below(5) == 0 {
    column.field = column.field.never_blank()
  } else {
    allowed.push(0)
    column.nameable.push(0)
  }

  @columns.push(column)
  @model.allowed.push(allowed)
}

// One or more of the values.
fn some_of(values: [Int], edit rng: Rng) -> List<Int> {
  var chosen = copy values
  rng.shuffle(edit chosen)
  chosen.truncate(1 + rng.below(values.size))
  chosen
}

type RuleDraft {
  rule: Rule,
  checks: List<Check> = [],
  pairings: List<Pairing> = [],
  changes: List<Change> = [],
}

fn World.add_rule(edit self, shape: Shape, fills_blank: Bool, edit rng: Rng) {
  var draft = RuleDraft { rule: Rule("{@rules.size}") }
  targets = some_of(List.filled_by(@columns.size, field => field), edit rng)
  if fills_blank {
    draft.rule = draft.rule.if_blank(@columns[targets[0]].field.name)
    draft.checks.push(Check { field: targets[0], passing: [0] })
  }

  for _ in 0..rng.below(if shape == :wide { 9 } else { 3 }) {
    var tested = copy draft
    @add_test(edit tested, rng.below(@columns.size), edit rng)

    // With so many tests, a wide world's rules would otherwise hardly ever fire.
    if shape != :wide or @can_pass(tested.checks) { draft = tested }
  }

  if shape.has_comparisons() {
    for _ in 0..rng.below(3) { @add_comparison(edit draft, edit rng) }
  }

  for target in targets.first_items(1 + rng.below(4) / 3) {
    @add_change(edit draft, target, edit rng)
  }

  @add_draft(draft)
}

fn World.add_draft(edit self, take draft: RuleDraft) {
  RuleDraft { rule, checks, pairings, changes } = take draft
  @rules.push(rule)
  @model.rules.push(ModelRule { checks, pairings, changes })
}

// Compares two of the fields that are of the same kind as the second, in either order.
fn World.add_comparison(self, edit draft: RuleDraft, edit rng: Rng) {
  var fields = List.filled_by(@columns.size, field => field)
  fields.retain(field => @columns[field].values == @columns[1].values)
  rng.shuffle(edit fields)

  (a, b) = (@columns[fields[0]].field.name, @columns[fields[1]].field.name)
  are_same = rng.below(2) == 0
  draft.rule = if are_same { draft.rule.if_same_as(a, b) } else { draft.rule.if_differs_from(a, b) }
  draft.pairings.push(Pairing { fields: (fields[0], fields[1]), are_same })
}

fn World.add_test(self, edit draft: RuleDraft, field: Int, edit rng: Rng) {
  column = @columns[field]
  if column.is_numeric() { return @add_range_test(edit draft, field, edit rng) }

  (listed, is_negated) = (some_of(column.nameable, edit rng), rng.below(2) == 0)
  names = listed.map(code => category_names[code][..])
  draft.rule = if is_negated {
    draft.rule.if_not_in(column.field.name, names)
  } else {
    draft.rule.if_in(column.field.name, names)
  }

  passing = @model.allowed[field].filter(code => listed.has(code) != is_negated)
  draft.checks.push(Check { field, passing })
}

type RangeTest = between | outside | at_least | at_most

fn World.add_range_test(self, edit draft: RuleDraft, field: Int, edit rng: Rng) {
  column = @columns[field]
  first = rng.below(column.marks.size)
  last = min(first + rng.below(3), column.marks.size - 1)
  (name, low, high) = (column.field.name, column.marks[first], column.marks[last])
  kind = RangeTest.all[rng.below(4)]
  draft.rule = match kind {
    :between => draft.rule.if_between(name, low, high)
    :outside => draft.rule.if_outside(name, low, high)
    :at_least => draft.rule.if_at_least(name, low)
    :at_most => draft.rule.if_at_most(name, high)
  }

  passing = @model.allowed[field].filter(code => {
    column.values[code] is :number(number) and match kind {
      :between => low <= number <= high
      :outside => number < low or number > high
      :at_least => number >= low
      :at_most => number <= high
    }
  })

  draft.checks.push(Check { field, passing })
}

fn World.add_change(self, edit draft: RuleDraft, field: Int, edit rng: Rng) {
  (column, source) = (@columns[field], rng.below(@columns.size + 1))
  name = column.field.name
  if source < @columns.size and @can_copy(draft.checks, source, field) {
    draft.rule = draft.rule.set_from(name, @columns[source].field.name)
    draft.changes.push(:copy_to(field, source))
    return
  }

  code = some_of(column.nameable, edit rng)[0]
  draft.changes.push(:put(field, code))
  draft.rule = match column.values[code] {
    :blank => draft.rule.set_blank(name)
    :category(category) => draft.rule.set(name, category)
    :number(number) => draft.rule.set_number(name, number)
  }
}

fn World.can_copy(self, checks: [Check], source: Int, target: Int) -> Bool {
  if @columns[source].is_numeric() or @columns[target].is_numeric() { return false }
  @passing(checks, source).all(code => @model.allowed[target].has(code))
}

fn World.can_pass(self, checks: [Check]) -> Bool {
  checks.all(check => not @passing(checks, check.field).is_empty())
}

// The codes that a field can hold while it passes these checks.
fn World.passing(self, checks: [Check], field: Int) -> List<Int> {
  @model.allowed[field].filter(code => {
    checks.all(check => check.field != field or check.passing.has(code))
  })
}
