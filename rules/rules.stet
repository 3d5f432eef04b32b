// A correction rule, and what it does to a record.
import ./records { Record, Value, value_of }

// Both ends are included.
pub data Range { low: Int, high: Int }

pub fn Range.has(self, number: Int) -> Bool { @low <= number <= @high }

// A blank is neither between two numbers nor outside them.
pub type Condition = one_of(List<Value>) | none_of(List<Value>) | between(Range) | outside(Range)

pub fn Condition.accepts(self, value: Value) -> Bool {
  match self {
    :one_of(values) => values.has(value)
    :none_of(values) => not values.has(value)
    :between(range) => value is :number(number) and range.has(number)
    :outside(range) => value is :number(number) and not range.has(number)
  }
}

pub data Test { field: Text, condition: Condition }

pub type Relation = same | different

// A test of one field against another.
pub data Comparison { field: Text, relation: Relation, other: Text }

// Neither relation holds on a record that lacks one of the fields.
fn Comparison.holds_on(self, record: Record) -> Bool {
  value = record.get(@field) else return false
  other = record.get(@other) else return false
  match @relation {
    :same => value == other
    :different => value != other
  }
}

pub type Source = constant(Value) | field(Text)

pub data Assignment { field: Text, source: Source }

// A rule can fire when all of its tests and comparisons pass and it would change the record. Its
// assignments are made together, so each copies from the record as it was before.
pub data Rule {
  name: Text,
  tests: List<Test>,
  comparisons: List<Comparison> = [],
  assignments: List<Assignment>,
}

// A rule's number, which is its position in its rule set.
internal type RuleId = u32

// Starts a rule, as in `Rule("no country").if_blank("country").set_from("country", "region")`.
pub fn Rule.new(name: Str) -> Rule { Rule { name, tests: [], assignments: [] } }

pub fn Rule.if_blank(take self, field: Str) -> Rule { @with_test(field, :one_of([:blank])) }

pub fn Rule.if_not_blank(take self, field: Str) -> Rule { @with_test(field, :none_of([:blank])) }

pub fn Rule.if_is(take self, field: Str, category: Str) -> Rule { @if_in(field, [category]) }

// A blank passes this test, since it isn't that category.
pub fn Rule.if_is_not(take self, field: Str, category: Str) -> Rule {
  @if_not_in(field, [category])
}

pub fn Rule.if_in(take self, field: Str, categories: [Str]) -> Rule {
  @with_test(field, :one_of(categories.map(category => value_of(category))))
}

// A blank passes this test, unless "" is among the categories.
pub fn Rule.if_not_in(take self, field: Str, categories: [Str]) -> Rule {
  @with_test(field, :none_of(categories.map(category => value_of(category))))
}

pub fn Rule.if_between(take self, field: Str, low: Int, high: Int) -> Rule {
  @with_test(field, :between(Range { low, high }))
}

pub fn Rule.if_outside(take self, field: Str, low: Int, high: Int) -> Rule {
  @with_test(field, :outside(Range { low, high }))
}

pub fn Rule.if_at_least(take self, field: Str, low: Int) -> Rule {
  @if_between(field, low, Int.max_value())
}

pub fn Rule.if_at_most(take self, field: Str, high: Int) -> Rule {
  @if_between(field, Int.min_value(), high)
}

// Two blanks are the same.
pub fn Rule.if_same_as(take self, field: Str, other: Str) -> Rule {
  @with_comparison(field, :same, other)
}

// A blank differs from anything but a blank.
pub fn Rule.if_differs_from(take self, field: Str, other: Str) -> Rule {
  @with_comparison(field, :different, other)
}

pub fn Rule.set(take self, field: Str, category: Str) -> Rule {
  @with_assignment(field, :constant(value_of(category)))
}

pub fn Rule.set_number(take self, field: Str, number: Int) -> Rule {
  @with_assignment(field, :constant(:number(number)))
}

pub fn Rule.set_blank(take self, field: Str) -> Rule { @with_assignment(field, :constant(:blank)) }

// Copies the category in `source` to `field`. A blank is copied too.
pub fn Rule.set_from(take self, field: Str, source: Str) -> Rule {
  @with_assignment(field, :field(source))
}

fn Rule.with_test(take self, field: Str, take condition: Condition) -> Rule {
  @tests.push(Test { field, condition })
  self
}

fn Rule.with_comparison(take self, field: Str, relation: Relation, other: Str) -> Rule {
  @comparisons.push(Comparison { field, relation, other })
  self
}

fn Rule.with_assignment(take self, field: Str, take source: Source) -> Rule {
  @assignments.push(Assignment { field, source })
  self
}

internal spec fn Rule.assigns(self, field: Str) -> Bool {
  @assignments.any(assignment => assignment.field == field)
}

internal spec fn Rule.mentions(self, field: Str) -> Bool {
  @assigns(field)
    or @tests.any(check => check.field == field)
    or @comparisons.any(comparison => comparison.field == field or comparison.other == field)
    or @assignments.any(assignment => assignment.source is :field(source) and source == field)
}

// The fields that the rule tests, compares, copies or assigns.
pub fn Rule.fields(self) -> Set<Text> {
  claim every field: Text { result.has(field) == @mentions(field) }

  var fields = Set<Text>()
  for check in @tests { fields.add(check.field) }
  for comparison in @comparisons {
    fields.add(comparison.field)
    fields.add(comparison.other)
  }

  for assignment in @assignments {
    fields.add(assignment.field)
    if assignment.source is :field(source) { fields.add(source) }
  }

  fields
}

// The record passes the rule's tests, and has something for it to assign.
internal spec fn Rule.applies_to(self, record: Record) -> Bool {
  @tests.all(check => record.get(check.field) is some(value) and check.condition.accepts(value))
    and @comparisons.all(comparison => comparison.holds_on(record))
    and not @assignments.is_empty()
    and @assignments.all(assignment => record.get(assignment.field) is not none)
}

// The record has each field that the rule copies, and some assignment would change it.
spec fn Rule.would_change(self, record: Record) -> Bool {
  @assignments.all(each => if each.source is :field(source) { record.get(source) is not none })
    and @assignments.any(each => each.changes(record))
}

spec fn Assignment.changes(self, record: Record) -> Bool {
  match @source {
    :constant(value) => record.get(@field) != value
    :field(source) => record.get(@field) != record.get(source)
  }
}

// The record after the rule has fired, or none if it can't fire. Priorities play no part here.
pub fn Rule.fire(self, record: Record) -> Record? {
  claim (result is not none) == (@applies_to(record) and @would_change(record))

  for check in @tests {
    if not check.condition.accepts(try record.get(check.field)) { return none }
  }

  if not @comparisons.all(comparison => comparison.holds_on(record)) { return none }

  var after = copy record, is_changed = false
  for assignment in @assignments {
    value = match assignment.source {
      :constant(constant) => constant
      :field(source) => try record.get(source)
    }

    if value == try record.get(assignment.field) { continue }
    after.values[assignment.field] = value
    is_changed = true
  }

  if is_changed { after } else { none }
}

// Adding a comparison to a rule that can fire, in either order of its fields.
pub proof fn one_comparison_passes(rule: Rule, record: Record, a: Text, b: Text) {
  require rule.fire(record) is not none

  spec has_both = record.values.has(a) and record.values.has(b)
  spec is_same = rule.if_same_as(a, b).fire(record) is not none
  spec differs = rule.if_differs_from(a, b).fire(record) is not none

  claim if has_both { is_same != differs } else { not is_same and not differs }
  claim if has_both { is_same == (record.get(a) == record.get(b)) }
  claim is_same == (rule.if_same_as(b, a).fire(record) is not none)
  claim differs == (rule.if_differs_from(b, a).fire(record) is not none)
}
