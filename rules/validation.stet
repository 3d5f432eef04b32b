// Checks a rule against the declared fields. A misspelled name would make a rule look as if it
// never met the others, and so hide the very problems that this package looks for.
import json
import ./fields { Field }
import ./records { Value, value_of }
import ./rules { Condition, Rule, Test }

// What's wrong with the way that a rule uses a field.
pub type Mistake =
  | undeclared
  | impossible_value(Value)
  | range_of_categories
  | backward_range
  | compared_with_itself
  | compared_with_category(Text)
  | assigned_twice
  | copied_number
  | copy_may_not_fit(Text)

pub data InvalidRule { rule: Text, field: Text, mistake: Mistake }

InvalidRule is Shown {
  fn text(self) -> Text {
    reason = match @mistake {
      :undeclared => "isn't declared"
      :impossible_value(value) => "can't be {value}"
      :range_of_categories => "holds categories, so it has no ranges"
      :backward_range => "is tested with a range that ends before it starts"
      :compared_with_itself => "is compared with itself"
      :compared_with_category(other) =>
        "holds numbers, so it can't be compared with the categories in {json.quote(other)}"
      :assigned_twice => "is assigned twice"
      :copied_number => "holds numbers, and only categories can be copied"
      :copy_may_not_fit(source) => "can't hold all that may be copied from {json.quote(source)}"
    }

    "in the rule {json.quote(@rule)}, the field {json.quote(@field)} {reason}"
  }
}

// Each field that the rule names is declared, and can hold each value that it names for that field.
// Each comparison is of two fields of one kind.
internal spec fn is_well_spelled(rule: Rule, fields: Map<Text, Field>) -> Bool {
  rule.tests.all(check => fields.get(check.field) is some(field) and suits(check.condition, field))
    and rule.comparisons.all(comparison => {
      comparison.field != comparison.other
        and fields.get(comparison.field) is some(field)
        and fields.get(comparison.other) is some(other)
        and (field.kind is :numbers(_)) == (other.kind is :numbers(_))
    })
    and rule.assignments.all(assignment => {
      fields.get(assignment.field) is some(target) and match assignment.source {
        :constant(value) => target.allows(value)
        :field(source) => fields.has(source)
      }
    })
}

spec fn suits(condition: Condition, field: Field) -> Bool {
  match condition {
    :one_of(values) | :none_of(values) =>
      values.all(value => value is :blank or field.allows(value))
    :between(range) | :outside(range) => field.kind is :numbers(_) and range.low <= range.high
  }
}

// A rule that passes never turns a record that the fields allow into one that they don't. The
// search relies on that, since it offers any record that it reaches as an example.
internal fn validate(rule: Rule, fields: Map<Text, Field>) fails InvalidRule {
  claim if succeeds { is_well_spelled(rule, fields) }

  for name in rule.fields() {
    if not fields.has(name) { fail invalid(rule, name, :undeclared) }
  }

  for check in rule.tests {
    if mistake_in(check.condition, fields[check.field]) is some(mistake) {
      fail invalid(rule, check.field, mistake)
    }
  }

  for comparison in rule.comparisons {
    validate_comparison(rule, fields[comparison.field], fields[comparison.other])
  }

  var assigned = Set<Text>()
  for assignment in rule.assignments {
    target = fields[assignment.field]
    if not assigned.add(target.name) { fail invalid(rule, target.name, :assigned_twice) }
    match assignment.source {
      :constant(value) => if not target.allows(value) {
        fail invalid(rule, target.name, :impossible_value(value))
      }
      :field(source) => validate_copy(rule, fields[source], target)
    }
  }
}

fn invalid(rule: Rule, field: Str, take mistake: Mistake) -> InvalidRule {
  InvalidRule { rule: rule.name, field, mistake }
}

fn mistake_in(condition: Condition, field: Field) -> Mistake? {
  claim (result is none) == suits(condition, field)

  match condition {
    // A blank can't be a misspelling, so any field may be tested for one.
    :one_of(values) | :none_of(values) => {
      :impossible_value(
        try values.first_where(value => value != :blank and not field.allows(value))
      )
    }
    :between(range) | :outside(range) => {
      if not field.is_numeric() { return :range_of_categories }
      if range.low > range.high { :backward_range } else { none }
    }
  }
}

fn validate_comparison(rule: Rule, field: Field, other: Field) fails InvalidRule {
  if field.name == other.name { fail invalid(rule, field.name, :compared_with_itself) }
  if field.is_numeric() == other.is_numeric() { return }

  (number, category) = if field.is_numeric() { (field, other) } else { (other, field) }
  fail invalid(rule, number.name, :compared_with_category(category.name))
}

fn validate_copy(rule: Rule, source: Field, target: Field) fails InvalidRule {
  if source.is_numeric() { fail invalid(rule, source.name, :copied_number) }
  if target.is_numeric() { fail invalid(rule, target.name, :copied_number) }
  if not copy_fits(source, rule.tests.filter(check => check.field == source.name), target) {
    fail invalid(rule, target.name, :copy_may_not_fit(source.name))
  }
}

// Whether the target allows each value of the source that passes these tests of it.
fn copy_fits(source: Field, checks: [Test], target: Field) -> Bool {
  require not source.is_numeric()

  claim every value: Value {
    if result and source.allows(value) and checks.all(check => check.condition.accepts(value)) {
      target.allows(value)
    }
  }

  // With no list to hold it to, the source can be any of endlessly many categories.
  listed = listed_values(source, checks)
  if listed is none and target.kind is not :any_category { return false }

  var values: List<Value> = [:blank]
  if listed is some(more) { values.extend(more) }
  misfits = values.filter(value => source.allows(value) and not target.allows(value))
  prove every value in values {
    if source.allows(value) and not target.allows(value) { misfits.has(value) }
  }

  passing(misfits, checks).is_empty()
}

// The values that pass all of the tests. Both they and a test's list may be long.
fn passing(take values: List<Value>, checks: [Test]) -> List<Value> {
  claim every value: Value {
    result.has(value)
      == ((old values).has(value) and checks.all(check => check.condition.accepts(value)))
  }

  for check in checks {
    match check.condition {
      :one_of(listed) | :none_of(listed) => {
        (named, is_wanted) = (Set.of(listed), check.condition is :one_of(_))
        values.retain(value => named.has(value) == is_wanted)
      }
      :between(_) | :outside(_) => values.retain(value => check.condition.accepts(value))
    }
  }

  values
}

// A list that has every category that the field can hold while it passes these tests.
fn listed_values(field: Field, checks: [Test]) -> List<Value>? {
  for check in checks {
    if check.condition is :one_of(values) { return values }
  }

  if field.kind is :categories(names) { names.map(name => value_of(name)) } else { none }
}
