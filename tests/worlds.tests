// Random rule sets, each written once for the package and once for the model.
import fixfight { Field, Priority, Record, Rule, RuleSet }
import random { Rng }
import ./model { Change, Check, Model, ModelRule, Row }

const field_names: List<Text> = ["a", "b", "c", "n"]
const number_field = 3

// Rules only name x, y and z. With three others, every field can hold a different one.
const category_names: List<Text> = ["", "x", "y", "z", "other 1", "other 2", "other 3"]

// A rule is named after its position.
pub data World { model: Model, fields: List<Field>, rules: List<Rule> }

pub fn World.rule_set(self) -> RuleSet {
  priorities = @model.priorities.map(((a, b)) => Priority { higher: "{a}", lower: "{b}" })
  RuleSet(@fields, @rules, priorities)
}

pub fn World.with_priorities(take self, priorities: [Priority]) -> World {
  for priority in priorities {
    pair = numbers_of([priority.higher, priority.lower])
    @model.priorities.push((pair[0], pair[1]))
  }

  self
}

pub fn numbers_of(names: [Text]) -> List<Int> {
  names.map(name => name.to_int() else panic("a rule's name is a number"))
}

// The record as a row. A field that it leaves out gets any value that's allowed.
pub fn World.row_of(self, record: Record) -> Row {
  var row = [0; 4]
  for field, name in field_names {
    row[field] = match record.values.get(name) {
      none => @model.allowed[field][0]
      some(:blank) => 0
      some(:number(number)) => number
      some(:category(category)) => category_names.find(category) else panic("unknown: {category}")
    }

    if not @model.allowed[field].has(row[field]) { panic("{name} can't be as in {record}") }
  }

  row
}

// The rules whose fields are all in the record.
pub fn World.rules_for(self, record: Record) -> List<Int> {
  @model.all_rules().filter(rule => {
    @model.fields_of(rule).all(field => record.values.has(field_names[field]))
  })
}

pub fn World.new(seed: u32) -> World {
  var rng = random.new(seed), world = World { model: Model { allowed: [] }, fields: [], rules: [] }
  for field in 0..field_names.size { world.add_field(field, edit rng) }

  // Rules that just fill in blanks seldom loop, and others usually do, so worlds vary in the mix.
  filling_percent = [0, 60, 100][rng.below(3)]
  for _ in 0..1 + rng.below(7) { world.add_rule(rng.below(100) < filling_percent, edit rng) }

  var order = world.model.all_rules()
  rng.shuffle(edit order)
  for _ in 0..rng.below(3) * order.size {
    (a, b) = (rng.below(order.size), rng.below(order.size))
    if a < b { world.model.priorities.push((order[a], order[b])) }
  }

  world
}

fn World.add_field(edit self, field: Int, edit rng: Rng) {
  name = field_names[field]
  var declared = Field.category(name), allowed: List<Int> = [1, 2, 3, 4, 5, 6]
  if field == number_field {
    (declared, allowed) = (Field.number(name, 1, 4), [1, 2, 3, 4])
  } else if rng.below(2) == 0 {
    allowed = some_of([1, 2, 3], edit rng)
    declared = Field.one_of(name, allowed.map(value => category_names[value][..]))
  }

  if rng.below(5) == 0 { declared = declared.never_blank() } else { allowed.push(0) }
  @fields.push(declared)
  @model.allowed.push(allowed)
}

// One or more of the values.
fn some_of(values: [Int], edit rng: Rng) -> List<Int> {
  var chosen = copy values
  rng.shuffle(edit chosen)
  chosen.truncate(1 + rng.below(values.size))
  chosen
}

fn World.nameable(self, field: Int) -> List<Int> {
  @model.allowed[field].filter(value => field == number_field or value <= 3)
}

type Draft { rule: Rule, checks: List<Check> = [], changes: List<Change> = [] }

fn World.add_rule(edit self, fills_blank: Bool, edit rng: Rng) {
  var draft = Draft { rule: Rule("{@rules.size}") }
  targets = some_of([0, 1, 2, 3], edit rng)
  if fills_blank {
    draft.rule = draft.rule.if_blank(field_names[targets[0]])
    draft.checks.push(Check { field: targets[0], passing: [0] })
  }

  for _ in 0..rng.below(3) { @add_test(edit draft, rng.below(4), edit rng) }
  for target in targets.first_items(1 + rng.below(4) / 3) {
    @add_change(edit draft, target, edit rng)
  }

  @rules.push(draft.rule)
  @model.rules.push(ModelRule { checks: draft.checks, changes: draft.changes })
}

fn World.add_test(self, edit draft: Draft, field: Int, edit rng: Rng) {
  (name, allowed, is_negated) = (field_names[field], @model.allowed[field], rng.below(2) == 0)
  if field == number_field {
    low = rng.below(5)
    high = low + rng.below(3)
    draft.rule = if is_negated {
      draft.rule.if_outside(name, low, high)
    } else {
      draft.rule.if_between(name, low, high)
    }

    passing = allowed.filter(value => value != 0 and (low <= value <= high) != is_negated)
    draft.checks.push(Check { field, passing })
  } else {
    listed = some_of(@nameable(field), edit rng)
    names = listed.map(value => category_names[value][..])
    draft.rule = if is_negated {
      draft.rule.if_not_in(name, names)
    } else {
      draft.rule.if_in(name, names)
    }

    draft.checks.push(Check {
      field,
      passing: allowed.filter(value => listed.has(value) != is_negated),
    })
  }
}

fn World.add_change(self, edit draft: Draft, field: Int, edit rng: Rng) {
  (name, source) = (field_names[field], rng.below(5))
  if field < number_field and source < number_field and @copy_fits(draft.checks, source, field) {
    draft.rule = draft.rule.set_from(name, field_names[source])
    draft.changes.push(:copy_to(field, source))
    return
  }

  value = some_of(@nameable(field), edit rng)[0]
  draft.changes.push(:put(field, value))
  draft.rule = if field == number_field and value != 0 {
    draft.rule.set_number(name, value)
  } else {
    draft.rule.set(name, category_names[value])
  }
}

fn World.copy_fits(self, checks: [Check], source: Int, target: Int) -> Bool {
  @model.allowed[source].all(value => {
    is_stopped = checks.any(check => check.field == source and not check.passing.has(value))
    is_stopped or @model.allowed[target].has(value)
  })
}
