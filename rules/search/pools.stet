// Sorts a group's fields into pools, and each pool's values into classes that behave alike.
//
// Fields that copies or comparisons connect form a pool. Two values of a pool are alike if the same
// fields allow them, the same tests accept them, and no rule assigns either. Swapping them
// throughout a record then changes nothing about how it runs.
import graph { UnionFind }
import ../fields { Field }
import ../records { Record, Value, value_of }
import ../rule_set { RuleSet }
import ../rules { Condition, Range }
import ./groups { RuleGroup }
import ./numbers { numbers_around }

// Some fields, with the conditions that rules test them for and the constants that rules assign.
// `slots` has each field's position in the group. The `favored` values are the first to stand for
// their classes.
internal type Pool {
  internal readonly fields: List<Field> = [],
  internal readonly slots: List<Size> = [],
  conditions: List<Condition> = [],
  constants: List<Value> = [],
  favored: List<Value> = [],
}

internal fn pools_of(rule_set: RuleSet, group: RuleGroup, examples: [Record]) -> List<Pool> {
  labels = pool_labels(rule_set, group)
  var pools = Map<Size, Pool>()
  for slot, name in group.fields {
    edit pool = pools.get_or_insert(labels[name], Pool {})
    pool.fields.push(rule_set.fields[name])
    pool.slots.push(slot)
  }

  for number in group.rules {
    rule = rule_set.rules[number]
    for check in rule.tests { pools[labels[check.field]].conditions.push(check.condition) }
    for assignment in rule.assignments {
      if assignment.source is :constant(value) {
        pools[labels[assignment.field]].constants.push(value)
      }
    }
  }

  for example in examples {
    for field, value in example.values { pools[labels[field]].favored.push(value) }
  }

  pools.values()
}

// Gives the same label to fields that copies or comparisons connect.
fn pool_labels(rule_set: RuleSet, group: RuleGroup) -> Map<Text, Size> {
  var labels = Map<Text, Size>(), pools = UnionFind()
  for position, name in group.fields { labels[name] = position }
  for number in group.rules {
    rule = rule_set.rules[number]
    for comparison in rule.comparisons {
      _ = pools.union(labels[comparison.field], labels[comparison.other])
    }

    for assignment in rule.assignments {
      if assignment.source is :field(source) {
        _ = pools.union(labels[source], labels[assignment.field])
      }
    }
  }

  for name in group.fields { labels[name] = pools.find(labels[name]) }
  labels
}

// Which fields and tests single out a class's values. A constant is in a class of its own.
internal data ClassKey { signature: List<Size>, constant: Value? }

// A pool's classes, each with some of its values.
internal type Partition = Map<ClassKey, List<Value>>

// The candidates, with those that no distinction separates in the same list.
internal fn Pool.partition(self) -> Partition {
  distinct = Set.of(@favored + @candidates()).keys()
  candidates = distinct.filter(value => @fields.any(field => field.allows(value)))
  var signatures = Signatures { of: Map.of(candidates, value => (value, List<Size>())) }
  for field in @fields {
    signatures.separate(candidates.filter(value => field.allows(value)))
  }

  for condition in @conditions {
    match condition {
      :one_of(values) | :none_of(values) => signatures.separate(values)
      :between(_) | :outside(_) => {
        signatures.separate(candidates.filter(value => condition.accepts(value)))
      }
    }
  }

  constants = Set.of(@constants)
  var classes = Partition()
  for value, signature in signatures.of {
    key = ClassKey { signature, constant: if constants.has(value) { value } else { none } }
    classes.get_or_insert(key, []).push(value)
  }

  classes
}

// For each value, the numbers of the distinctions that have singled it out.
type Signatures { of: Map<Value, List<Size>>, distinctions: Size = 0 }

fn Signatures.separate(edit self, values: [Value]) {
  for value in values {
    // A test may name a blank that its field never holds, and may name a value twice.
    if edit @of.get(value) is some(signature) and signature.last() != @distinctions {
      signature.push(@distinctions)
    }
  }

  @distinctions += 1
}

// Enough values to find every class, with those that make the plainest examples first.
fn Pool.candidates(self) -> List<Value> {
  var named = Set.of<Value>([:blank]), ranges = List<Range>()
  for field in @fields {
    match field.kind {
      :any_category => {}
      :categories(names) => named.extend(names.map(name => value_of(name)))
      :numbers(range) => ranges.push(range)
    }
  }

  for condition in @conditions {
    match condition {
      :one_of(values) | :none_of(values) => named.extend(values)
      :between(range) | :outside(range) => ranges.push(range)
    }
  }

  named.extend(@constants)
  if @fields.any(field => field.is_numeric()) {
    numbers_around(ranges, named.keys(), @fields.size)
  } else {
    with_others(named, @fields.size)
  }
}

// Adds `count` categories that aren't among the values, to stand for all that nobody has named.
fn with_others(take values: Set<Value>, count: Size) -> List<Value> {
  wanted = values.size + count
  var suffix = 1
  while values.size < wanted {
    values.add(:category("other {suffix}"))
    suffix += 1
  }

  values.keys()
}
