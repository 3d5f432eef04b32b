// Divides the rules into groups that can be explored separately.
//
// One rule feeds another if it assigns a field that the other uses. What happens to a rule's fields
// depends only on the rules that feed it, directly or through others, so those are explored with it
// and the rest are left out. Ten rules that each follow from the country are then ten small
// searches, and not one over every combination of their fields.
//
// Priorities don't join groups. A rule outside a group can make one inside it wait, but can't
// change what it then does. So it has no part in a verdict, though it may have to in an example.
import graph { Graph }
import ../rule_set { RuleSet }
import ../rules { Rule, RuleId }

// `own` has rules that all feed each other, and each rule is in the `own` of just one group.
// `rules` has those and all that feed them, and `fields` has all that `rules` use. Each is in the
// order that the caller gave.
internal data RuleGroup { own: List<RuleId>, rules: List<RuleId>, fields: List<Text> }

internal fn RuleGroup.feeders(self) -> List<RuleId> {
  own = Set.of(@own)
  @rules.filter(rule => not own.has(rule))
}

// The groups, in the order of their first own rules.
internal fn groups_of(rule_set: RuleSet) -> List<RuleGroup> {
  claim every group in result { has_every_feeder(group.rules, rule_set.rules) }
  claim every group in result { not group.own.is_empty() }
  claim if rule_set.rules.is_empty() { result.is_empty() }

  components = feeding_graph(rule_set).strongly_connected_components()
  var by_component = Map<Size, List<RuleId>>()
  for rule in 0..rule_set.rules.size {
    by_component.get_or_insert(components.labels[rule], []).push(RuleId(rule))
  }

  var groups = List<RuleGroup>()
  for _, own in by_component {
    rules = with_feeders(rule_set, own[0]).sorted()
    prove has_every_feeder(rules, rule_set.rules)
    groups.push(RuleGroup { own, rules, fields: fields_used_by(rule_set, rules) })
  }

  groups
}

// The group, with each rule that its rules can set off and then have to wait for, and all that feed
// those. No rule outside the result can come between two of its firings.
internal fn with_interrupters(rule_set: RuleSet, group: RuleGroup) -> RuleGroup {
  var members = Set.of(group.rules)
  loop {
    rules = members.keys().sorted()
    for rule in rule_set.interrupters(rules, rules) {
      if not members.has(rule) { members.extend(with_feeders(rule_set, rule)) }
    }

    if members.size == rules.size {
      return RuleGroup { own: group.own, rules, fields: fields_used_by(rule_set, rules) }
    }
  }
}

// Each rule points to the fields that it uses, which are numbered after the rules, and each field
// to the rules that assign it. Direct edges would be quadratic in the writers of a field.
fn feeding_graph(rule_set: RuleSet) -> Graph {
  var edges = rule_set.rules.map(rule => {
    rule.fields().map(field => rule_set.rules.size + position_of(field, rule_set))
  })

  for field, _ in rule_set.fields {
    edges.push(rule_set.writers_of(field).map(rule => Int(rule)))
  }

  Graph.of_lists(edges)
}

// The rule, and then all that feed it.
fn with_feeders(rule_set: RuleSet, first: RuleId) -> List<RuleId> {
  require first < rule_set.rules.size

  claim is_linked(result, rule_set.rules)
  claim result.first() == first and has_every_feeder(result, rule_set.rules)

  var found: List<RuleId> = [first], is_found = Set.of(found), followed = Set<Text>(), next = 0
  while next < found.size {
    invariant is_linked(found, rule_set.rules)
    invariant every number in is_found { found.has(number) }
    invariant every field in followed { has_writers(found, field, rule_set.rules) }
    invariant every done in 0..next {
      every field: Text {
        if rule_set.rules[found[done]].mentions(field) { followed.has(field) }
      }
    }

    spec before = found
    spec followed_before = followed
    used = rule_set.rules[found[next]].fields().keys()
    for done, field in used {
      invariant every number in is_found { found.has(number) }
      invariant every earlier in followed { has_writers(found, earlier, rule_set.rules) }
      invariant before.is_prefix_of(found)
      invariant is_linked(found, rule_set.rules)
      invariant every earlier in followed_before { followed.has(earlier) }
      invariant every earlier in used[..done] { followed.has(earlier) }

      if not followed.add(field) { continue }
      writers = rule_set.writers_of(field)
      spec so_far = found
      for at, writer in writers {
        invariant so_far.is_prefix_of(found)
        invariant is_linked(found, rule_set.rules)
        invariant every number in is_found { found.has(number) }
        invariant every earlier in writers[..at] { found.has(earlier) }

        prove feeds(rule_set.rules[writer], rule_set.rules[found[next]])
        if is_found.add(writer) { found.push(writer) }
      }
    }

    next += 1
  }

  found
}

// Each rule after the first assigns a field that an earlier one uses.
spec fn is_linked(numbers: [RuleId], all: [Rule]) -> Bool {
  numbers.all(number => number < all.size) and every later in 1..numbers.size {
    any earlier in 0..later { feeds(all[numbers[later]], all[numbers[earlier]]) }
  }
}

// No rule that's left out assigns a field that one of these uses.
spec fn has_every_feeder(numbers: [RuleId], all: [Rule]) -> Bool {
  every user in numbers {
    user < all.size and every number, writer in all {
      if feeds(writer, all[user]) { numbers.any(each => each == number) }
    }
  }
}

spec fn has_writers(numbers: [RuleId], field: Str, all: [Rule]) -> Bool {
  every number, rule in all {
    if rule.assigns(field) { numbers.any(each => each == number) }
  }
}

spec fn feeds(writer: Rule, user: Rule) -> Bool {
  writer.assignments.any(assignment => user.mentions(assignment.field))
}

fn fields_used_by(rule_set: RuleSet, rules: [RuleId]) -> List<Text> {
  var fields = Set<Text>()
  for rule in rules { fields.add_all(rule_set.rules[rule].fields()) }
  fields.keys().sorted_by(field => position_of(field, rule_set))
}

fn position_of(field: Str, rule_set: RuleSet) -> Int {
  rule_set.fields.position(field) else panic("a rule set declares each field that its rules use")
}
