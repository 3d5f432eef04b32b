// The order in which the caller means the rules to fire. They're known here by their numbers.
import json
import ./ranking { Precedence, Ranking }
import ./rule_set { RuleSet }
import ./rules { RuleId }

pub type InvalidPreference = unknown_rule(Text) | repeated_rule(Text)

InvalidPreference is Shown {
  fn text(self) -> Text {
    match self {
      :unknown_rule(name) => "the preference names {json.quote(name)}, which isn't a rule"
      :repeated_rule(name) => "the preference names {json.quote(name)} twice"
    }
  }
}

// `rules` has the earliest first, and `places` has each rule's position in that. `ranking` puts
// each rule over all later ones, so it allows just the intended runs.
pub type Order {
  internal readonly rules: List<RuleId>,
  internal readonly places: List<Size>,
  internal readonly ranking: Ranking,
}

// Keeps taking the most preferred rule that has none of the remaining rules over it.
pub fn Order.new(rule_set: RuleSet, first: [Text], last: [Text]) -> Order fails InvalidPreference {
  preferred = preference(rule_set, first, last)
  rules = ranked(preferred, rule_set.ranking)
  chain = List.filled_by(max(rules.size - 1, 0), place => {
    Precedence { higher: rules[place], lower: rules[place + 1] }
  })

  ranking = Ranking(rules.size, chain) catch _ { panic("no rule is in the order twice") }
  Order { rules, places: places_in(rules), ranking }
}

// The rules to go first, then those that aren't named, and then those to go last.
fn preference(rule_set: RuleSet, first: [Text], last: [Text]) -> List<RuleId>
    fails InvalidPreference {
  var named = Set<RuleId>()
  for name in first + last {
    rule = rule_set.number_named(name) else fail :unknown_rule(name)
    if not named.add(rule) { fail :repeated_rule(name) }
  }

  all = List.filled_by(rule_set.rules.size, rule => RuleId(rule))
  listed = named.keys()
  listed[..first.size] + all.filter(rule => not named.has(rule)) + listed[first.size..]
}

fn ranked(preferred: [RuleId], ranking: Ranking) -> List<RuleId> {
  places = places_in(preferred)
  var under = preferred.map(_ => List<RuleId>()), waits = preferred.map(_ => 0), free = Heap<Size>()
  for rule in preferred {
    for higher in ranking.directly_over(rule) {
      under[higher].push(rule)
      waits[rule] += 1
    }

    if waits[rule] == 0 { free.push(places[rule], (a, b) => a < b) }
  }

  var rules = List<RuleId>()
  while free.pop((a, b) => a < b) is some(place) {
    rules.push(preferred[place])
    for lower in under[preferred[place]] {
      waits[lower] -= 1
      if waits[lower] == 0 { free.push(places[lower], (a, b) => a < b) }
    }
  }

  rules
}

fn places_in(rules: [RuleId]) -> List<Size> {
  var places = rules.map(_ => Size(0))
  for place, rule in rules { places[rule] = place }
  places
}
