// Checks a settlement's reasons and loops by running the rules as they were written, on the records
// as they're shown. It shares none of the search's classes, codes or graphs.
import ./records { Record, Value }
import ./reproduction { has_every_writer, is_possible, reproduces_loop }
import ./rule_set { RuleSet }
import ./rules { RuleId }
import ./settlement { Reason, Run, Settlement }

// The rules that can fire on each record that has been met. Long runs pass the same ones often.
type Known = Map<List<(Text, Value)>, List<RuleId>>

// Whether the priorities are accepted together, each is needed, and the loops remain with them.
pub fn is_justified(rule_set: RuleSet, settlement: Settlement) -> Bool {
  ranked = rule_set.with_more(settlement.priorities()) else return false
  order = Set.of(rule_set.numbers_of(settlement.order) catch _ { return false })
  var known = Known()
  order.size == rule_set.rules.size
    and settlement.loops.all(each => reproduces_loop(ranked, each))
    and settlement.reasons.all(each => shows_need(each, ranked, order, edit known))
    and Set.of(settlement.reasons.map(each => each.record.values.keys()))
      .all(fields => has_every_writer(rule_set, Set.of(fields)))
}

fn shows_need(reason: Reason, ranked: RuleSet, order: Set<RuleId>, edit known: Known) -> Bool {
  higher = ranked.number_named(reason.priority.higher) else return false
  lower = ranked.number_named(reason.priority.lower) else return false
  is_intended = happens(reason.intended, reason.record, ranked, edit known, (rule, able) => {
    able.min_by(each => place_of(each, order)) == rule and ranked.ranking.foremost(able).has(rule)
  })

  // Taking a priority away can only free more rules, so the others are held to the stricter test.
  is_freed = happens(reason.other, reason.record, ranked, edit known, (rule, able) => {
    if rule == lower {
      not ranked.ranking.waits_without(higher, lower, able)
    } else {
      ranked.ranking.foremost(able).has(rule)
    }
  })

  place_of(higher, order) < place_of(lower, order)
    and is_possible(ranked, reason.record)
    and is_intended
    and not reason.intended.comes_back
    and is_freed
    and (reason.other.comes_back or reason.other.record != reason.intended.record)
}

fn place_of(rule: RuleId, order: Set<RuleId>) -> Size {
  order.position(rule) else panic("the order has every rule")
}

// Whether the run goes and ends as it says. `may_fire` is given each of its rules, and all that can
// fire at the time.
fn happens(
  run: Run,
  start: Record,
  rule_set: RuleSet,
  edit known: Known,
  may_fire: fn(RuleId, [RuleId]) -> Bool,
) -> Bool {
  var record = copy start, has_passed_end = false
  for name in run.firings {
    rule = rule_set.number_named(name) else return false
    if not may_fire(rule, able_on(record, rule_set, edit known)) { return false }
    if record == run.record { has_passed_end = true }
    record = rule_set.rules[rule].fire(record) else return false
  }

  record == run.record
    and if run.comes_back {
      has_passed_end
    } else {
      able_on(record, rule_set, edit known).is_empty()
    }
}

fn able_on(record: Record, rule_set: RuleSet, edit known: Known) -> List<RuleId> {
  key = record.values.map((field, value) => (field, value))
  known.get_or_insert_by(key, () => rule_set.able(record))
}
