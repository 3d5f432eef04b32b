// Puts a remedy in the caller's terms, as a priority and the reason for it.
import ../rule_set { RuleSet }
import ../settlement { Reason, Run }
import ./exploration { Firing }
import ./remedies { Remedy, Survey }
import ./searches { Search }

internal fn reason_for(remedy: Remedy, surveys: [Survey], rule_set: RuleSet) -> Reason {
  spot = remedy.harm.spot
  survey = surveys[spot.survey]
  Reason {
    priority: rule_set.priority_of(remedy.pair),
    record: survey.search.record(spot.state),
    intended: run_of(survey.intentions.run_from(spot.state), survey.search, rule_set),
    other: run_of(remedy.harm.firings, survey.search, rule_set),
  }
}

fn run_of(firings: [Firing], search: Search, rule_set: RuleSet) -> Run {
  end = firings[firings.size - 1].target
  Run {
    firings: firings.map(firing => rule_set.rules[firing.rule].name),
    record: search.record(end),
    comes_back: not search.found.is_settled(end),
  }
}
