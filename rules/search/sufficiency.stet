// Checks a settlement against the explorations that it came from, on every call.
import ../order { Order }
import ../rule_set { RuleSet }
import ../settlement { Settlement }
import ./assurance { has_one_end_each, is_assured, keeps_intentions }
import ./remedies { Survey }

// Whether the priorities keep each state to its intended result, and each has one if it's settled.
internal fn is_enough(
  settlement: Settlement,
  surveys: [Survey],
  rule_set: RuleSet,
  order: Order,
) -> Bool {
  claim if result {
    rule_set.with_more(settlement.priorities()) is some(mended) and every survey in surveys {
      keeps_intentions(survey.search.found, mended.ranking, order)
        and if settlement.verdict() == :settled {
          has_one_end_each(survey.search.found, mended.ranking)
        }
    }
  }

  ranked = rule_set.with_more(settlement.priorities()) else return false
  surveys.all(survey => {
    results = survey.intentions.results
    is_assured(survey.search.found, results, ranked.ranking, order)
      and (settlement.verdict() != :settled or results.all(result => result is not none))
  })
}
