// Gives each group its verdict, which depends on the groups that it feeds as well as on itself.
part of examination

// What's kept of an inquiry. `number` is its group's position in the report.
type Summary {
  number: Size,
  rules: List<Text>,
  fed_by: List<Text>,
  soundness: Soundness,
  is_finished: Bool,
  steps: Int,
}

spec fn Summary.is_finished_if_sound(self) -> Bool { @is_finished or @soundness != :sound }

table verdict_for(soundness: Soundness, feeds_faulty_or_unfinished: Bool) -> GroupVerdict {
  :sound     | false => :order_independent
  :sound     | true  => :feeds_faulty_or_unfinished
  :faulty    | _     => :faulty
  :undecided | _     => :undecided
}

// The report's groups. A group's `fed_by` has the rules that feed it through others too, so one
// pass is enough.
fn with_verdicts(summaries: [Summary]) -> List<Group> {
  claim result.sum(group => group.steps) == summaries.sum(each => each.steps)
  claim result.all(group => group.is_finished) == summaries.all(each => each.is_finished)
  claim result.size == summaries.size and every at, group in result {
    group.is_finished == summaries[at].is_finished
      and group.steps == summaries[at].steps
      and group.rules == summaries[at].rules
      and group.fed_by == summaries[at].fed_by
      and if group.verdict == :order_independent { summaries[at].soundness == :sound }
  }

  claim every group in result {
    every fed in result {
      if group.verdict == :order_independent and group.rules.any(rule => fed.fed_by.has(rule)) {
        fed.is_finished and fed.verdict != :faulty
      }
    }
  }

  feeders = feeders_of_faulty_or_unfinished(summaries)
  groups = summaries.map(each => Group {
    rules: each.rules,
    fed_by: each.fed_by,
    verdict: verdict_for(each.soundness, each.rules.any(rule => feeders.has(rule))),
    is_finished: each.is_finished,
    steps: each.steps,
  })

  // No independent rule is among the feeders.
  prove every group in groups {
    if group.verdict == :order_independent { group.rules.all(rule => not feeders.has(rule)) }
  }

  // All that feed a faulty or unfinished group are.
  prove every fed in groups {
    if fed.verdict == :faulty or not fed.is_finished { fed.fed_by.all(rule => feeders.has(rule)) }
  }

  groups
}

fn feeders_of_faulty_or_unfinished(summaries: [Summary]) -> Set<Text> {
  claim every each in summaries {
    if each.soundness == :faulty or not each.is_finished {
      each.fed_by.all(rule => result.has(rule))
    }
  }

  var feeders = Set<Text>()
  for each in summaries {
    if each.soundness == :faulty or not each.is_finished { feeders.extend(each.fed_by) }
  }

  feeders
}
