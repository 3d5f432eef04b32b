# fixfight
Over the years, an import collects corrections such as "if the country is blank, set it from the region". This Stet package finds the ones that fight each other: rules that loop forever, and records whose result depends on which rule fires first. Each problem comes with a record and the firings that reproduce it, and each conflict with the priorities that would settle it.

Add it with `stet add DIR local/fixfight`, where DIR is this folder.

```stet
import local/fixfight { Field, Rule, RuleSet }

fn main() -> u8 {
  fields = [Field.category("country"), Field.category("region")]
  rules = [
    Rule("from region").if_blank("country").set_from("country", "region"),
    Rule("default").if_blank("country").set("country", "US"),
  ]

  report = fixfight.examine(RuleSet(fields, rules))
  Console.print("{report}")
  if report.verdict() == :order_independent { 0 } else { 1 }
}
```
```text
Conflict between "from region", "default"
  record: country = blank, region = "other 1"
  firing "from region" ends with country = "other 1"
    to choose this, put "from region" over "default"
  firing "default" ends with country = "US"
    to choose this, put "default" over "from region"

In a fault or fed by one: "from region", "default"
```
`"other 1"` stands for any category that the rules don't name. demo/main.stet also finds a loop, and then mends both problems.

## Describing the rules
| For | Write |
|-|-|
| A field | `Field.category(name)` for any text, `Field.one_of(name, categories)` or `Field.number(name, low, high)`, whose limits are optional. Each may be blank unless you add `.never_blank()` |
| Testing a category | `if_is`, `if_is_not`, `if_in` and `if_not_in` |
| Testing a number | `if_between`, `if_outside`, `if_at_least` and `if_at_most` |
| Testing for a blank | `if_blank` and `if_not_blank` |
| Assigning | `set`, `set_number`, `set_blank`, and `set_from(field, source)` to copy a category |
| Priorities | `RuleSet(fields, rules, [Priority { higher: "from region", lower: "default" }])` |

A rule can fire whenever all of its tests pass and it would change the record. Rules fire one at a time, in any order and as often as they can, except that a rule waits while one with priority over it can fire. A record is settled when no rule can fire. Numbers are whole, so give money in cents and dates as day numbers.

`RuleSet(…)` fails, and says why, if a rule names a field that isn't declared or a value that its field can't hold, if a copy could put such a value there, or if the priorities go in a circle.

## Reading the report
- `report.verdict()` is `:order_independent`, `:faulty`, or `:undecided` if the budget ran out first.
- Each of `report.loops` has a `record`, and the `firings` that bring it back to itself.
- Each of `report.conflicts` has a `record`, the `rules` whose order decides its result, and two or more `outcomes`. An outcome has its `firings`, its settled `record`, and the `priorities` to add so that the conflict's record always ends that way. Those can be none only if the record can also loop, or the budget ran out.
- `report.groups` gives the verdicts in detail. A rule is explored along with the rules that feed it, which are those that assign a field it uses, directly or through others.

To reproduce a problem, call `rule_set.replay(record, firings)`, and `rule_set.ready(record)` to see what can fire next. A reported record has only the fields that its example needs, and a rule doesn't apply to a record that lacks one of its fields. If a firing can set off a rule with priority, which a later firing then has to wait for, the example includes that rule and its fields. So you can add the other fields, with any values on which the rules that use them and have priority can't fire, and the firings go the same way.

One problem can hide another, so examine the rules again after each mend.

## The budget
`examine(rule_set, budget)` takes at most `budget` steps, which is 2,000,000 by default. It takes a step to look at a record, and one for each rule that's fired on it. Values that behave alike are tried once, so a wide range or a long list of categories costs little. What costs is many fields that all feed one rule, and above all many that are copied to each other: the default covers a chain of ten such fields that can hold any text, and not eleven. Problems that were found before the budget ran out are still reported.

A step's time grows with the rules in its group, and its memory with the fields. With the default budget, 10,000 rules in separate pairs take well under a second, and a lookup table takes a second for 2,000 rules and 25 seconds for 10,000. Using all of it on one group takes about 300 MB with 40 fields, and 1.3 GB with 300.

## What's proved
- The steps that an examination counts never add up to more than its budget. That each record and firing is counted is only tested, and grouping the rules and writing the report aren't counted at all.
- A group is declared independent of order only if its exploration finished, and the whole set only if every group is. A finished exploration has followed the firings of every record that it met. That those records stand for all others, and that their loops and conflicts are noticed, is only tested.
- The search for the rules that feed a rule only adds one that assigns a field used by a rule that it already has. That a loop or a conflict names only rules from one such search is only tested.

## What's checked on every call
Before a report is returned, each loop and each outcome is replayed on its record with the rules as you wrote them. The record has to be one that the fields allow, a loop has to come back to it, and a conflict has to settle in at least two different ways. If not, `examine` panics.

## What's only tested
A thousand random rule sets are compared with a model that tries every record of a small world (tests/). That checks that each verdict is right, that rules which share no fields aren't blamed together, and that the suggested priorities are accepted and force their outcome. Refusing invalid rules and the report's wording have example tests, and test/large.stet examines sets of up to 10,000 rules.
