# fixfight
Over the years, an import collects corrections such as "if the country is blank, set it from the region". This Stet package finds the ones that fight each other: rules that loop forever, and records whose result depends on which rule fires first. Each problem comes with a record and the firings that reproduce it, and each conflict with the priorities that would settle it. It can also settle all the conflicts at once, in the order that you prefer.

Add it with `stet add DIR local/fixfight`, where DIR is this folder.

```stet
import local/fixfight { Field, Rule, RuleSet }

fn main() -> u8 {
  fields = [Field.category("country"), Field.category("region")]
  rules = [
    Rule("from region").if_blank("country").set_from("country", "region"),
    Rule("default").if_blank("country").set("country", "US"),
  ]

  report = fixfight.examine(RuleSet(fields, rules))
  Console.print("{report}")
  if report.verdict() == :order_independent { 0 } else { 1 }
}
```
```text
Conflict between "from region", "default"
  record: country = blank, region = "other 1"
  firing "from region" ends with country = "other 1"
    to choose this, put "from region" over "default"
  firing "default" ends with country = "US"
    to choose this, put "default" over "from region"

In a fault or fed by one: "from region", "default"
```
`"other 1"` stands for any category that the rules don't name. demo/main.stet also finds a loop, and then mends both problems.

## Describing the rules
| For | Write |
|-|-|
| A field | `Field.category(name)` for any text, `Field.one_of(name, categories)` or `Field.number(name, low, high)`, whose limits are optional. Each may be blank unless you add `.never_blank()` |
| Testing a category | `if_is`, `if_is_not`, `if_in` and `if_not_in` |
| Testing a number | `if_between`, `if_outside`, `if_at_least` and `if_at_most` |
| Testing for a blank | `if_blank` and `if_not_blank` |
| Comparing two fields | `if_same_as(field, other)` and `if_differs_from(field, other)`, for two categories or two numbers. Two blanks are the same, and a blank differs from anything else |
| Assigning | `set`, `set_number`, `set_blank`, and `set_from(field, source)` to copy a category |
| Priorities | `RuleSet(fields, rules, [Priority { higher: "from region", lower: "default" }])` |

A rule can fire whenever all of its tests pass and it would change the record. Rules fire one at a time, in any order and as often as they can, except that a rule waits while one with priority over it can fire. A record is settled when no rule can fire. Numbers are whole, so give money in cents and dates as day numbers.

`RuleSet(…)` fails, and says why, if a rule names a field that isn't declared or a value that its field can't hold, if a copy could put such a value there, if a field is compared with itself or a category with a number, or if the priorities go in a circle. Fields that are compared needn't allow the same values, and a comparison plays no part in whether a copy is accepted.

## Reading the report
- `report.verdict()` is `:order_independent`, `:faulty`, or `:undecided` if the budget ran out first.
- Each of `report.loops` has a `record`, and the `firings` that bring it back to itself.
- Each of `report.conflicts` has a `record`, the `rules` whose order decides its result, and two or more `outcomes`. An outcome has its `firings`, its settled `record`, and the `priorities` to add so that the conflict's record always ends that way. Those can be none only if the record can also loop, or the budget ran out, and some may exist even so. If the conflict has to wait for many rules, its priorities may put those in order needlessly.
- `report.groups` gives the verdicts in detail. A rule is explored along with the rules that feed it, which are those that assign a field it uses, directly or through others. A group's `verdict` is one of these:

| Verdict | Its rules are printed under | Meaning |
|-|-|-|
| `:order_independent` | Independent of order | They're safe to reorder. The group, and every group that it feeds, is finished and has no fault |
| `:feeds_faulty_or_unfinished` | Feeding rules that are faulty or not fully explored | Their own fields always end in one way, but their order may matter to a rule that they feed |
| `:faulty` | In a fault or fed by one | Some record can loop or end in two ways. If the group isn't finished, it's under the next heading too |
| `:undecided` | Not fully explored within the budget | The budget ran out before a fault could be shown |

To reproduce a problem, call `rule_set.replay(record, firings)`, and `rule_set.ready(record)` to see what can fire next. A reported record has only the fields that its example needs, and a rule doesn't apply to a record that lacks one of its fields. If a firing can set off a rule with priority, which a later firing then has to wait for, the example includes that rule and its fields. So you can add the other fields, with any values on which the rules that use them and have priority can't fire, and the firings go the same way.

One problem can hide another, so examine the rules again after each mend.

## Settling every conflict at once
`settle(rule_set, first, last, budget)` finds just the priorities that your preferred order takes. All but the rule set are optional.

```stet
fields = ["region", "country", "currency"].map(name => Field.category(name))
rules = [
  Rule("default country").if_blank("country").set("country", "US"),
  Rule("default currency").if_blank("currency").set("currency", "USD"),
  Rule("Ontario").if_is("region", "ON").if_blank("country").set("country", "CA"),
  Rule("Canada").if_is("country", "CA").if_blank("currency").set("currency", "CAD"),
]

settlement = fixfight.settle(RuleSet(fields, rules), last: ["default country", "default currency"])
Console.print("{settlement}")
mended = RuleSet(fields, rules, settlement.priorities())
```
```text
Put "Ontario" over "default country"
  record: region = "ON", country = blank
  with it, firing "Ontario" ends with country = "CA"
  without it, firing "default country" ends with country = "US"

Put "Ontario" over "default currency"
  record: region = "ON", country = blank, currency = blank
  with it, firing "Ontario", "Canada" ends with country = "CA", currency = "CAD"
  without it, firing "default currency", "Ontario" ends with country = "CA", currency = "USD"

Put "Canada" over "default currency"
  record: region = blank, country = "CA", currency = blank
  with it, firing "Canada" ends with currency = "CAD"
  without it, firing "default currency" ends with currency = "USD"

Verdict: settled
```
Your preference is the rules in `first`, then the unnamed ones as they're listed, and then those in `last`. A name that isn't a rule, or is given twice, fails with `InvalidPreference`. A record's *intended run* always fires the earliest rule that can fire, and if that settles, it gives the *intended result*. Each group is judged separately, with the rules that feed it, so a loop in one doesn't stop you settling another.

- `settlement.order` has the rules' names, earliest first. It's made by repeatedly taking the most preferred rule that has none of the remaining rules over it, so the set's own priorities always stand.
- `settlement.priorities()` are to be added all together, beside the set's own. Every record that has an intended result then ends in it, and can't loop. None is needless, though another set may be smaller. They're sorted by the higher rule's place in the order, and then by the lower's.
- Each of `settlement.reasons` has one `priority`, a `record`, its `intended` run, and an `other` run that's possible once just that priority is taken away. A run has its `firings` and the `record` that they lead to, which is settled unless the run `comes_back` to it. A reason's record has just its group's fields.
- `settlement.loops` need a change of rule or preference. They're shown as in a report, and reproduce with the priorities added. One can hide another, so settle again after each mend.
- `settlement.verdict()` is `:loops_remain` if a loop is shown, else `:undecided` if a group is unfinished, else `:settled`. Examining settled rules with the priorities added finds them independent of order.
- `settlement.steps` is how much of the budget was used, and `settlement.unfinished` has the rules of the groups that it didn't cover. The priorities still settle the other groups.

## The budget
`examine(rule_set, budget)` takes at most `budget` steps, which is 2,000,000 by default. It takes a step to look at a record, and one for each rule that's fired on it. Values that behave alike are tried once, so a wide range or a long list of categories takes few steps. A rule that tests for a list of 200,000, or copies from one, takes under a second. What costs is many fields that all feed one rule, and above all many that are copied to each other: the default covers a chain of nine such fields that can hold any text, or ten if the copies only fill blanks.

A lookup table takes three or four steps for each row, however many results it has, since a result that no rule tests for is only tried where a rule can assign it. Each rule that reads the result and fills a field of its own explores the table again. On 2,000 rows that costs 24,000 steps and 0.15 seconds, so the default covers 80 such rules. On 10,000 it costs 120,000 steps and 7 seconds, and the default covers 15. These limits remain:
- Every row is tried with each result that the group's rules test for. One rule that reads a list of 100 results costs 400 steps a row.
- If the result's field is a `Field.one_of` that allows only the results, every row is tried with every result. The default covers 1,400 rows that fill it with a result each.
- The same goes for a group that copies or compares the field, where the other field has to take every result too. With one rule that copies it, the default covers 90 such rows.

Comparisons cost as copies do. The default covers a rule that compares one field with nine others, or one that compares 18 separate pairs. Values that are told apart in one field are also told apart in those that it's compared with. So a table on such a field costs the square of its rows, if it's in the comparison's group, and the default covers 700 rows, but not 750.

The budget is shared among the groups, and about half of it is reserved for them equally, so a large one can't starve a small one. Steps that one leaves go first to completing the problems that have been found, and then to the explorations that haven't finished. So a group is only listed as not fully explored when the budget is spent, and rules that are shown to be independent in N steps need a budget of just N. The groups that could finish take their steps in the same order whatever the budget, so a rule that one budget shows to be independent is shown so by every larger one.

A problem that has to wait for other rules needn't wait for its group to finish. Such a group is looked over after 256 steps, and each time that they double, and what it has met then gets up to half of the group's steps until it's complete.

If the budget does run out, the problems that were found are still reported, unless an example has to wait for other rules and there weren't the steps to add them. The default pays for a conflict that waits for 900 rules, and not for 1,200.

A step's time grows with the rules in its group, and its memory with the fields. With the default budget, 10,000 rules in separate pairs take well under a second, and a lookup table takes a tenth of a second for 2,000 rules and 3 seconds for 10,000. Two tables that fill the same field have a conflict for each pair of rows that disagree, and 160,000 of those take 4 to 35 seconds and 500 MB. Each group sorts its fields' categories afresh, which takes 4 seconds for 200 groups that test a list of 40,000. It sorts numbers too, which takes 3 seconds for a chain of 100 compared fields that each have their own limits, and over half a minute for 200. Using all of the budget on one group takes about 300 MB with 40 fields and 1.3 GB with 300, or a little over twice that if its rules seldom fire. Searches are kept until the end, unless their group is far too large to finish, so several groups can take as much together. A conflict that waits for 200 rules takes half a second and 70 MB. With 900 it takes over a minute and 5 GB, and giving up on 1,200 takes 10 GB.

`settle` has the same default budget, for all of its work together, and shares it in much the same way. Its first turns leave an eighth, which goes to completing the loops that they met before it goes back to exploring. It explores the same records, and conflicts cost it no further steps. Choosing the priorities and writing their reasons take no steps, but their time and memory grow with the answer, which the budget doesn't limit. A table of 10,000 rows and a default take 4 seconds, and 160,000 priorities between two tables take 5 seconds and 450 MB. Reasons with 7 million firings in all take 17 seconds and 450 MB. A set of 2,000 rules whose reasons would have 250 million took over 15 GB before it was stopped.

## What's proved
The search doesn't try every record. It picks a few values to stand for the rest, and runs its own translation of your rules on those. The proofs about it have these gaps in common:
- It's only tested that the picked values do stand for all others, and that the translated rules, with their comparisons, fire as yours do.
- Which rules have to wait for which is only tested, in replaying too.
- They suppose that the graph library groups the explored records correctly, by which of them lead to each other.
- They don't say that a problem is ever shown, or that a search with enough budget finishes. Those are only tested.

With those gaps, this is proved:
- **Independence.** A group is declared independent of order only if its exploration finished, and no faulty or unfinished group lists one of its rules in `fed_by`. The whole set is only if every group is. An exploration is only judged independent if it has started from every combination of the picked values, apart from swapping values that behave alike and leaving out constants that another value stands in for, and followed every firing from there. No run of those firings comes back, and no two runs from one record settle differently. That the report gives each group its own exploration's verdict and its own feeders is only tested.
- **Groups.** A group includes every rule that feeds one of its rules. The search for those feeders only adds a rule that feeds one which it already has. That every rule is in some group's exploration is only tested.
- **Numbers.** For any Int, the numbers that the search picks from include that Int, or else stand-ins that are in the same ranges and equal the same constants. There are enough of those for all the compared fields to differ. Counting those fields, gathering their ranges and constants, and the picking itself, are only tested.
- **Priorities.** However long a suggestion is, it covers its outcome's firings up to their end, or up to a record that can only end that way. At each of those firings, any other that could lead elsewhere is put under the one that's shown, or already has to wait. The conflict is built with all of those priorities. That an outcome gets a suggestion at all, that its priorities are accepted, and that the conflict reaches the report unchanged, are only tested.
- **The budget.** The steps in a report or a settlement are just those that were taken, and never more than the budget. Each record that's looked at and each firing that's followed counts once. If anything is unfinished, the steps are short of the budget by at most the number of rules. Who gets the steps, that a budget of N is enough, and that a larger budget keeps a rule independent, are only tested. This doesn't limit time or memory, since these take no steps: building the `RuleSet`, grouping the rules, picking values, choosing priorities, writing and checking the answer, and the look that shows a record to cost more steps than are left.
- **Settling.** The verdict is only `:settled` if as many searches finished as there are groups, and no loop is shown. That the priorities are enough, and all needed, is checked on every call, as below. The order, the refusal of bad names and the sorting of the priorities are only tested.
- **Comparing.** Take a rule that can fire on a record, and add a comparison. If the record has both fields, it still fires with exactly one of `if_same_as` and `if_differs_from`, and that's `if_same_as` just if their values are equal. If the record lacks either, it fires with neither. The order of the two fields makes no difference. This is proved of rules as `ready` and `replay` run them, and not of the search's translation. That an empty category is read as a blank is only tested.
- **Replaying.** `ready`, `replay` and the checks below look rules up in an index, which finds just the rules that could fire if each were tried. What a firing then does to the record is only tested.
- **Spelling.** In a `RuleSet`, every field that a rule names is declared, and can hold each category and constant that the rule names for it. Each comparison is of two different fields, which both hold categories or both hold numbers. No rule is dropped. That doesn't catch a misspelled category in a field that holds any text, or a range that lies outside its field's limits. That valid rules are accepted is only tested.

## What's checked on every call
Before a report is returned, each loop and conflict is checked against the rules as you wrote them. If a check fails, `examine` panics.
- The record is one that the fields allow, and the firings replay on it. A loop comes back to it, and a conflict settles in at least two different ways.
- The record leaves out no rule that one firing can set off and another has to wait for. A conflict's record also leaves out no rule that assigns one of its fields. The search uses the first of these checks too, so only tests would notice a mistake in it.
- All the rules that it names, in its firings and priorities too, are linked by shared fields.

`settle` checks its answer too, and panics if a check fails.
- The priorities are accepted together, and each puts an earlier rule over a later one. Shared fields link its two rules and those in its reason.
- Each reason is replayed on the rules as you wrote them. Its intended run fires the earliest rule each time, and settles. Its other run is possible without just that priority, and settles elsewhere or comes back.
- Each loop passes a report's checks, with the priorities added.
- In each finished group that isn't independent of order already, every record that was explored keeps to its intended result with the priorities added, and if the verdict is `:settled` then every one has such a result. It's proved that this check covers every run of the firings that were explored: none comes back or settles elsewhere. It takes the order as given, and that the explored records and firings stand for the real ones.

A group that's sure to need more than the whole budget is relied on to use up what's left, and `examine` or `settle` panics if it finishes.

## What's only tested
Eight thousand random rule sets are compared with a model that tries every record of a small world (tests/). There are a thousand each with free text, with seven fields, with many priorities, with rules that have priority and keep copying a field, and with numbers that reach the ends of Int, where the model tries those on and beside each limit. The other three thousand have rules that compare categories, that compare numbers, and that compare fields and have priority. The tests check that:
- the rules that are called independent are just those that feed no fault
- each verdict is right, and that a loop or a conflict is reported whenever there is one
- without priorities, every two rules whose order decides a record's result are in a reported conflict
- each example replays on records that have every field, and there is such a record unless the rules with priority over it never stop
- the suggested priorities are accepted and force their outcome, also with each budget under 60
- a budget of just the steps that independent rules take is enough, and one less isn't
- a group that's shown to be sound still is as the budget rises, on a tenth of the sets
- a problem that a budget of 200 shows is still shown with 2,000 once it has to wait and its group can't finish, on a quarter of them
- a conflict that's completed in short turns gets priorities unless its record can loop
- adding rules that have priority and only copy a field hides no problem, though a loop can hide a conflict
- `ready` and `replay` agree with the model, also on empty cells

Settling is compared with the model on those rule sets, and on a thousand more whose runs often part and come back, each with a random preference. The tests check the order, the verdict, each reason and each loop, and that the priorities settle every finished group, with a full budget and with up to 24 smaller ones.

Other tests count the starts of groups with up to nine fields, and show that up to eight fields which are copied to each other are tried in every pattern of equal and different values. Up to six compared numbers are found to all differ just if their limits leave room. Searches and walks that are resumed are compared with those that run in one go, and suggestions of up to 129 priorities are tried in every order. The wording of reports and settlements, and the messages for invalid rules and preferences, have example tests. Small tables of several styles are held to about the same steps whatever their number of results, and just the copies that don't fit are shown to be refused. The scripts in test/ examine and settle sets of up to 10,000 rules, and time each use of a long list of categories.
