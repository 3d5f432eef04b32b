# fixfight
Over the years, an import collects corrections such as "if the country is blank, set it from the region". This Stet package finds the ones that fight each other. Rules are in a *loop* if they can keep changing a record forever. They're in *conflict* if a record's result depends on which of them fires first.

The package does two jobs:
- `examine` reports the loops and conflicts. Each comes with a record and the firings that reproduce it, and each conflict comes with the priorities that would settle it.
- `settle` finds priorities that end all of the conflicts at once, in the order that you prefer.

## Examining a set of rules
Add the package to your project with `stet add DIR local/fixfight`, where DIR is this folder. Then declare your fields, write your rules, and examine them.

```stet
import local/fixfight { Field, Rule, RuleSet }

fn main() -> u8 {
  fields = [Field.category("country"), Field.category("region")]
  rules = [
    Rule("from region").if_blank("country").set_from("country", "region"),
    Rule("default").if_blank("country").set("country", "US"),
  ]

  report = fixfight.examine(RuleSet(fields, rules))
  Console.print("{report}")
  if report.verdict() == :order_independent { 0 } else { 1 }
}
```
That program prints this report, and exits with 1.
```text
Conflict between "from region", "default"
  record: country = blank, region = "other 1"
  firing "from region" ends with country = "other 1"
    to choose this, put "from region" over "default"
  firing "default" ends with country = "US"
    to choose this, put "default" over "from region"

In a fault or fed by one: "from region", "default"
```
`"other 1"` stands for any category that the rules don't name. demo/main.stet also finds a loop, and then mends both problems.

### Describing the rules
A rule starts as `Rule(name)`, and each method adds a test or an assignment to it.

| For | Write |
|-|-|
| A field | `Field.category(name)` for any text, `Field.one_of(name, categories)` or `Field.number(name, low, high)`, whose limits are optional. Each may be blank unless you add `.never_blank()`. |
| Testing a category | `if_is`, `if_is_not`, `if_in` and `if_not_in` |
| Testing a number | `if_between`, `if_outside`, `if_at_least` and `if_at_most` |
| Testing for a blank | `if_blank` and `if_not_blank` |
| Comparing two fields | `if_same_as(field, other)` and `if_differs_from(field, other)`, for two categories or two numbers. Two blanks are the same, and a blank differs from anything else. |
| Assigning | `set`, `set_number`, `set_blank`, and `set_from(field, source)` to copy a category |
| Priorities | `RuleSet(fields, rules, [Priority { higher: "from region", lower: "default" }])` |

A rule can fire whenever all of its tests pass and it would change the record. Rules fire one at a time, in any order and as often as they can, so an import that runs each rule once, from the top down, isn't modeled. A record is *settled* when no rule can fire.

The priority "A over B" makes B wait for as long as A can fire. It doesn't mean that A's value wins. Numbers are whole, so give money in cents and dates as day numbers.

`RuleSet(…)` fails, and says why, if a rule names a field that isn't declared or a value that its field can't hold, if a copy could put such a value there, if a field is compared with itself or a category with a number, or if the priorities go in a circle. Fields that are compared needn't allow any of the same values, and a comparison plays no part in whether a copy is accepted.

### Reading the report
- `report.verdict()` is `:order_independent`, `:faulty`, or `:undecided` if the budget ran out first.
- Each of `report.loops` has a `record`, and the `firings` that bring it back to itself.
- Each of `report.conflicts` has a `record`, the `rules` whose order decides its result, and two or more `outcomes`. An outcome has its `firings`, its settled `record`, and the `priorities` to add so that the conflict's record always ends that way. [Limits](#what-an-answer-may-leave-out) has the exceptions.
- `report.groups` gives the verdicts in detail. One rule *feeds* another if it assigns a field that the other tests, compares, copies or assigns. Rules that feed each other form a *group*, which is explored along with all that feed it, directly or through others. Those are listed in its `fed_by`.

A group's `verdict` is one of these:

| Verdict | Its rules are printed under | Meaning |
|-|-|-|
| `:order_independent` | Independent of order | They're safe to reorder. The group, and every group that it feeds, is finished and has no fault. |
| `:feeds_faulty_or_unfinished` | Feeding rules that are faulty or not fully explored | Their own fields always end in one way, but their order may matter to a rule that they feed. |
| `:faulty` | In a fault or fed by one | Some record can loop or end in two ways. If the group isn't finished, it's under the next heading too. |
| `:undecided` | Not fully explored within the budget | The budget ran out before a fault could be shown. |

To reproduce a problem, call `rule_set.replay(record, firings)`, and `rule_set.ready(record)` to see what can fire next. A reported record has only the fields that its example needs, and a rule doesn't apply to a record that lacks one of its fields. If a firing can set off a rule with priority, which a later firing then has to wait for, the example includes that rule and its fields. So you can add the other fields, with any values on which the rules that use them and have priority can't fire, and the firings go the same way.

One problem can hide another, so examine the rules again after each mend.

## Settling every conflict at once
`settle(rule_set, first, last, budget)` finds just the priorities that your preferred order takes. Only the rule set is required. This program says that the defaults should come last, and then examines the rules with the priorities added.

```stet
import local/fixfight { Field, Rule, RuleSet }

fn main() {
  fields = ["region", "country", "currency"].map(name => Field.category(name))
  rules = [
    Rule("default country").if_blank("country").set("country", "US"),
    Rule("default currency").if_blank("currency").set("currency", "USD"),
    Rule("Ontario").if_is("region", "ON").if_blank("country").set("country", "CA"),
    Rule("Canada").if_is("country", "CA").if_blank("currency").set("currency", "CAD"),
  ]

  defaults: List<Text> = ["default country", "default currency"]
  settlement = fixfight.settle(RuleSet(fields, rules), last: defaults)
  Console.print("{settlement}")

  mended = RuleSet(fields, rules, settlement.priorities())
  Console.print("{fixfight.examine(mended)}")
}
```
```text
Put "Ontario" over "default country"
  record: region = "ON", country = blank
  with it, firing "Ontario" ends with country = "CA"
  without it, firing "default country" ends with country = "US"

Put "Ontario" over "default currency"
  record: region = "ON", country = blank, currency = blank
  with it, firing "Ontario", "Canada" ends with country = "CA", currency = "CAD"
  without it, firing "default currency", "Ontario" ends with country = "CA", currency = "USD"

Put "Canada" over "default currency"
  record: region = blank, country = "CA", currency = blank
  with it, firing "Canada" ends with currency = "CAD"
  without it, firing "default currency" ends with currency = "USD"

Verdict: settled
Independent of order: "default country", "Ontario", "default currency", "Canada"
```
Your preference is the rules in `first`, then the unnamed ones as they're listed, and then those in `last`. A name that isn't a rule, or is given twice, fails with `InvalidPreference`. A record's *intended run* always fires the earliest rule that can fire, and if that settles, it gives the *intended result*. Each group is judged separately, with the rules that feed it, so a loop in one doesn't stop you settling another.

- `settlement.order` has the rules' names, earliest first. It's made by repeatedly taking the most preferred rule that has none of the remaining rules over it, so the set's own priorities always stand.
- `settlement.priorities()` are to be added all together, beside the set's own. Every record that has an intended result then ends in it, and can't loop. None is needless, though another set may be smaller. They're sorted by the higher rule's place in the order, and then by the lower's.
- Each of `settlement.reasons` has one `priority`, a `record`, its `intended` run, and an `other` run that's possible once just that priority is taken away. A run has its `firings` and the `record` that they lead to, which is settled unless the run `comes_back` to it. A reason's record has just its group's fields.
- `settlement.loops` need a change of rule or preference. They're shown as in a report, and reproduce with the priorities added. One can hide another, so settle again after each mend.
- `settlement.verdict()` is `:loops_remain` if a loop is shown, else `:undecided` if a group is unfinished, else `:settled`. Examining settled rules with the priorities added finds them independent of order.
- `settlement.steps` is how much of the budget was used, and `settlement.unfinished` has the rules of the groups that it didn't cover, as they're listed and without their feeders. The priorities still settle the other groups.

## The budget
`examine(rule_set, budget)` and `settle` each take at most `budget` steps, which is 2,000,000 by default. It takes a step to look at a record, and one for each rule that's fired on it.

The default is enough for 10,000 rules in small groups, or for a lookup table of 10,000 rows. Values that behave alike are tried once, so a wide range or a long list of categories takes few steps. What uses up the budget is many fields that all feed one rule, and above all many that are copied to or compared with each other. The default covers about ten such fields in a group. [Limits](#limits) has the figures.

### If the answer is "undecided"
"Undecided" means that the budget ran out before a problem could be shown. The rules may be fine, and they may not. Any loop or conflict that is shown is real, but a `:faulty` report can have unfinished groups too, and those may hold more.

1. See which rules are listed as "Not fully explored within the budget". What's said about the other groups stands.
2. Try a larger budget, as in `examine(rule_set, 20_000_000)`. A rule that one budget shows to be independent is shown so by every larger one. Time and memory grow with the steps.
3. If that isn't enough, make the group smaller, since each field that it uses multiplies the records to try. Its `fed_by` shows which rules bring those fields in. Look for long chains of copies, for a rule that tests many fields, and for a table whose key or result is copied or compared.

### How it's shared
About half of the budget is reserved for the groups equally, so a large one can't starve a small one. Steps that one leaves go first to completing the problems that have been found, by adding the rules that they have to wait for, and then to the explorations that haven't finished. So a group is only listed as not fully explored when the budget is spent. Rules that are shown to be independent in N steps need a budget of just N, and so do rules that are settled in N steps, which then get the same priorities.

`settle` explores the same records as `examine`, and conflicts cost it no further steps.

## Limits
### What an answer may leave out
- A conflict that a loop runs through may name just one rule. If two rules keep changing a country back and forth until a third locks it, the conflict's `rules` has only the third.
- A conflict in an unfinished group may name a rule that doesn't decide it. Its example and its priorities are still right.
- A conflict that waits for about ten rules or more may get needless priorities, which put those rules in order. They still force its outcome.
- An outcome's `priorities` may be none, but only if the record can also loop or the budget ran out. Some that would work may exist even so.
- If the budget runs out, the problems that were found are still reported, unless an example has to wait for other rules and there weren't the steps to add them.

### What the default budget covers
| Rules | How many it covers |
|-|-|
| A chain of copies | It covers nine fields that can hold any text, or ten if the copies only fill blanks. |
| Comparisons | It covers a rule that compares one field with nine others, or one that compares 18 separate pairs. |
| A lookup table | A row takes three or four steps, however many results the table has. |
| Rules that each read a table's result and fill a field of their own | Each explores the table again, at 12 steps a row. It covers 80 of them on 2,000 rows, and 15 on 10,000. |
| A rule that tests a table's result for a list | Every row is tried with each result that's tested for, so a list of 100 costs 400 steps a row. |
| A table whose result is a `Field.one_of` that allows only the results | Every row is tried with every result. It covers 1,400 rows that have a result each. |
| A table whose result is copied or compared | The other field has to take every result too. With one copy, it covers 90 rows that have a result each. |
| A table on a field that's compared, in the comparison's group | The cost is the square of the rows. It covers 700 rows, but not 750. A table of 2,000 rows is "undecided" after about 15 seconds, and shows none of its conflicts. |
| A conflict that has to wait for other rules | It covers 900 of those, but not 1,200. |

### Time and memory
The budget doesn't limit time or memory. A step's time grows with the rules in its group, and its memory with the fields. Picking the values to try, choosing priorities and writing the answer take no steps at all. `examine` keeps its searches until the end, unless their group is far too large to finish, so the memory of several groups can add up.

These figures are for the default budget, unless they give another.

| To examine | Takes about |
|-|-|
| 10,000 rules in separate pairs | Well under a second |
| A rule that tests for a list of 200,000 categories, or copies from one | Under a second |
| 200 groups that each test for a list of 40,000 | 4 seconds |
| A lookup table of 2,000 rows, or of 10,000 | 0.1 seconds, or 3 |
| Each rule that reads that table's result | 0.15 seconds, or 7 |
| Two tables that fill one field, with 160,000 pairs of rows in conflict | 4 to 35 seconds and 500 MB |
| 5,000 rules that fill one blank differently | 3.8 GB, in only 10,002 steps |
| 10,000 thresholds on one number | 18 seconds and 2.1 GB, even on a budget of 0 |
| A chain of 100 compared numbers that each have their own limits, or of 200 | 3 seconds, or over 30 |
| One group of 40 fields that uses the whole budget, or one of 300 | 300 MB, or 1.3 GB, and a little over twice that if its rules seldom fire |
| A conflict that waits for 200 rules | Half a second and 70 MB |
| A conflict that waits for 900 rules | Over a minute, and 5 to 6.5 GB |
| A conflict that waits for 1,200 rules | 10 GB, before it's given up |

Settling's time and memory also grow with its answer, since every reason has its whole intended run.

| To settle | Takes about |
|-|-|
| A table of 10,000 rows and a default | 4 seconds |
| Two tables that need 160,000 priorities | 5 seconds and 450 MB |
| Rules whose reasons have 7 million firings in all | 17 seconds and 450 MB |
| 2,000 rules whose reasons would have 250 million | Over 15 GB, before it was stopped |

## What's proved
A proof covers every input, where a test covers only those that it tries. `stet prove` checks the proofs, and `stet test --scripts` runs the tests.

The search doesn't try every record. It picks a few values to stand for the rest, and runs its own translation of your rules on those. The proofs about it have these gaps in common:
- It's only tested that the picked values do stand for all others, and that the translated rules, with their comparisons, fire as yours do.
- Which rules have to wait for which is only tested, in replaying too.
- They suppose that the graph library groups the explored records correctly, by which of them lead to each other.
- They don't say that a problem is ever shown, or that a search with enough budget finishes. Those are only tested.

With those gaps, this is proved:
- **Independence.** A group is declared independent of order only if its exploration finished, and no faulty or unfinished group lists one of its rules in `fed_by`. The whole set is only if every group is. An exploration is only judged free of faults if it has started from every combination of the picked values, apart from swapping values that behave alike and leaving out constants that another value stands in for, and followed every firing from there. No run of those firings comes back, and no two runs from one record settle differently. That each group's verdict comes from its own exploration, and that its `fed_by` has its own feeders, are only tested.
- **Groups.** A group includes every rule that feeds one of its rules. The search for those feeders only adds a rule that feeds one which it already has. That every rule is in some group's exploration is only tested.
- **Numbers.** For any Int, the numbers that the search picks from include that Int, or else stand-ins that are in the same ranges and equal the same constants. There are enough of those for all the compared fields to differ. Counting those fields, gathering their ranges and constants, and the picking itself, are only tested.
- **Priorities.** However long a suggestion is, it covers its outcome's firings up to their end, or up to a record that can only end that way. At each of those firings, any other that could lead elsewhere is put under the one that's shown, or already has to wait. The conflict is built with all of those priorities. That an outcome gets a suggestion at all, that its priorities are accepted, and that the conflict reaches the report unchanged, are only tested.
- **The budget.** The steps in a report or a settlement are just those that were taken, and never more than the budget. Each record that's looked at and each firing that's followed counts once. If anything is unfinished, the steps are short of the budget by at most the number of rules. Who gets the steps, that a budget of N is enough, and that a larger budget keeps a rule independent, are only tested. This doesn't limit time or memory, since these take no steps: building the `RuleSet`, grouping the rules, picking values, choosing priorities, writing and checking the answer, and the look that shows a record to cost more steps than are left.
- **Settling.** The verdict is only `:settled` if as many searches finished as there are groups, and no loop is shown. That the priorities are enough, and all needed, is checked on every call, as below. The order, the refusal of bad names and the sorting of the priorities are only tested.
- **Comparing.** Take a rule that can fire on a record, and add a comparison. If the record has both fields, it still fires with exactly one of `if_same_as` and `if_differs_from`, and that's `if_same_as` just if their values are equal. If the record lacks either, it fires with neither. The order of the two fields makes no difference. This is proved of rules as `ready` and `replay` run them, and not of the search's translation. That an empty category is read as a blank is only tested.
- **Replaying.** `ready`, `replay` and the checks below look rules up in an index, which finds just the rules that could fire if each were tried. What a firing then does to the record is only tested.
- **Spelling.** In a `RuleSet`, every field that a rule names is declared, and can hold each category and constant that the rule names for it. Each comparison is of two different fields, which both hold categories or both hold numbers. No rule is dropped. That doesn't catch a misspelled category in a field that holds any text, or a range that lies outside its field's limits. That valid rules are accepted is only tested.

## What's checked on every call
Before a report is returned, each loop and conflict is checked against the rules as you wrote them. If a check fails, `examine` panics.
- The record is one that the fields allow, and the firings replay on it. A loop comes back to it, and a conflict settles in at least two different ways.
- The record leaves out no rule that one firing can set off and another has to wait for. A conflict's record also leaves out no rule that assigns one of its fields. The search uses the first of these checks too, so only tests would notice a mistake in it.
- All the rules that it names, in its firings and priorities too, are linked by shared fields.

`settle` checks its answer too, and panics if a check fails.
- The priorities are accepted together, and each puts an earlier rule over a later one. Shared fields link its two rules and those in its reason.
- Each reason is replayed on the rules as you wrote them. Its intended run fires the earliest rule each time, and settles. Its other run is possible without just that priority, and settles elsewhere or comes back.
- Each loop passes a report's checks, with the priorities added.
- In each finished group that isn't independent of order already, every record that was explored keeps to its intended result with the priorities added, and if the verdict is `:settled` then every one has such a result. It's proved that this check covers every run of the firings that were explored: none comes back or settles elsewhere. It takes the order as given, and that the explored records and firings stand for the real ones.

A group that's sure to need more than the whole budget is relied on to use up what's left, and `examine` or `settle` panics if it finishes.

## What's only tested
Eight thousand random rule sets are compared with a model that tries every record of a small world (tests/). There are a thousand each with free text, with seven fields, with many priorities, with rules that have priority and keep copying a field, and with numbers that reach the ends of Int, where the model tries those on and beside each limit. The other three thousand have rules that compare categories, that compare numbers, and that compare fields and have priority. The tests check that:
- the rules that are called independent are just those that feed no fault
- each verdict is right, and that a loop or a conflict is reported whenever there is one
- without priorities, every two rules whose order decides a record's result are in a reported conflict
- each example replays on records that have every field, and there is such a record unless the rules with priority over it never stop
- the suggested priorities are accepted and force their outcome, also with each budget under 60
- a budget of just the steps that independent rules take is enough, and one less isn't
- a group that's shown to be sound still is as the budget rises, on a tenth of the sets
- a problem that a budget of 200 shows is still shown with 2,000 once it has to wait and its group can't finish, on a quarter of them
- a conflict that's completed in short turns gets priorities unless its record can loop
- adding rules that have priority and only copy a field hides no problem, though a loop can hide a conflict, and so can another conflict if the budget runs out
- an example that waits for nothing is still shown when such a rule gets priority, once its group has had as many steps
- `ready` and `replay` agree with the model, also on empty cells

Settling is compared with the model on those rule sets, and on a thousand more whose runs often part and come back, each with a random preference. The tests check the order, the verdict, each reason and each loop, and that the priorities settle every finished group, with a full budget and with up to 24 smaller ones.

Other tests count the starts of groups with up to nine fields, and show that up to eight fields which are copied to each other are tried in every pattern of equal and different values. Up to six compared numbers are found to all differ just if their limits leave room. Searches and walks that are resumed are compared with those that run in one go, and suggestions of up to 129 priorities are tried in every order. The wording of reports and settlements, and the messages for invalid rules and preferences, have example tests. Small tables of several styles are held to about the same steps whatever their number of results, and just the copies that don't fit are shown to be refused. The scripts in test/ examine and settle sets of up to 10,000 rules, and time each use of a long list of categories.

## Finding your way in the code
- fixfight.stet has the public names. rules/ has the rule set, the report and the settlement, and the checks that replay an answer on the rules as they were written.
- rules/search/ has the search. Start at examination.stet or settling.stet. budget.stet says how each shares the budget, and why they differ.
- A module's own tests are beside it, and tests/ has those of the whole package, by subject. They share the helpers in tests/samples.stet, the random rule sets in worlds.tests and the slow model in model.tests. The scripts in test/ run the large sets.
- NOTES.md has the rules that must always hold, and the finer ones that this page leaves out.
