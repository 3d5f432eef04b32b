# Reviews

## 2027-01-09, at 46b94d4
One bug, which is about time. No wrong answer and no panic was seen.

### What was tried
- 36,000 random rule sets with copies, comparisons, numbers and priorities were examined and settled, and compared with a new model that tries every record. That covered each verdict, the examples on whole records, the suggested priorities, and that settling's are enough and all needed. Each set was also run with nine smaller budgets.
- 14,000 larger sets, of up to 9 fields and 14 rules, were checked without the model: for panics, for agreement between budgets, and that settled rules are then independent of order.
- Tables and number bands of up to 10,000 rows, tables with followers or comparisons, lists of up to 400,000 categories, 3,000 loops ranked from the top down, no rules, budgets of 0 and the largest Int, and names that are empty or hold quotes and line breaks.
- Not reproduced: README.md's worst figures for a chain of compared numbers and for long reasons. The sets that I tried for those took under 3 seconds.

### Bugs
1. **`RuleSet(…)` takes minutes on one rule that copies a field if it's in a long list.**
   - Input: `Field.category("sku")`, `Field.category("parent")` and the rule `Rule("c").if_in("sku", skus).if_blank("parent").set_from("parent", "sku")`, where `skus` has 400,000 codes from "SKU0000000" up.
   - Right answer: it's accepted in about a second. That's what it takes to build and examine the same rule with `set("parent", "x")` in place of the copy, or to copy from a `Field.one_of` with that list. README.md says that a long list takes few steps, and names no such cost.
   - What it did: `RuleSet(…)` alone took 160 to 200 seconds, before any budget applies. With 200,000 codes it took 43 seconds, and with 40,000 about 2. The rule is then found independent of order, in 12 steps.

### For the owner to decide
README.md or NOTES.md allows each of the first three, but they could hurt a user.

1. **One priority can hide a conflict that has been found, and a larger budget doesn't help.** Every field here holds any text.
   - "fill" fills ship with "US". "unknown" fills zone with "?" if ship is blank. "home" fills zone with "home" if ship is "US". "label" fills label with "domestic" if ship is "US". "empty" fills zone with "none" if ship is "none" and 30 other fields are blank.
   - With no priority, a budget of 2,000 shows the conflict between "fill" and "unknown". With "label" over "home", the verdict is `:undecided` and nothing is shown, with 2,000, the default or 20,000,000. With just 10 other fields it's shown.
   - NOTES.md allows it, since "a problem counts as found when the turn that met it ends". But README.md says that the default pays for a conflict that waits for 900 rules, and this one waits for one. Should some steps always be kept for completing a problem?
2. **A table on a compared field can take minutes and show nothing.** Each row fills state with one of five values if zip is its own, and "home" fills state if zip is the same as bill. "home" is in conflict with every row, and with 500 rows the default budget shows 435 conflicts. With 2,000 rows it shows none and says `:undecided`, after 14 seconds, and with 10,000 after 3 minutes. README.md gives the limit on rows, but not that time, or that every conflict can be missed.
3. **The default budget doesn't keep memory within a small machine's.** A conflict that waits for 900 rules took 6.5 GB, and I stopped one that waits for 1,200 at about 7 GB. README.md warns of those.
4. **Nor does a small number of steps.** 5,000 rules that each fill the same blank with a different value take 10,002 steps to examine, and 3.8 GB. With 2,000 it's 630 MB. README.md doesn't mention that, though few imports will have such rules.

## 2027-01-09, at e1f58fb
A second review of the same code, which looked where the first didn't. Two bugs: a report that contradicts itself, and the time for an ordinary table. No panic was seen, and no wrong verdict on a whole set. The first review's findings weren't tried again.

### What was tried
- The package was added to another project with `stet add`, and everything here was run from there. That included README.md's example of settling, `ready`, `replay` and some of the failures.
- 106,000 random rule sets of categories were examined with ten budgets each, and compared with a new model. They had rules that name "other 1", test an empty list, copy a field to itself, or assign nothing or up to five fields. Besides the verdicts, examples and priorities, this checked which rules each part of a report names, and whether the parts agree.
- 20,000 of those were settled, and checked on records with every field, and not group by group. Each record kept to its intended result, and no priority of a settled set was needless.
- 800 random imports of up to several thousand rules were timed. They mixed tables, renames, number bands, defaults, copies, comparisons, followers and loops, with priorities between whole tables. All but three took about half a minute or less. Those three had tables with 1,500 followers, and were stopped at 45 seconds.
- Tables with a different result in each row, with long lists as keys, or with a loop in reach of their conflicts, and chains of 1,000 rules.

Times were taken with up to four runs at once, on four cores.

### Bugs
1. **A report calls rules "Independent of order" while it shows a conflict between those same rules.**
   - Input: ship, bill and review hold any text. "default ship" fills ship with "US", and "default bill" fills bill with "US". "flag" fills review with "yes" if ship isn't blank and differs from bill. "flag" is over "default bill". The budget is the default.
   - Right answer: the two defaults aren't called independent of order, since their order decides whether a blank record is flagged. NOTES.md's rule 2 says that no record makes such rules end in two ways. They belong under "In a fault or fed by one".
   - What it did: it printed `Conflict between "default ship", "default bill"`, with a priority between those two for each outcome. Then it printed `Independent of order: "default ship", "default bill"` and `In a fault or fed by one: "flag"`. Their groups in `report.groups` are `:order_independent` too. `report.verdict()` is rightly `:faulty`, but someone who takes that list as the rules that are safe to reorder will change results.
   - It needs no priority. If "fill" fills ship with "US", and "unknown" fills zone with "?" if ship is blank, the report has `Conflict between "fill", "unknown"` and `Independent of order: "fill"`. Of 45,797 conflicts in the random sets, 13,882 named a rule that the same report called independent.
2. **A lookup table with a different result in each row takes minutes, and gives no answer.**
   - Input: sku and name hold any text. For each i under 10,000, `Rule("row {i}").if_is("sku", "S{i}").if_blank("name").set("name", "N{i}")`. One more rule fills name with "oops" if sku is "S9995". The budget is the default.
   - Right answer: one conflict, between "row 9995" and that rule. README.md says that "a lookup table takes a second for 2,000 rules and 25 seconds for 10,000", and doesn't say that the number of results matters. With 50 results, the same tables do show the conflict, in 0.7 and 40 seconds.
   - What it did: it took 207 seconds, said `:undecided` and showed nothing. With 2,000 rows, and the repeated key again fifth from the end, it took 9 seconds to say the same. It finds the conflict with 1,400 rows, and misses it with 1,500. The 2,000 rows need 4,010,004 steps.

### For the owner to decide
1. **A few rules that read a table's result leave it undecided.** A table fills state from zip, with 50 results. Each of 20 other rules fills a field of its own if state is a given one. Nothing is in conflict. With 2,000 rows, 17 of the 21 groups are unfinished after 12 seconds, and with 10,000 it's 20 of them after 158. README.md says that a step's time grows with its group, but not that each follower pays for the whole table again.
2. **A conflict can be "between" one rule.** "to GB" changes country from "UK" to "GB" if locked is blank, "to UK" changes it back if locked is blank, and "lock" fills locked. The report shows the loop, and then `Conflict between "lock"`, whose `rules` has just that name. The example and its priorities are right. But a caller may expect two rules, and the one that "lock" races with isn't among them.
3. **Thresholds take memory that no budget limits.** 10,000 rules of the form `if_at_least("n", i * 100)`, which fill one field with five results, take 17 seconds and 2.2 GB with a budget of 0. With 5,000 it's 570 MB. README.md says that picking values takes no steps, but gives no such figure.
4. **When the budget runs out, a conflict may name a rule that doesn't decide it.** Firing that rule first still leaves every outcome open. This was seen 43 times in about a million reports, and only where a group was unfinished. The examples and priorities were still right. README.md says without exception that `rules` are those "whose order decides its result".
