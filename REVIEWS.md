# Reviews

## 2027-01-09, at 46b94d4
One bug, which is about time. No wrong answer and no panic was seen.

### What was tried
- 36,000 random rule sets with copies, comparisons, numbers and priorities were examined and settled, and compared with a new model that tries every record. That covered each verdict, the examples on whole records, the suggested priorities, and that settling's are enough and all needed. Each set was also run with nine smaller budgets.
- 14,000 larger sets, of up to 9 fields and 14 rules, were checked without the model: for panics, for agreement between budgets, and that settled rules are then independent of order.
- Tables and number bands of up to 10,000 rows, tables with followers or comparisons, lists of up to 400,000 categories, 3,000 loops ranked from the top down, no rules, budgets of 0 and the largest Int, and names that are empty or hold quotes and line breaks.
- Not reproduced: README.md's worst figures for a chain of compared numbers and for long reasons. The sets that I tried for those took under 3 seconds.

### Bugs
1. **`RuleSet(…)` takes minutes on one rule that copies a field if it's in a long list.**
   - Input: `Field.category("sku")`, `Field.category("parent")` and the rule `Rule("c").if_in("sku", skus).if_blank("parent").set_from("parent", "sku")`, where `skus` has 400,000 codes from "SKU0000000" up.
   - Right answer: it's accepted in about a second. That's what it takes to build and examine the same rule with `set("parent", "x")` in place of the copy, or to copy from a `Field.one_of` with that list. README.md says that a long list takes few steps, and names no such cost.
   - What it did: `RuleSet(…)` alone took 160 to 200 seconds, before any budget applies. With 200,000 codes it took 43 seconds, and with 40,000 about 2. The rule is then found independent of order, in 12 steps.

### For the owner to decide
README.md or NOTES.md allows each of the first three, but they could hurt a user.

1. **One priority can hide a conflict that has been found, and a larger budget doesn't help.** Every field here holds any text.
   - "fill" fills ship with "US". "unknown" fills zone with "?" if ship is blank. "home" fills zone with "home" if ship is "US". "label" fills label with "domestic" if ship is "US". "empty" fills zone with "none" if ship is "none" and 30 other fields are blank.
   - With no priority, a budget of 2,000 shows the conflict between "fill" and "unknown". With "label" over "home", the verdict is `:undecided` and nothing is shown, with 2,000, the default or 20,000,000. With just 10 other fields it's shown.
   - NOTES.md allows it, since "a problem counts as found when the turn that met it ends". But README.md says that the default pays for a conflict that waits for 900 rules, and this one waits for one. Should some steps always be kept for completing a problem?
2. **A table on a compared field can take minutes and show nothing.** Each row fills state with one of five values if zip is its own, and "home" fills state if zip is the same as bill. "home" is in conflict with every row, and with 500 rows the default budget shows 435 conflicts. With 2,000 rows it shows none and says `:undecided`, after 14 seconds, and with 10,000 after 3 minutes. README.md gives the limit on rows, but not that time, or that every conflict can be missed.
3. **The default budget doesn't keep memory within a small machine's.** A conflict that waits for 900 rules took 6.5 GB, and I stopped one that waits for 1,200 at about 7 GB. README.md warns of those.
4. **Nor does a small number of steps.** 5,000 rules that each fill the same blank with a different value take 10,002 steps to examine, and 3.8 GB. With 2,000 it's 630 MB. README.md doesn't mention that, though few imports will have such rules.
