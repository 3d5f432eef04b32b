# Notes

## Open questions about the spec
None.

## Rules that must always hold
1. Every loop or conflict that I'm shown really happens: its record and firings reproduce it, and still do when the record has my other fields too, as long as no rule on those has priority and can fire at the start.
2. I'm told that a rule is independent of order only if its own group, and every group that it feeds, directly or through others, is finished. No record then makes any of those loop or end in two ways, and every larger budget tells me so too.
3. Rules that share no fields, directly or through others, are never blamed together.
4. If I add the priorities that are suggested for an outcome, however many, they're accepted, and that record always ends in that outcome.
5. Every step of every search and walk is counted once, and together they never exceed my budget.
6. A rule with a misspelled field or category is refused, and not quietly examined as one that never fires.
7. I'm told that a group is unfinished only when my budget is spent, short by at most the number of rules in the set.
8. With the priorities that settling gives me, which are accepted all together, no record of a finished group can miss its intended result or loop.
9. Settling never gives me a priority that I could do without, or one between rules that share no fields, directly or through others. Each has a reason that really happens.
10. I'm told "settled" only if every group finished and no record can then loop or end in two ways.
11. On a record that has both fields, exactly one of "is the same as" and "differs from" passes.

Rules 1, 3, 5 and 7 hold for settling too. Its loops reproduce with its priorities added.

## Other rules that a user would notice
- A rule can fire whenever its tests pass and it would change the record, in any order and any number of times. An import that runs each rule once, from the top down, isn't modeled.
- "A over B" means that B waits for as long as A can fire. It doesn't mean that A's value wins.
- A problem is reported even if rules with priority over it loop forever on their own fields and never let it start, since it appears as soon as their loop is mended. A sound rule that's kept waiting like that, and feeds no fault, is still listed as independent of order.
- When a record can also loop, the only priorities that are tried are those that force the firings shown. If they can't, the outcome has none, though some others might work.
- Numbers are whole, so a caller gives cents, grams or day numbers.
- A range includes both ends. A blank is neither between two numbers nor outside them, but it does pass `if_is_not` and `if_not_in`.
- The empty category "" means blank, in a rule and in a record that's replayed. Other categories are compared byte for byte.
- Two fields are the same if they hold the same category, the same number or both a blank, whichever is named first. So a blank differs from 0.
- A comparison is refused if it names a field that isn't declared, compares a field with itself, or compares a category with a number. The last of those is blamed on the number's field.
- A comparison is accepted even if its fields have no value in common, or the rule's other tests contradict it. It plays no part in whether a copy is accepted.
- A rule uses both of the fields that it compares, so any rule that assigns either one feeds it.
- A rule's assignments are made together, from the record as it was, and a field can be assigned only once in a rule. Copying a blank makes the target blank.
- Numbers can't be copied, and a range that ends before it starts is refused.
- The order in which rules are listed gives them no priority. Priorities chain, even through a rule that can't fire.
- Reading the same field doesn't put two rules in one group, and nor does a priority. So a group's verdict doesn't cover being kept waiting by a loop outside it, though that loop makes the whole set faulty.
- A loop is reported even if some other order would leave it. Each reported loop has a rule that no earlier one had, and a rule that only follows another group's loop isn't named, unless the loop has to wait for it or was found by the second search below.
- A loop is completed with the rules that it waits for by firing those in one order. A conflict, or a loop whose waits don't end in that order, also needs a second search. All that counts toward the group's steps. If the budget runs out first, an example that still lacks its waits isn't shown.
- An example is complete once it's shown, and each outcome has priorities unless the record can also loop. A group is finished once its own exploration has finished and its examples are complete. So a second search needn't finish. After about 10,000 steps it takes the priorities that it has, which may put a long list of waits in order needlessly.
- A conflict is shown on the record where its outcome is decided, and only if it sets two rules against each other that no earlier conflict did. The outcome of a rule that was already shown may be left out.
- Suggested priorities are for one record. Those taken from different conflicts may go in a circle, and are then refused.
- Groups take turns that don't depend on the budget, which only says where they stop. About half of the steps so far are reserved for the groups equally, so a large one can't starve the rest.
- The other steps go first to the groups with a problem that can't be shown yet, which may take more than an equal share, and then to the smallest exploration that has a chance to finish. If none has, they're shared equally.
- A group that's sure to need more steps than there have been takes no turns, and its reserve is held for it. If that's still so at the end, it gets an equal share of what's left, and may complete a problem with all but the later ones' reserve.
- A problem counts as found when its group finishes, when the budget ends, or at a look after 256 steps, 512 and so on. So one that has to wait, and is met after its group's last look, may not be shown.
- A problem that a group shares with one that feeds it is left to that one to complete.
- If a larger budget shows a rule set to be independent of order in N steps, a budget of N shows it too.
- The same rules and budget always give the same report.

### Settling
- A preference with several bad names is refused for the first of them, reading the first list and then the last.
- Several sets of priorities may do, and I get one that has none to spare, which needn't be the smallest. Each priority puts over a rule the one that the intended run fires in its place.
- Priorities come only from groups that were fully explored. They may chain through another group's rules, or through the set's own priorities.
- A record whose intended run loops gets no priorities, and may still end in several ways.
- Only the loops of intended runs are shown, even from an unfinished group. A loop that's fed by one that's already shown is left out.
- A loop is completed with the rules that it waits for once the priorities are added, by a walk and never by a second search. If those rules don't stop in that walk, the intended run is shown in its place, which may be their loop and not this one.
- Each group has a first turn, smallest first, and half of the budget is reserved for them equally. Those turns leave at least an eighth. That goes to completing the loops, and then to the unfinished explorations, smallest first. One that's sure to need more than the whole budget is passed over if there's a larger one like it.
- Once a loop has been found, each later group's first turn is just its reserve, since the loop may need steps to complete. If a group's priorities would make a completed loop wait for more, and there aren't the steps to add that, the loop is kept and that group is unfinished.
- Choosing the priorities and their reasons goes over firings that have already been counted, and takes no steps.
- The budget doesn't limit the size of the answer. Every reason has its whole intended run, however long.
- The unfinished rules are each unfinished group's own, as they're listed, and not those that feed it.
- If a larger budget settles a rule set in N steps, a budget of N settles it too, with the same priorities.
