# Notes

## Open questions about the spec
None.

## Rules that must always hold
These hold for both examining and settling, unless they name one.

1. Every loop, conflict or reason that I'm shown really happens: its record and firings reproduce it. A loop or a conflict still does when the record has my other fields too, as long as no rule on those has priority and can fire at the start. Settling's loops reproduce with its priorities added.
2. I'm told that a rule is independent of order only if its own group, and every group that it feeds, directly or through others, is finished. No record then makes any of those loop or end in two ways, and every larger budget tells me so too.
3. Rules that share no fields, directly or through others, are never blamed together, and settling never gives me a priority between them.
4. If I add the priorities that are suggested for an outcome, however many, they're accepted, and that record always ends in that outcome.
5. Every step of every search and walk is counted once, and together they never exceed my budget. I'm told that a group is unfinished only when it's spent, short by at most the number of rules in the set.
6. A rule with a misspelled field or category is refused, and not quietly examined as one that never fires.
7. The priorities that settling gives me are accepted all together, and I couldn't do without any of them. With them, no record of a finished group can miss its intended result or loop.
8. I'm told "settled" only if every group finished and no record can then loop or end in two ways.
9. On a record that has both fields, exactly one of "is the same as" and "differs from" passes.

## Other rules that a user would notice
### Writing rules
- A range includes both ends, and is refused if it ends before it starts. A blank is neither between two numbers nor outside them, but it does pass `if_is_not` and `if_not_in`.
- The empty category "" means blank, in a rule and in a record that's replayed. Other categories are compared byte for byte.
- A comparison is accepted even if the rule's other tests contradict it. The refusal of one between a category and a number blames the number's field.
- A rule's assignments are made together, from the record as it was, and a field can be assigned only once in a rule. Copying a blank makes the target blank, and numbers can't be copied.
- The order in which rules are listed gives them no priority. Priorities chain, even through a rule that can't fire.

### What's reported
- Reading the same field doesn't put two rules in one group, and nor does a priority. So a group's verdict doesn't cover being kept waiting forever by a loop outside it, though that loop makes the whole set faulty. The group's own problems are still reported, and if it's sound and feeds no fault, it's still independent of order.
- A loop is reported even if some other order would leave it. Each reported loop has a rule that no earlier one had. A rule that only follows another group's loop isn't named, unless the loop has to wait for it or was found by the second search below.
- A conflict is shown on the record where its outcome is decided, and only if it sets two rules against each other that no earlier conflict did. The outcome of a rule that was already shown may be left out.
- Suggested priorities are for one record, and those from different conflicts may go in a circle. When the record can also loop, the only ones that are tried are those that force the firings shown.
- The same rules and budget always give the same report.

### Examining's budget
- A loop is completed with the rules that it waits for by firing those in one order. A conflict, or a loop whose waits don't end in that order, also needs a second search, which takes the priorities that it has after about 10,000 steps. All that counts toward the group's steps, and a problem that a group shares with one that feeds it is left to that one.
- A group is finished once its own exploration has finished and its examples are complete, so a second search needn't finish. An example is complete once it's shown, and each outcome has priorities unless the record can also loop.
- Groups take turns that don't depend on the budget, which only says where they stop. Beyond its reserve, a group with a problem that can't be shown yet may take more than an equal share. The rest goes to the smallest exploration that has a chance to finish, or is shared equally if none has.
- A group that's sure to need more steps than there have been takes no turns, and its reserve is held for it. If that's still so at the end, it gets an equal share of what's left, and may complete a problem with all but the later ones' reserve.
- A problem counts as found when its group finishes, when the budget ends, or at a look after 256 steps, 512 and so on. It then gets up to half of the steps of a group that's still exploring, until it's complete. So one that has to wait, and is met after its group's last look, may not be shown.

### Settling
- A preference with several bad names is refused for the first of them, reading the first list and then the last.
- Each priority puts over a rule the one that the intended run fires in its place. Priorities come only from groups that were fully explored, and may chain through another group's rules or through the set's own priorities.
- A record whose intended run loops gets no priorities, and may still end in several ways. Only the loops of intended runs are shown, even from an unfinished group, and one that's fed by a loop that's already shown is left out.
- A loop is completed with the rules that it waits for once the priorities are added, by a walk and never by a second search. If those rules don't stop in that walk, the intended run is shown in its place, which may be their loop and not this one.
- Each group has a first turn, smallest first, which is just its reserve once a loop has been found. Those turns leave at least an eighth of the budget, which goes to completing the loops, and then to the unfinished explorations, smallest first. One that's sure to need more than the whole budget is passed over if there's a larger one like it.
- If a group's priorities would make a completed loop wait for more, and there aren't the steps to add that, the loop is kept and that group is unfinished.
