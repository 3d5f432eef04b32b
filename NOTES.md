# Notes

## Open questions about the spec
- **When does a rule fire?** The spec doesn't say. Here a rule can fire whenever its tests pass and it would change the record, in any order and any number of times. An import that runs each rule once, from the top down, isn't modeled.
- **What is a priority?** Here "A over B" means that B waits for as long as A can fire. It doesn't mean that A's value wins.
- **Can a range hold fractions or dates?** Here numbers are whole, so a caller gives cents, grams or day numbers.

## Rules that must always hold
1. Every loop or conflict that I'm shown really happens: its record and firings reproduce it.
2. I'm told that rules are independent of order only if their exploration finished, and then no record makes them loop or end in two ways.
3. Rules that share no fields, directly or through others, are never blamed together.
4. If I add the priorities that are suggested for an outcome, they're accepted, and that record always ends in that outcome.
5. An examination never takes more steps than my budget.
6. A rule with a misspelled field or category is refused, and not quietly examined as one that never fires.
