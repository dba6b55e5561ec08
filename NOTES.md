# Notes

## Open questions
- **Does next month's correction of an estimate go into the old month or the new one?** The old one. Its statement is restated, and nothing is carried into the next month.
- **Is a cutoff a date, or a length of time?** A length of time for each system, counted from the start of each run of `close`.
- **What should happen to a department's cost when all of its usage figures are zero?** It isn't guessed. The month stays open, or opens again, until a usage figure is corrected.
- **How are the systems reached?** By one HTTP request for JSON, with no sign-in. README.md has the format.

## Rules that must always hold
1. Every spread adds up to its source amount, to the cent.
2. The product lines of a closed month cost exactly what the firm spent.
3. A correction withdraws approval from exactly those totals that it changes, so nobody's name stands beside an amount that they didn't approve.
4. Any total that rests on an estimate is marked, however many steps away the estimate is.
5. A correction redoes only the postings that it affects, and leaves none out of date.
6. An estimate is used only if it was approved and its figure missed the cutoff. It never replaces a real figure.
7. A crash, or two people working at once, never loses a figure or an approval that was accepted.
