# Notes

## Open questions
None.

## Rules that must always hold
1. Every spread adds up to its source amount, to the cent.
2. The product lines of a closed month cost exactly what the firm spent.
3. A correction, which a revision of estimates is too, withdraws approval from exactly those totals that it changes, so nobody's name stands beside an amount that they didn't approve.
4. Any total that rests on an estimate, the plan's or a revised one, is marked, however many steps away the estimate is.
5. A correction redoes only the postings that it affects, and leaves none out of date.
6. An estimate is used only if it was approved and its figure missed the cutoff. It never replaces a real figure, from its system or from `correct`, even by `estimate`.
7. A crash, or two people working at once, never loses a figure or an approval that was accepted.
8. Every figure in a system's latest readable reply is one that the month takes from it, or was ignored by the plan when it came, or is listed on the month's current statement.
9. An approval or a withdrawal is marked exactly when the total that it names rested on an estimate.
10. A book that knows its month is never read or changed as another's.
11. Every cent is reported once. For each product line, what the issued statements reported, plus the adjustments now due, equals the sum of its present totals in those months, even after a crash or with two people working at once.
12. An issued statement never changes.
13. A month is issued only if it's the first or the next, it's closed, and each of its product lines and each adjustment's line is approved.
14. A running `close` never estimates a good figure that's ready for its last call, if the reply is readable and in time.
15. Losing a book from its folder never gets a cent reported twice.

## Other rules
- Next month's correction of an estimate goes into the old month. If that month isn't issued, its statement is restated and nothing is carried. If it is, the difference is an adjustment on the next month's statement.
- A cutoff is a length of time for each system, counted from the start of each run of `close`.
- A cutoff goes by when the reply arrives, so each system gets a last call. That's timed from its previous reply to arrive a second before the cutoff, or made at once if a request ran past that time and over a second is left. A figure that's ready only after that call may count as late. So does one whose request is still hanging at the cutoff, since no second one is sent beside it.
- Polls, last calls and cutoffs keep their times however long saving or printing takes. A `close` that has fallen behind stops asking at the last cutoff, and posts every reply that it has had, in order, before it ends. While its progress isn't being read, it saves nothing more.
- If a department has a cost and all of its usage figures are zero, its spread isn't guessed. The month stays open, or opens again, until a usage figure is corrected.
- A second `close` takes each answer as a correction of its own, so that no branch waits. If two systems' changes cancel out in a total, it still loses its approval. Running `refresh` first avoids that.
- A month that has begun keeps each figure's system, even if the plan moves the figure or renames the system. What the new system sends is uncounted. If the old one has left the plan, its figures are neither asked for nor estimated, and `refresh` says so.
- A system is reached by one HTTP request for JSON, with no sign-in.
- A month is closed when it has every declared figure, or its estimate, and every total. That doesn't need approvals, and a total can be approved while it's marked.
- A figure that misses its cutoff and has no estimate keeps the month open. Nothing counts as zero for being missing.
- Odd cents go to the shares with the largest remainders, and in a tie to the one declared first. An expense may be negative, and usage may not.
- One estimated usage figure marks every share of its spread. A share of 0.00 passes a mark on like any other.
- An estimate that's in use stays until a real figure replaces it or `estimate` revises it, even if the plan's estimate changes.
- Only an estimate that's in use can be revised. If `estimate` names any other figure, the whole command is refused, and the first such figure is named.
- A figure that equals its estimate clears the mark and keeps the approval. A withdrawn approval doesn't return if the amount does.
- A total has one approver, who is the latest. Names are taken on trust.
- A figure entered by `correct` can only be replaced by `correct`. `refresh` says when a system disagrees with one.
- A system can change a figure, but can't take one back by leaving it out.
- A closed month isn't gathered again, except by `refresh`.
- A `close` of an open month waits for each system's first reply, error or cutoff, even once it has every figure. It doesn't wait for a system that has no figures in the month, or whose figures were all entered by hand. If such a reply comes after the close has ended, its uncounted names are first listed by a `refresh`.
- Only one `close` or `refresh` of a month runs at a time. The other commands can run beside it.
- A month keeps the figures and spreads that the plan had when it began. Addresses, cutoffs, ignored names and estimates come from the present plan. To begin a month afresh, move its folder out of books/. A `close` or `refresh` that's under way then fails, and saves nothing in the new month. Books from before there were ids are told apart only by their figures and spreads.
- If a backup of its book is put back while `close` runs, it takes again every figure, estimate and uncounted name that it had posted and the backup lacks. That's one correction, and its lines of progress begin with `taken again`. What people had entered since the backup stays undone.
- An older book learns its month from any change to its figures, approvals or uncounted names. A command that changes none of those leaves it as it was.
- A saved month whose routes, sums, proportions, marks or approvals don't agree is refused as damaged, by every command.
- An expense that a system sends counts as changed if its amount isn't the one that the month has, and the figure wasn't entered by `correct`. One that's already in the month isn't put out to make room, so an absurd amount that fits when it comes can keep out later ones until it's corrected.
- During `close`, an expense that was left out as too large is tried again when its system's reply changes, and at its cutoff.
- If a system's estimates from the plan are too large to add up, none of them is used.
- Uncounted names are sorted as they were sent, before any quoting. A system that leaves the plan keeps its last ones.
- A reply of over 16 MB is refused, and a redirect isn't followed.
- `close` of an issued month needs no plan, and exits 0 even if a correction has opened the month again. It still names the month's present uncounted figures on standard error.
- A month can be issued while a `close` or `refresh` of it is under way. What that run saves afterwards is a late correction, and the `close` prints the issued statement.
- A refused `issue` names every missing figure and approval at once, unless the month is out of turn.
- While a month is being issued, statements and changes of every month wait for it.
- A book that can't be read is in the way of `issue` and the next month's statement only if it says that it's issued, or its folder has `.issuing`. So an office that never issues isn't stopped by another month's damaged book. A folder that can't even be looked into is in the way, since it may hold an issue.
- If several issued books are missing, the oldest is named.
- If an amount was carried for a product line that its month's book doesn't have, as after a swap of books, `issue` and the next month's statement exit 2.
- Adjustments and the amounts to report have no limit on their size.
