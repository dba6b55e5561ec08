# Notes

## Rules that must always hold
1. Every spread adds up to its source amount, to the cent, and the product lines of a closed month cost exactly what the firm spent.
2. A correction, which a revision of estimates is too, withdraws approval from exactly those totals that it changes, so nobody's name stands beside an amount that they didn't approve.
3. A correction redoes only the postings that it affects, and leaves none out of date.
4. Any total that rests on an estimate, the plan's or a revised one, is marked, however many steps away the estimate is. An approval or a withdrawal is marked exactly when the total that it names rested on one.
5. An estimate is used only if it was approved and its figure missed the cutoff. A good figure hasn't missed it if it's ready for a running `close`'s last call, and the reply is readable and in time. An estimate never replaces a real figure, from its system or from `correct`, even by `estimate`.
6. Every figure in a system's latest readable reply is one that the month takes from it, or was ignored by the plan when it came, or is listed on the month's current statement.
7. A crash, or two people working at once, never loses a figure or an approval that was accepted.
8. A book that knows its month is never read or changed as another's.
9. A month is issued only if it's the first or the next, it's closed, and each of its product lines and each adjustment's line is approved.
10. An issued statement never changes.
11. Every cent is reported once. For each product line, what the issued statements reported, plus the adjustments now due, equals the sum of its present totals in those months. That holds after a crash, with two people working at once, and if a book is lost while its `.issuing` stays. But as README.md's limits say, the latest issue is undone, and what it carried is due again, if its folder is moved away, both of its files are lost, or a backup from before it is put back. Nothing more is carried for an oldest month that's moved away.

## Other rules

### Figures and spreads
- A figure that misses its cutoff and has no estimate keeps the month open. Nothing counts as zero for being missing.
- Odd cents go to the shares with the largest remainders, and in a tie to the one declared first. An expense may be negative, and usage may not.
- If a department has a cost and all of its usage figures are zero, its spread isn't guessed. The month stays open, or opens again, until a usage figure is corrected.
- `refresh` says when a system disagrees with a figure that was entered by `correct`.

### Estimates, marks and approvals
- An estimate that's in use stays until a real figure replaces it or `estimate` revises it, even if the plan's estimate changes.
- One estimated usage figure marks every share of its spread. A share of 0.00 passes a mark on like any other.
- A figure that equals its estimate clears the mark and keeps the approval. A withdrawn approval doesn't return if the amount does.
- A total has one approver, who is the latest. Names are taken on trust.
- In the journal, postings and reversals have no mark, and a mark that clears adds no line. A line stays as it was first printed, so entries that were saved before there were marks have none.

### Gathering
- A cutoff goes by when the reply arrives. A system's last call is timed from its previous reply to arrive a second before the cutoff, or made at once if a request ran past that time and over a second is left. A figure that's ready only after that call may count as late.
- Polls, last calls and cutoffs keep their times however long saving or printing takes. A `close` that has fallen behind stops asking at the last cutoff, and posts every reply that it has had, in order, before it ends. While its progress isn't being read, it saves nothing more.
- A `close` of an open month waits for each system's first reply, error or cutoff, even once it has every figure. It doesn't wait for a system that has no figures in the month, or whose figures were all entered by hand. If such a reply comes after the close has ended, its uncounted names are first listed by a `refresh`.
- Only one `close` or `refresh` of a month runs at a time. The other commands can run beside it.
- If a backup of its book is put back while `close` runs, it takes again every figure, estimate and uncounted name that it had posted and the backup lacks. That's one correction, and its lines of progress begin with `taken again`. What people had entered since the backup stays undone.

### A plan that changes
- Addresses, cutoffs, ignored names and estimates come from the present plan, even in a month that has begun.
- Such a month keeps each figure's system, even if the plan moves the figure or renames the system. What the new system sends is uncounted. If the old one has left the plan, its figures are neither asked for nor estimated, and `refresh` says so.
- To begin a month afresh, move its folder out of books/. A `close` or `refresh` that's under way then fails, and saves nothing in the new month. Books from before there were ids are told apart only by their figures and spreads.

### Amounts that are too large to add up
- An expense that a system sends counts as changed if its amount isn't the one that the month has, and the figure wasn't entered by `correct`. The largest is left out first, ignoring its sign, and in a tie the one declared later.
- An expense that's left out is treated like any other bad number: it keeps whatever it had, and `refresh` exits 1. `close` tries it again when its system's reply changes, and at its cutoff.
- `correct` and `estimate` refuse the whole command. If a system's estimates from the plan are too large, none of them is used.

### Uncounted names
- Ignoring a name takes effect from its system's next reply. It never drops a figure that the month takes, and a plan that both takes and ignores a name from one system is refused.
- A name that a plan wouldn't allow is printed as a JSON string. Names are sorted as they were sent, before any quoting. A system that leaves the plan keeps its last ones.

### Issuing
- `close` of an issued month needs no plan, and exits 0 even if a correction has opened the month again. It still names the month's present uncounted figures on standard error.
- A month can be issued while a `close` or `refresh` of it is under way. What that run saves afterwards is a late correction, and the `close` prints the issued statement.
- A refused `issue` names every missing figure and approval at once, unless the month is out of turn.
- While a month is being issued, statements and changes of every month wait for it.
- Adjustments and the amounts to report have no limit on their size.

### Older, damaged and missing books
- An older book learns its month from any change to its figures, approvals or uncounted names, and not from a command that changes nothing.
- A book that can't be read is in the way of `issue` and the next month's statement only if it says that it's issued, or its folder has `.issuing`. A folder that can't even be looked into is in the way, since it may hold an issue.
- A lost book is reported as `the issued book for MONTH is missing`. If several are, the oldest is named.
- If an amount was carried for a product line that its month's book doesn't have, as after a swap of books, `issue` and the next month's statement exit 2.
