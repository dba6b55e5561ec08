# Reviews

## 2027-01-08, at ea5efa0

One bug. No wrong sum, mark or approval was found, and no lost data or panic.

### Bug: while its progress isn't being read, `close` stops asking, and estimates a figure that was on time

**Input.** The plan polls every second. It has two systems, `utility` and `works`, each with a cutoff of 10 seconds, and one product line, `pumps`, which takes every expense.
- The works at once sends 1,000 expenses, `invoice-0` to `invoice-999`, of 100.00 each.
- The utility has `gas`, estimated at 900.00. It answers every request at once: with no figures for the first 2 seconds, and then with gas at 930.00.

Run this, in which the `sleep` stands for someone who reads the first page in a pager:

    tmp/main close 2027-01 2>&1 | (sleep 12; cat)

**Right answer.** Gas is 930.00, and pumps cost 100930.00, unmarked. The bill was ready 8 seconds before its cutoff. SPEC.md and rule 6 of NOTES.md allow an estimate only for a figure that misses its cutoff, and NOTES.md promises each system a last call.

**What it did.** It asked the utility at 0 seconds, and not again until 12. It closed the month with gas estimated at 900.00 and pumps at `100900.00 *`, and exited 0. A second `close` kept the estimate, and `refresh` took the bill. With no estimate for gas (and 2,000 expenses), it exited 1 with `gas hasn't come from utility`. With no `sleep`, it takes the bill at 2 seconds.

A firm with just four figures gets the same wrong estimate if its terminal's output is paused by Ctrl-S for those 12 seconds.

### For the owner to decide

Each of these was seen, and could hurt a user. All but the last follow from README.md or NOTES.md.

1. **Losing the latest issued book reports its cents twice.** February was issued, carrying 20.00 and 40.00 for January. With only its book.json deleted, and `.issuing` still there, `close` began February afresh and `issue` carried both amounts again, with no warning.
2. **An edit of an issued book's text or amounts is believed.** With pumps changed in the saved text, `statement` printed `800.00 * approved by Ruth`, though she approved 300.00. With its reported amount changed to 200.00, February carried 100.00 that nobody had spent.
3. **An older copy of an issued book reverses what was carried.** After February had carried gas's rise from 900.00 to 960.00, January's book was put back from a backup. March was then issued with -20.00 and -40.00, on January's old approvals.
4. **A new expense for an issued month can't be reported for it.** The utility sent `water` at 250.00 for January. `refresh` named it and exited 0, `correct` refused it, and February's statement didn't mention it.
5. **A guess that was entered by `correct` stays real** (the open question in NOTES.md). After `correct gas=960`, `estimate` is refused. When the bill of 930.00 comes, `refresh` prints `nothing changed` and exits 0, and only standard error tells of it.
6. **A bill that's taken back still counts.** The utility sent gas at 930.00, and then null. `refresh` printed `nothing changed` and exited 0, with no warning.
7. **A second `close` can withdraw approval from a total that ends as it was.** Gas rose by 30.00 and vans, from another system, fell by 30.00. Heating stayed at 1400.00 and lost its approval.
8. **One hanging request can cost a figure its cutoff.** With a cutoff of 3 seconds and the default timeout, gas was estimated, though a second request would have been answered at once.
9. **A book from the first version prints as any month's.** Copied to the folder for 2027-02, it gave that month's closed statement.
10. **A `close` that's suspended past a cutoff takes the estimate as it resumes,** though the bill came in time. This was tried with SIGSTOP and SIGCONT.

### What was tried

All of it was on the built program.
- The 24 given cases, and the ticket's later one.
- 7,500 drawn commands on 150 drawn firms, over four months with 238 issues, against a model written for this review. Totals, marks, withdrawals, estimates, adjustments and issued statements all agreed.
- 60 rounds of eight revisions, a refresh and two issues at once, with three of them killed. Nothing that was accepted was lost, and every cent was reported once. Also a revision during a `refresh`, and during a `close` that was killed and run again.
- Odd and extreme numbers, people's names and months. Plans with misspelled or repeated keys. Replies that were cut short, doubled, deeply nested or oddly named.
- Systems that fail, drop the connection, trickle or take 70 seconds, and 300 that hang beside good ones.
- Books that were cut short, linked, swapped or nested, and stray files among them.
- 50,000 departments, and 300 systems, each of which closed in about 2 seconds. The month after 120 issued ones closed in 0.2.
