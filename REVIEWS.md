# Reviews

## 2027-01-08, at ea5efa0

One bug. No wrong sum, mark or approval was found, and no lost data or panic.

### Bug: while its progress isn't being read, `close` stops asking, and estimates a figure that was on time

**Input.** The plan polls every second. It has two systems, `utility` and `works`, each with a cutoff of 10 seconds, and one product line, `pumps`, which takes every expense.
- The works at once sends 1,000 expenses, `invoice-0` to `invoice-999`, of 100.00 each.
- The utility has `gas`, estimated at 900.00. It answers every request at once: with no figures for the first 2 seconds, and then with gas at 930.00.

Run this, in which the `sleep` stands for someone who reads the first page in a pager:

    tmp/main close 2027-01 2>&1 | (sleep 12; cat)

**Right answer.** Gas is 930.00, and pumps cost 100930.00, unmarked. The bill was ready 8 seconds before its cutoff. SPEC.md and rule 6 of NOTES.md allow an estimate only for a figure that misses its cutoff, and NOTES.md promises each system a last call.

**What it did.** It asked the utility at 0 seconds, and not again until 12. It closed the month with gas estimated at 900.00 and pumps at `100900.00 *`, and exited 0. A second `close` kept the estimate, and `refresh` took the bill. With no estimate for gas (and 2,000 expenses), it exited 1 with `gas hasn't come from utility`. With no `sleep`, it takes the bill at 2 seconds.

A firm with just four figures gets the same wrong estimate if its terminal's output is paused by Ctrl-S for those 12 seconds.

### For the owner to decide

Each of these was seen, and could hurt a user. All but the last follow from README.md or NOTES.md.

1. **Losing the latest issued book reports its cents twice.** February was issued, carrying 20.00 and 40.00 for January. With only its book.json deleted, and `.issuing` still there, `close` began February afresh and `issue` carried both amounts again, with no warning.
2. **An edit of an issued book's text or amounts is believed.** With pumps changed in the saved text, `statement` printed `800.00 * approved by Ruth`, though she approved 300.00. With its reported amount changed to 200.00, February carried 100.00 that nobody had spent.
3. **An older copy of an issued book reverses what was carried.** After February had carried gas's rise from 900.00 to 960.00, January's book was put back from a backup. March was then issued with -20.00 and -40.00, on January's old approvals.
4. **A new expense for an issued month can't be reported for it.** The utility sent `water` at 250.00 for January. `refresh` named it and exited 0, `correct` refused it, and February's statement didn't mention it.
5. **A guess that was entered by `correct` stays real** (the open question in NOTES.md). After `correct gas=960`, `estimate` is refused. When the bill of 930.00 comes, `refresh` prints `nothing changed` and exits 0, and only standard error tells of it.
6. **A bill that's taken back still counts.** The utility sent gas at 930.00, and then null. `refresh` printed `nothing changed` and exited 0, with no warning.
7. **A second `close` can withdraw approval from a total that ends as it was.** Gas rose by 30.00 and vans, from another system, fell by 30.00. Heating stayed at 1400.00 and lost its approval.
8. **One hanging request can cost a figure its cutoff.** With a cutoff of 3 seconds and the default timeout, gas was estimated, though a second request would have been answered at once.
9. **A book from the first version prints as any month's.** Copied to the folder for 2027-02, it gave that month's closed statement.
10. **A `close` that's suspended past a cutoff takes the estimate as it resumes,** though the bill came in time. This was tried with SIGSTOP and SIGCONT.

### What was tried

All of it was on the built program.
- The 24 given cases, and the ticket's later one.
- 7,500 drawn commands on 150 drawn firms, over four months with 238 issues, against a model written for this review. Totals, marks, withdrawals, estimates, adjustments and issued statements all agreed.
- 60 rounds of eight revisions, a refresh and two issues at once, with three of them killed. Nothing that was accepted was lost, and every cent was reported once. Also a revision during a `refresh`, and during a `close` that was killed and run again.
- Odd and extreme numbers, people's names and months. Plans with misspelled or repeated keys. Replies that were cut short, doubled, deeply nested or oddly named.
- Systems that fail, drop the connection, trickle or take 70 seconds, and 300 that hang beside good ones.
- Books that were cut short, linked, swapped or nested, and stray files among them.
- 50,000 departments, and 300 systems, each of which closed in about 2 seconds. The month after 120 issued ones closed in 0.2.

## 2027-01-08, second review, at 1df6b59

Two more bugs. In both, `close` estimates a figure that was on time, against SPEC.md and rule 6 of NOTES.md. The totals are marked, and `refresh` takes the real figures. The code hasn't changed since the first review, so its bug stands too. Neither of these needs the output to be held up, as that one does.

### Bug 1: when its saves fall behind, `close` stops asking, and estimates figures that were on time

**Input.** The plan polls every second, and has one product line, `pumps`. Every expense goes to it, and has an estimate of 90.00. Each system answers at once, and its expenses of 100.00 each become ready at an even rate, so that each reply has more than the last. All are ready at 8 seconds.

The smallest case has one system with 8 expenses, and a cutoff of 12 seconds. Here `flock` stands for an `issue` that has stalled, which NOTES.md says every change waits for:

    mkdir books; flock books sleep 14 & sleep 0.1; tmp/main close 2027-01

**Right answer.** Pumps cost 800.00, unmarked, as they do without the `flock`. Every figure was ready at least 4 seconds before its cutoff, and NOTES.md promises each system a last call.

**What it did.** It asked at 0, 1, 2 and 3 seconds, and never again. It closed the month on five estimates, with pumps at `750.00 *`, and exited 0.

It also happens with nothing else running. These have cutoffs of 10 seconds, and standard error went to a file. Each exited 0, and the numbers vary from run to run.

| Firm | Right answer | What it did |
|-|-|-|
| 20 systems with 20 expenses each, on a slow disk (strace added 0.1 s to each sync) | 40000.00 | `39700.00 *`, on 30 estimates. One system was asked at 0, 1, 2, 3 and 7 seconds, and next at 11. |
| 50 systems with 1,000 each, on an ordinary disk | 5000000.00 | 95 to 259 estimates, in four runs of four. |
| 50 systems with 2,000 each, on an ordinary disk | 10000000.00 | `9956320.00 *`, on 4,368 estimates. It ran for 34 seconds, and one system was asked at 4 and 7 seconds, and next just after its cutoff. A second `close` kept the estimates. |

With only 10 systems, the first of these closed rightly. So did the last firm, when all of its figures were ready from the start.

### Bug 2: after a backup of its book is put back, `close` estimates a bill that it's being sent every second

**Input.** The plan polls every second, and both cutoffs are 10 seconds. The utility sends `gas` at 930.00 from 1.5 seconds on, and its estimate is 900.00. The works sends `vans` at 500.00 from 5.5 seconds on. Both go to `pumps`. Someone puts the book back while `close` waits, as they might to undo a mistaken `correct`:

    tmp/main close 2027-01 &
    sleep 1; cp books/2027-01/book.json backup
    sleep 2; cp backup books/2027-01/book.json; wait

**Right answer.** Pumps cost 1430.00, unmarked, since the utility sent the bill at least six more times between the copy and the cutoff. It would also be fair to fail, as `close` does when the month is begun afresh.

**What it did.** It printed `figure gas = 930.00 (from its system)`, and at the cutoff `figure gas = 900.00 (estimate approved by Ruth)`. It closed with pumps at `1400.00 *`, and exited 0. With no estimate for gas, it exited 1 with `gas hasn't come from utility`.

### For the owner to decide

Each of these was seen, and could hurt a user. They follow from README.md or NOTES.md, and aren't among the first review's ten.

1. **Polling more often can make a figure late.** A system always takes 20 seconds to reply, and its cutoff is 60. The bill is ready at 26. With the default poll, it was asked at 0, 25 and 45, so the last call couldn't arrive in time, and gas was estimated. With a poll of 30, it was asked at 39, and the bill was taken.
2. **A month that's closed too early looks final.** The first `close` took gas at 400.00, the amount so far. Once the utility had 930.00, `close` printed the same unmarked statement, with no word that it had asked nobody, and `issue` accepted it.
3. **`refresh` doesn't say that the plan isn't the month's.** With another firm's `--plan`, the same `books` and the same names for systems and figures, it put that firm's 50.00 and 7000.00 in place of 930.00 and 500.00. After an expense's `to` was mended in the plan, it printed just `nothing changed`. `close` does warn that the plan differs.
4. **Moving the oldest book away drops what it still owes.** March showed adjustments of 176.67 and 353.33 for January. With January's folder moved away they were gone, with no warning.
5. **A bill that came but couldn't be read is listed as still due.** The utility sent `"gas": "930.00"`, in quotes. `close` exited 0 on the estimate, and only standard error gave the reason. A `NaN` under another name, or a Latin-1 letter in a field that isn't used, loses the whole reply in the same way.

### What was tried

All of it was on the built program. Nothing else was wrong.
- Replies that change at every poll, from 1 to 300 systems with up to 100,000 figures, with quick, slow and blocked saves. Systems that are always slow.
- 22 forms of reply, such as chunked, compressed, with a byte-order mark, or with odd statuses and headers. 16 forms of URL, and proxy variables.
- Cutoffs, timeouts and polls from a nanosecond to past the largest that's allowed.
- SIGINT, SIGTERM and SIGHUP during `close` and `refresh`. Closed and full output, a limit on file size, and the modes of saved files.
- Plans from a pipe, odd `--books` paths, and slips in the command line.
- Books that were written by three older versions (f77aafb, 6838e73 and e182dce), then read, revised and issued by this one. Each of those refused the issued book.
- Issued months that were linked to an archive, moved away and back, begun again, or copied under names such as `2027-1`.
- One spread to 50,000 product lines, which closed in half a second, and a refused `issue` that had to name 5,000 approvals.
