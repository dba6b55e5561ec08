# costclose

Works out what each product line cost in a month. It asks all of the firm's systems for expenses and usage at once, and spreads each department's costs as soon as its figures are in. An approved estimate stands in for a figure that misses its cutoff. The statement marks what rests on an estimate with `*`, and lists the estimates to correct next month. A late correction redoes only the postings that it moves. Once a month is issued its statement is final, and late corrections are carried forward.

## Try it

Build it with `stet build`, which writes tmp/main. In the example, a file server stands in for the systems, and the utility's gas bill is late.

    cd example
    timeout 60 python3 -m http.server 8750 -b 127.0.0.1 -d systems 2> /dev/null &
    ../tmp/main close 2027-01
    ../tmp/main approve 2027-01 pumps=11933.33 repairs=200.00 --by Ruth
    ../tmp/main correct 2027-01 gas=930.00 --by Tom
    ../tmp/main statement 2027-01

The real bill clears the marks. Pumps now cost 11954.00 and need approving again, while repairs stay approved.

| Command | What it does |
|-|-|
| `close MONTH` | Gathers and posts the figures, with progress on standard error, and prints the statement. If it's stopped, run it again. |
| `statement MONTH` | Prints the statement as it stands, or as it was issued. With `--current` it prints the month as it now stands, with nothing from other months. |
| `approve MONTH NAME=AMOUNT… --by PERSON` | Approves the totals of departments or product lines, if those are still their amounts. |
| `refresh MONTH` | Asks each system once more, and takes what has changed as one correction. |
| `correct MONTH NAME=NUMBER… --by PERSON` | Enters figures by hand, as one correction. |
| `estimate MONTH NAME=NUMBER… --by PERSON` | Revises estimates that are in use, as one correction. |
| `issue MONTH --by PERSON` | Makes the statement final, and carries the adjustments on it. |
| `journal MONTH` | Prints every figure, posting, reversal, approval, carry and issue. |

Use `estimate` for a better guess, and `correct` for a real figure. A revised estimate keeps its marks, and is listed with its new value and approver, still due from its system. A later `close` doesn't put the plan's estimate back, and `refresh` takes the real figure when it comes. If a named figure has no value yet, or has a real one from its system or from `correct`, `estimate` exits 2, names it and changes nothing.

An approval of a total that rests on an estimate is marked too, as in `approve pumps at 11933.33 * (Ruth)`. So is a withdrawal, if its total rested on one just before the correction. Postings and reversals have no mark, and a mark that clears adds no line. A journal line stays as it was first printed, so entries that were saved before there were marks have none.

The plan is plan.json, or `--plan PATH`. Months are kept in books/, or `--books FOLDER`, which can't hold the plan. The exit code is 2 for a failure. It's 1 if `close`, `refresh`, `correct` or `estimate` leaves the month open, or if `refresh` had trouble with a system. `close` of an issued month exits 0.

Every command refuses a book that's in another month's folder, and leaves it untouched. That has a limit: a book that was saved by an earlier version can't say which month it's for. It's taken as its folder's, even if it was copied there, and belongs to that month once it's next changed.

## Issuing

The first month issued may be any. After that only the *next month* may be, which is the one after the latest issued. It has to be closed, with every product line approved, and each adjustment's line has to be approved in the month that it comes from. Departments need no approval, and estimates are allowed. Otherwise `issue` changes nothing, and names what's in the way.

From then on, `statement` and `close` print the month exactly as it was issued. It's still corrected, revised, refreshed and approved as before. Each of its product lines then has an *adjustment*: its present total, less its total as issued, less what later months have carried for it. The next month's statement has up to three more sections:

- `Adjustments from issued months` lists those that aren't 0.00. One is marked if its present total is, and is `waiting` if a correction has left the line without a total.
- `To report` has each product line's own total plus its adjustments, matched by name, and their sum.
- `Estimates still owed from issued months` lists those that no real figure has replaced yet, with their present values and approvers.

Issuing that month carries the adjustments, as in `carry 10.00 * to pumps for 2027-01`, and later differences fall to the month after. They're never spread, and change none of the month's own totals or approvals.

If an issued book can't be read, or a month between two issued ones has no issued book, `issue` and the next month's statement exit 2 and name that month. What `close` gathered is still saved.

An issued month's folder also has an empty file, `.issuing`, which has to stay with the book. If the book is damaged or lost, that's how the program knows that it was issued. A folder with `.issuing` and no book counts as an issued book that can't be read. Every command for that month exits 2, changes nothing and says that its issued book is missing, until the book is put back. There are three limits:

- The oldest months' folders may be moved away, and then nothing more is carried from them.
- Moving the latest issued month's folder away undoes its issue, and so does losing both its book and `.issuing`. What it carried is due again.
- A backup of a book from before its issue can't be told from an issue that crashed. Putting it back leaves the month unissued, so if that was the latest, what it carried is due again.

Versions from before `issue` refuse an issued book.

## The plan

Start from [example/plan.json](example/plan.json).

- `systems`: each has a `name`, a `url` and `cutoff_seconds`, counted from the start of `close`. One request may take `timeout_seconds` (30 by default), and the next follows after the plan's `poll_seconds` (5 by default), or sooner for a last call just before the cutoff. Keep the timeout well below the cutoff, so that a request that hangs can be tried again.
- A system that serves others too may have `"ignore": ["water", "Meter 2"]`. From its next reply on, those names aren't listed as uncounted (see below). Ignoring never drops a figure that the month takes, and a plan that both takes and ignores a name from one system is refused.
- `expenses` and `usage`: each figure has a `name`, a `system`, and perhaps an `estimate`, with its `value` and who it was `approved_by`. An expense goes `to` a department or a product line.
- `departments`, in the order that they're spread: each goes `to` later departments or product lines, in proportion to the usage figures named in `by`.
- `product_lines`: their names.

A system answers `GET URL/2027-01.json` with the figures that it has ready, and leaves the others out or sends null. Amounts have up to two decimal places, and usage up to six.

    {"month": "2027-01", "figures": {"fitters": 2700.00, "hours-pumps": 200}}

A month's expenses and credits together, ignoring their signs, can come to 92233720368547758.07 at most. When what systems send is too large to add up, the largest changed expense is left out, ignoring its sign, until the rest fit. In a tie, it's the one declared later. Each is treated like any other bad number: standard error names it, the figure keeps whatever it had, and `refresh` exits 1. `correct` and `estimate` refuse the whole command instead.

A figure is *uncounted* if a system sends it, with any value but null, and the month doesn't take that name from that system. The month keeps the uncounted names from each system's latest readable reply. The statement lists them last, under `Sent but not counted`, and `close` and `refresh` name them on standard error as they finish. A name that a plan wouldn't allow is printed as a JSON string. They change no total, approval, journal line or exit code, and don't hold a month open.

## What's proved, and what's tested

These rules are proved for every firm and every run of corrections. The proofs cover what's worked out from figures that have been read. Reading them, handing them on, and saving and printing the results are only tested. The proofs don't rule out a panic.

Totals and marks:
- A plan that's accepted gives just the figures, departments and spreads that it names. Each expense and each share is charged exactly once, where the plan sends it (src/plan.stet, src/layout.stet).
- Every spread adds up to its source amount, to the cent, and each share is less than a cent from its exact part by usage (src/account.stet).
- No total is out of date. It's there as soon as its expenses and shares are, and it's their sum. A department is spread as soon as it has its total and its own usage figures, unless it has a cost and they're all zero. If its costs and usage stay the same, so does its spread (src/ledger.stet).
- A month is closed exactly when it has every figure, or its estimate, and no department has a cost that nobody used. Its product lines then cost exactly the sum of its expenses (src/ledger.stet). An open month always has a reason listed, and a closed one has none (src/statement.stet).
- A department's or a product line's total is marked if and only if it rests on an estimate, the plan's or a revised one, however many steps away (src/ledger.stet). The marks under `Reconciliation` and `To report` are only tested.
- A new approval in the journal is marked if and only if its total rests on an estimate, and a withdrawal if and only if it did just before (src/journal.stet).

Corrections and estimates:
- A correction or a revision withdraws approval from exactly those totals whose amounts it changes, and an approval is always for the total's present amount (src/month.stet). In a `close`, each reply is a correction of its own, so two that cancel out still withdraw an approval.
- A correction takes the figures that it's given and changes no others. But a system never replaces a figure that was entered by `correct`, and the plan's estimate only fills a gap. A person's valid figures, or the plan's estimates, are refused only if the expenses would be too large to add up, and then change no figure or approval (src/month.stet).
- What systems send is never refused whole, in a month whose expenses could be added up before. Just the largest changed expenses are left out, the later first in a tie, and only until the rest fit. Each keeps what it had (src/month.stet). Every other figure that's posted from a system is then neither missing nor estimated (src/delivery.stet).
- A revision gives each named estimate its new value and approver, keeps it an estimate, and changes no other figure. A revision with valid names and numbers is refused exactly when a named figure is real or has no value yet, or the expenses would be too large. It then changes nothing (src/month.stet). Only the code for `estimate` can revise one (src/main.stet).
- `close` takes a system's estimates from the plan only once its timer says that the cutoff has come. It then offers all that the plan approves for that system, with the plan's values and approvers. No other command takes any from the plan (src/gather.stet, src/plan.stet, src/main.stet). The code that asks the systems and times their cutoffs uses no files and prints nothing, apart from what the HTTP client may log, which is turned off (src/asking.stet). That an estimated figure really was late is only tested.

Replies:
- A system's reply gives only its own figures, and they can't pass for a person's or for estimates (src/systems.stet).
- A readable reply's uncounted names are exactly those that aren't null, aren't ignored and aren't taken from that system (src/systems.stet). Noting them replaces that system's list, and changes no other list, total or approval (src/month.stet).

Books and issuing:
- A book that knows its month is never read as another's when it's the month that `statement` or `journal` was asked for, or when gathering starts (src/books.stet). The same check is only tested for a change, for `close` of an issued month, and for the earlier months that adjustments come from. That an older book learns its month is only tested too.
- Every cent is reported once: for each product line of each issued month, the amounts recorded as reported, plus its adjustment, equal its present total, unless it's waiting for one. An adjustment is waiting, marked and approved exactly as its line is, and is never 0.00 (src/adjustments.stet). An issue's record has exactly its month's own totals and the adjustments that were due (src/issuing.stet). Finding the issued books, adding up the rows under `To report` and saving the record are only tested.
- Given the issued months that were found, a month is issued only if it's the first or the next, it's closed, and its product lines and each adjustment's line are approved (src/issuing.stet). That a month which is ready does get issued is only tested.
- No correction, revision, refresh or approval alters an issued month's saved statement or its record of what was reported, and no issue is saved over another (src/books.stet). That `statement` and `close` print the saved text is only tested.

Checked at run time: a saved month's routes, sums, proportions, marks and approvals, whenever it's read; that each figure in a correction is one of the month's, and of the right kind; and that the statement's two reconciliation rows agree. An issued statement's saved text and amounts aren't checked against each other, so an edit of those by hand goes unnoticed.

Only tested:
- Reading plans, replies and command lines, and which plans are accepted or refused.
- That a month begins with its plan's layout, and that each command hands what it got to a correction, or for `estimate` to a revision, and saves the result in the book that it started with.
- Which share gets an odd cent, the journal's postings and withdrawals, and the printed totals, marks, approvals and list of estimates. These are compared with a slow model, on generated firms (src/model.tests). The rest of the printed text is tested on the example.
- The list of uncounted figures, after generated runs of `close` and `refresh`, and that all else equals a month that was never sent them (src/uncounted.tests).
- The three sections from issued months, the carry lines and which months can be issued. These are compared with a slow model, over generated runs of corrections, revisions, approvals, issues and moved books (src/carrying.tests).
- Missing and damaged books, and that every cent is still reported once after lost books, crashes and simultaneous commands (src/issuing.tests).
- That the largest amounts don't overflow, and that a saved month reads back, including one from the first version.
- Timing: that a cutoff comes when it should, that figures are taken as they arrive, and that one which was ready in good time isn't estimated. Cutoffs, polls, reply times, timeouts and arrivals are generated, and so are locked books, slow and hung disks, and backups that are put back during a `close` (src/cutoffs.tests). Progress that nobody reads, and 50,000 expenses that keep arriving, are tried on the built program (test/slow_output_and_saves.py).
- That `close` and `refresh` name what they leave out as too large, and their exit codes. These are compared with a slow model (src/bills.tests).
- `estimate`'s messages and exit codes, and revising with crashes and simultaneous commands (src/revising.tests).
- Running `close` again, beginning a month afresh, and surviving crashes and simultaneous commands (src/main.tests).
