# costclose

costclose tells an accounts office what each product line cost in a month. It asks all of the firm's systems for their figures at once, passes shared costs such as heating on to the product lines, and prints a statement. If a figure misses its cutoff, an approved estimate stands in for it. When a correction comes, only the postings that it affects are redone, and only the totals that it changes need approving again.

This page uses a few words in a special way:

- A *figure* is an expense, such as the gas bill, or a measure of usage, such as floor area.
- The *plan* is a file that lists the systems, their figures, the departments and the product lines.
- To *spread* a department is to split its total among later departments and product lines, in proportion to their usage. A *posting* charges one expense, or one share of a spread.
- A *mark* is a `*` beside an amount that rests on an estimate, however many spreads away.
- A *book* is the file that keeps one month's figures, approvals and journal, such as books/2027-01/book.json.
- A month is *closed* once it has every figure, or its estimate, and every total. To *issue* it is to make its statement final.

## Try it

In the example, a file server stands in for the systems, and the utility's gas bill is late. Run this from the top of the project:

    stet build
    cd example
    timeout 60 python3 -m http.server 8750 -b 127.0.0.1 -d systems > /dev/null 2>&1 &
    ../tmp/main close 2027-01

The close shows its progress on standard error. After three seconds it gives up on the gas bill, takes the estimate, and prints this statement:

    Cost statement for 2027-01: closed

    Product lines
      pumps              11933.33  *  not approved
        castings          4000.00
        maintenance        600.00  *
        machining         7333.33  *
      valves              3966.67  *  not approved
        machining         3666.67  *
        transport          300.00
      repairs              200.00     not approved
        transport          200.00

    Departments
      heating              900.00  *  not approved
        gas                900.00  *
      maintenance         3000.00  *  not approved
        fitters           2700.00
        heating            300.00  *
      machining          11000.00  *  not approved
        machinists        8000.00
        heating            600.00  *
        maintenance       2400.00  *
      transport            500.00     not approved
        vans               500.00

    Reconciliation
      all product lines  16100.00  *
      all expenses       16100.00  *

    Estimates to correct next month (* marks what rests on one)
      gas  900.00  due from utility  approved by Ruth

Ruth approves the product lines. Then the bill comes, and Tom enters it:

    ../tmp/main approve 2027-01 pumps=11933.33 valves=3966.67 repairs=200.00 --by Ruth
    ../tmp/main correct 2027-01 gas=930.00 --by Tom

The real bill clears the marks. Pumps and valves now cost more, so they lose their approval, while repairs keep theirs. Ruth approves the new totals and issues the month:

    ../tmp/main approve 2027-01 pumps=11954.00 valves=3976.00 --by Ruth
    ../tmp/main issue 2027-01 --by Ruth
    ../tmp/main statement 2027-01

The statement now begins `Cost statement for 2027-01: issued by Ruth`. To run the example again, remove example/books.

## Commands

| Command | What it does |
|-|-|
| `close MONTH` | Gathers and posts the figures, and prints the statement. If it's stopped, run it again. |
| `statement MONTH` | Prints the statement as it stands, or as it was issued. With `--current` it prints the month as it now stands, with nothing from other months. |
| `approve MONTH NAME=AMOUNT… --by PERSON` | Approves the totals of departments or product lines, if those are still their amounts. |
| `refresh MONTH` | Asks each system once more, and takes what has changed as one correction. |
| `correct MONTH NAME=NUMBER… --by PERSON` | Enters real figures by hand, as one correction. |
| `estimate MONTH NAME=NUMBER… --by PERSON` | Revises estimates that are in use, as one correction. |
| `issue MONTH --by PERSON` | Makes the statement final. |
| `journal MONTH` | Prints every figure, posting, reversal, approval, carry and issue. |

The plan is plan.json, or `--plan PATH`. Months are kept in books/, or `--books FOLDER`, which can't hold the plan. The exit code is 2 for a failure. It's 1 if `close`, `refresh`, `correct` or `estimate` leaves the month open, or if `refresh` had trouble with a system.

Use `estimate` for a better guess, and `correct` for a real figure, since only another `correct` can replace that. A revised estimate keeps its marks, and is listed with its new value and approver, still due from its system. A later `close` doesn't put the plan's estimate back, and `refresh` takes the real figure when it comes. If a named figure has no value yet, or has a real one, `estimate` exits 2, names the first such figure and changes nothing.

## The plan

Start from [example/plan.json](example/plan.json).

- `systems` gives each system a `name`, a `url` and `cutoff_seconds`, counted from the start of each `close`. One request may take `timeout_seconds` (30 by default). The next follows after the plan's `poll_seconds` (5 by default), or sooner for a last call just before the cutoff.
- `expenses` and `usage` give each figure a `name`, a `system`, and perhaps an `estimate`, with its `value` and who it was `approved_by`. An expense goes `to` a department or a product line.
- `departments` lists them in the order that they're spread. Each share in a `spread` goes `to` a later department or a product line, in proportion to the usage figure named in `by`.
- `product_lines` lists their names.

A system answers `GET URL/2027-01.json` with the figures that it has ready, and leaves the others out or sends null. Amounts have up to two decimal places, and usage up to six.

    {"month": "2027-01", "figures": {"fitters": 2700.00, "hours-pumps": 200}}

A figure is *uncounted* if a system sends it, with any value but null, and the month doesn't take that name from that system. The statement ends with those from each system's latest readable reply, under `Sent but not counted`, and `close` and `refresh` name them on standard error as they finish. They change no total, approval, journal line or exit code, and don't hold a month open. To leave some off the list, give their system a field such as `"ignore": ["water", "Meter 2"]`.

## Issuing, and later corrections

The first month issued may be any. After that only the *next month* may be, which is the one after the latest issued. It has to be closed, with every product line approved. Departments need no approval, and estimates are allowed. If anything is in the way, `issue` names it and changes nothing. Once a month is issued, `statement` and `close` print it exactly as it was then.

A late bill or a correction always goes into the month that it's for, which is corrected, revised, refreshed and approved as usual. If that month isn't issued, its statement simply changes. If it is, each product line has an *adjustment*: its present total, less its total as issued, less what later months have carried for it. The next month's statement then has up to three more sections:

- `Adjustments from issued months` lists those that aren't 0.00. One is marked if its present total is, and is `waiting` if a correction has left the line without a total.
- `To report` has each product line's own total plus its adjustments, matched by name, and their sum.
- `Estimates still owed from issued months` lists those that no real figure has replaced yet, with their present values and approvers.

Before the next month is issued, each adjustment's line has to be approved in the month that it comes from. The issue then *carries* the adjustments, as in `carry 10.00 * to pumps for 2027-01`, and later differences fall to the month after. Adjustments are never spread, and change none of the month's own totals or approvals.

An issued month's folder also has an empty file, `.issuing`, which has to stay with the book. If the book is lost, that's how the program knows that it was issued, and every command for that month exits 2 and changes nothing until it's put back. If an issued book is lost or damaged, or a month between two issued ones has no issued book, `issue` and the next month's statement exit 2 and name that month. What `close` gathered is still saved.

## Limits

Cutoffs:
- A request that hangs can cost a figure its cutoff, since no second one is sent beside it. Keep `timeout_seconds` well below the cutoff.
- A `close` that's suspended past a cutoff takes the estimate when it resumes, even if the bill was ready in time.
- A slow system that's polled often may still be answering when its last call is due. That call then comes back too late.

Figures:
- `close` of a closed month asks nobody, and doesn't say so. Use `refresh` to get later figures.
- A month keeps the figures and spreads that the plan had when it began. `close` warns if the plan now differs, but `refresh` doesn't, so take care to give it the right firm's plan.
- A new expense can't join an issued month. If a system sends one, it's only listed as uncounted.
- A system can change a bill, but it can't take one back by sending null or leaving it out.
- A bill that can't be read, such as an amount in quotes, is listed as still due. Only standard error says why.
- A month's expenses and credits together, ignoring their signs, can come to 92233720368547758.07 at most. Beyond that, the largest changed expenses that systems send are left out, and named on standard error. So an absurd amount that arrives first, and fits, can keep later good ones out until it's corrected.
- A reply of over 16 MB is refused. There's no sign-in, and a redirect isn't followed.
- A `close` takes each reply as a correction of its own. If two systems' changes cancel out in a total, it still loses its approval. Running `refresh` first avoids that.

Books:
- Putting back an older backup of an issued book reverses what later months carried for it, since the corrections behind those amounts are gone.
- A backup from before the issue can't be told from an issue that crashed. Putting it back leaves the month unissued, so if that was the latest, what it carried is due again.
- Moving the latest issued month's folder away undoes its issue, and so does losing both its book and `.issuing`. What it carried is due again.
- The oldest months' folders may be moved away, but then nothing more is carried from them, and there's no warning.
- An edit by hand of an issued book's saved statement, or of the amounts that it reported, goes unnoticed.
- Every command refuses a book that's in another month's folder, but a book from an early version can't say which month it's for. It's taken as its folder's, and belongs to that month once it's next changed.
- Versions from before `issue` refuse an issued book.

[NOTES.md](NOTES.md) has the finer rules.

## What's proved, and what's only tested

The proofs cover what's worked out from a plan, figures and books that have already been read. They hold for every firm and every run of corrections, but they don't rule out a panic. These rules are proved:

- **Spreads.** Each expense and each share is charged exactly once, where the plan sends it. Every spread adds up to its source amount, to the cent, and each share is less than a cent from its exact part.
- **Totals.** No total is out of date. A month is closed exactly when it has every figure or its estimate, and no department has a cost that nobody used. Its product lines then cost exactly the sum of its expenses.
- **Marks.** A department's or a product line's total is marked if and only if it rests on an estimate. So is each new approval or withdrawal in the journal.
- **Approvals.** A correction or a revision withdraws approval from exactly those totals that it changes. An approval is always for its total's present amount.
- **Corrections.** A correction changes only the figures that it's given. A system speaks only for its own figures, and never replaces a person's. No estimate replaces a real figure.
- **Estimates.** `close` takes a system's estimates from the plan only after its timer has announced that system's cutoff, and they have the plan's values and approvers. Only `estimate` can revise one.
- **Replies.** If what systems send is too large to add up, just the largest changed expenses are left out, until the rest fit. A readable reply's uncounted names are exactly those that aren't null, ignored or taken.
- **Issuing.** Given the issued months that were found, a month is issued only in its turn, closed and with the approvals above. For each of their product lines that has a total, what was reported plus its adjustment equals that total, so every cent is reported once. No correction, approval or second issue alters an issued month's saved statement.

Whenever a book is read, its routes, sums, proportions, marks and approvals are checked, and every command refuses it as damaged if they disagree.

Everything else is only tested:

- Reading plans, replies and command lines, and all that's printed, with its exit code. That includes the sums under `To report`, and the marks there and under `Reconciliation`.
- Which share gets an odd cent, the journal's postings, and that a month which is ready does get issued. These are compared with slow models, on generated firms and runs of commands.
- Timing: that a cutoff comes when it should, and that a figure which was ready in good time isn't estimated, even if saving or printing is held up.
- That each command hands on what it read and saves the result in the right book, and that the issued books are all found.
- Surviving crashes, simultaneous commands, lost books, backups that are put back, and the largest amounts.

## Working on it

`stet prove` checks the proofs, and `stet test --scripts` runs all of the tests.

| Where | What's there |
|-|-|
| src/main.stet | The commands. Start reading here. |
| src/gather.stet | `close` and `refresh`, which ask the systems and post what they send. |
| src/month.stet | The rules for corrections and approvals. It rests on ledger.stet, which keeps the totals. |
| src/books.stet, src/series.stet | Keeping one month's book, and finding the issued months. |
| src/*.tests | Each module's own tests. main.tests runs the example firm, and model.tests has the slow model of a month. |
| src/commands/ | Tests that run the commands on a simulated machine, with a file for each subject. |
| src/helpers/ | The firms, plans and fake systems that the tests share. |
| test/ | Scripts that run the built program on very large firms. |
