# costclose

Works out what each product line cost in a month. It asks all of the firm's systems for expenses and usage at once, and spreads each department's costs as soon as its figures are in. An approved estimate stands in for a figure that misses its cutoff. The statement marks what rests on an estimate with `*`, and lists the estimates to correct next month. A late correction redoes only the postings that it moves.

## Try it

Build it with `stet build`, which writes tmp/main. In the example, a file server stands in for the systems, and the utility's gas bill is late.

    cd example
    timeout 60 python3 -m http.server 8750 -b 127.0.0.1 -d systems 2> /dev/null &
    ../tmp/main close 2027-01
    ../tmp/main approve 2027-01 pumps=11933.33 repairs=200.00 --by Ruth
    ../tmp/main correct 2027-01 gas=930.00 --by Tom
    ../tmp/main statement 2027-01

The real bill clears the marks. Pumps now cost 11954.00 and need approving again, while repairs stay approved.

| Command | What it does |
|-|-|
| `close MONTH` | Gathers and posts the figures, with progress on standard error, and prints the statement. If it's stopped, run it again. |
| `statement MONTH` | Prints the statement as it stands. |
| `approve MONTH NAME=AMOUNT… --by PERSON` | Approves the totals of departments or product lines, if those are still their amounts. |
| `refresh MONTH` | Asks each system once more, and takes what has changed as one correction. |
| `correct MONTH NAME=NUMBER… --by PERSON` | Enters figures by hand, as one correction. |
| `journal MONTH` | Prints every figure, posting, reversal and approval. |

The plan is plan.json, or `--plan PATH`. Months are kept in books/, or `--books FOLDER`. The exit code is 2 for a failure. It's 1 if `close`, `refresh` or `correct` leaves the month open, or if `refresh` had trouble with a system.

## The plan

Start from [example/plan.json](example/plan.json).

- `systems`: each has a `name`, a `url` and `cutoff_seconds`, counted from the start of `close`. One request may take `timeout_seconds` (30 by default), and the next follows after the plan's `poll_seconds` (5 by default).
- `expenses` and `usage`: each figure has a `name`, a `system`, and perhaps an `estimate`, with its `value` and who it was `approved_by`. An expense goes `to` a department or a product line.
- `departments`, in the order that they're spread: each goes `to` later departments or product lines, in proportion to the usage figures named in `by`.
- `product_lines`: their names.

A system answers `GET URL/2027-01.json` with the figures that it has ready, and leaves the others out or sends null. Amounts are in whole cents, and usage has up to six decimal places.

    {"month": "2027-01", "figures": {"fitters": 2700.00, "hours-pumps": 200}}

## What's proved, and what's tested

Proved:
- Every spread adds up to its source amount, to the cent, and every total is the sum of the costs that reach it (src/account.stet).
- A department's or a product line's total is marked if and only if it rests on an estimate, however many steps away (src/ledger.stet).
- No total is out of date after a correction, and a department whose costs and usage are the same keeps the same spread (src/ledger.stet).
- A correction withdraws approval from exactly those totals whose amounts it changes, and an approval is always for the total's present amount (src/month.stet).
- A correction never drops a figure, or replaces one with an estimate (src/month.stet).

Checked at run time: that the product lines add up to the expenses, for every closed statement, and that a saved month's sums, marks and approvals agree, whenever it's read.

Only tested: turning the plan into routes for costs, looking up each amount by its route, taking in the right figures, the size of each share, cutoffs, the journal, the printed statement, and surviving crashes and simultaneous commands. Totals, marks, approvals and the journal's postings are also compared with a slow model, on generated firms.
