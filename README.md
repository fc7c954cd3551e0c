# Call record rating service

This service prices a small carrier's phone calls before its invoices go out. Billing staff define
rate plans and post batches of call detail records. The service prices each call by the number that
was called and the time of day, and adds it to its account's *statement* for the month. When staff
have closed the month, finance downloads what each account owes.

It's an HTTP service that's written in Stet, and it keeps its data in Postgres 14 or later. SPEC.md
is the owner's brief. NOTES.md has the rules that must always hold, and the finer ones that this
page leaves out.

## Bill a first month
Choose a token for the admin, and start the server. This builds it, and serves
http://127.0.0.1:8080 on a development database.

    export ADMIN_TOKEN=only-for-trying-it-out
    stet run

In another shell, add a plan and an account, post two calls, and close their month:

    export ADMIN_TOKEN=only-for-trying-it-out
    api() { route=$1; shift; curl -s "127.0.0.1:8080$route" -H "Authorization: Bearer $ADMIN_TOKEN" "$@"; echo; }

    api /plans --json '{"id": "night", "terms": {
      "peak_price": 0.12, "off_peak_price": 0.06, "peak_windows": [{"from": "22:00", "until": "06:00"}],
      "minimum_seconds": 60, "increment_seconds": 30, "rounding": "half_up",
      "destinations": [{"id": "uk", "prefixes": ["+44"], "peak_price": 0.30, "off_peak_price": 0.18}]}}'
    api /accounts --json '{"id": "acme", "name": "Acme", "plan_id": "night", "time_zone": "Europe/Berlin"}'
    api /calls --json '{"records": [
      {"id": "c1", "account_id": "acme", "started_at": "2026-12-10T21:59:20+01:00", "duration_seconds": 70},
      {"id": "c2", "account_id": "acme", "started_at": "2026-12-10T12:00:00+01:00", "duration_seconds": 70,
        "called_number": "+442071234567"}]}'
    api /periods/2026-12/close -X POST
    api /periods/2026-12/sheet.csv

The last request prints finance's sheet:

    account_id,name,calls,billed_seconds,total,rounding,amount_due
    acme,Acme,2,180,0.410000,half_up,0.41

Each call lasted 70 seconds, and is billed for 90. The first ran into the peak window at 22:00, so
it has 40 seconds off-peak and 50 peak, and costs 0.14. The second was off-peak to `uk`, and costs
0.27. `api /calls/c1` shows how a call was priced.

## What staff do

### Define a plan
A plan's *terms* are its prices per minute, its peak windows, its minimum and increment in seconds,
its rule for rounding a month's total to the cent, and its destinations.

A call's destination is the one with the longest prefix that its `called_number` starts with. A
destination has an `id`, `prefixes`, a `peak_price` and an `off_peak_price`, and uses the plan's
windows. It may have a `connection_fee` for each call, and a `minimum_seconds` and an
`increment_seconds` in place of the plan's. A call with no number, or no match, has the plan's own
terms.

### Add an account, or move it to another plan
An account has a plan and a time zone. Its peak windows and its billing *periods*, which are
calendar months, follow the wall clock in that zone, through daylight saving time too.

To change prices from a given month on, add a new plan and move the accounts to it, with
`PUT /accounts/:id/plan-changes/:period`. An account's `plan_id` is its first plan, and stays so
when it moves. Its `current_plan_id` is the plan that would rate a call starting now, by the month
on the account's own clock. No request may give that.

### Post calls
`POST /calls` takes a batch of up to 1,000 records. A call belongs wholly to the month in which it
starts. It's safe to send a batch again, since a record that's already rated counts as a duplicate.

Read each batch's `refused`, since the reply is 200 even if it has some. A record's `reason` is
`unknown_account`, `period_closed`, or `conflict` if its id was already rated with other details.

### Correct a plan or an account
`PUT /plans/:id/terms` corrects a plan. A plan has no history, so re-rating an old month uses its
terms of today.

`PATCH /accounts/:id` corrects an account's name or time zone, which changes no charge by itself. A
call that's posted afterward takes its month and its peak windows from the new zone. One that's
already rated stays in its month, and keeps its charge until that's re-rated by the new zone's
clock.

A closed month's downloads keep the names that it closed with. To give them a corrected name, reopen
the month and close it again. If the terms have changed since, close it with `as_rated=true`, which
keeps the amounts that were invoiced.

### Re-rate a month
A correction or a move that changes an account's terms or time zone makes its statements *outdated*
in the months that it applies to. `POST /periods/:period/rerate` prices a month's calls again, in
the background. It's done when `GET /periods/:period` shows that the month is `open` again.

If a month stays `rerating`, look at its `failing`. That lists up to 100 accounts whose re-rating
has failed, and the server's log says why. The likely cause is a price that takes a total past the
limit of about 153 billion. Correct the plan that the account has in that month, or move it to
another from that month on. It's tried again within a minute, so there's no need to ask, and it
leaves the list once its statement is done. Until then the month can't close, and the statement may
have calls at both prices and a total near the limit.

### Close a month
`POST /periods/:period/close` closes a month, so that finance can download it. It then refuses late
calls until staff reopen it.

Re-rate the month first if it has outdated statements, or closing gets 409 `period_outdated`. To
keep the old prices on purpose, close it with `as_rated=true`. A closed month shows the `outdated`
that it closed with.

## What finance does

### Download a closed month
Open `sheet.csv` in a spreadsheet, and give `plain.csv` to a program, such as invoicing. The sheet
puts a `'` before some ids and names, as in `'acme-1`, or inside a name, and the plain one has each
exactly as it was given. **Don't open `plain.csv` in a spreadsheet,** which would turn 007 into 7,
and run a name that starts with `=` as a formula. `destinations.csv` says what each account spent on
each destination, and is plain too.

### Check an amount
A statement's `amount_due` is what to invoice, and
`GET /periods/:period/statements/:account_id/calls` lists the calls behind it.

Amounts are exact in *ticks*, of which a cent has 600,000, because a second's share of a price is
seldom a finite decimal. The calls' `charge_ticks` add up to the statement's `total_ticks`, and
that's rounded to give the amount due. `charge` and `total` are the same amounts to six places, for
reading, so their last digits may not add up.

## What the admin does

### Hand out tokens
Each user has the role `staff` or `finance`. This adds one, and returns their token:

    api /users/fay -X PUT --json '{"role": "finance"}'

### Deploy the service
Build it with `stet release`. Set DATABASE_URL, and set ADMIN_TOKEN to a secret, such as the output
of `openssl rand -hex 16`. If need be, also set HOST, PORT and HOSTS (the names that it answers to).
Several copies can share a database.

### Upgrade from an older build
A new build brings the database up to date before it serves, and finishes any re-rating that was
under way. That changes no amount.
- If the old build's months show no `failing`, stop all of its copies first, since they keep track
  of re-ratings in another way. It won't start again afterward. Allow time for the new build to
  index the stored calls.
- If it had no called numbers, its calls have no number, destination or fee, and its plans have no
  destinations.
- If its months show no `outdated`, its statements count as outdated, so each open month needs a
  re-rating, or `as_rated=true`, before it closes. A month that was already closed shows 0 until
  it's reopened. No other upgrade outdates anything.

## Routes
Every route but `GET /healthz` needs a bearer token. `finance` may read, `staff` may also write, and
only the admin may use `/users`. A list takes `limit` and `after`, and returns `items` and `next`.

| Route | What it does |
|-|-|
| `PUT`, `DELETE /users/:name`, `GET /users` | Gives a user a `role` and a new token, removes one, or lists them |
| `POST`, `GET /plans`, `GET /plans/:id` | Adds or shows plans. Prices are per minute. `rounding` is `half_up`, `half_even`, `up` or `down` |
| `PUT /plans/:id/terms` | Corrects a plan. The body is the whole of its `terms`, and needs `destinations` if it has any. `[]` removes them. A re-rating that's under way follows it |
| `POST`, `GET /accounts`, `GET /accounts/:id` | Adds or shows accounts. `time_zone` is UTC unless it's given |
| `PATCH /accounts/:id` | Corrects an account's `name`, its `time_zone` or both. One that's left out, or null, stays as it is |
| `PUT /accounts/:id/plan-changes/:period` | Moves an account to the body's `plan_id` from that period on |
| `GET /accounts/:id/plan-changes` | Lists those moves |
| `POST /calls` | Rates up to 1,000 `records`. Counts those `rated` and the `duplicates`, and lists those `refused` |
| `GET /calls/:id` | Shows a call's number, destination, pieces, prices, fee and charge |
| `GET /periods/:period` | Shows a month's sums, how many statements are `outdated`, which accounts are `failing`, and whether it's `open`, `rerating` or `closed` |
| `GET /periods/:period/statements` | Lists each account's total. Add `/:account_id` for one, with what it spent on each of its `destinations`, and then `/calls` for its calls |
| `POST /periods/:period/rerate` | Starts re-rating an open month. It's done when the month is `open` again |
| `POST /periods/:period/close`, `/reopen` | Closes a month, or opens it again. `/close?as_rated=true` keeps outdated charges |
| `GET /periods/:period/sheet.csv` | Downloads a closed month for people, with a row for each account that has calls |
| `GET /periods/:period/plain.csv` | Downloads the same rows for programs |
| `GET /periods/:period/destinations.csv` | Downloads a closed month for programs, with a row for each account and destination |

## Limits
- A `called_number` is 1 to 20 digits, with or without a `+` before them. Numbers are compared as
  they're written, so `0044` isn't `+44`, and a plan has to list both to match both.
- A plan has at most 500 destinations and 5,000 prefixes in all, and none twice. A prefix has a
  number's form, or is `+` alone. A fee is at most 1,000, with up to six places.
- `destinations.csv` is built in memory, and gets two minutes and 1 GiB. In a trial, 2.5 million
  rows took 13 s, and the 280 MB of a million rows with the longest ids took 0.6 GB to build.
- A statement's total is at most about 153 billion. A batch that would take it past that gets 409.
- A wrong record can't be put right, and a number can't be added to one. A start in the future is
  accepted, so a call dated 2072 in place of 2027 is billed in 2072, and the corrected record is a
  `conflict`.
- Correcting a time zone is for putting a mistake right. A zone has no date from which it applies,
  so it doesn't suit a customer who has moved: their earlier calls would get the new zone's clock
  too, if they were posted late or re-rated.
- An account's calls have no limit. They're re-rated 1,000 at a time, with other writes in between.
  In a trial, 8 million took 42 minutes, and no batch waited a second. A correction, a move or
  another request to re-rate sends a statement back to its first call.
- Closing a month by hand in SQL isn't supported.
- A write that's already waiting may still finish after its user is removed.

## What's proved, and what's tested
The numbers are those of the rules in NOTES.md. A proof can't see what a SQL statement does, so each
stops at the values that are read from Postgres or sent to it.

### Proved of every call
- Rating it always ends, and never panics.
- Billed seconds are the duration rounded up to the increment, or the minimum if that's more (1).
- Its pieces add up to its billed seconds. Each second costs the peak price if the account's clock
  was then in a window, through midnights and clock changes, and otherwise the off-peak price. The
  seconds that rounding adds cost what its last second did (2).
- Apart from its fee, its cost is between what its billed seconds would cost if they were all peak
  and if they were all off-peak.
- Its destination is the one with the longest prefix that its number starts with, in whatever order
  they're listed (10).
- It has that destination's prices, minimum and increment, or the plan's minimum or increment where
  the destination has none. It pays the connection fee once, unless it lasted no seconds.
- With no number or no match, it's rated by the plan's own terms alone, and pays no fee (12).
- Its period is the month of its start on the account's calendar when it's posted. Its plan is that
  of the account's latest move in or before that month, or its first plan if there's no such move.

These hold of the zone, plans and prefixes that rating is given. That it's given the right ones for
each call's account, month and number, and all of the prefixes that match, is only tested. So is the
order of a call's pieces. The time zones' offsets are taken on trust.

### Proved of a statement
These hold unless the code panics.
- Adding or re-rating a call keeps its count of calls, its billed seconds and its total equal to the
  sums over its calls (3). A call is only refused here if the total would be too large.
- The amount due is that total rounded by the statement's rule, and is less than a cent from it (5).
  Its rule is the one that the plan had at its first call, or at its last re-rating.
- A call that's re-rated costs what a new one would under the same terms (6).

### Proved of a batch
These hold of the accounts, rated ids and closed periods that were looked up.
- Each record gets one outcome, and is only turned away for the reason that's given.
- No id is rated twice, whether it was rated before or is repeated in the batch (4).
- A call goes to its own account and period, and never to a closed one (7).
- The records that are passed on to be saved are just those reported as rated. The receipt counts
  those and the duplicates, and lists every other record as refused.

The lookups, and saving the rows, are only tested.

### Proved of the server
- Apart from the library's own, only the functions that src/main lists write to the database.
- Posting, re-rating, closing, reopening, correcting a plan or an account and changing an account's
  plan all ask for one lock, so that they take turns. Each asks before it reads any calls,
  statements or periods, and lines up for it before its transaction begins. That the lock works, and
  that other requests are served meanwhile, are only tested.
- A month is only closed after a check has found no re-rating of it under way (7). Unless the
  request has `as_rated=true`, another has found no outdated statement (8). That those checks give
  the right answers is only tested.
- Correcting an account only saves a time zone that's known. For a new account, that's only tested.
- Every route but /healthz needs a token, and every route that writes, outside /users, is for staff
  alone. Who counts as staff is only tested, and so it isn't proved that finance can't write.
  Finding a token's role, and keeping /users to the admin, are only tested too.

### Checked at run time
Postgres checks these before each commit, whichever route or program wrote the rows.
- A statement's calls, billed seconds and total move by just as much as the sums over its stored
  calls, and so stay equal to them (3). Its amount due is its total rounded by its rule (5).
- An id is stored once. A call is never deleted, and its id, account, period, number, start and
  duration never change (4, 6, 14).
- No statement or call of a closed period is added, changed or deleted (7).

Postgres doesn't check for a re-rating or for outdated statements before a period closes, so close
one by the route and never by SQL.

### Only tested
- A re-rating misses no call, and ends at the newest terms whatever is posted or corrected while
  it's under way (6, 7). Repeats don't pile up its work.
- A month lists the right accounts as `failing`, and an account shows the right `current_plan_id`.
- A closed month keeps its names (7).
- The right statements are outdated, and re-rating any other would change nothing (8).
- The plain download reads back exactly (9), and a statement's destinations add up to it (11).
- Correcting an account changes no amount (13).
- The limits on batches, windows, numbers and destinations are kept.

The replies, the sheet, requests that race, crashes, lost replies, upgrades and how long anything
takes (15) are only tested too. These are the broadest tests:
- src/ledger.tests compares the server with a plain list of calls, on generated actions.
- test/full_month.py bills a month on two real servers, and checks its downloads in exact fractions.
- test/calls_read.py checks that writes and reports read only the calls that they're about, whatever
  Postgres has analyzed.
- The scripts in slow/ are run by hand. largest_plans.py checks that the largest plan doesn't double
  a month's time, and large_months.py times re-ratings and reports on millions of calls.

## The code
| To find | Look in src/ at |
|-|-|
| How a call is priced and added up, as plain functions | money, windows, rating, local_time, statement and batch |
| Which plan and destination a call has | tariffs, rates and destinations |
| How a plan is stored | saved_plans |
| How writes take turns | ledger |
| Posting, re-rating, closing, outdated statements and corrections | The ledger's parts, in ledger/ |
| Today's tables, and the rules that Postgres checks | database, whose steps are in migrations |
| The routes | plans, accounts, calls, periods, reports, sheet and users |
| What each account spent on each destination | spending |
| Who may call, and how the server starts | access and main |

Tests sit beside the code that they cover, and share the helpers in src/scene.tests.
src/upgrades.tests starts the server on older releases' data. The scripts in test/ and slow/ run the
built server, by way of test/served.py.
