# Call record rating service

An HTTP service, written in Stet, that prices call detail records and keeps its data in Postgres 14
or later. Staff define plans and post batches of calls. Each call is split at its plan's peak
windows and added to its account's *statement* for the month. Staff can re-rate a month and close
it, and finance then downloads it as a sheet. NOTES.md has the decisions that the spec left open.

## Running it

    export ADMIN_TOKEN=$(openssl rand -hex 16)
    stet run    # builds it, and serves http://127.0.0.1:8080 on a development database

To deploy it, build it with `stet release`, and set ADMIN_TOKEN and DATABASE_URL, and if need be
HOST, PORT and HOSTS (the names that it answers to). Several copies can share a database.

In another shell with the same ADMIN_TOKEN, bill a month:

    api() { path=$1; shift; curl -s "127.0.0.1:8080$path" -H "Authorization: Bearer $ADMIN_TOKEN" "$@"; echo; }

    api /plans --json '{"id": "night", "terms": {
      "peak_price": 0.12, "off_peak_price": 0.06, "peak_windows": [{"from": "22:00", "until": "06:00"}],
      "minimum_seconds": 60, "increment_seconds": 30, "rounding": "half_up"}}'
    api /accounts --json '{"id": "acme", "name": "Acme", "plan_id": "night", "time_zone": "Europe/Berlin"}'
    api /calls --json '{"records": [
      {"id": "c1", "account_id": "acme", "started_at": "2026-12-10T21:59:20+01:00", "duration_seconds": 70}]}'
    api /calls/c1    # 90 seconds are billed, 40 off-peak and 50 peak, for 0.14
    api /periods/2026-12/close -X POST
    api /periods/2026-12/sheet.csv
    api /users/fay -X PUT --json '{"role": "finance"}'    # a token for someone in finance

## Routes
Every route but `GET /healthz` needs a bearer token. `finance` may read, `staff` may also write, and
only the admin may use `/users`. A list takes `limit` and `after`, and returns `items` and `next`.

| Route | What it does |
|-|-|
| `PUT`, `DELETE /users/:name`, `GET /users` | Gives a user a `role` and a new token, removes one, or lists them |
| `POST`, `GET /plans`, `GET /plans/:id` | Adds or shows plans. Prices are per minute. `rounding` is `half_up`, `half_even`, `up` or `down` |
| `PUT /plans/:id/terms` | Corrects a plan. The body is the whole of its `terms` |
| `POST`, `GET /accounts`, `GET /accounts/:id` | Adds or shows accounts. `time_zone` is UTC unless it's given |
| `PUT /accounts/:id/plan-changes/:period` | Moves an account to the body's `plan_id` from that period on |
| `GET /accounts/:id/plan-changes` | Lists those moves |
| `POST /calls` | Rates up to 1,000 `records`. Counts those `rated` and the `duplicates`, and lists those `refused` |
| `GET /calls/:id` | Shows a call's pieces, prices and charge |
| `GET /periods/:period` | Shows a month's sums, and whether it's `open`, `rerating` or `closed` |
| `GET /periods/:period/statements` | Lists each account's total. Add `/:account_id` for one, and then `/calls` for its calls |
| `POST /periods/:period/rerate` | Starts re-rating an open month. It's done when the month is `open` again |
| `POST /periods/:period/close`, `/reopen` | Closes a month, or opens it again |
| `GET /periods/:period/sheet.csv` | Downloads a closed month, with a row for each account that has calls |

**Read each batch's `refused`,** since the reply is 200 even if it has some. A record's `reason` is
`unknown_account`, `period_closed`, or `conflict` if its id was already rated with other details.

**Amounts are exact in ticks,** of which a cent has 600,000, because a second's share of a price is
seldom a finite decimal. `charge_ticks` add up to `total_ticks`. `charge` and `total` are those to
six places, for reading, so their last digits may not add up. `amount_due` is what to invoice.

## What's proved, and what's tested
Proved, for every input on which the code returns:
- Billed seconds are the duration rounded up to the increment, or the minimum if that's more.
- A call's pieces add up to its billed seconds. Given where its seconds fell on the clock, it's
  charged the peak price for those in a window, even across midnight, and the off-peak price for the
  rest. The seconds that rounding adds are all at one of those prices. That it's the price of the
  call's last second is only tested, as is finding the local time.
- No call costs more than it would all at the dearer price, or less than all at the cheaper.
- Adding or re-rating a call keeps its statement's total equal to the sum of its calls' charges.
- The amount due is that total rounded by the statement's rule, and is less than a cent from it.
- A call that's re-rated costs what a new one would under the same terms.
- A record is turned away if its id was found among the rated ones, and is never put in a period
  that was found to be closed. Looking those up is only tested.

Checked at run time: before each commit, Postgres compares every changed total with the sum of its
stored calls, whichever program wrote them. A unique key keeps an id from being stored twice.

Only tested: time zones and clock changes (against a model that looks at every second), the order
of pieces, choosing a call's period and plan, that a batch drops no record and a re-rating misses no
call, closing, roles, the replies and the sheet, requests that race, and crashes and lost replies.
test/full_month.py bills a month on two real servers, and checks the sheet in exact fractions.

## The code
The rules are plain functions in src/money, windows, rating, local_time and statement. src/ledger
saves their results, and src/database has the tables. Most of the other modules are routes.
