# Reviews

## 2027-01-07, at dff7d09
Two bugs, both with one very large account. No wrong amount, lost call or panic was found. The bug
in the review below is still open, since no code has changed.

Times are for the output of `stet build` or `stet run`, on four cores and Postgres 15 with its
default settings.

### Bug 1: re-rating a very large account never ends, and stops everyone's batches while it tries
**Input.**
1. Add the plan `p`, at 0.12 peak (08:00 to 18:00) and 0.06 off-peak, and put the accounts `big` and
   `other` on it.
2. Give `big` 8,000,001 two-minute peak calls in 2026-12, with UUIDs for ids. That's three calls a
   second, as a wholesale customer might make. To save time all but one were inserted by SQL, with
   the database's rules on, and then `vacuum analyze` was run.
3. Correct the peak price to 0.20, and `POST /periods/2026-12/rerate`.
4. Keep posting a batch of one call for `other`, in 2027-01.

**Right answer.** December ends up `open`, with 3,200,000.40 due. README.md says that an account's
calls have no limit, and rule 6 that a re-rating prices every call. README.md warns that batches get
503 meanwhile, but not that the re-rating may never end.

**What it did.** After exactly 30 minutes it threw its work away, and started again. The second try,
on an otherwise idle machine, ended the same way. After that hour:
- December was still `rerating`, with the old 1,920,000.24 due. No route showed a failure, though
  the log did.
- 28 of `other`'s batches had got 503, each after two minutes. They only went through in the few
  seconds between tries.
- `close?as_rated=true`, sent between tries, got 409 `period_rerating`. No route cancels a re-rating.

Putting the old price back, between tries, let the third try finish in 23 minutes. So the month can
be freed, but not at the corrected price. 700,000 calls were re-rated in 166 s, and the size at which
this starts wasn't looked for.

### Bug 2: listing a large statement's calls takes minutes or hours
**Input.** Follow `next` through `GET /periods/2026-12/statements/big/calls?limit=500`.

**Right answer.** A page takes about as long as one of a small statement does, so 700,000 calls take
about 11 s. This is the only route that lists an account's calls, as for a disputed bill.

**What it did.** A page of 500 gets slower as the statement grows.

| The statement's calls | One page | All pages |
|-|-|-|
| 1,000 | 0.008 s | |
| 700,000, all posted through the API | 0.08 to 0.10 s | 84 s |
| 8,000,001, during bug 1's re-rating | 1.2 to 2.0 s | Hours, going by the first 8 of 16,001 |

### For the owner to decide
- **The sheet can put a `'` inside a name.** `a,=1+1` comes out as `a,'=1+1`, and so after a
  semicolon, a tab or a line break. It guards against formulas, but README.md and NOTES.md only
  speak of one before a name. `plain.csv` is exact.

### What else was tried, and held
- Upgrades from 66d9643 and 4094265, each killed partway through a re-rating. No amount changed, the
  re-rating finished, old records were still duplicates, and the old build wouldn't start again.
- A `pg_dump` taken during a re-rating, and restored. It finished with the same amount due.
- 96 cuts of the server's database connections, among batches, corrections, closes and downloads.
  Each batch was saved whole or not at all, as its reply said, and no download mixed two states.
- 300 full batches waiting behind a re-rating. Reads, new accounts and plans, and removing a user
  were each answered at once.
- Every Unicode character in a name. `plain.csv` gave each back exactly, and NUL gets 400.
- Week-long calls in 598 zones, over 2025's spring and autumn clock changes, against Python's pieces.
- The months 1969-12 and 9000-01, a leap second, starts with nanoseconds posted twice, and ids such
  as `+44`, `NULL` and `a..b` in paths, cursors and re-ratings.
- Three months of 40,000 statements re-rated at once. A small month behind them took 2 s.
- Posting, re-rating and the sheet in a month that Postgres hadn't analyzed, after 2.4 million
  calls. None stalled as `destinations.csv` does.

## 2027-01-07, at 03b7796
One bug, and it's about time. No wrong amount, lost call or panic was found.

### Bug: a newly closed month's `destinations.csv` can take minutes, or not download at all
**Input.** The release build, on Postgres 15 with its default autovacuum.
1. Add 50,000 accounts on one plan, and twelve months of history in which each has ten calls a month
   (6 million calls). To save time these were inserted by SQL, with the database's rules on.
2. Run `analyze`, as if autovacuum had last done so before the new month began.
3. Post a thirteenth month of the same size to `POST /calls`, and close it.
4. Two minutes later, ask for its `destinations.csv`.

**Right answer.** 200 with 50,000 rows, in about a second. README.md says that 2.5 million rows took
13 s, and this month's `plain.csv` took 0.2 s.

**What it did.** 504 after 120 s, and the same when it was asked again. After `analyze rated_call` by
hand, the same request got 200 in 0.9 s. Nothing tells a user to do that. A single statement, at
`/statements/:account_id`, took 0.38 s before and under 0.01 s after.

It's seen when Postgres hasn't analyzed the calls since the month's first was posted. By default it
waits for a tenth of them to change, so with a year of history that's an ordinary month's end.

It also happens with no SQL at all, on a database that has 1.2 to 1.4 million earlier calls:

| The new month | Its download | For comparison |
|-|-|-|
| 80,000 calls of 2,000 accounts | 1.0 s | 0.1 s for the next month, of the same size |
| 120,000 calls of 120,000 accounts | 48 to 50 s, three times running | 1 s for the request before those |

### For the owner to decide
Each was tried, and none breaks the spec or the notes.
- **Putting a name right in a closed month can change what was invoiced.** README.md says to reopen
  the month and close it again. If its plan was corrected meanwhile, closing gets 409, which first
  suggests a re-rating. That took a bill from 0.24 to 0.60. `as_rated=true` keeps the amount.
- **A wrong record is billed for good.** A call dated 2072 in place of 2027 is accepted, and the
  corrected record is a `conflict`. No route removes or credits a call.
- **A number in another form gets the plan's own price, with no warning.** With `+44` at 1.00 a
  minute, two minutes to `00442071234567` cost 0.24.
- **`GET /accounts/:id` shows the account's first plan for ever,** even a year after it moved to
  another. README.md doesn't say so, and staff could correct the wrong plan.
- **After a zone is corrected, a call can fall in a closed month.** With December closed, a call at
  02:00Z on January 1 was rated, and after a correction to New York its twin got `period_closed`.
- **Re-rating one large account stops every ledger write.** 700,000 calls took 4.5 minutes, and a
  correction of another account's name got 503 after two.
- **Re-rating many small accounts is slow,** at about 175 statements a second. 200,000 with one call
  each were posted in 94 s and re-rated in 19 minutes. The month can't close meanwhile.
- **A re-rating that can't succeed shows no error.** When new prices would take a total past the
  limit, the month just stays `rerating`, and can't close even `as_rated`. Lowering them freed it.
- **A removed user's waiting write still goes through.** One renamed an account after its removal.
- **`plain.csv` hands out names such as `=1+1` unmarked,** so it isn't safe in a spreadsheet.

### What else was tried, and held
- 1,800 random actions against a separate model in Python that prices every second: 14 zones at their
  clock changes and month ends, from 1971 to 8998, with destinations, corrections, moves, re-rating,
  closing and reopening. Charges, `outdated`, paging and the plain downloads all agreed.
- Eight callers on two copies of the server for 40 rounds, with eight kills. No accepted call was
  lost, and each month ended at the newest terms. A copy that froze partway through a statement held
  up the other for 3 s.
- Odd prices, times, zones, names, ids, periods and cursors; unknown and repeated fields; repeated
  records; and strangers, finance, staff and a removed user on the routes that write.
- The largest plan with a batch of 1,000 week-long calls, and a batch for 1,000 accounts that each
  have 120 moves. Each took under 2 s.
