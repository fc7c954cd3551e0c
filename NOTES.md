# Notes

## Open questions about the spec
- **Should a statement whose re-rating fails go back to its old charges?** It doesn't: the calls that
  were done keep the new terms, so its total may be near the limit until staff mend the prices.
- **Do the same windows in another order make different terms?** Yes, since "any difference in the
  terms counts", and so do destinations or prefixes in another order. It asks for a re-rating that
  changes nothing. The other reading ignores the order.
- **Should a new release's time zone rules outdate a statement?** They don't, since they aren't
  terms. If a release changes a zone's offsets in a month that has calls, re-rate that month.

## Rules that must always hold
1. A call's billed seconds are its duration rounded up to the increment, and never less than the
   minimum.
2. A call's pieces add up to its billed seconds, and each second of it is charged at the price of
   the window that it fell in.
3. An account's period total equals the sum of its rated calls' charges, even partway through a
   re-rating or after a crash.
4. Nobody is charged twice: posting a record whose id is already rated leaves every total unchanged.
5. Money is rounded once, when a period's total becomes the amount due, and by less than a cent.
6. Re-rating prices every call of the period by its plan as it now stands, and loses or adds none.
   If the plan or the time zone changes partway, it still ends with every call at the newest.
7. Nothing in a period changes while it's closed, not even a name, and it never closes half re-rated.
8. Unless staff ask for `as_rated`, a month only closes when re-rating it would change no charge and
   no amount due, whatever requests arrive at the same time.
9. Reading the plain download as CSV gives back every id and name exactly, with the sheet's figures.
10. A call is priced by the longest prefix that matches its number, whatever order the plan lists
    them in.
11. A statement's destinations add up exactly to its calls, billed seconds and `total_ticks`.
12. A call with no destination costs exactly what it would under a plan that has none.
13. Correcting an account by itself changes no call's charge and no amount due.
14. A rated call never moves to another month.
15. A re-rating finishes whatever an account's size, in time roughly in proportion to its calls, and
    no other write waits more than 30 seconds for it.

## Other rules
- The seconds that rounding up adds go in the call's last piece, so a call that ends just before a
  peak window pays no peak price.
- The minimum is in seconds, and needn't be a multiple of the increment: with 45 and 30, calls are
  billed 45, 60, 90…. A call of zero seconds is billed the minimum.
- A statement's `total` is the exact sum, and its `amount_due` is that total rounded once.
- A period is a calendar month, on the clock of the account's time zone, which the windows follow
  too. A call belongs wholly to the month in which it starts, by the zone of when it's posted.
- A closed period refuses late calls and re-rating until staff reopen it.
- A window includes its start and not its end, and applies every day. Windows may overlap. One that
  starts and ends at the same time is refused, and a plan with none has only its off-peak price.
- Windows follow the wall clock through a change of daylight saving time.
- Correcting an account's time zone outdates all of its statements, even if it changes no charge, or
  the new zone is another name for the old. Its name, or the zone that it already has, outdates none.
- A corrected time zone can change an account's `current_plan_id`, if the month differs on its clock.
- A correction of an account that has a bad value gets 400, even if the account is unknown.
- A start needs an offset, and may be in the future. Its fraction of a second is ignored in rating.
- A record's id is unique across all accounts and periods, for ever. A rated call can't be edited or
  deleted. Its number is one of its details, so another, or one added or dropped, is a `conflict`.
- A malformed record fails its whole batch with 400. Otherwise a batch's good records are all saved
  together, and one that was refused can be posted again.
- A call with a destination takes its prices, minimum and increment, and is split at the plan's
  windows. A minimum or an increment that the destination leaves out is the plan's own.
- A connection fee is paid once, unrounded. A call of zero seconds pays none, even if it's billed a
  minimum. A call's `destination` and `connection_fee` change only when it's re-rated.
- Destinations are part of a plan's terms. A fee of 0 is the same as none. A minimum or an increment
  that's given isn't the same as one that's left out, even if it equals the plan's.
- A null `destinations`, or a destination's null minimum or increment, is the same as leaving it
  out. A null `connection_fee` gets 400, as a null price does.
- A statement's destinations are in the order of their ids' bytes, so `Z` comes before `a`.
- Calls from before numbers were kept have no number, destination or fee, and plans from then have
  no destinations. That outdates nothing.
- Correcting a plan, or changing an account's, affects new calls at once. Rated calls, and a
  statement's rounding rule, change only when their period is re-rated. Closing doesn't re-rate.
- A plan has no history, so re-rating an old period uses its terms of today. To change prices from a
  given month on, add a new plan and move the accounts to it.
- A statement is *outdated* once its account's terms for that month change in any way, by a
  correction or a move. One that leaves them equal, or comes before its first call, doesn't count.
  It stays outdated until it's re-rated, even if the terms are changed back or calls are added.
- Any month can be closed, even one that hasn't ended, unless it's being re-rated (409
  `period_rerating`) or else has outdated statements (409 `period_outdated`). `as_rated=true` lifts
  only the second. `as_rated=false` is the same as leaving it out, and any other value gets 400.
- A closed month shows the `outdated` that it closed with, and closing it again is 200. Once it's
  reopened, changes that were made while it was closed count too.
- Statements from before `outdated` was kept count as outdated. A month that was closed by then
  shows 0 until it's reopened.
- Re-rating saves up to 1,000 of a statement's calls at a time, in order of their starts, and goes on
  from there after a restart. Meanwhile the statement has calls at both terms, and the new rounding
  rule. It awaits re-rating, and stays outdated if it was, until all of them are done.
- A statement that fails is tried until it succeeds, at least once a minute, and its period can't
  close until then. Any failure puts its account in `failing` until the statement is done, even while
  a later try is getting on well. A try that a crash cuts short isn't a failure.
- Asking for a re-rating again repeats the statements that were done, and sends one that's partway
  back to its first call. So does a correction or a move, for the accounts concerned.
- Batches, corrections, changes of plan and changes to a period take turns with each other, and with
  each 1,000 calls of a re-rating. One that has had no turn in two minutes gets 503, and can be sent
  again. Other requests don't wait for them.
- A write that's already waiting when its user is removed still goes through.
- There's one currency. A price has up to six places and is at most 1,000 a minute. A call lasts at
  most seven days and starts in 1970 to 8999. A minimum or an increment is at most a day, and a plan
  has at most 12 windows. A batch that would take a total past about 153 billion gets 409, and a
  re-rating fails if it would, even if only partway through the statement.
- An id has 1 to 128 letters, digits or `-_.:@+`, and doesn't start with a dot.
- In the sheet, an id has a `'` before it if it has a digit, unless it's a plain number such as 12.
  So has an id or a name that a spreadsheet would run, or alter as a number. A name such as "May 5"
  hasn't, and may be shown as a date. The sheet may also put a `'` inside a name, as in `a,'=1+1`,
  where a formula follows a comma, a semicolon, a tab or a line break.
- The plain download has the sheet's header, rows, order and figures, and marks nothing. It's UTF-8
  with no byte order mark. A cell is only quoted where CSV needs that, or if it starts with U+FEFF.
