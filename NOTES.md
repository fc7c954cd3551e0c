# Notes

## Open questions about the spec
- **Where do the seconds that rounding up adds go?** They go in the call's last piece, so a call
  that ends just before a peak window pays no peak price. The other reading lays the billed seconds
  along the clock, past the end of the call.
- **Is a call of zero seconds billed?** The spec says "never less than the minimum", so it's billed
  the minimum. If a switch reports unanswered calls, leave them out of the batch.
- **Is the "minimum first charge" seconds or money?** Seconds, since the spec compares it with billed
  seconds. It needn't be a multiple of the increment: with 45 and 30, calls are billed 45, 60, 90….
- **How can a total be both the sum of its charges and rounded to the cent?** There are two figures.
  The `total` is the exact sum, and the `amount_due` is that total rounded once.
- **What is a billing period, and whose clock do the windows follow?** A calendar month, and the
  clock of the account's time zone. A call belongs wholly to the month in which it starts.
- **May a closed period change?** No. It refuses late calls and re-rating until staff reopen it.
- **What if a plan is corrected, or an account is moved to another, during a re-rating?** The change
  is accepted, and the re-rating does the accounts concerned again, so it ends with every call at
  the newest terms. The other choices were to refuse the change, or to finish at the older terms.
- **May a month close if its plan was corrected and nobody re-rated it?** It may, with no warning, so
  its sheet can mix old and new prices. Closing could refuse until the month is re-rated.
- **How is a wrong record put right?** It can't be. A call dated 2072 in place of 2027 is billed in
  2072, and the corrected record is a `conflict`. Starts in the future could be refused, or staff
  could be given a way to void a call. An account's wrong time zone can't be mended either.
- **Is the sheet for people or for a program?** For people, so an id such as acme-1 is written
  `'acme-1`, which keeps MAR12 from becoming a date. A program has to drop the `'`, or be given a
  plain download of its own.
- **How many calls can one account make in a month?** No limit is set. But re-rating about 450,000
  holds up every account's batches for their whole two minutes. More would need a finer lock.

## Rules that must always hold
1. A call's billed seconds are its duration rounded up to the increment, and never less than the
   minimum.
2. A call's pieces add up to its billed seconds, and each second of it is charged at the price of
   the window that it fell in.
3. An account's period total equals the sum of its rated calls' charges.
4. Nobody is charged twice: posting a record whose id is already rated leaves every total unchanged.
5. Money is rounded once, when a period's total becomes the amount due, and by less than a cent.
6. Re-rating prices every call of the period by its plan as it now stands, and loses or adds none.
   If the plan changes partway, it still ends with every call at the newest terms.
7. Nothing in a period changes while it's closed, and it never closes half re-rated.

## Other rules
- A window includes its start and not its end, and applies every day. Windows may overlap. One that
  starts and ends at the same time is refused, and a plan with none has only its off-peak price.
- Windows follow the wall clock through a change of daylight saving time. An account's time zone
  can't be changed.
- A start needs an offset, and may be in the future. Its fraction of a second is ignored in rating.
- A record's id is unique across all accounts and periods, for ever. A rated call can't be edited or
  deleted.
- A malformed record fails its whole batch with 400. Otherwise a batch's good records are all saved
  together, and one that was refused can be posted again.
- Correcting a plan, or changing an account's, affects new calls at once. Rated calls, and a
  statement's rounding rule, change only when their period is re-rated. Closing doesn't re-rate.
- A plan has no history, so re-rating an old period uses its terms of today. To change prices from a
  given month on, add a new plan and move the accounts to it.
- Any month can be closed, even one that hasn't ended, unless it's being re-rated (409).
- Re-rating goes a statement at a time. A statement that fails is tried until it succeeds, and its
  period can't close until then. Asking again repeats only the statements that were done or in hand.
- Batches, corrections, changes of plan and changes to a period wait for the statement in hand. After
  two minutes they get 503, and can be sent again. Other requests don't wait for them.
- A write that's already waiting when its user is removed still goes through.
- There's one currency. A price has up to six places and is at most 1,000 a minute. A call lasts at
  most seven days and starts in 1970 to 8999. A minimum or an increment is at most a day, and a plan
  has at most 12 windows. A batch that would take a total past about 153 billion gets 409.
- An id has 1 to 128 letters, digits or `-_.:@+`, and doesn't start with a dot.
- In the sheet, an id has a `'` before it if it has a digit, unless it's a plain number such as 12.
  So has an id or a name that a spreadsheet would run, or alter as a number. A name such as "May 5"
  hasn't, and may be shown as a date.
