# Notes

## Rules that must always hold
1. A call's billed seconds are its duration rounded up to the increment, and never less than the
   minimum.
2. A call's pieces add up to its billed seconds, and each second of it is charged at the price of
   the window that it fell in.
3. An account's period total equals the sum of its rated calls' charges, even partway through a
   re-rating or after a crash.
4. Nobody is charged twice: posting a record whose id is already rated leaves every total unchanged.
5. Money is rounded once, when a period's total becomes the amount due, and by less than a cent.
6. Re-rating prices every call of the period by its plan as it now stands, and loses or adds none.
   If the plan or the time zone changes partway, it still ends with every call at the newest.
7. Nothing in a period changes while it's closed, not even a name, and it never closes half re-rated.
8. Unless staff ask for `as_rated`, a month only closes when re-rating it would change no charge and
   no amount due, whatever requests arrive at the same time.
9. Reading the plain download as CSV gives back every id and name exactly, with the sheet's figures.
10. A call is priced by the longest prefix that matches its number, whatever order the plan lists
    them in.
11. A statement's destinations add up exactly to its calls, billed seconds and `total_ticks`.
12. A call with no destination costs exactly what it would under a plan that has none.
13. Correcting an account by itself changes no call's charge and no amount due.
14. A rated call never moves to another month.
15. A re-rating finishes whatever an account's size, in time roughly in proportion to its calls, and
    no other write waits more than 30 seconds for it.

## Other rules
These are the ones that neither SPEC.md nor README.md gives.

### Records and batches
- An id has 1 to 128 letters, digits or `-_.:@+`, and doesn't start with a dot.
- A record's id is unique across all accounts and periods, for ever. Its number is one of its
  details, so another, or one added or dropped, is a `conflict`.
- A call lasts at most seven days, and starts in 1970 to 8999. Its start needs an offset, and is the
  same detail whichever offset it's written with. Its fraction of a second is ignored in rating.
- A malformed record fails its whole batch with 400. Otherwise a batch's good records are all saved
  together, and one that was refused can be posted again.

### Plans and prices
- There's one currency. A price has up to six places and is at most 1,000 a minute.
- A minimum or an increment is at most a day. The minimum needn't be a multiple of the increment:
  with 45 and 30, calls are billed 45, 60, 90…. A call of zero seconds is billed the minimum. The
  seconds that are added go in the call's last piece.
- A plan has at most 12 windows, which may overlap, and with none it has only its off-peak price. A
  window includes its start and not its end, and applies every day. One that starts and ends at the
  same time is refused.
- A null `destinations`, or a destination's null minimum or increment, is the same as leaving it
  out. A null `connection_fee` gets 400, as a null price does.

### Corrections and moves
- A correction or a move affects new calls at once. A rated call's charge, destination and fee, and
  a statement's rounding rule, change only when their period is re-rated. Closing doesn't re-rate.
- A correction of an account that has a bad value gets 400, even if the account is unknown.
- Any difference in an account's terms or time zone outdates the statements that it applies to, even
  if it changes no charge. Each stays outdated until all of its calls are re-rated, even if the
  change is undone or calls are added.
  - These are differences: windows, destinations or prefixes in another order; a destination's
    minimum or increment that's given in place of left out, even if it equals the plan's; and
    another name for the same zone.
  - These aren't: equal terms, even in another plan; a fee of 0 in place of none; the zone that the
    account already has; a new name; and a release's new time zone rules. If a release changes a
    zone's offsets in a month that has calls, re-rate that month.
  - A change from before a statement's first call doesn't count, and one that's made while its month
    is closed counts once that's reopened.

### Re-rating and closing
- A statement's calls are re-rated in order of their starts, and meanwhile it has calls at both
  terms, and the new rounding rule. It keeps the calls that were already done if its re-rating fails
  or the server restarts, and goes on from there.
- A re-rating fails if it would take a total past the limit, even if only partway through the
  statement. Any failure puts the account in `failing`, where it stays even while a later try is
  getting on well, and it's tried until it succeeds. A try that a crash cuts short isn't a failure.
- Any month can be closed, even one that hasn't ended. One that's being re-rated gets 409
  `period_rerating`, even with `as_rated=true`, and whether or not it has outdated statements.
  `as_rated=false` is the same as leaving it out, and any other value gets 400.
- A closed month can't be re-rated until it's reopened, and closing it again gets 200.
- Batches, corrections, moves and changes to a period take turns with each other, and with each
  1,000 calls of a re-rating. One that has had no turn in two minutes gets 503, and can be sent
  again. Other requests don't wait for them.

### Reports
- A statement's destinations are in the order of their ids' bytes, so `Z` comes before `a`.
- In the sheet, an id has a `'` before it if it has a digit, unless it's a plain number such as 12.
  So has an id or a name that a spreadsheet would run, or alter as a number. A name such as "May 5"
  hasn't, and may be shown as a date. A `'` may go inside a name, as in `a,'=1+1`, where a formula
  follows a comma, a semicolon, a tab or a line break.
- The plain download has the sheet's header and order. It's UTF-8 with no byte order mark. A cell is
  only quoted where CSV needs that, or if it starts with U+FEFF.
