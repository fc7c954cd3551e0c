# Notes

## Open questions about the spec
- **Where do the seconds that rounding up adds go?** They go in the call's last piece, so a call
  that ends just before a peak window pays no peak price. The other reading lays the billed seconds
  along the clock, past the end of the call.
- **Is a call of zero seconds billed?** The spec says "never less than the minimum", so it's billed
  the minimum. If a switch reports unanswered calls, leave them out of the batch.
- **Is the "minimum first charge" seconds or money?** Seconds, since the spec compares it with billed
  seconds. It needn't be a multiple of the increment: with 45 and 30, calls are billed 45, 60, 90….
- **How can a total be both the sum of its charges and rounded to the cent?** There are two figures.
  The `total` is the exact sum, and the `amount_due` is that total rounded once.
- **What is a billing period, and whose clock do the windows follow?** A calendar month, and the
  clock of the account's time zone. A call belongs wholly to the month in which it starts.
- **May a closed period change?** No. It refuses late calls and re-rating until staff reopen it.

## Rules that must always hold
1. A call's billed seconds are its duration rounded up to the increment, and never less than the
   minimum.
2. A call's pieces add up to its billed seconds, and each second of it is charged at the price of
   the window that it fell in.
3. An account's period total equals the sum of its rated calls' charges.
4. Nobody is charged twice: posting a record whose id is already rated leaves every total unchanged.
5. Money is rounded once, when a period's total becomes the amount due, and by less than a cent.
6. Re-rating prices every call of the period by its plan as it now stands, and loses or adds none.
7. Nothing in a period changes while it's closed, and it never closes half re-rated.
