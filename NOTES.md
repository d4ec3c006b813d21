# Notes

## Rules that must always hold
1. My payment and the named reductions add up to the loss I claimed, to the cent.
2. No ceiling is exceeded, however many claims share it.
3. I bear an incident's deductible only once, however many claims I file for it, even if they run
   past the year's end.
4. No term adds money or takes more than is left, so I'm never paid more than I lost, or less than
   nothing.
5. A later claim never changes what an earlier one pays.
6. After a revision I'm shown every payment that changed, with reasons that add up to the change, and
   every figure is under the claim that it belongs to.
7. What I entered isn't lost or overwritten without my being told, and every entry that I record is
   saved as an entry of its own, or I'm told that it isn't. The limit is that a file doesn't say which
   window saved it. So if a window's save fails, and during that very save another window saves just
   the same year, the first takes it for its own.
8. Coinsurance removes its percentage of the total that I'm shown, rounded down to a cent.
9. No payout takes what I've been paid out past what's payable, on its claim or for the year. An
   incident's cheque never takes it past what's payable on that incident either.
10. What's paid out and the balance add up to the payment to the cent, for each claim and the year.
11. Revising a claim or a term never alters or loses an entry, and an entry never changes a payment.
12. A cheque's payouts are recorded all together or not at all, and add up to the total that its form
    showed, to the cent.
13. Writing a name in capitals, with or without its Latin or Greek accents, never changes a payment.
    The limit is that the iota under a letter in old Greek spelling stays an iota, so ᾳ is αι and not
    α. "Θρᾴκη" matches "ΘΡΑΙΚΗ", but not "ΘΡΑΚΗ".

## Other rules
- A file holds one policy for one year. A date of loss before its first day is refused, and so is a
  new first day that would come after a claim.
- A late claim can be any time after the year's end. The claim in the year that it depends on needn't
  have any items.
- An apostrophe in a name is ', ‘, ’ or ʼ. A dash is any that Unicode calls one, including a minus
  sign. A full stop is . and a comma is , so … and 。 count as spelling. The form says what a typed
  name matches.
- The earlier claim is the one with the earlier date of loss, and on one day the one entered first.
- A new term goes last, so a new exclusion usually has to be moved up.
- A term's category that's typed as "all" is saved as blank. One that's already in a file stays there
  until the term is revised. An item's category can be "all", but no term can single that out.
- If an incident's first claim is smaller than its deductible, its next claims bear the rest.
- Amounts have no currency. Commas have to mark thousands, so 12,50 is refused. No amount, nor a
  year's losses together, can pass 999,999,999,999.99.
- A claim's number is never given out again, even after a deletion or an undo.
- Editing or deleting a claim or an item opens the breakdown if another claim's payment changes.
  Otherwise a line says how many payments changed, and the breakdown is on screen 4. It also lists a
  claim whose loss or reductions changed while its payment didn't.
- The reason for a change in wear, or in a term per item, names the items that differ. If a claim's
  new date or incident changes what it shares, the reason says so.
- An entry's form starts with today's date in the local time zone, or in UTC if that's unknown. Any
  date from the date of loss on is accepted, even a future one. A claim's last entry, or last payout,
  is the last one made, whatever its date.
- A set-off's form offers just the claims that are owed, and starts at the earliest. Choosing another
  changes the amount too, unless I've changed that myself.
- A cheque's form spells the incident as the selected claim does. If its date is too early, the claim
  that's named is the latest of those to be paid.
- `i` gives only the first reason that applies: no claim of the incident is owed, one is overpaid, or
  the year is owed less than the cheque.
- A recovery that's its claim's last entry can be deleted whatever came after it on other claims,
  since a cheque can bounce. That can leave the year overpaid.
- If overpaid claims limit a payout or stop a cheque, the first 20 are named, and the rest are counted.
- What has changed since a payout also says if a term is new or was deleted, or what it used to say.
  A claim that has been deleted, is no longer earlier or no longer shares the term counts as using
  none of it.
- A file isn't a valid year if a claim's paid out is below 0.00, or past the largest amount, after any
  of its entries. Nor is one with a set-off from a claim to itself, or a payout whose record of the
  claim's figures is missing or can't be right.
- Deleting doesn't ask first, since it can be undone. Undo and the breakdown go back only as far as
  when the program was started.
- A key with Alt is never taken for Esc and a shortcut. A terminal sends them alike, so a key that
  comes within 50 ms of Esc counts as that key with Alt.
- A new file is first written at the first revision. A file that isn't a valid year is left alone,
  and the program exits with 1.
- If a save fails, or something else has changed the file, even to just what this window would save,
  the screen says so and the save is tried every five seconds. If it still fails at the end, the year
  is printed and the exit code is 1, unless a signal ended the program.
- A save that seemed to fail counts as the window's own if the file changed during it, and has what it
  wrote. If the disk can't even say whether the file changed, such a save counts as someone else's.
- If a bug stops a key from being handled, what that key did is undone, isn't saved, and the last row
  says so. A save that a bug stops is like any other that fails.
