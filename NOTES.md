# Notes

## Rules that must always hold
1. My payment and the named reductions add up to the loss I claimed, to the cent.
2. No ceiling is exceeded, however many claims share it.
3. I bear an incident's deductible only once, however many claims I file for it, even if they run
   past the year's end.
4. No term adds money or takes more than is left, so I'm never paid more than I lost, or less than
   nothing.
5. A later claim never changes what an earlier one pays.
6. After a revision I'm shown every payment that changed, with reasons that add up to the change, and
   every figure is under the claim that it belongs to.
7. What I entered isn't lost or overwritten without my being told, and every entry that I record is
   saved as an entry of its own, or I'm told that it isn't. The limit is that a file doesn't say which
   window saved it. So if a window's save fails, and during that very save another window saves just
   the same year, the first takes it for its own.
8. Coinsurance removes its percentage of the total that I'm shown, rounded down to a cent.
9. No payout takes what I've been paid out past what's payable, on its claim or for the year. An
   incident's cheque never takes it past what's payable on that incident either.
10. What's paid out and the balance add up to the payment to the cent, for each claim and the year.
11. Revising a claim or a term never alters or loses an entry, and an entry never changes a payment.
12. A cheque's payouts are recorded all together or not at all, and add up to the total that its form
    showed, to the cent.
13. Writing a name in capitals, with or without its Latin or Greek accents, never changes a payment.
    The limit is that the iota under a letter in old Greek spelling stays an iota, so ᾳ is αι and not
    α. "Θρᾴκη" matches "ΘΡΑΙΚΗ", but not "ΘΡΑΚΗ".

## Other rules

### The year and its claims
- A file holds one policy for one year. A year is valid just when all of these hold, and a revision
  that would break one is refused:
  - No claim is before its first day, and every incident has a claim within the year.
  - Each claim and term has a number of its own, from 1 to the last that was given out.
  - Its losses together don't pass the largest amount, which is 999,999,999,999.99.
  - Each entry is for claims that exist, and no set-off is from a claim to itself.
  - No claim's paid out is below 0.00, or past the largest amount, after any of its entries.
  - Each payout, and no other entry, has a record of its claim's figures. That names each term once,
    and its reductions come to no more than its loss.
- A late claim can be any time after the year's end. The claim in the year that it depends on needn't
  have any items.
- The earlier claim is the one with the earlier date of loss, and on one day the one entered first.
- A claim's number is never given out again, even after a deletion or an undo.
- Amounts have no currency, and none can pass the largest. Commas have to mark thousands, so 12,50 is
  refused.

### Names
- Names are shown and saved as they were typed. The form says what a typed name matches.
- An apostrophe in a name is ', ‘, ’ or ʼ. A dash is any that Unicode calls one, including a minus
  sign. A full stop is . and a comma is , so … and 。 count as spelling. A name that has nothing but
  these marks is matched by them.
- An accent is any mark that Unicode can separate from a Latin or Greek letter, as in é, ö, ç and ύ, so
  ø isn't an o. Marks in other scripts count, so "Май" isn't "Маи". So does a digit's width, so "19"
  isn't "１９".
- The letters i, ı, İ and I are one, whatever the language, so "Kadıköy seli" is "KADIKÖY SELİ".

### Terms
- A new term goes last, so a new exclusion usually has to be moved up.
- A term's category of "all", in any spelling that matches, reads just as a blank one does. If it's
  typed, it's saved as blank. A file keeps its own until the term is revised, and for good in a
  payout's figures. An item's category can be "all", but no term can single that out.
- If an incident's first claim is smaller than its deductible, its next claims bear the rest.
- If later terms took some of what earlier claims used of a ceiling, a later claim's step says how
  much of that is payable.

### The breakdown
- Editing or deleting a claim or an item opens the breakdown if another claim's payment changes.
  Otherwise a line says how many payments changed, and the breakdown is on screen 4.
- It also lists a claim whose loss or reductions changed while its payment didn't, and gives the
  balance of each claim in it that has entries.
- The reason for a change in wear, or in a term per item, names the items that differ. If a claim's
  new date or incident changes what it shares, the reason says so.
- Undo and the breakdown go back only as far as when the program was started.

### Entries and cheques
- An entry's form starts with today's date in the local time zone, or in UTC if that's unknown. Any
  date from the date of loss on is accepted, even a future one. A claim's last entry, or last payout,
  is the last one made, whatever its date.
- A set-off's form offers just the claims that are owed, and starts at the earliest. Choosing another
  changes the amount too, unless I've changed that myself.
- A recovery that's its claim's last entry can be deleted whatever came after it on other claims,
  since a cheque can bounce. That can leave the year overpaid.
- A cheque pays its claims earliest first, late ones included. Its payouts share a date and a
  reference, and are one revision to save, undo and redo. Afterwards each is an ordinary payout.
- A cheque's form spells the incident as the selected claim does. If its date is before the loss of a
  claim to be paid, it's refused, and the latest of those claims is named.
- If a cheque is refused for one of README.md's three reasons, `i` opens no form, and gives only the
  first that applies. For overpaid claims, it names them and gives their total overpayment.
- If overpaid claims limit a payout or stop a cheque, the first 20 are named, and the rest are counted.
- Each payout is saved with its claim's loss and reductions, and what each earlier claim had used of
  the shared terms. What has changed since then also says if a term is new or was deleted, or what it
  used to say. A claim that has been deleted, is no longer earlier or no longer shares the term counts
  as using none of it.

### Keys
- Screen 1 keeps its focus and its chosen item while I look at other screens. If I choose another
  claim there, the focus still stays, and that claim's first item is the chosen one.
- A key with Alt is never taken for Esc and a shortcut. A terminal sends them alike, so a key that
  comes within 50 ms of Esc counts as that key with Alt.
- If a bug stops a key from being handled, what that key did is undone, isn't saved, and the last row
  says so.

### The file
- A new file is first written at the first revision. A file that isn't a valid year is left alone,
  and the program exits with 1.
- A file from before payouts opens with no entries, but a version from then can't open a file that
  this one has saved.
- If a save fails, a bug stops it, or something else has changed the file, even to just what this
  window would save, the screen says so and the save is tried every five seconds. If it still fails
  at the end, the year is printed and the exit code is 1, unless a signal ended the program.
- A save that seemed to fail counts as the window's own if the file changed during it, and has what it
  wrote. If the disk can't even say whether the file changed, such a save counts as someone else's.
