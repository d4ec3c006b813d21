# Reviews

## 2027-01-07, at e415768

I ran the built program on a terminal. In 100 random years, 6,000 revisions, entries, undos and other
moves, with resizing, gave no panic. At 600 points the payments and paid outs on screen 5 agreed with
the saved file and a model of my own. I also tried odd amounts, dates and names, leap days, pasting,
the largest amounts, 20,000 items, and 2,000 claims under 20 terms (about 1.5 s a revision). For files
I tried links, one cut short, hand edits, one changed while open, two windows, signals and pipes.

### Bugs

1. **Turkish capitals make a second incident, which bears a second deductible.**
   - Input: the only term is a deductible of 2,500.00 per incident. Claim 1 is 4,000.00 for "İzmir
     depremi". Claim 2, a day later, is 3,000.00 for "İZMİR DEPREMİ".
   - Right: claim 2 pays 3,000.00. The names differ only in capitals, which README.md says are ignored,
     and SPEC.md takes an incident's deductible only once.
   - Seen: the form says "No other claim has this incident", and claim 2 pays 500.00. So too for "İzmir
     flood" and "izmir flood", and for "Kadıköy seli" and "KADIKÖY SELİ". An exclusion of "Kırtasiye"
     likewise misses an item in "KIRTASİYE".
2. **Screen 5 can hide a year's only claim** (minor).
   - Input: at 80 by 24, a year with no terms and one claim of 35,000,000.00. Pay it out, change its
     loss to 20,000,000.00, and press `5`.
   - Right: the table has the claim's row, overpaid 15,000,000.00, since the screen lists every claim.
   - Seen: the year's totals take two rows, and the table has only its headings. With two claims, it
     shows one and scrolls.
3. **The last message about a failed save is garbled** (minor).
   - Input: open `no/dir.json`, where there's no folder `no`. Rename the policy, and quit.
   - Right: the path in plain quotes, as the screen had it.
   - Seen: the reason reads like `"\x22no/dir.json\x22: no such file or folder"`.

### Gaps for the owner to decide

I tried each. All look deliberate, and each could hurt a user.

- **An incident's cheque doesn't mention its overpaid claims** (the open question in NOTES.md). With a
  deductible of 2,500.00 per incident, Storm has claims of 4,000.00 and then 3,000.00, and Fire has one
  of 9,000.00. Pay out the 3,000.00, and redate the 4,000.00 to after it. `i` offers 4,000.00 for Storm,
  which is owed 1,500.00 in all. That would send 7,000.00 on a loss of 7,000.00, with no deductible.
- **Work that can't be saved is easily lost.** Once something else has changed the file, even by a
  blank line, the screen says so, but there's no way to reload or to save elsewhere. `q` doesn't ask,
  and prints the year to the terminal, which can't be redirected. Closing the terminal loses the work.
- **Two windows can record one payout between them.** Open one file in both, and in each pay out
  5,000.00 on claim 1, with the same date and no reference. Both say "Recorded" and exit with 0, and the
  file has one payout. If two cheques were sent, one is lost without a word.
- **One stray `d` deletes a payout without asking,** and after quitting it can't be undone. The claim
  then shows as owed, and could be paid twice.
- **A mistyped year is accepted.** Redating the example's claim 4 to 2062-09-15 makes it a late claim,
  and takes claim 5 from 718.20 to 2,540.70. A payout dated 2072-01-07 is recorded with no warning.
- **An incident is only its name, in one file.** "Breakin" bears a deductible apart from "Break-in",
  and so does "US storm" from "U.S. storm". Two break-ins nine months apart, both called "Break-in",
  bear one. The form does say what a name matches. Nothing warns when a late claim is entered in the
  next year's file, where it bears the deductible again.
- **"Since the last payout" can blame a claim that didn't change.** Pay out the example's claim 4, and
  give it another incident. The only reason given is that "claim 3 uses 1,425.00 less" of the deductible.
- **One key can make a huge file.** `i` on 1,000 claims under three yearly ceilings wrote 148 MB. Each
  later revision writes it all again, and memory reached 900 MB.

The owner has already accepted these three, and they behave as described:

- Money sent can pass a ceiling: I paid out 2,000.00 for stock under a ceiling of 1,000.00.
- Deleting a recovery can leave the year overpaid: 2,000.00 paid out, with 1,000.00 payable.
- A ceiling of 10,000.00 that comes before a deductible of 2,500.00 is used up by a payment of 7,500.00.
