# Reviews

## 2027-01-07, at e415768

I ran the built program on a terminal. In 100 random years, 6,000 revisions, entries, undos and other
moves, with resizing, gave no panic. At 600 points the payments and paid outs on screen 5 agreed with
the saved file and a model of my own. I also tried odd amounts, dates and names, leap days, pasting,
the largest amounts, 20,000 items, and 2,000 claims under 20 terms (about 1.5 s a revision). For files
I tried links, one cut short, hand edits, one changed while open, two windows, signals and pipes.

### Bugs

1. **Turkish capitals make a second incident, which bears a second deductible.**
   - Input: the only term is a deductible of 2,500.00 per incident. Claim 1 is 4,000.00 for "İzmir
     depremi". Claim 2, a day later, is 3,000.00 for "İZMİR DEPREMİ".
   - Right: claim 2 pays 3,000.00. The names differ only in capitals, which README.md says are ignored,
     and SPEC.md takes an incident's deductible only once.
   - Seen: the form says "No other claim has this incident", and claim 2 pays 500.00. So too for "İzmir
     flood" and "izmir flood", and for "Kadıköy seli" and "KADIKÖY SELİ". An exclusion of "Kırtasiye"
     likewise misses an item in "KIRTASİYE".
2. **Screen 5 can hide a year's only claim** (minor).
   - Input: at 80 by 24, a year with no terms and one claim of 35,000,000.00. Pay it out, change its
     loss to 20,000,000.00, and press `5`.
   - Right: the table has the claim's row, overpaid 15,000,000.00, since the screen lists every claim.
   - Seen: the year's totals take two rows, and the table has only its headings. With two claims, it
     shows one and scrolls.
3. **The last message about a failed save is garbled** (minor).
   - Input: open `no/dir.json`, where there's no folder `no`. Rename the policy, and quit.
   - Right: the path in plain quotes, as the screen had it.
   - Seen: the reason reads like `"\x22no/dir.json\x22: no such file or folder"`.

### Gaps for the owner to decide

I tried each. All look deliberate, and each could hurt a user.

- **An incident's cheque doesn't mention its overpaid claims** (the open question in NOTES.md). With a
  deductible of 2,500.00 per incident, Storm has claims of 4,000.00 and then 3,000.00, and Fire has one
  of 9,000.00. Pay out the 3,000.00, and redate the 4,000.00 to after it. `i` offers 4,000.00 for Storm,
  which is owed 1,500.00 in all. That would send 7,000.00 on a loss of 7,000.00, with no deductible.
- **Work that can't be saved is easily lost.** Once something else has changed the file, even by a
  blank line, the screen says so, but there's no way to reload or to save elsewhere. `q` doesn't ask,
  and prints the year to the terminal, which can't be redirected. Closing the terminal loses the work.
- **Two windows can record one payout between them.** Open one file in both, and in each pay out
  5,000.00 on claim 1, with the same date and no reference. Both say "Recorded" and exit with 0, and the
  file has one payout. If two cheques were sent, one is lost without a word.
- **One stray `d` deletes a payout without asking,** and after quitting it can't be undone. The claim
  then shows as owed, and could be paid twice.
- **A mistyped year is accepted.** Redating the example's claim 4 to 2062-09-15 makes it a late claim,
  and takes claim 5 from 718.20 to 2,540.70. A payout dated 2072-01-07 is recorded with no warning.
- **An incident is only its name, in one file.** "Breakin" bears a deductible apart from "Break-in",
  and so does "US storm" from "U.S. storm". Two break-ins nine months apart, both called "Break-in",
  bear one. The form does say what a name matches. Nothing warns when a late claim is entered in the
  next year's file, where it bears the deductible again.
- **"Since the last payout" can blame a claim that didn't change.** Pay out the example's claim 4, and
  give it another incident. The only reason given is that "claim 3 uses 1,425.00 less" of the deductible.
- **One key can make a huge file.** `i` on 1,000 claims under three yearly ceilings wrote 148 MB. Each
  later revision writes it all again, and memory reached 900 MB.

The owner has already accepted these three, and they behave as described:

- Money sent can pass a ceiling: I paid out 2,000.00 for stock under a ceiling of 1,000.00.
- Deleting a recovery can leave the year overpaid: 2,000.00 paid out, with 1,000.00 payable.
- A ceiling of 10,000.00 that comes before a deductible of 2,500.00 is used up by a payment of 7,500.00.

## 2027-01-07, second review, at 6f038d2

The code is as it was for the review above, so I looked elsewhere, running the built program on a
terminal. In 36 random years, 964 breakdowns on screen 4, of one to five revisions and undos together,
had just the lines and amounts of my own model. The totals in their reasons agreed too. In 22 random
runs, keys sent in one burst left the same file and screen as keys sent one at a time. I also tried the
focus between screens, small terminals, wide and right-to-left scripts, pasted invisible characters,
time zones, and an explanation that names 199 claims. For files I tried repeated and misspelled fields,
a size limit, a hard link, one renamed while open, and reopening and revising one of 149 MB.

I found no wrong sum, panic or lost save, and one minor bug.

### Bugs

1. **A pasted name with an invisible direction mark is refused** (minor).
   - Input: in the example, add a claim dated 2026-11-01. For its incident, paste "River flood"
     followed by U+200E, the left-to-right mark.
   - Right: it joins claims 3, 4 and 5, as it does with U+200B or U+FEFF. README.md says that invisible
     characters are ignored, and neither it nor NOTES.md makes an exception.
   - Seen: the field shows just "River flood", and the form says "Enter a name, in printable
     characters", with nothing to show what's wrong. So too for U+200F, U+061C, U+202A and U+2066, and
     for a payout's reference between U+202A and U+202C. Typing the name afresh works.

### Gaps for the owner to decide

I tried each, and none is in the review above.

- **A term for the category "all" applies to nothing.** Screen 3 shows "all" for a term that covers
  every item. Type `all` as a new deductible's category, and it shows "all" there too, and says "The
  policyholder bears the first 2,500.00 per incident for all". But a claim of 4,000.00 pays 4,000.00,
  not 1,500.00. An exclusion of "stock, fixtures" likewise covers neither. The form does say that the
  year has 0 items in the category, but it would say that of any category before the first claim.
- **A look at another screen changes what `d` deletes.** In the example, select claim 2, Tab to its
  items, and choose one. Press Enter for the steps, Esc, and `d`. The focus has gone back to the claims,
  so the whole claim is deleted and saved. The same happens after `4` and Esc, though a breakdown that
  opens by itself returns to the items. The message says what was deleted, and `u` restores it.
- **Greek in capitals makes a second incident.** Greek drops its accents in capitals, so "Πλημμύρα" and
  "ΠΛΗΜΜΥΡΑ" each bear the deductible. With the figures of bug 1 in the first review, claim 2 pays
  500.00 and not 3,000.00. So it does for "Tempête" and "TEMPETE", and for "台風19号" and "台風１９号".
  These may count as other spellings, but decide that along with the Turkish names.
- **Two terms can have one name in the breakdown.** With an unnamed ceiling per claim and another per
  year, screen 4 has two lines called "Ceiling", with no step number to tell them apart. At 80 columns
  and amounts in the millions, screens 2 and 4 also cut longer names short, as in "Ceiling for
  electron…". Giving the terms short names of their own avoids both.
