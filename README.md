# From Loss to Payment

A full-screen terminal program that explains why a property claim pays less than its loss. Enter a
policy's terms in their stated order and a year's claims, and step each claim through the terms.
Revise an earlier claim, and it replays the year and breaks down every payment that changed. Record
what you've paid out, and it shows what's owed or overpaid, and why.

```
╭ Claim 4: Flooded shop floor · 2026-09-15 · River flood ──────────────────────╮
│Claimed loss                         62,669.50 ■■■■■■■■■■■■■■■■■■■■■■■■■■■■■■ │
│1. Exclusion of cash        -420.00  62,249.50 ■■■■■■■■■■■■■■■■■■■■■■■■■■■■■■ │
│2. Wear on fixtures       -5,952.00  56,297.50 ■■■■■■■■■■■■■■■■■■■■■■■■■■■□□□ │
│3. Wear on equipment      -1,935.00  54,362.50 ■■■■■■■■■■■■■■■■■■■■■■■■■■■    │
│4. Deductible             -1,075.00  53,287.50 ■■■■■■■■■■■■■■■■■■■■■■■■■■□    │
│5. Coinsurance            -5,328.75  47,958.75 ■■■■■■■■■■■■■■■■■■■■■■■□□□     │
│6. Ceiling for stock     -13,853.01  34,105.74 ■■■■■■■■■■■■■■■■■□□□□□□        │
│7. Overall limit                                                              │
│Payment                                                                       │
╰──────────────────────────────────────────────────────────────────────────────╯
╭ 6. Ceiling for stock ────────────────────────────────────────────────────────╮
│The policy pays at most 30,000.00 per year for stock. Claim 1 already used    │
│10,550.29, which leaves 19,449.71. Of the 33,302.72 that comes to this term,  │
│it removes 13,853.01.                                                         │
```

## Running it

    stet release -o out/loss-to-payment
    out/loss-to-payment              # opens the flooded shop, an example that isn't saved
    out/loss-to-payment year.json    # opens or starts your own year, and saves each revision

In the example, press Down three times and Enter, and then Space for each step. Then press Esc, Home
and `d` to see what the flood would have paid without the burst pipe, and `u` to put that back.

| Screen | Keys |
|-|-|
| `1` Claims | `n` new claim, `a` add an item, `e` edit, `d` delete, Enter to step through it. Tab goes between claims and items. |
| `2` Steps | Space or Down applies the next term, Up goes back, End goes to the payment. Left and Right change the claim. Tab to scroll the explanation. |
| `3` Policy | `n` new term, `e` edit, `d` delete, `[` and `]` move it, `p` the policy's name and first day. |
| `4` Changes | What the last revision changed. Left takes in earlier revisions too, and Right drops them. |
| `5` Payouts | `p` payout, `i` pay out the claim's whole incident, `b` recovery, `s` set-off, `d` delete the claim's last entry. Tab goes to its entries and its changes, to scroll them. |
| Any | `u` undo, `r` redo, Esc back to the claims, `q` quit. |
| A form | Tab next field, Left and Right choose (Up and Down for a set-off's claim), Ctrl-N a known incident or category, Enter save, Esc cancel. |

Screen 1 keeps its focus and its chosen item while you look at other screens. If you choose another
claim there, the focus still stays, and that claim's first item is the chosen one.

## The terms

A term applies to one category of items, or to all, and works on what the terms before it left. For
every item, leave its category blank or type "all", in any spelling that matches, such as "ALL" or
"All.". Those act and read just as a blank does, in a file too. **Any other text is one category,** so
"stock, fixtures" covers neither stock nor fixtures.

- **Wear** removes a percentage for each whole year of an item's age, up to a most.
- A **deductible** removes the first so much, and a **ceiling** what's over so much. Each is counted
  per item, claim, incident or year, and claims share the last two, earliest first. What it removes
  from a claim is spread over the items in proportion. Odd cents go to the items that rounding would
  shortchange most, and on a tie to the first.
- A ceiling is used up by what passes its own step, even if a later term then takes some of that. A
  later claim's step then says how much of what was used is payable.
- **Coinsurance** removes a percentage of the total that comes to it from a claim, which is spread
  over the items in the same way. An **exclusion** removes everything.

Wear is rounded down to a cent for each item, and coinsurance once for each claim.

## Incidents and categories

Claims come from one incident if they name it alike, and categories are matched the same way.
Capitals, extra spaces, invisible characters and apostrophes are ignored, and hyphens, dashes, full
stops and commas count as spaces. So "St. Jude’s storm" is "st judes storm". A name that has nothing
but those marks is matched by them. Names are shown and saved as they were typed.

Accents on Latin and Greek letters are ignored too, and i, ı, İ and I are one letter, whatever the
language. An accent is any mark that Unicode can separate from its letter, as in é, ö, ç and ύ. So
"Kadıköy seli" is "KADIKÖY SELİ", and "Πλημμύρα" is "ΠΛΗΜΜΥΡΑ".

**Any other difference in spelling still makes another name.** "Breakin" isn't "Break-in", and bears
its own deductible. Nor is ø an o. Marks in other scripts count, so "Май" isn't "Маи", and so does a
digit's width, so "19" isn't "１９". An iota under a Greek letter counts as an iota, so ᾳ is αι and not α.

An incident belongs to the year in which it began. A claim that's dated after the year's last day is
accepted if a claim within the year has the same incident. It's settled in order of date, with this
year's deductibles and ceilings. A revision that would leave such a late claim by itself is refused,
and a file like that isn't a valid year.

**One file knows nothing of another,** so a late claim has to be entered in its incident's year. In
the next year's file it would bear the deductible again.

## Payouts

A claim's payment is what it should pay. What has really been sent is recorded in entries, each with a
date, an amount above 0.00 and an optional reference.

| Entry | What it is | It can't exceed |
|-|-|-|
| Payout | money sent on a claim | what's owed on the claim, or for the year |
| Recovery | money returned on a claim | the claim's paid out |
| Set-off | an overpayment moved to a claim that's owed | what's overpaid on the one, or owed on the other |

A claim's **paid out** is its payouts and the set-offs to it, less its recoveries and the set-offs
from it. Its **balance** is its payment less that, and the year's is the sum of the claims'. An entry
can't be dated before its claim's loss, or for a set-off before either's. These checks apply only when
it's made, so a later revision can leave a claim overpaid. The breakdown gives the balance of each
claim in it that has entries.

To pay out a whole incident with one cheque, press `i` on any of its claims. That records a payout on
each of its claims that's owed, late ones included, earliest first, for what's owed on it. They share
a date and a reference, and are one revision to save, undo and redo. Afterwards each is an ordinary
payout. Nothing is recorded if the date is before the loss of a claim to be paid, or if the total is
more than the year is owed.

A cheque is never reduced. While any of the incident's claims is overpaid, `i` opens no form. If another
is owed, it names the overpaid ones and gives their total overpayment, for you to set off or recover
first. `p` doesn't look at the incident, so it can still take one past what's payable on it.

A payout isn't split among items, so it isn't checked against each ceiling. While one claim is
overpaid and others are unpaid, the money that has been sent under a ceiling can pass it.

Entries can't be edited. A claim's last one can be deleted, unless it's a set-off whose other claim
has a later one. A claim that has entries can't be deleted, though its items can.

Each payout is saved with its claim's loss and reductions, and what each earlier claim had used of the
shared terms. So screen 5 can show what has changed since the last payout, even after you've quit.
That makes the file grow with the square of the claims: 300 paid claims that share three yearly terms
take 14 MB, and 1,000 take 150 MB. Older files open with no entries, but a version from before
payouts can't open a file that this one has saved.

NOTES.md has the smaller rules.

## What's proved

The proofs cover any terms and claims within one file. They don't say that the program never panics or
always finishes. Three jobs that many of the rules rely on are only tested:

- deciding which spellings name the same incident or category;
- taking what you typed and selected to the proved code, and making its result the year on screen;
- putting the proved figures into words, and drawing each in its place.

**Payments** (src/terms.stet, settlement.stet and replay.stet)

- The payment and the reductions add up to the claimed loss to the cent, for each claim and item.
- The terms apply in their stated order, each to what the ones before it left.
- A term applies to every item if its category is blank or "all", and otherwise to just that category.
- No reduction is negative, and no item is paid less than nothing or more than its loss.
- The final payments under a ceiling never exceed it, whether it's per item, claim, incident or year,
  and it removes only what's over the room that's left. This is about what's payable, not what's sent.
- A deductible is taken exactly once for each item, claim, incident or year, or all that came to it
  if that's less. So an incident's claims bear its deductible only once between them.
- Wear removes its percentage of each item, and coinsurance its percentage of the total that comes to
  it, rounded down to a cent. An exclusion removes everything.
- Coinsurance, and a deductible or a ceiling that isn't per item, are spread over the items in
  proportion, to within a cent.

Which item gets an odd cent is only tested.

**The year that the screens show** (src/year.stet)

- Its payments come from applying its own terms to exactly its own claims, in order of date and then
  of number.
- Adding, revising or deleting a later claim never changes how an earlier one is settled.
- A late claim is settled with the others, so it shares its incident's one deductible.
- A year is accepted just when all of these hold:
  - No claim is before its first day, and every incident has a claim within the year.
  - Each claim and term has a valid number of its own, and each entry is for claims that exist.
  - Its losses don't pass the largest amount. No entry takes a paid out past that, or below 0.00.
  - Each payout has saved figures, whose reductions come to no more than their loss.

Which days are within the year is only tested.

**The figures that are read out** (src/figures.stet)

- The running amount at each step is what the steps so far have left of the items. It starts at the
  loss and ends at the payment.
- The room under a shared term is its amount less what the claims so far have used, and is never
  negative.
- The earlier claims that are named share the term, are each named once with what they used, and add
  up to what was used. After a revision, the changes in their use add up to the change in that total.
- What's said to be payable of a shared ceiling is the earlier claims' final payments for the
  items under it. What later terms took is the rest of what they used, and neither is negative.

**The breakdown** (src/changes.stet and breakdown.stet)

- Comparing the year before and after finds just the claims whose loss or reductions differ, each
  once. So it misses no changed payment.
- For each, it finds just the reductions that differ. With any change in the loss, they add up to the
  change in its payment.
- The count of changed payments is right, and each one's old and new amounts are on some line.
- Every line is under a heading with a claim's own number and title, and its amounts are that claim's
  loss, payment or one of its reductions, before and after. A balance is that claim's own now, and
  ends its lines just when it has entries.

It's only tested that every claim and reduction that's found gets a line of its own. The proofs would
miss a claim that was left out if another had the same old and new payment. It's also only tested that
the right two versions of the year are compared, and that each reason is its own claim's.

**Payouts** (src/payouts.stet, ledger.stet, figures.stet, movement.stet, year.stet and app.stet)

- When it's made, no payout takes what's been paid out past what's payable, on its claim or for the
  year. A later revision, or deleting a recovery, can still leave either overpaid.
- A set-off leaves the year's paid out as it was, and takes neither claim past settled.
- An entry is refused just when its amount is over its limit in the table of entries, or its date is
  too early.
- What's paid out and the balance add up to the payment to the cent, for each claim and the year. The
  year's figures are the sums of the claims'.
- Making an entry adds that one and changes nothing else, and entries have no effect on any payment.
- Paying out an incident adds one payout for each of its claims that's owed, earliest first, all with
  one date and reference. That settles those claims, pays no other, and changes nothing else. It's
  refused just when a claim of the incident is overpaid, the date is too early for one to be paid, or
  the total is more than the year is owed.
- An incident's cheque never takes what's been paid out on that incident past what's payable on it.
- Those payouts add up to the total that's worked out for the incident's form, to the cent. The form
  makes all of them, or none if it's refused.
- Deleting an entry removes just the claim's last, and is refused just when a set-off's other claim
  has a later one.
- Saving a form for a claim, an item, a term or the policy leaves the entries as they were. So does
  deleting a claim, an item or a term, or moving a term.
- A payout keeps its claim's loss and reductions. The comparison with the last payout finds just the
  reductions that differ, and its lines add up to the change in the payment.

It's only tested that each of those reductions gets a line, and that the right earlier claims are
named. So are the amounts that a form starts with, and undoing and saving the entries. For an incident,
so are when its form opens, the total overpayment that's given if it doesn't, and that the year stays as
it is while the form is open.

**What was entered** (src/form.stet, year_file.stet and main.stet)

- A form can't remove or alter any claim or term but the one that it's open on.
- The only code that writes a file is the year's save. A save that fails is never marked as done.
- The last try to save ends with the year marked as saved, or else prints something.

It's only tested that a form revises its own claim or term correctly, adds no other, and keeps the terms
in order. The rest of saving is only tested too: trying after each revision, what's written or printed,
the exit code, and leaving someone else's changes alone.

## What's only tested

Besides what's named above:

- Every reduction against a slow model, including the odd cents. It's tried on small, busy years, and
  on any amounts and percentages up to the limits.
- Reading and writing amounts and files.
- The screens and the wording. The list of steps, a term's rows and the sentences about
  coinsurance and about what's payable of a ceiling are checked on generated years.
- That capitals, and Latin and Greek accents, make no other name, apart from the iota under a letter.
  That's tried on every character.
- That a term for "all" reads as a blank one does, and that screen 1 keeps its focus and its chosen
  item, on generated runs of keys.
- That a reason in the breakdown tells its cause, on generated revisions.
- Revising, deleting, undo and redo, against a plain list of years. So is that a refused revision
  changes nothing, and names the late claim.
- Entries, balances and what has changed since a payout, against a slow model, on generated runs of
  entries, incidents paid out, revisions and undos in the example's year.
- Saving through a kill, a power cut, a panic or a failing disk, and with two windows on one file.
  So is that the file has all of an incident's payouts or none, after any of those four failures.
- That the second of two windows is told that it isn't saved, even if both made the same revision.
  NOTES.md has the one limit to that.

## What's checked as it runs

Amounts, percentages, dates and claim numbers are checked as they're typed or loaded. The position of
the selected claim, item or term is checked as it's used.
