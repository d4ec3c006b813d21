# From Loss to Payment

This is a full-screen terminal program for a claims processor who has to explain why a property claim
pays less than its loss. You enter a policy's terms and a year's claims, and step each claim through
the terms. If you revise a claim, it replays the year and explains every payment that changed. If you
record what you've paid out, it shows what's owed or overpaid, and why.

## Try it

Build the program, and open its example of a flooded shop, which is never saved:

    stet release -o out/loss-to-payment
    out/loss-to-payment

Press Down three times and Enter to open claim 4. Each Space applies one term, and after six you see:

```
╭ Claim 4: Flooded shop floor · 2026-09-15 · River flood ──────────────────────╮
│Claimed loss                         62,669.50 ■■■■■■■■■■■■■■■■■■■■■■■■■■■■■■ │
│1. Exclusion of cash        -420.00  62,249.50 ■■■■■■■■■■■■■■■■■■■■■■■■■■■■■■ │
│2. Wear on fixtures       -5,952.00  56,297.50 ■■■■■■■■■■■■■■■■■■■■■■■■■■■□□□ │
│3. Wear on equipment      -1,935.00  54,362.50 ■■■■■■■■■■■■■■■■■■■■■■■■■■■    │
│4. Deductible             -1,075.00  53,287.50 ■■■■■■■■■■■■■■■■■■■■■■■■■■□    │
│5. Coinsurance            -5,328.75  47,958.75 ■■■■■■■■■■■■■■■■■■■■■■■□□□     │
│6. Ceiling for stock     -13,853.01  34,105.74 ■■■■■■■■■■■■■■■■■□□□□□□        │
│7. Overall limit                                                              │
│Payment                                                                       │
╰──────────────────────────────────────────────────────────────────────────────╯
╭ 6. Ceiling for stock ────────────────────────────────────────────────────────╮
│The policy pays at most 30,000.00 per year for stock. Claim 1 already used    │
│10,550.29, which leaves 19,449.71. Of the 33,302.72 that comes to this term,  │
│it removes 13,853.01.                                                         │
```

Now press Esc, Home and `d` to delete claim 1. The breakdown shows that claim 4 would have paid
44,656.03 without it. Press `u` to put it back, and `q` to quit.

To keep a year of your own, run `out/loss-to-payment year.json`. That opens the file or starts a new
year, and saves each revision. Enter the terms on screen 3, and the claims on screen 1.

| Screen | Keys |
|-|-|
| `1` Claims | `n` new claim, `a` add an item, `e` edit, `d` delete, Enter to step through it. Tab goes between claims and items. |
| `2` Steps | Space or Down applies the next term, Up goes back, End goes to the payment. Left and Right change the claim. Tab to scroll the explanation. |
| `3` Policy | `n` new term, `e` edit, `d` delete, `[` and `]` move it, `p` the policy's name and first day. |
| `4` Changes | What the last revision changed. Left takes in earlier revisions too, and Right drops them. |
| `5` Payouts | `p` payout, `i` pay out the claim's whole incident, `b` recovery, `s` set-off, `d` delete the claim's last entry. Tab goes to its entries and its changes, to scroll them. |
| Any | `u` undo, `r` redo, Esc back to the claims, `q` quit. |
| A form | Tab next field, Left and Right choose (Up and Down for a set-off's claim), Ctrl-N a known incident or category, Enter save, Esc cancel. |

## How a payment is worked out

The terms apply in their stated order, each to what the ones before it left. A term covers one
category of items, or every item if its category is blank or "all". Any other text is one category,
so "stock, fixtures" covers neither stock nor fixtures.

- **Wear** removes a percentage for each whole year of an item's age, up to a most. It's rounded down
  to a cent for each item.
- A **deductible** removes the first so much, and a **ceiling** removes what's over so much. Each is
  counted per item, claim, incident or year. Claims share the last two kinds, earliest first. A
  ceiling is used up by what passes its own step, even if a later term then takes some of that.
- **Coinsurance** removes a percentage of the total that comes to it, rounded down once for the claim.
- An **exclusion** removes everything.

What a term removes from a total is spread over the items in proportion. Odd cents go to the items
that rounding would shortchange most, and on a tie to the first.

Claims come from one incident if they name it alike, and categories are matched the same way.
Capitals, extra spaces, apostrophes, and Latin and Greek accents are ignored, and hyphens, dashes, full
stops and commas count as spaces. So "St. Jude’s storm" is "st judes storm". Invisible characters are
ignored too, but a name is refused if it has a direction mark, or another character that a terminal
would act on. Any other difference makes another name, so "Breakin" isn't "Break-in", and bears its
own deductible.

An incident belongs to the year in which it began. So a claim that's dated after the year's end is
accepted if a claim within the year has the same incident, and it shares that year's deductibles and
ceilings.

## Recording what you've paid

A claim's payment is what it should pay. The money that has really moved is recorded in entries, each
with a date, an amount above 0.00 and an optional reference.

| Entry | What it is | It can't exceed |
|-|-|-|
| Payout | money sent on a claim | what's owed on the claim, or for the year |
| Recovery | money returned on a claim | the claim's paid out |
| Set-off | an overpayment moved to a claim that's owed | what's overpaid on the one, or owed on the other |

A claim's **paid out** is its payouts and the set-offs to it, less its recoveries and the set-offs
from it. Its **balance** is its payment less that, and the year's is the sum of the claims'. An entry
can't be dated before the loss of any claim that it's on. These checks apply only when it's made, so a
later revision can leave a claim overpaid. Screen 5 then shows what has changed since the claim's last
payout, even after you've quit.

A **cheque** pays out a whole incident. Press `i` on any of its claims to record a payout on each one
that's owed, for what's owed on it. A cheque is never reduced. It's refused if none of the incident's
claims is owed, if one is overpaid, or if the year is owed less than its total.

Entries can't be edited. A claim's last one can be deleted, unless it's a set-off whose other claim
has a later one. A claim that has entries can't be deleted, though its items can.

NOTES.md has the rules that must always hold, and the smaller rules that aren't given here.

## Limits

- A misspelt category escapes its terms, and a mistyped year can be accepted without a warning.
- Deleting doesn't ask first, and can't be undone after you quit.
- Once something else has changed the file, you can't reload it or save elsewhere. Quitting prints the
  year, but closing the terminal loses the work.
- Two unnamed terms can have the same name in the breakdown.
- At 80 columns, very large totals can hide a claim's row on screen 5.
- One file knows nothing of another. A late claim that's entered in the next year's file bears its
  incident's deductible again.
- A single payout isn't checked against its incident, or against each ceiling. While one claim is
  overpaid and others are unpaid, the money that has been sent can pass either.
- The file grows with the square of the paid claims. With three yearly terms, 300 of them take 14 MB
  and 1,000 take 150 MB.

## What's proved

`stet prove` proves these for any terms and claims within one file. It doesn't prove that the program
never panics or always finishes.

- The payment and the reductions add up to the loss to the cent, and no item is paid more than its
  loss or less than nothing. Each term removes the amount that's described above, in its stated order.
  What it removes from a total is spread over the items in proportion, to within a cent.
- The payments under a ceiling never exceed it. A deductible is taken exactly once for each item,
  claim, incident or year, or all that came to it if that's less.
- A later claim never changes how an earlier one is settled, and no entry changes a payment.
- A year is accepted just when it's valid, as NOTES.md defines that.
- The running amounts, the room left under a shared term and what earlier claims used all agree with
  the payments.
- Every changed payment's old and new amounts are on some line of the breakdown, and every amount in
  its columns is under its own claim. A claim's changes add up to the change in its payment, both
  there and since its last payout.
- What's paid out and the balance add up to the payment, for each claim and the year. An entry or a
  cheque is refused, and an entry is deleted, just as described above.
- When it's made, no payout takes what's paid out past what's payable on its claim or for the year,
  and no cheque does so on its incident either. A cheque's payouts add up to its total, and are made
  all together or not at all.
- A form can't remove or alter any claim or term but its own, and revising a claim or a term leaves
  the entries as they were.
- Only the year's save writes a file, and a save that fails is never marked as done.

## What's only tested

`stet test --scripts` tests the rest, much of it on generated years and against slow models. The
proofs rely on the first two of these.

- Deciding which spellings are the same name, and which days are within the year, is only tested.
- So is taking what you type and select to the proved code, and putting its figures into words on the
  screen. That includes the reasons, which two versions of the year are compared, and that each
  changed claim and reduction gets a line of its own.
- Which item gets an odd cent is only tested. So are undo, redo, what a form starts with, and that it
  revises its own claim or term correctly.
- Reading and saving the file are only tested, including that it gets all of a cheque's payouts or
  none. Saving is tried through a kill, a power cut, a panic and a failing disk, and with two windows
  on one file.

Amounts, percentages, dates and claim numbers are checked as they're typed or loaded.
