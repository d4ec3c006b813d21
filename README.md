# From Loss to Payment

A full-screen terminal program that explains why a property claim pays less than its loss. Enter a
policy's terms in their stated order and a year's claims, and step each claim through the terms.
Revise an earlier claim, and it replays the year and breaks down every payment that changed.

```
╭ Claim 4: Flooded shop floor · 2026-09-15 · River flood ──────────────────────╮
│Claimed loss                         62,669.50 ■■■■■■■■■■■■■■■■■■■■■■■■■■■■■■ │
│1. Exclusion of cash        -420.00  62,249.50 ■■■■■■■■■■■■■■■■■■■■■■■■■■■■■■ │
│2. Wear on fixtures       -5,952.00  56,297.50 ■■■■■■■■■■■■■■■■■■■■■■■■■■■□□□ │
│3. Wear on equipment      -1,935.00  54,362.50 ■■■■■■■■■■■■■■■■■■■■■■■■■■■    │
│4. Deductible             -1,075.00  53,287.50 ■■■■■■■■■■■■■■■■■■■■■■■■■■□    │
│5. Coinsurance            -5,328.73  47,958.77 ■■■■■■■■■■■■■■■■■■■■■■■□□□     │
│6. Ceiling for stock     -13,853.01  34,105.76 ■■■■■■■■■■■■■■■■■□□□□□□        │
│7. Overall limit                                                              │
│Payment                                                                       │
╰──────────────────────────────────────────────────────────────────────────────╯
╭ 6. Ceiling for stock ────────────────────────────────────────────────────────╮
│The policy pays at most 30,000.00 per year for stock. Claim 1 already used    │
│10,550.29, which leaves 19,449.71. Of the 33,302.72 that comes to this term,  │
│it removes 13,853.01.                                                         │
```

## Running it

    stet release -o out/loss-to-payment
    out/loss-to-payment              # opens the flooded shop, an example that isn't saved
    out/loss-to-payment year.json    # opens or starts your own year, and saves each revision

In the example, press Down three times and Enter, and then Space for each step. Then press Esc, Home
and `d` to see what the flood would have paid without the burst pipe, and `u` to put that back.

| Screen | Keys |
|-|-|
| `1` Claims | `n` new claim, `a` add an item, `e` edit, `d` delete, Enter to step through it. Tab goes between claims and items. |
| `2` Steps | Space or Down applies the next term, Up goes back, End goes to the payment. Left and Right change the claim. Tab to scroll the explanation. |
| `3` Policy | `n` new term, `e` edit, `d` delete, `[` and `]` move it, `p` the policy's name and first day. |
| `4` Changes | What the last revision changed. Left takes in earlier revisions too, and Right drops them. |
| Any | `u` undo, `r` redo, Esc back to the claims, `q` quit. |
| A form | Tab next field, Left and Right choose, Ctrl-N a known incident or category, Enter save, Esc cancel. |

## The terms

A term applies to one category of items, or to all, and works on what the terms before it left.

- **Wear** removes a percentage for each whole year of an item's age, up to a most.
- A **deductible** removes the first so much, and a **ceiling** what's over so much. Each is counted
  per item, claim, incident or year, and claims share the last two, earliest first. What it removes
  from a claim is spread over the items in proportion. Odd cents go to the items that rounding would
  shortchange most, and on a tie to the first.
- **Coinsurance** removes a percentage, and an **exclusion** everything.

A percentage is worked out for each item, and a fraction of a cent is never removed. NOTES.md has the
open questions and the smaller rules.

## What's proved

For any terms and claims that are replayed:

- The payment and the reductions add up to the claimed loss to the cent, for each claim and item.
- No reduction is negative, and no item is paid less than nothing or more than its loss.
- The payments under a ceiling never exceed it, whether it's per item, claim, incident or year.
- The claims that share a deductible bear exactly its amount between them, or all that came to it if
  that's less. So an incident's deductible is taken only once.
- Comparing two replays lists every claim whose payment differs, and its changes in loss and in
  reductions add up to the change in its payment.

## What's only tested

- The size of each reduction, against a slow model, and that a later claim never changes an earlier
  one.
- Which spellings name the same incident or category, and putting claims in order of date.
- Which term a change is put down to, and the wording of every explanation.
- The screens, the forms, undo and saving, including a failing disk and two windows on one file.

Amounts, percentages, dates and claim numbers are checked as they're typed or loaded.
