# Notes

## Open questions
- **What uses up a ceiling?** Here it's the amount that gets past the ceiling at its own step, even
  if a later term then takes some of that. So a ceiling that's stated before a deductible can run
  out while the payments are still under it. Counting only what's finally paid would make a loss
  pay more when it's filed as two claims than as one. A policy that means "the most we pay" should
  state its ceilings last.
- **Which claim is earlier?** Here it's the one with the earlier date of loss, and on the same day
  the one that was entered first. A policy might go by the date of filing.
- **Which items bear a deductible?** It matters when a ceiling for a category comes after it. Here
  it's spread over the items in proportion to what's left of each, and so is what a ceiling removes.

## Rules that must always hold
1. My payment and the named reductions add up to the loss I claimed, to the cent.
2. No ceiling is exceeded, however many claims share it.
3. I bear an incident's deductible only once, however many claims I file for it, even if they run
   past the year's end.
4. No term adds money or takes more than is left, so I'm never paid more than I lost, or less than
   nothing.
5. A later claim never changes what an earlier one pays.
6. After a revision I'm shown every payment that changed, with reasons that add up to the change.
7. What I entered isn't lost or overwritten without my being told.
8. Coinsurance removes its percentage of the total that I'm shown, rounded down to a cent.

## Other rules
- A file holds one policy for one year. A date of loss before its first day is refused, and so is a
  new first day that would come after a claim.
- A late claim can be any time after the year's end. The claim in the year that it depends on needn't
  have any items.
- An apostrophe in a name is ', ‘, ’ or ʼ. A dash is any that Unicode calls one, including a minus
  sign. A full stop is . and a comma is , so … and 。 count as spelling. The form says what a typed
  name matches.
- If an incident's first claim is smaller than its deductible, its next claims bear the rest.
- Amounts have no currency. Commas have to mark thousands, so 12,50 is refused. No amount, nor a
  year's losses together, can pass 999,999,999,999.99.
- A claim's number is never given out again, even after a deletion or an undo.
- Editing or deleting a claim or an item opens the breakdown if another claim's payment changes.
  Otherwise a line says how many payments changed, and the breakdown is on screen 4.
- The breakdown also lists a claim whose loss or reductions changed while its payment didn't.
- The reason for a change in wear, or in a term per item, names the items that differ. If a claim's
  new date or incident changes what it shares, the reason says so.
- Deleting doesn't ask first, since it can be undone. Undo and the breakdown go back only as far as
  when the program was started.
- A key with Alt is never taken for Esc and a shortcut. A terminal sends them alike, so a key that
  comes within 50 ms of Esc counts as that key with Alt.
- A new file is first written at the first revision. A file that isn't a valid year is left alone,
  and the program exits with 1.
- If a save fails, or something else has changed the file, the screen says so and the save is tried
  every five seconds. If it still fails at the end, the year is printed and the exit code is 1,
  unless a signal ended the program.
- If a bug stops a key from being handled, what that key did is undone, isn't saved, and the last row
  says so. If a bug stops a save, that's tried again in five seconds. A revision before then may be
  refused as if something else had changed the file.
