# Notes

## Open questions
- **What uses up a ceiling?** Here it's the amount that gets past the ceiling at its own step, even
  if a later term then takes some of that. So a ceiling that's stated before a deductible can run
  out while the payments are still under it. Counting only what's finally paid would make a loss
  pay more when it's filed as two claims than as one. A policy that means "the most we pay" should
  state its ceilings last.
- **Which claim is earlier?** Here it's the one with the earlier date of loss, and on the same day
  the one that was entered first. A policy might go by the date of filing.
- **Which items bear a deductible?** It matters when a ceiling for a category comes after it. Here
  it's spread over the items in proportion to what's left of each, and so is what a ceiling removes.

## Rules that must always hold
1. My payment and the named reductions add up to the loss I claimed, to the cent.
2. No ceiling is exceeded, however many claims share it.
3. I bear an incident's deductible only once, however many claims I file for it.
4. No term adds money or takes more than is left, so I'm never paid more than I lost, or less than
   nothing.
5. A later claim never changes what an earlier one pays.
6. After a revision I'm shown every payment that changed, with reasons that add up to the change.
7. What I entered isn't lost or overwritten without my being told.
