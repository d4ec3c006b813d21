// The figures that the processor reads out and that a settlement doesn't store. The screens and the
// wording take them from here, where each is proved to agree with the settlements.
import ./claims { Item }
import ./money { Money }
import ./settlement { Settlement, Step }

// What's still to be paid after that many steps.
pub fn running_amount(settled: Settlement, count: Size) -> Money {
  require count <= settled.steps.size

  // It starts at the loss, falls by what each step removes, and ends at the payment.
  claim result
    == settled.claim.items.sum(item => item.loss)
      - settled.steps[..count].sum(step => step.cuts.sum())
  claim if count == settled.steps.size { result == settled.paid.sum() }
  claim 0 <= settled.paid.sum() <= result <= settled.claim.items.sum(item => item.loss)

  // It's what those steps have left of the items.
  claim result == total_left(settled.steps[..count], settled.claim.items)

  proof items_add_up(settled.steps[..count], settled.claim.items)
  settled.claim.loss() - settled.steps[..count].sum(step => step.removed())
}

spec fn total_left(steps: [Step], items: [Item]) -> Money {
  range_list(0, items.size).sum(i => settlement.left_after(steps, items[i], i))
}

proof fn items_add_up(steps: [Step], items: [Item]) {
  require every step in steps { step.cuts.size == items.size }
  claim total_left(steps, items)
    == items.sum(item => item.loss) - steps.sum(step => step.cuts.sum())

  if steps.last() is some(last) {
    rest = steps[..steps.size - 1]
    items_add_up(rest, items)
    prove every i in 0..items.size {
      settlement.left_after(steps, items[i], i)
        == settlement.left_after(rest, items[i], i) - last.cuts[i]
    }

    prove total_left(steps, items) == total_left(rest, items) - last.cuts.sum()
  }
}
