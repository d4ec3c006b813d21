// Takes one claim through the policy's terms, and keeps the record of each step.
import ./claims { Claim, Item }
import ./money { Money }
import ./terms { Allowance, Term }

// What one term did to one claim. The lists have an amount for each of the claim's items.
pub data Step {
  term: Term,
  // What was still to be paid when the term came up, or 0 for an item that it doesn't apply to.
  reached: List<Money>,
  cuts: List<Money>,
  // How much of a shared deductible or ceiling the earlier claims had used up.
  used_before: Money,
}

pub fn Step.removed(self) -> Money { @cuts.sum() }

// How much of its deductible or ceiling this step used up. A deductible is used up by what it
// removes, and a ceiling by what it lets through.
pub fn Step.used(self) -> Money {
  if @term.rule is :ceiling(_) { @reached.sum() - @cuts.sum() } else { @cuts.sum() }
}

// The total of those amounts whose items the term applies to.
pub spec fn total_for(term: Term, items: [Item], amounts: [Money]) -> Money {
  range_list(0, min(items.size, amounts.size))
    .sum(i => if term.applies_to(items[i]) { amounts[i] } else { Money(0) })
}

// A step uses up as much of its deductible or ceiling as it can, and no more than was left. What's
// `paid` in the end, after any later steps, is within a ceiling too.
pub spec fn Step.keeps_its_term(self, items: [Item], paid: [Money]) -> Bool {
  match @term.rule {
    :deductible(Allowance { amount, per: :item }) => every i in 0..min(@reached.size, @cuts.size) {
      @cuts[i] == min(@reached[i], amount)
    }
    :deductible(Allowance { amount, .. }) =>
      @reached.sum() >= 0 and @cuts.sum() == min(@reached.sum(), amount - @used_before)
    :ceiling(Allowance { amount, per: :item }) => every i in 0..min(items.size, paid.size) {
      if @term.applies_to(items[i]) { paid[i] <= amount }
    }
      and every i in 0..min(@reached.size, @cuts.size) {
        @reached[i] - @cuts[i] == min(@reached[i], amount)
      }
    :ceiling(Allowance { amount, .. }) => @reached.sum() >= 0
      and @reached.sum() - @cuts.sum() == min(@reached.sum(), amount - @used_before)
      and total_for(@term, items, paid) <= @reached.sum() - @cuts.sum()
    else => true
  }
}

// What's left of the item at position i after these steps.
pub spec fn left_after(steps: [Step], item: Item, i: Int) -> Money {
  item.loss - steps.sum(step => step.cuts.get(i) else Money(0))
}

// Each step starts from what the ones before it left of the items that its term applies to.
spec fn are_chained(steps: [Step], items: [Item]) -> Bool {
  every t in 0..steps.size {
    steps[t].reached.size == items.size
      and steps[t].cuts.size == items.size
      and every i in 0..items.size {
        steps[t].reached[i]
          == if steps[t].term.applies_to(items[i]) {
            left_after(steps[..t], items[i], i)
          } else {
            Money(0)
          }
      }
  }
}

// `paid` has an amount for each item.
pub type Settlement {
  pub readonly claim: Claim,
  pub readonly steps: List<Step>,
  pub readonly paid: List<Money>,
}
  // The payment and the reductions add up to the claimed loss.
  claim @paid.sum() + @steps.sum(step => step.cuts.sum()) == @claim.items.sum(item => item.loss)
  // So do each item's.
  claim @paid.size == @claim.items.size
  claim every i in 0..@paid.size { @paid[i] == left_after(@steps, @claim.items[i], i) }
  claim are_chained(@steps, @claim.items)
  // No item is paid more than its loss, or less than nothing, and no reduction is negative.
  claim every i in 0..@paid.size { 0 <= @paid[i] <= @claim.items[i].loss }
  claim every step in @steps {
    every cut in step.cuts { cut >= 0 }
  }

  // Every deductible and ceiling is kept, by its own step and by the final payment.
  claim every step in @steps { step.keeps_its_term(@claim.items, @paid) }
  // Each item bears what the term says that it should.
  claim every step in @steps {
    step.term.rule.allows_cuts(@claim.items, step.reached, step.cuts)
  }

pub fn Settlement.payment(self) -> Money { @paid.sum() }

// `used` has an amount for each term, which is what the earlier claims have used up of it.
pub fn settle(filed: Claim, terms: [Term], used: [Money]) -> Settlement {
  proved require used.size == terms.size
  proved require every t in 0..terms.size { terms[t].rule.has_room_for(used[t]) }
  claim result.claim == filed and result.steps.size == terms.size
  claim every t in 0..terms.size {
    result.steps[t].term == terms[t] and result.steps[t].used_before == used[t]
  }

  var steps = List<Step>(), left: List<Money> = filed.items.map(item => item.loss)
  for t, term in terms {
    // What a step takes out of `left` goes into its cuts, so no cent is lost.
    invariant left.sum() + steps.sum(step => step.cuts.sum()) == filed.items.sum(item => item.loss)
    invariant every step in steps { step.keeps_its_term(filed.items, left) }

    steps.push(apply(term, filed.items, edit left, used[t]))
  }

  Settlement { claim: filed, steps, paid: left }
}

// Takes the term's cuts out of `left`, which is what's still to be paid for each item.
fn apply(term: Term, items: [Item], edit left: List<Money>, used: Money) -> Step {
  proved require left.size == items.size and left.all(amount => amount >= 0)
  proved require term.rule.has_room_for(used)
  claim result.term == term and result.used_before == used and left.size == items.size
  claim result.keeps_its_term(items, left)
  claim term.rule.allows_cuts(items, result.reached, result.cuts)
  claim left.sum() + result.cuts.sum() == (old left).sum()
  claim every cut in result.cuts { cut >= 0 }
  claim result.cuts.size == items.size and result.reached.size == items.size
  claim every i in 0..items.size { left[i] == (old left)[i] - result.cuts[i] }
  claim every i in 0..items.size {
    result.reached[i] == if term.applies_to(items[i]) { (old left)[i] } else { Money(0) }
  }

  claim every i in 0..items.size { 0 <= left[i] <= (old left)[i] }

  reached =
    List.filled_by(items.size, i => if term.applies_to(items[i]) { left[i] } else { Money(0) })
  cuts = term.rule.cuts(items, reached, used)
  for i, cut in cuts { left[i] -= cut }
  Step { term, reached, cuts, used_before: used }
}
