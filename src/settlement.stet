// Takes one claim through the policy's terms, and keeps the record of each step.
import ./claims { Claim, Item }
import ./money { Money }
import ./terms { Term }

// What one term did to one claim. The lists have an amount for each of the claim's items.
pub data Step {
  term: Term,
  // What was still to be paid when the term came up, or 0 for an item that it doesn't apply to.
  reached: List<Money>,
  cuts: List<Money>,
  // How much of a shared deductible or ceiling the earlier claims had used up.
  used_before: Money,
}

pub fn Step.removed(self) -> Money { @cuts.sum() }

// How much of its deductible or ceiling this step used up. A deductible is used up by what it
// removes, and a ceiling by what it lets through.
pub fn Step.used(self) -> Money {
  if @term.rule is :ceiling(_) { @reached.sum() - @cuts.sum() } else { @cuts.sum() }
}

// `paid` has an amount for each item.
pub type Settlement {
  pub readonly claim: Claim,
  pub readonly steps: List<Step>,
  pub readonly paid: List<Money>,
}
  // The payment and the reductions add up to the claimed loss.
  claim @paid.sum() + @steps.sum(step => step.cuts.sum()) == @claim.items.sum(item => item.loss)
  // No item is paid more than its loss, or less than nothing, and no reduction is negative.
  claim @paid.size == @claim.items.size
  claim every i in 0..@paid.size { 0 <= @paid[i] <= @claim.items[i].loss }
  claim every step in @steps {
    every cut in step.cuts { cut >= 0 }
  }

pub fn Settlement.payment(self) -> Money { @paid.sum() }

// `used` has an amount for each term, which is what the earlier claims have used up of it.
pub fn settle(filed: Claim, terms: [Term], used: [Money]) -> Settlement {
  proved require used.size == terms.size
  proved require every t in 0..terms.size { terms[t].rule.has_room_for(used[t]) }
  claim result.claim == filed and result.steps.size == terms.size
  claim every t in 0..terms.size { result.steps[t].term == terms[t] }

  var steps = List<Step>(), left: List<Money> = filed.items.map(item => item.loss)
  for t, term in terms {
    invariant left.sum() + steps.sum(step => step.cuts.sum()) == filed.items.sum(item => item.loss)

    steps.push(apply(term, filed.items, edit left, used[t]))
  }

  Settlement { claim: filed, steps, paid: left }
}

// Takes the term's cuts out of `left`, which is what's still to be paid for each item.
fn apply(term: Term, items: [Item], edit left: List<Money>, used: Money) -> Step {
  proved require left.size == items.size and left.all(amount => amount >= 0)
  proved require term.rule.has_room_for(used)
  claim result.term == term and left.size == items.size
  claim left.sum() + result.cuts.sum() == (old left).sum()
  claim every cut in result.cuts { cut >= 0 }
  claim every i in 0..items.size { 0 <= left[i] <= (old left)[i] }

  reached =
    List.filled_by(items.size, i => if term.applies_to(items[i]) { left[i] } else { Money(0) })
  cuts = term.rule.cuts(items, reached, used)
  for i, cut in cuts { left[i] -= cut }
  Step { term, reached, cuts, used_before: used }
}
