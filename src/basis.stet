// A claim's figures as they stood at a payout. They're saved with it, and not worked out again, so
// they outlast any revision.
import ./money { Amount, Money }
import ./terms { Term }

// What one claim used up of a shared deductible or ceiling.
pub data Use { number: Int, amount: Amount }

// What a term removed. If claims share it, `earlier_uses` has those that had used some.
pub data Reduction { term: Term, removed: Amount, earlier_uses: List<Use> = [] }

// There's a reduction for every term that the policy had, even one that removed nothing.
pub data Basis { loss: Amount, reductions: List<Reduction> }

pub fn Basis.payment(self) -> Money { @loss - @reductions.sum(each => each.removed) }

// Whether the reductions come to no more than the loss, however large a file says that they are.
pub fn Basis.adds_up(self) -> Bool {
  claim result == (@reductions.sum(each => each.removed) <= @loss)

  var left = @loss
  for each in @reductions {
    if each.removed > left { return false }
    left -= each.removed
  }

  true
}
