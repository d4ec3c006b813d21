// Settles a year's claims in order, so that each meets what the earlier ones left of the
// deductibles and ceilings that they share.
import ./claims { Claim }
import ./money { Money }
import ./settlement { Settlement }
import ./terms { Allowance, Term }

pub fn replay(terms: [Term], claims: [Claim]) -> List<Settlement> {
  // Every claim is settled, by every term in its stated order.
  claim result.size == claims.size and every c in 0..claims.size { result[c].claim == claims[c] }
  claim every settled in result { follows(settled, terms) }

  // All that a claim gets from the others is what the ones before it have used up.
  claim is_in_sequence(result, terms)

  // No ceiling is exceeded by the payments of the claims that share it.
  claim every t in 0..terms.size {
    if terms[t].rule is :ceiling(ceiling) and ceiling.per is :incident | :year {
      every incident: Text { paid(result, terms[t], ceiling, incident) <= ceiling.amount }
    }
  }

  // Nor is a ceiling that each claim has to itself.
  claim every settled in result {
    every term in terms {
      if term.rule is :ceiling(ceiling) and ceiling.per == :claim {
        settlement.total_for(term, settled.claim.items, settled.paid) <= ceiling.amount
      }
    }
  }

  // Nor one that each item has to itself.
  claim every settled in result {
    every term in terms {
      if term.rule is :ceiling(ceiling) and ceiling.per == :item {
        every i, item in settled.claim.items {
          if term.applies_to(item) { settled.paid[i] <= ceiling.amount }
        }
      }
    }
  }

  // Each claim or item bears its own deductible exactly once, or as far as its loss goes.
  claim every settled in result {
    every t, step in settled.steps {
      if terms[t].rule is :deductible(deductible) and deductible.per == :claim {
        step.cuts.sum() == min(deductible.amount, step.reached.sum())
      }
    }
  }

  claim every settled in result {
    every t, step in settled.steps {
      if terms[t].rule is :deductible(deductible) and deductible.per == :item {
        every i in 0..settled.claim.items.size {
          step.cuts[i] == min(deductible.amount, step.reached[i])
        }
      }
    }
  }

  // A deductible that claims share is taken exactly once, or as far as their losses go.
  claim every t in 0..terms.size {
    if terms[t].rule is :deductible(deductible) and deductible.per is :incident | :year {
      every incident: Text {
        removed(result, t, deductible, incident)
          == min(deductible.amount, reached(result, t, deductible, incident))
      }
    }
  }

  var earlier = List<Settlement>()
  for filed in claims {
    invariant every settled in earlier { follows(settled, terms) }
    invariant is_in_sequence(earlier, terms)
    invariant every t in 0..terms.size {
      every incident: Text { is_kept(earlier, terms[t], t, incident) }
    }

    used = List.filled_by(terms.size, t => used_up(earlier, terms[t], t, filed))
    next = settlement.settle(filed, terms, used)
    prove next.steps.map(step => step.used_before) == used
    prove every t in 0..terms.size {
      every incident: Text { is_kept(earlier + [next], terms[t], t, incident) }
    } by {
      one_more(earlier, next, terms[t], t, incident)
    }

    earlier.push(next)
  }

  earlier
}

// Whether two claims draw on the same deductible or ceiling of this term.
pub fn share(term: Term, one: Claim, other: Claim) -> Bool {
  allowance = term.rule.shared() else return false
  allowance.per == :year or one.incident.matches(other.incident)
}

// How much the earlier claims have used up, of what `filed` can draw on under the term at position
// t.
fn used_up(earlier: [Settlement], term: Term, t: Size, filed: Claim) -> Money {
  proved require every settled in earlier {
    t < settled.steps.size and settled.steps[t].term == term
  }

  claim result == used_in(earlier, term, t, filed.incident.match_key())

  if term.rule.shared() is none { return 0 }
  earlier.sum(settled => if share(term, settled.claim, filed) {
    settled.steps[t].used()
  } else {
    Money(0)
  })
}

// The rest is only for the claims above.

spec fn follows(settled: Settlement, terms: [Term]) -> Bool {
  settled.steps.size == terms.size
    and every t in 0..terms.size { settled.steps[t].term == terms[t] }
}

// Each claim is settled by these terms, from what the claims before it have used up of them.
pub spec fn is_in_sequence(year: [Settlement], terms: [Term]) -> Bool {
  every c in 0..year.size {
    follows(year[c], terms)
      and (every t in 0..terms.size {
        year[c].steps[t].used_before
            == used_in(year[..c], terms[t], t, year[c].claim.incident.match_key())
          and terms[t].rule.has_room_for(year[c].steps[t].used_before)
      })
      and year[c]
        == settlement.settle(year[c].claim, terms, year[c].steps.map(step => step.used_before))
  }
}

// The three totals below are over the claims of one incident, or over all if the allowance is
// yearly.
spec fn counts(settled: Settlement, allowance: Allowance, incident: Str) -> Bool {
  allowance.per == :year or settled.claim.incident.match_key() == incident
}

// What was finally paid for the items that the term applies to.
pub spec fn paid(year: [Settlement], term: Term, allowance: Allowance, incident: Str) -> Money {
  year.sum(settled => if counts(settled, allowance, incident) {
    settlement.total_for(term, settled.claim.items, settled.paid)
  } else {
    Money(0)
  })
}

// What came up to the term at position t.
spec fn reached(year: [Settlement], t: Int, allowance: Allowance, incident: Str) -> Money {
  year.sum(
    settled => if counts(settled, allowance, incident) and settled.steps.get(t) is some(step) {
      step.reached.sum()
    } else {
      Money(0)
    }
  )
}

// What the term at position t removed.
spec fn removed(year: [Settlement], t: Int, allowance: Allowance, incident: Str) -> Money {
  year.sum(
    settled => if counts(settled, allowance, incident) and settled.steps.get(t) is some(step) {
      step.cuts.sum()
    } else {
      Money(0)
    }
  )
}

spec fn is_kept(year: [Settlement], term: Term, t: Int, incident: Str) -> Bool {
  match term.rule {
    :deductible(allowance) if allowance.per is :incident | :year => removed(
      year, t, allowance, incident,
    ) == min(allowance.amount, reached(year, t, allowance, incident))
    :ceiling(allowance) if allowance.per is :incident | :year => {
      let_through = reached(year, t, allowance, incident) - removed(year, t, allowance, incident)
      let_through == min(allowance.amount, reached(year, t, allowance, incident))
        and paid(year, term, allowance, incident) <= let_through
    }
    else => true
  }
}

// How much of a shared deductible or ceiling these claims have used up, of what this incident's can
// draw on.
pub spec fn used_in(year: [Settlement], term: Term, t: Int, incident: Str) -> Money {
  match term.rule {
    :deductible(allowance) if allowance.per is :incident | :year =>
      removed(year, t, allowance, incident)
    :ceiling(allowance) if allowance.per is :incident | :year =>
      reached(year, t, allowance, incident) - removed(year, t, allowance, incident)
    else => Money(0)
  }
}

proof fn one_more(year: [Settlement], next: Settlement, term: Term, t: Int, incident: Str) {
  require 0 <= t < next.steps.size and next.steps[t].term == term
  require next.steps[t].used_before == used_in(year, term, t, next.claim.incident.match_key())
  require next.steps[t].keeps_its_term(next.claim.items, next.paid)
  require is_kept(year, term, t, incident)
  claim is_kept(year + [next], term, t, incident)
}

// Two years that begin with the same claims settle them alike, whatever follows.
pub proof fn start_alike(terms: [Term], one: [Settlement], other: [Settlement], count: Int) {
  require is_in_sequence(one, terms) and is_in_sequence(other, terms)
  require 0 <= count <= min(one.size, other.size)
  require every c in 0..count { one[c].claim == other[c].claim }
  claim one[..count] == other[..count]

  if count > 0 {
    last = count - 1
    start_alike(terms, one, other, last)
    prove every t in 0..terms.size {
      one[last].steps[t].used_before == other[last].steps[t].used_before
    }
  }
}
