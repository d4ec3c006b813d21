// Compares the replay with a slow model that's written from the rules in README.md. The model works
// in whole cents, hands out odd cents one at a time, and calls nothing that the replay does.
import ./books { Books }
import ./claims { Claim, Item }
import ./money { Amount, Hundredths, Money }
import ./replay
import ./samples { ceiling, claim_for, day, deductible, item, named, term }
import ./settlement { Settlement }
import ./terms { Allowance, Per, Rule, Term, Wear }
import ./year { Year }

// With so few names and such small amounts, claims often share a term and use it up.
type Category = stock | fixtures | cash
type Incident = flood | theft | fire
type Cents = Int where 0 <= it <= 2000
type Whole = Int where 0 <= it <= 100
type Age = u16 where it <= 12

// These are in order, which they wouldn't be by their months or their days alone.
table Day | text: Str {
  first   | "2026-07-01"
  july    | "2026-07-31"
  october | "2026-10-02"
  january | "2027-01-01"
  last    | "2027-06-30"
  late    | "2027-07-01"
  later   | "2031-02-03"
}

fn Day.is_late(self) -> Bool { self is :late | :later }

type DayInYear = Day where not it.is_late()

type Kind =
  | wear(Whole, Whole)
  | deductible(Cents, Per)
  | ceiling(Cents, Per)
  | share(Whole)
  | exclusion

pub type SmallTerm { kind: Kind, category: Category? }
pub type SmallItem { category: Category, cents: Cents, age: Age }
pub data SmallClaim { day: DayInYear, incident: Incident, items: List<SmallItem> }

fn rule_of(kind: Kind) -> Rule {
  match kind {
    :wear(yearly, most) => :wear(Wear { yearly: Hundredths(yearly), at_most: Hundredths(most) })
    :deductible(cents, per) => deductible(Money.units(cents), per)
    :ceiling(cents, per) => ceiling(Money.units(cents), per)
    :share(percent) => :coinsurance(Hundredths(percent))
    :exclusion => :exclusion
  }
}

pub fn real_terms(policy: [SmallTerm]) -> List<Term> {
  List.filled_by(
    policy.size,
    t => term(t + 1, rule_of(policy[t].kind), policy[t].category?.name else ""),
  )
}

pub fn real_claims(year: [SmallClaim]) -> List<Claim> {
  List.filled_by(year.size, c => {
    items = year[c].items.map(each => item(each.category.name, Money.units(each.cents), each.age))
    claim_for(c + 1, year[c].incident.name, items, year[c].day.text)
  })
}

// The claims are numbered as they come, whatever their dates.
pub fn real_year(policy: [SmallTerm], filed: [SmallClaim]) -> Year {
  Year {
    policy: named("Shop"),
    start: day(Day.first.text),
    terms: real_terms(policy),
    claims: real_claims(filed),
    last_term_id: policy.size,
    last_claim_number: filed.size,
  }
}

// These reach all that can be typed: any amount, age or fraction of a percent, and a name that's
// spelled in two ways or that means every item.
table Spelling | text: Str {
  plain        | "flood"
  capitals     | "FLOOD"
  other        | "fire"
  every_item   | "All"
}

pub data WideTerm { rule: Rule, category: Spelling? }
type WideItem { category: Spelling, loss: Amount, age: u16 }
pub type WideClaim { day: Day, incident: Spelling, items: List<WideItem> }

// A loss that would take the year past its limit is cut to what's left of that. A claim is only
// dated after the last day if its incident has a claim in the year.
pub fn wide_year(policy: [WideTerm], filed: [WideClaim]) -> Year {
  var wide = real_year([], []), room: Money = money.max_amount
  for t, stated in policy {
    wide.put_term(term(t + 1, stated.rule, stated.category?.text else ""))
  }

  for c, each in filed {
    var items = List<Item>()
    for lost in each.items {
      loss = min(lost.loss, room)
      room -= loss
      items.push(item(lost.category.text, loss, lost.age))
    }

    has_begun = filed.any(other => {
      not other.day.is_late() and other.incident.text.equals_no_case_ascii(each.incident.text)
    })

    date: Day = if each.day.is_late() and not has_begun { :last } else { each.day }
    wide.put_claim(claim_for(c + 1, each.incident.text, items, date.text))
  }

  wide
}

fn shared_out(cents: Int, amounts: [Int]) -> List<Int> {
  total = amounts.sum()
  if total == 0 { return amounts }
  var shares = amounts.map(amount => Int(i128(cents) * amount / total))
  while shares.sum() < cents {
    shortfalls =
      List.filled_by(amounts.size, i => i128(cents) * amounts[i] - i128(shares[i]) * total)
    var shortest = 0
    for i in 0..amounts.size {
      if shortfalls[i] > shortfalls[shortest] { shortest = i }
    }

    shares[shortest] += 1
  }

  shares
}

// Returns the cents that each term removes from each item of each claim.
pub fn model_cuts(policy: [Term], filed: [Claim]) -> List<List<List<Int>>> {
  var balances = Map<Text, Int>(), all = List<List<List<Int>>>()
  for c, each in filed {
    var left: List<Int> = each.items.map(lost => lost.loss.units), by_term = List<List<Int>>()
    for t, stated in policy {
      amounts = List.filled_by(left.size, i => match terms.saved_category(stated) {
        some(only) if only.text.equals_no_case_ascii("all") => left[i]
        some(only) if not only.text.equals_no_case_ascii(each.items[i].category.text) => 0
        else => left[i]
      })

      cuts = match stated.rule {
        :exclusion => amounts
        :coinsurance(percent) => shared_out(amounts.sum() * percent.units / 10_000, amounts)
        :wear(wear) => List.filled_by(left.size, i => {
          amounts[i] * min(wear.yearly.units * Int(each.items[i].age), wear.at_most.units) / 10_000
        })
        :deductible(Allowance { amount: first, per: :item }) =>
          amounts.map(amount => if amount < first.units { amount } else { first.units })
        :ceiling(Allowance { amount: most, per: :item }) =>
          amounts.map(amount => if amount > most.units { amount - most.units } else { 0 })
        :deductible(allowance) | :ceiling(allowance) => {
          account = if allowance.per == :year {
            "all"
          } else if allowance.per == :claim {
            "{c}"
          } else {
            each.incident.text.lower_ascii()
          }

          edit balance = balances.get_or_insert("{t} {account}", allowance.amount.units)
          drawn = min(balance, amounts.sum())
          balance -= drawn
          shared_out(
            if stated.rule is :deductible(_) { drawn } else { amounts.sum() - drawn },
            amounts,
          )
        }
      }

      left = List.filled_by(left.size, i => left[i] - cuts[i])
      by_term.push(cuts)
    }

    all.push(by_term)
  }

  all
}

// Goes through the days in turn, and each day's claims as they were entered.
pub fn model_order(filed: [Claim]) -> List<Claim> {
  Day.all.flat_map(today => filed.filter(each => "{each.date}" == today.text))
}

fn cents_cut(settled: [Settlement]) -> List<List<List<Int>>> {
  settled.map(each => each.steps.map(step => step.cuts.map(cut => cut.units)))
}

test "every cut is what the model says" (policy: List<SmallTerm>, year: List<SmallClaim>) {
  (stated, filed) = (real_terms(policy), real_claims(year))
  expect cents_cut(replay.replay(stated, filed)) == model_cuts(stated, filed)
}

test "the books agree with the model, for any amounts, percentages and dates" (
  policy: List<WideTerm>,
  filed: List<WideClaim>,
) {
  entered = wide_year(policy, filed)
  (settled, in_order) = (Books.of(entered).settled, model_order(entered.claims))
  expect settled.map(each => each.claim) == in_order
  expect cents_cut(settled) == model_cuts(entered.terms, in_order)
}

test "a later claim never changes an earlier one" (
  policy: List<SmallTerm>,
  year: List<SmallClaim>,
) {
  (stated, filed) = (real_terms(policy), real_claims(year))
  whole_year = replay.replay(stated, filed)
  for count in 0..filed.size {
    expect replay.replay(stated, filed[..count]) == whole_year[..count]
  }
}

test "a claim with a later date never changes an earlier one, whichever was entered first" (
  policy: List<SmallTerm>,
  filed: List<SmallClaim>,
) {
  whole_year = real_year(policy, filed)
  for settled in Books.of(whole_year).settled {
    c = settled.claim.number - 1
    var so_far = copy whole_year
    so_far.claims.retain(each => {
      (Int(filed[each.number - 1].day), each.number - 1) <= (Int(filed[c].day), c)
    })

    expect Books.of(so_far).settled.last() == settled
  }
}

test "filing an incident's items one by one gains and loses nothing" (
  stated: List<(Bool, Cents, Bool)>,
  whole: SmallClaim,
) {
  policy = real_terms(stated.map(((is_ceiling, cents, is_yearly)) => {
    per: Per = if is_yearly { :year } else { :incident }
    SmallTerm {
      kind: if is_ceiling { :ceiling(cents, per) } else { :deductible(cents, per) },
      category: none,
    }
  }))

  pieces = whole.items.map(each => SmallClaim { ..whole, items: [each] })
  expect replay.replay(policy, real_claims(pieces)).sum(settled => settled.payment())
    == replay.replay(policy, real_claims([whole]))[0].payment()
}
