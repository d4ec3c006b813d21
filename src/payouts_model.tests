// Makes entries and revisions in the interface, and in a slow model of the rules in README.md and
// NOTES.md. The model works in whole cents, and keeps the whole year as it stood at each entry.
import ./app { App, fill_in }
import ./books { Books }
import ./breakdown { Line }
import ./changes { Pair }
import ./claims { Claim }
import ./example
import ./figures
import ./form
import ./model
import ./money { Money }
import ./movement
import ./samples { day }
import ./terms { Term }
import ./wording

// Money goes from one claim to another, and 0 stands for the insurer.
type Transfer { from: Int, to: Int, cents: Int, terms: List<Term>, claims: List<Claim> }
type Paper { terms: List<Term>, claims: List<Claim>, transfers: List<Transfer> = [] }

// The cents that a claim lost and, by each term's id, that it removed and that earlier claims used.
type Worked { loss: Int, removed: Map<Int, Int>, used: Map<Int, Map<Int, Int>> }

fn Worked.payment(self) -> Int { @loss - @removed.values().sum() }

fn worked(policy: [Term], filed: [Claim], c: Size) -> Worked {
  cuts = model.model_cuts(policy, filed)
  var found = Worked {
    loss: filed[c].items.sum(lost => lost.loss.units),
    removed: Map(),
    used: Map(),
  }

  for t, stated in policy {
    found.removed[stated.id] = cuts[c][t].sum()
    edit uses = found.used.get_or_insert(stated.id, Map())
    (:deductible(allowance) | :ceiling(allowance)) = stated.rule else continue
    for e in 0..c {
      if allowance.per == :incident and filed[e].incident.text != filed[c].incident.text {
        continue
      }

      for i, lost in filed[e].items {
        if terms.saved_category(stated) is some(only) and only.text != lost.category.text {
          continue
        }

        passed = lost.loss.units - cuts[e][..t + 1].sum(each => each[i])
        uses.get_or_insert(filed[e].number, 0) += if stated.rule is :ceiling(_) {
          passed
        } else {
          cuts[e][t][i]
        }
      }
    }
  }

  found
}

fn Paper.paid_out(self, c: Size) -> Int {
  number = @claims[c].number
  @transfers.filter(each => each.to == number).sum(each => each.cents)
    - @transfers.filter(each => each.from == number).sum(each => each.cents)
}

fn Paper.balances(self) -> List<Int> {
  cuts = model.model_cuts(@terms, @claims)
  List.filled_by(@claims.size, c => {
    @claims[c].items.sum(lost => lost.loss.units) - cuts[c].sum(each => each.sum()) - @paid_out(c)
  })
}

fn Paper.last_for(self, number: Int) -> Size? {
  @transfers.find_last_where(each => each.from == number or each.to == number)
}

// An amount at the limit, a cent past it, half of it, or one that has nothing to do with it.
type Sum = most | over | half | whole(u16)

type Action =
  | payout(Sum)
  | pay_by_cheque(month: Month?)
  | recovery(Sum)
  | set_off(to: u8, Sum)
  | delete_entry
  | change_loss(u16)
  | redate(month: Month)
  | delete_claim
  | delete_term(u8)
  | move_term(u8)
  | undo

type Month = Int where 1 <= it <= 9

// Each number picks the claim that's selected first.
type Actions = List<(u8, Action)> where it.size <= 24

// The form is open just if `most` allows an amount.
fn App.transfer(edit self, edit paper: Paper, from: Int, to: Int, most: Int, sum: Sum) {
  expect (@form is not none) == (most > 0)
  cents = match sum {
    :most => most
    :over => most + 1
    :half => most / 2
    :whole(amount) => Int(amount) * 100
  }

  open = @form else return
  fill_in(edit self, open, [(:entry_date, "2026-12-31"), (:amount, money.text(Money.units(cents)))])
  if 0 < cents <= most {
    paper.transfers.push(Transfer { from, to, cents, terms: paper.terms, claims: paper.claims })
  }
}

// The payouts are made one at a time, each by the rules for one, and are kept if all are allowed
// and none of the incident's claims is overpaid.
fn App.pay_by_cheque(edit self, edit paper: Paper, date: Str) {
  var paid = copy paper, total = 0, is_allowed = true, is_too_early = false
  for c, filed in paper.claims {
    balances = paid.balances()
    cents = balances[c]
    if filed.incident.text != paper.claims[@claim_row].incident.text or cents == 0 { continue }
    if cents < 0 or cents > balances.sum() { is_allowed = false }
    if day(date) < filed.date { is_too_early = true }
    total += cents
    paid.transfers.push(Transfer {
      from: 0,
      to: filed.number,
      cents,
      terms: paper.terms,
      claims: paper.claims,
    })
  }

  @start_cheque(Clock.now())
  expect (@form is not none) == (total > 0 and is_allowed)
  open = @form else return
  fill_in(edit self, open, [(:entry_date, date)])
  if total > 0 and is_allowed and not is_too_early {
    expect @notice.starts_with("Recorded the payout of {money.text(Money.units(total))} on ")
    paper = paid
  }
}

fn App.act(edit self, action: Action, edit paper: Paper) {
  (c, balances) = (@claim_row, paper.balances())
  number = paper.claims[c].number
  match action {
    :payout(sum) => {
      @start_entry(:payout, Clock.now())
      @transfer(edit paper, 0, number, min(balances[c], balances.sum()), sum)
    }
    :pay_by_cheque(month) => @pay_by_cheque(
      edit paper,
      if month is some(early) { "2026-0{early}-15" } else { "2026-12-31" },
    )
    :recovery(sum) => {
      @start_entry(:recovery, Clock.now())
      @transfer(edit paper, number, 0, paper.paid_out(c), sum)
    }
    :set_off(pick, sum) => {
      owed = List.filled_by(balances.size, d => d).filter(d => balances[d] > 0)
      @start_set_off(Clock.now())
      if owed.is_empty() {
        expect @form is none
        return
      }

      (d, books) = (owed[pick % owed.size], @books)
      if edit @form is some(open) { open.choose_claim(books.value, paper.claims[d].number) }
      @transfer(edit paper, number, paper.claims[d].number, min(-balances[c], balances[d]), sum)
    }
    :delete_entry => {
      @delete_entry()
      at = paper.last_for(number) else return
      ends = [paper.transfers[at].from, paper.transfers[at].to]
      if ends.all(end => end == 0 or paper.last_for(end) == at) { _ = paper.transfers.remove(at) }
    }
    :change_loss(loss) => {
      fill_in(edit self, form.for_item(paper.claims[c], 0), [(:loss, "{loss}")])
      paper.claims[c].items[0].loss = Money(Int(loss))
    }
    :redate(month) => {
      fill_in(edit self, form.for_claim(paper.claims[c]), [(:date, "2026-0{month}-14")])
      paper.claims[c].date = day("2026-0{month}-14")
      paper.claims.sort_by(each => (each.date, each.number))
    }
    :delete_claim => {
      @delete_claim()
      if paper.last_for(number) is none { _ = paper.claims.remove(c) }
    }
    :delete_term(pick) | :move_term(pick) => {
      if paper.terms.is_empty() { return }
      t = pick % paper.terms.size
      @term_row = t
      if action is :delete_term(_) {
        @delete_term()
        _ = paper.terms.remove(t)
      } else if t > 0 {
        @move_term(is_earlier: true)
        paper.terms.swap(t - 1, t)
      }
    }
    :undo => @undo()
  }
}

fn pair(before: Int, after: Int) -> Pair {
  Pair { before: Money.units(before), after: Money.units(after) }
}

fn expect_changes(books: Books, paper: Paper, c: Size) {
  number = paper.claims[c].number
  then = paper.transfers.last_where(each => each.from == 0 and each.to == number) else {
    expect movement.lines(books, c) is none
    return
  }

  old_c = then.claims.find_where(each => each.number == number) else panic("it was paid")
  (was, now) = (worked(then.terms, then.claims, old_c), worked(paper.terms, paper.claims, c))
  var lines = (movement.lines(books, c) else panic("it has a payout")).reversed()
  is_same = lines.is_empty()
  if was.loss != now.loss {
    expect lines.pop() == :figures("Claimed loss", pair(was.loss, now.loss))
  }

  for stated in paper.terms + then.terms.filter(each => not now.removed.has(each.id)) {
    (before, after) = (was.removed.get(stated.id) else 0, now.removed.get(stated.id) else 0)
    if before == after { continue }
    expect lines.pop() == :figures(wording.title(stated), pair(-before, -after))
    var said = "", named = 0
    if lines.last() is some(:reason(text)) { said = text }
    if not said.is_empty() { _ = lines.pop() }
    for other in 1..=5 {
      rise =
        (now.used.get(stated.id)?.get(other) else 0) - (was.used.get(stated.id)?.get(other) else 0)
      if rise == 0 { continue }
      named += 1
      amount = money.text(Money.units(rise.abs()))
      expect said.contains(
        "claim {other} uses {amount} {if rise > 0 { "more" } else { "less" }} of it"
      )
    }

    expect said.count(" uses ") == named
  }

  if not is_same {
    expect lines == [Line.total("Payment", pair(was.payment(), now.payment()))]
  }
}

test "entries, balances and what has changed since a payout agree with the model" (
  begins_paid: Bool,
  actions: Actions,
) {
  var state = App.new(example.flooded_shop()), past = List<Paper>()
  var paper = Paper { terms: state.books.year.terms, claims: state.books.year.claims }
  in_full: List<(u8, Action)> = List.filled_by(5, c => (u8(c), Action.payout(:most)))
  for (pick, action) in (if begins_paid { in_full + actions } else { actions }) {
    if paper.claims.is_empty() { break }
    state.select_claim(pick % paper.claims.size)
    before = copy paper
    state.act(action, edit paper)
    state.form = none  // A form that was refused is canceled.
    if action is :undo {
      paper = past.pop() else before
    } else if paper != before {
      past.push(before)
    }

    books = Books.of(state.books.year)
    expect books.year.terms == paper.terms and books.year.claims == paper.claims
    expect books.year.entries.map(entry => entry.amount.units)
      == paper.transfers.map(each => each.cents)
    balances = paper.balances()
    expect figures.year_account(books).balance.units == balances.sum()
    for c, balance in balances {
      account = figures.account(books, c)
      expect account.balance.units == balance and account.paid_out.units == paper.paid_out(c)
      expect_changes(books, paper, c)
    }
  }

  expect Books.from_json(state.books.year.to_json()).year == state.books.year
}
