import ./money { Money }
import ./samples { ceiling, claim_for, day, deductible, entry, example_with, item, term }

fn shop() -> App { App.new(example.flooded_shop()) }

// Opens the form, types these texts into it and submits it. If that's refused, it stays open.
pub fn fill_in(edit state: App, take opened: Form, texts: [(Field, Str)]) {
  for (field, text) in texts { opened.texts[field] = text }
  state.open(opened)
  _ = state.submit()
}

fn App.numbers(self) -> List<Int> { @books.settled.map(settled => settled.claim.number) }

test "a new date replays the claims in their new order, and the selection follows" {
  var state = shop()
  fill_in(edit state, form.for_claim(state.books.year.claim(1)), [(:date, "2026-12-01")])
  expect state.numbers() == [2, 3, 4, 5, 1] and state.claim_row == 4
  expect state.books.settled[4].paid[0] == 0  // The flood has now used up the ceiling for stock.
}

test "a revision that's refused leaves the year alone and the form open" {
  var state = shop()
  fill_in(edit state, form.for_item(state.books.year.claim(1), 0), [
    (:loss, each("lots", "999,999,999,999.99")),
  ])
  expect state.books.year == shop().books.year and state.history.log.is_empty()
  expect state.form is not none and not state.form_error.is_empty()
}

test "a form that changes nothing isn't a revision" {
  var state = shop()
  fill_in(edit state, form.for_claim(state.books.year.claim(1)), [])
  expect state.form is none and state.history.log.is_empty()
}

test "undo goes back a revision at a time, and redo forward" {
  var state = shop()
  state.delete_claim()
  state.delete_claim()
  state.undo()
  expect state.numbers() == [2, 3, 4, 5] and state.notice.starts_with("Undid “Deleted claim 2”")
  state.undo()
  state.undo()
  expect state.books.year == shop().books.year
  state.redo()
  state.redo()
  state.undo()
  expect state.numbers() == [2, 3, 4, 5]
  state.delete_item()
  expect not state.history.can_redo()
}

test "a claim's number isn't used again after an undo" {
  var state = shop()
  for _ in 0..2 {
    state.undo()
    fill_in(edit state, form.for_new_claim(state.books.year), [
      (:title, "Sign"),
      (:date, "2026-11-03"),
      (:incident, "Gale"),
    ])
  }

  expect state.numbers() == [1, 2, 3, 4, 5, 7]
}

// Each number picks a claim, an item or a term, from those that there are.
type Action =
  | add_claim(month: Month)
  | redate(u8, month: Month)
  | delete_claim(u8)
  | add_item(u8, loss: u16)
  | change_loss(u8, u8, loss: u16)
  | delete_item(u8, u8)
  | add_term(amount: u16)
  | move_term(u8)
  | delete_term(u8)
  | undo
  | redo

type Month = Int where 1 <= it <= 9
type Actions = List<Action> where it.size <= 24

// Takes the action in the interface, and by hand on a plain copy of its year.
fn App.act(edit self, action: Action, edit plain: Year) {
  if action is :redate(pick, _)
      | :delete_claim(pick)
      | :add_item(pick, _)
      | :change_loss(pick, _, _)
      | :delete_item(pick, _) {
    if plain.claims.is_empty() { return }
    @select_claim(pick % plain.claims.size)
  }

  if action is :change_loss(_, pick, _) | :delete_item(_, pick) {
    if plain.claims[@claim_row].items.is_empty() { return }
    @item_row = pick % plain.claims[@claim_row].items.size
  }

  if action is :move_term(pick) | :delete_term(pick) {
    if plain.terms.is_empty() { return }
    @term_row = pick % plain.terms.size
  }

  (c, i, t) = (@claim_row, @item_row, @term_row)
  match action {
    :add_claim(month) => {
      plain.last_claim_number += 1
      (number, date) = (plain.last_claim_number, "2026-0{month}-14")
      plain.claims.push(claim_for(number, "River flood", [], date))
      fill_in(edit self, form.for_new_claim(@books.year), [
        (:title, "Loss {number}"),
        (:date, date),
        (:incident, "River flood"),
      ])
    }
    :redate(_, month) => {
      plain.claims[c].date = day("2026-0{month}-14")
      fill_in(edit self, form.for_claim(@books.year.claims[c]), [(:date, "2026-0{month}-14")])
    }
    :delete_claim(_) => {
      plain.claims.remove(c)
      @delete_claim()
    }
    :add_item(_, loss) => {
      plain.claims[c].items.push(item("stock", Money(Int(loss))))
      fill_in(edit self, form.for_new_item(@books.year.claims[c]), [
        (:item, "Some stock"),
        (:category, "stock"),
        (:loss, "{loss}"),
      ])
    }
    :change_loss(_, _, loss) => {
      plain.claims[c].items[i].loss = Money(Int(loss))
      fill_in(edit self, form.for_item(@books.year.claims[c], i), [(:loss, "{loss}")])
    }
    :delete_item(_, _) => {
      plain.claims[c].items.remove(i)
      @delete_item()
    }
    :add_term(amount) => {
      plain.last_term_id += 1
      plain.terms.push(term(plain.last_term_id, deductible(Money(Int(amount)), :incident)))
      fill_in(edit self, form.for_new_term(@books.year), [(:amount, "{amount}")])
    }
    :move_term(_) => {
      if t > 0 { plain.terms.swap(t - 1, t) }
      @move_term(is_earlier: true)
    }
    :delete_term(_) => {
      plain.terms.remove(t)
      @delete_term()
    }
    :undo => @undo()
    :redo => @redo()
  }
}

fn paid_on(books: Books, number: Int) -> Money {
  books.settled.first_where(settled => settled.claim.number == number)?.payment() else 0
}

fn App.lists_changes_since(self, before: Books) -> Bool {
  var differing = List<Int>()
  for number in 1..=@books.year.last_claim_number {
    if paid_on(before, number) != paid_on(@books.value, number) { differing.push(number) }
  }

  @changed_payments().sorted() == differing and @compared?.year_payment.before == before.payment()
}

test "revisions, undos and their breakdowns agree with a plain list of years" (actions: Actions) {
  var state = shop(), past = List<Year>(), future = List<Year>()
  var shown: List<Books> = [example.flooded_shop()]
  for action in actions {
    current = state.books.year
    var plain = copy current
    state.act(action, edit plain)
    if action is :undo | :redo {
      edit from = if action is :undo { past } else { future }
      if from.pop() is some(other) {
        (plain.claims, plain.terms) = (other.claims, other.terms)
        if action is :undo { future.push(current) } else { past.push(current) }
      }
    } else if plain != current {
      past.push(current)
      future.clear()
    }

    expect state.books.year == Books.of(plain).year
    if plain != current {
      expect state.lists_changes_since(shown[shown.size - 1])
      shown.push(state.books.value)
    }
  }

  expect state.history.log.size == shown.size - 1
  for span in 1..shown.size {
    state.compare(span)
    expect state.lists_changes_since(shown[shown.size - 1 - span])
  }
}

// A flood at the year's end, which is claim 1, under a deductible and then a yearly ceiling.
fn flooded_in_december() -> App {
  var flooded = Books.blank(day("2026-06-01")).year
  flooded.put_term(term(1, deductible(2500, :incident)))
  flooded.put_term(term(2, ceiling(4000, :year)))
  flooded.put_claim(claim_for(1, "River flood", [item("stock", 4000)], "2026-12-30"))
  App.new(Books.of(flooded))
}

fn App.add_claim(edit self, date: Str, incident: Str) {
  fill_in(edit self, form.for_new_claim(@books.year), [
    (:title, "Mould"),
    (:date, date),
    (:incident, incident),
  ])
}

// The same with claim 2, for the mould that came in January.
fn with_late_mould() -> App {
  var state = flooded_in_december()
  state.add_claim("2027-01-05", "River flood")
  expect state.numbers() == [1, 2]
  fill_in(edit state, form.for_new_item(state.books.year.claim(2)), [
    (:item, "Maps"),
    (:category, "stock"),
    (:loss, "3000"),
  ])
  state
}

test "a claim after the year's end shares its incident's deductible and the year's ceiling" {
  books = with_late_mould().books
  expect books.settled.map(settled => settled.payment()) == [1500, 2500]
  expect books.settled[1].steps.map(step => step.removed()) == [0, 500]
  expect Books.from_json(books.year.to_json()).settled == books.settled
}

test "a late claim for another incident is refused, and so is one before the first day" {
  (date, incident) = each(("2027-01-05", "Theft"), ("2025-12-31", "River flood"))
  var state = with_late_mould()
  state.add_claim(date, incident)
  expect state.numbers() == [1, 2] and state.submit() == :date
}

test "no revision leaves a late claim without a claim for its incident in the year" {
  var state = with_late_mould()
  state.add_claim("2026-03-01", "Theft")
  state.form = none
  state.undo()
  (before, history) = (state.books.year, state.history)
  state.select_claim(0)
  match each(0..4) {
    0 => state.delete_claim()
    1 => fill_in(edit state, form.for_claim(before.claim(1)), [(:incident, "Burst pipe")])
    2 => fill_in(edit state, form.for_claim(before.claim(1)), [(:date, "2027-01-02")])
    else => fill_in(edit state, form.for_policy(before), [(:start, "2025-12-01")])
  }

  expect state.books.year == before and state.history == history and state.screen == :claims
  said = if state.form is none { state.notice } else { state.form_error }
  is_moved = state.form?.typed(:date) == "2027-01-02" or state.form?.subject == :policy
  expect said.contains(if is_moved { "Claim 1's date" } else { "Claim 2's date, 2027-01-05" })
}

test "once a late claim is deleted, the claim that it depended on can be" {
  var state = with_late_mould()
  state.delete_claim()
  expect state.numbers() == [1]
  state.delete_claim()
  expect state.numbers().is_empty()
}

// These days are at and around the ends of the years below, and sort as their texts do.
table When | text: Str {
  eve      | "2025-12-31"
  new_year | "2026-01-01"
  june     | "2026-06-15"
  december | "2026-12-31"
  january  | "2027-01-01"
  far      | "9999-12-31"
}

table Span | first: Str   | last: Str {
  early    | "2025-06-16" | "2026-06-15"
  calendar | "2026-01-01" | "2026-12-31"
  late     | "2026-06-15" | "2027-06-14"
}

table Incident | text: Str     | is_flood: Bool {
  flood        | "River flood" | true
  hyphenated   | "river-flood" | true
  theft        | "Theft"       | false
}

type Dated { number: Int, when: When, incident: Incident }
type Move = add(When, Incident) | revise(u8, When, Incident) | delete(u8) | restart(Span)
type Moves = List<Move> where it.size <= 24

// The numbers of the claims that a year with those days mustn't have.
fn strays(filed: [Dated], span: Span) -> List<Int> {
  within = filed.filter(each => span.first <= each.when.text <= span.last)
  filed
    .filter(each => {
      each.when.text < span.first
        or not within.any(other => other.incident.is_flood == each.incident.is_flood)
    })
    .map(each => each.number)
}

// Makes the move in the interface, and by hand on a plain list of claims.
fn App.make(edit self, move: Move, edit filed: List<Dated>, edit span: Span) {
  if move is :revise(pick, _, _) | :delete(pick) {
    if filed.is_empty() { return }
    @select_claim(pick % filed.size)
    filed.retain(each => each.number != @numbers()[@claim_row])
  }

  match move {
    :add(when, incident) => {
      number = @books.year.last_claim_number + 1
      filed.push(Dated { number, when, incident })
      @add_claim(when.text, incident.text)
      if @numbers().has(number) {
        fill_in(edit self, form.for_new_item(@books.year.claim(number)), [
          (:item, "Maps"),
          (:category, "stock"),
          (:loss, "3000"),
        ])
      }
    }
    :revise(_, when, incident) => {
      selected = @books.year.claims[@claim_row]
      filed.push(Dated { number: selected.number, when, incident })
      fill_in(edit self, form.for_claim(selected), [(:date, when.text), (:incident, incident.text)])
    }
    :delete(_) => @delete_claim()
    :restart(other) => {
      span = other
      fill_in(edit self, form.for_policy(@books.year), [(:start, span.first)])
    }
  }
}

test "a revision is refused just when it leaves a stray claim, and each incident pays one deductible" (
  moves: Moves,
) {
  var empty = Books.blank(day("2026-06-01")).year
  empty.put_term(term(1, deductible(2500, :incident)))
  var state = App.new(Books.of(empty)), filed = List<Dated>(), span = Span.calendar
  for move in moves {
    (before, history) = (state.books.year, state.history)
    var tried = copy filed, tried_span = span
    (state.form, state.form_error, state.notice) = (none, "", "")
    state.make(move, edit tried, edit tried_span)
    stray = strays(tried, tried_span)
    if stray.is_empty() {
      (filed, span) = (tried, tried_span)
    } else {
      expect state.books.year == before and state.history == history
      said = state.form_error + state.notice
      if move is :add(when, _) | :revise(_, when, _) and when.text < span.first {
        expect said.starts_with("Date of loss: That isn't in the policy's year")
      } else {
        expect stray.any(number => said.contains("Claim {number}'s date"))
      }
    }

    in_order = filed.sorted_by(each => (Int(each.when), each.number))
    expect state.books.year.claims.map(each => (each.number, "{each.date}"))
      == in_order.map(each => (each.number, Text(each.when.text)))
    incidents = Set.of(filed.map(each => each.incident.is_flood)).size
    expect state.books.loss() - state.books.payment() == Money(2500) * incidents
  }
}

test "a claim that has entries can't be deleted, even if it only has a set-off from another" {
  books = Books.of(example_with([entry(1, :payout, 5), entry(1, :set_off(2), 5)]))
  var state = App.new(books)
  state.select_claim(each(0, 1))
  state.delete_claim()
  expect state.books.year == books.year and state.history.log.is_empty()
  expect state.notice.starts_with("Claim {state.claim_row + 1} can't be deleted. It has entries")
}
