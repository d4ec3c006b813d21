// The state of the interface, and what the user can do to it. This knows nothing about the
// terminal.
import zone { Zone }
import ./books { Books }
import ./breakdown { Breakdown }
import ./example
import ./figures
import ./form { Field, Form }
import ./history { History }
import ./ledger
import ./payouts
import ./settlement { Settlement }
import ./wording
import ./year { Year }

pub table Screen | title: Str | key: Char {
  claims         | "Claims"   | '1'
  steps          | "Steps"    | '2'
  policy         | "Policy"   | '3'
  changes        | "Changes"  | '4'
  payouts        | "Payouts"  | '5'
}

// The interface copies this for every key, so what's large in it is Frozen.
pub data App {
  books: Frozen<Books>,
  screen: Screen = :claims,
  claim_row: Size = 0,
  item_row: Size = 0,
  term_row: Size = 0,
  // Screen 1's focus, which its widgets forget while another screen is shown.
  is_on_items: Bool = false,
  // How far the selected claim has been stepped: 0 is its loss, and 1 is its first term.
  stage: Size = 0,
  history: History = History.new(),
  // What the last `span` revisions have changed, once there has been one.
  compared: Frozen<Breakdown>? = none,
  span: Size = 0,
  // The dialog that's open, and why it was last refused.
  form: Form? = none,
  form_error: Text = "",
  // What the last revision did.
  notice: Text = "",
  // The example is never saved. Any other year is, unless `unsaved` says why not.
  is_example: Bool = false,
  unsaved: Text? = none,
  // The user's own, which says what today's date is.
  time_zone: Frozen<Zone> = Frozen.of(Zone.new_utc()),
}

pub fn App.new(take books: Books) -> App { App { books: Frozen.of(books) } }

pub fn App.example() -> App {
  notice = "This is an example. To keep a year of your own, run: loss-to-payment FILE"
  App { ..App.new(example.flooded_shop()), is_example: true, notice }
}

// The selected claim, unless there are none.
pub fn App.selected(self) -> read Settlement? { @books.settled.get(@claim_row) }

pub fn App.select_claim(edit self, row: Size) {
  if row != @claim_row { (@claim_row, @item_row) = (row, 0) }
}

pub fn App.go_to(edit self, screen: Screen) { (@screen, @notice) = (screen, "") }

pub fn App.start_stepping(edit self) {
  @go_to(:steps)
  @stage = 0
}

pub fn App.open(edit self, take opened: Form) { (@form, @form_error, @notice) = (opened, "", "") }

// Opens the form for an entry on the selected claim, or says why no amount is possible.
pub fn App.start_entry(edit self, kind: ledger.Kind, now: Moment) {
  books = @books
  number = books.year.claims[@claim_row].number
  limit = payouts.limit(books.value, number, kind)
  if limit.most <= 0 {
    @notice = "No {kind.noun()} is possible, as {wording.bound(books.value, limit.bound)}."
    return
  }

  @open(form.for_entry(books.value, number, kind, @time_zone.to_local(now).date))
}

// The form starts at the earliest claim that's owed.
pub fn App.start_set_off(edit self, now: Moment) {
  books = @books
  balance = figures.account(books.value, @claim_row).balance
  if balance >= 0 {
    number = books.year.claims[@claim_row].number
    @notice =
      "No set-off is possible, as claim {number} isn't overpaid: it's {wording.balance(balance)}."
  } else if payouts.owed_claims(books.value).first() is some(to) {
    @start_entry(:set_off(to), now)
  } else {
    @notice = "No set-off is possible, as no claim is owed."
  }
}

// Opens the form for the cheque of the selected claim's incident, or says why it can't be sent.
pub fn App.start_cheque(edit self, now: Moment) {
  books = @books
  number = books.year.claims[@claim_row].number
  cheque = payouts.cheque_for(books.value, number)
  match cheque.hold(books.value) {
    some(hold) => @notice = wording.hold(books.value, cheque, hold)
    none => @open(form.for_cheque(number, @time_zone.to_local(now).date))
  }
}

// Makes the open form's revision and closes it. If it's refused, the form stays open, and this
// returns the field to correct, if one is to blame.
pub fn App.submit(edit self) -> Field? {
  claim (old @form)?.subject is some(:entry(_, _) | :cheque(_))
    or @books.year.entries == (old @books).year.entries

  submitted = @form else return none
  var revised = @books.year
  what = submitted.revise(@books.value, edit revised) catch invalid {
    @form_error = invalid.text()
    return invalid.field
  }

  is_changed = @revise(revised, what) catch problem {
    @form_error = problem.message()
    is_own = problem is :outside_year(number, _, _) and submitted.subject == :claim(number)
    return if is_own { :date } else { none }
  }

  @form = none
  if is_changed
      and not submitted.is_new
      and submitted.subject is :claim(number) | :item(number, _) {
    @show_effect_on_others(number)
  }

  match submitted.subject {
    :claim(number) => {
      @select_claim(@books.position(number))
      if submitted.is_new { @open(form.for_new_item(@books.year.claim(number))) }
    }
    :item(_, at) => @item_row = at
    :term(_) => if submitted.is_new { @term_row = @books.year.terms.size - 1 }
    :policy | :entry(_, _) | :cheque(_) => {}
  }

  none
}

// This is refused if a claim after the year's end depends on the selected one, or if that has
// entries.
pub fn App.delete_claim(edit self) {
  claim @books.year.entries == (old @books).year.entries

  var revised = @books.year
  deleted = revised.claims.remove(@claim_row)
  _ = @revise(revised, "Deleted claim {deleted.number}") catch problem {
    why: Text = if problem is :missing_claim(_) {
      "It has entries, which are on screen 5."
    } else {
      problem.message()
    }

    @notice = "Claim {deleted.number} can't be deleted. {why}"
    return
  }

  @show_effect_on_others(deleted.number)
}

pub fn App.delete_item(edit self) {
  claim @books.year.entries == (old @books).year.entries

  var revised = @books.year
  deleted = revised.claims[@claim_row].items.remove(@item_row)
  number = revised.claims[@claim_row].number
  @rearrange(revised, "Deleted {deleted.name} from claim {number}")
  @show_effect_on_others(number)
}

// Deletes the selected claim's last entry, or says why it can't.
pub fn App.delete_entry(edit self) {
  var revised = @books.year
  number = revised.claims[@claim_row].number
  deleted = payouts.delete_last(edit revised.entries, number) catch refusal {
    @notice = "The set-off can't be deleted, as claim {refusal.other} has a later entry."
    return
  }

  match deleted {
    some(entry) => @rearrange(revised, "Deleted the {wording.entry(entry)}")
    none => @notice = "Claim {number} has no entry to delete."
  }
}

pub fn App.delete_term(edit self) {
  claim @books.year.entries == (old @books).year.entries

  var revised = @books.year
  deleted = revised.terms.remove(@term_row)
  @rearrange(revised, "Deleted the term {wording.title(deleted)}")
}

// Moves the selected term one step earlier or later, unless it's already first or last.
pub fn App.move_term(edit self, is_earlier: Bool) {
  claim @books.year.entries == (old @books).year.entries

  to = if is_earlier { @term_row - 1 } else { @term_row + 1 }
  if not (0 <= to < @books.year.terms.size) { return }
  var revised = @books.year
  revised.terms.swap(@term_row, to)
  @rearrange(revised, "Moved the term {wording.title(revised.terms[to])} to step {to + 1}")
  @term_row = to
}

pub fn App.undo(edit self) {
  if @history.undo(@books.year) is some(earlier) { @show(replayed(earlier)) }
}

pub fn App.redo(edit self) {
  if @history.redo(@books.year) is some(later) { @show(replayed(later)) }
}

// Makes a revision that only removes or reorders items or terms, or removes a claim's last entry.
fn App.rearrange(edit self, take revised: Year, what: Str) {
  _ = @revise(revised, what) catch _ { panic("that can't make a year invalid") }
}

// Every new revision goes through here. One that's refused changes nothing. Returns false if the
// year is as it was.
fn App.revise(edit self, take revised: Year, what: Str) -> Bool {
  claim @books.year.entries
    == if succeeds { (old revised).entries } else { (old @books).year.entries }

  books = Books.of(revised)
  if books.year == @books.year { return false }
  @history.record(what, @books.year)
  @show(books)
  true
}

// Switches to the books that the history's last revision has led to.
fn App.show(edit self, take books: Books) {
  claim @books.value == old books

  number = @selected()?.claim.number
  @books = Frozen.of(books)
  @claim_row = row_within(@claim_row, @books.settled.size)
  if number is some(selected) { @follow_claim(selected) }
  @item_row = row_within(@item_row, @selected()?.claim.items.size else 0)
  @term_row = row_within(@term_row, @books.year.terms.size)

  revision = @history.log.last() else panic("a revision was just logged")
  @compare(1)
  count = @changed_payments().size
  effect = if count == 0 {
    "No payment changed."
  } else {
    "{count.with_noun("payment", "payments")} changed: press 4 for why."
  }

  @notice = "{revision.description()}. {effect}"
}

// Compares the year with how it was that many revisions ago.
pub fn App.compare(edit self, span: Size) {
  require 1 <= span <= @history.log.size

  before = replayed(@history.log[@history.log.size - span].before)
  (@compared, @span) = (Frozen.of(breakdown.between(before, @books.value)), span)
}

fn App.changed_payments(self) -> [Int] {
  if @compared is some(found) { found.changed_payments } else { [] }
}

// Opens the breakdown if a revision of one claim has changed the payment of another.
fn App.show_effect_on_others(edit self, revised: Int) {
  if @changed_payments().any(number => number != revised) { @go_to(:changes) }
}

fn replayed(take version: Year) -> Books {
  Books.of(version) catch _ { panic("that version was accepted before") }
}

// Keeps a claim selected, and its item chosen, when a revision moves it to another row.
fn App.follow_claim(edit self, number: Int) {
  if @books.year.claims.find_where(filed => filed.number == number) is some(row) {
    @claim_row = row
  }
}

fn row_within(row: Size, count: Size) -> Size {
  if count == 0 { 0 } else { min(row, count - 1) }
}
