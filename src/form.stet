// What's typed into a dialog, and how it revises the year. Nothing here draws anything.
import time { Date }
import ./books { Books }
import ./claims { Claim, Item }
import ./figures
import ./ledger { Positive }
import ./money { Amount, Percent }
import ./name { Name }
import ./payouts
import ./terms { Allowance, Per, Rule, Term, Wear }
import ./wording
import ./year { Year }

pub table Field | label: Str     | placeholder: Str {
  title         | "Claim"        | "such as Flooded shop floor"
  date          | "Date of loss" | "YYYY-MM-DD"
  incident      | "Incident"     | "such as River flood"
  item          | "Item"         | "such as Oak bookcases"
  category      | "Category"     | "such as fixtures"
  loss          | "Loss"         | "such as 1,250.00"
  age           | "Age in years" | "0"
  kind          | "Kind"         | ""
  applies_to    | "Category"     | "blank for every item"
  amount        | "Amount"       | "such as 2,500.00"
  per           | "Per"          | ""
  percent       | "Percent off"  | "such as 10"
  yearly        | "% a year"     | "such as 8"
  at_most       | "% at most"    | "100"
  term_name     | "Name"         | "blank to name it for what it does"
  policy        | "Policy"       | "such as Harbour Street Books"
  start         | "Year starts"  | "YYYY-MM-DD"
  to_claim      | "To claim"     | ""
  entry_date    | "Date"         | "YYYY-MM-DD"
  reference     | "Reference"    | "optional, such as Cheque 1042"
}

pub type TermKind = deductible | ceiling | wear | coinsurance | exclusion

// An item is known by its claim's number and its position in that claim.
pub type Subject =
  | claim(number: Int)
  | item(number: Int, at: Size)
  | term(id: Int)
  | policy
  | entry(number: Int, kind: ledger.Kind)
  | cheque(number: Int)  // pays out that claim's whole incident

pub data Form {
  subject: Subject,
  is_new: Bool,
  texts: Map<Field, Text> = Map(),
  // A term's two fields that are chosen and not typed.
  term_kind: TermKind = :deductible,
  per: Per = :incident,
}

// `field` is the one to correct, if one is to blame.
pub data Invalid { field: Field?, message: Text }

pub fn Invalid.text(self) -> Text {
  if @field is some(wrong) { "{wrong.label}: {@message}" } else { @message }
}

pub fn for_new_claim(year: Year) -> Form {
  Form { subject: :claim(year.last_claim_number + 1), is_new: true }
}

pub fn for_claim(filed: Claim) -> Form {
  var form = Form { subject: :claim(filed.number), is_new: false }
  form.texts[:title] = filed.title.text
  form.texts[:date] = "{filed.date}"
  form.texts[:incident] = filed.incident.text
  form
}

pub fn for_new_item(filed: Claim) -> Form {
  Form { subject: :item(filed.number, filed.items.size), is_new: true }
}

pub fn for_item(filed: Claim, at: Size) -> Form {
  item = filed.items[at]
  var form = Form { subject: :item(filed.number, at), is_new: false }
  form.texts[:item] = item.name.text
  form.texts[:category] = item.category.text
  form.texts[:loss] = money.text(item.loss)
  form.texts[:age] = "{item.age}"
  form
}

pub fn for_new_term(year: Year) -> Form {
  Form { subject: :term(year.last_term_id + 1), is_new: true }
}

pub fn for_term(term: Term) -> Form {
  var form = Form { subject: :term(term.id), is_new: false }
  form.texts[:term_name] = term.name?.text else ""
  form.texts[:applies_to] = term.limited_to()?.text else ""
  match term.rule {
    :deductible(allowance) | :ceiling(allowance) => {
      form.term_kind = if term.rule is :ceiling(_) { :ceiling } else { :deductible }
      form.texts[:amount] = money.text(allowance.amount)
      form.per = allowance.per
    }
    :wear(wear) => {
      form.term_kind = :wear
      form.texts[:yearly] = money.percent_text(wear.yearly)
      form.texts[:at_most] = money.percent_text(wear.at_most)
    }
    :coinsurance(percent) => {
      form.term_kind = :coinsurance
      form.texts[:percent] = money.percent_text(percent)
    }
    :exclusion => form.term_kind = :exclusion
  }

  form
}

pub fn for_policy(year: Year) -> Form {
  var form = Form { subject: :policy, is_new: false }
  form.texts[:policy] = year.policy.text
  form.texts[:start] = "{year.start}"
  form
}

pub fn for_entry(books: Books, number: Int, kind: ledger.Kind, today: Date) -> Form {
  var form = Form { subject: :entry(number, kind), is_new: true }
  form.texts[:entry_date] = "{today}"
  form.texts[:amount] = starting_amount(books, number, kind)
  form
}

pub fn for_cheque(number: Int, today: Date) -> Form {
  var form = Form { subject: :cheque(number), is_new: true }
  form.texts[:entry_date] = "{today}"
  form
}

// Aims a set-off at another claim. The amount follows, unless the user has changed it.
pub fn Form.choose_claim(edit self, books: Books, to: Int) {
  :entry(number, kind) = @subject else panic("only an entry's form chooses a claim")
  if @typed(:amount) == starting_amount(books, number, kind) {
    @texts[:amount] = starting_amount(books, number, :set_off(to))
  }

  @subject = :entry(number, :set_off(to))
}

fn starting_amount(books: Books, number: Int, kind: ledger.Kind) -> Text {
  amount = if kind == :recovery {
    -figures.account(books, books.position(number)).balance
  } else {
    payouts.limit(books, number, kind).most
  }

  if amount > 0 { money.text(amount) } else { "" }
}

pub fn Form.fields(self) -> List<Field> {
  match @subject {
    :claim(_) => [:title, :date, :incident]
    :item(_, _) => [:item, :category, :loss, :age]
    :term(_) => match @term_kind {
      :deductible | :ceiling => [:kind, :applies_to, :amount, :per, :term_name]
      :wear => [:kind, :applies_to, :yearly, :at_most, :term_name]
      :coinsurance => [:kind, :applies_to, :percent, :term_name]
      :exclusion => [:kind, :applies_to, :term_name]
    }
    :policy => [:policy, :start]
    :entry(_, :set_off(_)) => [:to_claim, :entry_date, :amount, :reference]
    :entry(_, _) => [:entry_date, :amount, :reference]
    :cheque(_) => [:entry_date, :reference]
  }
}

pub fn Form.heading(self) -> Text {
  match @subject {
    :claim(number) => if @is_new { "New claim {number}" } else { "Revise claim {number}" }
    :item(number, _) => if @is_new {
      "New item for claim {number}"
    } else {
      "Revise an item of claim {number}"
    }
    :term(_) => if @is_new { "New term" } else { "Revise a term" }
    :policy => "The policy"
    :entry(number, kind) =>
      "New {kind.noun()} {if kind is :set_off(_) { "from" } else { "on" }} claim {number}"
    :cheque(_) => "Pay out an incident"
  }
}

// A field that hasn't been typed in is blank.
pub fn Form.typed(self, field: Field) -> Str {
  if @texts.get(field) is some(text) { text.trim() } else { "" }
}

// Makes the revision in `year`, a copy of the books' own, and returns a description of it. It fails
// if a field is wrong, or an entry or a cheque is refused.
pub fn Form.revise(self, books: Books, edit year: Year) -> Text {
  proved require year == books.year

  // A form can lose no claim or term but the one that it's open on.
  claim every filed in (old year).claims {
    year.claims.has(filed)
      or @subject is :claim(number) | :item(number, _) and number == filed.number
  }

  claim every stated in (old year).terms {
    year.terms.has(stated) or @subject is :term(id) and id == stated.id
  }

  // Only the forms for an entry and a cheque touch the entries. An entry's adds one, and a cheque's
  // adds just the number and the total that it offers. They touch nothing else.
  claim if succeeds and @subject is :entry(_, _) {
    year.entries.last() is some(made)
      and year.entries == books.year.entries + [made]
      and year == Year { ..books.year, entries: year.entries }
  } else if succeeds and @subject is :cheque(number) {
    offered = payouts.cheque_for(books, number)
    made = year.entries[books.year.entries.size..]
    year.entries == books.year.entries + made
      and made.size == offered.dues.size
      and made.sum(entry => entry.amount) == offered.total()
      and year == Year { ..books.year, entries: year.entries }
  } else {
    year.entries == books.year.entries
  }

  claim if fails { year == old year }

  match @subject {
    :claim(number) => @revise_claim(number, edit year)
    :item(number, at) => @revise_item(number, at, edit year)
    :term(id) => @revise_term(id, edit year)
    :policy => @revise_policy(edit year)
    :entry(number, kind) => @record_entry(books, number, kind, edit year)
    :cheque(number) => @record_cheque(books, number, edit year)
  }
}

fn Form.verb(self) -> Str {
  if @is_new { "Added" } else { "Revised" }
}

fn Form.revise_claim(self, number: Int, edit year: Year) -> Text {
  title = @name(:title)
  date = @date(:date)
  if date < year.start {
    fail Invalid {
      field: :date,
      message: "That isn't in the policy's year, which starts on {year.start}.",
    }
  }

  items = if @is_new { List<Item>() } else { year.claim(number).items }
  year.put_claim(Claim { number, title, date, incident: @name(:incident), items })
  "{@verb()} claim {number}"
}

fn Form.revise_item(self, number: Int, at: Size, edit year: Year) -> Text {
  item = Item { name: @name(:item), category: @name(:category), loss: @amount(:loss), age: @age() }
  var filed: Claim = copy year.claim(number)
  if @is_new { filed.items.push(item) } else { filed.items[at] = item }
  year.put_claim(filed)
  "{@verb()} {item.name} in claim {number}"
}

fn Form.revise_term(self, id: Int, edit year: Year) -> Text {
  (category, rule) = (@optional_name(:applies_to), @rule())
  term = Term.new(id, @optional_name(:term_name), category, rule)

  // A form that's saved as it was opened leaves the term just as its file has it.
  if year.term(id)?.as_entered() != term { year.put_term(term) }
  "{@verb()} the term {wording.title(term)}"
}

fn Form.revise_policy(self, edit year: Year) -> Text {
  (year.policy, year.start) = (@name(:policy), @date(:start))
  "Revised the policy"
}

fn Form.record_entry(self, books: Books, number: Int, kind: ledger.Kind, edit year: Year) -> Text {
  date = @date(:entry_date)
  amount = Positive.of(money.read_amount(@typed(:amount)) else 0) else fail Invalid {
    field: :amount,
    message: "Enter an amount above 0.00, such as 1,250.00. "
      + wording.limit(books, payouts.limit(books, number, kind)),
  }

  reference = @optional_name(:reference)
  year = payouts.record(books, number, kind, date, amount, reference) catch refusal {
    fail refused(books, refusal)
  }

  "Recorded the {wording.entry(year.entries[year.entries.size - 1])}"
}

fn Form.record_cheque(self, books: Books, number: Int, edit year: Year) -> Text {
  (date, reference) = (@date(:entry_date), @optional_name(:reference))
  year = payouts.record_cheque(books, number, date, reference) catch refusal {
    fail refused(books, refusal)
  }

  "Recorded the payout of {wording.cheque(payouts.cheque_for(books, number))}"
}

fn refused(books: Books, refusal: payouts.Refusal) -> Invalid {
  match refusal {
    :before_loss(of, first) => Invalid {
      field: :entry_date,
      message: "That's before claim {of}'s date of loss, {first}.",
    }
    :over(limit) => Invalid {
      field: :amount,
      message: "That's too much. {wording.limit(books, limit)}",
    }
    :held(cheque, hold) => Invalid { field: none, message: wording.hold(books, cheque, hold) }
  }
}

fn Form.rule(self) -> Rule {
  match @term_kind {
    :deductible => :deductible(Allowance { amount: @amount(:amount), per: @per })
    :ceiling => :ceiling(Allowance { amount: @amount(:amount), per: @per })
    :wear => {
      yearly = @percent(:yearly)
      :wear(Wear {
        yearly,
        at_most: if @typed(:at_most).is_empty() { 100 } else { @percent(:at_most) },
      })
    }
    :coinsurance => :coinsurance(@percent(:percent))
    :exclusion => :exclusion
  }
}

fn Form.optional_name(self, field: Field) -> Name? {
  if @typed(field).is_empty() { none } else { @name(field) }
}

fn Form.name(self, field: Field) -> Name {
  Name.read(@typed(field))
    else fail Invalid { field, message: "Enter a name, in printable characters." }
}

fn Form.date(self, field: Field) -> Date {
  Date.parse(@typed(field))
    else fail Invalid { field, message: "Enter a real date, such as 2026-09-15." }
}

fn Form.amount(self, field: Field) -> Amount {
  money.read_amount(@typed(field)) else fail Invalid {
    field,
    message: "Enter an amount such as 1,250.00, up to {money.text(money.max_amount)}.",
  }
}

fn Form.percent(self, field: Field) -> Percent {
  money.read_percent(@typed(field))
    else fail Invalid { field, message: "Enter a percentage from 0 to 100." }
}

fn Form.age(self) -> u16 {
  if @typed(:age).is_empty() { return 0 }
  if @typed(:age).to_u64() is some(years) and u16.of(years) is some(age) { return age }
  fail Invalid { field: :age, message: "Enter whole years, from 0 to 65535." }
}
