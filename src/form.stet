// What's typed into a dialog, and how it revises the year. Nothing here draws anything.
import time { Date }
import ./claims { Claim, Item }
import ./money { Amount }
import ./name { Name }
import ./year { Year }

pub table Field | label: Str     | example: Str {
  title         | "Claim"        | "Flooded shop floor"
  date          | "Date of loss" | "YYYY-MM-DD"
  incident      | "Incident"     | "River flood"
  item          | "Item"         | "Oak bookcases"
  category      | "Category"     | "fixtures"
  loss          | "Loss"         | "1,250.00"
  age           | "Age in years" | "0"
}

// An item is known by its claim's number and its position in that claim.
pub type Subject = claim(number: Int) | item(number: Int, at: Size)

pub data Form { subject: Subject, is_new: Bool, texts: Map<Field, Text> = Map() }

pub data Invalid { field: Field, message: Text }

pub fn for_new_claim(year: Year) -> Form {
  Form { subject: :claim(year.last_claim_number + 1), is_new: true }
}

pub fn for_claim(filed: Claim) -> Form {
  var form = Form { subject: :claim(filed.number), is_new: false }
  form.texts[:title] = filed.title.text
  form.texts[:date] = "{filed.date}"
  form.texts[:incident] = filed.incident.text
  form
}

pub fn for_new_item(filed: Claim) -> Form {
  Form { subject: :item(filed.number, filed.items.size), is_new: true }
}

pub fn for_item(filed: Claim, at: Size) -> Form {
  item = filed.items[at]
  var form = Form { subject: :item(filed.number, at), is_new: false }
  form.texts[:item] = item.name.text
  form.texts[:category] = item.category.text
  form.texts[:loss] = money.text(item.loss)
  form.texts[:age] = "{item.age}"
  form
}

pub fn Form.fields(self) -> List<Field> {
  match @subject {
    :claim(_) => [:title, :date, :incident]
    :item(_, _) => [:item, :category, :loss, :age]
  }
}

pub fn Form.heading(self) -> Text {
  match @subject {
    :claim(number) => if @is_new { "New claim {number}" } else { "Revise claim {number}" }
    :item(number, _) => if @is_new {
      "New item for claim {number}"
    } else {
      "Revise an item of claim {number}"
    }
  }
}

// A field that hasn't been typed in is blank.
pub fn Form.typed(self, field: Field) -> Str {
  if @texts.get(field) is some(text) { text.trim() } else { "" }
}

// Makes the revision, and returns a description of it. It fails at the first field that's wrong.
pub fn Form.revise(self, edit year: Year) -> Text {
  verb = if @is_new { "Added" } else { "Revised" }
  match @subject {
    :claim(number) => {
      title = @name(:title)
      date = @date(:date)
      if not year.has_day(date) {
        fail Invalid {
          field: :date,
          message: "That isn't in the policy's year, which starts on {year.start}.",
        }
      }

      items = if @is_new { List<Item>() } else { year.claim(number).items }
      year.put_claim(Claim { number, title, date, incident: @name(:incident), items })
      "{verb} claim {number}"
    }
    :item(number, at) => {
      item = Item {
        name: @name(:item),
        category: @name(:category),
        loss: @amount(:loss),
        age: @age(),
      }

      var filed: Claim = copy year.claim(number)
      if @is_new { filed.items.push(item) } else { filed.items[at] = item }
      year.put_claim(filed)
      "{verb} {item.name} in claim {number}"
    }
  }
}

fn Form.name(self, field: Field) -> Name {
  Name.read(@typed(field))
    else fail Invalid { field, message: "Enter a name, in printable characters." }
}

fn Form.date(self, field: Field) -> Date {
  Date.parse(@typed(field))
    else fail Invalid { field, message: "Enter a real date, such as 2026-09-15." }
}

fn Form.amount(self, field: Field) -> Amount {
  money.read_amount(@typed(field)) else fail Invalid {
    field,
    message: "Enter an amount such as 1,250.00, up to {money.text(money.max_amount)}.",
  }
}

fn Form.age(self) -> u16 {
  if @typed(:age).is_empty() { return 0 }
  if @typed(:age).to_u64() is some(years) and u16.of(years) is some(age) { return age }
  fail Invalid { field: :age, message: "Enter whole years, from 0 to 65535." }
}
