// Says what a typed incident or category will be matched with. A misspelled one would otherwise
// bear a second deductible, or slip past a ceiling, with nothing to show for it.
import ./form { Field, Form }
import ./name { Name }
import ./terms
import ./wording
import ./year { Year }

// The names that the year already has for this field, each once.
pub fn known_names(year: Year, field: Field) -> List<Name> {
  match field {
    :incident => distinct(year.claims.map(filed => filed.incident))
    :category => categories(year)
    :applies_to => categories(year).filter_map(each => terms.one_category(each))
    else => []
  }
}

fn categories(year: Year) -> List<Name> {
  distinct(
    year.terms.filter_map(term => term.limited_to())
      + year.claims.flat_map(filed => filed.items.map(item => item.category))
  )
}

// Keeps the first spelling of each name.
fn distinct(names: [Name]) -> List<Name> {
  var seen = Set<Text>(), firsts = List<Name>()
  for each in names {
    if seen.add(each.match_key()) { firsts.push(each) }
  }

  firsts
}

// The name that the field would be matched by, unless it counts as blank.
fn typed_name(open: Form, field: Field) -> Name? {
  typed = Name.read(open.typed(field))
  if field == :applies_to { terms.one_category(typed) } else { typed }
}

// The known name that comes after the typed one, or else the first.
pub fn next_name(year: Year, field: Field, typed: Str) -> Text? {
  names = known_names(year, field)
  at = if Name.read(typed) is some(name) {
    names.find_where(each => each.matches(name))
  } else {
    none
  }

  after = if at is some(found) { names.get(found + 1) } else { none }
  (after else names.first())?.text
}

pub fn hint(year: Year, open: Form, field: Field) -> Text? {
  if field is not (:incident | :category | :applies_to) { return none }
  typed = typed_name(open, field) else {
    names = known_names(year, field).map(each => each.text)
    return if names.is_empty() { "" } else { "Known: {names.join(", ")}" }
  }

  if field == :applies_to {
    count = year.claims.sum(filed => filed.items.count(item => item.category.matches(typed)))
    return "The year has {count.with_noun("item", "items")} in this category."
  }

  if field == :category {
    titles = year.terms
      .filter(term => term.limited_to() is some(category) and category.matches(typed))
      .map(term => wording.title(term))
    return if titles.is_empty() { "No term names this category." } else { titles.join(", ") }
  }

  others = year.claims.filter(
    filed => filed.incident.matches(typed) and open.subject != :claim(filed.number)
  )
  if others.is_empty() { return "No other claim has this incident." }
  "The same incident as {others.map(filed => "claim {filed.number}").join(", ")}."
}
